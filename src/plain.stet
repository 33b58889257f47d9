// The plain version, which follows one fire at a time and says what the right answer is.
import ./grid { Cell, Direction }
import ./spread { Crossings, Fire, Model, Pace, Tick, crossing_ticks }

data Front { tick: Tick, cell: Cell }

fn is_sooner(a: Front, b: Front) -> Bool { a.tick < b.tick }

// The tick at which the fire reaches each cell, or none if it doesn't before the last spell ends.
// This is Dijkstra's algorithm.
pub fn arrivals(model: Model, crossings: Crossings, fire: Fire) -> List<Tick?> {
  require fire.winds.size == model.spells

  paces = fire.winds.map(wind => model.paces(wind))
  var arrived = List<Tick?>(), fronts = Heap<Front>()
  arrived.grow_to(crossings.grid.size(), none)
  arrived[fire.start] = 0
  fronts.push(Front { tick: 0, cell: fire.start }, is_sooner)
  while fronts.pop(is_sooner) is some(front) {
    if arrived[front.cell] != front.tick { continue }  // A quicker way was found since.
    for direction in Direction.all {
      to = crossings.grid.neighbour(front.cell, direction) else continue
      still_ticks = crossings.still_ticks[front.cell][Int(direction)]
      tick = earliest_crossing(model, paces, direction, still_ticks, front.tick) else continue
      if arrived[to] is some(known) and known <= tick { continue }
      arrived[to] = tick
      fronts.push(Front { tick, cell: to }, is_sooner)
    }
  }

  arrived
}

// A cell tries each crossing when it catches fire, and again at the start of every later spell. So
// catching fire later never gets a fire across sooner.
fn earliest_crossing(
  model: Model,
  paces: [[Pace; 8]],
  direction: Direction,
  still_ticks: u32,
  caught: Tick,
) -> Tick? {
  var earliest = Int(model.end())
  for spell in Int(caught / model.spell_ticks)..Int(model.spells) {
    leaves = max(Int(caught), spell * model.spell_ticks)
    if leaves >= earliest { break }
    earliest = min(earliest, leaves + crossing_ticks(still_ticks, paces[spell][Int(direction)]))
  }

  if earliest < model.end() { Tick(earliest) } else { none }
}
