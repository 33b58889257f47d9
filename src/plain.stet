// The plain version, which follows one fire at a time and says what the right answer is.
part proofs/plain

import ./grid { Cell, Direction }
import ./scenes { Scene, Step, end_of, in_time, pace_in }
import ./spread { Crossings, Fire, Model, Pace, Tick, crossing_ticks }

data Front { tick: Tick, cell: Cell }

fn is_sooner(a: Front, b: Front) -> Bool { a.tick < b.tick }

// The tick at which the fire reaches each cell, or none if it doesn't before the last spell ends.
// This is Dijkstra's algorithm.
pub fn arrivals(model: Model, crossings: Crossings, fire: Fire) -> List<Tick?> {
  require fire.winds.size == model.spells
  proved require crossings.scene.model == model
  claim result == crossings.scene.arrivals(fire)

  spec scene = crossings.scene
  paces = fire.winds.map(wind => model.paces(wind))
  var arrived = List<Tick?>(), fronts = Heap<Front>()
  arrived.grow_to(crossings.grid.size(), none)
  arrived[fire.start] = 0
  fronts.push(Front { tick: 0, cell: fire.start }, is_sooner)
  proof scenes.starts_at_once(scene, fire)
  while fronts.pop(is_sooner) is some(front) {
    invariant every cell in 0..arrived.size {
      is_queued(fronts.items(), arrived, cell) or has_spread(scene, fire, arrived, cell, 8)
    }

    if arrived[front.cell] != front.tick { continue }  // A quicker way was found since.
    for done, direction in Direction.all {
      invariant is_under_way(scene, fire, arrived) and arrived[front.cell] == front.tick
      invariant has_spread(scene, fire, arrived, front.cell, done)
      invariant every cell in 0..arrived.size {
        cell == front.cell
          or is_queued(fronts.items(), arrived, cell)
          or has_spread(scene, fire, arrived, cell, 8)
      }

      spec step = scene.step(fire, front.cell, direction)
      proof {
        scenes.spreads_to_neighbours(scene, fire, front.cell, direction)
        scenes.later_is_never_sooner(step, scene.arrival(fire, front.cell), step, front.tick)
      }

      to = crossings.grid.neighbour(front.cell, direction) else continue
      still_ticks = crossings.still_ticks[front.cell][Int(direction)]
      tick = earliest_crossing(model, proof_only(fire), paces, direction, still_ticks, front.tick)
        else continue
      if arrived[to] is some(known) and known <= tick { continue }
      arrived[to] = tick
      fronts.push(Front { tick, cell: to }, is_sooner)
    }
  }

  prove every cell in 0..arrived.size {
    (arrived[cell] else end_of(model)) <= scene.arrival(fire, cell)
  } by {
    is_finished(scene, fire, arrived, cell)
  }

  arrived
}

// A cell tries each crossing when it catches fire, and again at the start of every later spell. So
// catching fire later never gets a fire across sooner.
fn earliest_crossing(
  model: Model,
  fire: ProofOnly<Fire>,
  paces: [[Pace; 8]],
  direction: Direction,
  still_ticks: u32,
  caught: Tick,
) -> Tick? {
  spec step = Step { model, fire, way: direction, still_ticks }
  proved require paces.size == model.spells
  proved require every spell in 0..paces.size {
    paces[spell][Int(direction)] == pace_in(model, fire, spell, direction)
  }

  claim result == in_time(model, step.across(caught))

  spec best = step.best_spell(caught)
  proof scenes.one_try_is_soonest(step, caught)
  var earliest = Int(model.end())
  for spell in Int(caught / model.spell_ticks)..Int(model.spells) {
    invariant step.across(caught) <= earliest <= end_of(model)
    invariant if best < spell { earliest == step.across(caught) }

    proof scenes.no_try_is_sooner(step, caught, spell)
    leaves = max(Int(caught), spell * model.spell_ticks)
    if leaves >= earliest { break }
    earliest = min(earliest, leaves + crossing_ticks(still_ticks, paces[spell][Int(direction)]))
  }

  if earliest < model.end() { Tick(earliest) } else { none }
}
