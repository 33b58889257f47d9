import ./grid { Grid }
import ./land { Fuel, Land, Rate, Slope }
import ./spread { Wind }
import ./worlds { any_world }

// Burns a strip from its western end, through two spells of 1,000 seconds.
fn burn_strip(rates: [Rate], winds: [Wind]) -> List<Tick?> {
  model = Model {
    cell_metres: 30,
    tick_seconds: 1,
    spell_ticks: 1000,
    spells: 2,
    wind_doubles_kmh: 5,
  }

  land = Land {
    grid: Grid { width: rates.size, height: 1 },
    fuels: rates.map(rate => Fuel { rate, cleared_rate: 0 }),
    slopes: List.filled(rates.size, Slope {}),
  }

  arrivals(model, Crossings(model, land, rates), Fire { start: 0, winds })
}

const still = Wind { from: :west, kmh: 0 }
const strong = Wind { from: :west, kmh: 45 }

// Rock stops a fire, and so does the end of the last spell.
expect burn_strip([3, 3, 0, 3], [still, still]) == [0, 600, none, none]
expect burn_strip([3, 1.8, 1.8], [still, still]) == [0, 1000, none]

// A wind that gets up hurries a crossing that's under way.
expect burn_strip([3, 3, 3, 3], [still, strong]) == [0, 600, 1060, 1120]

// Follows the rule a tick at a time, with no queue.
fn tick_by_tick(model: Model, crossings: Crossings, fire: Fire) -> List<Tick?> {
  var due = List.filled(crossings.grid.size(), Int.max_value())
  due[fire.start] = 0
  for now in 0..Int(model.end()) {
    paces = model.paces(fire.winds[now / model.spell_ticks])
    for cell in 0..due.size {
      if due[cell] > now { continue }
      for direction in Direction.all {
        to = crossings.grid.neighbour(cell, direction) else continue
        way = Int(direction)
        due[to] = min(due[to], now + crossing_ticks(crossings.still_ticks[cell][way], paces[way]))
      }
    }
  }

  due.map(tick => if tick < model.end() { Tick.of(tick) } else { none })
}

test "the plain version matches a fire that's followed tick by tick" (seed: Int) {
  world = any_world(seed, 6, 2, [1, 4, 15])
  crossings = world.crossings()
  for fire in world.fires {
    expect arrivals(world.model, crossings, fire) == tick_by_tick(world.model, crossings, fire)
  }
}

test "clearing never makes a fire arrive sooner" (seed: Int, cleared: List<u8>) {
  world = any_world(seed, 7, 3, [4, 15, 300, 13_107])
  var rates = world.land.rates()
  for number in cleared {
    cell = Int(number) % rates.size
    rates[cell] = world.land.fuels[cell].cleared_rate
  }

  for fire in world.fires {
    before = arrivals(world.model, world.crossings(), fire)
    for cell, after in arrivals(world.model, Crossings(world.model, world.land, rates), fire) {
      if after is some(tick) { expect before[cell] is some(was) and was <= tick }
    }
  }
}
