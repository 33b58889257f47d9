import ./land { Rate, Slope }
import ./spread { Wind }
import ./worlds { World, any_world, calm, land_of, model_of }

// Burns a strip from its western end, through two spells of 1,000 seconds.
fn burn_strip(rates: [Rate], winds: [Wind]) -> List<Tick?> {
  model = model_of(cell_metres: 30, spell_ticks: 1000, spells: 2)
  arrivals(model, Crossings(model, land_of(rates), rates), Fire { start: 0, winds })
}

const strong = Wind { from: :west, kmh: 45 }

// Rock stops a fire, and so does the end of the last spell.
expect burn_strip([3, 3, 0, 3], [calm, calm]) == [0, 600, none, none]
expect burn_strip([3, 1.8, 1.8], [calm, calm]) == [0, 1000, none]

// A wind that gets up hurries a crossing that's under way.
expect burn_strip([3, 3, 3, 3], [calm, strong]) == [0, 600, 1060, 1120]

// Follows the rule a tick at a time, with no queue.
fn tick_by_tick(model: Model, crossings: Crossings, fire: Fire) -> List<Tick?> {
  var due = List.filled(crossings.grid.size(), Int.max_value())
  due[fire.start] = 0
  for now in 0..Int(model.end()) {
    paces = model.paces(fire.winds[now / model.spell_ticks])
    for cell in 0..due.size {
      if due[cell] > now { continue }
      for direction in Direction.all {
        to = crossings.grid.neighbour(cell, direction) else continue
        way = Int(direction)
        due[to] = min(due[to], now + crossing_ticks(crossings.still_ticks[cell][way], paces[way]))
      }
    }
  }

  due.map(tick => if tick < model.end() { Tick.of(tick) } else { none })
}

test "the plain version matches a fire that's followed tick by tick" (seed: Int) {
  world = any_world(seed, 6, 2, [1, 4, 15])
  crossings = world.crossings()
  for fire in world.fires {
    expect arrivals(world.model, crossings, fire) == tick_by_tick(world.model, crossings, fire)
  }
}

test "clearing never makes a fire arrive sooner" (seed: Int, cleared: List<u8>) {
  world = any_world(seed, 7, 3, [4, 15, 300, 13_107])
  var rates = world.land.rates()
  for number in cleared {
    cell = Int(number) % rates.size
    rates[cell] = world.land.fuels[cell].cleared_rate
  }

  for fire in world.fires {
    before = arrivals(world.model, world.crossings(), fire)
    for cell, after in arrivals(world.model, Crossings(world.model, world.land, rates), fire) {
      if after is some(tick) { expect before[cell] is some(was) and was <= tick }
    }
  }
}

// What follows works out ticks from the formulas in NOTES.md. The proofs take a crossing's still
// time and pace from spread.stet, so this must call none of the program's own functions.
const compass = [(0, -1), (1, -1), (1, 0), (1, 1), (0, 1), (-1, 1), (-1, 0), (-1, -1)]

fn written_cosine(way: Int, other: Direction) -> F64 {
  apart = (way - Int(other)).abs()
  [1.0, 0.5.sqrt(), 0.0, -(0.5.sqrt()), -1.0][min(apart, 8 - apart)]
}

fn written_ticks(model: Model, rate: Rate, slope: Slope, way: Int, wind: Wind) -> Int {
  climb = F64(slope.degrees) * written_cosine(way, slope.uphill)
  u = 2.0.pow(climb.abs() / 10.0)
  factor = if climb < 0.0 { u / (2.0 * u - 1.0) } else { u }
  length = F64(model.cell_metres) * 1000.0 * (if way % 2 == 1 { 2.0.sqrt() } else { 1.0 })
  still_ticks = 60.0 * length / (F64(rate.units) * factor * F64(model.tick_seconds))

  head = 1.0 / (1.0 + F64(wind.kmh) / F64(model.wind_doubles_kmh))
  against = (1.0 + written_cosine(way, wind.from)) / 2.0
  pace = ((against + (1.0 - against) * head) * 65_536.0).floor().to_int_clamped(1, 65_535)
  still_ticks.ceil().to_int_clamped(1, 4_294_967_295) * pace / 65_536 + 1
}

// Tries every crossing in every spell, until none gives a sooner tick.
fn written_arrivals(world: World, fire: Fire) -> List<Tick?> {
  (model, fuels, width) = (world.model, world.land.fuels, world.land.grid.width)
  end = Int(model.spell_ticks) * model.spells
  var ticks = List.filled(fuels.size, end), before = List<Int>()
  ticks[fire.start] = 0
  while ticks != before {
    before = copy ticks
    for from, caught in before {
      for way, (east, south) in compass {
        to = from + east + south * width
        if not (0 <= from % width + east < width and 0 <= to < fuels.size) { continue }
        beside = max(fuels[from + east].rate, fuels[from + south * width].rate)
        rate = if way % 2 == 1 { min(fuels[to].rate, beside) } else { fuels[to].rate }
        if rate == 0 { continue }
        for spell in caught / model.spell_ticks..Int(model.spells) {
          crossing = written_ticks(model, rate, world.land.slopes[to], way, fire.winds[spell])
          ticks[to] = min(ticks[to], max(caught, spell * model.spell_ticks) + crossing)
        }
      }
    }
  }

  ticks.map(tick => if tick < end { Tick.of(tick) } else { none })
}

test "arrival ticks can be worked out from the written rules" (seed: Int) {
  world = any_world(seed, 5, 2, [4, 300, 13_107])
  for fire in world.fires {
    expect arrivals(world.model, world.crossings(), fire) == written_arrivals(world, fire)
  }
}

test "any one crossing takes its written time" (
  model: Model,
  rate: Rate,
  slope: Slope,
  way: Direction,
  wind: Wind,
) {
  expect crossing_ticks(model.still_ticks(rate, slope, way), model.paces(wind)[Int(way)])
    == written_ticks(model, rate, slope, Int(way), wind)
}

test "the worked example in NOTES.md" {
  model = model_of(cell_metres: 30, spell_ticks: 1800)
  still_ticks = model.still_ticks(3, Slope { degrees: 10, uphill: :east }, :north_east)
  pace = model.paces(Wind { from: :west, kmh: 20 })[Int(Direction.north_east)]
  expect (still_ticks, pace, crossing_ticks(still_ticks, pace)) == (520, 20_785, 165)
}
