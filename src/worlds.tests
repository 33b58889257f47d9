// Makes up models, land and fires for tests.
import random { Rng }
import ./breaks { Breaks }
import ./country { Country, Patch, Shelter }
import ./grid { Cell, Direction, Grid }
import ./land { Fuel, Land, Rate, Slope }
import ./plans { Plan }
import ./spread { Crossings, Fire, Model, Positive, Tick, Wind }
import ./terrain { Terrain }

// Its tick is a second, and its `wind_doubles_kmh` is a site file's default.
pub fn model_of(cell_metres: Positive, spell_ticks: Tick, spells: u16 = 1) -> Model {
  Model { cell_metres, tick_seconds: 1, spell_ticks, spells, wind_doubles_kmh: 5 }
}

// `cell_rates` goes row by row. Every cell has the same cleared rate, and the same slope.
pub fn land_of(
  cell_rates: [Rate],
  rows: Size = 1,
  cleared_rate: Rate = 0,
  slope: Slope = Slope {},
) -> Land {
  Land {
    grid: Grid { width: cell_rates.size / rows, height: rows },
    fuels: cell_rates.map(rate => Fuel { rate, cleared_rate }),
    slopes: List.filled(cell_rates.size, slope),
  }
}

pub const calm = Wind { from: :west, kmh: 0 }

pub data World { model: Model, land: Land, fires: List<Fire> }

pub fn World.crossings(self) -> Crossings { Crossings(@model, @land, @land.rates()) }

pub fn World.crossings_after(self, plan: Plan) -> Crossings {
  Crossings(@model, @land, plan.rates())
}

pub fn World.breaks(self, country: Country) -> Breaks {
  Breaks(country, @model, @fires.map(fire => fire.start))
}

pub fn World.terrain(self) -> Terrain {
  Terrain(@model, @land, @land.rates(), @fires.map(fire => fire.start))
}

fn pick<T: Copy>(edit rng: Rng, items: [T]) -> T { items[rng.below(items.size)] }

// These include bare rock, and fuel so slow that a crossing doesn't fit in 16 bits.
const rates: List<Rate> = [0, 0.004, 0.05, 1, 3, 3, 8, 20, 900]

fn any_fuel(edit rng: Rng) -> Fuel {
  rate = pick(edit rng, rates)
  Fuel { rate, cleared_rate: min(rate, pick(edit rng, rates[..4])) }
}

fn any_wind(edit rng: Rng) -> Wind {
  Wind { from: pick(edit rng, Direction.all), kmh: pick(edit rng, [0, 5, 20, 60, 1_000_000]) }
}

// `spell_lengths` has the choices for a spell's ticks. There are up to five spells.
pub fn any_world(seed: Int, max_side: Size, fires: Size, spell_lengths: [u16]) -> World {
  var rng = random.new(seed)
  grid = Grid { width: rng.between(1, max_side), height: rng.between(1, max_side) }
  spell_ticks = pick(edit rng, spell_lengths)
  model = Model {
    cell_metres: 10,
    tick_seconds: if spell_ticks < 100 { 60 } else { 1 },
    spell_ticks,
    spells: u16(rng.between(1, 5)),
    wind_doubles_kmh: 5,
  }

  land = Land {
    grid,
    fuels: List.filled_by(grid.size(), _ => any_fuel(edit rng)),
    slopes: List.filled_by(grid.size(), _ => {
      Slope {
        degrees: u8(pick(edit rng, [0, 0, 7, 25, 90])),
        uphill: pick(edit rng, Direction.all),
      }
    }),
  }

  World {
    model,
    land,
    fires: List.filled_by(fires, _ => Fire {
      start: rng.below(grid.size()),
      winds: List.filled_by(model.spells, _ => any_wind(edit rng)),
    }),
  }
}

fn any_cells(edit rng: Rng, grid: Grid, most: Size) -> List<Cell> {
  List.filled_by(rng.between(1, most), _ => rng.below(grid.size()))
}

// Patches are placed with no regard for the shelters or the protected cells.
pub fn any_country(seed: Int, land: Land, patches: Size) -> Country {
  var rng = random.stream(seed, 1)
  Country {
    land,
    shelters: List.filled_by(rng.between(1, 3), number => {
      Shelter { name: "shelter-{number}", cells: Set.of(any_cells(edit rng, land.grid, 2)) }
    }),
    protected: Set.of(any_cells(edit rng, land.grid, 1)),
    patches: List.filled_by(patches, number => {
      Patch { name: "patch-{number}", days: rng.below(4), cells: any_cells(edit rng, land.grid, 5) }
    }),
    workdays: rng.below(8),
  }
}

// Here the patches are straight walls, which turn fires aside, and there are days for all of them.
pub fn walled_country(seed: Int, land: Land, patches: Size) -> Country {
  var rng = random.stream(seed, 0), country = any_country(seed, land, patches)
  country.workdays = 3 * patches
  for edit patch in country.patches {
    direction = pick(edit rng, Direction.all)
    patch.cells.truncate(1)
    while land.grid.neighbour(patch.cells[patch.cells.size - 1], direction) is some(next) {
      patch.cells.push(next)
    }
  }

  country
}

// Has about half of the patches that the rules allow.
pub fn any_plan(seed: Int, country: Frozen<Country>, number: Size = 0) -> Plan {
  var rng = random.stream(seed, 2 + number), plan = Plan.no_clearing(country)
  for id in 0..country.patches.size {
    if rng.below(2) == 0 {
      plan = plan.adding(id) catch _ { continue }
    }
  }

  plan
}
