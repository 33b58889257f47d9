// Tries plans against one set of fires, and counts the fires that reach each shelter.
import parallel
import ./country { Country, Shelter }
import ./grid { Cell, Direction, Grid }
import ./lanes { Pack }
import ./plans { Plan }
import ./spread { Fire, Model }
import ./terrain { Terrain }
import ./vectors { lane_count }

// The fires are private and never change, so every plan faces the same ones.
pub type Trial {
  pub readonly fire_count: Size,
  model: Model,
  starts: List<Cell>,
  packs: List<Pack>,
  surroundings: List<List<Cell>>,  // These are in the order of the shelters.
}

pub fn Trial.new(country: Country, model: Model, fires: [Fire]) -> Trial {
  Trial {
    fire_count: fires.size,
    model,
    starts: fires.map(fire => fire.start),
    packs: lanes.packs(model, by_nearness(country.land.grid, fires)),
    surroundings: country.shelters.map(shelter => surroundings(country.land.grid, shelter)),
  }
}

// Fires that start close together tend to be in the same cells in the same spell, so that one visit
// serves more lanes. This halves the fires across the map's longer side, down to single packs.
fn by_nearness(grid: Grid, fires: [Fire]) -> List<Fire> {
  if fires.size <= lane_count { return copy fires }
  is_wide = extent(fires, cell => cell % grid.width) > extent(fires, cell => cell / grid.width)
  sorted = fires.sorted_by(fire => if is_wide { fire.start % grid.width } else { fire.start })
  half = (fires.size / 2).round_up(lane_count)
  by_nearness(grid, sorted[..half]) + by_nearness(grid, sorted[half..])
}

fn extent(fires: [Fire], coordinate: fn(Cell) -> Int) -> Int {
  values = fires.map(fire => coordinate(fire.start)).sorted()
  values[values.size - 1] - values[0]
}

// Fire reaches a shelter when it's in one of its cells or next to one. Otherwise a shelter that's
// mapped as bare rock would always look safe.
fn surroundings(grid: Grid, shelter: Shelter) -> List<Cell> {
  var cells = copy shelter.cells
  for cell in shelter.cells {
    cells.extend(Direction.all.filter_map(direction => grid.neighbour(cell, direction)))
  }

  cells.keys()
}

// `reached` has the number of fires that reach each shelter.
pub data Outcome { plan: Plan, reached: List<Size> }

// The plan has to be for the country that the trial was made for.
pub fn Trial.reached(self, plan: Plan) -> List<Size> {
  terrain = Terrain(@model, plan.country.land, plan.rates(), @starts)
  by_pack = parallel.map(@packs, pack => {
    burn = pack.burn(terrain)
    @surroundings.map(cells => burn.fires_reaching(cells))
  })

  List.filled_by(@surroundings.size, shelter => by_pack.sum(counts => counts[shelter]))
}

pub fn Trial.outcomes(self, plans: [Plan]) -> List<Outcome> {
  reached = parallel.map(plans, plan => @reached(plan))
  List.filled_by(plans.size, at => Outcome { plan: plans[at], reached: reached[at] })
}
