// Tries plans against one set of fires, and counts the fires that reach each shelter.
//
// Every fire is spread once, with nothing cleared. Clearing never makes a fire arrive sooner, so
// after that a plan is only tried against the fires that reached a shelter.
import parallel
import ./breaks { Breaks }
import ./country { Country, Shelter }
import ./grid { Cell, Direction, Grid }
import ./lanes { Pack }
import ./plans { Plan }
import ./routes { Route }
import ./sieges { Footprint, Siege, footprint }
import ./spread { Fire, Model }
import ./terrain { Place, Terrain }
import ./threats { Slate, Target, Threat, slate_size }
import ./vectors { lane_count }

// The fires are private and never change, so every plan faces the same ones. Trying a plan only
// adds to what's known about them.
pub type Trial {
  pub readonly fire_count: Size,
  shelter_count: Size,
  breaks: Breaks,
  footprints: List<Footprint>,  // For each fire. It's empty if the fire reaches no shelter.
  sieges: List<Siege>,
}

pub fn Trial.new(country: Country, model: Model, given_fires: [Fire]) -> Trial {
  var fires = copy given_fires
  sort_by_nearness(country.land.grid, edit fires)
  breaks = Breaks(country, model, fires.map(fire => fire.start))
  goals = country.shelters.map(shelter => goal_of(breaks.terrain, shelter))
  surveys = parallel.filled_by(fires.size.ceil_div(lane_count), pack => {
    survey(fires, pack * lane_count, model, breaks, goals)
  })

  var footprints = List<Footprint>(), by_shelter = List.filled(goals.size, List<Threat>())
  for found in take surveys {
    footprints.append(take found.footprints)
    for (shelter, threat) in take found.threats { by_shelter[shelter].push(threat) }
  }

  var sieges = List<Siege>()
  for shelter, edit waiting in by_shelter {
    while not waiting.is_empty() {
      threats = waiting.split_off(max(waiting.size - lane_count, 0))
      sieges.push(
        Siege(
          shelter,
          goals[shelter],
          threats,
          fires,
          model,
          proof_only(breaks),
          proof_only(footprints),
        )
      )
    }
  }

  Trial { fire_count: fires.size, shelter_count: goals.size, breaks, footprints, sieges }
}

// What a pack's fires do if nothing is cleared. Each threat comes with its shelter.
data Survey { footprints: List<Footprint> = [], threats: List<(Size, Threat)> = [] }

fn survey(
  fires: [Fire],
  first: Size,
  model: Model,
  breaks: Breaks,
  goals: [List<Place>],
) -> Survey {
  pack = Pack(model, fires[first..].first_items(lane_count))
  burn = pack.burn(breaks.terrain)
  blocks = burn.ticks_left()
  var found = Survey {}
  for lane in 0..burn.fire_count {
    known = found.threats.size
    for shelter, goal in goals {
      route = Route.taken(burn, pack, lane, goal) else continue
      found.threats.push(
        (
          shelter,
          Threat(
            first + lane,
            route,
            breaks,
            proof_only(Target { breaks, fire: fires[first + lane], goal }),
          ),
        )
      )
    }

    found.footprints.push(
      if found.threats.size > known {
        footprint(blocks, lane, proof_only(breaks.terrain), proof_only(fires[first + lane]))
      } else {
        []
      }
    )
  }

  found
}

// Fires that start close together tend to be in the same cells in the same spell, so that one visit
// serves more lanes. This halves the fires across the map's longer side, down to single packs.
fn sort_by_nearness(grid: Grid, edit fires: [Fire]) {
  if fires.size <= lane_count { return }
  is_wide = extent(fires, cell => cell % grid.width) > extent(fires, cell => cell / grid.width)
  fires.sort_by_int(fire => if is_wide { fire.start % grid.width } else { fire.start })
  half = (fires.size / 2).round_up(lane_count)
  sort_by_nearness(grid, edit fires[..half])
  sort_by_nearness(grid, edit fires[half..])
}

fn extent(fires: [Fire], coordinate: fn(Cell) -> Int) -> Int {
  values = fires.map(fire => coordinate(fire.start)).sorted()
  values[values.size - 1] - values[0]
}

// Fire reaches a shelter when it's in one of its cells or next to one. Otherwise a shelter that's
// mapped as bare rock would always look safe.
pub fn surroundings(grid: Grid, shelter: Shelter) -> List<Cell> {
  var cells = copy shelter.cells
  for cell in shelter.cells {
    cells.extend(Direction.all.filter_map(direction => grid.neighbour(cell, direction)))
  }

  cells.keys()
}

fn goal_of(terrain: Terrain, shelter: Shelter) -> List<Place> {
  places = surroundings(terrain.layout.grid, shelter).map(cell => terrain.layout.place(cell))
  places.filter(place => not terrain.is_sink(place))
}

// `reached` has the number of fires that reach each shelter.
pub data Outcome { plan: Plan, reached: List<Size> }

// The plans have to be for the country that the trial was made for.
pub fn Trial.outcomes(edit self, take plans: List<Plan>) -> List<Outcome> {
  shelters = @shelter_count
  var reached = List<Size>.filled(plans.size * shelters, 0)
  edit sieges = @sieges[..]
  for first in 0..plans.size by slate_size {
    slate = Slate(plans[first..].first_items(slate_size), @breaks.zones.size)
    var counts = List.filled(sieges.size, List<u8>())
    parallel.each_index(sieges.size, at => {
      counts[at] = sieges[at].reached(slate, @breaks, @footprints)
    })

    for at, siege in sieges {
      for plan, count in counts[at] { reached[(first + plan) * shelters + siege.shelter] += count }
    }
  }

  var outcomes = List<Outcome>()
  for at, plan in take plans {
    outcomes.push(Outcome { plan, reached: copy reached.chunk(at, shelters) })
  }

  outcomes
}
