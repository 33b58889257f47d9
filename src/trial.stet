// Tries plans against one set of fires, and counts the fires that reach each shelter.
//
// Every fire is spread once, with nothing cleared. Clearing never makes a fire arrive sooner, so
// after that a plan is only tried against the fires that reached a shelter.
part proofs/trial

import parallel
import ./blazes { blaze_is_no_sooner, blaze_needs_fuel }
import ./breaks { Breaks, breaks_match_the_plan, scene_has_the_rates, terrain_has_no_clearing }
import ./country { Country, Shelter }
import ./grid { Cell, Direction, Grid }
import ./lanes { Burn, Pack }
import ./plans { PatchId, Plan, scene_after }
import ./routes { Route }
import ./scenes { Scene, end_of }
import ./sieges { Footprint, Siege, fires_reaching, footprint, is_aimed, is_traced }
import ./spread { Fire, Model }
import ./terrain { Place, Terrain, cells_have_places }
import ./threats { Slate, Target, Threat, reaching, slate_size }
import ./vectors { lane_count }

// Fire reaches a shelter when it's in one of its cells or next to one. Otherwise a shelter that's
// mapped as bare rock would always look safe.
spec fn is_near(grid: Grid, shelter: Shelter, cell: Int) -> Bool {
  any own in shelter.cells {
    own == cell or any way: Direction { grid.beside(own, way) == cell }
  }
}

spec fn reaches(scene: Scene, fire: Fire, shelter: Shelter) -> Bool {
  opaque

  any cell in 0..scene.rates.size {
    is_near(scene.land.grid, shelter, cell) and scene.arrival(fire, cell) < end_of(scene.model)
  }
}

pub spec fn count_at(scene: Scene, fires: [Fire], shelter: Shelter) -> Int {
  fires.count(fire => reaches(scene, fire, shelter))
}

// `reached` has the number of fires that reach each shelter.
pub data Outcome { plan: Plan, reached: List<Size> }

// Whether the counts are those of these fires, each spread alone over the land that the plan
// leaves.
pub spec fn Outcome.is_of(self, country: Country, model: Model, fires: [Fire]) -> Bool {
  scene = scene_after(country, model, @plan.patches)
  identical(@plan.country, country)
    and @reached.size == country.shelters.size
    and every at, shelter in country.shelters { @reached[at] == count_at(scene, fires, shelter) }
}

// Trying a plan only adds to what's known about the fires.
pub type Trial {
  shelter_count: Size,
  breaks: Breaks,
  footprints: List<Footprint>,  // For each fire. It's empty if the fire reaches no shelter.
  sieges: List<Siege>,
  pub readonly country: ProofOnly<Country>,
  pub readonly model: ProofOnly<Model>,
  pub readonly fires: ProofOnly<List<Fire>>,
}
  claim @shelter_count == @country.shelters.size
  claim identical(@breaks.country, @country) and @breaks.model() == @model
  claim are_laid(@sieges, @breaks, @footprints) and count_all(@sieges, @breaks, @fires)

  // Every plan faces the same fires.
  claim every method {
    @fires == old @fires and @model == old @model and identical(@country, old @country)
  }

pub fn Trial.new(country: Country, model: Model, given_fires: [Fire]) -> Trial {
  claim identical(result.country, country) and result.model == model and result.fires == given_fires

  var fires = copy given_fires
  sort_by_nearness(country.land.grid, edit fires)
  breaks = Breaks(country, model, fires.map(fire => fire.start))
  goals = country.shelters.map(shelter => goal_of(breaks.terrain, shelter))
  Survey { footprints, threats } = survey_all(fires, model, breaks, goals)
  sieges = sieges_of(threats, goals, fires, model, proof_only(breaks), proof_only(footprints))
  prove every number, shelter in country.shelters {
    every cleared: List<PatchId> {
      siege_total(sieges, number, cleared) == count_at(breaks.scene(cleared), given_fires, shelter)
    }
  } by {
    counts_agree(breaks, fires, goals[number], shelter, cleared)
    prove fires[0..footprints.size] == fires
  }

  Trial {
    shelter_count: goals.size,
    breaks,
    footprints,
    sieges,
    country: proof_only(country),
    model: proof_only(model),
    fires: proof_only(given_fires),
  }
}

// Puts each shelter's threats into packs.
fn sieges_of(
  take by_shelter: List<List<Threat>>,
  goals: [List<Place>],
  fires: [Fire],
  model: Model,
  breaks: ProofOnly<Breaks>,
  footprints: ProofOnly<List<Footprint>>,
) -> List<Siege> {
  proved require can_survey(fires, model, breaks, goals) and by_shelter.size == goals.size
  proved require every shelter, threats in by_shelter {
    are_about(threats, breaks, fires, goals[shelter])
      and every threat in threats { is_traced(threat, footprints, 0) }
  }

  claim are_laid(result, breaks, footprints)
  claim every shelter, threats in old by_shelter {
    every cleared: List<PatchId> {
      siege_total(result, shelter, cleared) == reaching(threats, cleared)
    }
  }

  var sieges = List<Siege>()
  for shelter, all in take by_shelter {
    invariant are_laid(sieges, breaks, footprints)
    invariant every other, threats in old by_shelter {
      every cleared: List<PatchId> {
        siege_total(sieges, other, cleared)
          == if other < shelter { reaching(threats, cleared) } else { 0 }
      }
    }

    var waiting = all
    spec before = sieges
    while not waiting.is_empty() {
      invariant waiting.size <= (old by_shelter)[shelter].size
        and identical(waiting, (old by_shelter)[shelter][..waiting.size])
      invariant every other in 0..goals.size {
        every cleared: List<PatchId> {
          siege_total(sieges, other, cleared)
            == siege_total(before, other, cleared)
              + if other == shelter {
                reaching((old by_shelter)[shelter][waiting.size..], cleared)
              } else {
                0
              }
        }
      }

      threats = waiting.split_off(max(waiting.size - lane_count, 0))
      sieges.push(Siege(shelter, goals[shelter], threats, fires, model, breaks, footprints))
    }
  }

  sieges
}

// What some fires do if nothing is cleared: a footprint for each, and the threats to each shelter.
data Survey { footprints: List<Footprint> = [], threats: List<List<Threat>> }

fn Survey.empty(shelters: Size) -> Survey {
  Survey { threats: List.filled_by(shelters, _ => List<Threat>()) }
}

fn survey_all(fires: [Fire], model: Model, breaks: Breaks, goals: [List<Place>]) -> Survey {
  proved require can_survey(fires, model, breaks, goals)
  claim result.is_of(breaks, fires, 0, goals) and result.footprints.size == fires.size

  surveys = parallel.filled_by(fires.size.ceil_div(lane_count), pack => {
    survey(fires, pack * lane_count, model, breaks, goals)
  })

  var all = Survey.empty(goals.size)
  for pack, found in take surveys {
    invariant all.is_of(breaks, fires, 0, goals)
      and all.footprints.size == min(pack * lane_count, fires.size)

    spec (earlier, later) = (all, found)
    all.append(found)
    proof surveys_join(earlier, later, all, breaks, fires, 0, goals)
  }

  all
}

fn Survey.append(edit self, take later: Survey) {
  proved require later.threats.size == @threats.size
  claim @has(old self, old later)

  Survey { footprints, threats } = take later
  @footprints.append(footprints)
  for shelter, more in take threats { @threats[shelter].append(more) }
}

// Spreads one pack of fires, from number `first` on.
fn survey(
  fires: [Fire],
  first: Size,
  model: Model,
  breaks: Breaks,
  goals: [List<Place>],
) -> Survey {
  proved require can_survey(fires, model, breaks, goals)
  claim result.is_of(breaks, fires, first, goals)
    and result.footprints.size == min(fires.size - first, lane_count)

  pack = Pack(model, fires[first..].first_items(lane_count))
  burn = pack.burn(breaks.terrain)
  blocks = burn.ticks_left()
  var found = Survey.empty(goals.size)
  for lane in 0..burn.fire_count {
    invariant found.is_of(breaks, fires, first, goals) and found.footprints.size == lane

    spec (earlier, fire) = (found, fires[first + lane])
    threats = goals.map(goal => threats_to(goal, first + lane, burn, pack, lane, breaks))
    burnt = if threats.all(list => list.is_empty()) {
      []
    } else {
      footprint(blocks, lane, proof_only(breaks.terrain), proof_only(fire))
    }

    own = Survey { footprints: [burnt], threats }
    prove fires[first + lane..first + lane + 1] == [fire]
    prove own.is_of(breaks, fires, first + lane, goals)
    spec later = own
    found.append(own)
    proof surveys_join(earlier, later, found, breaks, fires, first, goals)
  }

  found
}

// A lane's fire is one threat to a shelter, or none.
fn threats_to(
  goal: [Place],
  number: Size,
  burn: Burn,
  pack: Pack,
  lane: Size,
  breaks: Breaks,
) -> List<Threat> {
  proved require identical(burn.terrain, breaks.terrain)
    and burn.fires == pack.fires
    and lane < burn.fire_count
  proved require pack.suits(breaks.terrain) and every place in goal { breaks.terrain.burns(place) }
  spec target = Target { breaks, fire: pack.fires[lane], goal }
  claim every threat in result { threat.fire == number and identical(threat.target, target) }
  claim stand_for(result, breaks, [target.fire], goal)

  route = Route.taken(burn, pack, lane, goal) else {
    prove every cleared: List<PatchId> { not target.is_reached(cleared) } by {
      safe_stays_safe(target, cleared)
    }

    return []
  }

  proof terrain_has_no_clearing(breaks)
  [Threat(number, route, breaks, proof_only(target))]
}

// Fires that start close together tend to be in the same cells in the same spell, so that one visit
// serves more lanes. This halves the fires across the map's longer side, down to single packs.
fn sort_by_nearness(grid: Grid, edit fires: [Fire]) {
  claim is_permutation(fires, old fires)

  if fires.size <= lane_count { return }
  is_wide = extent(fires, cell => cell % grid.width) > extent(fires, cell => cell / grid.width)
  fires.sort_by_int(fire => if is_wide { fire.start % grid.width } else { fire.start })
  half = (fires.size / 2).round_up(lane_count)
  sort_by_nearness(grid, edit fires[..half])
  sort_by_nearness(grid, edit fires[half..])
}

fn extent(fires: [Fire], coordinate: fn(Cell) -> Int) -> Int {
  values = fires.map(fire => coordinate(fire.start)).sorted()
  values[values.size - 1] - values[0]
}

pub fn surroundings(grid: Grid, shelter: Shelter) -> List<Cell> {
  require every cell in shelter.cells { cell < grid.size() }
  claim every cell: Cell { result.has(cell) == is_near(grid, shelter, cell) }

  var cells = copy shelter.cells
  owns = shelter.cells.keys()
  for done, own in owns {
    invariant every cell: Cell {
      cells.has(cell)
        == (shelter.cells.has(cell) or any earlier in owns[..done] {
          any way: Direction { grid.beside(earlier, way) == cell }
        })
    }

    spec before = cells
    for ways, direction in Direction.all {
      invariant every cell: Cell {
        cells.has(cell)
          == (before.has(cell)
            or any way: Direction { Int(way) < ways and grid.beside(own, way) == cell })
      }

      if grid.neighbour(own, direction) is some(next) { cells.add(next) }
    }
  }

  cells.keys()
}

fn goal_of(terrain: Terrain, shelter: Shelter) -> List<Place> {
  claim is_goal(result, terrain, shelter)

  cells = surroundings(terrain.layout.grid, shelter)
  prove every cell in cells {
    terrain.layout.cell_at(terrain.layout.place_of(cell)) == cell
  } by {
    cells_have_places(terrain.layout, cell)
  }

  cells.map(cell => terrain.layout.place(cell)).filter(place => not terrain.is_sink(place))
}

pub fn Trial.outcomes(edit self, take plans: List<Plan>) -> List<Outcome> {
  proved require every plan in plans { identical(plan.country, @country) }
  claim identical(result.map(outcome => outcome.plan), old plans)
  claim every outcome in result { outcome.is_of(@country, @model, @fires) }

  var reached = List<List<Size>>()
  for first in 0..plans.size by slate_size {
    invariant reached.size == min(first, plans.size)
    invariant every at, counts in reached {
      Outcome { plan: plans[at], reached: counts }.is_of(@country, @model, @fires)
    }

    reached.append(@try_slate(Slate(plans[first..].first_items(slate_size), @breaks.zones.size)))
  }

  var outcomes = List<Outcome>()
  spec counted = reached
  for at, plan in take plans {
    invariant outcomes.size == at and reached.size == counted.size
    invariant every done, outcome in outcomes {
      identical(outcome, Outcome { plan: (old plans)[done], reached: counted[done] })
    }

    outcomes.push(Outcome { plan, reached: replace(edit reached[at], []) })
  }

  outcomes
}

// For each plan, the number of fires that reach each shelter.
fn Trial.try_slate(edit self, slate: Slate) -> List<List<Size>> {
  proved require every plan in slate.plans { identical(plan.country, @country) }
  claim result.size == slate.plans.size
  claim every at, plan in slate.plans {
    Outcome { plan, reached: result[at] }.is_of(@country, @model, @fires)
  }

  counts = besiege(edit @sieges, slate, @breaks, @footprints)
  prove count_all(@sieges, @breaks, @fires) by {
    prove every shelter in 0..@shelter_count {
      every cleared: List<PatchId> {
        siege_total(@sieges, shelter, cleared) == siege_total(old @sieges, shelter, cleared)
      }
    } by {
      totals_are_alike(@sieges, old @sieges, shelter, cleared)
    }
  }

  var totals = List.filled(@shelter_count, List<Size>.filled(slate.plans.size, 0))
  for done, siege in @sieges {
    invariant totals.size == @shelter_count and has_totals(totals, @sieges[..done], slate.plans)

    add_counts(edit totals[siege.shelter], counts[done])
  }

  prove every plan in slate.plans {
    @breaks.scene(plan.patches) == scene_after(@country, @model, plan.patches)
  } by {
    breaks_match_the_plan(@breaks, plan)
  }

  List.filled_by(slate.plans.size, plan => totals.map(by_plan => by_plan[plan]))
}

fn add_counts(edit totals: [Size], counts: [u8]) {
  require counts.size == totals.size
  claim every at, total in totals { total == (old totals)[at] + counts[at] }

  for at, count in counts { totals[at] += count }
}

// Each siege's count for each plan.
fn besiege(
  edit sieges: [Siege],
  slate: Slate,
  breaks: Breaks,
  footprints: [Footprint],
) -> List<List<u8>> {
  proved require are_laid(sieges, breaks, footprints)
  claim are_laid(sieges, breaks, footprints)
    and count_alike(sieges, old sieges)
    and result.size == sieges.size
  claim every at, siege in sieges { has_counts(result[at], siege, slate) }

  var counts = List.filled(sieges.size, List<u8>())
  parallel.each_index(sieges.size, at => {
    invariant every done in 0..at { has_counts(counts[done], sieges[done], slate) }

    counts[at] = sieges[at].reached(slate, breaks, footprints)
  })

  counts
}
