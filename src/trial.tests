import ./plain
import ./site { Site }
import ./spread { Crossings }
import ./worlds { World, any_country, any_plan, any_world, walled_country }

fn is_beside(grid: Grid, a: Cell, b: Cell) -> Bool {
  (a % grid.width - b % grid.width).abs() <= 1 and (a / grid.width - b / grid.width).abs() <= 1
}

// Clears the plan's patches, and runs every fire through the plain version.
fn slowly_reached(world: World, plan: Plan) -> List<Size> {
  rates = List.filled_by(world.land.fuels.size, cell => {
    fuel = world.land.fuels[cell]
    is_cleared = plan.patches.any(id => plan.country.patches[id].cells.has(cell))
    if is_cleared { fuel.cleared_rate } else { fuel.rate }
  })

  crossings = Crossings(world.model, world.land, rates)
  burns = world.fires.map(fire => plain.arrivals(world.model, crossings, fire))
  plan.country.shelters.map(shelter => {
    near = List.filled_by(rates.size, cell => cell).filter(cell => {
      shelter.cells.any(own => is_beside(world.land.grid, cell, own))
    })

    burns.count(arrivals => near.any(cell => arrivals[cell] is not none))
  })
}

test "every plan's counts are those of the same fires, each run alone" (seed: Int, fires: u8) {
  world = any_world(seed, 8, fires % 70, [4, 15, 300])
  country = any_country(seed, world.land, 4)
  var plans: List<Plan> = [Plan.no_clearing(Frozen.of(country))]
  for id in 0..4 {
    last = plans[plans.size - 1]
    if last.refusal(id) is none { plans.push(last.adding(id)) }
  }

  var trial = Trial(country, world.model, world.fires)
  outcomes = trial.outcomes(plans)
  expect outcomes.map(outcome => outcome.plan.patches) == plans.map(plan => plan.patches)
  expect outcomes.map(outcome => outcome.reached) == plans.map(plan => slowly_reached(world, plan))
}

test "what's learnt from earlier plans changes no count, in whatever order they come" (seed: Int) {
  world = any_world(seed, 12, 5, [15, 300, 13_107])
  country = Frozen.of(walled_country(seed, world.land, 6))
  var trial = Trial(country, world.model, world.fires)
  for round in 0..2 {
    plans = List.filled_by(4, number => any_plan(seed, country, 4 * round + number))
    expect trial.outcomes(plans).map(outcome => outcome.reached)
      == plans.map(plan => slowly_reached(world, plan))
  }
}

test "counts add up over more fires than a pack holds, and more plans than a slate" {
  site = Site.read("""
    cell-metres 1
    workdays 1
    fuel g 60 0
    fuel-map
    ggggggg
    end
    shelter Emu 1,1
    patch near 1 3,1
    patch far 1 5,1
    {"fire 4,1 0\n".repeat(40)}
    {"fire 7,1 0\n".repeat(30)}
    """)
  nothing = Plan.no_clearing(site.country)
  choices = [nothing.adding(0), nothing.adding(1), nothing]
  var trial = Trial(site.country, site.model, site.fires)
  for at, outcome in trial.outcomes(List.filled_by(slate_size + 70, at => choices[at % 3])) {
    expect outcome.reached == [[0, 40, 70][at % 3]]
  }
}
