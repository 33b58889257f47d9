import ./plain
import ./spread { Crossings }
import ./worlds { World, any_country, any_world }

fn is_beside(grid: Grid, a: Cell, b: Cell) -> Bool {
  (a % grid.width - b % grid.width).abs() <= 1 and (a / grid.width - b / grid.width).abs() <= 1
}

// Clears the plan's patches, and runs every fire through the plain version.
fn slowly_reached(world: World, plan: Plan) -> List<Size> {
  rates = List.filled_by(world.land.fuels.size, cell => {
    fuel = world.land.fuels[cell]
    is_cleared = plan.patches.any(id => plan.country.patches[id].cells.has(cell))
    if is_cleared { fuel.cleared_rate } else { fuel.rate }
  })

  crossings = Crossings(world.model, world.land, rates)
  burns = world.fires.map(fire => plain.arrivals(world.model, crossings, fire))
  plan.country.shelters.map(shelter => {
    near = List.filled_by(rates.size, cell => cell).filter(cell => {
      shelter.cells.any(own => is_beside(world.land.grid, cell, own))
    })

    burns.count(arrivals => near.any(cell => arrivals[cell] is not none))
  })
}

test "every plan's counts are those of the same fires, each run alone" (seed: Int, fires: u8) {
  world = any_world(seed, 8, fires % 70, [4, 15, 300])
  country = any_country(seed, world.land, 4)
  var plans: List<Plan> = [Plan.no_clearing(Frozen.of(country))]
  for id in 0..4 {
    last = plans[plans.size - 1]
    if last.refusal(id) is none { plans.push(last.adding(id)) }
  }

  outcomes = Trial(country, world.model, world.fires).outcomes(plans)
  expect outcomes.map(outcome => outcome.plan.patches) == plans.map(plan => plan.patches)
  expect outcomes.map(outcome => outcome.reached) == plans.map(plan => slowly_reached(world, plan))
}
