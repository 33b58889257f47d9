import ./plain
import ./plans { Plan }
import ./worlds { any_plan, any_world, walled_country }

test "each lane's answer is the plain one for its own fire and plan" (seed: Int, at: u8) {
  world = any_world(seed, 12, 6, [4, 15, 300, 13_107])
  country = Frozen.of(walled_country(seed, world.land, 6))
  breaks = world.breaks(country)
  cell = Int(at) % world.land.grid.size()
  goal = [breaks.terrain.layout.place(cell)].filter(place => not breaks.terrain.is_sink(place))
  pack = Pack(world.model, world.fires)
  ticks_left = pack.burn(breaks.terrain).ticks_left()
  approach = Approach { pack, goal, ticks_left }

  // Nothing is known of a fire's route but its start.
  plans = List.filled_by(world.fires.size, lane => any_plan(seed, country, lane))
  stubs =
    world.fires.map(fire => Route { start: breaks.terrain.layout.place(fire.start), steps: [] })
  var questions = List<Question?>(), leads = Field(breaks.terrain.layout)
  for lane, plan in plans {
    questions.push(Question {
      cleared: plan.patches,
      attempts: [stubs[lane].follow(breaks, [], pack, lane)],
    })
  }

  for lane, answer in approach.answers(breaks, questions, edit leads) {
    (fire, plan) = (world.fires[lane], plans[lane])
    match answer else panic("every lane was asked") {
      :reaches(route) => {
        expect plain.arrivals(world.model, world.crossings_after(plan), fire)[cell] is not none
        progress = route.follow(breaks, plan.patches, pack, lane)
        expect progress.is_complete and progress.waypoints.last()?.place == goal[0]
      }
      :stopped_by(patches) => {
        var enough = Plan.no_clearing(country)
        for id in patches { enough = enough.adding(id) }
        expect patches.all(id => plan.patches.has(id))
        expect plain.arrivals(world.model, world.crossings_after(enough), fire)[cell] is none
      }
    }
  }
}
