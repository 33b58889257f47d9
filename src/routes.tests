import ./plain
import ./worlds { any_country, any_plan, any_world }

test "a route arrives on the plain tick, and never beats it after clearing" (seed: Int, at: u8) {
  world = any_world(seed, 7, 4, [4, 15, 300, 13_107])
  country = Frozen.of(any_country(seed, world.land, 6))
  (breaks, plan) = (world.breaks(country), any_plan(seed, country))
  cell = Int(at) % world.land.grid.size()
  place = breaks.terrain.layout.place(cell)
  places = [place].filter(one => not breaks.terrain.is_sink(one))
  pack = Pack(world.model, world.fires)
  burn = pack.burn(breaks.terrain)
  for lane, fire in world.fires {
    before = plain.arrivals(world.model, world.crossings(), fire)[cell]
    after = plain.arrivals(world.model, world.crossings_after(plan), fire)[cell]
    route = Route.taken(burn, pack, lane, places) else {
      expect before is none
      continue
    }

    expect route.start == breaks.terrain.layout.place(fire.start)
    last = route.follow(breaks, [], pack, lane).waypoints[route.steps.size]
    expect last.place == place and last.tick == before

    slowed = route.follow(breaks, plan.patches, pack, lane)
    if slowed.is_complete {
      expect after is some(tick) and tick <= slowed.waypoints[route.steps.size].tick
    } else {
      expect route.patches(breaks).any(id => plan.patches.has(id))
    }
  }
}
