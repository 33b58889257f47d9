// Routes that fires take to shelters. If a fire can still get along one in time after a plan's
// clearing, that shows that it reaches the shelter, with no need to spread it again.
part proofs/routes

import ./blazes { Blaze, blaze_has_a_source, blaze_spreads, blaze_starts }
import ./breaks { Breaks, only_some_patches_count, scene_has_the_rates }
import ./grid { Direction }
import ./lanes { Burn, Pack }
import ./plans { PatchId }
import ./scenes
import ./spread { Fire, Tick }
import ./terrain { Layout, Place, Terrain }

pub data Route { start: Place, steps: List<Direction> }

// Whether a route goes from a fire's start to one of these places, with no sink on the way.
pub spec fn Route.leads_to(self, terrain: Terrain, fire: Fire, goal: [Place]) -> Bool {
  @start == terrain.layout.place_of(fire.start)
    and stays_on_fuel(terrain, @start, @steps)
    and any place in goal { place == place_after(terrain.layout, @start, @steps) }
}

pub spec fn Route.is_open(self, blaze: Blaze, goal: [Place]) -> Bool {
  @leads_to(blaze.terrain, blaze.fire, goal) and tick_after(blaze, @start, 0, @steps) < blaze.end()
}

// The way that a lane's fire took to the first of these places that it reached. None may be a sink.
pub fn Route.taken(burn: Burn, pack: Pack, lane: Size, places: [Place]) -> Route? {
  proved require lane < burn.fire_count and pack.fires == burn.fires and pack.suits(burn.terrain)
  proved require every place in places { burn.terrain.burns(place) }
  spec blaze = burn.terrain.blaze(burn.fires[lane])
  claim if result is some(route) { route.is_open(blaze, places) } else { not blaze.reaches(places) }

  (terrain, field) = (burn.terrain, burn.field)
  var place = try places.min_by(near => field.tick(near, lane))
  var tick = field.tick(place, lane), steps = List<Direction>(), direction = Direction.north
  if tick >= pack.model.end() { return none }
  spec last = place
  while tick > 0 {
    invariant terrain.burns(place) and tick == field.at(place, lane) and tick < blaze.end()
    invariant stays_on_fuel(terrain, place, steps.reversed())
    invariant place_after(terrain.layout, place, steps.reversed()) == last
    invariant tick_after(blaze, place, tick, steps.reversed()) < blaze.end()

    direction = direction.nearest_where(way => {
      from = place - terrain.layout.step(way)
      caught = field.tick(from, lane)
      caught < tick
        and not terrain.is_sink(from)
        and pack.crossing(lane, caught, way, terrain.still_ticks(from, way)) == tick
    }) else panic("a fire comes from a neighbour")

    place -= terrain.layout.step(direction)
    tick = field.tick(place, lane)
    proof a_step_can_go_first(blaze, place, tick, direction, steps.reversed())
    prove (steps + [direction]).reversed() == [direction] + steps.reversed()
    steps.push(direction)
  }

  proof if place != blaze.start() { blaze_has_a_source(blaze, place) }

  steps.reverse()
  Route { start: place, steps }
}

// The patches that could slow a fire on this route.
pub fn Route.patches(self, breaks: Breaks) -> List<PatchId> {
  claim lists_all(result, breaks, @start, @steps)

  var patches = List<PatchId>(), place = @start
  for done, direction in @steps {
    invariant place == place_after(breaks.terrain.layout, @start, @steps[..done])

    place += breaks.terrain.layout.step(direction)
    breaks.add_patches_at(place, direction, edit patches)
  }

  patches
}

pub data Waypoint { place: Place, tick: Tick }

// How far a fire gets along a route, beginning with its start.
pub data Progress { route: Route, waypoints: List<Waypoint>, is_complete: Bool }

pub spec fn Progress.is_made_by(self, blaze: Blaze) -> Bool {
  (start, steps) = (@route.start, @route.steps)
  start == blaze.start()
    and stays_on_fuel(blaze.terrain, start, steps)
    and 1 <= @waypoints.size <= steps.size + 1
    and every at, waypoint in @waypoints {
      waypoint.place == place_after(blaze.terrain.layout, start, steps[..at])
        and waypoint.tick == tick_after(blaze, start, 0, steps[..at])
        and waypoint.tick < blaze.end()
    }
}

pub fn Route.follow(self, breaks: Breaks, cleared: [PatchId], pack: Pack, lane: Size) -> Progress {
  proved require lane < pack.fires.size and pack.suits(breaks.terrain)
  spec blaze = breaks.blaze(pack.fires[lane], cleared)
  proved require @start == blaze.start() and stays_on_fuel(breaks.terrain, @start, @steps)
  claim result.is_made_by(blaze)
  claim if result.is_complete { tick_after(blaze, @start, 0, @steps) < blaze.end() }

  var here = Waypoint { place: @start, tick: 0 }, waypoints = List<Waypoint>()
  waypoints.reserve(@steps.size + 1)
  waypoints.push(here)
  for done, direction in @steps {
    invariant waypoints.size == done + 1 and waypoints[done] == here
    invariant Progress { route: self, is_complete: false, waypoints }.is_made_by(blaze)

    proof beginnings_stay_on_fuel(breaks.terrain, @start, @steps, done + 1)
    prove @steps[..done + 1][..done] == @steps[..done]
    still_ticks = breaks.still_ticks(here.place, direction, cleared)
    tick = pack.crossing(lane, here.tick, direction, still_ticks) else break
    here = Waypoint { place: here.place + breaks.terrain.layout.step(direction), tick }
    waypoints.push(here)
  }

  Progress { route: self, is_complete: waypoints.size > @steps.size, waypoints }
}
