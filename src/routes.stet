// Routes that fires take to shelters. If a fire can still get along one in time after a plan's
// clearing, that shows that it reaches the shelter, with no need to spread it again.
import ./breaks { Breaks }
import ./grid { Direction }
import ./lanes { Burn, Pack }
import ./plans { PatchId }
import ./spread { Tick }
import ./terrain { Place }

pub data Route { start: Place, steps: List<Direction> }

// The way that a lane's fire took to the first of these places that it reached. None may be a sink.
pub fn Route.taken(burn: Burn, pack: Pack, lane: Size, places: [Place]) -> Route? {
  (terrain, field) = (burn.terrain, burn.field)
  var place = try places.min_by(near => field.tick(near, lane))
  var tick = field.tick(place, lane), steps = List<Direction>(), direction = Direction.north
  if tick >= pack.model.end() { return none }
  while tick > 0 {
    direction = direction.nearest_where(way => {
      from = place - terrain.layout.step(way)
      caught = field.tick(from, lane)
      caught < tick
        and not terrain.is_sink(from)
        and pack.crossing(lane, caught, way, terrain.still_ticks(from, way)) == tick
    }) else panic("a fire comes from a neighbour")

    steps.push(direction)
    place -= terrain.layout.step(direction)
    tick = field.tick(place, lane)
  }

  steps.reverse()
  Route { start: place, steps }
}

// The patches that could slow a fire on this route.
pub fn Route.patches(self, breaks: Breaks) -> List<PatchId> {
  var patches = List<PatchId>(), place = @start
  for direction in @steps {
    place += breaks.terrain.layout.step(direction)
    breaks.add_patches_at(place, direction, edit patches)
  }

  patches
}

pub data Waypoint { place: Place, tick: Tick }

// How far a fire gets along a route, beginning with its start.
pub data Progress { route: Route, waypoints: List<Waypoint>, is_complete: Bool }

pub fn Route.follow(self, breaks: Breaks, cleared: [PatchId], pack: Pack, lane: Size) -> Progress {
  var here = Waypoint { place: @start, tick: 0 }, waypoints = List<Waypoint>()
  waypoints.reserve(@steps.size + 1)
  waypoints.push(here)
  for direction in @steps {
    still_ticks = breaks.still_ticks(here.place, direction, cleared)
    tick = pack.crossing(lane, here.tick, direction, still_ticks) else break
    here = Waypoint { place: here.place + breaks.terrain.layout.step(direction), tick }
    waypoints.push(here)
  }

  Progress { route: self, is_complete: waypoints.size > @steps.size, waypoints }
}
