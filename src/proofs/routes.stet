// Why an open route shows that a fire reaches a shelter, and which plans leave it open.
part of routes

pub spec fn place_after(layout: Layout, start: Int, steps: [Direction]) -> Int {
  last = steps.last() else return start
  place_after(layout, start, steps[..steps.size - 1]) + layout.offset(last)
}

pub spec fn stays_on_fuel(terrain: Terrain, start: Int, steps: [Direction]) -> Bool {
  terrain.burns(place_after(terrain.layout, start, steps))
    and (steps.is_empty() or stays_on_fuel(terrain, start, steps[..steps.size - 1]))
}

pub spec fn tick_after(blaze: Blaze, start: Int, caught: Int, steps: [Direction]) -> Int {
  last = steps.last() else return caught
  earlier = steps[..steps.size - 1]
  from = place_after(blaze.terrain.layout, start, earlier)
  blaze.step(from, last).across(tick_after(blaze, start, caught, earlier))
}

// Whether these patches include all that have a say in any of the steps.
pub spec fn lists_all(patches: [PatchId], breaks: Breaks, start: Int, steps: [Direction]) -> Bool {
  every at, way in steps {
    every id: PatchId {
      if breaks.has_a_say(id, place_after(breaks.terrain.layout, start, steps[..at + 1]), way) {
        patches.has(id)
      }
    }
  }
}

pub proof fn beginnings_stay_on_fuel(terrain: Terrain, start: Int, steps: [Direction], count: Int) {
  require stays_on_fuel(terrain, start, steps), 0 <= count <= steps.size
  claim stays_on_fuel(terrain, start, steps[..count])

  if count < steps.size {
    beginnings_stay_on_fuel(terrain, start, steps[..steps.size - 1], count)
  }
}

proof fn a_step_can_go_first(
  blaze: Blaze,
  start: Int,
  caught: Int,
  first: Direction,
  steps: [Direction],
) {
  spec terrain = blaze.terrain
  spec next = start + terrain.layout.offset(first)
  claim place_after(terrain.layout, start, [first] + steps)
    == place_after(terrain.layout, next, steps)
  claim stays_on_fuel(terrain, start, [first] + steps)
    == (terrain.burns(start) and stays_on_fuel(terrain, next, steps))
  claim tick_after(blaze, start, caught, [first] + steps)
    == tick_after(blaze, next, blaze.step(start, first).across(caught), steps)

  if not steps.is_empty() {
    a_step_can_go_first(blaze, start, caught, first, steps[..steps.size - 1])
  }
}

proof fn no_route_beats_the_fire(blaze: Blaze, steps: [Direction]) {
  require blaze.is_valid(), stays_on_fuel(blaze.terrain, blaze.start(), steps)
  claim blaze.arrival(place_after(blaze.terrain.layout, blaze.start(), steps))
    <= tick_after(blaze, blaze.start(), 0, steps)

  blaze_starts(blaze)
  if steps.last() is some(last) {
    earlier = steps[..steps.size - 1]
    from = place_after(blaze.terrain.layout, blaze.start(), earlier)
    step = blaze.step(from, last)
    no_route_beats_the_fire(blaze, earlier)
    blaze_spreads(blaze, from, last)
    scenes.later_is_never_sooner(
      step,
      blaze.arrival(from),
      step,
      tick_after(blaze, blaze.start(), 0, earlier),
    )
  }
}

proof fn other_patches_change_no_tick(
  breaks: Breaks,
  fire: Fire,
  these: [PatchId],
  those: [PatchId],
  patches: [PatchId],
  start: Int,
  steps: [Direction],
) {
  require stays_on_fuel(breaks.terrain, start, steps), lists_all(patches, breaks, start, steps)
  require every id in these { those.has(id) or not patches.has(id) }
  claim tick_after(breaks.blaze(fire, these), start, 0, steps)
    <= tick_after(breaks.blaze(fire, those), start, 0, steps)

  if steps.last() is some(last) {
    earlier = steps[..steps.size - 1]
    from = place_after(breaks.terrain.layout, start, earlier)
    (quick, slow) = (breaks.blaze(fire, these), breaks.blaze(fire, those))
    other_patches_change_no_tick(breaks, fire, these, those, patches, start, earlier)
    only_some_patches_count(breaks, these, those, from, last)
    scenes.later_is_never_sooner(
      quick.step(from, last),
      tick_after(quick, start, 0, earlier),
      slow.step(from, last),
      tick_after(slow, start, 0, earlier),
    )
  }
}

// A route that's open under some patches shows that the fire gets there under any others that clear
// no more of it.
pub proof fn route_stays_open(
  route: Route,
  breaks: Breaks,
  fire: Fire,
  goal: [Place],
  cleared: [PatchId],
  patches: [PatchId],
  others: [PatchId],
) {
  require breaks.terrain.source.starts.has(fire.start),
    route.is_open(breaks.blaze(fire, cleared), goal)
  require lists_all(patches, breaks, route.start, route.steps)
  require every id in others { cleared.has(id) or not patches.has(id) }
  claim breaks.blaze(fire, others).reaches(goal)

  scene_has_the_rates(breaks, others)
  other_patches_change_no_tick(breaks, fire, others, cleared, patches, route.start, route.steps)
  no_route_beats_the_fire(breaks.blaze(fire, others), route.steps)
}
