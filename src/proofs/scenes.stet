// What follows from the rules of spread. Other proofs use these, and never look inside the rules.
part of scenes

pub proof fn spells_are_in_order(model: Model, earlier: Int, later: Int) {
  require earlier <= later
  claim start_of(model, earlier) <= start_of(model, later)
}

proof fn soonest_is_a_try(step: Step, spells: Int, caught: Int) {
  spec soonest = step.soonest(spells, caught)
  claim every spell in 0..spells {
    if caught < start_of(step.model, spell + 1) { soonest <= step.tried_in(spell, caught) }
  }

  claim soonest == end_of(step.model) or any spell in 0..spells {
    caught < start_of(step.model, spell + 1) and soonest == step.tried_in(spell, caught)
  }

  if spells > 0 { soonest_is_a_try(step, spells - 1, caught) }
}

pub proof fn no_try_is_sooner(step: Step, caught: Int, spell: Int) {
  require 0 <= spell < step.model.spells, caught < start_of(step.model, spell + 1)
  claim step.across(caught) <= step.tried_in(spell, caught)
}

// The spell in which a fire sets out, to get across soonest.
pub spec fn Step.best_spell(self, caught: Int) -> Int {
  opaque

  range_list(0, @model.spells).find_where(spell => {
    caught < start_of(@model, spell + 1) and @across(caught) == @tried_in(spell, caught)
  }) else 0
}

pub proof fn one_try_is_soonest(step: Step, caught: Int) {
  spec spell = step.best_spell(caught)
  claim step.across(caught) == end_of(step.model)
    or (0 <= spell < step.model.spells
      and caught < start_of(step.model, spell + 1)
      and step.across(caught) == step.tried_in(spell, caught))

  soonest_is_a_try(step, step.model.spells, caught)
}

pub proof fn crossing_takes_time(step: Step, caught: Int) {
  require step.still_ticks >= 0
  claim step.across(caught) > caught or step.across(caught) == end_of(step.model)
}

pub proof fn closed_is_never_crossed(step: Step, caught: Int) {
  require step.still_ticks == closed, caught >= 0
  claim step.across(caught) == end_of(step.model)
}

pub proof fn longer_stays_longer(short: Int, long: Int, pace: Int) {
  require short <= long, pace >= 0
  claim paced(short, pace) <= paced(long, pace)
}

// Neither catching fire later nor a slower crossing gets a fire across sooner.
pub proof fn later_is_never_sooner(quick: Step, early: Int, slow: Step, late: Int) {
  require quick.model == slow.model, quick.fire == slow.fire, quick.way == slow.way
  require quick.still_ticks <= slow.still_ticks, early <= late
  claim quick.across(early) <= slow.across(late)

  spell = slow.best_spell(late)
  one_try_is_soonest(slow, late)
  if slow.across(late) < end_of(slow.model) { no_try_is_sooner(quick, early, spell) }
}

proof fn arrival_is_first(scene: Scene, fire: Fire, cell: Int) {
  spec arrival = scene.arrival(fire, cell)
  claim arrival == end_of(scene.model) or scene.is_alight(fire, cell, arrival)
  claim every tick in 0..arrival { not scene.is_alight(fire, cell, tick) }
}

pub proof fn starts_at_once(scene: Scene, fire: Fire) { claim scene.arrival(fire, fire.start) == 0 }

pub proof fn spreads_to_neighbours(scene: Scene, fire: Fire, from: Int, way: Direction) {
  spec across = scene.step(fire, from, way).across(scene.arrival(fire, from))
  claim if scene.land.grid.beside(from, way) is some(to) { scene.arrival(fire, to) <= across }

  if scene.land.grid.beside(from, way) is some(to) and across < end_of(scene.model) {
    crossing_takes_time(scene.step(fire, from, way), scene.arrival(fire, from))
    arrival_is_first(scene, fire, to)
    steps_can_be_retraced(scene.land.grid, from, way)
    prove scene.is_alight(fire, to, across)
  }
}

spec fn Scene.comes_by(self, fire: Fire, cell: Int, way: Direction) -> Bool {
  @land.grid.behind(cell, way) is some(from)
    and @step(fire, from, way).across(@arrival(fire, from)) <= @arrival(fire, cell)
}

// The neighbour that a fire came from, and the way that it came.
pub spec fn Scene.source(self, fire: Fire, cell: Int) -> (Int, Direction) {
  opaque

  way = Direction.all.first_where(way => @comes_by(fire, cell, way)) else :north
  (@land.grid.behind(cell, way) else 0, way)
}

pub proof fn comes_from_a_neighbour(scene: Scene, fire: Fire, cell: Int) {
  spec from = scene.source(fire, cell).0
  spec way = scene.source(fire, cell).1

  require cell != fire.start, scene.arrival(fire, cell) < end_of(scene.model)

  claim scene.land.grid.beside(from, way) == cell
  claim scene.step(fire, from, way).across(scene.arrival(fire, from)) == scene.arrival(fire, cell)
  claim scene.arrival(fire, from) < scene.arrival(fire, cell)

  arrival = scene.arrival(fire, cell)
  arrival_is_first(scene, fire, cell)
  prove every other: Direction {
    every caught in 0..arrival {
      if scene.land.grid.behind(cell, other) is some(near)
          and scene.is_alight(fire, near, caught)
          and scene.step(fire, near, other).across(caught) <= arrival {
        scene.comes_by(fire, cell, other)
      }
    }
  } by {
    near = scene.land.grid.behind(cell, other) else 0
    step = scene.step(fire, near, other)
    later_is_never_sooner(step, scene.arrival(fire, near), step, caught)
  }

  prove scene.comes_by(fire, cell, way) and scene.land.grid.behind(cell, way) == from

  steps_can_be_retraced(scene.land.grid, cell, way.opposite())
  spreads_to_neighbours(scene, fire, from, way)
  crossing_takes_time(scene.step(fire, from, way), scene.arrival(fire, from))
}

pub proof fn rock_never_burns(scene: Scene, fire: Fire, cell: Int) {
  require cell != fire.start, scene.arrival(fire, cell) < end_of(scene.model)
  claim scene.rate(cell) > 0

  (from, way) = scene.source(fire, cell)
  comes_from_a_neighbour(scene, fire, cell)
  if scene.rate(cell) == 0 {
    closed_is_never_crossed(scene.step(fire, from, way), scene.arrival(fire, from))
  }
}

pub proof fn still_time_falls(model: Model, low: Rate, high: Rate, slope: Slope, way: Direction) {
  require low <= high
  claim still_time(model, low, slope, way) >= still_time(model, high, slope, way)

  lower_rate_takes_longer(model, low, high, slope, way)
}

proof fn less_fuel_is_never_quicker(after: Scene, before: Scene, from: Int, way: Direction) {
  require after.is_no_faster_than(before)
  claim after.still_ticks(from, way) >= before.still_ticks(from, way)

  if after.land.grid.beside(from, way) is some(to) {
    (low, high) = (after.crossing_rate(from, to, way), before.crossing_rate(from, to, way))
    still_time_falls(after.model, low, high, after.land.slopes[to], way)
  }
}
