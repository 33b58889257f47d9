// The rules of spread, written for proofs. None of this runs. The plain version and the fast one
// are each proved to give `Scene.arrival`.
part proofs/scenes

import ./grid { Direction, steps_can_be_retraced }
import ./land { Land, Rate, Slope }
import ./spread { Fire, Model, closed, lower_rate_takes_longer }

// The land, with each cell's rate after any clearing.
pub spec data Scene { model: Model, land: Land, rates: List<Rate> }

pub spec fn Scene.rate(self, cell: Int) -> Rate { @rates.get(cell) else 0 }

pub spec fn Scene.crossing_rate(self, from: Int, to: Int, way: Direction) -> Rate {
  sides = max(@rate(from + way.columns), @rate(from + way.rows * @land.grid.width))
  if way.is_diagonal() { min(@rate(to), sides) } else { @rate(to) }
}

pub spec fn still_time(model: Model, rate: Rate, slope: Slope, way: Direction) -> Int {
  opaque

  claim 0 <= result <= closed

  model.still_ticks(rate, slope, way)
}

// The ticks that fire takes to leave a cell by one way, in still air.
pub spec fn Scene.still_ticks(self, from: Int, way: Direction) -> Int {
  opaque

  claim 0 <= result <= closed

  to = @land.grid.beside(from, way) else return closed
  still_time(@model, @crossing_rate(from, to, way), @land.slopes[to], way)
}

// The ticks that a crossing takes at a wind's pace.
pub spec fn paced(still_ticks: Int, pace: Int) -> Int {
  opaque

  claim if still_ticks >= 0 and pace >= 0 { result >= 1 }

  still_ticks * pace / 65_536 + 1
}

// A fire's pace in one spell and direction.
pub spec fn pace_in(model: Model, fire: Fire, spell: Int, way: Direction) -> Int {
  opaque

  claim 1 <= result <= 65_535

  wind = fire.winds.get(spell) else return 1
  model.paces(wind)[Int(way)]
}

pub spec fn start_of(model: Model, spell: Int) -> Int { spell * model.spell_ticks }

// This stands for "never", as well as for the first tick that's too late to count.
pub spec fn end_of(model: Model) -> Int { start_of(model, model.spells) }

// One step of one fire, with the ticks that it takes in still air.
pub spec data Step { model: Model, fire: Fire, way: Direction, still_ticks: Int }

// When a fire that's at the near end by tick `caught` gets across, if it sets out in this spell.
pub spec fn Step.tried_in(self, spell: Int, caught: Int) -> Int {
  max(caught, start_of(@model, spell)) + paced(@still_ticks, pace_in(@model, @fire, spell, @way))
}

// The soonest try in the first few spells, leaving out those that are over.
spec fn Step.soonest(self, spells: Int, caught: Int) -> Int {
  if spells <= 0 { return end_of(@model) }
  earlier = @soonest(spells - 1, caught)
  if caught < start_of(@model, spells) {
    min(earlier, @tried_in(spells - 1, caught))
  } else {
    earlier
  }
}

pub spec fn Step.across(self, caught: Int) -> Int {
  opaque

  claim result <= end_of(@model)

  @soonest(@model.spells, caught)
}

pub spec fn Scene.step(self, fire: Fire, from: Int, way: Direction) -> Step {
  Step { model: @model, fire, way, still_ticks: @still_ticks(from, way) }
}

// A fire is in the cell where it starts, and in any that it has got across to.
spec fn Scene.is_alight(self, fire: Fire, cell: Int, tick: Int) -> Bool {
  decreases max(tick, 0)

  cell == fire.start or any way: Direction {
    @land.grid.behind(cell, way) is some(from) and any caught in 0..tick {
      @is_alight(fire, from, caught) and @step(fire, from, way).across(caught) <= tick
    }
  }
}

// The tick at which a fire reaches a cell, or `end_of` if it doesn't.
pub spec fn Scene.arrival(self, fire: Fire, cell: Int) -> Int {
  opaque

  claim 0 <= result <= end_of(@model)

  range_list(0, end_of(@model)).find_where(tick => @is_alight(fire, cell, tick)) else end_of(@model)
}

pub spec fn in_time(model: Model, tick: Int) -> Int? {
  if tick < end_of(model) { tick } else { none }
}

// Each cell's tick, or none if the fire doesn't get there before the last spell ends.
pub spec fn Scene.arrivals(self, fire: Fire) -> [Int?] {
  range_list(0, @land.fuels.size).map(cell => in_time(@model, @arrival(fire, cell)))
}

// The same land and model, with no rate that's higher.
pub spec fn Scene.is_no_faster_than(self, other: Scene) -> Bool {
  @model == other.model
    and @land == other.land
    and @rates.size == other.rates.size
    and every cell in 0..@rates.size { @rates[cell] <= other.rates[cell] }
}

// Lowering the rates of any cells never makes a fire arrive sooner.
pub proof fn less_fuel_is_never_sooner(after: Scene, before: Scene, fire: Fire, cell: Int) {
  require after.is_no_faster_than(before)
  claim after.arrival(fire, cell) >= before.arrival(fire, cell)
  decreases after.arrival(fire, cell)

  starts_at_once(before, fire)
  if cell != fire.start and after.arrival(fire, cell) < end_of(after.model) {
    (from, way) = after.source(fire, cell)
    comes_from_a_neighbour(after, fire, cell)
    less_fuel_is_never_sooner(after, before, fire, from)
    less_fuel_is_never_quicker(after, before, from, way)
    later_is_never_sooner(
      before.step(fire, from, way),
      before.arrival(fire, from),
      after.step(fire, from, way),
      after.arrival(fire, from),
    )
    spreads_to_neighbours(before, fire, from, way)
  }
}
