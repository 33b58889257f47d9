// The rules of spread, written for proofs. None of this runs.
import ./grid { Direction }
import ./land { Land, Rate, Slope }
import ./spread { Model, closed }

// The land, with each cell's rate after any clearing.
pub spec data Scene { model: Model, land: Land, rates: List<Rate> }

pub spec fn Scene.rate(self, cell: Int) -> Rate { @rates.get(cell) else 0 }

pub spec fn still_time(model: Model, rate: Rate, slope: Slope, way: Direction) -> Int {
  opaque

  claim 0 <= result <= closed

  model.still_ticks(rate, slope, way)
}

// The ticks that fire takes to leave a cell by one way, in still air.
pub spec fn Scene.still_ticks(self, from: Int, way: Direction) -> Int {
  opaque

  claim 0 <= result <= closed

  to = @land.grid.beside(from, way) else return closed
  sides = max(@rate(from + way.columns), @rate(from + way.rows * @land.grid.width))
  rate = if way.is_diagonal() { min(@rate(to), sides) } else { @rate(to) }
  still_time(@model, rate, @land.slopes[to], way)
}

// The ticks that a crossing takes at a wind's pace.
pub spec fn paced(still_ticks: Int, pace: Int) -> Int {
  opaque

  claim if still_ticks >= 0 and pace >= 0 { result >= 1 }

  still_ticks * pace / 65_536 + 1
}
