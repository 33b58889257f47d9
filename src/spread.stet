// How long fire takes to cross from a cell to its neighbour.
//
// The land gives each crossing a time in still air, and the wind gives each direction a pace that
// shortens it. Both are rounded to integers here, so that all that follows is exact.
import ./grid { Cell, Direction, Grid }
import ./land { Land, Rate, Slope }
import ./scenes { Scene, paced }

// A time since a fire started.
pub type Tick = u16

pub type Positive = u32 where it >= 1

// A fire is followed through a number of spells, and its wind is steady during each.
pub data Model {
  cell_metres: Positive,
  tick_seconds: Positive,
  spell_ticks: Tick where it >= 1,
  spells: u16 where it >= 1,
  wind_doubles_kmh: Positive,  // Each wind of this speed adds the still rate to the fire's head.
} where Int(spell_ticks) * Int(spells) <= Tick.max_value()

// The first tick that's too late to count.
pub fn Model.end(self) -> Tick { @spell_ticks * @spells }

// How long a fire is followed. A site's spells are whole minutes, so nothing is rounded off.
pub fn Model.minutes(self) -> Size { Int(@end()) * @tick_seconds / 60 }

pub data Wind { from: Direction, kmh: Size }

// Where a fire starts, and its wind in each spell.
pub data Fire { start: Cell, winds: List<Wind> }

// The share of the time in still air that a crossing takes, in 65,536ths.
pub type Pace = u16 where it >= 1

// The fire is an ellipse, whose head runs with the wind and whose back creeps at the still rate.
pub fn Model.paces(self, wind: Wind) -> [Pace; 8] {
  claim never panics

  head = 1.0 / (1.0 + F64(wind.kmh) / F64(@wind_doubles_kmh))
  var paces: [Pace; 8] = [1; 8]
  for direction in Direction.all {
    against = (1.0 + direction.alignment(wind.from)) / 2.0
    share = against + (1.0 - against) * head
    paces[Int(direction)] = u16((share * 65_536.0).to_int_clamped(1, 65_535))
  }

  paces
}

pub fn crossing_ticks(still_ticks: u32, pace: Pace) -> Int {
  claim result == paced(still_ticks, pace)

  ((Int(still_ticks) * pace) >> 16) + 1
}

// The time of a crossing that leaves the map or has nothing to burn. It outlasts any fire, even at
// the quickest pace.
pub const closed = u32.max_value()

claim every pace: Pace { crossing_ticks(closed, pace) > Tick.max_value() }

// For each cell, the ticks that fire takes to reach each neighbour in still air.
pub type Crossings {
  pub readonly grid: Grid,
  pub readonly still_ticks: List<[u32; 8]>,
  pub readonly scene: ProofOnly<Scene>,
}
  claim @grid == @scene.land.grid and @still_ticks.size == @scene.land.fuels.size
  claim every cell in 0..@still_ticks.size {
    every way: Direction {
      @still_ticks[cell][Int(way)] == @scene.still_ticks(cell, way)
    }
  }

// `rates` has each cell's rate after any clearing.
pub fn Crossings.new(model: Model, land: Land, rates: [Rate]) -> Crossings {
  require rates.size == land.slopes.size
  claim result.scene == Scene { model, land, rates }

  spec scene = Scene { model, land, rates }
  var still_ticks = List.filled(rates.size, [closed; 8])
  for cell, edit ways in still_ticks {
    for way, direction in Direction.all {
      invariant every done: Direction {
        Int(done) >= way or ways[Int(done)] == scene.still_ticks(cell, done)
      }

      ways[way] = time_out_of(model, land, rates, cell, direction)
    }
  }

  Crossings { grid: land.grid, still_ticks, scene: proof_only(scene) }
}

fn time_out_of(model: Model, land: Land, rates: [Rate], cell: Cell, direction: Direction) -> u32 {
  proved require cell < land.fuels.size and rates.size == land.fuels.size
  claim result == Scene { model, land, rates }.still_ticks(cell, direction)

  to = land.grid.neighbour(cell, direction) else return closed
  rate = crossing_rate(land.grid, rates, cell, to, direction)
  model.still_ticks(rate, land.slopes[to], direction)
}

// Fire crosses at the rate of the cell that it enters. A diagonal step also has to get past one of
// the two cells beside it, or it would slip through the corners of a diagonal firebreak.
pub fn crossing_rate(
  grid: Grid,
  rates: [Rate],
  from: Cell,
  to: Cell,
  direction: Direction,
) -> Rate {
  if not direction.is_diagonal() { return rates[to] }
  min(rates[to], max(rates[from + direction.columns], rates[from + direction.rows * grid.width]))
}

pub fn Model.still_ticks(self, rate: Rate, slope: Slope, direction: Direction) -> u32 {
  claim never panics
  claim if rate == 0 { result == closed }

  proof if rate == 0 {
    no_speed_takes_forever(self, speed(rate, slope, direction), direction)
  }

  @ticks_at(speed(rate, slope, direction), direction)
}

// Rounding never makes a crossing quicker at a lower rate.
pub proof fn lower_rate_takes_longer(
  model: Model,
  low: Rate,
  high: Rate,
  slope: Slope,
  direction: Direction,
) {
  require low <= high
  claim model.still_ticks(low, slope, direction) >= model.still_ticks(high, slope, direction)

  (slow, fast) = (speed(low, slope, direction), speed(high, slope, direction))
  if low > 0 {
    prove 0.25 <= slow <= fast <= 1e22
    lower_speed_takes_longer(model, slow, fast, direction)
  }
}

proof fn lower_speed_takes_longer(model: Model, slow: F64, fast: F64, direction: Direction) {
  require 0.25 <= slow <= fast <= 1e22
  claim model.ticks_at(slow, direction) >= model.ticks_at(fast, direction)

  (length, seconds) = (60.0 * model.millimetres(direction), F64(model.tick_seconds))
  prove 0.2 <= slow * seconds <= fast * seconds <= 1e33

  // Each rounding keeps the two in order, so no error bound is needed.
  prove 0.0 <= length / (fast * seconds) <= length / (slow * seconds)
  prove 0.0 <= (length / (fast * seconds)).ceil() <= (length / (slow * seconds)).ceil()
}

proof fn no_speed_takes_forever(model: Model, speed_now: F64, direction: Direction) {
  require speed_now.bits() == 0
  claim model.ticks_at(speed_now, direction) == closed

  (length, seconds) = (60.0 * model.millimetres(direction), F64(model.tick_seconds))
  prove length / (speed_now * seconds) >= 1e30
}

// In millimetres a minute.
pub inline fn speed(rate: Rate, slope: Slope, direction: Direction) -> F64 {
  eighths = (Int(direction) - Int(slope.uphill)).floor_mod(8)
  F64(rate.units) * slope_factors[slope.degrees][eighths]
}

// At a speed of 0 the time is infinite, and so comes to `closed`.
pub inline fn Model.ticks_at(self, millimetres_a_minute: F64, direction: Direction) -> u32 {
  ticks = 60.0 * @millimetres(direction) / (millimetres_a_minute * F64(@tick_seconds))
  u32(ticks.ceil().to_int_clamped(1, closed))
}

// The length of a step.
inline fn Model.millimetres(self, direction: Direction) -> F64 {
  claim 1000.0 <= result <= 1e13

  F64(@cell_metres) * 1000.0 * (if direction.is_diagonal() { 2.0.sqrt() } else { 1.0 })
}

type Factor = F64 where 0.5 <= it <= 512.0

// For each steepness, by the eighths of a turn from uphill to the fire's direction.
const slope_factors = List.filled_by(91, degrees => {
  slope = Slope { degrees: u8(degrees), uphill: :north }
  var factors: [Factor; 8] = [1.0; 8]
  for eighths, direction in Direction.all { factors[eighths] = slope_factor(slope, direction) }
  factors
})

// Fire goes twice as fast for each 10 degrees uphill (McArthur). Downhill it slows, but never to
// less than half (Sullivan and others, 2014).
fn slope_factor(slope: Slope, direction: Direction) -> F64 {
  climb = F64(slope.degrees) * direction.alignment(slope.uphill)
  uphill = 2.0.pow(climb.abs() / 10.0)
  if climb >= 0.0 { uphill } else { uphill / (2.0 * uphill - 1.0) }
}
