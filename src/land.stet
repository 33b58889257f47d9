// What's on the ground in each cell.
import ./grid { Direction, Grid }

pub type Thousandths = Decimal(3)

// How fast fire spreads on flat ground in still air, in metres a minute. At 0, it doesn't burn.
pub type Rate = Thousandths where it >= 0

pub fn parse_rate(word: Str) -> Rate? { Rate.of(try Thousandths.read(word)) }

pub data Fuel { rate: Rate, cleared_rate: Rate } where cleared_rate <= rate

pub type Degrees = u8 where it <= 90
pub data Slope { degrees: Degrees = 0, uphill: Direction = :north }

pub data Land { grid: Grid, fuels: List<Fuel>, slopes: List<Slope> }
  where fuels.size == grid.width * grid.height and slopes.size == fuels.size

// Each cell's rate before any clearing.
pub fn Land.rates(self) -> List<Rate> { @fuels.map(fuel => fuel.rate) }
