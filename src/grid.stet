// The geometry of the map: its cells, and the eight ways out of each.

// Cells are numbered row by row, from the north-west corner.
pub type Cell = Size

// These go clockwise, so neighbours in the table are 45 degrees apart.
pub table Direction | label: Str | columns: Int | rows: Int {
  north             | "N"        | 0            | -1
  north_east        | "NE"       | 1            | -1
  east              | "E"        | 1            | 0
  south_east        | "SE"       | 1            | 1
  south             | "S"        | 0            | 1
  south_west        | "SW"       | -1           | 1
  west              | "W"        | -1           | 0
  north_west        | "NW"       | -1           | -1
}

pub fn Direction.is_diagonal(self) -> Bool { @columns != 0 and @rows != 0 }

// Turns clockwise by this many eighths of a circle.
pub fn Direction.turned(self, eighths: Int) -> Direction {
  Direction.all[(Int(self) + eighths).floor_mod(8)]
}

// This is for claims, and `reversed` is for code.
pub spec fn Direction.opposite(self) -> Direction {
  claim result.columns == -@columns and result.rows == -@rows

  Direction.all[(Int(self) + 4) % 8]
}

// Opposite directions are four apart in the table, so their positions differ only in that bit.
pub inline fn Direction.reversed(self) -> Direction {
  claim result == @opposite()

  Direction.all[Int(self) ^ 4]
}

// The first direction that passes a test, trying this one and then those ever further from it.
pub inline fn Direction.nearest_where(self, passes: fn(Direction) -> Bool) -> Direction? {
  for eighths in [0, 1, -1, 2, -2, 3, -3, 4] {
    if passes(@turned(eighths)) { return @turned(eighths) }
  }

  none
}

const root_half = 0.5.sqrt()
const cosines = [1.0, root_half, 0.0, -root_half, -1.0, -root_half, 0.0, root_half]

// The cosine of the angle between two directions: 1 if they're the same, and -1 if they're
// opposite.
pub fn Direction.alignment(self, other: Direction) -> F64 {
  cosines[(Int(self) - Int(other)).floor_mod(8)]
}

pub data Grid { width: Size, height: Size } where width >= 1 and height >= 1

pub fn Grid.size(self) -> Size { @width * @height }

// Columns and rows count from 0. Returns none if the place is off the map.
pub fn Grid.cell(self, column: Int, row: Int) -> Cell? {
  if 0 <= column < @width and 0 <= row < @height { row * @width + column } else { none }
}

// The cell that's one step away, if both are on the map.
pub spec fn Grid.beside(self, cell: Int, direction: Direction) -> Int? {
  opaque

  claim if result is some(to) { 0 <= cell < @width * @height and 0 <= to < @width * @height }

  (column, row) = (cell % @width + direction.columns, cell / @width + direction.rows)
  if 0 <= cell < @width * @height and 0 <= column < @width and 0 <= row < @height {
    row * @width + column
  } else {
    none
  }
}

// The cell that a step into this one comes from.
pub spec fn Grid.behind(self, cell: Int, direction: Direction) -> Int? {
  @beside(cell, direction.opposite())
}

pub proof fn steps_can_be_retraced(grid: Grid, from: Int, direction: Direction) {
  claim if grid.beside(from, direction) is some(to) {
    grid.behind(to, direction) == from
      and to == from + direction.columns + direction.rows * grid.width
  }
}

pub fn Grid.neighbour(self, cell: Cell, direction: Direction) -> Cell? {
  claim if cell < @width * @height { result == @beside(cell, direction) }

  @cell(cell % @width + direction.columns, cell / @width + direction.rows)
}

test "a step doesn't wrap around the edge of the map" {
  grid = Grid { width: 3, height: 2 }
  expect Direction.all.filter_map(direction => grid.neighbour(2, direction)) == [5, 4, 1]
  expect Direction.all.filter_map(direction => grid.neighbour(3, direction)) == [0, 1, 4]
}

expect Direction.north.turned(-1) == :north_west
expect Direction.east.alignment(:west) == -1.0
