// The map as the lanes see it: rows of segments, each of which is four cells side by side.
//
// The lanes take no branch for rock or for the edge of the map. The map has a border, and both that
// and rock are *sinks*, which fire never leaves. A sink's ticks mean nothing.
import parallel
import ./grid { Cell, Direction, Grid }
import ./land { Land, Rate }
import ./spread { Model, crossing_rate, speed }

pub const segment_size = 4

// A position in the map with its border. Segments are numbered in the same order.
pub type Place = Size

pub data Layout { grid: Grid, row_segments: Size }

// Each row ends with at least one place of border, which also serves as the next row's.
pub fn Layout.new(grid: Grid) -> Layout {
  Layout { grid, row_segments: grid.width / segment_size + 1 }
}

// The segments before the map's first row, and again after its last.
pub fn Layout.margin(self) -> Size { @row_segments + 1 }

pub fn Layout.segments(self) -> Size { @grid.height * @row_segments + 2 * @margin() }

pub fn Layout.places(self) -> Size { @segments() * segment_size }

pub fn Layout.row_start(self, row: Size) -> Place {
  (@margin() + row * @row_segments) * segment_size
}

pub fn Layout.place(self, cell: Cell) -> Place {
  @row_start(cell / @grid.width) + cell % @grid.width
}

// Blocks are squares of this many cells a side.
const block_side = 2 * segment_size

fn Layout.block(self, column: Size, row: Size) -> Size {
  row / block_side * @grid.width.ceil_div(block_side) + column / block_side
}

pub fn Layout.blocks(self) -> Size { @block(@grid.width - 1, @grid.height - 1) + 1 }

// What a step adds to a place.
pub fn Layout.step(self, direction: Direction) -> Int {
  direction.rows * @row_segments * segment_size + direction.columns
}

// Half of the bits of each still time, for each way out of each cell of a segment.
pub type Halves = [[u16; 8]; segment_size]

// Every crossing takes at least a tick. Leaving a sink takes longer than any fire lasts.
pub const sink_ticks = u16.max_value()

pub data Ground {
  least_ticks: [u16; segment_size] = [sink_ticks; segment_size],
  block: u32 = 0,
  is_slow: Bool = false,           // Whether the still time of any way out has a high half.
  is_slow_to_enter: Bool = false,  // The same for the ways in.
}

pub type Terrain {
  pub readonly layout: Layout,
  pub readonly ground: List<Ground>,
  pub readonly low: List<Halves>,
  high: List<Halves>,  // Most of this is never touched, and so takes no memory.
}

// `rates` has each cell's rate after any clearing. Fires may only start at `starts`, or on fuel.
pub fn Terrain.new(model: Model, land: Land, rates: [Rate], starts: [Cell]) -> Terrain {
  require rates.size == land.slopes.size

  layout = Layout(land.grid)
  size = layout.segments()
  sources = Sources { model, land, rates, layout, burns: burning_places(layout, rates, starts) }
  var ground = List.filled(size, Ground {})
  var low = List<Halves>.filled(size, [[0; 8]; segment_size])
  var high = List<Halves>.filled(size, [[0; 8]; segment_size])
  edit ground_rows = ground[layout.margin()..]
  edit low_rows = low[layout.margin()..]
  edit high_rows = high[layout.margin()..]
  count = layout.row_segments
  parallel.each_index(land.grid.height, row => {
    sources.lay_row(
      row,
      edit ground_rows.chunk(row, count),
      edit low_rows.chunk(row, count),
      edit high_rows.chunk(row, count),
    )
  })

  mark_slow_entries(layout, high, edit ground)
  Terrain { layout, ground, low, high }
}

data Sources { model: Model, land: read Land, rates: [Rate], layout: Layout, burns: List<Bool> }

simd fn Sources.lay_row(
  self,
  row: Size,
  edit ground: [Ground],
  edit low: [Halves],
  edit high: [Halves],
) {
  grid = @land.grid
  for column in 0..grid.width {
    (cell, place) = (row * grid.width + column, @layout.row_start(row) + column)
    if not @burns[place] { continue }
    var speeds = [0.0; 8], masks = [u32(0); 8]
    for way in 0..8 {
      direction = Direction.all[way]
      if not @burns[place + @layout.step(direction)] { continue }
      to = cell + direction.rows * grid.width + direction.columns
      speeds[way] =
        speed(crossing_rate(grid, @rates, cell, to, direction), @land.slopes[to], direction)
      masks[way] = u32.max_value()
    }

    var ticks = [u32(0); 8]
    for way in 0..8 {
      ticks[way] = @model.ticks_at(speeds[way], Direction.all[way]) & masks[way]
    }

    (segment, at) = (column / segment_size, column % segment_size)
    ground[segment].least_ticks[at] = 1
    ground[segment].block = u32(@layout.block(column, row))
    for way in 0..8 { low[segment][at][way] = u16(ticks[way] & 0xffff) }
    if ticks.any(whole => whole > 0xffff) {
      for way in 0..8 { high[segment][at][way] = u16(ticks[way] >> 16) }
      ground[segment].is_slow = true
    }
  }
}

fn mark_slow_entries(layout: Layout, high: [Halves], edit ground: [Ground]) {
  for segment in 0..ground.size {
    if not ground[segment].is_slow { continue }
    for at, halves in high[segment] {
      for way, direction in Direction.all {
        to = segment * segment_size + at + layout.step(direction)
        ground[to / segment_size].is_slow_to_enter |= halves[way] != 0
      }
    }
  }
}

// Whether each place can hold a fire. Bare rock can if a fire starts there.
fn burning_places(layout: Layout, rates: [Rate], starts: [Cell]) -> List<Bool> {
  var burns = List.filled(layout.places(), false)
  for row, row_rates in rates.chunks(layout.grid.width) {
    first = layout.row_start(row)
    for column, rate in row_rates { burns[first + column] = rate > 0 }
  }

  for cell in starts { burns[layout.place(cell)] = true }
  burns
}

pub fn Terrain.is_sink(self, place: Place) -> Bool {
  @ground[place / segment_size].least_ticks[place % segment_size] == sink_ticks
}

pub fn Terrain.block(self, place: Place) -> Size { @ground[place / segment_size].block }

// The time of a crossing in still air. Neither of its ends may be a sink.
pub inline fn Terrain.still_ticks(self, from: Place, direction: Direction) -> u32 {
  (segment, at, way) = (from / segment_size, from % segment_size, Int(direction))
  low = u32(@low[segment][at][way])
  if @ground[segment].is_slow { (u32(@high[segment][at][way]) << 16) | low } else { low }
}
