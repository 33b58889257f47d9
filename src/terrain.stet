// The map as the lanes see it: rows of segments, each of which is four cells side by side.
//
// The lanes take no branch for rock or for the edge of the map. The map has a border, and both that
// and rock are *sinks*, which fire never leaves. A sink's ticks mean nothing.
part proofs/terrain

import parallel
import ./blazes { Blaze }
import ./grid { Cell, Direction, Grid }
import ./land { Land, Rate }
import ./scenes { Scene }
import ./spread { Fire, Model, closed, crossing_rate, speed }

pub const segment_size = 4

// A position in the map with its border. Segments are numbered in the same order.
pub type Place = Size

pub data Layout { grid: Grid, row_segments: Size }
  where row_segments == grid.width / segment_size + 1

// Each row ends with at least one place of border, which also serves as the next row's.
pub fn Layout.new(grid: Grid) -> Layout {
  Layout { grid, row_segments: grid.width / segment_size + 1 }
}

// The segments before the map's first row, and again after its last.
pub fn Layout.margin(self) -> Size { @row_segments + 1 }

pub fn Layout.segments(self) -> Size { @grid.height * @row_segments + 2 * @margin() }

pub fn Layout.places(self) -> Size { @segments() * segment_size }

pub fn Layout.row_start(self, row: Size) -> Place {
  (@margin() + row * @row_segments) * segment_size
}

pub spec fn Layout.place_of(self, cell: Int) -> Int {
  opaque

  (@row_segments + 1 + cell / @grid.width * @row_segments) * segment_size + cell % @grid.width
}

// None for the border.
pub spec fn Layout.cell_at(self, place: Int) -> Int? {
  opaque

  claim if result is some(cell) {
    0 <= cell < @grid.width * @grid.height and @place_of(cell) == place
  }

  (past, length) = (place - (@row_segments + 1) * segment_size, @row_segments * segment_size)
  if past >= 0 and past / length < @grid.height and past % length < @grid.width {
    past / length * @grid.width + past % length
  } else {
    none
  }
}

pub fn Layout.place(self, cell: Cell) -> Place {
  claim result == @place_of(cell)

  @row_start(cell / @grid.width) + cell % @grid.width
}

// Blocks are squares of this many cells a side.
const block_side = 2 * segment_size

fn Layout.block(self, column: Size, row: Size) -> Size {
  row / block_side * @grid.width.ceil_div(block_side) + column / block_side
}

pub fn Layout.blocks(self) -> Size { @block(@grid.width - 1, @grid.height - 1) + 1 }

// What a step adds to a place.
pub spec fn Layout.offset(self, way: Direction) -> Int {
  rows = match way.rows {
    0 => 0
    1 => @row_segments
    else => -@row_segments
  }

  rows * segment_size + way.columns
}

pub fn Layout.step(self, direction: Direction) -> Int {
  claim result == @offset(direction)

  direction.rows * @row_segments * segment_size + direction.columns
}

// Half of the bits of each still time, for each way out of each cell of a segment.
pub type Halves = [[u16; 8]; segment_size]

// Every crossing takes at least a tick. Leaving a sink takes longer than any fire lasts.
pub const sink_ticks = u16.max_value()

pub data Ground {
  least_ticks: [u16; segment_size] = [sink_ticks; segment_size],
  block: u32 = 0,
  is_slow: Bool = false,           // Whether the still time of any way out has a high half.
  is_slow_to_enter: Bool = false,  // The same for the ways in.
}

pub type Terrain {
  pub readonly layout: Layout,
  pub readonly ground: List<Ground>,
  pub readonly low: List<Halves>,
  high: List<Halves>,  // Most of this is never touched, and so takes no memory.
  pub readonly source: ProofOnly<Source>,
}
  claim @layout == @source.layout and @source.is_valid()
  claim @low.size == @ground.size and @high.size == @ground.size
  claim @ground.size == (@layout.grid.height + 2) * @layout.row_segments + 2
  claim @source.is_laid_out(@ground, @low, @high) and marks_slow_entries(@layout, @ground, @high)

// What a terrain is made from.
pub spec data Source { scene: Scene, starts: List<Cell>, layout: Layout }

pub spec fn Source.is_valid(self) -> Bool {
  @layout.grid == @scene.land.grid
    and @scene.rates.size == @scene.land.fuels.size
    and every start in @starts { start < @scene.rates.size }
}

// Whether a place can hold a fire. Bare rock can if a fire starts there.
pub spec fn Source.burns(self, place: Int) -> Bool {
  opaque

  @layout.cell_at(place) is some(cell)
    and (@scene.rate(cell) > 0 or any start in @starts { start == cell })
}

pub spec fn Terrain.burns(self, place: Int) -> Bool {
  0 <= place < @ground.size * segment_size and @source.burns(place)
}

// A crossing's still time in some scene on the same land.
pub spec fn Layout.still_ticks(self, scene: Scene, from: Int, way: Direction) -> Int {
  opaque

  claim 0 <= result <= closed

  if @cell_at(from) is some(cell) { scene.still_ticks(cell, way) } else { closed }
}

pub spec fn Terrain.blaze(self, fire: Fire) -> Blaze {
  Blaze { terrain: self, scene: @source.scene, fire }
}

pub spec fn Terrain.is_crossing(self, from: Int, way: Direction) -> Bool {
  @burns(from) and @burns(from + @layout.offset(way))
}

// `rates` has each cell's rate after any clearing. Fires may only start at `starts`, or on fuel.
pub fn Terrain.new(model: Model, land: Land, rates: [Rate], starts: [Cell]) -> Terrain {
  require rates.size == land.slopes.size, every at in 0..starts.size { starts[at] < rates.size }
  claim result.source.scene == Scene { model, land, rates } and result.source.starts == starts

  layout = Layout(land.grid)
  spec source = Source { scene: Scene { model, land, rates }, starts, layout }
  size = layout.segments()
  burns = burning_places(layout, rates, starts, proof_only(source))
  builder = Builder { model, land, rates, layout, burns, source: proof_only(source) }
  var ground = List.filled(size, Ground {})
  var low = List<Halves>.filled(size, [[0; 8]; segment_size])
  var high = List<Halves>.filled(size, [[0; 8]; segment_size])
  edit ground_rows = ground[layout.margin()..]
  edit low_rows = low[layout.margin()..]
  edit high_rows = high[layout.margin()..]
  count = layout.row_segments
  parallel.each_index(land.grid.height, row => {
    invariant every at in row * count..ground_rows.size { is_bare(ground_rows[at], high_rows[at]) }

    builder.lay_row(
      row,
      edit ground_rows.chunk(row, count),
      edit low_rows.chunk(row, count),
      edit high_rows.chunk(row, count),
    )
  })

  prove every at in 0..size { source.is_laid(at, ground[at], low[at], high[at]) } by {
    if at < count + 1 or at >= count + 1 + land.grid.height * count {
      margins_are_laid(source, at, ground[at], low[at], high[at])
    }
  }

  mark_slow_entries(layout, high, edit ground)
  Terrain { layout, ground, low, high, source: proof_only(source) }
}

// All that it takes to lay out any one row.
type Builder {
  model: Model,
  land: read Land,
  rates: [Rate],
  layout: Layout,
  burns: List<Bool>,
  source: ProofOnly<Source>,
}
  claim @source.is_valid() and @source.layout == @layout
  claim @source.scene == Scene { model: @model, land: @land, rates: @rates }
  claim every place in 0..@burns.size { @burns[place] == @source.burns(place) }

simd fn Builder.lay_row(
  self,
  row: Size,
  edit ground: [Ground],
  edit low: [Halves],
  edit high: [Halves],
) {
  spec first = (row + 1) * @layout.row_segments + 1
  proved require row < @land.grid.height and ground.size == @layout.row_segments
  proved require low.size == ground.size and high.size == ground.size
  claim every at in 0..ground.size {
    if is_bare((old ground)[at], (old high)[at]) {
      @source.is_laid(first + at, ground[at], low[at], high[at])
    }
  }

  grid = @land.grid
  prove every column in grid.width..ground.size * segment_size {
    not @source.burns(first * segment_size + column)
  }

  for column in 0..grid.width {
    invariant every segment in 0..ground.size {
      if is_bare((old ground)[segment], (old high)[segment]) {
        @source.is_laid_up_to(
          first + segment,
          column - segment * segment_size,
          ground[segment],
          low[segment],
          high[segment],
        )
      }
    }

    (cell, place) = (row * grid.width + column, @layout.row_start(row) + column)
    if not @burns[place] { continue }
    ticks = @ways_out(cell, place)
    (segment, at) = (column / segment_size, column % segment_size)
    ground[segment].least_ticks[at] = 1
    ground[segment].block = u32(@layout.block(column, row))
    for way in 0..8 { low[segment][at][way] = u16(ticks[way] & 0xffff) }
    if ticks.any(whole => whole > 0xffff) {
      for way in 0..8 { high[segment][at][way] = u16(ticks[way] >> 16) }
      ground[segment].is_slow = true
    }
  }
}

// The still time of each way out of a cell. It's 0 for a way into a sink.
inline fn Builder.ways_out(self, cell: Cell, place: Place) -> [u32; 8] {
  proved require @layout.cell_at(place) == cell
  claim every way: Direction {
    if @source.burns(place + @layout.offset(way)) {
      result[Int(way)] == @layout.still_ticks(@source.scene, place, way)
    }
  }

  grid = @land.grid
  var speeds = [0.0; 8], masks = [u32(0); 8]
  for way in 0..8 {
    invariant every done: Direction {
      if Int(done) < way and @source.burns(place + @layout.offset(done)) {
        masks[Int(done)] == u32.max_value()
          and @model.ticks_at(speeds[Int(done)], done)
            == @layout.still_ticks(@source.scene, place, done)
      }
    }

    direction = Direction.all[way]
    if not @burns[place + @layout.step(direction)] { continue }
    to = cell + direction.rows * grid.width + direction.columns
    proof burning_neighbours_are_cells(@source, place, direction)
    speeds[way] =
      speed(crossing_rate(grid, @rates, cell, to, direction), @land.slopes[to], direction)
    masks[way] = u32.max_value()
  }

  var ticks = [u32(0); 8]
  for way in 0..8 {
    ticks[way] = @model.ticks_at(speeds[way], Direction.all[way]) & masks[way]
  }

  ticks
}

fn mark_slow_entries(layout: Layout, high: [Halves], edit ground: [Ground]) {
  proved require high.size == ground.size
  claim only_marks_differ(old ground, ground) and marks_slow_entries(layout, ground, high)

  for segment in 0..ground.size {
    if not ground[segment].is_slow { continue }
    for at, halves in high[segment] {
      for way, direction in Direction.all {
        invariant is_marked_up_to(layout, ground, high, segment * segment_size + at)
        invariant every done: Direction {
          if Int(done) < way {
            is_marked(layout, ground, high, segment * segment_size + at, done)
          }
        }

        to = segment * segment_size + at + layout.step(direction)
        ground[to / segment_size].is_slow_to_enter |= halves[way] != 0
      }
    }
  }
}

fn burning_places(
  layout: Layout,
  rates: [Rate],
  starts: [Cell],
  source: ProofOnly<Source>,
) -> List<Bool> {
  proved require source.is_valid() and source.layout == layout
  proved require source.scene.rates == rates and source.starts == starts
  claim every place in 0..result.size { result[place] == source.burns(place) }

  var burns = List.filled(layout.places(), false)
  width = layout.grid.width
  for row in 0..layout.grid.height {
    invariant has_fuel_up_to(source, burns, row * width)

    first = layout.row_start(row)
    for column, rate in rates.chunk(row, width) { burns[first + column] = rate > 0 }
  }

  for cell in starts {
    proof cells_have_places(layout, cell)
    burns[layout.place(cell)] = true
  }

  burns
}

pub fn Terrain.is_sink(self, place: Place) -> Bool {
  claim result == not @burns(place)

  @ground[place / segment_size].least_ticks[place % segment_size] == sink_ticks
}

pub spec fn Terrain.block_of(self, place: Int) -> Int {
  if @ground.get(place / segment_size) is some(ground) { ground.block } else { 0 }
}

pub fn Terrain.block(self, place: Place) -> Size { @ground[place / segment_size].block }

// The time of a crossing in still air. Neither of its ends may be a sink.
pub inline fn Terrain.still_ticks(self, from: Place, direction: Direction) -> u32 {
  claim if @is_crossing(from, direction) {
    result == @layout.still_ticks(@source.scene, from, direction)
  }

  proof halves_have_the_times(self, from, direction)
  (segment, at, way) = (from / segment_size, from % segment_size, Int(direction))
  low = u32(@low[segment][at][way])
  if @ground[segment].is_slow { (u32(@high[segment][at][way]) << 16) | low } else { low }
}
