// Why the terrain has the crossings of its scene.
part of terrain

pub proof fn cells_have_places(layout: Layout, cell: Int) {
  require 0 <= cell < layout.grid.width * layout.grid.height
  claim layout.cell_at(layout.place_of(cell)) == cell
}

// A step between places is the same step between cells, and one off the map ends in the border.
pub proof fn steps_match(layout: Layout, place: Int, way: Direction) {
  claim if layout.cell_at(place) is some(cell) {
    layout.cell_at(place + layout.offset(way)) == layout.grid.beside(cell, way)
  }

  if layout.cell_at(place) is some(cell) {
    (row, column) = (cell / layout.grid.width + way.rows, cell % layout.grid.width + way.columns)
    prove place + layout.offset(way)
      == ((row + 1) * layout.row_segments + 1) * segment_size + column
  }
}

pub proof fn burning_neighbours_are_cells(source: Source, place: Int, way: Direction) {
  spec grid = source.layout.grid

  require source.is_valid()

  claim if source.layout.cell_at(place) is some(cell)
      and source.burns(place + source.layout.offset(way)) {
    grid.beside(cell, way) == cell + way.rows * grid.width + way.columns
  }

  steps_match(source.layout, place, way)
}

spec fn has_fuel_up_to(source: Source, burns: [Bool], end: Int) -> Bool {
  every place in 0..burns.size {
    burns[place]
      == (source.layout.cell_at(place) is some(cell) and cell < end and source.scene.rate(cell) > 0)
  }
}

spec fn is_bare(ground: Ground, high: Halves) -> Bool {
  every at in 0..segment_size {
    ground.least_ticks[at] == sink_ticks and every way in 0..8 { high[at][way] == 0 }
  }
}

// Whether a segment's first few places have their crossings, and the rest are as they began.
spec fn Source.is_laid_up_to(
  self,
  segment: Int,
  count: Int,
  ground: Ground,
  low: Halves,
  high: Halves,
) -> Bool {
  every at in 0..segment_size {
    place = segment * segment_size + at
    if at < count and @burns(place) {
      ground.least_ticks[at] == 1 and every way: Direction {
        (ground.is_slow or high[at][Int(way)] == 0)
          and if @burns(place + @layout.offset(way)) {
            high[at][Int(way)] * 65_536 + low[at][Int(way)]
              == @layout.still_ticks(@scene, place, way)
          }
      }
    } else {
      ground.least_ticks[at] == sink_ticks and every way in 0..8 { high[at][way] == 0 }
    }
  }
}

spec fn Source.is_laid(self, segment: Int, ground: Ground, low: Halves, high: Halves) -> Bool {
  opaque

  @is_laid_up_to(segment, segment_size, ground, low, high)
}

spec fn Source.is_laid_out(self, ground: [Ground], low: [Halves], high: [Halves]) -> Bool {
  opaque

  low.size == ground.size
    and high.size == ground.size
    and every at in 0..ground.size { @is_laid(at, ground[at], low[at], high[at]) }
}

proof fn margins_are_laid(source: Source, segment: Int, ground: Ground, low: Halves, high: Halves) {
  spec layout = source.layout

  require is_bare(ground, high), segment >= 0
  require segment <= layout.row_segments or segment > (layout.grid.height + 1) * layout.row_segments

  claim source.is_laid(segment, ground, low, high)
}

spec fn only_marks_differ(before: [Ground], after: [Ground]) -> Bool {
  before.size == after.size and every at in 0..after.size {
    after[at].least_ticks == before[at].least_ticks and after[at].is_slow == before[at].is_slow
  }
}

spec fn is_marked(
  layout: Layout,
  ground: [Ground],
  high: [Halves],
  from: Int,
  way: Direction,
) -> Bool {
  (segment, to) = (from / segment_size, from + layout.offset(way))
  if 0 <= from
      and segment < ground.size
      and segment < high.size
      and 0 <= to < ground.size * segment_size {
    not ground[segment].is_slow
      or high[segment][from % segment_size][Int(way)] == 0
      or ground[to / segment_size].is_slow_to_enter
  } else {
    true
  }
}

spec fn is_marked_up_to(layout: Layout, ground: [Ground], high: [Halves], end: Int) -> Bool {
  every from in 0..end {
    every way: Direction { is_marked(layout, ground, high, from, way) }
  }
}

spec fn marks_slow_entries(layout: Layout, ground: [Ground], high: [Halves]) -> Bool {
  opaque

  is_marked_up_to(layout, ground, high, ground.size * segment_size)
}

pub proof fn ground_says_what_burns(terrain: Terrain, place: Int) {
  claim terrain.burns(place) == terrain.source.burns(place)
  claim if 0 <= place < terrain.ground.size * segment_size {
    terrain.ground[place / segment_size].least_ticks[place % segment_size]
      == if terrain.burns(place) { 1 } else { sink_ticks }
  }
}

proof fn halves_have_the_times(terrain: Terrain, from: Int, way: Direction) {
  claim if terrain.is_crossing(from, way) {
    (segment, at) = (from / segment_size, from % segment_size)
    0 <= from
      and segment < terrain.ground.size
      and (terrain.ground[segment].is_slow or terrain.high[segment][at][Int(way)] == 0)
      and terrain.high[segment][at][Int(way)] * 65_536 + terrain.low[segment][at][Int(way)]
        == terrain.layout.still_ticks(terrain.source.scene, from, way)
  }

  if terrain.is_crossing(from, way) {
    unfold terrain.source.is_laid_out(terrain.ground, terrain.low, terrain.high)
  }
}

// Unless one end is marked as slow, the low half is all of a crossing's time.
pub proof fn low_halves_are_enough(terrain: Terrain, from: Int, way: Direction) {
  spec to = from + terrain.layout.offset(way)
  claim if terrain.is_crossing(from, way) {
    0 <= from < terrain.low.size * segment_size
      and 0 <= to < terrain.low.size * segment_size
      and ((terrain.ground[from / segment_size].is_slow
          and terrain.ground[to / segment_size].is_slow_to_enter)
        or terrain.low[from / segment_size][from % segment_size][Int(way)]
          == terrain.layout.still_ticks(terrain.source.scene, from, way))
  }

  halves_have_the_times(terrain, from, way)
}
