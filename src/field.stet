// Ticks for 32 fires in each cell, one in each SIMD lane, and the sweeps that spread them.
//
// Dijkstra's algorithm doesn't suit lanes, since each fire would want the cells in its own order.
// So this takes one spell at a time, during which every lane's wind is steady, and sweeps the grid
// until no arrival gets any sooner. Any order of visits ends at the same ticks, because catching
// fire later never gets a fire across sooner.
import masks
import ./grid { Direction }
import ./spread { Tick }
import ./terrain { Ground, Layout, Place, Terrain, segment_size, sink_ticks }
import ./vectors { Lanes, each_lane, lane_count, later, only_before, plus, sooner, unburnt }

type Segment = [Lanes; segment_size]

const blank: Segment = [[unburnt; lane_count]; segment_size]

pub data Spell { start: Tick, end: Tick, paces: [Lanes; 8] }  // There's a pace for each direction.

// The same spell with time counted back from `end`, and each direction turned round.
pub fn Spell.reversed(self, end: Tick) -> Spell {
  var paces = copy @paces
  for way, direction in Direction.all { paces[way] = @paces[Int(direction.turned(4))] }
  Spell { start: end - @end, end: end - @start, paces }
}

// A crossing has the pace of the spell in which the fire sets out. Going forward, that means that
// it has to begin within the spell, and going backward, that it has to end within it.
pub type Time = forward | backward

// A segment only gets its ticks once a fire is near. Until then, it shares the first, unburnt slot.
pub type Field {
  layout: Layout,
  slots: List<u32>,
  ticks: List<Segment>,
  has_room: List<Bool>,  // Whether a segment and its eight neighbours have slots of their own.
  due: List<u8>,         // 1 for each segment that this spell has to visit.
  due_next: List<u8>,
  first_run: Size,  // No segment outside these runs has a slot, so none is due.
  last_run: Size = 0,
}

// A sweep looks at this many segments at once.
const run_size = 64

pub fn Field.new(layout: Layout) -> Field {
  size = layout.segments().round_up(run_size)
  var ticks = List<Segment>()
  ticks.reserve(size + 1)
  ticks.push(blank)
  Field {
    layout,
    slots: List.filled(size, u32(0)),
    ticks,
    has_room: List.filled(size, false),
    due: List.filled(size, u8(0)),
    due_next: List.filled(size, u8(0)),
    first_run: size / run_size,
  }
}

pub fn Field.clear(edit self) {
  @ticks.truncate(1)
  @slots.fill(0)
  @has_room.fill(false)
  @due.fill(0)
  (@first_run, @last_run) = (@due.size / run_size, 0)
}

// Each lane's soonest tick in each block.
pub simd fn Field.soonest_by_block(self, terrain: Terrain) -> List<Lanes> {
  var soonest = List.filled(@layout.blocks(), [unburnt; lane_count])
  for segment, slot in @slots {
    if slot == 0 { continue }
    ground = terrain.ground[segment]
    (ticks, burnable) = (@ticks[slot], before_fire(ground))
    var lanes = soonest[ground.block]
    for at in 0..segment_size {
      lanes = sooner(lanes, each_lane(k => ticks[at][k] | ~burnable[at][k]))
    }

    soonest[ground.block] = lanes
  }

  soonest
}

pub inline fn Field.tick(self, place: Place, lane: Size) -> Tick {
  @ticks[@slots[place / segment_size]][place % segment_size][lane]
}

pub fn Field.light(edit self, terrain: Terrain, place: Place, lane: Size) {
  segment = place / segment_size
  @make_room(terrain, segment)
  @ticks[@slots[segment]][place % segment_size][lane] = 0
  @due[segment] = 1
}

inline fn Field.make_room(edit self, terrain: Terrain, segment: Size) {
  for row in -1..=1 {
    middle = segment + row * @layout.row_segments
    for near in middle - 1..=middle + 1 {
      if @slots[near] != 0 { continue }
      @slots[near] = u32(@ticks.size)
      @ticks.push(before_fire(terrain.ground[near]))
    }
  }

  @has_room[segment] = true
  @first_run = min(@first_run, (segment - @layout.margin()) / run_size)
  @last_run = max(@last_run, (segment + @layout.margin()) / run_size)
}

// A sink starts at tick 0, so no fire gets there sooner, and none waits to reach it.
inline fn before_fire(ground: Ground) -> Segment {
  var ticks = copy blank
  for at in 0..segment_size {
    least = [ground.least_ticks[at]; lane_count]
    ticks[at] = each_lane(k => if least[k] == sink_ticks { 0 } else { unburnt })
  }

  ticks
}

// How far the sweeps of one spell have got.
pub type Sweep {
  southward: Bool,
  eastward: Bool,
  run: Int,                 // The next one to look at.
  first: Size = 0,          // The first segment of the run before that.
  waiting: u64 = 0,         // A bit for each of its segments that's still to be visited.
  is_settled: Bool = true,  // Whether this sweep has found nothing so far.
}

// The first sweep goes with the wind, and so does most of the work.
pub inline fn Field.first_sweep(self, spell: Spell) -> Sweep {
  @sweep(spell.favours(:south), spell.favours(:east))
}

inline fn Field.sweep(self, southward: Bool, eastward: Bool) -> Sweep {
  Sweep { southward, eastward, run: if southward { @first_run } else { @last_run } }
}

// The next segment to `cross`. Once none is due, this ends the spell.
pub inline fn Field.next_due(edit self, terrain: Terrain, edit sweep: Sweep) -> Size? {
  while sweep.waiting == 0 {
    if @first_run <= sweep.run <= @last_run {
      sweep.first = sweep.run * run_size
      sweep.run += if sweep.southward { 1 } else { -1 }
      sweep.waiting = nonzero_bits(@due[sweep.first..sweep.first + run_size])
    } else if sweep.is_settled {
      swap(edit @due, edit @due_next)
      return none
    } else {
      sweep = @sweep(not sweep.southward, not sweep.eastward)
    }
  }

  at = if sweep.eastward {
    sweep.waiting.trailing_zeros()
  } else {
    63 - sweep.waiting.leading_zeros()
  }

  sweep.waiting ^= u64(1) << at
  sweep.is_settled = false
  if not @has_room[sweep.first + at] { @make_room(terrain, sweep.first + at) }
  sweep.first + at
}

inline fn nonzero_bits(flags: [u8]) -> u64 {
  require flags.size == run_size

  masks.bitmask_x64(k => flags[k] != 0)
}

inline fn Spell.wait(self, ticks: Lanes) -> Lanes { later(ticks, [@start; lane_count]) }

fn Spell.favours(self, direction: Direction) -> Bool {
  @paces[Int(direction)].sum(pace => Int(pace))
    < @paces[Int(direction.turned(4))].sum(pace => Int(pace))
}

// The ticks that each way out of each of a segment's cells takes, beyond its `least_ticks`.
pub type Extras = [[Lanes; 8]; segment_size]

// Spreads every lane's fire along a segment, and into the 14 cells around it. `extra` gives each
// of its Extras. Only ticks that are under `limits` spread.
pub inline fn Field.cross(
  edit self,
  segment: Size,
  spell: Spell,
  time: Time,
  limits: Lanes,
  least_ticks: [u16; segment_size],
  extra: fn(Int, Direction) -> Lanes,
) {
  (leaves, along, first) =
    run_along(@ticks[@slots[segment]], spell, time, limits, least_ticks, extra)
  north = fan(leaves, :north_west, :north, :north_east, extra)
  var last = @arrive(segment, spell, time, along, is_visited: true)
  south = fan(leaves, :south_west, :south, :south_east, extra)
  last = later(last, @arrive(segment - @layout.row_segments, spell, time, north))
  last = later(last, @arrive(segment + @layout.row_segments, spell, time, south))

  // A segment is finished once each fire that has reached it has also reached all around it.
  @due_next[segment] = flag_if_any(k => (first[k] != unburnt) & (last[k] >= spell.end))
}

// Ticks for a segment's cells, and one more cell at each end.
type Arrivals = [Lanes; segment_size + 2]

// Spreads fire east and west. Returns when it leaves each cell, with the cell's `least_ticks`
// added, when it arrives in the segment's own row, and the soonest that it could leave in a later
// spell.
inline fn run_along(
  ticks: Segment,
  spell: Spell,
  time: Time,
  limits: Lanes,
  least_ticks: [u16; segment_size],
  extra: fn(Int, Direction) -> Lanes,
) -> (Segment, Arrivals, Lanes) {
  var first = [unburnt; lane_count]
  var leaves = [first; segment_size], west = [first; segment_size], east = [first; segment_size]
  for at in 0..segment_size {
    leaves[at] = if time is :forward { spell.wait(ticks[at]) } else { ticks[at] }
    west[at] = plus([least_ticks[at]; lane_count], extra(at, :west))
    east[at] = plus([least_ticks[at]; lane_count], extra(at, :east))
  }

  // Each step along the segment waits for the last, so the two ways run side by side, and ticks
  // after the spell are only weeded out below.
  var from_west = copy leaves
  for at in 1..segment_size {
    back = segment_size - at
    var eastward = plus(from_west[at - 1], east[at - 1]), westward = plus(leaves[back], west[back])
    if time is :backward {
      (eastward, westward) = (spell.wait(eastward), spell.wait(westward))
    }

    from_west[at] = sooner(from_west[at], eastward)
    leaves[back - 1] = sooner(leaves[back - 1], westward)
  }

  var along = [first; segment_size + 2]
  for at in 0..segment_size {
    caught = sooner(leaves[at], from_west[at])
    leaves[at] = only_before(caught, limits)
    may_spread_later = if time is :forward { caught } else { leaves[at] }
    first = sooner(first, plus(may_spread_later, [least_ticks[at]; lane_count]))
    along[at] = sooner(along[at], plus(leaves[at], west[at]))
    along[at + 2] = plus(leaves[at], east[at])
    leaves[at] = plus(leaves[at], [least_ticks[at]; lane_count])
  }

  (leaves, along, first)
}

// When fire that leaves a segment gets to the row above it, or the row below.
inline fn fan(
  leaves: Segment,
  left: Direction,
  straight: Direction,
  right: Direction,
  extra: fn(Int, Direction) -> Lanes,
) -> Arrivals {
  var arrivals = [[unburnt; lane_count]; segment_size + 2]
  arrivals[0] = plus(leaves[0], extra(0, left))
  arrivals[1] = plus(leaves[0], extra(0, straight))
  arrivals[2] = plus(leaves[0], extra(0, right))
  for at in 1..segment_size {
    arrivals[at] = sooner(arrivals[at], plus(leaves[at], extra(at, left)))
    arrivals[at + 1] = sooner(arrivals[at + 1], plus(leaves[at], extra(at, straight)))
    arrivals[at + 2] = plus(leaves[at], extra(at, right))
  }

  arrivals
}

// Keeps the arrivals that are the soonest yet. Returns each lane's latest tick in those cells.
inline fn Field.arrive(
  edit self,
  segment: Size,
  spell: Spell,
  time: Time,
  arrivals: Arrivals,
  is_visited: Bool = false,  // If so, its own new ticks have already been passed on.
) -> Lanes {
  (slots, west, east) = (@slots[segment - 1..segment + 2], 0, segment_size + 1)
  var before = copy arrivals, after = copy arrivals
  for at in west..=east {
    (side, cell) = ((at + segment_size - 1) / segment_size, (at + segment_size - 1) % segment_size)
    if time is :backward {
      after[at] = only_before(spell.wait(after[at]), [spell.end; lane_count])
    }

    before[at] = @ticks[slots[side]][cell]
    after[at] = sooner(before[at], after[at])
    @ticks[slots[side]][cell] = after[at]
  }

  var last = later(after[west], after[east]), changes = [u16(0); lane_count]
  for at in 1..=segment_size {
    for k in 0..lane_count { changes[k] |= before[at][k] ^ after[at][k] }
    last = later(last, after[at])
  }

  edit due = @due[segment - 1..segment + 2]
  due[0] |= flag_if_any(k => before[west][k] != after[west][k])
  due[1] = if is_visited { 0 } else { due[1] | flag_if_any(k => changes[k] != 0) }
  due[2] |= flag_if_any(k => before[east][k] != after[east][k])
  last
}

inline fn flag_if_any(holds: fn(masks.Lane32) -> Bool) -> u8 {
  u8(Int(masks.bitmask_x32(holds) != 0))
}
