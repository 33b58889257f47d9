// Ticks for 32 fires in each cell, one in each SIMD lane, and the sweeps that spread them.
//
// Dijkstra's algorithm doesn't suit lanes, since each fire would want the cells in its own order.
// So this takes one spell at a time, during which every lane's wind is steady, and sweeps the grid
// until no arrival gets any sooner. Any order of visits ends at the same ticks, because catching
// fire later never gets a fire across sooner.
import masks
import ./grid { Direction }
import ./spread { Tick }
import ./terrain {
  Ground, Layout, Place, Terrain, ground_says_what_burns, segment_size, sink_ticks,
}
import ./vectors { Lanes, each_lane, lane_count, later, only_before, plus, sooner, unburnt }

type Segment = [Lanes; segment_size]

const blank: Segment = [[unburnt; lane_count]; segment_size]

pub data Spell { start: Tick, end: Tick, paces: [Lanes; 8] }  // There's a pace for each direction.

// The same spell with time counted back from `end`, and each direction turned round.
pub fn Spell.reversed(self, end: Tick) -> Spell {
  var paces = copy @paces
  for way, direction in Direction.all { paces[way] = @paces[Int(direction.turned(4))] }
  Spell { start: end - @end, end: end - @start, paces }
}

// A crossing has the pace of the spell in which the fire sets out. Going forward, that means that
// it has to begin within the spell, and going backward, that it has to end within it.
pub type Time = forward | backward

// A segment only gets its ticks once a fire is near. Until then, it shares the first, unburnt slot.
pub type Field {
  pub readonly layout: Layout,
  slots: List<u32>,
  ticks: List<Segment>,
  has_room: List<Bool>,  // Whether a segment and its eight neighbours have slots of their own.
  due: List<u8>,         // 1 for each segment that this spell has to visit.
  due_next: List<u8>,
  first_run: Size,  // No segment outside these runs has a slot, so none is due.
  last_run: Size = 0,
}
  claim @due.size == @slots.size and @due_next.size == @slots.size and @has_room.size == @slots.size
  claim @ticks.size >= 1 and @ticks[0] == blank
  claim every slot in @slots { slot < @ticks.size }
  claim every a in 0..@slots.size {
    every b in 0..@slots.size { a == b or @slots[a] == 0 or @slots[a] != @slots[b] }
  }
  claim every segment in 0..@slots.size {
    @slots[segment] == 0 or @first_run <= segment / run_size <= @last_run
  }
  claim every segment in 0..@slots.size {
    if @has_room[segment] { has_slots_around(@slots, segment, @layout.row_segments) }
  }

spec fn has_slots(slots: [u32], middle: Int) -> Bool {
  1 <= middle < slots.size - 1
    and slots[middle - 1] != 0
    and slots[middle] != 0
    and slots[middle + 1] != 0
}

spec fn has_slots_around(slots: [u32], segment: Int, row_segments: Int) -> Bool {
  has_slots(slots, segment - row_segments)
    and has_slots(slots, segment)
    and has_slots(slots, segment + row_segments)
}

spec fn tick_in(slots: [u32], ticks: [Segment], place: Int, lane: Int) -> Int {
  if 0 <= place < slots.size * segment_size
      and 0 <= lane < lane_count
      and slots[place / segment_size] < ticks.size {
    ticks[slots[place / segment_size]][place % segment_size][lane]
  } else {
    unburnt
  }
}

pub spec fn Field.at(self, place: Int, lane: Int) -> Int {
  opaque

  claim 0 <= result <= unburnt

  tick_in(@slots, @ticks, place, lane)
}

pub spec fn Field.is_due(self, segment: Int) -> Bool {
  0 <= segment < @due.size and @due[segment] != 0
}

// A sink's ticks mean nothing, so they may differ.
pub spec fn Field.has_ticks_of(self, other: Field, terrain: Terrain) -> Bool {
  every place: Place {
    every lane in 0..lane_count {
      if terrain.burns(place) { @at(place, lane) == other.at(place, lane) }
    }
  }
}

pub spec fn Field.is_blank(self) -> Bool {
  every place: Place {
    every lane in 0..lane_count { @at(place, lane) == unburnt }
  }
}

// A sweep looks at this many segments at once.
const run_size = 64

pub fn Field.new(layout: Layout) -> Field {
  claim result.layout == layout and result.is_blank()

  size = layout.segments().round_up(run_size)
  var ticks = List<Segment>()
  ticks.reserve(size + 1)
  ticks.push(blank)
  Field {
    layout,
    slots: List.filled(size, u32(0)),
    ticks,
    has_room: List.filled(size, false),
    due: List.filled(size, u8(0)),
    due_next: List.filled(size, u8(0)),
    first_run: size / run_size,
  }
}

pub fn Field.clear(edit self) {
  claim @layout == old @layout and @is_blank()

  @ticks.truncate(1)
  @slots.fill(0)
  @has_room.fill(false)
  @due.fill(0)
  (@first_run, @last_run) = (@due.size / run_size, 0)
}

pub spec fn soonest_near(blocks: [Lanes], terrain: Terrain, place: Int, lane: Int) -> Int {
  require 0 <= lane < lane_count

  if blocks.get(terrain.block_of(place)) is some(lanes) { lanes[lane] } else { unburnt }
}

// Each lane's soonest tick in each block.
pub simd fn Field.soonest_by_block(self, terrain: Terrain) -> List<Lanes> {
  claim every place: Place {
    every lane in 0..lane_count {
      if terrain.burns(place) {
        soonest_near(result, terrain, place, lane) <= @at(place, lane)
      }
    }
  }

  var soonest = List.filled(@layout.blocks(), [unburnt; lane_count])
  for segment, slot in @slots {
    invariant every place in 0..segment * segment_size {
      every lane in 0..lane_count {
        if terrain.burns(place) {
          soonest_near(soonest, terrain, place, lane) <= @at(place, lane)
        }
      }
    }

    prove every at in 0..segment_size {
      if terrain.burns(segment * segment_size + at) {
        segment < terrain.ground.size and terrain.ground[segment].least_ticks[at] == 1
      }
    } by {
      ground_says_what_burns(terrain, segment * segment_size + at)
    }

    if slot == 0 { continue }
    ground = terrain.ground[segment]
    (ticks, burnable) = (@ticks[slot], before_fire(ground))
    var lanes = soonest[ground.block]
    for at in 0..segment_size {
      invariant every k in 0..lane_count {
        lanes[k] <= soonest[ground.block][k] and every done in 0..at {
          ground.least_ticks[done] == sink_ticks or lanes[k] <= ticks[done][k]
        }
      }

      lanes = sooner(lanes, each_lane(k => ticks[at][k] | ~burnable[at][k]))
    }

    soonest[ground.block] = lanes
  }

  soonest
}

pub inline fn Field.tick(self, place: Place, lane: Size) -> Tick {
  claim result == @at(place, lane)

  @ticks[@slots[place / segment_size]][place % segment_size][lane]
}

pub fn Field.light(edit self, terrain: Terrain, place: Place, lane: Size) {
  claim @layout == old @layout and @is_due(place / segment_size)
  claim every segment: Size {
    if (old self).is_due(segment) { @is_due(segment) }
  }

  claim every other: Place {
    every k in 0..lane_count {
      if terrain.burns(other) {
        @at(other, k) == if other == place and k == lane { 0 } else { (old self).at(other, k) }
      }
    }
  }

  segment = place / segment_size
  @make_room(terrain, segment)
  @ticks[@slots[segment]][place % segment_size][lane] = 0
  @due[segment] = 1
}

inline fn Field.make_room(edit self, terrain: Terrain, segment: Size) {
  claim segment < @has_room.size and @has_room[segment] and @has_ticks_of(old self, terrain)
  claim @layout == old @layout and @due == old @due and @due_next == old @due_next

  @first_run = min(@first_run, (segment - @layout.margin()) / run_size)
  @last_run = max(@last_run, (segment + @layout.margin()) / run_size)
  @give_slots(terrain, segment - @layout.row_segments)
  @give_slots(terrain, segment)
  @give_slots(terrain, segment + @layout.row_segments)
  @has_room[segment] = true
}

// Gives slots to three segments in a row.
inline fn Field.give_slots(edit self, terrain: Terrain, middle: Int) {
  proved require middle < 1
    or (@first_run <= (middle - 1) / run_size and (middle + 1) / run_size <= @last_run)
  claim has_slots(@slots, middle) and @has_only_new_slots(old self, terrain)

  for near in middle - 1..middle + 2 {
    invariant @has_only_new_slots(old self, terrain)
    invariant every done in middle - 1..near { 0 <= done < @slots.size and @slots[done] != 0 }

    if @slots[near] != 0 { continue }
    prove every at in 0..segment_size {
      if terrain.burns(near * segment_size + at) {
        near < terrain.ground.size and terrain.ground[near].least_ticks[at] == 1
      }
    } by {
      ground_says_what_burns(terrain, near * segment_size + at)
    }

    @slots[near] = u32(@ticks.size)
    @ticks.push(before_fire(terrain.ground[near]))
  }
}

spec fn Field.has_only_new_slots(self, before: Field, terrain: Terrain) -> Bool {
  @layout == before.layout
    and @due == before.due
    and @due_next == before.due_next
    and @first_run == before.first_run
    and @last_run == before.last_run
    and @has_ticks_of(before, terrain)
    and every segment in 0..@slots.size { before.slots[segment] == 0 or @slots[segment] != 0 }
}

// A sink starts at tick 0, so no fire gets there sooner, and none waits to reach it.
inline fn before_fire(ground: Ground) -> Segment {
  claim every at in 0..segment_size {
    every k in 0..lane_count {
      result[at][k] == if ground.least_ticks[at] == sink_ticks { 0 } else { unburnt }
    }
  }

  var ticks = copy blank
  for at in 0..segment_size {
    least = [ground.least_ticks[at]; lane_count]
    ticks[at] = each_lane(k => if least[k] == sink_ticks { 0 } else { unburnt })
  }

  ticks
}

// How far the sweeps of one spell have got.
pub type Sweep {
  southward: Bool,
  eastward: Bool,
  run: Int,                 // The next one to look at.
  first: Size = 0,          // The first segment of the run before that.
  waiting: u64 = 0,         // A bit for each of its segments that's still to be visited.
  is_settled: Bool = true,  // Whether this sweep has found nothing so far.
}

// Until a sweep finds something, no segment that it has passed is due.
pub spec fn Field.is_swept(self, sweep: Sweep) -> Bool {
  sweep.has_found()
    or sweep.waiting != 0
    or ((if sweep.southward { sweep.run >= @first_run } else { sweep.run <= @last_run })
      and every segment in 0..@due.size {
        run = segment / run_size
        if @first_run <= run <= @last_run
            and (if sweep.southward { run < sweep.run } else { run > sweep.run }) {
          @due[segment] == 0
        }
      })
}

pub spec fn Sweep.has_found(self) -> Bool { not @is_settled }

pub spec fn Field.can_cross(self, segment: Int) -> Bool {
  0 <= segment < @has_room.size and @has_room[segment]
}

pub spec fn Field.is_due_next(self, segment: Int) -> Bool {
  0 <= segment < @due_next.size and @due_next[segment] != 0
}

pub spec fn Field.has_flags_of(self, other: Field) -> Bool {
  @due == other.due and @due_next == other.due_next
}

pub spec fn Field.has_next_flags_of(self, other: Field) -> Bool { @due == other.due_next }

pub spec fn Field.has_no_fire_due(self) -> Bool {
  every place: Place {
    every lane in 0..lane_count {
      if @is_due(place / segment_size) { @at(place, lane) == unburnt }
    }
  }
}

// The first sweep goes with the wind, and so does most of the work.
pub inline fn Field.first_sweep(self, spell: Spell) -> Sweep {
  claim @is_swept(result)

  @sweep(spell.favours(:south), spell.favours(:east))
}

inline fn Field.sweep(self, southward: Bool, eastward: Bool) -> Sweep {
  Sweep { southward, eastward, run: if southward { @first_run } else { @last_run } }
}

// The next segment to `cross`. Once none is due, this ends the spell.
pub inline fn Field.next_due(edit self, terrain: Terrain, edit sweep: Sweep) -> Size? {
  proved require @is_swept(sweep)
  claim @layout == old @layout and @has_ticks_of(old self, terrain)
  claim if result is some(segment) {
    @can_cross(segment) and @has_flags_of(old self) and sweep.has_found()
  } else {
    @has_next_flags_of(old self) and (old self).has_no_fire_due()
  }

  while sweep.waiting == 0 {
    invariant @is_swept(sweep) and identical(self, old self)

    if @first_run <= sweep.run <= @last_run {
      sweep.first = sweep.run * run_size
      sweep.run += if sweep.southward { 1 } else { -1 }
      sweep.waiting = nonzero_bits(@due[sweep.first..sweep.first + run_size])
    } else if sweep.is_settled {
      prove @has_no_fire_due()
      swap(edit @due, edit @due_next)
      return none
    } else {
      sweep = @sweep(not sweep.southward, not sweep.eastward)
    }
  }

  at = if sweep.eastward {
    sweep.waiting.trailing_zeros()
  } else {
    63 - sweep.waiting.leading_zeros()
  }

  sweep.waiting ^= u64(1) << at
  sweep.is_settled = false
  if not @has_room[sweep.first + at] { @make_room(terrain, sweep.first + at) }
  sweep.first + at
}

inline fn nonzero_bits(flags: [u8]) -> u64 {
  require flags.size == run_size
  claim if result == 0 {
    every flag in flags { flag == 0 }
  }

  masks.bitmask_x64(k => flags[k] != 0)
}

inline fn Spell.wait(self, ticks: Lanes) -> Lanes { later(ticks, [@start; lane_count]) }

fn Spell.favours(self, direction: Direction) -> Bool {
  @paces[Int(direction)].sum(pace => Int(pace))
    < @paces[Int(direction.turned(4))].sum(pace => Int(pace))
}

// The ticks that each way out of each of a segment's cells takes, beyond its `least_ticks`.
pub type Extras = [[Lanes; 8]; segment_size]

// Spreads every lane's fire along a segment, and into the 14 cells around it. `extra` gives each
// of its Extras. Only ticks that are under `limits` spread.
pub inline fn Field.cross(
  edit self,
  segment: Size,
  spell: Spell,
  time: Time,
  limits: Lanes,
  least_ticks: [u16; segment_size],
  extra: fn(Int, Direction) -> Lanes,
) {
  proved require @can_cross(segment)
  claim @layout == old @layout

  (leaves, along, first) =
    run_along(@ticks[@slots[segment]], spell, time, limits, least_ticks, extra)
  north = fan(leaves, :north_west, :north, :north_east, extra)
  var last = @arrive(segment, spell, time, along, is_visited: true)
  south = fan(leaves, :south_west, :south, :south_east, extra)
  last = later(last, @arrive(segment - @layout.row_segments, spell, time, north))
  last = later(last, @arrive(segment + @layout.row_segments, spell, time, south))

  // A segment is finished once each fire that has reached it has also reached all around it.
  @due_next[segment] = flag_if_any(k => (first[k] != unburnt) & (last[k] >= spell.end))
}

// Ticks for a segment's cells, and one more cell at each end.
type Arrivals = [Lanes; segment_size + 2]

// Spreads fire east and west. Returns when it leaves each cell, with the cell's `least_ticks`
// added, when it arrives in the segment's own row, and the soonest that it could leave in a later
// spell.
inline fn run_along(
  ticks: Segment,
  spell: Spell,
  time: Time,
  limits: Lanes,
  least_ticks: [u16; segment_size],
  extra: fn(Int, Direction) -> Lanes,
) -> (Segment, Arrivals, Lanes) {
  var first = [unburnt; lane_count]
  var leaves = [first; segment_size], west = [first; segment_size], east = [first; segment_size]
  for at in 0..segment_size {
    leaves[at] = if time is :forward { spell.wait(ticks[at]) } else { ticks[at] }
    west[at] = plus([least_ticks[at]; lane_count], extra(at, :west))
    east[at] = plus([least_ticks[at]; lane_count], extra(at, :east))
  }

  // Each step along the segment waits for the last, so the two ways run side by side, and ticks
  // after the spell are only weeded out below.
  var from_west = copy leaves
  for at in 1..segment_size {
    back = segment_size - at
    var eastward = plus(from_west[at - 1], east[at - 1]), westward = plus(leaves[back], west[back])
    if time is :backward {
      (eastward, westward) = (spell.wait(eastward), spell.wait(westward))
    }

    from_west[at] = sooner(from_west[at], eastward)
    leaves[back - 1] = sooner(leaves[back - 1], westward)
  }

  var along = [first; segment_size + 2]
  for at in 0..segment_size {
    caught = sooner(leaves[at], from_west[at])
    leaves[at] = only_before(caught, limits)
    may_spread_later = if time is :forward { caught } else { leaves[at] }
    first = sooner(first, plus(may_spread_later, [least_ticks[at]; lane_count]))
    along[at] = sooner(along[at], plus(leaves[at], west[at]))
    along[at + 2] = plus(leaves[at], east[at])
    leaves[at] = plus(leaves[at], [least_ticks[at]; lane_count])
  }

  (leaves, along, first)
}

// When fire that leaves a segment gets to the row above it, or the row below.
inline fn fan(
  leaves: Segment,
  left: Direction,
  straight: Direction,
  right: Direction,
  extra: fn(Int, Direction) -> Lanes,
) -> Arrivals {
  claim every at in 0..segment_size + 2 {
    every k in 0..lane_count {
      result[at][k] == min(
        if at < segment_size { min(leaves[at][k] + extra(at, left)[k], unburnt) } else { unburnt },
        min(
          if 1 <= at <= segment_size {
            leaves[at - 1][k] + extra(at - 1, straight)[k]
          } else {
            unburnt
          },
          if 2 <= at { leaves[at - 2][k] + extra(at - 2, right)[k] } else { unburnt },
        ),
      )
    }
  }

  var arrivals = [[unburnt; lane_count]; segment_size + 2]
  arrivals[0] = plus(leaves[0], extra(0, left))
  arrivals[1] = plus(leaves[0], extra(0, straight))
  arrivals[2] = plus(leaves[0], extra(0, right))
  for at in 1..segment_size {
    arrivals[at] = sooner(arrivals[at], plus(leaves[at], extra(at, left)))
    arrivals[at + 1] = sooner(arrivals[at + 1], plus(leaves[at], extra(at, straight)))
    arrivals[at + 2] = plus(leaves[at], extra(at, right))
  }

  arrivals
}

// The tick that's kept for a crossing that would end at this one.
pub spec fn Spell.landing(self, time: Time, tick: Int) -> Int {
  if time is :forward {
    tick
  } else if max(tick, @start) < @end {
    max(tick, @start)
  } else {
    unburnt
  }
}

// What `arrive` does to the ticks, and which segments it makes due.
spec fn Field.has_taken(
  self,
  before: Field,
  segment: Int,
  spell: Spell,
  time: Time,
  arrivals: Arrivals,
  is_visited: Bool,
  last: Lanes,
) -> Bool {
  (every other: Size {
    if before.is_due(other) { @is_due(other) or (is_visited and other == segment) }
  })
    and every place: Place {
      every k in 0..lane_count {
        (at, tick, was) = (place + 1 - segment * segment_size, @at(place, k), before.at(place, k))
        if 0 <= at < segment_size + 2 {
          tick == min(was, spell.landing(time, arrivals[at][k]))
            and tick <= last[k]
            and (tick == was
              or @is_due(place / segment_size)
              or (is_visited and place / segment_size == segment))
        } else {
          tick == was
        }
      }
    }
}

// Keeps the arrivals that are the soonest yet. Returns each lane's latest tick in those cells.
inline fn Field.arrive(
  edit self,
  segment: Size,
  spell: Spell,
  time: Time,
  arrivals: Arrivals,
  is_visited: Bool = false,  // If so, its own new ticks have already been passed on.
) -> Lanes {
  proved require has_slots(@slots, segment)
  claim @has_taken(old self, segment, spell, time, arrivals, is_visited, result)
  claim @slots == old @slots and @layout == old @layout and @due_next == old @due_next

  (slots, west, east) = (@slots[segment - 1..segment + 2], 0, segment_size + 1)
  var before = copy arrivals, after = copy arrivals
  for at in west..east + 1 {
    invariant @ticks.size == (old @ticks).size and @ticks[0] == blank
    invariant every done in 0..segment_size + 2 {
      every k in 0..lane_count {
        if done < at {
          was = (old self).at(segment * segment_size + done - 1, k)
          before[done][k] == was
            and after[done][k] == min(was, spell.landing(time, arrivals[done][k]))
        } else {
          after[done][k] == arrivals[done][k]
        }
      }
    }

    invariant every place: Place {
      every k in 0..lane_count {
        done = place + 1 - segment * segment_size
        tick_in(@slots, @ticks, place, k)
          == if 0 <= done < at { after[done][k] } else { (old self).at(place, k) }
      }
    }

    (side, cell) = ((at + segment_size - 1) / segment_size, (at + segment_size - 1) % segment_size)
    if time is :backward {
      after[at] = only_before(spell.wait(after[at]), [spell.end; lane_count])
    }

    before[at] = @ticks[slots[side]][cell]
    after[at] = sooner(before[at], after[at])
    @ticks[slots[side]][cell] = after[at]
  }

  var last = later(after[west], after[east]), changes = [u16(0); lane_count]
  for at in 1..east {
    invariant every k in 0..lane_count {
      last[k] >= after[west][k] and last[k] >= after[east][k] and every done in 1..at {
        last[k] >= after[done][k] and (changes[k] != 0 or before[done][k] == after[done][k])
      }
    }

    changes = with_differences(changes, before[at], after[at])
    last = later(last, after[at])
  }

  edit due = @due[segment - 1..segment + 2]
  due[0] |= flag_if_any(k => before[west][k] != after[west][k])
  due[1] = if is_visited { 0 } else { due[1] | flag_if_any(k => changes[k] != 0) }
  due[2] |= flag_if_any(k => before[east][k] != after[east][k])
  last
}

inline fn with_differences(changes: Lanes, a: Lanes, b: Lanes) -> Lanes {
  claim every k in 0..lane_count { (result[k] == 0) == (changes[k] == 0 and a[k] == b[k]) }

  each_lane(k => changes[k] | (a[k] ^ b[k]))
}

inline fn flag_if_any(holds: fn(masks.Lane32) -> Bool) -> u8 {
  claim if result == 0 {
    every k in 0..lane_count { not holds(k) }
  }

  u8(Int(masks.bitmask_x32(holds) != 0))
}
