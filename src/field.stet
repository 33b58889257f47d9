// Ticks for 32 fires in each cell, one in each SIMD lane, and the sweeps that spread them.
//
// Dijkstra's algorithm doesn't suit lanes, since each fire would want the cells in its own order.
// So this takes one spell at a time, during which every lane's wind is steady, and sweeps the grid
// until no arrival gets any sooner. Any order of visits ends at the same ticks, because catching
// fire later never gets a fire across sooner.
part proofs/field, proofs/passes

import masks
import ./grid { Direction }
import ./scenes { Scene }
import ./spread { Tick }
import ./terrain {
  Ground, Layout, Place, Terrain, ground_says_what_burns, segment_size, sink_ticks,
}
import ./vectors {
  Lanes, each_lane, extra_for, lane_count, later, only_before, plus, sooner, unburnt,
}

type Segment = [Lanes; segment_size]

const blank: Segment = [[unburnt; lane_count]; segment_size]

pub data Spell { start: Tick, end: Tick, paces: [Lanes; 8] }  // There's a pace for each direction.

// The same spell with time counted back from `end`, and each direction turned round.
pub fn Spell.reversed(self, end: Tick) -> Spell {
  claim result.start == end - @end and result.end == end - @start
  claim every way: Direction { result.paces[Int(way)] == @paces[Int(way.opposite())] }

  var paces = copy @paces
  for way, direction in Direction.all { paces[way] = @paces[Int(direction.reversed())] }
  Spell { start: end - @end, end: end - @start, paces }
}

// A crossing has the pace of the spell in which the fire sets out. Going forward, that means that
// it has to begin within the spell, and going backward, that it has to end within it.
pub type Time = forward | backward

// A segment only gets its ticks once a fire is near. Until then, it shares the first, unburnt slot.
pub type Field {
  pub readonly layout: Layout,
  slots: List<u32>,
  ticks: List<Segment>,
  has_room: List<Bool>,  // Whether a segment and its eight neighbours have slots of their own.
  due: List<u8>,         // 1 for each segment that this spell has to visit.
  due_next: List<u8>,
  first_run: Size,  // No segment outside these runs has a slot, so none is due.
  last_run: Size = 0,
}
  claim @due.size == @slots.size and @due_next.size == @slots.size and @has_room.size == @slots.size
  claim @ticks.size >= 1 and @ticks[0] == blank
  claim every slot in @slots { slot < @ticks.size }
  claim every a in 0..@slots.size {
    every b in 0..@slots.size { a == b or @slots[a] == 0 or @slots[a] != @slots[b] }
  }
  claim every segment in 0..@slots.size {
    @slots[segment] == 0 or @first_run <= segment / run_size <= @last_run
  }
  claim every segment in 0..@slots.size {
    if @has_room[segment] { has_slots_around(@slots, segment, @layout.row_segments) }
  }

pub spec fn Field.at(self, place: Int, lane: Int) -> Int {
  opaque

  claim 0 <= result <= unburnt

  tick_in(@slots, @ticks, place, lane)
}

pub spec fn Field.is_due(self, segment: Int) -> Bool {
  0 <= segment < @due.size and @due[segment] != 0
}

pub spec fn Field.is_blank(self) -> Bool {
  every place: Place {
    every lane in 0..lane_count { @at(place, lane) == unburnt }
  }
}

// A sweep looks at this many segments at once.
const run_size = 64

pub fn Field.new(layout: Layout) -> Field {
  claim result.layout == layout and result.is_blank()

  size = layout.segments().round_up(run_size)
  var ticks = List<Segment>()
  ticks.reserve(size + 1)
  ticks.push(blank)
  Field {
    layout,
    slots: List.filled(size, u32(0)),
    ticks,
    has_room: List.filled(size, false),
    due: List.filled(size, u8(0)),
    due_next: List.filled(size, u8(0)),
    first_run: size / run_size,
  }
}

pub fn Field.clear(edit self) {
  claim @layout == old @layout and @is_blank()

  @ticks.truncate(1)
  @slots.fill(0)
  @has_room.fill(false)
  @due.fill(0)
  (@first_run, @last_run) = (@due.size / run_size, 0)
}

pub spec fn in_block(blocks: [Lanes], terrain: Terrain, place: Int, lane: Int) -> Int {
  require 0 <= lane < lane_count

  if blocks.get(terrain.block_of(place)) is some(lanes) { lanes[lane] } else { unburnt }
}

// Each lane's soonest tick in each block.
pub simd fn Field.soonest_by_block(self, terrain: Terrain) -> List<Lanes> {
  claim every place: Place {
    every lane in 0..lane_count {
      if terrain.burns(place) { in_block(result, terrain, place, lane) <= @at(place, lane) }
    }
  }

  var soonest = List.filled(@layout.blocks(), [unburnt; lane_count])
  for segment, slot in @slots {
    invariant every place in 0..segment * segment_size {
      every lane in 0..lane_count {
        if terrain.burns(place) { in_block(soonest, terrain, place, lane) <= @at(place, lane) }
      }
    }

    prove every at in 0..segment_size {
      if terrain.burns(segment * segment_size + at) {
        segment < terrain.ground.size and terrain.ground[segment].least_ticks[at] == 1
      }
    }

    if slot == 0 { continue }
    ground = terrain.ground[segment]
    (ticks, burnable) = (@ticks[slot], before_fire(ground))
    var lanes = soonest[ground.block]
    for at in 0..segment_size {
      invariant every k in 0..lane_count {
        lanes[k] <= soonest[ground.block][k] and every done in 0..at {
          ground.least_ticks[done] == sink_ticks or lanes[k] <= ticks[done][k]
        }
      }

      lanes = sooner(lanes, each_lane(k => ticks[at][k] | ~burnable[at][k]))
    }

    soonest[ground.block] = lanes
  }

  soonest
}

pub inline fn Field.tick(self, place: Place, lane: Size) -> Tick {
  claim result == @at(place, lane)

  @ticks[@slots[place / segment_size]][place % segment_size][lane]
}

pub fn Field.light(edit self, terrain: Terrain, place: Place, lane: Size) {
  claim @layout == old @layout and @is_due(place / segment_size)
  claim every segment: Size {
    if (old self).is_due(segment) { @is_due(segment) }
  }

  claim every other: Place {
    every k in 0..lane_count {
      if terrain.burns(other) {
        @at(other, k) == if other == place and k == lane { 0 } else { (old self).at(other, k) }
      }
    }
  }

  segment = place / segment_size
  @make_room(terrain, segment)
  @ticks[@slots[segment]][place % segment_size][lane] = 0
  @due[segment] = 1
}

inline fn Field.make_room(edit self, terrain: Terrain, segment: Size) {
  claim segment < @has_room.size and @has_room[segment] and @has_ticks_of(old self, terrain)
  claim @layout == old @layout and @due == old @due and @due_next == old @due_next

  @first_run = min(@first_run, (segment - @layout.margin()) / run_size)
  @last_run = max(@last_run, (segment + @layout.margin()) / run_size)
  @give_slots(terrain, segment - @layout.row_segments)
  @give_slots(terrain, segment)
  @give_slots(terrain, segment + @layout.row_segments)
  @has_room[segment] = true
}

// Gives slots to three segments in a row.
inline fn Field.give_slots(edit self, terrain: Terrain, middle: Int) {
  proved require middle < 1
    or (@first_run <= (middle - 1) / run_size and (middle + 1) / run_size <= @last_run)
  claim has_slots(@slots, middle) and @has_only_new_slots(old self, terrain)

  for near in middle - 1..middle + 2 {
    invariant @has_only_new_slots(old self, terrain)
    invariant every done in middle - 1..near { 0 <= done < @slots.size and @slots[done] != 0 }

    if @slots[near] != 0 { continue }
    prove every at in 0..segment_size {
      if terrain.burns(near * segment_size + at) {
        near < terrain.ground.size and terrain.ground[near].least_ticks[at] == 1
      }
    } by {
      ground_says_what_burns(terrain, near * segment_size + at)
    }

    @slots[near] = u32(@ticks.size)
    @ticks.push(before_fire(terrain.ground[near]))
  }
}

// A sink starts at tick 0, so no fire gets there sooner, and none waits to reach it.
inline fn before_fire(ground: Ground) -> Segment {
  claim every at in 0..segment_size {
    every k in 0..lane_count {
      result[at][k] == if ground.least_ticks[at] == sink_ticks { 0 } else { unburnt }
    }
  }

  var ticks = copy blank
  for at in 0..segment_size {
    least = [ground.least_ticks[at]; lane_count]
    ticks[at] = each_lane(k => if least[k] == sink_ticks { 0 } else { unburnt })
  }

  ticks
}

// How far the sweeps of one spell have got.
pub type Sweep {
  southward: Bool,
  eastward: Bool,
  run: Int,                 // The next one to look at.
  first: Size = 0,          // The first segment of the run before that.
  waiting: u64 = 0,         // A bit for each of its segments that's still to be visited.
  is_settled: Bool = true,  // Whether this sweep has found nothing so far.
}

// The first sweep goes with the wind, and so does most of the work.
pub inline fn Field.first_sweep(self, spell: Spell, pass: ProofOnly<Pass>) -> Sweep {
  proved require pass.can_begin() and identical(pass.before, self)
  claim @is_swept(result) and pass.is_under_way(self)

  @sweep(spell.favours(:south), spell.favours(:east))
}

inline fn Field.sweep(self, southward: Bool, eastward: Bool) -> Sweep {
  Sweep { southward, eastward, run: if southward { @first_run } else { @last_run } }
}

// The next segment to `cross`. Once none is due, this ends the spell.
pub inline fn Field.next_due(
  edit self,
  terrain: Terrain,
  edit sweep: Sweep,
  pass: ProofOnly<Pass>,
) -> Size? {
  proved require @is_swept(sweep) and pass.is_under_way(self) and identical(pass.terrain, terrain)
  claim if result is some(segment) {
    @can_cross(segment) and sweep.has_found() and pass.is_under_way(self)
  } else {
    pass.is_over(self)
  }

  while sweep.waiting == 0 {
    invariant @is_swept(sweep) and identical(self, old self)

    if @first_run <= sweep.run <= @last_run {
      sweep.first = sweep.run * run_size
      sweep.run += if sweep.southward { 1 } else { -1 }
      sweep.waiting = nonzero_bits(@due[sweep.first..sweep.first + run_size])
    } else if sweep.is_settled {
      swap(edit @due, edit @due_next)
      proof pass_ends(pass, old self, self)
      return none
    } else {
      sweep = @sweep(not sweep.southward, not sweep.eastward)
    }
  }

  at = if sweep.eastward {
    sweep.waiting.trailing_zeros()
  } else {
    63 - sweep.waiting.leading_zeros()
  }

  sweep.waiting ^= u64(1) << at
  sweep.is_settled = false
  if not @has_room[sweep.first + at] { @make_room(terrain, sweep.first + at) }
  proof room_changes_nothing(pass, old self, self)
  sweep.first + at
}

inline fn nonzero_bits(flags: [u8]) -> u64 {
  require flags.size == run_size
  claim if result == 0 {
    every flag in flags { flag == 0 }
  }

  masks.bitmask_x64(k => flags[k] != 0)
}

inline fn Spell.wait(self, ticks: Lanes) -> Lanes { later(ticks, [@start; lane_count]) }

fn Spell.favours(self, direction: Direction) -> Bool {
  @paces[Int(direction)].sum(pace => Int(pace))
    < @paces[Int(direction.reversed())].sum(pace => Int(pace))
}

// The ticks that each way out of each of a segment's cells takes, beyond its `least_ticks`.
pub type Extras = [[Lanes; 8]; segment_size]

// Spreads every lane's fire along a segment, and into the 14 cells around it. `extra` gives each
// of its Extras. Only ticks that are under `cutoffs` spread.
pub inline fn Field.cross(
  edit self,
  segment: Size,
  spell: Spell,
  time: Time,
  cutoffs: Lanes,
  least_ticks: [u16; segment_size],
  pass: ProofOnly<Pass>,
  extra: fn(Int, Direction) -> Lanes,
) {
  proved require @can_cross(segment) and pass.is_under_way(self)
  proved require pass.spell == spell and pass.time == time
  proved require pass.terrain.ground.get(segment) is some(ground)
    and least_ticks == ground.least_ticks
  proved require every lane in 0..lane_count {
    cutoffs[lane] == pass.cutoff(segment * segment_size, lane)
  }

  claim if pass.has_extras(segment, extra) { pass.is_under_way(self) }

  prove every at in 0..segment_size {
    least_ticks[at] == if pass.terrain.burns(segment * segment_size + at) { 1 } else { sink_ticks }
  } by {
    ground_says_what_burns(pass.terrain, segment * segment_size + at)
  }

  own = @ticks[@slots[segment]]
  prove every at in 0..segment_size {
    every lane in 0..lane_count { own[at][lane] == @at(segment * segment_size + at, lane) }
  }

  (leaves, along, first) = run_along(own, spell, time, cutoffs, least_ticks, extra)
  north = fan(leaves, :north_west, :north, :north_east, extra)
  last_along = @arrive(segment, spell, time, along, is_visited: true)
  spec visit = Visit { pass, segment, along: self }
  prove visit.sets_out(leaves) and visit.may_stop(first)

  south = fan(leaves, :south_west, :south, :south_east, extra)
  last_north = @arrive(segment - @layout.row_segments, spell, time, north)
  spec with_north = self
  last_south = @arrive(segment + @layout.row_segments, spell, time, south)
  spec with_south = self
  last = later(later(last_along, last_north), last_south)

  // A segment is finished once each fire that has reached it has also reached all around it.
  @due_next[segment] = flag_if_any(k => (first[k] != unburnt) & (last[k] >= spell.end))
  proof if pass.has_extras(segment, extra) {
    fans_are_offers(visit, leaves, extra, north, along, south)
    offers_are_taken(visit, 0, old self, visit.along, along, last_along)
    offers_are_taken(visit, -1, visit.along, with_north, north, last_north)
    offers_are_taken(visit, 1, with_north, with_south, south, last_south)
    rows_make_a_visit(visit, old self, with_north, with_south, self, first, [
      last_north,
      last_along,
      last_south,
    ])
    visit_keeps_the_pass_going(visit, old self, self)
  }
}

// Ticks for a segment's cells, and one more cell at each end.
type Arrivals = [Lanes; segment_size + 2]

// Spreads fire east and west. Returns when it leaves each cell, with the cell's `least_ticks`
// added, when it arrives in the segment's own row, and the soonest that it could leave in a later
// spell.
inline fn run_along(
  ticks: Segment,
  spell: Spell,
  time: Time,
  cutoffs: Lanes,
  least_ticks: [u16; segment_size],
  extra: fn(Int, Direction) -> Lanes,
) -> (Segment, Arrivals, Lanes) {
  proved require every least in least_ticks { least >= 1 }
  proved require spell.start < spell.end and every cutoff in cutoffs { cutoff <= spell.end }
  claim is_fan(result.1, result.0, :west, :west, :east, extra)
  claim every at in 0..segment_size {
    every k in 0..lane_count {
      caught = min(ticks[at][k], spell.landing(time, result.1[at + 1][k]))
      result.0[at][k] == min(spell.leaving(time, caught, cutoffs[k]) + least_ticks[at], unburnt)
        and (result.2[k] != unburnt
          or spell.leaving_later(time, caught, cutoffs[k]) + least_ticks[at] >= unburnt)
    }
  }

  var waiting = copy blank, west = copy blank, east = copy blank
  for at in 0..segment_size {
    invariant every done in 0..at {
      every k in 0..lane_count {
        waiting[done][k]
            == (if time is :forward { max(ticks[done][k], spell.start) } else { ticks[done][k] })
          and west[done][k] == min(least_ticks[done] + extra(done, :west)[k], unburnt)
          and east[done][k] == min(least_ticks[done] + extra(done, :east)[k], unburnt)
      }
    }

    waiting[at] = if time is :forward { spell.wait(ticks[at]) } else { ticks[at] }
    west[at] = plus([least_ticks[at]; lane_count], extra(at, :west))
    east[at] = plus([least_ticks[at]; lane_count], extra(at, :east))
  }

  // Ticks after the spell are only weeded out below.
  caught = soonest_along(waiting, west, east, spell, time)
  var first = [unburnt; lane_count], leaves = copy blank, along = [first; segment_size + 2]
  for at in 0..segment_size {
    invariant every done in 0..at {
      every k in 0..lane_count {
        spreads = if caught[done][k] < cutoffs[k] { caught[done][k] } else { unburnt }
        leaves[done][k] == min(spreads + least_ticks[done], unburnt)
          and (first[k] != unburnt
            or (if time is :forward { caught[done][k] } else { spreads }) + least_ticks[done]
              >= unburnt)
      }
    }

    invariant every to in 0..segment_size + 2 {
      every k in 0..lane_count {
        along[to][k] == min(
          if to < at { fanned(leaves, extra, to, :west, k) } else { unburnt },
          if to < at + 2 { fanned(leaves, extra, to, :east, k) } else { unburnt },
        )
      }
    }

    spreads = only_before(caught[at], cutoffs)
    may_spread_later = if time is :forward { caught[at] } else { spreads }
    first = sooner(first, plus(may_spread_later, [least_ticks[at]; lane_count]))
    along[at] = sooner(along[at], plus(spreads, west[at]))
    along[at + 2] = plus(spreads, east[at])
    leaves[at] = plus(spreads, [least_ticks[at]; lane_count])
  }

  prove every at in 0..segment_size {
    every k in 0..lane_count {
      kept = min(ticks[at][k], spell.landing(time, along[at + 1][k]))
      spell.leaving(time, kept, cutoffs[k])
          == (if caught[at][k] < cutoffs[k] { caught[at][k] } else { unburnt })
        and (time is :backward or caught[at][k] <= max(kept, spell.start))
    }
  } by {
    weeding_later_changes_nothing(
      spell,
      time,
      cutoffs[k],
      ticks[at][k],
      if at > 0 { caught[at - 1][k] } else { unburnt },
      if at > 0 { east[at - 1][k] } else { 1 },
      if at < segment_size - 1 { caught[at + 1][k] } else { unburnt },
      if at < segment_size - 1 { west[at + 1][k] } else { 1 },
      caught[at][k],
      along[at + 1][k],
    )
  }

  (leaves, along, first)
}

// The soonest that fire is in each of a segment's cells, by steps east and west.
inline fn soonest_along(
  ticks: Segment,
  west: Segment,
  east: Segment,
  spell: Spell,
  time: Time,
) -> Segment {
  claim every k in 0..lane_count {
    if every at in 0..segment_size { ticks[at][k] >= spell.start } {
      every at in 0..segment_size { result[at][k] >= spell.start }
    }
  }

  claim every at in 0..segment_size {
    every k in 0..lane_count {
      result[at][k] == min(
        ticks[at][k],
        min(
          spell.passed(time, result, east, at - 1, k),
          spell.passed(time, result, west, at + 1, k),
        ),
      )
    }
  }

  // Each step along the segment waits for the last, so the two ways run side by side.
  var from_west = copy ticks, from_east = copy ticks
  for at in 1..segment_size {
    invariant every to in 0..segment_size {
      every k in 0..lane_count {
        from_west[to][k] == min(
          ticks[to][k],
          if to < at { spell.passed(time, from_west, east, to - 1, k) } else { unburnt },
        )
          and from_east[to][k] == min(
            ticks[to][k],
            if to >= segment_size - at {
              spell.passed(time, from_east, west, to + 1, k)
            } else {
              unburnt
            },
          )
      }
    }

    back = segment_size - at
    var eastward = plus(from_west[at - 1], east[at - 1])
    var westward = plus(from_east[back], west[back])
    if time is :backward {
      (eastward, westward) = (spell.wait(eastward), spell.wait(westward))
    }

    from_west[at] = sooner(from_west[at], eastward)
    from_east[back - 1] = sooner(from_east[back - 1], westward)
  }

  var soonest = copy blank
  for at in 0..segment_size {
    invariant every done in 0..at {
      every k in 0..lane_count {
        soonest[done][k] == min(from_west[done][k], from_east[done][k])
      }
    }

    soonest[at] = sooner(from_west[at], from_east[at])
  }

  soonest
}

// When fire that leaves a segment gets to the row above it, or the row below.
inline fn fan(
  leaves: Segment,
  left: Direction,
  straight: Direction,
  right: Direction,
  extra: fn(Int, Direction) -> Lanes,
) -> Arrivals {
  proved require left.columns == -1 and straight.columns == 0 and right.columns == 1
  claim is_fan(result, leaves, left, straight, right, extra)

  var arrivals = [[unburnt; lane_count]; segment_size + 2]
  arrivals[0] = plus(leaves[0], extra(0, left))
  arrivals[1] = plus(leaves[0], extra(0, straight))
  arrivals[2] = plus(leaves[0], extra(0, right))
  for at in 1..segment_size {
    arrivals[at] = sooner(arrivals[at], plus(leaves[at], extra(at, left)))
    arrivals[at + 1] = sooner(arrivals[at + 1], plus(leaves[at], extra(at, straight)))
    arrivals[at + 2] = plus(leaves[at], extra(at, right))
  }

  arrivals
}

// Keeps the arrivals that are the soonest yet. Returns each lane's latest tick in those cells.
inline fn Field.arrive(
  edit self,
  segment: Size,
  spell: Spell,
  time: Time,
  arrivals: Arrivals,
  is_visited: Bool = false,  // If so, its own new ticks have already been passed on.
) -> Lanes {
  proved require has_slots(@slots, segment)
  claim @has_taken(old self, segment, spell, time, arrivals, is_visited, result)
  claim @slots == old @slots and @layout == old @layout and @due_next == old @due_next

  (slots, west, east) = (@slots[segment - 1..segment + 2], 0, segment_size + 1)
  var before = copy arrivals, after = copy arrivals
  for at in west..east + 1 {
    invariant every done in 0..segment_size + 2 {
      every k in 0..lane_count {
        if done < at {
          was = (old self).at(segment * segment_size + done - 1, k)
          before[done][k] == was
            and after[done][k] == min(was, spell.landing(time, arrivals[done][k]))
        } else {
          after[done][k] == arrivals[done][k]
        }
      }
    }

    invariant every place: Place {
      every k in 0..lane_count {
        done = place + 1 - segment * segment_size
        tick_in(@slots, @ticks, place, k)
          == if 0 <= done < at { after[done][k] } else { (old self).at(place, k) }
      }
    }

    (side, cell) = ((at + segment_size - 1) / segment_size, (at + segment_size - 1) % segment_size)
    if time is :backward {
      after[at] = only_before(spell.wait(after[at]), [spell.end; lane_count])
    }

    before[at] = @ticks[slots[side]][cell]
    after[at] = sooner(before[at], after[at])
    @ticks[slots[side]][cell] = after[at]
  }

  var last = later(after[west], after[east]), changes = [u16(0); lane_count]
  for at in 1..east {
    invariant every k in 0..lane_count {
      last[k] >= after[west][k] and last[k] >= after[east][k] and every done in 1..at {
        last[k] >= after[done][k] and (changes[k] != 0 or before[done][k] == after[done][k])
      }
    }

    changes = with_differences(changes, before[at], after[at])
    last = later(last, after[at])
  }

  edit due = @due[segment - 1..segment + 2]
  due[0] |= flag_if_any(k => before[west][k] != after[west][k])
  due[1] = if is_visited { 0 } else { due[1] | flag_if_any(k => changes[k] != 0) }
  due[2] |= flag_if_any(k => before[east][k] != after[east][k])
  last
}

inline fn with_differences(changes: Lanes, a: Lanes, b: Lanes) -> Lanes {
  claim every k in 0..lane_count { (result[k] == 0) == (changes[k] == 0 and a[k] == b[k]) }

  each_lane(k => changes[k] | (a[k] ^ b[k]))
}

inline fn flag_if_any(holds: fn(masks.Lane32) -> Bool) -> u8 {
  claim if result == 0 {
    every k in 0..lane_count { not holds(k) }
  }

  u8(Int(masks.bitmask_x32(holds) != 0))
}
