// Terms for the claims on a field and its helpers.
part of field

spec fn has_slots(slots: [u32], middle: Int) -> Bool {
  1 <= middle < slots.size - 1
    and slots[middle - 1] != 0
    and slots[middle] != 0
    and slots[middle + 1] != 0
}

spec fn has_slots_around(slots: [u32], segment: Int, row_segments: Int) -> Bool {
  has_slots(slots, segment - row_segments)
    and has_slots(slots, segment)
    and has_slots(slots, segment + row_segments)
}

spec fn tick_in(slots: [u32], ticks: [Segment], place: Int, lane: Int) -> Int {
  if 0 <= place < slots.size * segment_size
      and 0 <= lane < lane_count
      and slots[place / segment_size] < ticks.size {
    ticks[slots[place / segment_size]][place % segment_size][lane]
  } else {
    unburnt
  }
}

// A sink's ticks mean nothing, so they may differ.
pub spec fn Field.has_ticks_of(self, other: Field, terrain: Terrain) -> Bool {
  every place: Place {
    every lane in 0..lane_count {
      if terrain.burns(place) { @at(place, lane) == other.at(place, lane) }
    }
  }
}

spec fn Field.has_only_new_slots(self, before: Field, terrain: Terrain) -> Bool {
  @layout == before.layout
    and @due == before.due
    and @due_next == before.due_next
    and @first_run == before.first_run
    and @last_run == before.last_run
    and @has_ticks_of(before, terrain)
    and every segment in 0..@slots.size { before.slots[segment] == 0 or @slots[segment] != 0 }
}

// Until a sweep finds something, no segment that it has passed is due.
pub spec fn Field.is_swept(self, sweep: Sweep) -> Bool {
  sweep.has_found()
    or sweep.waiting != 0
    or ((if sweep.southward { sweep.run >= @first_run } else { sweep.run <= @last_run })
      and every segment in 0..@due.size {
        run = segment / run_size
        if @first_run <= run <= @last_run
            and (if sweep.southward { run < sweep.run } else { run > sweep.run }) {
          @due[segment] == 0
        }
      })
}

pub spec fn Sweep.has_found(self) -> Bool { not @is_settled }

pub spec fn Field.can_cross(self, segment: Int) -> Bool {
  0 <= segment < @has_room.size and @has_room[segment]
}

pub spec fn Field.is_due_next(self, segment: Int) -> Bool {
  0 <= segment < @due_next.size and @due_next[segment] != 0
}

spec fn Field.has_flags_of(self, other: Field) -> Bool {
  @due == other.due and @due_next == other.due_next
}

spec fn Field.has_no_fire_due(self) -> Bool {
  every place: Place {
    every lane in 0..lane_count {
      if @is_due(place / segment_size) { @at(place, lane) == unburnt }
    }
  }
}

// When fire gets from one of a segment's cells to the next.
spec fn Spell.passed(
  self,
  time: Time,
  ticks: Segment,
  steps: Segment,
  from: Int,
  lane: Int,
) -> Int {
  require 0 <= lane < lane_count

  if not (0 <= from < segment_size) { return unburnt }
  tick = min(ticks[from][lane] + steps[from][lane], unburnt)
  if time is :backward { max(tick, @start) } else { tick }
}

// When fire that leaves a segment by one way gets to one of the Arrivals' cells.
spec fn fanned(
  leaves: Segment,
  extra: fn(Int, Direction) -> Lanes,
  at: Int,
  way: Direction,
  lane: Int,
) -> Int {
  require 0 <= lane < lane_count

  from = at - 1 - way.columns
  if 0 <= from < segment_size {
    min(leaves[from][lane] + extra(from, way)[lane], unburnt)
  } else {
    unburnt
  }
}

spec fn is_fan(
  arrivals: Arrivals,
  leaves: Segment,
  left: Direction,
  straight: Direction,
  right: Direction,
  extra: fn(Int, Direction) -> Lanes,
) -> Bool {
  every at in 0..segment_size + 2 {
    every k in 0..lane_count {
      arrivals[at][k] == min(
        fanned(leaves, extra, at, left, k),
        min(fanned(leaves, extra, at, straight, k), fanned(leaves, extra, at, right, k)),
      )
    }
  }
}

// When a fire that's in a cell at this tick sets out from it.
pub spec fn Spell.leaving(self, time: Time, tick: Int, cutoff: Int) -> Int {
  leaves = if time is :forward { max(tick, @start) } else { tick }
  if leaves < cutoff { leaves } else { unburnt }
}

// The same, in this spell or any after it.
spec fn Spell.leaving_later(self, time: Time, tick: Int, cutoff: Int) -> Int {
  if time is :forward { max(tick, @start) } else { @leaving(time, tick, cutoff) }
}

// The tick that's kept for a crossing that would end at this one.
pub spec fn Spell.landing(self, time: Time, tick: Int) -> Int {
  if time is :forward {
    tick
  } else if max(tick, @start) < @end {
    max(tick, @start)
  } else {
    unburnt
  }
}

// What `arrive` does to the ticks, and which segments it makes due.
spec fn Field.has_taken(
  self,
  before: Field,
  segment: Int,
  spell: Spell,
  time: Time,
  arrivals: Arrivals,
  is_visited: Bool,
  last: Lanes,
) -> Bool {
  (every other: Size {
    if before.is_due(other) { @is_due(other) or (is_visited and other == segment) }
  })
    and every place: Place {
      every k in 0..lane_count {
        (at, tick, was) = (place + 1 - segment * segment_size, @at(place, k), before.at(place, k))
        if 0 <= at < segment_size + 2 {
          tick == min(was, spell.landing(time, arrivals[at][k]))
            and tick <= last[k]
            and (tick == was
              or @is_due(place / segment_size)
              or (is_visited and place / segment_size == segment))
        } else {
          tick == was
        }
      }
    }
}
