// Why a spell's sweeps end with every crossing tried, and with no tick that a crossing didn't give.
// It's the same argument going forward and backward.
part of field

// One spell's work on a field. A lane with no scene has the terrain's, and a block with no caps has
// only the cutoffs.
pub spec data Pass {
  before: Field,
  terrain: Terrain,
  spell: Spell,
  time: Time,
  cutoffs: Lanes,
  caps: List<Lanes> = [],
  scenes: List<Scene> = [],
}

pub spec fn Pass.is_valid(self) -> Bool {
  @before.layout == @terrain.layout
    and @spell.start < @spell.end
    and every cutoff in @cutoffs { cutoff <= @spell.end }
}

// Only ticks that are under this spread from a place.
pub spec fn Pass.cutoff(self, place: Int, lane: Int) -> Int {
  require 0 <= lane < lane_count

  min(@cutoffs[lane], in_block(@caps, @terrain, place, lane))
}

// Going backward, a step is the fire's crossing the other way.
pub spec fn Pass.extra(self, from: Int, way: Direction, lane: Int) -> Int {
  opaque

  require 0 <= lane < lane_count
  claim 0 <= result <= unburnt

  (layout, scene) = (@terrain.layout, @scenes.get(lane) else @terrain.source.scene)
  still_ticks = match @time {
    :forward => layout.still_ticks(scene, from, way)
    :backward => layout.still_ticks(scene, from + layout.offset(way), way.opposite())
  }

  extra_for(still_ticks, @spell.paces[Int(way)][lane])
}

// The tick that a place's tick gives its neighbour.
pub spec fn Pass.offer(self, field: Field, from: Int, way: Direction, lane: Int) -> Int {
  require 0 <= lane < lane_count

  leaves = @spell.leaving(@time, field.at(from, lane), @cutoff(from, lane))
  @spell.landing(@time, min(leaves + 1 + @extra(from, way, lane), unburnt))
}

// A tick is the one that the spell began with, or else a neighbour gave it.
pub spec fn Pass.is_explained(self, field: Field, place: Int, lane: Int) -> Bool {
  require 0 <= lane < lane_count

  (tick, was) = (field.at(place, lane), @before.at(place, lane))
  tick == was
    or (max(@spell.start, 1) <= tick < was
      and (@time is :forward or tick < @spell.end)
      and any way: Direction {
        from = place - @terrain.layout.offset(way)
        @terrain.burns(from) and @offer(field, from, way, lane) <= tick
      })
}

pub spec fn Pass.is_passed_on(self, field: Field, place: Int, lane: Int) -> Bool {
  require 0 <= lane < lane_count

  every way: Direction {
    to = place + @terrain.layout.offset(way)
    if @terrain.burns(to) { field.at(to, lane) <= @offer(field, place, way, lane) }
  }
}

// From tick `now` on, a place has nothing to give its neighbours.
pub spec fn Pass.is_spent(self, field: Field, place: Int, lane: Int, now: Int) -> Bool {
  require 0 <= lane < lane_count

  tick = field.at(place, lane)
  tick >= unburnt - 1
    or (if @time is :forward { now >= unburnt - 1 } else { tick >= @cutoff(place, lane) })
    or every way: Direction {
      to = place + @terrain.layout.offset(way)
      if @terrain.burns(to) { field.at(to, lane) <= now }
    }
}

pub spec fn Pass.can_begin(self) -> Bool {
  @is_valid() and every place: Place {
    every lane in 0..lane_count {
      if @terrain.burns(place) {
        @before.is_due(place / segment_size) or @is_spent(@before, place, lane, @spell.start)
      }
    }
  }
}

spec fn Pass.is_in_hand(self, field: Field, place: Int, lane: Int) -> Bool {
  opaque

  require 0 <= lane < lane_count

  @is_explained(field, place, lane)
    and (field.is_due(place / segment_size)
      or (@is_passed_on(field, place, lane)
        and (field.is_due_next(place / segment_size) or @is_spent(field, place, lane, @spell.end))))
}

pub spec fn Pass.is_under_way(self, field: Field) -> Bool {
  @is_valid() and field.layout == @terrain.layout and every place: Place {
    every lane in 0..lane_count {
      if @terrain.burns(place) { @is_in_hand(field, place, lane) }
    }
  }
}

pub spec fn Pass.is_done_at(self, field: Field, place: Int, lane: Int) -> Bool {
  opaque

  require 0 <= lane < lane_count

  @is_explained(field, place, lane)
    and @is_passed_on(field, place, lane)
    and (field.is_due(place / segment_size) or @is_spent(field, place, lane, @spell.end))
}

pub spec fn Pass.is_over(self, field: Field) -> Bool {
  field.layout == @terrain.layout and every place: Place {
    every lane in 0..lane_count {
      if @terrain.burns(place) { @is_done_at(field, place, lane) }
    }
  }
}

// What's true of a place's ticks stays true if no tick changes.
proof fn same_ticks_agree(pass: Pass, a: Field, b: Field, place: Int, lane: Int) {
  require b.has_ticks_of(a, pass.terrain), pass.terrain.burns(place), 0 <= lane < lane_count
  claim if pass.is_explained(a, place, lane) { pass.is_explained(b, place, lane) }
  claim if pass.is_passed_on(a, place, lane) { pass.is_passed_on(b, place, lane) }
  claim if pass.is_spent(a, place, lane, pass.spell.end) {
    pass.is_spent(b, place, lane, pass.spell.end)
  }
}

proof fn room_changes_nothing(pass: Pass, a: Field, b: Field) {
  require pass.is_under_way(a),
    b.has_ticks_of(a, pass.terrain),
    b.has_flags_of(a),
    b.layout == a.layout
  claim pass.is_under_way(b)

  prove every place: Place {
    every lane in 0..lane_count {
      if pass.terrain.burns(place) { pass.is_in_hand(b, place, lane) }
    }
  } by {
    same_ticks_agree(pass, a, b, place, lane)
  }
}

proof fn pass_ends(pass: Pass, a: Field, b: Field) {
  require pass.is_under_way(a), a.has_no_fire_due(), b.has_ticks_of(a, pass.terrain)
  require b.due == a.due_next, b.layout == a.layout
  claim pass.is_over(b)

  prove every place: Place {
    every lane in 0..lane_count {
      if pass.terrain.burns(place) { pass.is_done_at(b, place, lane) }
    }
  } by {
    same_ticks_agree(pass, a, b, place, lane)
  }
}

// For one cell and lane, with the ticks of its two neighbours and the times of the steps from them.
proof fn weeding_later_changes_nothing(
  spell: Spell,
  time: Time,
  cutoff: Int,
  tick: Int,
  left: Int,
  east: Int,
  right: Int,
  west: Int,
  caught: Int,
  arrival: Int,
) {
  spec nearest = min(min(left + east, right + west), unburnt)
  spec kept = min(tick, spell.landing(time, arrival))

  require spell.start < spell.end,
    cutoff <= spell.end,
    0 <= tick <= unburnt,
    east >= 1,
    west >= 1,
    left >= 0,
    right >= 0
  require caught
    == if time is :forward {
      min(max(tick, spell.start), nearest)
    } else {
      min(tick, max(nearest, spell.start))
    }

  require time is :backward or (left >= spell.start and right >= spell.start)
  require arrival == min(
    min(
      if left < cutoff { left + east } else { unburnt },
      if right < cutoff { right + west } else { unburnt },
    ),
    unburnt,
  )

  claim spell.leaving(time, kept, cutoff) == if caught < cutoff { caught } else { unburnt }
  claim time is :backward or caught <= max(kept, spell.start)
}

// A visit to a segment. `along` is the field once the fire has spread east and west.
spec data Visit { pass: Pass, segment: Int, along: Field }

spec fn Visit.offer(self, to: Int, way: Direction, lane: Int) -> Int {
  opaque

  require 0 <= lane < lane_count
  claim result <= unburnt

  from = to - @pass.terrain.layout.offset(way)
  if 0 <= from - @segment * segment_size < segment_size and @pass.terrain.burns(from) {
    @pass.offer(@along, from, way, lane)
  } else {
    unburnt
  }
}

// The best offer from a step that goes this many rows south.
spec fn Visit.best_offer(self, to: Int, rows: Int, lane: Int) -> Int {
  require 0 <= lane < lane_count

  match rows {
    0 => min(@offer(to, :west, lane), @offer(to, :east, lane))
    1 => min(
      @offer(to, :south_west, lane),
      min(@offer(to, :south, lane), @offer(to, :south_east, lane)),
    )
    else => min(
      @offer(to, :north_west, lane),
      min(@offer(to, :north, lane), @offer(to, :north_east, lane)),
    )
  }
}

spec fn Visit.row(self, rows: Int) -> Int {
  @segment + match rows {
    0 => 0
    1 => @pass.terrain.layout.row_segments
    else => -@pass.terrain.layout.row_segments
  }
}

spec fn Visit.gives(self, rows: Int, arrivals: Arrivals) -> Bool {
  every at in 0..segment_size + 2 {
    every lane in 0..lane_count {
      to = @row(rows) * segment_size + at - 1
      if @pass.terrain.burns(to) {
        @pass.spell.landing(@pass.time, arrivals[at][lane]) == @best_offer(to, rows, lane)
      }
    }
  }
}

// `leaves` has when the fire leaves each of the segment's cells, with its `least_ticks`.
spec fn Visit.sets_out(self, leaves: Segment) -> Bool {
  every at in 0..segment_size {
    every lane in 0..lane_count {
      from = @segment * segment_size + at
      leaves[at][lane]
        == if @pass.terrain.burns(from) {
          min(
            @pass.spell.leaving(@pass.time, @along.at(from, lane), @pass.cutoff(from, lane)) + 1,
            unburnt,
          )
        } else {
          unburnt
        }
    }
  }
}

// In a lane where `first` is unburnt, none of the segment's cells can spread later.
spec fn Visit.may_stop(self, first: Lanes) -> Bool {
  every at in 0..segment_size {
    every lane in 0..lane_count {
      from = @segment * segment_size + at
      if @pass.terrain.burns(from) and first[lane] == unburnt {
        @pass.spell.leaving_later(@pass.time, @along.at(from, lane), @pass.cutoff(from, lane))
          >= unburnt - 1
      }
    }
  }
}

// Whether `extra` has the times of the segment's crossings.
pub spec fn Pass.has_extras(self, segment: Int, extra: fn(Int, Direction) -> Lanes) -> Bool {
  every at in 0..segment_size {
    every way: Direction {
      every lane in 0..lane_count {
        from = segment * segment_size + at
        if @terrain.is_crossing(from, way) { extra(at, way)[lane] == @extra(from, way, lane) }
      }
    }
  }
}

// The same for the first few ways out of one place.
pub spec fn Pass.has_extras_from(self, from: Int, extras: [Lanes; 8], ways: Int) -> Bool {
  every way: Direction {
    every lane in 0..lane_count {
      if Int(way) < ways and @terrain.is_crossing(from, way) {
        extras[Int(way)][lane] == @extra(from, way, lane)
      }
    }
  }
}

proof fn fan_is_an_offer(
  visit: Visit,
  leaves: Segment,
  extra: fn(Int, Direction) -> Lanes,
  at: Int,
  way: Direction,
  lane: Int,
) {
  spec pass = visit.pass
  spec to = visit.row(way.rows) * segment_size + at - 1

  require visit.sets_out(leaves), pass.has_extras(visit.segment, extra), 0 <= lane < lane_count
  require pass.terrain.burns(to)

  claim pass.spell.landing(pass.time, fanned(leaves, extra, at, way, lane))
    == visit.offer(to, way, lane)
}

proof fn fans_are_offers(
  visit: Visit,
  leaves: Segment,
  extra: fn(Int, Direction) -> Lanes,
  north: Arrivals,
  along: Arrivals,
  south: Arrivals,
) {
  require visit.sets_out(leaves), visit.pass.has_extras(visit.segment, extra)
  require is_fan(north, leaves, :north_west, :north, :north_east, extra)
  require is_fan(along, leaves, :west, :west, :east, extra)
  require is_fan(south, leaves, :south_west, :south, :south_east, extra)
  claim visit.gives(-1, north) and visit.gives(0, along) and visit.gives(1, south)

  prove every at in 0..segment_size + 2 {
    every lane in 0..lane_count {
      every way: Direction {
        to = visit.row(way.rows) * segment_size + at - 1
        if visit.pass.terrain.burns(to) {
          visit.pass.spell.landing(visit.pass.time, fanned(leaves, extra, at, way, lane))
            == visit.offer(to, way, lane)
        }
      }
    }
  } by {
    fan_is_an_offer(visit, leaves, extra, at, way, lane)
  }
}

// Each tick is now the better of its old one and a row's offers.
spec fn Visit.has_offered(self, rows: Int, before: Field, after: Field, last: Lanes) -> Bool {
  every to: Place {
    every lane in 0..lane_count {
      (tick, was, segment) = (after.at(to, lane), before.at(to, lane), to / segment_size)
      if @pass.terrain.burns(to) {
        tick == min(was, @best_offer(to, rows, lane))
          and (tick <= last[lane]
            or not (0 <= to + 1 - @row(rows) * segment_size < segment_size + 2))
          and (after.is_due(segment)
            or (rows == 0 and segment == @segment)
            or (tick == was and not before.is_due(segment)))
      }
    }
  }
}

proof fn offers_are_taken(
  visit: Visit,
  rows: Int,
  before: Field,
  after: Field,
  arrivals: Arrivals,
  last: Lanes,
) {
  spec pass = visit.pass

  require -1 <= rows <= 1, visit.gives(rows, arrivals)
  require after.has_taken(before, visit.row(rows), pass.spell, pass.time, arrivals, rows == 0, last)

  claim visit.has_offered(rows, before, after, last)
}

// All that a visit does to one place.
spec fn Visit.is_made_at(self, before: Field, after: Field, place: Int, lane: Int) -> Bool {
  require 0 <= lane < lane_count

  (tick, segment) = (after.at(place, lane), place / segment_size)
  best =
    min(@best_offer(place, -1, lane), min(@best_offer(place, 0, lane), @best_offer(place, 1, lane)))
  tick == min(before.at(place, lane), best)
    and tick <= @along.at(place, lane)
    and (after.is_due(segment)
      or if segment == @segment {
        tick == @along.at(place, lane)
          and (after.is_due_next(segment) or @pass.is_spent(after, place, lane, @pass.spell.end))
      } else {
        tick == before.at(place, lane)
          and not before.is_due(segment)
          and after.is_due_next(segment) == before.is_due_next(segment)
      })
}

spec fn Visit.is_made(self, before: Field, after: Field) -> Bool {
  every place: Place {
    every lane in 0..lane_count {
      if @pass.terrain.burns(place) { @is_made_at(before, after, place, lane) }
    }
  }
}

proof fn rows_make_a_visit(
  visit: Visit,
  before: Field,
  with_north: Field,
  with_south: Field,
  after: Field,
  first: Lanes,
  last: [Lanes; 3],
) {
  spec pass = visit.pass

  require pass.is_valid(), visit.may_stop(first)
  require visit.has_offered(0, before, visit.along, last[1])
  require visit.has_offered(-1, visit.along, with_north, last[0])
  require visit.has_offered(1, with_north, with_south, last[2])
  require after.has_ticks_of(with_south, pass.terrain), after.due == with_south.due
  require every other: Size {
    other == visit.segment or after.is_due_next(other) == before.is_due_next(other)
  }

  require after.is_due_next(visit.segment) or every lane in 0..lane_count {
    first[lane] == unburnt or every row in 0..3 { last[row][lane] < pass.spell.end }
  }

  claim visit.is_made(before, after)

  prove every place: Place {
    every lane in 0..lane_count {
      if pass.terrain.burns(place) { visit.is_made_at(before, after, place, lane) }
    }
  } by {
    if place / segment_size == visit.segment {
      prove every way: Direction {
        to = place + pass.terrain.layout.offset(way)
        if pass.terrain.burns(to) { after.at(to, lane) <= last[way.rows + 1][lane] }
      }
    }
  }
}

proof fn visit_explains_its_ticks(
  visit: Visit,
  before: Field,
  after: Field,
  place: Place,
  lane: Int,
) {
  spec pass = visit.pass

  require visit.is_made(before, after), pass.terrain.burns(place), 0 <= lane < lane_count
  require pass.is_explained(before, place, lane)

  claim pass.is_explained(after, place, lane)

  prove visit.is_made_at(before, after, place, lane)
  prove every way: Direction {
    from = place - pass.terrain.layout.offset(way)
    if pass.terrain.burns(from) {
      pass.offer(after, from, way, lane) <= pass.offer(before, from, way, lane)
        and pass.offer(after, from, way, lane) <= pass.offer(visit.along, from, way, lane)
    }
  }

  if after.at(place, lane) < before.at(place, lane) {
    prove any way: Direction { visit.offer(place, way, lane) == after.at(place, lane) }
  }
}

proof fn visit_keeps_a_place_in_hand(
  visit: Visit,
  before: Field,
  after: Field,
  place: Place,
  lane: Int,
) {
  spec pass = visit.pass

  require visit.is_made(before, after), pass.terrain.burns(place), 0 <= lane < lane_count
  require pass.is_in_hand(before, place, lane)

  claim pass.is_in_hand(after, place, lane)

  visit_explains_its_ticks(visit, before, after, place, lane)
  prove every way: Direction {
    to = place + pass.terrain.layout.offset(way)
    if pass.terrain.burns(to) {
      after.at(to, lane) <= before.at(to, lane)
        and (place / segment_size != visit.segment
          or after.at(to, lane) <= pass.offer(visit.along, place, way, lane))
    }
  } by {
    to = place + pass.terrain.layout.offset(way)
    prove visit.is_made_at(before, after, to, lane)
  }
}

proof fn visit_keeps_the_pass_going(visit: Visit, before: Field, after: Field) {
  require visit.is_made(before, after),
    visit.pass.is_under_way(before),
    after.layout == before.layout
  claim visit.pass.is_under_way(after)

  prove every place: Place {
    every lane in 0..lane_count {
      if visit.pass.terrain.burns(place) { visit.pass.is_in_hand(after, place, lane) }
    }
  } by {
    visit_keeps_a_place_in_hand(visit, before, after, place, lane)
  }
}
