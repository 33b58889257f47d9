// Runs 32 fires backward from a shelter, each lane with its own winds and its own clearing.
//
// A cell's *lead* is how long before the last tick a fire has to be there, to reach the shelter.
// Leads spread just as ticks do, with the spells in reverse. They only spread through cells that
// the fire could get to in time with no clearing, so they stay close to a shelter that's well
// protected.
part proofs/leads

import ./breaks {
  Breaks, Entry, Via, entry_has_the_time, only_some_patches_count, terrain_has_no_clearing,
}
import ./field { Extras, Field, Pass, Spell }
import ./grid { Direction }
import ./plans { PatchId }
import ./terrain { Place, Terrain, low_halves_are_enough, segment_size }
import ./vectors {
  Lanes, any_extra_ticks, extra_for, extra_ticks, lane_count, long_extra_ticks, sooner,
}

type WideLanes = [u32; lane_count]

pub type Clearing {
  pub readonly breaks: read Breaks,
  masks: List<WideLanes>,  // For each cover, all ones in the lanes that clear it.
  is_changed: List<Bool>,  // Whether each segment is in the zone of a patch that a lane clears.
  pub readonly cleared: ProofOnly<List<List<PatchId>>>,
}
  claim every cover, mask in @masks { is_mask(mask, @breaks, @cleared, cover) }
  claim marks_zones(@is_changed, @breaks, @cleared, @breaks.zones.size)

// `cleared` has each lane's patches.
pub fn Clearing.new(breaks: Breaks, cleared: [[PatchId]]) -> Clearing {
  claim identical(result.breaks, breaks) and result.cleared == cleared

  lanes_by_patch = lanes_clearing(cleared, breaks.zones.size)
  var is_changed = List.filled(breaks.terrain.layout.segments(), false)
  for id, zone in breaks.zones {
    if lanes_by_patch[id] == 0 { continue }
    for done, place in zone {
      invariant marks_zones(is_changed, breaks, cleared, id)
        and marks_zone(is_changed, zone[..done])

      is_changed[place / segment_size] = true
    }
  }

  var masks = List.filled(breaks.covers.size, [u32(0); lane_count])
  for cover, patches in breaks.covers {
    invariant every done in 0..cover { is_mask(masks[done], breaks, cleared, done) }

    var lanes = u32(0)
    for done, id in patches {
      invariant every k in 0..lane_count {
        has_bit(lanes, k) == any earlier in patches[..done] { patches_in(cleared, k).has(earlier) }
      }

      lanes |= lanes_by_patch[id]
    }

    if lanes != 0 { masks[cover] = mask_of(lanes) }
  }

  Clearing { breaks, masks, is_changed, cleared: proof_only(cleared) }
}

// For each patch, a bit for each lane that clears it.
fn lanes_clearing(cleared: [[PatchId]], patch_count: Size) -> List<u32> {
  claim result.size == patch_count
  claim every id, lanes in result {
    every k in 0..lane_count { has_bit(lanes, k) == patches_in(cleared, k).has(id) }
  }

  var by_patch = List.filled(patch_count, u32(0))
  for lane, patches in cleared {
    invariant every id, lanes in by_patch {
      every k in 0..lane_count {
        has_bit(lanes, k) == (k < lane and patches_in(cleared, k).has(id))
      }
    }

    spec before = by_patch
    for done, own in patches {
      invariant every id, lanes in by_patch {
        every k in 0..lane_count {
          has_bit(lanes, k) == (has_bit(before[id], k) or (k == lane and patches[..done].has(id)))
        }
      }

      by_patch[own] |= u32(1) << lane
    }
  }

  by_patch
}

inline fn mask_of(lanes: u32) -> WideLanes {
  claim every k in 0..lane_count {
    result[k] == if has_bit(lanes, k) { u32.max_value() } else { 0 }
  }

  var mask = [u32(0); lane_count]
  for k in 0..lane_count { mask[k] = ((lanes >> k) & 1) * u32.max_value() }
  mask
}

// `spell` is a reversed one. A lane's leads only spread if they're under its `cutoffs`, and under
// its `ticks_left` for the block that they're in.
pub simd fn spread_back(
  edit leads: Field,
  clearing: Clearing,
  spell: Spell,
  cutoffs: Lanes,
  ticks_left: [Lanes],
) {
  spec pass = clearing.pass(old leads, spell, cutoffs, ticks_left)
  proved require pass.can_begin()
  claim pass.is_over(leads)

  terrain = clearing.breaks.terrain
  var extras: Extras = [[[0; lane_count]; 8]; segment_size]
  var sweep = leads.first_sweep(spell, proof_only(pass))
  while leads.next_due(terrain, edit sweep, proof_only(pass)) is some(segment) {
    ground = terrain.ground[segment]
    (local_cutoffs, least_ticks) = (sooner(cutoffs, ticks_left[ground.block]), ground.least_ticks)
    if ground.is_slow_to_enter | clearing.is_changed[segment] {
      clearing.fill_extras(segment, spell, edit extras, proof_only(pass))
      leads.cross(
        segment,
        spell,
        :backward,
        local_cutoffs,
        least_ticks,
        proof_only(pass),
        (at, way) => { extras[at][Int(way)] },
      )
    } else {
      prove every at in 0..segment_size {
        every way: Direction {
          every lane in 0..lane_count {
            if terrain.is_crossing(segment * segment_size + at, way) {
              pass.extra(segment * segment_size + at, way, lane)
                == extra_for(low_half_in(terrain, segment, at, way), spell.paces[Int(way)][lane])
            }
          }
        }
      } by {
        quick_extra_is_right(clearing, pass, segment * segment_size + at, way, lane)
      }

      leads.cross(
        segment,
        spell,
        :backward,
        local_cutoffs,
        least_ticks,
        proof_only(pass),
        (at, way) => {
          extra_ticks(low_half_in(terrain, segment, at, way), spell.paces[Int(way)])
        },
      )
    }
  }
}

// The low half of the still time into one of a segment's cells, from its neighbour this way.
inline fn low_half_in(terrain: Terrain, segment: Size, at: Int, way: Direction) -> u16 {
  spec place = segment * segment_size + at + terrain.layout.offset(way)
  claim 0 <= place < terrain.low.size * segment_size
    and result == terrain.low[place / segment_size][place % segment_size][Int(way.opposite())]

  column = at + way.columns
  from = segment + way.rows * terrain.layout.row_segments + column.floor_div(segment_size)
  terrain.low[from][column.floor_mod(segment_size)][Int(way.reversed())]
}

// A lead goes out of a cell by the way that fire would come in.
simd fn Clearing.fill_extras(
  self,
  segment: Size,
  spell: Spell,
  edit extras: Extras,
  pass: ProofOnly<Pass>,
) {
  proved require @is_used_in(pass) and pass.spell == spell
  claim every at in 0..segment_size {
    pass.has_extras_from(segment * segment_size + at, extras[at], 8)
  }

  terrain = @breaks.terrain
  for at in 0..segment_size {
    place = segment * segment_size + at
    edit ways = extras[at]
    if @breaks.entry(place) is some(entry) {
      for way, direction in Direction.all {
        invariant pass.has_extras_from(place, ways, way)

        proof entry_gives_the_extra(self, pass, place, direction)
        ways[way] = long_extra_ticks(@entry_ticks(entry, direction.reversed()), spell.paces[way])
      }
    } else {
      for way, direction in Direction.all {
        invariant pass.has_extras_from(place, ways, way)

        proof entry_gives_the_extra(self, pass, place, direction)
        from = place + terrain.layout.step(direction)
        still_ticks = terrain.still_ticks(from, direction.reversed())
        ways[way] = any_extra_ticks(still_ticks, spell.paces[way])
      }
    }
  }
}

inline fn Clearing.entry_ticks(self, entry: Entry, direction: Direction) -> WideLanes {
  claim every k in 0..lane_count {
    result[k] == @breaks.entry_ticks(patches_in(@cleared, k), entry, direction)
  }

  way = Int(direction)
  var ticks = @via_ticks(entry.own[way])
  if direction.is_diagonal() {
    (one, other) = (@via_ticks(entry.sides[way / 2][0]), @via_ticks(entry.sides[way / 2][1]))
    for k in 0..lane_count { ticks[k] = max(ticks[k], min(one[k], other[k])) }
  }

  ticks
}

inline fn Clearing.via_ticks(self, via: Via) -> WideLanes {
  claim every k in 0..lane_count { result[k] == @breaks.via_ticks(patches_in(@cleared, k), via) }

  var ticks = copy @masks[via.cover]
  for k in 0..lane_count { ticks[k] = (via.cleared & ticks[k]) | (via.kept & ~ticks[k]) }
  ticks
}
