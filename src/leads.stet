// Runs 32 fires backward from a shelter, each lane with its own winds and its own clearing.
//
// A cell's *lead* is how long before the last tick a fire has to be there, to reach the shelter.
// Leads spread just as ticks do, with the spells in reverse. They only spread through cells that
// the fire could get to in time with no clearing, so they stay close to a shelter that's well
// protected.
import ./breaks { Breaks, Via }
import ./field { Extras, Field, Pass, Spell }
import ./grid { Direction }
import ./plans { PatchId }
import ./terrain { segment_size }
import ./vectors { Lanes, any_extra_ticks, extra_ticks, lane_count, long_extra_ticks, sooner }

type WideLanes = [u32; lane_count]

pub type Clearing {
  breaks: read Breaks,
  masks: List<WideLanes>,  // For each cover, all ones in the lanes that clear it.
  is_changed: List<Bool>,  // Whether each segment is in the zone of a patch that a lane clears.
}

// `cleared` has each lane's patches.
pub fn Clearing.new(breaks: Breaks, cleared: [[PatchId]]) -> Clearing {
  var masks = List.filled(breaks.covers.size, [u32(0); lane_count])
  var is_changed = List.filled(breaks.terrain.layout.segments(), false)
  var lanes_by_patch = List.filled(breaks.zones.size, u32(0))
  for lane, patches in cleared {
    for id in patches { lanes_by_patch[id] |= u32(1) << lane }
  }

  for id, zone in breaks.zones {
    if lanes_by_patch[id] == 0 { continue }
    for place in zone { is_changed[place / segment_size] = true }
  }

  for cover, patches in breaks.covers {
    var lanes = u32(0)
    for id in patches { lanes |= lanes_by_patch[id] }
    if lanes == 0 { continue }
    for k in 0..lane_count { masks[cover][k] = ((lanes >> k) & 1) * u32.max_value() }
  }

  Clearing { breaks, masks, is_changed }
}

// `spell` is a reversed one. A lane's leads only spread if they're under its `limits`, and under
// its `ticks_left` for the block that they're in.
pub simd fn spread_back(
  edit leads: Field,
  clearing: Clearing,
  spell: Spell,
  limits: Lanes,
  ticks_left: [Lanes],
) {
  terrain = clearing.breaks.terrain
  spec pass = Pass { before: leads, terrain, spell, time: :backward, limits, caps: ticks_left }
  var extras: Extras = [[[0; lane_count]; 8]; segment_size]
  var sweep = leads.first_sweep(spell, proof_only(pass))
  while leads.next_due(terrain, edit sweep, proof_only(pass)) is some(segment) {
    invariant leads.is_swept(sweep)

    ground = terrain.ground[segment]
    local_limits = sooner(limits, ticks_left[ground.block])
    if ground.is_slow_to_enter | clearing.is_changed[segment] {
      clearing.fill_extras(segment, spell, edit extras)
      leads.cross(
        segment,
        spell,
        :backward,
        local_limits,
        ground.least_ticks,
        proof_only(pass),
        (at, way) => { extras[at][Int(way)] },
      )
    } else {
      leads.cross(
        segment,
        spell,
        :backward,
        local_limits,
        ground.least_ticks,
        proof_only(pass),
        (at, way) => {
          column = at + way.columns
          from = segment + way.rows * terrain.layout.row_segments + column.floor_div(segment_size)
          low = terrain.low[from][column.floor_mod(segment_size)][Int(way.turned(4))]
          extra_ticks(low, spell.paces[Int(way)])
        },
      )
    }
  }
}

// A lead goes out of a cell by the way that fire would come in.
simd fn Clearing.fill_extras(self, segment: Size, spell: Spell, edit extras: Extras) {
  terrain = @breaks.terrain
  for at in 0..segment_size {
    place = segment * segment_size + at
    if @breaks.entry(place) is some(entry) {
      for way in 0..8 {
        inward = way ^ 4
        var still_ticks = @still_ticks(entry.own[inward])
        if Direction.all[way].is_diagonal() {
          one = @still_ticks(entry.sides[inward / 2][0])
          other = @still_ticks(entry.sides[inward / 2][1])
          for k in 0..lane_count { still_ticks[k] = max(still_ticks[k], min(one[k], other[k])) }
        }

        extras[at][way] = long_extra_ticks(still_ticks, spell.paces[way])
      }
    } else {
      for way, direction in Direction.all {
        from = place + terrain.layout.step(direction)
        still_ticks = terrain.still_ticks(from, direction.turned(4))
        extras[at][way] = any_extra_ticks(still_ticks, spell.paces[way])
      }
    }
  }
}

inline fn Clearing.still_ticks(self, via: Via) -> WideLanes {
  var ticks = copy @masks[via.cover]
  for k in 0..lane_count { ticks[k] = (via.cleared & ticks[k]) | (via.kept & ~ticks[k]) }
  ticks
}
