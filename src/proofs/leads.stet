// Why each lane of the backward run has its own plan's crossings.
part of leads

pub spec fn patches_in(cleared: [[PatchId]], lane: Int) -> [PatchId] { cleared.get(lane) else [] }

spec fn is_mask(mask: WideLanes, breaks: Breaks, cleared: [[PatchId]], cover: Int) -> Bool {
  every k in 0..lane_count {
    mask[k] == if breaks.clears(patches_in(cleared, k), cover) { u32.max_value() } else { 0 }
  }
}

spec fn marks_zone(is_changed: [Bool], zone: [Place]) -> Bool {
  every place in zone {
    place / segment_size < is_changed.size and is_changed[place / segment_size]
  }
}

spec fn marks_zones(is_changed: [Bool], breaks: Breaks, cleared: [[PatchId]], count: Int) -> Bool {
  every id in 0..min(count, breaks.zones.size) {
    every k in 0..lane_count {
      if patches_in(cleared, k).has(id) { marks_zone(is_changed, breaks.zones[id]) }
    }
  }
}

pub spec fn Clearing.pass(
  self,
  before: Field,
  spell: Spell,
  cutoffs: Lanes,
  caps: [Lanes],
) -> Pass {
  scenes = range_list(0, lane_count).map(lane => @breaks.scene(patches_in(@cleared, lane)))
  Pass { before, terrain: @breaks.terrain, spell, time: :backward, cutoffs, caps, scenes }
}

pub spec fn Clearing.is_used_in(self, pass: Pass) -> Bool {
  identical(pass, @pass(pass.before, pass.spell, pass.cutoffs, pass.caps))
}

pub proof fn extra_is_the_way_in(
  clearing: Clearing,
  pass: Pass,
  place: Int,
  way: Direction,
  lane: Int,
) {
  spec from = place + clearing.breaks.terrain.layout.offset(way)

  require clearing.is_used_in(pass), 0 <= lane < lane_count

  claim pass.extra(place, way, lane) == extra_for(
    clearing.breaks.time(patches_in(clearing.cleared, lane), from, way.opposite()),
    pass.spell.paces[Int(way)][lane],
  )
}

proof fn quick_extra_is_right(
  clearing: Clearing,
  pass: Pass,
  place: Int,
  way: Direction,
  lane: Int,
) {
  spec terrain = clearing.breaks.terrain
  spec from = place + terrain.layout.offset(way)
  spec segment = place / segment_size

  require clearing.is_used_in(pass), 0 <= lane < lane_count, terrain.is_crossing(place, way)
  require not terrain.ground[segment].is_slow_to_enter,
    segment < clearing.is_changed.size,
    not clearing.is_changed[segment]

  claim pass.extra(place, way, lane) == extra_for(
    terrain.low[from / segment_size][from % segment_size][Int(way.opposite())],
    pass.spell.paces[Int(way)][lane],
  )

  (breaks, cleared) = (clearing.breaks, patches_in(clearing.cleared, lane))
  extra_is_the_way_in(clearing, pass, place, way, lane)
  only_some_patches_count(breaks, cleared, [], from, way.opposite())
  only_some_patches_count(breaks, [], cleared, from, way.opposite())
  terrain_has_no_clearing(breaks)
  low_halves_are_enough(terrain, from, way.opposite())
}

proof fn entry_gives_the_extra(clearing: Clearing, pass: Pass, place: Int, way: Direction) {
  spec breaks = clearing.breaks
  spec from = place + breaks.terrain.layout.offset(way)

  require clearing.is_used_in(pass)

  claim if breaks.terrain.is_crossing(place, way) {
    breaks.terrain.is_crossing(from, way.opposite()) and every lane in 0..lane_count {
      still_ticks = match breaks.entry_at(place) {
        some(entry) => breaks.entry_ticks(patches_in(clearing.cleared, lane), entry, way.opposite())
        none => breaks.terrain.layout.still_ticks(breaks.terrain.source.scene, from, way.opposite())
      }

      pass.extra(place, way, lane) == extra_for(still_ticks, pass.spell.paces[Int(way)][lane])
    }
  }

  if breaks.terrain.is_crossing(place, way) {
    prove every lane in 0..lane_count {
      cleared = patches_in(clearing.cleared, lane)
      pass.extra(place, way, lane)
          == extra_for(breaks.time(cleared, from, way.opposite()), pass.spell.paces[Int(way)][lane])
        and breaks.time(cleared, from, way.opposite()) == match breaks.entry_at(place) {
          some(entry) => breaks.entry_ticks(cleared, entry, way.opposite())
          none =>
            breaks.terrain.layout.still_ticks(breaks.terrain.source.scene, from, way.opposite())
        }
    } by {
      entry_has_the_time(breaks, patches_in(clearing.cleared, lane), from, way.opposite())
    }
  }
}
