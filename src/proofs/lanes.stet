// Why the lanes end with the ticks that the rules of spread give.
part of lanes

spec fn forward_pass(before: Field, terrain: Terrain, spell: Spell) -> Pass {
  Pass { before, terrain, spell, time: :forward, cutoffs: [spell.end; lane_count] }
}

proof fn quick_extras_are_right(pass: Pass, segment: Size) {
  spec terrain = pass.terrain

  require pass.time is :forward, pass.scenes.is_empty()
  require segment < terrain.ground.size, not terrain.ground[segment].is_slow

  claim every at in 0..segment_size {
    every way: Direction {
      every lane in 0..lane_count {
        if terrain.is_crossing(segment * segment_size + at, way) {
          extra_for(terrain.low[segment][at][Int(way)], pass.spell.paces[Int(way)][lane])
            == pass.extra(segment * segment_size + at, way, lane)
        }
      }
    }
  } by {
    low_halves_are_enough(terrain, segment * segment_size + at, way)
  }
}

// Whether a fire's ticks are no sooner than they should be, with each crossing tried in the first
// few spells.
spec fn has_burnt_for(blaze: Blaze, field: Field, lane: Int, spells: Int) -> Bool {
  opaque

  field.at(blaze.start(), lane) == 0 and every place: Place {
    if blaze.terrain.burns(place) {
      field.at(place, lane) >= blaze.arrival(place) and every way: Direction {
        every spell in 0..spells { has_tried(blaze, field, lane, place, way, spell) }
      }
    }
  }
}

spec fn has_tried(
  blaze: Blaze,
  field: Field,
  lane: Int,
  from: Int,
  way: Direction,
  spell: Int,
) -> Bool {
  (to, caught) = (from + blaze.terrain.layout.offset(way), field.at(from, lane))
  if blaze.terrain.burns(to) and caught < start_of(blaze.scene.model, spell + 1) {
    field.at(to, lane) <= blaze.step(from, way).tried_in(spell, caught)
  } else {
    true
  }
}

// Just the first few fires have been lit.
spec fn is_lit(terrain: Terrain, fires: [Fire], field: Field, count: Int) -> Bool {
  field.layout == terrain.layout and every place: Place {
    every lane in 0..lane_count {
      if terrain.burns(place) {
        if lane < count
            and lane < fires.size
            and place == terrain.layout.place_of(fires[lane].start) {
          field.at(place, lane) == 0 and field.is_due(place / segment_size)
        } else {
          field.at(place, lane) == unburnt
        }
      }
    }
  }
}

proof fn fire_is_lit(pack: Pack, terrain: Terrain, field: Field, lane: Int) {
  require pack.suits(terrain),
    is_lit(terrain, pack.fires, field, pack.fires.size),
    0 <= lane < pack.fires.size
  claim has_burnt_for(terrain.blaze(pack.fires[lane]), field, lane, 0)

  blaze_starts(terrain.blaze(pack.fires[lane]))
}

proof fn offer_is_a_try(
  pack: Pack,
  pass: Pass,
  field: Field,
  spell: Int,
  from: Int,
  way: Direction,
  lane: Int,
) {
  require pack.suits(pass.terrain), 0 <= lane < pack.fires.size, 0 <= spell < pack.spells.size
  require identical(pass, forward_pass(pass.before, pass.terrain, pack.spells[spell]))
  claim pass.offer(field, from, way, lane)
    == if field.at(from, lane) < pass.spell.end {
      min(
        pass.terrain.blaze(pack.fires[lane]).step(from, way).tried_in(spell, field.at(from, lane)),
        unburnt,
      )
    } else {
      unburnt
    }
}

proof fn no_tick_is_too_soon(
  pack: Pack,
  pass: Pass,
  field: Field,
  spell: Int,
  place: Place,
  lane: Int,
) {
  require pack.suits(pass.terrain), 0 <= lane < pack.fires.size, 0 <= spell < pack.spells.size
  require identical(pass, forward_pass(pass.before, pass.terrain, pack.spells[spell])),
    pass.is_over(field)
  require has_burnt_for(pass.terrain.blaze(pack.fires[lane]), pass.before, lane, spell),
    pass.terrain.burns(place)
  claim field.at(place, lane) >= pass.terrain.blaze(pack.fires[lane]).arrival(place)
  decreases field.at(place, lane)

  blaze = pass.terrain.blaze(pack.fires[lane])
  unfold pass.is_done_at(field, place, lane)
  prove every way: Direction {
    from = place - pass.terrain.layout.offset(way)
    if pass.terrain.burns(from)
        and pass.offer(field, from, way, lane) <= field.at(place, lane) < unburnt {
      field.at(place, lane) >= blaze.arrival(place)
    }
  } by {
    from = place - pass.terrain.layout.offset(way)
    step = blaze.step(from, way)
    offer_is_a_try(pack, pass, field, spell, from, way, lane)
    no_tick_is_too_soon(pack, pass, field, spell, from, lane)
    blaze_spreads(blaze, from, way)
    scenes.no_try_is_sooner(step, blaze.arrival(from), spell)
  }
}

proof fn spell_is_burnt(pack: Pack, pass: Pass, field: Field, spell: Int, lane: Int) {
  require pack.suits(pass.terrain), 0 <= lane < pack.fires.size, 0 <= spell < pack.spells.size
  require identical(pass, forward_pass(pass.before, pass.terrain, pack.spells[spell])),
    pass.is_over(field)
  require has_burnt_for(pass.terrain.blaze(pack.fires[lane]), pass.before, lane, spell)
  claim has_burnt_for(pass.terrain.blaze(pack.fires[lane]), field, lane, spell + 1)

  blaze = pass.terrain.blaze(pack.fires[lane])
  blaze_starts(blaze)
  unfold pass.is_done_at(field, blaze.start(), lane)
  prove every place: Place {
    if pass.terrain.burns(place) { field.at(place, lane) >= blaze.arrival(place) }
  } by {
    no_tick_is_too_soon(pack, pass, field, spell, place, lane)
  }

  prove every place: Place {
    every way: Direction {
      every earlier in 0..spell + 1 {
        if pass.terrain.is_crossing(place, way) {
          has_tried(blaze, field, lane, place, way, earlier)
        }
      }
    }
  } by {
    unfold pass.is_done_at(field, place, lane)
    unfold pass.is_done_at(field, place + pass.terrain.layout.offset(way), lane)
    if earlier == spell {
      offer_is_a_try(pack, pass, field, spell, place, way, lane)
    } else {
      scenes.spells_are_in_order(pack.model, earlier + 1, spell)
    }
  }
}

proof fn next_spell_can_begin(pass: Pass, field: Field, next: Spell) {
  require pass.time is :forward, pass.is_over(field), pass.spell.end == next.start < next.end
  claim forward_pass(field, pass.terrain, next).can_begin()

  prove every place: Place {
    every lane in 0..lane_count {
      if pass.terrain.burns(place) {
        field.is_due(place / segment_size)
          or forward_pass(field, pass.terrain, next).is_spent(field, place, lane, next.start)
      }
    }
  }
}

proof fn every_tick_is_right(blaze: Blaze, field: Field, lane: Int, place: Int) {
  require blaze.is_valid(),
    has_burnt_for(blaze, field, lane, blaze.scene.model.spells),
    blaze.terrain.burns(place)
  claim min(field.at(place, lane), blaze.end()) == blaze.arrival(place)
  decreases blaze.arrival(place)

  if place != blaze.start() and blaze.arrival(place) < blaze.end() {
    way = blaze.way_in(place)
    from = place - blaze.terrain.layout.offset(way)
    blaze_has_a_source(blaze, place)
    every_tick_is_right(blaze, field, lane, from)
    scenes.one_try_is_soonest(blaze.step(from, way), blaze.arrival(from))
    prove has_tried(
      blaze,
      field,
      lane,
      from,
      way,
      blaze.step(from, way).best_spell(blaze.arrival(from)),
    )
  }
}
