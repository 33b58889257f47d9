// Why a fire that has no lead at its start can't reach the shelter, under any plan that has the
// patches that were in its way.
part of answers

// One lane of a backward run.
spec data Run {
  breaks: Breaks,
  fire: Fire,
  cleared: List<PatchId>,
  goal: List<Place>,
  caps: List<Lanes>,
  lane: Int,
}

spec fn Approach.run(self, breaks: Breaks, cleared: [PatchId], lane: Int) -> Run {
  require 0 <= lane < @pack.fires.size

  Run { breaks, fire: @pack.fires[lane], cleared, goal: @goal, caps: @ticks_left, lane }
}

spec fn Run.blaze(self) -> Blaze { @breaks.blaze(@fire, @cleared) }

spec fn Run.spreads_from(self, leads: Field, place: Int) -> Bool {
  0 <= @lane < lane_count
    and leads.at(place, @lane) < in_block(@caps, @breaks.terrain, place, @lane)
}

// The ticks that are left when a spell starts.
spec fn ticks_from(model: Model, spell: Int) -> Int { end_of(model) - start_of(model, spell) }

// Whether a lead has been passed back over a crossing, for a fire that sets out in this spell.
spec fn Run.has_tried(self, leads: Field, from: Int, way: Direction, spell: Int) -> Bool {
  (model, to) = (@breaks.model(), from + @breaks.terrain.layout.offset(way))
  ticks = paced(@breaks.time(@cleared, from, way), pace_in(model, @fire, spell, way))
  lead = max(leads.at(to, @lane) + ticks, ticks_from(model, spell + 1))
  if @breaks.terrain.is_crossing(from, way)
      and @spreads_from(leads, to)
      and lead < ticks_from(model, spell) {
    leads.at(from, @lane) <= lead
  } else {
    true
  }
}

spec fn Run.starts_at_the_goal(self, leads: Field) -> Bool {
  every place: Place {
    if @breaks.terrain.burns(place) { (leads.at(place, @lane) == 0) == @goal.has(place) }
  }
}

// Whether the leads have been spread through every spell from this one on.
spec fn Run.has_gone_back_to(self, leads: Field, first: Int) -> Bool {
  opaque

  @starts_at_the_goal(leads) and every from: Place {
    every way: Direction {
      every spell in first..@breaks.model().spells { @has_tried(leads, from, way, spell) }
    }
  }
}

// Whether each place that could still pass a lead on is due.
spec fn Run.is_ready(self, leads: Field, now: Int) -> Bool {
  opaque

  terrain = @breaks.terrain
  every place: Place {
    lead = leads.at(place, @lane)
    if terrain.burns(place) and lead < unburnt - 1 and @spreads_from(leads, place) {
      lead <= now
        and (leads.is_due(place / segment_size) or every way: Direction {
          near = place + terrain.layout.offset(way)
          if terrain.burns(near) { leads.at(near, @lane) <= now }
        })
    }
  }
}

spec fn Run.is_at(self, leads: Field, spell: Int) -> Bool {
  @has_gone_back_to(leads, spell)
    and @is_ready(leads, ticks_from(@breaks.model(), spell))
    and every place: Place {
      lead = leads.at(place, @lane)
      if @breaks.terrain.burns(place) {
        lead == unburnt or lead < max(ticks_from(@breaks.model(), spell), 1)
      }
    }
}

// In each lane that has been lit, the goal has a lead of 0 and nothing else has any.
spec fn is_lit(leads: Field, terrain: Terrain, goal: [Place], lane: Int) -> Bool {
  every place: Place {
    if terrain.burns(place) {
      if goal.has(place) {
        leads.at(place, lane) == 0 and leads.is_due(place / segment_size)
      } else {
        leads.at(place, lane) == unburnt
      }
    }
  }
}

spec fn Approach.is_lit_up_to(
  self,
  breaks: Breaks,
  questions: [Question?],
  leads: Field,
  lane: Int,
  places: Int,
) -> Bool {
  0 <= places <= @goal.size and every k in 0..min(questions.size, lane_count) {
    lit = if k == lane {
      places
    } else if k < lane and questions[k] is not none {
      @goal.size
    } else {
      0
    }

    is_lit(leads, breaks.terrain, @goal[..lit], k)
  }
}

proof fn run_begins(run: Run, leads: Field) {
  require is_lit(leads, run.breaks.terrain, run.goal, run.lane)
  claim run.is_at(leads, run.breaks.model().spells)
}

// Whether a pass takes a run back through this spell.
spec fn Run.is_part_of(self, pack: Pack, clearing: Clearing, pass: Pass, spell: Int) -> Bool {
  clearing.is_used_in(pass)
    and identical(clearing.breaks, @breaks)
    and pack.suits(@breaks.terrain)
    and 0 <= @lane < pack.fires.size
    and pack.fires[@lane] == @fire
    and patches_in(clearing.cleared, @lane) == @cleared
    and pass.caps == @caps
    and pass.cutoffs[@lane] == pass.spell.end
    and 0 <= spell < pack.spells.size
    and pass.spell.start == ticks_from(pack.model, spell + 1)
    and pass.spell.end == ticks_from(pack.model, spell)
    and every way: Direction {
      pass.spell.paces[Int(way)] == pack.spells[spell].paces[Int(way.opposite())]
    }
}

proof fn crossing_is_tried(
  run: Run,
  pack: Pack,
  clearing: Clearing,
  pass: Pass,
  leads: Field,
  spell: Int,
  from: Place,
  way: Direction,
  later: Int,
) {
  require run.is_part_of(pack, clearing, pass, spell),
    pass.is_over(leads),
    spell <= later < pack.model.spells
  require run.has_gone_back_to(pass.before, spell + 1)
  claim run.has_tried(leads, from, way, later)

  terrain = run.breaks.terrain
  to = from + terrain.layout.offset(way)
  if terrain.is_crossing(from, way) {
    unfold pass.is_done_at(leads, from, run.lane)
    unfold pass.is_done_at(leads, to, run.lane)
    if later == spell {
      prove to + terrain.layout.offset(way.opposite()) == from and way.opposite().opposite() == way
      extra_is_the_way_in(clearing, pass, to, way.opposite(), run.lane)
      prove pass.spell.paces[Int(way.opposite())][run.lane]
        == pace_in(pack.model, run.fire, spell, way)
      prove leads.at(from, run.lane) <= pass.offer(leads, to, way.opposite(), run.lane)
    } else {
      scenes.spells_are_in_order(pack.model, spell + 1, later)
      prove run.has_tried(pass.before, from, way, later)
    }
  }
}

proof fn run_goes_back(
  run: Run,
  pack: Pack,
  clearing: Clearing,
  pass: Pass,
  leads: Field,
  spell: Int,
) {
  require run.is_part_of(pack, clearing, pass, spell),
    pass.is_over(leads),
    run.is_at(pass.before, spell + 1)
  claim run.is_at(leads, spell) and run.starts_at_the_goal(leads)

  terrain = run.breaks.terrain
  prove every place: Place {
    (lead, was) = (leads.at(place, run.lane), pass.before.at(place, run.lane))
    if terrain.burns(place) {
      (lead == was or 1 <= lead < min(was, pass.spell.end))
        and (leads.is_due(place / segment_size)
          or pass.is_spent(leads, place, run.lane, pass.spell.end))
    }
  } by {
    unfold pass.is_done_at(leads, place, run.lane)
  }

  prove every from: Place {
    every way: Direction {
      every later in spell..pack.model.spells { run.has_tried(leads, from, way, later) }
    }
  } by {
    crossing_is_tried(run, pack, clearing, pass, leads, spell, from, way, later)
  }

  prove run.starts_at_the_goal(leads)
  prove run.is_ready(leads, pass.spell.end)
}

spec fn is_waiting(questions: [Question?], answers: [Answer?], lane: Int) -> Bool {
  0 <= lane < min(questions.size, answers.size)
    and questions[lane] is not none
    and answers[lane] is none
}

// Whether a fire at its start would be too late for the shelter, by the leads so far.
spec fn Approach.has_no_lead(self, breaks: Breaks, leads: Field, lane: Int) -> Bool {
  0 <= lane < @pack.fires.size
    and leads.at(breaks.terrain.layout.place_of(@pack.fires[lane].start), lane)
      >= end_of(@pack.model)
}

spec fn Approach.have_gone_back(
  self,
  breaks: Breaks,
  questions: [Question?],
  answers: [Answer?],
  leads: Field,
  spell: Int,
) -> Bool {
  every lane in 0..@pack.fires.size {
    if is_waiting(questions, answers, lane) {
      @run(breaks, questions[lane]?.cleared else [], lane).is_at(leads, spell)
    }
  }
}

spec fn Approach.are_waiting(
  self,
  breaks: Breaks,
  questions: [Question?],
  answers: [Answer?],
  leads: Field,
  spell: Int,
) -> Bool {
  @have_gone_back(breaks, questions, answers, leads, spell) and every lane in 0..@pack.fires.size {
    if is_waiting(questions, answers, lane) {
      spell == @pack.spells.size or @has_no_lead(breaks, leads, lane)
    }
  }
}

// Whether a pass is the next for the waiting lanes, and leaves the others alone.
spec fn Approach.is_next(
  self,
  clearing: Clearing,
  pass: Pass,
  questions: [Question?],
  answers: [Answer?],
  spell: Int,
) -> Bool {
  questions.size == @pack.fires.size
    and pass.before.layout == clearing.breaks.terrain.layout
    and clearing.is_used_in(pass)
    and pass.spell.start < pass.spell.end
    and @have_gone_back(clearing.breaks, questions, answers, pass.before, spell + 1)
    and every lane in 0..lane_count {
      if is_waiting(questions, answers, lane) {
        @run(clearing.breaks, questions[lane]?.cleared else [], lane)
          .is_part_of(@pack, clearing, pass, spell)
      } else {
        pass.cutoffs[lane] == 0
      }
    }
}

proof fn pass_can_begin(
  approach: Approach,
  clearing: Clearing,
  pass: Pass,
  questions: [Question?],
  answers: [Answer?],
  spell: Int,
) {
  require approach.is_next(clearing, pass, questions, answers, spell)
  claim pass.can_begin()

  prove every place: Place {
    every lane in 0..lane_count {
      if pass.terrain.burns(place) {
        pass.before.is_due(place / segment_size)
          or pass.is_spent(pass.before, place, lane, pass.spell.start)
      }
    }
  } by {
    if is_waiting(questions, answers, lane) {
      run = approach.run(clearing.breaks, questions[lane]?.cleared else [], lane)
      unfold run.is_ready(pass.before, pass.spell.start)
    }
  }
}

proof fn runs_go_back(
  approach: Approach,
  clearing: Clearing,
  pass: Pass,
  questions: [Question?],
  answers: [Answer?],
  leads: Field,
  spell: Int,
) {
  require approach.is_next(clearing, pass, questions, answers, spell), pass.is_over(leads)
  claim every lane in 0..questions.size {
    if is_waiting(questions, answers, lane) {
      run = approach.run(clearing.breaks, questions[lane]?.cleared else [], lane)
      run.is_at(leads, spell) and run.starts_at_the_goal(leads)
    }
  } by {
    run = approach.run(clearing.breaks, questions[lane]?.cleared else [], lane)
    run_goes_back(run, approach.pack, clearing, pass, leads, spell)
  }
}

// Wherever the fire gets to, it's there too late for the lead that the place has.
proof fn fire_is_too_late(run: Run, leads: Field, others: [PatchId], place: Int) {
  spec blaze = run.breaks.blaze(run.fire, others)

  require run.breaks.terrain.source.starts.has(run.fire.start),
    covers(run.caps, run.breaks.terrain, run.fire, run.lane)
  require run.has_gone_back_to(leads, 0), leads.at(blaze.start(), run.lane) >= blaze.end()
  require every id in run.cleared { others.has(id) or not run.is_slowed_by(leads, id) }

  claim leads.at(place, run.lane) + blaze.arrival(place) >= blaze.end()

  decreases blaze.arrival(place)

  scene_has_the_rates(run.breaks, others)
  if place != blaze.start() and leads.at(place, run.lane) + blaze.arrival(place) < blaze.end() {
    way = blaze.way_in(place)
    from = place - run.breaks.terrain.layout.offset(way)
    step = blaze.step(from, way)
    spell = step.best_spell(blaze.arrival(from))
    blaze_has_a_source(blaze, place)
    fire_is_too_late(run, leads, others, from)

    // The lead spread from here, so any patch that slows this crossing is among the others.
    blaze_is_no_sooner(blaze, place)
    prove run.spreads_from(leads, place)
    only_some_patches_count(run.breaks, run.cleared, others, from, way)

    scenes.one_try_is_soonest(step, blaze.arrival(from))
    scenes.longer_stays_longer(
      run.breaks.time(run.cleared, from, way),
      step.still_ticks,
      pace_in(step.model, run.fire, spell, way),
    )
    prove run.has_tried(leads, from, way, spell)
  }
}

spec fn Run.is_slowed_by(self, leads: Field, id: PatchId) -> Bool {
  id < @breaks.zones.size and any place in @breaks.zones[id] { @spreads_from(leads, place) }
}

proof fn patches_stop_the_fire(run: Run, leads: Field, patches: [PatchId]) {
  require run.breaks.terrain.source.starts.has(run.fire.start),
    covers(run.caps, run.breaks.terrain, run.fire, run.lane)
  require run.has_gone_back_to(leads, 0),
    leads.at(run.blaze().start(), run.lane) >= run.blaze().end()
  require every id in run.cleared { patches.has(id) or not run.is_slowed_by(leads, id) }
  require every place in run.goal { run.breaks.terrain.burns(place) }
  claim is_barrier(patches, run.breaks, run.fire, run.goal)

  unfold run.has_gone_back_to(leads, 0)
  prove every others: List<PatchId> {
    if every id in patches { others.has(id) } {
      not run.breaks.blaze(run.fire, others).reaches(run.goal)
    }
  } by {
    blaze = run.breaks.blaze(run.fire, others)
    prove every place in run.goal { blaze.arrival(place) >= blaze.end() } by {
      fire_is_too_late(run, leads, others, place)
    }
  }
}
