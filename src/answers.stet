// Settles whether fires reach a shelter, when clearing has closed all their known routes to it.
part proofs/answers

import ./blazes { Blaze, blaze_has_a_source, blaze_is_no_sooner }
import ./breaks { Breaks, only_some_patches_count, scene_has_the_rates }
import ./field { Field, Pass, in_block }
import ./grid { Direction }
import ./lanes { Pack, covers }
import ./leads { Clearing, extra_is_the_way_in, patches_in, spread_back }
import ./plans { PatchId }
import ./routes {
  Progress, Route, Waypoint, beginnings_stay_on_fuel, place_after, stays_on_fuel, tick_after,
}
import ./scenes { end_of, pace_in, paced, start_of }
import ./spread { Fire, Model, Tick }
import ./terrain { Place, Terrain, segment_size }
import ./vectors { Lanes, lane_count, unburnt }

// `attempts` says how far the fire gets along each of its known routes.
pub data Question { cleared: [PatchId], attempts: List<Progress> } where attempts.size >= 1

// Either answer holds for many plans, and not just the one that was asked about.
pub type Answer =
  | reaches(Route)
  | stopped_by(List<PatchId>)  // These are enough to stop it, whatever else is cleared.

// Whether a fire can't reach the goal under any plan that has all of these patches.
pub spec fn is_barrier(patches: [PatchId], breaks: Breaks, fire: Fire, goal: [Place]) -> Bool {
  opaque

  every cleared: List<PatchId> {
    if every id in patches { cleared.has(id) } { not breaks.blaze(fire, cleared).reaches(goal) }
  }
}

pub spec fn Answer.is_right(
  self,
  breaks: Breaks,
  fire: Fire,
  goal: [Place],
  cleared: [PatchId],
) -> Bool {
  match self {
    :reaches(route) => route.is_open(breaks.blaze(fire, cleared), goal)
    :stopped_by(patches) => is_barrier(patches, breaks, fire, goal)
  }
}

pub spec fn Question.is_about(self, breaks: Breaks, fire: Fire) -> Bool {
  every attempt in @attempts { attempt.is_made_by(breaks.blaze(fire, @cleared)) }
}

// Up to 32 fires, and the shelter that they're making for.
pub data Approach {
  pack: read Pack,
  goal: [Place],
  ticks_left: [Lanes],  // As Burn.ticks_left gives them.
}

pub spec fn Approach.suits(self, breaks: Breaks) -> Bool {
  @pack.suits(breaks.terrain)
    and (every place in @goal { breaks.terrain.burns(place) })
    and every lane, fire in @pack.fires { covers(@ticks_left, breaks.terrain, fire, lane) }
}

pub spec fn Approach.can_answer(self, breaks: Breaks, questions: [Question?]) -> Bool {
  @suits(breaks) and questions.size == @pack.fires.size and every lane, asked in questions {
    if asked is some(question) { question.is_about(breaks, @pack.fires[lane]) }
  }
}

pub spec fn Approach.is_answered(
  self,
  breaks: Breaks,
  questions: [Question?],
  answers: [Answer?],
) -> Bool {
  answers.size == questions.size and every lane in 0..min(questions.size, @pack.fires.size) {
    if questions[lane] is some(question) and answers[lane] is some(answer) {
      answer.is_right(breaks, @pack.fires[lane], @goal, question.cleared)
    }
  }
}

// There's a question or none for each lane, and then an answer for each question. `leads` is only
// scratch space.
pub fn Approach.answers(
  self,
  breaks: Breaks,
  questions: [Question?],
  edit leads: Field,
) -> List<Answer?> {
  proved require @can_answer(breaks, questions) and leads.layout == breaks.terrain.layout
  claim @is_answered(breaks, questions, result) and leads.layout == old leads.layout

  clearing = Clearing(breaks, questions.map(question => question?.cleared else []))
  var answers = List<Answer?>.filled(questions.size, none)
  @light(breaks, questions, edit leads)
  for number in reverse 0..@pack.spells.size {
    invariant leads.layout == breaks.terrain.layout and @is_answered(breaks, questions, answers)
    invariant @are_waiting(breaks, questions, answers, leads, number)

    spell = @pack.spells[number].reversed(@pack.model.end())
    cutoffs = cutoffs_for(questions, answers, spell.end)
    if cutoffs.all(cutoff => cutoff == 0) { break }

    spec pass = clearing.pass(leads, spell, cutoffs, @ticks_left)
    proof pass_can_begin(self, clearing, pass, questions, answers, number)
    spread_back(edit leads, clearing, spell, cutoffs, @ticks_left)
    proof runs_go_back(self, clearing, pass, questions, answers, leads, number)
    @add_routes(breaks, questions, leads, edit answers)
  }

  prove @are_waiting(breaks, questions, answers, leads, 0)
  spec unfinished = answers
  for lane, asked in questions {
    invariant @is_answered(breaks, questions, answers)
    invariant every rest in lane..answers.size { answers[rest] == unfinished[rest] }

    if asked is some(question) and answers[lane] is none {
      patches = question.cleared.filter(id => @is_in_the_way(breaks, id, leads, lane))
      proof patches_stop_the_fire(@run(breaks, question.cleared, lane), leads, patches)
      answers[lane] = :stopped_by(patches)
    }
  }

  answers
}

// Starts again from the goal, in each lane that has a question.
fn Approach.light(self, breaks: Breaks, questions: [Question?], edit leads: Field) {
  proved require @can_answer(breaks, questions)
  claim leads.layout == old leads.layout
  claim every lane, asked in questions {
    if asked is some(question) {
      @run(breaks, question.cleared, lane).is_at(leads, @pack.spells.size)
    }
  }

  leads.clear()
  for lane, question in questions {
    if question is none { continue }
    for done, place in @goal {
      invariant leads.layout == old leads.layout
        and @is_lit_up_to(breaks, questions, leads, lane, done)

      leads.light(breaks.terrain, place, lane)
    }
  }

  prove every lane, asked in questions {
    if asked is some(question) {
      @run(breaks, question.cleared, lane).is_at(leads, @pack.spells.size)
    }
  } by {
    run_begins(@run(breaks, asked?.cleared else [], lane), leads)
  }
}

// Leads only spread in the lanes that are waiting for an answer.
inline fn cutoffs_for(questions: [Question?], answers: [Answer?], end: Tick) -> Lanes {
  proved require answers.size == questions.size
  claim every lane in 0..lane_count {
    result[lane] == if is_waiting(questions, answers, lane) { end } else { 0 }
  }

  var cutoffs = [u16(0); lane_count]
  for lane, question in questions {
    if question is not none and answers[lane] is none { cutoffs[lane] = end }
  }

  cutoffs
}

// Gives an answer to each waiting lane whose leads have met one of its routes.
fn Approach.add_routes(
  self,
  breaks: Breaks,
  questions: [Question?],
  leads: Field,
  edit answers: List<Answer?>,
) {
  proved require @can_answer(breaks, questions) and @is_answered(breaks, questions, answers)
  proved require every lane in 0..questions.size {
    if is_waiting(questions, answers, lane) { @run(breaks, [], lane).starts_at_the_goal(leads) }
  }

  claim @is_answered(breaks, questions, answers)
  claim every lane in 0..questions.size {
    if is_waiting(questions, answers, lane) {
      is_waiting(questions, old answers, lane) and @has_no_lead(breaks, leads, lane)
    }
  }

  for lane, asked in questions {
    if asked is some(question)
        and answers[lane] is none
        and @way_through(breaks, question, leads, lane) is some(route) {
      answers[lane] = :reaches(route)
    }
  }
}

// Follows a known route as far as a place where the fire has enough of a lead, if there is one, and
// goes on from there to the shelter.
fn Approach.way_through(
  self,
  breaks: Breaks,
  question: Question,
  leads: Field,
  lane: Size,
) -> Route? {
  proved require @suits(breaks)
    and lane < @pack.fires.size
    and question.is_about(breaks, @pack.fires[lane])
  proved require @run(breaks, [], lane).starts_at_the_goal(leads)
  spec blaze = breaks.blaze(@pack.fires[lane], question.cleared)
  claim if result is some(route) {
    route.is_open(blaze, @goal)
  } else {
    @has_no_lead(breaks, leads, lane)
  }

  end = @pack.model.end()
  for done, attempt in question.attempts {
    invariant done == 0 or @has_no_lead(breaks, leads, lane)

    turn = turning_point(attempt.waypoints, leads, lane, end) else continue
    var steps = copy attempt.route.steps[..turn], place = attempt.waypoints[turn].place
    proof beginnings_stay_on_fuel(breaks.terrain, blaze.start(), attempt.route.steps, turn)
    while leads.tick(place, lane) > 0 {
      invariant stays_on_fuel(breaks.terrain, blaze.start(), steps)
      invariant place == place_after(breaks.terrain.layout, blaze.start(), steps)
      invariant tick_after(blaze, blaze.start(), 0, steps) + leads.at(place, lane) < end

      direction = (steps.last() else Direction.north).nearest_where(
        way => @keeps_lead(breaks, question.cleared, leads, lane, place, way)
      ) else panic("a lead comes from a neighbour")
      spec step = blaze.step(place, direction)
      proof scenes.later_is_never_sooner(
        step,
        tick_after(blaze, blaze.start(), 0, steps),
        step,
        end - 1 - leads.at(place, lane),
      )
      steps.push(direction)
      place += breaks.terrain.layout.step(direction)
    }

    return Route { start: attempt.route.start, steps }
  }

  none
}

// A fire that can reach the shelter at all has enough of a lead at its start. Later places only
// show that sooner, so it's quicker to skip most of them.
fn turning_point(waypoints: [Waypoint], leads: Field, lane: Size, end: Tick) -> Size? {
  claim if result is some(at) {
    at < waypoints.size and leads.at(waypoints[at].place, lane) + waypoints[at].tick < end
  } else {
    waypoints.is_empty() or leads.at(waypoints[0].place, lane) + waypoints[0].tick >= end
  }

  for at in 0..waypoints.size by 4 {
    if leads.tick(waypoints[at].place, lane) < end - waypoints[at].tick { return at }
  }

  none
}

// Whether a fire with just enough of a lead still has enough after this step.
inline fn Approach.keeps_lead(
  self,
  breaks: Breaks,
  cleared: [PatchId],
  leads: Field,
  lane: Size,
  from: Place,
  way: Direction,
) -> Bool {
  to = from + breaks.terrain.layout.step(way)
  (lead, next_lead) = (leads.tick(from, lane), leads.tick(to, lane))
  if next_lead >= lead or breaks.terrain.is_sink(to) { return false }
  last = @pack.model.end() - 1
  @pack.crossing(lane, last - lead, way, breaks.still_ticks(from, way, cleared)) is some(tick)
    and tick <= last - next_lead
}

// If no lead spread from a patch's zone, the leads would be the same without that patch.
fn Approach.is_in_the_way(self, breaks: Breaks, id: PatchId, leads: Field, lane: Size) -> Bool {
  claim if lane < @pack.fires.size and @run(breaks, [], lane).is_slowed_by(leads, id) { result }

  breaks.zones[id].any(place => {
    leads.tick(place, lane) < @ticks_left[breaks.terrain.block(place)][lane]
  })
}
