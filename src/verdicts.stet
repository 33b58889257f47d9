// Settles whether fires reach a shelter, when clearing has closed all their known routes to it.
import ./breaks { Breaks }
import ./field { Field }
import ./grid { Direction }
import ./lanes { Pack }
import ./leads { Clearing, spread_back }
import ./plans { PatchId }
import ./routes { Progress, Route, Waypoint }
import ./spread { Tick }
import ./terrain { Place }
import ./vectors { Lanes, lane_count }

// `attempts` says how far the fire gets along each of its known routes.
pub data Question { cleared: [PatchId], attempts: List<Progress> } where attempts.size >= 1

// Either answer holds for many plans, and not just the one that was asked about.
pub type Verdict =
  | reaches(Route)
  | stopped_by(List<PatchId>)  // These are enough to stop it, whatever else is cleared.

// Up to 32 fires, and the shelter that they're making for.
pub data Approach {
  pack: read Pack,
  goal: [Place],
  ticks_left: [Lanes],  // As Burn.ticks_left gives them.
}

// There's a question or none for each lane, and then a verdict for each question. `leads` is only
// scratch space.
pub fn Approach.verdicts(
  self,
  breaks: Breaks,
  questions: [Question?],
  edit leads: Field,
) -> List<Verdict?> {
  clearing = Clearing(breaks, questions.map(question => question?.cleared else []))
  var verdicts = List<Verdict?>.filled(questions.size, none)
  leads.clear()
  for lane, question in questions {
    if question is none { continue }
    for place in @goal { leads.light(breaks.terrain, place, lane) }
  }

  for forward in reverse @pack.spells {
    spell = forward.reversed(@pack.model.end())
    var limits = [u16(0); lane_count]
    for lane, question in questions {
      if question is not none and verdicts[lane] is none { limits[lane] = spell.end }
    }

    if limits.all(limit => limit == 0) { break }
    spread_back(edit leads, clearing, spell, limits, @ticks_left)
    for lane, asked in questions {
      if limits[lane] != 0
          and asked is some(question)
          and @way_through(breaks, question, leads, lane) is some(route) {
        verdicts[lane] = :reaches(route)
      }
    }
  }

  for lane, asked in questions {
    if asked is some(question) and verdicts[lane] is none {
      verdicts[lane] =
        :stopped_by(question.cleared.filter(id => @is_in_the_way(breaks, id, leads, lane)))
    }
  }

  verdicts
}

// Follows a known route as far as a place where the fire has enough of a lead, if there is one, and
// goes on from there to the shelter.
fn Approach.way_through(
  self,
  breaks: Breaks,
  question: Question,
  leads: Field,
  lane: Size,
) -> Route? {
  end = @pack.model.end()
  for attempt in question.attempts {
    turn = turning_point(attempt.waypoints, leads, lane, end) else continue
    var steps = copy attempt.route.steps[..turn], place = attempt.waypoints[turn].place
    while leads.tick(place, lane) > 0 {
      direction = (steps.last() else Direction.north).nearest_where(
        way => @keeps_lead(breaks, question.cleared, leads, lane, place, way)
      ) else panic("a lead comes from a neighbour")
      steps.push(direction)
      place += breaks.terrain.layout.step(direction)
    }

    return Route { start: attempt.route.start, steps }
  }

  none
}

// A fire that can reach the shelter at all has enough of a lead at its start. Later places only
// show that sooner, so it's quicker to skip most of them.
fn turning_point(waypoints: [Waypoint], leads: Field, lane: Size, end: Tick) -> Size? {
  for at in 0..waypoints.size by 4 {
    if leads.tick(waypoints[at].place, lane) < end - waypoints[at].tick { return at }
  }

  none
}

// Whether a fire with just enough of a lead still has enough after this step.
inline fn Approach.keeps_lead(
  self,
  breaks: Breaks,
  cleared: [PatchId],
  leads: Field,
  lane: Size,
  from: Place,
  way: Direction,
) -> Bool {
  to = from + breaks.terrain.layout.step(way)
  (lead, next_lead) = (leads.tick(from, lane), leads.tick(to, lane))
  if next_lead >= lead or breaks.terrain.is_sink(to) { return false }
  last = @pack.model.end() - 1
  @pack.crossing(lane, last - lead, way, breaks.still_ticks(from, way, cleared)) is some(tick)
    and tick <= last - next_lead
}

// If no lead spread from a patch's zone, the leads would be the same without that patch.
fn Approach.is_in_the_way(self, breaks: Breaks, id: PatchId, leads: Field, lane: Size) -> Bool {
  breaks.zones[id].any(place => {
    leads.tick(place, lane) < @ticks_left[breaks.terrain.block(place)][lane]
  })
}
