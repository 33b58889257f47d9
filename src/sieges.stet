// Counts how many of 32 fires reach one shelter under each plan. Most plans are settled by what's
// already known, and most of the rest by following a known route. Only then are the lanes run.
import ./breaks { Breaks }
import ./field { Field }
import ./lanes { Pack }
import ./routes { Progress }
import ./threats { Slate, Threat, count_reaching }
import ./terrain { Place }
import ./vectors { Lanes, lane_count }
import ./verdicts { Approach, Question }

// Each threat's fire is in the pack's lane of the same number.
pub data Siege { shelter: Size, goal: List<Place>, pack: Pack, threats: List<Threat> }

// One fire's lane of Burn.ticks_left, without the blocks that it never reaches.
pub type Footprint = List<(u32, u16)>

pub fn footprint(ticks_left: [Lanes], lane: Size) -> Footprint {
  var reached = List.filled(ticks_left.size, (u32(0), u16(0))), count = 0
  for block, lanes in ticks_left {
    reached[count] = (u32(block), lanes[lane])
    count += Int(lanes[lane] > 0)
  }

  copy reached[..count]
}

pub fn Siege.reached(edit self, slate: Slate, breaks: Breaks, footprints: [Footprint]) -> List<u8> {
  var questions = @questions(slate, breaks)
  if questions.all(question => question is none) { return count_reaching(@threats, slate) }

  var leads = Field(breaks.terrain.layout)
  in_lanes = @in_lanes(footprints, breaks.terrain.layout.blocks())
  while questions.any(question => question is not none) {
    approach = Approach { pack: @pack, goal: @goal, ticks_left: in_lanes }
    verdicts = approach.verdicts(breaks, questions, edit leads)
    for lane, verdict in take verdicts {
      question = questions[lane] else continue
      match take verdict else panic("each question has a verdict") {
        :reaches(route) => @threats[lane].add_route(route, question.cleared, breaks)
        :stopped_by(patches) => @threats[lane].add_barrier(patches)
      }
    }

    questions = @questions(slate, breaks)
  }

  count_reaching(@threats, slate)
}

fn Siege.in_lanes(self, footprints: [Footprint], blocks: Size) -> List<Lanes> {
  var lanes = List.filled(blocks, [u16(0); lane_count])
  for lane, threat in @threats {
    for (block, ticks) in footprints[threat.fire] { lanes[block][lane] = ticks }
  }

  lanes
}

fn Siege.questions(edit self, slate: Slate, breaks: Breaks) -> List<Question?> {
  from slate

  var questions = List<Question?>()
  for lane, edit threat in @threats {
    questions.push(next_question(edit threat, slate, breaks, @pack, lane))
  }

  questions
}

// Settles plans in turn by the known routes, up to one that closes them all.
fn next_question(
  edit threat: Threat,
  slate: Slate,
  breaks: Breaks,
  pack: Pack,
  lane: Size,
) -> Question? {
  from slate

  while threat.first_unsettled(slate) is some(at) {
    cleared = slate.plans[at].patches
    var attempts = List<Progress>()
    for route in threat.routes {
      attempt = route.follow(breaks, cleared, pack, lane)
      if attempt.is_complete { break }
      attempts.push(attempt)
    }

    if attempts.size == threat.routes.size { return Question { cleared, attempts } }
    threat.add_opening(attempts.size, cleared, breaks)
  }

  none
}
