// Counts how many of 32 fires reach one shelter under each plan. Most plans are settled by what's
// already known, and most of the rest by following a known route. Only then are the lanes run.
part proofs/sieges

import ./answers { Approach, Question }
import ./breaks { Breaks }
import ./field { Field }
import ./lanes { Pack, covers }
import ./plans { PatchId }
import ./routes { Progress }
import ./spread { Fire, Model }
import ./terrain { Place, Terrain }
import ./threats { Slate, Target, Threat, count_reaching, reaching }
import ./vectors { Lanes, lane_count }

// Each threat's fire is in the pack's lane of the same number.
pub type Siege {
  pub readonly shelter: Size,
  goal: List<Place>,
  pack: Pack,
  threats: List<Threat>,
  pub readonly breaks: ProofOnly<Breaks>,
  pub readonly footprints: ProofOnly<List<Footprint>>,
}
  claim @pack.suits(@breaks.terrain) and @pack.fires == @threats.map(threat => threat.target.fire)
  claim every place in @goal { @breaks.terrain.burns(place) }
  claim every threat in @threats {
    is_aimed(threat, @breaks, @goal) and is_traced(threat, @footprints, 0)
  }

  // What's learnt from one plan never changes the fires that the next one faces.
  claim every method {
    @shelter == old @shelter
      and @goal == old @goal
      and @pack == old @pack
      and identical(@breaks, old @breaks)
      and @footprints == old @footprints
  }

pub spec fn is_aimed(threat: Threat, breaks: Breaks, goal: [Place]) -> Bool {
  identical(threat.target.breaks, breaks) and threat.target.goal == goal
}

// The footprints are those of the fires from number `first` on.
pub spec fn is_traced(threat: Threat, footprints: [Footprint], first: Int) -> Bool {
  footprints.get(threat.fire - first) is some(footprint)
    and is_footprint(footprint, threat.target.breaks.terrain, threat.target.fire)
}

pub spec fn fires_reaching(
  breaks: Breaks,
  fires: [Fire],
  goal: [Place],
  cleared: [PatchId],
) -> Int {
  fires.count(fire => Target { breaks, fire, goal }.is_reached(cleared))
}

pub spec fn Siege.count(self, cleared: [PatchId]) -> Int {
  fires_reaching(@breaks, @pack.fires, @goal, cleared)
}

// `fires` has all of a trial's.
pub fn Siege.new(
  shelter: Size,
  goal: [Place],
  take threats: List<Threat>,
  fires: [Fire],
  model: Model,
  breaks: ProofOnly<Breaks>,
  footprints: ProofOnly<List<Footprint>>,
) -> Siege {
  proved require model == breaks.model() and every place in goal { breaks.terrain.burns(place) }
  proved require every threat in threats {
    is_aimed(threat, breaks, goal)
      and is_traced(threat, footprints, 0)
      and fires.get(threat.fire) == threat.target.fire
  }

  claim result.shelter == shelter
    and identical(result.breaks, breaks)
    and result.footprints == footprints
  claim every cleared: List<PatchId> { result.count(cleared) == reaching(old threats, cleared) }

  pack = Pack(model, threats.map(threat => fires[threat.fire]))
  prove every cleared: List<PatchId> {
    fires_reaching(breaks, pack.fires, goal, cleared) == reaching(threats, cleared)
  } by {
    threats_stand_for_their_fires(threats, breaks, goal, pack.fires, cleared)
  }

  Siege { shelter, goal, pack, threats, breaks, footprints }
}

// One fire's lane of Burn.ticks_left, without the blocks that it never reaches.
pub type Footprint = List<(u32, u16)>

pub spec fn is_footprint(footprint: Footprint, terrain: Terrain, fire: Fire) -> Bool {
  opaque

  every place: Place {
    (block, left) = (terrain.block_of(place), terrain.blaze(fire).ticks_left(place))
    if terrain.burns(place) and left > 0 {
      (any entry in footprint { entry.0 == block })
        and every entry in footprint { entry.0 != block or entry.1 >= left }
    }
  }
}

pub fn footprint(
  ticks_left: [Lanes],
  lane: Size,
  terrain: ProofOnly<Terrain>,
  fire: ProofOnly<Fire>,
) -> Footprint {
  proved require covers(ticks_left, terrain, fire, lane)
  claim is_footprint(result, terrain, fire)

  var reached = List.filled(ticks_left.size, (u32(0), u16(0))), count = 0
  for block, lanes in ticks_left {
    invariant every entry in reached[..count] {
      entry.0 < block and entry.1 == ticks_left[entry.0][lane]
    }

    invariant every done in 0..block {
      ticks_left[done][lane] == 0 or any entry in reached[..count] { entry.0 == done }
    }

    reached[count] = (u32(block), lanes[lane])
    count += Int(lanes[lane] > 0)
  }

  copy reached[..count]
}

pub fn Siege.reached(edit self, slate: Slate, breaks: Breaks, footprints: [Footprint]) -> List<u8> {
  proved require identical(breaks, @breaks) and footprints == @footprints
  claim result.size == slate.plans.size
  claim every at, plan in slate.plans { result[at] == @count(plan.patches) }

  @settle(slate, breaks, footprints)
  prove every plan in slate.plans { @count(plan.patches) == reaching(@threats, plan.patches) } by {
    threats_stand_for_their_fires(@threats, breaks, @goal, @pack.fires, plan.patches)
  }

  count_reaching(@threats, slate)
}

// Learns enough about each threat to settle every plan on the slate.
fn Siege.settle(edit self, slate: Slate, breaks: Breaks, footprints: [Footprint]) {
  proved require identical(breaks, @breaks) and footprints == @footprints
  claim every threat in @threats { threat.settles(slate) }

  var questions = next_questions(edit @threats, slate, breaks, @pack)
  if questions.all(question => question is none) { return }

  var leads = Field(breaks.terrain.layout)
  in_lanes = in_lanes_of(@threats, footprints, breaks.terrain)
  while questions.any(question => question is not none) {
    invariant are_next(questions, @threats, slate)

    approach = Approach { pack: @pack, goal: @goal, ticks_left: in_lanes }
    answers = approach.answers(breaks, questions, edit leads)
    for lane, answer in take answers {
      question = questions[lane] else continue
      match take answer else panic("each question has an answer") {
        :reaches(route) => @threats[lane].add_route(route, question.cleared, breaks)
        :stopped_by(patches) => @threats[lane].add_barrier(patches)
      }
    }

    questions = next_questions(edit @threats, slate, breaks, @pack)
  }
}

fn in_lanes_of(threats: [Threat], footprints: [Footprint], terrain: Terrain) -> List<Lanes> {
  proved require threats.size <= lane_count and every threat in threats {
    is_traced(threat, footprints, 0) and identical(threat.target.breaks.terrain, terrain)
  }

  claim every lane, threat in threats { covers(result, terrain, threat.target.fire, lane) }

  var lanes = List.filled(terrain.layout.blocks(), [u16(0); lane_count])
  for lane, threat in threats {
    invariant every done in 0..lane { covers(lanes, terrain, threats[done].target.fire, done) }

    entries = footprints[threat.fire]
    spec before = lanes
    for at, (block, ticks) in entries {
      invariant every other in 0..lanes.size {
        every k in 0..lane { lanes[other][k] == before[other][k] }
      }

      invariant every entry in entries[..at] {
        entry.0 < lanes.size
          and any own in entries { own.0 == entry.0 and own.1 == lanes[entry.0][lane] }
      }

      lanes[block][lane] = ticks
    }

    proof unfold is_footprint(entries, terrain, threat.target.fire)
  }

  lanes
}

fn next_questions(
  edit threats: List<Threat>,
  slate: Slate,
  breaks: Breaks,
  pack: Pack,
) -> List<Question?> {
  from slate
  proved require every lane, threat in threats { is_in_lane(threat, breaks, pack, lane) }
  claim have_same_targets(threats, old threats) and are_next(result, threats, slate)

  var questions = List<Question?>()
  for lane in 0..threats.size {
    questions.push(next_question(edit threats[lane], slate, breaks, pack, lane))
  }

  questions
}

// Settles plans in turn by the known routes, up to one that closes them all.
fn next_question(
  edit threat: Threat,
  slate: Slate,
  breaks: Breaks,
  pack: Pack,
  lane: Size,
) -> Question? {
  from slate
  proved require is_in_lane(threat, breaks, pack, lane)
  claim have_same_targets([threat], [old threat]) and is_next(result, threat, slate)

  while threat.first_unsettled(slate) is some(at) {
    cleared = slate.plans[at].patches
    var attempts = List<Progress>()
    for route in threat.routes {
      attempt = route.follow(breaks, cleared, pack, lane)
      if attempt.is_complete { break }
      attempts.push(attempt)
    }

    if attempts.size == threat.routes.size { return Question { cleared, attempts } }
    threat.add_opening(attempts.size, cleared, breaks)
  }

  none
}
