// Terms and lemmas for the claims in sieges.stet.
part of sieges

proof fn threats_stand_for_their_fires(
  threats: [Threat],
  breaks: Breaks,
  goal: [Place],
  fires: [Fire],
  cleared: [PatchId],
) {
  require fires == threats.map(threat => threat.target.fire),
    every threat in threats { is_aimed(threat, breaks, goal) }
  claim fires_reaching(breaks, fires, goal, cleared) == reaching(threats, cleared)

  if not threats.is_empty() {
    last = threats.size - 1
    threats_stand_for_their_fires(threats[..last], breaks, goal, fires[..last], cleared)
  }
}

spec fn have_same_targets(these: [Threat], those: [Threat]) -> Bool {
  these.size == those.size and every at, threat in these {
    threat.fire == those[at].fire and identical(threat.target, those[at].target)
  }
}

spec fn is_next(asked: Question?, threat: Threat, slate: Slate) -> Bool {
  if asked is some(question) {
    question.is_about(threat.target.breaks, threat.target.fire)
  } else {
    threat.settles(slate)
  }
}

spec fn are_next(questions: [Question?], threats: [Threat], slate: Slate) -> Bool {
  questions.size == threats.size
    and every lane, threat in threats { is_next(questions[lane], threat, slate) }
}

spec fn is_in_lane(threat: Threat, breaks: Breaks, pack: Pack, lane: Int) -> Bool {
  identical(threat.target.breaks, breaks)
    and pack.suits(breaks.terrain)
    and pack.fires.get(lane) == threat.target.fire
}
