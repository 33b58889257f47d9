// Looks for the best plans, and ranks them.
import ./country { Country }
import ./plans { PatchId, Plan }
import ./trial { Outcome, Trial }

// Best is the fewest arrivals at shelters in all. Ties go to the plan whose most exposed shelter
// fares best, and then to the one that takes fewer days.
pub fn rank(edit outcomes: [Outcome]) {
  outcomes.sort_by(
    outcome => (
      outcome.reached.sum(),
      outcome.reached.max() else 0,
      outcome.plan.days,
      outcome.plan.patches.sorted(),
    )
  )
}

pub data Search {
  no_clearing: Outcome,
  ranked: List<Outcome>,  // These leave out any plan that does just as well without one patch.
  tried: Size,
  is_complete: Bool,  // Whether every plan that the rules allow was tried.
}

// Tries plans of one patch, then of two, and so on. Where there are more than about `tries` of one
// size, it tries those that add a patch to the best of the size before.
pub fn search(country: Frozen<Country>, edit trial: Trial, tries: Size) -> Search {
  var round = trial.outcomes([Plan.no_clearing(country)])
  var found = Search { no_clearing: round[0], ranked: [], tried: 0, is_complete: true }
  while not round.is_empty() {
    (larger, is_complete) = larger_plans(round, tries)
    found.is_complete &= is_complete
    found.tried += larger.size

    smaller = Map.of(round, outcome => (outcome.plan.patches.sorted(), outcome.reached))
    round = trial.outcomes(larger)
    rank(edit round)
    found.ranked.append(round.filter(outcome => not has_idle_patch(outcome, smaller)))
  }

  rank(edit found.ranked)
  found
}

// Adds each possible patch to each plan in turn, until there are `tries` new plans. Also says
// whether that's all of them.
fn larger_plans(ranked: [Outcome], tries: Size) -> (List<Plan>, Bool) {
  var larger = List<Plan>(), seen = Set<List<PatchId>>()
  for outcome in ranked {
    has_room = larger.size < tries
    for id in 0..outcome.plan.country.patches.size {
      plan = outcome.plan.adding(id) catch _ { continue }
      if not seen.add(plan.patches.sorted()) { continue }
      if not has_room { return (larger, false) }
      larger.push(plan)
    }
  }

  (larger, true)
}

// `smaller` has the counts for the plans that were tried with one patch fewer.
fn has_idle_patch(outcome: Outcome, smaller: Map<List<PatchId>, List<Size>>) -> Bool {
  patches = outcome.plan.patches.sorted()
  patches.any(id => smaller.get(patches.filter(other => other != id)) == outcome.reached)
}
