// Looks for the best plans, and ranks them.
part proofs/search

import ./country { Country }
import ./findings { Coverage, Listing }
import ./limits { Limit, are_kept, over }
import ./plans { PatchId, Plan, days_for_all, is_allowed, is_allowed_plan, rate_after, scene_after }
import ./spread { Fire, Model }
import ./trial { Outcome, Trial, count_at }

pub spec fn are_of(outcomes: [Outcome], country: Country, model: Model, fires: [Fire]) -> Bool {
  every outcome in outcomes { outcome.is_of(country, model, fires) }
}

pub spec fn all_include(outcomes: [Outcome], included: [PatchId]) -> Bool {
  every outcome in outcomes { outcome.plan.includes(included) }
}

// What the rangers are after: some clearing that keeps these fires within these limits.
pub spec data Objective { country: Country, model: Model, fires: List<Fire>, limits: List<Limit> }

pub spec fn objective_for(trial: Trial, limits: [Limit]) -> Objective {
  Objective { country: trial.country, model: trial.model, fires: trial.fires, limits }
}

// Whether these patches are an allowed plan, under which no shelter is reached by more fires than
// its limit allows. This is by the rules of spread, and not by anything that a search worked out.
pub spec fn Objective.is_met_by(self, patches: [PatchId]) -> Bool {
  opaque

  scene = scene_after(@country, @model, patches)
  is_allowed_plan(@country, patches) and every limit in @limits {
    limit.shelter < @country.shelters.size
      and count_at(scene, @fires, @country.shelters[limit.shelter]) <= limit.fires
  }
}

pub spec fn Objective.is_met_with(self, patches: [PatchId], included: [PatchId]) -> Bool {
  @is_met_by(patches) and every id in included { patches.has(id) }
}

pub spec fn Objective.can_be_met_in(self, days: Int, included: [PatchId]) -> Bool {
  any patches: List<PatchId> {
    @is_met_with(patches, included) and days_for_all(@country, patches) == days
  }
}

fn sort_best_first(edit outcomes: List<Outcome>, limits: [Limit]) {
  claim every outcome in outcomes {
    any given in old outcomes { identical(outcome, given) }
  }

  outcomes = best_first(outcomes, limits).map(at => outcomes[at])
}

// Best is the fewest fires over the limits, and then the fewest arrivals at shelters in all. Ties
// go to the plan whose most exposed shelter fares best, then to the one that takes fewer days, and
// then to earlier patches.
fn is_better(a: Outcome, a_score: Score, b: Outcome, b_score: Score) -> Bool {
  if a_score != b_score { return a_score < b_score }
  a.plan.patches.sorted() < b.plan.patches.sorted()
}

type Score = (Int, Int, Size, Size)

fn score(outcome: Outcome, limits: [Limit]) -> Score {
  reached = outcome.reached
  (over(limits, reached), reached.sum(), reached.max() else 0, outcome.plan.days)
}

fn best_first(outcomes: [Outcome], limits: [Limit]) -> List<Size> {
  claim has_every_position(result, outcomes.size)

  scores = outcomes.map(outcome => score(outcome, limits))
  var order = List.filled_by(outcomes.size, at => Size(at))

  // These are quick, and leave little for the full sort to do.
  order.sort_by_int(at => scores[at].1)
  order.sort_by_int(at => scores[at].0)
  order.sort_with((a, b) => is_better(outcomes[a], scores[a], outcomes[b], scores[b]))
  order
}

pub spec fn is_within(fewest: Size?, days: Int) -> Bool { fewest is some(least) and least <= days }

// The fewest days in which the limits are kept, by one of these plans or by an `earlier` one.
fn fewest_days_to_keep(limits: [Limit], outcomes: [Outcome], earlier: Size? = none) -> Size? {
  claim result == earlier or any outcome in outcomes {
    are_kept(limits, outcome.reached) and result == outcome.plan.days
  }

  claim if earlier is some(days) { is_within(result, days) }
  claim every outcome in outcomes {
    if are_kept(limits, outcome.reached) { is_within(result, outcome.plan.days) }
  }

  var fewest = earlier
  for outcome in outcomes {
    if fewest is some(days) and days <= outcome.plan.days { continue }
    if over(limits, outcome.reached) == 0 { fewest = outcome.plan.days }
  }

  fewest
}

// What came of trying some plans, whether a search found them or the rangers gave them.
pub data Ranking {
  no_clearing: Outcome,
  ranked: List<Outcome>,  // The plans that `listing` asks for, best first.
  listing: Listing,
  coverage: Coverage,
  included: List<PatchId> = [],  // Only plans with all of these patches were tried.
  fewest_days: Size? = none,     // Of any plan that was tried and keeps the limits.
}

// Whether each plan has the counts of all the fires, and the included patches. The days that keep
// the limits are those of a real plan.
pub spec fn Ranking.is_sound(self, objective: Objective) -> Bool {
  @no_clearing.plan.patches.is_empty()
    and @no_clearing.is_of(objective.country, objective.model, objective.fires)
    and are_of(@ranked, objective.country, objective.model, objective.fires)
    and all_include(@ranked, @included)
    and if @fewest_days is some(days) { objective.can_be_met_in(days, @included) }
}

// Whether no plan that has the included patches keeps the limits in fewer days than it gives.
pub spec fn Ranking.misses_nothing(self, objective: Objective) -> Bool {
  every patches: List<PatchId> {
    if objective.is_met_with(patches, @included) {
      is_within(@fewest_days, days_for_all(objective.country, patches))
    }
  }
}

// Ranks the rangers' own plans, and lists them all.
pub fn compare(
  country: Frozen<Country>,
  take plans: List<Plan>,
  edit trial: Trial,
  limits: [Limit],
) -> Ranking {
  proved require identical(trial.country, country)
  proved require every plan in plans { identical(plan.country, country) }
  spec objective = objective_for(old trial, limits)
  claim result.is_sound(objective) and result.coverage == :chosen

  no_clearing = trial.outcomes([Plan.no_clearing(country)])[0]
  var ranked = trial.outcomes(plans)
  sort_best_first(edit ranked, limits)
  fewest_days = fewest_days_to_keep(limits, ranked)
  Ranking { no_clearing, listing: :top(ranked.size), ranked, coverage: :chosen, fewest_days }
}

// Tries plans that add one patch to `start`, then two, and so on. Where there are more than about
// `tries` of one size, it tries those that add a patch to the best of the size before. It lists no
// plan that does as well without one of its added patches.
pub fn search(
  start: Plan,
  edit trial: Trial,
  limits: [Limit],
  tries: Size,
  listing: Listing,
) -> Ranking {
  proved require identical(trial.country, start.country)
  spec objective = objective_for(old trial, limits)
  claim trial.model == (old trial).model and trial.fires == (old trial).fires
  claim result.is_sound(objective) and result.included == start.patches
  claim if result.coverage is :all(_) { result.misses_nothing(objective) }

  no_clearing = trial.outcomes([Plan.no_clearing(start.country)])[0]
  var found = Ranking {
    no_clearing,
    ranked: [],
    listing,
    coverage: :all(0),
    included: start.patches,
  }

  var round = Round.first(start, edit trial, limits)

  // The included patches are a plan of their own, even if they change no count.
  if not start.patches.is_empty() {
    found.ranked = round.outcomes
    found.coverage = :all(1)
  }

  while not round.outcomes.is_empty() {
    invariant found.has_reached(round, objective) and found.included == start.patches

    found.fewest_days = round.fewest_days(limits, found.fewest_days)
    larger = round.next(edit trial, limits, tries)
    found.coverage = found.coverage.adding(larger.outcomes.size, larger.is_complete)
    merge(edit found.ranked, larger, limits, listing, outcome => has_idle_patch(outcome, round))
    round = larger
  }

  proof if found.coverage is :all(_) { empty_round_ends_the_search(found, round, objective) }
  found
}

// Where each plan is in its round, by its patches in order.
type Positions = Map<List<PatchId>, Size>

// Plans that each add `size` patches to the included ones.
type Round {
  size: Size,
  outcomes: List<Outcome>,
  order: List<Size>,  // The outcomes' positions, best first.
  positions: Positions,
  is_complete: Bool,  // Whether no allowed plan was left out of this round or an earlier one.
  objective: ProofOnly<Objective>,
  included: ProofOnly<List<PatchId>>,
}
  claim are_of(@outcomes, @objective.country, @objective.model, @objective.fires)
  claim all_include(@outcomes, @included) and has_every_position(@order, @outcomes.size)
  claim if @is_complete {
    has_every_plan(@outcomes, @objective.country, @included, @size)
  }

fn Round.first(start: Plan, edit trial: Trial, limits: [Limit]) -> Round {
  proved require identical(trial.country, start.country)
  claim identical(result.objective, objective_for(old trial, limits))
    and identical(result.objective, objective_for(trial, limits))
  claim result.included == start.patches and result.size == 0 and result.is_complete

  Round {
    size: 0,
    outcomes: trial.outcomes([start]),
    order: [0],
    positions: Map.of_pairs([(start.patches.sorted(), 0)]),
    is_complete: true,
    objective: proof_only(objective_for(trial, limits)),
    included: proof_only(start.patches),
  }
}

// Tries the plans that have one more patch.
fn Round.next(self, edit trial: Trial, limits: [Limit], tries: Size) -> Round {
  proved require identical(@objective, objective_for(trial, limits))
  claim identical(result.objective, @objective)
    and identical(@objective, objective_for(trial, limits))
  claim result.included == @included and result.size == @size + 1

  Larger { plans, positions, is_complete } = larger_plans(@outcomes, @order, tries)
  spec tried = plans
  outcomes = trial.outcomes(plans)
  proof if @is_complete and is_complete {
    next_round_has_every_plan(
      @outcomes, @order, tried, outcomes, @objective.country, @included, @size,
    )
  }

  Round {
    size: @size + 1,
    order: best_first(outcomes, limits),
    outcomes,
    positions,
    is_complete: @is_complete and is_complete,
    objective: @objective,
    included: @included,
  }
}

// The fewest days in which the limits are kept, in this round or an `earlier` one.
fn Round.fewest_days(self, limits: [Limit], earlier: Size?) -> Size? {
  proved require limits == @objective.limits
  claim result == earlier or (result is some(days) and @objective.can_be_met_in(days, @included))
  claim if @is_complete and covers_plans_below(earlier, @objective, @included, @size) {
    covers_plans_below(result, @objective, @included, @size + 1)
  }

  // The round's counts say just which of its plans keep the limits.
  proof counts_decide_the_objective(@objective, @outcomes)
  fewest = fewest_days_to_keep(limits, @outcomes, earlier)
  proof if @is_complete and covers_plans_below(earlier, @objective, @included, @size) {
    round_covers_its_size(@objective, @outcomes, @included, @size, earlier, fewest)
  }

  fewest
}

// Merges a round's plans into those that are listed so far. `listed` is best first. `is_idle` is
// slow, so it's only asked about a plan that has won a place.
fn merge(
  edit listed: List<Outcome>,
  round: Round,
  limits: [Limit],
  listing: Listing,
  is_idle: fn(Outcome) -> Bool,
) {
  claim every outcome in listed {
    (any given in old listed { identical(outcome, given) })
      or any given in round.outcomes { identical(outcome, given) }
  }

  var earlier = replace(edit listed, [])
  earlier.reverse()
  for at in round.order {
    outcome = round.outcomes[at]
    own_score = score(outcome, limits)
    while earlier.last() is some(best)
        and is_better(best, score(best, limits), outcome, own_score) {
      higher = earlier.remove(earlier.size - 1)
      if is_listed(listing, higher, above: listed) { listed.push(higher) }
    }

    if is_listed(listing, outcome, above: listed) and not is_idle(outcome) { listed.push(outcome) }
  }

  while earlier.pop() is some(lower) {
    if is_listed(listing, lower, above: listed) { listed.push(lower) }
  }
}

// `above` has the listed plans that rank higher, best first. A plan is the highest for some number
// of days just if it needs fewer than any of those.
fn is_listed(listing: Listing, outcome: Outcome, above: [Outcome]) -> Bool {
  match listing {
    :top(count) => above.size < count
    :by_days => above.is_empty() or outcome.plan.days < above[above.size - 1].plan.days
  }
}

data Larger { plans: List<Plan> = [], positions: Positions = Map(), is_complete: Bool = false }

// Adds each possible patch to each plan in turn, until there are `tries` new plans. Also says
// whether that's all of them. `order` has the round's plans, best first.
fn larger_plans(round: [Outcome], order: [Size], tries: Size) -> Larger {
  claim every plan in result.plans {
    any outcome in round {
      identical(plan.country, outcome.plan.country) and plan.includes(outcome.plan.patches)
    }
  }

  claim if result.is_complete { extends_all(result.plans, round, order) }

  var larger = Larger {}, key = List<PatchId>()
  turns = in_turns_by_days(round, order)
  for done, at in turns {
    plan = round[at].plan
    has_room = larger.plans.size < tries
    patches = plan.patches.sorted()
    for id in 0..plan.country.patches.size {
      invariant not larger.is_complete and larger.has_true_positions()
      invariant has_extensions(larger.plans, plan, id)
      invariant extends_all(larger.plans, round, turns[..done])

      if plan.refusal(id) is not none { continue }
      key.clear()
      key.extend(patches)
      key.insert(patches.count(other => other < id), id)
      prove is_permutation(key, plan.patches + [id])
      if larger.positions.has(key) { continue }
      if not has_room { return larger }
      larger.positions[key] = larger.plans.size
      larger.plans.push(plan.adding(id) catch _ { panic("the patch wasn't refused") })
    }
  }

  larger.is_complete = true
  larger
}

// The best plan for each number of days, then the second best for each, and so on. A plan that has
// used more days usually does better, but has fewer left, so it mustn't crowd out the others.
fn in_turns_by_days(round: [Outcome], order: [Size]) -> List<Size> {
  claim is_permutation(result, order)

  var seen = Map<Size, Int>(), turns = List.filled(round.size, 0)
  for at in order {
    edit count = seen.get_or_insert(round[at].plan.days, 0)
    turns[at] = count
    count += 1
  }

  order.sorted_by(at => turns[at])
}

// `smaller` has the plans that were tried with one patch fewer. They all have the included patches,
// so none of those is ever idle.
fn has_idle_patch(outcome: Outcome, smaller: Round) -> Bool {
  patches = outcome.plan.patches.sorted()
  patches.any(id => {
    smaller.positions.get(patches.filter(other => other != id)) is some(at)
      and smaller.outcomes[at].reached == outcome.reached
  })
}
