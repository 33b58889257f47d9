// Why what a search says about keeping the limits is true.
//
// A plan's size here is the number of patches that it adds to the included ones. While a search is
// complete, each round has every allowed plan of its size. An allowed plan without its last patch
// is still allowed, so that carries over to the next round, and after an empty round there's no
// larger plan left.
part of search

pub proof fn counts_decide_the_objective(objective: Objective, outcomes: [Outcome]) {
  require are_of(outcomes, objective.country, objective.model, objective.fires)

  claim every outcome in outcomes {
    are_kept(objective.limits, outcome.reached) == objective.is_met_by(outcome.plan.patches)
      and outcome.plan.days == days_for_all(objective.country, outcome.plan.patches)
  }
}

spec fn has_every_position(order: [Size], size: Int) -> Bool {
  every at in 0..size {
    any listed in order { listed == at }
  }
}

// Whether a round has every allowed plan that adds this many patches, in some order of the patches.
spec fn has_every_plan(round: [Outcome], country: Country, included: [PatchId], size: Int) -> Bool {
  opaque

  every added: List<PatchId> {
    if added.size == size and is_allowed_plan(country, included + added) {
      any outcome in round { is_permutation(outcome.plan.patches, included + added) }
    }
  }
}

// Whether no plan that adds fewer patches than `size` keeps the limits in fewer days than `fewest`.
spec fn covers_plans_below(
  fewest: Size?,
  objective: Objective,
  included: [PatchId],
  size: Int,
) -> Bool {
  every added: List<PatchId> {
    if added.size < size and objective.is_met_by(included + added) {
      is_within(fewest, days_for_all(objective.country, included + added))
    }
  }
}

// Whether a ranking is right so far, as a search comes to this round.
spec fn Ranking.has_reached(self, round: Round, objective: Objective) -> Bool {
  @is_sound(objective)
    and identical(round.objective, objective)
    and round.included == @included
    and if @coverage is :all(_) {
      round.is_complete and covers_plans_below(@fewest_days, objective, @included, round.size)
    }
}

spec fn can_add(plan: Plan, id: Int) -> Bool {
  is_allowed(plan.country, id)
    and not plan.patches.has(id)
    and plan.days + plan.country.patches[id].days <= plan.country.workdays
}

// Whether `plans` has each way of adding a patch to this plan, of those numbered below `end`.
spec fn has_extensions(plans: [Plan], plan: Plan, end: Int) -> Bool {
  every id: PatchId {
    if id < end and can_add(plan, id) {
      any larger in plans { is_permutation(larger.patches, plan.patches + [id]) }
    }
  }
}

// Whether `plans` has every way of adding a patch to the round's plans at these positions.
spec fn extends_all(plans: [Plan], round: [Outcome], positions: [Size]) -> Bool {
  every at in positions {
    at < round.size and has_extensions(plans, round[at].plan, round[at].plan.country.patches.size)
  }
}

spec fn Larger.has_true_positions(self) -> Bool {
  every key, at in @positions { at < @plans.size and is_permutation(@plans[at].patches, key) }
}

proof fn order_of_patches_is_ignored(objective: Objective, a: [PatchId], b: [PatchId]) {
  require is_permutation(a, b)
  claim objective.is_met_by(a) == objective.is_met_by(b)
  claim days_for_all(objective.country, a) == days_for_all(objective.country, b)

  country = objective.country
  permutation_distinct(a, b, id => id)
  map_same(
    range_list(0, country.land.fuels.size),
    cell => rate_after(country, a, cell),
    cell => rate_after(country, b, cell),
  )
}

proof fn round_covers_its_size(
  objective: Objective,
  round: [Outcome],
  included: [PatchId],
  size: Int,
  earlier: Size?,
  fewest: Size?,
) {
  require has_every_plan(round, objective.country, included, size)
  require covers_plans_below(earlier, objective, included, size)
  require if earlier is some(days) { is_within(fewest, days) }
  require every outcome in round {
    if objective.is_met_by(outcome.plan.patches) {
      is_within(fewest, days_for_all(objective.country, outcome.plan.patches))
    }
  }

  claim covers_plans_below(fewest, objective, included, size + 1)

  prove every added: List<PatchId> {
    if added.size == size and objective.is_met_by(included + added) {
      is_within(fewest, days_for_all(objective.country, included + added))
    }
  } by {
    patches = included + added
    if round.first_where(outcome => is_permutation(outcome.plan.patches, patches)) is some(same) {
      order_of_patches_is_ignored(objective, same.plan.patches, patches)
    }
  }
}

proof fn part_of_a_plan_is_allowed(
  country: Country,
  included: [PatchId],
  added: [PatchId],
  size: Int,
) {
  require is_allowed_plan(country, included + added), 0 <= size <= added.size
  claim is_allowed_plan(country, included + added[..size])
}

proof fn next_round_has_every_plan(
  round: [Outcome],
  order: [Size],
  plans: [Plan],
  larger: [Outcome],
  country: Country,
  included: [PatchId],
  size: Int,
) {
  require size >= 0, has_every_plan(round, country, included, size)
  require has_every_position(order, round.size)
  require every outcome in round { identical(outcome.plan.country, country) }
  require extends_all(plans, round, order), identical(larger.map(outcome => outcome.plan), plans)

  claim has_every_plan(larger, country, included, size + 1)

  prove every added: List<PatchId> {
    if added.size == size + 1 and is_allowed_plan(country, included + added) {
      any outcome in larger { is_permutation(outcome.plan.patches, included + added) }
    }
  } by {
    (patches, fewer, last) = (included + added, included + added[..size], added[size])
    prove patches == fewer + [last]
    prove any outcome in round { is_permutation(outcome.plan.patches, fewer) }
    if round.find_where(outcome => is_permutation(outcome.plan.patches, fewer)) is some(at) {
      plan = round[at].plan
      prove plan.days == days_for_all(country, fewer)
      prove can_add(plan, last)
      prove has_extensions(plans, plan, country.patches.size)
      prove is_permutation(plan.patches + [last], patches)
    }
  }
}

proof fn no_plan_is_larger(country: Country, included: [PatchId], size: Int) {
  require size >= 0, has_every_plan([], country, included, size)
  claim every added: List<PatchId> {
    if is_allowed_plan(country, included + added) { added.size < size }
  } by {
    if added.size >= size { part_of_a_plan_is_allowed(country, included, added, size) }
  }
}

// A plan that has the included patches, in any places, is those patches and then some added ones.
proof fn included_patches_can_come_first(objective: Objective, included: [PatchId], fewest: Size?) {
  require included.all_distinct(id => id)
  require every added: List<PatchId> {
    if objective.is_met_by(included + added) {
      is_within(fewest, days_for_all(objective.country, included + added))
    }
  }

  claim every patches: List<PatchId> {
    if objective.is_met_with(patches, included) {
      is_within(fewest, days_for_all(objective.country, patches))
    }
  } by {
    if objective.is_met_with(patches, included) {
      added = patches.filter(id => not included.has(id))
      prove patches.all_distinct(id => id)
      prove is_permutation(patches, included + added)
      order_of_patches_is_ignored(objective, patches, included + added)
    }
  }
}

proof fn empty_round_ends_the_search(found: Ranking, round: Round, objective: Objective) {
  require found.has_reached(round, objective), found.coverage is :all(_), round.outcomes.is_empty()
  require found.included.all_distinct(id => id)
  claim found.misses_nothing(objective)

  no_plan_is_larger(objective.country, found.included, round.size)
  included_patches_can_come_first(objective, found.included, found.fewest_days)
}
