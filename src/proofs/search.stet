// Why what a search says about keeping the limits is true.
//
// A plan's size here is the number of patches that it adds to the promised ones. While a search is
// complete, each round has every allowed plan of its size. An allowed plan without its last patch
// is still allowed, so that carries over to the next round, and after an empty round there's no
// larger plan left.
part of search

pub proof fn counts_settle_the_question(question: Question, outcomes: [Outcome]) {
  require are_of(outcomes, question.country, question.model, question.fires)

  claim every outcome in outcomes {
    are_kept(question.limits, outcome.reached) == question.is_met_by(outcome.plan.patches)
      and outcome.plan.days == days_for_all(question.country, outcome.plan.patches)
  }
}

spec fn has_every_position(order: [Size], size: Int) -> Bool {
  every at in 0..size {
    any listed in order { listed == at }
  }
}

// Whether a round has every allowed plan that adds this many patches, in some order of the patches.
spec fn has_every_plan(round: [Outcome], country: Country, promised: [PatchId], size: Int) -> Bool {
  opaque

  every added: List<PatchId> {
    if added.size == size and is_allowed_plan(country, promised + added) {
      any outcome in round { is_permutation(outcome.plan.patches, promised + added) }
    }
  }
}

// Whether no plan that adds fewer patches than `size` keeps the limits in fewer days than `fewest`.
spec fn covers_plans_below(
  fewest: Size?,
  question: Question,
  promised: [PatchId],
  size: Int,
) -> Bool {
  every added: List<PatchId> {
    if added.size < size and question.is_met_by(promised + added) {
      is_within(fewest, days_for_all(question.country, promised + added))
    }
  }
}

// Whether a ranking is right so far, as a search comes to this round.
spec fn Ranking.has_reached(self, round: Round, question: Question) -> Bool {
  @is_sound(question)
    and identical(round.question, question)
    and round.included == @included
    and if @coverage is :all(_) {
      round.is_complete and covers_plans_below(@fewest_days, question, @included, round.size)
    }
}

spec fn can_add(plan: Plan, id: Int) -> Bool {
  is_allowed(plan.country, id)
    and not plan.patches.has(id)
    and plan.days + plan.country.patches[id].days <= plan.country.workdays
}

// Whether `plans` has each way of adding a patch to this plan, of those numbered below `end`.
spec fn has_extensions(plans: [Plan], plan: Plan, end: Int) -> Bool {
  every id: PatchId {
    if id < end and can_add(plan, id) {
      any larger in plans { is_permutation(larger.patches, plan.patches + [id]) }
    }
  }
}

// Whether `plans` has every way of adding a patch to the round's plans at these positions.
spec fn extends_all(plans: [Plan], round: [Outcome], positions: [Size]) -> Bool {
  every at in positions {
    at < round.size and has_extensions(plans, round[at].plan, round[at].plan.country.patches.size)
  }
}

spec fn Larger.has_true_positions(self) -> Bool {
  every key, at in @positions { at < @plans.size and is_permutation(@plans[at].patches, key) }
}

proof fn order_of_patches_is_ignored(question: Question, a: [PatchId], b: [PatchId]) {
  require is_permutation(a, b)
  claim question.is_met_by(a) == question.is_met_by(b)
  claim days_for_all(question.country, a) == days_for_all(question.country, b)

  country = question.country
  permutation_distinct(a, b, id => id)
  map_same(
    range_list(0, country.land.fuels.size),
    cell => rate_after(country, a, cell),
    cell => rate_after(country, b, cell),
  )
}

proof fn round_covers_its_size(
  question: Question,
  round: [Outcome],
  promised: [PatchId],
  size: Int,
  earlier: Size?,
  fewest: Size?,
) {
  require has_every_plan(round, question.country, promised, size)
  require covers_plans_below(earlier, question, promised, size)
  require if earlier is some(days) { is_within(fewest, days) }
  require every outcome in round {
    if question.is_met_by(outcome.plan.patches) {
      is_within(fewest, days_for_all(question.country, outcome.plan.patches))
    }
  }

  claim covers_plans_below(fewest, question, promised, size + 1)

  prove every added: List<PatchId> {
    if added.size == size and question.is_met_by(promised + added) {
      is_within(fewest, days_for_all(question.country, promised + added))
    }
  } by {
    patches = promised + added
    if round.first_where(outcome => is_permutation(outcome.plan.patches, patches)) is some(same) {
      order_of_patches_is_ignored(question, same.plan.patches, patches)
    }
  }
}

proof fn part_of_a_plan_is_allowed(
  country: Country,
  promised: [PatchId],
  added: [PatchId],
  size: Int,
) {
  require is_allowed_plan(country, promised + added), 0 <= size <= added.size
  claim is_allowed_plan(country, promised + added[..size])
}

proof fn next_round_has_every_plan(
  round: [Outcome],
  order: [Size],
  plans: [Plan],
  larger: [Outcome],
  country: Country,
  promised: [PatchId],
  size: Int,
) {
  require size >= 0, has_every_plan(round, country, promised, size)
  require has_every_position(order, round.size)
  require every outcome in round { identical(outcome.plan.country, country) }
  require extends_all(plans, round, order), identical(larger.map(outcome => outcome.plan), plans)

  claim has_every_plan(larger, country, promised, size + 1)

  prove every added: List<PatchId> {
    if added.size == size + 1 and is_allowed_plan(country, promised + added) {
      any outcome in larger { is_permutation(outcome.plan.patches, promised + added) }
    }
  } by {
    (patches, fewer, last) = (promised + added, promised + added[..size], added[size])
    prove patches == fewer + [last]
    prove any outcome in round { is_permutation(outcome.plan.patches, fewer) }
    if round.find_where(outcome => is_permutation(outcome.plan.patches, fewer)) is some(at) {
      plan = round[at].plan
      prove plan.days == days_for_all(country, fewer)
      prove can_add(plan, last)
      prove has_extensions(plans, plan, country.patches.size)
      prove is_permutation(plan.patches + [last], patches)
    }
  }
}

proof fn no_plan_is_larger(country: Country, promised: [PatchId], size: Int) {
  require size >= 0, has_every_plan([], country, promised, size)
  claim every added: List<PatchId> {
    if is_allowed_plan(country, promised + added) { added.size < size }
  } by {
    if added.size >= size { part_of_a_plan_is_allowed(country, promised, added, size) }
  }
}

// A plan that has the promised patches, in any places, is those patches and then some added ones.
proof fn promised_patches_can_come_first(question: Question, promised: [PatchId], fewest: Size?) {
  require promised.all_distinct(id => id)
  require every added: List<PatchId> {
    if question.is_met_by(promised + added) {
      is_within(fewest, days_for_all(question.country, promised + added))
    }
  }

  claim every patches: List<PatchId> {
    if question.is_met_with(patches, promised) {
      is_within(fewest, days_for_all(question.country, patches))
    }
  } by {
    if question.is_met_with(patches, promised) {
      added = patches.filter(id => not promised.has(id))
      prove patches.all_distinct(id => id)
      prove is_permutation(patches, promised + added)
      order_of_patches_is_ignored(question, patches, promised + added)
    }
  }
}

proof fn empty_round_ends_the_search(found: Ranking, round: Round, question: Question) {
  require found.has_reached(round, question), found.coverage is :all(_), round.outcomes.is_empty()
  require found.included.all_distinct(id => id)
  claim found.misses_nothing(question)

  no_plan_is_larger(question.country, found.included, round.size)
  promised_patches_can_come_first(question, found.included, found.fewest_days)
}
