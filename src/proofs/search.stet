// Why what a search says about keeping the limits is true.
part of search

pub proof fn counts_settle_the_question(question: Question, outcomes: [Outcome]) {
  require are_of(outcomes, question.country, question.model, question.fires)

  claim every outcome in outcomes {
    are_kept(question.limits, outcome.reached) == question.is_met_by(outcome.plan.patches)
      and outcome.plan.days == days_for_all(question.country, outcome.plan.patches)
  }
}
