import random
import ./commands
import ./site { Site }
import ./worlds { any_country, any_world }

// Every set of patches that the rules allow, by its bits. It doesn't ask a Plan what's allowed.
fn allowed_sets(country: Country) -> List<List<PatchId>> {
  ids = List.filled_by(country.patches.size, id => PatchId(id))
  List.filled_by(1 << ids.size, bits => ids.filter(id => ((bits >> id) & 1) == 1)).filter(set => {
    cells = set.flat_map(id => copy country.patches[id].cells)
    set.sum(id => country.patches[id].days) <= country.workdays
      and not cells.any(cell => country.protected.has(cell))
      and not country.shelters.any(shelter => cells.any(cell => shelter.cells.has(cell)))
  })
}

fn plan_of(country: Frozen<Country>, ids: [PatchId]) -> Plan {
  var plan = Plan.no_clearing(country)
  for id in ids { plan = plan.adding(id) }
  plan
}

fn search_site(site: Site, tries: Size, listing: Listing, included: [PatchId] = []) -> Ranking {
  var trial = Trial(site.country, site.model, site.fires)
  search(plan_of(site.country, included), edit trial, site.limits, tries, listing)
}

// A search calls itself complete just if it has tried as many plans as there are.
fn expect_true_coverage(coverage: Coverage, plans: Int) {
  expect coverage == :all(plans) or (coverage is :part(tried) and tried < plans)
}

// These searches share a trial, so the second starts with all that the first has learnt.
test "a search lists only allowed plans, and a complete one finds the best" (seed: Int, tries: u8) {
  world = any_world(seed, 7, 8, [4, 15, 300])
  country = Frozen.of(any_country(seed, world.land, 5))
  var trial = Trial(country, world.model, world.fires)
  found = search(Plan.no_clearing(country), edit trial, [], 1 + tries % 12, :top(32))

  allowed = allowed_sets(country)
  expect_true_coverage(found.coverage, allowed.size - 1)
  expect found.ranked.all(outcome => allowed.has(outcome.plan.patches.sorted()))
  expect found.ranked.map(outcome => outcome.reached.sum()).is_sorted()
  expect search(Plan.no_clearing(country), edit trial, [], 1 + tries % 12, :top(2)).ranked
      .map(outcome => outcome.plan.patches)
    == found.ranked.first_items(2).map(outcome => outcome.plan.patches)
  if found.coverage is :all(_) {
    best = found.ranked.first() else found.no_clearing
    expect best.reached.sum()
      == trial.outcomes(allowed.map(ids => plan_of(country, ids)))
        .map(outcome => outcome.reached.sum())
        .min()
  }
}

// The tests below work from every allowed plan's counts, by the words of README.md and NOTES.md.
data Choice { patches: List<PatchId>, days: Int, over: Int, reached: List<Size> }

data Drawn { site: Site, choices: List<Choice> }

// Six patches over three to five strips of grass, where some shelters have limits. Patches may take
// no days, repeat each other's work or touch a shelter.
fn drawn_site(seed: Int) -> Drawn {
  var rng = random.new(seed), percents = List<Int?>()
  strips = rng.between(3, 5)
  var text = "cell-metres 1\nspells 1\nworkdays {rng.below(9)}\nfuel g 60 0\nfuel . 0 0\n"
  text.add("fuel-map\n" + "gggggg\n......\n".repeat(strips) + "end\n")
  for at in 0..strips {
    text.add("shelter s{at} 1,{2 * at + 1}\n")
    for _ in 0..rng.between(1, 4) { text.add("fire {rng.between(3, 6)},{2 * at + 1} 0\n") }
    percents.push(if rng.below(2) == 0 { rng.below(30) } else { none })
    if percents[at] is some(percent) { text.add("limit s{at} {percent}%\n") }
  }

  for at in 0..6 {
    text.add("patch p{at} {rng.below(4)} {rng.between(1, 4)},{2 * rng.below(strips) + 1}\n")
  }

  site = Site.read(text)
  var trial = Trial(site.country, site.model, site.fires)
  plans = allowed_sets(site.country).map(ids => plan_of(site.country, ids))
  choices = trial.outcomes(plans).map(outcome => {
    var excess = 0
    for at, count in outcome.reached {
      percent = percents[at] else continue
      for nth in 1..=count {
        if 100 * nth > percent * site.fires.size { excess += 1 }
      }
    }

    Choice {
      patches: outcome.plan.patches,
      days: outcome.plan.days,
      over: excess,
      reached: outcome.reached,
    }
  })

  Drawn { site, choices }
}

// Each test runs with no patches included, and with those of an allowed plan, last patch first.
fn Drawn.each_included(self, pick: u8) -> List<PatchId> {
  @choices[each(0, pick % @choices.size)].patches.reversed()
}

// The allowed plans that have all of these patches. The first has no others.
fn Drawn.choices_with(self, included: [PatchId]) -> List<Choice> {
  @choices.filter(choice => included.all(id => choice.patches.has(id)))
}

fn Ranking.patches(self) -> List<List<PatchId>> {
  @ranked.map(outcome => outcome.plan.patches.sorted())
}

test "a complete search ranks every allowed plan that has no idle patch" (seed: Int, pick: u8) {
  drawn = drawn_site(seed)
  included = drawn.each_included(pick)
  plans = drawn.choices_with(included).filter(choice => not choice.patches.is_empty())
  useful = plans.filter(choice => {
    not choice.patches.any(idle => {
      not included.has(idle) and drawn.choices.any(other => {
        other.patches == choice.patches.filter(id => id != idle) and other.reached == choice.reached
      })
    })
  })

  ranking = useful.sorted_by(choice => {
    (
      choice.over,
      choice.reached.sum(),
      choice.reached.max() else 0,
      choice.days,
      copy choice.patches,
    )
  })

  found = search_site(drawn.site, 64, :top(64), included)
  expect found.patches() == ranking.map(choice => choice.patches)
  expect found.coverage == :all(plans.size)
}

test "even a partial search ranks the included patches alone, and no plan without them" (
  seed: Int,
  pick: u8,
  tries: u8,
) {
  drawn = drawn_site(seed)
  included = drawn.each_included(pick)
  choices = drawn.choices_with(included)
  found = search_site(drawn.site, 1 + tries % 8, :top(64), included)
  expect found.no_clearing.reached == drawn.choices[0].reached
  expect found.patches().has(included.sorted()) == not included.is_empty()
  expect_true_coverage(found.coverage, choices.count(choice => not choice.patches.is_empty()))
  for outcome in found.ranked {
    expect choices.any(choice => {
      (choice.patches, choice.days, choice.reached)
        == (outcome.plan.patches.sorted(), outcome.plan.days, outcome.reached)
    })
  }
}

test "the days that a search gives are enough for an allowed plan, and a complete one's are the fewest" (
  seed: Int,
  pick: u8,
  tries: u8,
) {
  drawn = drawn_site(seed)
  included = drawn.each_included(pick)
  enough =
    drawn.choices_with(included).filter(choice => choice.over == 0).map(choice => choice.days)
  found = search_site(drawn.site, 1 + tries % 20, :top(1), included)
  if found.fewest_days is some(days) { expect enough.has(days) }
  if found.coverage is :all(_) { expect found.fewest_days == enough.min() }
}

// A reader takes a verdict to be about every plan that has the patches that it names.
test "a report's verdict on the limits is true as it's worded" (seed: Int, pick: u8, tries: u8) {
  drawn = drawn_site(seed)
  if drawn.site.limits.is_empty() { return }
  included = drawn.each_included(pick)
  written: Text? = if included.is_empty() { none } else { included.map(id => "p{id}").join("+") }
  report =
    commands.report_on(drawn.site, :search(written, each(1 + tries % 4, 64), :top(1)), :rangers)
  verdict = report.cut_text("Total.\n").1?.lines().first() else panic("there's no verdict")

  names = included.sorted().map(id => "p{id}").join("+")
  scope = if included.is_empty() { "" } else { " with {names}" }
  enough =
    drawn.choices_with(included).filter(choice => choice.over == 0).map(choice => choice.days)
  kept_in = enough.sorted().map(days => {
    "The limits can be kept in {days.with_noun("workday", "workdays")}{scope}."
  })

  if drawn.choices[0].over == 0 {
    expect verdict == "The limits are kept with nothing cleared."
  } else if report.contains("Only some allowed plans") {
    expect kept_in.has(verdict) or verdict == "No plan{scope} that was tried keeps the limits."
  } else {
    expect verdict == (kept_in.first() else "No allowed plan{scope} keeps the limits.")
  }
}

test "days lists the highest plan in the whole ranking for each number of days" (
  seed: Int,
  pick: u8,
  tries: u8,
) {
  drawn = drawn_site(seed)
  included = drawn.each_included(pick)
  whole = search_site(drawn.site, 1 + tries % 20, :top(64), included)
  var highest = List<List<PatchId>>()
  for days in 0..=drawn.site.country.workdays {
    outcome = whole.ranked.first_where(outcome => outcome.plan.days <= days) else continue
    highest.push_unique(outcome.plan.patches.sorted())
  }

  found = search_site(drawn.site, 1 + tries % 20, :by_days, included)
  expect found.patches().reversed() == highest
  expect (found.coverage, found.fewest_days) == (whole.coverage, whole.fewest_days)
}

// A shelter at each end of nine cells, and a fire in the middle. Clearing stops it dead.
const nine_cells = """
  cell-metres 1
  spells 1
  workdays 5
  fuel g 60 0
  fuel-map
  ggggggggg
  end
  shelter west-end 1,1
  shelter east-end 9,1
  patch west-slow 3 3,1
  patch west-quick 1 4,1
  patch east 2 7,1
  fire 5,1 0
  """

test "cheaper plans win ties, and plans with an idle patch aren't listed" {
  found = search_site(Site.read(nine_cells), 10, :top(10))
  expect (found.no_clearing.reached, found.coverage) == ([1, 1], :all(6))
  expect found.patches() == [[1, 2], [0, 2], [1], [2], [0]]
}

test "of two plans with the same total, the one that leaves no shelter far behind is first" {
  plan = Plan.no_clearing(Site.read(nine_cells).country)
  var outcomes: List<Outcome> = [
    Outcome { plan, reached: [0, 10] },
    Outcome { plan, reached: [5, 5] },
  ]
  sort_best_first(edit outcomes, [])
  expect outcomes[0].reached == [5, 5]
}

test "the fewest fires over the limits come first, and the total breaks ties" {
  plan = Plan.no_clearing(Site.read(nine_cells).country)
  counts: List<List<Size>> = [[5, 0], [3, 9], [4, 1], [0, 11], [4, 0]]
  var outcomes = counts.map(reached => Outcome { plan, reached })
  sort_best_first(edit outcomes, [Limit(0, 33, 12)])
  expect outcomes.map(outcome => outcome.reached) == [[0, 11], [3, 9], [4, 0], [4, 1], [5, 0]]
}

// A patch that keeps some fires from a shelter of its own, whatever else is cleared.
data Job { days: Size, fires: Size }

// Each job has a strip of grass to itself, with rock between the strips.
fn site_for(jobs: [Job], workdays: Size) -> Site {
  var text = "cell-metres 1\nspells 1\nworkdays {workdays}\nfuel g 60 0\nfuel . 0 0\n"
  text.add("fuel-map\n" + "ggg\n...\n".repeat(jobs.size) + "end\n")
  for at, job in jobs {
    row = 2 * at + 1
    text.add("shelter s{at} 1,{row}\npatch p{at} {job.days} 2,{row}\n")
    text.add("fire 3,{row} 0\n".repeat(job.fires))
  }

  Site.read(text)
}

// How many fires the first plan in the ranking stops.
fn most_stopped(site: Site, tries: Size) -> Int {
  found = search_site(site, tries, :top(1))
  found.no_clearing.reached.sum() - found.ranked[0].reached.sum()
}

test "long jobs don't crowd out short ones that do more in the same days" {
  jobs = List.filled(6, Job { days: 4, fires: 3 }) + List.filled(8, Job { days: 1, fires: 2 })
  expect most_stopped(site_for(jobs, workdays: 8), tries: 42) == 16
}

test "a partial search builds on the plans that are least over the limits" {
  jobs = List.filled(6, Job { days: 1, fires: 5 }) + List.filled(3, Job { days: 1, fires: 1 })
  site = site_for(jobs, workdays: 3)
  limits = [6, 7, 8].map(shelter => Limit(shelter, 0, site.fires.size))
  found = search_site(Site { ..site, limits }, 1, :top(1))
  expect found.coverage is :part(_) and found.ranked[0].plan.patches.sorted() == [6, 7, 8]
}

// With two lengths of job, the best plan has some number of the best long ones, and as many of the
// best short ones as still fit.
test "a search that can't try every plan still spends the days best, where jobs are independent" (
  seed: Int,
) {
  var rng = random.new(seed)
  (short_days, workdays) = (rng.between(1, 2), rng.between(8, 11))
  long_days = short_days + rng.between(2, 4)
  short = List.filled_by(8, _ => Job { days: short_days, fires: rng.between(1, 3) })
  long = List.filled_by(6, _ => Job { days: long_days, fires: rng.between(1, 6) })
  var jobs = short + long
  rng.shuffle(edit jobs)

  totals = List.filled_by(workdays / long_days + 1, count => {
    stopped_by_best(long, count)
      + stopped_by_best(short, (workdays - count * long_days) / short_days)
  })

  // That's enough tries to build on one plan for each number of long jobs.
  expect most_stopped(site_for(jobs, workdays), tries: totals.size * jobs.size) == totals.max()
}

fn stopped_by_best(jobs: [Job], count: Size) -> Int {
  jobs.map(job => job.fires).sorted().last_items(count).sum()
}
