// What each command does, from a site to the text that it prints.
import parallel
import ./findings { Findings, Listing, Prospect, shelter_label }
import ./lanes { Pack }
import ./picture
import ./plain
import ./plans { PatchId, Plan, days_for_all }
import ./reports { Readers, findings_of, report }
import ./search { Question }
import ./site { Site, is_followed_for }
import ./spread { Crossings }
import ./terrain { Terrain }
import ./ticks { Ticks }
import ./trial { Outcome, Trial, surroundings }
import ./vectors { lane_count }

// The command line asks for something that the site doesn't have or doesn't allow.
pub data Refused { message: Text }

// Whether each row of a report has the counts of all the site's fires, under that row's plan.
spec fn are_true_of(site: Site, fire_count: Size, no_clearing: Outcome, ranked: [Outcome]) -> Bool {
  fire_count == site.fires.size
    and no_clearing.plan.patches.is_empty()
    and no_clearing.is_of(site.country, site.model, site.fires)
    and search.are_of(ranked, site.country, site.model, site.fires)
}

spec fn question_of(site: Site) -> Question {
  Question { country: site.country, model: site.model, fires: site.fires, limits: site.limits }
}

// Whether what a report says about keeping the limits is true of the patches that it names.
spec fn is_true_of(site: Site, findings: Findings, prospect: Prospect) -> Bool {
  (question, included) = (question_of(site), findings.included)
  match prospect {
    :kept_already => question.is_met_by([])
    :kept_in(days) => question.can_be_met_in(days, included)
      and if findings.coverage is :all(_) {
        every patches: List<PatchId> {
          if question.is_met_with(patches, included) { days <= days_for_all(site.country, patches) }
        }
      }
    :impossible => every patches: List<PatchId> { not question.is_met_with(patches, included) }
    :not_found => true
  }
}

// Whether these patches take in all those that a plan names.
spec fn has_all_named(site: Site, patches: [PatchId], written: Str) -> Bool {
  opaque

  every name in written.split('+').remaining() {
    any id in patches {
      id < site.country.patches.size and site.country.patches[id].name == name
    }
  }
}

proof fn larger_plan_has_all_named(site: Site, plan: Plan, patches: [PatchId], written: Str) {
  require has_all_named(site, plan.patches, written), every id in plan.patches { patches.has(id) }
  claim has_all_named(site, patches, written)
}

// This serves `days` too, which only lists other plans from the same ranking.
pub fn rank(
  site: Site,
  written_plan: Text?,
  listing: Listing,
  tries: Size,
  readers: Readers,
) -> Text {
  claim before findings_of(count, minutes, ticks, nothing, ranked, _, _, _, _, _) {
    are_true_of(site, count, nothing, ranked)
      and is_followed_for(site.model, minutes)
      and ticks.are_of(site.model)
  }

  claim every findings_of returned findings {
    findings.limits == site.limits
      and if findings.prospect() returns prospect { is_true_of(site, findings, prospect) }
  }

  // No listed plan drops work that's promised.
  claim every findings_of returned findings {
    if written_plan is some(written) {
      every row in findings.ranked { has_all_named(site, row.patches, written) }
    }
  }

  claim if succeeds {
    any findings_of returned findings { result == report(findings, site, readers) }
  }

  included = optional_plan(site, written_plan)
  var trial = Trial(site.country, site.model, site.fires)
  found = search.search(included, edit trial, site.limits, tries, listing)
  proof search.counts_settle_the_question(question_of(site), [found.no_clearing])
  findings = findings_of(
    trial.fire_count,
    site.model.minutes(),
    Ticks(site.model),
    found.no_clearing,
    found.ranked,
    listing,
    found.coverage,
    included.patches,
    site.limits,
    found.fewest_days,
  )
  prove every at, row in findings.ranked {
    if written_plan is some(written) { has_all_named(site, row.patches, written) }
  } by {
    prove found.ranked[at].plan.includes(included.patches)
    if written_plan is some(written) {
      larger_plan_has_all_named(site, included, row.patches, written)
    }
  }

  report(findings, site, readers)
}

pub fn compare(site: Site, written_plans: [Text], readers: Readers) -> Text {
  claim before findings_of(count, minutes, ticks, nothing, ranked, _, _, _, _, _) {
    are_true_of(site, count, nothing, ranked)
      and is_followed_for(site.model, minutes)
      and ticks.are_of(site.model)
  }

  claim every findings_of returned findings {
    findings.limits == site.limits
      and if findings.prospect() returns prospect { is_true_of(site, findings, prospect) }
  }

  claim if succeeds {
    any findings_of returned findings { result == report(findings, site, readers) }
  }

  plans = written_plans.map(written => named_plan(site, written))
  var trial = Trial(site.country, site.model, site.fires)
  no_clearing = trial.outcomes([Plan.no_clearing(site.country)])[0]
  var outcomes = trial.outcomes(plans)
  search.rank(edit outcomes, site.limits)
  proof search.counts_settle_the_question(question_of(site), outcomes)
  fewest_days = search.fewest_days_to_keep(site.limits, outcomes)
  findings = findings_of(
    trial.fire_count,
    site.model.minutes(),
    Ticks(site.model),
    no_clearing,
    outcomes,
    :top(outcomes.size),
    :chosen,
    [],
    site.limits,
    fewest_days,
  )
  report(findings, site, readers)
}

// Fires count from 1, in the order of the `fire` lines and then as they were drawn.
pub fn map(site: Site, fire_number: Int, written_plan: Text?) -> Text {
  fire = site.fires.get(fire_number - 1)
    else fail Refused { message: "the last fire is number {site.fires.size}" }
  plan = optional_plan(site, written_plan)
  terrain = Terrain(site.model, site.country.land, plan.rates(), [fire.start])
  burn = Pack(site.model, [fire]).burn(terrain)
  picture.draw(plan, site.model, fire, burn.arrivals(0))
}

pub data Disagreement { about: Text }

// How many cells some fires burnt in the plain version, and how many of them reached each shelter.
data Tally { ticks: Int, reached: List<Int> }

// Runs every fire through both versions, and then compares a trial's counts with the plain ones.
// Tests can't run this machine's own vector code, but this can.
pub fn check(site: Site, written_plan: Text?) -> Text {
  plan = optional_plan(site, written_plan)
  rates = plan.rates()
  shelters = site.country.shelters.map(shelter => surroundings(site.country.land.grid, shelter))
  crossings = Crossings(site.model, site.country.land, rates)
  terrain = Terrain(site.model, site.country.land, rates, site.fires.map(fire => fire.start))
  tallies = parallel.filled_by(site.fires.size.ceil_div(lane_count), pack => {
    fires = site.fires[pack * lane_count..].first_items(lane_count)
    burn = Pack(site.model, fires).burn(terrain)
    var tally = Tally { ticks: 0, reached: List.filled(shelters.size, 0) }
    for lane, fire in fires {
      arrivals = plain.arrivals(site.model, crossings, fire)
      if burn.arrivals(lane) != arrivals {
        fail Disagreement { about: "fire {pack * lane_count + lane + 1}" }
      }

      tally.ticks += arrivals.count(tick => tick is not none)
      for at, cells in shelters {
        if cells.any(cell => arrivals[cell] is not none) { tally.reached[at] += 1 }
      }
    }

    tally
  })

  var trial = Trial(site.country, site.model, site.fires)
  for at, count in trial.outcomes([plan])[0].reached {
    if count != tallies.sum(tally => tally.reached[at]) {
      fail Disagreement { about: "how many fires reach {shelter_label(at)}" }
    }
  }

  ticks = tallies.sum(tally => tally.ticks).with_commas()
  fires = site.fires.size.with_noun("fire", "fires")
  "The fast and plain versions agree on all {ticks} arrival ticks of {fires}.\n"
}

fn optional_plan(site: Site, written: Text?) -> Plan {
  claim if succeeds { identical(result.country, site.country) }
  claim if succeeds and written is some(names) { has_all_named(site, result.patches, names) }

  if written is some(names) { named_plan(site, names) } else { Plan.no_clearing(site.country) }
}

// Reads the names of patches, with plus signs between them.
fn named_plan(site: Site, written: Str) -> Plan {
  claim if succeeds { identical(result.country, site.country) }
  claim if succeeds { has_all_named(site, result.patches, written) }

  var plan = Plan.no_clearing(site.country)
  for name in written.split('+') {
    id = site.country.patches.find_where(patch => patch.name == name)
      else fail Refused { message: "no patch is named '{name}'" }
    plan = plan.adding(id) catch reason { fail Refused { message: "{name} {reason.message}" } }
  }

  plan
}
