// What each command does, from a site to the text that it prints.
import parallel
import ./findings { Findings, Listing, Verdict }
import ./lanes { Pack }
import ./picture
import ./plain
import ./plans { PatchId, Plan, days_for_all }
import ./reports { Readers, findings_of, report }
import ./search { Objective, Ranking }
import ./sharing { shelter_label }
import ./site { Site }
import ./spread { Crossings }
import ./terrain { Terrain }
import ./trial { Trial, surroundings }
import ./vectors { lane_count }

// The command line asks for something that the site doesn't have or doesn't allow.
pub data Refused { message: Text }

spec fn objective_of(site: Site) -> Objective {
  Objective { country: site.country, model: site.model, fires: site.fires, limits: site.limits }
}

// Whether what a report says about keeping the limits is true of the patches that it names.
spec fn is_true_of(site: Site, findings: Findings, verdict: Verdict) -> Bool {
  (objective, included) = (objective_of(site), findings.included)
  match verdict {
    :kept_already => objective.is_met_by([])
    :kept_in(days) => objective.can_be_met_in(days, included)
      and if findings.coverage is :all(_) {
        every patches: List<PatchId> {
          if objective.is_met_with(patches, included) {
            days <= days_for_all(site.country, patches)
          }
        }
      }
    :impossible => every patches: List<PatchId> { not objective.is_met_with(patches, included) }
    :not_found => true
  }
}

// Whether these patches take in all those that a plan names.
spec fn has_all_named(site: Site, patches: [PatchId], written: Str) -> Bool {
  opaque

  every name in written.split('+').remaining() {
    any id in patches {
      id < site.country.patches.size and site.country.patches[id].name == name
    }
  }
}

proof fn larger_plan_has_all_named(site: Site, fewer: [PatchId], more: [PatchId], written: Str) {
  require has_all_named(site, fewer, written), every id in fewer { more.has(id) }
  claim has_all_named(site, more, written)
}

// Which plans a report is about. `rank` and `days` both search, and differ only in their listing.
pub type Request =
  | search(included: Text?, tries: Size, listing: Listing)
  | compare(plans: List<Text>)

pub fn report_on(site: Site, request: Request, readers: Readers) -> Text {
  // The report is made from this site, and the counts of all its fires under each row's plan.
  claim before findings_of(given, ranking) {
    identical(given, site) and ranking.is_sound(objective_of(site))
  }

  claim every findings_of returned findings {
    if findings.verdict() returns verdict { is_true_of(site, findings, verdict) }
  }

  // No listed plan drops a patch that was to be included.
  claim every findings_of returned findings {
    if request is :search(some(written), _, _) {
      every row in findings.ranked { has_all_named(site, row.patches, written) }
    }
  }

  claim if succeeds {
    any findings_of returned findings { result == report(findings, site, readers) }
  }

  ranking = ranking_for(site, request)
  proof search.counts_decide_the_objective(objective_of(site), [ranking.no_clearing])
  findings = findings_of(site, ranking)
  prove every at, row in findings.ranked {
    if request is :search(some(written), _, _) { has_all_named(site, row.patches, written) }
  } by {
    prove ranking.ranked[at].plan.includes(ranking.included)
    if request is :search(some(written), _, _) {
      larger_plan_has_all_named(site, ranking.included, row.patches, written)
    }
  }

  report(findings, site, readers)
}

// The plans are read first, so that a wrong one is refused before any fire is spread.
fn ranking_for(site: Site, request: Request) -> Ranking {
  claim if succeeds {
    result.is_sound(objective_of(site))
      and (if result.coverage is :all(_) { result.misses_nothing(objective_of(site)) })
      and if request is :search(some(written), _, _) {
        has_all_named(site, result.included, written)
      }
  }

  match request {
    :search(written, tries, listing) => {
      included = optional_plan(site, written)
      var trial = Trial(site.country, site.model, site.fires)
      search.search(included, edit trial, site.limits, tries, listing)
    }
    :compare(written) => {
      plans = written.map(names => named_plan(site, names))
      var trial = Trial(site.country, site.model, site.fires)
      search.compare(site.country, plans, edit trial, site.limits)
    }
  }
}

// Fires count from 1, in the order of the `fire` lines and then as they were drawn.
pub fn map(site: Site, fire_number: Int, written_plan: Text?) -> Text {
  fire = site.fires.get(fire_number - 1)
    else fail Refused { message: "the last fire is number {site.fires.size}" }
  plan = optional_plan(site, written_plan)
  terrain = Terrain(site.model, site.country.land, plan.rates(), [fire.start])
  burn = Pack(site.model, [fire]).burn(terrain)
  picture.draw(plan, site.model, fire, burn.arrivals(0))
}

pub data Disagreement { about: Text }

// How many cells some fires burnt in the plain version, and how many of them reached each shelter.
data Tally { ticks: Int, reached: List<Int> }

// Runs every fire through both versions, and then compares a trial's counts with the plain ones.
// Tests can't run this machine's own vector code, but this can.
pub fn check(site: Site, written_plan: Text?) -> Text {
  plan = optional_plan(site, written_plan)
  rates = plan.rates()
  shelters = site.country.shelters.map(shelter => surroundings(site.country.land.grid, shelter))
  crossings = Crossings(site.model, site.country.land, rates)
  terrain = Terrain(site.model, site.country.land, rates, site.fires.map(fire => fire.start))
  tallies = parallel.filled_by(site.fires.size.ceil_div(lane_count), pack => {
    fires = site.fires[pack * lane_count..].first_items(lane_count)
    burn = Pack(site.model, fires).burn(terrain)
    var tally = Tally { ticks: 0, reached: List.filled(shelters.size, 0) }
    for lane, fire in fires {
      arrivals = plain.arrivals(site.model, crossings, fire)
      if burn.arrivals(lane) != arrivals {
        fail Disagreement { about: "fire {pack * lane_count + lane + 1}" }
      }

      tally.ticks += arrivals.count(tick => tick is not none)
      for at, cells in shelters {
        if cells.any(cell => arrivals[cell] is not none) { tally.reached[at] += 1 }
      }
    }

    tally
  })

  var trial = Trial(site.country, site.model, site.fires)
  for at, count in trial.outcomes([plan])[0].reached {
    if count != tallies.sum(tally => tally.reached[at]) {
      fail Disagreement { about: "how many fires reach {shelter_label(at)}" }
    }
  }

  ticks = tallies.sum(tally => tally.ticks).with_commas()
  fires = site.fires.size.with_noun("fire", "fires")
  "The fast and plain versions agree on all {ticks} arrival ticks of {fires}.\n"
}

fn optional_plan(site: Site, written: Text?) -> Plan {
  claim if succeeds { identical(result.country, site.country) }
  claim if succeeds and written is some(names) { has_all_named(site, result.patches, names) }

  if written is some(names) { named_plan(site, names) } else { Plan.no_clearing(site.country) }
}

// Reads the names of patches, with plus signs between them.
fn named_plan(site: Site, written: Str) -> Plan {
  claim if succeeds { identical(result.country, site.country) }
  claim if succeeds { has_all_named(site, result.patches, written) }

  var plan = Plan.no_clearing(site.country)
  for name in written.split('+') {
    id = site.country.patches.find_where(patch => patch.name == name)
      else fail Refused { message: "no patch is named '{name}'" }
    plan = plan.adding(id) catch reason { fail Refused { message: "{name} {reason.message}" } }
  }

  plan
}
