// Turns a ranking into a report, either for sharing or for the rangers alone.
import ./country { Country }
import ./findings { Findings, Row }
import ./plans { Plan }
import ./search { Ranking }
import ./sharing { patch_label, shared_report, shelter_label }
import ./site { Site, is_followed_for }
import ./summary { summary }
import ./ticks { Ticks }
import ./trial { Outcome }

pub type Readers = rangers | anyone

pub const private_heading = "PRIVATE: for the rangers only."

// All that goes from a site to a report for sharing goes through here.
pub fn findings_of(site: Site, ranking: Ranking) -> Findings {
  claim result.fire_count == site.fires.size and result.limits == site.limits
  claim is_followed_for(site.model, result.minutes) and result.ticks.are_of(site.model)
  claim result.coverage == ranking.coverage
    and is_permutation(result.included, ranking.included)
    and result.fewest_days == ranking.fewest_days

  // Each row has its own plan's patches, days and counts.
  claim result.no_clearing == ranking.no_clearing.reached
  claim result.ranked.size == ranking.ranked.size
  claim every at, row in result.ranked {
    is_permutation(row.patches, ranking.ranked[at].plan.patches)
      and row.days == ranking.ranked[at].plan.days
      and row.reached == ranking.ranked[at].reached
  }

  Findings {
    fire_count: site.fires.size,
    minutes: site.model.minutes(),
    ticks: Ticks(site.model),
    workdays: site.country.workdays,
    no_clearing: ranking.no_clearing.reached,
    ranked: ranking.ranked.map(outcome => {
      Row {
        patches: outcome.plan.patches.sorted(),
        days: outcome.plan.days,
        reached: outcome.reached,
      }
    }),
    listing: ranking.listing,
    coverage: ranking.coverage,
    included: ranking.included.sorted(),
    limits: site.limits,
    fewest_days: ranking.fewest_days,
  }
}

pub fn report(findings: Findings, site: Site, readers: Readers) -> Text {
  // A report for sharing is made from the findings alone, whatever the site is.
  claim if readers == :anyone { result == shared_report(findings) }

  match readers {
    :anyone => shared_report(findings)
    :rangers => private_report(findings, site)
  }
}

spec fn has_same_counts(a: Outcome, b: Outcome) -> Bool {
  a.reached == b.reached and a.plan.patches == b.plan.patches and a.plan.days == b.plan.days
}

spec fn are_ranked_alike(a: Ranking, b: Ranking) -> Bool {
  has_same_counts(a.no_clearing, b.no_clearing)
    and a.ranked.size == b.ranked.size
    and (every at in 0..a.ranked.size { has_same_counts(a.ranked[at], b.ranked[at]) })
    and a.listing == b.listing
    and a.coverage == b.coverage
    and a.included == b.included
    and a.fewest_days == b.fewest_days
}

// Two sites whose plans come to the same counts in the same time and ticks, under the same
// limits, get the same report for sharing, wherever their shelters are and whatever they're called.
pub proof fn only_counts_are_shared(our: Site, ours: Ranking, their: Site, theirs: Ranking) {
  require our.fires.size == their.fires.size >= 1, our.country.workdays == their.country.workdays
  require our.model.minutes() == their.model.minutes(), Ticks(our.model) == Ticks(their.model)
  require our.limits == their.limits, are_ranked_alike(ours, theirs)

  claim report(findings_of(our, ours), our, :anyone)
    == report(findings_of(their, theirs), their, :anyone)
}

fn private_report(findings: Findings, site: Site) -> Text {
  country = site.country
  "{private_heading} Use --share for a report to pass on.\n\n"
    + summary(findings, index => country.shelters[index].name, id => country.patches[id].name)
    + site_notes(site)
    + patches_in_no_plan(country)
    + key_to_labels(findings, country)
}

fn site_notes(site: Site) -> Text {
  var text = ""
  if site.draws_from_whole_map and not site.limits.is_empty() {
    text.add("Fires are drawn from the whole map, so its size affects the limits. ")
    text.add("Use a starts line to choose where.\n")
  }

  // A site file that has lost its `protect` lines or its slope map is still a valid one.
  protected = site.country.protected.size.with_noun("protected cell", "protected cells")
  slopes = if site.has_slope_map { "a slope map" } else { "no slope map, so it's taken as flat" }
  text + "The site has {protected} and {slopes}.\n"
}

// A patch is in no plan if it's refused even on its own.
fn patches_in_no_plan(country: Frozen<Country>) -> Text {
  var text = ""
  nothing = Plan.no_clearing(country)
  for id, patch in country.patches {
    reason = match nothing.refusal(id) {
      none => continue
      some(:too_many_days) => "needs more workdays than are available"
      some(refusal) => refusal.message
    }

    text.add("{patch.name} is in no plan, as it {reason}.\n")
  }

  text
}

fn key_to_labels(findings: Findings, country: Country) -> Text {
  var text = "\nIn a report for sharing:\n"
  for index, shelter in country.shelters {
    text.add("  {shelter_label(index)} is {shelter.name}\n")
  }

  for id, patch in country.patches {
    if findings.ranked.any(row => row.patches.has(id)) {
      text.add("  {patch_label(id)} is {patch.name}\n")
    }
  }

  text
}
