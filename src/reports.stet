// Turns outcomes into a report, either for sharing or for the rangers alone.
import ./findings { Coverage, Findings, Listing, Row, patch_label, shelter_label }
import ./limits { Limit }
import ./plans { PatchId, may_clear }
import ./site { Site }
import ./ticks { Ticks }
import ./trial { Outcome }

pub type Readers = rangers | anyone

pub const private_heading = "PRIVATE: for the rangers only."

pub fn findings_of(
  fire_count: Size,
  minutes: Size,
  ticks: Ticks,
  no_clearing: Outcome,
  ranked: [Outcome],
  listing: Listing,
  coverage: Coverage,
  included: [PatchId],
  limits: [Limit],
  fewest_days: Size?,
) -> Findings {
  // Each row has its own plan's patches, days and counts.
  claim result.fire_count == fire_count and result.no_clearing == no_clearing.reached
  claim result.minutes == minutes and result.ticks == ticks
  claim result.coverage == coverage
    and is_permutation(result.included, included)
    and result.limits == limits
    and result.fewest_days == fewest_days
  claim result.ranked.size == ranked.size
  claim every at, row in result.ranked {
    is_permutation(row.patches, ranked[at].plan.patches)
      and row.days == ranked[at].plan.days
      and row.reached == ranked[at].reached
  }

  Findings {
    fire_count,
    minutes,
    ticks,
    workdays: no_clearing.plan.country.workdays,
    no_clearing: no_clearing.reached,
    ranked: ranked.map(outcome => {
      Row {
        patches: outcome.plan.patches.sorted(),
        days: outcome.plan.days,
        reached: outcome.reached,
      }
    }),
    listing,
    coverage,
    included: included.sorted(),
    limits,
    fewest_days,
  }
}

pub fn report(findings: Findings, site: Site, readers: Readers) -> Text {
  // A report for sharing is made from the findings alone, whatever the site is.
  claim if readers == :anyone { result == findings.shared_report() }

  match readers {
    :anyone => findings.shared_report()
    :rangers => private_report(findings, site)
  }
}

spec fn has_same_counts(a: Outcome, b: Outcome) -> Bool {
  a.reached == b.reached and a.plan.patches == b.plan.patches and a.plan.days == b.plan.days
}

// Two sites whose plans come to the same counts in the same time and ticks, under the same
// limits, get the same report for sharing, wherever their shelters are and whatever they're called.
pub proof fn only_counts_are_shared(
  fire_count: Size,
  minutes: Size,
  ticks: Ticks,
  listing: Listing,
  coverage: Coverage,
  included: [PatchId],
  limits: [Limit],
  fewest_days: Size?,
  our_site: Site,
  ours: Outcome,
  our_ranked: [Outcome],
  their_site: Site,
  theirs: Outcome,
  their_ranked: [Outcome],
) {
  require fire_count >= 1, ours.plan.country.workdays == theirs.plan.country.workdays
  require has_same_counts(ours, theirs), our_ranked.size == their_ranked.size
  require every at in 0..our_ranked.size { has_same_counts(our_ranked[at], their_ranked[at]) }

  spec our_findings = findings_of(
    fire_count, minutes, ticks, ours, our_ranked, listing, coverage, included, limits, fewest_days,
  )
  spec their_findings = findings_of(
    fire_count, minutes, ticks, theirs, their_ranked, listing, coverage, included, limits,
    fewest_days,
  )
  claim report(our_findings, our_site, :anyone) == report(their_findings, their_site, :anyone)
}

fn private_report(findings: Findings, site: Site) -> Text {
  country = site.country
  var text = "{private_heading} Use --share for a report to pass on.\n\n"
  text.add(findings.describe(index => country.shelters[index].name, id => country.patches[id].name))
  if site.draws_from_whole_map and not site.limits.is_empty() {
    text.add("Fires are drawn from the whole map, so its size affects the limits. ")
    text.add("Use a starts line to choose where.\n")
  }

  // A site file that has lost its `protect` lines or its slope map is still a valid one.
  protected = country.protected.size.with_noun("protected cell", "protected cells")
  slopes = if site.has_slope_map { "a slope map" } else { "no slope map, so it's taken as flat" }
  text.add("The site has {protected} and {slopes}.\n")

  for patch in country.patches {
    if not may_clear(country, patch) {
      text.add("{patch.name} is in no plan, as it touches a shelter or a protected cell.\n")
    } else if patch.days > country.workdays {
      text.add("{patch.name} is in no plan, as it needs more workdays than are available.\n")
    }
  }

  text.add("\nIn a report for sharing:\n")
  for index, shelter in country.shelters {
    text.add("  {shelter_label(index)} is {shelter.name}\n")
  }

  for id, patch in country.patches {
    if findings.ranked.any(row => row.patches.has(id)) {
      text.add("  {patch_label(id)} is {patch.name}\n")
    }
  }

  text
}
