// The words that both kinds of report have: the heading, the table, the notes and the warnings.
//
// This sees only Findings, and the names that its caller gives to the shelters and the patches.
import unicode
import ./findings { Findings }
import ./limits { over }
import ./ticks { Ticks }

pub fn summary(
  findings: Findings,
  shelter_name: fn(Size) -> Text,
  patch_name: fn(Size) -> Text,
) -> Text {
  var rows = List<List<Text>>()
  shelters = List.filled_by(findings.no_clearing.size, index => shelter_name(index))
  rows.push(cells(findings, "Rank", "Days", shelters, "Over", "Total", "Clear"))
  rows.push(counts(findings, "-", 0, findings.no_clearing, "(nothing)"))
  for index, row in findings.ranked {
    rows.push(
      counts(findings, "{index + 1}", row.days, row.reached, plan_name(row.patches, patch_name))
    )
  }

  // A plan is only listed by days if it's quicker than all above it, so the last is the quickest.
  if findings.listing is :by_days {
    rows[2..].reverse()
    for edit row in rows { _ = row.remove(0) }
  }

  scope = if findings.included.is_empty() {
    ""
  } else {
    " with {plan_name(findings.included, patch_name)}"
  }

  notes = coverage_note(findings, scope) + limit_notes(findings, shelters, scope)
  fires = findings.fire_count.with_noun("fire", "fires")
  time = hours_and_minutes(findings.minutes)
  workdays = findings.workdays.with_noun("workday", "workdays")
  """
    How many of the same {fires} reach each shelter within {time}, with up to {workdays} of clearing:

    {unicode.format_table(rows, List.filled(rows[0].size - 1, :right))}
    {notes}Later arrivals aren't counted, so a break may only have delayed a fire.
    These are a simple model's fires. Weigh them with what you know of the country.
    {tick_warning(findings.ticks)}{warnings(findings, shelters)}
    """
}

fn plan_name(patches: [Size], patch_name: fn(Size) -> Text) -> Text {
  patches.map(id => patch_name(id)).join("+")
}

fn tick_warning(ticks: Ticks) -> Text {
  if ticks.used == 1 { return "" }
  var text = "Ticks of {ticks.used.with_commas()} seconds slow the fires, so counts may be too low."
  if ticks.shortest < ticks.used {
    text.add(" The shortest tick that fits is {ticks.shortest.with_noun("second", "seconds")}.")
  }

  text + "\n"
}

// A count of 0 reads as safe, though the shelter may only have been mapped too deep in rock.
fn warnings(findings: Findings, shelters: [Text]) -> Text {
  var text = ""
  for index, name in shelters {
    if findings.no_clearing[index] == 0 {
      text.add("No fire reaches {name} at all. Check that the map has fuel next to it.\n")
    }
  }

  text
}

fn hours_and_minutes(total_minutes: Size) -> Text {
  (hours, minutes) = (total_minutes / 60, total_minutes % 60)
  if hours == 0 { return minutes.with_noun("minute", "minutes") }
  if minutes == 0 { return hours.with_noun("hour", "hours") }
  "{hours.with_noun("hour", "hours")} {minutes.with_noun("minute", "minutes")}"
}

fn counts(findings: Findings, rank: Str, days: Size, reached: [Size], patches: Str) -> List<Text> {
  var shares = reached.map(count => "{count} {percent(count, findings.fire_count).pad_start(6)}")
  for limit in findings.limits {
    if limit.excess(reached) > 0 { shares[limit.shelter].insert(0, "*") }
  }

  cells(
    findings,
    rank,
    "{days}",
    shares,
    "{over(findings.limits, reached)}",
    "{reached.sum()}",
    patches,
  )
}

fn cells(
  findings: Findings,
  rank: Str,
  days: Str,
  shelters: [Text],
  excess: Str,
  total: Str,
  patches: Str,
) -> List<Text> {
  var row: List<Text> = [rank, days]
  row.extend(shelters)
  if not findings.limits.is_empty() { row.push(excess) }
  row.push(total)
  row.push(patches)
  row
}

// Only "never" is shown as 0%, and only "always" as 100%.
fn percent(count: Size, total: Size) -> Text {
  rounded = (200 * count + total) / (2 * total)
  if rounded == 0 and count > 0 { return "(<1%)" }
  if rounded == 100 and count < total { return "(>99%)" }
  "({rounded}%)"
}

fn coverage_note(findings: Findings, scope: Str) -> Text {
  verdict = if findings.ranked.is_empty() {
    "None keeps a single fire from a shelter.\n"
  } else {
    ""
  }

  match findings.coverage {
    :all(0) => "No patch is both allowed and within the workdays.\n"
    :all(tried) => "Every allowed plan{scope} was tried ({tried} in all).\n{verdict}"
    :part(tried) => "Only some allowed plans{scope} were tried ({tried}). Raise --tries to look for a better one.\n{verdict}"
    :chosen => ""
  }
}

fn limit_notes(findings: Findings, shelters: [Text], scope: Str) -> Text {
  if findings.limits.is_empty() { return "" }
  var text = ""
  for limit in findings.limits {
    fires = limit.fires.with_noun("fire", "fires")
    text.add("The limit for {shelters[limit.shelter]} is {limit.percent}%, or {fires}.\n")
  }

  text.add("Over adds up the fires above each limit (*), and counts before Total.\n")
  text + match findings.prospect() {
    :kept_already => "The limits are kept with nothing cleared.\n"
    :kept_in(days) => "The limits can be kept in {days.with_noun("workday", "workdays")}{scope}.\n"
    :impossible => "No allowed plan{scope} keeps the limits.\n"
    :not_found => "No plan{scope} that was tried keeps the limits.\n"
  }
}

expect [0, 1, 2, 399, 400].map(count => percent(count, 400))
  == ["(0%)", "(<1%)", "(1%)", "(>99%)", "(100%)"]

expect [1, 45, 60, 90, 1501, 60_000].map(minutes => hours_and_minutes(minutes))
  == ["1 minute", "45 minutes", "1 hour", "1 hour 30 minutes", "25 hours 1 minute", "1,000 hours"]
