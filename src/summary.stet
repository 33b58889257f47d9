// The words that both kinds of report have: the heading, the table, the notes and the warnings.
//
// This sees only Findings, and the names that its caller gives to the shelters and the patches.
import unicode
import ./findings { Findings, Row }
import ./limits { over }
import ./ticks { Ticks }

pub fn summary(
  findings: Findings,
  shelter_name: fn(Size) -> Text,
  patch_name: fn(Size) -> Text,
) -> Text {
  shelters = List.filled_by(findings.no_clearing.size, index => shelter_name(index))
  included = findings.included
  scope = if included.is_empty() { "" } else { " with {plan_name(included, patch_name)}" }
  notes = coverage_note(findings, scope) + limit_notes(findings, shelters, scope)
  warnings = tick_warning(findings.ticks) + unreached_warnings(findings, shelters)
  """
    {heading(findings)}

    {plan_table(findings, shelters, patch_name)}
    {notes}Later arrivals aren't counted, so a break may only have delayed a fire.
    These are a simple model's fires. Weigh them with what you know of the country.
    {warnings}
    """
}

fn heading(findings: Findings) -> Text {
  fires = findings.fire_count.with_noun("fire", "fires")
  time = hours_and_minutes(findings.minutes)
  workdays = findings.workdays.with_noun("workday", "workdays")
  "How many of the same {fires} reach each shelter within {time}, with up to {workdays} of clearing:"
}

fn hours_and_minutes(total_minutes: Size) -> Text {
  (hours, minutes) = (total_minutes / 60, total_minutes % 60)
  if hours == 0 { return minutes.with_noun("minute", "minutes") }
  if minutes == 0 { return hours.with_noun("hour", "hours") }
  "{hours.with_noun("hour", "hours")} {minutes.with_noun("minute", "minutes")}"
}

fn plan_table(findings: Findings, shelters: [Text], patch_name: fn(Size) -> Text) -> Text {
  (rows, limits) = (rows_in_order(findings), findings.limits)
  var lines = List.filled(1 + rows.size, List<Text>())
  if findings.listing is :top(_) {
    add_column(edit lines, "Rank", at => if at == 0 { "-" } else { "{at}" })
  }

  add_column(edit lines, "Days", at => "{rows[at].days}")
  for shelter, name in shelters {
    limit = limits.first_where(limit => limit.shelter == shelter)
    add_column(edit lines, name, at => {
      count = rows[at].reached[shelter]
      star = if limit is some(own) and own.excess(rows[at].reached) > 0 { "*" } else { "" }
      "{star}{count} {percent(count, findings.fire_count).pad_start(6)}"
    })
  }

  if not limits.is_empty() {
    add_column(edit lines, "Over", at => "{over(limits, rows[at].reached)}")
  }

  add_column(edit lines, "Total", at => "{rows[at].reached.sum()}")
  add_column(edit lines, "Clear", at => plan_name(rows[at].patches, patch_name))
  unicode.format_table(lines, List.filled(lines[0].size - 1, :right))
}

// Nothing cleared comes first, and then the best plan, or for `days` the quickest.
fn rows_in_order(findings: Findings) -> List<Row> {
  var rows: List<Row> = [Row { patches: [], days: 0, reached: findings.no_clearing }]
  match findings.listing {
    :top(_) => rows.extend(findings.ranked)
    :by_days => rows.extend(findings.ranked.sorted_by(row => row.days))
  }

  rows
}

// The first line has the titles, and `entry` gives the text for each row below it.
fn add_column(edit lines: [List<Text>], title: Str, entry: fn(Size) -> Text) {
  lines[0].push(title)
  for at, edit line in lines[1..] { line.push(entry(at)) }
}

// Only "never" is shown as 0%, and only "always" as 100%.
fn percent(count: Size, total: Size) -> Text {
  rounded = (200 * count + total) / (2 * total)
  if rounded == 0 and count > 0 { return "(<1%)" }
  if rounded == 100 and count < total { return "(>99%)" }
  "({rounded}%)"
}

fn plan_name(patches: [Size], patch_name: fn(Size) -> Text) -> Text {
  if patches.is_empty() { "(nothing)" } else { patches.map(id => patch_name(id)).join("+") }
}

// `scope` names the included patches, here and in the verdict on the limits.
fn coverage_note(findings: Findings, scope: Str) -> Text {
  tried = match findings.coverage {
    :chosen => return ""
    :all(0) => return "No patch is both allowed and within the workdays.\n"
    :all(count) => "Every allowed plan{scope} was tried ({count} in all).\n"
    :part(count) => "Only some allowed plans{scope} were tried ({count}). Raise --tries to look for a better one.\n"
  }

  if findings.ranked.is_empty() {
    tried + "None keeps a single fire from a shelter.\n"
  } else {
    tried
  }
}

fn limit_notes(findings: Findings, shelters: [Text], scope: Str) -> Text {
  if findings.limits.is_empty() { return "" }
  var text = ""
  for limit in findings.limits {
    fires = limit.fires.with_noun("fire", "fires")
    text.add("The limit for {shelters[limit.shelter]} is {limit.percent}%, or {fires}.\n")
  }

  text.add("Over adds up the fires above each limit (*), and counts before Total.\n")
  text + match findings.verdict() {
    :kept_already => "The limits are kept with nothing cleared.\n"
    :kept_in(days) => "The limits can be kept in {days.with_noun("workday", "workdays")}{scope}.\n"
    :impossible => "No allowed plan{scope} keeps the limits.\n"
    :not_found => "No plan{scope} that was tried keeps the limits.\n"
  }
}

fn tick_warning(ticks: Ticks) -> Text {
  if ticks.used == 1 { return "" }
  var text = "Ticks of {ticks.used.with_commas()} seconds slow the fires, so counts may be too low."
  if ticks.shortest < ticks.used {
    text.add(" The shortest tick that fits is {ticks.shortest.with_noun("second", "seconds")}.")
  }

  text + "\n"
}

// A count of 0 reads as safe, though the shelter may only have been mapped too deep in rock.
fn unreached_warnings(findings: Findings, shelters: [Text]) -> Text {
  var text = ""
  for index, name in shelters {
    if findings.no_clearing[index] == 0 {
      text.add("No fire reaches {name} at all. Check that the map has fuel next to it.\n")
    }
  }

  text
}

expect [0, 1, 2, 399, 400].map(count => percent(count, 400))
  == ["(0%)", "(<1%)", "(1%)", "(>99%)", "(100%)"]

expect [1, 45, 60, 90, 1501, 60_000].map(minutes => hours_and_minutes(minutes))
  == ["1 minute", "45 minutes", "1 hour", "1 hour 30 minutes", "25 hours 1 minute", "1,000 hours"]
