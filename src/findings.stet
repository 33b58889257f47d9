// What a comparison found, and the report of it that's meant for sharing.
//
// Findings hold only counts, limits on them, positions in lists, how long the fires were followed
// and the lengths of two ticks. Keep cells, names and arrival times out of them, and the country
// out of this module: then the shared report has no location to give away.
import unicode
import ./limits { Limit, over }
import ./ticks { Ticks }

pub data Row { patches: List<Size>, days: Size, reached: List<Size> }

// Which plans were tried: all that the rules allow, some of those, or ones that the rangers chose.
pub type Coverage = all(Size) | part(Size) | chosen

// The coverage after some more plans, which may not be all those of their size.
pub fn Coverage.adding(self, more: Size, is_complete: Bool) -> Coverage {
  match self {
    :all(tried) if is_complete => :all(tried + more)
    :all(tried) | :part(tried) => :part(tried + more)
    :chosen => :chosen
  }
}

// Which plans of the ranking are listed: the first few, or the highest for each number of days.
pub type Listing = top(Size) | by_days

// What a report says of keeping the limits. Apart from `kept_already`, it speaks only for the plans
// that have the included patches, so its wording has to name those.
pub type Prospect = kept_already | kept_in(days: Size) | impossible | not_found

pub data Findings {
  fire_count: Size where it >= 1,
  minutes: Size,  // How long the fires were followed.
  ticks: Ticks,
  workdays: Size,
  no_clearing: List<Size>,  // The number of fires that reach each shelter.
  ranked: List<Row>,
  listing: Listing,
  coverage: Coverage,
  included: List<Size>,  // Only plans with all of these patches were tried.
  limits: List<Limit>,
  fewest_days: Size?,  // Of any plan that was tried and keeps the limits, even if it isn't listed.
}

// Even a name can say where a place is, so shelters and patches go by their order in the file.
pub fn shelter_label(index: Size) -> Text { "shelter-{index + 1}" }
pub fn patch_label(index: Size) -> Text { "patch-{index + 1}" }

pub fn Findings.shared_report(self) -> Text {
  "For sharing: this report has no names or locations.\n\n" + @describe(shelter_label, patch_label)
}

pub fn Findings.describe(
  self,
  shelter_name: fn(Size) -> Text,
  patch_name: fn(Size) -> Text,
) -> Text {
  var rows = List<List<Text>>()
  shelters = List.filled_by(@no_clearing.size, index => shelter_name(index))
  rows.push(@cells("Rank", "Days", shelters, "Over", "Total", "Clear"))
  rows.push(@counts("-", 0, @no_clearing, "(nothing)"))
  for index, row in @ranked {
    rows.push(@counts("{index + 1}", row.days, row.reached, plan_name(row.patches, patch_name)))
  }

  // A plan is only listed by days if it's quicker than all above it, so the last is the quickest.
  if @listing is :by_days {
    rows[2..].reverse()
    for edit row in rows { _ = row.remove(0) }
  }

  scope = if @included.is_empty() { "" } else { " with {plan_name(@included, patch_name)}" }
  notes = @coverage_note(scope) + @limit_notes(shelters, scope)
  fires = @fire_count.with_noun("fire", "fires")
  time = hours_and_minutes(@minutes)
  workdays = @workdays.with_noun("workday", "workdays")
  """
    How many of the same {fires} reach each shelter within {time}, with up to {workdays} of clearing:

    {unicode.format_table(rows, List.filled(rows[0].size - 1, :right))}
    {notes}Later arrivals aren't counted, so a break may only have delayed a fire.
    These are a simple model's fires. Weigh them with what you know of the country.
    {tick_warning(@ticks)}{@warnings(shelters)}
    """
}

fn plan_name(patches: [Size], patch_name: fn(Size) -> Text) -> Text {
  patches.map(id => patch_name(id)).join("+")
}

fn tick_warning(ticks: Ticks) -> Text {
  if ticks.used == 1 { return "" }
  var text = "Ticks of {ticks.used.with_commas()} seconds slow the fires, so counts may be too low."
  if ticks.shortest < ticks.used {
    text.add(" The shortest tick that fits is {ticks.shortest.with_noun("second", "seconds")}.")
  }

  text + "\n"
}

// A count of 0 reads as safe, though the shelter may only have been mapped too deep in rock.
fn Findings.warnings(self, shelters: [Text]) -> Text {
  var text = ""
  for index, name in shelters {
    if @no_clearing[index] == 0 {
      text.add("No fire reaches {name} at all. Check that the map has fuel next to it.\n")
    }
  }

  text
}

fn hours_and_minutes(total_minutes: Size) -> Text {
  (hours, minutes) = (total_minutes / 60, total_minutes % 60)
  if hours == 0 { return minutes.with_noun("minute", "minutes") }
  if minutes == 0 { return hours.with_noun("hour", "hours") }
  "{hours.with_noun("hour", "hours")} {minutes.with_noun("minute", "minutes")}"
}

fn Findings.counts(self, rank: Str, days: Size, reached: [Size], patches: Str) -> List<Text> {
  var shares = reached.map(count => "{count} {percent(count, @fire_count).pad_start(6)}")
  for limit in @limits {
    if limit.excess(reached) > 0 { shares[limit.shelter].insert(0, "*") }
  }

  @cells(rank, "{days}", shares, "{over(@limits, reached)}", "{reached.sum()}", patches)
}

fn Findings.cells(
  self,
  rank: Str,
  days: Str,
  shelters: [Text],
  excess: Str,
  total: Str,
  patches: Str,
) -> List<Text> {
  var row: List<Text> = [rank, days]
  row.extend(shelters)
  if not @limits.is_empty() { row.push(excess) }
  row.push(total)
  row.push(patches)
  row
}

// Only "never" is shown as 0%, and only "always" as 100%.
fn percent(count: Size, total: Size) -> Text {
  rounded = (200 * count + total) / (2 * total)
  if rounded == 0 and count > 0 { return "(<1%)" }
  if rounded == 100 and count < total { return "(>99%)" }
  "({rounded}%)"
}

fn Findings.coverage_note(self, scope: Str) -> Text {
  verdict = if @ranked.is_empty() { "None keeps a single fire from a shelter.\n" } else { "" }
  match @coverage {
    :all(0) => "No patch is both allowed and within the workdays.\n"
    :all(tried) => "Every allowed plan{scope} was tried ({tried} in all).\n{verdict}"
    :part(tried) => "Only some allowed plans{scope} were tried ({tried}). Raise --tries to look for a better one.\n{verdict}"
    :chosen => ""
  }
}

fn Findings.limit_notes(self, shelters: [Text], scope: Str) -> Text {
  if @limits.is_empty() { return "" }
  var text = ""
  for limit in @limits {
    fires = limit.fires.with_noun("fire", "fires")
    text.add("The limit for {shelters[limit.shelter]} is {limit.percent}%, or {fires}.\n")
  }

  text.add("Over adds up the fires above each limit (*), and counts before Total.\n")
  text + match @prospect() {
    :kept_already => "The limits are kept with nothing cleared.\n"
    :kept_in(days) => "The limits can be kept in {days.with_noun("workday", "workdays")}{scope}.\n"
    :impossible => "No allowed plan{scope} keeps the limits.\n"
    :not_found => "No plan{scope} that was tried keeps the limits.\n"
  }
}

pub fn Findings.prospect(self) -> Prospect {
  if over(@limits, @no_clearing) == 0 { return :kept_already }
  if @fewest_days is some(days) { return :kept_in(days) }
  if @coverage is :all(_) { :impossible } else { :not_found }
}

expect [0, 1, 2, 399, 400].map(count => percent(count, 400))
  == ["(0%)", "(<1%)", "(1%)", "(>99%)", "(100%)"]

expect [1, 45, 60, 90, 1501, 60_000].map(minutes => hours_and_minutes(minutes))
  == ["1 minute", "45 minutes", "1 hour", "1 hour 30 minutes", "25 hours 1 minute", "1,000 hours"]
