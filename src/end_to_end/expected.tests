// The wording that tests expect of a whole report, so that a test only gives the parts that vary.
// This checks the program's own wording, so it must call none of the code that writes a report.
import server/scenarios { CommandResult, run_command }
import ../main { with_site }

// These are in the order that they're printed. A Text in a list is one line.
pub data Report {
  fires: Size,
  time: Text = "6 hours",
  workdays: Size,
  table: Text,
  tried: List<Text> = [],
  limits: List<Text> = [],
  verdict: Text? = none,
  warnings: List<Text> = [],

  // Only a private report has the rest.
  protected_cells: Size = 0,
  has_slope_map: Bool = false,
  in_no_plan: List<Text> = [],
}

// Expects a command to succeed and print exactly this report, in the form that it asks for.
pub fn expect_report(site: Str, command: Str, report: Report) {
  lines = if command.contains("--share") {
    report.shared_lines()
  } else {
    report.private_lines(site)
  }

  with_site(site, () => {
    expect run_command(command) == CommandResult { stdout: lines.join("\n") + "\n" }
  })
}

pub fn all_tried(plans: Size, included: Str? = none) -> Text {
  "Every allowed plan{scope(included)} was tried ({plans} in all)."
}

pub fn some_tried(plans: Size, included: Str? = none) -> Text {
  "Only some allowed plans{scope(included)} were tried ({plans}). Raise --tries to look for a better one."
}

fn scope(included: Str?) -> Text {
  if included is some(plan) { " with {plan}" } else { "" }
}

pub const none_helps = "None keeps a single fire from a shelter."

pub fn limit(shelter: Str, percent: Size, fires: Size) -> Text {
  "The limit for {shelter} is {percent}%, or {counted(fires, "fire")}."
}

pub fn long_tick(tick: Str, shortest: Str? = none) -> Text {
  advice = if shortest is some(time) { " The shortest tick that fits is {time}." } else { "" }
  "Ticks of {tick} slow the fires, so counts may be too low.{advice}"
}

pub fn unreached(shelter: Str) -> Text {
  "No fire reaches {shelter} at all. Check that the map has fuel next to it."
}

pub const whole_map_warning = "Fires are drawn from the whole map, so its size affects the limits. Use a starts line to choose where."

pub fn what_was_read(protected_cells: Size, has_slope_map: Bool) -> Text {
  slopes = if has_slope_map { "a slope map" } else { "no slope map, so it's taken as flat" }
  "The site has {counted(protected_cells, "protected cell")} and {slopes}."
}

pub fn on_protected_ground(patch: Str) -> Text {
  "{patch} is in no plan, as it touches a shelter or a protected cell."
}

pub fn too_long(patch: Str) -> Text {
  "{patch} is in no plan, as it needs more workdays than are available."
}

fn counted(count: Size, noun: Str) -> Text { "{count} {noun}{if count == 1 { "" } else { "s" }}" }

fn Report.shared_lines(self) -> List<Text> {
  var lines: List<Text> = ["For sharing: this report has no names or locations.", ""]
  lines + @common_lines()
}

fn Report.private_lines(self, site: Str) -> List<Text> {
  var lines: List<Text> = [
    "PRIVATE: for the rangers only. Use --share for a report to pass on.",
    "",
  ]
  lines.extend(@common_lines())
  lines.push(what_was_read(@protected_cells, @has_slope_map))
  lines.extend(@in_no_plan)

  // The key has every shelter, and the patches in the table. Both go by their order in the file.
  lines.push("\nIn a report for sharing:")
  for at, name in names_in(site, "shelter") { lines.push("  shelter-{at + 1} is {name}") }
  for at, name in names_in(site, "patch") {
    if @table.lines().any(row => row.cut_last(' ').1?.split('+').has(name) else false) {
      lines.push("  patch-{at + 1} is {name}")
    }
  }

  lines
}

fn Report.common_lines(self) -> List<Text> {
  (fires, workdays) = (counted(@fires, "fire"), counted(@workdays, "workday"))
  var lines: List<Text> = [
    "How many of the same {fires} reach each shelter within {@time}, with up to {workdays} of clearing:",
    "\n{@table}\n",
  ]
  lines.extend(@tried)
  lines.extend(@limits)
  if @verdict is some(verdict) {
    lines.push("Over adds up the fires above each limit (*), and counts before Total.")
    lines.push(verdict)
  }

  lines.push("Later arrivals aren't counted, so a break may only have delayed a fire.")
  lines.push("These are a simple model's fires. Weigh them with what you know of the country.")
  lines + @warnings
}

// The names on a site file's lines that have this keyword.
fn names_in(site: Str, keyword: Str) -> List<Str> {
  site.lines().filter_map(line => line.strip_prefix("{keyword} ")?.cut(' ').0)
}
