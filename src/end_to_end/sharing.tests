// `--share`: neither a report nor a message gives away a name or a place.
import server/scenarios { CommandResult, run_command, write_file }
import ../main { with_machine, with_site }
import ./sites { hillside, overhang, two_shelters }

// This report is spelled out, to show one whole.
test "a report for sharing has only numbers" with scenarios {
  with_site(two_shelters, () => {
    expect run_command("rank site --share --top 1") == CommandResult {
      stdout: """
        For sharing: this report has no names or locations.

        How many of the same 3 fires reach each shelter within 30 minutes, with up to 3 workdays of clearing:

        Rank  Days  shelter-1  shelter-2  Total  Clear
           -     0   2  (67%)   1  (33%)      3  (nothing)
           1     3   0   (0%)   0   (0%)      0  patch-1+patch-2

        Every allowed plan was tried (3 in all).
        Later arrivals aren't counted, so a break may only have delayed a fire.
        These are a simple model's fires. Weigh them with what you know of the country.

        """,
    }
  })
}

// The same country, set further into a map of bare rock, with `name` in all its names.
fn moved(columns: Size, rows: Size, name: Str) -> Text {
  var text = "cell-metres 30\nworkdays 2\nspells 1\nfires 9\nwind 9W 1\nfuel g 1 0\nfuel . 0 0\n"
  text.add("fuel-map\n" + (".".repeat(columns + 9) + "\n").repeat(rows))
  text.add((".".repeat(columns) + "ggggggggg\n").repeat(2) + "end\n")
  text.add("shelter {name} {columns + 9},{rows + 1}\n")
  text.add("patch near-{name} 1 {columns + 7},{rows + 1}:{columns + 7},{rows + 2}\n")
  text.add("patch on-{name} 1 {columns + 9},{rows + 1}\n")
  text
}

fn limit_line(name: Str, percent: u8?) -> Text {
  if percent is some(number) { "limit {name} {number % 101}%\n" } else { "" }
}

test "moving and renaming the shelters changes nothing in a report for sharing" (
  columns: u8,
  rows: u8,
  percent: u8?,
) with scenarios {
  with_site(moved(0, 0, "Emu") + limit_line("Emu", percent), () => {
    write_file(
      "moved",
      moved(columns % 20, rows % 20, "creek-mouth") + limit_line("creek-mouth", percent),
    )
    shared = run_command("rank site --share")
    expect shared.stdout.contains("patch-1")
    expect run_command("rank moved --share") == shared

    by_days = run_command("days site --share")
    expect by_days.stdout.contains("patch-1")
    expect run_command("days moved --share") == by_days

    for command in ["rank", "days"] {
      included = run_command("{command} site --include near-Emu --share")
      expect included.stdout.contains("plan with patch-1 was tried")
      expect run_command("{command} moved --include near-creek-mouth --share") == included
    }

    compared = run_command("compare site near-Emu --share")
    expect compared.stdout.contains("patch-1")
    expect run_command("compare moved near-creek-mouth --share") == compared
  })
}

test "a report for sharing doesn't tell how its time was split into spells" with scenarios {
  site = "{overhang}\ntick-seconds {each(1, 8)}"
  with_site(site, () => {
    write_file("other", "{site}\nspells 5\nspell-minutes 72")
    expect run_command("rank other --share") == run_command("rank site --share")
  })
}

test "with --share, a refused plan doesn't say where its patch is" with scenarios {
  with_site("{two_shelters}\npatch Emu-at-the-creek-mouth 1 1,1", () => {
    expect run_command("compare site Emu-at-the-creek-mouth --share") == CommandResult {
      exit_code: 1,
      stderr: "firebreaks: a plan is refused: run without --share to see why\n",
    }
  })
}

test "with --share, it isn't said which patch of a plan is refused" with scenarios {
  with_site(hillside, () => {
    expect run_command("compare site gully+spring --share") == CommandResult {
      exit_code: 1,
      stderr: "firebreaks: a plan is refused: run without --share to see why\n",
    }
  })
}

test "with --share, a file that can't be read isn't named" with scenarios {
  with_machine(() => {
    expect run_command("rank missing.site --share") == CommandResult {
      exit_code: 2,
      stderr: "firebreaks: the site file can't be read: run without --share to see why\n",
    }
  })
}

// These are the patches that `moved` has, and one that it hasn't.
type PatchName = near | on | unknown
type WrittenPlan = List<PatchName> where 1 <= it.size <= 3

type SiteFile = sound | damaged | missing

// Runs a command with --share. The file's name and all the names in it have `name` in them.
fn run_shared(file: SiteFile, plans: [WrittenPlan], columns: Size, name: Str) -> CommandResult {
  text = moved(columns, 0, name)
  match file {
    :sound => write_file("./{name}.site", text)
    :damaged => write_file("./{name}.site", "{text}shelter {name} {columns + 9},1\n")
    :missing => {}
  }

  written = plans.map(plan => plan.map(patch => "{patch}-{name}").join("+")).join(" ")
  run_command("{if plans.is_empty() { "rank" } else { "compare" }} {name}.site {written} --share")
}

test "with --share, no message depends on a name or a place either" (
  file: SiteFile,
  plans: List<WrittenPlan>,
  columns: u8,
) with scenarios {
  with_machine(() => {
    expect run_shared(file, plans, 0, "Emu") == run_shared(file, plans, columns % 20, "creek-mouth")
  })
}
