// How long fires are followed, the length of a tick, and what a report says of both.
import random
import server/scenarios { CommandResult, run_command }
import ../main { with_site }
import ./expected { Report, all_tried, expect_report, limit, long_tick, none_helps }
import ./sites { each_report, hillside, long_strip, overhang }

test "every report says how long its fires were followed" with scenarios {
  command = each_report()
  (settings, time) = each(
    ("", "6 hours"),
    ("spells 1\nspell-minutes 1", "1 minute"),
    ("spells 3\ntick-seconds 8", "1 hour 30 minutes"),
    ("spells 19\nspell-minutes 79\ntick-seconds 60", "25 hours 1 minute"),
    ("spells 1\nspell-minutes 4294967295\ntick-seconds 4294967295", "71,582,788 hours 15 minutes"),
  )

  with_site("{overhang}\n{settings}", () => {
    expect run_command(command).stdout.lines()[2]
      == "How many of the same 2 fires reach each shelter within {time}, with up to 2 workdays of clearing:"
  })
}

// The fire has one cell to cross, which takes an hour and a half, less a few seconds.
test "a fire is counted just if it arrives within the time that the report gives" with scenarios {
  (spells, spell_minutes, time, count) = each(
    (1, 89, "1 hour 29 minutes", "0 (0%)"),
    (89, 1, "1 hour 29 minutes", "0 (0%)"),
    (1, 90, "1 hour 30 minutes", "1 (100%)"),
    (6, 15, "1 hour 30 minutes", "1 (100%)"),
  )

  site = """
    cell-metres 899
    workdays 0
    spells {spells}
    spell-minutes {spell_minutes}
    tick-seconds {each(1, 2, 3)}
    fuel g 10 0
    fuel-map
    ggg
    end
    shelter Emu 3,1
    fire 1,1 0
    """
  with_site(site, () => {
    report = run_command("rank site --share").stdout.words().list().join(" ")
    expect report.contains("within {time},") and report.contains("Clear - 0 {count}")
  })
}

test "every report says that later arrivals aren't counted" with scenarios {
  command = each_report()
  with_site(overhang, () => {
    expect run_command(command).stdout.contains(
      "\nLater arrivals aren't counted, so a break may only have delayed a fire.\nThese are a simple"
    )
  })
}

test "a break that holds a fire up for eight hours helps within six" with scenarios {
  expect_report(overhang, "rank site", Report {
    fires: 2,
    workdays: 2,
    table: """
      Rank  Days  overhang  Total  Clear
         -     0  2 (100%)      2  (nothing)
         1     2  1  (50%)      1  track
      """,
    tried: [all_tried(2)],
  })
}

test "the same break doesn't help within twelve hours" with scenarios {
  site = "{overhang}\nspells 24"
  expect_report(site, "rank site --share", Report {
    fires: 2,
    time: "12 hours",
    workdays: 2,
    table: """
      Rank  Days  shelter-1  Total  Clear
         -     0   2 (100%)      2  (nothing)
      """,
    tried: [all_tried(2), none_helps],
  })
}

// A try keeps its spell's pace to the end. README.md gives this example as a limit of the model.
test "a wind that has dropped or turned still carries a fire over a break" with scenarios {
  site = """
    cell-metres 30
    workdays 1
    fuel g 3 0.03
    fuel-map
    ggggg
    end
    shelter gallery 5,1
    patch track 1 2,1
    fire 1,1 20W 0
    fire 1,1 20W 40E
    fire 1,1 0
    """
  expect_report(site, "compare site track", Report {
    fires: 3,
    workdays: 1,
    table: """
      Rank  Days   gallery  Total  Clear
         -     0  3 (100%)      3  (nothing)
         1     1  2  (67%)      2  track
      """,
  })
}

test "a report warns of a long tick, which can make it seem that no work is needed" with scenarios {
  with_site("{long_strip}\nspells 1", () => {
    expect run_command("rank site --share").stdout.contains("can be kept in 2 workdays.")
  })

  site = "{long_strip}\nspells 1\ntick-seconds 60"
  expect_report(site, "rank site --share", Report {
    fires: 2,
    time: "30 minutes",
    workdays: 2,
    table: """
      Rank  Days  shelter-1  Over  Total  Clear
         -     0   1  (50%)     0      1  (nothing)
      """,
    tried: [all_tried(1), none_helps],
    limits: [limit("shelter-1", 50, fires: 1)],
    verdict: "The limits are kept with nothing cleared.",
    warnings: [long_tick("60 seconds", shortest: "1 second")],
  })
}

test "the refusal of too many ticks gives the shortest tick that fits" with scenarios {
  command = each("rank site", "days site", "days site --share", "map site 1", "check site")
  (site, shortest) =
    each(("{long_strip}\nspells 240", 8), (hillside.replace("spells 3", "spells 100"), 3))
  with_site(site, () => {
    expect run_command(command) == CommandResult {
      exit_code: 1,
      stderr: "firebreaks: a fire can last 65,535 ticks at most: raise `tick-seconds` to the shortest tick that fits, which is {shortest} seconds\n",
    }
  })
}

fn in_seconds(tick: Int) -> Text { tick.with_noun("second", "seconds") }

// This finds the ticks that fit by trying each in turn, and runs the shortest one too.
test "any tick above 1 is warned of, and the tick that's advised is the shortest that fits" (
  seed: Int,
) with scenarios {
  var rng = random.new(seed)
  (spells, minutes) = (rng.between(1, 60), rng.between(1, 200))
  dividing = List.filled_by(60 * minutes, at => at + 1).filter(tick => 60 * minutes % tick == 0)
  fitting = dividing.filter(tick => spells * 60 * minutes <= 65_535 * tick)
  shortest = fitting[0]
  (tick, command) = (each(1, shortest, dividing[rng.below(dividing.size)]), each_report())
  with_site("{overhang}\nspells {spells}\nspell-minutes {minutes}\ntick-seconds {tick}", () => {
    answer = run_command(command)
    if not fitting.has(tick) {
      expect answer.exit_code == 1 and answer.stderr.ends_with("is {in_seconds(shortest)}\n")
      return
    }

    (_, some(below)) = answer.stdout.cut_text("of the country.\n") else panic("there's no report")
    var warning = "Ticks of {in_seconds(tick)} slow the fires, so counts may be too low."
    if shortest < tick {
      warning.add(" The shortest tick that fits is {in_seconds(shortest)}.")
    }

    expect below.starts_with("{warning}\n") == (tick > 1)
    expect answer.stdout.count("Ticks") == if tick > 1 { 1 } else { 0 }
  })
}
