// The lines that help to catch a wrong site file: a shelter that no fire reaches, fires that are
// drawn from the whole map, and what was read.
import random
import server/scenarios { run_command, write_file }
import ../main { with_site }
import ./expected {
  Report, all_tried, expect_report, limit, long_tick, none_helps, on_protected_ground, unreached,
  what_was_read, whole_map_warning,
}
import ./sites { each_report, long_strip, overhang, two_shelters }

// These fires are drawn, and those that start east of the rock never reach the gallery.
const divided = """
  cell-metres 10
  workdays 2
  fuel g 6 0
  fuel ^ 0 0
  fuel-map
  gggggg^gggg
  gggggg^gggg
  end
  shelter gallery 1,1
  limit gallery 25%
  patch front 1 3,1:3,2
  patch gap 1 5,1:5,2
  wind 20E 1
  fires 8
  """

// The cave is deep in rock, so no fire reaches it.
const with_cave = overhang + "\nshelter deep-cave 11,2"

test "a shelter that's mapped deep in rock isn't just shown as safe" with scenarios {
  with_site(two_shelters.replace("ggggggggggg", "^^ggggggggg") + "\nfuel ^ 0 0", () => {
    report = run_command("rank site").stdout
    expect report.contains("No fire reaches Emu at all.") and not report.contains("reaches Turtle")
  })
}

test "a private report warns of each such shelter once, by name" with scenarios {
  site = "{with_cave}\nspells 1\nspell-minutes 1"
  expect_report(site, "compare site track", Report {
    fires: 2,
    time: "1 minute",
    workdays: 2,
    table: """
      Rank  Days  overhang  deep-cave  Total  Clear
         -     0  0   (0%)   0   (0%)      0  (nothing)
         1     2  0   (0%)   0   (0%)      0  track
      """,
    warnings: [unreached("overhang"), unreached("deep-cave")],
  })
}

test "compare's shared report ends by warning of a shelter that no fire reaches" with scenarios {
  site = "{with_cave}\nspells 3"
  expect_report(site, "compare site front track --share", Report {
    fires: 2,
    time: "1 hour 30 minutes",
    workdays: 2,
    table: """
      Rank  Days  shelter-1  shelter-2  Total  Clear
         -     0   2 (100%)   0   (0%)      2  (nothing)
         1     2   1  (50%)   0   (0%)      1  patch-1
         2     1   2 (100%)   0   (0%)      2  patch-2
      """,
    warnings: [unreached("shelter-2")],
  })
}

test "rank's shared report warns too, but not of patches that were ruled out" with scenarios {
  ruled_out = each("", "patch on-the-cave 1 11,2\npatch too-long 3 2,1")
  site = "{with_cave}\nspells 19\nspell-minutes 79\ntick-seconds 60\n{ruled_out}"
  expect_report(site, "rank site --share", Report {
    fires: 2,
    time: "25 hours 1 minute",
    workdays: 2,
    table: """
      Rank  Days  shelter-1  shelter-2  Total  Clear
         -     0   2 (100%)   0   (0%)      2  (nothing)
      """,
    tried: [all_tried(2), none_helps],
    warnings: [long_tick("60 seconds", shortest: "2 seconds"), unreached("shelter-2")],
  })
}

// The first shelter is always reached. Each of the others is on the grass, or in the rock's middle
// or far column.
test "a shared report warns of just the shelters in rock, in order, wherever they are" (
  are_in_rock: List<Bool>,
  place: u8,
) with scenarios {
  var site = "{overhang}\n", warnings = ""
  for at, is_in_rock in are_in_rock {
    column = (if is_in_rock { 10 } else { 7 }) + (at + place) % 2
    site.add("shelter cave-{at} {column},{1 + (at + place) % 3}\n")
    if is_in_rock { warnings.add(unreached("shelter-{at + 2}") + "\n") }
  }

  with_site(site, () => {
    expect run_command("rank site --share").stdout.ends_with("of the country.\n{warnings}")
  })
}

test "a private report warns of a larger map, which can make it seem that no work is needed"
    with scenarios {
  wide = divided.replace("^gggg", "^{"g".repeat(30)}")
  with_site(wide, () => {
    report = run_command("rank site").stdout
    expect report.contains("The limits are kept with nothing cleared.")
    expect report.contains("of the country.\n{whole_map_warning}\n")

    write_file("site", "{wide}\nstarts 1,1:11,2")
    chosen = run_command("rank site").stdout
    expect chosen.contains("can be kept in 1 workday.") and not chosen.contains("whole map")
  })
}

// These lines are added to a site that has two fires of its own.
table Draw    | lines: Str           | draws_any: Bool {
  no_wind     | ""                   | false
  none_wanted | "wind 9W 1\nfires 0" | false
  one         | "wind 9W 1\nfires 1" | true
  by_default  | "wind 9W 1"          | true
}

test "only a private report warns of the map's size, and just if it can move a limit"
    with scenarios {
  (command, draw) = (each_report(), each(Draw.all))
  limit = each("", "limit overhang 50%")
  starts = each("", "starts 1,1", "starts 1,1:11,3")
  with_site("{overhang}\n{draw.lines}\n{limit}\n{starts}", () => {
    answer = run_command(command)
    is_due = limit != "" and draw.draws_any and starts == "" and not command.contains("--share")
    expect answer.exit_code == 0
    expect answer.stdout.count("{whole_map_warning}\n") == if is_due { 1 } else { 0 }
  })
}

test "a private report says what was read, between its warnings and the patches in no plan"
    with scenarios {
  rest = """
    shelter far-cave 11,2
    protect 5,1:6,2
    protect 6,2:8,2
    slope-map
    0 0 0 5W 5W 0 0 0 0 0 0
    0 0 0 5W 5W 0 0 0 0 0 0
    end
    starts 1,1:6,2
    """
  site = "{divided}\n{rest}"
  expect_report(site, "rank site", Report {
    fires: 8,
    workdays: 2,
    table: """
      Rank  Days    gallery  far-cave  Over  Total  Clear
         -     0  *8 (100%)  0   (0%)     6      8  (nothing)
         1     1   2  (25%)  0   (0%)     0      2  front
      """,
    tried: [all_tried(1)],
    limits: [limit("gallery", 25, fires: 2)],
    verdict: "The limits can be kept in 1 workday.",
    warnings: [unreached("far-cave")],
    protected_cells: 6,
    has_slope_map: true,
    in_no_plan: [on_protected_ground("gap")],
  })
}

test "a private report says that the land is taken as flat, after its warning of the map's size"
    with scenarios {
  site = "{divided}\nprotect 5,2"
  expect_report(site, "compare site front", Report {
    fires: 8,
    workdays: 2,
    table: """
      Rank  Days    gallery  Over  Total  Clear
         -     0  *4  (50%)     2      4  (nothing)
         1     1   1  (13%)     0      1  front
      """,
    limits: [limit("gallery", 25, fires: 2)],
    verdict: "The limits can be kept in 1 workday.",
    warnings: [whole_map_warning],
    protected_cells: 1,
    in_no_plan: [on_protected_ground("gap")],
  })
}

test "a private report says that no cell is protected, after its warning of the tick"
    with scenarios {
  site = "{long_strip}\nspells 240\ntick-seconds 8"
  expect_report(site, "days site", Report {
    fires: 2,
    time: "120 hours",
    workdays: 2,
    table: """
      Days    gallery  Over  Total  Clear
         0  *2 (100%)     1      2  (nothing)
         2   1  (50%)     0      1  track
      """,
    tried: [all_tried(1)],
    limits: [limit("gallery", 50, fires: 1)],
    verdict: "The limits can be kept in 2 workdays.",
    warnings: [long_tick("8 seconds")],
  })
}

test "a report for sharing warns of its tick, and says nothing of the map" with scenarios {
  site = "{divided}\nprotect 5,2\nspells 240\ntick-seconds 1800"
  expect_report(site, "compare site front --share", Report {
    fires: 8,
    time: "120 hours",
    workdays: 2,
    table: """
      Rank  Days  shelter-1  Over  Total  Clear
         -     0  *4  (50%)     2      4  (nothing)
         1     1   1  (13%)     0      1  patch-1
      """,
    limits: [limit("shelter-1", 25, fires: 2)],
    verdict: "The limits can be kept in 1 workday.",
    warnings: [long_tick("1,800 seconds", shortest: "8 seconds")],
  })
}

// Areas here may overlap each other, a shelter, a patch or rock. A slope map may be all zeros.
test "a private report counts each protected cell once, and a shared one says nothing of them" (
  seed: Int,
) with scenarios {
  var rng = random.new(seed), site = "{overhang}\n", cells = Set<(Int, Int)>()
  for _ in 0..rng.below(4) {
    site.add("protect")
    for _ in 0..rng.between(1, 2) {
      (left, top) = (rng.between(1, 11), rng.between(1, 3))
      (right, bottom) = (rng.between(left, 11), rng.between(top, 3))
      site.add(" {left},{top}:{right},{bottom}")
      for column in left..=right {
        for row in top..=bottom { cells.add((column, row)) }
      }
    }

    site.add("\n")
  }

  slope: Str? = each(none, "0 ", "9W ")
  if slope is some(word) {
    site.add("slope-map\n" + "{word.repeat(11)}\n".repeat(3) + "end\n")
  }

  line = what_was_read(cells.size, has_slope_map: slope is not none)
  with_site(site, () => {
    for command in ["rank", "days"] {
      expect run_command("{command} site").stdout.contains("of the country.\n{line}\n")
      expect run_command("{command} site --share").stdout.ends_with("of the country.\n")
    }
  })
}
