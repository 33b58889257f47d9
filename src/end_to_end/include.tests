// `--include`: the plans that are listed, the verdict on the limits, and the option itself.
import server/scenarios { CommandResult, run_command, write_file }
import ../main { with_site }
import ./expected { Report, all_tried, expect_report, limit, some_tried }
import ./sites { BadPlan, three_shelters, two_shelters }

// The car park is on rock, so clearing it changes no count.
const with_car_park = three_shelters + "\npatch car-park 1 9,1"

test "rank --include lists only the plans that have the patch" with scenarios {
  expect_report(with_car_park, "rank site --include lookout-far", Report {
    fires: 12,
    workdays: 4,
    table: """
      Rank  Days   gallery   lookout     creek  Total  Clear
         -     0  4  (33%)  6  (50%)  2  (17%)     12  (nothing)
         1     4  3  (25%)  3  (25%)  0   (0%)      6  gallery-far+lookout-far+creek-front
         2     3  4  (33%)  3  (25%)  0   (0%)      7  lookout-far+creek-front
         3     3  3  (25%)  3  (25%)  2  (17%)      8  gallery-far+lookout-far
         4     2  4  (33%)  3  (25%)  2  (17%)      9  lookout-far
      """,
    tried: [all_tried(7, "lookout-far")],
  })
}

test "an included patch that changes no count is in every plan, and costs its days" with scenarios {
  expect_report(with_car_park, "rank site --include car-park --top 3", Report {
    fires: 12,
    workdays: 4,
    table: """
      Rank  Days   gallery   lookout     creek  Total  Clear
         -     0  4  (33%)  6  (50%)  2  (17%)     12  (nothing)
         1     4  4  (33%)  0   (0%)  2  (17%)      6  lookout-near+car-park
         2     4  4  (33%)  3  (25%)  0   (0%)      7  lookout-far+creek-front+car-park
         3     4  3  (25%)  3  (25%)  2  (17%)      8  gallery-far+lookout-far+car-park
      """,
    tried: [all_tried(9, "car-park")],
  })
}

test "days lists the included patches alone, even if they change no count" with scenarios {
  expect_report(with_car_park, "days site --include car-park", Report {
    fires: 12,
    workdays: 4,
    table: """
      Days   gallery   lookout     creek  Total  Clear
         0  4  (33%)  6  (50%)  2  (17%)     12  (nothing)
         1  4  (33%)  6  (50%)  2  (17%)     12  car-park
         2  4  (33%)  6  (50%)  0   (0%)     10  creek-front+car-park
         3  4  (33%)  3  (25%)  2  (17%)      9  lookout-far+car-park
         4  4  (33%)  0   (0%)  2  (17%)      6  lookout-near+car-park
      """,
    tried: [all_tried(9, "car-park")],
  })
}

test "included patches that take all the workdays are the only plan" with scenarios {
  expect_report(with_car_park, "rank site --include creek-front+gallery-near", Report {
    fires: 12,
    workdays: 4,
    table: """
      Rank  Days   gallery   lookout     creek  Total  Clear
         -     0  4  (33%)  6  (50%)  2  (17%)     12  (nothing)
         1     4  0   (0%)  6  (50%)  0   (0%)      6  gallery-near+creek-front
      """,
    tried: [all_tried(1, "gallery-near+creek-front")],
  })
}

test "a report for sharing numbers the included patches, in the file's order" with scenarios {
  expect_report(with_car_park, "rank site --include creek-front+gallery-far --share", Report {
    fires: 12,
    workdays: 4,
    table: """
      Rank  Days  shelter-1  shelter-2  shelter-3  Total  Clear
         -     0   4  (33%)   6  (50%)   2  (17%)     12  (nothing)
         1     4   3  (25%)   3  (25%)   0   (0%)      6  patch-2+patch-4+patch-5
         2     2   3  (25%)   6  (50%)   0   (0%)      9  patch-2+patch-5
      """,
    tried: [all_tried(3, "patch-2+patch-5")],
  })
}

test "a partial search names the included patches too" with scenarios {
  command = each("rank", "days")
  (share, name) = each(("", "car-park"), ("--share", "patch-6"))
  with_site(with_car_park, () => {
    expect run_command("{command} site --include car-park --tries 1 {share}").stdout.contains(
      "\nOnly some allowed plans with {name} were tried (8). Raise --tries to look for a better one.\n"
    )
  })
}

test "the days that keep the limits take in those of the included patches" with scenarios {
  site = "{with_car_park}\nlimit gallery 25%"
  expect_report(site, "days site --include lookout-far", Report {
    fires: 12,
    workdays: 4,
    table: """
      Days    gallery   lookout     creek  Over  Total  Clear
         0  *4  (33%)  6  (50%)  2  (17%)     1     12  (nothing)
         2  *4  (33%)  3  (25%)  2  (17%)     1      9  lookout-far
         3   3  (25%)  3  (25%)  2  (17%)     0      8  gallery-far+lookout-far
         4   3  (25%)  3  (25%)  0   (0%)     0      6  gallery-far+lookout-far+creek-front
      """,
    tried: [all_tried(7, "lookout-far")],
    limits: [limit("gallery", 25, fires: 3)],
    verdict: "The limits can be kept in 3 workdays with lookout-far.",
  })
}

// Only gallery-near keeps this limit, in 3 workdays.
test "the days that keep the limits name the included patches that they pay for" with scenarios {
  with_site("{with_car_park}\nlimit gallery 0%", () => {
    expect run_command("rank site --include car-park").stdout
      .contains("\nThe limits can be kept in 4 workdays with car-park.\n")
  })
}

// Only gallery-near keeps this limit, and lookout-far leaves too few days for it.
test "if the included patches rule out keeping the limits, the verdict names them" with scenarios {
  (share, name) = each(("", "lookout-far"), ("--share", "patch-4"))
  command = "{each("rank", "days")} site {share}"
  with_site("{with_car_park}\nlimit gallery 0%", () => {
    expect run_command(command).stdout.contains("\nThe limits can be kept in 3 workdays.\n")
    report = run_command("{command} --include lookout-far").stdout
    expect report.contains("was tried (7 in all).")
    expect report.contains("Total.\nNo allowed plan with {name} keeps the limits.\nLater arrivals")
  })
}

test "a complete search rules out only the plans with the included patches" with scenarios {
  site = "{with_car_park}\nlimit gallery 0%"
  expect_report(site, "rank site --include lookout-far --top 1", Report {
    fires: 12,
    workdays: 4,
    table: """
      Rank  Days    gallery   lookout     creek  Over  Total  Clear
         -     0  *4  (33%)  6  (50%)  2  (17%)     4     12  (nothing)
         1     4  *3  (25%)  3  (25%)  0   (0%)     3      6  gallery-far+lookout-far+creek-front
      """,
    tried: [all_tried(7, "lookout-far")],
    limits: [limit("gallery", 0, fires: 0)],
    verdict: "No allowed plan with lookout-far keeps the limits.",
  })
}

test "a partial search speaks only for the plans with the included patches that it tried"
    with scenarios {
  site = "{with_car_park}\nlimit gallery 0%\nlimit lookout 0%"
  expect_report(site, "rank site --include car-park --tries 1 --top 1 --share", Report {
    fires: 12,
    workdays: 4,
    table: """
      Rank  Days  shelter-1  shelter-2  shelter-3  Over  Total  Clear
         -     0  *4  (33%)  *6  (50%)   2  (17%)    10     12  (nothing)
         1     4  *4  (33%)   0   (0%)   2  (17%)     4      6  patch-3+patch-6
      """,
    tried: [some_tried(8, "patch-6")],
    limits: [limit("shelter-1", 0, fires: 0), limit("shelter-2", 0, fires: 0)],
    verdict: "No plan with patch-6 that was tried keeps the limits.",
  })
}

test "--include refuses a plan just as compare does" with scenarios {
  command = each("rank", "days")
  written = each(each(BadPlan.all).written, "west+river", "west+", "")
  share = each("", "--share")
  with_site(two_shelters, () => {
    refused = run_command("compare site '{written}' {share}")
    expect refused.exit_code == 1
    expect run_command("{command} site --include='{written}' {share}") == refused
  })
}

test "a second --include is a wrong option, even if it's the same plan" with scenarios {
  command = each("rank site", "days site", "rank site --share", "days missing")
  options = each(
    "--include creek-front --include car-park",
    "--include car-park --include=car-park",
    "--include= --tries 1 --tries 2 --include car-park",
  )

  with_site(with_car_park, () => {
    expect run_command("{command} {options}") == CommandResult {
      exit_code: 2,
      stderr: "firebreaks: --include was given twice: join patches with +, as PATCH+PATCH (see --help)\n",
    }
  })
}

test "a value or a file that's named --include isn't a second one" with scenarios {
  with_site(two_shelters.replace("patch west", "patch --include"), () => {
    write_file("./--include", two_shelters)
    expect run_command("rank site --include=--include").stdout.contains("with --include was tried")
    expect run_command("rank --include west -- --include").stdout.contains("with west was tried")
  })
}

test "only rank and days take --include, and their help shows it" with scenarios {
  with_site(two_shelters, () => {
    for command in ["compare site east", "map site 1", "check site"] {
      expect run_command("{command} --include west").exit_code == 2
    }

    expect run_command("--help").stdout.contains("--include PLAN")
    for command in ["rank", "days"] {
      expect run_command("{command} --help").stdout
        .contains("--include PLAN  keep these patches in every plan, written as PATCH+PATCH\n")
      expect run_command("{command} site --tries 1 --include west --tries 9 --share --share")
        == run_command("{command} site --include west --tries 9 --share")
    }
  })
}
