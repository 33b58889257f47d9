// `days`, which lists the best plan for each number of workdays.
import server/scenarios { run_command }
import ../main { with_site }
import ./expected { Report, all_tried, expect_report, limit, some_tried, too_long }
import ./sites { three_shelters }

fn with_workdays(workdays: Size) -> Text {
  three_shelters.replace("workdays 4", "workdays {workdays}")
}

test "days lists the best plan for each number of days, once" with scenarios {
  site = "{with_workdays(6)}\nlimit gallery 0%\nlimit creek 10%"
  expect_report(site, "days site", Report {
    fires: 12,
    workdays: 6,
    table: """
      Days    gallery   lookout      creek  Over  Total  Clear
         0  *4  (33%)  6  (50%)  *2  (17%)     5     12  (nothing)
         1  *4  (33%)  6  (50%)   0   (0%)     4     10  creek-front
         2  *3  (25%)  6  (50%)   0   (0%)     3      9  gallery-far+creek-front
         3   0   (0%)  6  (50%)  *2  (17%)     1      8  gallery-near
         4   0   (0%)  6  (50%)   0   (0%)     0      6  gallery-near+creek-front
         6   0   (0%)  3  (25%)   0   (0%)     0      3  gallery-near+lookout-far+creek-front
      """,
    tried: [all_tried(22)],
    limits: [limit("gallery", 0, fires: 0), limit("creek", 10, fires: 1)],
    verdict: "The limits can be kept in 4 workdays.",
  })
}

test "days works without limits, and lists a plan of no days below nothing cleared" with scenarios {
  site = "{with_workdays(9)}\npatch volunteers 0 5,1"
  expect_report(site, "days site --share", Report {
    fires: 12,
    workdays: 9,
    table: """
      Days  shelter-1  shelter-2  shelter-3  Total  Clear
         0   4  (33%)   6  (50%)   2  (17%)     12  (nothing)
         0   2  (17%)   6  (50%)   2  (17%)     10  patch-6
         1   2  (17%)   6  (50%)   0   (0%)      8  patch-5+patch-6
         2   2  (17%)   3  (25%)   2  (17%)      7  patch-4+patch-6
         3   2  (17%)   0   (0%)   2  (17%)      4  patch-3+patch-6
         4   2  (17%)   0   (0%)   0   (0%)      2  patch-3+patch-5+patch-6
         7   0   (0%)   0   (0%)   0   (0%)      0  patch-1+patch-3+patch-5
      """,
    tried: [all_tried(61)],
  })
}

test "with no workdays, days has only the row for nothing cleared" with scenarios {
  site = "{with_workdays(0)}\nlimit creek 100%\nlimit lookout 50%"
  expect_report(site, "days site", Report {
    fires: 12,
    workdays: 0,
    table: """
      Days   gallery   lookout     creek  Over  Total  Clear
         0  4  (33%)  6  (50%)  2  (17%)     0     12  (nothing)
      """,
    tried: ["No patch is both allowed and within the workdays."],
    limits: [limit("lookout", 50, fires: 6), limit("creek", 100, fires: 12)],
    verdict: "The limits are kept with nothing cleared.",
    in_no_plan: [
      too_long("gallery-near"),
      too_long("gallery-far"),
      too_long("lookout-near"),
      too_long("lookout-far"),
      too_long("creek-front"),
    ],
  })
}

// The best plan, of lookout-front and creek-front, is one that this search doesn't try.
test "after a partial search, days lists the best of the plans that were tried" with scenarios {
  site = """
    cell-metres 10
    workdays 4
    fuel g 6 0
    fuel ^ 0 0
    fuel-map
    ggg^ggg^ggg
    end
    shelter gallery 1,1
    shelter lookout 5,1
    shelter creek 9,1
    patch gallery-front 3 2,1
    patch lookout-front 2 6,1
    patch creek-front 2 10,1
    patch car-park 1 4,1
    {"fire 3,1 0\n".repeat(3)}
    {"fire 7,1 0\n".repeat(2)}
    {"fire 11,1 0\n".repeat(2)}
    """
  expect_report(site, "days site --tries 1", Report {
    fires: 7,
    workdays: 4,
    table: """
      Days   gallery   lookout     creek  Total  Clear
         0  3  (43%)  2  (29%)  2  (29%)      7  (nothing)
         2  3  (43%)  0   (0%)  2  (29%)      5  lookout-front
         3  0   (0%)  2  (29%)  2  (29%)      4  gallery-front
      """,
    tried: [some_tried(5)],
  })
}

test "days doesn't count its way through the workdays" with scenarios {
  with_site("{with_workdays(4_294_967_295)}\npatch wall 4000000000 23,1", () => {
    expect run_command("days site --share").stdout
      .contains("patch-1+patch-3+patch-5\n\nEvery allowed plan was tried (63")
  })
}

test "days fails as rank does" with scenarios {
  arguments = each("site", "site --share", "missing", "missing --share")
  with_site("{three_shelters}\nlimit cave 10%", () => {
    failed = run_command("rank {arguments}")
    expect failed.exit_code != 0 and run_command("days {arguments}") == failed
  })
}

test "days has rank's options but for --top, and is in the help" with scenarios {
  with_site(three_shelters, () => {
    expect run_command("days site --tries 9 --tries 1 --share --share")
      == run_command("days site --tries 1 --share")
    expect run_command("days site --tries 1").stdout.contains("Only some allowed plans")
    expect run_command("days site {each("--top 1", "--tries 0")}").exit_code == 2
    expect run_command("--help").stdout.contains("\n  days SITE ")
    expect run_command("days --help").stdout.contains("(10000 by default)")
  })
}
