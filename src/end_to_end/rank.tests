// `rank` and `compare`, on sites with no limits.
import server/scenarios { CommandResult, run_command, write_file }
import ../main { with_site }
import ./expected { Report, all_tried, expect_report }
import ./sites { BadPlan, two_shelters }

// This report is spelled out, to show one whole.
test "rank lists the plans for the rangers" with scenarios {
  with_site(two_shelters, () => {
    expect run_command("rank site") == CommandResult {
      stdout: """
        PRIVATE: for the rangers only. Use --share for a report to pass on.

        How many of the same 3 fires reach each shelter within 30 minutes, with up to 3 workdays of clearing:

        Rank  Days       Emu    Turtle  Total  Clear
           -     0  2  (67%)  1  (33%)      3  (nothing)
           1     3  0   (0%)  0   (0%)      0  west+east
           2     2  0   (0%)  1  (33%)      1  west
           3     1  2  (67%)  0   (0%)      2  east

        Every allowed plan was tried (3 in all).
        Later arrivals aren't counted, so a break may only have delayed a fire.
        These are a simple model's fires. Weigh them with what you know of the country.
        The site has 1 protected cell and no slope map, so it's taken as flat.
        by-the-spring is in no plan, as it touches a shelter or a protected cell.
        everything is in no plan, as it needs more workdays than are available.

        In a report for sharing:
          shelter-1 is Emu
          shelter-2 is Turtle
          patch-1 is west
          patch-2 is east

        """,
    }
  })
}

test "the report says when no plan is allowed, none helps, or some weren't tried" with scenarios {
  with_site(two_shelters.replace("workdays 3", "workdays 0"), () => {
    expect run_command("rank site").stdout.contains("No patch is both allowed and within")
    write_file("site", two_shelters.replace("3.1 0", "3.1 3.1"))
    expect run_command("rank site").stdout.contains("(3 in all).\nNone keeps a single fire")
    write_file("site", two_shelters.replace("workdays 3", "workdays 9"))
    expect run_command("rank site --tries 1").stdout
      .contains("Only some allowed plans were tried (6)")
  })
}

// Of these 14 patches, 3,432 plans have seven.
test "rank tries 10,000 plans of each size, unless --tries says otherwise" with scenarios {
  var site = "cell-metres 30\nworkdays 14\nfuel g 3 0\nfuel-map\n{"g".repeat(18)}\nend\n"
  site.add("shelter overhang 18,1\nfire 1,1 0\n")
  for number in 1..=14 { site.add("patch p{number} 1 {number + 1},1\n") }
  expect_report(site, "rank site --top 2 --share", Report {
    fires: 1,
    workdays: 14,
    table: """
      Rank  Days  shelter-1  Total  Clear
         -     0   1 (100%)      1  (nothing)
         1     1   0   (0%)      0  patch-1
         2     1   0   (0%)      0  patch-2
      """,
    tried: [all_tried(16383)],
  })

  with_site(site, () => {
    expect run_command("rank site --tries 1000").stdout.contains("Only some allowed plans")
    expect run_command("rank --help").stdout.contains("(10000 by default)")
  })
}

test "compare ranks the rangers' own plans" with scenarios {
  with_site(two_shelters, () => {
    rows = """
         -     0   2  (67%)   1  (33%)      3  (nothing)
         1     3   0   (0%)   0   (0%)      0  patch-1+patch-2
         2     1   2  (67%)   0   (0%)      2  patch-2
      """
    expect run_command("compare site east east+west --share").stdout.contains(rows)
    expect run_command("compare site east").stdout.contains("(0%)      2  east\n")
  })
}

test "compare lists a plan as often as it's given, and rounds no share to 0% or 100%"
    with scenarios {
  site = """
    cell-metres 10
    workdays 1
    fuel g 6 0
    fuel ^ 0 0
    fuel-map
    gggg^gggg
    end
    shelter gallery 1,1
    shelter creek 9,1
    patch front 1 3,1
    fire 6,1 0
    {"fire 4,1 0\n".repeat(200)}
    """
  expect_report(site, "compare site front front --share", Report {
    fires: 201,
    workdays: 1,
    table: """
      Rank  Days   shelter-1  shelter-2  Total  Clear
         -     0  200 (>99%)   1  (<1%)    201  (nothing)
         1     1    0   (0%)   1  (<1%)      1  patch-1
         2     1    0   (0%)   1  (<1%)      1  patch-1
      """,
  })
}

test "the rangers' own plans have to keep the rules too" with scenarios {
  plan = each(BadPlan.all)
  with_site(two_shelters, () => {
    expect run_command("compare site west {plan.written}")
      == CommandResult { exit_code: 1, stderr: "firebreaks: {plan.message}\n" }
  })
}
