// Limits: how they rank and mark the plans, and the verdict on keeping them.
import server/scenarios { CommandResult, run_command, write_file }
import ../main { with_site }
import ./expected { Report, all_tried, expect_report, limit, on_protected_ground }
import ./sites { three_shelters, two_shelters }

test "rank lists the plans that keep the limits first, and then those that are over"
    with scenarios {
  site = "limit lookout 25%\n{three_shelters}\nlimit gallery 33%"
  expect_report(site, "rank site --top 6", Report {
    fires: 12,
    workdays: 4,
    table: """
      Rank  Days    gallery    lookout     creek  Over  Total  Clear
         -     0  *4  (33%)  *6  (50%)  2  (17%)     4     12  (nothing)
         1     4   3  (25%)   0   (0%)  2  (17%)     0      5  gallery-far+lookout-near
         2     4   3  (25%)   3  (25%)  0   (0%)     0      6  gallery-far+lookout-far+creek-front
         3     3   3  (25%)   3  (25%)  2  (17%)     0      8  gallery-far+lookout-far
         4     4  *4  (33%)   0   (0%)  0   (0%)     1      4  lookout-near+creek-front
         5     3  *4  (33%)   0   (0%)  2  (17%)     1      6  lookout-near
         6     3  *4  (33%)   3  (25%)  0   (0%)     1      7  lookout-far+creek-front
      """,
    tried: [all_tried(13)],
    limits: [limit("gallery", 33, fires: 3), limit("lookout", 25, fires: 3)],
    verdict: "The limits can be kept in 3 workdays.",
  })
}

test "a count is marked if it's over its limit, though it may be shown as the same percent"
    with scenarios {
  with_site("limit lookout 25%\n{three_shelters}\nlimit gallery 33%", () => {
    expect run_command("compare site lookout-near gallery-far").stdout.contains("""
      Rank  Days    gallery    lookout     creek  Over  Total  Clear
         -     0  *4  (33%)  *6  (50%)  2  (17%)     4     12  (nothing)
         1     3  *4  (33%)   0   (0%)  2  (17%)     1      6  lookout-near
         2     1   3  (25%)  *6  (50%)  2  (17%)     3     11  gallery-far

      The limit for gallery is 33%, or 3 fires.
      The limit for lookout is 25%, or 3 fires.
      Over adds up the fires above each limit (*), and counts before Total.
      """)
  })
}

test "a limit doesn't allow a protected patch, even if no other can keep it" with scenarios {
  site = "{three_shelters}\nlimit gallery 10%\nlimit lookout 25%\nprotect 3,1"
  expect_report(site, "rank site --top 3", Report {
    fires: 12,
    workdays: 4,
    table: """
      Rank  Days    gallery    lookout     creek  Over  Total  Clear
         -     0  *4  (33%)  *6  (50%)  2  (17%)     6     12  (nothing)
         1     4  *3  (25%)   0   (0%)  2  (17%)     2      5  gallery-far+lookout-near
         2     4  *3  (25%)   3  (25%)  0   (0%)     2      6  gallery-far+lookout-far+creek-front
         3     3  *3  (25%)   3  (25%)  2  (17%)     2      8  gallery-far+lookout-far
      """,
    tried: [all_tried(10)],
    limits: [limit("gallery", 10, fires: 1), limit("lookout", 25, fires: 3)],
    verdict: "No allowed plan keeps the limits.",
    protected_cells: 1,
    in_no_plan: [on_protected_ground("gallery-near")],
  })
}

table Outlook   | lines: Str                                | command: Str                            | verdict: Str {
  already       | "limit lookout 50%"                       | "compare site lookout-far"              | "The limits are kept with nothing cleared."
  free          | "limit creek 0%\npatch volunteers 0 21,1" | "rank site"                             | "The limits can be kept in 0 workdays."
  second_given  | "limit lookout 25%"                       | "compare site lookout-near lookout-far" | "The limits can be kept in 2 workdays."
  partial_found | "limit gallery 0%"                        | "rank site --tries 1"                   | "The limits can be kept in 3 workdays."
  complete      | "limit gallery 0%\nlimit lookout 0%"      | "rank site"                             | "No allowed plan keeps the limits."
  partial       | "limit gallery 0%\nlimit lookout 0%"      | "rank site --tries 1"                   | "No plan that was tried keeps the limits."
  no_patches    | "limit gallery 0%\nprotect 1,1:23,1"      | "rank site"                             | "No allowed plan keeps the limits."
}

test "a report says no more about keeping the limits than its search found out" with scenarios {
  outlook = each(Outlook.all)
  with_site("{three_shelters}\n{outlook.lines}", () => {
    expect run_command(outlook.command).stdout.contains("Total.\n{outlook.verdict}\nLater arrivals")
  })
}

test "the fewest days that keep the limits may be those of a plan that isn't listed"
    with scenarios {
  site = "{three_shelters}\nlimit gallery 25%"
  expect_report(site, "rank site --top 1 --share", Report {
    fires: 12,
    workdays: 4,
    table: """
      Rank  Days  shelter-1  shelter-2  shelter-3  Over  Total  Clear
         -     0  *4  (33%)   6  (50%)   2  (17%)     1     12  (nothing)
         1     4   3  (25%)   0   (0%)   2  (17%)     0      5  patch-2+patch-3
      """,
    tried: [all_tried(13)],
    limits: [limit("shelter-1", 25, fires: 3)],
    verdict: "The limits can be kept in 1 workday.",
  })
}

test "compare speaks only for the plans that it was given" with scenarios {
  site = "{three_shelters}\nlimit gallery 10%"
  expect_report(site, "compare site lookout-near+creek-front gallery-far --share", Report {
    fires: 12,
    workdays: 4,
    table: """
      Rank  Days  shelter-1  shelter-2  shelter-3  Over  Total  Clear
         -     0  *4  (33%)   6  (50%)   2  (17%)     3     12  (nothing)
         1     1  *3  (25%)   6  (50%)   2  (17%)     2     11  patch-2
         2     4  *4  (33%)   0   (0%)   0   (0%)     3      4  patch-3+patch-5
      """,
    limits: [limit("shelter-1", 10, fires: 1)],
    verdict: "No plan that was tried keeps the limits.",
  })
}

test "a limit's fires and workdays take commas, as in the heading" with scenarios {
  site = two_shelters.replace("workdays 3", "workdays 2000").replace("west 2", "west 1200")
  with_site("{site}\n{"fire 4,1 0\n".repeat(1997)}limit Emu 50%", () => {
    report = run_command("compare site west").stdout
    expect report.contains("The limit for Emu is 50%, or 1,000 fires.\n")
    expect report.contains("The limits can be kept in 1,200 workdays.\n")
  })
}

test "limits change neither map nor check" with scenarios {
  command = each("map site 4", "map site 1 --plan gallery-near", "check site --plan lookout-far")
  with_site(three_shelters, () => {
    before = run_command(command)
    write_file("site", "{three_shelters}\nlimit gallery 0%\nlimit lookout 10%")
    expect before.exit_code == 0 and run_command(command) == before
  })
}

test "a limit on a patch is a mistake in the site file" with scenarios {
  command = each("rank site", "rank site --share", "map site 1")
  with_site("{three_shelters}\nlimit gallery 10%\nlimit gallery-near 10%", () => {
    expect run_command(command)
      == CommandResult { exit_code: 1, stderr: "firebreaks: line 29: no shelter has that name\n" }
  })
}
