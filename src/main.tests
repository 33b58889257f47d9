// These tests run the real main on a simulated machine.
import server/scenarios { CommandResult, run_command, write_file }
import ./end_to_end/sites { BadPlan, overhang, two_shelters }

pub fn with_machine(scene: fn()) { scenarios.run(main, autostart: false, scene) }

// The text is in a file that's named `site`.
pub fn with_site(text: Str, scene: fn()) {
  with_machine(() => {
    write_file("site", text)
    scene()
  })
}

test "rank lists the plans for the rangers" with scenarios {
  with_site(two_shelters, () => {
    expect run_command("rank site") == CommandResult {
      stdout: """
        PRIVATE: for the rangers only. Use --share for a report to pass on.

        How many of the same 3 fires reach each shelter within 30 minutes, with up to 3 workdays of clearing:

        Rank  Days       Emu    Turtle  Total  Clear
           -     0  2  (67%)  1  (33%)      3  (nothing)
           1     3  0   (0%)  0   (0%)      0  west+east
           2     2  0   (0%)  1  (33%)      1  west
           3     1  2  (67%)  0   (0%)      2  east

        Every allowed plan was tried (3 in all).
        Later arrivals aren't counted, so a break may only have delayed a fire.
        These are a simple model's fires. Weigh them with what you know of the country.
        The site has 1 protected cell and no slope map, so it's taken as flat.
        by-the-spring is in no plan, as it touches a shelter or a protected cell.
        everything is in no plan, as it needs more workdays than are available.

        In a report for sharing:
          shelter-1 is Emu
          shelter-2 is Turtle
          patch-1 is west
          patch-2 is east

        """,
    }
  })
}

test "the report says when no plan is allowed, none helps, or some weren't tried" with scenarios {
  with_site(two_shelters.replace("workdays 3", "workdays 0"), () => {
    expect run_command("rank site").stdout.contains("No patch is both allowed and within")
    write_file("site", two_shelters.replace("3.1 0", "3.1 3.1"))
    expect run_command("rank site").stdout.contains("(3 in all).\nNone keeps a single fire")
    write_file("site", two_shelters.replace("workdays 3", "workdays 9"))
    expect run_command("rank site --tries 1").stdout
      .contains("Only some allowed plans were tried (6)")
  })
}

test "each failure has its exit code" with scenarios {
  with_site(two_shelters.replace("shelter Emu 1,1", "shelter Emu 12,1"), () => {
    expect run_command("rank site")
      == CommandResult { exit_code: 1, stderr: "firebreaks: line 8: a cell is off the map\n" }
    expect run_command("rank x")
      == CommandResult { exit_code: 2, stderr: "firebreaks: \"x\": no such file or folder\n" }
    expect run_command("rank x --share").exit_code == 2
    expect run_command("rank site --top 0").exit_code == 2
  })
}

test "compare ranks the rangers' own plans" with scenarios {
  with_site(two_shelters, () => {
    rows = """
         -     0   2  (67%)   1  (33%)      3  (nothing)
         1     3   0   (0%)   0   (0%)      0  patch-1+patch-2
         2     1   2  (67%)   0   (0%)      2  patch-2
      """
    expect run_command("compare site east east+west --share").stdout.contains(rows)
    expect run_command("compare site east").stdout.contains("(0%)      2  east\n")
  })
}

test "the rangers' own plans have to keep the rules too" with scenarios {
  plan = each(BadPlan.all)
  with_site(two_shelters, () => {
    expect run_command("compare site west {plan.written}")
      == CommandResult { exit_code: 1, stderr: "firebreaks: {plan.message}\n" }
  })
}

test "map draws one fire, and can't be asked for a copy to share" with scenarios {
  with_site(two_shelters, () => {
    expect run_command("map site 1 --plan west") == CommandResult {
      stdout: """
        PRIVATE: for the rangers only. This map shows where the shelters are.

        S.#*369p..S

        * start   0-9 burnt, in that tenth of the 30 minutes   . unburnt   ^ no fuel
        S shelter   p protected, unburnt   # cleared, unburnt   + cleared, burnt
        Winds: 0N

        """,
    }

    expect run_command("map site 3").stdout.contains("\nS.963*0112S\n")
    expect run_command("map site 4")
      == CommandResult { exit_code: 1, stderr: "firebreaks: the last fire is number 3\n" }
    expect run_command("map site 1 --share").exit_code == 2
  })
}

// With the west patch cleared, the three fires burn 4, 5 and 8 cells.
test "check counts the ticks that it compared" with scenarios {
  with_site(two_shelters, () => {
    expect run_command("check site --plan west").stdout
      == "The fast and plain versions agree on all 17 arrival ticks of 3 fires.\n"
  })
}

test "a second --plan is a wrong option, even if it's the same plan" with scenarios {
  command = each("map site 1", "check site")
  options = each(
    "--plan track --plan front",
    "--plan front --plan=front",
    "--plan= --plan front",
    "--plan track --plan front --plan track",
  )

  with_site(overhang, () => {
    expect run_command("{command} {options}") == CommandResult {
      exit_code: 2,
      stderr: "firebreaks: --plan was given twice: join patches with +, as PATCH+PATCH (see --help)\n",
    }
  })
}

test "one --plan can join patches, and other options can still be repeated" with scenarios {
  with_site(two_shelters, () => {
    expect run_command("map site 3 --plan west+east").stdout.contains("\nS.#63*01#.S\n")
    expect run_command("rank site --top 3 --top 1 --tries 1 --tries 9 --share --share")
      == run_command("rank site --top 1 --tries 9 --share")
    expect run_command("compare site west --share --share")
      == run_command("compare site west --share")
  })
}

// Of these 14 patches, 3,432 plans have seven.
test "rank tries 10,000 plans of each size, unless --tries says otherwise" with scenarios {
  var site = "cell-metres 30\nworkdays 14\nfuel g 3 0\nfuel-map\n{"g".repeat(18)}\nend\n"
  site.add("shelter overhang 18,1\nfire 1,1 0\n")
  for number in 1..=14 { site.add("patch p{number} 1 {number + 1},1\n") }
  with_site(site, () => {
    expect run_command("rank site --top 2 --share") == CommandResult {
      stdout: """
        For sharing: this report has no names or locations.

        How many of the same 1 fire reach each shelter within 6 hours, with up to 14 workdays of clearing:

        Rank  Days  shelter-1  Total  Clear
           -     0   1 (100%)      1  (nothing)
           1     1   0   (0%)      0  patch-1
           2     1   0   (0%)      0  patch-2

        Every allowed plan was tried (16383 in all).
        Later arrivals aren't counted, so a break may only have delayed a fire.
        These are a simple model's fires. Weigh them with what you know of the country.

        """,
    }

    expect run_command("rank site --tries 1000").stdout.contains("Only some allowed plans")
    expect run_command("rank --help").stdout.contains("(10000 by default)")
  })
}
