// `map` and `check`, which follow fires cell by cell.
import server/scenarios { CommandResult, run_command }
import ../main { with_site }
import ./sites { hillside, two_shelters }

test "map draws one fire, and can't be asked for a copy to share" with scenarios {
  with_site(two_shelters, () => {
    expect run_command("map site 1 --plan west") == CommandResult {
      stdout: """
        PRIVATE: for the rangers only. This map shows where the shelters are.

        S.#*369p..S

        * start   0-9 burnt, in that tenth of the 30 minutes   . unburnt   ^ no fuel
        S shelter   p protected, unburnt   # cleared, unburnt   + cleared, burnt
        Winds: 0N

        """,
    }

    expect run_command("map site 3").stdout.contains("\nS.963*0112S\n")
    expect run_command("map site 4")
      == CommandResult { exit_code: 1, stderr: "firebreaks: the last fire is number 3\n" }
    expect run_command("map site 1 --share").exit_code == 2
  })
}

test "map shows rock, cleared ground that still burns, and each spell's wind" with scenarios {
  with_site(hillside, () => {
    expect run_command("map site 1 --plan front+gully") == CommandResult {
      stdout: """
        PRIVATE: for the rangers only. This map shows where the shelters are.

        11+3345^.S
        *0+334^^..
        11+344#.pp

        * start   0-9 burnt, in that tenth of the 90 minutes   . unburnt   ^ no fuel
        S shelter   p protected, unburnt   # cleared, unburnt   + cleared, burnt
        Winds: 10W 20NW 5SW

        """,
    }
  })
}

// With the west patch cleared, the three fires burn 4, 5 and 8 cells.
test "check counts the ticks that it compared" with scenarios {
  with_site(two_shelters, () => {
    expect run_command("check site --plan west").stdout
      == "The fast and plain versions agree on all 17 arrival ticks of 3 fires.\n"
  })
}

test "check agrees on slopes, in a wind that turns" with scenarios {
  with_site(hillside, () => {
    expect run_command("check site --plan gully") == CommandResult {
      stdout: "The fast and plain versions agree on all 43 arrival ticks of 2 fires.\n",
    }
  })
}
