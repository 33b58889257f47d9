// These tests run the real main on a simulated machine, and try its options and exit codes. Those
// of each command and report are in end_to_end/.
import server/scenarios { CommandResult, run_command, write_file }
import ./end_to_end/sites { hillside, overhang, two_shelters }

pub fn with_machine(scene: fn()) { scenarios.run(main, autostart: false, scene) }

// The text is in a file that's named `site`.
pub fn with_site(text: Str, scene: fn()) {
  with_machine(() => {
    write_file("site", text)
    scene()
  })
}

test "each failure has its exit code" with scenarios {
  with_site(two_shelters.replace("shelter Emu 1,1", "shelter Emu 12,1"), () => {
    expect run_command("rank site")
      == CommandResult { exit_code: 1, stderr: "firebreaks: line 8: a cell is off the map\n" }
    expect run_command("rank x")
      == CommandResult { exit_code: 2, stderr: "firebreaks: \"x\": no such file or folder\n" }
    expect run_command("rank x --share").exit_code == 2
    expect run_command("rank site --top 0").exit_code == 2
  })
}

test "a misspelled keyword is refused by its line's number, where lines end in CR LF"
    with scenarios {
  with_site("{hillside}\n".replace("protect", "protcet").replace("\n", "\r\n"), () => {
    expect run_command("rank site") == CommandResult {
      exit_code: 1,
      stderr: "firebreaks: line 18: the first word isn't a keyword\n",
    }
  })
}

test "a second --plan is a wrong option, even if it's the same plan" with scenarios {
  command = each("map site 1", "check site")
  options = each(
    "--plan track --plan front",
    "--plan front --plan=front",
    "--plan= --plan front",
    "--plan track --plan front --plan track",
  )

  with_site(overhang, () => {
    expect run_command("{command} {options}") == CommandResult {
      exit_code: 2,
      stderr: "firebreaks: --plan was given twice: join patches with +, as PATCH+PATCH (see --help)\n",
    }
  })
}

test "one --plan can join patches, and other options can still be repeated" with scenarios {
  with_site(two_shelters, () => {
    expect run_command("map site 3 --plan west+east").stdout.contains("\nS.#63*01#.S\n")
    expect run_command("rank site --top 3 --top 1 --tries 1 --tries 9 --share --share")
      == run_command("rank site --top 1 --tries 9 --share")
    expect run_command("compare site west --share --share")
      == run_command("compare site west --share")
  })
}
