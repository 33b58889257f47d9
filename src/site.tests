const small = """
  cell-metres 30
  workdays 4
  fuel g 2.5 0.05
  fuel . 0 0
  fuel-map
  gg.
  ggg
  end
  slope-map
  0 12NE 0
  0 0 90W
  end
  shelter Ŋalyod 3,1
  protect 1,2
  protect 2,2
  patch west 2 1,1:1,2
  spells 3
  wind 20SE 3
  fire 2,1 10E 30N
  """

test "a site file is read into the country, the model and the fires" {
  site = Site.read(small)
  (grass, rock) = (Fuel { rate: 2.5, cleared_rate: 0.05 }, Fuel { rate: 0, cleared_rate: 0 })
  expect site.country.land.fuels == [grass, grass, rock, grass, grass, grass]
  expect site.country.land.slopes.map(slope => slope.degrees) == [0, 12, 0, 0, 0, 90]
  expect site.country.land.slopes[1].uphill == :north_east
  expect site.country.shelters == [Shelter { name: "Ŋalyod", cells: Set.of([2]) }]
  expect site.country.protected == Set.of([3, 4])
  expect site.country.patches == [Patch { name: "west", days: 2, cells: [0, 3] }]
  expect site.country.workdays == 4
  expect site.model
    == Model { cell_metres: 30, tick_seconds: 1, spell_ticks: 1800, spells: 3, wind_doubles_kmh: 5 }

  north = Wind { from: :north, kmh: 30 }
  expect site.fires[0] == Fire { start: 1, winds: [Wind { from: :east, kmh: 10 }, north, north] }
  expect site.fires.size == 513
  expect Set.of(site.fires.map(fire => fire.start)) == Set.of([0, 1, 3, 4, 5])
}

test "drawn fires start only on fuel in the areas that are named" {
  expect Site.read("{small}\nstarts 3,1:3,2").fires[1..].all(fire => fire.start == 5)
}

test "the fires don't depend on the shelters, the patches or the workdays" {
  other = small
    .replace("Ŋalyod 3,1", "Emu 1,1")
    .replace("workdays 4", "workdays 9\npatch east 1 3,2")
    .replace("2.5 0.05", "2.5 0")
  expect Site.read(other).fires == Site.read(small).fires
}

test "limits are read in the shelters' order, as shares of the written and drawn fires together" {
  site = Site.read("limit Emu 100%\n{small}\nshelter bare 2,1\nshelter Emu 1,1\nlimit Ŋalyod 10%")
  expect site.limits == [
    Limit { shelter: 0, percent: 10, fires: 51 },
    Limit { shelter: 2, percent: 100, fires: 513 },
  ]
}

test "a limit changes nothing else in a site" {
  site = Site.read("{small}\nlimit Ŋalyod {each(0, 33, 100)}%")
  expect Site { ..site, limits: [] } == Site.read(small)
}

fn mistake_in(text: Str) -> Mistake {
  _ = Site.read(text) catch mistake { return mistake }
  panic("the file was accepted")
}

test "where no tick that can be written fits, the advice is to have fewer spells" {
  settings = each("spells 65536", "spells 65535\nspell-minutes 71582789")
  expect mistake_in(small.replace("spells 3", settings)).describe()
    == "a fire can last 65,535 ticks at most: no `tick-seconds` is long enough, so lower `spells`"
}

test "a limit needs a shelter's name and a whole percent, and nothing more" {
  words = each("", "Ŋalyod", "10%", "Ŋalyod 10 %", "Ŋalyod 10% 20%")
  expect mistake_in("{small}\nlimit {words}").describe()
    == "line 20: expected limit SHELTER PERCENT"
}

test "a percent is from 0 to 100, with its sign" {
  word = each("10", "%", "%10", "10%%", "101%", "256%", "-1%", "+1%", "1.0%", "{"9".repeat(30)}%")
  expect mistake_in("{small}\nlimit Ŋalyod {word}").describe()
    == "line 20: expected a whole percent from 0% to 100%, with its % sign"
}

test "a limit is refused for an unknown shelter, or one that has a limit, without naming it" {
  expect mistake_in("{small}\nlimit {each("west", "ŋalyod", "shelter-1", "3,1")} 10%").describe()
    == "line 20: no shelter has that name"
  expect mistake_in("limit Ŋalyod 10%\n{small}\nlimit Ŋalyod {each(10, 20)}%").describe()
    == "line 21: the shelter already has a limit"
}

test "a limit inside a map isn't taken for a row" {
  expect Site.read(small.replace("ggg\n", "limit Ŋalyod 10%\n")) fails Mistake { line: 7, .. }
  expect Site.read(small.replace("0 0 90W", "limit Ŋalyod 10%")) fails Mistake { line: 11, .. }
}

table Slip            | right: Str           | wrong: Str         | line: Int? {
  ragged_map          | "ggg"                | "gggg"             | 7
  unknown_fuel        | "ggg"                | "gxg"              | 7
  unended_map         | "ggg\nend"           | "ggg\nprotect 1,1" | 8
  clearing_speeds_up  | "2.5 0.05"           | "2.5 2.6"          | 3
  negative_rate       | "2.5 0.05"           | "2.5 -1"           | 3
  repeated_fuel       | "fuel . 0 0"         | "fuel g 0 0"       | 4
  short_slope_map     | "0 0 90W\n"          | ""                 | 9
  short_slope_row     | "0 0 90W"            | "0 0"              | 11
  overhang            | "90W"                | "91W"              | 11
  nameless_shelter    | "Ŋalyod 3,1"         | "2,1 3,1"          | 13
  no_shelter          | "shelter Ŋalyod 3,1" | ""                 | none
  empty_protect       | "protect 2,2"        | "protect"          | 15
  protect_off_the_map | "protect 2,2"        | "protect 2,3"      | 15
  repeated_name       | "spells 3"           | "patch west 1 1,1" | 17
  too_many_winds      | "30N"                | "30N 0 0"          | 19
  too_long            | "spells 3"           | "spells 37"        | none
  uneven_ticks        | "spells 3"           | "tick-seconds 7"   | none
  no_wind             | "wind 20SE 3"        | "fires 5"          | none
  no_fires            | "fire 2,1 10E 30N"   | "fires 0"          | none
  starts_on_rock      | "spells 3"           | "starts 3,1"       | none
}

test "each slip is refused, with its line" {
  slip = each(Slip.all)
  expect mistake_in(small.replace(slip.right, slip.wrong)).line == slip.line
}

test "a refusal says nothing of a shelter's name or place" {
  slip = each(Slip.all)
  message = mistake_in(small.replace(slip.right, slip.wrong)).describe()
  expect not message.contains("alyod") and not message.contains("3,1")
}

test "a damaged file is read or refused, and never panics" (position: u16, byte: u8?) {
  var bytes = copy "{small}\nfires 2".bytes
  at = Int(position) % bytes.size
  if byte is some(new) { bytes[at] = new } else { bytes.truncate(at) }
  _ = Site.read(bytes.utf8_lossy()) catch _ { return }
}

// A line separator is what Shift-Return gives in some editors, which show it as a new line.
test "a comment doesn't swallow a `protect` that's shown on the next line" {
  expect Site.read(small.replace("protect 1,2", "# the spring\u{2028}protect 1,2")) fails Mistake {
    line: 14,
    ..,
  }
}

// All that Unicode counts as the end of a line.
table LineEnd         | text: Str  | is_usual: Bool {
  line_feed           | "\n"       | true
  windows             | "\r\n"     | true
  carriage_return     | "\r"       | false
  vertical_tab        | "\u{b}"    | false
  form_feed           | "\u{c}"    | false
  next_line           | "\u{85}"   | false
  line_separator      | "\u{2028}" | false
  paragraph_separator | "\u{2029}" | false
}

test "however a line ends, the file is read as an editor shows it, or else refused" {
  var lines = small.lines().map(line => "{line}\n")
  (at, end) = (each(0..lines.size), each(LineEnd.all))
  lines[at] = lines[at].trim_end() + each("", " # a note") + end.text
  site = Site.read(lines.join("")) catch _ {
    expect not end.is_usual
    return
  }

  expect site == Site.read(small)
}
