// Reads a site file, which has all that the rangers supply. README.md describes it.
import parallel
import ./country { Country, Patch, Shelter }
import ./grid { Cell, Grid }
import ./land { Degrees, Fuel, Land, Rate, Slope, parse_rate }
import ./limits { Limit, is_written_percent, parse_percent }
import ./plans { is_left_alone }
import ./scenes { end_of }
import ./spread { Fire, Model, Tick, Wind }
import ./statements {
  Keyword, Line, MapRow, Mistake, Statement, Statements, area_has, bearing, content_of, lines_of,
  missing,
}
import ./ticks { shortest_tick }
import ./weather { Season, UsualWind }

pub data Site {
  country: Frozen<Country>,
  model: Model,
  fires: List<Fire>,
  limits: List<Limit>,
  draws_from_whole_map: Bool,  // Some fires are drawn, and there's no `starts` line.
  has_slope_map: Bool,
} where Int(model.end()) * model.tick_seconds % 60 == 0

// Whether the rules of spread stop following a fire after exactly this many minutes.
pub spec fn is_followed_for(model: Model, minutes: Int) -> Bool {
  minutes * 60 == end_of(model) * model.tick_seconds
}

spec fn is_in_areas(areas: [[u8]], grid: Grid, cell: Cell) -> Bool {
  any area in areas { area_has(area, grid, cell) }
}

// Whether a line with these words says that a cell is protected, or is in a shelter.
spec fn says_to_leave(words: [[u8]], grid: Grid, cell: Cell) -> Bool {
  words.size >= 2
    and ((words[0] == "protect" and is_in_areas(words[1..], grid, cell))
      or (words[0] == "shelter" and is_in_areas(words[2..], grid, cell)))
}

// Whether a patch is the one that these words after `patch` give.
spec fn is_written_as(patch: Patch, words: [[u8]], grid: Grid) -> Bool {
  opaque

  words.size >= 3
    and patch.name == words[0]
    and words[1].parse_digits(10) == patch.days
    and every cell: Cell { patch.cells.has(cell) == is_in_areas(words[2..], grid, cell) }
}

// Whether a country has the patch or the workdays that a line with these words gives.
spec fn has_the_work(country: Country, words: [[u8]]) -> Bool {
  words.size < 2
    or ((words[0] != "workdays" or words[1].parse_digits(10) == country.workdays)
      and (words[0] != "patch"
        or any patch in country.patches { is_written_as(patch, words[1..], country.land.grid) }))
}

// Whether a limit is the one that these words after `limit` give.
spec fn gives_limit(words: [[u8]], limit: Limit, shelters: [Shelter]) -> Bool {
  opaque

  words.size == 2
    and limit.shelter < shelters.size
    and shelters[limit.shelter].name == words[0]
    and is_written_percent(words[1], limit.percent)
}

spec fn is_limit_line(words: [[u8]]) -> Bool { words.size >= 2 and words[0] == "limit" }

spec fn has_distinct_names(patches: [Patch]) -> Bool {
  every b in 0..patches.size {
    every a in 0..b { patches[a].name != patches[b].name }
  }
}

// None of those lines is taken for a row of a map, as it might be if an `end` were out of place.
spec fn has_no_statement(rows: [MapRow]) -> Bool {
  every row in rows {
    words = row.text.word_list()
    words.size < 2
      or (words[0] != "protect"
        and words[0] != "shelter"
        and words[0] != "patch"
        and words[0] != "workdays"
        and words[0] != "limit")
  }
}

pub fn Site.read(text: Str) -> Site {
  // Every cell of every `protect` and `shelter` line is one that plans leave alone.
  claim if succeeds {
    every line in lines_of(text) {
      every cell: Cell {
        if says_to_leave(content_of(line).word_list(), result.country.land.grid, cell) {
          is_left_alone(result.country, cell)
        }
      }
    }
  }

  // No other cell is, so no patch is ruled out for a reason that the rangers didn't give.
  claim if succeeds {
    every cell: Cell {
      if is_left_alone(result.country, cell) {
        any line in lines_of(text) {
          says_to_leave(content_of(line).word_list(), result.country.land.grid, cell)
        }
      }
    }
  }

  // The workdays are as they're written, and so are the days and the cells of each named patch.
  claim if succeeds {
    has_distinct_names(result.country.patches) and every line in lines_of(text) {
      has_the_work(result.country, content_of(line).word_list())
    }
  }

  // Every `limit` line gives a limit.
  claim if succeeds {
    every line in lines_of(text) {
      words = content_of(line).word_list()
      if is_limit_line(words) {
        any limit in result.limits { gives_limit(words[1..], limit, result.country.shelters) }
      }
    }
  }

  // There are no other limits, and each allows its percent of all the fires.
  claim if succeeds {
    every limit in result.limits {
      limit.is_share_of(result.fires.size) and any line in lines_of(text) {
        words = content_of(line).word_list()
        is_limit_line(words) and gives_limit(words[1..], limit, result.country.shelters)
      }
    }
  }

  file = Statements.read(text)
  model = read_model(file)
  land = read_land(file)
  written = written_fires(file, model, land)
  drawn = drawn_fires(file, model, land)
  draws_from_whole_map = not drawn.is_empty() and not file.has(:starts)
  fires = written + drawn
  if fires.is_empty() {
    fail Mistake { line: none, message: "there are no fires: add a `wind` line or a `fire` line" }
  }

  protected = cells_named(file, :protect, land.grid)
  country = Country {
    shelters: read_shelters(file, land.grid),
    patches: read_patches(file, land.grid),
    workdays: file.number(:workdays, 0),
    protected,
    land,
  }

  limits = read_limits(file, country.shelters, fires.size)
  Site {
    country: Frozen.of(country),
    model,
    fires,
    limits,
    draws_from_whole_map,
    has_slope_map: file.has(:slope_map),
  }
}

// The cells in the areas of all the statements that have this keyword.
fn cells_named(file: Statements, keyword: Keyword, grid: Grid) -> Set<Cell> {
  claim if succeeds {
    every cell: Cell {
      result.has(cell) == any statement in file.list {
        statement.keyword == keyword and is_in_areas(statement.line.words, grid, cell)
      }
    }
  }

  var cells = Set<Cell>()
  for done, statement in file.list {
    invariant every cell: Cell {
      cells.has(cell) == any earlier in file.list[..done] {
        earlier.keyword == keyword and is_in_areas(earlier.line.words, grid, cell)
      }
    }

    if statement.keyword != keyword { continue }
    cells.add_all(statement.line.cells(statement.line.words, grid))
  }

  cells
}

fn read_model(file: Statements) -> Model {
  // No part of a minute is left over, for a report to round off.
  claim if succeeds { is_followed_for(result, result.minutes()) }

  tick_seconds = file.number(:tick_seconds, 1, default: 1)
  spells = Int(file.number(:spells, 1, default: 12))
  spell_seconds = Int(file.number(:spell_minutes, 1, default: 30)) * 60
  if spell_seconds % tick_seconds != 0 {
    fail Mistake { line: none, message: "`tick-seconds` has to divide a spell exactly" }
  }

  spell_ticks = spell_seconds / tick_seconds
  if spell_ticks > Int(Tick.max_value()) / spells { fail too_many_ticks(spell_seconds, spells) }

  Model {
    cell_metres: file.number(:cell_metres, 1),
    tick_seconds,
    spell_ticks: Tick(spell_ticks),
    spells: u16(spells),
    wind_doubles_kmh: file.number(:wind_doubles_kmh, 1, default: 5),
  }
}

fn too_many_ticks(spell_seconds: Size, spells: Size) -> Mistake {
  // A tick that's too long for a `tick-seconds` line would be no help.
  advice = if shortest_tick(spell_seconds, spells) is some(tick) and tick <= u32.max_value() {
    "raise `tick-seconds` to the shortest tick that fits, which is {tick.with_noun("second", "seconds")}"
  } else {
    "no `tick-seconds` is long enough, so lower `spells`"
  }

  Mistake { line: none, message: "a fire can last 65,535 ticks at most: {advice}" }
}

fn read_land(file: Statements) -> Land {
  claim if succeeds {
    every statement in file.list {
      if statement.keyword is :fuel_map | :slope_map { has_no_statement(statement.rows) }
    }
  }

  by_letter = read_fuels(file)
  map = file.only(:fuel_map) else fail missing(:fuel_map)
  top = map.rows.first() else fail map.line.mistake("the map has no rows")
  grid = Grid { width: top.text.char_count(), height: map.rows.size }

  // A map can have millions of letters, and nearly all are ASCII. Those are looked up in a list,
  // which is quicker than hashing each one.
  by_byte = List.filled_by(128, byte => by_letter.get(Char(u8(byte))).map(fuel => copy fuel))
  var fuels = List<Fuel>()
  fuels.reserve(map.rows.sum(row => row.text.size))
  for row in map.rows {
    if row.text.words().count() != 1 or row.text.char_count() != grid.width {
      fail row.mistake("expected a row of letters with no spaces, as long as the first row")
    }

    for letter in row.text.chars {
      fuel: Fuel? = if Int(letter) < by_byte.size {
        by_byte[Int(letter)]
      } else {
        by_letter.get(letter)
      }

      fuels.push(fuel else fail row.mistake("a letter has no `fuel` line"))
    }
  }

  Land { grid, fuels, slopes: read_slopes(file, grid) }
}

fn read_fuels(file: Statements) -> Map<Char, Fuel> {
  var by_letter = Map<Char, Fuel>()
  for statement in file.every(:fuel) {
    line = statement.line
    [letters, before, after] = line.words else fail statement.misused()
    [letter] = letters.char_list() else fail statement.misused()
    (rate, cleared_rate) = (read_rate(line, before), read_rate(line, after))
    if cleared_rate > rate {
      fail line.mistake("the cleared rate is above the uncleared one")
    }

    if by_letter.has(letter) { fail line.mistake("the letter already has a fuel") }
    by_letter[letter] = Fuel { rate, cleared_rate }
  }

  by_letter
}

fn read_rate(line: Line, word: Str) -> Rate {
  parse_rate(word) else fail line.mistake("expected a rate of 0 or more, with up to three decimals")
}

fn read_slopes(file: Statements, grid: Grid) -> List<Slope> {
  claim if succeeds {
    every statement in file.list {
      if statement.keyword is :slope_map { has_no_statement(statement.rows) }
    }
  }

  map = file.only(:slope_map) else return List.filled(grid.size(), Slope {})
  if map.rows.size != grid.height {
    fail map.line.mistake("expected as many rows as the fuel map")
  }

  parallel.map(map.rows, row => slopes_in(row, grid)).join([])
}

fn slopes_in(row: MapRow, grid: Grid) -> List<Slope> {
  claim if succeeds { has_no_statement([row]) }

  words = row.text.words().list()
  if words.size != grid.width { fail row.mistake("expected a slope for each column") }
  words.map(
    word => slope_of(word) else fail row.mistake("expected 0, or up to 90 degrees, as in 12NE")
  )
}

fn slope_of(word: Str) -> Slope? {
  (degrees, uphill) = try bearing(word)
  Slope { degrees: try Degrees.of(degrees), uphill }
}

// Whether a statement is a `shelter` line that has just this shelter's cells.
spec fn gives_shelter(statement: Statement, shelter: Shelter, grid: Grid) -> Bool {
  statement.keyword is :shelter and statement.line.words.size >= 2 and every cell: Cell {
    shelter.cells.has(cell) == is_in_areas(statement.line.words[1..], grid, cell)
  }
}

fn read_shelters(file: Statements, grid: Grid) -> List<Shelter> {
  claim if succeeds {
    every statement in file.list {
      if statement.keyword is :shelter {
        any shelter in result { gives_shelter(statement, shelter, grid) }
      }
    }
  }

  claim if succeeds {
    every shelter in result {
      any statement in file.list { gives_shelter(statement, shelter, grid) }
    }
  }

  var shelters = List<Shelter>(), names = Set<Text>()
  for statement in file.every(:shelter) {
    line = statement.line
    [name, _, ..] = line.words else fail statement.misused()
    add_name(edit names, name, line)
    shelters.push(Shelter { name, cells: line.cells(line.words[1..], grid) })
  }

  if shelters.is_empty() { fail missing(:shelter) }
  shelters
}

// They're returned in the shelters' order.
fn read_limits(file: Statements, shelters: [Shelter], fire_count: Size) -> List<Limit> {
  claim if succeeds {
    every statement in file.list {
      if statement.keyword is :limit {
        any limit in result { gives_limit(statement.line.words, limit, shelters) }
      }
    }
  }

  claim if succeeds {
    every limit in result {
      limit.is_share_of(fire_count) and any statement in file.list {
        statement.keyword is :limit
          and statement.line.words.size == 2
          and gives_limit(statement.line.words, limit, shelters)
      }
    }
  }

  var limits = List<Limit>()
  for done, statement in file.list {
    invariant every earlier in file.list[..done] {
      if earlier.keyword is :limit {
        any limit in limits { gives_limit(earlier.line.words, limit, shelters) }
      }
    }

    if statement.keyword is not :limit { continue }
    line = statement.line
    [name, word] = line.words else fail statement.misused()
    shelter = shelters.find_where(shelter => shelter.name == name)
      else fail line.mistake("no shelter has that name")
    percent = parse_percent(word)
      else fail line.mistake("expected a whole percent from 0% to 100%, with its % sign")
    if limits.any(limit => limit.shelter == shelter) {
      fail line.mistake("the shelter already has a limit")
    }

    limits.push(Limit(shelter, percent, fire_count))
  }

  limits.sorted_by(limit => limit.shelter)
}

spec fn has_patches_of(patches: [Patch], statements: [Statement], grid: Grid) -> Bool {
  every statement in statements {
    statement.keyword is not :patch
      or any patch in patches { is_written_as(patch, statement.line.words, grid) }
  }
}

fn read_patches(file: Statements, grid: Grid) -> List<Patch> {
  claim if succeeds {
    has_distinct_names(result) and has_patches_of(result, file.list, grid)
  }

  var patches = List<Patch>(), names = Set<Text>()
  for done, statement in file.list {
    invariant has_distinct_names(patches) and every patch in patches { names.has(patch.name) }
    invariant has_patches_of(patches, file.list[..done], grid)

    if statement.keyword is not :patch { continue }
    line = statement.line
    [name, days, _, ..] = line.words else fail statement.misused()
    add_name(edit names, name, line)
    cells = line.cells(line.words[2..], grid).keys()
    patch = Patch { name, days: line.whole_number(days, 0), cells }
    prove is_written_as(patch, line.words, grid)
    patches.push(patch)
  }

  patches
}

// A plus sign joins the names in a plan. A comma is most likely an area whose name was left out.
fn add_name(edit names: Set<Text>, name: Str, line: Line) {
  if name.char_list().any(c => c is '+' | ',' or c.is_unsafe_to_print()) {
    fail line.mistake("a name can't have a plus sign, a comma or a control character")
  }

  if not names.add(name) { fail line.mistake("the name is already taken") }
}

fn read_wind(line: Line, word: Str) -> Wind {
  (kmh, from) = bearing(word) else fail line.mistake("expected a wind, as in 20SE")
  Wind { from, kmh }
}

fn written_fires(file: Statements, model: Model, land: Land) -> List<Fire> {
  file.every(:fire).map(statement => {
    line = statement.line
    [start, _, ..] = line.words else fail statement.misused()
    var winds = line.words[1..].map(word => read_wind(line, word))
    if winds.size > model.spells { fail line.mistake("there are more winds than spells") }
    last = winds[winds.size - 1]
    winds.grow_to(model.spells, last)
    Fire { start: line.cell(start, land.grid), winds }
  })
}

fn drawn_fires(file: Statements, model: Model, land: Land) -> List<Fire> {
  winds = file.every(:wind).map(statement => {
    line = statement.line
    [wind, weight] = line.words else fail statement.misused()
    UsualWind { wind: read_wind(line, wind), weight: line.whole_number(weight, 1) }
  })

  starts = read_starts(file, land)
  seed = file.number(:seed, 0, default: 1)
  count = file.number(:fires, 0, default: if winds.is_empty() { 0 } else { 512 })
  if count == 0 { return [] }
  if winds.is_empty() { fail missing(:wind) }
  if starts.is_empty() {
    fail Mistake { line: none, message: "there's no fuel where fires start" }
  }

  Season { winds, starts, seed }.fires(model, count)
}

// The cells with fuel in the `starts` areas, or anywhere if there are none.
fn read_starts(file: Statements, land: Land) -> List<Cell> {
  named = cells_named(file, :starts, land.grid)
  var starts = List<Cell>()
  starts.reserve(land.fuels.size)
  for cell, fuel in land.fuels {
    if fuel.rate > 0 and (named.is_empty() or named.has(cell)) { starts.push(cell) }
  }

  starts
}
