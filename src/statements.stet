// Splits a site file into statements, and reads the words in them.
import ./grid { Cell, Direction, Grid }

// A message never quotes the file, so that one can be passed on without giving a place away.
pub data Mistake { line: Int?, message: Text }

pub fn Mistake.describe(self) -> Text {
  if @line is some(number) { "line {number}: {@message}" } else { @message }
}

pub table Keyword  | word: Str          | usage: Str {
  cell_metres      | "cell-metres"      | "METRES"
  workdays         | "workdays"         | "DAYS"
  fuel             | "fuel"             | "LETTER RATE CLEARED-RATE"
  fuel_map         | "fuel-map"         | "on a line of its own"
  slope_map        | "slope-map"        | "on a line of its own"
  shelter          | "shelter"          | "NAME AREA..."
  limit            | "limit"            | "SHELTER PERCENT"
  protect          | "protect"          | "AREA..."
  patch            | "patch"            | "NAME DAYS AREA..."
  wind             | "wind"             | "WIND WEIGHT"
  starts           | "starts"           | "AREA..."
  fires            | "fires"            | "COUNT"
  seed             | "seed"             | "NUMBER"
  fire             | "fire"             | "CELL WIND..."
  spells           | "spells"           | "COUNT"
  spell_minutes    | "spell-minutes"    | "MINUTES"
  tick_seconds     | "tick-seconds"     | "SECONDS"
  wind_doubles_kmh | "wind-doubles-kmh" | "KMH"
}

pub data Line { number: Int, words: List<Text> }

// A line of a map. It isn't split into words, since maps are nearly all of a file.
pub data MapRow { number: Int, text: Str }

pub fn MapRow.mistake(self, message: Str) -> Mistake { Mistake { line: @number, message } }

// `line` has the words after the keyword. Only a map has rows.
pub data Statement { keyword: Keyword, line: Line, rows: List<MapRow> = [] }

pub type Statements { pub readonly list: List<Statement> }

// A line without its comment.
pub spec fn content_of(line: [u8]) -> [u8] { line.cut('#').0.trim() }

pub spec fn Statement.begins_with(self, content: [u8]) -> Bool {
  words = content.word_list()
  words.size > 0 and @keyword.word == words[0] and @line.words == words[1..]
}

// Whether a line is a statement's first, or a row of its map.
pub spec fn Statement.has_line(self, content: [u8]) -> Bool {
  @begins_with(content)
    or (@keyword is :fuel_map | :slope_map and any row in @rows { row.text == content })
}

// Whether a line was kept, or else has nothing in it to keep.
pub spec fn is_kept(list: [Statement], content: [u8]) -> Bool {
  content == "" or content == "end" or any statement in list { statement.has_line(content) }
}

pub fn lines_of(text: Str) -> List<Str> { text.trim_prefix("\u{feff}").lines() }

// Editors differ on whether these end a line, and so on where a comment ends.
fn has_line_break(line: Str) -> Bool {
  for c in line.chars {
    if c is '\r' | '\u{b}' | '\u{c}' | '\u{85}' | '\u{2028}' | '\u{2029}' { return true }
  }

  false
}

// An unknown keyword is a mistake, since skipping a misspelled `protect` would unprotect a place.
pub fn Statements.read(text: Str) -> Statements {
  // No line is skipped.
  claim if succeeds {
    every line in lines_of(text) { is_kept(result.list, content_of(line)) }
  }

  // No statement is made up.
  claim if succeeds {
    every statement in result.list {
      any line in lines_of(text) { statement.begins_with(content_of(line)) }
    }
  }

  var list = List<Statement>(), is_in_map = false
  lines = lines_of(text)
  for index, whole in lines {
    invariant every line in lines[..index] { is_kept(list, content_of(line)) }

    invariant if is_in_map {
      list.size > 0 and list[list.size - 1].keyword is :fuel_map | :slope_map
    }

    row = MapRow { number: index + 1, text: whole.cut('#').0.trim() }
    if has_line_break(whole.trim()) {
      fail row.mistake("there's an unusual line break: take it out, and press Enter instead")
    }

    if row.text.is_empty() { continue }
    if is_in_map {
      if row.text == "end" { is_in_map = false } else { add_row(edit list, row) }
      continue
    }

    line = Line { number: row.number, words: row.text.words().map(word => "{word}") }
    keyword = Keyword.all.first_where(keyword => keyword.word == line.words[0])
      else fail line.mistake("the first word isn't a keyword")
    statement = Statement { keyword, line: Line { ..line, words: copy line.words[1..] } }
    is_in_map = keyword is :fuel_map | :slope_map
    if is_in_map and not statement.line.words.is_empty() { fail statement.misused() }
    list.push(statement)
  }

  if is_in_map {
    fail list[list.size - 1].line.mistake("the map has no `end` line")
  }

  Statements { list }
}

// Adds a row to the map that's last in the list.
fn add_row(edit list: List<Statement>, row: MapRow) {
  from row

  proved require list.size > 0 and list[list.size - 1].keyword is :fuel_map | :slope_map
  claim list.size == (old list).size and is_kept(list, row.text)
  claim every at, statement in list {
    statement.keyword == (old list)[at].keyword and statement.line == (old list)[at].line
  }

  claim every content: List<u8> {
    if is_kept(old list, content) { is_kept(list, content) }
  }

  list[list.size - 1].rows.push(row)
}

pub fn Statements.every(self, keyword: Keyword) -> List<Statement> {
  @list.filter(statement => statement.keyword == keyword)
}

pub fn Statements.has(self, keyword: Keyword) -> Bool {
  @list.any(statement => statement.keyword == keyword)
}

pub fn Statements.only(self, keyword: Keyword) -> Statement? {
  claim if succeeds {
    every statement in @list {
      if statement.keyword == keyword { result == statement }
    }
  }

  found = @every(keyword)
  if found.get(1) is some(second) { fail second.line.mistake("`{keyword.word}` is given twice") }
  found.first()
}

// A statement that's just one number. It's required unless it has a default.
pub fn Statements.number(self, keyword: Keyword, least: u32, default: u32? = none) -> u32 {
  claim if succeeds {
    every statement in @list {
      if statement.keyword == keyword {
        statement.line.words.size == 1 and statement.line.words[0].parse_digits(10) == result
      }
    }
  }

  statement = @only(keyword) else return default else fail missing(keyword)
  [word] = statement.line.words else fail statement.misused()
  statement.line.whole_number(word, least)
}

pub fn missing(keyword: Keyword) -> Mistake {
  Mistake { line: none, message: "there's no `{keyword.word}` line" }
}

pub fn Statement.misused(self) -> Mistake {
  @line.mistake("expected {@keyword.word} {@keyword.usage}")
}

pub fn Line.mistake(self, message: Str) -> Mistake { Mistake { line: @number, message } }

pub fn Line.whole_number(self, word: Str, least: u32) -> u32 {
  if word.parse_digits(10) is some(digits) and u32.of(digits) is some(number) and number >= least {
    return number
  }

  fail @mistake("expected a whole number from {least} to {Int(u32.max_value()).with_commas()}")
}

// Reads a number and a compass point, such as 20SE. A plain 0 needs no direction.
pub fn bearing(word: Str) -> (u32, Direction)? {
  if word == "0" { return (0, :north) }
  digits = word.skip(0, digit_set)
  direction = try Direction.all.first_where(direction => direction.label == word[digits..])
  (try u32.of(try word[..digits].parse_digits(10)), direction)
}

const digit_set = ascii_set("0123456789")

// The column and the row in COLUMN,ROW. In the file, both count from 1.
spec fn written_cell(word: [u8]) -> (Int, Int)? {
  (column, row) = word.cut(',')
  (try column.parse_digits(10), try (try row).parse_digits(10))
}

spec fn is_between(number: Int, one_end: Int, other_end: Int) -> Bool {
  one_end <= number <= other_end or other_end <= number <= one_end
}

// Whether an area has a cell. It's one cell, or a rectangle's opposite corners with a colon
// between.
pub spec fn area_has(area: [u8], grid: Grid, cell: Int) -> Bool {
  (first, second) = area.cut(':')
  written_cell(first) is some(a)
    and written_cell(second else first) is some(b)
    and is_between(cell % grid.width + 1, a.0, b.0)
    and is_between(cell / grid.width + 1, a.1, b.1)
}

pub fn Line.cell(self, word: Str, grid: Grid) -> Cell {
  claim if succeeds {
    written_cell(word) == (result % grid.width + 1, result / grid.width + 1)
  }

  (column, some(row)) = word.cut(',') else fail @mistake("expected a cell, as COLUMN,ROW")
  grid.cell(Int(@whole_number(column, 1)) - 1, Int(@whole_number(row, 1)) - 1)
    else fail @mistake("a cell is off the map")
}

pub fn Line.cells(self, areas: [Text], grid: Grid) -> Set<Cell> {
  // Every cell of every area is read, and no other.
  claim if succeeds {
    every cell: Cell {
      result.has(cell) == any area in areas { area_has(area, grid, cell) }
    }
  }

  if areas.is_empty() { fail @mistake("expected at least one area") }
  var cells = Set<Cell>()
  for area in areas {
    (first, second) = area.cut(':')
    add_rectangle(edit cells, grid, @cell(first, grid), @cell(second else first, grid))
  }

  cells
}

// `a` and `b` are opposite corners.
fn add_rectangle(edit cells: Set<Cell>, grid: Grid, a: Cell, b: Cell) {
  claim every cell: Cell {
    cells.has(cell)
      == ((old cells).has(cell)
        or (is_between(cell % grid.width, a % grid.width, b % grid.width)
          and is_between(cell / grid.width, a / grid.width, b / grid.width)))
  }

  (left, right) = (min(a % grid.width, b % grid.width), max(a % grid.width, b % grid.width))
  (top, bottom) = (min(a / grid.width, b / grid.width), max(a / grid.width, b / grid.width))
  for row in top..bottom + 1 {
    invariant every cell: Cell {
      cells.has(cell)
        == ((old cells).has(cell)
          or (left <= cell % grid.width <= right and top <= cell / grid.width < row))
    }

    spec above = cells
    for column in left..right + 1 {
      invariant every cell: Cell {
        cells.has(cell)
          == (above.has(cell) or (left <= cell % grid.width < column and cell / grid.width == row))
      }

      cells.add(row * grid.width + column)
    }
  }
}
