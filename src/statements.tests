test "comments and blank lines are skipped, and a map keeps its rows" {
  file = Statements.read("\u{feff}# Ours\r\n\r\nfuel-map\r\n gg # top\r\n g.\r\nend\r\nseed  7\r\n")
  expect file.only(:fuel_map)?.rows
    == [MapRow { number: 4, text: "gg" }, MapRow { number: 5, text: "g." }]
  expect file.number(:seed, 0) == 7
  expect file.number(:fires, 0, default: 512) == 512
}

test "a statement that can't be understood is never skipped" {
  expect Statements.read("seed 1\nprotcet 1,1") fails Mistake { line: 2, .. }
  expect Statements.read("fuel-map\ngg\nprotect 1,1") fails Mistake { line: 1, .. }
  expect Statements.read("fuel-map gg\nend") fails Mistake { line: 1, .. }
  expect Statements.read("seed 1\nseed 2").number(:seed, 0) fails Mistake { line: 2, .. }
  expect Statements.read("").number(:workdays, 0) fails Mistake { line: none, .. }
  bad = each("", "0", "-1", "1.5", "1 2", "4294967296", "99999999999999999999")
  expect Statements.read("spells {bad}").number(:spells, 1) fails Mistake { line: 1, .. }
}

expect bearing("20SE") == (20, :south_east)
expect bearing(each("", "20", "SE", "20se", "-2N", "2NNE", "2é")) is none

fn cells(areas: [Text]) -> List<Cell> {
  Line { number: 1, words: [] }.cells(areas, Grid { width: 4, height: 3 }).keys()
}

expect cells(["4,3", "1,1", "4,3"]) == [11, 0]
expect cells([each("2,2:3,3", "3,3:2,2", "3,2:2,3", "2,3:3,2")]) == [5, 6, 9, 10]
expect cells([each("0,1", "5,1", "1,4", "1", "1,1:", "1,1:5,1", "1,1,1")]) fails Mistake { .. }
