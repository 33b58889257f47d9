import ./worlds { land_of, model_of }

const model = model_of(cell_metres: 30, spell_ticks: 1800, spells: 4)

// The ways out of the middle of nine cells, clockwise from north.
fn ways_out(rates: [Rate], slope: Slope = Slope {}) -> [u32; 8] {
  Crossings(model, land_of(rates, rows: 3, slope: slope), rates).still_ticks[4]
}

test "30 metres at 3 metres a minute takes 600 seconds, and longer on a diagonal" {
  expect ways_out([3; 9]) == [600, 849, 600, 849, 600, 849, 600, 849]
}

test "10 degrees doubles the rate uphill, and takes a third off it downhill" {
  ways = ways_out([3; 9], Slope { degrees: 10, uphill: :east })
  expect (ways[2], ways[6], ways[0], ways[4]) == (300, 900, 600, 600)
}

test "fire doesn't slip between the corners of a diagonal break" {
  expect ways_out([3, 0, 3, 3, 3, 0, 3, 3, 3]) == [closed, closed, closed, 849, 600, 849, 600, 849]
  expect ways_out([3, 0.3, 3, 3, 3, 0.1, 3, 3, 3])[1] == 8486
}

test "a wind from the west drives the fire east, and doesn't slow its back" {
  paces = model.paces(Wind { from: :west, kmh: 15 })
  expect paces.map(pace => crossing_ticks(601, pace)) == [376, 217, 151, 217, 376, 535, 601, 535]
}

type StillTicks = u16 where it >= 1

test "still air leaves a crossing's time alone" (ticks: StillTicks, from: Direction) {
  for pace in model.paces(Wind { from, kmh: 0 }) { expect crossing_ticks(ticks, pace) == ticks }
}

test "the table of slope factors serves every way uphill" (slope: Slope, eighths: u8) {
  expect slope_factors[slope.degrees][eighths % 8]
    == slope_factor(slope, slope.uphill.turned(eighths))
}
