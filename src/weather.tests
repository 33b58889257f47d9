import ./worlds { model_of }

const model = model_of(cell_metres: 30, spell_ticks: 60, spells: 6)

fn season(seed: Int) -> Season {
  Season {
    winds: [
      UsualWind { wind: Wind { from: :east, kmh: 20 }, weight: 3 },
      UsualWind { wind: Wind { from: :west, kmh: 100 }, weight: 1 },
    ],
    starts: [4, 9],
    seed,
  }
}

test "a seed always gives the same fires, however many are drawn" (seed: Int) {
  expect season(seed).fires(model, 9)[..5] == season(seed).fires(model, 5)
}

expect season(1).fires(model, 5) != season(2).fires(model, 5)

test "fires start where they may, and their winds stay near a usual one" (seed: Int) {
  for fire in season(seed).fires(model, 5) {
    expect fire.start is 4 | 9 and fire.winds.size == 6
    for wind in fire.winds {
      expect (wind.from.columns == 1 and 14 <= wind.kmh <= 26)
        or (wind.from.columns == -1 and 70 <= wind.kmh <= 130)
    }
  }
}

test "winds and starts come up about as often as they should" {
  fires = season(1).fires(model, 2000)
  spell = each(0, 5)
  expect 1420 < fires.count(fire => fire.winds[spell].from.columns == 1) < 1580
  expect 920 < fires.count(fire => fire.start == 4) < 1080
}
