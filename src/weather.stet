// Draws the fires that plans are tried against. It knows nothing of plans or shelters.
import random { Rng }
import ./grid { Cell }
import ./spread { Fire, Model, Positive, Wind }

// A wind of the dry season, and how often it blows compared with the others.
pub data UsualWind { wind: Wind, weight: Positive }

pub data Season { winds: List<UsualWind>, starts: List<Cell>, seed: Int }
  where winds.size >= 1 and starts.size >= 1

// Each fire has a generator of its own, so asking for more fires leaves the earlier ones alone.
pub fn Season.fires(self, model: Model, count: Size) -> List<Fire> {
  List.filled_by(count, number => {
    var rng = random.stream(@seed, number)
    start = @starts[rng.below(@starts.size)]
    Fire { start, winds: @history(edit rng, model.spells) }
  })
}

// A usual wind sets in and holds, with one chance in four of a new draw at each later spell.
fn Season.history(self, edit rng: Rng, spells: Size) -> List<Wind> {
  var winds = List<Wind>(), prevailing = @usual_wind(edit rng)
  for _ in 0..spells {
    winds.push(varied(edit rng, prevailing))
    if rng.below(4) == 0 { prevailing = @usual_wind(edit rng) }
  }

  winds
}

fn Season.usual_wind(self, edit rng: Rng) -> Wind {
  var ticket = rng.below(@winds.sum(usual => Int(usual.weight)))
  for usual in @winds {
    if ticket < usual.weight { return usual.wind }
    ticket -= usual.weight
  }

  panic("the ticket is less than the total weight")
}

// One spell in three is a compass point off, and the speed is within 30%.
fn varied(edit rng: Rng, wind: Wind) -> Wind {
  veer = [-1, 0, 0, 0, 0, 1][rng.below(6)]
  Wind { from: wind.from.turned(veer), kmh: (wind.kmh * rng.between(70, 130) + 50) / 100 }
}
