// How short a tick can be. Each crossing is rounded up to whole ticks, so longer ones slow a fire.
import ./spread { Model, Tick }

// Whether a tick divides a spell exactly, and keeps a fire within 65,535 ticks.
spec fn fits(tick_seconds: Int, spell_seconds: Int, spells: Int) -> Bool {
  tick_seconds >= 1
    and spell_seconds % tick_seconds == 0
    and spell_seconds / tick_seconds * spells <= 65_535
}

spec fn is_shortest(tick_seconds: Int, spell_seconds: Int, spells: Int) -> Bool {
  fits(tick_seconds, spell_seconds, spells)
    and every shorter in 1..tick_seconds { not fits(shorter, spell_seconds, spells) }
}

// Returns none if there are more spells than a fire has ticks.
pub fn shortest_tick(spell_seconds: Size, spells: Size) -> Size? {
  require spell_seconds >= 1, spells >= 1
  claim (result is none) == (spells > 65_535)
  claim if result is some(tick_seconds) { is_shortest(tick_seconds, spell_seconds, spells) }

  for spell_ticks in reverse 1..Int(Tick.max_value()) / spells + 1 {
    if spell_seconds % spell_ticks == 0 {
      proof most_ticks_are_shortest(spell_seconds, spells, spell_ticks)
      return spell_seconds / spell_ticks
    }
  }

  none
}

// A shorter tick that fitted would split a spell evenly into more ticks.
proof fn most_ticks_are_shortest(spell_seconds: Int, spells: Int, spell_ticks: Int) {
  require spell_seconds >= 1, spells >= 1, 1 <= spell_ticks <= 65_535 / spells
  require spell_seconds % spell_ticks == 0
  require every more in spell_ticks + 1..65_535 / spells + 1 { spell_seconds % more != 0 }
  claim is_shortest(spell_seconds / spell_ticks, spell_seconds, spells)

  prove every shorter in 1..spell_seconds / spell_ticks {
    not fits(shorter, spell_seconds, spells)
  } by {
    if fits(shorter, spell_seconds, spells) {
      more = spell_seconds / shorter
      prove spell_seconds % more == 0
    }
  }
}

// The tick that the fires were followed in, and the shortest that fits. Both are in seconds.
pub data Ticks { used: Size, shortest: Size }

pub spec fn Ticks.are_of(self, model: Model) -> Bool {
  @used == model.tick_seconds
    and is_shortest(@shortest, model.spell_ticks * model.tick_seconds, model.spells)
}

pub fn Ticks.new(model: Model) -> Ticks {
  claim result.are_of(model)

  shortest = shortest_tick(Int(model.spell_ticks) * model.tick_seconds, model.spells)
    else panic("the model's own tick fits")
  Ticks { used: model.tick_seconds, shortest }
}

test shortest_tick {
  1800, 36     => 1
  1800, 37     => 2
  1800, 240    => 8
  13_107, 5    => 1
  32_768, 2    => 2
  1800, 65_535 => 1800
  1800, 65_536 => none
}
