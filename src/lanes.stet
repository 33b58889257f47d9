// The fast version, which spreads 32 fires across the same grid at once, one in each SIMD lane.
import ./field { Extras, Field, Spell }
import ./grid { Cell, Direction }
import ./spread { Fire, Model, Tick, crossing_ticks }
import ./terrain { Terrain, segment_size }
import ./vectors { Lanes, any_extra_ticks, extra_ticks, lane_count }

// Fires that are laid out for the lanes. A spare lane has no start, and so never burns.
pub type Pack { pub readonly model: Model, pub readonly spells: List<Spell>, starts: List<Cell> }

pub fn Pack.new(model: Model, fires: [Fire]) -> Pack {
  require fires.size <= lane_count, fires.all(fire => fire.winds.size == model.spells)

  spells = List.filled_by(model.spells, spell => {
    var paces = [[u16(0); lane_count]; 8]
    for lane, fire in fires {
      for way, pace in model.paces(fire.winds[spell]) { paces[way][lane] = pace }
    }

    start = Tick(spell) * model.spell_ticks
    Spell { start, end: start + model.spell_ticks, paces }
  })

  Pack { model, spells, starts: fires.map(fire => fire.start) }
}

// When one lane's fire gets over one crossing, or none if that's too late.
pub inline fn Pack.crossing(
  self,
  lane: Size,
  caught: Tick,
  way: Direction,
  still_ticks: u32,
) -> Tick? {
  var earliest = Int.max_value()
  for spell in @spells[caught / @model.spell_ticks..] {
    ticks = crossing_ticks(still_ticks, spell.paces[Int(way)][lane])
    earliest = min(earliest, Int(max(caught, spell.start)) + ticks)
    if earliest < spell.end { return Tick(earliest) }
  }

  none
}

// When each of a pack's fires reached each cell.
pub type Burn {
  pub readonly fire_count: Size,
  pub readonly terrain: read Terrain,
  pub readonly field: Field,
  end: Tick,
}

pub fn Burn.arrival(self, lane: Size, cell: Cell) -> Tick? {
  place = @terrain.layout.place(cell)
  tick = @field.tick(place, lane)
  if tick < @end and not @terrain.is_sink(place) { tick } else { none }
}

pub fn Burn.arrivals(self, lane: Size) -> List<Tick?> {
  List.filled_by(@terrain.layout.grid.size(), cell => @arrival(lane, cell))
}

// For each block, how many ticks each fire has left when it first gets there. It's 0 if it never
// does, and clearing can only make it less.
pub fn Burn.ticks_left(self) -> List<Lanes> {
  var blocks = @field.soonest_by_block(@terrain)
  for edit lanes in blocks {
    for edit tick in lanes { tick = @end - min(tick, @end) }
  }

  blocks
}

// The terrain has to have been made for these fires' starts.
pub fn Pack.burn(self, terrain: Terrain) -> Burn {
  var field = Field(terrain.layout)
  for lane, start in @starts { field.light(terrain, terrain.layout.place(start), lane) }
  for spell in @spells { spread_on(edit field, terrain, spell) }
  Burn { fire_count: @starts.size, terrain, field, end: @model.end() }
}

simd fn spread_on(edit field: Field, terrain: Terrain, spell: Spell) {
  limits = [spell.end; lane_count]
  var sweep = field.first_sweep(spell)
  while field.next_due(terrain, edit sweep) is some(segment) {
    invariant field.is_swept(sweep)

    ground = terrain.ground[segment]
    if ground.is_slow {
      extras = slow_extras(terrain, segment, spell)
      field.cross(
        segment,
        spell,
        :forward,
        limits,
        ground.least_ticks,
        (at, way) => extras[at][Int(way)],
      )
    } else {
      low = terrain.low[segment]
      field.cross(segment, spell, :forward, limits, ground.least_ticks, (at, way) => {
        extra_ticks(low[at][Int(way)], spell.paces[Int(way)])
      })
    }
  }
}

simd fn slow_extras(terrain: Terrain, segment: Size, spell: Spell) -> Extras {
  var extras: Extras = [[[0; lane_count]; 8]; segment_size]
  for at in 0..segment_size {
    for way, direction in Direction.all {
      still_ticks = terrain.still_ticks(segment * segment_size + at, direction)
      extras[at][way] = any_extra_ticks(still_ticks, spell.paces[way])
    }
  }

  extras
}
