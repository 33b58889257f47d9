// The fast version, which spreads 32 fires across the same grid at once, one in each SIMD lane.
part proofs/lanes

import ./blazes { Blaze, blaze_has_a_source, blaze_needs_fuel, blaze_spreads, blaze_starts }
import ./field { Extras, Field, Pass, Spell }
import ./grid { Cell, Direction }
import ./land { Land, Rate }
import ./plain
import ./scenes { Step, end_of, in_time, pace_in, start_of }
import ./spread { Crossings, Fire, Model, Tick, crossing_ticks }
import ./terrain { Place, Terrain, cells_have_places, low_halves_are_enough, segment_size }
import ./vectors { Lanes, any_extra_ticks, each_lane, extra_for, extra_ticks, lane_count, unburnt }

// Fires that are laid out for the lanes. A spare lane has no start, and so never burns.
pub type Pack {
  pub readonly model: Model,
  pub readonly spells: List<Spell>,
  starts: List<Cell>,
  pub readonly fires: ProofOnly<List<Fire>>,
}
  claim @fires.size <= lane_count and @starts == @fires.map(fire => fire.start)
  claim @spells.size == @model.spells
  claim every number, spell in @spells { is_laid_out(@model, @fires, number, spell) }

pub spec fn is_laid_out(model: Model, fires: [Fire], number: Int, spell: Spell) -> Bool {
  spell.start == start_of(model, number)
    and spell.end == start_of(model, number + 1)
    and has_paces(model, fires, number, spell.paces)
}

pub spec fn has_paces(model: Model, fires: [Fire], spell: Int, paces: [Lanes; 8]) -> Bool {
  every lane in 0..min(fires.size, lane_count) {
    every way: Direction {
      paces[Int(way)][lane] == pace_in(model, fires[lane], spell, way)
    }
  }
}

// Whether a terrain was made for this pack's model and starts.
pub spec fn Pack.suits(self, terrain: Terrain) -> Bool {
  terrain.source.scene.model == @model
    and every fire in @fires { terrain.source.starts.has(fire.start) }
}

// The fast version gives each fire exactly the plain version's ticks.
pub proof fn lanes_match_the_plain_version(
  model: Model,
  land: Land,
  rates: [Rate],
  starts: [Cell],
  fires: [Fire],
  lane: Size,
) {
  require rates.size == land.slopes.size, every start in starts { start < rates.size }
  require lane < fires.size <= lane_count
  require every fire in fires { fire.winds.size == model.spells and starts.has(fire.start) }
  claim if Pack(model, fires).burn(Terrain(model, land, rates, starts)).arrivals(lane) returns fast
      and plain.arrivals(model, Crossings(model, land, rates), fires[lane]) returns slow {
    fast == slow
  }
}

pub fn Pack.new(model: Model, fires: [Fire]) -> Pack {
  require fires.size <= lane_count, fires.all(fire => fire.winds.size == model.spells)
  claim result.model == model and result.fires == fires

  spells = List.filled_by(model.spells, number => spell_of(model, fires, number))
  Pack { model, spells, starts: fires.map(fire => fire.start), fires: proof_only(fires) }
}

fn spell_of(model: Model, fires: [Fire], number: Size) -> Spell {
  claim is_laid_out(model, fires, number, result)

  var paces = [[u16(0); lane_count]; 8]
  for lane, fire in fires {
    invariant has_paces(model, fires[..lane], number, paces)

    own = model.paces(fire.winds[number])
    for way, pace in own { paces[way][lane] = pace }
  }

  start = Tick(number) * model.spell_ticks
  Spell { start, end: start + model.spell_ticks, paces }
}

// When one lane's fire gets over one crossing, or none if that's too late.
pub inline fn Pack.crossing(
  self,
  lane: Size,
  caught: Tick,
  way: Direction,
  still_ticks: u32,
) -> Tick? {
  proved require lane < @fires.size
  spec step = Step { model: @model, fire: @fires[lane], way, still_ticks }
  claim result == in_time(@model, step.across(caught))

  spec best = step.best_spell(caught)
  proof scenes.one_try_is_soonest(step, caught)
  var earliest = Int.max_value()
  first = Int(caught / @model.spell_ticks)
  for later, spell in @spells[first..] {
    invariant step.across(caught) <= earliest
    invariant if best < first + later { min(earliest, end_of(@model)) == step.across(caught) }
    invariant later == 0 or earliest >= start_of(@model, first + later)

    proof scenes.no_try_is_sooner(step, caught, first + later)
    ticks = crossing_ticks(still_ticks, spell.paces[Int(way)][lane])
    earliest = min(earliest, Int(max(caught, spell.start)) + ticks)
    if earliest < spell.end { return Tick(earliest) }
  }

  none
}

// When each of a pack's fires reached each cell.
pub type Burn {
  pub readonly fire_count: Size,
  pub readonly terrain: read Terrain,
  pub readonly field: Field,
  end: Tick,
  pub readonly fires: ProofOnly<List<Fire>>,
}
  claim @fire_count == @fires.size <= lane_count and @end == end_of(@terrain.source.scene.model)
  claim @field.layout == @terrain.layout
  claim every lane, fire in @fires {
    @terrain.source.starts.has(fire.start) and every place: Place {
      if @terrain.burns(place) {
        min(@field.at(place, lane), @end) == @terrain.blaze(fire).arrival(place)
      }
    }
  }

pub fn Burn.arrival(self, lane: Size, cell: Cell) -> Tick? {
  spec scene = @terrain.source.scene
  proved require lane < @fire_count and cell < scene.rates.size
  claim result == in_time(scene.model, scene.arrival(@fires[lane], cell))

  place = @terrain.layout.place(cell)
  spec blaze = @terrain.blaze(@fires[lane])
  proof {
    cells_have_places(@terrain.layout, cell)
    if blaze.arrival(place) < @end { blaze_needs_fuel(blaze, place) }
  }

  tick = @field.tick(place, lane)
  if tick < @end and not @terrain.is_sink(place) { tick } else { none }
}

pub fn Burn.arrivals(self, lane: Size) -> List<Tick?> {
  proved require lane < @fire_count
  claim result == @terrain.source.scene.arrivals(@fires[lane])

  List.filled_by(@terrain.layout.grid.size(), cell => @arrival(lane, cell))
}

// Whether a lane of the blocks has at least the ticks that a fire has left at each place.
pub spec fn covers(blocks: [Lanes], terrain: Terrain, fire: Fire, lane: Int) -> Bool {
  0 <= lane < lane_count and every place: Place {
    left = terrain.blaze(fire).ticks_left(place)
    if terrain.burns(place) and left > 0 {
      blocks.get(terrain.block_of(place)) is some(lanes) and lanes[lane] >= left
    }
  }
}

// For each block, how many ticks each fire has left when it first gets there. It's 0 if it never
// does, and clearing can only make it less.
pub fn Burn.ticks_left(self) -> List<Lanes> {
  claim every lane, fire in @fires { covers(result, @terrain, fire, lane) }

  var blocks = @field.soonest_by_block(@terrain)
  spec soonest = blocks
  for at, edit lanes in blocks {
    invariant every block in 0..blocks.size {
      every k in 0..lane_count {
        blocks[block][k]
          == if block < at { @end - min(soonest[block][k], @end) } else { soonest[block][k] }
      }
    }

    lanes = each_lane(k => @end - min(lanes[k], @end))
  }

  blocks
}

pub fn Pack.burn(self, terrain: Terrain) -> Burn {
  proved require @suits(terrain)
  claim result.fires == @fires and identical(result.terrain, terrain)

  var field = Field(terrain.layout)
  for lane, start in @starts {
    invariant is_lit(terrain, @fires, field, lane)

    field.light(terrain, terrain.layout.place(start), lane)
  }

  prove every lane, fire in @fires { has_burnt_for(terrain.blaze(fire), field, lane, 0) } by {
    fire_is_lit(self, terrain, field, lane)
  }

  for done, spell in @spells {
    invariant done == @spells.size or forward_pass(field, terrain, @spells[done]).can_begin()
    invariant every lane, fire in @fires { has_burnt_for(terrain.blaze(fire), field, lane, done) }

    spec pass = forward_pass(field, terrain, spell)
    spread_on(edit field, terrain, spell)
    proof if done + 1 < @spells.size { next_spell_can_begin(pass, field, @spells[done + 1]) }
    prove every lane, fire in @fires {
      has_burnt_for(terrain.blaze(fire), field, lane, done + 1)
    } by {
      spell_is_burnt(self, pass, field, done, lane)
    }
  }

  prove every lane, fire in @fires {
    every place: Place {
      if terrain.burns(place) {
        min(field.at(place, lane), end_of(@model)) == terrain.blaze(fire).arrival(place)
      }
    }
  } by {
    every_tick_is_right(terrain.blaze(fire), field, lane, place)
  }

  Burn { fire_count: @starts.size, terrain, field, end: @model.end(), fires: @fires }
}

simd fn spread_on(edit field: Field, terrain: Terrain, spell: Spell) {
  spec pass = forward_pass(old field, terrain, spell)
  proved require pass.can_begin()
  claim pass.is_over(field)

  cutoffs = [spell.end; lane_count]
  var sweep = field.first_sweep(spell, proof_only(pass))
  while field.next_due(terrain, edit sweep, proof_only(pass)) is some(segment) {
    ground = terrain.ground[segment]
    least_ticks = ground.least_ticks
    if ground.is_slow {
      extras = slow_extras(terrain, segment, spell, proof_only(pass))
      field.cross(segment, spell, :forward, cutoffs, least_ticks, proof_only(pass), (at, way) => {
        extras[at][Int(way)]
      })
    } else {
      low = terrain.low[segment]
      proof quick_extras_are_right(pass, segment)
      field.cross(segment, spell, :forward, cutoffs, least_ticks, proof_only(pass), (at, way) => {
        extra_ticks(low[at][Int(way)], spell.paces[Int(way)])
      })
    }
  }
}

simd fn slow_extras(
  terrain: Terrain,
  segment: Size,
  spell: Spell,
  pass: ProofOnly<Pass>,
) -> Extras {
  proved require identical(pass, forward_pass(pass.before, terrain, spell))
  claim every at in 0..segment_size {
    pass.has_extras_from(segment * segment_size + at, result[at], 8)
  }

  var extras: Extras = [[[0; lane_count]; 8]; segment_size]
  for at in 0..segment_size {
    for way, direction in Direction.all {
      invariant pass.has_extras_from(segment * segment_size + at, extras[at], way)

      still_ticks = terrain.still_ticks(segment * segment_size + at, direction)
      extras[at][way] = any_extra_ticks(still_ticks, spell.paces[way])
    }
  }

  extras
}
