// The rules of spread in terms of a terrain's places, for proofs. None of this runs.
import ./grid { Direction }
import ./scenes { Scene, Step, end_of }
import ./spread { Fire }
import ./terrain { Place, Terrain, cells_have_places, steps_match }

// One fire on a terrain, where the scene may have more clearing than the terrain has.
pub spec data Blaze { terrain: Terrain, scene: Scene, fire: Fire }

pub spec fn Blaze.is_valid(self) -> Bool {
  @scene.is_no_faster_than(@terrain.source.scene) and @terrain.source.starts.has(@fire.start)
}

pub spec fn Blaze.start(self) -> Int { @terrain.layout.place_of(@fire.start) }

pub spec fn Blaze.end(self) -> Int { end_of(@scene.model) }

pub spec fn Blaze.arrival(self, place: Int) -> Int {
  opaque

  claim 0 <= result <= @end()

  if @terrain.layout.cell_at(place) is some(cell) { @scene.arrival(@fire, cell) } else { @end() }
}

pub spec fn Blaze.ticks_left(self, place: Int) -> Int { @end() - @arrival(place) }

pub spec fn Blaze.reaches(self, goal: [Place]) -> Bool {
  any place in goal { @arrival(place) < @end() }
}

pub spec fn Blaze.step(self, from: Int, way: Direction) -> Step {
  Step {
    model: @scene.model,
    fire: @fire,
    way,
    still_ticks: @terrain.layout.still_ticks(@scene, from, way),
  }
}

// The way that the fire came into a place.
pub spec fn Blaze.way_in(self, place: Int) -> Direction {
  opaque

  @scene.source(@fire, @terrain.layout.cell_at(place) else 0).1
}

pub proof fn blaze_starts(blaze: Blaze) {
  require blaze.is_valid()
  claim blaze.terrain.burns(blaze.start()) and blaze.arrival(blaze.start()) == 0

  cells_have_places(blaze.terrain.layout, blaze.fire.start)
  scenes.starts_at_once(blaze.scene, blaze.fire)
}

pub proof fn blaze_spreads(blaze: Blaze, from: Int, way: Direction) {
  spec layout = blaze.terrain.layout

  require blaze.is_valid(), blaze.terrain.is_crossing(from, way)

  claim blaze.arrival(from + layout.offset(way))
    <= blaze.step(from, way).across(blaze.arrival(from))

  steps_match(layout, from, way)
  scenes.spreads_to_neighbours(blaze.scene, blaze.fire, layout.cell_at(from) else 0, way)
}

// No fire gets into a sink.
pub proof fn blaze_needs_fuel(blaze: Blaze, place: Int) {
  require blaze.is_valid(), blaze.arrival(place) < blaze.end()
  claim blaze.terrain.burns(place)

  if blaze.terrain.layout.cell_at(place) is some(cell) and cell != blaze.fire.start {
    scenes.rock_never_burns(blaze.scene, blaze.fire, cell)
  }
}

pub proof fn blaze_has_a_source(blaze: Blaze, place: Int) {
  spec way = blaze.way_in(place)
  spec from = place - blaze.terrain.layout.offset(way)

  require blaze.is_valid(), blaze.arrival(place) < blaze.end(), place != blaze.start()

  claim blaze.terrain.is_crossing(from, way) and blaze.arrival(from) < blaze.arrival(place)
  claim blaze.step(from, way).across(blaze.arrival(from)) == blaze.arrival(place)

  layout = blaze.terrain.layout
  if layout.cell_at(place) is some(cell) {
    near = blaze.scene.source(blaze.fire, cell).0
    scenes.comes_from_a_neighbour(blaze.scene, blaze.fire, cell)
    cells_have_places(layout, near)
    steps_match(layout, layout.place_of(near), way)
    blaze_needs_fuel(blaze, from)
  }
}

pub proof fn blaze_is_no_sooner(blaze: Blaze, place: Int) {
  require blaze.is_valid()
  claim blaze.arrival(place) >= blaze.terrain.blaze(blaze.fire).arrival(place)

  cell = blaze.terrain.layout.cell_at(place) else 0
  scenes.less_fuel_is_never_sooner(blaze.scene, blaze.terrain.source.scene, blaze.fire, cell)
}
