// What clearing does to the crossings in and beside the patches, for any plan at all. With this,
// no plan needs a map of its own.
part proofs/breaks

import parallel
import ./blazes { Blaze }
import ./country { Country }
import ./grid { Cell, Direction, Grid, steps_can_be_retraced }
import ./land { Land, Rate, Slope }
import ./plans { PatchId, Plan, clears, is_allowed, is_left_alone, may_clear, scene_after }
import ./scenes { Scene, still_time }
import ./spread { Fire, Model }
import ./terrain { Layout, Place, Terrain, cells_have_places, steps_match }

// Stands for the patches that a cell is in. Cells in no patch have cover 0.
pub type Cover = u32

// A crossing's still time at the rate of one of the cells that it depends on.
pub data Via { cover: Cover = 0, kept: u32 = 0, cleared: u32 = 0 }

// The crossings into a cell, by the fire's direction. A diagonal one is no faster than the quicker
// of its two `sides`.
pub data Entry { own: [Via; 8], sides: [[Via; 2]; 4] }

pub type Breaks {
  pub readonly terrain: Terrain,  // This has no clearing.
  pub readonly covers: List<List<PatchId>>,

  // For each patch, the places that its clearing may make slower to enter.
  pub readonly zones: List<List<Place>>,
  entries: List<Entry>,
  entry_numbers: List<u32>,  // For each place. They count from 1, and are 0 outside the zones.
  pub readonly country: ProofOnly<Country>,
  cover_of: ProofOnly<List<Cover>>,
  made: ProofOnly<Zones>,
}
  claim @terrain.source.scene.land == @country.land
  claim @terrain.source.scene.rates == @country.land.fuels.map(fuel => fuel.rate)
  claim @zones == @made.lists
    and @entry_numbers == @made.entry_numbers
    and @zones.size == @country.patches.size
  claim is_made_from(@country, @terrain, @covers, @cover_of, @made, @entries)

pub spec fn Breaks.model(self) -> Model { @terrain.source.scene.model }

// The land that these breaks stand for, once some patches are cleared.
pub spec fn Breaks.scene(self, cleared: [PatchId]) -> Scene {
  opaque

  claim result.model == @model()

  scene_after(@country, @model(), cleared.filter(id => is_allowed(@country, id)))
}

pub spec fn Breaks.blaze(self, fire: Fire, cleared: [PatchId]) -> Blaze {
  Blaze { terrain: @terrain, scene: @scene(cleared), fire }
}

pub spec fn Breaks.time(self, cleared: [PatchId], from: Int, way: Direction) -> Int {
  @terrain.layout.still_ticks(@scene(cleared), from, way)
}

pub spec fn Breaks.is_in_zone(self, id: Int, place: Int) -> Bool {
  0 <= id < @zones.size and any own in @zones[id] { own == place }
}

// Protected cells and shelters keep their fuel, even for a list of patches that's not a Plan's.
pub proof fn breaks_leave_places_alone(breaks: Breaks, cleared: [PatchId], cell: Cell) {
  require cell < breaks.country.land.fuels.size, is_left_alone(breaks.country, cell)
  claim breaks.scene(cleared).rate(cell) == breaks.country.land.fuels[cell].rate

  scene_has_the_rates(breaks, cleared)
}

// For a Plan, it's the land that `Plan.rates` gives.
pub proof fn breaks_match_the_plan(breaks: Breaks, plan: Plan) {
  require identical(plan.country, breaks.country)
  claim breaks.scene(plan.patches) == scene_after(plan.country, breaks.model(), plan.patches)

  prove plan.patches.filter(id => is_allowed(breaks.country, id)) == plan.patches
}

// Patches that no plan may have are left out.
pub fn Breaks.new(country: Country, model: Model, starts: [Cell]) -> Breaks {
  claim identical(result.country, country)
    and result.model() == model
    and result.terrain.source.starts == starts

  terrain = Terrain(model, country.land, country.land.rates(), starts)
  var covers: List<List<PatchId>> = [[]], cover_of = List.filled(country.land.grid.size(), Cover(0))
  var zones = Zones {
    layout: terrain.layout,
    lists: List.filled(country.patches.size, List<Place>()),
    entry_numbers: List.filled(terrain.layout.places(), u32(0)),
  }

  for id, patch in country.patches {
    invariant has_covers(country, covers, cover_of, id)
    invariant zones.layout == terrain.layout and zones.lists.size == country.patches.size
    invariant zones.has_patches(terrain, country, id)

    prove every cell in 0..cover_of.size {
      is_in(country, id, cell) == (is_allowed(country, id) and patch.cells.has(cell))
    }

    if not may_clear(country, patch) { continue }
    add_cover(id, patch.cells, edit covers, edit cover_of)
    zones.add_patch(terrain, id, patch.cells)
  }

  entries = parallel.map(zones.entered, cell => entry_to(cell, country.land, model, cover_of))
  spec made = zones
  Breaks {
    terrain,
    covers,
    zones: take zones.lists,
    entries,
    entry_numbers: take zones.entry_numbers,
    country: proof_only(country),
    cover_of: proof_only(cover_of),
    made: proof_only(made),
  }
}

// The zones while they're being worked out.
type Zones {
  layout: Layout,
  lists: List<List<Place>>,
  entry_numbers: List<u32>,
  entered: List<Cell> = [],           // The cell for each entry.
  last_patches: List<PatchId?> = [],  // The latest patch whose zone has it.
}
  claim @last_patches.size == @entered.size
  claim every place, number in @entry_numbers {
    number == 0 or (number <= @entered.size and @layout.cell_at(place) == @entered[number - 1])
  }
  claim every at, last in @last_patches {
    if last is some(id) {
      id < @lists.size and any place in @lists[id] { place == @layout.place_of(@entered[at]) }
    }
  }

fn Zones.add_patch(edit self, terrain: Terrain, id: PatchId, cells: [Cell]) {
  proved require @layout == terrain.layout
    and every cell in cells { cell < terrain.source.scene.rates.size }
  claim @keeps(old self) and every cell in cells { @has_around(terrain, id, cell) }

  for done, cell in cells {
    invariant @keeps(old self)
      and every earlier in cells[..done] { @has_around(terrain, id, earlier) }

    spec before = self
    place = @layout.place(cell)
    proof cells_have_places(@layout, cell)
    @add(terrain, id, place, cell)
    for side in 0..4 {
      invariant @keeps(before) and @has(terrain, id, place)
      invariant every way: Direction {
        way.is_diagonal() or Int(way) >= 2 * side or @has(terrain, id, place + @layout.offset(way))
      }

      way = Direction.all[2 * side]
      proof { steps_match(@layout, place, way) }

      @add(
        terrain,
        id,
        place + @layout.step(way),
        cell + way.rows * @layout.grid.width + way.columns,
      )
    }
  }
}

inline fn Zones.add(edit self, terrain: Terrain, id: PatchId, place: Place, cell: Int) {
  proved require if terrain.burns(place) { @layout.cell_at(place) == cell }
  claim @keeps(old self) and @has(terrain, id, place)

  if terrain.is_sink(place) { return }
  if @entry_numbers[place] == 0 {
    @entered.push(cell)
    @last_patches.push(none)
    @entry_numbers[place] = u32(@entered.size)
  }

  if replace(edit @last_patches[@entry_numbers[place] - 1], id) != id { @lists[id].push(place) }
}

// Gives a patch's cells new covers, which have this patch as well as their earlier ones.
fn add_cover(id: PatchId, cells: [Cell], edit covers: List<List<PatchId>>, edit cover_of: [Cover]) {
  proved require every cover in cover_of { cover < covers.size }
  claim every cell in cells { cell < cover_of.size }
  claim has_added(old covers, old cover_of, covers, cover_of, id, cells)

  var widened = Map<Cover, Cover>()
  for done, cell in cells {
    invariant has_added(old covers, old cover_of, covers, cover_of, id, cells[..done])
    invariant every narrow, wide in widened {
      narrow < covers.size and wide < covers.size and covers[wide] == covers[narrow] + [id]
    }

    before = cover_of[cell]
    cover_of[cell] = widened.get_or_insert_by(before, () => {
      covers.push((copy covers[before]) + [id])
      Cover(covers.size - 1)
    })
  }
}

fn entry_to(cell: Cell, land: Land, model: Model, cover_of: [Cover]) -> Entry {
  claim is_entry_to(result, land, model, cover_of, cell)

  var entry = Entry { own: [Via {}; 8], sides: [[Via {}; 2]; 4] }
  for way, direction in Direction.all {
    invariant every done: Direction {
      Int(done) >= way or has_way_in(entry, land, model, cover_of, cell, done)
    }

    from = land.grid.neighbour(cell, direction.reversed()) else continue
    entry.own[way] = via_of(cell, cell, direction, land, model, cover_of)
    if direction.is_diagonal() {
      entry.sides[way / 2] = [
        via_of(from + direction.columns, cell, direction, land, model, cover_of),
        via_of(from + direction.rows * land.grid.width, cell, direction, land, model, cover_of),
      ]
    }
  }

  entry
}

inline fn via_of(
  cell: Cell,
  to: Cell,
  way: Direction,
  land: Land,
  model: Model,
  cover_of: [Cover],
) -> Via {
  claim is_via(result, land, model, cover_of, cell, to, way)

  fuel = land.fuels[cell]
  Via {
    cover: cover_of[cell],
    kept: model.still_ticks(fuel.rate, land.slopes[to], way),
    cleared: model.still_ticks(fuel.cleared_rate, land.slopes[to], way),
  }
}

// None if no clearing changes any crossing into this place.
pub inline fn Breaks.entry(self, place: Place) -> read Entry? {
  claim result == @entry_at(place)

  number = @entry_numbers[place]
  if number == 0 { none } else { @entries[number - 1] }
}

// The time of a crossing in still air, once these patches are cleared. Neither end may be a sink.
pub inline fn Breaks.still_ticks(
  self,
  from: Place,
  direction: Direction,
  cleared: [PatchId],
) -> u32 {
  claim if @terrain.is_crossing(from, direction) { result == @time(cleared, from, direction) }

  proof if @terrain.is_crossing(from, direction) {
    entry_has_the_time(self, cleared, from, direction)
  }

  entry =
    @entry(from + @terrain.layout.step(direction)) else return @terrain.still_ticks(from, direction)
  entry.still_ticks(direction, via => {
    if @covers[via.cover].any(id => cleared.has(id)) { via.cleared } else { via.kept }
  })
}

// A lower rate never takes less time, so this is `crossing_rate` with its min and max swapped.
inline fn Entry.still_ticks(self, direction: Direction, ticks: fn(Via) -> u32) -> u32 {
  own = ticks(@own[Int(direction)])
  if not direction.is_diagonal() { return own }
  sides = @sides[Int(direction) / 2]
  max(own, min(ticks(sides[0]), ticks(sides[1])))
}

// Adds each patch that has a say in a crossing's time.
pub inline fn Breaks.add_patches_at(
  self,
  to: Place,
  direction: Direction,
  edit patches: List<PatchId>,
) {
  claim every id: PatchId {
    if (old patches).has(id) or @has_a_say(id, to, direction) { patches.has(id) }
  }

  entry = @entry(to) else return
  if entry.still_ticks(direction, via => via.kept)
      == entry.still_ticks(direction, via => if via.cover == 0 { via.kept } else { via.cleared }) {
    return
  }

  @add_patches_of(entry.own[Int(direction)], edit patches)
  if not direction.is_diagonal() { return }
  @add_patches_of(entry.sides[Int(direction) / 2][0], edit patches)
  @add_patches_of(entry.sides[Int(direction) / 2][1], edit patches)
}

inline fn Breaks.add_patches_of(self, via: Via, edit patches: List<PatchId>) {
  claim every id: PatchId {
    if (old patches).has(id) or @is_in_cover(id, via) { patches.has(id) }
  }

  for id in @covers[via.cover] { patches.push_unique(id) }
}
