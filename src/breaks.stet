// What clearing does to the crossings in and beside the patches, for any plan at all. With this,
// no plan needs a map of its own.
import parallel
import ./country { Country }
import ./grid { Cell, Direction }
import ./plans { PatchId, may_clear }
import ./spread { Model }
import ./terrain { Place, Terrain }

// Stands for the patches that a cell is in. Cells in no patch have cover 0.
pub type Cover = u32

// A crossing's still time at the rate of one of the cells that it depends on.
pub data Via { cover: Cover = 0, kept: u32 = 0, cleared: u32 = 0 }

// The crossings into a cell, by the fire's direction. A diagonal one is no faster than the quicker
// of its two `sides`.
pub data Entry { own: [Via; 8], sides: [[Via; 2]; 4] }

pub type Breaks {
  pub readonly terrain: Terrain,  // This has no clearing.
  pub readonly covers: List<List<PatchId>>,

  // For each patch, the places that its clearing may make slower to enter.
  pub readonly zones: List<List<Place>>,
  entries: List<Entry>,
  entry_numbers: List<u32>,  // For each place. They count from 1, and are 0 outside the zones.
}

// Patches that no plan may have are left out.
pub fn Breaks.new(country: Country, model: Model, starts: [Cell]) -> Breaks {
  terrain = Terrain(model, country.land, country.land.rates(), starts)
  (grid, layout) = (country.land.grid, terrain.layout)
  var covers: List<List<PatchId>> = [[]], cover_of = List.filled(grid.size(), Cover(0))
  var zones = List.filled(country.patches.size, List<Place>())
  var entry_numbers = List.filled(layout.places(), u32(0))
  var entered = List<Cell>(), last_patches = List<PatchId?>()
  for id, patch in country.patches {
    if not may_clear(country, patch) { continue }
    add_cover(id, patch.cells, edit covers, edit cover_of)
    for own in patch.cells {
      own_place = layout.place(own)
      for (columns, rows) in [(0, 0), (0, -1), (1, 0), (0, 1), (-1, 0)] {
        place = own_place + rows * layout.step(:south) + columns
        if terrain.is_sink(place) { continue }
        if entry_numbers[place] == 0 {
          entered.push(own + rows * grid.width + columns)
          last_patches.push(none)
          entry_numbers[place] = u32(entered.size)
        }

        if replace(edit last_patches[entry_numbers[place] - 1], id) != id { zones[id].push(place) }
      }
    }
  }

  entries = parallel.map(entered, cell => entry_to(cell, country, model, cover_of))
  Breaks { terrain, covers, zones, entries, entry_numbers }
}

// Gives a patch's cells new covers, which have this patch as well as their earlier ones.
fn add_cover(id: PatchId, cells: [Cell], edit covers: List<List<PatchId>>, edit cover_of: [Cover]) {
  var widened = Map<Cover, Cover>()
  for cell in cells {
    before = cover_of[cell]
    cover_of[cell] = widened.get_or_insert_by(before, () => {
      covers.push((copy covers[before]) + [id])
      Cover(covers.size - 1)
    })
  }
}

fn entry_to(cell: Cell, country: Country, model: Model, cover_of: [Cover]) -> Entry {
  land = country.land
  var entry = Entry { own: [Via {}; 8], sides: [[Via {}; 2]; 4] }
  for way, direction in Direction.all {
    from = land.grid.neighbour(cell, direction.turned(4)) else continue
    cells = [cell, from + direction.columns, from + direction.rows * land.grid.width]
    for at in 0..(if direction.is_diagonal() { 3 } else { 1 }) {
      fuel = land.fuels[cells[at]]
      via = Via {
        cover: cover_of[cells[at]],
        kept: model.still_ticks(fuel.rate, land.slopes[cell], direction),
        cleared: model.still_ticks(fuel.cleared_rate, land.slopes[cell], direction),
      }

      if at == 0 { entry.own[way] = via } else { entry.sides[way / 2][at - 1] = via }
    }
  }

  entry
}

// None if no clearing changes any crossing into this place.
pub inline fn Breaks.entry(self, place: Place) -> read Entry? {
  number = @entry_numbers[place]
  if number == 0 { none } else { @entries[number - 1] }
}

// The time of a crossing in still air, once these patches are cleared. Neither end may be a sink.
pub inline fn Breaks.still_ticks(
  self,
  from: Place,
  direction: Direction,
  cleared: [PatchId],
) -> u32 {
  entry =
    @entry(from + @terrain.layout.step(direction)) else return @terrain.still_ticks(from, direction)
  entry.still_ticks(direction, via => {
    if @covers[via.cover].any(id => cleared.has(id)) { via.cleared } else { via.kept }
  })
}

// A lower rate never takes less time, so this is `crossing_rate` with its min and max swapped.
inline fn Entry.still_ticks(self, direction: Direction, ticks: fn(Via) -> u32) -> u32 {
  own = ticks(@own[Int(direction)])
  if not direction.is_diagonal() { return own }
  sides = @sides[Int(direction) / 2]
  max(own, min(ticks(sides[0]), ticks(sides[1])))
}

// Adds each patch that has a say in a crossing's time.
pub inline fn Breaks.add_patches_at(
  self,
  to: Place,
  direction: Direction,
  edit patches: List<PatchId>,
) {
  entry = @entry(to) else return
  if entry.still_ticks(direction, via => via.kept)
      == entry.still_ticks(direction, via => if via.cover == 0 { via.kept } else { via.cleared }) {
    return
  }

  for id in @covers[entry.own[Int(direction)].cover] { patches.push_unique(id) }
  if not direction.is_diagonal() { return }
  for side in entry.sides[Int(direction) / 2] {
    for id in @covers[side.cover] { patches.push_unique(id) }
  }
}
