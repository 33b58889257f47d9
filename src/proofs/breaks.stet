// Why the breaks give each crossing its time under any plan.
part of breaks

// Whether each cell's cover has just the first few patches that the cell is in.
spec fn has_covers(
  country: Country,
  covers: [List<PatchId>],
  cover_of: [Cover],
  count: Int,
) -> Bool {
  covers.size >= 1
    and covers[0].is_empty()
    and cover_of.size == country.land.fuels.size
    and every cell, cover in cover_of {
      cover < covers.size and every id: PatchId {
        covers[cover].has(id) == (id < count and is_in(country, id, cell))
      }
    }
}

spec fn is_in(country: Country, id: PatchId, cell: Int) -> Bool {
  opaque

  is_allowed(country, id) and any own in country.patches[id].cells { own == cell }
}

spec fn has_added(
  covers: [List<PatchId>],
  cover_of: [Cover],
  new_covers: [List<PatchId>],
  new_cover_of: [Cover],
  id: PatchId,
  cells: [Cell],
) -> Bool {
  covers.is_prefix_of(new_covers)
    and cover_of.size == new_cover_of.size
    and every cell, cover in new_cover_of {
      cover < new_covers.size and cover_of[cell] < covers.size and every other: PatchId {
        new_covers[cover].has(other)
          == (covers[cover_of[cell]].has(other) or (other == id and cells.has(cell)))
      }
    }
}

spec fn Zones.has(self, terrain: Terrain, id: Int, place: Int) -> Bool {
  not terrain.burns(place)
    or (0 <= id < @lists.size
      and place < @entry_numbers.size
      and @entry_numbers[place] != 0
      and @lists[id].has(place))
}

// A cell has a say in the crossings into itself, and in the diagonal ones that pass it.
spec fn Zones.has_around(self, terrain: Terrain, id: Int, cell: Int) -> Bool {
  place = terrain.layout.place_of(cell)
  @has(terrain, id, place) and every way: Direction {
    way.is_diagonal() or @has(terrain, id, place + terrain.layout.offset(way))
  }
}

spec fn Zones.keeps(self, before: Zones) -> Bool {
  @layout == before.layout
    and @lists.size == before.lists.size
    and @entry_numbers.size == before.entry_numbers.size
    and (every place, number in before.entry_numbers { number == 0 or @entry_numbers[place] != 0 })
    and every id, zone in before.lists {
      every place in zone { @lists[id].has(place) }
    }
}

spec fn Zones.has_patches(self, terrain: Terrain, country: Country, count: Int) -> Bool {
  every id in 0..min(count, country.patches.size) {
    if is_allowed(country, id) {
      every cell in country.patches[id].cells { @has_around(terrain, id, cell) }
    }
  }
}

spec fn is_via(
  via: Via,
  land: Land,
  model: Model,
  cover_of: [Cover],
  cell: Int,
  to: Int,
  way: Direction,
) -> Bool {
  0 <= cell < land.fuels.size
    and cell < cover_of.size
    and 0 <= to < land.slopes.size
    and via.cover == cover_of[cell]
    and via.kept == still_time(model, land.fuels[cell].rate, land.slopes[to], way)
    and via.cleared == still_time(model, land.fuels[cell].cleared_rate, land.slopes[to], way)
}

spec fn has_way_in(
  entry: Entry,
  land: Land,
  model: Model,
  cover_of: [Cover],
  to: Int,
  way: Direction,
) -> Bool {
  from = land.grid.behind(to, way) else return true
  sides = entry.sides[Int(way) / 2]
  is_via(entry.own[Int(way)], land, model, cover_of, to, to, way)
    and (not way.is_diagonal()
      or (is_via(sides[0], land, model, cover_of, from + way.columns, to, way)
        and is_via(sides[1], land, model, cover_of, from + way.rows * land.grid.width, to, way)))
}

spec fn is_entry_to(entry: Entry, land: Land, model: Model, cover_of: [Cover], to: Int) -> Bool {
  opaque

  every way: Direction { has_way_in(entry, land, model, cover_of, to, way) }
}

spec fn is_made_from(
  country: Country,
  terrain: Terrain,
  covers: [List<PatchId>],
  cover_of: [Cover],
  zones: Zones,
  entries: [Entry],
) -> Bool {
  opaque

  has_covers(country, covers, cover_of, country.patches.size)
    and zones.layout == terrain.layout
    and zones.has_patches(terrain, country, country.patches.size)
    and entries.size == zones.entered.size
    and every at, entry in entries {
      is_entry_to(entry, country.land, terrain.source.scene.model, cover_of, zones.entered[at])
    }
}

pub spec fn Breaks.entry_at(self, place: Int) -> Entry? {
  @entries.get((@entry_numbers.get(place) else 0) - 1)
}

pub spec fn Breaks.clears(self, cleared: [PatchId], cover: Int) -> Bool {
  0 <= cover < @covers.size and any id in @covers[cover] { cleared.has(id) }
}

pub spec fn Breaks.via_ticks(self, cleared: [PatchId], via: Via) -> Int {
  if @clears(cleared, via.cover) { via.cleared } else { via.kept }
}

pub spec fn Breaks.entry_ticks(self, cleared: [PatchId], entry: Entry, way: Direction) -> Int {
  (own, sides) = (@via_ticks(cleared, entry.own[Int(way)]), entry.sides[Int(way) / 2])
  if way.is_diagonal() {
    max(own, min(@via_ticks(cleared, sides[0]), @via_ticks(cleared, sides[1])))
  } else {
    own
  }
}

pub proof fn scene_has_the_rates(breaks: Breaks, cleared: [PatchId]) {
  spec scene = breaks.scene(cleared)
  spec fuels = breaks.country.land.fuels
  claim scene.is_no_faster_than(breaks.terrain.source.scene)
  claim every cell, fuel in fuels {
    scene.rates[cell]
      == if any id in cleared { is_in(breaks.country, id, cell) } {
        fuel.cleared_rate
      } else {
        fuel.rate
      }
  }

  unfold breaks.scene(cleared)
  allowed = cleared.filter(id => is_allowed(breaks.country, id))
  prove every cell in 0..fuels.size {
    clears(breaks.country, allowed, cell) == any id in cleared { is_in(breaks.country, id, cell) }
  }
}

pub proof fn terrain_has_no_clearing(breaks: Breaks) {
  claim breaks.scene([]) == breaks.terrain.source.scene

  scene_has_the_rates(breaks, [])
}

proof fn via_has_its_time(
  breaks: Breaks,
  cleared: [PatchId],
  via: Via,
  cell: Int,
  to: Int,
  way: Direction,
) {
  spec scene = breaks.scene(cleared)

  require is_via(via, breaks.country.land, breaks.model(), breaks.cover_of, cell, to, way)

  claim breaks.via_ticks(cleared, via)
    == still_time(breaks.model(), scene.rate(cell), breaks.country.land.slopes[to], way)
  claim via.kept <= via.cleared and via.cover < breaks.covers.size and breaks.covers[0].is_empty()
  claim every id: PatchId {
    breaks.covers[via.cover].has(id) == is_in(breaks.country, id, cell)
  }

  land = breaks.country.land
  unfold is_made_from(
    breaks.country, breaks.terrain, breaks.covers, breaks.cover_of, breaks.made, breaks.entries,
  )
  scene_has_the_rates(breaks, cleared)
  scenes.still_time_falls(
    breaks.model(),
    land.fuels[cell].cleared_rate,
    land.fuels[cell].rate,
    land.slopes[to],
    way,
  )
}

// The cells that a crossing depends on are its far end, and for a diagonal one, two beside that.
spec fn Breaks.depends_on(self, from: Int, way: Direction, cell: Int) -> Bool {
  grid = @country.land.grid
  @terrain.layout.cell_at(from) is some(near)
    and grid.beside(near, way) is some(far)
    and (cell == far
      or (way.is_diagonal()
        and (cell == near + way.columns or cell == near + way.rows * grid.width)))
}

proof fn sides_are_next_to_the_end(grid: Grid, near: Int, way: Direction) {
  require way.is_diagonal()
  claim if grid.beside(near, way) is some(far) {
    grid.beside(near + way.columns, if way.rows > 0 { :south } else { :north }) == far
      and grid.beside(near + way.rows * grid.width, if way.columns > 0 { :east } else { :west })
        == far
  }
}

proof fn patches_reach_their_zones(
  breaks: Breaks,
  from: Int,
  way: Direction,
  id: PatchId,
  cell: Int,
) {
  spec to = from + breaks.terrain.layout.offset(way)

  require breaks.terrain.is_crossing(from, way),
    breaks.depends_on(from, way, cell),
    is_in(breaks.country, id, cell)

  claim breaks.is_in_zone(id, to) and breaks.entry_at(to) is not none

  (layout, grid) = (breaks.terrain.layout, breaks.country.land.grid)
  near = layout.cell_at(from) else 0
  unfold is_made_from(
    breaks.country, breaks.terrain, breaks.covers, breaks.cover_of, breaks.made, breaks.entries,
  )
  unfold is_in(breaks.country, id, cell)
  prove breaks.made.has_around(breaks.terrain, id, cell)
  steps_match(layout, from, way)
  if grid.beside(near, way) != cell {
    sides_are_next_to_the_end(grid, near, way)
    onward: Direction = if cell == near + way.columns
        and grid.beside(cell, if way.rows > 0 { :south } else { :north })
          == grid.beside(near, way) {
      if way.rows > 0 { :south } else { :north }
    } else if way.columns > 0 {
      :east
    } else {
      :west
    }

    cells_have_places(layout, cell)
    steps_match(layout, layout.place_of(cell), onward)
    prove layout.place_of(cell) + layout.offset(onward) == to
  }
}

proof fn entry_has_its_vias(breaks: Breaks, from: Int, way: Direction) {
  spec layout = breaks.terrain.layout
  spec to = from + layout.offset(way)

  require breaks.terrain.is_crossing(from, way)

  claim layout.cell_at(from) is some(near)
    and layout.cell_at(to) is some(far)
    and layout.grid.beside(near, way) == far
    and layout.grid.behind(far, way) == near
    and if breaks.entry_at(to) is some(entry) {
      has_way_in(entry, breaks.country.land, breaks.model(), breaks.cover_of, far, way)
    } else {
      true
    }

  unfold breaks.terrain.source.burns(from)
  unfold breaks.terrain.source.burns(to)
  steps_match(layout, from, way)
  steps_can_be_retraced(layout.grid, layout.cell_at(from) else 0, way)
  unfold is_made_from(
    breaks.country, breaks.terrain, breaks.covers, breaks.cover_of, breaks.made, breaks.entries,
  )
}

proof fn still_time_swaps_min_and_max(
  model: Model,
  own: Rate,
  one: Rate,
  other: Rate,
  slope: Slope,
  way: Direction,
) {
  claim still_time(model, min(own, max(one, other)), slope, way) == max(
    still_time(model, own, slope, way),
    min(still_time(model, one, slope, way), still_time(model, other, slope, way)),
  )

  scenes.still_time_falls(model, min(one, other), max(one, other), slope, way)
  scenes.still_time_falls(model, min(own, max(one, other)), max(own, max(one, other)), slope, way)
}

pub proof fn entry_has_the_time(breaks: Breaks, cleared: [PatchId], from: Int, way: Direction) {
  spec layout = breaks.terrain.layout

  require breaks.terrain.is_crossing(from, way)

  claim breaks.time(cleared, from, way) == match breaks.entry_at(from + layout.offset(way)) {
    some(entry) => breaks.entry_ticks(cleared, entry, way)
    none => layout.still_ticks(breaks.terrain.source.scene, from, way)
  }

  (scene, to) = (breaks.scene(cleared), from + layout.offset(way))
  (near, far) = (layout.cell_at(from) else 0, layout.cell_at(to) else 0)
  (one, other) = (near + way.columns, near + way.rows * layout.grid.width)
  entry_has_its_vias(breaks, from, way)
  scene_has_the_rates(breaks, cleared)
  unfold layout.still_ticks(scene, from, way)
  unfold scene.still_ticks(near, way)
  if breaks.entry_at(to) is some(entry) {
    via_has_its_time(breaks, cleared, entry.own[Int(way)], far, far, way)
    if way.is_diagonal() {
      via_has_its_time(breaks, cleared, entry.sides[Int(way) / 2][0], one, far, way)
      via_has_its_time(breaks, cleared, entry.sides[Int(way) / 2][1], other, far, way)
      still_time_swaps_min_and_max(
        scene.model,
        scene.rate(far),
        scene.rate(one),
        scene.rate(other),
        scene.land.slopes[far],
        way,
      )
    }
  } else {
    prove every cell in [far, one, other] {
      if breaks.depends_on(from, way, cell) {
        scene.rate(cell) == breaks.terrain.source.scene.rate(cell)
      }
    } by {
      prove every id in cleared { not is_in(breaks.country, id, cell) } by {
        patches_reach_their_zones(breaks, from, way, id, cell)
      }
    }

    unfold layout.still_ticks(breaks.terrain.source.scene, from, way)
    unfold breaks.terrain.source.scene.still_ticks(near, way)
  }
}

// Whether any clearing at all could change a crossing's time.
spec fn Entry.can_change(self, way: Direction) -> Bool {
  (own, one, other) = (@own[Int(way)], @sides[Int(way) / 2][0], @sides[Int(way) / 2][1])
  if not way.is_diagonal() { return own.kept != own.longest() }
  max(own.kept, min(one.kept, other.kept))
    != max(own.longest(), min(one.longest(), other.longest()))
}

spec fn Via.longest(self) -> Int {
  if @cover == 0 { @kept } else { @cleared }
}

spec fn Breaks.is_in_cover(self, id: PatchId, via: Via) -> Bool {
  via.cover < @covers.size and @covers[via.cover].has(id)
}

pub spec fn Breaks.has_a_say(self, id: PatchId, to: Int, way: Direction) -> Bool {
  entry = @entry_at(to) else return false
  sides = entry.sides[Int(way) / 2]
  entry.can_change(way)
    and (@is_in_cover(id, entry.own[Int(way)])
      or (way.is_diagonal() and (@is_in_cover(id, sides[0]) or @is_in_cover(id, sides[1]))))
}

// A crossing is no slower under `these` patches than under `those`, unless one of them that has a
// say in it isn't among those.
pub proof fn only_some_patches_count(
  breaks: Breaks,
  these: [PatchId],
  those: [PatchId],
  from: Int,
  way: Direction,
) {
  spec layout = breaks.terrain.layout
  spec to = from + layout.offset(way)

  require breaks.terrain.is_crossing(from, way)
  require every id in these {
    those.has(id) or not (breaks.has_a_say(id, to, way) and breaks.is_in_zone(id, to))
  }

  claim breaks.time(these, from, way) <= breaks.time(those, from, way)

  (near, far) = (layout.cell_at(from) else 0, layout.cell_at(to) else 0)
  (one, other) = (near + way.columns, near + way.rows * layout.grid.width)
  entry_has_its_vias(breaks, from, way)
  entry_has_the_time(breaks, these, from, way)
  entry_has_the_time(breaks, those, from, way)
  if breaks.entry_at(to) is some(entry) {
    via_keeps_its_order(breaks, these, those, from, way, entry.own[Int(way)], far)
    if way.is_diagonal() {
      via_keeps_its_order(breaks, these, those, from, way, entry.sides[Int(way) / 2][0], one)
      via_keeps_its_order(breaks, these, those, from, way, entry.sides[Int(way) / 2][1], other)
    }
  }
}

proof fn via_keeps_its_order(
  breaks: Breaks,
  these: [PatchId],
  those: [PatchId],
  from: Int,
  way: Direction,
  via: Via,
  cell: Int,
) {
  spec to = from + breaks.terrain.layout.offset(way)
  spec far = breaks.terrain.layout.cell_at(to) else 0

  require breaks.terrain.is_crossing(from, way), breaks.depends_on(from, way, cell)
  require is_via(via, breaks.country.land, breaks.model(), breaks.cover_of, cell, far, way)

  claim via.kept <= breaks.via_ticks(these, via) <= via.longest()
  claim via.kept <= breaks.via_ticks(those, via) <= via.longest()
  claim every id in these {
    if breaks.is_in_cover(id, via) { breaks.is_in_zone(id, to) }
  }

  via_has_its_time(breaks, these, via, cell, far, way)
  prove every id in these {
    if breaks.is_in_cover(id, via) { breaks.is_in_zone(id, to) }
  } by {
    patches_reach_their_zones(breaks, from, way, id, cell)
  }
}
