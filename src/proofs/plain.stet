// Terms and lemmas for the claims in plain.stet.
part of plain

// No cell has caught fire too soon.
spec fn is_under_way(scene: Scene, fire: Fire, arrived: [Tick?]) -> Bool {
  arrived.size == scene.land.fuels.size
    and fire.start < arrived.size
    and arrived[fire.start] == 0
    and every cell in 0..arrived.size {
      if arrived[cell] is some(tick) { scene.arrival(fire, cell) <= tick < end_of(scene.model) }
    }
}

spec fn is_queued(fronts: [Front], arrived: [Tick?], cell: Int) -> Bool {
  any front in fronts {
    front.cell == cell and arrived.get(cell) is some(tick) and tick == front.tick
  }
}

// Whether a cell's fire has been passed on, by its first few ways out.
spec fn has_spread(scene: Scene, fire: Fire, arrived: [Tick?], cell: Int, ways: Int) -> Bool {
  every way: Direction {
    if Int(way) < ways
        and 0 <= cell < arrived.size
        and arrived[cell] is some(caught)
        and scene.land.grid.beside(cell, way) is some(to)
        and to < arrived.size {
      (arrived[to] else end_of(scene.model)) <= scene.step(fire, cell, way).across(caught)
    }
  }
}

proof fn is_finished(scene: Scene, fire: Fire, arrived: [Tick?], cell: Int) {
  require is_under_way(scene, fire, arrived), 0 <= cell < arrived.size
  require every other in 0..arrived.size { has_spread(scene, fire, arrived, other, 8) }
  claim (arrived[cell] else end_of(scene.model)) <= scene.arrival(fire, cell)
  decreases scene.arrival(fire, cell)

  if cell != fire.start and scene.arrival(fire, cell) < end_of(scene.model) {
    (from, way) = scene.source(fire, cell)
    scenes.comes_from_a_neighbour(scene, fire, cell)
    is_finished(scene, fire, arrived, from)
  }
}
