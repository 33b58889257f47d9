import ./worlds { any_world }

test "the terrain has the plain crossings, and sinks just where no fire can be" (seed: Int) {
  world = any_world(seed, 9, 3, [4, 300])
  (grid, rates, crossings) = (world.land.grid, world.land.rates(), world.crossings())
  terrain = world.terrain()
  for cell in 0..grid.size() {
    place = terrain.layout.place(cell)
    is_start = world.fires.any(fire => fire.start == cell)
    expect terrain.is_sink(place) == (rates[cell] == 0 and not is_start)
    for way, direction in Direction.all {
      next = place + terrain.layout.step(direction)
      if grid.neighbour(cell, direction) is some(to) {
        expect next == terrain.layout.place(to)
      } else {
        expect terrain.is_sink(next)
      }

      if not terrain.is_sink(place) and not terrain.is_sink(next) {
        expect terrain.still_ticks(place, direction) == crossings.still_ticks[cell][way]
      }
    }
  }
}
