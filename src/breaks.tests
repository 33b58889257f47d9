import ./worlds { any_country, any_plan, any_world }

test "a crossing takes its plain time under any plan, and only its listed patches count" (
  seed: Int,
) {
  world = any_world(seed, 6, 3, [4, 300])
  country = Frozen.of(any_country(seed, world.land, 8))
  (breaks, plan) = (world.breaks(country), any_plan(seed, country))
  (terrain, crossings) = (breaks.terrain, world.crossings_after(plan))
  for cell, plain_ticks in crossings.still_ticks {
    from = terrain.layout.place(cell)
    for way, direction in Direction.all {
      to = from + terrain.layout.step(direction)
      if terrain.is_sink(from) or terrain.is_sink(to) { continue }
      expect breaks.still_ticks(from, direction, plan.patches) == plain_ticks[way]

      var listed = List<PatchId>()
      breaks.add_patches_at(to, direction, edit listed)
      expect listed.all(id => breaks.zones[id].has(to))
      expect breaks.still_ticks(from, direction, plan.patches.filter(id => listed.has(id)))
        == plain_ticks[way]
    }
  }
}
