// Why the sieges add up to the count of all the fires, for any plan.
part of trial

// Whether a goal has the places around a shelter, without the sinks.
spec fn is_goal(goal: [Place], terrain: Terrain, shelter: Shelter) -> Bool {
  layout = terrain.layout
  (every place in goal {
    terrain.burns(place)
      and layout.cell_at(place) is some(cell)
      and is_near(layout.grid, shelter, cell)
  })
    and every cell in 0..terrain.source.scene.rates.size {
      if is_near(layout.grid, shelter, cell) and terrain.burns(layout.place_of(cell)) {
        any place in goal { place == layout.place_of(cell) }
      }
    }
}

proof fn goal_stands_for_its_shelter(target: Target, shelter: Shelter, cleared: [PatchId]) {
  spec terrain = target.breaks.terrain

  require is_goal(target.goal, terrain, shelter), terrain.source.starts.has(target.fire.start)

  claim target.is_reached(cleared) == reaches(target.breaks.scene(cleared), target.fire, shelter)

  (scene, blaze) = (target.breaks.scene(cleared), target.breaks.blaze(target.fire, cleared))
  scene_has_the_rates(target.breaks, cleared)

  prove every cell in 0..scene.rates.size {
    if is_near(scene.land.grid, shelter, cell)
        and scene.arrival(target.fire, cell) < end_of(scene.model) {
      blaze.reaches(target.goal)
    }
  } by {
    cells_have_places(terrain.layout, cell)
    blaze_needs_fuel(blaze, terrain.layout.place_of(cell))
  }
}

proof fn counts_agree(
  breaks: Breaks,
  fires: [Fire],
  goal: [Place],
  shelter: Shelter,
  cleared: [PatchId],
) {
  require is_goal(goal, breaks.terrain, shelter),
    every fire in fires { breaks.terrain.source.starts.has(fire.start) }
  claim fires_reaching(breaks, fires, goal, cleared)
    == count_at(breaks.scene(cleared), fires, shelter)

  if fires.last() is some(fire) {
    counts_agree(breaks, fires[..fires.size - 1], goal, shelter, cleared)
    goal_stands_for_its_shelter(Target { breaks, fire, goal }, shelter, cleared)
  }
}

// A fire that misses a shelter with nothing cleared misses it under every plan.
proof fn safe_stays_safe(target: Target, cleared: [PatchId]) {
  require target.breaks.terrain.source.starts.has(target.fire.start)
  require not target.breaks.terrain.blaze(target.fire).reaches(target.goal)
  claim not target.is_reached(cleared)

  blaze = target.breaks.blaze(target.fire, cleared)
  scene_has_the_rates(target.breaks, cleared)
  prove every place in target.goal { blaze.arrival(place) >= blaze.end() } by {
    blaze_is_no_sooner(blaze, place)
  }
}

// Whether these threats reach a goal just as often as these fires do, under any plan.
spec fn stand_for(threats: [Threat], breaks: Breaks, fires: [Fire], goal: [Place]) -> Bool {
  every cleared: List<PatchId> {
    reaching(threats, cleared) == fires_reaching(breaks, fires, goal, cleared)
  }
}

spec fn are_about(threats: [Threat], breaks: Breaks, fires: [Fire], goal: [Place]) -> Bool {
  every threat in threats {
    is_aimed(threat, breaks, goal) and fires.get(threat.fire) == threat.target.fire
  }
}

// Whether a survey is that of the fires from number `first` on, one for each footprint.
spec fn Survey.is_of(
  self,
  breaks: Breaks,
  fires: [Fire],
  first: Int,
  goals: [List<Place>],
) -> Bool {
  0 <= first
    and first + @footprints.size <= fires.size
    and @threats.size == goals.size
    and every shelter, threats in @threats {
      are_about(threats, breaks, fires, goals[shelter])
        and (every threat in threats { is_traced(threat, @footprints, first) })
        and stand_for(threats, breaks, fires[first..first + @footprints.size], goals[shelter])
    }
}

proof fn surveys_join(
  earlier: Survey,
  later: Survey,
  both: Survey,
  breaks: Breaks,
  fires: [Fire],
  first: Int,
  goals: [List<Place>],
) {
  spec middle = first + earlier.footprints.size

  require earlier.is_of(breaks, fires, first, goals), later.is_of(breaks, fires, middle, goals)
  require both.has(earlier, later)

  claim both.is_of(breaks, fires, first, goals)

  prove fires[first..first + both.footprints.size]
    == fires[first..middle] + fires[middle..middle + later.footprints.size]
  prove every shelter, threats in both.threats {
    stand_for(threats, breaks, fires[first..first + both.footprints.size], goals[shelter])
  }
}

spec fn Survey.has(self, earlier: Survey, later: Survey) -> Bool {
  @footprints == earlier.footprints + later.footprints
    and @threats.size == earlier.threats.size
    and @threats.size == later.threats.size
    and every shelter, threats in @threats {
      identical(threats, earlier.threats[shelter] + later.threats[shelter])
    }
}

spec fn siege_total(sieges: [Siege], shelter: Int, cleared: [PatchId]) -> Int {
  sieges.sum(siege => if siege.shelter == shelter { siege.count(cleared) } else { 0 })
}

spec fn are_laid(sieges: [Siege], breaks: Breaks, footprints: [Footprint]) -> Bool {
  every siege in sieges {
    identical(siege.breaks, breaks) and siege.footprints == footprints
  }
}

spec fn count_all(sieges: [Siege], breaks: Breaks, fires: [Fire]) -> Bool {
  every number, shelter in breaks.country.shelters {
    every cleared: List<PatchId> {
      siege_total(sieges, number, cleared) == count_at(breaks.scene(cleared), fires, shelter)
    }
  }
}

spec fn count_alike(these: [Siege], those: [Siege]) -> Bool {
  these.size == those.size and every at, siege in these {
    siege.shelter == those[at].shelter
      and every cleared: List<PatchId> { siege.count(cleared) == those[at].count(cleared) }
  }
}

proof fn totals_are_alike(these: [Siege], those: [Siege], shelter: Int, cleared: List<PatchId>) {
  require count_alike(these, those)
  claim siege_total(these, shelter, cleared) == siege_total(those, shelter, cleared)

  if not these.is_empty() {
    totals_are_alike(these[..these.size - 1], those[..these.size - 1], shelter, cleared)
  }
}

spec fn has_counts(counts: [u8], siege: Siege, slate: Slate) -> Bool {
  counts.size == slate.plans.size
    and every at, plan in slate.plans { counts[at] == siege.count(plan.patches) }
}

// For each shelter, the totals of these sieges under each plan.
spec fn has_totals(totals: [List<Size>], sieges: [Siege], plans: [Plan]) -> Bool {
  every shelter, by_plan in totals {
    by_plan.size == plans.size
      and every at, plan in plans { by_plan[at] == siege_total(sieges, shelter, plan.patches) }
  }
}

spec fn can_survey(fires: [Fire], model: Model, breaks: Breaks, goals: [List<Place>]) -> Bool {
  model == breaks.model()
    and (every fire in fires { breaks.terrain.source.starts.has(fire.start) })
    and every goal in goals {
      every place in goal { breaks.terrain.burns(place) }
    }
}
