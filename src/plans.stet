// Work plans. Only this module can make one, and it can't make one that breaks the rangers' rules.
import ./country { Country, Patch }
import ./grid { Cell }
import ./land { Rate }
import ./scenes { Scene }
import ./spread { Fire, Model }

// A position in the country's list of patches.
pub type PatchId = Size

pub spec fn is_left_alone(country: Country, cell: Cell) -> Bool {
  country.protected.has(cell) or any shelter in country.shelters { shelter.cells.has(cell) }
}

pub spec fn is_allowed(country: Country, id: Int) -> Bool {
  0 <= id < country.patches.size
    and every cell in country.patches[id].cells { not is_left_alone(country, cell) }
}

// Whether one of these patches has this cell.
pub spec fn clears(country: Country, patches: [PatchId], cell: Int) -> Bool {
  any id in patches {
    id < country.patches.size and country.patches[id].cells.has(cell)
  }
}

// A cell's rate of spread once these patches are cleared.
pub spec fn rate_after(country: Country, patches: [PatchId], cell: Int) -> Rate {
  require 0 <= cell < country.land.fuels.size

  fuel = country.land.fuels[cell]
  if clears(country, patches, cell) { fuel.cleared_rate } else { fuel.rate }
}

pub spec fn rates_after(country: Country, patches: [PatchId]) -> [Rate] {
  range_list(0, country.land.fuels.size).map(cell => rate_after(country, patches, cell))
}

pub spec fn scene_after(country: Country, model: Model, patches: [PatchId]) -> Scene {
  Scene { model, land: country.land, rates: rates_after(country, patches) }
}

// Clearing more patches never makes a fire arrive sooner, anywhere.
pub proof fn clearing_is_never_sooner(
  country: Country,
  model: Model,
  fewer: [PatchId],
  more: [PatchId],
  fire: Fire,
  cell: Int,
) {
  spec before = scene_after(country, model, fewer)
  spec after = scene_after(country, model, more)

  require every id in fewer { more.has(id) }

  claim after.arrival(fire, cell) >= before.arrival(fire, cell)

  scenes.less_fuel_is_never_sooner(after, before, fire, cell)
}

pub fn may_clear(country: Country, patch: Patch) -> Bool {
  claim result == every cell in patch.cells { not is_left_alone(country, cell) }

  patch.cells.all(cell => {
    not country.protected.has(cell) and country.shelters.all(shelter => not shelter.cells.has(cell))
  })
}

pub type Plan {
  pub readonly country: Frozen<Country>,
  pub readonly patches: List<PatchId>,
  pub readonly days: Size,
  is_clearable: Frozen<List<Bool>>,  // For each patch. A search would ask this thousands of times.
}
  claim @is_clearable.size == @country.patches.size
  claim every id in 0..@country.patches.size {
    @is_clearable[id]
      == every cell in @country.patches[id].cells { not is_left_alone(@country, cell) }
  }

  claim every id in @patches { id < @country.patches.size }

  claim @patches.all_distinct(id => id)

  // No plan touches a protected cell or a shelter.
  claim every id in @patches {
    every cell in @country.patches[id].cells { not is_left_alone(@country, cell) }
  }

  // No plan needs more workdays than are available.
  claim @days == @patches.sum(id => days_for(@country, id))
  claim @days <= @country.workdays

spec fn days_for(country: Country, id: PatchId) -> Int {
  if id < country.patches.size { country.patches[id].days } else { 0 }
}

pub spec fn days_for_all(country: Country, patches: [PatchId]) -> Int {
  patches.sum(id => days_for(country, id))
}

// Whether the rangers' rules allow these patches to be cleared together.
pub spec fn is_allowed_plan(country: Country, patches: [PatchId]) -> Bool {
  patches.all_distinct(id => id)
    and (every id in patches { is_allowed(country, id) })
    and days_for_all(country, patches) <= country.workdays
}

pub spec fn Plan.includes(self, patches: [PatchId]) -> Bool {
  every id in patches { @patches.has(id) }
}

pub fn Plan.no_clearing(country: Frozen<Country>) -> Plan {
  claim result.patches.is_empty() and identical(result.country, country)

  var is_clearable = List<Bool>()
  for patch in country.patches { is_clearable.push(may_clear(country, patch)) }
  Plan { country, patches: [], days: 0, is_clearable: Frozen.of(is_clearable) }
}

pub table Refusal | message: Str {
  repeated        | "is in the plan twice"
  protected       | "touches a shelter or a protected cell"
  too_many_days   | "takes the plan over the workdays that are available"
}

// Why a patch can't be added, or none if it can.
pub fn Plan.refusal(self, id: PatchId) -> Refusal? {
  require id < @country.patches.size

  // Nothing that the rules allow is refused.
  claim (result is none)
    == (not @patches.has(id)
      and @days + @country.patches[id].days <= @country.workdays
      and every cell in @country.patches[id].cells { not is_left_alone(@country, cell) })

  patch = @country.patches[id]
  if @patches.has(id) { return :repeated }
  if not @is_clearable[id] { return :protected }
  if patch.days > @country.workdays - @days { return :too_many_days }
  none
}

pub fn Plan.adding(self, id: PatchId) -> Plan {
  require id < @country.patches.size
  claim succeeds == (@refusal(id) is none)
  claim if succeeds {
    result.patches == @patches + [id] and identical(result.country, @country)
  }

  if @refusal(id) is some(reason) { fail reason }
  Plan {
    country: @country,
    patches: (copy @patches) + [id],
    days: @days + @country.patches[id].days,
    is_clearable: @is_clearable,
  }
}

// Each cell's rate of spread once the plan's work is done.
pub fn Plan.rates(self) -> List<Rate> {
  claim result.size == @country.land.fuels.size

  // All of the plan's patches are cleared, and nothing else is.
  claim result == rates_after(@country, @patches)

  // The ground that must be left alone keeps its fuel.
  claim every cell in 0..result.size {
    if is_left_alone(@country, cell) { result[cell] == @country.land.fuels[cell].rate }
  }

  var rates = @country.land.rates()
  for done, id in @patches {
    cells = @country.patches[id].cells
    for at, cell in cells {
      invariant every other in 0..rates.size {
        rates[other]
          == if cells[..at].has(other) {
            @country.land.fuels[other].cleared_rate
          } else {
            rate_after(@country, @patches[..done], other)
          }
      }

      rates[cell] = @country.land.fuels[cell].cleared_rate
    }
  }

  rates
}
