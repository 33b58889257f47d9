// Work plans. Only this module can make one, and it can't make one that breaks the rangers' rules.
import ./country { Country, Patch }
import ./grid { Cell }
import ./land { Rate }

// A position in the country's list of patches.
pub type PatchId = Size

spec fn is_left_alone(country: Country, cell: Cell) -> Bool {
  country.protected.has(cell) or any shelter in country.shelters { shelter.cells.has(cell) }
}

pub fn may_clear(country: Country, patch: Patch) -> Bool {
  claim result == every cell in patch.cells { not is_left_alone(country, cell) }

  patch.cells.all(cell => {
    not country.protected.has(cell) and country.shelters.all(shelter => not shelter.cells.has(cell))
  })
}

pub type Plan {
  pub readonly country: Frozen<Country>,
  pub readonly patches: List<PatchId>,
  pub readonly days: Size,
  is_clearable: Frozen<List<Bool>>,  // For each patch. A search would ask this thousands of times.
}
  claim @is_clearable.size == @country.patches.size
  claim every id in 0..@country.patches.size {
    @is_clearable[id]
      == every cell in @country.patches[id].cells { not is_left_alone(@country, cell) }
  }

  claim every id in @patches { id < @country.patches.size }

  // No plan touches a protected cell or a shelter.
  claim every id in @patches {
    every cell in @country.patches[id].cells { not is_left_alone(@country, cell) }
  }

  // No plan needs more workdays than are available.
  claim @days == @patches.sum(id => days_for(@country, id))
  claim @days <= @country.workdays

spec fn days_for(country: Country, id: PatchId) -> Int {
  if id < country.patches.size { country.patches[id].days } else { 0 }
}

pub fn Plan.no_clearing(country: Frozen<Country>) -> Plan {
  claim result.patches.is_empty()

  var is_clearable = List<Bool>()
  for patch in country.patches { is_clearable.push(may_clear(country, patch)) }
  Plan { country, patches: [], days: 0, is_clearable: Frozen.of(is_clearable) }
}

pub table Refusal | message: Str {
  repeated        | "is in the plan twice"
  protected       | "touches a shelter or a protected cell"
  too_many_days   | "takes the plan over the workdays that are available"
}

// Why a patch can't be added, or none if it can.
pub fn Plan.refusal(self, id: PatchId) -> Refusal? {
  require id < @country.patches.size

  // Nothing that the rules allow is refused.
  claim (result is none)
    == (not @patches.has(id)
      and @days + @country.patches[id].days <= @country.workdays
      and every cell in @country.patches[id].cells { not is_left_alone(@country, cell) })

  patch = @country.patches[id]
  if @patches.has(id) { return :repeated }
  if not @is_clearable[id] { return :protected }
  if patch.days > @country.workdays - @days { return :too_many_days }
  none
}

pub fn Plan.adding(self, id: PatchId) -> Plan {
  require id < @country.patches.size
  claim succeeds == (@refusal(id) is none)
  claim if succeeds {
    result.patches == @patches + [id] and identical(result.country, @country)
  }

  if @refusal(id) is some(reason) { fail reason }
  Plan {
    country: @country,
    patches: (copy @patches) + [id],
    days: @days + @country.patches[id].days,
    is_clearable: @is_clearable,
  }
}

// Each cell's rate of spread once the plan's work is done.
pub fn Plan.rates(self) -> List<Rate> {
  claim result.size == @country.land.fuels.size

  // The ground that must be left alone keeps its fuel.
  claim every cell in 0..result.size {
    if is_left_alone(@country, cell) { result[cell] == @country.land.fuels[cell].rate }
  }

  var rates = @country.land.rates()
  for id in @patches {
    for cell in @country.patches[id].cells { rates[cell] = @country.land.fuels[cell].cleared_rate }
  }

  rates
}
