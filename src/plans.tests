import ./country { Shelter }
import ./worlds { land_of }

// A strip of six cells, with a shelter in the first and a protected place in the last.
fn six_cells() -> Country {
  Country {
    land: land_of([3; 6], cleared_rate: 0.5),
    shelters: [Shelter { name: "Emu", cells: Set.of([0]) }],
    protected: Set.of([5]),
    patches: [
      Patch { name: "near", days: 2, cells: [1, 2] },
      Patch { name: "overlapping", days: 3, cells: [2, 3] },
      Patch { name: "small", days: 1, cells: [4] },
      Patch { name: "on-the-shelter", days: 1, cells: [1, 0] },
      Patch { name: "on-the-protected-place", days: 0, cells: [4, 5] },
    ],
    workdays: 5,
  }
}

test "a plan can use the last workday, and clears just its own patches" {
  country = Frozen.of(six_cells())
  plan = Plan.no_clearing(country).adding(0).adding(1)
  expect plan.days == 5
  expect plan.rates() == [3, 0.5, 0.5, 0.5, 3, 3]
  expect plan.adding(2) fails :too_many_days
}

test "a patch is refused for one cell that must be left alone, or if it's already in the plan" {
  country = Frozen.of(six_cells())
  plan = Plan.no_clearing(country).adding(0)
  expect plan.adding(each(3, 4)) fails :protected
  expect plan.adding(0) fails :repeated
}
