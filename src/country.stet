// What the rangers tell the program about their country. All of it is private to them.
import ./grid { Cell }
import ./land { Land }

pub data Shelter { name: Text, cells: Set<Cell> }

// A piece of ground that could be cleared. It's cleared whole or not at all.
pub data Patch { name: Text, days: Size, cells: List<Cell> }

pub data Country {
  land: Land,
  shelters: List<Shelter>,
  protected: Set<Cell>,
  patches: List<Patch>,
  workdays: Size,
}
