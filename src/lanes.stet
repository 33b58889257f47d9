// The fast version, which spreads 32 fires across the same grid at once, one in each SIMD lane.
//
// Dijkstra's algorithm doesn't suit lanes, since each fire would want the cells in its own order.
// So this takes one spell at a time, during which every lane's wind is steady, and sweeps the grid
// until no arrival gets any sooner. Any order of visits ends at the same ticks, because catching
// fire later never gets a fire across sooner.
import masks
import ./grid { Cell, Direction, Grid }
import ./spread { Crossings, Fire, Model, Tick, closed }

pub const lane_count = 32

// One number for each fire.
type Lanes = [u16; lane_count]

// Sums stop at this tick, which is never before the end of the last spell.
const unburnt = Tick.max_value()

data Spell { start: Tick, end: Tick, paces: List<Lanes> }  // There's a pace for each direction.

// Fires that are laid out for the lanes. A spare lane has no start, and so never burns.
pub type Pack { starts: List<Cell>, spells: List<Spell>, end: Tick }

pub fn Pack.new(model: Model, fires: [Fire]) -> Pack {
  require fires.size <= lane_count, fires.all(fire => fire.winds.size == model.spells)

  spells = List.filled_by(model.spells, spell => {
    var paces = List.filled(8, [u16(0); lane_count])
    for lane, fire in fires {
      for way, pace in model.paces(fire.winds[spell]) { paces[way][lane] = pace }
    }

    start = Tick(spell) * model.spell_ticks
    Spell { start, end: start + model.spell_ticks, paces }
  })

  Pack { starts: fires.map(fire => fire.start), spells, end: model.end() }
}

pub fn packs(model: Model, fires: [Fire]) -> List<Pack> {
  fires.chunks(lane_count).map(chunk => Pack(model, chunk))
}

// When each of a pack's fires reached each cell.
pub type Burn { pub readonly fire_count: Size, ticks: List<Lanes>, end: Tick }

pub fn Burn.arrival(self, lane: Size, cell: Cell) -> Tick? {
  tick = @ticks[cell][lane]
  if tick < @end { tick } else { none }
}

pub fn Burn.arrivals(self, lane: Size) -> List<Tick?> {
  List.filled_by(@ticks.size, cell => @arrival(lane, cell))
}

// How many of the fires reached at least one of these cells.
pub fn Burn.fires_reaching(self, cells: [Cell]) -> Size {
  var count: Size = 0
  for lane in 0..@fire_count {
    if cells.any(cell => @arrival(lane, cell) is not none) { count += 1 }
  }

  count
}

pub fn Pack.burn(self, crossings: Crossings) -> Burn {
  size = crossings.grid.size()
  var ticks = List.filled(size, [unburnt; lane_count])
  var due = List.filled(size, u8(0)), due_next = List.filled(size, u8(0))
  for lane, start in @starts {
    ticks[start][lane] = 0
    due[start] = 1
  }

  for spell in @spells {
    settle(crossings.grid, crossings.still_ticks, spell, edit ticks, edit due, edit due_next)
    swap(edit due, edit due_next)
  }

  Burn { fire_count: @starts.size, ticks, end: @end }
}

// Visits the cells that are due until none are, and marks those that the next spell has to visit.
// Sweeps start from each corner in turn, so that a fire's run in any direction takes just one.
simd fn settle(
  grid: Grid,
  still_ticks: [[u32; 8]],
  spell: Spell,
  edit ticks: [Lanes],
  edit due: [u8],
  edit due_next: [u8],
) {
  require still_ticks.size == ticks.size, due.size == ticks.size, due_next.size == ticks.size
  require spell.paces.size == 8

  (width, height) = (grid.width, grid.height)
  var row_is_due = List.filled(height, true), southward = true, eastward = true
  while row_is_due.has(true) {
    for count in 0..height {
      row = if southward { count } else { height - 1 - count }
      if not replace(edit row_is_due[row], false) { continue }

      step = if eastward { 1 } else { -1 }
      var cell = row * width + (if eastward { 0 } else { width - 1 }), has_spread = false
      for _ in 0..width {
        if due[cell] != 0 {
          due[cell] = 0
          has_spread |= visit(
            cell,
            width,
            still_ticks[cell],
            spell,
            edit ticks,
            edit due,
            edit due_next,
          )
        }

        cell += step
      }

      if has_spread { row_is_due[max(row - 1, 0)..min(row + 2, height)].fill(true) }
    }

    (southward, eastward) = (not southward, eastward == southward)
  }
}

// Spreads every lane's fire from one cell to its neighbours. Returns true if it reached any sooner.
inline fn visit(
  cell: Cell,
  width: Size,
  still_ticks: [u32; 8],
  spell: Spell,
  edit ticks: [Lanes],
  edit due: [u8],
  edit due_next: [u8],
) -> Bool {
  caught = ticks[cell]

  // Every crossing takes at least a tick, which is added here, once for all eight.
  var soonest = [u16(0); lane_count]
  for k in 0..lane_count {
    soonest[k] = if caught[k] < spell.end { max(caught[k], spell.start) +% 1 } else { unburnt }
  }

  var latest = copy caught, has_spread = false
  for way in 0..8 {
    if still_ticks[way] == closed { continue }  // This also keeps to the map.
    direction = Direction.all[way]
    to = cell + direction.rows * width + direction.columns
    extra = extra_ticks(still_ticks[way], spell.paces[way])
    before = ticks[to]
    var after = [u16(0); lane_count]
    for k in 0..lane_count {
      after[k] = min(before[k], soonest[k].saturating_add(extra[k]))
      latest[k] = max(latest[k], after[k])
    }

    ticks[to] = after
    is_sooner = masks.bitmask_x32(k => after[k] != before[k]) != 0
    due[to] |= u8(Int(is_sooner))
    has_spread |= is_sooner
  }

  // A cell is finished once each fire that has reached it has also reached all its neighbours.
  unfinished = masks.bitmask_x32(k => (caught[k] != unburnt) & (latest[k] >= spell.end))
  due_next[cell] = u8(Int(unfinished != 0))
  has_spread
}

// Each lane's `crossing_ticks`, less one, and stopping at `unburnt`.
inline fn extra_ticks(still_ticks: u32, paces: Lanes) -> Lanes {
  var extra = [u16(0); lane_count]
  if still_ticks <= u16.max_value() {
    // With both sides in lanes, this is a single multiply-high instruction.
    still = [u16(still_ticks); lane_count]
    for k in 0..lane_count { extra[k] = u16((u32(still[k]) * u32(paces[k])) >> 16) }
  } else {
    (high, low) = (still_ticks >> 16, still_ticks & 0xffff)
    for k in 0..lane_count {
      extra[k] = u16(min(high * u32(paces[k]) + ((low * u32(paces[k])) >> 16), u32(unburnt)))
    }
  }

  extra
}
