// Arithmetic on 32 fires at once, one in each SIMD lane.
import masks
import ./scenes { paced }
import ./spread { Tick }

pub const lane_count = 32

// One number for each fire.
pub type Lanes = [u16; lane_count]

// Sums stop at this tick, which is never before the end of the last spell.
pub const unburnt = Tick.max_value()

pub inline fn each_lane(tick: fn(masks.Lane32) -> u16) -> Lanes {
  var lanes = [u16(0); lane_count]
  for k in 0..lane_count { lanes[k] = tick(k) }
  lanes
}

pub inline fn sooner(a: Lanes, b: Lanes) -> Lanes {
  claim every k in 0..lane_count { result[k] == min(a[k], b[k]) }

  each_lane(k => min(a[k], b[k]))
}

pub inline fn later(a: Lanes, b: Lanes) -> Lanes {
  claim every k in 0..lane_count { result[k] == max(a[k], b[k]) }

  each_lane(k => max(a[k], b[k]))
}

pub inline fn plus(a: Lanes, b: Lanes) -> Lanes {
  claim every k in 0..lane_count { result[k] == min(a[k] + b[k], unburnt) }

  each_lane(k => a[k].saturating_add(b[k]))
}

pub inline fn only_before(ticks: Lanes, cutoffs: Lanes) -> Lanes {
  claim every k in 0..lane_count {
    result[k] == if ticks[k] < cutoffs[k] { ticks[k] } else { unburnt }
  }

  each_lane(k => if ticks[k] < cutoffs[k] { ticks[k] } else { unburnt })
}

// With both sides in lanes, this is a single instruction.
inline fn high_product(a: Lanes, b: Lanes) -> Lanes {
  claim every k in 0..lane_count { result[k] == Int(a[k]) * b[k] / 65_536 }

  each_lane(k => u16((u32(a[k]) * u32(b[k])) >> 16))
}

// A lane's `crossing_ticks`, less one, and stopping at `unburnt`.
pub spec fn extra_for(still_ticks: Int, pace: Int) -> Int {
  min(paced(still_ticks, pace) - 1, unburnt)
}

pub inline fn extra_ticks(still_ticks: u16, paces: Lanes) -> Lanes {
  claim every k in 0..lane_count { result[k] == extra_for(still_ticks, paces[k]) }

  high_product([still_ticks; lane_count], paces)
}

// The same for a crossing of any length, stopping at `unburnt`.
pub inline fn any_extra_ticks(still_ticks: u32, paces: Lanes) -> Lanes {
  claim every k in 0..lane_count { result[k] == extra_for(still_ticks, paces[k]) }

  short = u16.of(still_ticks) else return long_extra_ticks([still_ticks; lane_count], paces)
  extra_ticks(short, paces)
}

// Here each lane has its own still time.
pub inline fn long_extra_ticks(still_ticks: [u32; lane_count], paces: Lanes) -> Lanes {
  claim every k in 0..lane_count { result[k] == extra_for(still_ticks[k], paces[k]) }

  high = each_lane(k => u16(still_ticks[k] >> 16))
  low = each_lane(k => u16(still_ticks[k] & 0xffff))
  overflow = high_product(high, paces)
  whole = each_lane(k => if overflow[k] == 0 { high[k] *% paces[k] } else { unburnt })
  prove every k in 0..lane_count {
    paced(still_ticks[k], paces[k]) - 1 == Int(high[k]) * paces[k] + Int(low[k]) * paces[k] / 65_536
  } by {
    prove still_ticks[k] == high[k] * 65_536 + low[k]
  }

  plus(whole, high_product(low, paces))
}
