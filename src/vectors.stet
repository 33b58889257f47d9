// Arithmetic on 32 fires at once, one in each SIMD lane.
import masks
import ./spread { Tick }

pub const lane_count = 32

// One number for each fire.
pub type Lanes = [u16; lane_count]

// Sums stop at this tick, which is never before the end of the last spell.
pub const unburnt = Tick.max_value()

pub inline fn each_lane(tick: fn(masks.Lane32) -> u16) -> Lanes {
  var lanes = [u16(0); lane_count]
  for k in 0..lane_count { lanes[k] = tick(k) }
  lanes
}

pub inline fn sooner(a: Lanes, b: Lanes) -> Lanes { each_lane(k => min(a[k], b[k])) }
pub inline fn later(a: Lanes, b: Lanes) -> Lanes { each_lane(k => max(a[k], b[k])) }
pub inline fn plus(a: Lanes, b: Lanes) -> Lanes { each_lane(k => a[k].saturating_add(b[k])) }

pub inline fn only_before(ticks: Lanes, limits: Lanes) -> Lanes {
  each_lane(k => if ticks[k] < limits[k] { ticks[k] } else { unburnt })
}

// Each lane's `crossing_ticks`, less one. With both sides in lanes, it's a single instruction.
pub inline fn extra_ticks(still_ticks: u16, paces: Lanes) -> Lanes {
  still = [still_ticks; lane_count]
  each_lane(k => u16((u32(still[k]) * u32(paces[k])) >> 16))
}

// The same for longer crossings, stopping at `unburnt`.
pub inline fn long_extra_ticks(still_ticks: [u32; lane_count], paces: Lanes) -> Lanes {
  each_lane(k => {
    (high, low) = (still_ticks[k] >> 16, still_ticks[k] & 0xffff)
    u16(min(high * u32(paces[k]) + ((low * u32(paces[k])) >> 16), u32(unburnt)))
  })
}
