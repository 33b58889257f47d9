// What's known about one fire and one shelter, and which plans that settles.
//
// Clearing never makes a fire arrive sooner. So patches that stop a fire do so in every plan that
// has them all, and a route stays open in every plan that clears no more of it.
part proofs/threats

import ./answers { is_barrier }
import ./breaks { Breaks }
import ./plans { PatchId, Plan }
import ./routes { Route, route_stays_open }
import ./spread { Fire }
import ./terrain { Place }

const slate_words = 16
pub const slate_size = 64 * slate_words

// A bit for each plan on a slate.
pub type PlanBits = [u64; slate_words]

// Plans that are looked up together.
pub type Slate { pub readonly plans: [Plan], by_patch: List<PlanBits> }
  claim @plans.size <= slate_size
  claim every id, bits in @by_patch {
    every at, plan in @plans { has_plan(bits, at) == plan.patches.has(id) }
  }

pub fn Slate.new(plans: [Plan], patch_count: Size) -> Slate {
  require plans.size <= slate_size
  claim identical(result.plans, plans)

  var by_patch = List.filled(patch_count, [u64(0); slate_words])
  for at, plan in plans {
    invariant every id, bits in by_patch {
      every other in 0..plans.size {
        has_plan(bits, other) == (other < at and plans[other].patches.has(id))
      }
    }

    spec before = by_patch
    for done, own in plan.patches {
      invariant every id, bits in by_patch {
        every other in 0..plans.size {
          has_plan(bits, other)
            == (has_plan(before[id], other) or (other == at and plan.patches[..done].has(id)))
        }
      }

      by_patch[own][at / 64] |= u64(1) << (at % 64)
    }
  }

  Slate { plans, by_patch }
}

// Many short lists in one, each of them its size and then its patches.
type PatchLists {
  numbers: List<u32> = [],
  lists: ProofOnly<List<List<PatchId>>> = proof_only([]),
  starts: ProofOnly<List<Size>> = proof_only([0]),  // Where each list is, and then where they end.
}
  claim @starts.size == @lists.size + 1
    and @starts[0] == 0
    and @starts[@lists.size] == @numbers.size
  claim every at, list in @lists {
    @starts[at + 1] == @starts[at] + 1 + list.size
      and @starts[at + 1] <= @numbers.size
      and @numbers[@starts[at]] == list.size
      and every i, id in list { @numbers[@starts[at] + 1 + i] == id }
  }

fn PatchLists.add(edit self, patches: [PatchId]) {
  claim @lists == old @lists + [patches]

  @numbers.push(u32(patches.size))
  for id in patches { @numbers.push(u32(id)) }
  @lists = proof_only(@lists + [patches])
  @starts = proof_only(@starts + [@numbers.size])
}

// How much of a list of patches a plan must have, to match it.
type Wanted = has_all | has_none

// The plans that match any one of the lists.
inline fn Slate.matching(self, lists: PatchLists, wanted: Wanted) -> PlanBits {
  claim every at, plan in @plans { has_plan(result, at) == matches(plan, lists.lists, wanted) }

  var found = [u64(0); slate_words], next = 0
  spec var done = 0
  while next < lists.numbers.size {
    invariant 0 <= done <= lists.lists.size and next == lists.starts[done]
    invariant every at, plan in @plans {
      has_plan(found, at) == matches(plan, lists.lists[..done], wanted)
    }

    patches = lists.numbers[next + 1..][..lists.numbers[next]]
    next += 1 + patches.size
    bits = @matching_list(patches, wanted)
    found = each_word(k => found[k] | bits[k])
    spec done += 1
  }

  found
}

inline fn Slate.matching_list(self, patches: [u32], wanted: Wanted) -> PlanBits {
  claim every at, plan in @plans {
    has_plan(result, at) == every id in patches { is_as_wanted(plan, id, wanted) }
  }

  var bits = [u64.max_value(); slate_words]
  for done, id in patches {
    invariant every at, plan in @plans {
      has_plan(bits, at) == every earlier in patches[..done] { is_as_wanted(plan, earlier, wanted) }
    }

    having = @by_patch[id]
    bits = each_word(k => bits[k] & if wanted is :has_all { having[k] } else { ~having[k] })
  }

  bits
}

inline fn each_word(word: fn(Int) -> u64) -> PlanBits {
  var words = [u64(0); slate_words]
  for k in 0..slate_words { words[k] = word(k) }
  words
}

// A fire, and the places around a shelter.
pub spec data Target { breaks: Breaks, fire: Fire, goal: List<Place> }

pub spec fn Target.is_reached(self, cleared: [PatchId]) -> Bool {
  opaque

  @breaks.blaze(@fire, cleared).reaches(@goal)
}

pub spec fn Target.is_open(self, route: Route, cleared: [PatchId]) -> Bool {
  route.is_open(@breaks.blaze(@fire, cleared), @goal)
}

// Whether the fire reaches the goal under every plan that has none of these patches.
spec fn Target.has_opening(self, patches: [PatchId]) -> Bool {
  opaque

  every cleared: List<PatchId> {
    if every id in patches { not cleared.has(id) } { @is_reached(cleared) }
  }
}

// A fire that reaches a shelter if nothing is cleared.
pub type Threat {
  pub readonly fire: Size,
  pub readonly routes: List<Route> = [],
  // It reaches the shelter if a plan has none of one of these.
  openings: PatchLists = PatchLists {},
  barriers: PatchLists = PatchLists {},  // It doesn't if a plan has all of one of these.
  pub readonly target: ProofOnly<Target>,
}
  claim @target.breaks.terrain.source.starts.has(@target.fire.start)
  claim every route in @routes {
    route.leads_to(@target.breaks.terrain, @target.fire, @target.goal)
  }
  claim every patches in @openings.lists { @target.has_opening(patches) }
  claim every patches in @barriers.lists {
    is_barrier(patches, @target.breaks, @target.fire, @target.goal)
  }
  claim every method { @fire == old @fire and identical(@target, old @target) }

pub fn Threat.new(
  fire: Size,
  take route: Route,
  breaks: Breaks,
  target: ProofOnly<Target>,
) -> Threat {
  proved require identical(breaks, target.breaks) and target.is_open(route, [])
  proved require breaks.terrain.source.starts.has(target.fire.start)
  claim result.fire == fire and identical(result.target, target)

  var threat = Threat { fire, target }
  threat.add_route(route, [], breaks)
  threat
}

// A site with many patches can turn up routes without end. One that's dropped can be found again.
const routes_kept = 4

pub fn Threat.add_route(edit self, take route: Route, cleared: [PatchId], breaks: Breaks) {
  proved require identical(breaks, @target.breaks) and @target.is_open(route, cleared)

  if @routes.size == routes_kept { _ = @routes.remove(0) }
  @routes.push(route)
  @add_opening(@routes.size - 1, cleared, breaks)
}

// Notes that a known route is still open when these patches are cleared.
pub fn Threat.add_opening(edit self, route: Size, cleared: [PatchId], breaks: Breaks) {
  proved require identical(breaks, @target.breaks)
  proved require route < @routes.size and @target.is_open(@routes[route], cleared)

  patches = @routes[route].patches(breaks)
  opening = patches.filter(id => not cleared.has(id))
  prove every others: List<PatchId> {
    if every id in opening { not others.has(id) } { @target.is_reached(others) }
  } by {
    route_stays_open(@routes[route], breaks, @target.fire, @target.goal, cleared, patches, others)
  }

  @openings.add(opening)
}

pub fn Threat.add_barrier(edit self, patches: [PatchId]) {
  proved require is_barrier(patches, @target.breaks, @target.fire, @target.goal)

  @barriers.add(patches)
}

pub spec fn Threat.settles(self, slate: Slate) -> Bool {
  every plan in slate.plans {
    matches(plan, @openings.lists, :has_none) or matches(plan, @barriers.lists, :has_all)
  }
}

// The position of the first plan that nothing known yet settles.
pub simd fn Threat.first_unsettled(self, slate: Slate) -> Size? {
  claim if result is none { @settles(slate) }

  reached = slate.matching(@openings, :has_none)
  stopped = slate.matching(@barriers, :has_all)
  for word in 0..slate_words {
    unsettled = ~(reached[word] | stopped[word])
    at = word * 64 + unsettled.trailing_zeros()
    if unsettled != 0 and at < slate.plans.size { return at }
  }

  none
}

pub spec fn reaching(threats: [Threat], cleared: [PatchId]) -> Int {
  threats.count(threat => threat.target.is_reached(cleared))
}

// For each plan, how many of these threats reach the shelter.
pub simd fn count_reaching(threats: [Threat], slate: Slate) -> List<u8> {
  require threats.size <= u8.max_value()
  proved require every threat in threats { threat.settles(slate) }
  claim result.size == slate.plans.size
  claim every at, plan in slate.plans { result[at] == reaching(threats, plan.patches) }

  // Byte b of sums[shift][word] counts for the plan at bit 8 * b + shift of that word.
  var sums = [[u64(0); slate_words]; 8]
  for done, threat in threats {
    invariant every at in 0..slate_size { sum_for(sums, at) <= done }
    invariant every at, plan in slate.plans {
      sum_for(sums, at) == reaching(threats[..done], plan.patches)
    }

    reached = slate.matching(threat.openings, :has_none)
    prove every at, plan in slate.plans {
      has_plan(reached, at) == threat.target.is_reached(plan.patches)
    } by {
      openings_decide(threat, slate, at)
    }

    add_to_sums(edit sums, reached)
  }

  List.filled_by(slate.plans.size, at => u8((sums[at % 8][at / 64] >> (at & 56)) & 0xff))
}

inline fn add_to_sums(edit sums: [PlanBits; 8], reached: PlanBits) {
  proved require every at in 0..slate_size { sum_for(sums, at) < u8.max_value() }
  claim every at in 0..slate_size {
    sum_for(sums, at) == sum_for(old sums, at) + Int(has_plan(reached, at))
  }

  for shift in 0..8 {
    invariant every row in 0..8 {
      every k in 0..slate_words {
        sums[row][k]
          == (old sums)[row][k] + if row < shift { (reached[k] >> row) & low_bits } else { 0 }
      }
    }

    sums[shift] = each_word(k => sums[shift][k] + ((reached[k] >> shift) & low_bits))
  }

  prove every at in 0..slate_size {
    sum_for(sums, at) == sum_for(old sums, at) + Int(has_plan(reached, at))
  } by {
    prove every byte in 0..8 { byte_of((old sums)[at % 8][at / 64], byte) < u8.max_value() } by {
      prove sum_for(old sums, at / 64 * 64 + 8 * byte + at % 8) < u8.max_value()
    }

    bytes_add_up(
      (old sums)[at % 8][at / 64],
      reached[at / 64],
      at % 8,
      at % 64 / 8,
      sums[at % 8][at / 64],
    )
  }
}

// The lowest bit of each byte.
const low_bits: u64 = 0x0101_0101_0101_0101
