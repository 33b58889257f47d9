// What's known about one fire and one shelter, and which plans that settles.
//
// Clearing never makes a fire arrive sooner. So patches that stop a fire do so in every plan that
// has them all, and a route stays open in every plan that clears no more of it.
import ./breaks { Breaks }
import ./plans { PatchId, Plan }
import ./routes { Route }

const slate_words = 16
pub const slate_size = 64 * slate_words

// A bit for each plan on a slate.
pub type PlanBits = [u64; slate_words]

// Plans that are looked up together.
pub type Slate { pub readonly plans: [Plan], by_patch: List<PlanBits> }

pub fn Slate.new(plans: [Plan], patch_count: Size) -> Slate {
  require plans.size <= slate_size

  var by_patch = List.filled(patch_count, [u64(0); slate_words])
  for at, plan in plans {
    for id in plan.patches { by_patch[id][at / 64] |= u64(1) << (at % 64) }
  }

  Slate { plans, by_patch }
}

// Many short lists in one, each of them its size and then its patches.
type PatchLists { numbers: List<u32> = [] }

fn PatchLists.add(edit self, patches: [PatchId]) {
  @numbers.push(u32(patches.size))
  for id in patches { @numbers.push(u32(id)) }
}

// The plans that have all of the patches in any one list, or with `has` false, none of them.
inline fn Slate.matching(self, lists: PatchLists, has: Bool) -> PlanBits {
  var found = [u64(0); slate_words], at = 0
  while at < lists.numbers.size {
    patches = lists.numbers[at + 1..][..lists.numbers[at]]
    at += 1 + patches.size
    var bits = [u64.max_value(); slate_words]
    for id in patches {
      having = @by_patch[id]
      for k in 0..slate_words {
        bits[k] &= if has { having[k] } else { ~having[k] }
      }
    }

    for k in 0..slate_words { found[k] |= bits[k] }
  }

  found
}

// A fire that reaches a shelter if nothing is cleared.
pub type Threat {
  pub readonly fire: Size,
  pub readonly routes: List<Route> = [],
  // It reaches the shelter if a plan has none of one of these.
  openings: PatchLists = PatchLists {},
  barriers: PatchLists = PatchLists {},  // It doesn't if a plan has all of one of these.
}

// `route` has to be open when nothing is cleared.
pub fn Threat.new(fire: Size, take route: Route, breaks: Breaks) -> Threat {
  var threat = Threat { fire }
  threat.add_route(route, [], breaks)
  threat
}

// A site with many patches can turn up routes without end. One that's dropped can be found again.
const routes_kept = 4

pub fn Threat.add_route(edit self, take route: Route, cleared: [PatchId], breaks: Breaks) {
  if @routes.size == routes_kept { _ = @routes.remove(0) }
  @routes.push(route)
  @add_opening(@routes.size - 1, cleared, breaks)
}

// Notes that a known route is still open when these patches are cleared.
pub fn Threat.add_opening(edit self, route: Size, cleared: [PatchId], breaks: Breaks) {
  @openings.add(@routes[route].patches(breaks).filter(id => not cleared.has(id)))
}

pub fn Threat.add_barrier(edit self, patches: [PatchId]) { @barriers.add(patches) }

// The position of the first plan that nothing known yet settles.
pub simd fn Threat.first_unsettled(self, slate: Slate) -> Size? {
  (reached, stopped) = (slate.matching(@openings, false), slate.matching(@barriers, true))
  for word in 0..slate_words {
    unsettled = ~(reached[word] | stopped[word])
    at = word * 64 + unsettled.trailing_zeros()
    if unsettled != 0 and at < slate.plans.size { return at }
  }

  none
}

// For each plan, how many of these threats are known to reach the shelter.
pub simd fn count_reaching(threats: [Threat], slate: Slate) -> List<u8> {
  require threats.size <= u8.max_value()

  // Byte b of sums[shift][word] counts for the plan at bit 8 * b + shift of that word.
  var sums = [[u64(0); slate_words]; 8]
  for threat in threats {
    reached = slate.matching(threat.openings, false)
    for shift in 0..8 {
      for k in 0..slate_words {
        sums[shift][k] += (reached[k] >> shift) & 0x0101_0101_0101_0101
      }
    }
  }

  List.filled_by(slate.plans.size, at => u8((sums[at % 8][at / 64] >> (at & 56)) & 0xff))
}
