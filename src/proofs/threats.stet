// Terms and lemmas for the claims on threats.
part of threats

spec fn has_plan(bits: PlanBits, at: Int) -> Bool {
  0 <= at < slate_size and has_bit(bits[at / 64], at % 64)
}

spec fn is_as_wanted(plan: Plan, id: Int, wanted: Wanted) -> Bool {
  plan.patches.has(id) == (wanted is :has_all)
}

// Whether a plan has all of the patches in any one list, or none of them, as is wanted.
spec fn matches(plan: Plan, lists: [List<PatchId>], wanted: Wanted) -> Bool {
  any list in lists {
    every id in list { is_as_wanted(plan, id, wanted) }
  }
}

// Where a plan is settled, its openings say just whether the fire reaches the shelter.
proof fn openings_decide(threat: Threat, slate: Slate, at: Int) {
  require threat.settles(slate), 0 <= at < slate.plans.size
  claim matches(slate.plans[at], threat.openings.lists, :has_none)
    == threat.target.is_reached(slate.plans[at].patches)

  (target, cleared) = (threat.target, slate.plans[at].patches)
  prove every patches in threat.openings.lists {
    if every id in patches { not cleared.has(id) } { target.is_reached(cleared) }
  }
}

spec fn byte_of(word: u64, at: Int) -> Int {
  require 0 <= at < 8

  (word >> (8 * at)) & 0xff
}

spec fn sum_for(sums: [PlanBits; 8], at: Int) -> Int {
  require 0 <= at < slate_size

  byte_of(sums[at % 8][at / 64], at % 64 / 8)
}

proof fn bytes_add_up(sums: u64, bits: u64, shift: Int, byte: Int, total: u64) {
  require 0 <= shift < 8, 0 <= byte < 8, total == sums + ((bits >> shift) & low_bits)
  require every each in 0..8 { byte_of(sums, each) < u8.max_value() }
  claim byte_of(total, byte) == byte_of(sums, byte) + Int(has_bit(bits, 8 * byte + shift)) by bits
}
