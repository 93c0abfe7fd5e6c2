// Finds how far to raise or lower an object, so that every tier that's too near on the plan passes
// it.
//
// A shift is in whole tenths of a millimetre, and is negative if it's downward.
import ./heights { Extent, Height, Heights, is_enough, least_space, per_mm }

const tenth = per_mm / 10

// True if each tier has the gap, and more than nothing, over or under the object after a shift.
pub spec fn clears(object: Heights, tenths: Int, tier: Extent, gap: Height) -> Bool {
  (low, high) = (object.low + tenths * tenth, object.high + tenths * tenth)
  is_enough(tier.low - high, gap) or tier.high is some(top) and is_enough(low - top, gap)
}

pub spec fn clears_all(object: Heights, tenths: Int, tiers: [Extent], gap: Height) -> Bool {
  every tier in tiers { clears(object, tenths, tier, gap) }
}

spec fn will_do(object: Heights, tenths: Int, tiers: [Extent], rails: Height, gap: Height) -> Bool {
  (tenths > 0 and object.low > rails or tenths < 0 and object.high + tenths * tenth > rails)
    and clears_all(object, tenths, tiers, gap)
}

// An object is only raised if it's now above the rails, and only lowered if its top stays above
// them.
pub fn smallest(object: Heights, tiers: [Extent], rails: Height, gap: Height) -> Int? {
  claim if result is some(tenths) { will_do(object, tenths, tiers, rails, gap) }

  // If any shift will do there's an answer, which is no larger. On a tie, it's the one upward.
  claim every other: Int {
    if will_do(object, other, tiers, rails, gap) {
      result is some(tenths) and tenths.abs() <= other.abs() and (tenths != -other or tenths > 0)
    }
  }

  up = if object.low > rails { first_clear(object, tiers, gap, is_upward: true) } else { none }
  down = first_clear(object, tiers, gap, is_upward: false) else return up
  if object.high + down * tenth <= rails or (up is some(tenths) and tenths <= -down) {
    up
  } else {
    down
  }
}

spec fn goes(tenths: Int, is_upward: Bool) -> Bool {
  if is_upward { tenths > 0 } else { tenths < 0 }
}

// True if it goes that way, and no smaller shift that does is clear.
spec fn skips_none(
  object: Heights,
  tenths: Int,
  tiers: [Extent],
  gap: Height,
  is_upward: Bool,
) -> Bool {
  goes(tenths, is_upward) and every other: Int {
    if goes(other, is_upward) and clears_all(object, other, tiers, gap) {
      tenths.abs() <= other.abs()
    }
  }
}

// Getting past one tier can put the object in the way of another, so it goes on until none stops
// it.
fn first_clear(object: Heights, tiers: [Extent], gap: Height, is_upward: Bool) -> Int? {
  claim if result is some(tenths) {
    goes(tenths, is_upward) and clears_all(object, tenths, tiers, gap)
  }

  claim every other: Int {
    if goes(other, is_upward) and clears_all(object, other, tiers, gap) {
      result is some(tenths) and tenths.abs() <= other.abs()
    }
  }

  var tenths = if is_upward { 1 } else { -1 }
  loop {
    before = tenths
    for at, tier in tiers {
      invariant skips_none(object, tenths, tiers, gap, is_upward) and before.abs() <= tenths.abs()

      // Each tier that stops it makes the shift larger, so a pass that changes nothing is clear.
      invariant if tenths == before { clears_all(object, tenths, tiers[..at], gap) }

      shifted = Extent { low: object.low + tenths * tenth, high: object.high + tenths * tenth }
      if tier.passes(shifted, gap) { continue }

      tenths = if is_upward {
        ((try tier.high) + least_space(gap) - object.low).ceil_div(tenth)
      } else {
        (tier.low - least_space(gap) - object.high).floor_div(tenth)
      }
    }

    if tenths == before { return tenths }
  }
}
