// Finds how far to raise or lower an object, so that every tier that's too near on the plan passes
// it.
//
// A shift is in whole tenths of a millimetre, and is negative if it's downward.
import ./heights { Extent, Height, Heights, is_enough, least_space, max_height, per_mm }
import ./precision { Precision }

const tenth = per_mm / 10

// True if each tier has the gap, and more than nothing, over or under the object after a shift.
spec fn clears(object: Heights, tenths: Int, tier: Extent, gap: Height) -> Bool {
  (low, high) = (object.low + tenths * tenth, object.high + tenths * tenth)
  is_enough(tier.low - high, gap) or tier.high is some(top) and is_enough(low - top, gap)
}

// The same, once the club has written the new heights, with any that's past the limit as the limit.
pub spec fn clears_as_written(object: Heights, tenths: Int, tier: Extent, gap: Height) -> Bool {
  low = (object.low + tenths * tenth).clamp(-max_height, max_height)
  high = (object.high + tenths * tenth).clamp(-max_height, max_height)
  is_enough(tier.low - high, gap) or tier.high is some(top) and is_enough(low - top, gap)
}

spec fn clears_all(object: Heights, tenths: Int, tiers: [Extent], gap: Height) -> Bool {
  every tier in tiers { clears(object, tenths, tier, gap) }
}

spec fn will_do(object: Heights, tenths: Int, tiers: [Extent], rails: Height, gap: Height) -> Bool {
  (tenths > 0 and object.low > rails and object.low + tenths * tenth <= max_height
      or tenths < 0 and object.high + tenths * tenth > rails)
    and clears_all(object, tenths, tiers, gap)
}

spec fn is_in(tenths: Int, precision: Precision) -> Bool {
  precision is :tenths or tenths % 10 == 0
}

// In whole millimetres, it's the smallest shift rounded up, since nothing less is enough. That can
// be too far, and then it's the smallest whole one that will do.
pub fn find(
  object: Heights,
  tiers: [Extent],
  rails: Height,
  gap: Height,
  precision: Precision,
) -> Int? {
  claim if result is some(tenths) {
    is_in(tenths, precision) and will_do(object, tenths, tiers, rails, gap)
  }

  // If any shift will do there's an answer, which is no larger.
  claim every other: Int {
    if is_in(other, precision) and will_do(object, other, tiers, rails, gap) {
      result is some(tenths) and tenths.abs() <= other.abs()
    }
  }

  // It's the smallest in tenths, rounded up, whenever that will do.
  claim if smallest(object, tiers, rails, gap, :tenths) is some(least) {
    every rounded: Int {
      if is_in(rounded, precision)
          and goes(rounded, least > 0)
          and 0 <= rounded.abs() - least.abs() < precision.in_tenths
          and will_do(object, rounded, tiers, rails, gap) {
        result == rounded
      }
    }
  }

  least = try smallest(object, tiers, rails, gap, :tenths)
  if precision is :tenths { return least }

  rounded = least.sign() * least.abs().round_up(precision.in_tenths)
  if object.high + rounded * tenth > rails
      and can_be_written(object, rounded)
      and tiers.all(tier => tier.passes(shifted(object, rounded), gap)) {
    return rounded
  }

  smallest(object, tiers, rails, gap, precision)
}

fn shifted(object: Heights, tenths: Int) -> Extent {
  Extent { low: object.low + tenths * tenth, high: object.high + tenths * tenth }
}

// A top that passes the limit can be written as the limit. An underside would then be too low.
fn can_be_written(object: Heights, tenths: Int) -> Bool {
  object.low + tenths * tenth <= max_height
}

// An object is only raised if it's now above the rails, and only lowered if its top stays above
// them.
fn smallest(
  object: Heights,
  tiers: [Extent],
  rails: Height,
  gap: Height,
  precision: Precision,
) -> Int? {
  claim if result is some(tenths) {
    is_in(tenths, precision) and will_do(object, tenths, tiers, rails, gap)
  }

  // If any shift will do there's an answer, which is no larger. On a tie, it's the one upward.
  claim every other: Int {
    if is_in(other, precision) and will_do(object, other, tiers, rails, gap) {
      result is some(tenths) and tenths.abs() <= other.abs() and (tenths != -other or tenths > 0)
    }
  }

  up = if object.low > rails
      and first_clear(object, tiers, gap, precision, is_upward: true) is some(raise)
      and can_be_written(object, raise) {
    some(raise)
  } else {
    none
  }

  down = first_clear(object, tiers, gap, precision, is_upward: false) else return up
  if object.high + down * tenth <= rails or (up is some(tenths) and tenths <= -down) {
    up
  } else {
    down
  }
}

spec fn goes(tenths: Int, is_upward: Bool) -> Bool {
  if is_upward { tenths > 0 } else { tenths < 0 }
}

// True if it goes that way, and no smaller shift that does is clear.
spec fn skips_none(
  object: Heights,
  tenths: Int,
  tiers: [Extent],
  gap: Height,
  precision: Precision,
  is_upward: Bool,
) -> Bool {
  is_in(tenths, precision) and goes(tenths, is_upward) and every other: Int {
    if is_in(other, precision)
        and goes(other, is_upward)
        and clears_all(object, other, tiers, gap) {
      tenths.abs() <= other.abs()
    }
  }
}

// Getting past one tier can put the object in the way of another, so it goes on until none stops
// it.
fn first_clear(
  object: Heights,
  tiers: [Extent],
  gap: Height,
  precision: Precision,
  is_upward: Bool,
) -> Int? {
  claim if result is some(tenths) {
    is_in(tenths, precision) and goes(tenths, is_upward) and clears_all(object, tenths, tiers, gap)
  }

  claim every other: Int {
    if is_in(other, precision)
        and goes(other, is_upward)
        and clears_all(object, other, tiers, gap) {
      result is some(tenths) and tenths.abs() <= other.abs()
    }
  }

  unit = precision.in_tenths
  var tenths = if is_upward { unit } else { -unit }
  loop {
    before = tenths
    for at, tier in tiers {
      invariant skips_none(object, tenths, tiers, gap, precision, is_upward)
        and before.abs() <= tenths.abs()

      // Each tier that stops it makes the shift larger, so a pass that changes nothing is clear.
      invariant if tenths == before { clears_all(object, tenths, tiers[..at], gap) }

      if tier.passes(shifted(object, tenths), gap) { continue }

      tenths = if is_upward {
        ((try tier.high) + least_space(gap) - object.low).ceil_div(unit * tenth) * unit
      } else {
        (tier.low - least_space(gap) - object.high).floor_div(unit * tenth) * unit
      }
    }

    if tenths == before { return tenths }
  }
}
