import random

fn from(low: F64, high: F64?) -> Extent { Extent { low: of_mm(low), high: high.map(of_mm) } }

fn pass(one: Extent, other: Extent, gap: F64) -> Bool {
  expect one.passes(other, of_mm(gap)) == other.passes(one, of_mm(gap))
  one.passes(other, of_mm(gap))
}

test pass {
  from(0.0, 14.4), from(16.4, 44.0), 2.0       => true
  from(0.0, 14.400001), from(16.4, 44.0), 2.0  => false
  from(0.0, 51.0), from(51.0, 60.0), 0.0       => false
  from(0.0, 51.0), from(51.000001, 60.0), 0.0  => true
  from(-30.0, -2.0), from(0.0, none), 2.0      => true
  from(5000.0, 5000.0), from(0.0, none), 2.0   => false
  from(5000.0, none), from(-5000.0, none), 2.0 => false
  from(20.0, 20.0), from(0.0, 44.0), 0.0       => false
}

test "exactly the gap is enough at any height, and a thousandth less isn't" (seed: u32) {
  var rng = random.new(Int(seed))
  for _ in 0..100 {
    (top, gap) = (rng.below(9_000_000) - 5_000_000, 1 + rng.below(1_000_000))
    lower = from(-5000.0, F64(top) / 1000.0)
    expect pass(lower, from(F64(top + gap) / 1000.0, none), F64(gap) / 1000.0)
    expect not pass(lower, from(F64(top + gap - 1) / 1000.0, none), F64(gap) / 1000.0)
  }
}
