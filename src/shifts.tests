import ./heights { of_mm }

fn tier(low: F64, high: F64?) -> Extent { Extent { low: of_mm(low), high: high.map(of_mm) } }

// The rails are at 0, and the gap is 2.
fn shift(low: F64, high: F64, tiers: [Extent]) -> Int? {
  smallest(Heights { low: of_mm(low), high: of_mm(high) }, tiers, 0, of_mm(2.0))
}

test "the smaller shift is taken, and on a tie it's the one upward" {
  expect shift(28.0, 32.0, [tier(20.0, 40.0)]) == 140
  expect shift(27.9, 32.0, [tier(20.0, 40.0)]) == -140
  expect shift(28.0, 31.99, [tier(20.0, 40.0)]) == 140
}

test "an object that stands on the rails isn't raised, and none is sunk to them" {
  expect shift(0.0, 5.0, [tier(0.0, 40.0)]) is none
  expect shift(0.01, 5.0, [tier(0.0, 40.0)]) == 420
  expect shift(-9.0, 5.0, [tier(2.0, 40.0)]) is none
  expect shift(-9.0, 5.0, [tier(2.1, 40.0)]) == -49
}

test "nothing is raised over a vehicle that has no top" {
  expect shift(60.0, 70.0, [tier(0.0, none)]) is none
}

test "an object stops between two tiers only if it fits there" {
  expect shift(39.0, 47.0, [tier(52.0, 90.0), tier(0.0, 40.0)]) == 30
  expect shift(39.0, 47.0, [tier(51.9, 90.0), tier(0.0, 40.0)]) == 530
}
