import ./heights { of_mm }

fn tier(low: F64, high: F64?) -> Extent { Extent { low: of_mm(low), high: high.map(of_mm) } }

// The rails are at 0, and the gap is 2.
fn shift(low: F64, high: F64, tiers: [Extent], precision: Precision = :tenths) -> Int? {
  find(Heights { low: of_mm(low), high: of_mm(high) }, tiers, 0, of_mm(2.0), precision)
}

test "the smaller shift is taken, and on a tie it's the one upward" {
  expect shift(28.0, 32.0, [tier(20.0, 40.0)]) == 140
  expect shift(27.9, 32.0, [tier(20.0, 40.0)]) == -140
  expect shift(28.0, 31.99, [tier(20.0, 40.0)]) == 140
}

test "an object that stands on the rails isn't raised, and none is sunk to them" {
  expect shift(0.0, 5.0, [tier(0.0, 40.0)]) is none
  expect shift(0.01, 5.0, [tier(0.0, 40.0)]) == 420
  expect shift(-9.0, 5.0, [tier(2.0, 40.0)]) is none
  expect shift(-9.0, 5.0, [tier(2.1, 40.0)]) == -49
}

test "nothing is raised over a vehicle that has no top" {
  expect shift(60.0, 70.0, [tier(0.0, none)]) is none
}

test "a lowering takes the place of a raise that would put the underside above 5,000" {
  expect shift(4990.0, 5000.0, [tier(100.0, 4998.0)], each(Precision.all)) == 100
  expect shift(4990.0, 5000.0, [tier(100.0, 4998.001)], each(Precision.all)) == -49_020
  expect shift(4990.0, 5000.0, [tier(0.0, 4998.001)], each(Precision.all)) is none
}

test "a raise isn't rounded up past 5,000" {
  expect shift(4990.5, 5000.0, [tier(100.0, 4998.0)]) == 95
  expect shift(4990.5, 5000.0, [tier(100.0, 4998.0)], :whole) == -49_020
}

test "an object stops between two tiers only if it fits there" {
  expect shift(39.0, 47.0, [tier(52.0, 90.0), tier(0.0, 40.0)]) == 30
  expect shift(39.0, 47.0, [tier(51.9, 90.0), tier(0.0, 40.0)]) == 530
}

test "a whole shift is never rounded down, since that wouldn't be enough" {
  expect shift(each(39.0, 39.1, 39.5, 39.7, 39.9), 47.0, [tier(0.0, 40.0)], :whole) == 30
  expect shift(41.9, 47.0, [tier(0.0, 40.0)], :whole) == 10
  expect shift(0.0, each(18.1, 18.6, 19.0), [tier(20.0, 40.0)], :whole) == -10
}

test "a lowering that's rounded stays one, although as large a raise would do" {
  expect shift(28.1, 31.6, [tier(20.0, 40.0)], :whole) == -140
}

test "a shift isn't rounded into another tier, or down to the rails" {
  slot = [tier(0.0, 40.0), tier(52.0, 90.0)]
  expect shift(39.3, 47.0, slot, :whole) == 30
  expect shift(39.3, 47.1, slot) == 27
  expect shift(39.3, 47.1, slot, :whole) == 530
  expect shift(39.3, 47.1, [tier(0.0, 40.0), tier(52.0, none)], :whole) is none
  expect shift(39.3, 47.1, [tier(30.0, 40.0), tier(52.0, none)], :whole) == -200
  expect shift(-9.0, 5.0, [tier(2.1, 40.0)], :whole) is none
}
