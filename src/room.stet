// Says what's short of room on the plan. That doesn't yet bar anything, since a tier may pass over
// or under it.
import ./findings { Measurement }

pub spec fn has_room(measurement: Measurement, required: F64) -> Bool {
  measurement.approach.gap >= required + measurement.allowance
}

// Those that are short of room on the plan, whatever their heights.
pub fn short_of_room(required: F64, measurements: [Measurement]) -> List<Measurement> {
  proved require every each in measurements { 0.001 <= each.allowance <= 1e9 }
  claim every each in measurements {
    has_room(each, required) or any short in result { identical(short, each) }
  }

  claim every short in result {
    not has_room(short, required) and any each in measurements { identical(short, each) }
  }

  too_near(required, measurements.map(reading_of)).map(number => measurements[number])
}

fn reading_of(measurement: Measurement) -> Reading {
  Reading { gap: measurement.approach.gap, allowance: measurement.allowance }
}

// What was measured between one tier on one route and one obstacle.
data Reading {
  // The smallest gap at any tested position. It's infinite if the search stopped early, having
  // shown that there's enough room.
  gap: F64,
  // How much smaller the gap could be between the tested positions.
  allowance: F64,
}

// The numbers of the readings that are short of room.
fn too_near(required: F64, readings: [Reading]) -> List<Int> {
  proved require every reading in readings { 0.001 <= reading.allowance <= 1e9 }

  // There are none just when every reading has the required gap and its allowance.
  claim result.is_empty()
    == every reading in readings { reading.gap >= required + reading.allowance }

  // Each obstacle that's too near is listed exactly once, and nothing else is listed.
  claim every number, reading in readings {
    result.count(each => each == number)
      == if reading.gap >= required + reading.allowance { 0 } else { 1 }
  }

  claim every number in result { 0 <= number < readings.size } and every i in 0..result.size {
    every j in 0..i { result[j] < result[i] }
  }

  // If there are none, nothing is touched, even if the club asks for no gap at all.
  claim if result.is_empty() and 0.0 <= required <= 1e6 {
    every reading in readings { reading.gap > 0.0 and reading.gap >= required }
  }

  var listed = List<Int>()
  for number, reading in readings {
    if not (reading.gap >= required + reading.allowance) { listed.push(number) }
  }

  listed
}

test too_near {
  2.0, []                                      => []
  2.0, [Reading { gap: 2.5, allowance: 0.5 }]  => []
  2.0, [Reading { gap: 2.49, allowance: 0.5 }] => [0]
  2.0, [Reading { gap: F64.infinity(), allowance: 0.5 }] => []
  2.0, [Reading { gap: F64.nan(), allowance: 0.5 }] => [0]
  0.0, [Reading { gap: 1.0, allowance: 0.5 }, Reading { gap: 0.0, allowance: 0.5 }] => [1]
}
