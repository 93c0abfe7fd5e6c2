// The decision whether a vehicle may use a route, once its gaps have been measured.

// What was measured between one vehicle on one route and one obstacle.
pub data Reading {
  // The smallest gap at any tested position. It's infinite if the search stopped early, having
  // shown that there's enough room.
  gap: F64,
  // How much smaller the gap could be between the tested positions.
  allowance: F64,
}

// A barred vehicle comes with the numbers of the readings that bar it.
pub type Verdict = approved | barred(List<Int>)

spec fn times_listed(verdict: Verdict, number: Int) -> Int {
  if verdict is :barred(listed) { listed.count(each => each == number) } else { 0 }
}

pub fn judge(required: F64, readings: [Reading]) -> Verdict {
  proved require every reading in readings { 0.001 <= reading.allowance <= 1e9 }

  // A vehicle is approved just when every reading has the required gap and its allowance.
  claim (result is :approved)
    == every reading in readings { reading.gap >= required + reading.allowance }

  // Each obstacle that's too near is listed exactly once, and nothing else is listed.
  claim every number, reading in readings {
    times_listed(result, number) == if reading.gap >= required + reading.allowance { 0 } else { 1 }
  }

  claim if result is :barred(listed) {
    every number in listed { 0 <= number < readings.size } and every i in 0..listed.size {
      every j in 0..i { listed[j] < listed[i] }
    }
  }

  // An approved vehicle touches nothing, even if the club asks for no gap at all.
  claim if result is :approved and 0.0 <= required <= 1e6 {
    every reading in readings { reading.gap > 0.0 and reading.gap >= required }
  }

  var listed = List<Int>()
  for number, reading in readings {
    if not (reading.gap >= required + reading.allowance) { listed.push(number) }
  }

  if listed.is_empty() { :approved } else { :barred(listed) }
}

test judge {
  2.0, []                                      => :approved
  2.0, [Reading { gap: 2.5, allowance: 0.5 }]  => :approved
  2.0, [Reading { gap: 2.49, allowance: 0.5 }] => :barred([0])
  2.0, [Reading { gap: F64.infinity(), allowance: 0.5 }] => :approved
  2.0, [Reading { gap: F64.nan(), allowance: 0.5 }] => :barred([0])
  0.0, [Reading { gap: 1.0, allowance: 0.5 }, Reading { gap: 0.0, allowance: 0.5 }] => :barred([1])
}
