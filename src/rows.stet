// A row is one vector of 32-bit floats, and a mask has a bit for each of its lanes.
//
// Places are kept as an origin in 64 bits and rows of offsets from it, so a vector holds twice as
// many, and they're as precise at the far end of a hall as at the near end.

pub const lanes = 16

pub type Row = [F32; lanes]
pub type Lane = Int where 0 <= it < lanes
pub type Mask = u32

pub const all_lanes: Mask = 0xffff
pub const zeros: Row = [F32(0); lanes]

pub const lane_numbers: Row = [
  0.0, 1.0, 2.0, 3.0, 4.0, 5.0, 6.0, 7.0, 8.0, 9.0, 10.0, 11.0, 12.0, 13.0, 14.0, 15.0,
]

pub spec fn has_lane(mask: Mask, lane: Lane) -> Bool { (mask >> lane) & 1 == 1 }

// These are one instruction each, where `min` and `max` take several to pass on a NaN.
pub inline fn lesser(a: F32, b: F32) -> F32 {
  if a < b { a } else { b }
}

pub inline fn greater(a: F32, b: F32) -> F32 {
  if a > b { a } else { b }
}

pub inline fn bit(lane: Lane) -> Mask { u32(1) << lane }

pub inline fn first_lane(mask: Mask) -> Lane {
  claim if 0 < mask <= all_lanes { has_lane(mask, result) }
  claim every k in 0..lanes {
    if has_lane(mask, k) { result <= k }
  }

  mask.trailing_zeros() % lanes
}

pub inline fn last_lane(mask: Mask) -> Lane {
  claim if mask <= all_lanes {
    every k in 0..lanes {
      if has_lane(mask, k) { k <= result }
    }
  }

  (mask.bit_width() + lanes - 1) % lanes
}

// A `for` goes through the lanes of a mask, from the first.
pub data Lanes { left: Mask }

pub inline fn each_lane(mask: Mask) -> Lanes { Lanes { left: mask } }

pub Lanes is Iterator {
  inline fn next(edit self) -> Lane? {
    claim (result is none) == (old @left == 0)
    claim @left <= old @left
    claim if result is some(lane) and old @left <= all_lanes {
      has_lane(old @left, lane)
        and every k in 0..lanes { has_lane(@left, k) == (has_lane(old @left, k) and k != lane) }
    }

    if @left == 0 { return none }

    lane = first_lane(@left)
    @left &= @left -% 1
    lane
  }
}

pub inline fn lanes_under(row: Row, limit: F32) -> Mask {
  claim result <= all_lanes
  claim every k in 0..lanes { has_lane(result, k) == (row[k] < limit) }

  var mask: Mask = 0
  for k in 0..lanes {
    mask |= if row[k] < limit { u32(1) << k } else { 0 }
  }

  mask
}

pub inline fn lanes_under_each(row: Row, limits: Row) -> Mask {
  claim result <= all_lanes
  claim every k in 0..lanes { has_lane(result, k) == (row[k] < limits[k]) }

  var mask: Mask = 0
  for k in 0..lanes {
    mask |= if row[k] < limits[k] { u32(1) << k } else { 0 }
  }

  mask
}

// The row, with infinity in the lanes that the mask leaves out.
pub inline fn only(row: Row, mask: Mask) -> Row {
  claim every k in 0..lanes {
    identical(result[k], if has_lane(mask, k) { row[k] } else { F32.infinity() })
  }

  var kept = zeros
  for k in 0..lanes {
    kept[k] = if (mask & (u32(1) << k)) != 0 { row[k] } else { F32.infinity() }
  }

  kept
}

pub spec fn is_numbers(row: Row) -> Bool {
  every k in 0..lanes { not row[k].is_nan() }
}

pub inline fn least(row: Row) -> F32 {
  claim any k in 0..lanes { identical(result, row[k]) }
  claim if is_numbers(row) {
    every k in 0..lanes { result <= row[k] }
  }

  var half = [F32(0); 8], quarter = [F32(0); 4]
  for k in 0..8 { half[k] = lesser(row[k], row[k + 8]) }
  for k in 0..4 { quarter[k] = lesser(half[k], half[k + 4]) }
  lesser(lesser(quarter[0], quarter[2]), lesser(quarter[1], quarter[3]))
}

// The least value, and the first lane that has it.
pub inline fn lowest_lane(row: Row) -> (F32, Lane) {
  claim if is_numbers(row) {
    row[result.1] == result.0 and every k in 0..lanes { result.0 <= row[k] }
  }

  value = least(row)
  var mask: Mask = 0
  for k in 0..lanes {
    invariant mask < 1 << k
    invariant every j in 0..k { has_lane(mask, j) == (row[j] <= value) }

    mask |= if row[k] <= value { u32(1) << k } else { 0 }
  }

  (value, first_lane(mask))
}

pub inline fn shifted(row: Row, by: F64) -> Row {
  var moved = row
  for k in 0..lanes { moved[k] += F32(by) }
  moved
}

pub inline fn negated(row: Row) -> Row {
  var minus = zeros
  for k in 0..lanes { minus[k] = -row[k] }
  minus
}

pub inline fn difference(a: Row, b: Row) -> Row {
  var row = zeros
  for k in 0..lanes { row[k] = a[k] - b[k] }
  row
}

// The lane with the least value, of those in a mask that isn't empty.
pub inline fn lowest_of(row: Row, mask: Mask) -> Lane {
  if mask & (mask -% 1) == 0 { first_lane(mask) } else { lowest_lane(only(row, mask)).1 }
}

// More than 16 things are divided among the lanes in shares of this many, which is a power of 16.
pub inline fn share_of(count: Int) -> Int { 1 << (((count - 1).bit_width() - 1) / 4 * 4) }
