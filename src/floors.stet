// Vector loops that put a floor under the gaps in each leg of a block, without seating the
// positions inside it. A fixed point is seen from the body at both ends of the leg. In between, it
// keeps within the leg's slack of the straight line from one to the other.
import ./boxes { Boxes }
import ./geometry { Point }
import ./kernels
import ./motion { Block, legs }
import ./rows {
  Lane, Mask, Row, all_lanes, bit, each_lane, first_lane, greater, has_lane, lanes, last_lane,
  lesser, lowest_lane, only, zeros,
}
import ./scenery { Points }

// A row for each leg of a block, with a lane for each of the things that it's measured to. A floor
// is only true of the gaps that are under the cutoff that it was made for.
pub data Floors { rows: [Row; legs] }

pub inline fn Floors.new() -> Floors { Floors { rows: [zeros; legs] } }

// The lowest floor, and the other legs and lanes that are under the cutoff with its lane and its
// leg.
pub data Lowest { leg: Lane, lane: Lane, legs: Mask, lanes: Mask }

// Drops the legs and lanes that have no floor under the cutoff, and returns none if that's all.
pub inline fn Floors.lowest(
  self,
  edit open_legs: Mask,
  edit open_lanes: Mask,
  cutoff: F32,
) -> Lowest? {
  // No pair of a leg and a lane is dropped while its floor is under the cutoff. If it shares the
  // lowest's lane or leg, it's searched along with that.
  claim if old open_legs <= all_lanes {
    every leg in 0..legs {
      every k in 0..lanes {
        if has_lane(old open_legs, leg) and has_lane(old open_lanes, k) and @rows[leg][k] < cutoff {
          result is some(lowest)
            and has_lane(open_legs, leg)
            and has_lane(open_lanes, k)
            and (k != lowest.lane or has_lane(lowest.legs, leg))
            and (leg != lowest.leg or has_lane(lowest.lanes, k))
        }
      }
    }
  }

  var lows = [F32.infinity(); lanes], low_legs = [u32(0); lanes], under = [u32(0); lanes]
  for leg in each_lane(open_legs) {
    invariant rows.is_numbers(lows)
    invariant if open_legs <= all_lanes {
      _rest.left <= all_lanes and every done in 0..legs {
        every k in 0..lanes {
          if has_lane(open_legs, done)
              and not has_lane(_rest.left, done)
              and @rows[done][k] < cutoff {
            lows[k] < cutoff and has_lane(under[k], done)
          }
        }
      }
    }

    row = @rows[leg]
    for k in 0..lanes {
      low_legs[k] = if row[k] < lows[k] { u32(leg) } else { low_legs[k] }
      lows[k] = lesser(row[k], lows[k])
      under[k] |= if row[k] < cutoff { bit(leg) } else { 0 }
    }
  }

  open_lanes &= rows.lanes_under(lows, cutoff)
  if open_lanes == 0 { return none }

  open_legs = 0
  for k in 0..lanes {
    invariant every done in 0..k {
      every leg in 0..lanes {
        if has_lane(open_lanes, done) and has_lane(under[done], leg) { has_lane(open_legs, leg) }
      }
    }

    open_legs |= if (open_lanes & (u32(1) << k)) != 0 { under[k] } else { 0 }
  }

  (_, lane) = lowest_lane(only(lows, open_lanes))
  leg = Int(low_legs[lane])
  Lowest { leg, lane, legs: under[lane], lanes: open_lanes & rows.lanes_under(@rows[leg], cutoff) }
}

// The slack for a point that's no farther from the body than the cutoff.
inline fn slack_of(block: Block, leg: Lane, cutoff: F32) -> F32 {
  block.slack[leg] + block.leverage[leg] * greater(cutoff, 0.0)
}

// Where things are along one axis, from their backs to their fronts.
data Shadow { back: Row, front: Row }

inline fn Shadow.new(middles: Row, halves: Row) -> Shadow {
  var back = zeros, front = zeros
  for k in 0..lanes {
    back[k] = middles[k] - halves[k]
    front[k] = middles[k] + halves[k]
  }

  Shadow { back, front }
}

// How far each of them stays from zero, on its way from one shadow to another.
inline fn Shadow.clearances(self, next: Shadow) -> Row {
  claim every k in 0..lanes {
    every place: F32 {
      if min(@back[k], next.back[k]) <= place <= max(@front[k], next.front[k]) {
        result[k] <= place.abs()
      }
    }
  }

  var row = zeros
  for k in 0..lanes {
    row[k] = greater(lesser(@back[k], next.back[k]), -greater(@front[k], next.front[k]))
  }

  row
}

spec fn plain_gap(past_end: F64, past_side: F64) -> F64 {
  if past_end > 0.0 and past_side > 0.0 {
    (past_end * past_end + past_side * past_side).sqrt()
  } else {
    max(past_end, past_side)
  }
}

// A floor under the distance to something that's this far past a body's end and past its side. The
// last term is its distance along a diagonal.
inline fn past_corner(past_end: F32, past_side: F32) -> F32 {
  claim if past_end.abs() <= 1e4 and past_side.abs() <= 1e4 {
    F64(result) <= plain_gap(F64(past_end), F64(past_side)) + 0.002
  }

  greater(greater(past_end, past_side), (past_end + past_side) * 0.70710677)
}

// A corner that's slanted to a line can be well over it, and yet no point of the line be as deep in
// the body. `taper` is the sum of the slant's cosine and sine.
inline fn slanted(clearance: F32, taper: F32) -> F32 { greater(clearance, clearance / taper) }

// Boxes along the body's two axes, and the body across each box.
data Shadows { ahead: Shadow, aside: Shadow, across: Shadow, taper: Row }

inline fn shadows_at(block: Block, i: Lane, boxes: Boxes, centres: Points) -> Shadows {
  (cos, sin) = (block.cos[i], block.sin[i])
  var ahead = zeros, aside = zeros, body_middle = zeros, body_half = zeros, taper = zeros
  for k in 0..lanes {
    along = (boxes.cos[k] * cos + boxes.sin[k] * sin).abs()
    across = (boxes.sin[k] * cos - boxes.cos[k] * sin).abs()
    ahead[k] = boxes.half_length[k] * along + boxes.half_width[k] * across
    aside[k] = boxes.half_length[k] * across + boxes.half_width[k] * along
    body_middle[k] =
      (centres.y[k] - block.y[i]) * boxes.cos[k] - (centres.x[k] - block.x[i]) * boxes.sin[k]
    taper[k] = along + across
    body_half[k] = block.size.length * across + block.size.width * along
  }

  seen = kernels.seen_from(block, i, centres)
  Shadows {
    ahead: Shadow(seen.x, ahead),
    aside: Shadow(seen.y, aside),
    across: Shadow(body_middle, body_half),
    taper,
  }
}

pub inline fn Floors.set_to_boxes(
  edit self,
  block: Block,
  open_legs: Mask,
  boxes: Boxes,
  moved_by: Point,
  cutoff: F32,
) {
  offset = boxes.origin.plus(moved_by).minus(block.origin)
  centres = Points { x: rows.shifted(boxes.x, offset.x), y: rows.shifted(boxes.y, offset.y) }
  var start = shadows_at(block, first_lane(open_legs), boxes, centres)
  for leg in first_lane(open_legs)..=last_lane(open_legs) {
    end = shadows_at(block, leg + 1, boxes, centres)
    slack = slack_of(block, leg, cutoff)
    (ahead, aside) = (start.ahead.clearances(end.ahead), start.aside.clearances(end.aside))
    across = start.across.clearances(end.across)
    var row = zeros
    for k in 0..lanes {
      from_body = past_corner(ahead[k] - block.size.length, aside[k] - block.size.width)
      from_box = across[k] - boxes.half_width[k] - slack
      row[k] = greater(from_body - slack, slanted(from_box, lesser(start.taper[k], end.taper[k])))
    }

    @rows[leg] = row
    start = end
  }
}

// The points are from the block's origin.
pub inline fn Floors.set_to_points(
  edit self,
  block: Block,
  open_legs: Mask,
  points: Points,
  cutoff: F32,
) {
  (length, width) = (block.size.length, block.size.width)
  for leg in each_lane(open_legs) {
    (start, end) =
      (kernels.seen_from(block, leg, points), kernels.seen_from(block, leg + 1, points))
    slack = slack_of(block, leg, cutoff)
    for k in 0..lanes {
      from_sides = past_corner(
        greater(lesser(start.x[k], end.x[k]), -greater(start.x[k], end.x[k])) - length,
        greater(lesser(start.y[k], end.y[k]), -greater(start.y[k], end.y[k])) - width,
      )

      // This is from the point's path, as it slips by a corner. It's minus infinity with no path.
      (dx, dy) = (end.x[k] - start.x[k], end.y[k] - start.y[k])
      area = (start.x[k] * dy - start.y[k] * dx).abs() - length * dy.abs() - width * dx.abs()
      path = (dx * dx + dy * dy).sqrt()
      from_path = area - 1e-6 - slack * path
      @rows[leg][k] = greater(
        from_path / if from_path < 0.0 { dx.abs() + dy.abs() } else { path },
        from_sides - slack,
      )
    }
  }
}

// Two blocks, with the second's centres from the first's origin.
data Pair { first: read Block, second: read Block, x: Row, y: Row, cutoff: F32 }

// One of the four axes that two bodies can be told apart along.
data Axis { is_firsts: Bool, is_across: Bool }

// Where the other body's centre is along an axis, and how far that body extends each way from it.
inline fn Pair.shadow(self, axis: Axis, i: Lane, k: Lane) -> (F32, F32) {
  Pair { first, second, .. } = self
  (dx, dy) = (@x[k] - first.x[i], @y[k] - first.y[i])
  along = (first.cos[i] * second.cos[k] + first.sin[i] * second.sin[k]).abs()
  across = (first.cos[i] * second.sin[k] - first.sin[i] * second.cos[k]).abs()
  cos = if axis.is_firsts { first.cos[i] } else { second.cos[k] }
  sin = if axis.is_firsts { first.sin[i] } else { second.sin[k] }
  other = if axis.is_firsts { second.size } else { first.size }
  if axis.is_across {
    (dy * cos - dx * sin, other.length * across + other.width * along)
  } else {
    (dx * cos + dy * sin, other.length * along + other.width * across)
  }
}

inline fn Pair.half_depth(self, axis: Axis) -> F32 {
  size = if axis.is_firsts { @first.size } else { @second.size }
  if axis.is_across { size.width } else { size.length }
}

// How far the other body keeps to one side along an axis, from one position of the first block and
// at both ends of each leg of the second. `way` is 1 or -1.
inline fn Pair.strips(self, axis: Axis, way: F32, i: Lane) -> Row {
  var strips = zeros, narrower = zeros
  for k in 0..lanes {
    (middle, half) = @shadow(axis, i, k)
    strips[k] = way * middle - half
  }

  for k in 0..lanes { narrower[k] = lesser(strips[k], strips[(k + 1) % lanes]) }
  narrower
}

// Makes floors for all of a leg of the first block, from the strips at its two ends.
//
// Only the part of the other body that's within the cutoff has to be kept to the strip. That isn't
// so once the strip has passed right through the axis's own body, and then all of the other counts.
inline fn Pair.floors(self, axis: Axis, leg: Lane, start: Row, end: Row) -> Row {
  Pair { first, second, cutoff, .. } = self
  half_depth = @half_depth(axis)
  other = if axis.is_firsts { second.size } else { first.size }
  var floors = zeros
  for k in 0..lanes {
    slack = if axis.is_firsts {
      slack_of(first, leg, cutoff) + second.sway[k]
    } else {
      slack_of(second, k, cutoff) + first.sway[leg]
    }

    leverage = if axis.is_firsts { first.leverage[leg] } else { second.leverage[k] }
    floor = lesser(start[k], end[k]) - (half_depth + slack)
    through = floor - leverage * (2.0 * (other.length + other.width))
    floors[k] = if floor > -2.0 * half_depth { floor } else { through }
  }

  floors
}

// Sets the floors by one side of one body, and drops the legs that have none under the cutoff.
inline fn Floors.set_by_side(
  edit self,
  pair: Pair,
  axis: Axis,
  way: F32,
  edit open_legs: Mask,
  edit open_lanes: Mask,
) {
  var start = pair.strips(axis, way, first_lane(open_legs))
  var legs_under: Mask = 0
  var lanes_under: Mask = 0
  for leg in first_lane(open_legs)..=last_lane(open_legs) {
    end = pair.strips(axis, way, leg + 1)
    row = pair.floors(axis, leg, start, end)
    under = rows.lanes_under(row, pair.cutoff) & open_lanes
    legs_under |= u32(under != 0) << leg
    lanes_under |= under
    @rows[leg] = row
    start = end
  }

  (open_legs, open_lanes) = (legs_under & open_legs, lanes_under)
}

// The strips on both sides along an axis.
data Sides { ahead: Row, behind: Row }

inline fn Pair.sides(self, axis: Axis, i: Lane) -> Sides {
  Sides { ahead: @strips(axis, 1.0, i), behind: @strips(axis, -1.0, i) }
}

// Raises a leg's floors to what an axis shows, and moves `start` on to the leg's end.
inline fn Pair.raise(self, edit row: Row, axis: Axis, leg: Lane, edit start: Sides) {
  end = @sides(axis, leg + 1)
  var wider = zeros
  for k in 0..lanes {
    wider[k] = greater(lesser(start.ahead[k], end.ahead[k]), lesser(start.behind[k], end.behind[k]))
  }

  floors = @floors(axis, leg, wider, wider)
  for k in 0..lanes { row[k] = greater(floors[k], row[k]) }
  start = end
}

const across_first = Axis { is_firsts: true, is_across: true }
const along_first = Axis { is_firsts: true, is_across: false }
const across_second = Axis { is_firsts: false, is_across: true }
const along_second = Axis { is_firsts: false, is_across: false }

inline fn Floors.set_by_all_sides(edit self, pair: Pair, open_legs: Mask) {
  from = first_lane(open_legs)
  var a = pair.sides(across_first, from), b = pair.sides(along_first, from)
  var c = pair.sides(across_second, from), d = pair.sides(along_second, from)
  for leg in from..=last_lane(open_legs) {
    var row = [-F32.infinity(); lanes]
    pair.raise(edit row, across_first, leg, edit a)
    pair.raise(edit row, along_first, leg, edit b)
    pair.raise(edit row, across_second, leg, edit c)
    pair.raise(edit row, along_second, leg, edit d)
    @rows[leg] = row
  }
}

// The way from the first body to the second, between their nearest pair of corners. Each of the 16
// pairs has a lane.
inline fn Pair.between_corners(self, i: Lane, j: Lane) -> (F32, F32) {
  var x = zeros, y = zeros, squares = zeros
  for k in 0..lanes {
    (from_x, from_y) = corner_of(@first, i, k % 4)
    (to_x, to_y) = corner_of(@second, j, k / 4)
    (x[k], y[k]) = (@x[j] + to_x - @first.x[i] - from_x, @y[j] + to_y - @first.y[i] - from_y)
    squares[k] = x[k] * x[k] + y[k] * y[k]
  }

  (square, lane) = lowest_lane(squares)
  (x[lane] / square.sqrt(), y[lane] / square.sqrt())
}

// One of a body's four corners, from its centre.
inline fn corner_of(block: Block, i: Lane, corner: Int) -> (F32, F32) {
  ahead = if corner % 2 == 0 { block.size.length } else { -block.size.length }
  left = if corner < 2 { block.size.width } else { -block.size.width }
  (ahead * block.cos[i] - left * block.sin[i], ahead * block.sin[i] + left * block.cos[i])
}

// How far any part of the body gets along a unit vector, in each leg. `x` and `y` are its centres.
inline fn reaches(block: Block, x: Row, y: Row, way_x: F32, way_y: F32) -> Row {
  var ends = zeros, row = zeros
  for k in 0..lanes {
    along = (way_x * block.cos[k] + way_y * block.sin[k]).abs()
    across = (way_y * block.cos[k] - way_x * block.sin[k]).abs()
    ends[k] = way_x * x[k] + way_y * y[k] + (block.size.length * along + block.size.width * across)
  }

  for k in 0..lanes {
    row[k] = greater(ends[k], ends[(k + 1) % lanes]) + block.sway[k]
  }

  row
}

// Bodies that are nearest corner to corner are farther apart than any side's strip shows. A strip
// across any fixed direction is a floor too, so this takes the one that's best at positions i and
// j. If two corners meet there, it isn't a number, and raises nothing.
inline fn Floors.raise_by_corners(edit self, pair: Pair, open_legs: Mask, i: Lane, j: Lane) {
  (way_x, way_y) = pair.between_corners(i, j)
  fronts = reaches(pair.first, pair.first.x, pair.first.y, way_x, way_y)
  backs = rows.negated(reaches(pair.second, pair.x, pair.y, -way_x, -way_y))
  for leg in each_lane(open_legs) {
    for k in 0..lanes {
      @rows[leg][k] = greater(backs[k] - fronts[leg], @rows[leg][k])
    }
  }
}

// With more legs and lanes open than this after one side, the others are worth trying too.
const many = 10

// Sets the floors between the legs of two blocks. It may drop some that have none under the cutoff,
// and returns false if that's all of them.
pub inline fn Floors.set_to_bodies(
  edit self,
  first: Block,
  edit open_legs: Mask,
  second: Block,
  edit open_lanes: Mask,
  cutoff: F32,
) -> Bool {
  offset = second.origin.minus(first.origin)
  pair = Pair {
    first,
    second,
    x: rows.shifted(second.x, offset.x),
    y: rows.shifted(second.y, offset.y),
    cutoff,
  }

  // Unless the bodies are well into each other, the side with the wider strip halfway through is
  // usually enough.
  i = (first_lane(open_legs) + last_lane(open_legs) + 1) / 2
  k = (first_lane(open_lanes) + last_lane(open_lanes) + 1) / 2
  (first_middle, second_half) = pair.shadow(across_first, i, k)
  (second_middle, first_half) = pair.shadow(across_second, i, k)
  from_first = first_middle.abs() - second_half - first.size.width
  from_second = second_middle.abs() - first_half - second.size.width
  if greater(from_first, from_second) > -lesser(first.size.width, second.size.width) {
    if from_first > from_second {
      @set_by_side(
        pair,
        across_first,
        F32(1).copysign(first_middle),
        edit open_legs,
        edit open_lanes,
      )
    } else {
      @set_by_side(
        pair,
        across_second,
        F32(1).copysign(second_middle),
        edit open_legs,
        edit open_lanes,
      )
    }

    if open_legs == 0 { return false }
    if open_legs.count_ones() + open_lanes.count_ones() <= many { return true }
  }

  @set_by_all_sides(pair, open_legs)
  if cutoff > 0.0 { @raise_by_corners(pair, open_legs, i, k) }
  true
}
