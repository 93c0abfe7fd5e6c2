// Vector loops that put a floor under the gaps in each leg of a block, without seating the
// positions inside it. A fixed point is seen from the body at both ends of the leg. In between, it
// keeps within the leg's slack of the straight line from one to the other.
import ./boxes { Boxes }
import ./geometry { Point }
import ./kernels
import ./motion { Block, legs }
import ./rows {
  Lane, Mask, Row, bit, each_lane, first_lane, greater, lanes, last_lane, lesser, lowest_lane, only,
  zeros,
}
import ./scenery { Points }

// A row for each leg of a block, with a lane for each of the things that it's measured to. A floor
// is only true of the gaps that are under the cutoff that it was made for.
pub data Floors { rows: [Row; legs] }

pub inline fn Floors.new() -> Floors { Floors { rows: [zeros; legs] } }

// The lowest floor, and the other legs and lanes that are under the cutoff with its lane and its
// leg.
pub data Lowest { leg: Lane, lane: Lane, legs: Mask, lanes: Mask }

// Drops the legs and lanes that have no floor under the cutoff, and returns none if that's all.
pub inline fn Floors.lowest(
  self,
  edit open_legs: Mask,
  edit open_lanes: Mask,
  cutoff: F32,
) -> Lowest? {
  var lows = [F32.infinity(); lanes], low_legs = [u32(0); lanes], under = [u32(0); lanes]
  each_lane(open_legs, leg => {
    row = @rows[leg]
    for k in 0..lanes {
      low_legs[k] = if row[k] < lows[k] { u32(leg) } else { low_legs[k] }
      lows[k] = lesser(row[k], lows[k])
      under[k] |= if row[k] < cutoff { bit(leg) } else { 0 }
    }
  })

  open_lanes &= rows.lanes_under(lows, cutoff)
  if open_lanes == 0 { return none }

  open_legs = 0
  for k in 0..lanes {
    open_legs |= if (open_lanes & (u32(1) << k)) != 0 { under[k] } else { 0 }
  }

  (_, lane) = lowest_lane(only(lows, open_lanes))
  leg = Int(low_legs[lane])
  Lowest { leg, lane, legs: under[lane], lanes: open_lanes & rows.lanes_under(@rows[leg], cutoff) }
}

// The slack for a point that's no farther from the body than the cutoff.
pub inline fn slack_of(block: Block, leg: Lane, cutoff: F32) -> F32 {
  block.slack[leg] + block.leverage[leg] * greater(cutoff, 0.0)
}

// Where things are along one axis, from their backs to their fronts.
data Shadow { back: Row = zeros, front: Row = zeros }

inline fn Shadow.set(edit self, k: Lane, middle: F32, half: F32) {
  (@back[k], @front[k]) = (middle - half, middle + half)
}

// How far one of them stays from zero, on its way from one shadow to another.
inline fn Shadow.clearance(self, next: Shadow, k: Lane) -> F32 {
  greater(lesser(@back[k], next.back[k]), -greater(@front[k], next.front[k]))
}

// A floor under the distance to something that's this far past a body's end and past its side. The
// last term is its distance along a diagonal.
inline fn past_corner(past_end: F32, past_side: F32) -> F32 {
  greater(greater(past_end, past_side), (past_end + past_side) * 0.70710677)
}

// Boxes along the body's two axes, and the body across each box.
data Shadows { ahead: Shadow = Shadow {}, aside: Shadow = Shadow {}, across: Shadow = Shadow {} }

inline fn shadows_at(block: Block, i: Lane, boxes: Boxes, x: Row, y: Row) -> Shadows {
  (cos, sin) = (block.cos[i], block.sin[i])
  var shadows = Shadows {}
  for k in 0..lanes {
    (dx, dy) = (x[k] - block.x[i], y[k] - block.y[i])
    along = (boxes.cos[k] * cos + boxes.sin[k] * sin).abs()
    across = (boxes.sin[k] * cos - boxes.cos[k] * sin).abs()
    (length, width) = (boxes.half_length[k], boxes.half_width[k])
    shadows.ahead.set(k, dx * cos + dy * sin, length * along + width * across)
    shadows.aside.set(k, dy * cos - dx * sin, length * across + width * along)
    shadows.across.set(
      k,
      dy * boxes.cos[k] - dx * boxes.sin[k],
      block.size.length * across + block.size.width * along,
    )
  }

  shadows
}

pub inline fn Floors.set_to_boxes(
  edit self,
  block: Block,
  open_legs: Mask,
  boxes: Boxes,
  moved_by: Point,
  cutoff: F32,
) {
  offset = boxes.origin.plus(moved_by).minus(block.origin)
  (x, y) = (rows.shifted(boxes.x, offset.x), rows.shifted(boxes.y, offset.y))
  var start = shadows_at(block, first_lane(open_legs), boxes, x, y)
  for leg in first_lane(open_legs)..=last_lane(open_legs) {
    end = shadows_at(block, leg + 1, boxes, x, y)
    slack = slack_of(block, leg, cutoff)
    for k in 0..lanes {
      from_body = past_corner(
        start.ahead.clearance(end.ahead, k) - block.size.length,
        start.aside.clearance(end.aside, k) - block.size.width,
      )

      from_box = start.across.clearance(end.across, k) - boxes.half_width[k]
      @rows[leg][k] = greater(from_body, from_box) - slack
    }

    start = end
  }
}

// The points are from the block's origin.
pub inline fn Floors.set_to_points(
  edit self,
  block: Block,
  open_legs: Mask,
  points: Points,
  cutoff: F32,
) {
  (length, width) = (block.size.length, block.size.width)
  each_lane(open_legs, leg => {
    (start, end) =
      (kernels.seen_from(block, leg, points), kernels.seen_from(block, leg + 1, points))
    slack = slack_of(block, leg, cutoff)
    for k in 0..lanes {
      from_sides = past_corner(
        greater(lesser(start.x[k], end.x[k]), -greater(start.x[k], end.x[k])) - length,
        greater(lesser(start.y[k], end.y[k]), -greater(start.y[k], end.y[k])) - width,
      )

      // This is from the point's path, as it slips by a corner. It's minus infinity with no path.
      (dx, dy) = (end.x[k] - start.x[k], end.y[k] - start.y[k])
      area = (start.x[k] * dy - start.y[k] * dx).abs() - length * dy.abs() - width * dx.abs()
      from_path = (area - 1e-6) / (dx * dx + dy * dy).sqrt()
      @rows[leg][k] = greater(from_path, from_sides) - slack
    }
  })
}
