// Vector loops that put a floor under the gaps in each leg of a block, without seating the
// positions inside it. A fixed point is seen from the body at both ends of the leg. In between, it
// keeps within the leg's slack of the straight line from one to the other.
import ./boxes { Boxes }
import ./geometry { Point }
import ./kernels
import ./motion { Block, HalfSize, legs }
import ./rows {
  Lane, Mask, Row, bit, each_lane, first_lane, greater, lanes, last_lane, lesser, lowest_lane, only,
  zeros,
}
import ./scenery { Points }

// A row for each leg of a block, with a lane for each of the things that it's measured to. A floor
// is only true of the gaps that are under the cutoff that it was made for.
pub data Floors { rows: [Row; legs] }

pub inline fn Floors.new() -> Floors { Floors { rows: [zeros; legs] } }

// The lowest floor, and the other legs and lanes that are under the cutoff with its lane and its
// leg.
pub data Lowest { leg: Lane, lane: Lane, legs: Mask, lanes: Mask }

// Drops the legs and lanes that have no floor under the cutoff, and returns none if that's all.
pub inline fn Floors.lowest(
  self,
  edit open_legs: Mask,
  edit open_lanes: Mask,
  cutoff: F32,
) -> Lowest? {
  var lows = [F32.infinity(); lanes], low_legs = [u32(0); lanes], under = [u32(0); lanes]
  each_lane(open_legs, leg => {
    row = @rows[leg]
    for k in 0..lanes {
      low_legs[k] = if row[k] < lows[k] { u32(leg) } else { low_legs[k] }
      lows[k] = lesser(row[k], lows[k])
      under[k] |= if row[k] < cutoff { bit(leg) } else { 0 }
    }
  })

  open_lanes &= rows.lanes_under(lows, cutoff)
  if open_lanes == 0 { return none }

  open_legs = 0
  for k in 0..lanes {
    open_legs |= if (open_lanes & (u32(1) << k)) != 0 { under[k] } else { 0 }
  }

  (_, lane) = lowest_lane(only(lows, open_lanes))
  leg = Int(low_legs[lane])
  Lowest { leg, lane, legs: under[lane], lanes: open_lanes & rows.lanes_under(@rows[leg], cutoff) }
}

// The slack for a point that's no farther from the body than the cutoff.
pub inline fn slack_of(block: Block, leg: Lane, cutoff: F32) -> F32 {
  block.slack[leg] + block.leverage[leg] * greater(cutoff, 0.0)
}

// Where things are along one axis, from their backs to their fronts.
data Shadow { back: Row, front: Row }

inline fn Shadow.new(middles: Row, halves: Row) -> Shadow {
  var back = zeros, front = zeros
  for k in 0..lanes {
    back[k] = middles[k] - halves[k]
    front[k] = middles[k] + halves[k]
  }

  Shadow { back, front }
}

// How far each of them stays from zero, on its way from one shadow to another.
inline fn Shadow.clearances(self, next: Shadow) -> Row {
  var row = zeros
  for k in 0..lanes {
    row[k] = greater(lesser(@back[k], next.back[k]), -greater(@front[k], next.front[k]))
  }

  row
}

// A floor under the distance to something that's this far past a body's end and past its side. The
// last term is its distance along a diagonal.
inline fn past_corner(past_end: F32, past_side: F32) -> F32 {
  greater(greater(past_end, past_side), (past_end + past_side) * 0.70710677)
}

// A corner that's slanted to a line can be well over it, and yet no point of the line be as deep in
// the body. `taper` is the sum of the slant's cosine and sine.
inline fn slanted(clearance: F32, taper: F32) -> F32 { greater(clearance, clearance / taper) }

// Boxes along the body's two axes, and the body across each box.
data Shadows { ahead: Shadow, aside: Shadow, across: Shadow, taper: Row }

inline fn shadows_at(block: Block, i: Lane, boxes: Boxes, centres: Points) -> Shadows {
  (cos, sin) = (block.cos[i], block.sin[i])
  var ahead = zeros, aside = zeros, body_middle = zeros, body_half = zeros, taper = zeros
  for k in 0..lanes {
    along = (boxes.cos[k] * cos + boxes.sin[k] * sin).abs()
    across = (boxes.sin[k] * cos - boxes.cos[k] * sin).abs()
    ahead[k] = boxes.half_length[k] * along + boxes.half_width[k] * across
    aside[k] = boxes.half_length[k] * across + boxes.half_width[k] * along
    body_middle[k] =
      (centres.y[k] - block.y[i]) * boxes.cos[k] - (centres.x[k] - block.x[i]) * boxes.sin[k]
    taper[k] = along + across
    body_half[k] = block.size.length * across + block.size.width * along
  }

  seen = kernels.seen_from(block, i, centres)
  Shadows {
    ahead: Shadow(seen.x, ahead),
    aside: Shadow(seen.y, aside),
    across: Shadow(body_middle, body_half),
    taper,
  }
}

pub inline fn Floors.set_to_boxes(
  edit self,
  block: Block,
  open_legs: Mask,
  boxes: Boxes,
  moved_by: Point,
  cutoff: F32,
) {
  offset = boxes.origin.plus(moved_by).minus(block.origin)
  centres = Points { x: rows.shifted(boxes.x, offset.x), y: rows.shifted(boxes.y, offset.y) }
  var start = shadows_at(block, first_lane(open_legs), boxes, centres)
  for leg in first_lane(open_legs)..=last_lane(open_legs) {
    end = shadows_at(block, leg + 1, boxes, centres)
    slack = slack_of(block, leg, cutoff)
    (ahead, aside) = (start.ahead.clearances(end.ahead), start.aside.clearances(end.aside))
    across = start.across.clearances(end.across)
    var row = zeros
    for k in 0..lanes {
      from_body = past_corner(ahead[k] - block.size.length, aside[k] - block.size.width)
      from_box = across[k] - boxes.half_width[k] - slack
      row[k] = greater(from_body - slack, slanted(from_box, lesser(start.taper[k], end.taper[k])))
    }

    @rows[leg] = row
    start = end
  }
}

// The points are from the block's origin.
pub inline fn Floors.set_to_points(
  edit self,
  block: Block,
  open_legs: Mask,
  points: Points,
  cutoff: F32,
) {
  (length, width) = (block.size.length, block.size.width)
  each_lane(open_legs, leg => {
    (start, end) =
      (kernels.seen_from(block, leg, points), kernels.seen_from(block, leg + 1, points))
    slack = slack_of(block, leg, cutoff)
    for k in 0..lanes {
      from_sides = past_corner(
        greater(lesser(start.x[k], end.x[k]), -greater(start.x[k], end.x[k])) - length,
        greater(lesser(start.y[k], end.y[k]), -greater(start.y[k], end.y[k])) - width,
      )

      // This is from the point's path, as it slips by a corner. It's minus infinity with no path.
      (dx, dy) = (end.x[k] - start.x[k], end.y[k] - start.y[k])
      area = (start.x[k] * dy - start.y[k] * dx).abs() - length * dy.abs() - width * dx.abs()
      path = (dx * dx + dy * dy).sqrt()
      from_path = area - 1e-6 - slack * path
      @rows[leg][k] = greater(
        from_path / if from_path < 0.0 { dx.abs() + dy.abs() } else { path },
        from_sides - slack,
      )
    }
  })
}

// A direction that's fixed to a body: along it or across it, and one way or the other.
data Facing { ahead: F32, left: F32 }

inline fn Facing.half_depth(self, size: HalfSize) -> F32 {
  @ahead.abs() * size.length + @left.abs() * size.width
}

// The clear strip in front of a body, which faces along (x, y), to another that's `offset` from it.
inline fn strip(
  x: F32,
  y: F32,
  offset_x: F32,
  offset_y: F32,
  cos: F32,
  sin: F32,
  size: HalfSize,
) -> F32 {
  x * offset_x
    + y * offset_y
    - size.length * (x * cos + y * sin).abs()
    - size.width * (y * cos - x * sin).abs()
}

// What's taken off a strip at the ends of two legs, to make a floor for all that's between.
//
// Only the part of the other body that's within the cutoff has to be kept to the strip. That isn't
// so once the strip has passed right through the first body, and then all of the other counts.
inline fn floor_of(strip: F32, slack: F32, leverage: F32, half_depth: F32, other: HalfSize) -> F32 {
  floor = strip - half_depth - slack
  if floor > -2.0 * half_depth {
    floor
  } else {
    floor - leverage * 2.0 * (other.length + other.width)
  }
}

inline fn next_lanes(row: Row) -> Row {
  var next = zeros
  for k in 0..lanes { next[k] = row[(k + 1) % lanes] }
  next
}

// Two blocks, with the second's centres from the first's origin.
data Pair { first: read Block, second: read Block, x: Row, y: Row, cutoff: F32 }

// The strips from one position of the first block to each of the second's. They're in front of the
// first body if `is_first`, and otherwise the second.
inline fn Pair.strips(self, i: Lane, is_first: Bool, facing: Facing) -> Row {
  Pair { first, second, .. } = self
  var strips = zeros
  if is_first {
    x = facing.ahead * first.cos[i] - facing.left * first.sin[i]
    y = facing.ahead * first.sin[i] + facing.left * first.cos[i]
    for k in 0..lanes {
      strips[k] = strip(
        x,
        y,
        @x[k] - first.x[i],
        @y[k] - first.y[i],
        second.cos[k],
        second.sin[k],
        second.size,
      )
    }
  } else {
    for k in 0..lanes {
      x = facing.ahead * second.cos[k] - facing.left * second.sin[k]
      y = facing.ahead * second.sin[k] + facing.left * second.cos[k]
      strips[k] =
        strip(x, y, first.x[i] - @x[k], first.y[i] - @y[k], first.cos[i], first.sin[i], first.size)
    }
  }

  next = next_lanes(strips)
  for k in 0..lanes { strips[k] = lesser(strips[k], next[k]) }
  strips
}

// Raises the floors to what one facing shows, and drops the legs that then have none under the
// cutoff.
inline fn Floors.raise(
  edit self,
  pair: Pair,
  is_first: Bool,
  facing: Facing,
  is_fresh: Bool,
  edit open_legs: Mask,
  edit open_lanes: Mask,
) {
  Pair { first, second, cutoff, .. } = pair
  (from, to) = (first_lane(open_legs), last_lane(open_legs))
  half_depth = facing.half_depth(if is_first { first.size } else { second.size })
  var start = pair.strips(from, is_first, facing), under = [u32(0); lanes]
  for leg in from..=to {
    end = pair.strips(leg + 1, is_first, facing)
    var row = zeros
    for k in 0..lanes {
      narrower = lesser(start[k], end[k])
      row[k] = if is_first {
        floor_of(
          narrower,
          slack_of(first, leg, cutoff) + second.sway[k],
          first.leverage[leg],
          half_depth,
          second.size,
        )
      } else {
        floor_of(
          narrower,
          slack_of(second, k, cutoff) + first.sway[leg],
          second.leverage[k],
          half_depth,
          first.size,
        )
      }
    }

    if not is_fresh {
      for k in 0..lanes { row[k] = greater(row[k], @rows[leg][k]) }
    }

    for k in 0..lanes {
      under[k] |= if row[k] < cutoff { bit(leg) } else { 0 }
    }

    @rows[leg] = row
    start = end
  }

  var legs_under: Mask = 0, lanes_under: Mask = 0
  for k in 0..lanes {
    legs_here = if (open_lanes & (u32(1) << k)) != 0 { under[k] & open_legs } else { 0 }
    legs_under |= legs_here
    lanes_under |= if legs_here != 0 { u32(1) << k } else { 0 }
  }

  (open_legs, open_lanes) = (legs_under, lanes_under)
}

// With more legs and lanes open than this after the widest strip, the others are worth trying too.
const many = 10

// Sets the floors between the legs of two blocks, and drops those with none under the cutoff.
// Returns false if that's all of them.
pub inline fn Floors.set_to_bodies(
  edit self,
  first: Block,
  edit open_legs: Mask,
  second: Block,
  edit open_lanes: Mask,
  cutoff: F32,
) -> Bool {
  offset = second.origin.minus(first.origin)
  pair = Pair {
    first,
    second,
    x: rows.shifted(second.x, offset.x),
    y: rows.shifted(second.y, offset.y),
    cutoff,
  }

  // The strip that's widest halfway through is usually enough.
  i = (first_lane(open_legs) + last_lane(open_legs) + 1) / 2
  k = (first_lane(open_lanes) + last_lane(open_lanes) + 1) / 2
  (dx, dy) = (second.x[k] + F32(offset.x) - first.x[i], second.y[k] + F32(offset.y) - first.y[i])
  cos = (first.cos[i] * second.cos[k] + first.sin[i] * second.sin[k]).abs()
  sin = (first.cos[i] * second.sin[k] - first.sin[i] * second.cos[k]).abs()
  (a, b) = (first.size, second.size)
  offsets = [
    dy * first.cos[i] - dx * first.sin[i],
    dx * first.cos[i] + dy * first.sin[i],
    dx * second.sin[k] - dy * second.cos[k],
    -dx * second.cos[k] - dy * second.sin[k],
  ]

  widths = [
    offsets[0].abs() - a.width - b.length * sin - b.width * cos,
    offsets[1].abs() - a.length - b.length * cos - b.width * sin,
    offsets[2].abs() - b.width - a.length * sin - a.width * cos,
    offsets[3].abs() - b.length - a.length * cos - a.width * sin,
  ]

  (of_first, of_second) = (Int(widths[1] > widths[0]), 2 + Int(widths[3] > widths[2]))
  widest = if widths[of_second] > widths[of_first] { of_second } else { of_first }
  for turn in 0..4 {
    side = (widest + turn * 3) % 4
    way = F32(1).copysign(offsets[side])
    facing = if side % 2 == 0 {
      Facing { ahead: 0.0, left: way }
    } else {
      Facing { ahead: way, left: 0.0 }
    }

    if side < 2 {
      @raise(pair, true, facing, turn == 0, edit open_legs, edit open_lanes)
    } else {
      @raise(pair, false, facing, turn == 0, edit open_legs, edit open_lanes)
    }

    if open_legs == 0 { return false }
    if side % 2 == 0 and open_legs.count_ones() + open_lanes.count_ones() <= many { break }
  }

  true
}
