// Rules out most pairs of vehicles in a pair of sections, at the cost of one vector for each pair.
//
// On a curve, the gap is nearly always from the outer body's side to a corner of the inner one. So
// each inner vehicle's whole block is reduced to how far it keeps back in 16 directions. Each
// position of an outer vehicle then looks up the direction that its side faces.
import cpu/simd512
import ./convoy { Section }
import ./geometry { Point }
import ./motion { Block, Blocks }
import ./rows {
  Lane, Mask, Row, all_lanes, each_lane, greater, lane_numbers, lanes, lanes_under, least, lesser,
  negated, zeros,
}

// Some members of a convoy, and the numbers of their blocks in one section.
pub data Team { members: Mask = 0, blocks: [u32; lanes] = [u32(0); lanes] }

// It has `sides` for the outer members that are in `screened`, and `backs` for the inner ones.
pub type Screen {
  screened: Mask = 0,
  fan: Fan = Fan { first: 0.0, spacing: 1.0 },
  sides: [Sides; lanes] = [Sides {}; lanes],
  backs: [Row; lanes] = [zeros; lanes],
}

pub fn Screen.new() -> Screen { Screen {} }

// It's true whichever section is called the outer, but then may rule nothing out.
pub simd fn Screen.set(
  edit self,
  outer: Section,
  outer_blocks: Blocks,
  outers: Team,
  inner: Section,
  inner_blocks: Blocks,
  inners: Team,
  farthest: F32,
) {
  simd512.enable()
  left = outer.bound.axis.turned_left()
  is_left = left.dot(inner.circle.origin.minus(outer.circle.origin)) > 0.0
  frame = Frame {
    origin: outer.circle.origin,
    normal: if is_left { left } else { left.times(-1.0) },
  }

  var lowest = [F32.infinity(); lanes], highest = [-F32.infinity(); lanes]
  @screened = 0
  for member in each_lane(outers.members) {
    sides = frame.sides(outer_blocks.at(outers.blocks[member]), farthest) else continue
    for k in 0..lanes {
      (lowest[k], highest[k]) =
        (lesser(sides.slopes[k], lowest[k]), greater(sides.slopes[k], highest[k]))
    }

    @sides[member] = sides
    @screened |= rows.bit(member)
  }

  if @screened == 0 { return }

  @fan = Fan.between(lowest, highest)
  for member in each_lane(inners.members) {
    @backs[member] = frame.backs(@fan, inner_blocks.at(inners.blocks[member]))
  }
}

// The legs of an outer member's block in which its gap to an inner one may be under the cutoff.
pub inline fn Screen.open_legs(self, outer: Lane, inner: Lane, cutoff: F32) -> Mask {
  if (@screened & rows.bit(outer)) == 0 or cutoff <= @sides[outer].right_through {
    return all_lanes
  }

  @sides[outer].open_legs(@fan, @backs[inner], cutoff)
}

// A direction is `normal` plus some `slope` times the unit vector to its left. Distances are from
// `origin`.
data Frame { origin: Point, normal: Point }

// One side of an outer body, at each position of a block.
data Sides {
  slopes: Row = zeros,
  // The cosine of the angle between `normal` and the way that the side faces.
  cosines: Row = zeros,
  // How far that way the side can be, in the legs before and after.
  fronts: Row = zeros,
  // They say nothing of a gap as deep as this.
  right_through: F32 = 0.0,
}

// The greater value of the two legs that meet at each position.
inline fn of_both_legs(row: Row) -> Row {
  var both = zeros
  for k in 0..lanes { both[k] = greater(row[k], row[(k + lanes - 1) % lanes]) }
  both
}

// They hold for gaps of up to `farthest`. Returns none if they don't all face much the same way.
inline fn Frame.sides(self, block: Block, farthest: F32) -> Sides? {
  (normal_x, normal_y) = (F32(@normal.x), F32(@normal.y))
  offset = block.origin.minus(@origin)
  to_left = if block.cos[0] * normal_y > block.sin[0] * normal_x { F32(1) } else { -1.0 }
  var slack = zeros, slopes = zeros, cosines = zeros, fronts = zeros
  for k in 0..lanes {
    slack[k] = block.slack[k] + block.leverage[k] * greater(farthest, 0.0)
  }

  slacks = of_both_legs(slack)
  for k in 0..lanes {
    (x, y) = (-to_left * block.sin[k], to_left * block.cos[k])
    cosines[k] = x * normal_x + y * normal_y
    slopes[k] = (y * normal_x - x * normal_y) / cosines[k]
    centre = x * (block.x[k] + F32(offset.x)) + y * (block.y[k] + F32(offset.y))
    fronts[k] = centre + block.size.width + slacks[k]
  }

  if lanes_under(cosines, 0.7) != 0 {
    none
  } else {
    Sides { slopes, cosines, fronts, right_through: -2.0 * block.size.width }
  }
}

// 16 evenly spaced slopes, which take in those of all the sides.
data Fan { first: F32, spacing: F32 }

inline fn Fan.between(lowest: Row, highest: Row) -> Fan {
  first = least(lowest)
  Fan { first, spacing: (-least(negated(highest)) - first) / F32(lanes - 1) + 1e-6 }
}

// For each of the fan's directions, the least distance of any part of an inner body, at any time.
inline fn Frame.backs(self, fan: Fan, block: Block) -> Row {
  (normal_x, normal_y) = (F32(@normal.x), F32(@normal.y))
  offset = block.origin.minus(@origin)
  (xs, ys) = (rows.shifted(block.x, offset.x), rows.shifted(block.y, offset.y))
  sways = of_both_legs(block.sway)
  var x = zeros, y = zeros, length = zeros, backs = [F32.infinity(); lanes]
  for k in 0..lanes {
    slope = fan.first + lane_numbers[k] * fan.spacing
    (x[k], y[k]) = (normal_x - slope * normal_y, normal_y + slope * normal_x)
    length[k] = 1.0 + 0.5 * slope * slope  // This is a little over.
  }

  for i in 0..lanes {
    (cos, sin) = (block.cos[i], block.sin[i])
    for k in 0..lanes {
      half_depth = block.size.length * (x[k] * cos + y[k] * sin).abs()
        + block.size.width * (y[k] * cos - x[k] * sin).abs()
      backs[k] = lesser(x[k] * xs[i] + y[k] * ys[i] - (half_depth + sways[i] * length[k]), backs[k])
    }
  }

  backs
}

// Each part's distance changes evenly with the slope. So the least of them bulges, and is no less
// than the straight line between two of the fan's.
inline fn Sides.open_legs(self, fan: Fan, backs: Row, cutoff: F32) -> Mask {
  var strips = zeros
  per_spacing = 1.0 / fan.spacing
  for k in 0..lanes {
    place = (@slopes[k] - fan.first) * per_spacing
    before = place.to_int_clamped(0, lanes - 2)
    back = backs[before] + (place - F32(before)) * (backs[before + 1] - backs[before])
    strips[k] = back * @cosines[k] - @fronts[k]
  }

  positions = lanes_under(strips, cutoff)
  positions | (positions >> 1)
}
