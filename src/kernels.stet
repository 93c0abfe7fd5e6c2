// The vector loops, which measure the gaps from a block of positions to a block of points, or to
// another vehicle's block of positions.
import cpu/simd512
import ./motion { Block, HalfSize }
import ./rows {
  Lane, Mask, Row, all_lanes, each_lane, greater, has_lane, is_numbers, lanes, lesser, shifted,
  zeros,
}
import ./scenery { Points }

// Once a search has found a gap, it only looks for one that's smaller by this much. Otherwise it
// would visit every tie along a straight.
pub const tie = 0.001

// The same, for a whole section. It's looser, since a band doesn't follow the tiny ripples of an
// arc's straight lines, and so the search has to find a gap that's a little better than it needs.
pub const band_tie = 0.003

// A gap, and the lanes of the first and second blocks that it's between.
pub data Hit { gap: F64, first: Int, second: Lane }

// What a vector loop has to return, given the rank of each position and lane: the pair with the
// lowest, or none if no rank is under the cutoff's.
spec fn is_nearest(hit: Hit?, positions: Mask, cutoff: F64, rank: fn(Lane, Lane) -> F32) -> Bool {
  some(found) = hit else return none_under(rank_of(cutoff), positions, rank)
  first = Lane.of(found.first) else return false
  has_lane(positions, first)
    and rank(first, found.second) < rank_of(cutoff)
    and found.gap == gap_of(rank(first, found.second))
    and none_under(rank(first, found.second), positions, rank)
}

spec fn none_under(limit: F32, positions: Mask, rank: fn(Lane, Lane) -> F32) -> Bool {
  every i in 0..lanes {
    every k in 0..lanes {
      if has_lane(positions, i) { not (rank(i, k) < limit) }
    }
  }
}

// A rank sorts as its gap does, with no square root: it's a positive gap squared, or a negative one
// as it is.
fn rank_of(gap: F64) -> F32 {
  F32(if gap > 0.0 { gap * gap } else { gap })
}

fn gap_of(rank: F32) -> F64 {
  if rank > 0.0 { F64(rank).sqrt() } else { F64(rank) }
}

// The rank of the gap from a body to a point in its frame.
inline fn point_rank(size: HalfSize, x: F32, y: F32) -> F32 {
  past_end = x.abs() - size.length
  past_side = y.abs() - size.width
  along = greater(past_end, 0.0)
  across = greater(past_side, 0.0)
  along * along + across * across + lesser(greater(past_end, past_side), 0.0)
}

// The lowest rank so far in each lane, and the position of the first block that had it.
data Lowest { rank: Row, position: [u32; lanes] }

// True once it has noted all of the positions but those that are `left`.
spec fn Lowest.has_seen(
  self,
  positions: Mask,
  left: Mask,
  cutoff: F64,
  rank: fn(Lane, Lane) -> F32,
) -> Bool {
  (every i in 0..lanes {
    if has_lane(left, i) { has_lane(positions, i) }
  })
    and (every k in 0..lanes {
      identical(@rank[k], rank_of(cutoff))
        or @rank[k] < rank_of(cutoff)
          and @position[k] < lanes
          and has_lane(positions, Int(@position[k]))
          and identical(@rank[k], rank(Int(@position[k]), k))
    })
    and every i in 0..lanes {
      every k in 0..lanes {
        if has_lane(positions, i) and not has_lane(left, i) { not (rank(i, k) < @rank[k]) }
      }
    }
}

inline fn Lowest.under(cutoff: F32) -> Lowest {
  Lowest { rank: [cutoff; lanes], position: [u32(0); lanes] }
}

inline fn Lowest.note(edit self, ranks: Row, position: u32) {
  claim every k in 0..lanes {
    if ranks[k] < old @rank[k] {
      identical(@rank[k], ranks[k]) and @position[k] == position
    } else {
      identical(@rank[k], old @rank[k]) and @position[k] == old @position[k]
    }
  }

  for k in 0..lanes {
    @position[k] = if ranks[k] < @rank[k] { position } else { @position[k] }
    @rank[k] = lesser(ranks[k], @rank[k])
  }
}

inline fn Lowest.hit(self, cutoff: F32) -> Hit? {
  claim (result is none) == every k in 0..lanes { not (@rank[k] < cutoff) }
  claim if result is some(hit) and is_numbers(@rank) {
    hit.first == @position[hit.second]
      and hit.gap == gap_of(@rank[hit.second])
      and every k in 0..lanes { @rank[hit.second] <= @rank[k] }
  }

  if not any_under(@rank, cutoff) { return none }

  (rank, lane) = rows.lowest_lane(@rank)
  Hit { gap: gap_of(rank), first: Int(@position[lane]), second: lane }
}

inline fn any_under(row: Row, cutoff: F32) -> Bool { rows.lanes_under(row, cutoff) != 0 }

// How far a point is ahead of the body's centre at one position, and how far to its left.
spec fn in_frame(block: Block, i: Lane, x: F32, y: F32) -> (F32, F32) {
  (dx, dy) = (x - block.x[i], y - block.y[i])
  (dx * block.cos[i] + dy * block.sin[i], dy * block.cos[i] - dx * block.sin[i])
}

// Transforms points, which are from the block's origin, into the body's frame at one position.
pub inline fn seen_from(block: Block, i: Lane, points: Points) -> Points {
  claim every k in 0..lanes {
    identical((result.x[k], result.y[k]), in_frame(block, i, points.x[k], points.y[k]))
  }

  var seen = Points { x: zeros, y: zeros }
  for k in 0..lanes {
    (dx, dy) = (points.x[k] - block.x[i], points.y[k] - block.y[i])
    seen.x[k] = dx * block.cos[i] + dy * block.sin[i]
    seen.y[k] = dy * block.cos[i] - dx * block.sin[i]
  }

  seen
}

// The rank of one position and one point, with no vectors.
spec fn rank_to_point(block: Block, i: Lane, points: Points, k: Lane) -> F32 {
  opaque
  (x, y) = in_frame(block, i, points.x[k], points.y[k])
  point_rank(block.size, x, y)
}

inline fn ranks_to_points(block: Block, i: Lane, points: Points) -> Row {
  claim every k in 0..lanes { identical(result[k], rank_to_point(block, i, points, k)) }

  seen = seen_from(block, i, points)
  var ranks = zeros
  for k in 0..lanes { ranks[k] = point_rank(block.size, seen.x[k], seen.y[k]) }
  ranks
}

// The smallest gap from the body at any of these positions to any point, if it's under `cutoff`.
pub simd fn nearest_point(block: Block, positions: Mask, points: Points, cutoff: F64) -> Hit? {
  claim never allocates

  // A hit is one of the positions and points, and has their gap. No other pair is nearer.
  claim if positions <= all_lanes {
    is_nearest(result, positions, cutoff, (i, k) => rank_to_point(block, i, points, k))
  }

  simd512.enable()
  var lowest = Lowest.under(rank_of(cutoff))
  for i in each_lane(positions) {
    invariant if positions <= all_lanes {
      _rest.left <= all_lanes
        and lowest.has_seen(
          positions,
          _rest.left,
          cutoff,
          (j, k) => rank_to_point(block, j, points, k),
        )
    }

    lowest.note(ranks_to_points(block, i, points), u32(i))
  }

  lowest.hit(rank_of(cutoff))
}

// A second body's centre and axis, in the frame of a first.
data Relative { x: F32, y: F32, cos: F32, sin: F32 }

// The first body in the frame of the second, but turned half round, which changes no gap.
inline fn Relative.reversed(self) -> Relative {
  Relative { x: @x * @cos + @y * @sin, y: @y * @cos - @x * @sin, cos: @cos, sin: -@sin }
}

// The widest clear strip between the bodies that's parallel to a side of the first.
inline fn Relative.strip(self, first: HalfSize, second: HalfSize) -> F32 {
  greater(
    @x.abs() - first.length - (second.length * @cos.abs() + second.width * @sin.abs()),
    @y.abs() - first.width - (second.length * @sin.abs() + second.width * @cos.abs()),
  )
}

// The rank of the gap from the first body to the second's nearest corner.
inline fn Relative.corner_rank(self, first: HalfSize, second: HalfSize) -> F32 {
  (ahead_x, ahead_y) = (second.length * @cos, second.length * @sin)
  (left_x, left_y) = (-second.width * @sin, second.width * @cos)
  lesser(
    lesser(
      point_rank(first, @x + ahead_x + left_x, @y + ahead_y + left_y),
      point_rank(first, @x + ahead_x - left_x, @y + ahead_y - left_y),
    ),
    lesser(
      point_rank(first, @x - ahead_x + left_x, @y - ahead_y + left_y),
      point_rank(first, @x - ahead_x - left_x, @y - ahead_y - left_y),
    ),
  )
}

inline fn Relative.wider_strip(self, first: HalfSize, second: HalfSize) -> F32 {
  greater(@strip(first, second), @reversed().strip(second, first))
}

// The rank of the gap from either body to the other's nearest corner.
inline fn Relative.nearest_corner(self, first: HalfSize, second: HalfSize) -> F32 {
  lesser(@corner_rank(first, second), @reversed().corner_rank(second, first))
}

// Bit k of item i is set if position i of the first block isn't measured to position k of the
// second.
pub type Exemptions = [u32; lanes]

// The second block's position k, as seen from the first's position i, with no vectors.
spec fn body_seen(first: Block, i: Lane, second: Block, k: Lane) -> Relative {
  x = second.x[k] + F32(second.origin.x - first.origin.x)
  y = second.y[k] + F32(second.origin.y - first.origin.y)
  view(first, i, x, y, second.cos[k], second.sin[k])
}

spec fn strip_to_body(first: Block, i: Lane, second: Block, k: Lane) -> F32 {
  opaque
  body_seen(first, i, second, k).wider_strip(first.size, second.size)
}

// Bodies that are apart are nearest at a corner of one. If they overlap, the strip is the gap.
spec fn rank_to_body(first: Block, i: Lane, second: Block, k: Lane) -> F32 {
  opaque
  strip = strip_to_body(first, i, second, k)
  if strip > 0.0 {
    body_seen(first, i, second, k).nearest_corner(first.size, second.size)
  } else {
    strip
  }
}

// No gap is narrower than its strip, so a position with no strip under the cutoff doesn't count.
spec fn counted_rank(
  first: Block,
  i: Lane,
  second: Block,
  k: Lane,
  exempt: Mask,
  cutoff: F64,
) -> F32 {
  opaque
  is_near = any lane in 0..lanes { strip_to_body(first, i, second, lane) < F32(cutoff) }
  if is_near and not has_lane(exempt, k) {
    rank_to_body(first, i, second, k)
  } else {
    F32.infinity()
  }
}

// The smallest gap from a body at any of these positions to another at any of its own, if it's
// under `cutoff`.
pub simd fn nearest_body(
  first: Block,
  positions: Mask,
  second: Block,
  exempt: Exemptions,
  cutoff: F64,
) -> Hit? {
  claim never allocates

  // A hit is a pair of positions that isn't exempt, and has their gap. No other pair is nearer.
  claim if positions <= all_lanes {
    is_nearest(
      result,
      positions,
      cutoff,
      (i, k) => counted_rank(first, i, second, k, exempt[i], cutoff),
    )
  }

  x = shifted(second.x, second.origin.x - first.origin.x)
  y = shifted(second.y, second.origin.y - first.origin.y)
  var lowest = Lowest.under(rank_of(cutoff))
  for i in each_lane(positions) {
    invariant if positions <= all_lanes {
      _rest.left <= all_lanes
        and lowest.has_seen(
          positions,
          _rest.left,
          cutoff,
          (j, k) => counted_rank(first, j, second, k, exempt[j], cutoff),
        )
    }

    lowest.note(ranks_to_bodies(first, i, second, x, y, exempt[i], cutoff) else continue, u32(i))
  }

  lowest.hit(rank_of(cutoff))
}

// `x` and `y` are the second block's centres, from the first's origin. It returns none for most
// positions, which need no corners.
inline fn ranks_to_bodies(
  first: Block,
  i: Lane,
  second: Block,
  x: Row,
  y: Row,
  exempt: Mask,
  cutoff: F64,
) -> Row? {
  proved require every k in 0..lanes {
    identical(x[k], second.x[k] + F32(second.origin.x - first.origin.x))
      and identical(y[k], second.y[k] + F32(second.origin.y - first.origin.y))
  }

  claim every k in 0..lanes {
    identical(
      counted_rank(first, i, second, k, exempt, cutoff),
      if result is some(ranks) { ranks[k] } else { F32.infinity() },
    )
  }

  var strips = zeros
  for k in 0..lanes {
    invariant every j in 0..k { identical(strips[j], strip_to_body(first, i, second, j)) }

    strips[k] =
      view(first, i, x[k], y[k], second.cos[k], second.sin[k]).wider_strip(first.size, second.size)
  }

  if not any_under(strips, F32(cutoff)) { return none }

  var ranks = zeros
  for k in 0..lanes {
    invariant every j in 0..k {
      identical(
        ranks[j],
        if has_lane(exempt, j) { F32.infinity() } else { rank_to_body(first, i, second, j) },
      )
    }

    corners = view(first, i, x[k], y[k], second.cos[k], second.sin[k])
      .nearest_corner(first.size, second.size)
    rank = if strips[k] > 0.0 { corners } else { strips[k] }
    ranks[k] = if (exempt & (u32(1) << k)) == 0 { rank } else { F32.infinity() }
  }

  ranks
}

// Another body, whose centre is given from the block's origin, as seen from one position.
inline fn view(block: Block, i: Lane, x: F32, y: F32, cos: F32, sin: F32) -> Relative {
  (dx, dy) = (x - block.x[i], y - block.y[i])
  Relative {
    x: dx * block.cos[i] + dy * block.sin[i],
    y: dy * block.cos[i] - dx * block.sin[i],
    cos: cos * block.cos[i] + sin * block.sin[i],
    sin: sin * block.cos[i] - cos * block.sin[i],
  }
}
