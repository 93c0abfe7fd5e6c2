// The vector loops, which measure the gaps from a block of positions to a block of points, or to
// another vehicle's block of positions.
import cpu/simd512
import ./motion { Block, HalfSize }
import ./rows { Lane, Mask, Row, each_lane, greater, lanes, lesser, shifted, zeros }
import ./scenery { Points }

// Once a search has found a gap, it only looks for one that's smaller by this much. Otherwise it
// would visit every tie along a straight.
pub const tie = 0.001

// The same, for a whole section. It's looser, since a band doesn't follow the tiny ripples of an
// arc's straight lines, and so the search has to find a gap that's a little better than it needs.
pub const band_tie = 0.003

// A gap, and the lanes of the first and second blocks that it's between.
pub data Hit { gap: F64, first: Int, second: Lane }

// A rank sorts as its gap does, with no square root: it's a positive gap squared, or a negative one
// as it is.
fn rank_of(gap: F64) -> F32 {
  F32(if gap > 0.0 { gap * gap } else { gap })
}

fn gap_of(rank: F32) -> F64 {
  if rank > 0.0 { F64(rank).sqrt() } else { F64(rank) }
}

// The rank of the gap from a body to a point in its frame.
inline fn point_rank(size: HalfSize, x: F32, y: F32) -> F32 {
  past_end = x.abs() - size.length
  past_side = y.abs() - size.width
  along = greater(past_end, 0.0)
  across = greater(past_side, 0.0)
  along * along + across * across + lesser(greater(past_end, past_side), 0.0)
}

// The lowest rank so far in each lane, and the position of the first block that had it.
data Lowest { rank: Row, position: [u32; lanes] }

inline fn Lowest.under(cutoff: F32) -> Lowest {
  Lowest { rank: [cutoff; lanes], position: [u32(0); lanes] }
}

inline fn Lowest.note(edit self, ranks: Row, position: u32) {
  for k in 0..lanes {
    @position[k] = if ranks[k] < @rank[k] { position } else { @position[k] }
    @rank[k] = lesser(ranks[k], @rank[k])
  }
}

inline fn Lowest.hit(self, cutoff: F32) -> Hit? {
  if not any_under(@rank, cutoff) { return none }

  (rank, lane) = rows.lowest_lane(@rank)
  Hit { gap: gap_of(rank), first: Int(@position[lane]), second: lane }
}

inline fn any_under(row: Row, cutoff: F32) -> Bool { rows.lanes_under(row, cutoff) != 0 }

// Transforms points, which are from the block's origin, into the body's frame at one position.
pub inline fn seen_from(block: Block, i: Lane, points: Points) -> Points {
  var seen = Points { x: zeros, y: zeros }
  for k in 0..lanes {
    (dx, dy) = (points.x[k] - block.x[i], points.y[k] - block.y[i])
    seen.x[k] = dx * block.cos[i] + dy * block.sin[i]
    seen.y[k] = dy * block.cos[i] - dx * block.sin[i]
  }

  seen
}

// The smallest gap from the body at any of these positions to any point, if it's under `cutoff`.
pub simd fn nearest_point(block: Block, positions: Mask, points: Points, cutoff: F64) -> Hit? {
  claim never allocates

  simd512.enable()
  var lowest = Lowest.under(rank_of(cutoff))
  for i in each_lane(positions) {
    seen = seen_from(block, i, points)
    var ranks = zeros
    for k in 0..lanes { ranks[k] = point_rank(block.size, seen.x[k], seen.y[k]) }
    lowest.note(ranks, u32(i))
  }

  lowest.hit(rank_of(cutoff))
}

// A second body's centre and axis, in the frame of a first.
data Relative { x: F32, y: F32, cos: F32, sin: F32 }

// The first body in the frame of the second, but turned half round, which changes no gap.
inline fn Relative.reversed(self) -> Relative {
  Relative { x: @x * @cos + @y * @sin, y: @y * @cos - @x * @sin, cos: @cos, sin: -@sin }
}

// The widest clear strip between the bodies that's parallel to a side of the first.
inline fn Relative.strip(self, first: HalfSize, second: HalfSize) -> F32 {
  greater(
    @x.abs() - first.length - (second.length * @cos.abs() + second.width * @sin.abs()),
    @y.abs() - first.width - (second.length * @sin.abs() + second.width * @cos.abs()),
  )
}

// The rank of the gap from the first body to the second's nearest corner.
inline fn Relative.corner_rank(self, first: HalfSize, second: HalfSize) -> F32 {
  (ahead_x, ahead_y) = (second.length * @cos, second.length * @sin)
  (left_x, left_y) = (-second.width * @sin, second.width * @cos)
  lesser(
    lesser(
      point_rank(first, @x + ahead_x + left_x, @y + ahead_y + left_y),
      point_rank(first, @x + ahead_x - left_x, @y + ahead_y - left_y),
    ),
    lesser(
      point_rank(first, @x - ahead_x + left_x, @y - ahead_y + left_y),
      point_rank(first, @x - ahead_x - left_x, @y - ahead_y - left_y),
    ),
  )
}

// Bit k of item i is set if position i of the first block isn't measured to position k of the
// second.
pub type Exemptions = [u32; lanes]

// The smallest gap from a body at any of these positions to another at any of its own, if it's
// under `cutoff`.
pub simd fn nearest_body(
  first: Block,
  positions: Mask,
  second: Block,
  exempt: Exemptions,
  cutoff: F64,
) -> Hit? {
  claim never allocates

  x = shifted(second.x, second.origin.x - first.origin.x)
  y = shifted(second.y, second.origin.y - first.origin.y)
  var lowest = Lowest.under(rank_of(cutoff))
  for i in each_lane(positions) {
    var strips = zeros
    for k in 0..lanes {
      seen = view(first, i, x[k], y[k], second.cos[k], second.sin[k])
      strips[k] =
        greater(seen.strip(first.size, second.size), seen.reversed().strip(second.size, first.size))
    }

    // No gap is narrower than its strip, so most positions need no corners.
    if not any_under(strips, F32(cutoff)) { continue }

    // Bodies that are apart are nearest at a corner of one. If they overlap, the strip is the gap.
    var ranks = zeros
    for k in 0..lanes {
      seen = view(first, i, x[k], y[k], second.cos[k], second.sin[k])
      corners = lesser(
        seen.corner_rank(first.size, second.size),
        seen.reversed().corner_rank(second.size, first.size),
      )

      rank = if strips[k] > 0.0 { corners } else { strips[k] }
      ranks[k] = if (exempt[i] & (u32(1) << k)) == 0 { rank } else { F32.infinity() }
    }

    lowest.note(ranks, u32(i))
  }

  lowest.hit(rank_of(cutoff))
}

// Another body, whose centre is given from the block's origin, as seen from one position.
inline fn view(block: Block, i: Lane, x: F32, y: F32, cos: F32, sin: F32) -> Relative {
  (dx, dy) = (x - block.x[i], y - block.y[i])
  Relative {
    x: dx * block.cos[i] + dy * block.sin[i],
    y: dy * block.cos[i] - dx * block.sin[i],
    cos: cos * block.cos[i] + sin * block.sin[i],
    sin: sin * block.cos[i] - cos * block.sin[i],
  }
}
