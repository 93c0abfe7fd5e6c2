// The vector loops, which measure the gaps between a block of positions and a block of points.
//
// A block keeps its origin in 64 bits and its items as 32-bit offsets from it, so a vector holds
// twice as many, and they're as precise at the far end of a hall as at the near end.
import ./geometry { Point }

pub const lanes = 16

pub type Row = [F32; lanes]

// A block with too few items repeats its last one.
pub data Points { origin: Point, x: Row, y: Row }

// The centre and the axis of a body at consecutive positions.
pub data Positions { origin: Point, x: Row, y: Row, cos: Row, sin: Row }

pub data HalfSize { length: F32, width: F32 }

// A gap, and the lanes of the first and second blocks that it's between.
pub data Hit { gap: F64, first: Int, second: Int }

// These are one instruction each, where `min` and `max` take several to pass on a NaN.
inline fn lesser(a: F32, b: F32) -> F32 {
  if a < b { a } else { b }
}

inline fn greater(a: F32, b: F32) -> F32 {
  if a > b { a } else { b }
}

// A rank sorts as its gap does, with no square root: it's a positive gap squared, or a negative one
// as it is.
fn rank_of(gap: F64) -> F32 {
  F32(if gap > 0.0 { gap * gap } else { gap })
}

fn gap_of(rank: F32) -> F64 {
  if rank > 0.0 { F64(rank).sqrt() } else { F64(rank) }
}

// The rank of the gap from a body to a point in its frame.
inline fn point_rank(size: HalfSize, x: F32, y: F32) -> F32 {
  past_end = x.abs() - size.length
  past_side = y.abs() - size.width
  along = greater(past_end, 0.0)
  across = greater(past_side, 0.0)
  along * along + across * across + lesser(greater(past_end, past_side), 0.0)
}

// The lowest rank so far in each lane, and the position of the first block that had it.
data Lowest { rank: Row, position: [u32; lanes] }

inline fn Lowest.under(cutoff: F32) -> Lowest {
  Lowest { rank: [cutoff; lanes], position: [u32(0); lanes] }
}

inline fn Lowest.note(edit self, ranks: Row, position: u32) {
  for k in 0..lanes {
    @position[k] = if ranks[k] < @rank[k] { position } else { @position[k] }
    @rank[k] = lesser(ranks[k], @rank[k])
  }
}

inline fn Lowest.hit(self, cutoff: F32) -> Hit? {
  if not any_under(@rank, cutoff) { return none }

  var best = 0
  for k in 1..lanes {
    if @rank[k] < @rank[best] { best = k }
  }

  Hit { gap: gap_of(@rank[best]), first: Int(@position[best]), second: best }
}

inline fn any_under(row: Row, cutoff: F32) -> Bool {
  var found: u32 = 0
  for k in 0..lanes {
    found |= if row[k] < cutoff { u32(1) } else { 0 }
  }

  found != 0
}

inline fn shifted(row: Row, by: F64) -> Row {
  var moved = row
  for k in 0..lanes { moved[k] += F32(by) }
  moved
}

// The smallest gap from the body at any of the positions to any point, if it's under `cutoff`.
pub simd fn nearest_point(body: Positions, size: HalfSize, points: Points, cutoff: F64) -> Hit? {
  claim never allocates

  x = shifted(points.x, points.origin.x - body.origin.x)
  y = shifted(points.y, points.origin.y - body.origin.y)
  var lowest = Lowest.under(rank_of(cutoff))
  for i in 0..lanes {
    (cos, sin) = (body.cos[i], body.sin[i])
    var ranks = [F32(0); lanes]
    for k in 0..lanes {
      (dx, dy) = (x[k] - body.x[i], y[k] - body.y[i])
      ranks[k] = point_rank(size, dx * cos + dy * sin, dy * cos - dx * sin)
    }

    lowest.note(ranks, u32(i))
  }

  lowest.hit(rank_of(cutoff))
}
