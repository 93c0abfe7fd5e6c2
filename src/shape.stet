// A vehicle's body as it's seen from above, and how it swings about its pivots.
import ./geometry { Point }

// The vector loops keep their precision up to this size.
pub const max_size = 5000.0

// A vehicle may run either way round, so `overhang` is the longer of its two. The body that has
// that overhang at both ends covers just what the two ways round do.
pub data Shape { pivots: F64, overhang: F64, width: F64 }
  where 1.0 <= pivots <= max_size and 0.0 <= overhang <= max_size and 1.0 <= width <= max_size

pub fn Shape.half_length(self) -> F64 { @pivots / 2.0 + @overhang }
pub fn Shape.half_width(self) -> F64 { @width / 2.0 }

pub fn Shape.half_diagonal(self) -> F64 { Point { x: @half_length(), y: @half_width() }.length() }

// The most that any part of the body moves for each millimetre that one pivot moves, and then the
// other. As a complex number, each part is (1 - c) * rear + c * front, where |c| is its distance
// from the rear pivot over the pivot spacing, and |1 - c| likewise from the front. The sum is
// greatest at a corner, which is near one pivot and far from the other.
pub fn Shape.levers(self) -> (F64, F64) {
  claim 0.0 <= result.0 <= 1e5 and 1.0 <= result.1 <= 1e5

  near = Point { x: @overhang, y: @half_width() }.length()
  far = Point { x: @pivots + @overhang, y: @half_width() }.length()
  (near / @pivots, far / @pivots)
}

// The farthest that any part of the body can move while its pivots move this far.
pub fn Shape.farthest_move(self, rear_move: F64, front_move: F64) -> F64 {
  claim if 0.0 <= rear_move <= 1e9 and 0.0 <= front_move {
    result >= rear_move and result >= front_move
  }

  (near, far) = @levers()
  far * max(rear_move, front_move) + near * min(rear_move, front_move)
}
