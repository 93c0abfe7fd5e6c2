// Finds how near an object comes to a section's circle, on each side of the track. That's the same
// for a whole convoy, and with the band it puts a floor under each member's gap.
import cpu/simd512
import ./band { Band, Levels }
import ./boxes { Boxes }
import ./convoy { Section }
import ./geometry { Point }
import ./rows {
  Mask, Row, bit, difference, greater, has_lane, is_numbers, lanes, lanes_under, lanes_under_each,
  least, lesser, negated, only, zeros,
}
import ./scenery { Part, Points, Solid }

// A box whose levels differ by less than this is as good as its points.
const thin = F32(0.003)

// With a point this near the track, the bands are no help, so there's no need to find the nearest.
const on_track = F32(0.5)

// The numbers are from the circle's origin, as the object sees it.
pub type Lookout {
  origin: Point,
  inward_x: F32,
  inward_y: F32,
  curvature: F32,
  // Only the points in this rectangle are near enough to matter.
  x: F32,
  y: F32,
  cos: F32,
  sin: F32,
  half_length: F32,
  half_width: F32,
  // `low` and `high` close in on the track's level, until no point that matters is between them.
  track: F32,
  low: F32,
  high: F32,
}

// It starts with the levels that are just far enough apart for no gap to be under its cutoff.
// `farthest` is the greatest cutoff.
pub inline fn Lookout.new(
  section: Section,
  moved_by: Point,
  farthest: F32,
  band: Band,
  cutoffs: Row,
) -> Lookout {
  Section { circle, bound, .. } = section
  Lookout {
    origin: circle.origin.minus(moved_by),
    inward_x: F32(circle.inward.x),
    inward_y: F32(circle.inward.y),
    curvature: F32(circle.curvature),
    x: F32(bound.centre.x - circle.origin.x),
    y: F32(bound.centre.y - circle.origin.y),
    cos: F32(bound.axis.x),
    sin: F32(bound.axis.y),
    half_length: F32(bound.half_length) + farthest,
    half_width: F32(bound.half_width) + farthest,
    track: F32(section.levels.middle()),
    low: F32(circle.level_at(F64(least(difference(band.outer, cutoffs))))),
    high: F32(circle.level_at(F64(-least(difference(negated(band.inner), cutoffs))))),
  }
}

// The levels that the part keeps outside, or none if it keeps outside those at the start. They're
// equal if it's on the track.
pub inline fn Lookout.clear_levels(edit self, solid: Solid, part: Part) -> Levels? {
  (low, high) = (@low, @high)
  @visit(solid, part)
  if @low == low and @high == high { none } else { Levels { low: F64(@low), high: F64(@high) } }
}

simd fn Lookout.visit(edit self, solid: Solid, part: Part) {
  simd512.enable()
  if part.is_small() { return @pass_points(solid.points(part, @origin)) }

  var lows = zeros, highs = zeros, open: Mask = 0
  solid.with_boxes(part, boxes => { (lows, highs, open) = @levels_of(boxes) })
  open &= @in_the_way(lows, highs)
  if open == 0 { return }

  thin_ones = open & lanes_under(difference(highs, lows), thin)
  if thin_ones != 0 { @narrow(lows, highs, thin_ones) }

  open &= ~thin_ones
  var distances = zeros
  for k in 0..lanes { distances[k] = greater(lows[k] - @track, @track - highs[k]) }
  loop {
    open &= @in_the_way(lows, highs)
    if open == 0 or @low == @high { return }

    lane = rows.lowest_of(distances, open)
    open &= ~bit(lane)
    @visit(solid, solid.smaller_part(part, lane))
  }
}

inline fn Lookout.in_the_way(self, lows: Row, highs: Row) -> Mask {
  claim every k in 0..lanes { has_lane(result, k) == (lows[k] < @high and @low < highs[k]) }

  lanes_under(lows, @high) & lanes_under_each([@low; lanes], highs)
}

// True if nothing from one level to another is between `low` and `high`.
spec fn Lookout.keeps_clear_of(self, from: F32, to: F32) -> Bool {
  from >= @high or to <= @low or @low == @high
}

inline fn Lookout.narrow(edit self, lows: Row, highs: Row, open: Mask) {
  claim if is_numbers(lows)
      and is_numbers(highs)
      and not @track.is_nan()
      and not (old @low).is_nan()
      and not (old @high).is_nan() {
    every k in 0..lanes {
      if has_lane(open, k) { @keeps_clear_of(lows[k], highs[k]) }
    }
  }

  // What was clear stays clear.
  claim @low == @high or not (@low < old @low or @high > old @high)

  outside = lanes_under(lows, @track)
  if open & ~outside != 0 { @high = lesser(least(only(lows, open & ~outside)), @high) }
  if open & outside != 0 {
    @low = greater(-least(only(negated(highs), open & outside)), @low)
  }

  if lesser(@high - @track, @track - @low) < on_track { (@low, @high) = (@track, @track) }
}

inline fn Lookout.level(self, x: F32, y: F32) -> F32 {
  x * @inward_x + y * @inward_y - 0.5 * @curvature * (x * x + y * y)
}

// How far outside the rectangle something is, which extends by `along` and `across` from a point.
inline fn Lookout.past(self, x: F32, y: F32, along: F32, across: F32) -> F32 {
  (dx, dy) = (x - @x, y - @y)
  greater(
    (dx * @cos + dy * @sin).abs() - @half_length - along,
    (dy * @cos - dx * @sin).abs() - @half_width - across,
  )
}

inline fn Lookout.pass_points(edit self, points: Points) {
  var levels = zeros, past = zeros
  for k in 0..lanes {
    levels[k] = @level(points.x[k], points.y[k])
    past[k] = @past(points.x[k], points.y[k], 0.0, 0.0)
  }

  open = lanes_under(past, 0.0) & @in_the_way(levels, levels)
  if open != 0 { @narrow(levels, levels, open) }
}

// The lowest and highest levels in each box, and which of them meet the rectangle.
inline fn Lookout.levels_of(self, boxes: Boxes) -> (Row, Row, Mask) {
  offset = boxes.origin.minus(@origin)
  var lows = zeros, highs = zeros, past = zeros
  for k in 0..lanes {
    (x, y) = (boxes.x[k] + F32(offset.x), boxes.y[k] + F32(offset.y))
    (cos, sin, length, width) =
      (boxes.cos[k], boxes.sin[k], boxes.half_length[k], boxes.half_width[k])
    (slope_x, slope_y) = (@inward_x - @curvature * x, @inward_y - @curvature * y)
    rise =
      length * (slope_x * cos + slope_y * sin).abs() + width * (slope_y * cos - slope_x * sin).abs()
    lows[k] = @level(x, y) - rise - 0.5 * @curvature * (length * length + width * width)
    highs[k] = @level(x, y) + rise
    (along, across) = ((cos * @cos + sin * @sin).abs(), (sin * @cos - cos * @sin).abs())
    past[k] = @past(x, y, length * along + width * across, length * across + width * along)
  }

  (lows, highs, lanes_under(past, 0.0))
}
