// Bounds that follow a curve.
//
// If both pivots are between two circles with the same centre, formulas say how far the body can
// cut in and swing out. Whatever is farther in or out than that is at least so far from it. On a
// true arc this is exact, so a whole curve of tied positions needs only one of them to be measured.
import ./geometry { Point }
import ./rows { Row, greater, lanes, lesser, zeros }
import ./shape { Shape }
import ./track { Stretch, Track }

// A circle through `origin`, or a straight line if it has no curvature. `inward` is a unit vector
// toward its centre.
pub data Circle { origin: Point, inward: Point, curvature: F64 }

// Any circle gives true bounds, so a line stands in if the points don't make one.
pub fn Circle.through(first: Point, middle: Point, last: Point) -> Circle {
  (before, after) = (middle.minus(first), last.minus(middle))
  ahead = before.times(after.dot(after)).plus(after.times(before.dot(before)))
  if not (ahead.length() > 1e-6) {
    return Circle { origin: middle, inward: Point { x: 0.0, y: 1.0 }, curvature: 0.0 }
  }

  // The length of `ahead` is the product of the triangle's sides.
  leftward = 2.0 * before.cross(after) / ahead.length()
  Circle {
    origin: middle,
    inward: ahead.unit().turned_left().times(F64(1).copysign(leftward)),
    curvature: leftward.abs(),
  }
}

// A level sorts as the distance inside the circle does, and is nearly the same, but takes no square
// root. It's the difference between the squares of two radii, over the circle's diameter.
pub inline fn Circle.level(self, point: Point) -> F64 {
  offset = point.minus(@origin)
  @inward.dot(offset) - 0.5 * @curvature * offset.dot(offset)
}

// A unit vector that goes round the circle's centre, at this point.
pub fn Circle.way_at(self, point: Point) -> Point {
  inward = @inward.minus(point.minus(@origin).times(@curvature))
  (if inward.length() > 1e-6 { inward.unit() } else { @inward }).turned_left()
}

// The level that's this far inside the circle, or one that nothing reaches if that's past its
// centre.
pub fn Circle.level_at(self, depth: F64) -> F64 {
  if @curvature * depth < 1.0 { depth - 0.5 * @curvature * depth * depth } else { 1.0 / @curvature }
}

// How far inside the circle a level is.
inline fn depth_of(level: F32, curvature: F32) -> F32 {
  2.0 * level / (1.0 + greater(1.0 - 2.0 * curvature * level, 0.0).sqrt())
}

// It stops halfway to the centre, since the square root loses its precision there.
inline fn depth_at_least(level: F32, curvature: F32) -> F32 {
  depth_of(lesser(level, 0.375 / curvature), curvature)
}

pub data Levels { low: F64, high: F64 }

pub fn Levels.middle(self) -> F64 { (@low + @high) / 2.0 }

inline fn Levels.widened(self, low: F64, high: F64) -> Levels {
  Levels { low: if low < @low { low } else { @low }, high: if high > @high { high } else { @high } }
}

// A straight line cuts inside its ends by no more than this.
fn Circle.sag(self, length_squared: F64) -> F64 { @curvature * length_squared / 8.0 }

inline fn Circle.levels_of_line(self, start: Point, end: Point) -> Levels {
  (first, last, way) = (@level(start), @level(end), end.minus(start))
  ends = Levels { low: first, high: first }.widened(last, last)
  sag = @sag(way.dot(way))
  lean = ends.high - ends.low
  if lean >= 4.0 * sag { return ends }
  Levels { ..ends, high: (first + last) / 2.0 + sag + lean * lean / (16.0 * sag) }
}

const half_lanes = lanes / 2

// All of the stretch is between these levels. `longest` is the length of its longest whole segment.
pub inline fn Circle.levels_of(self, track: Track, stretch: Stretch, longest: F64) -> Levels {
  if stretch.first == stretch.last { return @levels_of_line(stretch.start, stretch.end) }

  xs = track.xs[stretch.first + 1..stretch.last + 1]
  ys = track.ys[stretch.first + 1..stretch.last + 1]
  var joins = Levels { low: F64.infinity(), high: -F64.infinity() }
  if xs.size < half_lanes {
    for i in 0..xs.size {
      level = @level(Point { x: xs[i], y: ys[i] })
      joins = joins.widened(level, level)
    }
  } else {
    var lows = [joins.low; half_lanes], highs = [joins.high; half_lanes]
    for next in 0..xs.size by half_lanes {
      at = min(next, xs.size - half_lanes)
      for k in 0..half_lanes {
        level = @level(Point { x: xs[at + k], y: ys[at + k] })
        lows[k] = if level < lows[k] { level } else { lows[k] }
        highs[k] = if level > highs[k] { level } else { highs[k] }
      }
    }

    for k in 0..half_lanes { joins = joins.widened(lows[k], highs[k]) }
  }

  head = @levels_of_line(stretch.start, Point { x: xs[0], y: ys[0] })
  tail = @levels_of_line(Point { x: xs[xs.size - 1], y: ys[xs.size - 1] }, stretch.end)
  head.widened(tail.low, tail.high).widened(joins.low, joins.high + @sag(longest * longest))
}

// Up to 16 shapes, side by side. Each overhang is a share of its pivot spacing.
pub data Shapes { pivots: Row = zeros, overhang: Row = zeros, half_width: Row = zeros }

pub fn Shapes.of(shapes: [Shape]) -> Shapes {
  require shapes.size <= lanes

  var rows = Shapes {}
  for k, shape in shapes {
    rows.pivots[k] = F32(shape.pivots)
    rows.overhang[k] = F32(shape.overhang / shape.pivots)
    rows.half_width[k] = F32(shape.half_width())
  }

  rows
}

// How far inside a circle each body's innermost and outermost parts can be. `corner` is the level
// of the outermost. It would rise at the rate `taper`, at first, if the body were pared down all
// round.
pub data Band { inner: Row, outer: Row, corner: Row, taper: Row }

// The band that the bodies keep to while their pivots are between the levels.
pub inline fn Circle.band(self, shapes: Shapes, levels: Levels) -> Band {
  (curvature, low, high) = (F32(@curvature), F32(levels.low), F32(levels.high))
  var inner = zeros, outer = zeros, corner = zeros, taper = zeros
  for k in 0..lanes {
    (overhang, half_width) = (shapes.overhang[k], shapes.half_width[k])

    // At a share c of the way between the pivots, the body's centre line is c * (1 - c) * bow
    // inside the level that's between theirs.
    bow = 0.5 * curvature * shapes.pivots[k] * shapes.pivots[k]
    innermost = high + greater(0.25 * bow, overhang * (high - low - bow))
    inner[k] = depth_of(innermost, curvature) + half_width

    // A corner is farther out than the end of that line, by less if the body lies at a slant.
    end = low - overhang * (high - low + (1.0 + overhang) * bow)
    squareness = greater(1.0 - 2.0 * curvature * (low + 0.25 * bow), 0.0).sqrt()
    corner[k] = end - half_width * (squareness + 0.5 * curvature * half_width)
    outer[k] = depth_at_least(corner[k], curvature)
    taper[k] = squareness + curvature * ((0.5 + overhang) * shapes.pivots[k] + half_width)
  }

  Band { inner, outer, corner, taper }
}

// No body is nearer than this to a point whose level is outside the given ones.
pub inline fn Band.floors(self, circle: Circle, clear: Levels) -> Row {
  curvature = F32(circle.curvature)
  inside = depth_at_least(F32(clear.high), curvature)
  outside = depth_of(F32(clear.low), curvature)
  var floors = zeros
  for k in 0..lanes {
    // A point that a corner strikes is only as deep as what's pared off to miss it.
    (struck, taper) = (F32(clear.low) - @corner[k], @taper[k])
    pared = 2.0 * struck / (taper + greater(taper * taper - 4.0 * curvature * struck, 0.0).sqrt())
    floors[k] = lesser(inside - @inner[k], if struck > 0.0 { -pared } else { @outer[k] - outside })
  }

  floors
}

// No body is nearer than this to one that keeps between `inner` and `outer`.
pub inline fn Band.floors_to_body(self, inner: F32, outer: F32) -> Row {
  var floors = zeros
  for k in 0..lanes { floors[k] = greater(outer - @inner[k], @outer[k] - inner) }
  floors
}
