// Points and rectangles on the plan. Every length in this program is in millimetres.

// A place, or the way from one place to another.
pub data Point { x: F64, y: F64 }

pub const no_move = Point { x: 0.0, y: 0.0 }

pub fn Point.plus(self, other: Point) -> Point { Point { x: @x + other.x, y: @y + other.y } }
pub fn Point.minus(self, other: Point) -> Point { Point { x: @x - other.x, y: @y - other.y } }
pub fn Point.times(self, factor: F64) -> Point { Point { x: @x * factor, y: @y * factor } }
pub fn Point.dot(self, other: Point) -> F64 { @x * other.x + @y * other.y }

// Positive if `other` points to the left of self.
pub fn Point.cross(self, other: Point) -> F64 { @x * other.y - @y * other.x }

pub fn Point.turned_left(self) -> Point { Point { x: -@y, y: @x } }
pub fn Point.length(self) -> F64 { @dot(self).sqrt() }
pub fn Point.distance_to(self, other: Point) -> F64 { other.minus(self).length() }
pub fn Point.unit(self) -> Point { @times(1.0 / @length()) }

// In radians, anticlockwise from the x axis.
pub fn Point.angle(self) -> F64 { @y.atan2(@x) }

// A vehicle's body at one position, or a bound around many bodies or points. `axis` is a unit
// vector along its length.
pub data Rectangle { centre: Point, axis: Point, half_length: F64, half_width: F64 }

// Gives a point in the rectangle's own frame, where x is ahead of its centre and y is to the left.
pub fn Rectangle.local(self, point: Point) -> Point {
  offset = point.minus(@centre)
  Point { x: @axis.dot(offset), y: @axis.cross(offset) }
}

// Undoes `local`.
pub fn Rectangle.on_plan(self, local: Point) -> Point {
  @centre.plus(@axis.times(local.x)).plus(@axis.turned_left().times(local.y))
}

// The distance from the outline to a point. It's negative inside.
pub fn Rectangle.gap_to(self, point: Point) -> F64 {
  local = @local(point)
  past = Point { x: local.x.abs() - @half_length, y: local.y.abs() - @half_width }
  if past.x > 0.0 and past.y > 0.0 { past.length() } else { max(past.x, past.y) }
}

pub fn Rectangle.corners(self) -> [Point; 4] {
  [
    @on_plan(Point { x: @half_length, y: @half_width }),
    @on_plan(Point { x: -@half_length, y: @half_width }),
    @on_plan(Point { x: -@half_length, y: -@half_width }),
    @on_plan(Point { x: @half_length, y: -@half_width }),
  ]
}

// How far the rectangle extends from its centre along a unit vector.
pub fn Rectangle.extent(self, direction: Point) -> F64 {
  @half_length * @axis.dot(direction).abs() + @half_width * @axis.cross(direction).abs()
}

// The widest clear strip between two rectangles that's parallel to a side of one. It's never more
// than the gap between anything in one and anything in the other. If they overlap, it's minus the
// shortest move that parts them.
pub inline fn Rectangle.separation(self, other: Rectangle) -> F64 {
  (cos, sin) = (@axis.dot(other.axis).abs(), @axis.cross(other.axis).abs())
  greater(@strip_to(other, cos, sin), other.strip_to(self, cos, sin))
}

// The wider strip that's parallel to a side of self, given the angle between the two.
inline fn Rectangle.strip_to(self, other: Rectangle, cos: F64, sin: F64) -> F64 {
  centre = @local(other.centre)
  greater(
    centre.x.abs() - @half_length - (other.half_length * cos + other.half_width * sin),
    centre.y.abs() - @half_width - (other.half_length * sin + other.half_width * cos),
  )
}

// This is one instruction, where `max` takes several to pass on a NaN.
inline fn greater(a: F64, b: F64) -> F64 {
  if a > b { a } else { b }
}

// A rectangle with no size.
pub fn dot_at(centre: Point) -> Rectangle {
  Rectangle { centre, axis: Point { x: 1.0, y: 0.0 }, half_length: 0.0, half_width: 0.0 }
}

// The smallest rectangle along `axis` that holds all of the parts.
pub fn enclose(parts: [Rectangle], axis: Point) -> Rectangle {
  require parts.size > 0

  frame = Rectangle { ..parts[0], axis }
  var back = 0.0, front = 0.0, right = 0.0, left = 0.0
  for part in parts {
    centre = frame.local(part.centre)
    along = part.extent(axis)
    across = part.extent(axis.turned_left())
    back = min(back, centre.x - along)
    front = max(front, centre.x + along)
    right = min(right, centre.y - across)
    left = max(left, centre.y + across)
  }

  Rectangle {
    centre: frame.on_plan(Point { x: (back + front) / 2.0, y: (right + left) / 2.0 }),
    axis,
    half_length: (front - back) / 2.0,
    half_width: (left - right) / 2.0,
  }
}

// Encloses the parts, along their own direction or the line from first to last if that's tighter.
pub fn bound(parts: [Rectangle]) -> Rectangle {
  require parts.size > 0

  (first, last) = (parts[0], parts[parts.size - 1])
  between_axes = first.axis.plus(last.axis.times(F64(1).copysign(first.axis.dot(last.axis))))
  along_axes = enclose(parts, between_axes.unit())
  chord = last.centre.minus(first.centre)
  if chord.length() < 1e-6 { return along_axes }

  along_chord = enclose(parts, chord.unit())
  if quarter_area(along_chord) < quarter_area(along_axes) { along_chord } else { along_axes }
}

fn quarter_area(rectangle: Rectangle) -> F64 { rectangle.half_length * rectangle.half_width }
