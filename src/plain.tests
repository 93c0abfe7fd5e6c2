// The plain version, which the tests compare the program with. It's slow and obvious, works in
// 64-bit floats, and shares only record types with the program.
import arrays
import ./geometry { Point, Rectangle }

pub fn at(x: F64, y: F64) -> Point { Point { x, y } }

pub fn distance(a: Point, b: Point) -> F64 { (a.x - b.x).hypot(a.y - b.y) }

fn between(a: Point, b: Point, share: F64) -> Point {
  at(a.x + (b.x - a.x) * share, a.y + (b.y - a.y) * share)
}

// Anticlockwise, from the front left.
pub fn corners(body: Rectangle) -> [Point; 4] {
  arrays.map(
    [(1.0, 1.0), (-1.0, 1.0), (-1.0, -1.0), (1.0, -1.0)],
    ((ahead, left)) => at(
      body.centre.x + ahead * body.half_length * body.axis.x - left * body.half_width * body.axis.y,
      body.centre.y + ahead * body.half_length * body.axis.y + left * body.half_width * body.axis.x,
    ),
  )
}

pub fn distance_to_line(point: Point, a: Point, b: Point) -> F64 {
  dx = b.x - a.x
  dy = b.y - a.y
  share = ((point.x - a.x) * dx + (point.y - a.y) * dy) / (dx * dx + dy * dy)
  distance(point, between(a, b, share.clamp(0.0, 1.0)))
}

// How far a point is to the left of the line through a and b.
fn leftward(point: Point, a: Point, b: Point) -> F64 {
  ((b.x - a.x) * (point.y - a.y) - (b.y - a.y) * (point.x - a.x)) / distance(a, b)
}

// The distance from a point to the outline of a body. It's negative inside.
pub fn point_gap(body: Rectangle, point: Point) -> F64 {
  outline = corners(body)
  var nearest = F64.infinity(), is_inside = true
  for i, a in outline {
    b = outline[(i + 1) % 4]
    nearest = min(nearest, distance_to_line(point, a, b))
    if leftward(point, a, b) < 0.0 { is_inside = false }
  }

  if is_inside { -nearest } else { nearest }
}

// The distance between two bodies. If they overlap, it's minus the shortest move that parts them.
pub fn body_gap(first: Rectangle, second: Rectangle) -> F64 {
  var nearest = F64.infinity(), overlap = F64.infinity()
  for (one, other) in [(first, second), (second, first)] {
    outline = corners(one)
    for i, a in outline {
      b = outline[(i + 1) % 4]
      var deepest = -F64.infinity()
      for corner in corners(other) {
        nearest = min(nearest, distance_to_line(corner, a, b))
        deepest = max(deepest, leftward(corner, a, b))
      }

      overlap = min(overlap, deepest)
    }
  }

  if overlap > 0.0 { -overlap } else { nearest }
}
