// The plain version, which the tests compare the program with. It's slow and obvious, works in
// 64-bit floats, and shares only record types with the program.
import ./geometry { Point, Rectangle }
import ./layout { Form, Layout, Object, Run }
import ./shape { Shape }

pub fn at(x: F64, y: F64) -> Point { Point { x, y } }

pub fn distance(a: Point, b: Point) -> F64 { (a.x - b.x).hypot(a.y - b.y) }

fn between(a: Point, b: Point, share: F64) -> Point {
  at(a.x + (b.x - a.x) * share, a.y + (b.y - a.y) * share)
}

// Anticlockwise, from the front left.
pub fn corners(body: Rectangle) -> [Point; 4] {
  (length, width) = (body.half_length, body.half_width)
  [
    corner_at(body, length, width),
    corner_at(body, -length, width),
    corner_at(body, -length, -width),
    corner_at(body, length, -width),
  ]
}

fn corner_at(body: Rectangle, ahead: F64, left: F64) -> Point {
  at(
    body.centre.x + ahead * body.axis.x - left * body.axis.y,
    body.centre.y + ahead * body.axis.y + left * body.axis.x,
  )
}

pub fn distance_to_line(point: Point, a: Point, b: Point) -> F64 {
  dx = b.x - a.x
  dy = b.y - a.y
  share = ((point.x - a.x) * dx + (point.y - a.y) * dy) / (dx * dx + dy * dy)
  distance(point, between(a, b, share.clamp(0.0, 1.0)))
}

// How far a point is to the left of the line through a and b.
fn leftward(point: Point, a: Point, b: Point) -> F64 {
  ((b.x - a.x) * (point.y - a.y) - (b.y - a.y) * (point.x - a.x)) / distance(a, b)
}

// The distance from a point to the outline of a body. It's negative inside.
pub fn point_gap(body: Rectangle, point: Point) -> F64 {
  outline = corners(body)
  var nearest = F64.infinity(), is_inside = true
  for i, a in outline {
    b = outline[(i + 1) % 4]
    nearest = min(nearest, distance_to_line(point, a, b))
    if leftward(point, a, b) < 0.0 { is_inside = false }
  }

  if is_inside { -nearest } else { nearest }
}

// The distance between two bodies. If they overlap, it's minus the shortest move that parts them.
pub fn body_gap(first: Rectangle, second: Rectangle) -> F64 {
  var nearest = F64.infinity(), overlap = F64.infinity()
  for (one, other) in [(first, second), (second, first)] {
    outline = corners(one)
    for i, a in outline {
      b = outline[(i + 1) % 4]
      var deepest = -F64.infinity()
      for corner in corners(other) {
        nearest = min(nearest, distance_to_line(corner, a, b))
        deepest = max(deepest, leftward(corner, a, b))
      }

      overlap = min(overlap, deepest)
    }
  }

  if overlap > 0.0 { -overlap } else { nearest }
}

pub fn length(line: [Point]) -> F64 {
  var total = 0.0
  for i in 1..line.size { total += distance(line[i - 1], line[i]) }
  total
}

// Past its end, the line goes straight on.
fn point_along(line: [Point], along: F64) -> Point {
  var left = along, i = 1
  while i + 1 < line.size and left > distance(line[i - 1], line[i]) {
    left -= distance(line[i - 1], line[i])
    i += 1
  }

  between(line[i - 1], line[i], left / distance(line[i - 1], line[i]))
}

// Finds the other pivot by halving. With less than a right angle of track between the pivots, it's
// no more than the square root of 2 times their spacing along the line.
fn other_pivot_along(line: [Point], along: F64, pivots: F64) -> F64 {
  pivot = point_along(line, along)
  var low = along + pivots, high = along + 1.42 * pivots
  for _ in 0..36 {
    middle = (low + high) / 2.0
    if distance(pivot, point_along(line, middle)) < pivots { low = middle } else { high = middle }
  }

  low
}

// A centre line. A loop's last point is the same as its first.
pub data Line { points: List<Point>, is_loop: Bool = false }

// The longest pivot spacing that never has a right angle of track between the pivots. For that,
// they would have to reach from one segment to a later one, and past every point on the way.
pub fn Line.longest_pivots(self) -> F64 {
  line = if @is_loop { @points + @points[1..] } else { @points }
  var longest = F64.infinity()
  for rear in 1..line.size - 1 {
    var reach = 0.0, turn = 0.0
    for i in rear..line.size - 1 {
      reach = max(reach, distance(line[rear], line[i]))
      turn += turn_at(line[i - 1], line[i], line[i + 1])
      if turn.abs().to_degrees() >= 89.99995 { longest = min(longest, reach) }
    }
  }

  longest
}

// In radians, and positive to the left.
fn turn_at(before: Point, corner: Point, after: Point) -> F64 {
  (a, b) =
    (at(corner.x - before.x, corner.y - before.y), at(after.x - corner.x, after.y - corner.y))
  (a.x * b.y - a.y * b.x).atan2(a.x * b.x + a.y * b.y)
}

// How far the rear pivot rolls.
pub fn Line.travel(self, shape: Shape) -> F64 {
  length(@points)
    - if @is_loop { 0.0 } else { other_pivot_along(@points.reversed(), 0.0, shape.pivots) }
}

// The body when its rear pivot has rolled this far.
pub fn Line.seat(self, shape: Shape, along: F64) -> Rectangle {
  line = if @is_loop { @points + @points[1..] } else { @points }
  rear = point_along(line, along)
  front = point_along(line, other_pivot_along(line, along, shape.pivots))
  angle = (front.y - rear.y).atan2(front.x - rear.x)
  Rectangle {
    centre: between(rear, front, 0.5),
    axis: at(angle.cos(), angle.sin()),
    half_length: shape.pivots / 2.0 + shape.overhang,
    half_width: shape.width / 2.0,
  }
}

// The body at every tested position.
pub fn Line.bodies(self, shape: Shape, step: F64) -> List<Rectangle> {
  travel = @travel(shape)
  count = (travel / step).ceil().to_int() else panic("not finite")
  List.filled_by(count + 1, i => @seat(shape, travel * F64(i) / F64(count)))
}

pub fn smallest_point_gap(bodies: [Rectangle], points: [Point]) -> F64 {
  var smallest = F64.infinity()
  for body in bodies {
    for point in points { smallest = min(smallest, point_gap(body, point)) }
  }

  smallest
}

pub fn smallest_body_gap(bodies: [Rectangle], others: [Rectangle]) -> F64 {
  var smallest = F64.infinity()
  for body in bodies {
    for other in others { smallest = min(smallest, body_gap(body, other)) }
  }

  smallest
}

// A length that's within a millionth of a step of a whole number of them counts as that number.
pub fn points_along(a: Point, b: Point, step: F64) -> List<Point> {
  count = max(distance(a, b) / step - 1e-6, 1.0).ceil().to_int() else panic("not finite")
  List.filled_by(count + 1, i => between(a, b, F64(i) / F64(count)))
}

// True if the line from a to b and the one from c to d go through each other.
fn intersect(a: Point, b: Point, c: Point, d: Point) -> Bool {
  leftward(c, a, b) * leftward(d, a, b) < 0.0 and leftward(a, c, d) * leftward(b, c, d) < 0.0
}

// True if a move takes part of the edge from `start` to `end` over this line. The edge sweeps a
// parallelogram, which the line has to enter or start in. A loose point has the same two ends.
fn Line.is_crossed(self, start: Point, end: Point, move: Point) -> Bool {
  swept = [start, end, at(end.x + move.x, end.y + move.y), at(start.x + move.x, start.y + move.y)]
  for i in 1..@points.size {
    for k in 0..4 {
      if intersect(@points[i - 1], @points[i], swept[k], swept[(k + 1) % 4]) { return true }
    }
  }

  intersect(start, end, @points[0], at(@points[0].x - move.x, @points[0].y - move.y))
}

// A post counts as 72 spokes.
pub fn Line.is_crossed_by(self, form: Form, move: Point) -> Bool {
  match form {
    :post(centre, radius) => List.filled_by(72, i => F64(5 * i).to_radians()).any(angle => {
      @is_crossed(
        centre,
        at(centre.x + radius * angle.cos(), centre.y + radius * angle.sin()),
        move,
      )
    })
    :edge(points) =>
      List.filled_by(points.size - 1, i => i).any(i => @is_crossed(points[i], points[i + 1], move))
    :points(scan) => scan.pieces.flatten().any(dot => @is_crossed(dot.point(), dot.point(), move))
  }
}

// A tier or an object, from its underside to its top. The tests' heights are whole quarters of a
// millimetre, which floats hold exactly.
pub data Slab { low: F64, high: F64, width: F64 = 0.0 }

pub fn in_mm(height: Int) -> F64 { F64(height) / 1e9 }

pub fn slabs_of(plan: Layout, run: Run) -> List<Slab> {
  (vehicle, rails) = (plan.vehicles[run.vehicle], plan.routes[run.route].rails)
  var slabs = List<Slab>(), low = in_mm(rails.low)
  if vehicle.tiers.is_empty() {
    slabs.push(Slab { low, high: F64.infinity(), width: vehicle.shape.width })
  }

  for tier in vehicle.tiers {
    slabs.push(Slab { low, high: in_mm(rails.high) + in_mm(tier.top), width: tier.width })
    low = in_mm(rails.low) + in_mm(tier.top)
  }

  slabs
}

pub fn slab_of(object: Object) -> Slab {
  heights = object.heights else return Slab { low: -F64.infinity(), high: F64.infinity() }
  Slab { low: in_mm(heights.low), high: in_mm(heights.high) }
}

pub fn pass(one: Slab, other: Slab, gap: F64) -> Bool {
  space = max(one.low - other.high, other.low - one.high)
  space >= gap and space > 0.0
}

pub fn Slab.of_body(self, body: Rectangle) -> Rectangle {
  Rectangle { ..body, half_width: @width / 2.0 }
}
