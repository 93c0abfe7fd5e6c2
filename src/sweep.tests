import ./plain { Line, at }
import ./samples { Build, Wander, circle, coach, track_of }

// The README promises this.
const tolerance = 0.005

// Tries a limit just above the plain gap, one just below it, and one that's far above.
fn expect_plain_gap(expected: F64, nearest: fn(F64) -> Approach?) {
  expect nearest(expected - tolerance) is none
  for limit in [expected + tolerance, expected + 500.0] {
    expect nearest(limit) is some(found) and found.gap.is_near(expected, tolerance)
  }
}

fn expect_plain_point_gap(line: Line, shape: Shape, step: F64, points: [Point]) {
  sweep = Sweep(track_of(line), shape, step)
  cloud = Cloud(points)
  expected = plain.smallest_point_gap(line.bodies(shape, step), points)
  expect_plain_gap(expected, limit => sweep.nearest_point(cloud, limit))

  // The place that's reported is one of the points, and has the gap that's reported.
  some(found) = sweep.nearest_point(cloud, expected + 1.0) else panic("it was found above")
  expect points.any(point => plain.distance(point, found.point) < 0.001)
  expect plain.point_gap(found.body, found.point).is_near(found.gap, tolerance)
}

test "a coach's middle cuts inside a curve, and its ends swing out, as the formulas say" {
  sweep = Sweep(track_of(circle(400.0, 2000)), coach, 0.25)
  centre_radius = (400.0 * 400.0 - 100.0 * 100.0).sqrt()
  inside = sweep.nearest_point(Cloud([at(0.0, 365.0)]), 10.0)
  expect inside is some(middle) and middle.gap.is_near(centre_radius - 18.0 - 365.0, tolerance)
  outside = sweep.nearest_point(Cloud([at(-435.0, 0.0)]), 10.0)
  expect outside is some(end)
    and end.gap.is_near(435.0 - (centre_radius + 18.0).hypot(140.0), tolerance)
}

type Scatter = List<(i8, i8)> where it.size > 0

test "gaps to scattered points match the plain version" (
  wander: Wander,
  build: Build,
  scatter: Scatter,
  is_far_away: Bool,
) {
  start = if is_far_away { at(987_654.321, -876_543.21) } else { at(0.0, 0.0) }
  points = scatter.map(((x, y)) => at(start.x + F64(x) * 3.1, start.y + F64(y) * 3.1))
  expect_plain_point_gap(wander.line(start), build.shape(), 4.0, points)
}

test "gaps to a row of points beside the track match the plain version" (
  wander: Wander,
  build: Build,
  aside: i8,
) {
  line = wander.line(at(0.0, 0.0))
  points = line.bodies(Shape { ..coach, pivots: 5.0 }, 9.0).map(
    body => at(
      body.centre.x - body.axis.y * F64(aside) / 2.0,
      body.centre.y + body.axis.x * F64(aside) / 2.0,
    )
  )

  expect_plain_point_gap(line, build.shape(), 6.0, points)
}

test "the nearest point is found in every lane, at every position" {
  // One end of the coach is at 240.0 + position, and nothing else comes as near.
  position = F64(each(1..35))
  line = Line { points: [at(0.0, 0.0), at(200.0 + position, 0.0)] }
  points = List.filled_by(35, i => at(243.0 + position, 18.0 + (F64(i) - position).abs()))
  expect_plain_point_gap(line, coach, 1.001, points)
}

test "points that are far apart keep their precision" {
  line = Line { points: [at(0.0, 0.0), at(300.0, 0.0)] }
  expect_plain_point_gap(line, coach, 5.0, [at(-999_999.9, 999_999.9), at(150.01, 20.017)])
}

test "the largest vehicle keeps its precision" {
  giant = Shape { pivots: 3000.0, overhang: 5000.0, width: 5000.0 }
  line = Line { points: [at(0.3, 0.7), at(1500.1, 1400.9), at(2400.7, 2700.3)] }
  points = List.filled_by(40, i => at(F64(i) * 61.37 + 3000.0, 9000.0 - F64(i) * 7.77))
  expect_plain_point_gap(line, giant, 10.0, points)
}

test "gaps between passing vehicles match the plain version" (
  wanders: [Wander; 2],
  builds: [Build; 2],
  x: i8,
  y: i8,
  is_alongside: Bool,
) {
  first = wanders[0].line(at(0.0, 0.0))
  second = wanders[if is_alongside { 0 } else { 1 }].line(at(F64(x), F64(y) + 60.0))
  (shape, other_shape) = (builds[0].shape(), builds[1].shape())
  (sweep, other) = (Sweep(track_of(first), shape, 10.0), Sweep(track_of(second), other_shape, 10.0))
  expected = plain.smallest_body_gap(first.bodies(shape, 10.0), second.bodies(other_shape, 10.0))
  expect_plain_gap(expected, limit => sweep.nearest_body(other, limit))
  expect_plain_gap(expected, limit => other.nearest_body(sweep, limit))
}

test "on a double curve, the inner coach's end meets the outer one's middle" {
  inner = Sweep(track_of(circle(400.0, 2000)), coach, 0.5)
  outer = Sweep(track_of(circle(460.0, 2000)), coach, 0.5)
  end_radius = ((400.0 * 400.0 - 100.0 * 100.0).sqrt() + 18.0).hypot(140.0)
  middle_radius = (460.0 * 460.0 - 100.0 * 100.0).sqrt() - 18.0
  expect inner.nearest_body(outer, 10.0) is some(found)
    and found.gap.is_near(middle_radius - end_radius, tolerance)
    and found.point.length().is_near(end_radius, tolerance)
}

test "bodies that cross overlap, though no corner of one is inside the other" {
  across = Sweep(track_of(Line { points: [at(-101.0, 0.0), at(101.0, 0.0)] }), coach, 1.0)
  up = Sweep(track_of(Line { points: [at(0.0, -101.0), at(0.0, 101.0)] }), coach, 1.0)
  expect across.nearest_body(up, 1.0)?.gap == -158.0
}

test "on one route, the gap between vehicles that aren't following matches the plain version" (
  builds: [Build; 2],
  extra: u8,
  is_loop: Bool,
) {
  line = Line { points: circle(130.0, 20).points[..if is_loop { 21 } else { 19 }], is_loop }
  shapes = builds.map(build => build.shape())
  lap = plain.length(line.points)
  within = 150.3 + F64(extra)
  (bodies, others) = (line.bodies(shapes[0], 10.0), line.bodies(shapes[1], 10.0))
  var expected = F64.infinity()
  for i, body in bodies {
    here = shapes[0].pivots / 2.0 + line.travel(shapes[0]) * F64(i) / F64(bodies.size - 1)
    for k, other in others {
      there = shapes[1].pivots / 2.0 + line.travel(shapes[1]) * F64(k) / F64(others.size - 1)
      apart = (here - there).abs()
      if apart < within or (is_loop and (lap - apart).abs() < within) { continue }
      expected = min(expected, plain.body_gap(body, other))
    }
  }

  sweeps = shapes.map(shape => Sweep(track_of(line), shape, 10.0))
  following = Following { within, lap: if is_loop { lap } else { none } }
  if expected.is_finite() {
    expect_plain_gap(expected, limit => sweeps[0].nearest_body(sweeps[1], limit, following))
  } else {
    expect sweeps[0].nearest_body(sweeps[1], 1000.0, following) is none
  }
}
