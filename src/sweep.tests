import ./plain { Line, at }
import ./samples { Build, Wander, circle, coach, track_of, expect_plain_gap, tolerance }

test "gaps between passing vehicles match the plain version" (
  wanders: [Wander; 2],
  builds: [Build; 2],
  x: i8,
  y: i8,
  is_alongside: Bool,
) {
  first = wanders[0].line(at(0.0, 0.0))
  second = wanders[if is_alongside { 0 } else { 1 }].line(at(F64(x), F64(y) + 60.0))
  (shape, other_shape) = (builds[0].shape(), builds[1].shape())
  (sweep, other) = (Sweep(track_of(first), shape, 10.0), Sweep(track_of(second), other_shape, 10.0))
  expected = plain.smallest_body_gap(first.bodies(shape, 10.0), second.bodies(other_shape, 10.0))
  expect_plain_gap(expected, limit => sweep.nearest_body(other, limit))
  expect_plain_gap(expected, limit => other.nearest_body(sweep, limit))
}

test "on a double curve, the inner coach's end meets the outer one's middle" {
  inner = Sweep(track_of(circle(400.0, 2000)), coach, 0.5)
  outer = Sweep(track_of(circle(460.0, 2000)), coach, 0.5)
  end_radius = ((400.0 * 400.0 - 100.0 * 100.0).sqrt() + 18.0).hypot(140.0)
  middle_radius = (460.0 * 460.0 - 100.0 * 100.0).sqrt() - 18.0
  expect inner.nearest_body(outer, 10.0) is some(found)
    and found.gap.is_near(middle_radius - end_radius, tolerance)
    and found.point.length().is_near(end_radius, tolerance)
}

test "bodies that cross overlap, though no corner of one is inside the other" {
  across = Sweep(track_of(Line { points: [at(-101.0, 0.0), at(101.0, 0.0)] }), coach, 1.0)
  up = Sweep(track_of(Line { points: [at(0.0, -101.0), at(0.0, 101.0)] }), coach, 1.0)
  expect across.nearest_body(up, 1.0)?.gap == -158.0
}

test "on one route, the gap between vehicles that aren't following matches the plain version" (
  builds: [Build; 2],
  extra: u8,
  is_loop: Bool,
) {
  line = Line { points: circle(130.0, 20).points[..if is_loop { 21 } else { 19 }], is_loop }
  shapes = builds.map(build => build.shape())
  lap = plain.length(line.points)
  within = 150.3 + F64(extra)
  (bodies, others) = (line.bodies(shapes[0], 10.0), line.bodies(shapes[1], 10.0))
  var expected = F64.infinity()
  for i, body in bodies {
    here = shapes[0].pivots / 2.0 + line.travel(shapes[0]) * F64(i) / F64(bodies.size - 1)
    for k, other in others {
      there = shapes[1].pivots / 2.0 + line.travel(shapes[1]) * F64(k) / F64(others.size - 1)
      apart = (here - there).abs()
      if apart < within or (is_loop and (lap - apart).abs() < within) { continue }
      expected = min(expected, plain.body_gap(body, other))
    }
  }

  sweeps = shapes.map(shape => Sweep(track_of(line), shape, 10.0))
  following = Following { within, lap: if is_loop { lap } else { none } }
  if expected.is_finite() {
    expect_plain_gap(expected, limit => sweeps[0].nearest_body(sweeps[1], limit, following))
  } else {
    expect sweeps[0].nearest_body(sweeps[1], 1000.0, following) is none
  }
}
