import ./plain { at }
import ./samples { Oblong }

test "a rectangle's frame has x ahead and y to the left" {
  body = Rectangle { centre: at(10.0, 20.0), axis: at(0.0, 1.0), half_length: 5.0, half_width: 2.0 }
  expect body.local(at(7.0, 24.0)) == at(4.0, 3.0)
  expect body.on_plan(at(4.0, 3.0)) == at(7.0, 24.0)
  expect plain.point_gap(body, at(5.0, 29.0)) == 5.0
  expect plain.point_gap(body, at(10.5, 20.0)) == -1.5
}

test "separation is never more than the gap, and is exact for an overlap" (a: Oblong, b: Oblong) {
  gap = plain.body_gap(a.rectangle(), b.rectangle())
  separation = a.rectangle().separation(b.rectangle())
  expect separation <= gap + 1e-9
  if separation < 0.0 { expect separation.is_near(gap, 1e-9) }
}

test "an enclosing rectangle holds every part" (first: Oblong, rest: List<Oblong>, frame: Oblong) {
  parts = ([first] + rest).map(oblong => oblong.rectangle())
  bound = enclose(parts, frame.rectangle().axis)
  for part in parts {
    for corner in plain.corners(part) { expect plain.point_gap(bound, corner) <= 1e-9 }
  }
}

test "the gap to a point matches the plain version" (a: Oblong, b: Oblong) {
  for point in b.rectangle().corners() {
    expect a.rectangle().gap_to(point).is_near(plain.point_gap(a.rectangle(), point), 1e-9)
  }
}
