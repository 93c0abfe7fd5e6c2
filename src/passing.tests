import random
import ./plain { Line, at }
import ./samples {
  Build, Measured, Wander, any_line, any_motions, any_neighbour, blur_mm, bodies_in, circle, coach,
  expect_plain_gap, tolerance, track_of,
}
import ./shape { Shape }

fn nearest(
  first: Line,
  shape: Shape,
  second: Line,
  other_shape: Shape,
  step: F64,
  limit: F64,
  within: F64 = 0.0,
) -> Approach? {
  (track, other_track) = (track_of(first), track_of(second))
  (one, other) = (Motion(track, shape, step), Motion(other_track, other_shape, step))
  room = limit - one.steps.allowance - other.steps.allowance
  meetings(Convoy([one]), Convoy([other]), room, (_, _) => within).first()?.approach
}

test "gaps between passing vehicles match the plain version" (
  wanders: [Wander; 2],
  builds: [Build; 2],
  x: i8,
  y: i8,
  is_alongside: Bool,
) {
  first = wanders[0].line(at(0.0, 0.0))
  second = wanders[if is_alongside { 0 } else { 1 }].line(at(F64(x), F64(y) + 60.0))
  (shape, other_shape) = (builds[0].shape(), builds[1].shape())
  expected = plain.smallest_body_gap(first.bodies(shape, 10.0), second.bodies(other_shape, 10.0))
  expect_plain_gap(expected, limit => nearest(first, shape, second, other_shape, 10.0, limit))
  expect_plain_gap(expected, limit => nearest(second, other_shape, first, shape, 10.0, limit))
}

test "on a double curve, the inner coach's end meets the outer one's middle" {
  (inner, outer) = (circle(400.0, 2000), circle(460.0, 2000))
  end_radius = ((400.0 * 400.0 - 100.0 * 100.0).sqrt() + 18.0).hypot(140.0)
  middle_radius = (460.0 * 460.0 - 100.0 * 100.0).sqrt() - 18.0
  expect nearest(inner, coach, outer, coach, 0.5, 10.0) is some(found)
    and found.gap.is_near(middle_radius - end_radius, tolerance)
    and found.point.length().is_near(end_radius, tolerance)
}

test "bodies that cross overlap, though no corner of one is inside the other" {
  across = Line { points: [at(-101.0, 0.0), at(101.0, 0.0)] }
  up = Line { points: [at(0.0, -101.0), at(0.0, 101.0)] }
  expect nearest(across, coach, up, coach, 1.0, 1.0)?.gap == -158.0
}

test "on one route, the gap between vehicles that aren't following matches the plain version" (
  builds: [Build; 2],
  extra: u8,
  is_loop: Bool,
) {
  line = Line { points: circle(130.0, 20).points[..if is_loop { 21 } else { 19 }], is_loop }
  shapes = builds.map(build => build.shape())
  lap = plain.length(line.points)
  within = 150.3 + F64(extra)
  (bodies, others) = (line.bodies(shapes[0], 10.0), line.bodies(shapes[1], 10.0))
  var expected = F64.infinity()
  for i, body in bodies {
    here = shapes[0].pivots / 2.0 + line.travel(shapes[0]) * F64(i) / F64(bodies.size - 1)
    for k, other in others {
      there = shapes[1].pivots / 2.0 + line.travel(shapes[1]) * F64(k) / F64(others.size - 1)
      apart = (here - there).abs()
      if apart < within or (is_loop and (lap - apart).abs() < within) { continue }
      expected = min(expected, plain.body_gap(body, other))
    }
  }

  if expected.is_finite() {
    expect_plain_gap(
      expected,
      limit => nearest(line, shapes[0], line, shapes[1], 10.0, limit, within),
    )
  } else {
    expect nearest(line, shapes[0], line, shapes[1], 10.0, 1000.0, within) is none
  }
}

// Seats and measures every pair of positions that aren't following each other.
fn smallest_gap(first: Motion, second: Motion, within: F64) -> F64 {
  others = List.filled_by(second.steps.count + 1, k => second.body(k))
  lap = if first.track.is_loop { first.track.length } else { F64.infinity() }
  var smallest = F64.infinity()
  for i in 0..=first.steps.count {
    body = first.body(i)
    for k, other in others {
      apart = (first.middle(i) - second.middle(k)).abs()
      if apart < within or (lap - apart).abs() < within { continue }
      if body.separation(other) < smallest { smallest = min(smallest, plain.body_gap(body, other)) }
    }
  }

  smallest
}

fn expect_every_pair(
  lines: [Line; 2],
  builds: [Build; 2],
  step: F64,
  room: F64,
  is_one_route: Bool,
) {
  (track, other_track) = (track_of(lines[0]), track_of(lines[1]))
  shapes = builds.map(build => build.shape()).sorted_by(shape => -shape.pivots)
  first = Convoy(shapes.map(shape => Motion(track, shape, step))) catch _ { return }
  second = Convoy(shapes.map(shape => Motion(other_track, shape, step))) catch _ { return }
  found = meetings(first, second, room, (i, k) => {
    if is_one_route { following_distance(first.members[i], second.members[k]) } else { 0.0 }
  })

  for i, one in first.members {
    for k, other in second.members {
      limit = room + one.steps.allowance + other.steps.allowance
      gap = smallest_gap(
        one,
        other,
        if is_one_route { following_distance(one, other) } else { 0.0 },
      )
      match found.filter(meeting => meeting.first == i and meeting.second == k) {
        [] => expect gap > limit - tolerance
        [meeting] => expect meeting.approach.gap.is_near(gap, tolerance)
        else => panic("it's listed twice")
      }
    }
  }
}

test "every pair from two convoys gets its smallest gap on a double track" (
  measured: Measured,
  builds: [Build; 2],
  aside: i8,
) {
  set_time_limit(120s)
  expect_every_pair([measured.line(0.0), measured.line(F64(aside) * 0.7)], builds, 2.0, 60.0, false)
}

test "every pair from two convoys gets its smallest gap where routes cross or part" (
  measured: [Measured; 2],
  builds: [Build; 2],
) {
  set_time_limit(120s)
  expect_every_pair([measured[0].line(0.0), measured[1].line(20.0)], builds, 2.0, 5.0, false)
}

test "skipping gentle track misses no place where a route passes itself" (
  radius: u8,
  builds: [Build; 2],
  room: u8,
  is_loop: Bool,
) {
  set_time_limit(120s)
  points = circle(70.0 + F64(radius) / 2.0, 20).points[..if is_loop { 21 } else { 20 }]
  line = Line { points, is_loop }
  expect_every_pair([line, line], builds, 5.0, F64(room) / 4.0, true)
}

test "every pair gets its smallest gap on arcs with one centre, even if they're the same track" (
  radius: u8,
  builds: [Build; 2],
  apart: u8,
) {
  set_time_limit(120s)
  size = 150.0 + F64(radius)
  lines = [samples.bend(size), samples.bend(size + F64(apart) / 3.0)]
  expect_every_pair(lines, builds, 2.5, 40.0, false)
}

test "full convoys that overlap are shared out among the cores, and lose no pair" {
  set_time_limit(120s)
  track = track_of(circle(400.0, 60))
  convoy =
    Convoy(List.filled_by(16, i => Motion(track, Shape { ..coach, pivots: 100.0 - F64(i) }, 10.0)))
  expect Contest {
    first: convoy,
    second: convoy,
    farthest: 2.0,
    cutoffs: [[2.0; 16]; 16],
  }.shares_for(near_sections(convoy, convoy, 2.0)) > 1

  found = meetings(convoy, convoy, 2.0, (_, _) => 0.0)
  expect found.size == 256
  for i in 0..16 {
    Meeting { first, second, approach } = found[i * 16 + i * 7 % 16]
    expect approach.gap.is_near(
      smallest_gap(convoy.members[first], convoy.members[second], 0.0),
      tolerance,
    )
  }
}

test "the sections' rectangles and bands hide no gap between two convoys" (seed: u32) {
  var rng = random.new(Int(seed))
  line = any_line(edit rng)
  (track, other_track) = (track_of(line), track_of(any_neighbour(edit rng, line)))
  (ones, others) =
    (any_motions(edit rng, track, 2, 10.0), any_motions(edit rng, other_track, 2, 10.0))
  if ones.is_empty() or others.is_empty() { return }

  (first, second) = (Convoy(ones), Convoy(others))
  for _ in 0..8 {
    (a, b) = (rng.below(first.sections.size), rng.below(second.sections.size))
    (section, other_section) = (first.sections[a], second.sections[b])
    (band, other_band) = Contest { first, second, farthest: 0.0 }.bands(section, other_section)
    for i, one in first.members {
      for k, other in second.members {
        span = section.span(one) else continue
        other_span = other_section.span(other) else continue
        gap = plain.smallest_body_gap(bodies_in(one, span), bodies_in(other, other_span))
        expect F64(other_band.floors_to_body(band.inner[i], band.outer[i])[k]) <= gap + blur_mm
        expect near_sections(first, second, gap + blur_mm).has((a, b))
      }
    }
  }
}
