import random
import ./layout { Form }
import ./plain { Line, at }
import ./samples {
  Build, Measured, Wander, any_guide, circle, coach, expect_plain_gap, tolerance, track_of,
}
import ./scan { Dot, Scan }
import ./shape { Shape }

fn loose(points: [Point]) -> Form { :points(Scan.of(points)) }

fn nearest(motion: Motion, solid: Solid, limit: F64) -> Approach? {
  var search = Search()
  target = Target { solid, room: limit - motion.steps.allowance }
  search.approaches(Convoy([motion]), target).first().map(((_, approach)) => approach)
}

fn expect_plain_point_gap(line: Line, shape: Shape, step: F64, points: [Point]) {
  (track, form) = (track_of(line), loose(points))
  (motion, solid) = (Motion(track, shape, step), Solid(form, step, any_guide))
  expected = plain.smallest_point_gap(line.bodies(shape, step), points)
  expect_plain_gap(expected, limit => nearest(motion, solid, limit))

  // The place that's reported is one of the points, and has the gap that's reported.
  some(found) = nearest(motion, solid, expected + 1.0) else panic("it was found above")
  expect points.any(point => plain.distance(point, found.point) < 0.001)
  expect plain.point_gap(found.body, found.point).is_near(found.gap, tolerance)
}

test "a coach's middle cuts inside a curve, and its ends swing out, as the formulas say" {
  track = track_of(circle(400.0, 2000))
  motion = Motion(track, coach, 0.25)
  centre_radius = (400.0 * 400.0 - 100.0 * 100.0).sqrt()
  inside = nearest(motion, Solid(:post(at(0.0, 365.0), 0.0), 0.25, any_guide), 10.0)
  expect inside is some(middle) and middle.gap.is_near(centre_radius - 18.0 - 365.0, tolerance)
  outside = nearest(motion, Solid(:post(at(-435.0, 0.0), 0.0), 0.25, any_guide), 10.0)
  expect outside is some(end)
    and end.gap.is_near(435.0 - (centre_radius + 18.0).hypot(140.0), tolerance)
}

type Scatter = List<(i8, i8)> where it.size > 0

test "gaps to scattered points match the plain version" (
  wander: Wander,
  build: Build,
  scatter: Scatter,
  is_far_away: Bool,
) {
  start = if is_far_away { at(987_654.321, -876_543.21) } else { at(0.0, 0.0) }
  points = scatter.map(((x, y)) => at(start.x + F64(x) * 3.1, start.y + F64(y) * 3.1))
  expect_plain_point_gap(wander.line(start), build.shape(), 4.0, points)
}

test "gaps to a row of points beside the track match the plain version" (
  wander: Wander,
  build: Build,
  aside: i8,
) {
  line = wander.line(at(0.0, 0.0))
  points = line.bodies(Shape { ..coach, pivots: 5.0 }, 9.0).map(
    body => at(
      body.centre.x - body.axis.y * F64(aside) / 2.0,
      body.centre.y + body.axis.x * F64(aside) / 2.0,
    )
  )

  expect_plain_point_gap(line, build.shape(), 6.0, points)
}

test "the nearest point is found in every lane, at every position" {
  // One end of the coach is at 240.0 + position, and nothing else comes as near.
  position = F64(each(1..35))
  line = Line { points: [at(0.0, 0.0), at(200.0 + position, 0.0)] }
  points = List.filled_by(35, i => at(243.0 + position, 18.0 + (F64(i) - position).abs()))
  expect_plain_point_gap(line, coach, 1.001, points)
}

test "points that are far apart keep their precision" {
  line = Line { points: [at(0.0, 0.0), at(300.0, 0.0)] }
  expect_plain_point_gap(line, coach, 5.0, [at(-999_999.9, 999_999.9), at(150.01, 20.017)])
}

test "the largest vehicle keeps its precision" {
  giant = Shape { pivots: 3000.0, overhang: 5000.0, width: 5000.0 }
  line = Line { points: [at(0.3, 0.7), at(1500.1, 1400.9), at(2400.7, 2700.3)] }
  points = List.filled_by(40, i => at(F64(i) * 61.37 + 3000.0, 9000.0 - F64(i) * 7.77))
  expect_plain_point_gap(line, giant, 10.0, points)
}

// Seats and measures every position, which is quick enough for the real steps.
fn smallest_gap(motion: Motion, points: [Point]) -> F64 {
  var smallest = F64.infinity()
  for position in 0..=motion.steps.count {
    body = motion.body(position)
    for point in points { smallest = min(smallest, body.gap_to(point)) }
  }

  smallest
}

test "every member of a convoy gets its smallest gap, to an edge or a scan that's been moved" (
  measured: Measured,
  builds: [Build; 3],
  aside: i8,
  start: u8,
  moved: [i8; 2],
  is_edge: Bool,
) {
  set_time_limit(120s)
  track = track_of(measured.line(0.0))
  shapes = builds.map(build => build.shape()).sorted_by(shape => -shape.pivots)
  convoy = Convoy(shapes.map(shape => Motion(track, shape, 0.9)))
  beside = measured.line(F64(aside) / 2.0).points
  first = (beside.size - 3) * Int(start) / 256
  var rng = random.new(Int(start)), points = List<Point>()
  line = beside[first..first + 3]
  for i in 1..line.size {
    if is_edge {
      points.append(plain.points_along(line[i - 1], line[i], 0.9))
    } else {
      for _ in 0..20 {
        points.push(line[i].plus(at(rng.float() * 40.0, rng.float() * 5.0)))
      }
    }
  }

  form = if is_edge { Form.edge(line) } else { loose(points) }
  solid = Solid(form, 0.9, any_guide)
  moved_by = at(F64(moved[0]) / 10.0, F64(moved[1]) / 10.0)
  gaps =
    convoy.members.map(member => smallest_gap(member, points.map(point => point.plus(moved_by))))
  var search = Search()
  found = search.approaches(convoy, Target { solid, moved_by, room: 200.0 })
  expect found.size == 3
  for (k, approach) in found { expect approach.gap.is_near(gaps[k], tolerance) }

  margins = List.filled_by(3, k => gaps[k] - convoy.members[k].steps.allowance)
  least_margin = margins.min() else panic("there are three")
  just_short = Target { solid, moved_by, room: least_margin + tolerance }
  var worst_search = WorstSearch([convoy], [all_lanes])
  for target in [just_short, Target { ..just_short, room: 200.0 }] {
    expect worst_search.find(target) is some(worst)
      and worst.shortfall.is_near(target.room - least_margin, tolerance)
      and gaps.any(gap => gap.is_near(worst.approach.gap, tolerance))
  }

  expect search.approaches(convoy, Target { ..just_short, room: least_margin - tolerance }) == []
}

test "a scan that fills several levels of its tree gives the smallest gap" (
  measured: Measured,
  build: Build,
  seed: u8,
  depth: u8,
) {
  set_time_limit(120s)
  track = track_of(measured.line(0.0))
  motion = Motion(track, build.shape(), 10.0)
  beside = measured.line(F64(depth) / 4.0 + 20.0).points
  var rng = random.new(Int(seed))
  points = List.filled_by(5000, _ => {
    beside[rng.below(beside.size)].plus(at(rng.float() * 20.0 - 10.0, rng.float() * 20.0 - 10.0))
  })

  dots = points.map(Dot.at)
  form = Form.points(Scan([copy dots[..1001], copy dots[1001..]]))
  solid = Solid(form, 10.0, any_guide)
  expect_plain_gap(smallest_gap(motion, points), limit => nearest(motion, solid, limit))
}

test "an arc beside an arc gives the smallest gap, however deep and whichever side" (
  radius: u8,
  build: Build,
  aside: i8,
) {
  set_time_limit(120s)
  size = 150.0 + F64(radius)
  track = track_of(samples.bend(size))
  motion = Motion(track, build.shape(), 1.5)
  edge = samples.arc_of(size + F64(aside) / 2.0, 0.7, 0.9)
  var points = List<Point>()
  for i in 1..edge.size { points.append(plain.points_along(edge[i - 1], edge[i], 1.5)) }
  form = Form.edge(edge)
  solid = Solid(form, 1.5, any_guide)
  expect_plain_gap(smallest_gap(motion, points), limit => nearest(motion, solid, limit))
}
