import random
import ./arc
import ./plain { Line, at }
import ./samples {
  Build, Measured, Wander, any_line, any_shape, any_size, any_tight_shape, circle, coach, track_of,
}
import ./seating { farthest_corner_move, rolled }

test "a track has to be as long as the pivot spacing" {
  expect rolled(Line { points: [at(0.0, 0.0), at(199.9, 0.0)] }, coach, 1.0) fails :too_short
  (bodies, steps) = rolled(Line { points: [at(0.0, 0.0), at(200.0, 0.0)] }, coach, 1.0)
  expect bodies.all(body => body.centre == at(100.0, 0.0)) and steps.allowance == 0.0
}

test "a right angle between the pivots is refused" {
  corner = at(500.0, 0.0)
  end = each(at(500.0, 500.0), at(500.0, -500.0), at(0.0, 0.0), at(0.0, 1.0))
  expect rolled(Line { points: [at(0.0, 0.0), corner, end] }, coach, 1.0) fails :too_sharp(_)
}

test "a sharp turn is refused even if the route ends just after it" {
  hook = Line { points: [at(0.0, 0.0), at(500.0, 0.0), at(470.0, 80.0)] }
  expect rolled(hook, coach, 1.0) fails found and found == Misfit.too_sharp(at(500.0, 0.0))
}

test "a loop that's too small is refused" {
  expect rolled(circle(each(10.0, 100.0, 140.0), 90), coach, 1.0) fails :too_sharp(_)
}

test "at any step, a turn is too sharp just if a right angle fits between the pivots" (seed: u32) {
  var rng = random.new(Int(seed))
  line = any_line(edit rng)
  (track, shape) = (track_of(line), any_tight_shape(edit rng, line))
  for step in [any_size(edit rng, 0.1, 10.0), 10.0] {
    _ = Steps(track, shape, step) catch misfit {
      expect misfit is :too_short or shape.pivots > line.longest_pivots()
      continue
    }

    expect shape.pivots <= line.longest_pivots()
  }
}

test "the allowance is under a step for an ordinary coach" {
  expect 0.5 < rolled(circle(400.0, 200), coach, 1.0).1.allowance < 0.75
}

test "between steps, the body stays within the allowance of a tested position" (
  wander: Wander,
  build: Build,
  share: u8,
) {
  line = wander.line(at(0.0, 0.0))
  (bodies, steps) = rolled(line, build.shape(), 10.0)
  for i in 1..bodies.size {
    body = line.seat(build.shape(), (F64(i) - (F64(share) + 0.5) / 256.0) * steps.spacing)
    moved = min(farthest_corner_move(bodies[i - 1], body), farthest_corner_move(bodies[i], body))
    expect moved <= steps.allowance + 1e-6
  }
}

test "on any track, each corner stays within the allowance of a tested position" (seed: u32) {
  var rng = random.new(Int(seed))
  (line, shape, step) = (any_line(edit rng), any_shape(edit rng), any_size(edit rng, 0.5, 10.0))
  for each in [shape, any_tight_shape(edit rng, line)] {
    expect_within_allowance(edit rng, line, each, step)
  }
}

fn expect_within_allowance(edit rng: random.Rng, line: Line, shape: Shape, step: F64) {
  expect_same_as_every_step(line, shape, step)
  (bodies, steps) = rolled(line, shape, step) catch _ { return }

  // The run is the whole of the track.
  last = bodies[steps.count]
  pivot = last.on_plan(at(if line.is_loop { -shape.pivots / 2.0 } else { shape.pivots / 2.0 }, 0.0))
  expect plain.distance(pivot, line.points[line.points.size - 1]) < 1e-6
  for _ in 0..40 {
    i = rng.below(steps.count)
    (before, after) = (plain.corners(bodies[i]), plain.corners(bodies[i + 1]))
    for k, corner in plain.corners(line.seat(shape, (F64(i) + rng.float()) * steps.spacing)) {
      moved = min(plain.distance(before[k], corner), plain.distance(after[k], corner))
      expect moved <= steps.allowance + 1e-6
    }
  }
}

// The farthest that the front pivot rolls in one step.
fn try_every_step(track: Track, pivots: F64, count: Int, spacing: F64) -> F64 {
  last = track.segments.size - 1
  var rear_on = 0, front_on = 0, front_was = 0.0, longest = 0.0
  for position in 0..=count {
    rear_along = F64(position) * spacing
    while rear_on < last and track.segments[rear_on + 1].along <= rear_along { rear_on += 1 }
    rear = track.segments[rear_on].point_at(rear_along - track.segments[rear_on].along)
    front_on = find_front(track, rear, pivots, max(front_on, rear_on))
    front_along =
      track.segments[front_on].along + track.segments[front_on].crossings(rear, pivots).1
    if position > 0 { longest = max(longest, front_along - front_was) }
    front_was = front_along
  }

  longest
}

// Skipping steps has to find the same longest step as trying them all.
fn expect_same_as_every_step(line: Line, shape: Shape, step: F64) {
  track = track_of(line)
  travel = travel_of(track, shape.pivots) catch _ { return }
  if shape.pivots > line.longest_pivots() {
    expect Steps(track, shape, step) fails :too_sharp(_)
    return
  }

  count = max((travel / step).ceil().to_int() else panic("it's finite"), 1)
  spacing = travel / F64(count)
  expected = shape.farthest_move(spacing, try_every_step(track, shape.pivots, count, spacing)) / 2.0
  expect Steps(track, shape, step).allowance.is_near(expected, 1e-6)
}

test "the allowance is that of the longest step" (wander: Wander, build: Build, step: u8) {
  expect_same_as_every_step(wander.line(at(0.0, 0.0)), build.shape(), 0.3 + F64(step) / 27.0)
}

test "the allowance is that of the longest step on measured curves" (
  measured: Measured,
  build: Build,
  step: u8,
) {
  expect_same_as_every_step(measured.line(0.0), build.shape(), 0.3 + F64(step) / 27.0)
}

test "the allowance is that of the longest step on a loop, however tight" (
  radius: u8,
  sides: u8,
  build: Build,
) {
  expect_same_as_every_step(circle(20.0 + F64(radius), 3 + Int(sides)), build.shape(), 1.3)
}

test "the longest step is found where both pivots change segments at once" {
  line = circle(300.0, each(7, 12, 40))
  pivots = plain.distance(line.points[0], line.points[1])
  expect_same_as_every_step(line, Shape { ..coach, pivots }, 1.0)
}

test "skipping along an arc misses no longest step" (radius: u8, build: Build, step: u8) {
  size = 150.0 + F64(radius)
  curve = arc.through(at(0.0, 0.0), at(size, size), at(0.0, 2.0 * size)) else panic("it's a half")
  line = Line { points: [at(-200.0, 9.0), at(0.0, 0.0)] + curve + [at(-200.0, 2.0 * size)] }
  expect_same_as_every_step(line, build.shape(), 0.3 + F64(step) / 27.0)
}
