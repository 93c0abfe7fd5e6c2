import ./plain { Line, at }
import ./samples { Build, Wander, circle, coach, track_of }
import ./steps { Steps }

pub fn rolled(line: Line, shape: Shape, step: F64) -> (List<Rectangle>, Steps) {
  track = track_of(line)
  steps = Steps(track, shape, step)
  bodies = List.filled_by(
    steps.count + 1,
    i => seat(track, shape.pivots, F64(i) * steps.spacing).body(shape),
  )
  (bodies, steps)
}

pub fn farthest_corner_move(from: Rectangle, to: Rectangle) -> F64 {
  (before, after) = (plain.corners(from), plain.corners(to))
  var farthest = 0.0
  for i in 0..4 {
    farthest = max(farthest, plain.distance(before[i], after[i]))
  }

  farthest
}

fn expect_plain_positions(line: Line, shape: Shape, step: F64) {
  (bodies, _) = rolled(line, shape, step)
  expected = line.bodies(shape, step)
  expect bodies.size == expected.size
  for i, body in bodies { expect farthest_corner_move(body, expected[i]) < 1e-6 }
}

test "on a straight, the pivots roll from one end to the other" {
  (bodies, steps) = rolled(Line { points: [at(0.0, 0.0), at(300.0, 0.0)] }, coach, 30.0)
  expect bodies.map(body => body.centre.x) == [100.0, 125.0, 150.0, 175.0, 200.0]
  expect steps.spacing == 25.0
}

test "a vehicle is seated as in the plain version" (wander: Wander, build: Build, step: u8) {
  expect_plain_positions(wander.line(at(-50.0, 20.0)), build.shape(), 3.0 + F64(step) / 37.0)
}

test "a vehicle rolls across a loop's join" {
  expect_plain_positions(circle(400.0, 24), coach, 9.0)
}

test "wobbles in the measurements don't add up to a sharp turn" {
  wobbly = Line { points: List.filled_by(60, i => at(F64(i) * 5.0, F64(i % 2) * 0.5)) }
  expect_plain_positions(wobbly, coach, 7.0)
}
