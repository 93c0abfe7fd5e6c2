import ./plain { Line, at }
import ./samples { Build, Measured, Wander, circle, coach, track_of }

fn partway(a: Point, b: Point, share: F64) -> Point { a.plus(b.minus(a).times(share)) }

// Every position in every leg has to be within the block's bounds.
fn expect_within_slack(line: Line, shape: Shape, share: u8, size: u8) {
  track = track_of(line)
  motion = Motion(track, shape, 0.7) catch _ { return }
  first = motion.steps.count * Int(share) / 256
  span = Span { first, last: min(first + 3 * Int(size), motion.steps.count) }
  block = motion.block(line.points[0], span)
  expect block.position(0) == span.first and block.position(legs) == span.last
  for k in 0..legs {
    leg = block.leg(k)
    (start, end) = (motion.body(leg.first), motion.body(leg.last))
    expect ((block.legs >> k) & 1 == 1) == (k == 0 or leg.first < leg.last)
    centre = block.origin.plus(at(F64(block.x[k]), F64(block.y[k])))
    expect plain.distance(centre, start.centre) < 1e-4
    expect plain.distance(at(F64(block.cos[k]), F64(block.sin[k])), start.axis) < 1e-6
    for position in leg.first + 1..leg.last {
      body = motion.body(position)
      time = F64(position - leg.first) / F64(leg.last - leg.first)
      for i, corner in plain.corners(body) {
        on_line = partway(plain.corners(start)[i], plain.corners(end)[i], time)
        expect plain.distance(corner, on_line) <= F64(block.sway[k]) + 1e-4
      }

      for local in [
        at(0.0, body.half_width),
        at(body.half_length, -body.half_width),
        at(90.0, 300.0),
      ] {
        point = body.on_plan(local)
        slack = F64(block.slack[k]) + F64(block.leverage[k]) * max(body.gap_to(point), 0.0)
        expect plain.distance(local, partway(start.local(point), end.local(point), time))
          <= slack + 1e-4
      }
    }
  }
}

test "the body strays no farther than its block says, on a kinked track" (
  wander: Wander,
  build: Build,
  share: u8,
  size: u8,
) {
  expect_within_slack(wander.line(at(0.0, 0.0)), build.shape(), share, size)
}

test "the body strays no farther than its block says, on measured curves" (
  measured: Measured,
  build: Build,
  share: u8,
  size: u8,
) {
  expect_within_slack(measured.line(0.0), build.shape(), share, size)
}

test "the body strays no farther than its block says, on a tight loop" (
  radius: u8,
  sides: u8,
  build: Build,
  size: u8,
) {
  expect_within_slack(circle(20.0 + F64(radius), 5 + Int(sides) % 40), build.shape(), 0, size)
}

test "a coach's legs of 5 mm on a smooth curve have little slack" {
  track = track_of(circle(600.0, 2000))
  block = Motion(track, coach, 0.25).block(at(600.0, 0.0), Span { first: 0, last: 300 })
  expect block.slack.all(slack => slack < 0.03)
}

// These are a hair before the starts of segments, and rounding once put them at the origin.
test "a block that starts at a join is seated on the track" {
  track = track_of(circle(371.0, 41))
  motion = Motion(track, coach, 0.1)
  for first in 0..=motion.steps.count by motion.steps.count / 41 {
    body = motion.body(first)
    block = motion.block(body.centre, Span { first, last: first })
    expect at(F64(block.x[0]), F64(block.y[0])).length() < 1e-4
  }
}

test "a leg is seated only once" {
  track = track_of(circle(600.0, 20))
  motion = Motion(track, coach, 0.25)
  var blocks = Blocks()
  top = blocks.add(motion, at(0.0, 0.0), Span { first: 10, last: 160 })
  finer = blocks.finer(motion, top, 2)
  expect blocks.at(finer).span == Span { first: 30, last: 40 } and blocks.at(finer).is_complete()
  expect blocks.finer(motion, top, 2) == finer and blocks.size() == 2
}
