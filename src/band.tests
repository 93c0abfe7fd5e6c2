import ./plain { Line, at }
import ./samples { Build, Measured, Wander, circle, coach, track_of }
import ./seating

fn band_along(line: Line, shape: Shape, fitted: Circle, from: F64, to: F64) -> Band {
  track = track_of(line)
  stretch = track.stretch(from, to)
  fitted.band(Shapes.of([shape]), fitted.levels_of(track, stretch, track.longest_segment(stretch)))
}

// The circle is fitted to one part of the track, and has to give true bounds on any other.
fn expect_true_floors(line: Line, shape: Shape, shares: [u8; 2], aside: i8) {
  track = track_of(line)
  [fitted_at, from] =
    shares.map(share => line.travel(shape) * F64(share) / 300.0) else panic("there are two")
  fitted = Circle.through(
    track.point_near(fitted_at, 20.0),
    track.point_near(fitted_at + 70.0, 20.0),
    track.point_near(fitted_at + 140.0, 20.0),
  )

  band = band_along(
    line,
    shape,
    fitted,
    from,
    seating.seat(track, shape.pivots, from + 30.0).front_along,
  )
  for i in 0..=6 {
    body = line.seat(shape, from + 5.0 * F64(i))
    for ahead in [-1.0, -0.9, -0.3, 0.0, 0.8, 0.95, 1.0] {
      point = body.on_plan(at(ahead * body.half_length, F64(aside) / 2.0))
      level = fitted.level(point)
      clear = if level > fitted.level(body.centre) {
        Levels { low: -1e9, high: level }
      } else {
        Levels { low: level, high: 1e9 }
      }

      expect F64(band.floors(fitted, clear)[0]) <= plain.point_gap(body, point) + 2e-4
    }
  }
}

test "no gap is under its floor, on a kinked track" (
  wander: Wander,
  build: Build,
  shares: [u8; 2],
  aside: i8,
) {
  expect_true_floors(wander.line(at(0.0, 0.0)), build.shape(), shares, aside)
}

test "no gap is under its floor, on measured curves" (
  measured: Measured,
  build: Build,
  shares: [u8; 2],
  aside: i8,
) {
  expect_true_floors(measured.line(0.0), build.shape(), shares, aside)
}

test "on a true arc, the band is what the textbook formulas say" {
  fitted = Circle.through(at(400.0, 0.0), at(0.0, 400.0), at(-400.0, 0.0))
  band = band_along(circle(400.0, 2000), coach, fitted, 100.0, 700.0)
  centre_radius = (400.0 * 400.0 - 100.0 * 100.0).sqrt()
  expect F64(band.inner[0]).is_near(400.0 - (centre_radius - 18.0), 0.001)
  expect F64(band.outer[0]).is_near(400.0 - (centre_radius + 18.0).hypot(140.0), 0.001)

  // This point is 5 mm from both the side and the end of the body.
  struck = fitted.level(at((centre_radius + 13.0).hypot(135.0), 0.0))
  expect band.floors(fitted, Levels { low: struck, high: 1e9 })[0].is_near(-5.0, 0.001)
}

test "on a straight, the band is as wide as the body" {
  line = Line { points: [at(0.0, 0.0), at(3000.0, 4000.0)] }
  fitted = Circle.through(at(0.0, 0.0), at(300.0, 400.0), at(600.0, 800.0))
  band = band_along(line, coach, fitted, 0.0, 1000.0)
  expect band.inner[0].is_near(18.0, 1e-5) and band.outer[0].is_near(-18.0, 1e-5)
  expect band.floors_to_body(60.0, 25.0)[0].is_near(7.0, 1e-5)
  expect band.floors_to_body(-20.0, -55.0)[0].is_near(2.0, 1e-5)
}
