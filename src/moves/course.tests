import random
import ../band { Circle }
import ../layout { Form }
import ../plain { Line, at }
import ../samples { any_form, any_line, any_size, any_way, track_of }
import ../scan { Scan }

fn solid_of(form: read Form) -> Solid {
  Solid(form, 1.0, place => Circle { origin: place, inward: at(0.0, 1.0), curvature: 0.0 })
}

fn course(line: Line, form: Form, move: Point) -> Course {
  track = track_of(line)
  var tracks = List<read Track>()
  tracks.push(track)
  course_of(tracks, solid_of(form), move)
}

fn siding() -> Line { Line { points: [at(0.0, 0.0), at(500.0, 0.0)] } }

test "a move crosses a track only between its ends, and not by starting on it" {
  (point, expected) = each(
    (at(250.0, -1.0), Course.across),
    (at(250.0, 0.0), Course.off_track),
    (at(250.0, -31.0), Course.off_track),
    (at(501.0, -1.0), Course.off_track),
  )

  expect course(siding(), :points(Scan.of([point])), at(0.0, 30.0)) == expected
}

test "a post that stands over the centre line crosses it either way" {
  expect course(siding(), :post(at(250.0, 0.5), 1.0), at(0.0, each(20.0, -20.0))) == :across
  expect course(siding(), :post(at(250.0, 1.0), 1.0), at(0.0, 20.0)) == :off_track
}

test "a wall at the very end of a track goes off it one way, and along it the other" {
  (wall, rounding) = (Form.edge([at(500.0, -90.0), at(500.0, 90.0)]), each(0.0, 0.1, -1.0))
  expect course(siding(), wall, at(50.0, rounding)) == :off_track
  expect course(siding(), wall, at(-600.0, rounding)) == :along
}

test "a wall that only just stands on a track slides along it, however nearly in line" {
  wall = Form.edge([at(499.85, -90.0), at(499.85, 90.0)])
  expect course(siding(), wall, at(300.0, each(0.0, 0.01, 0.4))) == :along
}

test "a move is off the track just when the plain version finds no crossing" (seed: u32) {
  var rng = random.new(Int(seed))
  line = any_line(edit rng)
  for _ in 0..20 {
    form = any_form(edit rng, line)
    if form is :post(_, _) { continue }

    move = any_way(edit rng).times(any_size(edit rng, 10.0, 500.0))

    // What only touches a line may count either way.
    nudges = [at(0.01, 0.0), at(-0.01, 0.0), at(0.0, 0.01), at(0.0, -0.01)]
    answers = nudges.map(nudge => {
      Line { points: line.points.map(point => point.plus(nudge)) }.is_crossed_by(form, move)
    })

    expect answers.has(course(line, form, move) is not :off_track)
  }
}
