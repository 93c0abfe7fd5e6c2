import random
import ./arc
import ./plain { Line, at }
import ./samples { Build, Measured, any_line, any_motions, any_size, circle, track_of }

test "vehicles are grouped by size, up to 16 at a time" {
  expect group([]) == []
  expect group([50.0, 200.0, 70.0]) == [[1, 2], [0]]
  expect group(List.filled(17, 100.0)).map(numbers => numbers.size) == [16, 1]
}

// Each position is in just one section, and inside its rectangle and its band.
fn expect_covered(line: Line, builds: [Build; 3]) {
  track = track_of(line)
  shapes = builds.map(build => build.shape()).sorted_by(shape => -shape.pivots)
  expect_members_covered(Convoy(shapes.map(shape => Motion(track, shape, 6.0))) catch _ { return })
}

fn expect_members_covered(convoy: Convoy) {
  for k, member in convoy.members {
    var next = 0
    for section in convoy.sections {
      span = section.span(member) else continue
      expect span.first == next
      next = span.last + 1
      for position in span.first..=span.last {
        body = member.body(position)
        for corner in plain.corners(body) {
          expect section.bound.gap_to(corner) <= 1e-6
          expect section.circle.level(corner)
            >= section.circle.level_at(F64(convoy.band(section).outer[k])) - 1e-4
        }
      }
    }

    expect next == member.steps.count + 1
  }
}

test "the sections cover a route" (measured: Measured, builds: [Build; 3]) {
  expect_covered(measured.line(0.0), builds)
}

test "the sections cover a loop" (radius: u8, sides: u8, builds: [Build; 3]) {
  expect_covered(circle(40.0 + F64(radius), 5 + Int(sides)), builds)
}

test "the sections cover any track, for any vehicles" (seed: u32) {
  var rng = random.new(Int(seed))
  track = track_of(any_line(edit rng))
  members = any_motions(edit rng, track, 4, any_size(edit rng, 2.0, 10.0))
  if not members.is_empty() { expect_members_covered(Convoy(members)) }
}

test "a route that's only as long as the pivot spacing has a section" {
  build = Build { pivots: 0, overhang: 9, width: 9 }
  expect_covered(Line { points: [at(0.0, 0.0), at(140.0, 0.0)] }, [build; 3])
}

test "a straight takes few sections" {
  track = track_of(Line { points: [at(0.0, 0.0), at(3000.0, 4000.0)] })
  expect Convoy([Motion(track, samples.coach, 0.25)]).sections.size == 4
}

test "the sections cover a route that curls up at its end" (
  radius: u8,
  turn: u8,
  builds: [Build; 3],
) {
  (size, angle) = (10.0 + F64(radius) / 2.0, 2.0 + F64(turn) / 100.0)
  via = at(size * (angle / 2.0).sin(), size - size * (angle / 2.0).cos())
  curl = arc.through(at(0.0, 0.0), via, at(size * angle.sin(), size - size * angle.cos()))
  expect_covered(
    Line { points: [at(-300.0, 0.0), at(0.0, 0.0)] + (curl else panic("it's under 270 degrees")) },
    builds,
  )
}
