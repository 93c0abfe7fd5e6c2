import random { Rng }
import ./convoy { Convoy }
import ./layout { Form }
import ./motion { Motion }
import ./plain { Line, at }
import ./samples {
  any_guide, any_line, any_motions, any_point_by, any_size, any_way, blur_mm, bodies_in, coach,
  track_of,
}
import ./scan { Scan }

// An edge or a scan that starts at a place, and its points.
fn any_form(edit rng: Rng, start: Point) -> (Form, List<Point>) {
  (way, size) = (any_way(edit rng), any_size(edit rng, 0.1, 100.0))
  if rng.below(2) == 0 {
    end = start.plus(way.times(size))
    return (:edge([start, end]), plain.points_along(start, end, edge_step))
  }

  // Some are so thin that the lookout doesn't open their boxes.
  width = any_size(edit rng, 0.001, 10.0)
  scan = Scan.of(List.filled_by(1 + rng.below(2) * rng.below(300), _ => {
    start.plus(way.times(size * rng.float())).plus(way.turned_left().times(width * rng.float()))
  }))

  points = scan.pieces.flatten().map(dot => dot.point())
  (:points(scan), points)
}

const edge_step = 0.7

fn floors_in(
  convoy: Convoy,
  section: Section,
  solid: Solid,
  moved_by: Point,
  cutoffs: Row,
) -> Row? {
  band = convoy.band(section)
  var lookout = Lookout(section, moved_by, -least(negated(cutoffs)), band, cutoffs)
  band.floors(section.circle, try lookout.clear_levels(solid, solid.whole))
}

test "no gap in a section is under the floor that the lookout gives" (seed: u32) {
  var rng = random.new(Int(seed))
  track = track_of(any_line(edit rng))
  members = any_motions(edit rng, track, 3, 10.0)
  if members.is_empty() { return }

  convoy = Convoy(members)
  section = convoy.sections[rng.below(convoy.sections.size)]
  for k, member in convoy.members {
    span = section.span(member) else continue
    moved_by = any_way(edit rng).times(any_size(edit rng, 0.1, 100.0))
    (form, points) = any_form(edit rng, any_point_by(edit rng, member, span).minus(moved_by))
    moved = points.map(point => point.plus(moved_by))
    gap = plain.smallest_point_gap(bodies_in(member, span), moved)

    // The other members may be looking farther, or not at all.
    var cutoffs = [-F32.infinity(); lanes]
    cutoffs[rng.below(convoy.members.size)] = F32(any_size(edit rng, 0.1, 100.0))
    cutoffs[k] = F32(gap + any_size(edit rng, 2.0 * blur_mm, 50.0))
    expect floors_in(convoy, section, Solid(form, edge_step, any_guide), moved_by, cutoffs)
        is some(floors)
      and F64(floors[k]) <= gap + blur_mm
  }
}

test "beside a straight, the floor is the gap, and what's farther off is passed over" {
  track = track_of(Line { points: [at(0.0, 0.0), at(1000.0, 0.0)] })
  convoy = Convoy([Motion(track, coach, 1.0)])
  side = each(1.0, -1.0)
  form = Form.edge([at(300.0, side * 25.0), at(700.0, side * 40.0)])
  solid = Solid(form, edge_step, any_guide)
  expect floors_in(convoy, convoy.sections[0], solid, at(0.0, 0.0), [8.0; lanes]) is some(floors)
    and floors[0].is_near(7.0, 0.004)

  var cutoffs = [-F32.infinity(); lanes]
  cutoffs[0] = 6.9
  expect floors_in(convoy, convoy.sections[0], solid, at(0.0, 0.0), cutoffs) is none
}
