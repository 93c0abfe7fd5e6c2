import random
import ../layout { Form }
import ../plain { at }
import ../samples { Build, Measured, any_guide, tolerance, track_of }

test "what earlier pushes saw never hides the worst place" (
  measured: Measured,
  builds: [Build; 3],
  aside: u8,
  seed: u8,
) {
  set_time_limit(120s)
  (near, far) = (track_of(measured.line(0.0)), track_of(measured.line(90.0)))
  shapes = builds.map(build => build.shape())
  convoys = [
    Convoy([Motion(near, shapes[0], 2.0)]),
    Convoy([Motion(near, shapes[1], 2.0)]),
    Convoy([Motion(far, shapes[2], 2.0)]),
  ]

  form = Form.edge(measured.line(25.0 + F64(aside) / 6.0).points)
  solid = Solid(form, 2.0, any_guide)
  var search = WorstSearch([convoys[0], convoys[1], convoys[2]], [all_lanes; 3])
  var rng = random.new(Int(seed)), moved_by = at(0.0, 0.0)
  for _ in 0..12 {
    moved_by = moved_by.plus(at(rng.float() * 4.0 - 1.5, rng.float() * 4.0 - 2.0))
    target = Target { solid, moved_by, room: 5.0 }
    var fresh = Search(), expected = 0.0
    for convoy in convoys {
      for (k, approach) in fresh.approaches(convoy, target) {
        expected = max(expected, 5.0 + convoy.members[k].steps.allowance - approach.gap)
      }
    }

    found = search.find(target)
    expect (found?.shortfall else 0.0).is_near(expected, tolerance)
  }
}
