// When one train bars another.
import random
import ./fixtures { dogbone, gaps_in, outcome, spots_in, straight, train }
import ./layout { Layout, Route, Run, Vehicle }
import ./plain { Line, at }
import ./plain_survey { diagonal }
import ./reader
import ./samples {
  Build, Wander, any_line, any_neighbour, any_shape, any_size, any_tight_shape, arc_of, track_of,
}
import ./shape { Shape }
import ./survey { Survey }
import ./verdict { Obstacle, Outcome }

// ---- On two routes ----

// Two vans are 3 mm apart, a van and a wide 1 mm, and two wides overlap by 1 mm.
const double_track = """
  gap 2
  vehicle van length 80 width 30 pivots 40
  vehicle wide length 80 width 34 pivots 40
  route up
    0 0
    500 0
  route down
    500 33
    0 33

  """

fn all_gaps(text: Str) -> List<List<List<(Obstacle, F64)>>> {
  Survey(reader.parse(text), 0.25).outcomes.map(route => route.map(gaps_in))
}

test "both vehicles of a pair that can't pass are barred, and each lists the other once" {
  expect all_gaps(double_track) == [
    [[(train(1, 1), 1.0)], [(train(1, 1), -1.0), (train(1, 0), 1.0)]],
    [[(train(0, 1), 1.0)], [(train(0, 1), -1.0), (train(0, 0), 1.0)]],
  ]
}

test "passing trains need both of their allowances" {
  text = double_track + "keep wide off up\nkeep wide off down"
  expect gaps_in(outcome(text, 0.5)) == [(train(1, 0), 3.0)]
  expect outcome(text, 0.25) == :approved
}

test "a vehicle that's kept off a route bars nothing from there" {
  outcomes = Survey(reader.parse(double_track + "keep wide off down"), 0.25).outcomes
  expect outcomes[0][0] == :approved and outcomes[1][1] == :kept_off
  expect gaps_in(outcomes[1][0]) == [(train(0, 1), 1.0)]
}

test "trains on exclusive routes don't meet" {
  survey = Survey(reader.parse(double_track + "exclusive down up"), 0.25)
  expect survey.outcomes == [[:approved, :approved], [:approved, :approved]]
}

test "trains that are approved at a coarse step keep the gap wherever they meet" (
  wander: Wander,
  builds: [Build; 2],
  aside: u8,
) {
  lines = [wander.line(at(0.0, 0.0)), wander.line(at(30.0, F64(aside)))]
  shapes = builds.map(build => build.shape())
  real_gap =
    plain.smallest_body_gap(lines[0].bodies(shapes[0], 3.7), lines[1].bodies(shapes[1], 3.7))
  plan = Layout {
    gap: real_gap + 0.001,
    vehicles: shapes.map(shape => Vehicle { name: "coach", shape }),
    routes: lines.map(line => Route { name: "main", track: track_of(line) }),
  }

  outcomes = Survey(plan, 10.0).outcomes
  expect spots_in(outcomes[0][0]).count(spot => spot.obstacle == train(1, 1)) == 1
  expect spots_in(outcomes[1][1]).count(spot => spot.obstacle == train(0, 0)) == 1
}

test "no step approves a vehicle that a finer one shows to be struck" (seed: u32) {
  set_time_limit(120s)
  var rng = random.new(Int(seed))
  curve = Line { points: arc_of(any_size(edit rng, 10.0, 150.0), 0.0, 3.0) }
  line = if rng.below(2) == 0 { curve } else { any_line(edit rng) }
  plan = Layout {
    gap: 0.0,
    vehicles: [any_tight_shape(edit rng, line), any_shape(edit rng)].map(shape => Vehicle {
      name: "van",
      shape,
    }),
    routes: [copy line, any_neighbour(edit rng, line)].map(each => Route {
      name: "main",
      track: track_of(each),
    }),
    kept_off: Set.of([Run { route: 0, vehicle: 1 }, Run { route: 1, vehicle: 0 }]),
  }

  var is_struck = [false; 4]
  for step in [0.1, any_size(edit rng, 0.1, 2.0), any_size(edit rng, 2.0, 10.0), 10.0] {
    for i, outcome in Survey(plan, step).outcomes.flatten() {
      if is_struck[i] { expect outcome is :barred(_) }
      if spots_in(outcome).any(spot => spot.approach.gap <= 0.0) { is_struck[i] = true }
    }
  }
}

// ---- On a route that passes itself ----

test "a route that passes itself is checked, and lists each vehicle once" {
  outcomes = Survey(reader.parse(dogbone), 0.25).outcomes[0]
  expect spots_in(outcomes[0]).map(spot => spot.obstacle) == [train(0, 0)]
  expect outcomes[1] == :approved
}

test "a route with a single train doesn't pass itself" {
  expect outcome(dogbone + "single dogbone", 0.25) == :approved
}

// A figure of eight. The two passes of its crossing are 665 mm apart along it, either way round.
const eight = """
  loop eight
    -70 -70
    70 70
    70 -70 via 238.99 0
    -70 70
    -70 -70 via -238.99 0
  """

fn strikes_own_kind(outcome: Outcome) -> Bool {
  spots_in(outcome) is [spot] and spot.obstacle == train(0, 0) and spot.approach.gap < 0.0
}

test "vans that collide on a crossing are barred, however wide a gap is asked for" {
  text = "gap {each(2, 300, 1000)}\nvehicle van length 80 width 30 pivots 40\n{eight}"
  expect strikes_own_kind(outcome(text, 0.25))
}

// With its pivots so close together, it has a large allowance.
test "cranes that collide on a crossing are barred, however coarse the step" {
  text = "gap 2\nvehicle crane length 200 width 30 pivots 12\n{eight}"
  expect strikes_own_kind(outcome(text, each(0.25, 10.0)))
}

test "on a straight, a vehicle isn't barred by the one ahead, even if the gap is longer than it" {
  expect outcome(straight.replace("gap 2", "gap {each(2, 1000)}"), each(0.25, 10.0)) == :approved
}

// The smallest gap between two vehicles on one route that can't be taken for neighbours in a train.
// They're at least two diagonals apart along it, and either touch or are at a right angle or more.
fn smallest_gap_head_on(line: Line, shapes: [Shape; 2]) -> F64 {
  lap = if line.is_loop { plain.length(line.points) } else { F64.infinity() }
  places = shapes.map(shape => {
    travel = line.travel(shape)
    List
      .filled_by(51, i => travel * F64(i) / 50.0)
      .map(along => (along + shape.pivots / 2.0, line.seat(shape, along)))
  })

  var smallest = F64.infinity()
  for (here, body) in places[0] {
    for (there, other) in places[1] {
      apart = min((here - there).abs(), (lap - (here - there).abs()).abs())
      if apart < diagonal(body) + diagonal(other) { continue }

      gap = plain.body_gap(body, other)
      if gap <= 0.0 or body.axis.dot(other.axis) <= 0.0 { smallest = min(smallest, gap) }
    }
  }

  smallest
}

test "no gap or step lets through vehicles that come too near on their own route" (seed: u32) {
  set_time_limit(120s)
  var rng = random.new(Int(seed))
  line = any_line(edit rng)
  shapes = [any_shape(edit rng), any_shape(edit rng)]
  plan = Layout {
    gap: 0.0,
    vehicles: shapes.map(shape => Vehicle { name: "van", shape }),
    routes: [Route { name: "main", track: track_of(line) }],
  }

  if Survey(plan, 10.0).outcomes[0].any(outcome => outcome is :misfit(_)) { return }

  real_gap = smallest_gap_head_on(line, shapes)
  if not real_gap.is_finite() { return }

  for spare in [0.001, any_size(edit rng, 1.0, 1000.0)] {
    for step in [any_size(edit rng, 0.5, 10.0), 10.0] {
      found = Survey(Layout { ..plan, gap: max(real_gap, 0.0) + spare }, step).outcomes[0]
      expect spots_in(found[0]).any(spot => spot.obstacle == train(0, 1))
      expect spots_in(found[1]).any(spot => spot.obstacle == train(0, 0))
    }
  }
}

// ---- With heights ----

test "a train is listed once, with the gap between the two widest tiers" {
  tiers = """
    tier van frame to 10 width 28
    tier van body to 40 width 30
    tier wide body to 30 width 34
    tier wide roof to 50 width 33
    """

  expect all_gaps(double_track + tiers) == all_gaps(double_track)
  expect spots_in(outcome(double_track + tiers, 0.25)).map(spot => spot.tier) == [1]
}

// The ring has many more segments than the straight, and no tier on one is level with any on the
// other.
test "a curve that passes over a straight bars nothing, until its gradient dips too low" {
  text =
    straight + "tier van body to 40 width 30\nloop ring\n0 0\n500 0 via 250 250\n0 0 via 250 -250\n"
  expect all_gaps(text + "level ring {each("42", "42 to 90", "-90 to -42")}") == [[[]], [[]]]
  expect spots_in(outcome(text + "level ring {each("41.9 to 90", "-90 to -41.9")}", 0.25))
      .map(spot => spot.obstacle)
    == [train(1, 0)]
}

test "a route that climbs may still meet itself, since its rails may be anywhere in the range" {
  text = "gap 2\nvehicle van length 80 width 30 pivots 40\ntier van body to 40 width 30\n{eight}"
  expect strikes_own_kind(outcome(text + "\nlevel eight 0 to 100", 0.25))
}
