// What bars a vehicle beside the line. trains.tests has the passing trains.
import random
import ./fixtures { Sketch, Sketches, gaps_in, outcome, sketched_layout, spots_in, straight, train }
import ./plain { at }
import ./reader
import ./samples { Build, Piece, Wander, any_size, any_tall_layout, tolerance, track_of }
import ./shape { Shape }
import ./steps { Steps }
import ./survey { Survey }

// ---- Worked by hand ----

test "a vehicle needs the allowance as well as the gap, and a finer step shrinks it" {
  text = straight + "post mast 250 18.5 radius 1"
  expect gaps_in(outcome(text, 1.0)) == [(:object(0), 2.5)]
  expect outcome(text, 0.25) == :approved
}

// Besides the gap and each van's own allowance, 0.01 mm is for rounding.
test "a vehicle that's a hair short of room is barred, and one with a hair to spare isn't" {
  (hair, is_train) = (each(-0.002, 0.002), each(false, true))
  van = Shape { pivots: 40.0, overhang: 20.0, width: 30.0 }
  own = Steps(reader.parse(straight).routes[0].track, van, 0.25).allowance
  y = 17.01 + own + hair + if is_train { 15.0 + own } else { 0.0 }
  beside = if is_train { "route other\n0 {y}\n500 {y}" } else { "post mast 250 {y} radius 0" }
  expect (outcome(straight + beside, 0.25) is :approved) == (hair > 0.0)
}

test "a post that a coarse step jumps over still bars a vehicle" {
  text = "gap 0\nvehicle pin length 1 width 1 pivots 1\nroute main\n0 0\n101 0\npoints a\n55.5 0"
  expect gaps_in(outcome(text, 10.0)) == [(:object(0), 4.5)]
}

test "an edge is solid between its points, and loose points aren't" {
  expect gaps_in(outcome(straight + "edge wall\n250 -100\n250 100", 1.0)) == [(:object(0), -15.0)]
  expect outcome(straight + "points pair\n250 -100\n250 100", 1.0) == :approved
}

test "an edge that's a hair over four steps long is cut into four" {
  expect gaps_in(outcome(straight + "edge a\n250 5\n250.01 -11", 4.0)) == [(:object(0), -14.0)]
}

test "an object that's struck in many places is listed once, and the worst object is first" {
  text = straight + "edge platform\n0 14\n100 40\n200 13\n300 40\n400 14\npost a 9 9 radius 0"
  expect gaps_in(outcome(text, 0.5)) == [(:object(1), -6.0), (:object(0), -2.0)]
}

test "the plan's farthest corners can be sorted" {
  expect outcome(straight + "points far\n1e6 1e6\n-1e6 -1e6\n1e6 -1e6", 1.0) == :approved
}

test "a vehicle that can't be seated isn't approved" {
  expect outcome(straight + "500 500", 1.0) == :misfit(:too_sharp(at(500.0, 0.0)))
}

test "a short vehicle is checked in a curl that's too sharp for a longer one" {
  text = """
    gap 0.2
    vehicle short length 27.371 width 2.18 pivots 7.11 overhang 17.56
    vehicle long length 21.678 width 3.12 pivots 18.61
    route curl
      0 10
      26.338 10
      61.485 16.760 via 44.234 11.705
      54.103 23.798 via 63.275 26.027
    single curl
    post mast 63.779 38.814 radius 0.2
    """

  expect gaps_in(outcome(text, 0.25)) == [(:object(0), -1.12)]
  expect Survey(reader.parse(text), 0.25).outcomes[0][1] is :misfit(:too_sharp(_))
}

// ---- Generated ----

test "each object that's too near is listed once, with the plain version's gap" (
  wander: Wander,
  build: Build,
  sketches: Sketches,
) {
  line = wander.line(at(0.0, 0.0))
  found = Survey(sketched_layout(line, build, sketches), 4.0).outcomes[0][0]
  spots = spots_in(found)
  expect (found is :approved) == spots.is_empty()
  rolling = Steps(track_of(line), build.shape(), 4.0).allowance
  for number, sketch in sketches {
    gap = sketch.plain_gap(line, build, 4.0)
    needed = 2.0 + rolling + 0.01 + if sketch.kind is :edge { 2.0 } else { 0.0 }
    match spots.filter(spot => spot.obstacle == :object(number)) {
      [] => expect gap > needed - tolerance
      [spot] => expect spot.approach.gap.is_near(gap, tolerance) and gap < needed + tolerance
      else => panic("it's listed twice")
    }
  }
}

// Asking for a hair more than there really is has to bar the vehicle.
fn barred_by_a_hair(wander: Wander, build: Build, sketch: Sketch) -> List<Obstacle> {
  line = wander.line(at(0.0, 0.0))
  gap = sketch.plain_gap(line, build, 1.1) + 0.001
  found = Survey(Layout { ..sketched_layout(line, build, [sketch]), gap }, 10.0).outcomes[0][0]
  spots_in(found).map(spot => spot.obstacle)
}

test "what's approved at a coarse step keeps the gap at a fine one" (
  wander: Wander,
  build: Build,
  sketch: Sketch,
) {
  // A gap that wide can also bar a vehicle for its own kind, round a bend.
  found = barred_by_a_hair(wander, build, sketch)
  expect found.filter(obstacle => obstacle != train(0, 0)) == [:object(0)]
}

test "a wide gap at a coarse step bars a short vehicle for a post, and for its own kind" {
  var wander = Wander { pieces: [Piece { extra_length: 0, turn: -102 }; 5], heading: 0 }
  (wander.pieces[0].turn, wander.pieces[1].turn) = (0, -97)
  sketch = Sketch { kind: :post, share: 0, aside: -105, dx: 0, dy: 0 }
  expect barred_by_a_hair(wander, Build { pivots: 240, overhang: 97, width: 225 }, sketch)
    == [:object(0), train(0, 0)]
}

test "a wider gap never gets a barred vehicle approved, whatever the heights" (seed: u32) {
  set_time_limit(120s)
  var rng = random.new(Int(seed))
  plan = any_tall_layout(edit rng)
  wider = Layout { ..plan, gap: plan.gap + any_size(edit rng, 0.1, 50.0) }
  after = Survey(wider, 5.0).outcomes.flatten()
  for i, outcome in Survey(plan, 5.0).outcomes.flatten() {
    if outcome is :barred(_) { expect after[i] is :barred(_) }
  }
}
