import math { pi }
import random
import ./geometry { Point, Rectangle }
import ./heights { Heights }
import ./layout { Form, Object, Route, Vehicle }
import ./motion { Motion }
import ./moves/remedy { Remedy }
import ./plain { Line, Slab, at }
import ./reader
import ./samples {
  Build, Piece, Wander, any_layout, any_line, any_neighbour, any_shape, any_size, any_tall_layout,
  any_tight_shape, any_way, arc_of, between, line_of, tolerance, track_of,
}
import ./scan { Scan }
import ./shape { Shape }
import ./steps { Steps }
import ./verdict { Obstacle, TightSpot }

// The van's sides are 15 mm from the centre line.
const straight = "gap 2\nvehicle van length 80 width 30 pivots 40\nroute main\n0 0\n500 0\n"

fn outcome(text: Str, step: F64) -> Outcome { Survey(reader.parse(text), step).outcomes[0][0] }

fn spots_in(outcome: Outcome) -> List<TightSpot> {
  if outcome is :barred(spots) { spots } else { [] }
}

fn gaps_in(outcome: Outcome) -> List<(Obstacle, F64)> {
  spots_in(outcome).map(spot => (spot.obstacle, spot.approach.gap.round_to(2)))
}

test "a vehicle needs the allowance as well as the gap, and a finer step shrinks it" {
  text = straight + "post mast 250 18.5 radius 1"
  expect gaps_in(outcome(text, 1.0)) == [(:object(0), 2.5)]
  expect outcome(text, 0.25) == :approved
}

// Besides the gap and each van's own allowance, 0.01 mm is for rounding.
test "a vehicle that's a hair short of room is barred, and one with a hair to spare isn't" {
  (hair, is_train) = (each(-0.002, 0.002), each(false, true))
  van = Shape { pivots: 40.0, overhang: 20.0, width: 30.0 }
  own = Steps(reader.parse(straight).routes[0].track, van, 0.25).allowance
  y = 17.01 + own + hair + if is_train { 15.0 + own } else { 0.0 }
  beside = if is_train { "route other\n0 {y}\n500 {y}" } else { "post mast 250 {y} radius 0" }
  expect (outcome(straight + beside, 0.25) is :approved) == (hair > 0.0)
}

test "a post that a coarse step jumps over still bars a vehicle" {
  text = "gap 0\nvehicle pin length 1 width 1 pivots 1\nroute main\n0 0\n101 0\npoints a\n55.5 0"
  expect gaps_in(outcome(text, 10.0)) == [(:object(0), 4.5)]
}

test "an edge is solid between its points, and loose points aren't" {
  expect gaps_in(outcome(straight + "edge wall\n250 -100\n250 100", 1.0)) == [(:object(0), -15.0)]
  expect outcome(straight + "points pair\n250 -100\n250 100", 1.0) == :approved
}

test "an object that's struck in many places is listed once, and the worst object is first" {
  text = straight + "edge platform\n0 14\n100 40\n200 13\n300 40\n400 14\npost a 9 9 radius 0"
  expect gaps_in(outcome(text, 0.5)) == [(:object(1), -6.0), (:object(0), -2.0)]
}

test "the plan's farthest corners can be sorted" {
  expect outcome(straight + "points far\n1e6 1e6\n-1e6 -1e6\n1e6 -1e6", 1.0) == :approved
}

test "a vehicle that can't be seated isn't approved" {
  expect outcome(straight + "500 500", 1.0) == :misfit(:too_sharp(at(500.0, 0.0)))
}

// An object near the track, as a share of the way along it and a distance to one side.
type Kind = post | edge | points
data Sketch { kind: Kind, share: u8, aside: i8, dx: i8, dy: i8 }
type Sketches = List<Sketch> where it.size <= 5

fn Sketch.ends(self, line: Line, build: Build) -> (Point, Point) {
  body = line.seat(build.shape(), line.travel(build.shape()) * F64(@share) / 255.0)
  aside = F64(1).copysign(F64(@aside)) * (body.half_width + F64(@aside).abs() / 4.0)
  first = at(body.centre.x - body.axis.y * aside, body.centre.y + body.axis.x * aside)
  (first, at(first.x + F64(@dx) / 8.0 + 0.01, first.y + F64(@dy) / 8.0))
}

fn Sketch.form(self, line: Line, build: Build) -> Form {
  (first, second) = @ends(line, build)
  match @kind {
    :post => :post(first, 1.5)
    :edge => :edge([first, second])
    :points => :points(Scan.of([first, second]))
  }
}

// The gap with positions, and points along an edge, that are at most `step` apart.
fn Sketch.plain_gap(self, line: Line, build: Build, step: F64) -> F64 {
  (first, second) = @ends(line, build)
  bodies = line.bodies(build.shape(), step)
  match @kind {
    :post => plain.smallest_point_gap(bodies, [first]) - 1.5
    :edge => plain.smallest_point_gap(bodies, plain.points_along(first, second, step))
    :points => plain.smallest_point_gap(bodies, [first, second])
  }
}

fn sketched_layout(line: Line, build: Build, sketches: Sketches) -> Layout {
  Layout {
    gap: 2.0,
    vehicles: [Vehicle { name: "coach", shape: build.shape() }],
    routes: [Route { name: "main", track: track_of(line) }],
    objects: sketches.map(sketch => Object { name: "object", form: sketch.form(line, build) }),
  }
}

test "each object that's too near is listed once, with the plain version's gap" (
  wander: Wander,
  build: Build,
  sketches: Sketches,
) {
  line = wander.line(at(0.0, 0.0))
  found = Survey(sketched_layout(line, build, sketches), 4.0).outcomes[0][0]
  spots = spots_in(found)
  expect (found is :approved) == spots.is_empty()
  rolling = Steps(track_of(line), build.shape(), 4.0).allowance
  for number, sketch in sketches {
    gap = sketch.plain_gap(line, build, 4.0)
    needed = 2.0 + rolling + 0.01 + if sketch.kind is :edge { 2.0 } else { 0.0 }
    match spots.filter(spot => spot.obstacle == :object(number)) {
      [] => expect gap > needed - tolerance
      [spot] => expect spot.approach.gap.is_near(gap, tolerance) and gap < needed + tolerance
      else => panic("it's listed twice")
    }
  }
}

test "what's approved at a coarse step keeps the gap at a fine one" (
  wander: Wander,
  build: Build,
  sketch: Sketch,
) {
  // A gap that wide can also bar a vehicle for its own kind, round a bend.
  found = barred_by_a_hair(wander, build, sketch)
  expect found.filter(obstacle => obstacle != train(0, 0)) == [:object(0)]
}

// Asking for a hair more than there really is has to bar the vehicle.
fn barred_by_a_hair(wander: Wander, build: Build, sketch: Sketch) -> List<Obstacle> {
  line = wander.line(at(0.0, 0.0))
  gap = sketch.plain_gap(line, build, 1.1) + 0.001
  found = Survey(Layout { ..sketched_layout(line, build, [sketch]), gap }, 10.0).outcomes[0][0]
  spots_in(found).map(spot => spot.obstacle)
}

test "a wide gap at a coarse step bars a short vehicle for a post, and for its own kind" {
  var wander = Wander { pieces: [Piece { extra_length: 0, turn: -102 }; 5], heading: 0 }
  (wander.pieces[0].turn, wander.pieces[1].turn) = (0, -97)
  sketch = Sketch { kind: :post, share: 0, aside: -105, dx: 0, dy: 0 }
  expect barred_by_a_hair(wander, Build { pivots: 240, overhang: 97, width: 225 }, sketch)
    == [:object(0), train(0, 0)]
}

// Two vans are 3 mm apart, a van and a wide 1 mm, and two wides overlap by 1 mm.
const double_track = """
  gap 2
  vehicle van length 80 width 30 pivots 40
  vehicle wide length 80 width 34 pivots 40
  route up
    0 0
    500 0
  route down
    500 33
    0 33

  """

fn all_gaps(text: Str) -> List<List<List<(Obstacle, F64)>>> {
  Survey(reader.parse(text), 0.25).outcomes.map(route => route.map(gaps_in))
}

fn train(route: Int, vehicle: Int) -> Obstacle { :train(Run { route, vehicle }) }

test "both vehicles of a pair that can't pass are barred, and each lists the other once" {
  expect all_gaps(double_track) == [
    [[(train(1, 1), 1.0)], [(train(1, 1), -1.0), (train(1, 0), 1.0)]],
    [[(train(0, 1), 1.0)], [(train(0, 1), -1.0), (train(0, 0), 1.0)]],
  ]
}

test "passing trains need both of their allowances" {
  text = double_track + "keep wide off up\nkeep wide off down"
  expect gaps_in(outcome(text, 0.5)) == [(train(1, 0), 3.0)]
  expect outcome(text, 0.25) == :approved
}

test "a vehicle that's kept off a route bars nothing from there" {
  outcomes = Survey(reader.parse(double_track + "keep wide off down"), 0.25).outcomes
  expect outcomes[0][0] == :approved and outcomes[1][1] == :kept_off
  expect gaps_in(outcomes[1][0]) == [(train(0, 1), 1.0)]
}

test "trains on exclusive routes don't meet" {
  survey = Survey(reader.parse(double_track + "exclusive down up"), 0.25)
  expect survey.outcomes == [[:approved, :approved], [:approved, :approved]]
}

test "trains that are approved at a coarse step keep the gap wherever they meet" (
  wander: Wander,
  builds: [Build; 2],
  aside: u8,
) {
  lines = [wander.line(at(0.0, 0.0)), wander.line(at(30.0, F64(aside)))]
  shapes = builds.map(build => build.shape())
  real_gap =
    plain.smallest_body_gap(lines[0].bodies(shapes[0], 3.7), lines[1].bodies(shapes[1], 3.7))
  plan = Layout {
    gap: real_gap + 0.001,
    vehicles: shapes.map(shape => Vehicle { name: "coach", shape }),
    routes: lines.map(line => Route { name: "main", track: track_of(line) }),
  }

  outcomes = Survey(plan, 10.0).outcomes
  expect spots_in(outcomes[0][0]).count(spot => spot.obstacle == train(1, 1)) == 1
  expect spots_in(outcomes[1][1]).count(spot => spot.obstacle == train(0, 0)) == 1
}

test "no step approves a vehicle that a finer one shows to be struck" (seed: u32) {
  set_time_limit(120s)
  var rng = random.new(Int(seed))
  curve = Line { points: arc_of(any_size(edit rng, 10.0, 150.0), 0.0, 3.0) }
  line = if rng.below(2) == 0 { curve } else { any_line(edit rng) }
  plan = Layout {
    gap: 0.0,
    vehicles: [any_tight_shape(edit rng, line), any_shape(edit rng)].map(shape => Vehicle {
      name: "van",
      shape,
    }),
    routes: [copy line, any_neighbour(edit rng, line)].map(each => Route {
      name: "main",
      track: track_of(each),
    }),
    kept_off: Set.of([Run { route: 0, vehicle: 1 }, Run { route: 1, vehicle: 0 }]),
  }

  var is_struck = [false; 4]
  for step in [0.1, any_size(edit rng, 0.1, 2.0), any_size(edit rng, 2.0, 10.0), 10.0] {
    for i, outcome in Survey(plan, step).outcomes.flatten() {
      if is_struck[i] { expect outcome is :barred(_) }
      if spots_in(outcome).any(spot => spot.approach.gap <= 0.0) { is_struck[i] = true }
    }
  }
}

// The two sides are 31 mm apart between x = 0 and x = 500. Where they part, each end swings 5 mm.
const dogbone = """
  gap 2
  vehicle van length 80 width 30 pivots 40
  vehicle slim length 80 width 2 pivots 40
  loop dogbone
    0 0
    500 0
    900 -100
    1100 -50
    1150 15
    1100 80
    900 131
    500 31
    0 31
    -400 131
    -600 80
    -650 15
    -600 -50
    -400 -100

  """

test "a route that passes itself is checked, and lists each vehicle once" {
  outcomes = Survey(reader.parse(dogbone), 0.25).outcomes[0]
  expect spots_in(outcomes[0]).map(spot => spot.obstacle) == [train(0, 0)]
  expect outcomes[1] == :approved
}

test "a route with a single train doesn't pass itself" {
  expect outcome(dogbone + "single dogbone", 0.25) == :approved
}

// A figure of eight. The two passes of its crossing are 665 mm apart along it, either way round.
const eight = """
  loop eight
    -70 -70
    70 70
    70 -70 via 238.99 0
    -70 70
    -70 -70 via -238.99 0
  """

fn strikes_own_kind(outcome: Outcome) -> Bool {
  spots_in(outcome) is [spot] and spot.obstacle == train(0, 0) and spot.approach.gap < 0.0
}

test "vans that collide on a crossing are barred, however wide a gap is asked for" {
  text = "gap {each(2, 300, 1000)}\nvehicle van length 80 width 30 pivots 40\n{eight}"
  expect strikes_own_kind(outcome(text, 0.25))
}

// With its pivots so close together, it has a large allowance.
test "cranes that collide on a crossing are barred, however coarse the step" {
  text = "gap 2\nvehicle crane length 200 width 30 pivots 12\n{eight}"
  expect strikes_own_kind(outcome(text, each(0.25, 10.0)))
}

test "on a straight, a vehicle isn't barred by the one ahead, even if the gap is longer than it" {
  expect outcome(straight.replace("gap 2", "gap {each(2, 1000)}"), each(0.25, 10.0)) == :approved
}

// The smallest gap between two vehicles on one route that can't be taken for neighbours in a train.
// They're at least two diagonals apart along it, and either touch or are at a right angle or more.
fn smallest_gap_head_on(line: Line, shapes: [Shape; 2]) -> F64 {
  lap = if line.is_loop { plain.length(line.points) } else { F64.infinity() }
  places = shapes.map(shape => {
    travel = line.travel(shape)
    List
      .filled_by(51, i => travel * F64(i) / 50.0)
      .map(along => (along + shape.pivots / 2.0, line.seat(shape, along)))
  })

  var smallest = F64.infinity()
  for (here, body) in places[0] {
    for (there, other) in places[1] {
      apart = min((here - there).abs(), (lap - (here - there).abs()).abs())
      if apart < diagonal(body) + diagonal(other) { continue }

      gap = plain.body_gap(body, other)
      if gap <= 0.0 or body.axis.dot(other.axis) <= 0.0 { smallest = min(smallest, gap) }
    }
  }

  smallest
}

fn diagonal(body: Rectangle) -> F64 { 2.0 * body.half_length.hypot(body.half_width) }

test "no gap or step lets through vehicles that come too near on their own route" (seed: u32) {
  set_time_limit(120s)
  var rng = random.new(Int(seed))
  line = any_line(edit rng)
  shapes = [any_shape(edit rng), any_shape(edit rng)]
  plan = Layout {
    gap: 0.0,
    vehicles: shapes.map(shape => Vehicle { name: "van", shape }),
    routes: [Route { name: "main", track: track_of(line) }],
  }

  if Survey(plan, 10.0).outcomes[0].any(outcome => outcome is :misfit(_)) { return }

  real_gap = smallest_gap_head_on(line, shapes)
  if not real_gap.is_finite() { return }

  for spare in [0.001, any_size(edit rng, 1.0, 1000.0)] {
    for step in [any_size(edit rng, 0.5, 10.0), 10.0] {
      found = Survey(Layout { ..plan, gap: max(real_gap, 0.0) + spare }, step).outcomes[0]
      expect spots_in(found[0]).any(spot => spot.obstacle == train(0, 1))
      expect spots_in(found[1]).any(spot => spot.obstacle == train(0, 0))
    }
  }
}

test "a train is listed once, with the gap between the two widest tiers" {
  tiers = """
    tier van frame to 10 width 28
    tier van body to 40 width 30
    tier wide body to 30 width 34
    tier wide roof to 50 width 33
    """

  expect all_gaps(double_track + tiers) == all_gaps(double_track)
  expect spots_in(outcome(double_track + tiers, 0.25)).map(spot => spot.tier) == [1]
}

// The ring has many more segments than the straight, and no tier on one is level with any on the
// other.
test "a curve that passes over a straight bars nothing, until its gradient dips too low" {
  text =
    straight + "tier van body to 40 width 30\nloop ring\n0 0\n500 0 via 250 250\n0 0 via 250 -250\n"
  expect all_gaps(text + "level ring {each("42", "42 to 90", "-90 to -42")}") == [[[]], [[]]]
  expect spots_in(outcome(text + "level ring {each("41.9 to 90", "-90 to -41.9")}", 0.25))
      .map(spot => spot.obstacle)
    == [train(1, 0)]
}

test "a route that climbs may still meet itself, since its rails may be anywhere in the range" {
  text = "gap 2\nvehicle van length 80 width 30 pivots 40\ntier van body to 40 width 30\n{eight}"
  expect strikes_own_kind(outcome(text + "\nlevel eight 0 to 100", 0.25))
}

fn remedies(text: Str, precision: Precision = :tenths) -> List<Remedy> {
  Survey(reader.parse(text), 0.25, precision).suggestions.filter_map(suggestion => {
    match suggestion {
      :move(_, remedy, _) => remedy
      :shift(_, _) => none
      :spread(_, _) => panic("no trains meet in these layouts")
    }
  })
}

test "an object is moved once, far enough for the widest vehicle" {
  text = straight + "vehicle wide length 80 width 40 pivots 40\npost mast 250 -16 radius 1"
  expect remedies(text) == [:nudge(at(0.0, -7.4))]
}

const framed = straight + "tier van frame to 10 width 20\ntier van body to 40 width 30\n"

test "an object is only moved clear of the tiers that don't pass it" {
  text = framed + "post signal 250 -11 radius 1\n"
  expect remedies(text + "height signal 0 to 8") == [:nudge(at(0.0, -2.3))]
  expect remedies(text + "height signal 0 to 8.1") == [:nudge(at(0.0, -7.3))]
}

test "an object can be moved under a route that passes over it" {
  text = framed + "route other\n0 36\n500 36\nlevel other 60\npost mast 250 16 radius 1\n"
  expect remedies(text + "height mast 0 to 58") == [:nudge(at(0.0, 2.3))]
  expect remedies(text + "height mast 0 to 70") == [:cut_back(at(0.0, -34.3))]
}

fn shifts_in(text: Str) -> List<Int> {
  Survey(reader.parse(text), 0.25).suggestions.filter_map(suggestion => {
    if suggestion is :shift(_, tenths) { tenths } else { none }
  })
}

test "a shift goes by the highest rails of just the routes where the object bars a vehicle" {
  text = framed + "post lamp 250 0 radius 1\nheight lamp 5 to 20\n"
  expect shifts_in(text + "level main 0 to 4.9") == [419]
  expect shifts_in(text + "level main 0 to 5") == []

  beside = text + "route other\n0 1\n500 1\nexclusive main other\n"
  expect shifts_in(beside + "level other 100") == [370]
  expect shifts_in(beside + "level other 5") == []
}

test "a wall at the end of a siding is moved back, and not sideways" {
  expect remedies(straight + "edge wall\n519 -200\n519 200") == [:nudge(at(3.5, 0.0))]
  expect remedies(straight + "edge wall\n-15 -200\n-15 200") == [:nudge(at(-7.5, 0.0))]
}

test "a wall isn't moved back into another track's way, or over it" {
  wall = "\nedge wall\n502 -100\n502 100"
  expect remedies(straight + "route other\n540.5 -900\n540.5 900" + wall) == [:nudge(at(20.5, 0.0))]
  expect remedies(straight + "route other\n539.5 -900\n539.5 900" + wall) is [:cut_back(_)]
}

test "a wall across several sidings is moved back from the longest" {
  (end, by) = each((490, 20.5), (501, 21.5), (530, 50.5))
  expect remedies(straight + "route other\n0 50\n{end} 50\nedge wall\n502 -900\n502 900")
    == [:nudge(at(by, 0.0))]
}

test "a mast that's beside the line, or in line with a far-off end, is still moved sideways" {
  expect remedies(straight + "post mast 505 16 radius 1") == [:nudge(at(0.0, 2.3))]
  expect remedies(straight + "route other\n900 16\n1400 16\npost mast 1000 0 radius 1")
    == [:nudge(at(0.0, -2.3))]
}

// The van's corner is at (520, -15), where the wall is at 509, and it needs 2.42.
test "a slanting wall is moved back too, though its far end is level with the siding" {
  expect remedies(straight + "edge wall\n410 -1500\n610 1500") == [:nudge(at(13.5, 0.0))]
}

test "nothing is moved off the plan, where the file couldn't say that it is" {
  by_the_edge = straight.replace("0 0\n500 0", "0 999982\n500 999982")
  expect remedies(by_the_edge + "post mast 250 999998 radius 0") == [:nudge(at(0.0, 1.3))]
  expect remedies(by_the_edge + "post mast 250 999998 radius 1") == [:cut_back(at(0.0, -34.3))]
}

test "a mast isn't moved out of one train's way and into another's" {
  text = straight + "route other\n0 36\n500 36\npost mast 250 16 radius 1"
  expect remedies(text) == [:cut_back(at(0.0, -34.3))]
}

test "a platform that follows a curve is moved until both of its ends are clear" {
  text =
    straight + "900 400 via 782.843 117.157\nedge platform\n500 16\n884 400 via 771.529 128.471"
  expect remedies(text) is [:nudge(by)] and by.x < -1.7 and by.y > 1.7 and by.length() < 4.0
}

test "what's between the sides of a dogbone, or round a track, isn't slid along it" {
  sides =
    dogbone + "single dogbone\nkeep van off dogbone\nvehicle mid length 80 width 24 pivots 40\n"
  expect remedies(sides + "edge island\n300 13\n400 13\n400 18\n300 18") is [:cut_back(_)]
  expect remedies(straight + "points tunnel\n400 16\n450 16\n400 -16\n450 -16") is [:cut_back(_)]
}

// It has to move 15.1 mm, and the siding leaves it less than a millimetre more.
test "a curved platform is moved into a narrow space between its track and the next" {
  text = """
    gap 2
    vehicle mk3 length 303 width 36 pivots 213
    route main
      0 -438
      1500 -438
      1500 438 via 1938 0
      0 438
    edge platform
      1659 -437
      1659 437 via 1965 0

    """

  expect remedies(text + "route siding\n2001 -900\n2001 900") == [:nudge(at(15.1, 0.0))]
  expect remedies(text + "route siding\n2000 -900\n2000 900") is [:cut_back(_)]
}

test "an edge that lies across the track is moved off it the shorter way" {
  expect remedies(straight + "edge sign\n250 -30\n250 20") == [:cut_back(at(0.0, -37.5))]
}

test "there's no move for an edge that lies far across the track" {
  expect remedies(straight + "edge wall\n250 -2000\n250 2000") == [:cut_back(none)]
}

// It has to be 2.3 mm from the van's side.
test "a whole move is the nearest, unless that isn't far enough" {
  expect remedies(straight + "post mast 250 {each(15.3, 15.6, 15.8)} radius 1", :whole)
    == [:nudge(at(0.0, 3.0))]
  expect remedies(straight + "post mast 250 {each(15.9, 16.2)} radius 1", :whole)
    == [:nudge(at(0.0, 3.0))]
  expect remedies(straight + "post mast 250 -18.2 radius 1", :whole) == [:nudge(at(0.0, -1.0))]
}

const slanting = straight.replace("500 0", "500 25")

test "one number of a whole move is rounded down, if the other makes up for it" {
  expect remedies(slanting + "post mast 250 24.1 radius 1") == [:nudge(at(-0.3, 6.7))]
  expect remedies(slanting + "post mast 250 24.1 radius 1", :whole) == [:nudge(at(0.0, 7.0))]
}

// Between the two tracks, the mast's centre has to be from 18.3 to 18.7.
const narrow_slot = straight + "route other\n0 37\n500 37\n"

test "a move isn't rounded into another train's way" {
  expect remedies(narrow_slot + "post mast 250 15.6 radius 1", :whole) == [:nudge(at(0.0, 3.0))]
  expect remedies(narrow_slot + "post mast 250 15.8 radius 1") == [:nudge(at(0.0, 2.5))]
  expect remedies(narrow_slot + "post mast 250 15.8 radius 1", :whole)
    == [:cut_back(at(0.0, -35.0))]
}

test "a move across the track is made whole like any other, and none is made up" {
  expect remedies(straight + "edge sign\n250 -30\n250 {each(20.0, 19.7)}", :whole)
    == [:cut_back(at(0.0, -38.0))]
  expect remedies(straight + "edge wall\n250 -2000\n250 2000", :whole) == [:cut_back(none)]
}

fn moved_form(form: Form, by: Point) -> Form {
  match form {
    :post(centre, radius) => :post(centre.plus(by), radius)
    :edge(points) => :edge(points.map(point => point.plus(by)))
    :points(scan) => :points(Scan.of(scan.pieces.flatten().map(dot => dot.point().plus(by))))
  }
}

test "making the suggested moves gets the vehicle approved" (
  wander: Wander,
  build: Build,
  sketches: Sketches,
) {
  line = wander.line(at(0.0, 0.0))
  var plan = sketched_layout(line, build, sketches)
  plan.exclusive.add((0, 0))
  before = Survey(plan, 2.0)
  expect before.suggestions.size == spots_in(before.outcomes[0][0]).size
  for suggestion in before.suggestions {
    :move(number, :nudge(by) | :cut_back(some(by)), _) =
      suggestion else panic("a small object by a lone track can be moved")
    plan.objects[number].form = moved_form(plan.objects[number].form, by)
  }

  expect Survey(plan, 2.0).outcomes == [[:approved]]
}

const club_layout: [u8] = embed "../examples/club.layout"

test "the sample layout lists just what measuring every position does" {
  set_time_limit(120s)
  plan = reader.parse(club_layout)
  expect_all_listed(plan, 8.0)

  // The branch is exclusive with the outer loop, every vehicle can run, and no route passes itself.
  expect plan.exclusive == Set.of([(1, 2), (2, 1)])
  for route, outcomes in Survey(plan, 8.0).outcomes {
    expect outcomes.all(outcome => outcome is :approved | :barred(_))
    for spot in outcomes.flat_map(spots_in) {
      if spot.obstacle is :train(other) { expect other.route != route }
    }
  }
}

fn expect_listed(spots: [TightSpot], obstacle: Obstacle, gap: F64, needed: F64) {
  match spots.filter(spot => spot.obstacle == obstacle) {
    [] => expect gap > needed - tolerance
    [spot] => expect spot.approach.gap.is_near(gap, tolerance) and spot.needed.is_near(needed, 1e-9)
    else => panic("it's listed twice")
  }
}

test "a short vehicle is checked in a curl that's too sharp for a longer one" {
  text = """
    gap 0.2
    vehicle short length 27.371 width 2.18 pivots 7.11 overhang 17.56
    vehicle long length 21.678 width 3.12 pivots 18.61
    route curl
      0 10
      26.338 10
      61.485 16.760 via 44.234 11.705
      54.103 23.798 via 63.275 26.027
    single curl
    post mast 63.779 38.814 radius 0.2
    """

  expect gaps_in(outcome(text, 0.25)) == [(:object(0), -1.12)]
  expect Survey(reader.parse(text), 0.25).outcomes[0][1] is :misfit(:too_sharp(_))
}

test "an edge that's a hair over four steps long is cut into four" {
  expect gaps_in(outcome(straight + "edge a\n250 5\n250.01 -11", 4.0)) == [(:object(0), -14.0)]
}

// A vehicle that can run on a route, at every tested position.
data Sweep { run: Run, motion: Motion, bodies: List<Rectangle> }

// The gap on the plan from each tier to an object, and the gap that they all need.
fn tier_gaps(plan: Layout, step: F64, sweep: Sweep, number: Int) -> (List<F64>, F64) {
  var points = List<Point>(), radius = 0.0, allowance = 0.0
  match plan.objects[number].form {
    :post(centre, size) => (points, radius) = ([centre], size)
    :points(scan) => points = scan.pieces.flatten().map(dot => dot.point())
    :edge(line) => {
      for k in 1..line.size {
        points.append(plain.points_along(line[k - 1], line[k], step))
      }

      allowance = step / 2.0
    }
  }

  gaps = plain.slabs_of(plan, sweep.run).map(slab => {
    var gap = F64.infinity()
    for body in sweep.bodies {
      for point in points { gap = min(gap, slab.of_body(body).gap_to(point) - radius) }
    }

    gap
  })

  (gaps, plan.gap + sweep.motion.steps.allowance + 0.01 + allowance)
}

// `gaps` has one for each tier, which is infinite if it passes. The spot names a tier that's
// nearest.
fn expect_tier_listed(spots: [TightSpot], obstacle: Obstacle, gaps: [F64], needed: F64) {
  smallest = gaps.min() else panic("there's a tier")
  expect_listed(spots, obstacle, smallest, needed)
  if spots.first_where(spot => spot.obstacle == obstacle) is some(spot) {
    expect gaps[spot.tier].is_near(spot.approach.gap, tolerance)
  }
}

fn expect_object_listed(spots: [TightSpot], plan: Layout, step: F64, sweep: Sweep, number: Int) {
  (on_plan, needed) = tier_gaps(plan, step, sweep, number)
  var gaps = on_plan
  for tier, slab in plain.slabs_of(plan, sweep.run) {
    if plain.pass(slab, plain.slab_of(plan.objects[number]), plan.gap) {
      gaps[tier] = F64.infinity()
    }
  }

  expect_tier_listed(spots, :object(number), gaps, needed)
}

fn expect_train_listed(spots: [TightSpot], plan: Layout, sweep: Sweep, other: Sweep) {
  (one, two) = (sweep.motion, other.motion)
  needed = plan.gap + one.steps.allowance + two.steps.allowance + 0.01
  if plan.exclusive.has((sweep.run.route, other.run.route)) {
    return expect_listed(spots, :train(other.run), F64.infinity(), needed)
  }

  lap = if one.track.is_loop { one.track.length } else { F64.infinity() }
  following = if sweep.run.route == other.run.route {
    max(
      diagonal(sweep.bodies[0]) + diagonal(other.bodies[0]),
      one.track.sharp_turns.shortest_length - one.shape.pivots - two.shape.pivots,
    ) - (one.steps.spacing + two.steps.spacing)
  } else {
    0.0
  }

  (slabs, others) = (plain.slabs_of(plan, sweep.run), plain.slabs_of(plan, other.run))
  var gaps = List.filled(slabs.size, F64.infinity())
  for i, body in sweep.bodies {
    for k, passing in other.bodies {
      apart = (one.middle(i) - two.middle(k)).abs()
      if min(apart, (lap - apart).abs()) < following { continue }
      if body.separation(passing) >= needed + 1.0 { continue }

      for tier, slab in slabs {
        for rival in others {
          (ours, theirs) = (slab.of_body(body), rival.of_body(passing))
          if not plain.pass(slab, rival, plan.gap) and ours.separation(theirs) < gaps[tier] {
            gaps[tier] = min(gaps[tier], plain.body_gap(ours, theirs))
          }
        }
      }
    }
  }

  expect_tier_listed(spots, :train(other.run), gaps, needed)
}

fn sweeps_of(plan: read Layout, step: F64, outcomes: [List<Outcome>]) -> List<Sweep> {
  var sweeps = List<Sweep>()
  for route in 0..plan.routes.size {
    for vehicle in 0..plan.vehicles.size {
      (run, outcome) = (Run { route, vehicle }, outcomes[route][vehicle])
      expect (outcome is :kept_off) == plan.kept_off.has(run)
      if outcome is :kept_off { continue }

      motion = Motion(plan.routes[route].track, plan.vehicles[vehicle].shape, step) catch reason {
        expect outcome == :misfit(reason)
        continue
      }

      bodies = List.filled_by(motion.steps.count + 1, i => motion.body(i))
      sweeps.push(Sweep { run, motion, bodies })
    }
  }

  sweeps
}

fn expect_all_listed(plan: Layout, step: F64) {
  outcomes = Survey(plan, step).outcomes
  sweeps = sweeps_of(plan, step, outcomes)
  for sweep in sweeps {
    outcome = outcomes[sweep.run.route][sweep.run.vehicle]
    spots = spots_in(outcome)
    expect (outcome is :approved) == spots.is_empty()
    for number in 0..plan.objects.size { expect_object_listed(spots, plan, step, sweep, number) }
    for other in sweeps { expect_train_listed(spots, plan, sweep, other) }
    for spot in spots {
      if spot.obstacle is :train(run) { expect sweeps.any(other => other.run == run) }
    }
  }
}

test "any layout lists just what measuring every position does" (seed: u32) {
  set_time_limit(120s)
  var rng = random.new(Int(seed))
  expect_all_listed(any_layout(edit rng), any_size(edit rng, 4.0, 10.0))
}

test "with heights, a layout lists just what measuring every tier at every position does" (
  seed: u32,
) {
  set_time_limit(120s)
  var rng = random.new(Int(seed))
  expect_all_listed(any_tall_layout(edit rng), any_size(edit rng, 6.0, 10.0))
}

test "after a suggested move, no vehicle on any route is short of room from the object" (
  seed: u32,
) {
  set_time_limit(120s)
  var rng = random.new(Int(seed))
  for plan in [any_layout(edit rng), any_tall_layout(edit rng)] {
    step = any_size(edit rng, 0.1, 10.0)
    for precision in Precision.all { expect_moves_clear(plan, step, precision) }
  }
}

fn expect_moves_clear(take before: Layout, step: F64, precision: Precision) {
  var plan = before, moved = List<Int>()
  for suggestion in Survey(plan, step, precision).suggestions {
    :move(number, :nudge(by) | :cut_back(some(by)), _) = suggestion else continue
    if precision is :whole { expect by == at(by.x.floor(), by.y.floor()) }
    plan.objects[number].form = moved_form(plan.objects[number].form, by)
    moved.push(number)
  }

  expect_none_bars(plan, step, moved)
}

fn expect_none_bars(plan: Layout, step: F64, moved: [Int]) {
  for outcome in Survey(plan, step).outcomes.flatten() {
    for spot in spots_in(outcome) {
      expect not moved.any(number => spot.obstacle == :object(number))
    }
  }
}

fn crosses_a_track(plan: Layout, form: Form, by: Point) -> Bool {
  plan.routes.any(route => line_of(route.track).is_crossed_by(form, by))
}

test "a move is only said to go across the track if it takes some of the object over one" (
  seed: u32,
) {
  set_time_limit(120s)
  var rng = random.new(Int(seed))
  var plan = any_layout(edit rng)
  step = any_size(edit rng, 1.0, 10.0)

  // Small objects are seldom hemmed in, so these follow each route, or stand past its end.
  for route in plan.routes {
    points = line_of(route.track).points
    (end, before) = (points[points.size - 1], points[points.size - 2])
    past = end.plus(end.minus(before).unit().times(any_size(edit rng, 1.0, 100.0)))
    half = any_way(edit rng).times(any_size(edit rng, 10.0, 1000.0))
    plan.objects.push(Object { name: "wall", form: :edge([past.minus(half), past.plus(half)]) })
    plan.objects.push(Object { name: "platform", form: moved_form(:edge(points), half.times(0.1)) })
  }

  for precision in Precision.all {
    for suggestion in Survey(plan, step, precision).suggestions {
      :move(number, :cut_back(some(by)), _) = suggestion else continue
      expect crosses_a_track(plan, plan.objects[number].form, by)
    }
  }
}

// True if the one object, after a move, leaves every vehicle this much to spare.
fn is_clear_after(plan: Layout, step: F64, by: Point, spare: F64 = 0.0) -> Bool {
  var moved = Layout { ..plan, gap: plan.gap + spare }
  moved.objects[0].form = moved_form(plan.objects[0].form, by)
  Survey(moved, step).outcomes.flatten().flat_map(spots_in).is_empty()
}

// One vehicle, alone on a line, and one object.
fn lone_layout(line: Line, shape: Shape, take form: Form) -> Layout {
  Layout {
    gap: 2.0,
    vehicles: [Vehicle { name: "coach", shape }],
    routes: [Route { name: "main", track: track_of(line) }],
    objects: [Object { name: "object", form }],
    exclusive: Set.of([(0, 0)]),
  }
}

// The track is a half circle between two straights, and the scenery follows up to all of it.
test "scenery that a move straight away from its track would clear is moved, on its own side" (
  seed: u32,
) {
  set_time_limit(120s)
  var rng = random.new(Int(seed))
  (radius, heading) = (between(edit rng, 150.0, 500.0), between(edit rng, 0.0, 2.0 * pi))
  curve = arc_of(radius, heading - pi / 2.0, heading + pi / 2.0)
  back = at(heading.cos(), heading.sin()).times(-500.0)
  line = Line { points: [curve[0].plus(back)] + curve + [curve[curve.size - 1].plus(back)] }

  shape = Build { pivots: u8(rng.below(256)), overhang: u8(rng.below(256)), width: 150 }.shape()
  side = if rng.below(2) == 0 { 1.0 } else { -1.0 }
  spare_angle = if rng.below(6) == 0 { 0.0 } else { 1.4 * rng.float().pow(2.0) }
  middle = heading + between(edit rng, -spare_angle, spare_angle)
  half_angle = pi / 2.0 - spare_angle
  points =
    arc_of(radius + side * between(edit rng, 2.0, 28.0), middle - half_angle, middle + half_angle)
  plan = lone_layout(
    line,
    shape,
    if rng.below(3) == 0 { :points(Scan.of(points)) } else { :edge(points) },
  )

  away = at(middle.cos(), middle.sin()).times(side)
  if not [1.0, 4.0, 15.0, 60.0, 200.0].any(
    far => is_clear_after(plan, 2.0, away.times(far), spare: 1.0)
  ) {
    return
  }

  for precision in Precision.all {
    for suggestion in Survey(plan, 2.0, precision).suggestions {
      expect suggestion is :move(_, :nudge(by), _)
        and is_clear_after(plan, 2.0, by)
        and not line.is_crossed_by(plan.objects[0].form, by)
    }
  }
}

// Up to four points, which are `beyond` the end or farther, and on both sides of the line.
fn any_form_past(edit rng: random.Rng, end: Rectangle, beyond: F64) -> Form {
  size = any_size(edit rng, 1.0, 1000.0)
  points = List.filled_by(2 + rng.below(3), i => {
    farther = F64(rng.below(2)) * size * rng.float()
    end.on_plan(at(beyond + farther, (0.1 + size * rng.float()).copysign(F64(i % 2) - 0.5)))
  })

  match rng.below(4) {
    0 => :post(end.on_plan(at(beyond + 3.0, between(edit rng, -3.0, 3.0))), 3.0)
    1 => :points(Scan.of(points))
    else => :edge(points)
  }
}

test "what's beyond an end, and across the line, goes straight back as far as it needs" (
  seed: u32,
) {
  set_time_limit(120s)
  var rng = random.new(Int(seed))
  (place, way, shape) = (any_way(edit rng).times(900.0), any_way(edit rng), any_shape(edit rng))
  end = Rectangle { centre: place, axis: way, half_length: 0.0, half_width: 0.0 }
  points = [
    end.on_plan(at(-900.0, between(edit rng, -200.0, 200.0))),
    end.on_plan(at(-450.0, 0.0)),
    place,
  ]
  line = Line { points: if rng.below(2) == 0 { points } else { points.reversed() } }
  beyond = F64(rng.below(4).sign()) * between(edit rng, 0.0, shape.overhang + 2.0)
  (plan, step) =
    (lone_layout(line, shape, any_form_past(edit rng, end, beyond)), any_size(edit rng, 0.1, 10.0))
  for (precision, unit) in [(Precision.tenths, 0.1), (Precision.whole, 1.0)] {
    for suggestion in Survey(plan, step, precision).suggestions {
      expect suggestion is :move(_, :nudge(by), _)
        and is_clear_after(plan, step, by)
        and way.cross(by).abs() < 1.5 * unit
        and way.dot(by) > 0.0

      // A shorter move isn't clear, by more than what rounding to tenths can gain.
      if precision is :tenths and suggestion is :move(_, :nudge(by), _) {
        expect not is_clear_after(plan, step, by.minus(way.times(0.25)), spare: 0.1)
      }
    }
  }
}

// A layout file with one object, which is a post if it has one point.
fn file_with(rest: Str, keyword: Str, points: [Point]) -> Text {
  lines = points.map(point => "{point.x.to_fixed(3)} {point.y.to_fixed(3)}")
  if lines is [centre] { return "{rest}\npost it {centre} radius 1" }
  "{rest}\n{keyword} it\n{lines.join("\n")}"
}

test "at the edge of the plan, a move can be made in the file, and then clears" (seed: u32) {
  var rng = random.new(Int(seed))
  way = rng.choice([at(1.0, 0.0), at(0.0, 1.0), at(-1.0, 0.0), at(0.0, -1.0)]) else panic("four")
  end = way.times(1e6 - between(edit rng, 0.0, 40.0))
  start = end.minus(way.times(rng.float() * F64(rng.below(2)) * 300.0))
    .plus(way.turned_left().times(200.0))
  rest = straight.replace("0 0\n500 0", "{start.x} {start.y}\n{end.x} {end.y}")
  keyword = if rng.below(2) == 0 { "edge" } else { "points" }
  points = List.filled_by(1 + rng.below(3), _ => {
    way.times(1e6 - between(edit rng, 0.0, 30.0))
      .plus(way.turned_left().times(between(edit rng, -30.0, 30.0)))
  })

  for precision in Precision.all {
    [:nudge(by) | :cut_back(some(by))] =
      remedies(file_with(rest, keyword, points), precision) else continue
    expect outcome(file_with(rest, keyword, points.map(point => point.plus(by))), 0.25) == :approved
  }
}

// Each line but the shifts, without its move.
fn subjects(survey: Survey) -> List<Suggestion> {
  survey.suggestions.filter_map(suggestion => match suggestion {
    :move(object, _, worst) => Suggestion.move(object, :cut_back(none), worst)
    :shift(_, _) => none
    :spread(_, _) => copy suggestion
  })
}

test "a whole move is the one in tenths rounded to the nearest, whenever that's clear" (seed: u32) {
  set_time_limit(120s)
  var rng = random.new(Int(seed))
  (plan, step) = (any_layout(edit rng), any_size(edit rng, 0.1, 10.0))
  (fine, whole) = (Survey(plan, step), Survey(plan, step, :whole))
  for i, suggestion in fine.suggestions {
    :move(number, remedy, worst) = suggestion else continue
    :nudge(by) | :cut_back(some(by)) = remedy else continue
    rounded = at(by.x.round(), by.y.round())

    // A move that crosses no track isn't rounded over one, and one that's across stays across. A
    // post that only brushes a track's end may count either way.
    form = plan.objects[number].form
    middle: Form = if form is :post(centre, _) { :points(Scan.of([centre])) } else { form }
    was_off = not crosses_a_track(plan, middle, by)
    crosses = crosses_a_track(plan, form, rounded)
    if (if remedy is :nudge(_) { was_off and crosses } else { not crosses }) { continue }

    // A move has to have 0.01 mm to spare, and a gap may be out by the tolerance.
    var moved = Layout { ..plan, gap: plan.gap + 0.02 }
    moved.objects[number].form = moved_form(plan.objects[number].form, rounded)
    spots = Survey(moved, step).outcomes.flatten().flat_map(spots_in)
    if spots.any(spot => spot.obstacle == :object(number)) { continue }

    expected: Remedy = if remedy is :nudge(_) { :nudge(rounded) } else { :cut_back(rounded) }
    expect whole.suggestions[i] == :move(number, expected, worst)
  }
}

test "whole millimetres change no outcome, and nothing about what's to be moved" (seed: u32) {
  set_time_limit(120s)
  var rng = random.new(Int(seed))
  (plan, step) = (any_tall_layout(edit rng), any_size(edit rng, 0.1, 10.0))
  (fine, whole) = (Survey(plan, step), Survey(plan, step, :whole))
  expect whole.outcomes == fine.outcomes and subjects(whole) == subjects(fine)
}

test "after a suggested shift, the object bars no vehicle on any route" (seed: u32) {
  set_time_limit(120s)
  var rng = random.new(Int(seed))
  (plan, step) = (any_tall_layout(edit rng), any_size(edit rng, 0.1, 10.0))
  for precision in Precision.all { expect_shifts_clear(plan, step, precision) }
}

fn expect_shifts_clear(take before: Layout, step: F64, precision: Precision) {
  var plan = before, shifted = List<Int>()
  for suggestion in Survey(plan, step, precision).suggestions {
    :shift(number, tenths) = suggestion else continue
    Heights { low, high } = plan.objects[number].heights else panic("only a height can be shifted")
    by = tenths * 100_000_000
    plan.objects[number].heights = Heights { low: low + by, high: high + by }
    shifted.push(number)
  }

  expect_none_bars(plan, step, shifted)
}

// Each tier comes with its highest rails.
fn plain_shift_works(object: Slab, too_near: [(Slab, F64)], gap: F64, tenths: Int) -> Bool {
  barred = too_near.filter(((slab, _)) => not plain.pass(slab, object, gap))
  rails = barred.map(((_, highest)) => highest).max() else return false
  by = F64(tenths) / 10.0
  shifted = Slab { low: object.low + by, high: object.high + by }
  counts = if tenths > 0 {
    object.low > rails and shifted.low <= 5000.0
  } else {
    shifted.high > rails
  }

  counts and too_near.all(((slab, _)) => plain.pass(slab, shifted, gap))
}

// Tries every tenth, as far as the generated heights go.
fn plain_shift(object: Slab, too_near: [(Slab, F64)], gap: F64) -> Int? {
  for size in 1..2000 {
    for tenths in [size, -size] {
      if plain_shift_works(object, too_near, gap, tenths) { return tenths }
    }
  }

  none
}

// Tries that shift rounded to the nearest millimetre, then rounded up, and then every millimetre.
fn plain_whole_shift(object: Slab, too_near: [(Slab, F64)], gap: F64) -> Int? {
  fine = try plain_shift(object, too_near, gap)
  var tries: List<Int> = [(fine + 5 * fine.sign()) / 10, (fine + 9 * fine.sign()) / 10]
  for mm in 1..=200 { tries.extend([mm, -mm]) }
  tries.map(mm => mm * 10).first_where(tenths => plain_shift_works(object, too_near, gap, tenths))
}

fn shifts_of(survey: Survey, object: Int) -> List<Int> {
  survey.suggestions.filter_map(each => {
    if each is :shift(shifted, tenths) and shifted == object { tenths } else { none }
  })
}

test "the shift that's suggested is the first that works when every tenth is tried" (seed: u32) {
  set_time_limit(120s)
  var rng = random.new(Int(seed))
  (plan, step) = (any_tall_layout(edit rng), any_size(edit rng, 4.0, 10.0))
  (survey, whole) = (Survey(plan, step), Survey(plan, step, :whole))
  sweeps = sweeps_of(plan, step, survey.outcomes)
  for number, object in plan.objects {
    var too_near = List<(Slab, F64)>(), is_in_doubt = false
    for sweep in sweeps {
      (gaps, needed) = tier_gaps(plan, step, sweep, number)
      rails = plain.in_mm(plan.routes[sweep.run.route].rails.high)
      for tier, slab in plain.slabs_of(plan, sweep.run) {
        if gaps[tier] < needed { too_near.push((slab, rails)) }
        if gaps[tier].is_near(needed, tolerance) { is_in_doubt = true }
      }
    }

    // Within the tolerance, a tier may or may not count as too near.
    if is_in_doubt { continue }

    (suggested, rounded) = (shifts_of(survey, number), shifts_of(whole, number))
    expect suggested.size <= 1 and rounded.size <= 1
    expect suggested.first() == plain_shift(plain.slab_of(object), too_near, plan.gap)
    expect rounded.first() == plain_whole_shift(plain.slab_of(object), too_near, plan.gap)
  }
}

test "a wider gap never gets a barred vehicle approved, whatever the heights" (seed: u32) {
  set_time_limit(120s)
  var rng = random.new(Int(seed))
  plan = any_tall_layout(edit rng)
  wider = Layout { ..plan, gap: plan.gap + any_size(edit rng, 0.1, 50.0) }
  after = Survey(wider, 5.0).outcomes.flatten()
  for i, outcome in Survey(plan, 5.0).outcomes.flatten() {
    if outcome is :barred(_) { expect after[i] is :barred(_) }
  }
}
