// Small layouts, and ways to read an outcome, for the tests that go through a whole survey.
import ./geometry { Point }
import ./layout { Form, Layout, Object, Route, Run, Vehicle }
import ./plain { Line, at }
import ./reader
import ./samples { Build, track_of }
import ./scan { Scan }
import ./survey { Survey }
import ./verdict { Obstacle, Outcome, TightSpot }

// The van's sides are 15 mm from the centre line.
pub const straight = "gap 2\nvehicle van length 80 width 30 pivots 40\nroute main\n0 0\n500 0\n"

pub const framed = straight + "tier van frame to 10 width 20\ntier van body to 40 width 30\n"

// The two sides are 31 mm apart between x = 0 and x = 500. Where they part, each end swings 5 mm.
pub const dogbone = """
  gap 2
  vehicle van length 80 width 30 pivots 40
  vehicle slim length 80 width 2 pivots 40
  loop dogbone
    0 0
    500 0
    900 -100
    1100 -50
    1150 15
    1100 80
    900 131
    500 31
    0 31
    -400 131
    -600 80
    -650 15
    -600 -50
    -400 -100

  """

pub fn outcome(text: Str, step: F64) -> Outcome { Survey(reader.parse(text), step).outcomes[0][0] }

pub fn spots_in(outcome: Outcome) -> List<TightSpot> {
  if outcome is :barred(spots) { spots } else { [] }
}

pub fn gaps_in(outcome: Outcome) -> List<(Obstacle, F64)> {
  spots_in(outcome).map(spot => (spot.obstacle, spot.approach.gap.round_to(2)))
}

pub fn train(route: Int, vehicle: Int) -> Obstacle { :train(Run { route, vehicle }) }

// Expects no vehicle to be barred by any of the objects with these numbers.
pub fn expect_none_bars(plan: Layout, step: F64, moved: [Int]) {
  for outcome in Survey(plan, step).outcomes.flatten() {
    for spot in spots_in(outcome) {
      expect not moved.any(number => spot.obstacle == :object(number))
    }
  }
}

// An object near the track, as a share of the way along it and a distance to one side.
pub type Kind = post | edge | points
pub data Sketch { kind: Kind, share: u8, aside: i8, dx: i8, dy: i8 }
pub type Sketches = List<Sketch> where it.size <= 5

fn Sketch.ends(self, line: Line, build: Build) -> (Point, Point) {
  body = line.seat(build.shape(), line.travel(build.shape()) * F64(@share) / 255.0)
  aside = F64(1).copysign(F64(@aside)) * (body.half_width + F64(@aside).abs() / 4.0)
  first = at(body.centre.x - body.axis.y * aside, body.centre.y + body.axis.x * aside)
  (first, at(first.x + F64(@dx) / 8.0 + 0.01, first.y + F64(@dy) / 8.0))
}

pub fn Sketch.form(self, line: Line, build: Build) -> Form {
  (first, second) = @ends(line, build)
  match @kind {
    :post => :post(first, 1.5)
    :edge => :edge([first, second])
    :points => :points(Scan.of([first, second]))
  }
}

// The gap with positions, and points along an edge, that are at most `step` apart.
pub fn Sketch.plain_gap(self, line: Line, build: Build, step: F64) -> F64 {
  (first, second) = @ends(line, build)
  bodies = line.bodies(build.shape(), step)
  match @kind {
    :post => plain.smallest_point_gap(bodies, [first]) - 1.5
    :edge => plain.smallest_point_gap(bodies, plain.points_along(first, second, step))
    :points => plain.smallest_point_gap(bodies, [first, second])
  }
}

pub fn sketched_layout(line: Line, build: Build, sketches: Sketches) -> Layout {
  Layout {
    gap: 2.0,
    vehicles: [Vehicle { name: "coach", shape: build.shape() }],
    routes: [Route { name: "main", track: track_of(line) }],
    objects: sketches.map(sketch => Object { name: "object", form: sketch.form(line, build) }),
  }
}
