// Moves, as a whole survey suggests them.
import math { pi }
import random
import ../fixtures {
  Sketches, dogbone, expect_none_bars, framed, outcome, sketched_layout, spots_in, straight,
}
import ../geometry { Rectangle }
import ../layout { Form, Object, Route, Vehicle }
import ../plain { Line, at }
import ../reader
import ../samples {
  Build, Wander, any_layout, any_shape, any_size, any_tall_layout, any_way, arc_of, between,
  line_of, track_of,
}
import ../scan { Scan }
import ../shape { Shape }
import ../survey { Survey }

fn remedies(text: Str, precision: Precision = :tenths) -> List<Remedy> {
  Survey(reader.parse(text), 0.25, precision).suggestions.filter_map(suggestion => {
    match suggestion {
      :move(_, remedy, _) => remedy
      :shift(_, _) => none
      :spread(_, _) => panic("no trains meet in these layouts")
    }
  })
}

fn moved_form(form: Form, by: Point) -> Form {
  match form {
    :post(centre, radius) => :post(centre.plus(by), radius)
    :edge(points) => :edge(points.map(point => point.plus(by)))
    :points(scan) => :points(Scan.of(scan.pieces.flatten().map(dot => dot.point().plus(by))))
  }
}

fn crosses_a_track(plan: Layout, form: Form, by: Point) -> Bool {
  plan.routes.any(route => line_of(route.track).is_crossed_by(form, by))
}

// True if the one object, after a move, leaves every vehicle this much to spare.
fn is_clear_after(plan: Layout, step: F64, by: Point, spare: F64 = 0.0) -> Bool {
  var moved = Layout { ..plan, gap: plan.gap + spare }
  moved.objects[0].form = moved_form(plan.objects[0].form, by)
  Survey(moved, step).outcomes.flatten().flat_map(spots_in).is_empty()
}

// One vehicle, alone on a line, and one object.
fn lone_layout(line: Line, shape: Shape, take form: Form) -> Layout {
  Layout {
    gap: 2.0,
    vehicles: [Vehicle { name: "coach", shape }],
    routes: [Route { name: "main", track: track_of(line) }],
    objects: [Object { name: "object", form }],
    exclusive: Set.of([(0, 0)]),
  }
}

// ---- A move clears every vehicle ----

test "an object is moved once, far enough for the widest vehicle" {
  text = straight + "vehicle wide length 80 width 40 pivots 40\npost mast 250 -16 radius 1"
  expect remedies(text) == [:nudge(at(0.0, -7.4))]
}

test "an object is only moved clear of the tiers that don't pass it" {
  text = framed + "post signal 250 -11 radius 1\n"
  expect remedies(text + "height signal 0 to 8") == [:nudge(at(0.0, -2.3))]
  expect remedies(text + "height signal 0 to 8.1") == [:nudge(at(0.0, -7.3))]
}

test "an object can be moved under a route that passes over it" {
  text = framed + "route other\n0 36\n500 36\nlevel other 60\npost mast 250 16 radius 1\n"
  expect remedies(text + "height mast 0 to 58") == [:nudge(at(0.0, 2.3))]
  expect remedies(text + "height mast 0 to 70") == [:cut_back(at(0.0, -34.3))]
}

test "making the suggested moves gets the vehicle approved" (
  wander: Wander,
  build: Build,
  sketches: Sketches,
) {
  line = wander.line(at(0.0, 0.0))
  var plan = sketched_layout(line, build, sketches)
  plan.exclusive.add((0, 0))
  before = Survey(plan, 2.0)
  expect before.suggestions.size == spots_in(before.outcomes[0][0]).size
  for suggestion in before.suggestions {
    :move(number, :nudge(by) | :cut_back(some(by)), _) =
      suggestion else panic("a small object by a lone track can be moved")
    plan.objects[number].form = moved_form(plan.objects[number].form, by)
  }

  expect Survey(plan, 2.0).outcomes == [[:approved]]
}

test "after a suggested move, no vehicle on any route is short of room from the object" (
  seed: u32,
) {
  set_time_limit(120s)
  var rng = random.new(Int(seed))
  for plan in [any_layout(edit rng), any_tall_layout(edit rng)] {
    step = any_size(edit rng, 0.1, 10.0)
    for precision in Precision.all { expect_moves_clear(plan, step, precision) }
  }
}

fn expect_moves_clear(take before: Layout, step: F64, precision: Precision) {
  var plan = before, moved = List<Int>()
  for suggestion in Survey(plan, step, precision).suggestions {
    :move(number, :nudge(by) | :cut_back(some(by)), _) = suggestion else continue
    if precision is :whole { expect by == at(by.x.floor(), by.y.floor()) }
    plan.objects[number].form = moved_form(plan.objects[number].form, by)
    moved.push(number)
  }

  expect_none_bars(plan, step, moved)
}

// ---- Away from a curve ----

test "a platform that follows a curve is moved until both of its ends are clear" {
  text =
    straight + "900 400 via 782.843 117.157\nedge platform\n500 16\n884 400 via 771.529 128.471"
  expect remedies(text) is [:nudge(by)] and by.x < -1.7 and by.y > 1.7 and by.length() < 4.0
}

// It has to move 15.1 mm, and the siding leaves it less than a millimetre more.
test "a curved platform is moved into a narrow space between its track and the next" {
  text = """
    gap 2
    vehicle mk3 length 303 width 36 pivots 213
    route main
      0 -438
      1500 -438
      1500 438 via 1938 0
      0 438
    edge platform
      1659 -437
      1659 437 via 1965 0

    """

  expect remedies(text + "route siding\n2001 -900\n2001 900") == [:nudge(at(15.1, 0.0))]
  expect remedies(text + "route siding\n2000 -900\n2000 900") is [:cut_back(_)]
}

// The track is a half circle between two straights, and the scenery follows up to all of it.
test "scenery that a move straight away from its track would clear is moved, on its own side" (
  seed: u32,
) {
  set_time_limit(120s)
  var rng = random.new(Int(seed))
  (radius, heading) = (between(edit rng, 150.0, 500.0), between(edit rng, 0.0, 2.0 * pi))
  curve = arc_of(radius, heading - pi / 2.0, heading + pi / 2.0)
  back = at(heading.cos(), heading.sin()).times(-500.0)
  line = Line { points: [curve[0].plus(back)] + curve + [curve[curve.size - 1].plus(back)] }

  shape = Build { pivots: u8(rng.below(256)), overhang: u8(rng.below(256)), width: 150 }.shape()
  side = if rng.below(2) == 0 { 1.0 } else { -1.0 }
  spare_angle = if rng.below(6) == 0 { 0.0 } else { 1.4 * rng.float().pow(2.0) }
  middle = heading + between(edit rng, -spare_angle, spare_angle)
  half_angle = pi / 2.0 - spare_angle
  points =
    arc_of(radius + side * between(edit rng, 2.0, 28.0), middle - half_angle, middle + half_angle)
  plan = lone_layout(
    line,
    shape,
    if rng.below(3) == 0 { :points(Scan.of(points)) } else { :edge(points) },
  )

  away = at(middle.cos(), middle.sin()).times(side)
  if not [1.0, 4.0, 15.0, 60.0, 200.0].any(
    far => is_clear_after(plan, 2.0, away.times(far), spare: 1.0)
  ) {
    return
  }

  for precision in Precision.all {
    for suggestion in Survey(plan, 2.0, precision).suggestions {
      expect suggestion is :move(_, :nudge(by), _)
        and is_clear_after(plan, 2.0, by)
        and not line.is_crossed_by(plan.objects[0].form, by)
    }
  }
}

// ---- Back from a route's end ----

test "a wall at the end of a siding is moved back, and not sideways" {
  expect remedies(straight + "edge wall\n519 -200\n519 200") == [:nudge(at(3.5, 0.0))]
  expect remedies(straight + "edge wall\n-15 -200\n-15 200") == [:nudge(at(-7.5, 0.0))]
}

test "a wall isn't moved back into another track's way, or over it" {
  wall = "\nedge wall\n502 -100\n502 100"
  expect remedies(straight + "route other\n540.5 -900\n540.5 900" + wall) == [:nudge(at(20.5, 0.0))]
  expect remedies(straight + "route other\n539.5 -900\n539.5 900" + wall) is [:cut_back(_)]
}

test "a wall across several sidings is moved back from the longest" {
  (end, by) = each((490, 20.5), (501, 21.5), (530, 50.5))
  expect remedies(straight + "route other\n0 50\n{end} 50\nedge wall\n502 -900\n502 900")
    == [:nudge(at(by, 0.0))]
}

test "a mast that's beside the line, or in line with a far-off end, is still moved sideways" {
  expect remedies(straight + "post mast 505 16 radius 1") == [:nudge(at(0.0, 2.3))]
  expect remedies(straight + "route other\n900 16\n1400 16\npost mast 1000 0 radius 1")
    == [:nudge(at(0.0, -2.3))]
}

// The van's corner is at (520, -15), where the wall is at 509, and it needs 2.42.
test "a slanting wall is moved back too, though its far end is level with the siding" {
  expect remedies(straight + "edge wall\n410 -1500\n610 1500") == [:nudge(at(13.5, 0.0))]
}

// Up to four points, which are `beyond` the end or farther, and on both sides of the line.
fn any_form_past(edit rng: random.Rng, end: Rectangle, beyond: F64) -> Form {
  size = any_size(edit rng, 1.0, 1000.0)
  points = List.filled_by(2 + rng.below(3), i => {
    farther = F64(rng.below(2)) * size * rng.float()
    end.on_plan(at(beyond + farther, (0.1 + size * rng.float()).copysign(F64(i % 2) - 0.5)))
  })

  match rng.below(4) {
    0 => :post(end.on_plan(at(beyond + 3.0, between(edit rng, -3.0, 3.0))), 3.0)
    1 => :points(Scan.of(points))
    else => :edge(points)
  }
}

test "what's beyond an end, and across the line, goes straight back as far as it needs" (
  seed: u32,
) {
  set_time_limit(120s)
  var rng = random.new(Int(seed))
  (place, way, shape) = (any_way(edit rng).times(900.0), any_way(edit rng), any_shape(edit rng))
  end = Rectangle { centre: place, axis: way, half_length: 0.0, half_width: 0.0 }
  points = [
    end.on_plan(at(-900.0, between(edit rng, -200.0, 200.0))),
    end.on_plan(at(-450.0, 0.0)),
    place,
  ]
  line = Line { points: if rng.below(2) == 0 { points } else { points.reversed() } }
  beyond = F64(rng.below(4).sign()) * between(edit rng, 0.0, shape.overhang + 2.0)
  (plan, step) =
    (lone_layout(line, shape, any_form_past(edit rng, end, beyond)), any_size(edit rng, 0.1, 10.0))
  for (precision, unit) in [(Precision.tenths, 0.1), (Precision.whole, 1.0)] {
    for suggestion in Survey(plan, step, precision).suggestions {
      expect suggestion is :move(_, :nudge(by), _)
        and is_clear_after(plan, step, by)
        and way.cross(by).abs() < 1.5 * unit
        and way.dot(by) > 0.0

      // A shorter move isn't clear, by more than what rounding to tenths can gain.
      if precision is :tenths and suggestion is :move(_, :nudge(by), _) {
        expect not is_clear_after(plan, step, by.minus(way.times(0.25)), spare: 0.1)
      }
    }
  }
}

// ---- Cut back, or across the track ----

test "a mast isn't moved out of one train's way and into another's" {
  text = straight + "route other\n0 36\n500 36\npost mast 250 16 radius 1"
  expect remedies(text) == [:cut_back(at(0.0, -34.3))]
}

test "what's between the sides of a dogbone, or round a track, isn't slid along it" {
  sides =
    dogbone + "single dogbone\nkeep van off dogbone\nvehicle mid length 80 width 24 pivots 40\n"
  expect remedies(sides + "edge island\n300 13\n400 13\n400 18\n300 18") is [:cut_back(_)]
  expect remedies(straight + "points tunnel\n400 16\n450 16\n400 -16\n450 -16") is [:cut_back(_)]
}

test "an edge that lies across the track is moved off it the shorter way" {
  expect remedies(straight + "edge sign\n250 -30\n250 20") == [:cut_back(at(0.0, -37.5))]
}

test "there's no move for an edge that lies far across the track" {
  expect remedies(straight + "edge wall\n250 -2000\n250 2000") == [:cut_back(none)]
}

test "a move is only said to go across the track if it takes some of the object over one" (
  seed: u32,
) {
  set_time_limit(120s)
  var rng = random.new(Int(seed))
  var plan = any_layout(edit rng)
  step = any_size(edit rng, 1.0, 10.0)

  // Small objects are seldom hemmed in, so these follow each route, or stand past its end.
  for route in plan.routes {
    points = line_of(route.track).points
    (end, before) = (points[points.size - 1], points[points.size - 2])
    past = end.plus(end.minus(before).unit().times(any_size(edit rng, 1.0, 100.0)))
    half = any_way(edit rng).times(any_size(edit rng, 10.0, 1000.0))
    plan.objects.push(Object { name: "wall", form: :edge([past.minus(half), past.plus(half)]) })
    plan.objects.push(Object { name: "platform", form: moved_form(:edge(points), half.times(0.1)) })
  }

  for precision in Precision.all {
    for suggestion in Survey(plan, step, precision).suggestions {
      :move(number, :cut_back(some(by)), _) = suggestion else continue
      expect crosses_a_track(plan, plan.objects[number].form, by)
    }
  }
}

// ---- At the edge of the plan ----

test "nothing is moved off the plan, where the file couldn't say that it is" {
  by_the_edge = straight.replace("0 0\n500 0", "0 999982\n500 999982")
  expect remedies(by_the_edge + "post mast 250 999998 radius 0") == [:nudge(at(0.0, 1.3))]
  expect remedies(by_the_edge + "post mast 250 999998 radius 1") == [:cut_back(at(0.0, -34.3))]
}

// A layout file with one object, which is a post if it has one point.
fn file_with(rest: Str, keyword: Str, points: [Point]) -> Text {
  lines = points.map(point => "{point.x.to_fixed(3)} {point.y.to_fixed(3)}")
  if lines is [centre] { return "{rest}\npost it {centre} radius 1" }
  "{rest}\n{keyword} it\n{lines.join("\n")}"
}

test "at the edge of the plan, a move can be made in the file, and then clears" (seed: u32) {
  var rng = random.new(Int(seed))
  way = rng.choice([at(1.0, 0.0), at(0.0, 1.0), at(-1.0, 0.0), at(0.0, -1.0)]) else panic("four")
  end = way.times(1e6 - between(edit rng, 0.0, 40.0))
  start = end.minus(way.times(rng.float() * F64(rng.below(2)) * 300.0))
    .plus(way.turned_left().times(200.0))
  rest = straight.replace("0 0\n500 0", "{start.x} {start.y}\n{end.x} {end.y}")
  keyword = if rng.below(2) == 0 { "edge" } else { "points" }
  points = List.filled_by(1 + rng.below(3), _ => {
    way.times(1e6 - between(edit rng, 0.0, 30.0))
      .plus(way.turned_left().times(between(edit rng, -30.0, 30.0)))
  })

  for precision in Precision.all {
    [:nudge(by) | :cut_back(some(by))] =
      remedies(file_with(rest, keyword, points), precision) else continue
    expect outcome(file_with(rest, keyword, points.map(point => point.plus(by))), 0.25) == :approved
  }
}

// ---- In whole millimetres ----

// It has to be 2.3 mm from the van's side.
test "a whole move is the nearest, unless that isn't far enough" {
  expect remedies(straight + "post mast 250 {each(15.3, 15.6, 15.8)} radius 1", :whole)
    == [:nudge(at(0.0, 3.0))]
  expect remedies(straight + "post mast 250 {each(15.9, 16.2)} radius 1", :whole)
    == [:nudge(at(0.0, 3.0))]
  expect remedies(straight + "post mast 250 -18.2 radius 1", :whole) == [:nudge(at(0.0, -1.0))]
}

const slanting = straight.replace("500 0", "500 25")

test "one number of a whole move is rounded down, if the other makes up for it" {
  expect remedies(slanting + "post mast 250 24.1 radius 1") == [:nudge(at(-0.3, 6.7))]
  expect remedies(slanting + "post mast 250 24.1 radius 1", :whole) == [:nudge(at(0.0, 7.0))]
}

// Between the two tracks, the mast's centre has to be from 18.3 to 18.7.
const narrow_slot = straight + "route other\n0 37\n500 37\n"

test "a move isn't rounded into another train's way" {
  expect remedies(narrow_slot + "post mast 250 15.6 radius 1", :whole) == [:nudge(at(0.0, 3.0))]
  expect remedies(narrow_slot + "post mast 250 15.8 radius 1") == [:nudge(at(0.0, 2.5))]
  expect remedies(narrow_slot + "post mast 250 15.8 radius 1", :whole)
    == [:cut_back(at(0.0, -35.0))]
}

test "a move across the track is made whole like any other, and none is made up" {
  expect remedies(straight + "edge sign\n250 -30\n250 {each(20.0, 19.7)}", :whole)
    == [:cut_back(at(0.0, -38.0))]
  expect remedies(straight + "edge wall\n250 -2000\n250 2000", :whole) == [:cut_back(none)]
}

test "a whole move is the one in tenths rounded to the nearest, whenever that's clear" (seed: u32) {
  set_time_limit(120s)
  var rng = random.new(Int(seed))
  (plan, step) = (any_layout(edit rng), any_size(edit rng, 0.1, 10.0))
  (fine, whole) = (Survey(plan, step), Survey(plan, step, :whole))
  for i, suggestion in fine.suggestions {
    :move(number, remedy, worst) = suggestion else continue
    :nudge(by) | :cut_back(some(by)) = remedy else continue
    rounded = at(by.x.round(), by.y.round())

    // A move that crosses no track isn't rounded over one, and one that's across stays across. A
    // post that only brushes a track's end may count either way.
    form = plan.objects[number].form
    middle: Form = if form is :post(centre, _) { :points(Scan.of([centre])) } else { form }
    was_off = not crosses_a_track(plan, middle, by)
    crosses = crosses_a_track(plan, form, rounded)
    if (if remedy is :nudge(_) { was_off and crosses } else { not crosses }) { continue }

    // A move has to have 0.01 mm to spare, and a gap may be out by the tolerance.
    var moved = Layout { ..plan, gap: plan.gap + 0.02 }
    moved.objects[number].form = moved_form(plan.objects[number].form, rounded)
    spots = Survey(moved, step).outcomes.flatten().flat_map(spots_in)
    if spots.any(spot => spot.obstacle == :object(number)) { continue }

    expected: Remedy = if remedy is :nudge(_) { :nudge(rounded) } else { :cut_back(rounded) }
    expect whole.suggestions[i] == :move(number, expected, worst)
  }
}
