import random { Rng }
import sim
import ./arc
import ./plain { at }
import ./samples { any_way }

const start = "gap 2\nvehicle van length 80 width 30 pivots 40\nroute main\n0 0\n500 0\n"

// The text starts on line 6.
fn mistake_in(text: Str) -> Text {
  _ = parse(start + text) catch e { return "{e}" }
  "none"
}

test "it reads every kind of line" {
  file = """
    # The club's layout
    gap 1.5
    vehicle coach length 280 width 36 pivots 200
    vehicle tank length 130 width 34 pivots 60 overhang 25  # so the other end's is 45

    route siding
      0 0
      0 0
      300, -400
    loop triangle
      0 0
      300 0
      300 400
    post mast -10 .5 radius 1.5
    edge platform
      0 30
      +1e2 30
    points rocks
      5 6
    exclusive siding triangle
    single triangle
    keep tank off siding
    tier tank barrel to 45 width 34
    height platform 0 to 14
    level triangle 60
    """

  first_words = file.lines().filter_map(line => line.words().first())
  expect Keyword.all.all(keyword => first_words.has(keyword.name))

  layout = parse(file)
  expect layout.gap == 1.5
  expect layout.exclusive == Set.of([(0, 1), (1, 0), (1, 1)])
  expect layout.kept_off == Set.of([Run { route: 0, vehicle: 1 }])
  expect layout.vehicles == [
    Vehicle { name: "coach", shape: Shape { pivots: 200.0, overhang: 40.0, width: 36.0 } },
    Vehicle {
      name: "tank",
      shape: Shape { pivots: 60.0, overhang: 45.0, width: 34.0 },
      tiers: [Tier { name: "barrel", top: 45_000_000_000, width: 34.0 }],
    },
  ]
  expect layout.routes.map(route => (route.name, route.track.length, route.track.is_loop))
    == [("siding", 500.0, false), ("triangle", 1200.0, true)]
  expect layout.routes.map(route => route.rails)
    == [baseboard, Heights { low: 60_000_000_000, high: 60_000_000_000 }]
  expect layout.objects == [
    Object { name: "mast", form: :post(at(-10.0, 0.5), 1.5) },
    Object {
      name: "platform",
      form: :edge([at(0.0, 30.0), at(100.0, 30.0)]),
      heights: Heights { low: 0, high: 14_000_000_000 },
    },
    Object { name: "rocks", form: :points(Scan.of([at(5.0, 6.0)])) },
  ]
}

test "a point can be reached by an arc" {
  route = parse(start + "500, 200 via 600, 100").routes[0]
  expect route.track.length.is_near(500.0 + 314.159, 0.01)
}

test "a file from Windows is read" {
  expect parse("\u{feff}" + start.replace("\n", "\r\n")) == parse(start)
}

test "a comment that ends with only a carriage return doesn't hide the mast below it" {
  expect parse(start + "# masts\rpost a 250 0 radius 1\r") fails Mistake { line: 6, .. }
}

const line_feeds: List<Text> = ["\n", "\r\n", "\r\r\n", "\n\r"]
const other_line_ends: List<Text> = ["\r", "\u{b}", "\u{c}", "\u{85}", "\u{2028}", "\u{2029}"]

test "however its lines end, a file is read in full or refused with a line number" (odd: u8) {
  lines: List<Text> = [
    "post a 1 2 radius 3",
    "points b",
    "4,5",
    "6 7",
    "edge c",
    "1,1",
    "2 2",
    "3 4",
  ]
  var file: Text = start, has_only_line_feeds = true
  for number, line in lines {
    is_odd = number == Int(odd) % (lines.size + 1)
    if is_odd { has_only_line_feeds = false }
    file.add(line + sim.one_of(["", "#", " # a note", " # é # "]))
    file.add(sim.one_of(if is_odd { other_line_ends } else { line_feeds }))
  }

  found = parse(file) catch mistake {
    expect mistake.line is not none and not has_only_line_feeds
    return
  }

  expect places_in(found) == places_in(parse(start + lines.join("\n")))
}

// Each object's name and points. A comment can change how loose ones are stored.
fn places_in(layout: Layout) -> List<(Text, List<Point>)> {
  layout.objects.map(object => {
    places: List<Point> = match object.form {
      :post(centre, _) => [centre]
      :edge(points) => points
      :points(scan) => scan.pieces.flatten().map(dot => dot.point()).sorted_by(point => point.x)
    }

    (object.name, places)
  })
}

test mistake_in {
  ""                                       => "none"
  "vehicle a length 80.3 width 30 pivots 40.1 overhang 40.2" => "none"
  "gap 3"                                  => "line 6: the gap was already given"
  "mast a 1 2\n3 4"                        => "line 6: expected a point, or one of gap, vehicle, route, loop, post, edge, points, exclusive, single, keep, tier, height, level, but found `mast`"
  "post a 1 2"                             => "line 6: expected `post NAME X Y radius MM`"
  "post a 1 2 radius -1"                   => "line 6: the radius has to be a number from 0 to 1000, not `-1`"
  "post a 1 2 radius 1\n3 4"               => "line 7: a point has to be under `route`, `loop`, `edge` or `points`"
  "post a 1 2 radius 1\npoints a\n1 2"     => "line 7: the name `a` was already used"
  "post a\u{1b} 1 2 radius 1"              => "line 6: a name can't have a control character"
  "1 2 3"                                  => "line 6: expected a point, as `X Y`"
  "1,5 2,5"                                => "line 6: y has to be a number from -1000000 to 1000000, not `5 2,5`"
  "1 nan"                                  => "line 6: y has to be a number from -1000000 to 1000000, not `nan`"
  "1e7 1"                                  => "line 6: x has to be a number from -1000000 to 1000000, not `1e7`"
  "exclusive main"                         => "line 6: expected `exclusive ROUTE ROUTE ...`"
  "exclusive main main"                    => "line 6: a route is named twice"
  "exclusive main mian"                    => "line 6: there's no route `mian` above this line"
  "keep main off van"                      => "line 6: there's no vehicle `main` above this line"
  "600 0 via 700 0"                        => "line 6: the three points have to be on an arc of at most 270 degrees"
  "600 0 via 550"                          => "line 6: expected a point, as `X Y`"
  "edge a\n9 0 via 5 1"                    => "line 7: an arc needs a point before it"
  "points a\n0 0\n9 0 via 5 1"             => "line 8: loose points can't be joined by `via`"
  "points a"                               => "line 6: this needs a point below it"
  "points a\npost b 1 2 radius 3"          => "line 6: this needs a point below it"
  "edge a b\n1 1\nl000 0"                  => "line 6: expected `edge NAME`"
  "route main\n1 1\n9 9\nl000 0"           => "line 6: the name `main` was already used"
  "edge a\n1 1\n1 1"                       => "line 6: this needs at least two different points below it"
  "500 500\n0 0"                           => "line 3: this ends where it starts, so call it a `loop`"
  "500 500\n0.6 -0.8\n0.6 -0.8"            => "line 3: this ends where it starts, so call it a `loop`"
  "500 500\n1.000001 0"                    => "none"
  "500 500\n0.5 0\n-300 0"                 => "none"
  "loop a\n0 0\n0.5 0"                     => "line 6: this needs at least two different points below it"
  "loop a\n0 0\n100 0\n-0.9 0 via 50 121"  => "line 9: the three points have to be on an arc of at most 270 degrees"
  "loop a\n0 0\n100 0\n0.9 0 via 50 120.5" => "none"
  "0.5 0 via 900 0\n1 2 3"                 => "line 6: the three points have to be on an arc of at most 270 degrees"
  "vehicle a length 80 width 30 pivots 81" =>
    "line 6: the distance between the pivots has to be a number from 1 to 80, not `81`"
  "vehicle a length 80 width 30 pivots 50 overhang 31" =>
    "line 6: the overhang has to be a number from 0 to 30, not `31`"
}

test "an object can have a height, and a route a level or a gradient" {
  layout = parse(
    start + """
      points river
        5 6
      post mast 1 2 radius 3
      height river -5000 to -0.1
      route ramp
        0 0
        9 9
      loop upper
        0 0
        9 9
      level upper 60
      level ramp 14.4 to 5e3
      """
  )

  expect layout.objects.map(object => object.heights)
    == [Heights { low: -5_000_000_000_000, high: -100_000_000 }, none]
  expect layout.routes.map(route => (route.rails.low, route.rails.high))
    == [(0, 0), (14_400_000_000, 5_000_000_000_000), (60_000_000_000, 60_000_000_000)]
}

// The text starts on line 7.
fn height_mistake_in(text: Str) -> Text { mistake_in("post a 1 2 radius 3\n" + text) }

test height_mistake_in {
  "height a 5 to 5\nlevel main 5 to 5"   => "none"
  "height a 5"                           => "line 7: expected `height OBJECT LOW to HIGH`"
  "level main 1 2"                       => "line 7: expected `level ROUTE LOW [to HIGH]`"
  "height main 1 to 2"                   => "line 7: there's no object `main` above this line"
  "height b 1 to 2\npost b 1 2 radius 3" => "line 7: there's no object `b` above this line"
  "level a 1"                            => "line 7: there's no route `a` above this line"
  "height a 0 to 5000.1"                 => "line 7: a height has to be a number from -5000 to 5000, not `5000.1`"
  "level main -5001 to 0"                => "line 7: a height has to be a number from -5000 to 5000, not `-5001`"
  "level main nan"                       => "line 7: a height has to be a number from -5000 to 5000, not `nan`"
  "height a 2.001 to 2"                  => "line 7: the lower height comes first, but 2.001 is above 2"
  "level main 0 to -1"                   => "line 7: the lower height comes first, but 0 is above -1"
  "height a 1 to 2\nheight a 1 to 2"     => "line 8: the height of `a` was already given"
  "level main 0\nlevel main 0 to 9"      => "line 8: the level of `main` was already given"
  "points b\n1 2\nheight b 1 to 2\n3 4"  => "line 10: a point has to be under `route`, `loop`, `edge` or `points`"
}

test "a vehicle's tiers are kept in order, and two vehicles can use one name" {
  layout = parse(
    start + """
      vehicle tank length 130 width 34 pivots 60
      tier van frame to 16.4 width 1
      tier tank body to 40 width 34
      tier van body to 5000 width 30.0
      """
  )

  expect layout.vehicles[0].tiers == [
    Tier { name: "frame", top: 16_400_000_000, width: 1.0 },
    Tier { name: "body", top: 5_000_000_000_000, width: 30.0 },
  ]
  expect layout.vehicles[1].tiers == [Tier { name: "body", top: 40_000_000_000, width: 34.0 }]
}

// The text starts on line 7.
fn tier_mistake_in(text: Str) -> Text { mistake_in("tier van body to 40 width 30\n" + text) }

test tier_mistake_in {
  "tier van roof to 40.001 width 30"                           => "none"
  "tier van roof 48 20"                                        => "line 7: expected `tier VEHICLE NAME to TOP width MM`"
  "tier main roof to 48 width 20"                              => "line 7: there's no vehicle `main` above this line"
  "tier van body to 48 width 20"                               => "line 7: the name `body` was already used"
  "tier van a\u{1b} to 48 width 20"                            => "line 7: a name can't have a control character"
  "tier van roof to 40 width 20"                               => "line 7: the top has to be above the rails and the tier before"
  "tier van roof to 5001 width 20"                             => "line 7: a height has to be a number from -5000 to 5000, not `5001`"
  "tier van roof to 48 width 0.9"                              => "line 7: the width has to be a number from 1 to 30, not `0.9`"
  "tier van roof to 48 width 30.1"                             => "line 7: the width has to be a number from 1 to 30, not `30.1`"
  "vehicle a length 9 width 9 pivots 9\ntier a b to 0 width 9" => "line 8: the top has to be above the rails and the tier before"
  "vehicle a length 9 width 9 pivots 9\n\ntier a b to 1 width 8.99" => "line 7: none of its tiers has its full width"
}

test "a vehicle can have eight tiers, but not nine" {
  tiers = List.filled_by(9, i => "tier van t{i} to {i + 1} width 30")
  expect mistake_in(tiers[..8].join("\n")) == "none"
  expect mistake_in(tiers.join("\n")) == "line 14: a vehicle can have at most 8 tiers"
}

test "a file needs a gap, a vehicle and a route" {
  expect parse("") fails missing("there's no line such as `gap 2`")
  expect parse("gap 2") fails missing("there's no vehicle")
  expect parse(start.cut_text("route").0) fails missing("there's no route or loop")
  expect parse("1 2") fails Mistake { line: 1, .. }
  expect parse([u8('\n'), 255]) fails Mistake { line: 2, .. }
}

// In whole thousandths of a millimetre, so that "1 mm or less" is exact.
data Mark { x: Int, y: Int }
data Written { mark: Mark, via: Mark? = none }

fn Mark.point(self) -> Point { at(F64(@x) / 1000.0, F64(@y) / 1000.0) }
fn Mark.words(self) -> Text { "{@point().x.to_fixed(3)} {@point().y.to_fixed(3)}" }

fn Written.words(self) -> Text {
  if @via is some(via) { "{@mark.words()} via {via.words()}" } else { @mark.words() }
}

fn Mark.moved(self, by: Point) -> Mark {
  [x, y] = [by.x, by.y].map(mm => (mm * 1000.0).round().to_int() else panic("it's finite"))
    else panic("there are two")
  Mark { x: @x + x, y: @y + y }
}

// Many are exactly 1 mm away, or only just over.
fn any_mark_by(edit rng: Rng, first: Mark) -> Mark {
  (x, y) = rng.choice([
    (1.0, 0.0),
    (0.0, -1.0),
    (-0.6, 0.8),
    (0.28, 0.96),
    (1.0, 0.001),
    (0.0, 0.0),
  ]) else panic("there are some")
  first.moved(if rng.below(2) == 0 { at(x, y) } else { any_way(edit rng).times(1.5 * rng.float()) })
}

// Some arcs are so near to 270 degrees that a millimetre decides whether they're allowed.
fn any_via(edit rng: Rng, from: Mark, to: Mark) -> Mark? {
  if rng.below(2) == 0 { return none }

  half_chord = to.point().minus(from.point()).times(0.5)
  bulge = if rng.below(4) == 0 { 2.4142 } else { 4.0 * rng.float() - 2.0 }
  from.moved(half_chord.plus(half_chord.turned_left().times(bulge)))
}

// Any point may come back to the first, and the last one usually does. Any may be written again.
fn any_circuit(edit rng: Rng) -> List<Written> {
  first = Mark { x: 0, y: 0 }.moved(any_way(edit rng).times(10.0.pow(5.99 * rng.float())))
  var lines: List<Written> = [Written { mark: first }]
  for left in reverse 0..1 + rng.below(4) {
    mark = if rng.below(5) < (if left == 0 { 4 } else { 1 }) {
      any_mark_by(edit rng, first)
    } else {
      first.moved(any_way(edit rng).times(100.0))
    }

    lines.push(Written { mark, via: any_via(edit rng, lines[lines.size - 1].mark, mark) })
    while rng.below(4) == 0 { lines.push(Written { mark }) }
  }

  lines
}

// A last point that's 1 mm or less from the first is given the first's coordinates.
fn as_meant(take lines: List<Written>) -> List<Written> {
  var meant = lines
  (first, last) = (meant[0].mark, meant[meant.size - 1].mark)
  if (last.x - first.x).pow(2) + (last.y - first.y).pow(2) > 1000 * 1000 { return meant }

  for i in reverse 0..meant.size {
    if meant[i].mark != last { break }
    meant[i].mark = first
    if meant[i].via is not none { break }
  }

  meant
}

// The line through the points just as they stand, under a keyword on line 6.
fn plain_line(keyword: Str, lines: [Written]) -> List<Point> {
  var points = List<Point>()
  for i, written in lines {
    some(via) = written.via else {
      points.push(written.mark.point())
      continue
    }

    points.append(
      arc.through(lines[i - 1].mark.point(), via.point(), written.mark.point())
        else fail Mistake { line: 7 + i, message: "" }
    )
  }

  points.dedup()
  is_closed = points[0] == points[points.size - 1]
  if points.size < 2 or (keyword == "route" and is_closed) { fail Mistake { line: 6, message: "" } }
  if keyword == "loop" and not is_closed { points.push(points[0]) }
  points
}

fn expect_read_as_meant(keyword: Str, lines: [Written], rest: Str) {
  var file = "{start}{keyword} a"
  for written in lines { file.add("\n{written.words()}") }
  file.add(rest)
  points = plain_line(
    keyword,
    if keyword == "edge" { copy lines } else { as_meant(lines) },
  ) catch mistake {
    expect parse(file) fails found and found.line == mistake.line
    return
  }

  if keyword == "edge" {
    expect parse(file).objects[0].form == :edge(points)
  } else {
    expect parse(file).routes[1].track == Track(points, keyword == "loop")
  }
}

const slips: List<Text> = [
  "x,y",
  "l000 0",
  "\"5\",\"6\"",
  "\u{a0}5 6",
  "O 0 via 1 1",
  "5 6 7",
  "5;6",
]

// The list above a slip may be too short, or back at its start, though the whole list isn't.
test "wherever a slip is put in a good list, it's refused at its own line" (seed: Int) {
  var rng = random.new(seed)
  for keyword in ["route", "loop", "edge", "points"] {
    lines = ["{keyword} a"] + any_circuit(edit rng)
      .map(each => if keyword == "points" { each.mark.words() } else { each.words() })

    if mistake_in(lines.join("\n")) != "none" { continue }

    for place in 1..=lines.size {
      var slipped = copy lines
      slipped.insert(place, sim.one_of(slips))
      expect mistake_in(slipped.join("\n")).starts_with("line {6 + place}: ")
    }
  }
}

test "a track's last point is its first if it's within 1 mm, and no other point moves" (seed: Int) {
  var rng = random.new(seed)
  for _ in 0..20 {
    lines = any_circuit(edit rng)
    rest = sim.one_of(["", "\n\n# the end\n", "\nsingle main"])
    for keyword in ["route", "loop", "edge"] { expect_read_as_meant(keyword, lines, rest) }
  }
}
