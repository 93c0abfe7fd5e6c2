import sim
import ./plain { at }

const start = "gap 2\nvehicle van length 80 width 30 pivots 40\nroute main\n0 0\n500 0\n"

// The text starts on line 6.
fn mistake_in(text: Str) -> Text {
  _ = parse(start + text) catch e { return "{e}" }
  "none"
}

test "it reads every kind of line" {
  layout = parse("""
    # The club's layout
    gap 1.5
    vehicle coach length 280 width 36 pivots 200
    vehicle tank length 130 width 34 pivots 60 overhang 25  # so the other end's is 45

    route siding
      0 0
      0 0
      300, -400
    loop triangle
      0 0
      300 0
      300 400
    post mast -10 .5 radius 1.5
    edge platform
      0 30
      +1e2 30
    points rocks
      5 6
    exclusive siding triangle
    single triangle
    keep tank off siding
    """)

  expect layout.gap == 1.5
  expect layout.exclusive == Set.of([(0, 1), (1, 0), (1, 1)])
  expect layout.kept_off == Set.of([Run { route: 0, vehicle: 1 }])
  expect layout.vehicles == [
    Vehicle { name: "coach", shape: Shape { pivots: 200.0, overhang: 40.0, width: 36.0 } },
    Vehicle { name: "tank", shape: Shape { pivots: 60.0, overhang: 45.0, width: 34.0 } },
  ]
  expect layout.routes.map(route => (route.name, route.track.length, route.track.is_loop))
    == [("siding", 500.0, false), ("triangle", 1200.0, true)]
  expect layout.objects == [
    Object { name: "mast", form: :post(at(-10.0, 0.5), 1.5) },
    Object { name: "platform", form: :edge([at(0.0, 30.0), at(100.0, 30.0)]) },
    Object { name: "rocks", form: :points(Scan.of([at(5.0, 6.0)])) },
  ]
}

test "a point can be reached by an arc" {
  route = parse(start + "500, 200 via 600, 100").routes[0]
  expect route.track.length.is_near(500.0 + 314.159, 0.01)
}

test "a file from Windows is read" {
  expect parse("\u{feff}" + start.replace("\n", "\r\n")) == parse(start)
}

test "a comment that ends with only a carriage return doesn't hide the mast below it" {
  expect parse(start + "# masts\rpost a 250 0 radius 1\r") fails Mistake { line: 6, .. }
}

const line_feeds: List<Text> = ["\n", "\r\n", "\r\r\n", "\n\r"]
const other_line_ends: List<Text> = ["\r", "\u{b}", "\u{c}", "\u{85}", "\u{2028}", "\u{2029}"]

test "however its lines end, a file is read in full or refused with a line number" (odd: u8) {
  lines: List<Text> = [
    "post a 1 2 radius 3",
    "points b",
    "4,5",
    "6 7",
    "edge c",
    "1,1",
    "2 2",
    "3 4",
  ]
  var file: Text = start, has_only_line_feeds = true
  for number, line in lines {
    is_odd = number == Int(odd) % (lines.size + 1)
    if is_odd { has_only_line_feeds = false }
    file.add(line + sim.one_of(["", "#", " # a note", " # é # "]))
    file.add(sim.one_of(if is_odd { other_line_ends } else { line_feeds }))
  }

  found = parse(file) catch mistake {
    expect mistake.line is not none and not has_only_line_feeds
    return
  }

  expect places_in(found) == places_in(parse(start + lines.join("\n")))
}

// Each object's name and points. A comment can change how loose ones are stored.
fn places_in(layout: Layout) -> List<(Text, List<Point>)> {
  layout.objects.map(object => {
    places: List<Point> = match object.form {
      :post(centre, _) => [centre]
      :edge(points) => points
      :points(scan) => scan.pieces.flatten().map(dot => dot.point()).sorted_by(point => point.x)
    }

    (object.name, places)
  })
}

test mistake_in {
  ""                                       => "none"
  "vehicle a length 80.3 width 30 pivots 40.1 overhang 40.2" => "none"
  "gap 3"                                  => "line 6: the gap was already given"
  "mast a 1 2\n3 4"                        => "line 6: expected a point, or one of gap, vehicle, route, loop, post, edge, points, exclusive, single, keep, but found `mast`"
  "post a 1 2"                             => "line 6: expected `post NAME X Y radius MM`"
  "post a 1 2 radius -1"                   => "line 6: the radius has to be a number from 0 to 1000, not `-1`"
  "post a 1 2 radius 1\n3 4"               => "line 7: a point has to be under `route`, `loop`, `edge` or `points`"
  "post a 1 2 radius 1\npoints a\n1 2"     => "line 7: the name `a` was already used"
  "post a\u{1b} 1 2 radius 1"              => "line 6: a name can't have a control character"
  "1 2 3"                                  => "line 6: expected a point, as `X Y`"
  "1,5 2,5"                                => "line 6: y has to be a number from -1000000 to 1000000, not `5 2,5`"
  "1 nan"                                  => "line 6: y has to be a number from -1000000 to 1000000, not `nan`"
  "1e7 1"                                  => "line 6: x has to be a number from -1000000 to 1000000, not `1e7`"
  "exclusive main"                         => "line 6: expected `exclusive ROUTE ROUTE ...`"
  "exclusive main main"                    => "line 6: a route is named twice"
  "exclusive main mian"                    => "line 6: there's no route `mian` above this line"
  "keep main off van"                      => "line 6: there's no vehicle `main` above this line"
  "600 0 via 700 0"                        => "line 6: the three points have to be on an arc of at most 270 degrees"
  "600 0 via 550"                          => "line 6: expected a point, as `X Y`"
  "edge a\n9 0 via 5 1"                    => "line 7: an arc needs a point before it"
  "points a\n0 0\n9 0 via 5 1"             => "line 8: loose points can't be joined by `via`"
  "points a"                               => "line 6: this needs a point below it"
  "edge a\n1 1\n1 1"                       => "line 6: this needs at least two different points below it"
  "500 500\n0 0"                           => "line 3: this ends where it starts, so call it a `loop`"
  "vehicle a length 80 width 30 pivots 81" =>
    "line 6: the distance between the pivots has to be a number from 1 to 80, not `81`"
  "vehicle a length 80 width 30 pivots 50 overhang 31" =>
    "line 6: the overhang has to be a number from 0 to 30, not `31`"
}

test "a file needs a gap, a vehicle and a route" {
  expect parse("") fails missing("there's no line such as `gap 2`")
  expect parse("gap 2") fails missing("there's no vehicle")
  expect parse(start.cut_text("route").0) fails missing("there's no route or loop")
  expect parse("1 2") fails Mistake { line: 1, .. }
  expect parse([u8('\n'), 255]) fails Mistake { line: 2, .. }
}
