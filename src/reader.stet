// Reads a club's layout file, whose format README.md gives, and refuses its first mistake.
import parallel
import ./arc
import ./geometry { Point }
import ./heights { Height, Heights, baseboard }
import ./layout { Form, Layout, Object, Route, Run, Tier, Vehicle, max_coordinate }
import ./pieces { Piece, starts_a_number }
import ./scan { Dot, Scan }
import ./shape { Shape, max_size }
import ./track { Track }

// The vector loops keep their precision up to these sizes.
const max_gap = 1000.0
const max_radius = 1000.0

const max_tiers = 8

// Points that are nearer than this are one point that was written twice.
const same_place = 1e-6

// A track's last point is its first, measured again, if it's no farther from it than this. The
// extra is for rounding, which can put two points that are written 1 mm apart a little farther.
const measuring_error = 1.0 + 1e-9

// There's no line if something is missing from the whole file.
pub data Mistake { line: Int?, message: Text }

Mistake is Shown {
  fn text(self) -> Text {
    if @line is some(line) { "line {line}: {@message}" } else { @message }
  }
}

// A point as it's written. An arc leads to it if it has a `via`.
data Reading { line: Int, end: Point, via: Point? }

// A line that starts with a word, and the points on the lines below it. Those that were packed as
// they were read are in `dots`.
data Statement {
  line: Int,
  words: List<Str>,
  points: List<Point> = [],
  dots: List<List<Dot>> = [],
  // A point that's back at a track's start isn't drawn until it's known whether it's the last.
  closing: Reading? = none,
  // The mistake on the line below the points, if that starts with no keyword.
  slip_below: Mistake? = none,
}

// What's slow to build waits until the file has been read, and is then built on all cores.
data Unsorted { object: Int, dots: List<List<Dot>>, scan: Scan = Scan.empty() }
data Unlaid { name: Text, points: List<Point>, is_loop: Bool, rails: Heights? = none }

type Reader {
  layout: Layout = Layout { gap: 0.0 },
  has_gap: Bool = false,
  vehicle_numbers: Map<Text, Int> = Map(),
  vehicle_lines: List<Int> = [],
  route_numbers: Map<Text, Int> = Map(),
  object_numbers: Map<Text, Int> = Map(),
  unsorted: List<Unsorted> = [],
  unlaid: List<Unlaid> = [],
}
  claim 0.0 <= @layout.gap <= max_gap

pub fn parse(file: [u8]) -> Layout { of_pieces(pieces.cut(file)) }

pub fn of_pieces(take file: List<Piece>) -> Layout {
  claim if succeeds { 0.0 <= result.gap <= max_gap }

  var runs = List<List<Dot>>()
  for edit piece in file {
    if edit piece is :dots(dots, _) { runs.push(replace(edit dots, [])) }
  }

  runs.reverse()
  var reader = Reader {}, open: Statement? = none, line = 0
  for piece in file {
    :text(lines) = piece else {
      edit statement = open else panic("dots are under `points`")
      statement.dots.push(runs.pop() else panic("each was set aside above"))
      if piece is :dots(_, count) { line += count }
      continue
    }

    for bytes in lines[..lines.size - 1].split('\n') {
      line += 1
      (before, comment) = bytes.cut('#')
      if comment is some(rest) and hides_a_line(rest) {
        fail Mistake { line, message: "this comment has no line feed, so it hides the next line" }
      }

      text = before.utf8() else fail Mistake { line, message: "this isn't UTF-8" }
      first = text.words().first() else continue
      if starts_a_number(first[0]) {
        edit statement = open else fail Mistake { line, message: no_points_here }
        if not statement.takes_points() { fail Mistake { line, message: no_points_here } }
        statement.add_point(line, text)
      } else {
        next = Statement { line, words: text.words().list() }
        if edit open is some(statement) { statement.slip_below = next.slip() }
        if open.take() is some(statement) { reader.add(statement) }
        open = next
      }
    }
  }

  if open.take() is some(statement) { reader.add(statement) }
  reader.finish()
}

// An editor may start a new line at any of these, so what follows doesn't look like a comment.
const line_breaks: List<Text> = ["\r", "\u{b}", "\u{c}", "\u{85}", "\u{2028}", "\u{2029}"]

fn hides_a_line(comment: [u8]) -> Bool {
  line_breaks.any(mark => comment.cut_bytes(mark).1 is some(rest) and not rest.trim().is_empty())
}

fn Reader.finish(take self) -> Layout {
  Reader { layout, has_gap, vehicle_lines, unsorted, unlaid, .. } = take self
  if layout.vehicles.find_where(lacks_full_width) is some(number) {
    fail Mistake { line: vehicle_lines[number], message: "none of its tiers has its full width" }
  }

  if not has_gap { fail missing("there's no line such as `gap 2`") }
  if layout.vehicles.is_empty() { fail missing("there's no vehicle") }
  if unlaid.is_empty() { fail missing("there's no route or loop") }

  var scans = unsorted, finished = layout
  (_, routes) = parallel.both_complete(
    () => scans.parallel_each((_, edit each) => { each.scan = Scan(replace(edit each.dots, [])) }),
    () => parallel.map(unlaid, route => Route {
      name: route.name,
      // allow(slow-guard): it's one pass over each route
      track: Track(route.points, route.is_loop),
      rails: route.rails else baseboard,
    }),
  )

  finished.routes = routes
  for each in take scans { finished.objects[each.object].form = :points(each.scan) }
  finished
}

fn lacks_full_width(vehicle: Vehicle) -> Bool {
  not vehicle.tiers.is_empty() and vehicle.tiers.all(tier => tier.width < vehicle.shape.width)
}

const no_points_here = "a point has to be under `route`, `loop`, `edge` or `points`"

fn missing(message: Str) -> Mistake { Mistake { line: none, message } }

table Keyword | usage: Str                          | takes_points: Bool {
  gap         | "gap MM"                            | false
  vehicle     | "vehicle NAME length MM width MM pivots MM [overhang MM]" | false
  route       | "route NAME"                        | true
  loop        | "loop NAME"                         | true
  post        | "post NAME X Y radius MM"           | false
  edge        | "edge NAME"                         | true
  points      | "points NAME"                       | true
  exclusive   | "exclusive ROUTE ROUTE ..."         | false
  single      | "single ROUTE"                      | false
  keep        | "keep VEHICLE off ROUTE"            | false
  tier        | "tier VEHICLE NAME to TOP width MM" | false
  height      | "height OBJECT LOW to HIGH"         | false
  level       | "level ROUTE LOW [to HIGH]"         | false
}

fn Statement.mistake(self, message: Str) -> Mistake { Mistake { line: @line, message } }

fn Statement.keyword(self) -> Keyword {
  Keyword.from_name(@words[0]) else {
    keywords = Keyword.all.map(keyword => keyword.name).join(", ")
    fail @mistake("expected a point, or one of {keywords}, but found `{@words[0]}`")
  }
}

fn Statement.slip(self) -> Mistake? {
  _ = @keyword() catch mistake { return mistake }
  none
}

// For a mistake in how a list ends. A slip may be a mistyped point, and then it doesn't end there.
fn Statement.blame_end(self, take mistake: Mistake) -> Mistake { @slip_below else mistake }

fn Statement.takes_points(self) -> Bool { @keyword().takes_points }

// `X Y via X Y` is a point that's reached by an arc through another.
fn Statement.add_point(edit self, line: Int, text: Str) {
  (end_text, via_text) = text.cut_text("via")
  end = parse_point(line, end_text)
  if via_text is none and @closing is some(held) and held.end.distance_to(end) < same_place {
    return
  }

  if @closing.take() is some(held) { @draw(held) }
  reading = Reading { line, end, via: @parse_via(line, via_text) }
  if @could_close(reading) { @closing = reading } else { @draw(reading) }
}

fn Statement.parse_via(self, line: Int, via_text: Str?) -> Point? {
  text = try via_text
  if @keyword() is :points {
    fail Mistake { line, message: "loose points can't be joined by `via`" }
  }

  if @points.is_empty() {
    fail Mistake { line, message: "an arc needs a point before it" }
  }

  parse_point(line, text)
}

fn Statement.could_close(self, reading: Reading) -> Bool {
  first = @points.first() else return false
  if first.distance_to(reading.end) > measuring_error or @keyword() is not (:route | :loop) {
    return false
  }

  // An arc that's allowed to neither end mustn't wait, or a later mistake would be named first.
  via = reading.via else return true
  [first, reading.end].any(end => arc.through(@points[@points.size - 1], via, end) is not none)
}

fn Statement.draw(edit self, reading: Reading) {
  via = reading.via else return @points.push(reading.end)
  @points.append(arc.through(@points[@points.size - 1], via, reading.end) else fail Mistake {
    line: reading.line,
    message: "the three points have to be on an arc of at most 270 degrees",
  })
}

fn Reader.add(edit self, take whole: Statement) {
  var statement = whole
  if statement.closing.take() is some(last) {
    statement.draw(Reading { ..last, end: statement.points[0] }) catch mistake {
      fail statement.blame_end(mistake)
    }
  }

  var dots = replace(edit statement.dots, [])
  line = statement.line
  match (statement.keyword(), statement.words[1..]) {
    (:gap, [gap]) => {
      if @has_gap { fail statement.mistake("the gap was already given") }
      @layout.gap = parse_number(line, gap, "the gap", 0.0, max_gap)
      @has_gap = true
    }
    (:vehicle, [name, "length", length, "width", width, "pivots", pivots]) =>
      @add_vehicle(line, name, parse_shape(line, length, width, pivots, none))
    (:vehicle, [name, "length", length, "width", width, "pivots", pivots, "overhang", overhang]) =>
      @add_vehicle(line, name, parse_shape(line, length, width, pivots, overhang))
    (:route, [name]) => @add_route(line, statement.route(name, is_loop: false))
    (:loop, [name]) => @add_route(line, statement.route(name, is_loop: true))
    (:post, [name, x, y, "radius", radius]) => {
      centre = parse_coordinates(line, x, y)
      @add_object(
        line,
        name,
        :post(centre, parse_number(line, radius, "the radius", 0.0, max_radius)),
      )
    }
    (:edge, [name]) => @add_object(line, name, :edge(statement.joined_points()))
    (:points, [name]) => {
      if not statement.points.is_empty() { dots.push(statement.points.map(Dot.at)) }
      if dots.is_empty() {
        fail statement.blame_end(statement.mistake("this needs a point below it"))
      }

      @unsorted.push(Unsorted { object: @layout.objects.size, dots })
      @add_object(line, name, :points(Scan.empty()))
    }
    (:exclusive, [_, _, ..]) => @add_exclusive(line, statement.words[1..])
    (:single, [name]) => {
      route = look_up(@route_numbers, line, "route", name)
      @layout.exclusive.add((route, route))
    }
    (:keep, [vehicle, "off", route]) => @layout.kept_off.add(Run {
      vehicle: look_up(@vehicle_numbers, line, "vehicle", vehicle),
      route: look_up(@route_numbers, line, "route", route),
    })
    (:tier, [vehicle, name, "to", top, "width", width]) =>
      @add_tier(line, vehicle, name, top, width)
    (:height, [object, low, "to", high]) => @set_heights(line, object, low, high)
    (:level, [route, level]) => @set_rails(line, route, level, level)
    (:level, [route, low, "to", high]) => @set_rails(line, route, low, high)
    (keyword, _) => fail statement.mistake("expected `{keyword.usage}`")
  }
}

fn Reader.add_vehicle(edit self, line: Int, name: Str, shape: Shape) {
  declare(edit @vehicle_numbers, line, name)
  @layout.vehicles.push(Vehicle { name, shape })
  @vehicle_lines.push(line)
}

fn Reader.add_tier(edit self, line: Int, owner: Str, name: Str, top_text: Str, width_text: Str) {
  edit vehicle = @layout.vehicles[look_up(@vehicle_numbers, line, "vehicle", owner)]
  if vehicle.tiers.size >= max_tiers {
    fail Mistake { line, message: "a vehicle can have at most {max_tiers} tiers" }
  }

  check_name(line, name, is_used: vehicle.tiers.any(tier => tier.name == name))
  top = parse_height(line, top_text)
  if top <= (vehicle.tiers.last()?.top else 0) {
    fail Mistake { line, message: "the top has to be above the rails and the tier before" }
  }

  width = parse_number(line, width_text, "the width", 1.0, vehicle.shape.width)
  vehicle.tiers.push(Tier { name, top, width })
}

fn Reader.add_route(edit self, line: Int, take route: Unlaid) {
  declare(edit @route_numbers, line, route.name)
  @unlaid.push(route)
}

fn Reader.add_object(edit self, line: Int, name: Str, take form: Form) {
  declare(edit @object_numbers, line, name)
  @layout.objects.push(Object { name, form })
}

fn Reader.add_exclusive(edit self, line: Int, names: [Str]) {
  routes = names.map(name => look_up(@route_numbers, line, "route", name))
  if Set.of(routes).size < routes.size { fail Mistake { line, message: "a route is named twice" } }
  for first in routes {
    for second in routes {
      if first != second { @layout.exclusive.add((first, second)) }
    }
  }
}

fn Reader.set_heights(edit self, line: Int, name: Str, low: Str, high: Str) {
  edit object = @layout.objects[look_up(@object_numbers, line, "object", name)]
  if object.heights is not none {
    fail Mistake { line, message: "the height of `{name}` was already given" }
  }

  object.heights = parse_heights(line, low, high)
}

fn Reader.set_rails(edit self, line: Int, name: Str, low: Str, high: Str) {
  edit route = @unlaid[look_up(@route_numbers, line, "route", name)]
  if route.rails is not none {
    fail Mistake { line, message: "the level of `{name}` was already given" }
  }

  route.rails = parse_heights(line, low, high)
}

fn look_up(numbers: Map<Text, Int>, line: Int, kind: Str, name: Str) -> Int {
  numbers.get(name)
    else fail Mistake { line, message: "there's no {kind} `{name}` above this line" }
}

fn declare(edit numbers: Map<Text, Int>, line: Int, name: Str) {
  check_name(line, name, is_used: numbers.has(name))
  numbers.put(name, numbers.size)
}

fn check_name(line: Int, name: Str, is_used: Bool) {
  if name.chars.any(char => char.is_unsafe_to_print()) {
    fail Mistake { line, message: "a name can't have a control character" }
  }

  if is_used {
    fail Mistake { line, message: "the name `{name}` was already used" }
  }
}

// The points of a line, without those that only repeat the one before.
fn Statement.joined_points(self) -> List<Point> {
  var kept = List<Point>()
  for point in @points {
    if kept.last() is some(last) and last.distance_to(point) < same_place { continue }
    kept.push(point)
  }

  if kept.size < 2 {
    fail @blame_end(@mistake("this needs at least two different points below it"))
  }

  kept
}

fn Statement.route(self, name: Str, is_loop: Bool) -> Unlaid {
  var points = @joined_points()
  is_closed = points[0].distance_to(points[points.size - 1]) < same_place

  // As a route, it would never be tested with a vehicle across the join.
  if is_closed and not is_loop {
    fail @blame_end(@mistake("this ends where it starts, so call it a `loop`"))
  }

  if is_loop and not is_closed { points.push(points[0]) }
  Unlaid { name, points, is_loop }
}

fn parse_shape(line: Int, length_text: Str, width: Str, pivots_text: Str, overhang: Str?) -> Shape {
  length = parse_number(line, length_text, "the length", 1.0, max_size)
  pivots = parse_number(line, pivots_text, "the distance between the pivots", 1.0, length)
  both_ends = length - pivots
  one_end = match overhang {
    some(text) => parse_number(line, text, "the overhang", 0.0, both_ends.round_to(6))
    none => both_ends / 2.0
  }

  Shape {
    pivots,
    overhang: max(one_end, both_ends - one_end),
    width: parse_number(line, width, "the width", 1.0, max_size),
  }
}

fn parse_heights(line: Int, low_text: Str, high_text: Str) -> Heights {
  (low, high) = (parse_height(line, low_text), parse_height(line, high_text))
  if low > high {
    fail Mistake {
      line,
      message: "the lower height comes first, but {low_text} is above {high_text}",
    }
  }

  Heights { low, high }
}

fn parse_height(line: Int, text: Str) -> Height {
  limit = F64(heights.max_height / heights.per_mm)
  heights.of_mm(parse_number(line, text, "a height", -limit, limit))
}

// The numbers are separated by spaces or a comma, so that they can be pasted from a spreadsheet.
fn parse_point(line: Int, text: Str) -> Point {
  if text.cut(',') is (x, some(y)) { return parse_coordinates(line, x.trim(), y.trim()) }
  [x, y] = text.words().list() else fail Mistake { line, message: "expected a point, as `X Y`" }
  parse_coordinates(line, x, y)
}

fn parse_coordinates(line: Int, x: Str, y: Str) -> Point {
  Point {
    x: parse_number(line, x, "x", -max_coordinate, max_coordinate),
    y: parse_number(line, y, "y", -max_coordinate, max_coordinate),
  }
}

fn parse_number(line: Int, text: Str, what: Str, low: F64, high: F64) -> F64 {
  claim if succeeds { low <= result <= high }

  if text.to_float() is some(number) and low <= number <= high { return number }
  fail Mistake { line, message: "{what} has to be a number from {low} to {high}, not `{text}`" }
}
