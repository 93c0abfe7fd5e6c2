// Reads a club's layout file, whose format README.md gives, and refuses its first mistake.
import parallel
import ./geometry { Point }
import ./heights { Heights, baseboard }
import ./layout { Form, Layout, Object, Route, Run, Tier, Vehicle }
import ./mistake { Mistake }
import ./numbers { parse_coordinates, parse_height, parse_heights, parse_number }
import ./pieces { Piece, starts_a_number }
import ./point_list { BadEnd, EndedList, ListKind, PointList }
import ./scan { Dot, Scan }
import ./shape { Shape, max_size }
import ./track { Track }

// The vector loops keep their precision up to these sizes.
const max_gap = 1000.0
const max_radius = 1000.0

const max_tiers = 8

// A line that starts with a word.
data Statement { line: Int, words: List<Str> }

// What's slow to build waits until the file has been read, and is then built on all cores.
data Unsorted { object: Int, dots: List<List<Dot>>, scan: Scan = Scan.empty() }
data Unlaid { name: Text, points: List<Point>, is_loop: Bool, rails: Heights? = none }

type Reader {
  layout: Layout = Layout { gap: 0.0 },
  has_gap: Bool = false,
  vehicle_numbers: Map<Text, Int> = Map(),
  vehicle_lines: List<Int> = [],
  route_numbers: Map<Text, Int> = Map(),
  object_numbers: Map<Text, Int> = Map(),
  unsorted: List<Unsorted> = [],
  unlaid: List<Unlaid> = [],
}
  claim 0.0 <= @layout.gap <= max_gap

pub fn parse(file: [u8]) -> Layout { of_pieces(pieces.cut(file)) }

pub fn of_pieces(take file: List<Piece>) -> Layout {
  claim if succeeds { 0.0 <= result.gap <= max_gap }

  var runs = List<List<Dot>>()
  for edit piece in file {
    if edit piece is :dots(dots, _) { runs.push(replace(edit dots, [])) }
  }

  runs.reverse()
  var reader = Reader {}, open: Statement? = none, points = PointList(), line = 0
  for piece in file {
    :text(lines) = piece else {
      points.add_dots(runs.pop() else panic("each was set aside above"))
      if piece is :dots(_, count) { line += count }
      continue
    }

    for bytes in lines[..lines.size - 1].split('\n') {
      line += 1
      (before, comment) = bytes.cut('#')
      if comment is some(rest) and hides_a_line(rest) {
        fail Mistake { line, message: "this comment has no line feed, so it hides the next line" }
      }

      text = before.utf8() else fail Mistake { line, message: "this isn't UTF-8" }
      first = text.words().first() else continue
      if starts_a_number(first[0]) {
        statement = open else fail Mistake { line, message: no_points_here }
        kind = statement.keyword().list else fail Mistake { line, message: no_points_here }
        points.add(kind, line, text)
      } else {
        next = Statement { line, words: text.words().list() }
        if open is some(statement) { reader.close(statement, points, next) }
        (open, points) = (next, PointList())
      }
    }
  }

  if open is some(statement) { reader.close(statement, points, none) }
  reader.finish()
}

// An editor may start a new line at any of these, so what follows doesn't look like a comment.
const line_breaks: List<Text> = ["\r", "\u{b}", "\u{c}", "\u{85}", "\u{2028}", "\u{2029}"]

fn hides_a_line(comment: [u8]) -> Bool {
  line_breaks.any(mark => comment.cut_bytes(mark).1 is some(rest) and not rest.trim().is_empty())
}

fn Reader.finish(take self) -> Layout {
  Reader { layout, has_gap, vehicle_lines, unsorted, unlaid, .. } = take self
  if layout.vehicles.find_where(lacks_full_width) is some(number) {
    fail Mistake { line: vehicle_lines[number], message: "none of its tiers has its full width" }
  }

  if not has_gap { fail missing("there's no line such as `gap 2`") }
  if layout.vehicles.is_empty() { fail missing("there's no vehicle") }
  if unlaid.is_empty() { fail missing("there's no route or loop") }

  var scans = unsorted, finished = layout
  (_, routes) = parallel.both_complete(
    () => scans.parallel_each((_, edit each) => { each.scan = Scan(replace(edit each.dots, [])) }),
    () => parallel.map(unlaid, route => Route {
      name: route.name,
      // allow(slow-guard): it's one pass over each route
      track: Track(route.points, route.is_loop),
      rails: route.rails else baseboard,
    }),
  )

  finished.routes = routes
  for each in take scans { finished.objects[each.object].form = :points(each.scan) }
  finished
}

fn lacks_full_width(vehicle: Vehicle) -> Bool {
  not vehicle.tiers.is_empty() and vehicle.tiers.all(tier => tier.width < vehicle.shape.width)
}

const no_points_here = "a point has to be under `route`, `loop`, `edge` or `points`"

fn missing(message: Str) -> Mistake { Mistake { line: none, message } }

table Keyword | usage: Str                          | list: ListKind? {
  gap         | "gap MM"                            | none
  vehicle     | "vehicle NAME length MM width MM pivots MM [overhang MM]" | none
  route       | "route NAME"                        | :track
  loop        | "loop NAME"                         | :track
  post        | "post NAME X Y radius MM"           | none
  edge        | "edge NAME"                         | :edge
  points      | "points NAME"                       | :loose
  exclusive   | "exclusive ROUTE ROUTE ..."         | none
  single      | "single ROUTE"                      | none
  keep        | "keep VEHICLE off ROUTE"            | none
  tier        | "tier VEHICLE NAME to TOP width MM" | none
  height      | "height OBJECT LOW to HIGH"         | none
  level       | "level ROUTE LOW [to HIGH]"         | none
}

fn Statement.mistake(self, message: Str) -> Mistake { Mistake { line: @line, message } }

fn Statement.keyword(self) -> Keyword {
  Keyword.from_name(@words[0]) else {
    keywords = Keyword.all.map(keyword => keyword.name).join(", ")
    fail @mistake("expected a point, or one of {keywords}, but found `{@words[0]}`")
  }
}

// Adds a statement, now that the `next` one or the end of the file shows that it has no more
// points.
fn Reader.close(edit self, statement: Statement, take points: PointList, next: read Statement?)
    fails Mistake {
  @add(statement, points.end()) catch BadEnd(end) {
    // A line with no keyword may be a mistyped point. Then the list doesn't end here, so it's that
    // line that's refused.
    if next is some(below) { _ = below.keyword() }
    fail Mistake { line: end.line else statement.line, message: end.message }
  }
}

fn Reader.add(edit self, statement: Statement, take list: EndedList) {
  line = statement.line
  match (statement.keyword(), statement.words[1..]) {
    (:gap, [gap]) => {
      if @has_gap { fail statement.mistake("the gap was already given") }
      @layout.gap = parse_number(line, gap, "the gap", 0.0, max_gap)
      @has_gap = true
    }
    (:vehicle, [name, "length", length, "width", width, "pivots", pivots]) =>
      @add_vehicle(line, name, parse_shape(line, length, width, pivots, none))
    (:vehicle, [name, "length", length, "width", width, "pivots", pivots, "overhang", overhang]) =>
      @add_vehicle(line, name, parse_shape(line, length, width, pivots, overhang))
    (:route, [name]) => @add_route(line, name, list, is_loop: false)
    (:loop, [name]) => @add_route(line, name, list, is_loop: true)
    (:post, [name, x, y, "radius", radius]) => {
      centre = parse_coordinates(line, x, y)
      @add_object(
        line,
        name,
        :post(centre, parse_number(line, radius, "the radius", 0.0, max_radius)),
      )
    }
    (:edge, [name]) => @add_object(line, name, :edge(list.joined()))
    (:points, [name]) => {
      @unsorted.push(Unsorted { object: @layout.objects.size, dots: list.into_dots() })
      @add_object(line, name, :points(Scan.empty()))
    }
    (:exclusive, [_, _, ..]) => @add_exclusive(line, statement.words[1..])
    (:single, [name]) => {
      route = look_up(@route_numbers, line, "route", name)
      @layout.exclusive.add((route, route))
    }
    (:keep, [vehicle, "off", route]) => @layout.kept_off.add(Run {
      vehicle: look_up(@vehicle_numbers, line, "vehicle", vehicle),
      route: look_up(@route_numbers, line, "route", route),
    })
    (:tier, [vehicle, name, "to", top, "width", width]) =>
      @add_tier(line, vehicle, name, top, width)
    (:height, [object, low, "to", high]) => @set_heights(line, object, low, high)
    (:level, [route, level]) => @set_rails(line, route, level, level)
    (:level, [route, low, "to", high]) => @set_rails(line, route, low, high)
    (keyword, _) => fail statement.mistake("expected `{keyword.usage}`")
  }
}

fn Reader.add_vehicle(edit self, line: Int, name: Str, shape: Shape) {
  declare(edit @vehicle_numbers, line, name)
  @layout.vehicles.push(Vehicle { name, shape })
  @vehicle_lines.push(line)
}

fn Reader.add_tier(edit self, line: Int, owner: Str, name: Str, top_text: Str, width_text: Str) {
  edit vehicle = @layout.vehicles[look_up(@vehicle_numbers, line, "vehicle", owner)]
  if vehicle.tiers.size >= max_tiers {
    fail Mistake { line, message: "a vehicle can have at most {max_tiers} tiers" }
  }

  check_name(line, name, is_used: vehicle.tiers.any(tier => tier.name == name))
  top = parse_height(line, top_text)
  if top <= (vehicle.tiers.last()?.top else 0) {
    fail Mistake { line, message: "the top has to be above the rails and the tier before" }
  }

  width = parse_number(line, width_text, "the width", 1.0, vehicle.shape.width)
  vehicle.tiers.push(Tier { name, top, width })
}

fn Reader.add_route(edit self, line: Int, name: Str, list: EndedList, is_loop: Bool) {
  points = list.centre_line(is_loop)
  declare(edit @route_numbers, line, name)
  @unlaid.push(Unlaid { name, points, is_loop })
}

fn Reader.add_object(edit self, line: Int, name: Str, take form: Form) {
  declare(edit @object_numbers, line, name)
  @layout.objects.push(Object { name, form })
}

fn Reader.add_exclusive(edit self, line: Int, names: [Str]) {
  routes = names.map(name => look_up(@route_numbers, line, "route", name))
  if Set.of(routes).size < routes.size { fail Mistake { line, message: "a route is named twice" } }
  for first in routes {
    for second in routes {
      if first != second { @layout.exclusive.add((first, second)) }
    }
  }
}

fn Reader.set_heights(edit self, line: Int, name: Str, low: Str, high: Str) {
  edit object = @layout.objects[look_up(@object_numbers, line, "object", name)]
  if object.heights is not none {
    fail Mistake { line, message: "the height of `{name}` was already given" }
  }

  object.heights = parse_heights(line, low, high)
}

fn Reader.set_rails(edit self, line: Int, name: Str, low: Str, high: Str) {
  edit route = @unlaid[look_up(@route_numbers, line, "route", name)]
  if route.rails is not none {
    fail Mistake { line, message: "the level of `{name}` was already given" }
  }

  route.rails = parse_heights(line, low, high)
}

fn look_up(numbers: Map<Text, Int>, line: Int, kind: Str, name: Str) -> Int {
  numbers.get(name)
    else fail Mistake { line, message: "there's no {kind} `{name}` above this line" }
}

fn declare(edit numbers: Map<Text, Int>, line: Int, name: Str) {
  check_name(line, name, is_used: numbers.has(name))
  numbers.put(name, numbers.size)
}

fn check_name(line: Int, name: Str, is_used: Bool) {
  if name.chars.any(char => char.is_unsafe_to_print()) {
    fail Mistake { line, message: "a name can't have a control character" }
  }

  if is_used {
    fail Mistake { line, message: "the name `{name}` was already used" }
  }
}

fn parse_shape(line: Int, length_text: Str, width: Str, pivots_text: Str, overhang: Str?) -> Shape {
  length = parse_number(line, length_text, "the length", 1.0, max_size)
  pivots = parse_number(line, pivots_text, "the distance between the pivots", 1.0, length)
  both_ends = length - pivots
  one_end = match overhang {
    some(text) => parse_number(line, text, "the overhang", 0.0, both_ends.round_to(6))
    none => both_ends / 2.0
  }

  Shape {
    pivots,
    overhang: max(one_end, both_ends - one_end),
    width: parse_number(line, width, "the width", 1.0, max_size),
  }
}
