// The points that are written below a `route`, `loop`, `edge` or `points` line.
import ./arc
import ./geometry { Point }
import ./mistake { Mistake }
import ./numbers { parse_point }
import ./scan { Dot }

// Points that are nearer than this are one point that was written twice.
const same_place = 1e-6

// A track's last point is its first, measured again, if it's no farther from it than this. The
// extra is for rounding, which can put two points that are written 1 mm apart a little farther.
const measuring_error = 1.0 + 1e-9

// A track may close on its first point, and loose points can't be joined by arcs.
pub type ListKind = track | edge | loose

// A list can't end where it does. That's blamed on the list's keyword, unless there's a `line`.
pub data BadEnd { line: Int? = none, message: Text }

// An arc leads to it if it has a `via`.
data WrittenPoint { line: Int, end: Point, via: Point? }

pub type PointList {
  drawn: List<Point> = [],
  // A point that's back at a track's start isn't drawn until it's known whether it's the last.
  held: WrittenPoint? = none,
  // The loose points that were packed as they were read.
  dots: List<List<Dot>> = [],
}

pub fn PointList.new() -> PointList { PointList {} }

// `X Y via X Y` is a point that's reached by an arc through another.
pub fn PointList.add(edit self, kind: ListKind, line: Int, text: Str) fails Mistake {
  (end_text, via_text) = text.cut_text("via")
  end = parse_point(line, end_text)
  if via_text is none and @held is some(held) and held.end.distance_to(end) < same_place { return }

  if @held.take() is some(held) { @draw(held) }
  point = WrittenPoint { line, end, via: @parse_via(kind, line, via_text) }
  if kind is :track and @could_close(point) { @held = point } else { @draw(point) }
}

pub fn PointList.add_dots(edit self, take dots: List<Dot>) { @dots.push(dots) }

fn PointList.parse_via(self, kind: ListKind, line: Int, via_text: Str?) -> Point? {
  text = try via_text
  if kind is :loose {
    fail Mistake { line, message: "loose points can't be joined by `via`" }
  }

  if @drawn.is_empty() {
    fail Mistake { line, message: "an arc needs a point before it" }
  }

  parse_point(line, text)
}

fn PointList.could_close(self, point: WrittenPoint) -> Bool {
  first = @drawn.first() else return false
  if first.distance_to(point.end) > measuring_error { return false }

  // An arc that's allowed to neither end mustn't wait, or a later mistake would be named first.
  via = point.via else return true
  [first, point.end].any(end => arc.through(@drawn[@drawn.size - 1], via, end) is not none)
}

fn PointList.draw(edit self, point: WrittenPoint) {
  via = point.via else return @drawn.push(point.end)
  @drawn.append(arc.through(@drawn[@drawn.size - 1], via, point.end) else fail Mistake {
    line: point.line,
    message: "the three points have to be on an arc of at most 270 degrees",
  })
}

// A list that has had its last point. From here on, whatever is wrong with it is a `BadEnd`.
pub type EndedList { points: List<Point>, dots: List<List<Dot>> }

// A point that's still held is the first, measured again.
pub fn PointList.end(take self) -> EndedList fails BadEnd {
  var list = self
  if list.held.take() is some(last) {
    list.draw(WrittenPoint { ..last, end: list.drawn[0] }) catch mistake {
      fail BadEnd { line: mistake.line, message: mistake.message }
    }
  }

  PointList { drawn, dots, .. } = take list
  EndedList { points: drawn, dots }
}

// The points of a line, without those that only repeat the one before.
pub fn EndedList.joined(self) -> List<Point> fails BadEnd {
  var kept = List<Point>()
  for point in @points {
    if kept.last() is some(last) and last.distance_to(point) < same_place { continue }
    kept.push(point)
  }

  if kept.size < 2 {
    fail BadEnd { message: "this needs at least two different points below it" }
  }

  kept
}

// The same for a track. A loop's last point is then the same as its first.
pub fn EndedList.centre_line(self, is_loop: Bool) -> List<Point> fails BadEnd {
  var points = @joined()
  is_closed = points[0].distance_to(points[points.size - 1]) < same_place

  // As a route, it would never be tested with a vehicle across the join.
  if is_closed and not is_loop {
    fail BadEnd { message: "this ends where it starts, so call it a `loop`" }
  }

  if is_loop and not is_closed { points.push(points[0]) }
  points
}

pub fn EndedList.into_dots(take self) -> List<List<Dot>> fails BadEnd {
  EndedList { points, dots } = take self
  var all = dots
  if not points.is_empty() { all.push(points.map(Dot.at)) }
  if all.is_empty() { fail BadEnd { message: "this needs a point below it" } }

  all
}
