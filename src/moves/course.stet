// Says whether a move would take an object over a track.
import ../geometry { Point, Rectangle, enclose }
import ../scenery { Solid }
import ../track { Track }

// Arcs and loose points are only kept to half of this, so whatever is nearer to a line is on it.
pub const on_line = 0.002

// A move that goes less than this far sideways for each millimetre is along a track.
const least_slant = 0.1

// Whether a move takes any of an object over a centre line. The most drastic is last.
pub type Course = off_track | along | across

fn worse(one: Course, other: Course) -> Course {
  if Int(one) >= Int(other) { one } else { other }
}

pub fn course_of(tracks: [read Track], solid: Solid, move: Point) -> Course {
  var course: Course = :off_track
  for track in tracks {
    course = worse(course, course_over(track, 0, track.lap(), solid, move))
  }

  course
}

// The same, for the segments from `first` up to `end`. They're halved until only one is left, or
// they're out of the object's way.
fn course_over(track: Track, first: Int, end: Int, solid: Solid, move: Point) -> Course {
  bound = bound_of(track, first, end)
  swept = enclose([bound, Rectangle { ..bound, centre: bound.centre.minus(move) }], bound.axis)
  if not solid.any_line_near(swept, on_line, (_, _) => true) { return :off_track }

  if end - first > 1 {
    middle = (first + end) / 2
    early = course_over(track, first, middle, solid, move)
    if early is :across { return early }
    return worse(early, course_over(track, middle, end, solid, move))
  }

  // A post counts as its diameter.
  radius = bound.axis.turned_left().times(solid.radius)
  by = Point { x: bound.axis.dot(move), y: bound.axis.cross(move) }
  is_passed_over = solid.any_line_near(swept, on_line, (from, to) => {
    passes_over(
      bound.local(from.minus(radius)),
      bound.local(to.plus(radius)),
      by,
      bound.half_length,
    )
  })

  if not is_passed_over { return :off_track }
  if by.y.abs() > least_slant * by.x.abs() { :across } else { :along }
}

// A rectangle around the segments from `first` up to `end`. They keep inside an ellipse, whose foci
// are their two ends. For one segment, it has no width.
fn bound_of(track: Track, first: Int, end: Int) -> Rectangle {
  (head, tail) = (track.segments[first], track.segments[end - 1])
  (length, chord) = (tail.along - head.along + tail.length(), tail.end.minus(head.start))
  Rectangle {
    centre: head.start.plus(chord.times(0.5)),
    axis: if chord.length() > 0.0 { chord.unit() } else { head.direction },
    half_length: length / 2.0,
    half_width: max(length * length - chord.dot(chord), 0.0).sqrt() / 2.0,
  }
}

// True if a move takes part of a line over the x axis, within `half_length` of the origin. It isn't
// enough to start or stop there.
fn passes_over(from: Point, to: Point, by: Point, half_length: F64) -> Bool {
  if by.y.abs() <= 2.0 * on_line {
    reach = Point { x: half_length + by.x.abs() / 2.0 - on_line, y: on_line }
    return enters_box(from.plus(by.times(0.5)), to.plus(by.times(0.5)), reach)
  }

  // Each end's x is where it would come to the axis, and its y is that of halfway through the move.
  enters_box(
    Point { x: from.x - from.y * by.x / by.y, y: from.y + by.y / 2.0 },
    Point { x: to.x - to.y * by.x / by.y, y: to.y + by.y / 2.0 },
    Point { x: half_length + 1e-9, y: by.y.abs() * (0.5 - on_line / by.length()) },
  )
}

// True if a line has a point in the upright box around the origin that has this corner.
fn enters_box(from: Point, to: Point, corner: Point) -> Bool {
  (middle, half) = (from.plus(to).times(0.5), to.minus(from).times(0.5))
  middle.x.abs() <= corner.x + half.x.abs()
    and middle.y.abs() <= corner.y + half.y.abs()
    and half.cross(middle).abs() <= corner.x * half.y.abs() + corner.y * half.x.abs()
}
