// How an object stands to the tracks: what a move would take it over, and which way is away.
import math { pi, tau }
import ./geometry { Point, Rectangle, enclose }
import ./motion { Approach }
import ./scenery { Solid }
import ./track { Bearing, End, Track }

// Arcs and loose points are only kept to half of this, so whatever is nearer to a line is on it.
const on_line = 0.002

// A move that goes less than this far sideways for each millimetre is along a track.
const least_slant = 0.1

// Whether a move takes any of an object over a centre line. The most drastic is last.
pub type Course = off_track | along | across

fn worse(one: Course, other: Course) -> Course {
  if Int(one) >= Int(other) { one } else { other }
}

pub fn course_of(tracks: [read Track], solid: Solid, move: Point) -> Course {
  var course: Course = :off_track
  for track in tracks {
    course = worse(course, course_over(track, 0, track.lap(), solid, move))
  }

  course
}

// The same, for the segments from `first` up to `end`. They're halved until only one is left, or
// they're out of the object's way.
fn course_over(track: Track, first: Int, end: Int, solid: Solid, move: Point) -> Course {
  bound = track.bound(first, end)
  swept = enclose([bound, Rectangle { ..bound, centre: bound.centre.minus(move) }], bound.axis)
  if not solid.any_line_near(swept, on_line, (_, _) => true) { return :off_track }

  if end - first > 1 {
    middle = (first + end) / 2
    early = course_over(track, first, middle, solid, move)
    if early is :across { return early }
    return worse(early, course_over(track, middle, end, solid, move))
  }

  // A post counts as its diameter.
  radius = bound.axis.turned_left().times(solid.radius)
  by = Point { x: bound.axis.dot(move), y: bound.axis.cross(move) }
  is_passed_over = solid.any_line_near(swept, on_line, (from, to) => {
    passes_over(
      bound.local(from.minus(radius)),
      bound.local(to.plus(radius)),
      by,
      bound.half_length,
    )
  })

  if not is_passed_over { return :off_track }
  if by.y.abs() > least_slant * by.x.abs() { :across } else { :along }
}

// True if a move takes part of a line over the x axis, within `half_length` of the origin. It isn't
// enough to start or stop there.
fn passes_over(from: Point, to: Point, by: Point, half_length: F64) -> Bool {
  if by.y.abs() <= 2.0 * on_line {
    reach = Point { x: half_length + by.x.abs() / 2.0 - on_line, y: on_line }
    return enters_box(from.plus(by.times(0.5)), to.plus(by.times(0.5)), reach)
  }

  // Each end's x is where it would come to the axis, and its y is that of halfway through the move.
  enters_box(
    Point { x: from.x - from.y * by.x / by.y, y: from.y + by.y / 2.0 },
    Point { x: to.x - to.y * by.x / by.y, y: to.y + by.y / 2.0 },
    Point { x: half_length + 1e-9, y: by.y.abs() * (0.5 - on_line / by.length()) },
  )
}

// True if a line has a point in the upright box around the origin that has this corner.
fn enters_box(from: Point, to: Point, corner: Point) -> Bool {
  (middle, half) = (from.plus(to).times(0.5), to.minus(from).times(0.5))
  middle.x.abs() <= corner.x + half.x.abs()
    and middle.y.abs() <= corner.y + half.y.abs()
    and half.cross(middle).abs() <= corner.x * half.y.abs() + corner.y * half.x.abs()
}

// A place where an object bars a vehicle on a track.
pub data Clash { track: read Track, approach: read Approach }

pub fn Clash.bearing(self) -> Bearing {
  Approach { body, point, .. } = @approach
  @track.bearing_of(point, within: body.centre.distance_to(point) + body.half_length)
}

// So many of an object's points are enough to show how it curves.
const sample_size = 256

// A unit vector straight away from the track, if the object stands on one side of it. Each point
// that's about as near as the clash has its own way out, and this is midway between the two that
// differ most. There's none for a post, since the first push is already straight away.
pub fn Clash.way_off(self, solid: Solid, room: F64) -> Point? {
  points = solid.sample(sample_size)
  if points.size == 1 { return none }

  half_width = @approach.body.half_width
  reach = @bearing().distance + (room - @approach.gap).abs() + half_width
  var angles = List<F64>(), sides = Set<Bool>()
  for point in points + [@approach.point] {
    bearing = @track.bearing_of(point, within: reach)
    if bearing.distance > reach { continue }

    if bearing.past is some(end) {
      is_head_on = bearing.leftward.abs() < half_width
      angles.push((if is_head_on { end.way } else { bearing.outward }).angle())
    } else {
      angles.push(bearing.outward.angle())
      sides.add(bearing.leftward > 0.0)
    }
  }

  if sides.size > 1 { return none }

  // The ways out fan round from one side of the widest space between them to the other.
  angles.sort()
  angles.push(angles[0] + tau)
  spaces = List.filled_by(angles.size - 1, i => angles[i + 1] - angles[i])

  // Between two sides of one route, they're opposite, and midway would be along the track.
  if spaces.count(space => space > 0.98 * pi) > 1 { return none }

  widest = spaces.find_max_by(space => space) else panic("the clash is within reach")
  midway = angles[widest] + spaces[widest] / 2.0 + pi
  Point { x: midway.cos(), y: midway.sin() }
}

// A unit vector straight back from the end of a route, if the object bars a vehicle there, and lies
// wholly beyond it and across its line. Of several such ends, it's the one with the worst clash.
pub fn way_back(solid: Solid, clashes: [Clash]) -> Point? {
  var tried = List<End>()
  for clash in clashes
      .filter(clash => not clash.track.is_loop)
      .sorted_by(clash => clash.approach.gap) {
    distance = clash.bearing().distance
    for end in clash.track.ends() {
      is_nearest = end.place.distance_to(clash.approach.point) < distance + on_line
      if not is_nearest or tried.has(end) { continue }
      if lies_beyond_and_across(solid, end) { return end.way }

      tried.push(end)
    }
  }

  none
}

// True if none of an object is short of the end, and some is on each side of its line, or on it.
fn lies_beyond_and_across(solid: Solid, end: End) -> Bool {
  not solid.any_point(point => end.way.dot(point.minus(end.place)) - solid.radius < -on_line)
    and [1.0, -1.0].all(side => {
      solid.any_point(
        point => side * end.way.cross(point.minus(end.place)) + solid.radius > -on_line
      )
    })
}
