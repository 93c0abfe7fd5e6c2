// One straight piece of a track. An arc is made of many short ones.
import ./geometry { Point }

pub data Segment {
  start: Point,
  end: Point,
  direction: Point,
  along: F64,    // the distance from the start of the track
  heading: F64,  // in radians from the first segment's, counting whole turns
  turned: F64,   // all the turns so far, left or right, added up
  // The last segment of the arc that this one is on, whose lengths and turns are all the same.
  arc_end: Int = 0,
}

// The distances from the segment's start at which its line enters and leaves a circle that it's
// known to meet. Only rounding can make the square negative.
pub fn Segment.crossings(self, centre: Point, radius: F64) -> (F64, F64) {
  offset = centre.minus(@start)
  foot = @direction.dot(offset)
  aside = @direction.cross(offset)
  square = radius * radius - aside * aside
  half_chord = (if square > 0.0 { square } else { 0.0 }).sqrt()
  (foot - half_chord, foot + half_chord)
}

pub fn Segment.length(self) -> F64 { @start.distance_to(@end) }
pub fn Segment.point_at(self, distance: F64) -> Point { @start.plus(@direction.times(distance)) }

pub fn Segment.distance_to(self, point: Point) -> F64 {
  foot = @direction.dot(point.minus(@start))
  @point_at(foot.clamp(0.0, @length())).distance_to(point)
}

// Sets each one's `arc_end`.
pub fn mark_arcs(edit segments: [Segment]) {
  var first = 0
  while first < segments.size {
    var last = min(first + 1, segments.size - 1)
    (length, turn) = (segments[first].length(), segments[last].heading - segments[first].heading)
    if not segments[last].length().is_near(length, 1e-9) { last = first }
    while last > first
        and last + 1 < segments.size
        and segments[last + 1].length().is_near(length, 1e-9)
        and (segments[last + 1].heading - segments[last].heading).is_near(turn, 1e-10) {
      last += 1
    }

    for edit segment in segments[first..last + 1] { segment.arc_end = last }
    first = last + 1
  }
}
