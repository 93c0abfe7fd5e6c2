// A circular arc through three measured points, as a run of short straight lines.
import ./geometry { Point }

// The lines stray no farther than this from the arc.
const max_stray = 0.001

// The points after `start`, of which the last is `end`. Returns none unless the arc is at most
// three quarters of a circle, since a small error in the points throws a longer one far off.
pub fn through(start: Point, via: Point, end: Point) -> List<Point>? {
  (before, after, chord) = (via.minus(start), end.minus(via), end.minus(start))
  if min(before.length(), after.length()) == 0.0 { return none }

  // The turn at any point of an arc, between the lines to its ends, is half of the arc's own.
  half_turn = before.cross(after).atan2(before.dot(after))
  if half_turn.abs().to_degrees() > 135.001 { return none }

  // This works from the chord, because the centre of a nearly straight arc is very far away.
  bulge = chord.length() / 2.0 * (half_turn.abs() / 2.0).tan()
  if bulge <= max_stray { return [end] }

  diameter = chord.length() / half_turn.abs().sin()
  pieces = (half_turn.abs() * (diameter / (4.0 * max_stray)).sqrt()).ceil()
  count = pieces.to_int() else panic("the arc is neither straight nor a whole circle")
  var points = List<Point>()
  for i in 1..count {
    angle = half_turn * F64(i) / pieces
    bearing = angle - half_turn
    way = chord.times(bearing.cos()).plus(chord.turned_left().times(bearing.sin()))
    points.push(start.plus(way.times(angle.sin() / half_turn.sin())))
  }

  points.push(end)
  points
}
