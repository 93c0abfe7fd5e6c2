// Says which way an object should go. `push_direction` goes by one place where it's short of room,
// and `away_from_track` and `back_from_end` go by how the whole object stands.
import math { pi, tau }
import ../geometry { Point }
import ../motion { Approach }
import ../scenery { Solid }
import ../track { Track }
import ./bearings { Bearing, End, bearing_of, ends_of }
import ./course { on_line }

// A place where an object bars a vehicle on a track.
pub data Clash { track: read Track, approach: read Approach }

pub fn Clash.bearing(self) -> Bearing {
  Approach { body, point, .. } = @approach
  bearing_of(@track, point, within: body.centre.distance_to(point) + body.half_length)
}

// The way out of this one place. It's at right angles to the track, unless the vehicle meets the
// object head on at the end of a route.
pub fn Clash.push_direction(self) -> Point {
  Approach { body, point, .. } = @approach
  bearing = @bearing()
  local = body.local(point)
  is_at_end = local.x.abs() - body.half_length >= local.y.abs() - body.half_width - 0.01
  if bearing.past is not none and is_at_end {
    body.axis.times(F64(1).copysign(local.x))
  } else {
    bearing.outward
  }
}

// So many of an object's points are enough to show how it curves.
const sample_size = 256

// Measured tracks are never quite parallel, so ways within 3.6 degrees of opposite count as that.
const nearly_opposite = 0.98 * pi

// A unit vector straight away from the track, if the object stands on one side of it. Each point
// that's about as near as the clash has its own way out, and this is midway between the two that
// differ most. There's none for a post, since the first push is already straight away.
pub fn Clash.away_from_track(self, solid: Solid, room: F64) -> Point? {
  points = solid.sample(sample_size)
  if points.size == 1 { return none }

  half_width = @approach.body.half_width
  reach = @bearing().distance + (room - @approach.gap).abs() + half_width
  var angles = List<F64>(), sides = Set<Bool>()
  for point in points + [@approach.point] {
    bearing = bearing_of(@track, point, within: reach)
    if bearing.distance > reach { continue }

    if bearing.past is some(end) {
      is_head_on = bearing.leftward.abs() < half_width
      angles.push((if is_head_on { end.way } else { bearing.outward }).angle())
    } else {
      angles.push(bearing.outward.angle())
      sides.add(bearing.leftward > 0.0)
    }
  }

  if sides.size > 1 { return none }

  // The ways out fan round from one side of the widest space between them to the other.
  angles.sort()
  angles.push(angles[0] + tau)
  spaces = List.filled_by(angles.size - 1, i => angles[i + 1] - angles[i])

  // Between two sides of one route, they're opposite, and midway would be along the track.
  if spaces.count(space => space > nearly_opposite) > 1 { return none }

  widest = spaces.find_max_by(space => space) else panic("the clash is within reach")
  midway = angles[widest] + spaces[widest] / 2.0 + pi
  Point { x: midway.cos(), y: midway.sin() }
}

// A unit vector straight back from the end of a route, if the object bars a vehicle there, and lies
// wholly beyond it and across its line. Of several such ends, it's the one with the worst clash.
pub fn back_from_end(solid: Solid, clashes: [Clash]) -> Point? {
  var tried = List<End>()
  for clash in clashes
      .filter(clash => not clash.track.is_loop)
      .sorted_by(clash => clash.approach.gap) {
    distance = clash.bearing().distance
    for end in ends_of(clash.track) {
      is_nearest = end.place.distance_to(clash.approach.point) < distance + on_line
      if not is_nearest or tried.has(end) { continue }
      if lies_beyond_and_across(solid, end) { return end.way }

      tried.push(end)
    }
  }

  none
}

// True if none of an object is short of the end, and some is on each side of its line, or on it.
fn lies_beyond_and_across(solid: Solid, end: End) -> Bool {
  not solid.any_point(point => end.way.dot(point.minus(end.place)) - solid.radius < -on_line)
    and [1.0, -1.0].all(side => {
      solid.any_point(
        point => side * end.way.cross(point.minus(end.place)) + solid.radius > -on_line
      )
    })
}
