// Where a point lies from a track: how far off, on which side, and whether it's past an end.
import ../geometry { Point }
import ../segment { Segment }
import ../track { Track }

// `outward` is a unit vector at right angles to the nearest part of the track, on the point's side.
// `leftward` is how far the point is to the left of that part, and `past` is an end that it's
// beyond.
pub data Bearing { distance: F64, outward: Point, leftward: F64, past: End? }

// `way` is a unit vector that goes straight on, where the track stops.
pub data End { place: Point, way: Point }

// The start and then the finish, or neither for a loop.
pub fn ends_of(track: Track) -> List<End> {
  if track.is_loop { return [] }

  (first, last) = (track.segments[0], track.segments[track.segments.size - 1])
  [
    End { place: first.start, way: first.direction.times(-1.0) },
    End { place: last.end, way: last.direction },
  ]
}

// If no part of the track is `within` this distance of the point, only the greater `distance` means
// anything.
pub fn bearing_of(track: Track, point: Point, within: F64) -> Bearing {
  var number = 0, nearest = within + 1.0, next = 0
  lap = track.lap()
  while next < lap {
    segment = track.segments[next]
    distance = segment.distance_to(point)
    if distance < nearest { (number, nearest) = (next, distance) }

    // The track can't come any nearer in less than this.
    next += 1
    spare = distance - nearest
    if spare > 1.0 and next < lap {
      next = max(next, track.segment_at(track.segments[next].along + spare - 1.0))
    }
  }

  Segment { start, end, direction, .. } = track.segments[number]
  is_before = number == 0 and direction.dot(point.minus(start)) < 0.0
  is_after = number == track.segments.size - 1 and direction.dot(point.minus(end)) > 0.0
  leftward = direction.cross(point.minus(start))
  Bearing {
    distance: nearest,
    outward: direction.turned_left().times(F64(1).copysign(leftward)),
    leftward,
    past: if is_before or is_after { ends_of(track).get(Int(is_after)) } else { none },
  }
}
