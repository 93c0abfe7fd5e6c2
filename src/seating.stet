// Where a vehicle's pivots stand on a track, at one position or at 16 at once.
import ./geometry { Point, Rectangle }
import ./rows { lanes }
import ./shape { Shape }
import ./track { Track }

// Where a vehicle's pivots are. Both are on the centre line, a straight `pivots` apart.
pub data Seat { rear: Point, front: Point, front_along: F64 }

pub fn Seat.body(self, shape: Shape) -> Rectangle {
  Rectangle {
    centre: @rear.plus(@front).times(0.5),
    axis: @front.minus(@rear).times(1.0 / shape.pivots),
    half_length: shape.half_length(),
    half_width: shape.half_width(),
  }
}

// Seats a vehicle that fits the track, with its rear pivot this far along.
pub inline fn seat(track: Track, pivots: F64, rear_along: F64) -> Seat {
  rear_segment = track.segments[track.segment_at(rear_along)]
  rear = rear_segment.point_at(rear_along - rear_segment.along)

  // The track between the pivots is no shorter than the straight line.
  front_segment =
    track.segments[find_front(track, rear, pivots, track.segment_at(rear_along + pivots))]
  (_, distance) = front_segment.crossings(rear, pivots)
  Seat {
    rear,
    front: front_segment.point_at(distance),
    front_along: front_segment.along + distance,
  }
}

pub type Column = [F64; lanes]

// One pivot at 16 positions, and how far along the track it is.
pub data Trace { x: Column, y: Column, along: Column }

const blank: Column = [0.0; lanes]

// With no more segments than this under a pivot, it's quicker to try each in all lanes at once.
const few_segments = 12

// The rear and front pivots, as `seat` would give them for each of these places, which are in
// order.
pub inline fn seats(track: Track, pivots: F64, rear_along: Column) -> (Trace, Trace) {
  (first, last) = (track.segment_at(rear_along[0]), track.segment_at(rear_along[lanes - 1]))
  var x = blank, y = blank, front_x = blank, front_y = blank, front_along = blank
  if last - first > few_segments {
    for k in 0..lanes {
      one = seat(track, pivots, rear_along[k])
      (x[k], y[k]) = (one.rear.x, one.rear.y)
      (front_x[k], front_y[k], front_along[k]) = (one.front.x, one.front.y, one.front_along)
    }

    return (Trace { x, y, along: rear_along }, Trace { x: front_x, y: front_y, along: front_along })
  }

  for segment in track.segments[first..last + 1] {
    for k in 0..lanes {
      distance = rear_along[k] - segment.along
      x[k] = if distance >= 0.0 { segment.start.x + segment.direction.x * distance } else { x[k] }
      y[k] = if distance >= 0.0 { segment.start.y + segment.direction.y * distance } else { y[k] }
    }
  }

  // Each lane takes every segment up to the one that its front pivot is on.
  var on = track.segment_at(rear_along[0] + pivots), way_x = blank, way_y = blank
  var past = [1.0; lanes]
  loop {
    segment = track.segments[on]
    for k in 0..lanes {
      front_x[k] = if past[k] > 0.0 { segment.start.x } else { front_x[k] }
      front_y[k] = if past[k] > 0.0 { segment.start.y } else { front_y[k] }
      front_along[k] = if past[k] > 0.0 { segment.along } else { front_along[k] }
      way_x[k] = if past[k] > 0.0 { segment.direction.x } else { way_x[k] }
      way_y[k] = if past[k] > 0.0 { segment.direction.y } else { way_y[k] }
    }

    on += 1
    if on == track.segments.size { break }

    end_along = track.segments[on].along
    for k in 0..lanes {
      (dx, dy) = (segment.end.x - x[k], segment.end.y - y[k])
      within = pivots * pivots - (dx * dx + dy * dy)
      beyond = if rear_along[k] + pivots >= end_along { 1.0 } else { within }
      past[k] = if past[k] > 0.0 { beyond } else { past[k] }
    }

    // The last lane's is the farthest on.
    if not (past[lanes - 1] > 0.0) { break }
  }

  for k in 0..lanes {
    (dx, dy) = (x[k] - front_x[k], y[k] - front_y[k])
    aside = way_x[k] * dy - way_y[k] * dx
    square = pivots * pivots - aside * aside
    distance = way_x[k] * dx + way_y[k] * dy + (if square > 0.0 { square } else { 0.0 }).sqrt()
    front_x[k] += way_x[k] * distance
    front_y[k] += way_y[k] * distance
    front_along[k] += distance
  }

  (Trace { x, y, along: rear_along }, Trace { x: front_x, y: front_y, along: front_along })
}

// The number of the segment that the front pivot is on, which is `earliest` or a later one.
pub inline fn find_front(track: Track, rear: Point, pivots: F64, earliest: Int) -> Int {
  var on = earliest
  while on + 1 < track.segments.size and is_within(track.segments[on].end, rear, pivots) { on += 1 }
  on
}

pub fn is_within(point: Point, centre: Point, radius: F64) -> Bool {
  offset = point.minus(centre)
  offset.dot(offset) < radius * radius
}
