// A route's centre line, and where a vehicle stands on it at each step.
import math { pi }
import ./geometry { Point, Rectangle }

// A vehicle may run either way round, so `overhang` is the longer of its two. The body that has
// that overhang at both ends covers just what the two ways round do.
pub data Shape { pivots: F64, overhang: F64, width: F64 }

pub fn Shape.half_length(self) -> F64 { @pivots / 2.0 + @overhang }
pub fn Shape.half_width(self) -> F64 { @width / 2.0 }

pub fn Shape.half_diagonal(self) -> F64 { @half_length().hypot(@half_width()) }

// The farthest that any part of the body can move while its pivots move this far. As a complex
// number, each part is (1 - c) * rear + c * front, where |c| is its distance from the rear pivot
// over the pivot spacing, and |1 - c| likewise from the front. That's greatest at a corner.
fn Shape.farthest_move(self, rear_move: F64, front_move: F64) -> F64 {
  near = @overhang.hypot(@half_width())
  far = (@pivots + @overhang).hypot(@half_width())
  (far * max(rear_move, front_move) + near * min(rear_move, front_move)) / @pivots
}

// Why a vehicle's pivots can't follow a track.
pub type Misfit = too_short | too_sharp(Point)

// If the track between the pivots turns by less than a right angle, the front pivot has just one
// place to be, and it moves forward whenever the rear one does. The allowance relies on both.
const sharpest_turn = pi / 2.0 - 1e-6

data Segment {
  start: Point,
  end: Point,
  direction: Point,
  along: F64,    // the distance from the start of the track
  heading: F64,  // in radians from the first segment's, counting whole turns
  turned: F64,   // all the turns so far, left or right, added up
}

// The distances from the segment's start at which its line enters and leaves a circle that it's
// known to meet. Only rounding can make the square negative.
fn Segment.crossings(self, centre: Point, radius: F64) -> (F64, F64) {
  offset = centre.minus(@start)
  foot = @direction.dot(offset)
  aside = @direction.cross(offset)
  half_chord = max(radius * radius - aside * aside, 0.0).sqrt()
  (foot - half_chord, foot + half_chord)
}

fn Segment.point_at(self, distance: F64) -> Point { @start.plus(@direction.times(distance)) }

fn Segment.distance_to(self, point: Point) -> F64 {
  foot = @direction.dot(point.minus(@start))
  @point_at(foot.clamp(0.0, @start.distance_to(@end))).distance_to(point)
}

// A loop has the segments of two laps, so that a vehicle can roll across the join.
pub type Track { segments: List<Segment>, pub readonly length: F64, pub readonly is_loop: Bool }

// A loop's last point is the same as its first.
pub fn Track.new(points: [Point], is_loop: Bool) -> Track {
  require points.size >= 2
  require every i in 1..points.size { points[i - 1].distance_to(points[i]) > 0.0 }

  laps = if is_loop { 2 } else { 1 }
  var segments = List<Segment>(), along = 0.0, heading = 0.0, turned = 0.0
  for _ in 0..laps {
    for i in 1..points.size {
      (start, end) = (points[i - 1], points[i])
      direction = end.minus(start).unit()
      if segments.last() is some(previous) {
        turn = previous.direction.cross(direction).atan2(previous.direction.dot(direction))
        heading += turn
        turned += turn.abs()
      }

      segments.push(Segment { start, end, direction, along, heading, turned })
      along += start.distance_to(end)
    }
  }

  Track { segments, length: along / F64(laps), is_loop }
}

// `outward` is a unit vector at right angles to the nearest part of the track, on the point's side.
pub data Bearing { outward: Point, is_past_end: Bool }

pub fn Track.bearing_of(self, point: Point) -> Bearing {
  number =
    @segments.find_min_by(segment => segment.distance_to(point)) else panic("it has segments")
  Segment { start, end, direction, .. } = @segments[number]
  is_before = number == 0 and direction.dot(point.minus(start)) < 0.0
  is_after = number == @segments.size - 1 and direction.dot(point.minus(end)) > 0.0
  Bearing {
    outward: direction.turned_left().times(F64(1).copysign(direction.cross(point.minus(start)))),
    is_past_end: not @is_loop and (is_before or is_after),
  }
}

// How far the rear pivot rolls: once round a loop, or until the front one reaches the end.
fn Track.travel(self, pivots: F64) -> F64 {
  if @is_loop { return @length }

  end = @segments[@segments.size - 1].end
  for segment in reverse @segments {
    if segment.start.distance_to(end) >= pivots {
      return max(segment.along + segment.crossings(end, pivots).0, 0.0)
    }
  }

  fail Misfit.too_short
}

// Fails if any two of the segments differ in heading by a right angle or more.
fn refuse_sharp_turn(span: [Segment]) {
  if span[span.size - 1].turned - span[0].turned < sharpest_turn { return }

  var lowest = span[0].heading, highest = span[0].heading
  for segment in span {
    lowest = min(lowest, segment.heading)
    highest = max(highest, segment.heading)
    if highest - lowest >= sharpest_turn { fail Misfit.too_sharp(segment.start) }
  }
}

pub data Steps {
  // There's one more tested position than this.
  count: Int,
  // The distance that the rear pivot rolls from one tested position to the next.
  spacing: F64,
  // Wherever the vehicle really is, there's a tested position from which no part of its body is
  // farther than this.
  allowance: F64,
}

// Rolls a vehicle from one end to the other in equal steps of at most `step`, and passes its body
// at each position to `visit`. Both pivots are on the centre line, a straight `pivots` apart.
pub fn Track.roll(self, shape: Shape, step: F64, visit: fn(Rectangle)) -> Steps {
  travel = @travel(shape.pivots)
  count = max((travel / step).ceil().to_int() else panic("a length and a step are finite"), 1)
  spacing = travel / F64(count)
  last = @segments.size - 1
  var rear_on = 0, front_on = 0, front_was = 0.0, longest_front_move = 0.0
  for position in 0..=count {
    rear_along = F64(position) * spacing
    (rear_was_on, front_was_on) = (rear_on, front_on)
    while rear_on < last and @segments[rear_on + 1].along <= rear_along { rear_on += 1 }
    rear = @segments[rear_on].point_at(rear_along - @segments[rear_on].along)

    front_on = max(front_on, rear_on)
    while front_on < last and is_within(@segments[front_on].end, rear, shape.pivots) {
      front_on += 1
    }

    // This span has all the track that was under the vehicle at any time during the step.
    if front_on != front_was_on { refuse_sharp_turn(@segments[rear_was_on..front_on + 1]) }

    front_segment = @segments[front_on]
    (_, distance) = front_segment.crossings(rear, shape.pivots)
    front = front_segment.point_at(distance)
    front_along = front_segment.along + distance
    if position > 0 {
      longest_front_move = max(longest_front_move, front_along - front_was)
    }

    front_was = front_along

    visit(Rectangle {
      centre: rear.plus(front).times(0.5),
      axis: front.minus(rear).times(1.0 / shape.pivots),
      half_length: shape.half_length(),
      half_width: shape.half_width(),
    })
  }

  // Part-way through a step, the moves from its start and to its end add up to the whole step's,
  // so one of them is at most half.
  Steps { count, spacing, allowance: shape.farthest_move(spacing, longest_front_move) / 2.0 }
}

fn is_within(point: Point, centre: Point, radius: F64) -> Bool {
  offset = point.minus(centre)
  offset.dot(offset) < radius * radius
}
