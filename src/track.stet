// A route's centre line, and where a vehicle stands on it at each step.
import ./geometry { Point, Rectangle }
import ./rows { lanes }
import ./segment { Segment, mark_arcs }
import ./shape { Shape }
import ./turns { SharpTurns, is_gentle }

// Why a vehicle's pivots can't follow a track.
pub type Misfit = too_short | too_sharp(Point)

// A loop has the segments of two laps, so that a vehicle can roll across the join.
pub type Track {
  segments: List<Segment>,
  pub readonly length: F64,
  pub readonly is_loop: Bool,
  // Where each segment starts, again, for vector loops.
  pub readonly xs: List<F64>,
  pub readonly ys: List<F64>,
  // The segment that each of many equal parts of the track starts on, and then the last segment.
  index: List<u32>,
  parts_per_mm: F64,
  pub readonly sharp_turns: SharpTurns,
}

// A loop's last point is the same as its first.
pub fn Track.new(points: [Point], is_loop: Bool) -> Track {
  require points.size >= 2
  require every i in 1..points.size { points[i - 1].distance_to(points[i]) > 0.0 }

  laps = if is_loop { 2 } else { 1 }
  var segments = List<Segment>(), along = 0.0, heading = 0.0, turned = 0.0
  segments.reserve(laps * (points.size - 1))
  for _ in 0..laps {
    for i in 1..points.size {
      (start, end) = (points[i - 1], points[i])
      direction = end.minus(start).unit()
      if segments.last() is some(previous) {
        turn = previous.direction.cross(direction).atan2(previous.direction.dot(direction))
        heading += turn
        turned += turn.abs()
      }

      segments.push(Segment { start, end, direction, along, heading, turned })
      along += start.distance_to(end)
    }
  }

  mark_arcs(edit segments)
  parts = 4 * segments.size
  var index = List<u32>(), on = 0
  index.reserve(parts + 1)
  for part in 0..parts {
    part_start = along * F64(part) / F64(parts)
    while on + 1 < segments.size and segments[on + 1].along <= part_start { on += 1 }
    index.push(u32(on))
  }

  index.push(u32(segments.size - 1))
  Track {
    sharp_turns: SharpTurns(segments),
    xs: segments.map(segment => segment.start.x),
    ys: segments.map(segment => segment.start.y),
    segments,
    length: along / F64(laps),
    is_loop,
    index,
    parts_per_mm: F64(parts) / along,
  }
}

// The number of the segment that's this far along. The first and last go on for ever.
inline fn Track.segment_at(self, along: F64) -> Int {
  claim if result > 0 { not (@segments[result].along > along) }
  claim if result + 1 < @segments.size { not (@segments[result + 1].along <= along) }

  // The index is only a guide, since rounding can put a place in the part beside its own.
  var number = @segment_near(along)
  while number + 1 < @segments.size and @segments[number + 1].along <= along { number += 1 }
  while number > 0 and @segments[number].along > along { number -= 1 }
  number
}

inline fn Track.segment_near(self, along: F64) -> Int {
  part = (along * @parts_per_mm).to_int_clamped(0, @index.size - 2)
  var low = Int(@index[part]), high = Int(@index[part + 1])
  while high > low + 1 {
    middle = (low + high) / 2
    if @segments[middle].along <= along { low = middle } else { high = middle }
  }

  if @segments[high].along <= along { high } else { low }
}

// Where a vehicle's pivots are. Both are on the centre line, a straight `pivots` apart.
pub data Seat { rear: Point, front: Point, front_along: F64 }

pub fn Seat.body(self, shape: Shape) -> Rectangle {
  Rectangle {
    centre: @rear.plus(@front).times(0.5),
    axis: @front.minus(@rear).times(1.0 / shape.pivots),
    half_length: shape.half_length(),
    half_width: shape.half_width(),
  }
}

// Seats a vehicle that fits the track, with its rear pivot this far along.
pub inline fn Track.seat(self, pivots: F64, rear_along: F64) -> Seat {
  rear_segment = @segments[@segment_at(rear_along)]
  rear = rear_segment.point_at(rear_along - rear_segment.along)

  // The track between the pivots is no shorter than the straight line.
  front_segment = @segments[@front_on(rear, pivots, @segment_at(rear_along + pivots))]
  (_, distance) = front_segment.crossings(rear, pivots)
  Seat {
    rear,
    front: front_segment.point_at(distance),
    front_along: front_segment.along + distance,
  }
}

pub type Column = [F64; lanes]

// One pivot at 16 positions, and how far along the track it is.
pub data Trace { x: Column, y: Column, along: Column }

const blank: Column = [0.0; lanes]

// With no more segments than this under a pivot, it's quicker to try each in all lanes at once.
const few_segments = 12

// The rear and front pivots, as `seat` would give them for each of these places, which are in
// order.
pub inline fn Track.seats(self, pivots: F64, rear_along: Column) -> (Trace, Trace) {
  (first, last) = (@segment_at(rear_along[0]), @segment_at(rear_along[lanes - 1]))
  var x = blank, y = blank, front_x = blank, front_y = blank, front_along = blank
  if last - first > few_segments {
    for k in 0..lanes {
      seat = @seat(pivots, rear_along[k])
      (x[k], y[k]) = (seat.rear.x, seat.rear.y)
      (front_x[k], front_y[k], front_along[k]) = (seat.front.x, seat.front.y, seat.front_along)
    }

    return (Trace { x, y, along: rear_along }, Trace { x: front_x, y: front_y, along: front_along })
  }

  for segment in @segments[first..last + 1] {
    for k in 0..lanes {
      distance = rear_along[k] - segment.along
      x[k] = if distance >= 0.0 { segment.start.x + segment.direction.x * distance } else { x[k] }
      y[k] = if distance >= 0.0 { segment.start.y + segment.direction.y * distance } else { y[k] }
    }
  }

  // Each lane takes every segment up to the one that its front pivot is on.
  var on = @segment_at(rear_along[0] + pivots), way_x = blank, way_y = blank
  var past = [1.0; lanes]
  loop {
    segment = @segments[on]
    for k in 0..lanes {
      front_x[k] = if past[k] > 0.0 { segment.start.x } else { front_x[k] }
      front_y[k] = if past[k] > 0.0 { segment.start.y } else { front_y[k] }
      front_along[k] = if past[k] > 0.0 { segment.along } else { front_along[k] }
      way_x[k] = if past[k] > 0.0 { segment.direction.x } else { way_x[k] }
      way_y[k] = if past[k] > 0.0 { segment.direction.y } else { way_y[k] }
    }

    on += 1
    if on == @segments.size { break }

    end_along = @segments[on].along
    for k in 0..lanes {
      (dx, dy) = (segment.end.x - x[k], segment.end.y - y[k])
      within = pivots * pivots - (dx * dx + dy * dy)
      beyond = if rear_along[k] + pivots >= end_along { 1.0 } else { within }
      past[k] = if past[k] > 0.0 { beyond } else { past[k] }
    }

    // The last lane's is the farthest on.
    if not (past[lanes - 1] > 0.0) { break }
  }

  for k in 0..lanes {
    (dx, dy) = (x[k] - front_x[k], y[k] - front_y[k])
    aside = way_x[k] * dy - way_y[k] * dx
    square = pivots * pivots - aside * aside
    distance = way_x[k] * dx + way_y[k] * dy + (if square > 0.0 { square } else { 0.0 }).sqrt()
    front_x[k] += way_x[k] * distance
    front_y[k] += way_y[k] * distance
    front_along[k] += distance
  }

  (Trace { x, y, along: rear_along }, Trace { x: front_x, y: front_y, along: front_along })
}

// The number of the segment that the front pivot is on, which is `earliest` or a later one.
inline fn Track.front_on(self, rear: Point, pivots: F64, earliest: Int) -> Int {
  var on = earliest
  while on + 1 < @segments.size and is_within(@segments[on].end, rear, pivots) { on += 1 }
  on
}

// Part of a track. It goes from `start` to `end` by the starts of the segments after `first`, up to
// and including `last`.
pub data Stretch { start: Point, end: Point, first: Int, last: Int }

// It stops at the ends of the track.
pub fn Track.stretch(self, from: F64, to: F64) -> Stretch {
  (first, start) = @place(from)
  (last, end) = @place(to)
  Stretch { start, end, first, last }
}

fn Track.place(self, along: F64) -> (Int, Point) {
  number = @segment_at(along)
  segment = @segments[number]
  (number, segment.point_at((along - segment.along).clamp(0.0, segment.length())))
}

// The start or end of a segment if there's one near enough, since those are exactly on an arc.
pub fn Track.point_near(self, along: F64, within: F64) -> Point {
  (number, point) = @place(along)
  segment = @segments[number]
  (behind, ahead) = (along - segment.along, segment.along + segment.length() - along)
  if min(behind, ahead) > within {
    point
  } else if behind < ahead {
    segment.start
  } else {
    segment.end
  }
}

// How far along the track each arc starts and ends, in order.
pub fn Track.arcs(self) -> List<(F64, F64)> {
  var arcs = List<(F64, F64)>(), first = 0
  while first < @segments.size {
    last = @segments[first].arc_end
    if last - first >= 8 {
      arcs.push((@segments[first].along, @segments[last].along + @segments[last].length()))
    }

    first = last + 1
  }

  arcs
}

// The length of the longest whole segment in the stretch.
pub fn Track.longest_segment(self, stretch: Stretch) -> F64 {
  var longest = 0.0
  for number in stretch.first + 1..stretch.last {
    length = @segments[number + 1].along - @segments[number].along
    if length > longest { longest = length }
  }

  longest
}

// How many segments it has, going once round a loop.
pub fn Track.lap(self) -> Int {
  if @is_loop { @segments.size / 2 } else { @segments.size }
}

// A rectangle around the segments from `first` up to `end`. They keep inside an ellipse, whose foci
// are their two ends. For one segment, it has no width.
pub fn Track.bound(self, first: Int, end: Int) -> Rectangle {
  (head, tail) = (@segments[first], @segments[end - 1])
  (length, chord) = (tail.along - head.along + tail.length(), tail.end.minus(head.start))
  Rectangle {
    centre: head.start.plus(chord.times(0.5)),
    axis: if chord.length() > 0.0 { chord.unit() } else { head.direction },
    half_length: length / 2.0,
    half_width: max(length * length - chord.dot(chord), 0.0).sqrt() / 2.0,
  }
}

// `outward` is a unit vector at right angles to the nearest part of the track, on the point's side.
// `leftward` is how far the point is to the left of that part, and `past` is an end that it's
// beyond.
pub data Bearing { distance: F64, outward: Point, leftward: F64, past: End? }

// `way` is a unit vector that goes straight on, where the track stops.
pub data End { place: Point, way: Point }

// The start and then the finish, or neither for a loop.
pub fn Track.ends(self) -> List<End> {
  if @is_loop { return [] }

  (first, last) = (@segments[0], @segments[@segments.size - 1])
  [
    End { place: first.start, way: first.direction.times(-1.0) },
    End { place: last.end, way: last.direction },
  ]
}

// If no part of the track is `within` this distance of the point, only the greater `distance` means
// anything.
pub fn Track.bearing_of(self, point: Point, within: F64) -> Bearing {
  var number = 0, nearest = within + 1.0, next = 0
  lap = @lap()
  while next < lap {
    segment = @segments[next]
    distance = segment.distance_to(point)
    if distance < nearest { (number, nearest) = (next, distance) }

    // The track can't come any nearer in less than this.
    next += 1
    spare = distance - nearest
    if spare > 1.0 and next < lap {
      next = max(next, @segment_at(@segments[next].along + spare - 1.0))
    }
  }

  Segment { start, end, direction, .. } = @segments[number]
  is_before = number == 0 and direction.dot(point.minus(start)) < 0.0
  is_after = number == @segments.size - 1 and direction.dot(point.minus(end)) > 0.0
  leftward = direction.cross(point.minus(start))
  Bearing {
    distance: nearest,
    outward: direction.turned_left().times(F64(1).copysign(leftward)),
    leftward,
    past: if is_before or is_after { @ends().get(Int(is_after)) } else { none },
  }
}

// How far the rear pivot rolls: once round a loop, or until the front one reaches the end.
fn Track.travel(self, pivots: F64) -> F64 {
  if @is_loop { return @length }

  end = @segments[@segments.size - 1].end
  for segment in reverse @segments {
    if segment.start.distance_to(end) >= pivots {
      return max(segment.along + segment.crossings(end, pivots).0, 0.0)
    }
  }

  fail Misfit.too_short
}

// True if the track turns by less than a right angle over both stretches and all that's between. On
// a loop, that can be across the join.
pub fn Track.is_gentle_across(self, one: Stretch, other: Stretch) -> Bool {
  (early, late) = if one.first <= other.first { (one, other) } else { (other, one) }
  if is_gentle(@segments[early.first..max(early.last, late.last) + 1]) { return true }

  // The same stretch comes again on a loop's second lap.
  (first, last) = (early.first + @lap(), early.last + @lap())
  @is_loop
    and last < @segments.size
    and is_gentle(@segments[min(first, late.first)..max(last, late.last) + 1])
}

// The most that a vehicle may roll from one tested position to the next.
pub type Step = F64 where 0.01 <= it <= 10.0, "has to be from 0.01 to 10"

// A search would find nothing near if the allowance weren't a number, so that's checked.
pub data Steps {
  // There's one more tested position than this.
  count: Int,
  // The distance that the rear pivot rolls from one tested position to the next.
  spacing: F64,
  // Wherever the vehicle really is, each part of its body is within this of where it was at a
  // tested position. That may be the one before for one part, and the one after for another.
  allowance: F64,
} where 1 <= count <= 1 << 53 and 0.0 <= spacing <= 1e8 and 0.0 <= allowance <= 1e8

// Divides a vehicle's run from one end to the other into equal steps of at most `step`.
pub fn Track.steps(self, shape: Shape, step: F64) -> Steps fails Misfit {
  // No step is longer than was asked for, and the allowance covers at least half of one.
  claim if succeeds and 0.01 <= step <= 10.0 {
    result.spacing <= step + 1e-9 and result.allowance >= result.spacing / 2.0
  }

  // The last position is at the end of the run.
  claim if succeeds and 0.01 <= step <= 10.0 and @travel(shape.pivots) returns run and run <= 1e9 {
    (F64(result.count) * result.spacing - run).abs() <= 1e-6
  }

  travel = @travel(shape.pivots)
  if @sharp_turns.first_spanned(shape.pivots) is some(place) { fail Misfit.too_sharp(place) }

  count = max((travel / step).ceil().to_int() else panic("a length and a step are finite"), 1)
  spacing = travel / F64(count)
  longest_front_move = @longest_front_move(shape.pivots, count, spacing)

  // Part-way through a step, the moves from its start and to its end add up to the whole step's,
  // so one of them is at most half.
  Steps { count, spacing, allowance: shape.farthest_move(spacing, longest_front_move) / 2.0 }
}

// Whether a vehicle can run on a track doesn't depend on the step. If it did, a step could take a
// train off its route, and so get another approved that it strikes.
pub proof fn any_step_fits_if_one_does(track: Track, shape: Shape, step: Step, other: Step) {
  claim not (track.steps(shape, step) returns _ and track.steps(shape, other) fails _)
}

// The farthest that the front pivot rolls in one step, if no turn is too sharp for it.
//
// While each pivot stays on one segment, the front one only gains speed or only loses it. So the
// longest step is the first, the last, or beside a place where a pivot changes segments. Few of
// those places are fast enough to beat the longest so far.
fn Track.longest_front_move(self, pivots: F64, count: Int, spacing: F64) -> F64 {
  claim not (result < 0.0)

  var longest = max(
    @longest_of_steps(pivots, spacing, 0, 1),
    @longest_of_steps(pivots, spacing, count - 1, count),
  )

  if count <= 2 { return longest }

  segments = @segments[..]
  travel = F64(count) * spacing
  var speed_to_beat = longest / spacing + 1e-9, tried_until = 1, slow_changes = 0
  var rear_on = 0, front_on = @front_on(segments[0].start, pivots, 0)
  while segments[rear_on].along <= travel {
    // On an arc, the speeds repeat with each segment. So if a few changes are slow, they all are.
    arc_end = segments[rear_on].arc_end
    if front_on >= arc_end {
      slow_changes = 0
    } else if slow_changes >= 4 {
      (rear_on, front_on) = (rear_on + arc_end - front_on, arc_end)
    }

    (rear, front) = (segments[rear_on], segments[front_on])
    is_front_next = is_within(front.end, rear.end, pivots)
    if is_front_next { front_on += 1 } else { rear_on += 1 }
    if front_on == segments.size { break }

    // The front pivot is faster by no more than one over the cosine of the turn between them.
    slow_changes += 1
    turn = segments[front_on].turned - rear.turned
    if speed_to_beat * (1.0 - 0.5 * turn * turn) >= 1.0 { continue }

    chord = if is_front_next {
      front.end.minus(rear.point_at(rear.crossings(front.end, pivots).0))
    } else {
      front.point_at(front.crossings(rear.end, pivots).1).minus(rear.end)
    }

    // The pivots have the same speed along the line between them.
    was_faster = chord.dot(rear.direction) > speed_to_beat * chord.dot(front.direction)
    is_faster = chord.dot(segments[rear_on].direction)
      > speed_to_beat * chord.dot(segments[front_on].direction)
    if not (was_faster | is_faster) { continue }

    slow_changes = 0
    rolled = if is_front_next {
      rear.along + rear.crossings(front.end, pivots).0
    } else {
      segments[rear_on].along
    }

    position = (rolled / spacing).to_int_clamped(0, count)
    until = min(position + 2, count)
    longest =
      max(longest, @longest_of_steps(pivots, spacing, max(position - 1, tried_until), until))
    tried_until = until
    speed_to_beat = longest / spacing + 1e-9
  }

  longest
}

// The front pivot's longest move in the steps between two positions.
fn Track.longest_of_steps(self, pivots: F64, spacing: F64, first: Int, last: Int) -> F64 {
  claim not (result < 0.0)

  var longest = 0.0, front_was = @seat(pivots, F64(first) * spacing).front_along
  for position in first + 1..=last {
    front_along = @seat(pivots, F64(position) * spacing).front_along
    longest = max(longest, front_along - front_was)
    front_was = front_along
  }

  longest
}

fn is_within(point: Point, centre: Point, radius: F64) -> Bool {
  offset = point.minus(centre)
  offset.dot(offset) < radius * radius
}
