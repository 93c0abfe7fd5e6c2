// Whether a vehicle can run on a track, the steps that its run is tested at, and the allowance for
// what it may do between them.
import ./geometry { Point }
import ./seating { find_front, is_within, seat }
import ./shape { Shape }
import ./track { Track }

// The most that a vehicle may roll from one tested position to the next.
pub type Step = F64 where 0.01 <= it <= 10.0, "has to be from 0.01 to 10"

// This is added to every allowance. It's twice the most that a gap differs from the plain
// version's.
pub const rounding = 0.01

// Why a vehicle's pivots can't follow a track.
pub type Misfit = too_short | too_sharp(Point)

// A search would find nothing near if the allowance weren't a number, so that's checked.
pub data Steps {
  // There's one more tested position than this.
  count: Int,
  // The distance that the rear pivot rolls from one tested position to the next.
  spacing: F64,
  // Wherever the vehicle really is, each part of its body is within this of where it was at a
  // tested position. That may be the one before for one part, and the one after for another.
  allowance: F64,
} where 1 <= count <= 1 << 53 and 0.0 <= spacing <= 1e8 and 0.0 <= allowance <= 1e8

// Divides a vehicle's run from one end to the other into equal steps of at most `step`.
pub fn Steps.new(track: Track, shape: Shape, step: F64) -> Steps fails Misfit {
  // No step is longer than was asked for, and the allowance covers at least half of one.
  claim if succeeds and 0.01 <= step <= 10.0 {
    result.spacing <= step + 1e-9 and result.allowance >= result.spacing / 2.0
  }

  // The last position is at the end of the run.
  claim if succeeds
      and 0.01 <= step <= 10.0
      and travel_of(track, shape.pivots) returns run
      and run <= 1e9 {
    (F64(result.count) * result.spacing - run).abs() <= 1e-6
  }

  travel = travel_of(track, shape.pivots)
  if track.sharp_turns.first_spanned(shape.pivots) is some(place) { fail Misfit.too_sharp(place) }

  count = max((travel / step).ceil().to_int() else panic("a length and a step are finite"), 1)
  spacing = travel / F64(count)
  front_move = longest_front_move(track, shape.pivots, count, spacing)

  // Part-way through a step, the moves from its start and to its end add up to the whole step's,
  // so one of them is at most half.
  Steps { count, spacing, allowance: shape.farthest_move(spacing, front_move) / 2.0 }
}

// Whether a vehicle can run on a track doesn't depend on the step. If it did, a step could take a
// train off its route, and so get another approved that it strikes.
pub proof fn any_step_fits_if_one_does(track: Track, shape: Shape, step: Step, other: Step) {
  claim not (Steps(track, shape, step) returns _ and Steps(track, shape, other) fails _)
}

// How far the rear pivot rolls: once round a loop, or until the front one reaches the end.
fn travel_of(track: Track, pivots: F64) -> F64 {
  if track.is_loop { return track.length }

  end = track.segments[track.segments.size - 1].end
  for segment in reverse track.segments {
    if segment.start.distance_to(end) >= pivots {
      return max(segment.along + segment.crossings(end, pivots).0, 0.0)
    }
  }

  fail Misfit.too_short
}

// The farthest that the front pivot rolls in one step, if no turn is too sharp for it.
//
// While each pivot stays on one segment, the front one only gains speed or only loses it. So the
// longest step is the first, the last, or beside a place where a pivot changes segments. Few of
// those places are fast enough to beat the longest so far.
fn longest_front_move(track: Track, pivots: F64, count: Int, spacing: F64) -> F64 {
  claim not (result < 0.0)

  var longest = max(
    longest_of_steps(track, pivots, spacing, 0, 1),
    longest_of_steps(track, pivots, spacing, count - 1, count),
  )

  if count <= 2 { return longest }

  segments = track.segments[..]
  travel = F64(count) * spacing
  var speed_to_beat = longest / spacing + 1e-9, tried_until = 1, slow_changes = 0
  var rear_on = 0, front_on = find_front(track, segments[0].start, pivots, 0)
  while segments[rear_on].along <= travel {
    // On an arc, the speeds repeat with each segment. So if a few changes are slow, they all are.
    arc_end = segments[rear_on].arc_end
    if front_on >= arc_end {
      slow_changes = 0
    } else if slow_changes >= 4 {
      (rear_on, front_on) = (rear_on + arc_end - front_on, arc_end)
    }

    (rear, front) = (segments[rear_on], segments[front_on])
    is_front_next = is_within(front.end, rear.end, pivots)
    if is_front_next { front_on += 1 } else { rear_on += 1 }
    if front_on == segments.size { break }

    // The front pivot is faster by no more than one over the cosine of the turn between them.
    slow_changes += 1
    turn = segments[front_on].turned - rear.turned
    if speed_to_beat * (1.0 - 0.5 * turn * turn) >= 1.0 { continue }

    chord = if is_front_next {
      front.end.minus(rear.point_at(rear.crossings(front.end, pivots).0))
    } else {
      front.point_at(front.crossings(rear.end, pivots).1).minus(rear.end)
    }

    // The pivots have the same speed along the line between them.
    was_faster = chord.dot(rear.direction) > speed_to_beat * chord.dot(front.direction)
    is_faster = chord.dot(segments[rear_on].direction)
      > speed_to_beat * chord.dot(segments[front_on].direction)
    if not (was_faster | is_faster) { continue }

    slow_changes = 0
    rolled = if is_front_next {
      rear.along + rear.crossings(front.end, pivots).0
    } else {
      segments[rear_on].along
    }

    position = (rolled / spacing).to_int_clamped(0, count)
    until = min(position + 2, count)
    longest =
      max(longest, longest_of_steps(track, pivots, spacing, max(position - 1, tried_until), until))
    tried_until = until
    speed_to_beat = longest / spacing + 1e-9
  }

  longest
}

// The front pivot's longest move in the steps between two positions.
fn longest_of_steps(track: Track, pivots: F64, spacing: F64, first: Int, last: Int) -> F64 {
  claim not (result < 0.0)

  var longest = 0.0, front_was = seat(track, pivots, F64(first) * spacing).front_along
  for position in first + 1..=last {
    front_along = seat(track, pivots, F64(position) * spacing).front_along
    longest = max(longest, front_along - front_was)
    front_was = front_along
  }

  longest
}
