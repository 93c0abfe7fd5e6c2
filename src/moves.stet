// Looks for a short move that takes an object clear of every vehicle on every route.
import ./geometry { Point }
import ./motion { Approach }
import ./track { Track }

// Moves are in whole tenths of a millimetre, so the move that's printed is the one that was tried.
const places = 1
const shortest_push = 0.1

// An object that's hemmed in on both sides would be pushed to and fro for ever.
const max_pushes = 60

const no_move = Point { x: 0.0, y: 0.0 }

// How much more room an object needs at its worst place, and a unit vector for which way that is.
pub data Push { shortfall: F64, direction: Point }

// A move has been measured and is clear, but it may not be the shortest. An object is hemmed in if
// it stands on both sides of a track or between two, and then it may still go right across one.
pub type Remedy = nudge(Point) | hemmed_in(across: Point?)

// `push_after` measures the object after a move, and returns none if it's then clear.
pub fn find(push_after: fn(Point) -> Push?) -> Remedy {
  // The move that's suggested is one that was measured, and found to be clear.
  claim if result is :nudge(by) | :hemmed_in(some(by)) {
    any measure(_, tried) returned none { identical(tried, by) }
  }

  first = measure(push_after, no_move) else return :nudge(no_move)
  if push_until_clear(push_after, first, none) is some(move) { return :nudge(move) }

  ahead = push_until_clear(push_after, first, first.direction)
  back = push_until_clear(push_after, first, first.direction.times(-1.0))
  is_back_shorter = back is some(way) and (ahead?.length() else F64.infinity()) > way.length()
  :hemmed_in(if is_back_shorter { back } else { ahead })
}

// A claim can't name a callback's calls, but it can name this one's.
fn measure(push_after: fn(Point) -> Push?, move: Point) -> Push? { push_after(move) }

// With no fixed direction, each push is away from the worst place.
fn push_until_clear(
  push_after: fn(Point) -> Push?,
  first: Push,
  fixed_direction: Point?,
) -> Point? {
  var move = no_move, push = first, tried = [no_move; max_pushes]
  for count in 1..max_pushes {
    direction = fixed_direction else push.direction
    next = move.plus(direction.times(max(push.shortfall, shortest_push)))
    move = Point { x: next.x.round_to(places), y: next.y.round_to(places) }

    // From here it would only go round again.
    if tried[..count].has(move) { return none }

    tried[count] = move
    push = measure(push_after, move) else return move
  }

  none
}

// Straight away from the track, unless the vehicle meets the object head on at the end of a route.
pub fn way_out(track: Track, approach: Approach) -> Point {
  Approach { body, point, .. } = approach
  bearing = track.bearing_of(point, within: body.centre.distance_to(point) + body.half_length)
  local = body.local(point)
  is_at_end = local.x.abs() - body.half_length >= local.y.abs() - body.half_width - 0.01
  if bearing.is_past_end and is_at_end {
    body.axis.times(F64(1).copysign(local.x))
  } else {
    bearing.outward
  }
}
