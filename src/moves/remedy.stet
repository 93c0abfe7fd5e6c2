// Looks for a short move that takes an object clear of every vehicle on every route. It takes the
// first of these that will do:
// 1. Straight back, if the object is beyond a route's end.
// 2. Wherever the pushes from its worst places lead, if that's over no track.
// 3. Straight away from its track, or else weaving that way, if that's over no track.
// 4. Where the pushes led, although that's over a track.
// 5. Right past whatever is in the way. If that's across a track, it's only offered after
//    `Cut back`.
//
// A whole move is the one in tenths, rounded. If none near that will do, it's looked for afresh.
import ../geometry { Point, no_move }
import ../precision { Precision }
import ./course { Course }

// An object that's hemmed in on both sides would be pushed to and fro for ever.
const max_pushes = 60

// If a rounded move isn't clear, those within this many millimetres of it each way are tried.
const reach = 2

// If even the smallest move that can be suggested goes over a track, the object is standing on it.
const smallest_move = 0.1

// Each of `go_straight`'s strides is this many times the last. From half a tenth, `max_pushes` of
// them add up to about a kilometre, which is the limit on coordinates.
const straight_growth = 1.3

// Those of `weave` grow more slowly, since it doesn't halve its last one, and so keeps whatever
// that overshot by.
const weave_growth = 1.2

// How much more room an object needs at its worst place, and a unit vector for which way that is.
pub data Push { shortfall: F64, direction: Point }

// True if it's within about 45 degrees of straight back, so that something is in the way.
fn Push.is_against(self, way: Point) -> Bool { @direction.dot(way) < -0.7 }

// A move has been measured and is clear, but it may not be the shortest. `cut_back` only means that
// no nudge was found, and not that there's none. It comes with a move across a track, if one was
// found.
pub type Remedy = nudge(Point) | cut_back(across: Point?)

// An object among the tracks, and all that can be asked about it.
pub trait Site {
  // Measures it after a move, and returns none if it's then clear.
  push_after(edit self, move: Point) -> Push?
  course_of(self, move: Point) -> Course

  // A unit vector, if it lies beyond a route's end and across its line.
  back_from_end(self) -> Point?

  // A unit vector, if it stands on one side of its track.
  away_from_track(self) -> Point?
}

spec fn was_found_clear(move: Point) -> Bool {
  any measure(_, tried) returned none { identical(tried, move) }
}

pub fn find(edit site: any Site, precision: Precision) -> Remedy {
  // The move that's suggested is one that was measured, and found to be clear.
  claim if result is :nudge(by) | :cut_back(some(by)) { was_found_clear(by) }

  // It's only said to go across the track if it was found to.
  claim if result is :cut_back(some(by)) {
    any check_course(_, tried) returned :across { identical(tried, by) }
  }

  first = measure(edit site, no_move) else return :nudge(no_move)
  back = site.back_from_end()
  remedy = first_remedy(edit site, back, first, :tenths)
  if precision is :tenths { return remedy }

  match remedy {
    :nudge(by) => {
      course: Course? = if check_course(site, by) is :off_track { :off_track } else { none }
      if nearest_whole(edit site, by, course) is some(whole) { return :nudge(whole) }

      first_remedy(edit site, back, first, :whole)
    }
    :cut_back(some(by)) => {
      if nearest_whole(edit site, by, :across) is some(whole) { return :cut_back(whole) }

      go_right_past(edit site, first, :whole)
    }
    :cut_back(none) => remedy
  }
}

// Goes through the list at the top of this file.
fn first_remedy(edit site: any Site, back: Point?, first: Push, precision: Precision) -> Remedy {
  // It mustn't go back onto another track, but it may have to slide off one that it's standing on.
  if back is some(way)
      and go_straight(edit site, first, way, precision) is some(move)
      and (check_course(site, move) is :off_track
        or check_course(site, way.times(smallest_move)) is not :off_track) {
    return :nudge(move)
  }

  pushed = follow_pushes(edit site, first, none, precision)
  if off_track(site, pushed) is some(move) { return :nudge(move) }

  // The two ends of a long curve push an object to and fro, or right over the track.
  if site.away_from_track() is some(way) {
    straight = go_straight(edit site, first, way, precision)
    if off_track(site, straight) is some(move) { return :nudge(move) }

    woven = weave(edit site, first, way, precision)
    if off_track(site, woven) is some(move) { return :nudge(move) }
  }

  if pushed is some(move) { :nudge(move) } else { go_right_past(edit site, first, precision) }
}

fn off_track(site: any Site, move: Point?) -> Point? {
  if move is some(by) and check_course(site, by) is :off_track { by } else { none }
}

// Keeps on in the first push's direction, and then in the opposite one, past whatever is there.
fn go_right_past(edit site: any Site, first: Push, precision: Precision) -> Remedy {
  var across: Point? = none
  for way in [first.direction, first.direction.times(-1.0)] {
    move = follow_pushes(edit site, first, way, precision) else continue
    match check_course(site, move) {
      :off_track => return :nudge(move)
      :along => {}
      :across => if move.length() < (across?.length() else F64.infinity()) { across = move }
    }
  }

  :cut_back(across)
}

// Rounding can leave an object short of room, put it in another train's way or take it off the
// `course` that it has to keep. Then the nearest whole move that will do is taken.
fn nearest_whole(edit site: any Site, move: Point, course: Course?) -> Point? {
  nearest = rounded(move, :whole)
  var others = List<Point>()
  for x in -reach..=reach {
    for y in -reach..=reach {
      if x != 0 or y != 0 { others.push(nearest.plus(Point { x: F64(x), y: F64(y) })) }
    }
  }

  for whole in [nearest] + others.sorted_by(other => other.distance_to(move)) {
    if measure(edit site, whole) is none
        and (course is none or course == check_course(site, whole)) {
      return whole
    }
  }

  none
}

// A move is rounded before it's measured, so the one that's printed is the one that was tried.
fn rounded(move: Point, precision: Precision) -> Point {
  Point { x: move.x.round_to(precision.places), y: move.y.round_to(precision.places) }
}

// A claim can't name a trait's calls, but it can name these.
fn measure(edit site: any Site, move: Point) -> Push? { site.push_after(move) }
fn check_course(site: any Site, move: Point) -> Course { site.course_of(move) }

// Moves it on by what it's short of, until it's clear. With no fixed direction, each push is away
// from the worst place.
fn follow_pushes(
  edit site: any Site,
  first: Push,
  fixed_direction: Point?,
  precision: Precision,
) -> Point? {
  shortest_push = precision.in_mm()
  var move = no_move, push = first, tried = [no_move; max_pushes]
  for count in 1..max_pushes {
    direction = fixed_direction else push.direction
    move = rounded(move.plus(direction.times(max(push.shortfall, shortest_push))), precision)

    // From here it would only go round again.
    if tried[..count].has(move) { return none }

    tried[count] = move
    push = measure(edit site, move) else return move
  }

  none
}

// The shortest move one way that's clear. Where it gains little room for each millimetre, the
// strides have to grow, so the last is halved to find where the room begins.
fn go_straight(edit site: any Site, first: Push, way: Point, precision: Precision) -> Point? {
  claim if result is some(move) { was_found_clear(move) }

  unit = precision.in_mm()
  var too_short = 0.0, push = first, stride = unit / 2.0
  for _ in 0..max_pushes {
    if push.is_against(way) { return none }

    distance = too_short + max(push.shortfall, stride)
    move = rounded(way.times(distance), precision)
    if measure(edit site, move) is some(next) {
      (too_short, push, stride) = (distance, next, stride * straight_growth)
      continue
    }

    // No move gains more room than its length.
    var low = too_short + max(push.shortfall - unit, 0.0), high = distance, shortest = move
    while high - low > unit / 2.0 {
      middle = (low + high) / 2.0
      shorter = rounded(way.times(middle), precision)
      if measure(edit site, shorter) is none {
        (high, shortest) = (middle, shorter)
      } else {
        low = middle
      }
    }

    return shortest
  }

  none
}

// Goes one way in growing strides, and gives way to either side by up to a stride each time. That
// finds room that's a little to one side of the straight line.
fn weave(edit site: any Site, first: Push, way: Point, precision: Precision) -> Point? {
  var move = no_move, push = first, stride = 1.0
  for _ in 0..max_pushes {
    if push.is_against(way) { return none }

    aside = way.cross(push.direction) * max(push.shortfall, precision.in_mm())
    onward = way.times(stride).plus(way.turned_left().times(aside.clamp(-stride, stride)))
    move = rounded(move.plus(onward), precision)
    push = measure(edit site, move) else return move
    stride *= weave_growth
  }

  none
}
