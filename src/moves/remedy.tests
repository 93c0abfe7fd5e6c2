import ../plain { at }

// Where a made-up object has room, and how it's pushed when it hasn't.
type Room =
  // It's pushed straight to the goal, which is clear, and so is any move that `also` has.
  | at_goal(goal: Point, also: Region)
  // A narrow wedge, whose tip is at (10.5, 0.5).
  | in_wedge
  // Any move is clear, and the first push leads to (5, 0.5).
  | anywhere_else

type Region = nowhere | only(Point) | past_diagonal | all_but_the_start

fn Region.has(self, move: Point) -> Bool {
  match self {
    :nowhere => false
    :only(place) => move == place
    :past_diagonal => move.x - move.y > 7.5
    :all_but_the_start => move != no_move
  }
}

// A move that goes more than 0.5 in y has the `high` course, and any other has the `low` one.
data FakeSite { room: Room, low: Course, high: Course }

FakeSite is Site {
  fn push_after(edit self, move: Point) -> Push? {
    match @room {
      :at_goal(goal, also) => if move == goal or also.has(move) {
        none
      } else {
        push_of(goal.minus(move))
      }
      :in_wedge => {
        missing = 20.0 * (move.y - 0.5).abs() + 10.5 - move.x
        if missing <= 0.0 { return none }

        push_of(if move == no_move { at(10.5, 0.5) } else { at(missing, 0.0) })
      }
      :anywhere_else => if move == no_move {
        Push { shortfall: 5.0, direction: at(0.995, 0.1) }
      } else {
        none
      }
    }
  }

  fn course_of(self, move: Point) -> Course {
    if move.y > 0.5 { @high } else { @low }
  }

  fn back_from_end(self) -> Point? { none }
  fn away_from_track(self) -> Point? { none }
}

fn push_of(way: Point) -> Push { Push { shortfall: way.length(), direction: way.unit() } }

fn whole_remedy(room: Room, low: Course = :off_track, high: Course = :off_track) -> Remedy {
  var site = FakeSite { room, low, high }
  find(edit site, :whole)
}

test "each number is rounded to the nearest, and a half away from zero, if that's clear" {
  (goal, expected) = each(
    (at(2.9, -3.9), at(3.0, -4.0)),
    (at(-6.8, 0.3), at(-7.0, 0.0)),
    (at(2.5, -2.5), at(3.0, -3.0)),
    (at(2.4, -2.4), at(2.0, -2.0)),
  )

  expect whole_remedy(:at_goal(goal, :all_but_the_start)) == :nudge(expected)
}

test "if the rounded move isn't clear, the nearest whole one that's clear is taken" {
  expect whole_remedy(:at_goal(at(3.4, -4.2), :past_diagonal)) == :nudge(at(4.0, -4.0))
  expect whole_remedy(:at_goal(at(3.2, -4.4), :past_diagonal)) == :nudge(at(3.0, -5.0))
  expect whole_remedy(:at_goal(at(3.2, -4.4), :only(at(1.0, -2.0)))) == :nudge(at(1.0, -2.0))
}

test "if no whole move is clear, none is suggested" {
  expect whole_remedy(:at_goal(at(3.2, -4.4), :nowhere)) == :cut_back(none)
}

test "if no whole move near the rounded one is clear, one is looked for afresh" {
  expect whole_remedy(:in_wedge) == :nudge(at(21.0, 1.0))
}

test "a move that already goes over a track is rounded like any other" {
  expect whole_remedy(:anywhere_else, low: :along, high: :across) == :nudge(at(5.0, 1.0))
}

test "a move isn't rounded over a track" {
  expect whole_remedy(:anywhere_else, high: :across) == :nudge(at(5.0, 0.0))
}
