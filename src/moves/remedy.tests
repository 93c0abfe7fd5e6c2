import ../plain { at }

// An object that's clear only where `is_clear` says, and is otherwise pushed towards a place.
fn whole_remedy(goal: Point, is_clear: fn(Point) -> Bool) -> Remedy {
  find(
    :whole,
    none,
    () => none,
    _ => :off_track,
    move => {
      if move == goal or is_clear(move) { return none }

      way = goal.minus(move)
      Push { shortfall: way.length(), direction: way.unit() }
    },
  )
}

test "each number is rounded to the nearest, and a half away from zero, if that's clear" {
  (goal, expected) = each(
    (at(2.9, -3.9), at(3.0, -4.0)),
    (at(-6.8, 0.3), at(-7.0, 0.0)),
    (at(2.5, -2.5), at(3.0, -3.0)),
    (at(2.4, -2.4), at(2.0, -2.0)),
  )

  expect whole_remedy(goal, move => move != no_move) == :nudge(expected)
}

test "if the rounded move isn't clear, the nearest whole one that's clear is taken" {
  expect whole_remedy(at(3.4, -4.2), move => move.x - move.y > 7.5) == :nudge(at(4.0, -4.0))
  expect whole_remedy(at(3.2, -4.4), move => move.x - move.y > 7.5) == :nudge(at(3.0, -5.0))
  expect whole_remedy(at(3.2, -4.4), move => move == at(1.0, -2.0)) == :nudge(at(1.0, -2.0))
}

test "if no whole move is clear, none is suggested" {
  expect whole_remedy(at(3.2, -4.4), _ => false) == :hemmed_in(none)
}

// The room is a narrow wedge, whose tip is at (10.5, 0.5).
test "if no whole move near the rounded one is clear, one is looked for afresh" {
  remedy = find(
    :whole,
    none,
    () => none,
    _ => :off_track,
    move => {
      missing = 20.0 * (move.y - 0.5).abs() + 10.5 - move.x
      if missing <= 0.0 { return none }

      way = if move == no_move { at(10.5, 0.5) } else { at(missing, 0.0) }
      Push { shortfall: way.length(), direction: way.unit() }
    },
  )

  expect remedy == :nudge(at(21.0, 1.0))
}

test "a move that already goes over a track is rounded like any other" {
  remedy = find(
    :whole,
    none,
    () => none,
    move => if move.y > 0.5 { :across } else { :along },
    move => {
      if move == no_move { Push { shortfall: 5.0, direction: at(0.995, 0.1) } } else { none }
    },
  )

  expect remedy == :nudge(at(5.0, 1.0))
}

test "a move isn't rounded over a track" {
  remedy = find(
    :whole,
    none,
    () => none,
    move => if move.y > 0.5 { :across } else { :off_track },
    move => {
      if move == no_move { Push { shortfall: 5.0, direction: at(0.995, 0.1) } } else { none }
    },
  )

  expect remedy == :nudge(at(5.0, 0.0))
}
