// The right-angle rule. A sharp turn is any track whose heading changes by a right angle or more.
//
// The rule has three shapes, since it answers three questions, and no answer gives another:
// - `first_spanned` says whether a vehicle can run. Pivots are a straight line apart, so it goes by
//   each turn's chord, and it has to name a place.
// - `shortest_length` says how far apart two vehicles can be with no sharp turn under or between
//   them. That's measured along the track, and the turn with the shortest chord may not be the
//   shortest.
// - `is_gentle` is about one given stretch. The other two keep only a track's tightest turns, so
//   they can't tell which of its stretches have none.
import math { pi }
import ./geometry { Point }
import ./segment { Segment }

// If the track between the pivots turns by less than a right angle, the front pivot has just one
// place to be, and it moves forward whenever the rear one does. The allowance relies on both.
const sharpest_turn = pi / 2.0 - 1e-6

// The track between two segments that differ in heading by a right angle or more. Pivots that are
// farther apart than its chord would be on both at once.
data SharpTurn { chord: F64, end: Point }

pub type SharpTurns {
  // The length along the track of the shortest. It's infinite if there are none.
  pub readonly shortest_length: F64,
  // In order along the track, each that has a shorter chord than any before it.
  turns: List<SharpTurn>,
}

pub fn SharpTurns.new(segments: [Segment]) -> SharpTurns {
  var shortest = F64.infinity(), turns = List<SharpTurn>()

  // For each way of turning, the earlier segments that no later one has turned back past.
  var earlier = [Deque<Int>(), Deque<Int>()]
  for number, segment in segments {
    for way, leftward in [1.0, -1.0] {
      edit starts = earlier[way]
      while starts.first() is some(start)
          and leftward * (segment.heading - segments[start].heading) >= sharpest_turn {
        shortest = min(shortest, segment.along - segments[start + 1].along)
        chord = segments[start].end.distance_to(segment.start)
        if chord < (turns.last()?.chord else F64.infinity()) {
          turns.push(SharpTurn { chord, end: segment.start })
        }

        _ = starts.pop_front()
      }

      while starts.last() is some(start)
          and leftward * (segment.heading - segments[start].heading) <= 0.0 {
        _ = starts.pop_back()
      }

      starts.push_back(number)
    }
  }

  SharpTurns { shortest_length: shortest, turns }
}

// Where the first turn that's too sharp for these pivots reaches a right angle.
pub fn SharpTurns.first_spanned(self, pivots: F64) -> Point? {
  @turns.first_where(turn => turn.chord < pivots)?.end
}

// True if no two of the segments differ in heading by a right angle or more.
pub fn is_gentle(span: [Segment]) -> Bool {
  // The two ends are often enough to tell.
  (first, last) = (span[0], span[span.size - 1])
  if (last.heading - first.heading).abs() >= sharpest_turn { return false }
  if last.turned - first.turned < sharpest_turn { return true }

  var lowest = first.heading, highest = first.heading
  for segment in span {
    lowest = min(lowest, segment.heading)
    highest = max(highest, segment.heading)
    if highest - lowest >= sharpest_turn { return false }
  }

  true
}
