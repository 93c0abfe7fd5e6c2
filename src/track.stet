// A route's centre line, and the places and stretches along it.
import ./geometry { Point }
import ./segment { Segment, mark_arcs }
import ./turns { SharpTurns, is_gentle }

// A loop has the segments of two laps, so that a vehicle can roll across the join.
pub type Track {
  pub readonly segments: List<Segment>,
  pub readonly length: F64,
  pub readonly is_loop: Bool,
  // Where each segment starts, again, for vector loops.
  pub readonly xs: List<F64>,
  pub readonly ys: List<F64>,
  // The segment that each of many equal parts of the track starts on, and then the last segment.
  index: List<u32>,
  parts_per_mm: F64,
  pub readonly sharp_turns: SharpTurns,
}

// A loop's last point is the same as its first.
pub fn Track.new(points: [Point], is_loop: Bool) -> Track {
  require points.size >= 2
  require every i in 1..points.size { points[i - 1].distance_to(points[i]) > 0.0 }

  laps = if is_loop { 2 } else { 1 }
  var segments = List<Segment>(), along = 0.0, heading = 0.0, turned = 0.0
  segments.reserve(laps * (points.size - 1))
  for _ in 0..laps {
    for i in 1..points.size {
      (start, end) = (points[i - 1], points[i])
      direction = end.minus(start).unit()
      if segments.last() is some(previous) {
        turn = previous.direction.cross(direction).atan2(previous.direction.dot(direction))
        heading += turn
        turned += turn.abs()
      }

      segments.push(Segment { start, end, direction, along, heading, turned })
      along += start.distance_to(end)
    }
  }

  mark_arcs(edit segments)
  parts = 4 * segments.size
  var index = List<u32>(), on = 0
  index.reserve(parts + 1)
  for part in 0..parts {
    part_start = along * F64(part) / F64(parts)
    while on + 1 < segments.size and segments[on + 1].along <= part_start { on += 1 }
    index.push(u32(on))
  }

  index.push(u32(segments.size - 1))
  Track {
    sharp_turns: SharpTurns(segments),
    xs: segments.map(segment => segment.start.x),
    ys: segments.map(segment => segment.start.y),
    segments,
    length: along / F64(laps),
    is_loop,
    index,
    parts_per_mm: F64(parts) / along,
  }
}

// The number of the segment that's this far along. The first and last go on for ever.
pub inline fn Track.segment_at(self, along: F64) -> Int {
  claim if result > 0 { not (@segments[result].along > along) }
  claim if result + 1 < @segments.size { not (@segments[result + 1].along <= along) }

  // The index is only a guide, since rounding can put a place in the part beside its own.
  var number = @segment_near(along)
  while number + 1 < @segments.size and @segments[number + 1].along <= along { number += 1 }
  while number > 0 and @segments[number].along > along { number -= 1 }
  number
}

inline fn Track.segment_near(self, along: F64) -> Int {
  part = (along * @parts_per_mm).to_int_clamped(0, @index.size - 2)
  var low = Int(@index[part]), high = Int(@index[part + 1])
  while high > low + 1 {
    middle = (low + high) / 2
    if @segments[middle].along <= along { low = middle } else { high = middle }
  }

  if @segments[high].along <= along { high } else { low }
}

// Part of a track. It goes from `start` to `end` by the starts of the segments after `first`, up to
// and including `last`.
pub data Stretch { start: Point, end: Point, first: Int, last: Int }

// It stops at the ends of the track.
pub fn Track.stretch(self, from: F64, to: F64) -> Stretch {
  (first, start) = @place(from)
  (last, end) = @place(to)
  Stretch { start, end, first, last }
}

fn Track.place(self, along: F64) -> (Int, Point) {
  number = @segment_at(along)
  segment = @segments[number]
  (number, segment.point_at((along - segment.along).clamp(0.0, segment.length())))
}

// The start or end of a segment if there's one near enough, since those are exactly on an arc.
pub fn Track.point_near(self, along: F64, within: F64) -> Point {
  (number, point) = @place(along)
  segment = @segments[number]
  (behind, ahead) = (along - segment.along, segment.along + segment.length() - along)
  if min(behind, ahead) > within {
    point
  } else if behind < ahead {
    segment.start
  } else {
    segment.end
  }
}

// How far along the track each arc starts and ends, in order.
pub fn Track.arcs(self) -> List<(F64, F64)> {
  var arcs = List<(F64, F64)>(), first = 0
  while first < @segments.size {
    last = @segments[first].arc_end
    if last - first >= 8 {
      arcs.push((@segments[first].along, @segments[last].along + @segments[last].length()))
    }

    first = last + 1
  }

  arcs
}

// The length of the longest whole segment in the stretch.
pub fn Track.longest_segment(self, stretch: Stretch) -> F64 {
  var longest = 0.0
  for number in stretch.first + 1..stretch.last {
    length = @segments[number + 1].along - @segments[number].along
    if length > longest { longest = length }
  }

  longest
}

// How many segments it has, going once round a loop.
pub fn Track.lap(self) -> Int {
  if @is_loop { @segments.size / 2 } else { @segments.size }
}

// True if the track turns by less than a right angle over both stretches and all that's between. On
// a loop, that can be across the join.
pub fn Track.is_gentle_across(self, one: Stretch, other: Stretch) -> Bool {
  (early, late) = if one.first <= other.first { (one, other) } else { (other, one) }
  if is_gentle(@segments[early.first..max(early.last, late.last) + 1]) { return true }

  // The same stretch comes again on a loop's second lap.
  (first, last) = (early.first + @lap(), early.last + @lap())
  @is_loop
    and last < @segments.size
    and is_gentle(@segments[min(first, late.first)..max(last, late.last) + 1])
}
