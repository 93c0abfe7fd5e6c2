// The claims say which pair the loops return, by its rank. These check the ranks themselves.
import random
import ./plain
import ./rows { bit }
import ./samples { any_line, any_motions, any_neighbour, any_point_by, any_span, blur_mm, track_of }

test "the gap at each position, to a point in each lane, is the plain one" (seed: u32) {
  var rng = random.new(Int(seed))
  track = track_of(any_line(edit rng))
  for motion in any_motions(edit rng, track, 2, 3.0) {
    span = any_span(edit rng, motion, lanes - 1)
    block = motion.block(motion.body(span.first).centre, span)
    for i in 0..lanes {
      (place, k) = (any_point_by(edit rng, motion, span), rng.below(lanes))
      var points = Points { x: [1e5; lanes], y: zeros }
      (points.x[k], points.y[k]) = (F32(place.x - block.origin.x), F32(place.y - block.origin.y))
      gap = plain.point_gap(motion.body(block.position(i)), place)
      expect nearest_point(block, bit(i), points, gap - blur_mm) is none
      expect nearest_point(block, bit(i), points, gap + blur_mm) is some(hit)
        and (hit.first, hit.second) == (i, k)
        and hit.gap.is_near(gap, blur_mm)
    }
  }
}

test "the gap between any two positions is the plain one, unless they're exempt" (seed: u32) {
  var rng = random.new(Int(seed))
  line = any_line(edit rng)
  (track, other_track) = (track_of(line), track_of(any_neighbour(edit rng, line)))
  for one in any_motions(edit rng, track, 2, 3.0) {
    for other in any_motions(edit rng, other_track, 2, 3.0) {
      (span, other_span) =
        (any_span(edit rng, one, lanes - 1), any_span(edit rng, other, lanes - 1))
      first = one.block(one.body(span.first).centre, span)
      second = other.block(other.body(other_span.first).centre, other_span)
      (i, k) = (rng.below(lanes), rng.below(lanes))
      gap = plain.body_gap(one.body(first.position(i)), other.body(second.position(k)))
      var exempt: Exemptions = [all_lanes; lanes]
      expect nearest_body(first, all_lanes, second, exempt, 1e4) is none

      exempt[i] &= ~bit(k)
      expect nearest_body(first, all_lanes, second, exempt, gap - blur_mm) is none
      expect nearest_body(first, all_lanes, second, exempt, gap + blur_mm) is some(hit)
        and (hit.first, hit.second) == (i, k)
        and hit.gap.is_near(gap, blur_mm)
    }
  }
}
