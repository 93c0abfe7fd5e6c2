// A floor that's too high would approve a vehicle unmeasured. So each is compared with the plain
// gap at every position of its leg.
import random { Rng }
import ./geometry { Rectangle }
import ./motion { Motion, Span }
import ./plain { at }
import ./rows { all_lanes }
import ./track { Track }
import ./samples {
  any_line, any_motions, any_neighbour, any_point_by, any_shape, any_size, any_span, any_way,
  blur_mm, bodies_in, circle, coach, track_of,
}

fn any_block(edit rng: Rng, motion: Motion, longest: Int) -> Block {
  span = any_span(edit rng, motion, longest)
  motion.block(motion.body(span.first).centre, span)
}

// All of the block's legs, or some of them but at least one.
fn any_legs(edit rng: Rng, block: Block) -> Mask {
  some_legs = block.legs & u32(rng.below(1 << lanes))
  if some_legs == 0 or rng.below(2) == 0 { block.legs } else { some_legs }
}

// A floor is at its highest when the cutoff is only just above the gap.
fn any_cutoff(edit rng: Rng, gap: F64) -> F32 {
  F32(gap + if rng.below(2) == 0 { 2.0 * blur_mm } else { 50.0 * rng.float() + 2.0 * blur_mm })
}

// This also fails on a floor that isn't a number, which a search would take for a high one.
fn expect_floor(floor: F32, gap: F64, cutoff: F32) {
  if gap < F64(cutoff) { expect F64(floor) <= gap + blur_mm }
}

fn try_points(edit rng: Rng) {
  track = track_of(any_line(edit rng))
  for motion in any_motions(edit rng, track, 2, any_size(edit rng, 0.01, 10.0)) {
    block = any_block(edit rng, motion, 120)
    places = List.filled_by(lanes, _ => any_point_by(edit rng, motion, block.span))
    var points = Points { x: zeros, y: zeros }
    for k, place in places {
      (points.x[k], points.y[k]) = (F32(place.x - block.origin.x), F32(place.y - block.origin.y))
    }

    for leg in each_lane(block.legs) {
      bodies = bodies_in(motion, block.leg(leg))
      for k, place in places {
        gap = plain.smallest_point_gap(bodies, [place])
        var floors = Floors(), cutoff = any_cutoff(edit rng, gap)
        floors.set_to_points(block, bit(leg), points, cutoff)
        expect_floor(floors.rows[leg][k], gap, cutoff)
      }
    }
  }
}

test "no gap to a point is under its floor" (seed: u32) {
  set_time_limit(120s)
  var rng = random.new(Int(seed))
  for _ in 0..10 { try_points(edit rng) }
}

// Its corners and middle, and a few more of its points.
fn any_points_in(edit rng: Rng, box: Rectangle) -> List<Point> {
  var points: List<Point> = [box.centre]
  points.extend(plain.corners(box))
  for side in [-1.0, 0.0, 1.0] {
    ahead = samples.between(edit rng, -1.0, 1.0) * box.half_length
    points.push(box.on_plan(at(ahead, side * box.half_width)))
  }

  points
}

fn try_boxes(edit rng: Rng) {
  track = track_of(any_line(edit rng))
  for motion in any_motions(edit rng, track, 2, any_size(edit rng, 0.01, 10.0)) {
    block = any_block(edit rng, motion, 75)
    moved_by = any_way(edit rng).times(any_size(edit rng, 0.1, 100.0))
    parts = List.filled_by(1 + rng.below(lanes), _ => Rectangle {
      centre: any_point_by(edit rng, motion, block.span),
      axis: if rng.below(2) == 0 { any_way(edit rng) } else { motion.body(block.span.last).axis },
      half_length: any_size(edit rng, 0.001, 100.0),
      half_width: any_size(edit rng, 0.001, 30.0),
    })

    boxes = Boxes.of(parts.map(part => Rectangle { ..part, centre: part.centre.minus(moved_by) }))
    open_legs = any_legs(edit rng, block)
    for leg in each_lane(open_legs) {
      bodies = bodies_in(motion, block.leg(leg))
      for k, part in parts {
        gap = plain.smallest_point_gap(bodies, any_points_in(edit rng, part))
        var floors = Floors(), cutoff = any_cutoff(edit rng, gap)
        floors.set_to_boxes(block, open_legs, boxes, moved_by, cutoff)
        expect_floor(floors.rows[leg][k], gap, cutoff)
      }
    }
  }
}

test "no gap to anything in a box is under its floor" (seed: u32) {
  set_time_limit(120s)
  var rng = random.new(Int(seed))
  for _ in 0..10 { try_boxes(edit rng) }
}

// Few seeds have such a box. If the generators change, find another by halving that slack.
test "no gap is under its floor where a box needs most of the slack across it" {
  var rng = random.new(2130)
  for _ in 0..10 { try_boxes(edit rng) }
}

fn try_bodies(edit rng: Rng) {
  line = any_line(edit rng)
  (track, other_track) = (track_of(line), track_of(any_neighbour(edit rng, line)))
  step = any_size(edit rng, 0.1, 10.0)
  for one in any_motions(edit rng, track, 2, step) {
    for other in any_motions(edit rng, other_track, 2, step) {
      (first, second) = (any_block(edit rng, one, 120), any_block(edit rng, other, 120))
      for _ in 0..6 {
        (all_legs, all_others) = (any_legs(edit rng, first), any_legs(edit rng, second))
        (leg, lane) = (any_lane(edit rng, all_legs), any_lane(edit rng, all_others))
        gap = plain.smallest_body_gap(
          bodies_in(one, first.leg(leg)),
          bodies_in(other, second.leg(lane)),
        )
        var floors = Floors(), open_legs = all_legs, open_lanes = all_others
        cutoff = any_cutoff(edit rng, gap)
        expect floors.set_to_bodies(first, edit open_legs, second, edit open_lanes, cutoff)
        expect open_legs & bit(leg) != 0 and open_lanes & bit(lane) != 0
        expect_floor(floors.rows[leg][lane], gap, cutoff)
      }
    }
  }
}

test "no gap between two bodies is under its floor, and no leg that has one is dropped" (
  seed: u32,
) {
  set_time_limit(120s)
  var rng = random.new(Int(seed))
  for _ in 0..10 { try_bodies(edit rng) }
}

fn any_lane(edit rng: Rng, mask: Mask) -> Lane {
  var open = List<Lane>()
  for lane in each_lane(mask) { open.push(lane) }
  open[rng.below(open.size)]
}

// Floors of minus infinity would pass all of the above.
test "beside a smooth curve, the floors are close to the gaps" {
  (track, outer_track) = (track_of(circle(600.0, 2000)), track_of(circle(660.0, 2000)))
  (motion, outer) = (Motion(track, coach, 0.25), Motion(outer_track, coach, 0.25))
  span = Span { first: 0, last: 300 }
  block = motion.block(at(600.0, 0.0), span)
  bodies = bodies_in(motion, block.leg(7))
  place = bodies[9].on_plan(at(0.0, 25.0))
  offset = place.minus(block.origin)
  var floors = Floors()
  points = Points { x: [F32(offset.x); lanes], y: [F32(offset.y); lanes] }
  floors.set_to_points(block, block.legs, points, 30.0)
  expect floors.rows[7][0].is_near(7.0, 0.1)

  floors.set_to_boxes(block, block.legs, Boxes.of([geometry.dot_at(place)]), at(0.0, 0.0), 30.0)
  expect floors.rows[7][0].is_near(7.0, 0.1)

  beside = outer.block(at(660.0, 0.0), Span { first: 600, last: 900 })
  var open_legs = block.legs, open_lanes = beside.legs
  expect floors.set_to_bodies(block, edit open_legs, beside, edit open_lanes, 30.0)
  gap = plain.smallest_body_gap(bodies, bodies_in(outer, beside.leg(7)))
  expect F64(floors.rows[7][7]).is_near(gap, 0.1)
}

// A floor that's loose however short the legs are leaves a search to seat every pair of positions.
test "whichever way two bodies face, the floor for short legs is close to their gap" (seed: u32) {
  var rng = random.new(Int(seed))
  start = any_way(edit rng).times(any_size(edit rng, 50.0, 1500.0))
  track = Track([at(0.0, 0.0), any_way(edit rng).times(300.0)], false)
  other_track = Track([start, start.plus(any_way(edit rng).times(300.0))], false)
  one = Motion(track, any_shape(edit rng), 0.01)
  other = Motion(other_track, any_shape(edit rng), 0.01)
  span = Span { first: 0, last: 60 }
  (first, second) = (one.block(at(0.0, 0.0), span), other.block(start, span))
  gap = plain.smallest_body_gap(bodies_in(one, first.leg(7)), bodies_in(other, second.leg(7)))
  if gap < 1.0 { return }

  var floors = Floors(), open_legs = first.legs, open_lanes = second.legs
  expect floors.set_to_bodies(first, edit open_legs, second, edit open_lanes, F32(gap + 10.0))
  expect F64(floors.rows[7][7]).is_near(gap, 0.1)
}
