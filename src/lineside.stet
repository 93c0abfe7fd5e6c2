// Finds where the vehicles of a convoy come nearest to an object.
//
// The bands rule out most sections and vehicles. The rest are searched nearest first, by splitting
// a leg of the run or a part of the object, until the positions and points can be measured.
//
// moves/worst.stet uses the same search to measure an object after a move.
part moves/worst

import cpu/simd512
import ./boxes { Boxes }
import ./convoy { Convoy }
import ./floors { Floors }
import ./geometry { Point, Rectangle, dot_at, no_move }
import ./kernels { band_tie, tie }
import ./lookout { Lookout }
import ./motion { Approach, Blocks, Motion }
import ./rows { Lane, Mask, Row, all_lanes, bit, difference, each_lane, greater, lanes, least }
import ./scenery { Part, Points, Solid }

// An object after a move, and the room that a vehicle needs from it, besides its own allowance.
pub data Target { solid: read Solid, moved_by: Point = no_move, room: F64 }

// A section that may hold the smallest gap, with a floor for each member.
data Lead { section: Int, part: Part, floors: Row, worst_margin: F32, is_on_track: Bool = false }

// Space that's kept from one search to the next.
pub type Search { blocks: Blocks = Blocks(), sections: List<Int> = [], leads: List<Lead> = [] }

pub fn Search.new() -> Search { Search {} }

// Each member that's short of room, by its place in the convoy.
pub fn Search.approaches(edit self, convoy: Convoy, target: Target) -> List<(Int, Approach)> {
  // No member comes twice, and each comes with its own body.
  claim every i in 0..result.size {
    every j in 0..i { result[j].0 != result[i].0 }
  }

  claim every (k, approach) in result {
    0 <= k < convoy.members.size and convoy.members[k].has_body(approach.body)
  }

  if not @find_sections(convoy, target) { return [] }

  var standing = Standing(convoy, all_lanes, target, is_for_worst: false)
  @follow_leads(convoy, target, edit standing)
  var approaches = List<(Int, Approach)>()
  for k, member in convoy.members {
    if standing.found & bit(k) != 0 {
      approaches.push((k, standing.closest[k].approach(member, target.solid)))
    }
  }

  approaches
}

fn Search.find_sections(edit self, convoy: Convoy, target: Target) -> Bool {
  Target { solid, moved_by, room } = target
  bound = Rectangle { ..solid.bound, centre: solid.bound.centre.plus(moved_by) }
  convoy.tree.find_near(bound, room + solid.radius + convoy.most_allowance, edit @sections)
  not @sections.is_empty()
}

// The gap is to the point, and not to the object's surface.
data Closest { gap: F64, section: Int, position: Int, point: Point }

// It fills the lanes that nothing has been found for, and is never read.
const unfound = Closest { gap: 0.0, section: 0, position: 0, point: Point { x: 0.0, y: 0.0 } }

fn Closest.approach(self, member: Motion, solid: Solid) -> Approach {
  claim member.has_body(result.body)

  body = member.body(@position)
  motion.confirm(@gap, body.gap_to(@point))
  Approach { gap: body.gap_to(@point) - solid.radius, body, other: dot_at(@point), point: @point }
}

// How a convoy's search stands. A member is short of room if a gap is under its limit, but it's
// only worth looking for one that's under its cutoff.
data Standing {
  is_for_worst: Bool,
  limits: Row,
  cutoffs: Row,
  found: Mask = 0,
  closest: [Closest; lanes] = [unfound; lanes],
}

// A member that doesn't count has no limit, like an empty lane.
inline fn Standing.new(
  convoy: Convoy,
  among: Mask,
  target: Target,
  is_for_worst: Bool,
) -> Standing {
  var limits = rows.shifted(convoy.allowances, target.room + target.solid.radius)
  for k in each_lane(all_lanes & ~among) { limits[k] = -F32.infinity() }
  var standing = Standing { is_for_worst, limits, cutoffs: limits }
  standing.drop_hopeless(convoy)
  standing
}

// There's no use in looking for a point that's deeper than the middle of the body.
inline fn Standing.drop_hopeless(edit self, convoy: Convoy) {
  for k in 0..lanes {
    @cutoffs[k] = if @cutoffs[k] > convoy.deepest[k] { @cutoffs[k] } else { -F32.infinity() }
  }
}

inline fn Standing.note(edit self, convoy: Convoy, member: Lane, closest: Closest) {
  @closest[member] = closest
  if @is_for_worst {
    @found = bit(member)
    @cutoffs = rows.shifted(@limits, closest.gap - F64(@limits[member]) - band_tie)
  } else {
    @found |= bit(member)
    @cutoffs[member] = F32(closest.gap - band_tie)
  }

  @drop_hopeless(convoy)
}

// Searches the sections where the bands don't show that there's room, with the worst first.
simd fn Search.follow_leads(edit self, convoy: Convoy, target: Target, edit standing: Standing) {
  simd512.enable()
  @leads.clear()
  for i in 0..@sections.size {
    lead = lead_at(convoy, @sections[i], target, standing.cutoffs, standing.limits) else continue

    // Nothing can be worse than something that's on the track.
    if lead.is_on_track { @follow(convoy, target, lead, edit standing) } else { @leads.push(lead) }
  }

  @follow_worst_first(convoy, target, edit standing)
}

// Returns none if it's clear that no gap in the section is under its cutoff.
inline fn lead_at(convoy: Convoy, number: Int, target: Target, cutoffs: Row, limits: Row) -> Lead? {
  farthest = -least(rows.negated(cutoffs))
  if farthest == -F32.infinity() { return none }

  section = convoy.sections[number]
  bound = Rectangle { ..section.bound, centre: section.bound.centre.minus(target.moved_by) }
  part = try target.solid.part_near(bound, F64(farthest))
  band = convoy.band(section)
  var lookout = Lookout(section, target.moved_by, farthest, band, cutoffs)
  clear = try lookout.clear_levels(target.solid, part)
  var floors = band.floors(section.circle, clear)
  for k in 0..lanes { floors[k] = greater(floors[k], convoy.deepest[k]) }
  worst_margin = least(difference(floors, limits))
  Lead { section: number, part, floors, worst_margin, is_on_track: clear.low == clear.high }
}

inline fn Search.follow_worst_first(
  edit self,
  convoy: Convoy,
  target: Target,
  edit standing: Standing,
) {
  @leads.sort_by(lead => lead.worst_margin)
  for i in 0..@leads.size { @follow(convoy, target, @leads[i], edit standing) }
}

inline fn Search.follow(
  edit self,
  convoy: Convoy,
  target: Target,
  lead: Lead,
  edit standing: Standing,
) {
  margins = difference(lead.floors, standing.limits)
  var open = all_lanes
  loop {
    open &= rows.lanes_under_each(lead.floors, standing.cutoffs)
    if open == 0 { return }

    member = rows.lowest_of(margins, open)
    open &= ~bit(member)
    @hunt(convoy, target, lead, member, edit standing)
  }
}

// Searches one member's positions in one section, where no gap is under the floor.
simd fn Search.hunt(
  edit self,
  convoy: Convoy,
  target: Target,
  lead: Lead,
  k: Lane,
  edit standing: Standing,
) {
  simd512.enable()
  if standing.cutoffs[k] == -F32.infinity() { return }

  (member, section) = (convoy.members[k], lead.section)
  span = convoy.sections[section].span(member) else return
  is_found = (standing.found & bit(k)) != 0
  var hunt = Hunt {
    member,
    solid: target.solid,
    moved_by: target.moved_by,
    floor: F64(lead.floors[k]),
    gap: if is_found { standing.closest[k].gap } else { F64(standing.cutoffs[k]) },
    cutoff: if is_found { F32(standing.closest[k].gap - tie) } else { standing.cutoffs[k] },
  }

  @blocks.clear()
  block = @blocks.add(member, convoy.sections[section].circle.origin, span)
  hunt.visit(edit @blocks, block, @blocks.at(block).legs, lead.part)
  (position, point) = hunt.closest else return
  standing.note(convoy, k, Closest { gap: hunt.gap, section, position, point })
}

// One vehicle's search. A gap has to be under `gap` to be the closest, but it's only worth looking
// for one that's under `cutoff`.
data Hunt {
  member: read Motion,
  solid: read Solid,
  moved_by: Point,
  floor: F64,
  gap: F64,
  cutoff: F32,
  closest: (Int, Point)? = none,
}

simd fn Hunt.visit(edit self, edit blocks: Blocks, block: Int, legs: Mask, part: Part) {
  if part.is_small() {
    points = @solid.points(part, blocks.at(block).origin.minus(@moved_by))
    @visit_points(edit blocks, block, legs, part, points)
  } else {
    @solid.with_boxes(part, boxes => @visit_boxes(edit blocks, block, legs, part, boxes, all_lanes))
  }
}

simd fn Hunt.visit_boxes(
  edit self,
  edit blocks: Blocks,
  block: Int,
  legs: Mask,
  part: Part,
  boxes: Boxes,
  among: Mask,
) {
  var floors = Floors(), open_legs = legs, open_lanes = among
  floors.set_to_boxes(blocks.at(block), legs, boxes, @moved_by, @cutoff)
  while floors.lowest(edit open_legs, edit open_lanes, @cutoff) is some(lowest) {
    // Split whichever is the vaguer.
    if blocks.at(block).slack[lowest.leg] > boxes.half_width[lowest.lane] {
      open_legs &= ~bit(lowest.leg)
      finer = blocks.finer(@member, block, lowest.leg)
      @visit_boxes(edit blocks, finer, blocks.at(finer).legs, part, boxes, lowest.lanes)
    } else {
      open_lanes &= ~bit(lowest.lane)
      @visit(edit blocks, block, lowest.legs, @solid.smaller_part(part, lowest.lane))
    }
  }
}

simd fn Hunt.visit_points(
  edit self,
  edit blocks: Blocks,
  block: Int,
  legs: Mask,
  part: Part,
  points: Points,
) {
  if blocks.at(block).is_complete() {
    hit = kernels.nearest_point(blocks.at(block), legs | (legs << 1), points, @gap) else return
    point = @solid.point(part, hit.second).plus(@moved_by)
    @closest = (blocks.at(block).position(hit.first), point)
    @gap = hit.gap
    @cutoff = if hit.gap - band_tie > @floor { F32(hit.gap - tie) } else { -F32.infinity() }
    return
  }

  var floors = Floors(), open_legs = legs, open_lanes = all_lanes
  floors.set_to_points(blocks.at(block), legs, points, @cutoff)
  while floors.lowest(edit open_legs, edit open_lanes, @cutoff) is some(lowest) {
    open_legs &= ~bit(lowest.leg)
    finer = blocks.finer(@member, block, lowest.leg)
    @visit_points(edit blocks, finer, blocks.at(finer).legs, part, points)
  }
}
