// Finds where the vehicles of a convoy come nearest to an object.
//
// The bands rule out most sections and vehicles. The rest are searched nearest first, by splitting
// a leg of the run or a part of the object, until the positions and points can be measured.
import cpu/simd512
import ./boxes { Boxes }
import ./convoy { Convoy }
import ./floors { Floors }
import ./geometry { Point, Rectangle, dot_at }
import ./kernels { band_tie, tie }
import ./lookout { Lookout }
import ./motion { Approach, Blocks, Motion }
import ./rows { Lane, Mask, Row, all_lanes, bit, difference, each_lane, greater, lanes, least }
import ./scenery { Part, Points, Solid }

const no_move = Point { x: 0.0, y: 0.0 }

// An object after a move, and the room that a vehicle needs from it, besides its own allowance.
pub data Target { solid: read Solid, moved_by: Point = no_move, room: F64 }

// A section that may hold the smallest gap, with a floor for each member.
data Lead { section: Int, part: Part, floors: Row, worst_margin: F32, is_on_track: Bool = false }

// Space that's kept from one search to the next.
pub type Search {
  blocks: Blocks = Blocks(),
  sections: List<Int> = [],
  leads: List<Lead> = [],
  // Where the last few searches for the worst place ended, with the latest first.
  recent: List<Place> = [],
  // The moves that the last two of them were for, and what they saw of each convoy.
  moves: [Point?; 2] = [none; 2],
  turn: Int = 0,
  memos: List<ConvoyMemo> = [],
}

pub fn Search.new() -> Search { Search {} }

// Each member that's short of room, by its place in the convoy.
pub fn Search.approaches(edit self, convoy: Convoy, target: Target) -> List<(Int, Approach)> {
  // No member comes twice, and each comes with its own body.
  claim every i in 0..result.size {
    every j in 0..i { result[j].0 != result[i].0 }
  }

  claim every (k, approach) in result {
    0 <= k < convoy.members.size and convoy.members[k].has_body(approach.body)
  }

  if not @find_sections(convoy, target) { return [] }

  var standing = Standing(convoy, all_lanes, target, is_for_worst: false)
  @follow_leads(convoy, target, edit standing)
  var approaches = List<(Int, Approach)>()
  for k, member in convoy.members {
    if standing.found & bit(k) != 0 {
      approaches.push((k, standing.closest[k].approach(member, target.solid)))
    }
  }

  approaches
}

// A convoy's number, one of its members and one of its sections.
data Place { convoy: Int, member: Lane, section: Int }

pub data Worst { convoy: Int, shortfall: F64, approach: Approach }

// After a move, no member was short of `room`. Another move can take away no more than its length.
data Sighting { moved_by: Point = no_move, room: F64 = -F64.infinity() }

// An object that's hemmed in is pushed to and fro, so there's a sighting for each side.
data Memo { sightings: [Sighting; 2] = [Sighting {}; 2] }

inline fn Memo.room_after(self, moved_by: Point) -> F64 {
  one = @sightings[0].room - @sightings[0].moved_by.distance_to(moved_by)
  other = @sightings[1].room - @sightings[1].moved_by.distance_to(moved_by)
  if one > other { one } else { other }
}

data ConvoyMemo { whole: Memo = Memo {}, sections: List<Memo> = [] }

// While an object is pushed about in a small space, a search looks this much farther than it needs
// to, so that the next few can skip what it saw to be clear.
const foresight = 8.0

// The worst place so far, and the room that's asked of any worse one.
data Pursuit { target: Target, worst: (Place, Closest)? = none, shortfall: F64 = 0.0 }

// The member that's short of the most room, if any is. `among` has the members of each convoy that
// count. Every call has to be for the same ones, and the same object. It's quickest if the convoys
// are in order of `most_needed`, from the greatest.
pub fn Search.worst(edit self, convoys: [read Convoy], among: [Mask], target: Target) -> Worst? {
  @turn += 1
  was = replace(edit @moves[@turn % 2], target.moved_by)
  is_dwelling = was is some(move) and move.distance_to(target.moved_by) < foresight / 2.0
  if is_dwelling { @memos.grow_to(convoys.size, ConvoyMemo {}) }

  var pursuit = Pursuit { target }
  for i in 0..@recent.size {
    Place { convoy, member, section } = @recent[i]
    var standing = Standing(convoys[convoy], among[convoy], pursuit.target, is_for_worst: true)
    lead = Lead {
      section,
      part: target.solid.whole,
      floors: convoys[convoy].deepest,
      worst_margin: 0.0,
    }

    @hunt(convoys[convoy], pursuit.target, lead, member, edit standing)
    pursuit.note(convoy, convoys[convoy], standing, target.room)
  }

  latest = @recent.first()?.convoy else 0
  for i in 0..convoys.size {
    number = if i == 0 { latest } else if i <= latest { i - 1 } else { i }
    (convoy, harder) = (convoys[number], pursuit.target)
    if among[number] == 0 or harder.room + target.solid.radius + convoy.most_needed <= 0.0 {
      continue
    }

    if is_dwelling {
      if @memos[number].whole.room_after(target.moved_by) >= harder.room { continue }
    } else if not @find_sections(convoy, harder) {
      continue
    }

    var standing = Standing(convoy, among[number], harder, is_for_worst: true)
    if is_dwelling {
      @follow_with_memos(number, convoy, harder, edit standing)
    } else {
      @follow_leads(convoy, harder, edit standing)
    }

    pursuit.note(number, convoy, standing, target.room)
  }

  (place, closest) = try pursuit.worst
  @recent.retain(other => other != place)
  @recent.insert(0, place)
  @recent.truncate(2)
  approach = closest.approach(convoys[place.convoy].members[place.member], target.solid)
  Worst { convoy: place.convoy, shortfall: pursuit.shortfall, approach }
}

fn Pursuit.note(edit self, number: Int, convoy: Convoy, standing: Standing, room: F64) {
  if standing.found == 0 { return }

  member = rows.first_lane(standing.found)
  closest = standing.closest[member]
  @worst = (Place { convoy: number, member, section: closest.section }, closest)
  @shortfall = room + @target.solid.radius + convoy.members[member].steps.allowance - closest.gap
  @target.room = room - @shortfall - tie
}

// The same as `follow_leads`, but it skips the sections that are known to have room.
simd fn Search.follow_with_memos(
  edit self,
  number: Int,
  convoy: Convoy,
  target: Target,
  edit standing: Standing,
) {
  simd512.enable()
  Target { moved_by, room, .. } = target
  _ = @find_sections(convoy, Target { ..target, room: room + foresight })
  edit memos = @memos[number]
  if not @sections.is_empty() { memos.sections.grow_to(convoy.sections.size, Memo {}) }

  @leads.clear()
  cutoffs = rows.shifted(standing.limits, foresight)
  var least_room = room + foresight
  for section in @sections {
    var known = memos.sections[section].room_after(moved_by)
    if known < room {
      known = room + foresight
      if lead_at(convoy, section, target, cutoffs, standing.limits) is some(lead) {
        known = min(known, room + F64(lead.worst_margin))
        if lead.worst_margin < 0.0 { @leads.push(lead) }
      }

      memos.sections[section].sightings[@turn % 2] = Sighting { moved_by, room: known }
    }

    if known < least_room { least_room = known }
  }

  memos.whole.sightings[@turn % 2] = Sighting { moved_by, room: least_room }
  @follow_worst_first(convoy, target, edit standing)
}

fn Search.find_sections(edit self, convoy: Convoy, target: Target) -> Bool {
  Target { solid, moved_by, room } = target
  bound = Rectangle { ..solid.bound, centre: solid.bound.centre.plus(moved_by) }
  convoy.tree.find_near(bound, room + solid.radius + convoy.most_allowance, edit @sections)
  not @sections.is_empty()
}

// The gap is to the point, and not to the object's surface.
data Closest { gap: F64 = 0.0, section: Int = 0, position: Int = 0, point: Point = no_move }

fn Closest.approach(self, member: Motion, solid: Solid) -> Approach {
  claim member.has_body(result.body)

  body = member.body(@position)
  motion.confirm(@gap, body.gap_to(@point))
  Approach { gap: body.gap_to(@point) - solid.radius, body, other: dot_at(@point), point: @point }
}

// How a convoy's search stands. A member is short of room if a gap is under its limit, but it's
// only worth looking for one that's under its cutoff.
data Standing {
  is_for_worst: Bool,
  limits: Row,
  cutoffs: Row,
  found: Mask = 0,
  closest: [Closest; lanes] = [Closest {}; lanes],
}

// A member that doesn't count has no limit, like an empty lane.
inline fn Standing.new(
  convoy: Convoy,
  among: Mask,
  target: Target,
  is_for_worst: Bool,
) -> Standing {
  var limits = rows.shifted(convoy.allowances, target.room + target.solid.radius)
  for k in each_lane(all_lanes & ~among) { limits[k] = -F32.infinity() }
  var standing = Standing { is_for_worst, limits, cutoffs: limits }
  standing.drop_hopeless(convoy)
  standing
}

// There's no use in looking for a point that's deeper than the middle of the body.
inline fn Standing.drop_hopeless(edit self, convoy: Convoy) {
  for k in 0..lanes {
    @cutoffs[k] = if @cutoffs[k] > convoy.deepest[k] { @cutoffs[k] } else { -F32.infinity() }
  }
}

inline fn Standing.note(edit self, convoy: Convoy, member: Lane, closest: Closest) {
  @closest[member] = closest
  if @is_for_worst {
    @found = bit(member)
    @cutoffs = rows.shifted(@limits, closest.gap - F64(@limits[member]) - band_tie)
  } else {
    @found |= bit(member)
    @cutoffs[member] = F32(closest.gap - band_tie)
  }

  @drop_hopeless(convoy)
}

// Searches the sections where the bands don't show that there's room, with the worst first.
simd fn Search.follow_leads(edit self, convoy: Convoy, target: Target, edit standing: Standing) {
  simd512.enable()
  @leads.clear()
  for i in 0..@sections.size {
    lead = lead_at(convoy, @sections[i], target, standing.cutoffs, standing.limits) else continue

    // Nothing can be worse than something that's on the track.
    if lead.is_on_track { @follow(convoy, target, lead, edit standing) } else { @leads.push(lead) }
  }

  @follow_worst_first(convoy, target, edit standing)
}

// Returns none if it's clear that no gap in the section is under its cutoff.
inline fn lead_at(convoy: Convoy, number: Int, target: Target, cutoffs: Row, limits: Row) -> Lead? {
  farthest = -least(rows.negated(cutoffs))
  if farthest == -F32.infinity() { return none }

  section = convoy.sections[number]
  bound = Rectangle { ..section.bound, centre: section.bound.centre.minus(target.moved_by) }
  part = try target.solid.part_near(bound, F64(farthest))
  band = convoy.band(section)
  var lookout = Lookout(section, target.moved_by, farthest, band, cutoffs)
  clear = try lookout.clear_levels(target.solid, part)
  var floors = band.floors(section.circle, clear)
  for k in 0..lanes { floors[k] = greater(floors[k], convoy.deepest[k]) }
  worst_margin = least(difference(floors, limits))
  Lead { section: number, part, floors, worst_margin, is_on_track: clear.low == clear.high }
}

inline fn Search.follow_worst_first(
  edit self,
  convoy: Convoy,
  target: Target,
  edit standing: Standing,
) {
  @leads.sort_by(lead => lead.worst_margin)
  for i in 0..@leads.size { @follow(convoy, target, @leads[i], edit standing) }
}

inline fn Search.follow(
  edit self,
  convoy: Convoy,
  target: Target,
  lead: Lead,
  edit standing: Standing,
) {
  margins = difference(lead.floors, standing.limits)
  var open = all_lanes
  loop {
    open &= rows.lanes_under_each(lead.floors, standing.cutoffs)
    if open == 0 { return }

    member = rows.lowest_of(margins, open)
    open &= ~bit(member)
    @hunt(convoy, target, lead, member, edit standing)
  }
}

// Searches one member's positions in one section, where no gap is under the floor.
simd fn Search.hunt(
  edit self,
  convoy: Convoy,
  target: Target,
  lead: Lead,
  k: Lane,
  edit standing: Standing,
) {
  simd512.enable()
  if standing.cutoffs[k] == -F32.infinity() { return }

  (member, section) = (convoy.members[k], lead.section)
  span = convoy.sections[section].span(member) else return
  is_found = (standing.found & bit(k)) != 0
  var hunt = Hunt {
    member,
    solid: target.solid,
    moved_by: target.moved_by,
    floor: F64(lead.floors[k]),
    gap: if is_found { standing.closest[k].gap } else { F64(standing.cutoffs[k]) },
    cutoff: if is_found { F32(standing.closest[k].gap - tie) } else { standing.cutoffs[k] },
  }

  @blocks.clear()
  block = @blocks.add(member, convoy.sections[section].circle.origin, span)
  hunt.visit(edit @blocks, block, @blocks.at(block).legs, lead.part)
  (position, point) = hunt.closest else return
  standing.note(convoy, k, Closest { gap: hunt.gap, section, position, point })
}

// One vehicle's search. A gap has to be under `gap` to be the closest, but it's only worth looking
// for one that's under `cutoff`.
data Hunt {
  member: read Motion,
  solid: read Solid,
  moved_by: Point,
  floor: F64,
  gap: F64,
  cutoff: F32,
  closest: (Int, Point)? = none,
}

simd fn Hunt.visit(edit self, edit blocks: Blocks, block: Int, legs: Mask, part: Part) {
  if part.is_small() {
    points = @solid.points(part, blocks.at(block).origin.minus(@moved_by))
    @visit_points(edit blocks, block, legs, part, points)
  } else {
    @solid.with_boxes(part, boxes => @visit_boxes(edit blocks, block, legs, part, boxes, all_lanes))
  }
}

simd fn Hunt.visit_boxes(
  edit self,
  edit blocks: Blocks,
  block: Int,
  legs: Mask,
  part: Part,
  boxes: Boxes,
  among: Mask,
) {
  var floors = Floors(), open_legs = legs, open_lanes = among
  floors.set_to_boxes(blocks.at(block), legs, boxes, @moved_by, @cutoff)
  while floors.lowest(edit open_legs, edit open_lanes, @cutoff) is some(lowest) {
    // Split whichever is the vaguer.
    if blocks.at(block).slack[lowest.leg] > boxes.half_width[lowest.lane] {
      open_legs &= ~bit(lowest.leg)
      finer = blocks.finer(@member, block, lowest.leg)
      @visit_boxes(edit blocks, finer, blocks.at(finer).legs, part, boxes, lowest.lanes)
    } else {
      open_lanes &= ~bit(lowest.lane)
      @visit(edit blocks, block, lowest.legs, @solid.smaller_part(part, lowest.lane))
    }
  }
}

simd fn Hunt.visit_points(
  edit self,
  edit blocks: Blocks,
  block: Int,
  legs: Mask,
  part: Part,
  points: Points,
) {
  if blocks.at(block).is_complete() {
    hit = kernels.nearest_point(blocks.at(block), legs | (legs << 1), points, @gap) else return
    point = @solid.point(part, hit.second).plus(@moved_by)
    @closest = (blocks.at(block).position(hit.first), point)
    @gap = hit.gap
    @cutoff = if hit.gap - band_tie > @floor { F32(hit.gap - tie) } else { -F32.infinity() }
    return
  }

  var floors = Floors(), open_legs = legs, open_lanes = all_lanes
  floors.set_to_points(blocks.at(block), legs, points, @cutoff)
  while floors.lowest(edit open_legs, edit open_lanes, @cutoff) is some(lowest) {
    open_legs &= ~bit(lowest.leg)
    finer = blocks.finer(@member, block, lowest.leg)
    @visit_points(edit blocks, finer, blocks.at(finer).legs, part, points)
  }
}
