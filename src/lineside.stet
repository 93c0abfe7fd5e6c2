// Finds where the vehicles of a convoy come nearest to an object.
//
// The bands rule out most sections and vehicles. The rest are searched nearest first, by splitting
// a leg of the run or a part of the object, until the positions and points can be measured.
import ./band { Circle, Levels }
import ./boxes { Boxes }
import ./convoy { Convoy }
import ./floors { Floors, slack_of }
import ./geometry { Point, Rectangle, dot_at }
import ./kernels { tie }
import ./motion { Approach, Blocks, Motion }
import ./rows {
  Lane, Mask, Row, all_lanes, bit, greater, lanes, lanes_under, least, lesser, only, zeros,
}
import ./scenery { Part, Points, Solid }

// `worst` wants only the member that's short of the most room.
pub type Wanted = each | worst

// An object after a move, and the room that a vehicle needs from it, besides its own allowance.
pub data Target { solid: read Solid, moved_by: Point = Point { x: 0.0, y: 0.0 }, room: F64 }

// A section that may hold the smallest gap, with a floor for each member.
data Lead { section: Int, floors: Row, worst_margin: F32 }

// Space that's kept from one search to the next.
pub type Search { blocks: Blocks = Blocks(), sections: List<Int> = [], leads: List<Lead> = [] }

pub fn Search.new() -> Search { Search {} }

// Each member that's short of room, by its place in the convoy.
pub simd fn Search.approaches(
  edit self,
  convoy: Convoy,
  target: Target,
  wanted: Wanted,
) -> List<(Int, Approach)> {
  Target { solid, moved_by, room } = target
  bound = Rectangle { ..solid.bound, centre: solid.bound.centre.plus(moved_by) }
  convoy.tree.find_near(bound, room + solid.radius + convoy.most_allowance, edit @sections)
  if @sections.is_empty() { return [] }

  var limits = [-F32.infinity(); lanes]
  for k, member in convoy.members {
    limits[k] = cutoff_for(member, room + solid.radius + member.steps.allowance)
  }

  @find_leads(convoy, target, limits)
  if @leads.is_empty() { return [] }

  var cutoffs = copy limits, closest: [Closest?; lanes] = [none; lanes]
  for lead in @leads {
    section = convoy.sections[lead.section]
    var margins = difference(lead.floors, limits), open = all_lanes
    loop {
      open &= rows.lanes_under_each(lead.floors, cutoffs)
      if open == 0 { break }

      (_, k) = rows.lowest_lane(only(margins, open))
      open &= ~bit(k)
      member = convoy.members[k]
      span = section.span(member) else continue
      gap = closest[k]?.gap else F64(cutoffs[k])
      var hunt = Hunt { member, solid, moved_by, gap, cutoff: cutoffs[k] }
      @blocks.clear()
      block = @blocks.add(member, section.circle.origin, span)
      hunt.visit(edit @blocks, block, @blocks.at(block).legs, solid.whole)
      found = hunt.closest else continue
      if wanted is :worst {
        closest = [none; lanes]
        shortfall = F64(limits[k]) - found.gap
        for i, other in convoy.members {
          cutoffs[i] = lesser(cutoff_for(other, F64(limits[i]) - shortfall), cutoffs[i])
        }
      }

      (closest[k], cutoffs[k]) = (found, hunt.cutoff)
    }
  }

  var approaches = List<(Int, Approach)>()
  for k, member in convoy.members {
    Closest { position, point, .. } = closest[k] else continue
    body = member.body(position)
    gap = body.gap_to(point) - solid.radius
    approaches.push((k, Approach { gap, body, other: dot_at(point), point }))
  }

  approaches
}

// There's no use in looking for a point that's deeper than the middle of the body.
fn cutoff_for(member: Motion, gap: F64) -> F32 {
  is_possible = gap > -member.shape.half_length() and gap > -member.shape.half_width()
  if is_possible { F32(gap) } else { -F32.infinity() }
}

inline fn difference(a: Row, b: Row) -> Row {
  var row = zeros
  for k in 0..lanes { row[k] = a[k] - b[k] }
  row
}

// Keeps the sections where the bands don't show that there's room, with the worst first.
inline fn Search.find_leads(edit self, convoy: Convoy, target: Target, limits: Row) {
  @leads.clear()
  farthest = F64(-least(difference(zeros, limits)))
  if farthest == -F64.infinity() { return }

  for number in @sections {
    section = convoy.sections[number]
    band = convoy.band(section)
    var inside = zeros, outside = zeros
    for k in 0..lanes {
      (inside[k], outside[k]) = (-(band.inner[k] + limits[k]), band.outer[k] - limits[k])
    }

    needed = Levels {
      low: section.circle.level_at(F64(least(outside))),
      high: section.circle.level_at(F64(-least(inside))),
    }

    var lookout = Lookout {
      circle: Circle { ..section.circle, origin: section.circle.origin.minus(target.moved_by) },
      bound: Rectangle { ..section.bound, centre: section.bound.centre.minus(target.moved_by) },
      farthest,
      track: F32(section.levels.middle()),
      low: F32(needed.low),
      high: F32(needed.high),
    }

    lookout.visit(target.solid, target.solid.whole)
    if lookout.low == F32(needed.low) and lookout.high == F32(needed.high) { continue }

    floors = band.floors(section.circle, Levels { low: F64(lookout.low), high: F64(lookout.high) })
    @leads.push(Lead { section: number, floors, worst_margin: least(difference(floors, limits)) })
  }

  @leads.sort_by(lead => lead.worst_margin)
}

// Narrows `low` and `high`, from each side of the level `track`, until no point that's within
// `farthest` of the bound is between them. The circle and the bound are where the object sees them.
data Lookout { circle: Circle, bound: Rectangle, farthest: F64, track: F32, low: F32, high: F32 }

// A box whose levels differ by less than this is as good as its points.
const thin = F32(0.003)

// With a point this near the track, the bands are no help, so there's no need to find the nearest.
const on_track = F32(0.5)

simd fn Lookout.visit(edit self, solid: Solid, part: Part) {
  if part.is_small() { return @pass_points(solid.points(part, @circle.origin)) }

  var lows = zeros, highs = zeros, open: Mask = 0
  solid.with_boxes(part, boxes => {
    open = boxes.near(@bound, @farthest)
    (lows, highs) = @levels_of(boxes)
  })

  thin_ones = open & lanes_under(difference(highs, lows), thin)
  if thin_ones != 0 { @narrow(lows, highs, thin_ones) }

  open &= ~thin_ones
  var distances = zeros
  for k in 0..lanes { distances[k] = greater(lows[k] - @track, @track - highs[k]) }
  loop {
    open &= @in_the_way(lows, highs)
    if open == 0 { return }

    (_, lane) = rows.lowest_lane(only(distances, open))
    open &= ~bit(lane)
    @visit(solid, solid.smaller_part(part, lane))
  }
}

inline fn Lookout.in_the_way(self, lows: Row, highs: Row) -> Mask {
  if @low == @high { return 0 }
  lanes_under(lows, @high) & rows.lanes_under_each([@low; lanes], highs)
}

inline fn Lookout.narrow(edit self, lows: Row, highs: Row, among: Mask) {
  open = among & @in_the_way(lows, highs)
  if open == 0 { return }

  outside = lanes_under(lows, @track)
  @high = lesser(least(only(lows, open & ~outside)), @high)
  @low = greater(-least(only(difference(zeros, highs), open & outside)), @low)
  if lesser(@high - @track, @track - @low) < on_track { (@low, @high) = (@track, @track) }
}

inline fn Lookout.pass_points(edit self, points: Points) {
  (inward_x, inward_y) = (F32(@circle.inward.x), F32(@circle.inward.y))
  (centre, cos, sin) = (@bound.centre.minus(@circle.origin), F32(@bound.axis.x), F32(@bound.axis.y))
  var levels = zeros, past = zeros
  for k in 0..lanes {
    (x, y) = (points.x[k], points.y[k])
    levels[k] = x * inward_x + y * inward_y - F32(0.5 * @circle.curvature) * (x * x + y * y)
    (dx, dy) = (x - F32(centre.x), y - F32(centre.y))
    past[k] = greater(
      (dx * cos + dy * sin).abs() - F32(@bound.half_length),
      (dy * cos - dx * sin).abs() - F32(@bound.half_width),
    )
  }

  @narrow(levels, levels, lanes_under(past, F32(@farthest)))
}

// The lowest and highest levels in each box.
inline fn Lookout.levels_of(self, boxes: Boxes) -> (Row, Row) {
  offset = boxes.origin.minus(@circle.origin)
  (inward_x, inward_y) = (F32(@circle.inward.x), F32(@circle.inward.y))
  curvature = F32(@circle.curvature)
  var lows = zeros, highs = zeros
  for k in 0..lanes {
    (x, y) = (boxes.x[k] + F32(offset.x), boxes.y[k] + F32(offset.y))
    (length, width) = (boxes.half_length[k], boxes.half_width[k])
    middle = x * inward_x + y * inward_y - 0.5 * curvature * (x * x + y * y)
    (slope_x, slope_y) = (inward_x - curvature * x, inward_y - curvature * y)
    rise = length * (slope_x * boxes.cos[k] + slope_y * boxes.sin[k]).abs()
      + width * (slope_y * boxes.cos[k] - slope_x * boxes.sin[k]).abs()
    lows[k] = middle - rise - 0.5 * curvature * (length * length + width * width)
    highs[k] = middle + rise
  }

  (lows, highs)
}

data Closest { gap: F64, position: Int, point: Point }

// One vehicle's search. A gap has to be under `gap` to be the closest, but it's only worth looking
// for one that's under `cutoff`.
data Hunt {
  member: read Motion,
  solid: read Solid,
  moved_by: Point,
  gap: F64,
  cutoff: F32,
  closest: Closest? = none,
}

simd fn Hunt.visit(edit self, edit blocks: Blocks, block: Int, legs: Mask, part: Part) {
  if part.is_small() {
    points = @solid.points(part, blocks.at(block).origin.minus(@moved_by))
    @visit_points(edit blocks, block, legs, part, points)
  } else {
    @solid.with_boxes(part, boxes => @visit_boxes(edit blocks, block, legs, part, boxes, all_lanes))
  }
}

simd fn Hunt.visit_boxes(
  edit self,
  edit blocks: Blocks,
  block: Int,
  legs: Mask,
  part: Part,
  boxes: Boxes,
  among: Mask,
) {
  var floors = Floors(), open_legs = legs, open_lanes = among
  floors.set_to_boxes(blocks.at(block), legs, boxes, @moved_by, @cutoff)
  while floors.lowest(edit open_legs, edit open_lanes, @cutoff) is some(lowest) {
    // Split whichever is the vaguer.
    if blocks.at(block).slack[lowest.leg] > boxes.half_width[lowest.lane] {
      open_legs &= ~bit(lowest.leg)
      finer = blocks.finer(@member, block, lowest.leg)
      @visit_boxes(edit blocks, finer, blocks.at(finer).legs, part, boxes, lowest.lanes)
    } else {
      open_lanes &= ~bit(lowest.lane)
      @visit(edit blocks, block, lowest.legs, @solid.smaller_part(part, lowest.lane))
    }
  }
}

simd fn Hunt.visit_points(
  edit self,
  edit blocks: Blocks,
  block: Int,
  legs: Mask,
  part: Part,
  points: Points,
) {
  if blocks.at(block).is_complete() {
    hit = kernels.nearest_point(blocks.at(block), legs | (legs << 1), points, @gap) else return
    point = @solid.point(part, hit.second).plus(@moved_by)
    @closest = Closest { gap: hit.gap, position: blocks.at(block).position(hit.first), point }
    @gap = hit.gap
    @cutoff = cutoff_for(@member, hit.gap - tie)
    return
  }

  var floors = Floors(), open_legs = legs, open_lanes = all_lanes
  floors.set_to_points(blocks.at(block), legs, points, @cutoff)
  while floors.lowest(edit open_legs, edit open_lanes, @cutoff) is some(lowest) {
    open_legs &= ~bit(lowest.leg)
    finer = blocks.finer(@member, block, lowest.leg)
    @visit_points(edit blocks, finer, blocks.at(finer).legs, part, points)
  }
}
