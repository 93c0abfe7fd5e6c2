// Up to 16 vehicles of much the same size on one route, which are searched together.
//
// The route is cut into sections. Each has a rectangle and a band that hold for all of the
// vehicles, so most sections are ruled out without seating any of them.
import ./band { Band, Circle, Levels, Shapes }
import ./boxes { Tree }
import ./geometry { Point, Rectangle }
import ./motion { Motion, Span }
import ./rows { Row, lanes, zeros }
import ./seating
import ./track { Stretch, Track }

// These only affect the speed. A section on a curve is as long as a share of the longest pivot
// spacing, but no shorter than the least. One that's nearly straight can be much longer.
const section_share = 0.6
const least_section = 40.0
const longest_straight = 1500.0
const straight_to_within = 1.0

// A convoy's longest pivot spacing is at most this many times its shortest.
const size_ratio = 3.0

// The positions whose middles are from `from` up to `to`.
pub data Section {
  from: F64,
  to: F64,
  // The pivots keep to this stretch, which keeps between these levels of the circle.
  stretch: Stretch,
  longest_segment: F64,
  circle: Circle,
  levels: Levels,
  // The bodies keep inside this.
  bound: Rectangle,
}

// The tree has a leaf for each section.
pub type Convoy {
  pub readonly members: List<Motion>,
  pub readonly sections: List<Section>,
  pub readonly tree: Tree,
  pub readonly allowances: Row,
  pub readonly most_allowance: F64,
  // The gap to a point in the very middle of each body.
  pub readonly deepest: Row,
  // The most room that a member can be short of, besides what the club requires.
  pub readonly most_needed: F64,
  shapes: Shapes,
}
  claim 0 < @members.size <= lanes

  // Each position of each member is in one of the sections.
  claim every member in @members { covers(@sections, member) }

spec fn covers(sections: [Section], member: Motion) -> Bool {
  not member.is_modest() or every position in 0..=member.steps.count {
    any section in sections { section.has(member, position) }
  }
}

spec fn Section.has(self, member: Motion, position: Int) -> Bool {
  member.positions_before(@from) <= position < member.positions_before(@to)
}

spec fn has_no_repeats(groups: [List<Int>]) -> Bool {
  every g, numbers in groups {
    every h, others in groups {
      every i, number in numbers {
        every k, other in others {
          if number == other { g == h and i == k }
        }
      }
    }
  }
}

// Shares out vehicles by their pivot spacings. Each list has the numbers of one convoy's, longest
// first.
pub fn group(pivots: [F64]) -> List<List<Int>> {
  // Each vehicle is in exactly one convoy, and has a lane there.
  claim every number in 0..pivots.size {
    any numbers in result { numbers.has(number) }
  }

  claim has_no_repeats(result)
  claim every numbers in result {
    0 < numbers.size <= lanes and every number in numbers { 0 <= number < pivots.size }
  }

  claim if every spacing in pivots { not spacing.is_nan() } {
    every numbers in result {
      every number in numbers { pivots[number] <= pivots[numbers[0]] }
    }
  }

  var groups = List<List<Int>>()
  order = List.filled_by(pivots.size, i => i).sorted_by(i => -pivots[i])
  prove every i in 0..order.size {
    every j in 0..i { order[i] != order[j] }
  }

  for at, number in order {
    invariant every done in order[..at] {
      any numbers in groups { numbers.has(done) }
    }

    invariant every numbers in groups {
      0 < numbers.size <= lanes and every each in numbers { order[..at].has(each) }
    }

    // Each number comes once in `order`, so the next is in no group yet.
    invariant has_no_repeats(groups)

    if edit groups.last() is some(open)
        and open.size < lanes
        and pivots[open[0]] <= size_ratio * pivots[number] {
      open.push(number)
    } else {
      groups.push([number])
    }
  }

  groups
}

pub fn Convoy.new(take members: List<Motion>) -> Convoy {
  require 0 < members.size <= lanes
  proved require every member in members {
    identical(member.track, members[0].track) and member.shape.pivots <= members[0].shape.pivots
  }

  claim identical(result.members, old members)

  var overhang_share = 0.0, overhang = 0.0, half_width = 0.0
  for member in members {
    overhang_share = max(overhang_share, member.shape.overhang / member.shape.pivots)
    overhang = max(overhang, member.shape.overhang)
    half_width = max(half_width, member.shape.half_width())
  }

  unit = max(section_share * members[0].shape.pivots, least_section)

  cutter = Cutter { leader: members[0], unit, overhang_share, overhang, half_width }
  (first, last) = ends_of(members)
  sections = cutter.sections(first, last)
  prove every member in members { covers(sections, member) } by {
    if member.is_modest() { chain_covers(sections, first, last, member) }
  }

  var allowances = [-F32.infinity(); lanes]
  var deepest = zeros
  var most_allowance = 0.0
  var most_needed = 0.0
  for k, member in members {
    depth = min(member.shape.half_length(), member.shape.half_width())
    (allowances[k], deepest[k]) = (F32(member.steps.allowance), F32(-depth))
    most_allowance = max(most_allowance, member.steps.allowance)
    most_needed = max(most_needed, member.steps.allowance + depth)
  }

  Convoy {
    tree: Tree(sections.map(section => section.bound)),
    allowances,
    most_allowance,
    deepest,
    most_needed,
    shapes: Shapes.of(members.map(member => member.shape)),
    members,
    sections,
  }
}

// Places before and after the middles of all the members' positions.
fn ends_of(members: [Motion]) -> (F64, F64) {
  claim every member in members {
    if member.is_modest() {
      result.0 < result.1
        and 0.0 < result.1
        and member.positions_before(result.0) == 0
        and member.positions_before(result.1) == member.steps.count + 1
    }
  }

  var start = F64.infinity(), end = 0.0
  for at, member in members {
    invariant not start.is_nan() and not end.is_nan()
    invariant every done in members[..at] {
      start <= done.middle(0) and done.middle(done.steps.count) + 0.001 <= end
    }

    start = min(start, member.middle(0))
    end = max(end, member.middle(member.steps.count) + 0.001)
  }

  (start, end)
}

// Of all the members with the same middle, the leader has its pivots farthest out, as it's the
// longest. The last three fields are the greatest of any member's.
data Cutter { leader: read Motion, unit: F64, overhang_share: F64, overhang: F64, half_width: F64 }

fn Cutter.sections(self, first: F64, end: F64) -> List<Section> {
  claim if first < end and 0.0 < end { is_chain(result, first, end) }

  Motion { track, shape, .. } = @leader
  var sections = List<Section>(), start = first

  // The band is only exact in a section that keeps to an arc, so each arc gets sections of its own.
  for (arc_start, arc_end) in track.arcs() {
    invariant is_chain(sections, first, start)
    invariant if first < end { start <= end }

    from = arc_start + shape.pivots / 2.0 + 0.01
    if from >= end { break }

    between_pivots = seating.seat(track, shape.pivots, arc_start).front_along - arc_start
    to = min(arc_end - between_pivots + shape.pivots / 2.0 - 0.02, end)
    if not (from > start and to - from >= @unit) { continue }

    @cut(start, from, edit sections)
    @cut(from, to, edit sections)
    start = to
  }

  if start < end { @cut(start, end, edit sections) }
  sections
}

simd fn Cutter.cut(self, from: F64, to: F64, edit sections: List<Section>) {
  claim every start: F64 {
    if is_chain(old sections, start, from) { is_chain(sections, start, to) }
  }

  units = ((to - from) / @unit).ceil()
  if units <= 1.0 or to - from <= longest_straight {
    if @section(from, to, must_be_straight: units > 1.0) is some(section) {
      return sections.push(section)
    }
  }

  middle = from + (to - from) * (units / 2.0).floor() / units
  @cut(from, middle, edit sections)
  @cut(middle, to, edit sections)
}

inline fn Cutter.section(self, from: F64, to: F64, must_be_straight: Bool) -> Section? {
  claim if result is some(section) { identical(section.from, from) and identical(section.to, to) }

  Motion { track, shape, steps } = @leader
  first = max(from - shape.pivots / 2.0, 0.0)
  last_rear = (to - shape.pivots / 2.0).clamp(0.0, F64(steps.count) * steps.spacing)
  last = max(first, seating.seat(track, shape.pivots, last_rear).front_along + 0.001)
  stretch = track.stretch(first, last)

  chord = stretch.end.minus(stretch.start)
  axis = if chord.length() > 1e-6 { chord.unit() } else { Point { x: 1.0, y: 0.0 } }
  snap = (last - first) / 8.0
  middle = track.point_near((first + last) / 2.0, snap)
  if must_be_straight and axis.cross(middle.minus(stretch.start)).abs() > straight_to_within {
    return none
  }

  across = Circle { origin: middle, inward: axis.turned_left(), curvature: 0.0 }.levels_of(
    track,
    stretch,
    0.0,
  )
  spread = across.high - across.low
  if must_be_straight and spread > straight_to_within { return none }

  along = Circle { origin: middle, inward: axis, curvature: 0.0 }.levels_of(track, stretch, 0.0)
  circle = Circle.through(track.point_near(first, snap), middle, track.point_near(last, snap))
  longest_segment = track.longest_segment(stretch)
  Section {
    from,
    to,
    stretch,
    longest_segment,
    circle,
    levels: circle.levels_of(track, stretch, longest_segment),
    bound: Rectangle {
      centre: middle
        .plus(axis.times(along.middle()))
        .plus(axis.turned_left().times(across.middle())),
      axis,
      half_length: (along.high - along.low) / 2.0 + Point { x: @overhang, y: @half_width }.length(),
      half_width: spread / 2.0 + min(@overhang_share * spread, @overhang) + @half_width,
    },
  }
}

pub fn Convoy.track(self) -> read Track { @members[0].track }

// The members' band in a section, around its own circle.
pub inline fn Convoy.band(self, section: Section) -> Band {
  section.circle.band(@shapes, section.levels)
}

// The same, around any circle.
pub inline fn Convoy.band_around(self, section: Section, circle: Circle) -> Band {
  circle.band(@shapes, circle.levels_of(@track(), section.stretch, section.longest_segment))
}

// A member's positions in a section, unless it has none there.
pub fn Section.span(self, member: Motion) -> Span? {
  claim every position: Int {
    @has(member, position) == (result is some(span) and span.first <= position <= span.last)
  }

  span = Span { first: member.positions_before(@from), last: member.positions_before(@to) - 1 }
  if span.first <= span.last { span } else { none }
}

// True if each section starts where the one before it ends, and together they go from `from` to
// `to`.
spec fn is_chain(sections: [Section], from: F64, to: F64) -> Bool {
  if sections.size == 0 { return identical(from, to) }
  identical(sections[0].from, from)
    and identical(sections[sections.size - 1].to, to)
    and every i in 1..sections.size { identical(sections[i].from, sections[i - 1].to) }
}

proof fn chain_has_position(
  sections: [Section],
  from: F64,
  to: F64,
  member: Motion,
  position: Int,
) {
  require is_chain(sections, from, to)
  require member.positions_before(from) <= position < member.positions_before(to)
  claim any section in sections { section.has(member, position) }
  decreases sections.size

  if sections.size > 0 and not sections[0].has(member, position) {
    chain_has_position(sections[1..], sections[0].to, to, member, position)
  }
}

proof fn chain_covers(sections: [Section], from: F64, to: F64, member: Motion) {
  require is_chain(sections, from, to)
  require member.positions_before(from) == 0, member.positions_before(to) == member.steps.count + 1
  claim covers(sections, member)

  prove every position in 0..=member.steps.count {
    any section in sections { section.has(member, position) }
  } by {
    chain_has_position(sections, from, to, member, position)
  }
}
