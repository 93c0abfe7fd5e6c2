// Finds where the vehicles of one convoy come nearest to those of another.
//
// The bands rule out most pairs of sections and of vehicles. The rest are searched by splitting a
// leg of one run or the other, until the positions can be measured.
import parallel
import cpu/simd512
import ./band { Band }
import ./convoy { Convoy, Section }
import ./floors { Floors }
import ./geometry { Rectangle }
import ./kernels { Exemptions, band_tie, tie }
import ./motion { Approach, Block, Blocks, Motion, Span }
import ./rows { Lane, Mask, Row, bit, each_lane, lanes, lanes_under_each, zeros }
import ./screen { Screen, Team }

// Two vehicles on one route are following each other, and not passing, while their middles are less
// than `within` apart along it. On a loop, that's measured the shorter way round.
data Following { within: F64, lap: F64? }

// Two vehicles on one route are neighbours in a train while they're less than two lengths apart, or
// too near for any right-angle turn of the route to fit under and between them. Neither a wider gap
// nor a coarser step may lengthen this, or it would hide a meeting.
pub fn following_distance(first: Motion, second: Motion) -> F64 {
  two_lengths = 2.0 * (first.shape.half_diagonal() + second.shape.half_diagonal())
  gentle = first.track.sharp_turns.shortest_length - first.shape.pivots - second.shape.pivots

  // Each may be a step from the tested position that stands for it.
  max(two_lengths, gentle) - first.steps.spacing - second.steps.spacing
}

// A floor under the gap between vehicles that are at least this far apart along track that turns by
// less than a right angle. All of that track goes within 45 degrees of one way, so it gains 0.707
// of its length. The body behind may cut a corner, and be a little ahead of its middle.
fn gap_on_gentle_track(first: Motion, second: Motion, apart: F64) -> F64 {
  between_centres = 0.707 * apart - 0.147 * max(first.shape.pivots, second.shape.pivots)
  between_centres - first.shape.half_diagonal() - second.shape.half_diagonal()
}

// Two members, by their places in their convoys, and where they're nearest.
pub data Meeting { first: Int, second: Int, approach: Approach }

// True if no pair comes twice, and each comes with its own two bodies.
pub spec fn are_between(found: [Meeting], first: Convoy, second: Convoy) -> Bool {
  (every i in 0..found.size {
    every j in 0..i {
      found[j].first != found[i].first or found[j].second != found[i].second
    }
  })
    and every meeting in found {
      0 <= meeting.first < first.members.size
        and 0 <= meeting.second < second.members.size
        and first.members[meeting.first].has_body(meeting.approach.body)
        and second.members[meeting.second].has_body(meeting.approach.other)
    }
}

// Finds each pair that comes nearer than `room` plus both allowances. `within` is given a pair. It
// returns none if they aren't to be measured, and otherwise the distance within which they're
// following each other, which is 0 on different routes.
pub fn meetings(
  first: Convoy,
  second: Convoy,
  room: F64,
  within: fn(Lane, Lane) -> F64?,
) -> List<Meeting> {
  claim are_between(result, first, second)

  farthest = room + first.most_allowance + second.most_allowance
  var pairs = near_sections(first, second, farthest)
  if pairs.is_empty() { return [] }

  var contest = Contest { first, second, farthest: F32(farthest) }
  for i, one in first.members {
    for k, other in second.members {
      limit = room + one.steps.allowance + other.steps.allowance
      distance = within(i, k) else continue
      contest.cutoffs[i][k] = F32(limit)
      contest.closest[i][k].gap = limit
      contest.within[i][k] = distance
      if limit < 0.0 or gap_on_gentle_track(one, other, distance) < limit {
        contest.can_skip_gentle = false
      }
    }
  }

  // With no pair to measure, `can_skip_gentle` would be true even of two different routes.
  if contest.cutoffs.all(row => row.all(cutoff => cutoff == -F32.infinity())) { return [] }

  pairs.retain(((a, b)) => not contest.can_skip(first.sections[a], second.sections[b]))

  // Where tracks meet, the deepest overlaps go first, so that the cutoffs fall early.
  if pairs.any(((a, b)) => overlap(first.sections[a], second.sections[b]) > 0.0) {
    pairs.sort_by(
      ((a, b)) => first.sections[a].circle.origin.distance_to(second.sections[b].circle.origin)
    )
  }

  shares = contest.shares_for(pairs)
  tables = parallel.filled_by(shares, share => {
    var own = copy contest
    for i in 0..lanes {
      if i % shares != share { own.cutoffs[i] = [-F32.infinity(); lanes] }
    }

    own.search(pairs)
    own.closest
  })

  meetings_at(first, second, (i, k) => tables[i % shares][i][k])
}

fn meetings_at(
  first: Convoy,
  second: Convoy,
  closest_of: fn(Lane, Lane) -> Closest,
) -> List<Meeting> {
  claim are_between(result, first, second)

  var found = List<Meeting>()
  for i, one in first.members {
    invariant are_between(found, first, second) and every meeting in found { meeting.first < i }

    for k, other in second.members {
      invariant every meeting in found {
        meeting.first < i or meeting.first == i and meeting.second < k
      }

      closest = closest_of(i, k)
      (position, other_position) = closest.positions else continue
      approach = approach_of(one.body(position), other.body(other_position))
      motion.confirm(closest.gap, approach.gap)
      found.push(Meeting { first: i, second: k, approach })
    }
  }

  found
}

fn near_sections(first: Convoy, second: Convoy, limit: F64) -> List<(Int, Int)> {
  var pairs = List<(Int, Int)>(), near = List<Int>()
  if first.tree.bound.separation(second.tree.bound) >= limit { return pairs }

  for number, section in first.sections {
    second.tree.find_near(section.bound, limit, edit near)
    for other in near { pairs.push((number, other)) }
  }

  pairs
}

// Positive if two sections' rectangles overlap so far that their tracks may well meet.
fn overlap(section: Section, other: Section) -> F64 {
  -section.bound.separation(other.bound)
    - 1.2 * max(section.bound.half_width, other.bound.half_width)
}

// Bodies that are apart are nearest at a corner of one. If they overlap, the place is the corner
// that's nearest to the other body, or deepest inside it.
fn approach_of(body: Rectangle, other: Rectangle) -> Approach {
  claim identical(result.body, body) and identical(result.other, other)

  var nearest = F64.infinity(), point = body.centre
  for (one, two) in [(body, other), (other, body)] {
    for corner in one.corners() {
      if two.gap_to(corner) < nearest { (nearest, point) = (two.gap_to(corner), corner) }
    }
  }

  separation = body.separation(other)
  Approach { gap: if separation > 0.0 { nearest } else { separation }, body, other, point }
}

// The smallest gap so far and the positions that it's between, or else the limit.
data Closest { gap: F64 = 0.0, positions: (Int, Int)? = none }

// The tables have a row for each member of the first convoy, and a lane for each of the second.
data Contest {
  first: read Convoy,
  second: read Convoy,
  // No cutoff is greater than this.
  farthest: F32,
  cutoffs: [Row; lanes] = [[-F32.infinity(); lanes]; lanes],
  closest: [[Closest; lanes]; lanes] = [[Closest {}; lanes]; lanes],
  within: [[F64; lanes]; lanes] = [[0.0; lanes]; lanes],
  // True if they're on one route, and each pair that isn't following has room wherever the track
  // between them turns by less than a right angle.
  can_skip_gentle: Bool = true,
}

// Work is counted in pairs of vehicles that the bands leave open, in one pair of sections out of
// every `sample_stride`. These were found by timing, and don't change what's found.
const sample_stride = 13
const overlap_cost = 20
const work_per_share = 15_000

// How many ways to share out the first convoy's members among the cores. Each share has to seat the
// second convoy for itself, so this guesses from a sample whether there's enough work.
simd fn Contest.shares_for(self, pairs: [(Int, Int)]) -> Int {
  simd512.enable()
  var work = 0
  for at in 0..pairs.size by sample_stride {
    (section, other) = (@first.sections[pairs[at].0], @second.sections[pairs[at].1])
    (band, other_band) = @bands(section, other)
    cost = if overlap(section, other) > 0.0 { overlap_cost } else { 1 }
    for i in 0..@first.members.size {
      floors = other_band.floors_to_body(band.inner[i], band.outer[i])
      work += cost * lanes_under_each(floors, @cutoffs[i]).count_ones()
    }
  }

  min(1 + work / work_per_share, @first.members.size)
}

fn Contest.can_skip(self, section: Section, other: Section) -> Bool {
  @can_skip_gentle and @first.track().is_gentle_across(section.stretch, other.stretch)
}

// The pairs of members that may have a gap under their cutoffs, in one pair of sections.
data Entrants {
  // For each member of the first convoy, those of the second, and a floor for each.
  rivals: [Mask; lanes] = [u32(0); lanes],
  floors: [Row; lanes] = [zeros; lanes],
}

simd fn Contest.search(edit self, pairs: [(Int, Int)]) {
  simd512.enable()
  var firsts = Seating {}, seconds = Seating {}, entrants = Entrants {}, screen = Screen()
  track = @first.track()
  lap: F64? = if track.is_loop { track.length } else { none }
  for (number, other_number) in pairs {
    (section, other) = (@first.sections[number], @second.sections[other_number])
    (band, other_band) = @bands(section, other)
    var ones: Mask = 0, others: Mask = 0
    for i in 0..@first.members.size {
      entrants.floors[i] = other_band.floors_to_body(band.inner[i], band.outer[i])
      entrants.rivals[i] = lanes_under_each(entrants.floors[i], @cutoffs[i])
      ones |= u32(entrants.rivals[i] != 0) << i
      others |= entrants.rivals[i]
    }

    if ones == 0 { continue }

    team = firsts.team(@first, number, ones)
    other_team = seconds.team(@second, other_number, others)
    if team.members == 0 or other_team.members == 0 { continue }

    // The outer section has the other on the inside of its circle.
    is_first_outer =
      section.circle.level(other.circle.origin) > other.circle.level(section.circle.origin)
    if is_first_outer {
      screen.set(section, firsts.blocks, team, other, seconds.blocks, other_team, @farthest)
    } else {
      screen.set(other, seconds.blocks, other_team, section, firsts.blocks, team, @farthest)
    }

    for i in each_lane(team.members) {
      for k in each_lane(entrants.rivals[i] & other_team.members) {
        (outer, inner) = if is_first_outer { (i, k) } else { (k, i) }
        legs = screen.open_legs(outer, inner, @cutoffs[i][k])
        if legs == 0 { continue }

        var one = Side { block: team.blocks[i], legs: firsts.blocks.at(team.blocks[i]).legs }
        var two = Side {
          block: other_team.blocks[k],
          legs: seconds.blocks.at(other_team.blocks[k]).legs,
        }

        if is_first_outer { one.legs &= legs } else { two.legs &= legs }
        if one.legs == 0 or two.legs == 0 { continue }

        closest = @closest[i][k]
        var hunt = Hunt {
          first: @first.members[i],
          second: @second.members[k],
          following: Following { within: @within[i][k], lap },
          floor: F64(entrants.floors[i][k]),
          cutoff: if closest.positions is none { @cutoffs[i][k] } else { F32(closest.gap - tie) },
          closest,
        }

        hunt.visit(edit firsts.blocks, edit seconds.blocks, one, two)
        if hunt.closest.gap < closest.gap {
          (@cutoffs[i][k], @closest[i][k]) = (F32(hunt.closest.gap - band_tie), hunt.closest)
        }
      }
    }
  }
}

// Both convoys' bands, around one circle. A long section's circle fits a short one better than the
// other way round.
inline fn Contest.bands(self, section: Section, other: Section) -> (Band, Band) {
  if other.to - other.from > 2.0 * (section.to - section.from) {
    (@first.band_around(section, other.circle), @second.band(other))
  } else {
    (@first.band(section), @second.band_around(other, section.circle))
  }
}

// One convoy's blocks for the last few sections, which many pairs of vehicles share.
data Seating { blocks: Blocks = Blocks(), slots: [Slot; slots] = [Slot {}; slots] }

// The team has those of the `known` members that have a position in the section.
data Slot { section: Int = -1, known: Mask = 0, team: Team = Team {} }

const slots = 16
const most_blocks = 100

inline fn Seating.team(edit self, convoy: Convoy, number: Int, wanted: Mask) -> Team {
  if @blocks.size() > most_blocks {
    @blocks.clear()
    for edit slot in @slots { slot.section = -1 }
  }

  edit slot = @slots[number % slots]
  if slot.section != number {
    (slot.section, slot.known, slot.team.members) = (number, 0, 0)
  }

  section = convoy.sections[number]
  for k in each_lane(wanted & ~slot.known) {
    span = section.span(convoy.members[k]) else continue
    slot.team.blocks[k] = u32(@blocks.add(convoy.members[k], section.circle.origin, span))
    slot.team.members |= bit(k)
  }

  slot.known |= wanted
  Team { ..slot.team, members: slot.team.members & wanted }
}

// Some of a block's legs.
data Side { block: Int, legs: Mask }

// One pair's search. It's only worth looking for a gap that's under `cutoff`.
data Hunt {
  first: read Motion,
  second: read Motion,
  following: Following,
  floor: F64,
  cutoff: F32,
  closest: Closest,
}

simd fn Hunt.visit(edit self, edit firsts: Blocks, edit seconds: Blocks, one: Side, other: Side) {
  if firsts.at(one.block).is_complete() and seconds.at(other.block).is_complete() {
    return @measure(firsts.at(one.block), one.legs, seconds.at(other.block))
  }

  var floors = Floors(), open_legs = one.legs, open_lanes = other.legs
  if not floors.set_to_bodies(
    firsts.at(one.block),
    edit open_legs,
    seconds.at(other.block),
    edit open_lanes,
    @cutoff,
  ) {
    return
  }

  if @following.within > 0.0 {
    @exempt(edit floors, firsts.at(one.block), open_legs, seconds.at(other.block), open_lanes)
  }

  while floors.lowest(edit open_legs, edit open_lanes, @cutoff) is some(lowest) {
    if vagueness(firsts.at(one.block), lowest.leg)
        >= vagueness(seconds.at(other.block), lowest.lane) {
      open_legs &= ~bit(lowest.leg)
      block = firsts.finer(@first, one.block, lowest.leg)
      finer = Side { block, legs: firsts.at(block).legs }
      @visit(edit firsts, edit seconds, finer, Side { ..other, legs: lowest.lanes })
    } else {
      open_lanes &= ~bit(lowest.lane)
      block = seconds.finer(@second, other.block, lowest.lane)
      finer = Side { block, legs: seconds.at(block).legs }
      @visit(edit firsts, edit seconds, Side { ..one, legs: lowest.legs }, finer)
    }
  }
}

// The vaguer of two legs is the one to split.
inline fn vagueness(block: Block, leg: Lane) -> F32 {
  if block.is_complete() { -1.0 } else { block.slack[leg] }
}

inline fn Hunt.measure(edit self, block: Block, open_legs: Mask, other: Block) {
  var exempt: Exemptions = [u32(0); lanes]
  if @following.within > 0.0 {
    for i in 0..lanes {
      for k in 0..lanes {
        if @is_following(block.only(i), other.only(k)) { exempt[i] |= bit(k) }
      }
    }
  }

  positions = open_legs | (open_legs << 1)
  hit = kernels.nearest_body(block, positions, other, exempt, @closest.gap) else return
  @closest = Closest {
    gap: hit.gap,
    positions: (block.position(hit.first), other.position(hit.second)),
  }

  @cutoff = if hit.gap - band_tie > @floor { F32(hit.gap - tie) } else { -F32.infinity() }
}

// Raises the floors of the legs in which one vehicle is following the other throughout.
fn Hunt.exempt(
  self,
  edit floors: Floors,
  block: Block,
  open_legs: Mask,
  other: Block,
  other_legs: Mask,
) {
  for i in each_lane(open_legs) {
    for k in each_lane(other_legs) {
      if @is_following(block.leg(i), other.leg(k)) { floors.rows[i][k] = F32.infinity() }
    }
  }
}

// True only if the vehicles are following each other wherever they are in the two spans.
fn Hunt.is_following(self, span: Span, other: Span) -> Bool {
  (start, end) = (@first.middle(span.first), @first.middle(span.last))
  (other_start, other_end) = (@second.middle(other.first), @second.middle(other.last))
  direct = (start + end - other_start - other_end).abs() / 2.0
  apart = if @following.lap is some(lap) { min(direct, (lap - direct).abs()) } else { direct }
  apart + (end - start + other_end - other_start) / 2.0 < @following.within
}
