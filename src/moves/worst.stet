// Finds an object's worst place on any route, after each of the moves that are tried for it. One
// move is much like the last, so this remembers where the worst places were, and what had room.
//
// It's a part of lineside.stet, because it steers that search from the inside.
part of lineside

pub type WorstSearch {
  convoys: [read Convoy],
  among: [Mask],
  search: Search = Search(),
  // Where the last few searches ended, with the latest first.
  recent: List<Place> = [],
  // The moves that the last two of them were for, and what they saw of each convoy.
  moves: [Point?; 2] = [none; 2],
  turn: Int = 0,
  memos: List<ConvoyMemo> = [],
}

// `among` has the members of each convoy that count. It's quickest if the convoys are in order of
// `most_needed`, from the greatest.
pub fn WorstSearch.new(convoys: [read Convoy], among: [Mask]) -> WorstSearch {
  WorstSearch { convoys, among }
}

// A convoy's number, one of its members and one of its sections.
data Place { convoy: Int, member: Lane, section: Int }

pub data Worst { convoy: Int, shortfall: F64, approach: Approach }

// After a move, no member was short of `room`. Another move can take away no more than its length.
data Sighting { moved_by: Point = no_move, room: F64 = -F64.infinity() }

// An object that's hemmed in is pushed to and fro, so there's a sighting for each side.
data Memo { sightings: [Sighting; 2] = [Sighting {}; 2] }

inline fn Memo.room_after(self, moved_by: Point) -> F64 {
  one = @sightings[0].room - @sightings[0].moved_by.distance_to(moved_by)
  other = @sightings[1].room - @sightings[1].moved_by.distance_to(moved_by)
  if one > other { one } else { other }
}

data ConvoyMemo { whole: Memo = Memo {}, sections: List<Memo> = [] }

// While an object is pushed about in a small space, a search looks this much farther than it needs
// to, so that the next few can skip what it saw to be clear.
const foresight = 8.0

// The worst place so far, and the room that's asked of any worse one.
data Pursuit { target: Target, worst: (Place, Closest)? = none, shortfall: F64 = 0.0 }

// The member that's short of the most room, if any is. Every call has to be for the same object.
pub fn WorstSearch.find(edit self, target: Target) -> Worst? {
  (convoys, among) = (@convoys, @among)
  @turn += 1
  was = replace(edit @moves[@turn % 2], target.moved_by)
  is_dwelling = was is some(move) and move.distance_to(target.moved_by) < foresight / 2.0
  if is_dwelling { @memos.grow_to(convoys.size, ConvoyMemo {}) }

  var pursuit = Pursuit { target }
  for i in 0..@recent.size {
    Place { convoy, member, section } = @recent[i]
    var standing = Standing(convoys[convoy], among[convoy], pursuit.target, is_for_worst: true)
    lead = Lead {
      section,
      part: target.solid.whole,
      floors: convoys[convoy].deepest,
      worst_margin: 0.0,
    }

    @search.hunt(convoys[convoy], pursuit.target, lead, member, edit standing)
    pursuit.note(convoy, convoys[convoy], standing, target.room)
  }

  latest = @recent.first()?.convoy else 0
  for i in 0..convoys.size {
    number = if i == 0 { latest } else if i <= latest { i - 1 } else { i }
    (convoy, harder) = (convoys[number], pursuit.target)
    if among[number] == 0 or harder.room + target.solid.radius + convoy.most_needed <= 0.0 {
      continue
    }

    if is_dwelling {
      if @memos[number].whole.room_after(target.moved_by) >= harder.room { continue }
    } else if not @search.find_sections(convoy, harder) {
      continue
    }

    var standing = Standing(convoy, among[number], harder, is_for_worst: true)
    if is_dwelling {
      @follow_with_memos(number, convoy, harder, edit standing)
    } else {
      @search.follow_leads(convoy, harder, edit standing)
    }

    pursuit.note(number, convoy, standing, target.room)
  }

  (place, closest) = try pursuit.worst
  @recent.retain(other => other != place)
  @recent.insert(0, place)
  @recent.truncate(2)
  approach = closest.approach(convoys[place.convoy].members[place.member], target.solid)
  Worst { convoy: place.convoy, shortfall: pursuit.shortfall, approach }
}

fn Pursuit.note(edit self, number: Int, convoy: Convoy, standing: Standing, room: F64) {
  if standing.found == 0 { return }

  member = rows.first_lane(standing.found)
  closest = standing.closest[member]
  @worst = (Place { convoy: number, member, section: closest.section }, closest)
  @shortfall = room + @target.solid.radius + convoy.members[member].steps.allowance - closest.gap
  @target.room = room - @shortfall - tie
}

// The same as `follow_leads`, but it skips the sections that are known to have room.
simd fn WorstSearch.follow_with_memos(
  edit self,
  number: Int,
  convoy: Convoy,
  target: Target,
  edit standing: Standing,
) {
  simd512.enable()
  Target { moved_by, room, .. } = target
  _ = @search.find_sections(convoy, Target { ..target, room: room + foresight })
  edit memos = @memos[number]
  if not @search.sections.is_empty() { memos.sections.grow_to(convoy.sections.size, Memo {}) }

  @search.leads.clear()
  cutoffs = rows.shifted(standing.limits, foresight)
  var least_room = room + foresight
  for section in @search.sections {
    var known = memos.sections[section].room_after(moved_by)
    if known < room {
      known = room + foresight
      if lead_at(convoy, section, target, cutoffs, standing.limits) is some(lead) {
        known = min(known, room + F64(lead.worst_margin))
        if lead.worst_margin < 0.0 { @search.leads.push(lead) }
      }

      memos.sections[section].sightings[@turn % 2] = Sighting { moved_by, room: known }
    }

    if known < least_room { least_room = known }
  }

  memos.whole.sightings[@turn % 2] = Sighting { moved_by, room: least_room }
  @search.follow_worst_first(convoy, target, edit standing)
}
