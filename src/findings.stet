// Runs the searches, and files what they find under each vehicle and route.
import parallel
import ./band { Circle }
import ./convoy { Convoy }
import ./geometry { Point }
import ./layout { Layout, Run }
import ./lineside { Search, Target, Worst }
import ./motion { Approach }
import ./moves { Push, Remedy }
import ./passing { Meeting }
import ./roster { Group, Rolled, are_on_one_track, place_of }
import ./scenery { Solid }

// Part of every allowance. It's twice the most that a gap differs from the plain version's.
const rounding = 0.01

pub type Obstacle = object(Int) | train(Run)

// There's one for each obstacle that the searches found to be near.
pub data Measurement { obstacle: Obstacle, allowance: F64, approach: Approach }

// An object that's near one member of a convoy. The allowance is the object's own.
data Near { member: Int, object: Int, allowance: F64, approach: Approach }

// All that the searches found.
pub type Findings {
  // A list for each route, with an item for each vehicle.
  pub readonly rolled: [List<Rolled>],
  groups: List<Group>,
  // For each group, the objects that are near its members.
  objects: List<List<Near>>,
  // For each group, its meetings with itself and then with each later one. A pair of vehicles is
  // measured once, so that both get the same answer.
  meetings: List<List<List<Meeting>>>,
  // A remedy for each object that's near anything.
  pub readonly remedies: List<Remedy?>,
}

pub fn Findings.new(layout: Layout, step: F64, rolled: [List<Rolled>]) -> Findings {
  proved require every on_route in rolled { are_on_one_track(on_route) }

  groups = roster.group(rolled)
  ((objects, remedies), meetings) = parallel.both_complete(
    () => survey_lineside(layout, groups, step),
    () => measure_meetings(layout, groups),
  )

  Findings { rolled, groups, objects, meetings, remedies }
}

// All that was found to be near a vehicle that can run on a route.
pub fn Findings.measurements(self, run: Run) -> List<Measurement> {
  (group, member) = place_of(@groups, run) else panic("each vehicle that can run has a convoy")
  own = @groups[group].convoy.members[member].steps.allowance
  var found = List<Measurement>()
  for Near { member: by, object, allowance, approach } in @objects[group] {
    if by == member {
      found.push(Measurement {
        obstacle: :object(object),
        allowance: own + allowance + rounding,
        approach,
      })
    }
  }

  for number, other in @groups {
    for meeting in @meetings[min(group, number)][(group - number).abs()] {
      (rival, approach) = seen_by(meeting, group, member, number) else continue
      allowance = own + other.convoy.members[rival].steps.allowance + rounding
      found.push(Measurement { obstacle: :train(other.run(rival)), allowance, approach })
    }
  }

  found
}

// If a member of a group is one of a meeting's two vehicles, the other's place in its group, and
// the meeting as this one sees it.
fn seen_by(meeting: Meeting, group: Int, member: Int, other_group: Int) -> (Int, Approach)? {
  if group == other_group and meeting.second < meeting.first { return none }
  if group <= other_group and meeting.first == member { return (meeting.second, meeting.approach) }
  if group >= other_group and meeting.second == member {
    return (meeting.first, meeting.approach.swapped())
  }

  none
}

fn survey_lineside(
  layout: Layout,
  groups: [Group],
  step: F64,
) -> (List<List<Near>>, List<Remedy?>) {
  solids =
    parallel.map(layout.objects, object => Solid(object.form, step, place => guide(groups, place)))
  objects = parallel.map(groups, group => measure_scenery(layout.gap, group.convoy, solids))
  remedies = find_moves(layout.gap, groups, solids, objects)
  (objects, remedies)
}

fn find_moves(
  required: F64,
  groups: [Group],
  solids: [Solid],
  objects: [List<Near>],
) -> List<Remedy?> {
  var is_near = List.filled(solids.size, false)
  for found in objects {
    for near in found { is_near[near.object] = true }
  }

  var convoys = List<read Convoy>()
  for group in groups { convoys.push(group.convoy) }
  convoys.sort_by(convoy => -convoy.most_needed)

  // The objects with the most points can take the longest, so they start first.
  near =
    List.filled_by(solids.size, i => i).filter(i => is_near[i]).sorted_by(i => -solids[i].size())
  var remedies: List<Remedy?> = List.filled(solids.size, none)
  for i, remedy in parallel.map(near, number => find_move(required, convoys, solids[number])) {
    remedies[near[i]] = remedy
  }

  remedies
}

// The circle of the section that's nearest to a place. One convoy is enough for each route.
fn guide(groups: [Group], place: Point) -> Circle {
  var circle = Circle { origin: place, inward: Point { x: 0.0, y: 1.0 }, curvature: 0.0 }
  var nearest = F64.infinity()
  for number, group in groups {
    if number > 0 and groups[number - 1].route == group.route { continue }
    for section in group.convoy.sections {
      offset = section.bound.local(place)
      distance = max(offset.x.abs() - (section.to - section.from) / 2.0, offset.y.abs())
      if distance < nearest { (circle, nearest) = (section.circle, distance) }
    }
  }

  circle
}

fn measure_meetings(layout: Layout, groups: [Group]) -> List<List<List<Meeting>>> {
  parallel.filled_by(groups.size, first => parallel.filled_by(groups.size - first, later => {
    measure_passings(layout, groups[first], groups[first + later], later == 0)
  }))
}

fn measure_passings(
  layout: Layout,
  first: Group,
  second: Group,
  is_same_group: Bool,
) -> List<Meeting> {
  if layout.exclusive.has((first.route, second.route)) { return [] }

  (ones, others) = (first.convoy.members[..], second.convoy.members[..])
  passing.meetings(first.convoy, second.convoy, layout.gap + rounding, (i, k, limit) => {
    if is_same_group and k < i { return none }

    // A route can pass itself, as a dogbone's two sides do.
    if first.route == second.route {
      passing.following_distance(ones[i], others[k], limit)
    } else {
      0.0
    }
  })
}

fn measure_scenery(required: F64, convoy: Convoy, solids: [Solid]) -> List<Near> {
  var search = Search(), found = List<Near>()
  for object, solid in solids {
    target = Target { solid, room: required + solid.allowance + rounding }
    for (member, approach) in search.approaches(convoy, target) {
      found.push(Near { member, object, allowance: solid.allowance, approach })
    }
  }

  found
}

fn find_move(required: F64, convoys: [read Convoy], solid: Solid) -> Remedy {
  // The extra `rounding` makes sure that the next survey agrees, though it rounds differently.
  room = required + solid.allowance + 2.0 * rounding
  var search = Search()
  moves.find(moved_by => {
    Worst { convoy, shortfall, approach } =
      try search.worst(convoys, Target { solid, moved_by, room })
    Push { shortfall, direction: moves.way_out(convoys[convoy].track(), approach) }
  })
}
