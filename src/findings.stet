// Runs the searches, and files what they find under each vehicle and route. The objects' moves are
// asked for here too, so that they're found while the other cores measure the trains.
import parallel
import ./band { Circle }
import ./convoy { Convoy }
import ./geometry { Point }
import ./layout { Layer, Layout, Neighbour, Run }
import ./lineside { Search, Target }
import ./motion { Approach, Motion }
import ./moves/moves
import ./moves/remedy { Remedy }
import ./moves/ways { Clash }
import ./passing { Meeting, are_between }
import ./precision { Precision }
import ./roster { Group, Rolled, are_on_one_track, are_shared_out, motion_in, place_of }
import ./scenery { Solid }
import ./steps { Step, rounding }

// There's one for each tier and each neighbour that the searches found to be near it on the plan.
// That includes the objects that it passes over or under.
pub data Measurement { layer: Layer, neighbour: Neighbour, allowance: F64, approach: Approach }

// An object that's near one member of a convoy. The allowance is the object's own.
data Near { member: Int, object: Int, allowance: F64, approach: Approach }

// All that the searches found.
pub type Findings {
  // A list for each route, with an item for each vehicle.
  pub readonly rolled: [List<Rolled>],
  groups: List<Group>,
  // For each group, the objects that are near its members.
  objects: List<List<Near>>,
  // For each group, its meetings with itself and then with each later one. A pair of tiers is
  // measured once, so that both get the same answer.
  meetings: List<List<List<Meeting>>>,
  // A remedy for each object that's near a tier that doesn't pass it.
  pub readonly remedies: List<Remedy?>,
}
  claim are_shared_out(@groups, @rolled)
  claim are_objects_of(@objects, @groups)
  claim are_meetings_of(@meetings, @groups)

// True if no object is near a member twice, and each is near that member's own body.
spec fn are_near(objects: [Near], convoy: Convoy) -> Bool {
  (every i in 0..objects.size {
    every j in 0..i {
      objects[j].member != objects[i].member or objects[j].object != objects[i].object
    }
  })
    and every near in objects {
      0 <= near.member < convoy.members.size
        and convoy.members[near.member].has_body(near.approach.body)
        and 0.0 <= near.allowance <= 5.0
    }
}

spec fn are_objects_of(objects: [List<Near>], groups: [Group]) -> Bool {
  objects.size == groups.size and every g, near in objects { are_near(near, groups[g].convoy) }
}

spec fn are_meetings_of(meetings: [List<List<Meeting>>], groups: [Group]) -> Bool {
  meetings.size == groups.size and every g, row in meetings {
    row.size == groups.size - g and every later, found in row {
      are_between(found, groups[g].convoy, groups[g + later].convoy)
    }
  }
}

pub fn Findings.new(
  layout: Layout,
  step: Step,
  rolled: [List<Rolled>],
  precision: Precision,
) -> Findings {
  proved require every on_route in rolled { are_on_one_track(on_route) }
  claim identical(result.rolled, rolled)
  claim identical(result.objects, survey_lineside(layout, result.groups, step, precision).0)
  claim identical(result.meetings, measure_meetings(layout, result.groups))

  groups = roster.group(rolled)
  ((objects, remedies), meetings) = parallel.both_complete(
    () => survey_lineside(layout, groups, step, precision),
    () => measure_meetings(layout, groups),
  )

  Findings { rolled, groups, objects, meetings, remedies }
}

spec fn has_each_once(found: [Measurement]) -> Bool {
  every i in 0..found.size {
    every j in 0..i { found[j].neighbour != found[i].neighbour }
  }
}

// The motion of a tier of a vehicle that can run on a route.
pub spec fn Findings.motion(self, layer: Layer) -> Motion? {
  if 0 <= layer.run.route < @rolled.size {
    motion_in(@rolled[layer.run.route], layer)
  } else {
    none
  }
}

// True if it's measured from the tier that it's down as, and a train's is the one that it's named
// as.
pub spec fn Findings.has_bodies(self, measurement: Measurement) -> Bool {
  Measurement { layer, neighbour, approach, .. } = measurement
  @motion(layer) is some(own) and own.has_body(approach.body) and match neighbour {
    :object(_) => true
    :train(other) => @motion(other) is some(passing) and passing.has_body(approach.other)
  }
}

// True if it has each vehicle's allowance for the step, and some to spare for rounding.
pub spec fn Findings.allows_for_steps(self, measurement: Measurement) -> Bool {
  0.001 <= measurement.allowance <= 1e9
    and @motion(measurement.layer) is some(own)
    and match measurement.neighbour {
      :object(_) => measurement.allowance >= own.steps.allowance
      :train(other) => @motion(other) is some(passing)
        and measurement.allowance >= own.steps.allowance + passing.steps.allowance
    }
}

spec fn Findings.are_of(self, layer: Layer, found: [Measurement]) -> Bool {
  has_each_once(found) and every each in found {
    each.layer == layer and @has_bodies(each) and @allows_for_steps(each)
  }
}

spec fn has_gap(found: [Measurement], layer: Layer, neighbour: Neighbour, gap: F64) -> Bool {
  any each in found {
    each.layer == layer and each.neighbour == neighbour and identical(each.approach.gap, gap)
  }
}

spec fn layer_of(group: Group, member: Int) -> Layer {
  group.layers.get(member) else Layer { run: Run { route: -1, vehicle: -1 }, tier: -1 }
}

spec fn Findings.has_objects(self, layer: Layer, found: [Measurement]) -> Bool {
  every g, group in @groups {
    every near in @objects[g] {
      if layer_of(group, near.member) == layer {
        has_gap(found, layer, :object(near.object), near.approach.gap)
      }
    }
  }
}

// A group's meetings with itself are only measured one way round.
spec fn Findings.has_trains(self, layer: Layer, found: [Measurement], g: Int, later: Int) -> Bool {
  every meeting in @meetings[g][later] {
    (one, other) =
      (layer_of(@groups[g], meeting.first), layer_of(@groups[g + later], meeting.second))
    later == 0 and meeting.second < meeting.first
      or (one != layer or has_gap(found, layer, :train(other), meeting.approach.gap))
        and (other != layer or has_gap(found, layer, :train(one), meeting.approach.gap))
  }
}

// True if nothing that's near this tier is lost, and each tier of a pair has the other.
spec fn Findings.has_all_near(self, layer: Layer, found: [Measurement]) -> Bool {
  @has_objects(layer, found) and every g, row in @meetings {
    every later in 0..row.size { @has_trains(layer, found, g, later) }
  }
}

// All that was found to be near any tier of a vehicle on a route.
pub fn Findings.measurements(self, run: Run) -> List<Measurement> {
  claim every each in result {
    each.layer.run == run and @has_bodies(each) and @allows_for_steps(each)
  }

  claim every layer: Layer {
    if layer.run == run and @motion(layer) is not none { @has_all_near(layer, result) }
  }

  :swept(tiers) = @rolled[run.route][run.vehicle] else return []
  var found = List<Measurement>()
  for tier in 0..tiers.size {
    invariant every done in 0..tier { @has_all_near(Layer { run, tier: done }, found) }

    found.append(@all_near(Layer { run, tier }))
  }

  found
}

fn Findings.all_near(self, layer: Layer) -> List<Measurement> {
  claim @are_of(layer, result) and @has_all_near(layer, result)

  (group, member) = place_of(@groups, layer) else panic("each tier that can run has a convoy")
  var found = @objects_near(group, member)
  for other in 0..@groups.size {
    invariant @are_of(layer, found) and @has_objects(layer, found)
    invariant every each in found {
      if each.neighbour is :train(train) {
        any done in @groups[..other] { done.layers.has(train) }
      }
    }

    invariant every done in 0..other {
      @has_trains(layer, found, min(group, done), (group - done).abs())
    }

    found.append(@trains_near(group, member, other))
  }

  found
}

fn Findings.objects_near(self, group: Int, member: Int) -> List<Measurement> {
  proved require 0 <= group < @groups.size and 0 <= member < @groups[group].layers.size
  claim @are_of(layer_of(@groups[group], member), result)
  claim @has_objects(layer_of(@groups[group], member), result)
  claim every each in result { each.neighbour is :object(_) }

  layer = @groups[group].layers[member]
  own = @groups[group].convoy.members[member].steps.allowance
  var found = List<Measurement>()
  for at, near in @objects[group] {
    invariant every each in found {
      any done in @objects[group][..at] {
        done.member == member and each.neighbour == :object(done.object)
      }
    }

    invariant every done in @objects[group][..at] {
      if done.member == member {
        has_gap(found, layer, :object(done.object), done.approach.gap)
      }
    }

    if near.member != member { continue }
    allowance = own + near.allowance + rounding
    found.push(Measurement {
      layer,
      neighbour: :object(near.object),
      allowance,
      approach: near.approach,
    })
  }

  found
}

// The members of another group, or of its own, that are near one member of a group.
fn Findings.trains_near(self, group: Int, member: Int, other: Int) -> List<Measurement> {
  proved require 0 <= group < @groups.size and 0 <= member < @groups[group].layers.size
  proved require 0 <= other < @groups.size
  claim @are_of(layer_of(@groups[group], member), result)
  claim @has_trains(
    layer_of(@groups[group], member),
    result,
    min(group, other),
    (group - other).abs(),
  )
  claim every each in result {
    each.neighbour is :train(train) and @groups[other].layers.has(train)
  }

  layer = @groups[group].layers[member]
  own = @groups[group].convoy.members[member].steps.allowance
  meetings = @meetings[min(group, other)][(group - other).abs()]
  var found = List<Measurement>()
  for at, meeting in meetings {
    invariant @are_of(layer, found)
    invariant every each in found {
      any done in meetings[..at] {
        seen_by(done, group, member, other) is some((rival, _))
          and each.neighbour == :train(layer_of(@groups[other], rival))
      }
    }

    invariant every done in meetings[..at] {
      if seen_by(done, group, member, other) is some((rival, _)) {
        has_gap(found, layer, :train(layer_of(@groups[other], rival)), done.approach.gap)
      }
    }

    (rival, approach) = seen_by(meeting, group, member, other) else continue
    allowance = own + @groups[other].convoy.members[rival].steps.allowance + rounding
    found.push(Measurement {
      layer,
      neighbour: :train(@groups[other].layers[rival]),
      allowance,
      approach,
    })
  }

  found
}

// If a member of a group is one of a meeting's two tiers, the other's place in its group, and
// the meeting as this one sees it.
fn seen_by(meeting: Meeting, group: Int, member: Int, other_group: Int) -> (Int, Approach)? {
  if group == other_group and meeting.second < meeting.first { return none }
  if group <= other_group and meeting.first == member { return (meeting.second, meeting.approach) }
  if group >= other_group and meeting.second == member {
    return (meeting.first, meeting.approach.swapped())
  }

  none
}

fn survey_lineside(
  layout: Layout,
  groups: [Group],
  step: Step,
  precision: Precision,
) -> (List<List<Near>>, List<Remedy?>) {
  claim are_objects_of(result.0, groups)

  // No group is left out.
  claim every g, found in result.0 {
    identical(found, measure_scenery(layout.gap, groups[g].convoy, solids_of(layout, groups, step)))
  }

  solids = solids_of(layout, groups, step)
  objects = parallel.map(groups, group => measure_scenery(layout.gap, group.convoy, solids))
  remedies = moves.find_all(layout, groups, solids, clashes_in(layout, groups, objects), precision)
  (objects, remedies)
}

fn solids_of(layout: read Layout, groups: [Group], step: Step) -> List<Solid> {
  claim result.size == layout.objects.size

  parallel.map(layout.objects, object => Solid(object.form, step, place => guide(groups, place)))
}

// For each object, the places where it's near a tier that doesn't pass it.
fn clashes_in(layout: Layout, groups: [Group], objects: [List<Near>]) -> List<List<Clash>> {
  var clashes = List.filled(layout.objects.size, List<Clash>())
  for g, found in objects {
    for near in found {
      if not layout.passes(groups[g].layers[near.member], :object(near.object)) {
        clashes[near.object].push(Clash {
          track: groups[g].convoy.track(),
          approach: near.approach,
        })
      }
    }
  }

  clashes
}

// The circle of the section that's nearest to a place. One convoy is enough for each route.
fn guide(groups: [Group], place: Point) -> Circle {
  var circle = Circle { origin: place, inward: Point { x: 0.0, y: 1.0 }, curvature: 0.0 }
  var nearest = F64.infinity()
  for number, group in groups {
    if number > 0 and groups[number - 1].route == group.route { continue }
    for section in group.convoy.sections {
      offset = section.bound.local(place)
      distance = max(offset.x.abs() - (section.to - section.from) / 2.0, offset.y.abs())
      if distance < nearest { (circle, nearest) = (section.circle, distance) }
    }
  }

  circle
}

fn measure_meetings(layout: Layout, groups: [Group]) -> List<List<List<Meeting>>> {
  claim are_meetings_of(result, groups)

  // No pair of groups is left out.
  claim every first, row in result {
    every later, found in row {
      identical(found, measure_passings(layout, groups[first], groups[first + later], later == 0))
    }
  }

  // The cores share out one flat table more evenly than a list of lists.
  count = groups.size
  table = parallel.filled_by(count * count, at => {
    (first, second) = (at / count, at % count)
    if second < first { return [] }
    measure_passings(layout, groups[first], groups[second], first == second)
  })

  List.filled_by(
    count,
    first => List.filled_by(count - first, later => table[first * count + first + later]),
  )
}

fn measure_passings(
  layout: Layout,
  first: Group,
  second: Group,
  is_same_group: Bool,
) -> List<Meeting> {
  claim are_between(result, first.convoy, second.convoy)

  // Only the layout can excuse two convoys from the search.
  claim layout.exclusive.has((first.route, second.route))
    or any passing.meetings(one, other, _, _) returned found {
      identical(one, first.convoy) and identical(other, second.convoy) and identical(found, result)
    }

  if layout.exclusive.has((first.route, second.route)) { return [] }

  passing.meetings(first.convoy, second.convoy, layout.gap + rounding, (i, k) => {
    if is_same_group and k < i { return none }
    if layout.passes(first.layers[i], :train(second.layers[k])) { return none }
    if first.route != second.route { return 0.0 }

    // A route can pass itself, as a dogbone's two sides do.
    passing.following_distance(whole_of(layout, first, i), whole_of(layout, second, k))
  })
}

// A member's motion, with its vehicle's full width.
fn whole_of(layout: Layout, group: Group, member: Int) -> Motion {
  vehicle = layout.vehicles[group.layers[member].run.vehicle]
  group.convoy.members[member].with_width(vehicle.shape.width)
}

spec fn has_all(found: [Near], object: Int, approaches: [(Int, Approach)]) -> Bool {
  every (member, approach) in approaches {
    any near in found {
      near.member == member and near.object == object and identical(near.approach, approach)
    }
  }
}

fn measure_scenery(required: F64, convoy: Convoy, solids: [Solid]) -> List<Near> {
  claim are_near(result, convoy)

  // Every object is searched, and all that's found is kept.
  claim every object in 0..solids.size {
    any Search.approaches(_, _, target) returned approaches {
      identical(target.solid, solids[object]) and has_all(result, object, approaches)
    }
  }

  var search = Search(), found = List<Near>()
  for object, solid in solids {
    invariant are_near(found, convoy) and every near in found { near.object < object }
    invariant every done in 0..object {
      any Search.approaches(_, _, searched) returned given {
        identical(searched.solid, solids[done]) and has_all(found, done, given)
      }
    }

    target = Target { solid, room: required + solid.allowance + rounding }
    approaches = search.approaches(convoy, target)
    found.append(approaches.map(((member, approach)) => Near {
      member,
      object,
      allowance: solid.allowance,
      approach,
    }))
  }

  found
}
