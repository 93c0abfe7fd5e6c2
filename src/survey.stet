// Rolls every vehicle along every route, and finds what bars it.
import parallel
import ./band { Circle }
import ./convoy { Convoy }
import ./geometry { Point }
import ./layout { Layout, Run }
import ./lineside { Search, Target, Worst }
import ./motion { Approach, Motion }
import ./moves { Push, Remedy }
import ./passing
import ./scenery { Solid }
import ./track { Misfit }
import ./verdict { Reading, judge }

// Part of every allowance. It's twice the most that a gap differs from the plain version's.
const rounding = 0.01

pub type Obstacle = object(Int) | train(Run)

// `needed` is the required gap plus the allowance.
pub data TightSpot { obstacle: Obstacle, approach: Approach, needed: F64 }

pub fn TightSpot.shortfall(self) -> F64 { @needed - @approach.gap }

pub type Outcome = approved | barred(List<TightSpot>) | misfit(Misfit) | kept_off

// Each `worst` is the spot that's short of the most room.
pub type Suggestion =
  | move(object: Int, remedy: Remedy, worst: TightSpot)
  | spread(routes: (Int, Int), worst: TightSpot)

pub data Survey {
  // A list for each route, with an outcome for each vehicle.
  outcomes: List<List<Outcome>>,
  // One for each object, and then each pair of routes, that bars any vehicle.
  suggestions: List<Suggestion>,
}

pub fn Survey.bars_anything(self) -> Bool {
  @outcomes.any(route => route.any(outcome => outcome is :barred(_) | :misfit(_)))
}

// There's one for each obstacle that the searches found to be near.
data Measurement { obstacle: Obstacle, allowance: F64, approach: Approach }

fn Measurement.reading(self) -> Reading { Reading { gap: @approach.gap, allowance: @allowance } }

// A convoy, and the number of each member's trial.
data Group { route: Int, trials: List<Int>, convoy: Convoy }

type Rolled = swept(Motion) | misfit(Misfit) | kept_off
data Trial { run: Run, rolled: Rolled }

pub fn Survey.new(layout: Layout, step: F64) -> Survey {
  trials = parallel.map(all_runs(layout), run => Trial { run, rolled: roll(layout, run, step) })
  groups = group(layout, trials)
  (lineside, meetings) = parallel.both_complete(
    () => survey_lineside(layout, trials.size, groups, step),
    () => measure_meetings(layout, trials, groups),
  )

  outcomes = parallel.filled_by(trials.size, number => match trials[number].rolled {
    :swept(_) => outcome_of(layout.gap, lineside.measurements[number] + meetings[number])
    :misfit(reason) => Outcome.misfit(reason)
    :kept_off => Outcome.kept_off
  })

  Survey {
    outcomes: outcomes.chunks(layout.vehicles.size).map(route => copy route),
    suggestions: causes(trials, outcomes).map(((cause, worst)) => match cause {
      :routes(first, second) => Suggestion.spread((first, second), worst)
      :object(number) =>
        Suggestion.move(number, lineside.remedies[number] else panic("it was measured"), worst)
    }),
  }
}

// The objects that are near each trial, in order, and a remedy for each object that's near any.
data Lineside { measurements: List<List<Measurement>>, remedies: List<Remedy?> }

fn survey_lineside(layout: Layout, trials: Int, groups: [Group], step: F64) -> Lineside {
  solids =
    parallel.map(layout.objects, object => Solid(object.form, step, place => guide(groups, place)))
  var measurements = List.filled(trials, List<Measurement>())
  var is_near = List.filled(solids.size, false)
  for found in parallel.map(groups, group => measure_scenery(layout.gap, group, solids)) {
    for (trial, measurement) in found {
      if measurement.obstacle is :object(number) { is_near[number] = true }
      measurements[trial].push(measurement)
    }
  }

  var convoys = List<read Convoy>()
  for group in groups { convoys.push(group.convoy) }
  convoys.sort_by(convoy => -convoy.most_needed)

  // The objects with the most points can take the longest, so they start first.
  near =
    List.filled_by(solids.size, i => i).filter(i => is_near[i]).sorted_by(i => -solids[i].size())
  var remedies: List<Remedy?> = List.filled(solids.size, none)
  for i, remedy in parallel.map(near, number => find_move(layout.gap, convoys, solids[number])) {
    remedies[near[i]] = remedy
  }

  Lineside { measurements, remedies }
}

fn all_runs(layout: Layout) -> List<Run> {
  var runs = List<Run>()
  for route in 0..layout.routes.size {
    for vehicle in 0..layout.vehicles.size { runs.push(Run { route, vehicle }) }
  }

  runs
}

fn roll(layout: read Layout, run: Run, step: F64) -> Rolled {
  if layout.kept_off.has(run) { return :kept_off }

  track = layout.routes[run.route].track
  shape = layout.vehicles[run.vehicle].shape
  :swept(Motion(track, shape, step) catch reason { return :misfit(reason) })
}

// Shares out the vehicles that can run on each route among convoys.
fn group(layout: Layout, trials: [Trial]) -> List<Group> {
  var plans = List<(Int, List<Int>, List<Motion>)>()
  for route in 0..layout.routes.size {
    var numbers = List<Int>(), motions = List<Motion>()
    for number in route * layout.vehicles.size..(route + 1) * layout.vehicles.size {
      :swept(motion) = trials[number].rolled else continue
      numbers.push(number)
      motions.push(motion)
    }

    for members in convoy.group(motions.map(motion => motion.shape.pivots)) {
      plans.push((route, members.map(i => numbers[i]), members.map(i => motions[i])))
    }
  }

  parallel.map(plans, ((route, numbers, members)) => Group {
    route,
    trials: numbers,
    convoy: Convoy(members),
  })
}

// The circle of the section that's nearest to a place. One convoy is enough for each route.
fn guide(groups: [Group], place: Point) -> Circle {
  var circle = Circle { origin: place, inward: Point { x: 0.0, y: 1.0 }, curvature: 0.0 }
  var nearest = F64.infinity()
  for number, group in groups {
    if number > 0 and groups[number - 1].route == group.route { continue }
    for section in group.convoy.sections {
      offset = section.bound.local(place)
      distance = max(offset.x.abs() - (section.to - section.from) / 2.0, offset.y.abs())
      if distance < nearest { (circle, nearest) = (section.circle, distance) }
    }
  }

  circle
}

// Two trials' numbers, and what the first measures to the second.
data Passing { first: Int, second: Int, allowance: F64, approach: Approach }

fn Passing.order(self) -> (Int, Int) { (min(@first, @second), max(@first, @second)) }

// For each trial, the trains that come near it, in order. Each pair is measured once, so that both
// vehicles get the same answer.
fn measure_meetings(layout: Layout, trials: [Trial], groups: [Group]) -> List<List<Measurement>> {
  var pairs = List<(Int, Int)>()
  for first in 0..groups.size {
    for second in first..groups.size {
      if not layout.exclusive.has((groups[first].route, groups[second].route)) {
        pairs.push((first, second))
      }
    }
  }

  found = parallel.map(pairs, ((first, second)) => {
    measure_passings(layout.gap, groups[first], groups[second], first == second)
  })

  passings = found.flatten().sorted_by(Passing.order)

  var meetings = List.filled(trials.size, List<Measurement>())
  for Passing { first, second, allowance, approach } in passings {
    meetings[first].push(Measurement { obstacle: :train(trials[second].run), allowance, approach })
    if second == first { continue }
    meetings[second].push(Measurement {
      obstacle: :train(trials[first].run),
      allowance,
      approach: approach.swapped(),
    })
  }

  meetings
}

fn measure_passings(
  required: F64,
  first: Group,
  second: Group,
  is_same_group: Bool,
) -> List<Passing> {
  (ones, others) = (first.convoy.members[..], second.convoy.members[..])
  meetings = passing.meetings(first.convoy, second.convoy, required + rounding, (i, k, limit) => {
    if is_same_group and k < i { return none }

    // A route can pass itself, as a dogbone's two sides do.
    if first.route == second.route {
      passing.following_distance(ones[i], others[k], limit)
    } else {
      0.0
    }
  })

  meetings.map(meeting => Passing {
    first: first.trials[meeting.first],
    second: second.trials[meeting.second],
    allowance: ones[meeting.first].steps.allowance
      + others[meeting.second].steps.allowance
      + rounding,
    approach: meeting.approach,
  })
}

// Each measurement comes with the number of its trial.
fn measure_scenery(required: F64, group: Group, solids: [Solid]) -> List<(Int, Measurement)> {
  var search = Search(), found = List<(Int, Measurement)>()
  for number, solid in solids {
    target = Target { solid, room: required + solid.allowance + rounding }
    for (member, approach) in search.approaches(group.convoy, target) {
      allowance = group.convoy.members[member].steps.allowance + solid.allowance + rounding
      found.push(
        (group.trials[member], Measurement { obstacle: :object(number), allowance, approach })
      )
    }
  }

  found
}

// A barred vehicle's worst spot comes first.
fn outcome_of(required: F64, measurements: [Measurement]) -> Outcome {
  :barred(numbers) = judge(required, measurements.map(Measurement.reading)) else return :approved
  spots = numbers.map(number => {
    Measurement { obstacle, allowance, approach } = measurements[number]
    TightSpot { obstacle, approach, needed: required + allowance }
  })

  :barred(spots.sorted_by(spot => spot.approach.gap))
}

// What the club could move. The lower-numbered route is first.
type Cause = object(Int) | routes(Int, Int)

// Each cause with its worst spot, in the order of the layout file.
fn causes(trials: [Trial], outcomes: [Outcome]) -> List<(Cause, TightSpot)> {
  var worst = Map<Cause, TightSpot>()
  for number, outcome in outcomes {
    :barred(spots) = outcome else continue
    route = trials[number].run.route
    for spot in spots {
      cause: Cause = match spot.obstacle {
        :object(object) => :object(object)
        :train(other) => :routes(min(route, other.route), max(route, other.route))
      }

      edit so_far = worst.get_or_insert(cause, spot)
      if spot.shortfall() > so_far.shortfall() { so_far = spot }
    }
  }

  worst.map((cause, spot) => (cause, spot)).sorted_by(((cause, _)) => match cause {
    :object(number) => (0, number, 0)
    :routes(first, second) => (1, first, second)
  })
}

fn find_move(required: F64, convoys: [read Convoy], solid: Solid) -> Remedy {
  // The extra `rounding` makes sure that the next survey agrees, though it rounds differently.
  room = required + solid.allowance + 2.0 * rounding
  var search = Search()
  moves.find(moved_by => {
    Worst { convoy, shortfall, approach } =
      try search.worst(convoys, Target { solid, moved_by, room })
    Push { shortfall, direction: moves.way_out(convoys[convoy].track(), approach) }
  })
}
