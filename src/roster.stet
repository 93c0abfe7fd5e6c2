// Says which vehicles can run on each route, and shares them out among convoys.
import parallel
import ./convoy { Convoy }
import ./layout { Layout, Run }
import ./motion { Motion }
import ./track { Misfit }

pub type Rolled = swept(Motion) | misfit(Misfit) | kept_off

// A convoy, and the number of each member's vehicle.
pub data Group { route: Int, vehicles: List<Int>, convoy: Convoy }

pub fn Group.run(self, member: Int) -> Run { Run { route: @route, vehicle: @vehicles[member] } }

// True if it's kept off just when the layout says so, and is this vehicle on this route at this
// step.
pub spec fn is_rolled(rolled: Rolled, layout: Layout, step: F64, run: Run) -> Bool {
  (rolled is :kept_off) == layout.kept_off.has(run)
    and if rolled is :swept(motion) {
      identical(motion.track, layout.routes[run.route].track)
        and identical(motion.shape, layout.vehicles[run.vehicle].shape)
        and motion.keeps_to(step)
    } else {
      true
    }
}

// A list for each route, with an item for each vehicle.
pub fn roll_all(layout: read Layout, step: F64) -> List<List<Rolled>> {
  claim result.size == layout.routes.size
  claim every route, on_route in result {
    on_route.size == layout.vehicles.size and every vehicle, rolled in on_route {
      is_rolled(rolled, layout, step, Run { route, vehicle })
    }
  }

  parallel.filled_by(layout.routes.size, route => {
    parallel.filled_by(layout.vehicles.size, vehicle => roll(layout, Run { route, vehicle }, step))
  })
}

fn roll(layout: read Layout, run: Run, step: F64) -> Rolled {
  claim if 0 <= run.route < layout.routes.size and 0 <= run.vehicle < layout.vehicles.size {
    is_rolled(result, layout, step, run)
  }

  if layout.kept_off.has(run) { return :kept_off }

  track = layout.routes[run.route].track
  shape = layout.vehicles[run.vehicle].shape
  :swept(Motion(track, shape, step) catch reason { return :misfit(reason) })
}

// True if each member is the motion of the vehicle that it's down as.
spec fn Group.is_from(self, rolled: [Rolled]) -> Bool {
  @vehicles.size == @convoy.members.size and every member, vehicle in @vehicles {
    0 <= vehicle < rolled.size
      and rolled[vehicle] is :swept(motion)
      and identical(motion, @convoy.members[member])
  }
}

spec fn has_no_run_twice(groups: [Group]) -> Bool {
  every g, group in groups {
    every h, other in groups {
      every i, vehicle in group.vehicles {
        every k, rival in other.vehicles {
          if group.route == other.route and vehicle == rival { g == h and i == k }
        }
      }
    }
  }
}

spec fn has_every_run(groups: [Group], route: Int, rolled: [Rolled]) -> Bool {
  every vehicle, each in rolled {
    if each is :swept(_) {
      any group in groups { group.route == route and group.vehicles.has(vehicle) }
    }
  }
}

// True if each vehicle that can run on a route is in exactly one convoy there, and no other is.
pub spec fn are_shared_out(groups: [Group], rolled: [List<Rolled>]) -> Bool {
  has_no_run_twice(groups)
    and (every group in groups {
      0 <= group.route < rolled.size and group.is_from(rolled[group.route])
    })
    and every route, on_route in rolled { has_every_run(groups, route, on_route) }
}

// Shares out the vehicles that can run on each route among convoys.
pub fn group(rolled: [List<Rolled>]) -> List<Group> {
  proved require every on_route in rolled { are_on_one_track(on_route) }
  claim are_shared_out(result, rolled)

  var groups = List<Group>()
  var by_route = parallel.filled_by(rolled.size, route => groups_on(route, rolled[route]))
  for route in 0..rolled.size {
    invariant are_shared_out(groups, rolled[..route])
    invariant by_route.size == rolled.size
      and every later in route..rolled.size { are_on(by_route[later], later, rolled[later]) }

    groups.append(replace(edit by_route[route], []))
  }

  groups
}

pub spec fn are_on_one_track(rolled: [Rolled]) -> Bool {
  every one in rolled {
    every other in rolled {
      if one is :swept(first) and other is :swept(second) { identical(first.track, second.track) }
    }
  }
}

spec fn are_on(groups: [Group], route: Int, rolled: [Rolled]) -> Bool {
  has_no_run_twice(groups)
    and has_every_run(groups, route, rolled)
    and every group in groups { group.route == route and group.is_from(rolled) }
}

fn groups_on(route: Int, rolled: [Rolled]) -> List<Group> {
  proved require are_on_one_track(rolled)
  claim are_on(result, route, rolled)

  (vehicles, motions) = runners(rolled)
  plans = convoy.group(motions.map(motion => motion.shape.pivots))
  groups = parallel.filled_by(plans.size, number => Group {
    route,
    vehicles: plans[number].map(i => vehicles[i]),
    convoy: Convoy(plans[number].map(i => motions[i])),
  })

  prove every g, group in groups {
    group.route == route
      and group.vehicles.size == plans[g].size
      and group.convoy.members.size == plans[g].size
  }

  prove every g, group in groups {
    every k, i in plans[g] {
      group.vehicles[k] == vehicles[i] and identical(group.convoy.members[k], motions[i])
    }
  }

  prove every i in 0..vehicles.size {
    any group in groups { group.vehicles.has(vehicles[i]) }
  }

  groups
}

// The numbers and motions of the vehicles that can run.
fn runners(rolled: [Rolled]) -> (List<Int>, List<Motion>) {
  claim are_runners(result.0, result.1, rolled)

  var vehicles = List<Int>(), motions = List<Motion>()
  for vehicle, each in rolled {
    :swept(motion) = each else continue
    vehicles.push(vehicle)
    motions.push(motion)
  }

  (vehicles, motions)
}

spec fn are_runners(vehicles: [Int], motions: [Motion], rolled: [Rolled]) -> Bool {
  vehicles.size == motions.size
    and (every i, vehicle in vehicles {
      0 <= vehicle < rolled.size
        and rolled[vehicle] is :swept(motion)
        and identical(motion, motions[i])
    })
    and (every i in 0..vehicles.size {
      every j in 0..i { vehicles[j] < vehicles[i] }
    })
    and every vehicle, each in rolled {
      if each is :swept(_) { vehicles.has(vehicle) }
    }
}

// The number of a run's group, and its place in that convoy.
pub fn place_of(groups: [Group], run: Run) -> (Int, Int)? {
  claim if result is some((number, member)) {
    0 <= number < groups.size
      and 0 <= member < groups[number].vehicles.size
      and groups[number].route == run.route
      and groups[number].vehicles[member] == run.vehicle
  }

  claim (result is not none)
    == any group in groups { group.route == run.route and group.vehicles.has(run.vehicle) }

  for number, group in groups {
    if group.route == run.route and group.vehicles.find(run.vehicle) is some(member) {
      return (number, member)
    }
  }

  none
}
