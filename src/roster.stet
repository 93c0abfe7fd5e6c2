// Says which vehicles can run on each route, and shares out their tiers among convoys.
import parallel
import ./convoy { Convoy }
import ./layout { Layer, Layout, Run, Vehicle }
import ./motion { Motion }
import ./shape { Shape }
import ./steps { Misfit, Steps }

// A vehicle that can run has a motion for each tier.
pub type Rolled = swept(List<Motion>) | misfit(Misfit) | kept_off

// A convoy, and the tier that each member is.
pub data Group { route: Int, layers: List<Layer>, convoy: Convoy }

// True if it's kept off just when the layout says so, and is each tier of this vehicle on this
// route at this step.
spec fn is_rolled(rolled: Rolled, layout: Layout, step: F64, run: Run) -> Bool {
  (track, vehicle) = (layout.routes[run.route].track, layout.vehicles[run.vehicle])
  (rolled is :kept_off) == layout.kept_off.has(run)
    and if rolled is :swept(motions) {
      motions.size == max(vehicle.tiers.size, 1) and every tier, motion in motions {
        identical(motion.track, track)
          and is_shape_of(motion.shape, vehicle, tier)
          and motion.keeps_to(step)
          and Steps(track, vehicle.shape, step) returns whole
          and identical(motion.steps, whole)
      }
    } else {
      true
    }
}

spec fn is_shape_of(shape: Shape, vehicle: Vehicle, tier: Int) -> Bool {
  identical(shape.pivots, vehicle.shape.pivots)
    and identical(shape.overhang, vehicle.shape.overhang)
    and identical(shape.width, vehicle.tiers.get(tier)?.width else vehicle.shape.width)
}

// A list for each route, with an item for each vehicle.
pub fn roll_all(layout: read Layout, step: F64) -> List<List<Rolled>> {
  claim result.size == layout.routes.size
  claim every route, on_route in result {
    on_route.size == layout.vehicles.size and every vehicle, rolled in on_route {
      is_rolled(rolled, layout, step, Run { route, vehicle })
    }
  }

  parallel.filled_by(layout.routes.size, route => {
    parallel.filled_by(layout.vehicles.size, vehicle => roll(layout, Run { route, vehicle }, step))
  })
}

fn roll(layout: read Layout, run: Run, step: F64) -> Rolled {
  claim if 0 <= run.route < layout.routes.size and 0 <= run.vehicle < layout.vehicles.size {
    is_rolled(result, layout, step, run)
  }

  if layout.kept_off.has(run) { return :kept_off }

  track = layout.routes[run.route].track
  vehicle = layout.vehicles[run.vehicle]
  whole = Motion(track, vehicle.shape, step) catch reason { return :misfit(reason) }
  :swept(vehicle.widths().map(width => whole.with_width(width)))
}

// The motion of a tier, if its vehicle can run on the route that these are for.
pub spec fn motion_in(rolled: [Rolled], layer: Layer) -> Motion? {
  if 0 <= layer.run.vehicle < rolled.size
      and rolled[layer.run.vehicle] is :swept(motions)
      and 0 <= layer.tier < motions.size {
    motions[layer.tier]
  } else {
    none
  }
}

// True if each motion is that of the tier that it's down as.
spec fn are_from(layers: [Layer], motions: [Motion], route: Int, rolled: [Rolled]) -> Bool {
  layers.size == motions.size and every i, layer in layers {
    layer.run.route == route
      and motion_in(rolled, layer) is some(motion)
      and identical(motion, motions[i])
  }
}

spec fn Group.is_from(self, rolled: [Rolled]) -> Bool {
  are_from(@layers, @convoy.members, @route, rolled)
}

spec fn has_no_layer_twice(groups: [Group]) -> Bool {
  every g, group in groups {
    every h, other in groups {
      every i, layer in group.layers {
        every k, rival in other.layers {
          if layer == rival { g == h and i == k }
        }
      }
    }
  }
}

spec fn has_every_layer(groups: [Group], route: Int, rolled: [Rolled]) -> Bool {
  every layer: Layer {
    if layer.run.route == route and motion_in(rolled, layer) is not none {
      any group in groups { group.layers.has(layer) }
    }
  }
}

// True if each tier of each vehicle that can run on a route is in exactly one convoy there, and no
// other is.
pub spec fn are_shared_out(groups: [Group], rolled: [List<Rolled>]) -> Bool {
  has_no_layer_twice(groups)
    and (every group in groups {
      0 <= group.route < rolled.size and group.is_from(rolled[group.route])
    })
    and every route, on_route in rolled { has_every_layer(groups, route, on_route) }
}

// Shares out the tiers of the vehicles that can run on each route among convoys.
pub fn group(rolled: [List<Rolled>]) -> List<Group> {
  proved require every on_route in rolled { are_on_one_track(on_route) }
  claim are_shared_out(result, rolled)

  var groups = List<Group>()
  var by_route = parallel.filled_by(rolled.size, route => groups_on(route, rolled[route]))
  for route in 0..rolled.size {
    invariant are_shared_out(groups, rolled[..route])
    invariant by_route.size == rolled.size
      and every later in route..rolled.size { are_on(by_route[later], later, rolled[later]) }

    groups.append(replace(edit by_route[route], []))
  }

  groups
}

pub spec fn are_on_one_track(rolled: [Rolled]) -> Bool {
  every one: Layer {
    every other: Layer {
      if motion_in(rolled, one) is some(first) and motion_in(rolled, other) is some(second) {
        identical(first.track, second.track)
      }
    }
  }
}

spec fn are_on(groups: [Group], route: Int, rolled: [Rolled]) -> Bool {
  has_no_layer_twice(groups)
    and has_every_layer(groups, route, rolled)
    and every group in groups { group.route == route and group.is_from(rolled) }
}

fn groups_on(route: Int, rolled: [Rolled]) -> List<Group> {
  proved require are_on_one_track(rolled)
  claim are_on(result, route, rolled)

  (layers, motions) = runners(route, rolled)
  plans = convoy.group(motions.map(motion => motion.shape.pivots))
  groups = parallel.filled_by(plans.size, number => Group {
    route,
    layers: plans[number].map(i => layers[i]),
    convoy: Convoy(plans[number].map(i => motions[i])),
  })

  prove every g, group in groups {
    every k, i in plans[g] {
      group.layers[k] == layers[i] and identical(group.convoy.members[k], motions[i])
    }
  }

  prove every i in 0..layers.size {
    any group in groups { group.layers.has(layers[i]) }
  }

  groups
}

// The tiers of the vehicles that can run, and their motions.
fn runners(route: Int, rolled: [Rolled]) -> (List<Layer>, List<Motion>) {
  claim are_from(result.0, result.1, route, rolled)
  claim are_all_before(result.0, route, rolled, rolled.size, 0)

  var layers = List<Layer>(), motions = List<Motion>()
  for vehicle, each in rolled {
    :swept(tiers) = each else continue
    for tier, motion in tiers {
      invariant are_all_before(layers, route, rolled, vehicle, tier)

      layers.push(Layer { run: Run { route, vehicle }, tier })
      motions.push(motion)
    }
  }

  (layers, motions)
}

// True if it has each tier that comes before this one of this vehicle once, and no other.
spec fn are_all_before(
  layers: [Layer],
  route: Int,
  rolled: [Rolled],
  vehicle: Int,
  tier: Int,
) -> Bool {
  (every i in 0..layers.size {
    every j in 0..i { layers[j] != layers[i] }
  })
    and every layer: Layer {
      layers.has(layer)
        == (layer.run.route == route
          and motion_in(rolled, layer) is not none
          and (layer.run.vehicle < vehicle or layer.run.vehicle == vehicle and layer.tier < tier))
    }
}

// The number of a tier's group, and its place in that convoy.
pub fn place_of(groups: [Group], layer: Layer) -> (Int, Int)? {
  claim if result is some((number, member)) {
    0 <= number < groups.size
      and 0 <= member < groups[number].layers.size
      and groups[number].layers[member] == layer
  }

  claim (result is not none)
    == any group in groups { group.route == layer.run.route and group.layers.has(layer) }

  for number, group in groups {
    if group.route == layer.run.route and group.layers.find(layer) is some(member) {
      return (number, member)
    }
  }

  none
}
