// A club's layout: its vehicles, routes and scenery, and which of them pass over or under which.
import ./geometry { Point }
import ./heights { Extent, Height, Heights, baseboard, is_enough }
import ./scan { Scan }
import ./shape { Shape }
import ./track { Track }

// The vector loops keep their precision up to this far from the origin.
pub const max_coordinate = 1_000_000.0

// A slice of a vehicle, of its full length. It starts at the rails, or at the top of the one
// before.
pub data Tier { name: Text, top: Height, width: F64 }

pub data Vehicle { name: Text, shape: Shape, tiers: List<Tier> = [] }

// A vehicle that has no tiers is measured as if it had one, of its full width.
pub fn Vehicle.widths(self) -> List<F64> {
  if @tiers.is_empty() { [@shape.width] } else { @tiers.map(tier => tier.width) }
}

pub data Route { name: Text, track: Track, rails: Heights = baseboard }

pub type Form =
  | post(centre: Point, radius: F64)
  | edge(List<Point>)  // each point is joined to the next
  | points(Scan)       // there's nothing between them

// An object with no heights is at every height.
pub data Object { name: Text, form: Form, heights: Heights? = none }

// One vehicle on one route, by their numbers in the layout.
pub data Run { route: Int, vehicle: Int }

// One tier of a vehicle on a route. The lowest is number 0.
pub data Layer { run: Run, tier: Int }

pub data Layout {
  gap: F64,
  vehicles: List<Vehicle> = [],
  routes: List<Route> = [],
  objects: List<Object> = [],
  kept_off: Set<Run> = Set(),
  // The pairs of routes that never both have a train, each way round. A route that has only one
  // train at a time is paired with itself.
  exclusive: Set<(Int, Int)> = Set(),
}

// True if part of a tier may be at this height, wherever its rails are on a gradient.
spec fn Layout.may_fill(self, layer: Layer, height: Int) -> Bool {
  route = @routes.get(layer.run.route) else return false
  vehicle = @vehicles.get(layer.run.vehicle) else return false
  any rail in route.rails.low..=route.rails.high {
    if vehicle.tiers.size == 0 {
      rail <= height
    } else {
      vehicle.tiers.get(layer.tier) is some(tier)
        and (vehicle.tiers.get(layer.tier - 1)?.top else 0) <= height - rail <= tier.top
    }
  }
}

spec fn Layout.may_meet(self, neighbour: Neighbour, height: Int) -> Bool {
  match neighbour {
    :object(number) => @objects.get(number) is some(object)
      and not (object.heights is some(own) and (height < own.low or height > own.high))
    :train(layer) => @may_fill(layer, height)
  }
}

// The heights that a tier may take up.
pub fn Layout.extent(self, layer: Layer) -> Extent {
  claim every height: Int {
    if @may_fill(layer, height) { result.has(height) }
  }

  (rails, tiers) = (@routes[layer.run.route].rails, @vehicles[layer.run.vehicle].tiers)
  if tiers.is_empty() { return Extent { low: rails.low, high: none } }

  bottom = if layer.tier == 0 { 0 } else { tiers[layer.tier - 1].top }
  Extent { low: rails.low + bottom, high: rails.high + tiers[layer.tier].top }
}

// What a tier can come near: an object, or one tier of a train.
pub type Neighbour = object(Int) | train(Layer)

// True if a tier has room over or under something, so that their gap on the plan doesn't matter.
pub fn Layout.passes(self, layer: Layer, neighbour: Neighbour) -> Bool {
  // Every part of one then has the gap above or below every part of the other, and doesn't touch
  // it.
  claim every here: Int {
    every there: Int {
      if result and @may_fill(layer, here) and @may_meet(neighbour, there) {
        is_enough((here - there).abs(), heights.of_mm(@gap))
      }
    }
  }

  other = match neighbour {
    :object(number) => (@objects[number].heights else return false).extent()
    :train(train) => @extent(train)
  }

  @extent(layer).passes(other, heights.of_mm(@gap))
}
