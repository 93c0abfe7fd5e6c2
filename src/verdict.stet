// Decides whether a vehicle may use a route, from all that was found near it there. It's barred by
// whatever is short of room on the plan, unless the tier passes over or under that.
import ./findings { Findings, Measurement }
import ./layout { Layout, Neighbour, Run }
import ./motion { Approach }
import ./room { has_room, short_of_room }
import ./steps { Misfit }

pub type Obstacle = object(Int) | train(Run)

fn obstacle_of(neighbour: Neighbour) -> Obstacle {
  match neighbour {
    :object(number) => :object(number)
    :train(layer) => :train(layer.run)
  }
}

// `tier` is the barred vehicle's, and `needed` is the required gap plus the allowance.
pub data TightSpot { obstacle: Obstacle, tier: Int, approach: Approach, needed: F64 }

pub fn TightSpot.shortfall(self) -> F64 { @needed - @approach.gap }

pub type Outcome = approved | barred(List<TightSpot>) | misfit(Misfit) | kept_off

pub spec fn lists_none_twice(outcome: Outcome) -> Bool {
  :barred(spots) = outcome else return true
  every i in 0..spots.size {
    every j in 0..spots.size { i == j or spots[i].obstacle != spots[j].obstacle }
  }
}

spec fn is_named(spot: TightSpot, measurement: Measurement) -> Bool {
  match measurement.neighbour {
    :object(number) => spot.obstacle == :object(number)
    :train(layer) => spot.obstacle == :train(layer.run)
  }
}

// True if it's for the same object or train, and its gap is no greater.
spec fn stands_for(spot: TightSpot, measurement: Measurement) -> Bool {
  is_named(spot, measurement) and not (measurement.approach.gap < spot.approach.gap)
}

spec fn is_spot_for(spot: TightSpot, measurement: Measurement, required: F64) -> Bool {
  is_named(spot, measurement)
    and spot.tier == measurement.layer.tier
    and identical(spot.approach, measurement.approach)
    and identical(spot.needed, required + measurement.allowance)
}

spec fn is_passed(measurement: Measurement, layout: Layout) -> Bool {
  layout.passes(measurement.layer, measurement.neighbour) returns _
    and layout.passes(measurement.layer, measurement.neighbour)
}

spec fn bars(measurement: Measurement, layout: Layout) -> Bool {
  not is_passed(measurement, layout) and not has_room(measurement, layout.gap)
}

// Each tier of an approved vehicle has the gap and the allowance from everything that it doesn't
// pass over or under, and so touches nothing. A barred one has a spot for each other thing, with
// the smallest of its tiers' gaps, and no more.
spec fn follows_from(outcome: Outcome, layout: Layout, found: [Measurement]) -> Bool {
  required = layout.gap
  match outcome {
    :approved => every each in found {
      is_passed(each, layout)
        or has_room(each, required)
          and if 0.0 <= required <= 1e6 {
            each.approach.gap > 0.0 and each.approach.gap >= required
          } else {
            true
          }
    }
    :barred(spots) => spots.size > 0
      and (every each in found {
        if bars(each, layout) {
          any spot in spots { stands_for(spot, each) }
        }
      })
      and every spot in spots {
        any each in found { bars(each, layout) and is_spot_for(spot, each, required) }
      }
    :misfit(_) | :kept_off => false
  }
}

pub spec fn is_judged(outcome: Outcome, findings: Findings, layout: Layout, run: Run) -> Bool {
  match findings.rolled[run.route][run.vehicle] {
    :swept(_) => findings.measurements(run) returns _
      and follows_from(outcome, layout, findings.measurements(run))
    :misfit(reason) => outcome is :misfit(given) and identical(given, reason)
    :kept_off => outcome is :kept_off
  }
}

pub fn outcome_for(findings: Findings, layout: Layout, run: Run) -> Outcome {
  claim if 0 <= run.route < findings.rolled.size
      and 0 <= run.vehicle < findings.rolled[run.route].size {
    is_judged(result, findings, layout, run)
  }

  claim lists_none_twice(result)

  match findings.rolled[run.route][run.vehicle] {
    :swept(_) => outcome_of(layout, findings.measurements(run))
    :misfit(reason) => :misfit(reason)
    :kept_off => :kept_off
  }
}

// A barred vehicle's worst spot comes first.
fn outcome_of(layout: Layout, measurements: [Measurement]) -> Outcome {
  proved require every each in measurements { 0.001 <= each.allowance <= 1e9 }
  claim follows_from(result, layout, measurements)
  claim lists_none_twice(result)

  spots = nearest_of_each(tight_spots(layout, measurements))
  if spots.is_empty() { return :approved }

  :barred(spots.sorted_by(spot => (spot.approach.gap, order_of(spot.obstacle))))
}

// A spot for each tier and each thing that's too near it, unless the tier passes over or under.
fn tight_spots(layout: Layout, measurements: [Measurement]) -> List<TightSpot> {
  proved require every each in measurements { 0.001 <= each.allowance <= 1e9 }
  claim every each in measurements {
    if bars(each, layout) {
      any spot in result { is_spot_for(spot, each, layout.gap) }
    }
  }

  claim every spot in result {
    any each in measurements { bars(each, layout) and is_spot_for(spot, each, layout.gap) }
  }

  var spots = List<TightSpot>()
  for short in short_of_room(layout.gap, measurements) {
    Measurement { layer, neighbour, allowance, approach } = short
    if layout.passes(layer, neighbour) { continue }

    needed = layout.gap + allowance
    spots.push(TightSpot { obstacle: obstacle_of(neighbour), tier: layer.tier, approach, needed })
  }

  spots
}

spec fn is_as_near(spot: TightSpot, other: TightSpot) -> Bool {
  spot.obstacle == other.obstacle and not (other.approach.gap < spot.approach.gap)
}

// Of the spots that several tiers have for one obstacle, only the one with the smallest gap is
// kept.
fn nearest_of_each(spots: [TightSpot]) -> List<TightSpot> {
  claim every i in 0..result.size {
    every j in 0..i { result[j].obstacle != result[i].obstacle }
  }

  claim every kept in result {
    any spot in spots { identical(spot, kept) }
  }

  claim every spot in spots {
    any kept in result { is_as_near(kept, spot) }
  }

  var nearest = Map<Obstacle, TightSpot>()
  for at, spot in spots {
    invariant every obstacle, kept in nearest {
      kept.obstacle == obstacle and any done in spots[..at] { identical(done, kept) }
    }

    invariant every done in spots[..at] {
      nearest.get(done.obstacle) is some(kept) and is_as_near(kept, done)
    }

    edit so_far = nearest.get_or_insert(spot.obstacle, spot)
    if spot.approach.gap < so_far.approach.gap { so_far = spot }
  }

  nearest.values()
}

// Objects come before trains, and each are in the order of the layout file.
fn order_of(obstacle: Obstacle) -> (Int, Int) {
  match obstacle {
    :object(number) => (-1, number)
    :train(run) => (run.route, run.vehicle)
  }
}
