// Rolls every vehicle along every route, and finds what bars it.
import parallel
import ./findings { Findings, Measurement }
import ./heights
import ./layout { Layer, Layout, Neighbour, Run }
import ./motion { Approach }
import ./moves/remedy { Remedy }
import ./precision { Precision }
import ./roster { roll_all }
import ./shifts
import ./steps { Misfit, Step }
import ./verdict { Reading, judge }

pub type Obstacle = object(Int) | train(Run)

fn obstacle_of(neighbour: Neighbour) -> Obstacle {
  match neighbour {
    :object(number) => :object(number)
    :train(layer) => :train(layer.run)
  }
}

// `tier` is the barred vehicle's, and `needed` is the required gap plus the allowance.
pub data TightSpot { obstacle: Obstacle, tier: Int, approach: Approach, needed: F64 }

pub fn TightSpot.shortfall(self) -> F64 { @needed - @approach.gap }

pub type Outcome = approved | barred(List<TightSpot>) | misfit(Misfit) | kept_off

// Each `worst` is the spot that's short of the most room.
pub type Suggestion =
  | move(object: Int, remedy: Remedy, worst: TightSpot)
  | shift(object: Int, tenths: Int)
  | spread(routes: (Int, Int), worst: TightSpot)

pub data Survey {
  // A list for each route, with an outcome for each vehicle.
  outcomes: List<List<Outcome>>,
  // One for each object, and then each pair of routes, that bars any vehicle. If an object could
  // be raised or lowered instead, that comes after its move.
  suggestions: List<Suggestion>,
  // What the moves and shifts were found in, and so have to be printed in.
  precision: Precision,
}

pub fn Survey.bars_anything(self) -> Bool {
  claim result != every on_route in @outcomes {
    every outcome in on_route { outcome is :approved | :kept_off }
  }

  @outcomes.any(route => route.any(outcome => outcome is :barred(_) | :misfit(_)))
}

spec fn lists_none_twice(outcome: Outcome) -> Bool {
  :barred(spots) = outcome else return true
  every i in 0..spots.size {
    every j in 0..spots.size { i == j or spots[i].obstacle != spots[j].obstacle }
  }
}

spec fn has_room(measurement: Measurement, required: F64) -> Bool {
  measurement.approach.gap >= required + measurement.allowance
}

spec fn is_named(spot: TightSpot, measurement: Measurement) -> Bool {
  match measurement.neighbour {
    :object(number) => spot.obstacle == :object(number)
    :train(layer) => spot.obstacle == :train(layer.run)
  }
}

// True if it's for the same object or train, and its gap is no greater.
spec fn stands_for(spot: TightSpot, measurement: Measurement) -> Bool {
  is_named(spot, measurement) and not (measurement.approach.gap < spot.approach.gap)
}

spec fn is_spot_for(spot: TightSpot, measurement: Measurement, required: F64) -> Bool {
  is_named(spot, measurement)
    and spot.tier == measurement.layer.tier
    and identical(spot.approach, measurement.approach)
    and identical(spot.needed, required + measurement.allowance)
}

spec fn is_passed(measurement: Measurement, layout: Layout) -> Bool {
  layout.passes(measurement.layer, measurement.neighbour) returns _
    and layout.passes(measurement.layer, measurement.neighbour)
}

spec fn bars(measurement: Measurement, layout: Layout) -> Bool {
  not is_passed(measurement, layout) and not has_room(measurement, layout.gap)
}

// Each tier of an approved vehicle has the gap and the allowance from everything that it doesn't
// pass over or under, and so touches nothing. A barred one has a spot for each other thing, with
// the smallest of its tiers' gaps, and no more.
spec fn follows_from(outcome: Outcome, layout: Layout, found: [Measurement]) -> Bool {
  required = layout.gap
  match outcome {
    :approved => every each in found {
      is_passed(each, layout)
        or has_room(each, required)
          and if 0.0 <= required <= 1e6 {
            each.approach.gap > 0.0 and each.approach.gap >= required
          } else {
            true
          }
    }
    :barred(spots) => spots.size > 0
      and (every each in found {
        if bars(each, layout) {
          any spot in spots { stands_for(spot, each) }
        }
      })
      and every spot in spots {
        any each in found { bars(each, layout) and is_spot_for(spot, each, required) }
      }
    :misfit(_) | :kept_off => false
  }
}

spec fn is_judged(outcome: Outcome, findings: Findings, layout: Layout, run: Run) -> Bool {
  match findings.rolled[run.route][run.vehicle] {
    :swept(_) => findings.measurements(run) returns _
      and follows_from(outcome, layout, findings.measurements(run))
    :misfit(reason) => outcome is :misfit(given) and identical(given, reason)
    :kept_off => outcome is :kept_off
  }
}

// True if a tier passes an object that's been raised or lowered in the file.
spec fn passes_after(layout: Layout, layer: Layer, object: Int, tenths: Int) -> Bool {
  layout.objects.get(object)?.heights is some(own)
    and layout.extent(layer) returns _
    and heights.of_mm(layout.gap) returns _
    and shifts.clears_as_written(own, tenths, layout.extent(layer), heights.of_mm(layout.gap))
}

// True if it has each tier that's short of room from the object, of the first so many vehicles on a
// route.
spec fn has_all_short(
  layers: [Layer],
  object: Int,
  findings: Findings,
  required: F64,
  route: Int,
  vehicles: Int,
) -> Bool {
  every vehicle in 0..vehicles {
    run = Run { route, vehicle }
    findings.measurements(run) returns _ and every each in findings.measurements(run) {
      if each.neighbour == :object(object) { has_room(each, required) or layers.has(each.layer) }
    }
  }
}

// True if, after each shift, every tier on every route has room from the object or passes it.
spec fn are_sound(suggestions: [Suggestion], findings: Findings, layout: Layout) -> Bool {
  every suggestion in suggestions {
    if suggestion is :shift(object, tenths) {
      every route in 0..layout.routes.size {
        every vehicle in 0..layout.vehicles.size {
          run = Run { route, vehicle }
          findings.measurements(run) returns _ and every each in findings.measurements(run) {
            if each.neighbour == :object(object) {
              has_room(each, layout.gap) or passes_after(layout, each.layer, object, tenths)
            }
          }
        }
      }
    }
  }
}

pub fn Survey.new(layout: Layout, step: Step, precision: Precision = :tenths) -> Survey {
  // Each vehicle has an outcome on each route, and it follows from all that was found near it
  // there.
  claim result.outcomes.size == layout.routes.size
  claim every route, on_route in result.outcomes {
    on_route.size == layout.vehicles.size and every vehicle, outcome in on_route {
      is_judged(outcome, Findings(layout, step, roll_all(layout, step), precision), layout, Run {
        route,
        vehicle,
      })
    }
  }

  // Whatever was found, no obstacle is listed twice, and a vehicle is only kept off by the layout.
  claim every route, on_route in result.outcomes {
    every vehicle, outcome in on_route {
      (outcome is :kept_off) == layout.kept_off.has(Run { route, vehicle })
        and lists_none_twice(outcome)
    }
  }

  // An object that's raised or lowered as suggested bars nothing.
  claim are_sound(
    result.suggestions,
    Findings(layout, step, roll_all(layout, step), precision),
    layout,
  )

  rolled = roll_all(layout, step)
  findings = Findings(layout, step, rolled, precision)
  outcomes = parallel.filled_by(layout.routes.size, route => {
    List.filled_by(layout.vehicles.size, vehicle => {
      outcome_for(findings, layout, Run { route, vehicle })
    })
  })

  Survey { suggestions: suggest(findings, layout, outcomes, precision), outcomes, precision }
}

fn outcome_for(findings: Findings, layout: Layout, run: Run) -> Outcome {
  claim if 0 <= run.route < findings.rolled.size
      and 0 <= run.vehicle < findings.rolled[run.route].size {
    is_judged(result, findings, layout, run)
  }

  claim lists_none_twice(result)

  match findings.rolled[run.route][run.vehicle] {
    :swept(_) => outcome_of(layout, findings.measurements(run))
    :misfit(reason) => :misfit(reason)
    :kept_off => :kept_off
  }
}

fn reading_of(measurement: Measurement) -> Reading {
  Reading { gap: measurement.approach.gap, allowance: measurement.allowance }
}

// A barred vehicle's worst spot comes first.
fn outcome_of(layout: Layout, measurements: [Measurement]) -> Outcome {
  proved require every each in measurements { 0.001 <= each.allowance <= 1e9 }
  claim follows_from(result, layout, measurements)
  claim lists_none_twice(result)

  spots = nearest_of_each(tight_spots(layout, measurements))
  if spots.is_empty() { return :approved }

  :barred(spots.sorted_by(spot => (spot.approach.gap, order_of(spot.obstacle))))
}

// Those that are short of room on the plan, whatever their heights.
fn short_of_room(required: F64, measurements: [Measurement]) -> List<Measurement> {
  proved require every each in measurements { 0.001 <= each.allowance <= 1e9 }
  claim every each in measurements {
    has_room(each, required) or any short in result { identical(short, each) }
  }

  claim every short in result {
    not has_room(short, required) and any each in measurements { identical(short, each) }
  }

  :barred(numbers) = judge(required, measurements.map(reading_of)) else return []
  numbers.map(number => measurements[number])
}

// A spot for each tier and each thing that's too near it, unless the tier passes over or under.
fn tight_spots(layout: Layout, measurements: [Measurement]) -> List<TightSpot> {
  proved require every each in measurements { 0.001 <= each.allowance <= 1e9 }
  claim every each in measurements {
    if bars(each, layout) {
      any spot in result { is_spot_for(spot, each, layout.gap) }
    }
  }

  claim every spot in result {
    any each in measurements { bars(each, layout) and is_spot_for(spot, each, layout.gap) }
  }

  var spots = List<TightSpot>()
  for short in short_of_room(layout.gap, measurements) {
    Measurement { layer, neighbour, allowance, approach } = short
    if layout.passes(layer, neighbour) { continue }

    needed = layout.gap + allowance
    spots.push(TightSpot { obstacle: obstacle_of(neighbour), tier: layer.tier, approach, needed })
  }

  spots
}

spec fn is_as_near(spot: TightSpot, other: TightSpot) -> Bool {
  spot.obstacle == other.obstacle and not (other.approach.gap < spot.approach.gap)
}

// Of the spots that several tiers have for one obstacle, only the one with the smallest gap is
// kept.
fn nearest_of_each(spots: [TightSpot]) -> List<TightSpot> {
  claim every i in 0..result.size {
    every j in 0..i { result[j].obstacle != result[i].obstacle }
  }

  claim every kept in result {
    any spot in spots { identical(spot, kept) }
  }

  claim every spot in spots {
    any kept in result { is_as_near(kept, spot) }
  }

  var nearest = Map<Obstacle, TightSpot>()
  for at, spot in spots {
    invariant every obstacle, kept in nearest {
      kept.obstacle == obstacle and any done in spots[..at] { identical(done, kept) }
    }

    invariant every done in spots[..at] {
      nearest.get(done.obstacle) is some(kept) and is_as_near(kept, done)
    }

    edit so_far = nearest.get_or_insert(spot.obstacle, spot)
    if spot.approach.gap < so_far.approach.gap { so_far = spot }
  }

  nearest.values()
}

// Objects come before trains, and each are in the order of the layout file.
fn order_of(obstacle: Obstacle) -> (Int, Int) {
  match obstacle {
    :object(number) => (-1, number)
    :train(run) => (run.route, run.vehicle)
  }
}

fn suggest(
  findings: Findings,
  layout: Layout,
  outcomes: [List<Outcome>],
  precision: Precision,
) -> List<Suggestion> {
  claim are_sound(result, findings, layout)

  too_near = tiers_too_near(findings, layout)
  var suggestions = List<Suggestion>()
  for (cause, worst) in causes(outcomes) {
    invariant are_sound(suggestions, findings, layout)

    match cause {
      :routes(first, second) => suggestions.push(:spread((first, second), worst))
      :object(number) => {
        suggestions.push(
          :move(number, findings.remedies[number] else panic("it was measured"), worst)
        )
        if shift_for(layout, number, too_near[number], precision) is some(tenths) {
          suggestions.push(:shift(number, tenths))
        }
      }
    }
  }

  suggestions
}

// For each object, the tiers that it would bar if they didn't pass it. The searches for objects
// take no notice of heights, so after a shift the next survey finds just these again.
fn tiers_too_near(findings: Findings, layout: Layout) -> List<List<Layer>> {
  claim result.size == layout.objects.size
  claim every object, layers in result {
    layout.objects[object].heights is none or every route in 0..layout.routes.size {
      has_all_short(layers, object, findings, layout.gap, route, layout.vehicles.size)
    }
  }

  var layers = List.filled(layout.objects.size, List<Layer>())
  if layout.objects.all(object => object.heights is none) { return layers }

  for route in 0..layout.routes.size {
    for vehicle in 0..layout.vehicles.size {
      invariant layers.size == layout.objects.size and every object, listed in layers {
        has_all_short(listed, object, findings, layout.gap, route, vehicle)
          and every done in 0..route {
            has_all_short(listed, object, findings, layout.gap, done, layout.vehicles.size)
          }
      }

      found = findings.measurements(Run { route, vehicle })
      file_by_object(edit layers, short_of_room(layout.gap, found))
    }
  }

  layers
}

fn file_by_object(edit layers: List<List<Layer>>, found: [Measurement]) {
  claim layers.size == old layers.size and every object, listed in layers {
    (every layer in (old layers)[object] { listed.has(layer) }) and every each in found {
      if each.neighbour == :object(object) { listed.has(each.layer) }
    }
  }

  for each in found {
    if each.neighbour is :object(object) { layers[object].push(each.layer) }
  }
}

fn shift_for(layout: Layout, object: Int, too_near: [Layer], precision: Precision) -> Int? {
  claim if result is some(tenths) {
    every layer in too_near { passes_after(layout, layer, object, tenths) }
  }

  own = try layout.objects[object].heights
  barred = too_near.filter(layer => not layout.passes(layer, :object(object)))
  rails =
    barred.map(layer => layout.routes[layer.run.route].rails.high).max() else panic("it bars one")
  shifts.find(
    own,
    too_near.map(layer => layout.extent(layer)),
    rails,
    heights.of_mm(layout.gap),
    precision,
  )
}

// What the club could move. The lower-numbered route is first.
type Cause = object(Int) | routes(Int, Int)

// Each cause with its worst spot, in the order of the layout file.
fn causes(outcomes: [List<Outcome>]) -> List<(Cause, TightSpot)> {
  var worst = Map<Cause, TightSpot>()
  for route, on_route in outcomes {
    for outcome in on_route {
      :barred(spots) = outcome else continue
      for spot in spots {
        cause: Cause = match spot.obstacle {
          :object(object) => :object(object)
          :train(other) => :routes(min(route, other.route), max(route, other.route))
        }

        edit so_far = worst.get_or_insert(cause, spot)
        if spot.shortfall() > so_far.shortfall() { so_far = spot }
      }
    }
  }

  worst.map((cause, spot) => (cause, spot)).sorted_by(((cause, _)) => match cause {
    :object(number) => (0, number, 0)
    :routes(first, second) => (1, first, second)
  })
}
