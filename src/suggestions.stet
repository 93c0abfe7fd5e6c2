// Says what the club could do about the tight spots: move an object, raise or lower it, or spread
// two routes apart.
import ./findings { Findings, Measurement }
import ./heights
import ./layout { Layer, Layout, Run }
import ./moves/remedy { Remedy }
import ./precision { Precision }
import ./room { has_room, short_of_room }
import ./shifts
import ./verdict { Outcome, TightSpot }

// Each `worst` is the spot that's short of the most room.
pub type Suggestion =
  | move(object: Int, remedy: Remedy, worst: TightSpot)
  | shift(object: Int, tenths: Int)
  | spread(routes: (Int, Int), worst: TightSpot)

// True if a tier passes an object that's been raised or lowered in the file.
spec fn passes_after(layout: Layout, layer: Layer, object: Int, tenths: Int) -> Bool {
  layout.objects.get(object)?.heights is some(own)
    and layout.extent(layer) returns _
    and heights.of_mm(layout.gap) returns _
    and shifts.clears_as_written(own, tenths, layout.extent(layer), heights.of_mm(layout.gap))
}

// True if it has each tier that's short of room from the object, of the first so many vehicles on a
// route.
spec fn has_all_short(
  layers: [Layer],
  object: Int,
  findings: Findings,
  required: F64,
  route: Int,
  vehicles: Int,
) -> Bool {
  every vehicle in 0..vehicles {
    run = Run { route, vehicle }
    findings.measurements(run) returns _ and every each in findings.measurements(run) {
      if each.neighbour == :object(object) { has_room(each, required) or layers.has(each.layer) }
    }
  }
}

// True if, after each shift, every tier on every route has room from the object or passes it.
pub spec fn are_sound(suggestions: [Suggestion], findings: Findings, layout: Layout) -> Bool {
  every suggestion in suggestions {
    if suggestion is :shift(object, tenths) {
      every route in 0..layout.routes.size {
        every vehicle in 0..layout.vehicles.size {
          run = Run { route, vehicle }
          findings.measurements(run) returns _ and every each in findings.measurements(run) {
            if each.neighbour == :object(object) {
              has_room(each, layout.gap) or passes_after(layout, each.layer, object, tenths)
            }
          }
        }
      }
    }
  }
}

// One for each object, and then each pair of routes, that bars any vehicle. If an object could be
// raised or lowered instead, that comes after its move.
pub fn suggest(
  findings: Findings,
  layout: Layout,
  outcomes: [List<Outcome>],
  precision: Precision,
) -> List<Suggestion> {
  claim are_sound(result, findings, layout)

  too_near = tiers_too_near(findings, layout)
  var suggestions = List<Suggestion>()
  for (cause, worst) in causes(outcomes) {
    invariant are_sound(suggestions, findings, layout)

    match cause {
      :routes(first, second) => suggestions.push(:spread((first, second), worst))
      :object(number) => {
        suggestions.push(
          :move(number, findings.remedies[number] else panic("it was measured"), worst)
        )
        if shift_for(layout, number, too_near[number], precision) is some(tenths) {
          suggestions.push(:shift(number, tenths))
        }
      }
    }
  }

  suggestions
}

// For each object, the tiers that it would bar if they didn't pass it. The searches for objects
// take no notice of heights, so after a shift the next survey finds just these again.
fn tiers_too_near(findings: Findings, layout: Layout) -> List<List<Layer>> {
  claim result.size == layout.objects.size
  claim every object, layers in result {
    layout.objects[object].heights is none or every route in 0..layout.routes.size {
      has_all_short(layers, object, findings, layout.gap, route, layout.vehicles.size)
    }
  }

  var layers = List.filled(layout.objects.size, List<Layer>())
  if layout.objects.all(object => object.heights is none) { return layers }

  for route in 0..layout.routes.size {
    for vehicle in 0..layout.vehicles.size {
      invariant layers.size == layout.objects.size and every object, listed in layers {
        has_all_short(listed, object, findings, layout.gap, route, vehicle)
          and every done in 0..route {
            has_all_short(listed, object, findings, layout.gap, done, layout.vehicles.size)
          }
      }

      found = findings.measurements(Run { route, vehicle })
      file_by_object(edit layers, short_of_room(layout.gap, found))
    }
  }

  layers
}

fn file_by_object(edit layers: List<List<Layer>>, found: [Measurement]) {
  claim layers.size == old layers.size and every object, listed in layers {
    (every layer in (old layers)[object] { listed.has(layer) }) and every each in found {
      if each.neighbour == :object(object) { listed.has(each.layer) }
    }
  }

  for each in found {
    if each.neighbour is :object(object) { layers[object].push(each.layer) }
  }
}

fn shift_for(layout: Layout, object: Int, too_near: [Layer], precision: Precision) -> Int? {
  claim if result is some(tenths) {
    every layer in too_near { passes_after(layout, layer, object, tenths) }
  }

  own = try layout.objects[object].heights
  barred = too_near.filter(layer => not layout.passes(layer, :object(object)))
  rails =
    barred.map(layer => layout.routes[layer.run.route].rails.high).max() else panic("it bars one")
  shifts.find(
    own,
    too_near.map(layer => layout.extent(layer)),
    rails,
    heights.of_mm(layout.gap),
    precision,
  )
}

// What the club could move. The lower-numbered route is first.
type Cause = object(Int) | routes(Int, Int)

// Each cause with its worst spot, in the order of the layout file.
fn causes(outcomes: [List<Outcome>]) -> List<(Cause, TightSpot)> {
  var worst = Map<Cause, TightSpot>()
  for route, on_route in outcomes {
    for outcome in on_route {
      :barred(spots) = outcome else continue
      for spot in spots {
        cause: Cause = match spot.obstacle {
          :object(object) => :object(object)
          :train(other) => :routes(min(route, other.route), max(route, other.route))
        }

        edit so_far = worst.get_or_insert(cause, spot)
        if spot.shortfall() > so_far.shortfall() { so_far = spot }
      }
    }
  }

  worst.map((cause, spot) => (cause, spot)).sorted_by(((cause, _)) => match cause {
    :object(number) => (0, number, 0)
    :routes(first, second) => (1, first, second)
  })
}
