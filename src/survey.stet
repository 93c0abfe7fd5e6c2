// The whole job. It rolls every vehicle along every route (roster.stet), finds what's near it
// (findings.stet), decides whether that bars it (verdict.stet) and says what to do about it
// (suggestions.stet).
import parallel
import ./findings { Findings }
import ./layout { Layout, Run }
import ./precision { Precision }
import ./roster { roll_all }
import ./steps { Step }
import ./suggestions { Suggestion, are_sound, suggest }
import ./verdict { Outcome, is_judged, lists_none_twice, outcome_for }

pub data Survey {
  // A list for each route, with an outcome for each vehicle.
  outcomes: List<List<Outcome>>,
  suggestions: List<Suggestion>,
  // What the moves and shifts were found in, and so have to be printed in.
  precision: Precision,
}

pub fn Survey.bars_anything(self) -> Bool {
  claim result != every on_route in @outcomes {
    every outcome in on_route { outcome is :approved | :kept_off }
  }

  @outcomes.any(route => route.any(outcome => outcome is :barred(_) | :misfit(_)))
}

pub fn Survey.new(layout: Layout, step: Step, precision: Precision = :tenths) -> Survey {
  // Each vehicle has an outcome on each route, and it follows from all that was found near it
  // there.
  claim result.outcomes.size == layout.routes.size
  claim every route, on_route in result.outcomes {
    on_route.size == layout.vehicles.size and every vehicle, outcome in on_route {
      is_judged(outcome, Findings(layout, step, roll_all(layout, step), precision), layout, Run {
        route,
        vehicle,
      })
    }
  }

  // Whatever was found, no obstacle is listed twice, and a vehicle is only kept off by the layout.
  claim every route, on_route in result.outcomes {
    every vehicle, outcome in on_route {
      (outcome is :kept_off) == layout.kept_off.has(Run { route, vehicle })
        and lists_none_twice(outcome)
    }
  }

  // An object that's raised or lowered as suggested bars nothing.
  claim are_sound(
    result.suggestions,
    Findings(layout, step, roll_all(layout, step), precision),
    layout,
  )

  rolled = roll_all(layout, step)
  findings = Findings(layout, step, rolled, precision)
  outcomes = parallel.filled_by(layout.routes.size, route => {
    List.filled_by(layout.vehicles.size, vehicle => {
      outcome_for(findings, layout, Run { route, vehicle })
    })
  })

  Survey { suggestions: suggest(findings, layout, outcomes, precision), outcomes, precision }
}
