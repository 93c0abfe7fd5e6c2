// Rolls every vehicle along every route, and finds what bars it.
import parallel
import ./findings { Findings, Measurement, Obstacle }
import ./layout { Layout, Run }
import ./motion { Approach }
import ./moves { Remedy }
import ./roster { roll_all }
import ./track { Misfit, Step }
import ./verdict { Reading, judge }

// `needed` is the required gap plus the allowance.
pub data TightSpot { obstacle: Obstacle, approach: Approach, needed: F64 }

pub fn TightSpot.shortfall(self) -> F64 { @needed - @approach.gap }

pub type Outcome = approved | barred(List<TightSpot>) | misfit(Misfit) | kept_off

// Each `worst` is the spot that's short of the most room.
pub type Suggestion =
  | move(object: Int, remedy: Remedy, worst: TightSpot)
  | spread(routes: (Int, Int), worst: TightSpot)

pub data Survey {
  // A list for each route, with an outcome for each vehicle.
  outcomes: List<List<Outcome>>,
  // One for each object, and then each pair of routes, that bars any vehicle.
  suggestions: List<Suggestion>,
}

pub fn Survey.bars_anything(self) -> Bool {
  @outcomes.any(route => route.any(outcome => outcome is :barred(_) | :misfit(_)))
}

pub fn Survey.new(layout: Layout, step: Step) -> Survey {
  rolled = roll_all(layout, step)
  findings = Findings(layout, step, rolled)
  outcomes = parallel.filled_by(layout.routes.size, route => {
    List.filled_by(layout.vehicles.size, vehicle => {
      outcome_for(findings, layout.gap, Run { route, vehicle })
    })
  })

  Survey {
    suggestions: causes(outcomes).map(((cause, worst)) => match cause {
      :routes(first, second) => Suggestion.spread((first, second), worst)
      :object(number) =>
        Suggestion.move(number, findings.remedies[number] else panic("it was measured"), worst)
    }),
    outcomes,
  }
}

fn outcome_for(findings: Findings, required: F64, run: Run) -> Outcome {
  match findings.rolled[run.route][run.vehicle] {
    :swept(_) => outcome_of(required, findings.measurements(run))
    :misfit(reason) => :misfit(reason)
    :kept_off => :kept_off
  }
}

fn reading_of(measurement: Measurement) -> Reading {
  Reading { gap: measurement.approach.gap, allowance: measurement.allowance }
}

// A barred vehicle's worst spot comes first.
fn outcome_of(required: F64, measurements: [Measurement]) -> Outcome {
  :barred(numbers) = judge(required, measurements.map(reading_of)) else return :approved
  spots = numbers.map(number => {
    Measurement { obstacle, allowance, approach } = measurements[number]
    TightSpot { obstacle, approach, needed: required + allowance }
  })

  :barred(spots.sorted_by(spot => (spot.approach.gap, order_of(spot.obstacle))))
}

// Objects come before trains, and each are in the order of the layout file.
fn order_of(obstacle: Obstacle) -> (Int, Int) {
  match obstacle {
    :object(number) => (-1, number)
    :train(run) => (run.route, run.vehicle)
  }
}

// What the club could move. The lower-numbered route is first.
type Cause = object(Int) | routes(Int, Int)

// Each cause with its worst spot, in the order of the layout file.
fn causes(outcomes: [List<Outcome>]) -> List<(Cause, TightSpot)> {
  var worst = Map<Cause, TightSpot>()
  for route, on_route in outcomes {
    for outcome in on_route {
      :barred(spots) = outcome else continue
      for spot in spots {
        cause: Cause = match spot.obstacle {
          :object(object) => :object(object)
          :train(other) => :routes(min(route, other.route), max(route, other.route))
        }

        edit so_far = worst.get_or_insert(cause, spot)
        if spot.shortfall() > so_far.shortfall() { so_far = spot }
      }
    }
  }

  worst.map((cause, spot) => (cause, spot)).sorted_by(((cause, _)) => match cause {
    :object(number) => (0, number, 0)
    :routes(first, second) => (1, first, second)
  })
}
