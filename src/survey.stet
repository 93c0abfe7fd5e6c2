// Rolls every vehicle along every route, and finds what bars it.
import parallel
import ./layout { Layout }
import ./scenery { Solid }
import ./sweep { Approach, Sweep }
import ./track { Misfit }
import ./verdict { Reading, judge }

// Part of every allowance. It's twice the most that a gap differs from the plain version's.
const rounding = 0.01

// One vehicle on one route, by their numbers in the layout.
pub data Run { route: Int, vehicle: Int }

pub type Obstacle = object(Int)

// `needed` is the required gap plus the allowance.
pub data TightSpot { obstacle: Obstacle, approach: Approach, needed: F64 }

pub type Outcome = approved | barred(List<TightSpot>) | misfit(Misfit)

pub data Survey {
  // A list for each route, with an outcome for each vehicle.
  outcomes: List<List<Outcome>>,
}

pub fn Survey.bars_anything(self) -> Bool {
  @outcomes.any(route => route.any(outcome => outcome is :barred(_) | :misfit(_)))
}

// There's no approach if the vehicle stays at least the required gap and the allowance away.
data Measurement { obstacle: Obstacle, allowance: F64, approach: Approach? }

fn Measurement.reading(self) -> Reading {
  Reading { gap: @approach?.gap else F64.infinity(), allowance: @allowance }
}

type Rolled = swept(Sweep) | misfit(Misfit)

pub fn Survey.new(layout: Layout, step: F64) -> Survey {
  solids = parallel.map(layout.objects, object => Solid(object.form, step))
  runs = all_runs(layout)
  rolled = parallel.map(runs, run => roll(layout, run, step))
  outcomes = parallel.map(rolled, each_run => match each_run {
    :swept(sweep) => outcome_of(layout.gap, measure_scenery(layout.gap, sweep, solids))
    :misfit(reason) => Outcome.misfit(reason)
  })

  Survey { outcomes: outcomes.chunks(layout.vehicles.size).map(route => copy route) }
}

fn all_runs(layout: Layout) -> List<Run> {
  var runs = List<Run>()
  for route in 0..layout.routes.size {
    for vehicle in 0..layout.vehicles.size { runs.push(Run { route, vehicle }) }
  }

  runs
}

fn roll(layout: Layout, run: Run, step: F64) -> Rolled {
  track = layout.routes[run.route].track
  shape = layout.vehicles[run.vehicle].shape
  :swept(Sweep(track, shape, step) catch reason { return :misfit(reason) })
}

fn measure_scenery(required: F64, sweep: Sweep, solids: [Solid]) -> List<Measurement> {
  List.filled_by(solids.size, number => {
    solid = solids[number]
    allowance = sweep.steps.allowance + solid.allowance + rounding
    approach = sweep.nearest_point(solid.cloud, required + allowance + solid.radius)
    Measurement {
      obstacle: :object(number),
      allowance,
      approach: approach.map(found => Approach { ..found, gap: found.gap - solid.radius }),
    }
  })
}

// A barred vehicle's worst spot comes first.
fn outcome_of(required: F64, measurements: [Measurement]) -> Outcome {
  :barred(numbers) = judge(required, measurements.map(Measurement.reading)) else return :approved
  spots = numbers.map(number => {
    Measurement { obstacle, allowance, approach } = measurements[number]
    TightSpot {
      obstacle,
      approach: approach else panic("an infinite gap is wide enough"),
      needed: required + allowance,
    }
  })

  :barred(spots.sorted_by(spot => spot.approach.gap))
}
