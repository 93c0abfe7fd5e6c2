// The slow model of a survey. It seats every position, and measures every tier against every point
// and every other train.
import ./fixtures { spots_in }
import ./geometry { Point, Rectangle }
import ./layout { Layout, Run }
import ./motion { Motion }
import ./plain
import ./samples { tolerance }
import ./survey { Survey }
import ./verdict { Obstacle, Outcome, TightSpot }

pub fn expect_all_listed(plan: Layout, step: F64) {
  outcomes = Survey(plan, step).outcomes
  sweeps = sweeps_of(plan, step, outcomes)
  for sweep in sweeps {
    outcome = outcomes[sweep.run.route][sweep.run.vehicle]
    spots = spots_in(outcome)
    expect (outcome is :approved) == spots.is_empty()
    for number in 0..plan.objects.size { expect_object_listed(spots, plan, step, sweep, number) }
    for other in sweeps { expect_train_listed(spots, plan, sweep, other) }
    for spot in spots {
      if spot.obstacle is :train(run) { expect sweeps.any(other => other.run == run) }
    }
  }
}

// A vehicle that can run on a route, at every tested position.
pub data Sweep { run: Run, motion: Motion, bodies: List<Rectangle> }

pub fn sweeps_of(plan: read Layout, step: F64, outcomes: [List<Outcome>]) -> List<Sweep> {
  var sweeps = List<Sweep>()
  for route in 0..plan.routes.size {
    for vehicle in 0..plan.vehicles.size {
      (run, outcome) = (Run { route, vehicle }, outcomes[route][vehicle])
      expect (outcome is :kept_off) == plan.kept_off.has(run)
      if outcome is :kept_off { continue }

      motion = Motion(plan.routes[route].track, plan.vehicles[vehicle].shape, step) catch reason {
        expect outcome == :misfit(reason)
        continue
      }

      bodies = List.filled_by(motion.steps.count + 1, i => motion.body(i))
      sweeps.push(Sweep { run, motion, bodies })
    }
  }

  sweeps
}

fn expect_object_listed(spots: [TightSpot], plan: Layout, step: F64, sweep: Sweep, number: Int) {
  (on_plan, needed) = tier_gaps(plan, step, sweep, number)
  var gaps = on_plan
  for tier, slab in plain.slabs_of(plan, sweep.run) {
    if plain.pass(slab, plain.slab_of(plan.objects[number]), plan.gap) {
      gaps[tier] = F64.infinity()
    }
  }

  expect_tier_listed(spots, :object(number), gaps, needed)
}

// The gap on the plan from each tier to an object, and the gap that they all need.
pub fn tier_gaps(plan: Layout, step: F64, sweep: Sweep, number: Int) -> (List<F64>, F64) {
  var points = List<Point>(), radius = 0.0, allowance = 0.0
  match plan.objects[number].form {
    :post(centre, size) => (points, radius) = ([centre], size)
    :points(scan) => points = scan.pieces.flatten().map(dot => dot.point())
    :edge(line) => {
      for k in 1..line.size {
        points.append(plain.points_along(line[k - 1], line[k], step))
      }

      allowance = step / 2.0
    }
  }

  gaps = plain.slabs_of(plan, sweep.run).map(slab => {
    var gap = F64.infinity()
    for body in sweep.bodies {
      for point in points { gap = min(gap, slab.of_body(body).gap_to(point) - radius) }
    }

    gap
  })

  (gaps, plan.gap + sweep.motion.steps.allowance + 0.01 + allowance)
}

fn expect_train_listed(spots: [TightSpot], plan: Layout, sweep: Sweep, other: Sweep) {
  (one, two) = (sweep.motion, other.motion)
  needed = plan.gap + one.steps.allowance + two.steps.allowance + 0.01
  if plan.exclusive.has((sweep.run.route, other.run.route)) {
    return expect_listed(spots, :train(other.run), F64.infinity(), needed)
  }

  lap = if one.track.is_loop { one.track.length } else { F64.infinity() }
  following = if sweep.run.route == other.run.route {
    max(
      diagonal(sweep.bodies[0]) + diagonal(other.bodies[0]),
      one.track.sharp_turns.shortest_length - one.shape.pivots - two.shape.pivots,
    ) - (one.steps.spacing + two.steps.spacing)
  } else {
    0.0
  }

  (slabs, others) = (plain.slabs_of(plan, sweep.run), plain.slabs_of(plan, other.run))
  var gaps = List.filled(slabs.size, F64.infinity())
  for i, body in sweep.bodies {
    for k, passing in other.bodies {
      apart = (one.middle(i) - two.middle(k)).abs()
      if min(apart, (lap - apart).abs()) < following { continue }
      if body.separation(passing) >= needed + 1.0 { continue }

      for tier, slab in slabs {
        for rival in others {
          (ours, theirs) = (slab.of_body(body), rival.of_body(passing))
          if not plain.pass(slab, rival, plan.gap) and ours.separation(theirs) < gaps[tier] {
            gaps[tier] = min(gaps[tier], plain.body_gap(ours, theirs))
          }
        }
      }
    }
  }

  expect_tier_listed(spots, :train(other.run), gaps, needed)
}

pub fn diagonal(body: Rectangle) -> F64 { 2.0 * body.half_length.hypot(body.half_width) }

// `gaps` has one for each tier, which is infinite if it passes. The spot names a tier that's
// nearest.
fn expect_tier_listed(spots: [TightSpot], obstacle: Obstacle, gaps: [F64], needed: F64) {
  smallest = gaps.min() else panic("there's a tier")
  expect_listed(spots, obstacle, smallest, needed)
  if spots.first_where(spot => spot.obstacle == obstacle) is some(spot) {
    expect gaps[spot.tier].is_near(spot.approach.gap, tolerance)
  }
}

fn expect_listed(spots: [TightSpot], obstacle: Obstacle, gap: F64, needed: F64) {
  match spots.filter(spot => spot.obstacle == obstacle) {
    [] => expect gap > needed - tolerance
    [spot] => expect spot.approach.gap.is_near(gap, tolerance) and spot.needed.is_near(needed, 1e-9)
    else => panic("it's listed twice")
  }
}
