// Raises and lowerings, as a whole survey suggests them. moves/moves.tests has the moves.
import random
import ./fixtures { expect_none_bars, framed }
import ./heights { Heights }
import ./plain { Slab }
import ./plain_shifts { plain_shift, plain_whole_shift }
import ./plain_survey { sweeps_of, tier_gaps }
import ./reader
import ./samples { any_size, any_tall_layout, tolerance }
import ./survey { Survey }

fn shifts_in(text: Str) -> List<Int> {
  Survey(reader.parse(text), 0.25).suggestions.filter_map(suggestion => {
    if suggestion is :shift(_, tenths) { tenths } else { none }
  })
}

test "a shift goes by the highest rails of just the routes where the object bars a vehicle" {
  text = framed + "post lamp 250 0 radius 1\nheight lamp 5 to 20\n"
  expect shifts_in(text + "level main 0 to 4.9") == [419]
  expect shifts_in(text + "level main 0 to 5") == []

  beside = text + "route other\n0 1\n500 1\nexclusive main other\n"
  expect shifts_in(beside + "level other 100") == [370]
  expect shifts_in(beside + "level other 5") == []
}

test "after a suggested shift, the object bars no vehicle on any route" (seed: u32) {
  set_time_limit(120s)
  var rng = random.new(Int(seed))
  (plan, step) = (any_tall_layout(edit rng), any_size(edit rng, 0.1, 10.0))
  for precision in Precision.all { expect_shifts_clear(plan, step, precision) }
}

fn expect_shifts_clear(take before: Layout, step: F64, precision: Precision) {
  var plan = before, shifted = List<Int>()
  for suggestion in Survey(plan, step, precision).suggestions {
    :shift(number, tenths) = suggestion else continue
    Heights { low, high } = plan.objects[number].heights else panic("only a height can be shifted")
    by = tenths * 100_000_000
    plan.objects[number].heights = Heights { low: low + by, high: high + by }
    shifted.push(number)
  }

  expect_none_bars(plan, step, shifted)
}

fn shifts_of(survey: Survey, object: Int) -> List<Int> {
  survey.suggestions.filter_map(each => {
    if each is :shift(shifted, tenths) and shifted == object { tenths } else { none }
  })
}

test "the shift that's suggested is the first that works when every tenth is tried" (seed: u32) {
  set_time_limit(120s)
  var rng = random.new(Int(seed))
  (plan, step) = (any_tall_layout(edit rng), any_size(edit rng, 4.0, 10.0))
  (survey, whole) = (Survey(plan, step), Survey(plan, step, :whole))
  sweeps = sweeps_of(plan, step, survey.outcomes)
  for number, object in plan.objects {
    var too_near = List<(Slab, F64)>(), is_in_doubt = false
    for sweep in sweeps {
      (gaps, needed) = tier_gaps(plan, step, sweep, number)
      rails = plain.in_mm(plan.routes[sweep.run.route].rails.high)
      for tier, slab in plain.slabs_of(plan, sweep.run) {
        if gaps[tier] < needed { too_near.push((slab, rails)) }
        if gaps[tier].is_near(needed, tolerance) { is_in_doubt = true }
      }
    }

    // Within the tolerance, a tier may or may not count as too near.
    if is_in_doubt { continue }

    (suggested, rounded) = (shifts_of(survey, number), shifts_of(whole, number))
    expect suggested.size <= 1 and rounded.size <= 1
    expect suggested.first() == plain_shift(plain.slab_of(object), too_near, plan.gap)
    expect rounded.first() == plain_whole_shift(plain.slab_of(object), too_near, plan.gap)
  }
}
