// Whole surveys, against the slow model in plain_survey.tests and against each other.
import random
import ./fixtures { spots_in }
import ./plain_survey { expect_all_listed }
import ./reader
import ./samples { any_layout, any_size, any_tall_layout }

const club_layout: [u8] = embed "../examples/club.layout"

test "the sample layout lists just what measuring every position does" {
  set_time_limit(120s)
  plan = reader.parse(club_layout)
  expect_all_listed(plan, 8.0)

  // The branch is exclusive with the outer loop, every vehicle can run, and no route passes itself.
  expect plan.exclusive == Set.of([(1, 2), (2, 1)])
  for route, outcomes in Survey(plan, 8.0).outcomes {
    expect outcomes.all(outcome => outcome is :approved | :barred(_))
    for spot in outcomes.flat_map(spots_in) {
      if spot.obstacle is :train(other) { expect other.route != route }
    }
  }
}

test "any layout lists just what measuring every position does" (seed: u32) {
  set_time_limit(120s)
  var rng = random.new(Int(seed))
  expect_all_listed(any_layout(edit rng), any_size(edit rng, 4.0, 10.0))
}

test "with heights, a layout lists just what measuring every tier at every position does" (
  seed: u32,
) {
  set_time_limit(120s)
  var rng = random.new(Int(seed))
  expect_all_listed(any_tall_layout(edit rng), any_size(edit rng, 6.0, 10.0))
}

// Each line but the shifts, without its move.
fn subjects(survey: Survey) -> List<Suggestion> {
  survey.suggestions.filter_map(suggestion => match suggestion {
    :move(object, _, worst) => Suggestion.move(object, :cut_back(none), worst)
    :shift(_, _) => none
    :spread(_, _) => copy suggestion
  })
}

test "whole millimetres change no outcome, and nothing about what's to be moved" (seed: u32) {
  set_time_limit(120s)
  var rng = random.new(Int(seed))
  (plan, step) = (any_tall_layout(edit rng), any_size(edit rng, 0.1, 10.0))
  (fine, whole) = (Survey(plan, step), Survey(plan, step, :whole))
  expect whole.outcomes == fine.outcomes and subjects(whole) == subjects(fine)
}
