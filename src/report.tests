import random
import ./samples { any_layout }

// Reads a report back, as a line for each approved vehicle and for each spot.
fn facts_in(text: Str) -> List<Text> {
  var facts = List<Text>(), route = "", vehicle = ""
  for line in text.lines() {
    words = line.replace(",", "").replace("too close", "close").words().map(word => "{word}")
    match words[..] {
      ["Route", name, ..] => route = name
      ["May", "use", "it:", "(none)"] => {}
      ["May", "use", "it:", ..] => for name in words[3..] { facts.push("{route} {name} approved") }
      [name, "is", "barred:"] => vehicle = name
      [_, object, "gap", gap, ..] => facts.push("{route} {vehicle} {object} {gap}")
      [_, train, "on", road, "gap", gap, ..] => facts.push("{route} {vehicle} {train} {road} {gap}")
      else => {}
    }
  }

  facts.sorted()
}

test "the report has each approval and each spot once, under its vehicle and route" (seed: u32) {
  var rng = random.new(Int(seed)), expected = List<Text>()
  plan = any_layout(edit rng)
  survey = Survey(plan, 5.0)
  for route, outcomes in survey.outcomes {
    for vehicle, outcome in outcomes {
      if outcome is :approved { expected.push("route{route} van{vehicle} approved") }
      :barred(spots) = outcome else continue
      for spot in spots {
        name = match spot.obstacle {
          :object(number) => "object{number}"
          :train(run) => "van{run.vehicle} route{run.route}"
        }

        expected.push("route{route} van{vehicle} {name} {fixed(spot.approach.gap, 2)}")
      }
    }
  }

  expect facts_in(write(plan, survey, 5.0)) == expected.sorted()
}
