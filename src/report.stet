// The survey, as the text that the club reads.
import unicode
import ./geometry { Point }
import ./layout { Layout, Route, Vehicle }
import ./precision { Precision }
import ./suggestions { Suggestion }
import ./survey { Survey }
import ./verdict { Obstacle, Outcome, TightSpot }

pub fn write(layout: Layout, survey: Survey, step: F64) -> Text {
  var text = "Required gap {layout.gap} mm, tested every {step} mm. Lengths are in mm.\n"
  for number, route in layout.routes {
    text.add("\n" + route_section(layout, route, survey.outcomes[number]))
  }

  if not survey.suggestions.is_empty() { text.add("\nSuggestions\n") }
  for suggestion in survey.suggestions {
    text.add("  {suggestion_line(layout, suggestion, survey.precision)}\n")
  }

  text
}

fn route_section(layout: Layout, route: Route, outcomes: [Outcome]) -> Text {
  var others = ""
  for number, vehicle in layout.vehicles {
    match outcomes[number] {
      :approved => {}
      :kept_off => others.add("  {vehicle.name} is kept off\n")
      :barred(spots) =>
        others.add("  {vehicle.name} is barred:\n" + spot_table(layout, vehicle, spots))
      :misfit(:too_short) =>
        others.add("  {vehicle.name} is barred: its pivots don't fit on the route\n")
      :misfit(:too_sharp(point)) =>
        others.add("  {vehicle.name} is barred: the track turns too sharply at {place(point)}\n")
    }
  }

  approved = approved_names(layout, outcomes)
  names = if approved.is_empty() { "(none)" } else { approved.join(", ") }
  "Route {route.name}, {route.track.length.to_fixed(0)} long\n  May use it: {names}\n{others}"
}

fn approved_names(layout: Layout, outcomes: [Outcome]) -> List<Text> {
  require outcomes.size == layout.vehicles.size
  claim every name: Text {
    result.has(name) == any number, vehicle in layout.vehicles {
      vehicle.name == name and outcomes[number] is :approved
    }
  }

  var names = List<Text>()
  for number, vehicle in layout.vehicles {
    if outcomes[number] is :approved { names.push(vehicle.name) }
  }

  names
}

fn spot_table(layout: Layout, vehicle: Vehicle, spots: [TightSpot]) -> Text {
  var text = ""
  for line in unicode.format_table(spot_rows(layout, vehicle, spots), [:left, :left, :left, :right])
      .lines() {
    text.add("    {line}\n")
  }

  text
}

fn spot_rows(layout: Layout, vehicle: Vehicle, spots: [TightSpot]) -> List<List<Text>> {
  // Each spot has one row, with its obstacle's name.
  claim result.size == spots.size
  claim every i, row in result { row.get(1) == obstacle_name(layout, spots[i].obstacle) }

  spots.map(spot => {
    row: List<Text> = [
      severity(layout.gap, spot.approach.gap),
      obstacle_name(layout, spot.obstacle),
      "gap",
      fixed(spot.approach.gap, 2),
      "needs {fixed(spot.needed, 2)}",
      part_of_body(vehicle, spot),
      "at {place(spot.approach.point)}",
    ]

    row
  })
}

// This goes by the gap as it's printed, so that the word and the number agree.
fn severity(required: F64, gap: F64) -> Str {
  printed = gap.round_to(2)
  if printed <= 0.0 { "strikes" } else if printed < required { "too close" } else { "marginal" }
}

fn obstacle_name(layout: Layout, obstacle: Obstacle) -> Text {
  match obstacle {
    :object(number) => layout.objects[number].name
    :train(run) => "{layout.vehicles[run.vehicle].name} on {layout.routes[run.route].name}"
  }
}

fn part_of_body(vehicle: Vehicle, spot: TightSpot) -> Text {
  body = spot.approach.body
  is_end = body.local(spot.approach.point).x.abs() > body.half_length / 2.0
  part = if is_end { "end" } else { "middle" }
  if vehicle.tiers.is_empty() { part } else { "{vehicle.tiers[spot.tier].name} {part}" }
}

fn suggestion_line(layout: Layout, suggestion: Suggestion, precision: Precision) -> Text {
  match suggestion {
    :move(object, :nudge(by), _) => "Move {layout.objects[object].name} {move_text(by, precision)}"
    :move(object, :cut_back(across), worst) => {
      otherwise = if across is some(by) {
        ". Or move it across the track: {move_text(by, precision)}"
      } else {
        ""
      }

      "Cut back {layout.objects[object].name}. It needs {room_needed(worst, precision)}{otherwise}"
    }
    :shift(object, tenths) => {
      way = if tenths > 0 { "raise" } else { "lower" }
      "Or {way} {layout.objects[object].name} by {amount(F64(tenths.abs()) / 10.0, precision)}"
    }
    :spread((first, second), worst) => {
      other = if first == second { "its other side" } else { layout.routes[second].name }
      "Move {layout.routes[first].name} away from {other}. They need {room_needed(worst, precision)}"
    }
  }
}

fn move_text(by: Point, precision: Precision) -> Text {
  (x, y) = (amount(by.x, precision), amount(by.y, precision))
  "{amount(by.length(), precision)}, by adding ({x}, {y}) to its position"
}

fn room_needed(spot: TightSpot, precision: Precision) -> Text {
  in_tenths = (spot.shortfall() * 10.0).ceil() / 10.0
  shortfall = if precision is :whole { in_tenths.ceil() } else { in_tenths }
  "at least {amount(shortfall, precision)} more at {place(spot.approach.point)}"
}

fn amount(mm: F64, precision: Precision) -> Text { fixed(mm, precision.places) }

fn place(point: Point) -> Text { "({fixed(point.x, 1)}, {fixed(point.y, 1)})" }

// Rounding first keeps a tiny negative number from printing as -0.0.
fn fixed(number: F64, places: Int) -> Text { number.round_to(places).to_fixed(places) }
