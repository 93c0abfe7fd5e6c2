import ./plain { at }

test "the lines stay within 0.001 mm of the circle" (size: u8, first: u8, turn: i8, share: u8) {
  radius = 20.0 + F64(size) * 4.0
  angle = (F64(turn) + 0.5) / 28.0
  [start, via, end] = [0.0, (F64(share) + 20.0) / 300.0, 1.0].map(part => {
    at(radius * (F64(first) + angle * part).cos(), radius * (F64(first) + angle * part).sin())
  }) else panic("there are three")

  line = [start] + (through(start, via, end) else panic("it's under 270 degrees"))
  expect line[line.size - 1] == end
  expect plain.length(line).is_near(radius * angle.abs(), 0.01)
  for i in 1..line.size {
    expect line[i].length().is_near(radius, 1e-6)
    expect plain.distance_to_line(at(0.0, 0.0), line[i - 1], line[i]) >= radius - 0.001
  }

  expect List
    .filled_by(line.size - 1, i => plain.distance_to_line(via, line[i], line[i + 1]))
    .any(distance => distance <= 0.001)
}

test "three points in a row make a straight line" {
  expect through(at(0.0, 0.0), at(1.0, 0.0), at(9.0, 0.0)) == [at(9.0, 0.0)]
}

test "an arc can't turn back or close on itself" {
  via = each(at(10.0, 0.0), at(0.0, 0.0), at(9.0, 0.0), at(4.0, 50.0))
  expect through(at(0.0, 0.0), via, at(9.0, 0.0)) is none
  expect through(at(0.0, 0.0), at(5.0, 5.0), at(0.0, 0.0)) is none
}
