import sim
import ./layout { Layout }
import ./reader
import ./scan { Dot }

const start = "gap 2\nvehicle van length 80 width 30 pivots 40\nroute main\n0 0\n500.00001 0\n"

fn any_number() -> Text {
  sign = sim.one_of(["", "", "-", "-", "+"])
  whole = sim.one_of(["0", "7", "{Sim.below(1000)}", "{Sim.below(1_000_000)}", "999999", "0012"])
  fraction =
    sim.one_of(["", ".5", ".{Sim.below(1000)}", ".{Sim.below(1 << 50)}", ".99999", ".0002"])
  if Sim.below(40) > 0 { return "{sign}{whole}{fraction}" }
  sim.one_of(["1e3", ".5", "5.", "1000000", "1000001", "1.2.3", "--1", "-", "1-2", "1.5x", "é", ""])
}

fn any_line(number: Int) -> Text {
  if Sim.below(8) == 0 {
    return sim.one_of([
      "points p{number}",
      " points\tp{number}#",
      "edge e{number}\n1 1",
      "",
      "# points",
      "9 9 via 3 4",
    ])
  }

  before = sim.one_of(["", "", "  ", "\t", " ".repeat(Sim.below(70))])
  between = if Sim.below(60) == 0 {
    sim.one_of(["", ",,", ";"])
  } else {
    sim.one_of([" ", " ", ",", " , ", "\t"])
  }

  after = if Sim.below(60) == 0 {
    sim.one_of([" 3", ","])
  } else {
    sim.one_of(["", "", "\r", "  ", " # a, b"])
  }

  "{before}{any_number()}{between}{any_number()}{after}"
}

// With every line kept as text, reader.stet reads each point the plain way.
fn expect_plain_reading(file: Str, size: Int) {
  var expected = reader.of_pieces([:text(concat([file, "\n"]))]) catch mistake {
    expect reader.of_pieces(cut(file, size)) fails found and found == mistake
    return
  }

  var found = reader.of_pieces(cut(file, size))
  (dots, plain_dots) = (take_dots(edit found), take_dots(edit expected))
  expect found == expected and dots.size == plain_dots.size
  for i, dot in plain_dots {
    expect dots.any(other => is_beside(dot, other))
      and plain_dots.any(other => is_beside(dots[i], other))
  }
}

// Digits after the fourth place can tip the rounding.
fn is_beside(a: (Int, Dot), b: (Int, Dot)) -> Bool {
  a.0 == b.0 and (Int(a.1.x) - Int(b.1.x)).abs() <= 1 and (Int(a.1.y) - Int(b.1.y)).abs() <= 1
}

fn take_dots(edit plan: Layout) -> List<(Int, Dot)> {
  var dots = List<(Int, Dot)>()
  for number, object in copy plan.objects {
    :points(scan) = object.form else continue
    dots.append(scan.pieces.flatten().map(dot => (number, dot)))
    plan.objects[number].form = :edge([])
  }

  dots
}

test "any file is read as it would be line by line, wherever it's cut" (lines: u8, size: u8) {
  var file = start + "points first\n1 2"
  for number in 0..Int(lines) % 16 { file.add("\n" + any_line(number)) }
  expect_plain_reading(file + sim.one_of(["", "\n"]), 1 + Int(size))
}

test "a line can be longer than a chunk, and a file can be empty" {
  size = each(1, 2, 3, 50, 1000)
  expect_plain_reading("{start}#{"x".repeat(500)}\npoints a\n1.{"0".repeat(300)} 2\n3 4", size)
  expect_plain_reading("", size)
  expect reader.of_pieces(cut("\u{feff}" + start, size)) == reader.parse(start)
}

test "plain points are packed, exactly to three places" {
  expect cut("points a\n-1234.567 0.001\n  999999, -0.5\r\n1e3 2\n7 8.00025999") == [
    :text(copy "points a\n\n\n1e3 2\n".bytes),
    :dots(
      [
        Dot { x: -2_469_134, y: 2 },
        Dot { x: 1_999_998_000, y: -1000 },
        Dot { x: 14_000, y: 16_000 },
      ],
      1,
    ),
  ]
}

test "a long scan is read exactly, though it has more patterns than there are slots" {
  var file = "points a\n", expected = List<Dot>()
  for i in 0..1500 {
    (x, y) = ((i * 7919 % 2001 - 1000) * 10.pow(i % 4), i * 104_729 % 1_999_999 - 999_999)
    file.add(
      "{" ".repeat(i % 11)}{x / 2}{",".repeat(i % 2)} {(F64(y) / 1000.0).to_fixed(3 + i % 7)}\n"
    )
    expected.push(Dot { x: i32(x / 2 * 2000), y: i32(y * 2) })
  }

  expect cut(file)[1..] == [:dots(expected, 1500)]
}
