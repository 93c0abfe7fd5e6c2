import random
import ./plain { at }

fn in_plain_order(dots: [Dot]) -> List<Dot> { dots.sorted_by(dot => (dot.x, dot.y)) }

test "sorting keeps every dot" (pieces: List<List<Dot>>, last: Dot) {
  all = pieces + [[last]]
  expect in_plain_order(Scan(all).dots) == in_plain_order(all.flatten())
}

test "sorting keeps every dot of a crowd, with repeats and a stray" (seed: u8, spread: u8) {
  var rng = random.new(Int(seed))
  crowd = List.filled_by(1500, _ => Dot {
    x: i32(rng.below(1 + Int(spread))),
    y: i32(rng.below(1 + Int(spread) * 50)),
  })

  stray = Dot.at(at(-1e6, 1e6))
  expect in_plain_order(Scan([crowd, [stray]]).dots) == in_plain_order(crowd + [stray])
}

test "sorted dots are near the ones before them" {
  var rng = random.new(1)
  dots = Scan.of(List.filled_by(4000, _ => at(rng.float() * 200.0, rng.float() * 20.0))).dots
  expect plain.length(dots.map(Dot.point)) < 4000.0 * 2.0
}

test "a dot is within a quarter of a micrometre each way" (x: i32, thousandths: i16) {
  point = at(F64(x) / 2147.483648, F64(thousandths) / 1000.0)
  expect Dot.at(point).point().x.is_near(point.x, 0.0002501)
  expect Dot.at(point).point().y == point.y
}
