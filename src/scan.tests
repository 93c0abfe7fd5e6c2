import random
import ./plain { at }

fn in_plain_order(dots: [Dot]) -> List<Dot> { dots.sorted_by(dot => (dot.x, dot.y)) }

fn expect_clustered(scan: Scan) {
  var next = 0
  for cluster in scan.clusters.sorted_by(cluster => (cluster.piece, cluster.first)) {
    before = scan.pieces[..cluster.piece].sum(piece => piece.size)
    expect cluster.first + cluster.count <= scan.pieces[cluster.piece].size
    expect before + cluster.first == next and 0 < cluster.count <= cluster_size
    next += cluster.count
  }

  expect next == scan.pieces.flatten().size
}

test "sorting keeps every dot" (pieces: List<List<Dot>>, last: Dot) {
  all = pieces + [[last]]
  expect in_plain_order(Scan(all).pieces.flatten()) == in_plain_order(all.flatten())
}

test "sorting keeps every dot of a crowd, with repeats and a stray" (seed: u8, spread: u8) {
  var rng = random.new(Int(seed))
  crowd = List.filled_by(1500, _ => Dot {
    x: i32(rng.below(1 + Int(spread))),
    y: i32(rng.below(1 + Int(spread) * 50)),
  })

  stray = Dot.at(at(-1e6, 1e6))
  scan = Scan([crowd, [stray]])
  expect in_plain_order(scan.pieces.flatten()) == in_plain_order(crowd + [stray])
  expect_clustered(scan)
}

test "sorted dots are near the ones before them" {
  var rng = random.new(1)
  scan = Scan.of(List.filled_by(6000, _ => at(rng.float() * 300.0, rng.float() * 20.0)))
  expect plain.length(scan.pieces.flatten().map(Dot.point)) < 6000.0 * 2.0
  expect_clustered(scan)
}

test "a dot is within a quarter of a micrometre each way" (x: i32, thousandths: i16) {
  point = at(F64(x) / 2147.483648, F64(thousandths) / 1000.0)
  expect Dot.at(point).point().x.is_near(point.x, 0.0002501)
  expect Dot.at(point).point().y == point.y
}
