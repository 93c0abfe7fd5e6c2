import ./geometry { dot_at }
import ./plain { at }

type Places = List<(i8, i8)> where it.size > 0

fn dots(places: Places) -> List<Rectangle> { places.map(((x, y)) => dot_at(at(F64(x), F64(y)))) }

// Also returns how many pairs of leaves were measured.
fn nearest_dots(first: [Rectangle], second: [Rectangle], limit: F64) -> (Nearest?, Int) {
  var measured = 0
  found = search(
    Tree(first),
    Tree(second),
    0.0,
    limit,
    (_, _) => false,
    (i, j, cutoff) => {
      measured += 1
      gap = plain.distance(first[i].centre, second[j].centre)
      if gap < cutoff { Nearest { gap, first: i, second: j } } else { none }
    },
  )

  (found, measured)
}

test "the search finds what trying every pair does" (a: Places, b: Places, whole_limit: u8) {
  limit = F64(whole_limit) + 0.123
  var smallest = F64.infinity()
  for one in dots(a) {
    for other in dots(b) {
      smallest = min(smallest, plain.distance(one.centre, other.centre))
    }
  }

  match nearest_dots(dots(a), dots(b), limit).0 {
    some(found) => expect found.gap < limit and found.gap.is_near(smallest, 0.002)
    none => expect smallest >= limit
  }
}

test "two slanting parallel rows take only a few measurements" {
  first = List.filled_by(1000, i => dot_at(at(F64(i) * 3.0, F64(i) * 4.0)))
  second = List.filled_by(1000, i => dot_at(at(F64(i) * 3.0 - 4.0, F64(i) * 4.0 + 3.0)))
  (found, measured) = nearest_dots(first, second, 10.0)
  expect found?.gap == 5.0
  expect measured < 10
}
