import ./plain { at }
import ./samples { Oblong }

fn near(tree: Tree, other: Rectangle, limit: F64) -> List<Int> {
  var leaves = List<Int>()
  tree.find_near(other, limit, edit leaves)
  leaves
}

test "the search finds every leaf that trying them all does" (
  first: Oblong,
  rest: List<Oblong>,
  other: Oblong,
  is_huge: Bool,
) {
  scale = if is_huge { 7000.0 } else { 1.0 }
  rectangles = ([other, first] + rest).map(
    oblong => oblong.rectangle(spread: scale, size: scale / 16.0, least: scale / 10.0)
  )
  (sought, leaves) = (rectangles[0], rectangles[1..])
  gaps = leaves.map(leaf => plain.body_gap(leaf, sought))
  limit = gaps[0] + 1e-4
  found = near(Tree(leaves), sought, limit)
  for number, gap in gaps {
    if gap < limit { expect found.has(number) }
  }
}

test "beside a slanting row, only the nearest few are found" {
  axis = at(0.6, 0.8)
  dots = List.filled_by(1000, i => Rectangle {
    centre: axis.times(F64(i) * 5.0),
    axis,
    half_length: 0.0,
    half_width: 0.0,
  })

  beside = Rectangle { ..dots[700], centre: dots[700].centre.plus(at(-4.0, 3.0)) }
  expect near(Tree(dots), beside, 5.1) == [699, 700, 701]
  expect near(Tree(dots), beside, 4.9) == []
}
