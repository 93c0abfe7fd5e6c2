import ./plain { at }

data Sketch { x: i8, y: i8, degrees: u8, length: u8, width: u8 }

fn Sketch.rectangle(self, scale: F64) -> Rectangle {
  angle = F64(@degrees).to_radians()
  Rectangle {
    centre: at(F64(@x) * scale, F64(@y) * scale),
    axis: at(angle.cos(), angle.sin()),
    half_length: (F64(@length) / 16.0 + 0.1) * scale,
    half_width: (F64(@width) / 64.0 + 0.1) * scale,
  }
}

fn near(tree: Tree, other: Rectangle, limit: F64) -> List<Int> {
  var leaves = List<Int>()
  tree.find_near(other, limit, edit leaves)
  leaves
}

test "the search finds every leaf that trying them all does" (
  first: Sketch,
  rest: List<Sketch>,
  other: Sketch,
  is_huge: Bool,
) {
  scale = if is_huge { 7000.0 } else { 1.0 }
  leaves = ([first] + rest).map(sketch => sketch.rectangle(scale))
  gaps = leaves.map(leaf => plain.body_gap(leaf, other.rectangle(scale)))
  limit = gaps[0] + 1e-4
  found = near(Tree(leaves), other.rectangle(scale), limit)
  for number, gap in gaps {
    if gap < limit { expect found.has(number) }
  }
}

test "beside a slanting row, only the nearest few are found" {
  axis = at(0.6, 0.8)
  dots = List.filled_by(1000, i => Rectangle {
    centre: axis.times(F64(i) * 5.0),
    axis,
    half_length: 0.0,
    half_width: 0.0,
  })

  beside = Rectangle { ..dots[700], centre: dots[700].centre.plus(at(-4.0, 3.0)) }
  expect near(Tree(dots), beside, 5.1) == [699, 700, 701]
  expect near(Tree(dots), beside, 4.9) == []
}
