// An object's points, under a tree of rectangles. An edge's points aren't stored, but worked out as
// a search needs them.
import ./boxes { Boxes, Node, Tree, blur }
import ./geometry { Point, Rectangle, dot_at }
import ./layout { Form }
import ./rows { Lane, Row, lanes, zeros }
import ./scan { Dot, dots_per_mm, extent_of }

// Evenly spaced points along a straight line.
pub data Line { start: Point, step: Point, count: Int }

fn Line.point(self, number: Int) -> Point { @start.plus(@step.times(F64(number))) }

// A line with too many points for one vector is cut into up to 16 lines of this many.
fn Line.share(self) -> Int { 1 << (((@count - 1).bit_width() - 1) / 4 * 4) }

// Some of an object's points. `dots` has the number of the first of up to 16 loose ones.
pub type Part = node(Node) | line(Line) | dots(Int)

// True if its points fit in one vector. Otherwise it has up to 16 smaller parts.
pub inline fn Part.is_small(self) -> Bool {
  match self {
    :node(_) => false
    :line(line) => line.count <= lanes
    :dots(_) => true
  }
}

// Offsets from an origin. A part with too few points repeats its last one.
pub data Points { x: Row, y: Row }

// An object as it's measured: all that's within `radius` of its points. The real object may stand
// out from that by `allowance`. The tree has a leaf for each line, or for each 16 dots.
pub type Solid {
  pub readonly radius: F64 = 0.0,
  pub readonly allowance: F64 = 0.0,
  pub readonly whole: Part,
  pub readonly bound: Rectangle,
  tree: Tree? = none,
  lines: List<Line> = [],
  dots: [Dot] = [],
}

pub fn Solid.new(form: read Form, step: F64) -> Solid {
  match form {
    :post(centre, radius) => Solid {
      radius,
      whole: :line(Line { start: centre, step: Point { x: 0.0, y: 0.0 }, count: 1 }),
      bound: dot_at(centre),
    }
    :edge(points) => {
      tree = Tree(List.filled_by(points.size - 1, i => along_line(points[i], points[i + 1])))
      lines = List.filled_by(points.size - 1, i => filled_in(points[i], points[i + 1], step))
      Solid { allowance: step / 2.0, whole: :node(tree.root()), bound: tree.bound, tree, lines }
    }
    :points(scan) => {
      tree = tree_of(scan.dots)
      Solid { whole: :node(tree.root()), bound: tree.bound, tree, dots: scan.dots }
    }
  }
}

// Adds points along a line until they're at most `step` apart, so that no corner slips between.
fn filled_in(start: Point, end: Point, step: F64) -> Line {
  // A length of a whole number of steps gets the same points wherever it's moved to, although
  // rounding makes it a hair longer in some places.
  steps = max((start.distance_to(end) / step - 1e-6).ceil(), 1.0)
  count = (steps.to_int() else panic("a length and a step are finite")) + 1
  Line { start, step: end.minus(start).times(1.0 / steps), count }
}

fn along_line(start: Point, end: Point) -> Rectangle {
  Rectangle {
    centre: start.plus(end).times(0.5),
    axis: end.minus(start).unit(),
    half_length: start.distance_to(end) / 2.0,
    half_width: 0.0,
  }
}

inline fn around(dots: [Dot]) -> Rectangle {
  extent = extent_of(dots)
  half = 0.5 / F64(dots_per_mm)
  (low, high) = (extent.low, extent.high)
  Rectangle {
    centre: Point { x: (F64(low.x) + F64(high.x)) * half, y: (F64(low.y) + F64(high.y)) * half },
    axis: Point { x: 1.0, y: 0.0 },
    half_length: (F64(high.x) - F64(low.x)) * half,
    half_width: (F64(high.y) - F64(low.y)) * half,
  }
}

simd fn tree_of(dots: [Dot]) -> Tree {
  var nodes = List<Boxes>(), bounds = List<Rectangle>(), leaves = List<Rectangle>()
  nodes.reserve(dots.size.ceil_div(lanes * lanes))
  for part in dots.chunks(lanes * lanes) {
    leaves.clear()
    for leaf in part.chunks(lanes) {
      // With its size known, a full leaf is done in vectors.
      leaves.push(if leaf.size == lanes { around(leaf[..lanes]) } else { around(leaf) })
    }

    nodes.push(Boxes.of(leaves))
    bounds.push(around(part))
  }

  Tree.above(nodes, bounds)
}

// Gives `use` a rectangle around each of a large part's smaller ones.
pub inline fn Solid.with_boxes(self, part: Part, use: fn(Boxes)) {
  match part {
    :node(node) => {
      some(tree) = @tree else panic("only a tree has nodes")
      use(tree.boxes(node))
    }
    :line(line) => use(line.boxes())
    :dots(_) => panic("it's small")
  }
}

inline fn Line.boxes(self) -> Boxes {
  (share, spacing) = (@share(), @step.length())
  padding = F32(blur * 2.0 * spacing * F64(@count))
  var boxes = Boxes {
    origin: @start,
    cos: [F32(@step.x / spacing); lanes],
    sin: [F32(@step.y / spacing); lanes],
  }

  for k in 0..lanes {
    first = F32(k) * F32(share)
    last = rows.lesser(first + F32(share - 1), F32(@count - 1))
    boxes.x[k] = (first + last) * F32(@step.x / 2.0)
    boxes.y[k] = (first + last) * F32(@step.y / 2.0)
    is_used = F32(k) < F32(@count.ceil_div(share))
    half_length = (last - first) * F32(spacing / 2.0) + padding
    boxes.half_length[k] = if is_used { half_length } else { boxes.half_length[k] }
    boxes.half_width[k] = if is_used { padding } else { boxes.half_width[k] }
  }

  boxes
}

pub inline fn Solid.smaller_part(self, part: Part, lane: Lane) -> Part {
  match part {
    :node(node) => {
      child = node.child(lane)
      if not child.is_leaf() {
        :node(child)
      } else if @dots.is_empty() {
        :line(@lines[child.index])
      } else {
        :dots(child.index * lanes)
      }
    }
    :line(line) => {
      first = lane * line.share()
      :line(Line { ..line, start: line.point(first), count: min(line.share(), line.count - first) })
    }
    :dots(_) => panic("it's small")
  }
}

// The points of a small part.
pub inline fn Solid.points(self, part: Part, origin: Point) -> Points {
  var points = Points { x: zeros, y: zeros }
  match part {
    :line(line) => {
      start = line.start.minus(origin)
      for k in 0..lanes {
        number = rows.lesser(F32(k), F32(line.count - 1))
        points.x[k] = F32(start.x) + number * F32(line.step.x)
        points.y[k] = F32(start.y) + number * F32(line.step.y)
      }
    }
    :dots(first) if first + lanes <= @dots.size => {
      dots = @dots[first..first + lanes]
      for k in 0..lanes { points.set(k, dots[k], origin) }
    }
    :dots(first) => for k in 0..lanes {
      points.set(k, @dots[min(first + k, @dots.size - 1)], origin)
    }
    :node(_) => panic("it's large")
  }

  points
}

inline fn Points.set(edit self, k: Lane, dot: Dot, origin: Point) {
  @x[k] = F32(F64(dot.x) * (1.0 / F64(dots_per_mm)) - origin.x)
  @y[k] = F32(F64(dot.y) * (1.0 / F64(dots_per_mm)) - origin.y)
}

// One of those points, on the plan.
pub fn Solid.point(self, part: Part, lane: Lane) -> Point {
  match part {
    :line(line) => line.point(min(lane, line.count - 1))
    :dots(first) => @dots[min(first + lane, @dots.size - 1)].point()
    :node(_) => panic("it's large")
  }
}
