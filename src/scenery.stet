// An object's points, under a tree of rectangles. An edge's points aren't stored, but worked out as
// a search needs them.
import cpu/simd512
import ./band { Circle }
import ./boxes { Boxes, Node, Tree, blur_share, no_size }
import ./geometry { Point, Rectangle, dot_at }
import ./layout { Form }
import ./rows { Lane, Row, greater, lane_numbers, lanes, least, negated, share_of, zeros }
import ./scan { Cluster, Dot, Scan, dots_per_mm }
import ./steps { Step }

// Evenly spaced points along a straight line.
pub data Line { start: Point, step: Point, count: Int }

fn Line.point(self, number: Int) -> Point { @start.plus(@step.times(F64(number))) }
fn Line.end(self) -> Point { @point(@count - 1) }

// Some of an object's points. `dots` is up to 16 loose ones, which may run on into the next
// cluster.
pub type Part = node(Node) | line(Line) | dots(piece: Int, first: Int)

// True if its points fit in one vector. Otherwise it has up to 16 smaller parts.
pub inline fn Part.is_small(self) -> Bool {
  match self {
    :node(_) => false
    :line(line) => line.count <= lanes
    :dots(_, _) => true
  }
}

// Offsets from an origin. A part with too few points repeats its last one.
pub data Points { x: Row, y: Row }

// An object as it's measured: all that's within `radius` of its points. The real object may stand
// out from that by `allowance`. The tree has a leaf for each line, or for each 16 dots of a
// cluster.
pub type Solid {
  pub readonly radius: F64 = 0.0,
  pub readonly allowance: F64 = 0.0,
  pub readonly whole: Part,
  pub readonly bound: Rectangle,
  tree: Tree? = none,
  lines: List<Line> = [],
  pieces: [List<Dot>] = [],
  clusters: [Cluster] = [],
}
  claim 0.0 <= @allowance <= 5.0

// `guide` gives a circle that follows the track near a place. Any will do, but that's the quickest.
pub fn Solid.new(form: read Form, step: Step, guide: fn(Point) -> Circle) -> Solid {
  match form {
    :post(centre, radius) => Solid {
      radius,
      whole: :line(Line { start: centre, step: Point { x: 0.0, y: 0.0 }, count: 1 }),
      bound: dot_at(centre),
    }
    :edge(points) => {
      tree = Tree(List.filled_by(points.size - 1, i => along_line(points[i], points[i + 1])))
      lines = List.filled_by(points.size - 1, i => filled_in(points[i], points[i + 1], step))
      Solid { allowance: step / 2.0, whole: :node(tree.root()), bound: tree.bound, tree, lines }
    }
    :points(scan) => {
      guides = scan.clusters.chunks(lanes).map(group => guide(group[0].middle(scan.pieces).point()))
      tree = tree_of(scan, guides)
      Solid {
        whole: :node(tree.root()),
        bound: tree.bound,
        tree,
        pieces: scan.pieces,
        clusters: scan.clusters,
      }
    }
  }
}

// About how many leaves its tree has.
pub fn Solid.size(self) -> Int { @clusters.size * lanes + @lines.size }

// Tries every `stride`th line of an edge or dot of a scan, or a post's centre, until one passes.
// Each is given as its start, and its end if it's a line.
inline fn Solid.any_item(self, stride: Int, test: fn(Point, Point?) -> Bool) -> Bool {
  if @whole is :line(post) { return test(post.start, none) }

  for i in 0..@lines.size by stride {
    if test(@lines[i].start, @lines[i].end()) { return true }
  }

  for dots in @pieces {
    for i in 0..dots.size by stride {
      if test(dots[i].point(), none) { return true }
    }
  }

  false
}

inline fn Solid.each_item(self, stride: Int, visit: fn(Point, Point?)) {
  _ = @any_item(stride, (start, end) => {
    visit(start, end)
    false
  })
}

// Tries a post's centre, the ends of an edge's lines, or a scan's points.
pub fn Solid.any_point(self, test: fn(Point) -> Bool) -> Bool {
  @any_item(1, (start, end) => test(start) or end is some(point) and test(point))
}

// How far along a unit vector its farthest point is, from the plan's origin.
pub fn Solid.farthest(self, way: Point) -> F64 {
  var farthest = -F64.infinity()
  @each_item(1, (start, end) => {
    // With just one `max` for each dot, this compiles to a vector loop.
    farthest = max(farthest, start.dot(way))
    if end is some(point) { farthest = max(farthest, point.dot(way)) }
  })

  farthest
}

// Up to about this many of its points, from all over it. They include both ends of an edge.
pub fn Solid.sample(self, count: Int) -> List<Point> {
  stride = 1 + (@lines.size + @pieces.sum(dots => dots.size)) / count
  var points = List<Point>()
  @each_item(stride, (start, _) => points.push(start))
  if @lines.last() is some(line) { points.push(line.end()) }
  points
}

// Tries the two ends of each line that may be within `limit` of a rectangle. A post's centre or a
// loose point is a line with no length.
pub fn Solid.any_line_near(
  self,
  other: Rectangle,
  limit: F64,
  test: fn(Point, Point) -> Bool,
) -> Bool {
  some(tree) = @tree else return other.gap_to(@bound.centre) < limit + @radius
    and @any_point(point => test(point, point))
  tree.any_near(tree.root(), other, limit, index => match @leaf(index) {
    :line(line) => test(line.start, line.end())
    :dots(piece, first) =>
      @pieces[piece][first..].first_items(lanes).any(dot => test(dot.point(), dot.point()))
    :node(_) => panic("it's a leaf")
  })
}

// Adds points along a line until they're at most `step` apart, so that no corner slips between.
fn filled_in(start: Point, end: Point, step: F64) -> Line {
  // A length of a whole number of steps gets the same points wherever it's moved to, although
  // rounding makes it a hair longer in some places.
  steps = max((start.distance_to(end) / step - 1e-6).ceil(), 1.0)
  count = (steps.to_int() else panic("a length and a step are finite")) + 1
  Line { start, step: end.minus(start).times(1.0 / steps), count }
}

fn along_line(start: Point, end: Point) -> Rectangle {
  Rectangle {
    centre: start.plus(end).times(0.5),
    axis: end.minus(start).unit(),
    half_length: start.distance_to(end) / 2.0,
    half_width: 0.0,
  }
}

// The rectangles lie along the guides, of which there's one for every 16 nodes. So they're tight on
// the side that faces the trains.
simd fn tree_of(scan: Scan, guides: [Circle]) -> Tree {
  simd512.enable()
  var nodes = List<Boxes>(), bounds = List<Rectangle>()
  nodes.reserve(scan.clusters.size)
  for cluster in scan.clusters {
    part = scan.pieces[cluster.piece][cluster.first..cluster.first + cluster.count]
    origin = cluster.middle(scan.pieces).point()
    axis = guides[nodes.size / lanes].way_at(origin)
    (cos, sin) = (F32(axis.x), F32(axis.y))

    // Each of these is minus the farthest that a leaf's dots go one way.
    var back = [F32.infinity(); lanes], front = copy back, right = copy back, left = copy back
    for leaf in 0..part.size.ceil_div(lanes) {
      points = points_of(part, leaf * lanes, origin)
      var ahead = zeros, aside = zeros
      for k in 0..lanes {
        ahead[k] = points.x[k] * cos + points.y[k] * sin
        aside[k] = points.y[k] * cos - points.x[k] * sin
      }

      (back[leaf], front[leaf]) = (least(ahead), least(negated(ahead)))
      (right[leaf], left[leaf]) = (least(aside), least(negated(aside)))
    }

    frame = Rectangle { centre: origin, axis, half_length: 0.0, half_width: 0.0 }
    ends = (F64(least(back)), F64(least(front)))
    sides = (F64(least(right)), F64(least(left)))
    padding = -2.0 * blur_share * (ends.0 + ends.1 + sides.0 + sides.1)
    bounds.push(Rectangle {
      centre: frame.on_plan(Point { x: (ends.0 - ends.1) / 2.0, y: (sides.0 - sides.1) / 2.0 }),
      axis,
      half_length: padding - (ends.0 + ends.1) / 2.0,
      half_width: padding - (sides.0 + sides.1) / 2.0,
    })

    var boxes = Boxes { origin, cos: [cos; lanes], sin: [sin; lanes] }
    for k in 0..lanes {
      is_used = back[k] < F32.infinity()
      ahead = if is_used { (back[k] - front[k]) * 0.5 } else { 0.0 }
      aside = if is_used { (right[k] - left[k]) * 0.5 } else { 0.0 }
      boxes.x[k] = ahead * cos - aside * sin
      boxes.y[k] = ahead * sin + aside * cos
      boxes.half_length[k] = greater(F32(padding) - (back[k] + front[k]) * 0.5, no_size)
      boxes.half_width[k] = greater(F32(padding) - (right[k] + left[k]) * 0.5, no_size)
    }

    nodes.push(boxes)
  }

  Tree.above(nodes, bounds)
}

// A part with all of the points that are within `limit` of a rectangle, or none if there are none.
pub inline fn Solid.part_near(self, other: Rectangle, limit: F64) -> Part? {
  some(tree) = @tree else return @whole
  :node(try tree.node_near(other, limit))
}

// Gives `use` a rectangle around each of a large part's smaller ones.
pub inline fn Solid.with_boxes(self, part: Part, use: fn(Boxes)) {
  match part {
    :node(node) => {
      some(tree) = @tree else panic("only a tree has nodes")
      use(tree.boxes(node))
    }
    :line(line) => use(line.boxes())
    :dots(_, _) => panic("it's small")
  }
}

inline fn Line.boxes(self) -> Boxes {
  (share, spacing) = (F32(share_of(@count)), @step.length())
  padding = F32(blur_share * 2.0 * spacing * F64(@count))
  used = F32(@count.ceil_div(share_of(@count)))
  var x = zeros, y = zeros, half_length = zeros, half_width = zeros
  for k in 0..lanes {
    first = lane_numbers[k] * share
    last = rows.lesser(first + share - 1.0, F32(@count - 1))
    x[k] = (first + last) * F32(@step.x / 2.0)
    y[k] = (first + last) * F32(@step.y / 2.0)
    half_width[k] = if lane_numbers[k] < used { padding } else { no_size }
    half_length[k] = (last - first) * F32(spacing / 2.0) + half_width[k]
  }

  (cos, sin) = (F32(@step.x / spacing), F32(@step.y / spacing))
  Boxes { origin: @start, x, y, cos: [cos; lanes], sin: [sin; lanes], half_length, half_width }
}

pub inline fn Solid.smaller_part(self, part: Part, lane: Lane) -> Part {
  match part {
    :node(node) => {
      child = node.child(lane)
      if child.is_leaf() { @leaf(child.index) } else { :node(child) }
    }
    :line(line) => {
      first = lane * share_of(line.count)
      :line(Line {
        ..line,
        start: line.point(first),
        count: min(share_of(line.count), line.count - first),
      })
    }
    :dots(_, _) => panic("it's small")
  }
}

inline fn Solid.leaf(self, index: Int) -> Part {
  if @clusters.is_empty() { return :line(@lines[index]) }

  Cluster { piece, first, .. } = @clusters[index / lanes]
  :dots(piece, first + index % lanes * lanes)
}

// The points of a small part.
pub inline fn Solid.points(self, part: Part, origin: Point) -> Points {
  var points = Points { x: zeros, y: zeros }
  match part {
    :line(line) => {
      start = line.start.minus(origin)
      for k in 0..lanes {
        number = rows.lesser(lane_numbers[k], F32(line.count - 1))
        points.x[k] = F32(start.x) + number * F32(line.step.x)
        points.y[k] = F32(start.y) + number * F32(line.step.y)
      }
    }
    :dots(piece, first) => points = points_of(@pieces[piece], first, origin)
    :node(_) => panic("it's large")
  }

  points
}

inline fn offsets(dots: [i32; lanes], origin: F64) -> Row {
  var row = zeros
  for k in 0..lanes {
    row[k] = F32(F64(dots[k]) * (1.0 / F64(dots_per_mm)) - origin)
  }

  row
}

// Up to 16 dots, from the one with this number.
inline fn points_of(dots: [Dot], first: Int, origin: Point) -> Points {
  if first + lanes > dots.size { return last_points(dots[first..], origin) }

  leaf = dots[first..first + lanes]
  var xs = [i32(0); lanes], ys = [i32(0); lanes]
  for k in 0..lanes { (xs[k], ys[k]) = (leaf[k].x, leaf[k].y) }
  Points { x: offsets(xs, origin.x), y: offsets(ys, origin.y) }
}

fn last_points(dots: [Dot], origin: Point) -> Points {
  var points = Points { x: zeros, y: zeros }
  for k in 0..lanes {
    offset = dots[min(k, dots.size - 1)].point().minus(origin)
    (points.x[k], points.y[k]) = (F32(offset.x), F32(offset.y))
  }

  points
}

// One of those points, on the plan.
pub fn Solid.point(self, part: Part, lane: Lane) -> Point {
  match part {
    :line(line) => line.point(min(lane, line.count - 1))
    :dots(piece, first) => @pieces[piece][min(first + lane, @pieces[piece].size - 1)].point()
    :node(_) => panic("it's large")
  }
}
