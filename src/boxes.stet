// Trees of bounding rectangles, with the 16 children of each node side by side in vectors.
//
// The rectangles can lie along the track, and not only along the plan's axes. So a coach beside a
// long platform is dealt with in a few tests, however many positions and points there are.
import ./geometry { Point, Rectangle, bound }
import ./rows { Lane, Mask, Row, each_lane, greater, lanes, lanes_under, zeros }

// Rounding to 32 bits moves nothing by more than this share of its distance from the origin.
pub const blur_share = 3e-7

// An unused lane has this size, which puts it far from everything.
pub const no_size = F32(-1e30)

pub data Boxes {
  origin: Point,
  x: Row = zeros,
  y: Row = zeros,
  cos: Row = [F32(1); lanes],
  sin: Row = zeros,
  half_length: Row = [no_size; lanes],
  half_width: Row = [no_size; lanes],
}

pub fn Boxes.of(parts: [Rectangle]) -> Boxes {
  require 0 < parts.size <= lanes

  var boxes = Boxes { origin: parts[0].centre }
  for k, part in parts {
    offset = part.centre.minus(boxes.origin)
    padding = blur_share * (offset.x.abs() + offset.y.abs() + part.half_length + part.half_width)
    boxes.x[k] = F32(offset.x)
    boxes.y[k] = F32(offset.y)
    boxes.cos[k] = F32(part.axis.x)
    boxes.sin[k] = F32(part.axis.y)
    boxes.half_length[k] = F32(part.half_length + padding)
    boxes.half_width[k] = F32(part.half_width + padding)
  }

  boxes
}

// The lanes whose `separation` from the rectangle may be under the limit.
pub inline fn Boxes.near(self, other: Rectangle, limit: F64) -> Mask {
  offset = @origin.minus(other.centre)
  padding = blur_share * (offset.x.abs() + offset.y.abs() + other.half_length + other.half_width)
  (axis_x, axis_y) = (F32(other.axis.x), F32(other.axis.y))
  (length, width) = (F32(other.half_length), F32(other.half_width))
  var strips = zeros
  for k in 0..lanes {
    (x, y) = (@x[k] + F32(offset.x), @y[k] + F32(offset.y))
    cos = (@cos[k] * axis_x + @sin[k] * axis_y).abs()
    sin = (@sin[k] * axis_x - @cos[k] * axis_y).abs()
    (own_length, own_width) = (@half_length[k], @half_width[k])
    strips[k] = greater(
      greater(
        (x * axis_x + y * axis_y).abs() - length - (own_length * cos + own_width * sin),
        (y * axis_x - x * axis_y).abs() - width - (own_length * sin + own_width * cos),
      ),
      greater(
        (x * @cos[k] + y * @sin[k]).abs() - own_length - (length * cos + width * sin),
        (y * @cos[k] - x * @sin[k]).abs() - own_width - (length * sin + width * cos),
      ),
    )
  }

  lanes_under(strips, F32(limit + padding))
}

// The lanes of levels[0] are the leaves, and each later level has a lane for each node of the one
// before.
pub type Tree { levels: List<List<Boxes>>, pub readonly bound: Rectangle }

pub fn Tree.new(leaves: [Rectangle]) -> Tree {
  require leaves.size > 0

  Tree.above(leaves.chunks(lanes).map(Boxes.of), leaves.chunks(lanes).map(bound))
}

// Builds a tree from its lowest nodes, and a bound for each of them.
pub fn Tree.above(take nodes: List<Boxes>, take node_bounds: List<Rectangle>) -> Tree {
  require nodes.size == node_bounds.size, nodes.size > 0

  var levels: List<List<Boxes>> = [nodes], bounds = node_bounds
  while bounds.size > 1 {
    levels.push(bounds.chunks(lanes).map(Boxes.of))
    bounds = bounds.chunks(lanes).map(bound)
  }

  Tree { levels, bound: bounds[0] }
}

pub data Node { level: Int, index: Int }

// A leaf has the level -1.
pub fn Node.child(self, lane: Lane) -> Node {
  Node { level: @level - 1, index: @index * lanes + lane }
}

pub fn Node.is_leaf(self) -> Bool { @level < 0 }

pub fn Tree.root(self) -> Node { Node { level: @levels.size - 1, index: 0 } }
pub fn Tree.boxes(self, node: Node) -> read Boxes { @levels[node.level][node.index] }

// Looks a little way down for a node with all the leaves that may be nearer than `limit` to the
// rectangle. Returns none if it finds that there are no such leaves.
pub inline fn Tree.node_near(self, other: Rectangle, limit: F64) -> Node? {
  root = @root()
  if root.level == 0 or @levels[root.level - 1].size > 4 {
    return if @boxes(root).near(other, limit) != 0 { root } else { none }
  }

  // A root with so few children would rule out very little.
  var found: Node? = none
  for index, boxes in @levels[root.level - 1] {
    if boxes.near(other, limit) == 0 { continue }
    if found is not none { return root }
    found = Node { level: root.level - 1, index }
  }

  found
}

// Replaces `leaves` with those that may be nearer than `limit` to the rectangle, in order.
pub fn Tree.find_near(self, other: Rectangle, limit: F64, edit leaves: List<Int>) {
  leaves.clear()
  @add_near(@root(), other, limit, edit leaves)
}

simd fn Tree.add_near(self, node: Node, other: Rectangle, limit: F64, edit leaves: List<Int>) {
  for lane in each_lane(@boxes(node).near(other, limit)) {
    child = node.child(lane)
    if child.is_leaf() {
      leaves.push(child.index)
    } else {
      @add_near(child, other, limit, edit leaves)
    }
  }
}

// Tries the leaves under a node that may be nearer than `limit` to the rectangle.
pub simd fn Tree.any_near(
  self,
  node: Node,
  other: Rectangle,
  limit: F64,
  test: fn(Int) -> Bool,
) -> Bool {
  for lane in each_lane(@boxes(node).near(other, limit)) {
    child = node.child(lane)
    is_found = if child.is_leaf() {
      test(child.index)
    } else {
      @any_near(child, other, limit, test)
    }

    if is_found { return true }
  }

  false
}
