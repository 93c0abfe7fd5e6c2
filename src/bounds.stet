// Trees of bounding rectangles, and a search of two of them for their closest leaves.
//
// The rectangles lie along the track, and not along the plan's axes. So a coach beside a long
// platform is dealt with in a few tests, however many positions and points there are.
import ./geometry { Point, Rectangle, bound }

// Once the search has found a gap, it only looks for one that's smaller by this much. Otherwise it
// would visit every tie along a straight.
const tie = 0.002

// levels[0] has the leaves, and each later level has one rectangle for two of the level before.
pub type Tree { levels: List<List<Rectangle>> }

pub fn Tree.new(take leaves: List<Rectangle>) -> Tree {
  require leaves.size > 0

  var levels: List<List<Rectangle>> = [leaves]
  while levels[levels.size - 1].size > 1 {
    above = levels[levels.size - 1].chunks(2).map(pair => bound(pair))
    levels.push(above)
  }

  Tree { levels }
}

pub fn Tree.moved(self, by: Point) -> Tree {
  Tree {
    levels: @levels.map(level => level.map(node => Rectangle {
      ..node,
      centre: node.centre.plus(by),
    })),
  }
}

data Node { level: Int, index: Int }

// A run of consecutive leaves or items. A node's may reach past the last leaf.
pub data Span { first: Int, last: Int }

fn Node.leaves(self) -> Span {
  Span { first: @index << @level, last: ((@index + 1) << @level) - 1 }
}

fn Tree.root(self) -> Node { Node { level: @levels.size - 1, index: 0 } }
fn Tree.at(self, node: Node) -> Rectangle { @levels[node.level][node.index] }

// The last node of a level may have just one child.
fn Tree.children(self, node: Node) -> (Node, Node?) {
  left = Node { level: node.level - 1, index: node.index * 2 }
  has_right = left.index + 1 < @levels[left.level].size
  (left, if has_right { Node { ..left, index: left.index + 1 } } else { none })
}

// Nothing under `first` is nearer than `floor` to anything under `second`.
data Pair { first: Node, second: Node, floor: F64 }

// A gap, and the items of the first and second trees that it's between.
pub data Nearest { gap: F64, first: Int, second: Int }

// Finds the smallest gap, or returns none if no gap is under `limit`. `measure` is given a leaf of
// each tree and a cutoff, and returns their smallest gap if it's under the cutoff. `is_exempt` says
// whether two runs of leaves have nothing to measure, however near they are. The search ends early
// if it reaches `least_possible`.
pub inline fn search(
  first: Tree,
  second: Tree,
  least_possible: F64,
  limit: F64,
  is_exempt: fn(Span, Span) -> Bool,
  measure: fn(Int, Int, F64) -> Nearest?,
) -> Nearest? {
  var best: Nearest? = none, cutoff = limit, put_off = List<Pair>()
  var pair = pair_of(first, first.root(), second, second.root())
  while cutoff > least_possible {
    if pair.floor < cutoff and not is_exempt(pair.first.leaves(), pair.second.leaves()) {
      if pair.first.level > 0 or pair.second.level > 0 {
        // The nearer half goes first, so that the cutoff falls early.
        (nearer, farther) = split(first, second, pair)
        if farther.floor < cutoff { put_off.push(farther) }
        pair = nearer
        continue
      }

      if measure(pair.first.index, pair.second.index, cutoff) is some(found) {
        best = found
        cutoff = found.gap - tie
      }
    }

    pair = put_off.pop() else break
  }

  best
}

inline fn pair_of(first: Tree, a: Node, second: Tree, b: Node) -> Pair {
  Pair { first: a, second: b, floor: first.at(a).separation(second.at(b)) }
}

// Splits the higher node, and returns the nearer half first. A missing half is infinitely far away.
inline fn split(first: Tree, second: Tree, pair: Pair) -> (Pair, Pair) {
  missing = Pair { ..pair, floor: F64.infinity() }
  (one, other) = if pair.first.level >= pair.second.level {
    (left, right) = first.children(pair.first)
    (
      pair_of(first, left, second, pair.second),
      if right is some(node) { pair_of(first, node, second, pair.second) } else { missing },
    )
  } else {
    (left, right) = second.children(pair.second)
    (
      pair_of(first, pair.first, second, left),
      if right is some(node) { pair_of(first, pair.first, second, node) } else { missing },
    )
  }

  if other.floor < one.floor { (other, one) } else { (one, other) }
}
