// Every tested position of one vehicle on one route, and the nearest that it comes to things.
import ./bounds { Nearest, Tree, bound, search }
import ./geometry { Point, Rectangle, dot_at }
import ./kernels { HalfSize, Hit, Positions, lanes }
import ./scenery { Cloud }
import ./track { Shape, Steps, Track }

// The tree has a leaf for each block.
pub type Sweep {
  pub readonly shape: Shape,
  pub readonly steps: Steps,
  blocks: List<Positions>,
  tree: Tree,
}

pub fn Sweep.new(track: Track, shape: Shape, step: F64) -> Sweep {
  var blocks = List<Positions>(), leaves = List<Rectangle>()
  var bodies = [dot_at(Point { x: 0.0, y: 0.0 }); lanes], filled = 0
  steps = track.roll(shape, step, body => {
    if filled == lanes {
      blocks.push(pack(bodies))
      leaves.push(bound(bodies))
      filled = 0
    }

    bodies[filled] = body
    filled += 1
  })

  blocks.push(pack(bodies[..filled]))
  leaves.push(bound(bodies[..filled]))
  Sweep { shape, steps, blocks, tree: Tree(leaves) }
}

fn pack(bodies: [Rectangle]) -> Positions {
  zeros = [F32(0); lanes]
  var block = Positions { origin: bodies[0].centre, x: zeros, y: zeros, cos: zeros, sin: zeros }
  for k in 0..lanes {
    body = bodies[min(k, bodies.size - 1)]
    block.x[k] = F32(body.centre.x - block.origin.x)
    block.y[k] = F32(body.centre.y - block.origin.y)
    block.cos[k] = F32(body.axis.x)
    block.sin[k] = F32(body.axis.y)
  }

  block
}

fn Sweep.half_size(self) -> HalfSize {
  HalfSize { length: F32(@shape.half_length()), width: F32(@shape.half_width()) }
}

fn Sweep.body(self, position: Int) -> Rectangle {
  block = @blocks[position / lanes]
  lane = position % lanes
  Rectangle {
    centre: block.origin.plus(Point { x: F64(block.x[lane]), y: F64(block.y[lane]) }),
    axis: Point { x: F64(block.cos[lane]), y: F64(block.sin[lane]) },
    half_length: @shape.half_length(),
    half_width: @shape.half_width(),
  }
}

// Where a vehicle comes nearest to something. The gap is negative if that's inside its body.
// `other` is the other vehicle's body, or has no size if it's a point.
pub data Approach { gap: F64, body: Rectangle, other: Rectangle, point: Point }

// The same meeting of two vehicles, as the other one sees it.
pub fn Approach.swapped(self) -> Approach { Approach { ..self, body: @other, other: @body } }

// Returns none if every position is at least `limit` from every point.
pub fn Sweep.nearest_point(self, cloud: Cloud, limit: F64) -> Approach? {
  size = @half_size()
  nearest = try search(@tree, cloud.tree, limit, (i, j, cutoff) => {
    numbered(try kernels.nearest_point(@blocks[i], size, cloud.blocks[j], cutoff), i, j)
  })

  point = cloud.point(nearest.second)
  Approach { gap: nearest.gap, body: @body(nearest.first), other: dot_at(point), point }
}

// Returns none if the two vehicles are at least `limit` apart at every pair of their positions.
pub fn Sweep.nearest_body(self, other: Sweep, limit: F64) -> Approach? {
  (size, other_size) = (@half_size(), other.half_size())
  nearest = try search(@tree, other.tree, limit, (i, j, cutoff) => {
    numbered(try kernels.nearest_body(@blocks[i], size, other.blocks[j], other_size, cutoff), i, j)
  })

  (body, passing) = (@body(nearest.first), other.body(nearest.second))
  Approach { gap: nearest.gap, body, other: passing, point: nearest_corner(body, passing) }
}

// The corner of either body that's nearest to the other, or deepest inside it.
fn nearest_corner(a: Rectangle, b: Rectangle) -> Point {
  corners = a.corners().map(corner => (b.gap_to(corner), corner))
    + b.corners().map(corner => (a.gap_to(corner), corner))
  (corners.min_by(((gap, _)) => gap) else panic("there are eight")).1
}

fn numbered(hit: Hit, first_block: Int, second_block: Int) -> Nearest {
  Nearest {
    gap: hit.gap,
    first: first_block * lanes + hit.first,
    second: second_block * lanes + hit.second,
  }
}
