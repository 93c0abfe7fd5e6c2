// An object's points, packed into blocks for the vector loops.
import ./bounds { Tree, bound }
import ./geometry { Point, dot_at }
import ./kernels { Points, lanes }

// A block's points are no farther than this from its origin, so that 32 bits place them to within
// 0.0001 mm.
const block_radius = 1000.0

// The tree has a leaf for each block.
pub type Cloud { pub readonly blocks: List<Points>, pub readonly tree: Tree }

// Any order gives the same gaps, but the search is quickest if neighbours in the list are
// neighbours on the plan.
pub fn Cloud.new(points: [Point]) -> Cloud {
  require points.size > 0

  var blocks = List<Points>(), start = 0
  while start < points.size {
    ahead = points[start..].first_items(lanes)
    count = ahead.find_where(point => point.distance_to(ahead[0]) > block_radius) else ahead.size
    blocks.push(pack(ahead[..count]))
    start += count
  }

  Cloud.of_blocks(blocks)
}

fn Cloud.of_blocks(take blocks: List<Points>) -> Cloud {
  tree = Tree(blocks.map(block => {
    var dots = [dot_at(block.origin); lanes]
    for k in 0..lanes { dots[k].centre = point_in(block, k) }
    bound(dots)
  }))

  Cloud { blocks, tree }
}

fn pack(points: [Point]) -> Points {
  var block = Points { origin: points[0], x: [F32(0); lanes], y: [F32(0); lanes] }
  for k in 0..lanes {
    offset = points[min(k, points.size - 1)].minus(block.origin)
    block.x[k] = F32(offset.x)
    block.y[k] = F32(offset.y)
  }

  block
}

fn point_in(block: Points, lane: Int) -> Point {
  block.origin.plus(Point { x: F64(block.x[lane]), y: F64(block.y[lane]) })
}

// Points are numbered by block and lane.
pub fn Cloud.point(self, number: Int) -> Point { point_in(@blocks[number / lanes], number % lanes) }
