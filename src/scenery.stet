// An object's points, packed into blocks for the vector loops.
import ./bounds { Tree }
import ./geometry { Point, bound, dot_at }
import ./kernels { Points, lanes }
import ./layout { Form }

// A block's points are no farther than this from its origin, so that 32 bits place them to within
// 0.0001 mm.
const block_radius = 1000.0

// The tree has a leaf for each block.
pub type Cloud { pub readonly blocks: List<Points>, pub readonly tree: Tree }

// Any order gives the same gaps, but the search is quickest if neighbours in the list are
// neighbours on the plan.
pub fn Cloud.new(points: [Point]) -> Cloud {
  require points.size > 0

  var blocks = List<Points>(), start = 0
  while start < points.size {
    ahead = points[start..].first_items(lanes)
    count = ahead.find_where(point => point.distance_to(ahead[0]) > block_radius) else ahead.size
    blocks.push(pack(ahead[..count]))
    start += count
  }

  tree = Tree(blocks.map(block => {
    var dots = [dot_at(block.origin); lanes]
    for k in 0..lanes { dots[k].centre = point_in(block, k) }
    bound(dots)
  }))

  Cloud { blocks, tree }
}

pub fn Cloud.moved(self, by: Point) -> Cloud {
  Cloud {
    blocks: @blocks.map(block => Points { ..block, origin: block.origin.plus(by) }),
    tree: @tree.moved(by),
  }
}

fn pack(points: [Point]) -> Points {
  var block = Points { origin: points[0], x: [F32(0); lanes], y: [F32(0); lanes] }
  for k in 0..lanes {
    offset = points[min(k, points.size - 1)].minus(block.origin)
    block.x[k] = F32(offset.x)
    block.y[k] = F32(offset.y)
  }

  block
}

fn point_in(block: Points, lane: Int) -> Point {
  block.origin.plus(Point { x: F64(block.x[lane]), y: F64(block.y[lane]) })
}

// Points are numbered by block and lane.
pub fn Cloud.point(self, number: Int) -> Point { point_in(@blocks[number / lanes], number % lanes) }

// An object as it's measured: all that's within `radius` of the cloud's points. The real object
// may stand out from that by `allowance`.
pub data Solid { cloud: Cloud, radius: F64 = 0.0, allowance: F64 = 0.0 }

pub fn Solid.new(form: Form, step: F64) -> Solid {
  match form {
    :post(centre, radius) => Solid { cloud: Cloud([centre]), radius }
    :edge(points) => Solid { cloud: Cloud(filled_in(points, step)), allowance: step / 2.0 }
    :points(points) => Solid { cloud: Cloud(in_z_order(points)) }
  }
}

// Adds points along a line until they're at most `step` apart, so that no corner slips between.
fn filled_in(line: [Point], step: F64) -> List<Point> {
  var points: List<Point> = [line[0]]
  for i in 1..line.size {
    way = line[i].minus(line[i - 1])

    // A length of a whole number of steps gets the same points wherever it's moved to, although
    // rounding makes it a hair longer in some places.
    steps = max((way.length() / step - 1e-6).ceil(), 1.0)
    count = steps.to_int() else panic("a length and a step are finite")
    for k in 1..=count {
      points.push(line[i - 1].plus(way.times(F64(k) / F64(count))))
    }
  }

  points
}

// Sorts points by the interleaved bits of their whole millimetres, which keeps neighbours together.
fn in_z_order(points: [Point]) -> List<Point> {
  var keyed = points.map(point => (spread_bits(point.x) * 2 + spread_bits(point.y), point))
  keyed.sort_by_int(((key, _)) => key)
  keyed.map(((_, point)) => point)
}

fn spread_bits(coordinate: F64) -> Int {
  var bits = (coordinate + F64(1 << 20)).to_int(0, (1 << 21) - 1) else panic("the file was checked")
  bits = (bits | (bits << 16)) & 0x0000_ffff_0000_ffff
  bits = (bits | (bits << 8)) & 0x00ff_00ff_00ff_00ff
  bits = (bits | (bits << 4)) & 0x0f0f_0f0f_0f0f_0f0f
  bits = (bits | (bits << 2)) & 0x3333_3333_3333_3333
  (bits | (bits << 1)) & 0x5555_5555_5555_5555
}
