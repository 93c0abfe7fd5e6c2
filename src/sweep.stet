// Every tested position of one vehicle on one route, and the nearest that it comes to things.
import ./bounds { Nearest, Span, Tree, search }
import ./geometry { Point, Rectangle, bound, dot_at }
import ./kernels { Exemptions, Hit, Positions }
import ./motion { Approach, HalfSize }
import ./rows { lanes }
import ./track { Shape, Steps, Track }

// The tree has a leaf for each block.
pub type Sweep {
  pub readonly shape: Shape,
  pub readonly steps: Steps,
  blocks: List<Positions>,
  tree: Tree,
}

pub fn Sweep.new(track: Track, shape: Shape, step: F64) -> Sweep {
  var blocks = List<Positions>(), leaves = List<Rectangle>()
  var bodies = [dot_at(Point { x: 0.0, y: 0.0 }); lanes], filled = 0
  steps = track.steps(shape, step)
  for position in 0..=steps.count {
    if filled == lanes {
      blocks.push(pack(bodies))
      leaves.push(bound(bodies))
      filled = 0
    }

    bodies[filled] = shape.body(track.seat(shape.pivots, F64(position) * steps.spacing))
    filled += 1
  }

  blocks.push(pack(bodies[..filled]))
  leaves.push(bound(bodies[..filled]))
  Sweep { shape, steps, blocks, tree: Tree(leaves) }
}

fn pack(bodies: [Rectangle]) -> Positions {
  zeros = [F32(0); lanes]
  var block = Positions { origin: bodies[0].centre, x: zeros, y: zeros, cos: zeros, sin: zeros }
  for k in 0..lanes {
    body = bodies[min(k, bodies.size - 1)]
    block.x[k] = F32(body.centre.x - block.origin.x)
    block.y[k] = F32(body.centre.y - block.origin.y)
    block.cos[k] = F32(body.axis.x)
    block.sin[k] = F32(body.axis.y)
  }

  block
}

fn Sweep.half_size(self) -> HalfSize {
  HalfSize { length: F32(@shape.half_length()), width: F32(@shape.half_width()) }
}

fn Sweep.body(self, position: Int) -> Rectangle {
  block = @blocks[position / lanes]
  lane = position % lanes
  Rectangle {
    centre: block.origin.plus(Point { x: F64(block.x[lane]), y: F64(block.y[lane]) }),
    axis: Point { x: F64(block.cos[lane]), y: F64(block.sin[lane]) },
    half_length: @shape.half_length(),
    half_width: @shape.half_width(),
  }
}

// Two vehicles on one route, which are following each other, and not passing, while their centres
// are less than `within` apart along it. On a loop, that's measured the shorter way round.
pub data Following { within: F64, lap: F64? }

// Returns none if the two vehicles are at least `limit` apart at every pair of their positions,
// apart from those where one is following the other.
pub fn Sweep.nearest_body(
  self,
  other: Sweep,
  limit: F64,
  following: Following? = none,
) -> Approach? {
  (size, other_size) = (@half_size(), other.half_size())
  nearest = try search(
    @tree,
    other.tree,
    -F64.infinity(),
    limit,
    (a, b) => following is some(rule)
      and rule.covers(@stretch(in_blocks(a)), other.stretch(in_blocks(b))),
    (i, j, cutoff) => {
      exempt = if following is some(rule) {
        @exemptions(i, other, j, rule)
      } else {
        [u32(0); lanes]
      }

      hit = try kernels.nearest_body(@blocks[i], size, other.blocks[j], other_size, exempt, cutoff)
      numbered(hit, i, j)
    },
  )

  (body, passing) = (@body(nearest.first), other.body(nearest.second))
  Approach { gap: nearest.gap, body, other: passing, point: nearest_corner(body, passing) }
}

// Where along the route a vehicle's centre is, over some of its positions.
data Stretch { middle: F64, half_length: F64 }

fn in_blocks(blocks: Span) -> Span {
  Span { first: blocks.first * lanes, last: blocks.last * lanes + lanes - 1 }
}

// The lanes after the last position repeat it.
fn Sweep.stretch(self, positions: Span) -> Stretch {
  first = F64(min(positions.first, @steps.count)) * @steps.spacing
  last = F64(min(positions.last, @steps.count)) * @steps.spacing
  Stretch { middle: (@shape.pivots + first + last) / 2.0, half_length: (last - first) / 2.0 }
}

// True only if the vehicles are following each other wherever they are in the two stretches.
fn Following.covers(self, a: Stretch, b: Stretch) -> Bool {
  direct = (a.middle - b.middle).abs()
  apart = if @lap is some(lap) { min(direct, (lap - direct).abs()) } else { direct }
  apart + a.half_length + b.half_length < @within
}

fn Sweep.exemptions(
  self,
  block: Int,
  other: Sweep,
  other_block: Int,
  rule: Following,
) -> Exemptions {
  var exempt = [u32(0); lanes]
  for i in 0..lanes {
    here = @stretch(Span { first: block * lanes + i, last: block * lanes + i })
    for k in 0..lanes {
      there = other.stretch(Span { first: other_block * lanes + k, last: other_block * lanes + k })
      if rule.covers(here, there) { exempt[i] |= u32(1) << k }
    }
  }

  exempt
}

// The corner of either body that's nearest to the other, or deepest inside it.
fn nearest_corner(a: Rectangle, b: Rectangle) -> Point {
  corners = a.corners().map(corner => (b.gap_to(corner), corner))
    + b.corners().map(corner => (a.gap_to(corner), corner))
  (corners.min_by(((gap, _)) => gap) else panic("there are eight")).1
}

fn numbered(hit: Hit, first_block: Int, second_block: Int) -> Nearest {
  Nearest {
    gap: hit.gap,
    first: first_block * lanes + hit.first,
    second: second_block * lanes + hit.second,
  }
}
