// One vehicle's run along one route. Its positions aren't stored, but seated as a search needs
// them.
//
// A block has 16 of the positions, evenly spread over part of the run, and says how far the body
// can stray in each leg between two of them. A leg that might hold the smallest gap gets a block of
// its own, and so on until the positions are consecutive.
import cpu/simd512
import ./geometry { Point, Rectangle }
import ./rows { Lane, Mask, Row, all_lanes, greater, has_lane, lane_numbers, lanes, lesser, zeros }
import ./seating { Column, Trace }
import ./shape { Shape }
import ./steps { Misfit, Steps }
import ./track { Track }

pub const legs = lanes - 1

pub data Motion { track: read Track, shape: Shape, steps: Steps }

pub fn Motion.new(track: read Track, shape: Shape, step: F64) -> Motion fails Misfit {
  claim if succeeds {
    identical(result.track, track) and identical(result.shape, shape) and result.keeps_to(step)
  }

  Motion { track, shape, steps: Steps(track, shape, step) }
}

// It keeps its steps, and their allowance covers a body that's no wider.
pub fn Motion.with_width(self, width: F64) -> Motion {
  Motion { ..self, shape: Shape { ..@shape, width } }
}

// True if no step is longer than the one asked for, and the allowance covers at least half of one.
pub spec fn Motion.keeps_to(self, step: F64) -> Bool {
  if 0.01 <= step <= 10.0 {
    @steps.spacing <= step + 1e-9 and @steps.allowance >= @steps.spacing / 2.0
  } else {
    true
  }
}

pub fn Motion.body(self, position: Int) -> Rectangle {
  seating.seat(@track, @shape.pivots, F64(position) * @steps.spacing).body(@shape)
}

// True if a body is this vehicle's, on this track, at one of its steps.
pub spec fn Motion.has_body(self, body: Rectangle) -> Bool {
  any position: Int {
    @body(position) returns _ and identical(@body(position), body)
  }
}

// How far along the track a position is. It's half of the pivot spacing beyond the rear pivot.
pub fn Motion.middle(self, position: Int) -> F64 {
  F64(position) * @steps.spacing + @shape.pivots / 2.0
}

// How many of the positions have their middles before this place.
pub fn Motion.positions_before(self, along: F64) -> Int {
  if along <= @middle(0) { return 0 }
  if along > @middle(@steps.count) { return @steps.count + 1 }

  ((along - @shape.pivots / 2.0) / @steps.spacing).ceil().to_int_clamped(0, @steps.count + 1)
}

// True unless the run is over a million kilometres long.
pub spec fn Motion.is_modest(self) -> Bool { @middle(@steps.count) <= 1e12 }

// Where a vehicle comes nearest to something. The gap is negative if that's inside its body.
// `other` is the other vehicle's body, or has no size if it's a point.
pub data Approach { gap: F64, body: Rectangle, other: Rectangle, point: Point }

// The same meeting of two vehicles, as the other one sees it.
pub fn Approach.swapped(self) -> Approach { Approach { ..self, body: @other, other: @body } }

// Rounding comes nowhere near this, even for the largest vehicle.
const most_disagreement = 0.1

// A search passes over whatever can't beat the gap that it has found. So if that gap wasn't real,
// it's better to stop than to approve anything.
pub fn confirm(found: F64, measured: F64) {
  if not found.is_near(measured, most_disagreement) {
    panic("a search found a gap that isn't there")
  }
}

// A run of consecutive positions.
pub data Span { first: Int, last: Int }

pub data HalfSize { length: F32, width: F32 }

// Lane k has a position, and the leg from there to the next lane's. The lanes after the span's last
// position repeat it.
pub data Block {
  origin: Point,
  span: Span,
  stride: Int,
  legs: Mask,
  size: HalfSize,
  // The body's centre and axis.
  x: Row,
  y: Row,
  cos: Row,
  sin: Row,
  // During a leg, no part of the body is farther than this from the line between its two ends.
  sway: Row = zeros,
  // The same for a fixed point as it's seen from the body, which turns as it goes. That's `slack`
  // inside the body, and `leverage` more for each millimetre outside it.
  slack: Row = zeros,
  leverage: Row = zeros,
}

// True if no position is left out, so the lanes can be measured as they are.
pub fn Block.is_complete(self) -> Bool { @stride == 1 }

pub fn Block.position(self, lane: Int) -> Int { min(@span.first + lane * @stride, @span.last) }

pub fn Block.only(self, lane: Lane) -> Span {
  Span { first: @position(lane), last: @position(lane) }
}

pub fn Block.leg(self, lane: Lane) -> Span {
  Span { first: @position(lane), last: @position(lane + 1) }
}

// A pivot's move in each leg. If it went at an even speed, it would stay within `stray` of a point
// that went straight.
data Moves { x: Row, y: Row, rolled: Row, stray: Row }

data Move { x: F32, y: F32, rolled: F32, stray: F32 }

inline fn Moves.at(self, k: Lane) -> Move {
  Move { x: @x[k], y: @y[k], rolled: @rolled[k], stray: @stray[k] }
}

inline fn changes(column: Column) -> Column {
  var change = [0.0; lanes]
  for k in 0..lanes { change[k] = column[min(k + 1, lanes - 1)] - column[k] }
  change
}

// The pivot stays inside an ellipse, whose foci are the ends of the leg.
inline fn Moves.of(trace: Trace) -> Moves {
  (dx, dy, along) = (changes(trace.x), changes(trace.y), changes(trace.along))
  var x = zeros, y = zeros, rolled = zeros, stray = zeros
  for k in 0..lanes {
    (x[k], y[k], rolled[k]) = (F32(dx[k]), F32(dy[k]), F32(along[k]))
    stray[k] = greater(F32(along[k] * along[k] - dx[k] * dx[k] - dy[k] * dy[k]), 0.0).sqrt() * 0.5
  }

  Moves { x, y, rolled, stray }
}

// True if each of the span's positions is in one of the legs.
spec fn Span.is_covered(self, stride: Int, used: Mask) -> Bool {
  every position in @first..=@last {
    any leg in 0..legs {
      has_lane(used, leg) and leg * stride <= position - @first <= (leg + 1) * stride
    }
  }
}

// The stride that spreads a span over the lanes, and the legs that it takes.
inline fn Span.legs(self) -> (Int, Mask) {
  claim @is_covered(result.0, result.1)

  steps = @last - @first
  stride = max(steps.ceil_div(legs), 1)
  used = max(steps.ceil_div(stride), 1)
  prove every position in @first..=@last {
    leg = min((position - @first) / stride, used - 1)
    0 <= leg < used <= legs and @first + leg * stride <= position <= @first + (leg + 1) * stride
  }

  (stride, all_lanes >> (lanes - used))
}

pub simd fn Motion.block(self, origin: Point, span: Span) -> Block {
  claim result.span == span and span.is_covered(result.stride, result.legs)

  simd512.enable()
  (stride, used_legs) = span.legs()
  var along = [0.0; lanes]
  for k in 0..lanes {
    position = F64(span.first) + F64(lane_numbers[k]) * F64(stride)
    along[k] = (if position < F64(span.last) { position } else { F64(span.last) }) * @steps.spacing
  }

  (rear, front) = seating.seats(@track, @shape.pivots, along)
  per_pivots = 1.0 / @shape.pivots
  var x = zeros, y = zeros, cos = zeros, sin = zeros
  for k in 0..lanes {
    x[k] = F32((rear.x[k] + front.x[k]) * 0.5 - origin.x)
    y[k] = F32((rear.y[k] + front.y[k]) * 0.5 - origin.y)
    cos[k] = F32((front.x[k] - rear.x[k]) * per_pivots)
    sin[k] = F32((front.y[k] - rear.y[k]) * per_pivots)
  }

  var block = Block {
    origin,
    span,
    stride,
    legs: used_legs,
    size: HalfSize { length: F32(@shape.half_length()), width: F32(@shape.half_width()) },
    x,
    y,
    cos,
    sin,
  }

  if stride > 1 { block.set_slack(@shape, Moves.of(rear), Moves.of(front)) }
  block
}

inline fn Block.set_slack(edit self, shape: Shape, rears: Moves, fronts: Moves) {
  (pivots, per_pivots) = (F32(shape.pivots), F32(1.0 / shape.pivots))
  (near, far) = shape.levers()
  half_diagonal = F32(shape.half_diagonal())
  for k in 0..lanes {
    (rear, front) = (rears.at(k), fronts.at(k))
    (turn_x, turn_y) = ((front.x - rear.x) * per_pivots, (front.y - rear.y) * per_pivots)
    front_stray = front_stray(pivots, @cos[k], @sin[k], rear, front)
    @sway[k] =
      F32(far) * greater(rear.stray, front_stray) + F32(near) * lesser(rear.stray, front_stray)

    // Turning while moving bends the path that's seen from the body, by a quarter of their product.
    turn = (turn_x * turn_x + turn_y * turn_y).sqrt()
    @slack[k] = @sway[k] + turn * ((rear.rolled + front.rolled) * 0.5 + turn * half_diagonal) * 0.25
    @leverage[k] = (rear.stray + front_stray) * per_pivots + turn * turn * 0.25
  }
}

// The front pivot doesn't keep an even speed, so it can also be early or late. The sine of the
// angle between the body and the front pivot's way doesn't depend on that, and changes evenly apart
// from the two strays. The cosine follows from it, and says how far ahead of the rear pivot it is.
inline fn front_stray(pivots: F32, cos: F32, sin: F32, rear: Move, front: Move) -> F32 {
  per_length = 1.0 / (front.x * front.x + front.y * front.y).sqrt()
  (way_x, way_y) = (front.x * per_length, front.y * per_length)
  rear_aside = way_x * rear.y - way_y * rear.x
  first_sine = way_x * sin - way_y * cos
  change = rear_aside / pivots
  strays = rear.stray + front.stray
  sine = greater(first_sine.abs(), (first_sine - change).abs()) + strays / pivots
  secant = 1.0 / (1.0 - sine * sine).sqrt()

  // Nearly all of the rear pivot's stray is at right angles to its own way.
  rear_part = rear.stray * (rear_aside.abs() + 6.0 * rear.stray) / rear.rolled
  ahead = rear_part + secant * (strays * sine + pivots * change * change * secant * secant * 0.125)

  // On a leg that turns too far for all that, the first of these isn't a number.
  lesser((front.stray * front.stray + ahead * ahead).sqrt(), front.rolled)
}

// The blocks that a search has seated, so that it doesn't seat them again. They go by number.
pub type Blocks { entries: List<Entry> = [] }

// `finer` has the number of each leg's block, or 0, which is never one of those.
data Entry { block: Block, finer: [u32; lanes] = [u32(0); lanes] }

pub fn Blocks.new() -> Blocks { Blocks {} }
pub fn Blocks.size(self) -> Int { @entries.size }
pub fn Blocks.clear(edit self) { @entries.clear() }
pub inline fn Blocks.at(self, number: Int) -> read Block { @entries[number].block }

pub fn Blocks.add(edit self, motion: Motion, origin: Point, span: Span) -> Int {
  @entries.push(Entry { block: motion.block(origin, span) })
  @entries.size - 1
}

// The block for one leg of another.
pub inline fn Blocks.finer(edit self, motion: Motion, number: Int, leg: Lane) -> Int {
  if @entries[number].finer[leg] == 0 {
    (origin, span) = (@at(number).origin, @at(number).leg(leg))
    added = @add(motion, origin, span)
    @entries[number].finer[leg] = u32(added)
  }

  @entries[number].finer[leg]
}
