// Tracks and vehicles for the tests, both fixed and generated.
import math { tau }
import random { Rng }
import ./arc
import ./band { Circle }
import ./geometry { Point, Rectangle }
import ./heights { Heights }
import ./layout { Form, Layout, Object, Route, Run, Tier, Vehicle }
import ./motion { Approach, Motion, Span }
import ./plain { Line, at }
import ./scan { Scan }
import ./shape { Shape }
import ./track { Track }

pub const coach = Shape { pivots: 200.0, overhang: 40.0, width: 36.0 }

pub fn track_of(line: Line) -> Track { Track(line.points, line.is_loop) }

pub fn line_of(track: Track) -> Line {
  count = if track.is_loop { track.xs.size / 2 } else { track.xs.size }
  starts = List.filled_by(count, i => at(track.xs[i], track.ys[i]))
  Line { points: starts + [track.stretch(0.0, track.length).end], is_loop: track.is_loop }
}

// An anticlockwise loop around the origin.
pub fn circle(radius: F64, sides: Size) -> Line {
  points = List.filled_by(sides + 1, i => {
    angle = tau * F64(i % sides) / F64(sides)
    at(radius * angle.cos(), radius * angle.sin())
  })

  Line { points, is_loop: true }
}

// Pieces are over 70 mm long and pivots at most 140 mm apart. So at most three joins are under a
// vehicle during a step, and they never add up to a right angle.
pub data Piece { extra_length: u8, turn: i8 }
pub data Wander { pieces: [Piece; 5], heading: u8 }
pub data Build { pivots: u8, overhang: u8, width: u8 }

pub fn Wander.line(self, start: Point) -> Line {
  var points: List<Point> = [start], heading = F64(@heading) / 40.0
  for piece in @pieces {
    heading += F64(piece.turn) / 256.0
    length = 70.123 + F64(piece.extra_length) / 4.0
    last = points[points.size - 1]
    points.push(at(last.x + length * heading.cos(), last.y + length * heading.sin()))
  }

  Line { points }
}

pub fn Build.shape(self) -> Shape {
  Shape {
    pivots: 140.0 - F64(@pivots) / 2.0,
    overhang: F64(@overhang) / 4.0,
    width: 10.0 + F64(@width) / 6.0,
  }
}

// A straight and then two curves, with a point every 3 to 54 mm. Half of them wobble.
pub data Measured { bends: [i8; 2], pitch: u8, wobble: u8, heading: u8 }

// The line that's `aside` to the left of it, as the other road of a double track would be.
pub fn Measured.line(self, aside: F64) -> Line {
  pitch = 3.0 + F64(@pitch) / 5.0
  wobble = if @wobble % 2 == 0 { 0.0 } else { F64(@wobble) / 512.0 }
  var points = List<Point>(), here = at(0.0, 0.0), heading = F64(@heading) / 40.0, along = 0.0
  while along < 700.0 {
    curvature = if along < 150.0 { 0.0 } else { F64(@bends[Int(along > 480.0)]) / 32_000.0 }
    turn = curvature * pitch
    (left, across) = (aside + wobble * (along * along + aside).sin(), heading + turn / 2.0)
    points.push(at(here.x - left * across.sin(), here.y + left * across.cos()))
    heading += turn
    here = at(here.x + pitch * heading.cos(), here.y + pitch * heading.sin())
    along += pitch
  }

  Line { points }
}

pub data Oblong { x: i8, y: i8, degrees: u8, length: u8, width: u8 }

// `spread` scales its place and `size` its sides, and each half side is `least` longer than that.
pub fn Oblong.rectangle(self, spread: F64 = 3.0, size: F64 = 1.0, least: F64 = 1.0) -> Rectangle {
  angle = F64(@degrees).to_radians()
  Rectangle {
    centre: at(F64(@x) * spread, F64(@y) * spread),
    axis: at(angle.cos(), angle.sin()),
    half_length: F64(@length) * size + least,
    half_width: F64(@width) / 4.0 * size + least,
  }
}

// A scan's gaps don't depend on its guide, so this one follows no track.
pub fn any_guide(place: Point) -> Circle {
  Circle { origin: place, inward: at(0.6, 0.8), curvature: 0.002 }
}

// The README promises this.
pub const tolerance = 0.005

// Tries a limit just above the plain gap, one just below it, and one that's far above.
pub fn expect_plain_gap(expected: F64, nearest: fn(F64) -> Approach?) {
  expect nearest(expected - tolerance) is none
  for limit in [expected + tolerance, expected + 500.0] {
    expect nearest(limit) is some(found) and found.gap.is_near(expected, tolerance)
  }
}

// An arc around the origin, from one angle to another, as a layout file's `via` would give it.
pub fn arc_of(radius: F64, from: F64, to: F64) -> List<Point> {
  start = at(radius * from.cos(), radius * from.sin())
  via = at(radius * ((from + to) / 2.0).cos(), radius * ((from + to) / 2.0).sin())
  end = at(radius * to.cos(), radius * to.sin())
  [start] + (arc.through(start, via, end) else panic("it's under 270 degrees"))
}

// A quarter circle around the origin, with a straight at each end.
pub fn bend(radius: F64) -> Line {
  Line { points: [at(radius, -160.0)] + arc_of(radius, 0.0, tau / 4.0) + [at(-160.0, radius)] }
}

// What follows is drawn from a seed, and is wilder than the above: kinks, arcs, zigzags and curls,
// and vehicles of any proportions, which may not fit.
pub fn between(edit rng: Rng, low: F64, high: F64) -> F64 { low + (high - low) * rng.float() }

// Small ones are as likely as large ones.
pub fn any_size(edit rng: Rng, low: F64, high: F64) -> F64 { low * (high / low).pow(rng.float()) }

pub fn any_way(edit rng: Rng) -> Point {
  angle = between(edit rng, 0.0, tau)
  at(angle.cos(), angle.sin())
}

pub fn any_shape(edit rng: Rng) -> Shape {
  if rng.below(2) == 0 {
    Build { pivots: u8(rng.below(256)), overhang: u8(rng.below(256)), width: 150 }.shape()
  } else {
    Shape {
      pivots: any_size(edit rng, 1.0, 200.0),
      overhang: any_size(edit rng, 1.0, 200.0) - 1.0,
      width: any_size(edit rng, 1.0, 200.0),
    }
  }
}

// A vehicle whose pivots are a little nearer or farther apart than the line's curves allow. It may
// be any size if they don't set a limit that a vehicle could have.
pub fn any_tight_shape(edit rng: Rng, line: Line) -> Shape {
  shape = any_shape(edit rng)
  pivots = line.longest_pivots() + any_size(edit rng, 0.001, 10.0).copysign(rng.float() - 0.7)
  if 1.0 <= pivots <= 1000.0 { Shape { ..shape, pivots } } else { shape }
}

pub fn any_line(edit rng: Rng) -> Line {
  if rng.below(6) == 0 {
    return circle(any_size(edit rng, 20.0, 200.0), 5 + rng.below(60))
  }

  var points: List<Point> = [at(0.0, 0.0)], heading = between(edit rng, 0.0, tau)
  for _ in 0..2 + rng.below(4) {
    if rng.below(2) == 0 { heading += between(edit rng, -1.2, 1.2) * rng.float() }
    sides = 1 + rng.below(2) * rng.below(40)
    side = any_size(edit rng, 15.0, 250.0) / F64(sides)
    turn = between(edit rng, -2.5, 2.5) * rng.float() / F64(sides)
    zigzag = if rng.below(5) == 0 { between(edit rng, 0.0, 0.6) } else { 0.0 }
    for i in 0..sides {
      heading += turn
      way = heading + if i % 2 == 0 { zigzag } else { -zigzag }
      points.push(points[points.size - 1].plus(at(way.cos(), way.sin()).times(side)))
    }
  }

  Line { points }
}

// A second route: beside the first, on top of it, or with a course of its own.
pub fn any_neighbour(edit rng: Rng, line: Line) -> Line {
  offset = any_way(edit rng).times(any_size(edit rng, 1.0, 150.0) - 1.0)
  other = if rng.below(2) == 0 { copy line } else { any_line(edit rng) }
  points = other.points.map(point => point.plus(offset))
  Line {
    points: if rng.below(2) == 0 { points } else { points.reversed() },
    is_loop: other.is_loop,
  }
}

// Those of `count` vehicles that fit the track, longest first.
pub fn any_motions(edit rng: Rng, track: read Track, count: Int, step: F64) -> List<Motion> {
  var motions = List<Motion>()
  for _ in 0..count {
    motions.push(Motion(track, any_shape(edit rng), step) catch _ { continue })
  }

  motions.sort_by(motion => -motion.shape.pivots)
  motions
}

pub fn any_span(edit rng: Rng, motion: Motion, longest: Int) -> Span {
  first = rng.below(motion.steps.count + 1)
  Span { first, last: min(first + rng.below(longest + 1), motion.steps.count) }
}

pub fn bodies_in(motion: Motion, span: Span) -> List<Rectangle> {
  List.filled_by(span.last - span.first + 1, i => motion.body(span.first + i))
}

// A point that's inside the body at one of these positions, or near it. Most are by a corner or a
// side.
pub fn any_point_by(edit rng: Rng, motion: Motion, span: Span) -> Point {
  body = motion.body(span.first + rng.below(span.last - span.first + 1))
  share = at(between(edit rng, -2.0, 2.0), between(edit rng, -2.0, 2.0))
  local =
    at(share.x.clamp(-1.0, 1.0) * body.half_length, share.y.clamp(-1.0, 1.0) * body.half_width)
  body.on_plan(local).plus(any_way(edit rng).times(any_size(edit rng, 0.1, 1000.0)))
}

pub fn any_form(edit rng: Rng, line: Line) -> Form {
  start = line.points[rng.below(line.points.size)].plus(
    any_way(edit rng).times(any_size(edit rng, 3.0, 200.0))
  )
  way = any_way(edit rng).times(any_size(edit rng, 1.0, 100.0))
  match rng.below(3) {
    0 => :post(start, any_size(edit rng, 0.1, 20.0))
    1 => :edge([start, start.plus(way), start.plus(way.turned_left())])
    else => :points(Scan.of(List.filled_by(1 + rng.below(40), _ => {
      start.plus(way.times(rng.float())).plus(any_way(edit rng))
    })))
  }
}

pub fn any_layout(edit rng: Rng) -> Layout {
  line = any_line(edit rng)
  lines = [copy line] + List.filled_by(rng.below(3), _ => any_neighbour(edit rng, line))
  var plan = Layout {
    gap: any_size(edit rng, 1.0, 50.0) - 1.0,
    vehicles: List.filled_by(1 + rng.below(4), i => Vehicle {
      name: "van{i}",
      shape: any_shape(edit rng),
    }),
    routes: List.filled_by(lines.size, i => Route { name: "route{i}", track: track_of(lines[i]) }),
    objects: List.filled_by(rng.below(5), i => Object {
      name: "object{i}",
      form: any_form(edit rng, line),
    }),
  }

  for route in 0..lines.size {
    if rng.below(3) == 0 {
      plan.kept_off.add(Run { route, vehicle: rng.below(plan.vehicles.size) })
    }

    other = rng.below(lines.size)
    if rng.below(2) == 0 { plan.exclusive.extend([(route, other), (other, route)]) }
  }

  plan
}

// In whole quarters of a millimetre. Most are on a coarser grid, so that spaces often equal the
// gap.
fn any_height(edit rng: Rng, low: Int, high: Int) -> Int {
  quarters = if rng.below(4) == 0 { rng.below(8) } else { 0 }
  ((low + 2 * rng.below((high - low) / 2)) * 4 + quarters) * 250_000_000
}

fn any_heights(edit rng: Rng, low: Int, high: Int) -> Heights {
  bottom = any_height(edit rng, low, high)
  Heights { low: bottom, high: bottom + rng.below(2) * any_height(edit rng, 0, 16) }
}

// Most of its vehicles have tiers, most of its objects have heights, and its routes have levels.
pub fn any_tall_layout(edit rng: Rng) -> Layout {
  var plan = any_layout(edit rng)
  plan.gap = 2.0 * F64(rng.below(4))
  for edit vehicle in plan.vehicles {
    count = if rng.below(12) == 0 { 8 } else { rng.below(4) }
    var top = 0
    for i in 0..count {
      top += any_height(edit rng, 2, 12)
      vehicle.tiers.push(Tier {
        name: "tier{i}",
        top,
        width: between(edit rng, 1.0, vehicle.shape.width),
      })
    }

    if count > 0 { vehicle.tiers[rng.below(count)].width = vehicle.shape.width }
  }

  for edit route in plan.routes {
    if rng.below(3) > 0 { route.rails = any_heights(edit rng, -16, 16) }
  }

  for edit object in plan.objects {
    if rng.below(6) > 0 { object.heights = any_heights(edit rng, -10, 30) }
  }

  plan
}

// How far rounding to 32 bits may lift a bound. With the searches' ties, it's within the tolerance.
pub const blur_mm = 0.001
