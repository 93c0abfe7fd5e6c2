import random { Rng }
import ./plain { at }
import ./rows { each_lane, lanes_under, negated }
import ./samples { any_size, any_way }

// The points that a search can reach from a part. Each has to be in the box that leads to it.
fn points_under(solid: Solid, part: Part) -> List<Point> {
  if part.is_small() {
    // A leaf's last lanes may run on into the next cluster, whose own boxes hold them.
    count = if part is :dots(piece, first) { dots_in_leaf(solid, piece, first) } else { lanes }
    origin = solid.point(part, 0).plus(at(30.0, -20.0))
    seen = solid.points(part, origin)
    return List.filled_by(count, k => {
      point = solid.point(part, k)
      expect plain.distance(point, origin.plus(at(F64(seen.x[k]), F64(seen.y[k]))))
        < samples.blur_mm
      point
    })
  }

  var boxes = Boxes { origin: at(0.0, 0.0) }, points = List<Point>()
  solid.with_boxes(part, given => { boxes = given })
  for k in each_lane(lanes_under(negated(boxes.half_width), 1.0)) {
    box = Rectangle {
      centre: boxes.origin.plus(at(F64(boxes.x[k]), F64(boxes.y[k]))),
      axis: at(F64(boxes.cos[k]), F64(boxes.sin[k])),
      half_length: F64(boxes.half_length[k]),
      half_width: F64(boxes.half_width[k]),
    }

    inside = points_under(solid, solid.smaller_part(part, k))
    expect inside.all(point => box.gap_to(point) <= samples.blur_mm)
    points.append(inside)
  }

  points
}

fn dots_in_leaf(solid: Solid, piece: Int, first: Int) -> Int {
  cluster = solid.clusters.find_where(each => {
    each.piece == piece and each.first <= first < each.first + each.count
  }) else panic("a leaf is in a cluster")

  min(solid.clusters[cluster].first + solid.clusters[cluster].count - first, lanes)
}

fn expect_within_bounds(solid: Solid, points: [Point], edit rng: Rng) {
  expect points.all(point => solid.bound.gap_to(point) <= samples.blur_mm)

  point = points[rng.below(points.size)]
  distance = any_size(edit rng, 0.01, 100.0)
  beside = dot_at(point.plus(any_way(edit rng).times(distance)))
  expect solid.part_near(beside, distance + samples.blur_mm) is some(part)
    and points_under(solid, part).has(point)
}

fn any_start(edit rng: Rng) -> Point { any_way(edit rng).times(any_size(edit rng, 1.0, 900_000.0)) }

fn line_along(way: Point, place: Point) -> Circle {
  Circle { origin: place, inward: way, curvature: 0.0 }
}

test "a search can reach every point along an edge, through boxes that hold it" (seed: u32) {
  var rng = random.new(Int(seed))
  var corners: List<Point> = [any_start(edit rng)], expected = List<Point>()
  step = any_size(edit rng, 0.01, 10.0)
  sides = 1 + rng.below(2) * rng.below(100)
  for i in 0..sides {
    length = step * any_size(edit rng, 0.1, 5000.0 / F64(sides))
    corners.push(corners[i].plus(any_way(edit rng).times(length)))
    expected.append(plain.points_along(corners[i], corners[i + 1], step))
  }

  form = Form.edge(corners)
  solid = Solid(form, step, place => line_along(at(0.0, 1.0), place))
  found = points_under(solid, solid.whole)
  var next = 0
  for point in found {
    while next < expected.size and plain.distance(point, expected[next]) < 1e-6 { next += 1 }
    expect next > 0 and plain.distance(point, expected[next - 1]) < 1e-6
  }

  expect next == expected.size
  expect_within_bounds(solid, found, edit rng)
}

test "a search can reach every dot of a scan, through boxes that hold it" (seed: u32) {
  set_time_limit(120s)
  var rng = random.new(Int(seed))
  (start, size, way) = (any_start(edit rng), any_size(edit rng, 0.1, 1000.0), any_way(edit rng))
  pieces = List.filled_by(1 + rng.below(3), _ => {
    List.filled_by(any_size(edit rng, 1.0, 3000.0).to_int_clamped(1, 3000), _ => {
      Dot.at(start.plus(at(rng.float() * size, rng.float() * size / 8.0)))
    })
  })

  form = Form.points(Scan(pieces))
  solid = Solid(form, 1.0, place => line_along(way, place))
  found = points_under(solid, solid.whole)
  expect found.map(Dot.at).sorted_by(dot => (dot.x, dot.y))
    == pieces.flatten().sorted_by(dot => (dot.x, dot.y))
  expect_within_bounds(solid, found, edit rng)
}

test "a post, an edge and a scan each give their own points" {
  corners: List<Point> = [at(0.0, 0.0), at(8.0, 0.0), at(8.0, 4.0)]
  (form, points) = each(
    (Form.post(corners[2], 1.0), copy corners[2..]),
    (Form.edge(corners), copy corners),
    (Form.points(Scan.of(corners)), copy corners),
  )

  solid = Solid(form, 1.0, place => line_along(at(0.0, 1.0), place))
  expect solid.sample(256).sorted_by(point => (point.x, point.y)) == points
  expect solid.farthest(at(0.0, 1.0)) == 4.0 and solid.farthest(at(-1.0, 0.0)) == -points[0].x
  for corner in corners {
    expect solid.any_point(point => point == corner) == points.has(corner)
  }
}
