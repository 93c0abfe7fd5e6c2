import ../plain { at }
import ../samples { Measured, track_of }

test "a bearing is from the nearest segment" (measured: Measured, x: i8, y: i8, share: u8) {
  line = measured.line(0.0)
  near = line.points[line.points.size * Int(share) / 256]
  point = at(near.x + F64(x) + 0.3, near.y + F64(y) + 0.4)
  distances = List.filled_by(
    line.points.size - 1,
    i => plain.distance_to_line(point, line.points[i], line.points[i + 1]),
  )
  least = distances.min() else panic("it has segments")
  outward = bearing_of(track_of(line), point, within: plain.distance(point, near)).outward

  // Two segments tie at a corner.
  expect List.filled_by(distances.size, i => i).any(i => {
    way = line.points[i + 1].minus(line.points[i])
    distances[i] < least + 1e-9
      and outward.dot(way).abs() < 1e-9
      and outward.dot(point.minus(line.points[i])) >= 0.0
  })
}
