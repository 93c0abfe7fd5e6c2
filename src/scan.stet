// Loose points, which are packed small and sorted so that neighbours in the list are neighbours on
// the plan.
part grid

import cpu/simd512
import ./geometry { Point }
import ./rows { lanes }

// A point in 32 bits each way. That reaches the plan's edges, and is exact to three decimal places.
pub data Dot { x: i32, y: i32 }

pub const dots_per_mm = 2000

pub fn Dot.at(point: Point) -> Dot { Dot { x: nearest_dot(point.x), y: nearest_dot(point.y) } }

fn nearest_dot(coordinate: F64) -> i32 {
  i32((coordinate * F64(dots_per_mm)).round().to_int() else panic("the file was checked"))
}

pub fn Dot.point(self) -> Point {
  Point { x: F64(@x) / F64(dots_per_mm), y: F64(@y) / F64(dots_per_mm) }
}

// The corners of the smallest upright rectangle around some dots.
data Extent { low: Dot, high: Dot }

inline fn extent_of(dots: [Dot]) -> Extent {
  var low_x = i32.max_value(), low_y = i32.max_value()
  var high_x = i32.min_value(), high_y = i32.min_value()
  for dot in dots {
    (low_x, low_y) = (min(low_x, dot.x), min(low_y, dot.y))
    (high_x, high_y) = (max(high_x, dot.x), max(high_y, dot.y))
  }

  Extent { low: Dot { x: low_x, y: low_y }, high: Dot { x: high_x, y: high_y } }
}

fn Extent.longer_side(self) -> Int { max(Int(@high.x) - Int(@low.x), Int(@high.y) - Int(@low.y)) }

// Consecutive dots of one piece, which are near each other.
pub data Cluster { piece: Int, first: Int, count: Int }

pub const cluster_size = lanes * lanes

// Each dot is in one cluster. Every 16 clusters are neighbours too, and every 256, and so on.
pub type Scan { pub readonly pieces: List<List<Dot>>, pub readonly clusters: List<Cluster> }

pub fn Scan.empty() -> Scan { Scan { pieces: [], clusters: [] } }

pub fn Scan.of(points: [Point]) -> Scan {
  require points.size > 0

  Scan([points.map(Dot.at)])
}

pub spec fn Cluster.has(self, piece: Int, at: Int) -> Bool {
  @piece == piece and @first <= at < @first + @count
}

// True if the dot is in one of the clusters.
pub spec fn Scan.has(self, dot: Dot) -> Bool {
  any number, piece in @pieces {
    any at, each in piece {
      each == dot and any cluster in @clusters { cluster.has(number, at) }
    }
  }
}

// The dots come in pieces, as they were read, and there's at least one. They're sorted back into
// the same pieces, so that a large file's aren't all in memory twice.
pub simd fn Scan.new(take unsorted: List<List<Dot>>) -> Scan {
  // No dot is lost.
  claim every piece in old unsorted {
    every dot in piece { result.has(dot) }
  }

  simd512.enable()
  var pieces = unsorted, corners = List<Dot>()
  pieces.retain(piece => not piece.is_empty())
  for piece in pieces {
    extent = extent_of(piece)
    corners.extend([extent.low, extent.high])
  }

  count = pieces.sum(piece => piece.size)
  grid = Grid(extent_of(corners), count)
  var dots = List.filled(count, Dot { x: 0, y: 0 }), spare: Spare = [List<Dot>()]
  ends = grid.deal(pieces, edit dots)
  grid.sort_cells(ends, edit dots, edit spare)
  prove every piece in old unsorted {
    every dot in piece { dots.has(dot) }
  }

  refill(edit pieces, dots)
  var clusters = clusters_of(pieces, ends, count)
  arrange(edit clusters, pieces)
  prove every number, piece in pieces {
    every at in 0..piece.size {
      any cluster in clusters { cluster.has(number, at) }
    }
  }

  scan = Scan { pieces, clusters }
  prove every dot in dots { scan.has(dot) }
  scan
}

fn refill(edit pieces: [List<Dot>], dots: [Dot]) {
  proved require dots.size == pieces.sum(piece => piece.size)
  claim every dot in dots {
    any piece in pieces { piece.has(dot) }
  }

  var start = 0
  for number in 0..pieces.size {
    invariant start == (old pieces)[..number].sum(piece => piece.size)
    invariant every at in 0..start {
      any done in 0..number { pieces[done].has(dots[at]) }
    }

    size = pieces[number].size
    pieces[number].copy_from(dots[start..start + size])
    start += size
  }
}

// `ends` says where each cell's dots end, of the `count` in all the pieces.
fn clusters_of(pieces: [List<Dot>], ends: Cursors, count: Int) -> List<Cluster> {
  claim every number, piece in pieces {
    every at in 0..piece.size {
      any cluster in result { cluster.has(number, at) }
    }
  }

  var clusters = List<Cluster>(), start = 0, cell = 0
  for number, piece in pieces {
    var first = 0
    while first < piece.size {
      // The next cell that has any dots may be far away, so a cluster ends with its cell unless the
      // cells are nearly empty.
      while ends[hilbert_curve[cell]] <= start + first { cell += 1 }
      var last = cell
      while ends[hilbert_curve[last]] < min(start + first + cluster_size / 4, count) { last += 1 }

      end = min(min(first + cluster_size, piece.size), ends[hilbert_curve[last]] - start)
      clusters.push(Cluster { piece: number, first, count: end - first })
      first = end
    }

    start += piece.size
  }

  clusters
}

pub fn Cluster.middle(self, pieces: [List<Dot>]) -> Dot { pieces[@piece][@first + @count / 2] }

// Halves the clusters across their longer side, again and again.
fn arrange(edit clusters: [Cluster], pieces: [List<Dot>]) {
  claim is_permutation(clusters, old clusters)

  if clusters.size <= lanes { return }

  extent = extent_of(clusters.map(cluster => cluster.middle(pieces)))
  is_wide = Int(extent.high.x) - Int(extent.low.x) == extent.longer_side()
  clusters.sort_by_int(
    cluster => Int(if is_wide { cluster.middle(pieces).x } else { cluster.middle(pieces).y })
  )
  share = rows.share_of(clusters.size)
  half = clusters.size.ceil_div(share) / 2 * share
  arrange(edit clusters[..half], pieces)
  arrange(edit clusters[half..], pieces)
}
