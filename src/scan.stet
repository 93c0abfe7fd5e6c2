// Loose points, which are packed small and sorted so that neighbours in the list are neighbours on
// the plan.
import cpu/simd512
import ./geometry { Point }
import ./rows { lanes }

// A point in 32 bits each way. That reaches the plan's edges, and is exact to three decimal places.
pub data Dot { x: i32, y: i32 }

pub const dots_per_mm = 2000

pub fn Dot.at(point: Point) -> Dot { Dot { x: nearest_dot(point.x), y: nearest_dot(point.y) } }

fn nearest_dot(coordinate: F64) -> i32 {
  i32((coordinate * F64(dots_per_mm)).round().to_int() else panic("the file was checked"))
}

pub fn Dot.point(self) -> Point {
  Point { x: F64(@x) / F64(dots_per_mm), y: F64(@y) / F64(dots_per_mm) }
}

// The corners of the smallest upright rectangle around some dots.
data Extent { low: Dot, high: Dot }

inline fn extent_of(dots: [Dot]) -> Extent {
  var low_x = i32.max_value(), low_y = i32.max_value()
  var high_x = i32.min_value(), high_y = i32.min_value()
  for dot in dots {
    (low_x, low_y) = (min(low_x, dot.x), min(low_y, dot.y))
    (high_x, high_y) = (max(high_x, dot.x), max(high_y, dot.y))
  }

  Extent { low: Dot { x: low_x, y: low_y }, high: Dot { x: high_x, y: high_y } }
}

fn Extent.longer_side(self) -> Int { max(Int(@high.x) - Int(@low.x), Int(@high.y) - Int(@low.y)) }

// Consecutive dots of one piece, which are near each other.
pub data Cluster { piece: Int, first: Int, count: Int }

pub const cluster_size = lanes * lanes

// Each dot is in one cluster. Every 16 clusters are neighbours too, and every 256, and so on.
pub type Scan { pub readonly pieces: List<List<Dot>>, pub readonly clusters: List<Cluster> }

pub fn Scan.empty() -> Scan { Scan { pieces: [], clusters: [] } }

pub fn Scan.of(points: [Point]) -> Scan {
  require points.size > 0

  Scan([points.map(Dot.at)])
}

// The dots come in pieces, as they were read, and there's at least one. They're sorted back into
// the same pieces, so that a large file's aren't all in memory twice.
pub simd fn Scan.new(take unsorted: List<List<Dot>>) -> Scan {
  simd512.enable()
  var pieces = unsorted, corners = List<Dot>(), count = 0
  pieces.retain(piece => not piece.is_empty())
  for piece in pieces {
    extent = extent_of(piece)
    corners.extend([extent.low, extent.high])
    count += piece.size
  }

  grid = Grid(extent_of(corners), count)
  var dots = List.filled(count, Dot { x: 0, y: 0 }), cursors = no_cursors
  for piece in pieces { grid.count(piece, edit cursors) }
  grid.start_cells(edit cursors)
  for piece in pieces { grid.deal(piece, edit cursors, edit dots) }
  var spare = List<Dot>()
  grid.sort_cells(cursors, edit dots, edit spare)

  // The next cell that has any dots may be far away, so a cluster ends with its cell unless the
  // cells are nearly empty.
  var clusters = List<Cluster>(), start = 0, cell = 0
  for number in 0..pieces.size {
    size = pieces[number].size
    pieces[number].copy_from(dots[start..start + size])
    var first = 0
    while first < size {
      while cursors[hilbert_curve[cell]] <= start + first { cell += 1 }
      var last = cell
      while cursors[hilbert_curve[last]] < min(start + first + cluster_size / 4, count) {
        last += 1
      }

      end = min(min(first + cluster_size, size), Int(cursors[hilbert_curve[last]]) - start)
      clusters.push(Cluster { piece: number, first, count: end - first })
      first = end
    }

    start += size
  }

  arrange(edit clusters, pieces)
  Scan { pieces, clusters }
}

pub fn Cluster.middle(self, pieces: [List<Dot>]) -> Dot { pieces[@piece][@first + @count / 2] }

// Halves the clusters across their longer side, again and again.
fn arrange(edit clusters: [Cluster], pieces: [List<Dot>]) {
  if clusters.size <= lanes { return }

  extent = extent_of(clusters.map(cluster => cluster.middle(pieces)))
  is_wide = Int(extent.high.x) - Int(extent.low.x) == extent.longer_side()
  clusters.sort_by_int(
    cluster => Int(if is_wide { cluster.middle(pieces).x } else { cluster.middle(pieces).y })
  )
  share = rows.share_of(clusters.size)
  half = clusters.size.ceil_div(share) / 2 * share
  arrange(edit clusters[..half], pieces)
  arrange(edit clusters[half..], pieces)
}

// Any order gives the same gaps, so a cell with no more dots than this is left as it is.
const few = 24

const most_cells_across = 32
const most_cells = most_cells_across * most_cells_across

// A square that's cut into cells. A cell's number is its column times 32, plus its row.
data Grid { corner: Dot, cells: Int, scale: F32 }

// For each cell, a count of its dots and then the place for its next one.
type Cursors = [Int; most_cells]

const no_cursors: Cursors = [0; most_cells]

fn Grid.new(extent: Extent, dots: Int) -> Grid {
  across = if dots > 1000 {
    most_cells_across
  } else if dots > 250 {
    16
  } else if dots > 60 {
    8
  } else {
    4
  }

  Grid {
    corner: extent.low,
    cells: across * across,
    scale: F32(across) * 0.9999 / F32(extent.longer_side() + 1),  // Rounding can't tip it over.
  }
}

inline fn Grid.index(self, coordinate: i32, corner: i32) -> u32 {
  place = F32(u32.wrap(coordinate -% corner)) * @scale
  u32(place.to_int_clamped(0, most_cells_across - 1))
}

const batch = 256

// The cells are worked out in vectors, a batch at a time.
inline fn Grid.each_cell(self, dots: [Dot], visit: fn(Dot, Int)) {
  var cells = [u32(0); batch]
  for part in dots.chunks(batch) {
    edit used = cells[..part.size]
    for i, dot in part {
      used[i] = @index(dot.x, @corner.x) * most_cells_across + @index(dot.y, @corner.y)
    }

    for i, dot in part { visit(dot, Int(used[i])) }
  }
}

inline fn Grid.count(self, dots: [Dot], edit cursors: Cursors) {
  @each_cell(dots, (_, cell) => { cursors[cell] += 1 })
}

fn Grid.start_cells(self, edit cursors: Cursors) {
  var start = 0
  for cell in hilbert_curve[..@cells] { start += replace(edit cursors[cell], start) }
}

inline fn Grid.deal(self, dots: [Dot], edit cursors: Cursors, edit sorted: [Dot]) {
  @each_cell(dots, (dot, cell) => {
    sorted[cursors[cell]] = dot
    cursors[cell] += 1
  })
}

// Sorts within each cell, once the dots have been dealt.
fn Grid.sort_cells(self, ends: Cursors, edit dots: [Dot], edit spare: List<Dot>) {
  var start = 0
  for cell in hilbert_curve[..@cells] {
    if ends[cell] - start > few { sort(edit dots[start..ends[cell]], edit spare) }
    start = ends[cell]
  }
}

simd fn sort(edit dots: [Dot], edit spare: List<Dot>) {
  simd512.enable()
  extent = extent_of(dots)
  if extent.longer_side() == 0 { return }

  grid = Grid(extent, dots.size)
  spare.clear()
  spare.extend(dots)
  var cursors = no_cursors
  grid.count(spare, edit cursors)
  grid.start_cells(edit cursors)
  grid.deal(spare, edit cursors, edit dots)
  grid.sort_cells(cursors, edit dots, edit spare)
}

// The cells, in an order that only steps to a neighbour. It fills each smaller square first.
const hilbert_curve: List<u16> = List.filled_by(most_cells, hilbert_cell)

fn hilbert_cell(distance: Int) -> u16 {
  var column = 0, row = 0, left = distance, side = 1
  while side < most_cells_across {
    (column, row) = match left % 4 {
      0 => (row, column)
      1 => (column, row + side)
      2 => (column + side, row + side)
      else => (2 * side - 1 - row, side - 1 - column)
    }

    left /= 4
    side *= 2
  }

  u16(column * most_cells_across + row)
}
