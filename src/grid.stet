// Sorts dots along a Hilbert curve, by dealing them into the cells of a grid, and then again within
// each cell.
part of scan

// Any order gives the same gaps, so a cell with no more dots than this is left as it is.
const few = 24

const most_cells_across = 32
const most_cells = most_cells_across * most_cells_across

// A square that's cut into cells. A cell's number is its column times 32, plus its row.
data Grid { corner: Dot, across: Across, scale: F32 }

type Across = Int where it is 4 | 8 | 16 | 32

// Its cells are this many from the start of the curve.
fn Grid.cells(self) -> Int { @across * @across }

// For each cell, a count of its dots and then the place for its next one.
type Cursors = [Int; most_cells]

const no_cursors: Cursors = [0; most_cells]

fn Grid.new(extent: Extent, dots: Int) -> Grid {
  across = if dots > 1000 {
    most_cells_across
  } else if dots > 250 {
    16
  } else if dots > 60 {
    8
  } else {
    4
  }

  Grid { corner: extent.low, across, scale: F32(across) * 0.9999 / F32(extent.longer_side() + 1) }
}

inline fn Grid.index(self, coordinate: i32, corner: i32) -> u32 {
  claim result < @across

  place = F32(u32.wrap(coordinate -% corner)) * @scale
  min(u32(place.to_int_clamped(0, most_cells_across - 1)), u32(@across - 1))
}

inline fn Grid.cell_of(self, dot: Dot) -> u32 {
  claim result < most_cells
    and result / most_cells_across < @across
    and result % most_cells_across < @across

  @index(dot.x, @corner.x) * most_cells_across + @index(dot.y, @corner.y)
}

spec fn Grid.count_in(self, cell: Int, dots: [Dot]) -> Int {
  dots.count(dot => @cell_of(dot) == cell)
}

const batch = 256

// The cells are worked out in vectors, a batch at a time.
inline fn Grid.set_cells(self, dots: [Dot], edit cells: [u32]) {
  require cells.size == dots.size
  claim every i, dot in dots { cells[i] == @cell_of(dot) }

  for i, dot in dots { cells[i] = @cell_of(dot) }
}

inline fn Grid.count(self, dots: [Dot], edit counts: Cursors) {
  claim every cell in 0..most_cells { counts[cell] == (old counts)[cell] + @count_in(cell, dots) }

  var cells = [u32(0); batch], start = 0
  while start < dots.size {
    invariant 0 <= start <= dots.size
    invariant every cell in 0..most_cells {
      counts[cell] == (old counts)[cell] + @count_in(cell, dots[..start])
    }

    size = min(batch, dots.size - start)
    @set_cells(dots[start..start + size], edit cells[..size])
    for i in 0..size {
      invariant every cell in 0..most_cells {
        counts[cell] == (old counts)[cell] + @count_in(cell, dots[..start + i])
      }

      counts[cells[i]] += 1
    }

    start += size
  }
}

// True if no place is in the room that's left for two cells. Each has from its cursor to its end.
spec fn are_apart(cursors: Cursors, ends: [Int]) -> Bool {
  ends.size == most_cells and every cell in 0..most_cells {
    every other in 0..most_cells {
      cell == other
        or ends[cell] <= cursors[cell]
        or ends[other] <= cursors[other]
        or ends[cell] <= cursors[other]
        or ends[other] <= cursors[cell]
    }
  }
}

// True if the dot is in a place that no later one will take.
spec fn is_placed(dot: Dot, sorted: [Dot], cursors: Cursors, ends: [Int]) -> Bool {
  ends.size == most_cells and any at, each in sorted {
    each == dot and every cell in 0..most_cells { not (cursors[cell] <= at < ends[cell]) }
  }
}

spec fn ends_of(starts: Cursors, counts: Cursors) -> [Int] {
  claim result.size == most_cells
    and every cell in 0..most_cells { result[cell] == starts[cell] + counts[cell] }

  range_list(0, most_cells).map(cell => starts[cell] + counts[cell])
}

// Turns each cell's count into the place for its first dot.
fn Grid.start_cells(self, edit cursors: Cursors) {
  proved require every cell in 0..most_cells { cursors[cell] >= 0 }
  claim every i in 0..@cells() {
    every j in 0..i {
      cursors[hilbert_curve[j]] + (old cursors)[hilbert_curve[j]] <= cursors[hilbert_curve[i]]
    }
  }

  proof curve_is_whole()
  var start = 0
  for at, cell in hilbert_curve[..@cells()] {
    invariant every i in at..most_cells {
      cursors[hilbert_curve[i]] == (old cursors)[hilbert_curve[i]]
    }

    invariant every j in 0..at {
      cursors[hilbert_curve[j]] + (old cursors)[hilbert_curve[j]] <= start
    }

    invariant every i in 0..at {
      every j in 0..i {
        cursors[hilbert_curve[j]] + (old cursors)[hilbert_curve[j]] <= cursors[hilbert_curve[i]]
      }
    }

    start += replace(edit cursors[cell], start)
  }
}

inline fn Grid.place(
  self,
  dots: [Dot],
  edit cursors: Cursors,
  edit sorted: [Dot],
  ends: ProofOnly<List<Int>>,
) {
  proved require are_apart(cursors, ends)
  proved require every cell in 0..most_cells { cursors[cell] + @count_in(cell, dots) <= ends[cell] }
  claim every cell in 0..most_cells { cursors[cell] == (old cursors)[cell] + @count_in(cell, dots) }
  claim every dot: Dot {
    if dots.has(dot) or is_placed(dot, old sorted, old cursors, ends) {
      is_placed(dot, sorted, cursors, ends)
    }
  }

  var cells = [u32(0); batch], start = 0
  while start < dots.size {
    invariant 0 <= start <= dots.size
    invariant every cell in 0..most_cells {
      cursors[cell] == (old cursors)[cell] + @count_in(cell, dots[..start])
    }

    invariant every dot: Dot {
      if dots[..start].has(dot) or is_placed(dot, old sorted, old cursors, ends) {
        is_placed(dot, sorted, cursors, ends)
      }
    }

    size = min(batch, dots.size - start)
    @set_cells(dots[start..start + size], edit cells[..size])
    for i in 0..size {
      invariant every cell in 0..most_cells {
        cursors[cell] == (old cursors)[cell] + @count_in(cell, dots[..start + i])
      }

      invariant every dot: Dot {
        if dots[..start + i].has(dot) or is_placed(dot, old sorted, old cursors, ends) {
          is_placed(dot, sorted, cursors, ends)
        }
      }

      prove @count_in(cells[i], dots[..start + i]) < @count_in(cells[i], dots)
      put(dots[start + i], cells[i], edit cursors, edit sorted, ends)
    }

    start += size
  }
}

inline fn put(
  dot: Dot,
  cell: Int,
  edit cursors: Cursors,
  edit sorted: [Dot],
  ends: ProofOnly<List<Int>>,
) {
  proved require are_apart(cursors, ends) and 0 <= cell < most_cells and cursors[cell] < ends[cell]
  claim every other in 0..most_cells { cursors[other] == (old cursors)[other] + Int(other == cell) }
  claim every each: Dot {
    if each == dot or is_placed(each, old sorted, old cursors, ends) {
      is_placed(each, sorted, cursors, ends)
    }
  }

  sorted[cursors[cell]] = dot
  cursors[cell] += 1
}

// Copies the dots a cell at a time, in the curve's order, and returns where each cell's dots end.
inline fn Grid.deal(self, pieces: [List<Dot>], edit sorted: [Dot]) -> Cursors {
  claim every piece in pieces {
    every dot in piece { sorted.has(dot) }
  }

  var cursors = no_cursors
  for at, piece in pieces {
    invariant every cell in 0..most_cells {
      cursors[cell] == pieces[..at].sum(done => @count_in(cell, done))
    }

    @count(piece, edit cursors)
  }

  spec counts = cursors
  prove every cell in 0..most_cells { counts[cell] >= 0 }
  prove every cell in 0..most_cells {
    if counts[cell] > 0 {
      cell / most_cells_across < @across and cell % most_cells_across < @across
    }
  }

  @start_cells(edit cursors)
  spec starts = cursors
  spec ends = ends_of(starts, counts)
  prove are_apart(starts, ends) by { curve_is_whole() }
  for at, piece in pieces {
    invariant every cell in 0..most_cells {
      cursors[cell] == starts[cell] + pieces[..at].sum(done => @count_in(cell, done))
    }

    invariant are_apart(cursors, ends)
    invariant every done in pieces[..at] {
      every dot in done { is_placed(dot, sorted, cursors, ends) }
    }

    @place(piece, edit cursors, edit sorted, proof_only(ends))
  }

  cursors
}

// Room for a copy of one cell's dots, as a single piece.
type Spare = [List<Dot>; 1]

// Sorts within each cell, once the dots have been dealt.
fn Grid.sort_cells(self, ends: Cursors, edit dots: [Dot], edit spare: Spare) {
  claim every dot in old dots { dots.has(dot) }

  var start = 0
  for cell in hilbert_curve[..@cells()] {
    if ends[cell] - start > few { sort(edit dots[start..ends[cell]], edit spare) }
    start = ends[cell]
  }
}

simd fn sort(edit dots: [Dot], edit spare: Spare) {
  claim every dot in old dots { dots.has(dot) }

  simd512.enable()
  extent = extent_of(dots)
  if extent.longer_side() == 0 { return }

  grid = Grid(extent, dots.size)
  spare[0].clear()
  spare[0].extend(dots)
  ends = grid.deal(spare, edit dots)
  grid.sort_cells(ends, edit dots, edit spare)
}

// The cells, in an order that only steps to a neighbour. It fills each smaller square first.
const hilbert_curve: List<u16> = List.filled_by(most_cells, hilbert_cell)

fn hilbert_cell(distance: Int) -> u16 {
  var column = 0, row = 0, left = distance, side = 1
  while side < most_cells_across {
    (column, row) = match left % 4 {
      0 => (row, column)
      1 => (column, row + side)
      2 => (column + side, row + side)
      else => (2 * side - 1 - row, side - 1 - column)
    }

    left /= 4
    side *= 2
  }

  u16(column * most_cells_across + row)
}

// How far along the curve each cell is.
const hilbert_distances: List<Int> =
  List.filled_by(most_cells, cell => hilbert_curve.find(u16(cell)) else most_cells)

// The build works this out.
const is_curve_whole: Bool = is_whole()

fn is_whole() -> Bool {
  hilbert_curve.size == most_cells
    and hilbert_distances.size == most_cells
    and (every i in 0..most_cells {
      hilbert_curve[i] < most_cells and hilbert_distances[hilbert_curve[i]] == i
    })
    and every cell in 0..most_cells {
      0 <= hilbert_distances[cell] < most_cells
        and hilbert_curve[hilbert_distances[cell]] == cell
        and [4, 8, 16, 32].all(across => {
          cell / most_cells_across >= across
            or cell % most_cells_across >= across
            or hilbert_distances[cell] < across * across
        })
    }
}

// The curve has each cell once, and those of a smaller square come first.
proof fn curve_is_whole() {
  claim hilbert_curve.size == most_cells and hilbert_distances.size == most_cells
  claim every i in 0..most_cells {
    hilbert_curve[i] < most_cells and hilbert_distances[hilbert_curve[i]] == i
  }

  claim every cell in 0..most_cells {
    0 <= hilbert_distances[cell] < most_cells
      and hilbert_curve[hilbert_distances[cell]] == cell
      and every across in [4, 8, 16, 32] {
        cell / most_cells_across >= across
          or cell % most_cells_across >= across
          or hilbert_distances[cell] < across * across
      }
  }

  prove is_curve_whole
}
