// Reads a layout file on all cores. Nearly all of a large one is loose points, so the plainly
// written ones are packed at once, and only the other lines are kept as text.
import cores
import io
import parallel
import ./patterns { Patterns, padding }
import ./scan { Dot }

// Text is whole lines, which each end with a line feed. Dots were under the last `points` line, and
// stand for some more lines.
pub type Piece = text(List<u8>) | dots(List<Dot>, lines: Int)

const chunk_size = 1 << 17

// The file's pieces, in order. It's standard input if there's no path.
pub fn read(path: Path?) -> List<Piece> {
  file = open_if_large(path) else return cut(io.reader_or_stdin(path).read_all())
  size = file.size()
  chunks = cores.map(starts(size, chunk_size), start => chunk_of_file(file, size, start, true))
  join(chunks, number => chunk_of_file(file, size, number * chunk_size, false))
}

// Returns none for what's quicker read in order, or has to be. That also reports any failure.
fn open_if_large(path: Path?) -> io.File? {
  some(name) = path else return io.open_stdin()
  stat = try (io.stat(name) catch _ { none })
  if stat.kind is :file and stat.size > chunk_size { io.open(name) } else { none }
}

fn chunk_of_file(file: io.File, size: Int, start: Int, is_under_points: Bool) -> Chunk {
  chunk_at(size, start, chunk_size, is_under_points, (at, edit into) => {
    if file.read_at(at, edit into) < into.size { fail file.error(:busy) }
  })
}

// The pieces of a file that's already in memory.
pub fn cut(file: [u8], size: Int = chunk_size) -> List<Piece> {
  chunks = parallel.map(starts(file.size, size), start => chunk_of_bytes(file, start, size, true))
  join(chunks, number => chunk_of_bytes(file, number * size, size, false))
}

fn chunk_of_bytes(file: [u8], start: Int, size: Int, is_under_points: Bool) -> Chunk {
  chunk_at(file.size, start, size, is_under_points, (at, edit into) => {
    into.copy_from(file[at..at + into.size])
  })
}

fn starts(file_size: Int, size: Int) -> List<Int> {
  List.filled_by(file_size.ceil_div(size), number => number * size)
}

data Chunk {
  pieces: List<Piece> = [],
  // True if it has dots before its first keyword.
  has_guessed: Bool = false,
  // Whether its last keyword is `points`, if it has any.
  ends_under_points: Bool? = none,
}

// Each chunk was first read as if it were under `points`. One that wasn't has to be read again.
fn join<E>(take chunks: List<Chunk>, again: fn(Int) -> Chunk fails E) -> List<Piece> fails E {
  var pieces = List<Piece>(), is_under_points = false, number = 0
  for first_try in take chunks {
    Chunk { pieces: more, ends_under_points, .. } = take if first_try.has_guessed
        and not is_under_points {
      again(number)
    } else {
      first_try
    }

    pieces.append(more)
    is_under_points = ends_under_points else is_under_points
    number += 1
  }

  pieces
}

// Reads the lines that start in the `size` bytes from `start`.
fn chunk_at<E>(
  file_size: Int,
  start: Int,
  size: Int,
  is_under_points: Bool,
  read_at: fn(Int, edit [u8]) fails E,
) -> Chunk fails E {
  // A line starts after each line feed in the first `wanted` bytes.
  from = max(start - 1, 0)
  wanted = min(start + size, file_size) - 1 - from
  var filled = min(wanted + padding, file_size - from)
  var bytes = List.filled(filled + 1 + padding, u8(0))
  read_at(from, edit bytes[..filled])
  first = if start > 0 {
    (bytes[..wanted].find('\n') else return Chunk {}) + 1
  } else if bytes.starts_with("\u{feff}") {
    3
  } else {
    0
  }

  while not bytes[wanted..filled].has('\n') and from + filled < file_size {
    more = min(filled, file_size - from - filled)
    bytes.grow_by(more, 0)
    read_at(from + filled, edit bytes[filled..filled + more])
    filled += more
  }

  // The file's last line may not have one.
  bytes[filled] = '\n'
  split(bytes, first, wanted + bytes[wanted..].find_or_end('\n') + 1, is_under_points)
}

// A shorter run of dots leaves blank lines in the text, and waits to join the next.
const shortest_run = 100

fn split(bytes: [u8], first: Int, end: Int, starts_under_points: Bool) -> Chunk {
  var chunk = Chunk {}, at = first, dots = List<Dot>(), patterns = Patterns()
  while at < end {
    if chunk.ends_under_points else starts_under_points {
      before = dots.size
      at = patterns.read_dots(bytes, at, end, edit dots)
      run = dots.size - before
      if run >= shortest_run or at == end {
        chunk.add_dots(edit dots, run)
      } else {
        for _ in 0..run { chunk.add_text("\n") }
      }

      if at == end { break }
    }

    line = bytes[at..at + bytes[at..].find_or_end('\n') + 1]
    at += line.size
    if line.cut('#').0.words().first() is some(word) and not starts_a_number(word[0]) {
      chunk.add_dots(edit dots, 0)
      chunk.ends_under_points = word == "points"
    }

    chunk.add_text(line)
  }

  chunk.add_dots(edit dots, 0)
  chunk
}

fn Chunk.add_text(edit self, lines: [u8]) {
  if edit @pieces.last() is some(:text(text)) {
    text.extend(lines)
  } else {
    @pieces.push(:text(copy lines))
  }
}

// The copy has no spare room.
fn Chunk.add_dots(edit self, edit dots: List<Dot>, lines: Int) {
  if dots.is_empty() { return }

  @pieces.push(:dots(copy dots[..], lines))
  @has_guessed = @has_guessed or @ends_under_points is none
  dots.clear()
}

pub fn starts_a_number(byte: u8) -> Bool { byte is '0'..='9' | '-' | '+' | '.' }
