// Reads a layout file on all cores. Nearly all of a large one is loose points, so the plainly
// written ones are packed at once, and only the other lines are kept as text.
import cores
import io
import masks
import parallel
import ./scan { Dot, dots_per_mm }

// Whole lines, which each end with a line feed. A dot was a line under `points`.
pub type Piece = text(List<u8>) | dots(List<Dot>)

const chunk_size = 1 << 17

// The file's pieces, in order. It's standard input if there's no path.
pub fn read(path: Path?) -> List<Piece> {
  file = open_if_large(path) else return cut(io.reader_or_stdin(path).read_all())
  size = file.size()
  chunks = cores.map(starts(size, chunk_size), start => chunk_of_file(file, size, start, true))
  join(chunks, number => chunk_of_file(file, size, number * chunk_size, false))
}

// Returns none for what's quicker read in order, or has to be. That also reports any failure.
fn open_if_large(path: Path?) -> io.File? {
  some(name) = path else return io.open_stdin()
  stat = try (io.stat(name) catch _ { none })
  if stat.kind is :file and stat.size > chunk_size { io.open(name) } else { none }
}

fn chunk_of_file(file: io.File, size: Int, start: Int, is_under_points: Bool) -> Chunk {
  chunk_at(size, start, chunk_size, is_under_points, (at, edit into) => {
    if file.read_at(at, edit into) < into.size { fail file.error(:busy) }
  })
}

// The pieces of a file that's already in memory.
pub fn cut(file: [u8], size: Int = chunk_size) -> List<Piece> {
  chunks = parallel.map(starts(file.size, size), start => chunk_of_bytes(file, start, size, true))
  join(chunks, number => chunk_of_bytes(file, number * size, size, false))
}

fn chunk_of_bytes(file: [u8], start: Int, size: Int, is_under_points: Bool) -> Chunk {
  chunk_at(file.size, start, size, is_under_points, (at, edit into) => {
    into.copy_from(file[at..at + into.size])
  })
}

fn starts(file_size: Int, size: Int) -> List<Int> {
  List.filled_by(file_size.ceil_div(size), number => number * size)
}

data Chunk {
  pieces: List<Piece> = [],
  // True if it has dots before its first keyword.
  has_guessed: Bool = false,
  // Whether its last keyword is `points`, if it has any.
  ends_under_points: Bool? = none,
}

// Each chunk was first read as if it were under `points`. One that wasn't has to be read again.
fn join<E>(take chunks: List<Chunk>, again: fn(Int) -> Chunk fails E) -> List<Piece> fails E {
  var pieces = List<Piece>(), is_under_points = false, number = 0
  for first_try in take chunks {
    Chunk { pieces: more, ends_under_points, .. } = take if first_try.has_guessed
        and not is_under_points {
      again(number)
    } else {
      first_try
    }

    pieces.append(more)
    is_under_points = ends_under_points else is_under_points
    number += 1
  }

  pieces
}

// The vector loop reads this far past the start of a line.
const padding = 80

// Reads the lines that start in the `size` bytes from `start`.
fn chunk_at<E>(
  file_size: Int,
  start: Int,
  size: Int,
  is_under_points: Bool,
  read_at: fn(Int, edit [u8]) fails E,
) -> Chunk fails E {
  // A line starts after each line feed in the first `wanted` bytes.
  from = max(start - 1, 0)
  wanted = min(start + size, file_size) - 1 - from
  var filled = min(wanted + padding, file_size - from)
  var bytes = List.filled(filled + padding, u8(0))
  read_at(from, edit bytes[..filled])
  first = if start > 0 {
    (bytes[..wanted].find('\n') else return Chunk {}) + 1
  } else if bytes.starts_with("\u{feff}") {
    3
  } else {
    0
  }

  while not bytes[wanted..filled].has('\n') and from + filled < file_size {
    more = min(filled, file_size - from - filled)
    bytes.grow_by(more, 0)
    read_at(from + filled, edit bytes[filled..filled + more])
    filled += more
  }

  // The file's last line may not have one.
  bytes[filled] = '\n'
  split(bytes, first, wanted + bytes[wanted..].find_or_end('\n') + 1, is_under_points)
}

fn split(bytes: [u8], first: Int, end: Int, starts_under_points: Bool) -> Chunk {
  var chunk = Chunk {}, at = first, dots = List<Dot>()
  while at < end {
    if chunk.ends_under_points else starts_under_points {
      at = read_dots(bytes[..end + padding - 1], at, edit dots)
      if not dots.is_empty() {
        chunk.pieces.push(:dots(copy dots[..]))
        chunk.has_guessed = chunk.has_guessed or chunk.ends_under_points is none
        dots.clear()
      }

      if at == end { break }
    }

    line = bytes[at..at + bytes[at..].find_or_end('\n') + 1]
    at += line.size
    if edit chunk.pieces.last() is some(:text(text)) {
      text.extend(line)
    } else {
      chunk.pieces.push(:text(copy line))
    }

    if line.cut('#').0.words().first() is some(word) and not starts_a_number(word[0]) {
      chunk.ends_under_points = word == "points"
    }
  }

  chunk
}

pub fn starts_a_number(byte: u8) -> Bool { byte is '0'..='9' | '-' | '+' | '.' }

// Adds a dot for each line that's just two plain numbers, and returns where the first other line
// starts. Any line may be left for layout.stet, which reads the rest and words the mistakes.
simd fn read_dots(bytes: [u8], first: Int, edit dots: List<Dot>) -> Int {
  var at = first
  while at + padding <= bytes.size {
    line = bytes[at..at + padding]
    ends = masks.bitmask_x64(k => line[k] == '\n')
    if ends == 0 { break }

    others = masks.bitmask_x64(k => line[k] -% '0' > 9)
    end = masks.first_set_bit(ends)
    (x, after_x) = number_at(line, others, skip_spaces(line, 0)) else break
    var next = skip_spaces(line, after_x)
    if line[next] == ',' { next = skip_spaces(line, next + 1) }
    if next == after_x { break }

    (y, after_y) = number_at(line, others, next) else break
    if after_y != end and skip_spaces(line, after_y) != end { break }

    dots.push(Dot { x, y })
    at += end + 1
  }

  at
}

inline fn skip_spaces(line: [u8], from: Int) -> Int {
  var at = from
  while line[at] is ' ' | '\t' | '\r' { at += 1 }
  at
}

// Reads a number of under a million, as in -1234.567, and says where it ends. `others` has a bit
// for each byte that isn't a digit. What's after the fourth decimal place is too small to count.
inline fn number_at(line: [u8], others: u64, from: Int) -> (i32, Int)? {
  is_negative = line[from] == '-'
  start = from + Int(is_negative)
  digits = (others >> (start % 64)).trailing_zeros()
  if not (1 <= digits <= 6) { return none }

  var end = start + digits, fraction: u32 = 0
  if line[end] == '.' {
    places = (others >> ((end + 1) % 64)).trailing_zeros()
    if places == 0 { return none }

    fraction = four_digits(line.load_le32(end + 1) & u32.wrap((u64(1) << (8 * min(places, 4))) - 1))
    end += 1 + places
  }

  whole = eight_digits(line.load_le64(start) <<% (64 - 8 * digits))
  size = i32.wrap(whole *% dots_per_mm +% (fraction +% 2) / (10_000 / dots_per_mm))
  (if is_negative { 0 -% size } else { size }, end)
}

// These multiply all of the digits at once, and wrap off the products that aren't wanted. The first
// digit is in the lowest byte, and a zero byte is the digit 0.
inline fn four_digits(text: u32) -> u32 {
  pairs = (((text & 0x0f0f_0f0f) *% 2561) >> 8) & 0x00ff_00ff
  (pairs *% 6_553_601) >> 16
}

inline fn eight_digits(text: u64) -> u32 {
  pairs = (((text & 0x0f0f_0f0f_0f0f_0f0f) *% 2561) >> 8) & 0x00ff_00ff_00ff_00ff
  fours = ((pairs *% 6_553_601) >> 16) & 0x0000_ffff_0000_ffff
  u32((fours *% 42_949_672_960_001) >> 32)
}
