// Reads lines that are just two plain numbers, such as `-1234.567, 89.1`, at a few nanoseconds
// each.
//
// With every digit changed to 0, a scan's lines have only a few patterns. Each is worked out once,
// and then one shuffle puts any line's digits in their columns.
import masks
import cpu/simd512
import ./scan { Dot, dots_per_mm }

const longest_line = 64

// This many bytes have to follow the start of a line.
pub const padding = longest_line

type Line = [u8; longest_line]

// A line is shuffled into 8 bytes for the whole part of x, and 8 for that of y. Then each has 4 for
// its first decimal places, one that's 1 for a minus sign, and 3 spare. Later places are too small
// to count.
const columns = 32

// `sources` has the place in the line of each column's byte, or of one that counts as 0.
data Pattern { line: Line = [u8(0); longest_line], sources: [u8; columns] = [u8(0); columns] }

// Each pattern is kept in a slot that's chosen by a hash, or in the one after.
const slot_bits = 8
const slots = (1 << slot_bits) + 1

// The lines are read this many bytes at a time. A plain line has at least 4.
const batch = 1024
const most_lines = batch / 4

pub type Patterns {
  slots: [Pattern; slots] = [Pattern {}; slots],
  // The rest is for one batch: where its line feeds are, its columns, and its numbers.
  ends: [u16; batch + 4] = [u16(0); batch + 4],
  wholes: [u8; most_lines * 16] = [u8(0); most_lines * 16],
  fractions: [u8; most_lines * 16] = [u8(0); most_lines * 16],
  numbers: [i32; most_lines * 2] = [i32(0); most_lines * 2],
}

pub fn Patterns.new() -> Patterns { Patterns {} }

// Adds a dot for each line from `first` up to `end`, and returns where the first that isn't plain
// starts. Any line may be left for reader.stet, which reads the rest and words the mistakes.
pub simd fn Patterns.read_dots(
  edit self,
  bytes: [u8],
  first: Int,
  end: Int,
  edit dots: List<Dot>,
) -> Int {
  require 0 <= first <= end <= bytes.size - padding

  simd512.enable()
  var at = first
  while at < end {
    text = bytes[at..]
    lines = @find_ends(text, min(end - at, batch))
    var count = 0, start = 0
    while count < lines {
      next = Int(@ends[count]) + 1
      if next - start > longest_line
          or not @shuffle(text[start..start + longest_line], next - start, count) {
        break
      }

      count += 1
      start = next
    }

    for k in 0..count * 2 {
      @numbers[k] = in_dots(@wholes.load_le64(k * 8), @fractions.load_le64(k * 8))
    }

    for k in 0..count {
      dots.push(Dot { x: @numbers[2 * k], y: @numbers[2 * k + 1] })
    }

    at += start
    if count < lines or lines == 0 { break }
  }

  at
}

// Finds the line feeds in the first `size` bytes, and returns how many there are.
inline fn Patterns.find_ends(edit self, text: [u8], size: Int) -> Int {
  var count = 0
  for block in 0..size by 64 {
    part = text[block..block + 64]
    var found = masks.bitmask_x64(k => part[k] == '\n')
    if size - block < 64 { found &= (u64(1) << (size - block)) - 1 }

    // It's quicker to write a few too many than to guess wrong how many there are.
    var next = count
    count += found.count_ones()
    loop {
      edit four = @ends[next..next + 4]
      for k in 0..4 {
        four[k] = u16(block + found.trailing_zeros())
        found &= found -% 1
      }

      if found == 0 { break }
      next += 4
    }
  }

  count
}

// Puts a line's digits in the columns for the batch's line `number`. Returns false unless it's
// plain.
inline fn Patterns.shuffle(edit self, text: [u8], size: Int, number: Int) -> Bool {
  require text.size == longest_line, 1 <= size <= longest_line

  var line = [u8(0); longest_line], values = [u8(0); longest_line]
  for k in 0..longest_line {
    is_digit = text[k] -% '0' <= 9
    line[k] = if is_digit { '0' } else { text[k] }
    values[k] = if is_digit { text[k] -% '0' } else { u8(text[k] == '-') }
  }

  used = u64.max_value() >> (longest_line - size)
  digits = masks.bitmask_x64(k => text[k] -% '0' <= 9) & used
  signs = masks.bitmask_x64(k => text[k] == '-') & used
  var slot = Int(((digits +% signs *% 5) *% 0x9e37_79b9_7f4a_7c15) >> (64 - slot_bits))
  if @slots[slot].differences(line) & used != 0 {
    slot = @find_or_add(slot, line, used) else return false
  }

  var shuffled = [u8(0); columns]
  for k in 0..columns { shuffled[k] = values[@slots[slot].sources[k] % longest_line] }
  for k in 0..16 { @wholes[number * 16 + k] = shuffled[k] }
  for k in 0..16 { @fractions[number * 16 + k] = shuffled[16 + k] }
  true
}

inline fn Pattern.differences(self, line: Line) -> u64 {
  masks.bitmask_x64(k => line[k] != @line[k])
}

inline fn Patterns.find_or_add(edit self, slot: Int, line: Line, used: u64) -> Int? {
  if @slots[slot + 1].differences(line) & used == 0 { return slot + 1 }

  pattern = try pattern_of(line)
  free = if @slots[slot].line[0] == 0 { slot } else { slot + 1 }
  @slots[free] = pattern
  free
}

const spaces = ascii_set(" \t\r")

// Returns none unless the line is plain. It has a line feed.
fn pattern_of(line: Line) -> Pattern? {
  end = line.find_or_end('\n')
  var pattern = Pattern { line, sources: [u8(end); columns] }
  after_x = try pattern.add_number(0, line.skip(0, spaces))
  var next = line.skip(after_x, spaces)
  if line[next] == ',' { next = line.skip(next + 1, spaces) }
  if next == after_x { return none }

  after_y = try pattern.add_number(8, next)
  if line.skip(after_y, spaces) == end { pattern } else { none }
}

// Returns where the number ends. It has to be under a million.
fn Pattern.add_number(edit self, column: Int, from: Int) -> Int? {
  start = from + Int(@line[from] == '-')
  point = @line.skip(start, "0")
  if not (1 <= point - start <= 6) { return none }

  if start > from { @sources[16 + column + 4] = u8(from) }
  for at in start..point { @sources[column + 8 - (point - at)] = u8(at) }
  if @line[point] != '.' { return point }

  end = @line.skip(point + 1, "0")
  for place in 0..min(end - point - 1, 4) { @sources[16 + column + place] = u8(point + 1 + place) }
  if end > point + 1 { end } else { none }
}

// This multiplies all of a part's digits at once, and wraps off the products that aren't wanted.
// The first digit is in the lowest byte. The number is under a million, so its dots fit.
inline fn in_dots(whole: u64, fraction: u64) -> i32 {
  millimetres = four_digits(u32.wrap(whole)) *% 10_000 +% four_digits(u32.wrap(whole >> 32))

  // Multiplying by 13,108 over 65,536 divides any four digits by 5.
  size = i32.wrap(
    millimetres *% dots_per_mm +% (((four_digits(u32.wrap(fraction)) +% 2) *% 13_108) >> 16)
  )
  if (fraction >> 32) != 0 { 0 -% size } else { size }
}

inline fn four_digits(digits: u32) -> u32 {
  pairs = ((digits *% 2561) >> 8) & 0x00ff_00ff
  (pairs *% 6_553_601) >> 16
}
