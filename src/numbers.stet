// Reads the numbers, points and heights on a line of the layout file.
import ./geometry { Point }
import ./heights { Height, Heights }
import ./layout { max_coordinate }
import ./mistake { Mistake }

pub fn parse_number(line: Int, text: Str, what: Str, low: F64, high: F64) -> F64 {
  claim if succeeds { low <= result <= high }

  if text.to_float() is some(number) and low <= number <= high { return number }
  fail Mistake { line, message: "{what} has to be a number from {low} to {high}, not `{text}`" }
}

// The numbers are separated by spaces or a comma, so that they can be pasted from a spreadsheet.
pub fn parse_point(line: Int, text: Str) -> Point {
  if text.cut(',') is (x, some(y)) { return parse_coordinates(line, x.trim(), y.trim()) }
  [x, y] = text.words().list() else fail Mistake { line, message: "expected a point, as `X Y`" }
  parse_coordinates(line, x, y)
}

pub fn parse_coordinates(line: Int, x: Str, y: Str) -> Point {
  Point {
    x: parse_number(line, x, "x", -max_coordinate, max_coordinate),
    y: parse_number(line, y, "y", -max_coordinate, max_coordinate),
  }
}

pub fn parse_height(line: Int, text: Str) -> Height {
  limit = F64(heights.max_height / heights.per_mm)
  heights.of_mm(parse_number(line, text, "a height", -limit, limit))
}

pub fn parse_heights(line: Int, low_text: Str, high_text: Str) -> Heights {
  (low, high) = (parse_height(line, low_text), parse_height(line, high_text))
  if low > high {
    fail Mistake {
      line,
      message: "the lower height comes first, but {low_text} is above {high_text}",
    }
  }

  Heights { low, high }
}
