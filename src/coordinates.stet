// Points as players name them, such as Q16. Columns are lettered from the left with no I, and go on
// from Z to AA. Rows are numbered from the bottom.
import ./board { BoardSize, Point, max_size }

const letters = "ABCDEFGHJKLMNOPQRSTUVWXYZ"
const column_names: List<Text> = List.filled_by(max_size, column => column_name(column))

// A named point. Where it lies depends on the board's size.
pub data Coordinate { column: Size, row: Size }

fn column_name(column: Size) -> Text {
  last = Char(letters[column % letters.size])
  if column < letters.size { "{last}" } else { "{Char(letters[column / letters.size - 1])}{last}" }
}

pub fn parse_column(word: Str) -> Size? {
  column_names.find_where(name => name.equals_no_case_ascii(word))
}

pub fn parse(word: Str) -> Coordinate? {
  digits_at = try word.bytes.find_where(byte => byte.is_digit())
  column = try parse_column(word[..digits_at])
  Coordinate { column, row: try Size.of(try word[digits_at..].parse_digits(10)) }
}

pub fn Coordinate.point(self, size: BoardSize) -> Point { Point { x: @column, y: size - @row } }

pub fn name(point: Point, size: BoardSize) -> Text {
  require 0 <= point.x < size and 0 <= point.y < size

  "{column_names[point.x]}{size - point.y}"
}

expect name(Point { x: 15, y: 3 }, 19) == "Q16"
expect name(Point { x: 25, y: 51 }, 52) == "AA1"
expect parse(each("I5", "5", "C", "C3x", "")) is none

test "a point's name leads back to it" {
  point = Point { x: each(0..max_size), y: each(0, 18, 51) }
  expect parse(name(point, max_size))?.point(max_size) == point
}
