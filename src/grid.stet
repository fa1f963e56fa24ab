// Reads the picture in a diagram: its points, the board's edges, and any coordinates around them.
import ./board { Color, Point }
import ./coordinates

// What's known of a point before the diagram's first move: an unnumbered stone, or that it's empty.
pub data Clue { point: Point, stone: Color? }
pub data NumberedStone { point: Point, number: Int }

// A letter or a marked stone, which a footnote can point to.
pub data Mark { point: Point, symbol: u8 }

pub data Edges { top: Bool = false, bottom: Bool = false, left: Bool = false, right: Bool = false }

// All that the picture says about where on the board it lies.
pub data Frame {
  width: Size = 0,
  height: Size = 0,
  edges: Edges = Edges {},
  left_column: Size? = none,
  top_row: Size? = none,
}

pub data Grid {
  frame: Frame,
  clues: List<Clue> = [],
  numbered: List<NumberedStone> = [],
  marks: List<Mark> = [],
}

// `line` is counted from 0 at the grid's first line.
pub data Unreadable { line: Int, reason: Text }

pub const mark_symbols = ascii_set("abcdefghijklmnpqrstuvwyzB#YZW@QPCSTM")
const black_symbols = ascii_set("XxB#YZ")
const white_symbols = ascii_set("OoW@QP")
const empty_symbols = ascii_set(".,+")

pub fn parse_number(word: Str) -> Size? { Size.of(try word.parse_digits(10)) }

// Diagrams with one character for each point write 10 as 0.
pub fn parse_move_number(word: Str) -> Size? {
  number = try parse_number(word)
  if number == 0 { 10 } else { number }
}

pub fn words_of(line: Str) -> List<Text> {
  spaced = line.replace("|", " | ")
  spaced.words().map(word => "{word}")
}

pub fn is_border(line: Str) -> Bool {
  line.count("-") >= 2 and line.bytes.all(byte => byte is '-' | '+' | '|' or byte.is_space())
}

// If the words are column letters in order, returns the first one's column.
pub fn first_lettered_column(words: [Text]) -> Size? {
  first = try coordinates.parse_column(try words.first())
  for index, word in words {
    if coordinates.parse_column(word) != first + index { return none }
  }

  if words.size >= 2 { first } else { none }
}

pub fn is_point(word: Str) -> Bool { parse_number(word) is not none or is_symbol(word) }

pub fn is_symbol(word: Str) -> Bool {
  [symbol] = word.bytes else return false
  [mark_symbols, black_symbols, white_symbols, empty_symbols].any(set => set.has(symbol))
}

data Row { line: Int, words: List<Text> }

pub fn parse(lines: [Str]) -> Grid {
  var frame = Frame {}, letter_count: Size? = none
  var start = 0, end = lines.size
  for is_top in [true, false] {
    if start == end { break }
    line = if is_top { start } else { end - 1 }
    words = words_of(lines[line])
    column = first_lettered_column(words) else continue
    if letter_count is some(count) and (count != words.size or frame.left_column != column) {
      fail Unreadable { line, reason: "these column letters differ from those at the top" }
    }

    frame.left_column = column
    letter_count = words.size
    if is_top { start += 1 } else { end -= 1 }
  }

  while start < end and is_border(lines[start]) {
    frame.edges.top = true
    start += 1
  }

  while start < end and is_border(lines[end - 1]) {
    frame.edges.bottom = true
    end -= 1
  }

  if start == end {
    fail Unreadable { line: 0, reason: "no rows of points follow the heading" }
  }

  var rows = List<Row>()
  for line in start..end { rows.push(Row { line, words: words_of(lines[line]) }) }
  if rows.first_where(row => row.words.size != rows[0].words.size) is some(row) {
    fail Unreadable { line: row.line, reason: "this row and the one above differ in length" }
  }

  // A misprint in a margin would otherwise be blamed on the first row.
  for row in rows {
    if row.words.first_where(word => word != "|" and not is_point(word)) is some(word) {
      fail misprinted(word, row.line)
    }
  }

  for side in Side.all { strip_margin(edit rows, edit frame, side, letter_count) }
  frame.width = rows[0].words.size
  frame.height = rows.size
  if letter_count is some(count) and count != frame.width {
    fail Unreadable { line: start, reason: "the rows don't have one point for each column letter" }
  }

  var grid = Grid { frame }
  for y, row in rows {
    for x, word in row.words { grid.add(word, Point { x, y }, row.line) }
  }

  grid
}

fn misprinted(word: Str, line: Int) -> Unreadable {
  Unreadable { line, reason: "\"{word}\" isn't a stone or a point" }
}

type Side = left | right

// Returns each row's word that's `depth` columns in from one side, if the rows are that wide.
fn column(rows: [Row], side: Side, depth: Size) -> List<Text> {
  rows.filter_map(
    row => row.words.get(if side is :left { depth } else { row.words.size - 1 - depth })
  )
}

fn remove_column(edit rows: List<Row>, side: Side) {
  for edit row in rows {
    _ = row.words.remove(if side is :left { 0 } else { row.words.size - 1 })
  }
}

fn is_edge(words: [Text]) -> Bool { not words.is_empty() and words.all(word => word == "|") }

// If the words count down by one, as row numbers do, returns the first.
fn countdown_start(words: [Text]) -> Size? {
  top = try parse_number(try words.first())
  for index, word in words {
    if parse_number(word) != top - index { return none }
  }

  top
}

// Moves one side's row numbers and edge out of the rows, and into the frame.
fn strip_margin(edit rows: List<Row>, edit frame: Frame, side: Side, letter_count: Size?) {
  line = rows[0].line
  if countdown_start(column(rows, side, 0)) is some(top) {
    is_spare = letter_count is some(count) and rows[0].words.count(word => word != "|") > count
    if is_spare or is_edge(column(rows, side, 1)) {
      if frame.top_row is some(other) and other != top {
        fail Unreadable { line, reason: "the row numbers on the left and right differ" }
      }

      frame.top_row = top
      remove_column(edit rows, side)
    } else if letter_count is none and rows.size >= 3 {
      fail Unreadable { line, reason: "add column letters, to tell row numbers from moves" }
    }
  }

  if is_edge(column(rows, side, 0)) {
    if side is :left { frame.edges.left = true } else { frame.edges.right = true }
    remove_column(edit rows, side)
  }
}

fn Grid.add(edit self, word: Str, point: Point, line: Int) {
  if parse_move_number(word) is some(number) {
    @numbered.push(NumberedStone { point, number })
    return
  }

  if not is_symbol(word) { fail misprinted(word, line) }

  symbol = word[0]
  var stone: Color? = none
  if black_symbols.has(symbol) { stone = :black }
  if white_symbols.has(symbol) { stone = :white }
  @clues.push(Clue { point, stone })
  if mark_symbols.has(symbol) { @marks.push(Mark { point, symbol }) }
}
