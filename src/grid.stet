// Reads the picture in a diagram: its points, the board's edges, and any coordinates around them.
import ./board { Color, Point }
import ./coordinates
import ./footnotes
import ./mentions

// What's known of a point before the diagram's first move: an unnumbered stone, or that it's empty.
pub data Clue { point: Point, stone: Color? }
pub data NumberedStone { point: Point, number: Int }

// A letter or a marked stone, which a footnote can point to.
pub data Mark { point: Point, symbol: u8 }

pub data Edges { top: Bool = false, bottom: Bool = false, left: Bool = false, right: Bool = false }

// All that the picture says about where on the board it lies.
pub data Frame {
  width: Size = 0,
  height: Size = 0,
  edges: Edges = Edges {},
  left_column: Size? = none,
  top_row: Size? = none,
}

pub data Grid {
  frame: Frame,
  clues: List<Clue> = [],
  numbered: List<NumberedStone> = [],
  marks: List<Mark> = [],
}

// `line` is counted from 0 at the grid's first line.
pub data Unreadable { line: Int, reason: Text }

pub const mark_symbols = ascii_set("abcdefghijklmnpqrstuvwyzB#YZW@QPCSTM")
const black_symbols = ascii_set("XxB#YZ")
const white_symbols = ascii_set("OoW@QP")
const empty_symbols = ascii_set(".,+")

pub fn parse_number(word: Str) -> Size? { Size.of(try word.parse_digits(10)) }

// Diagrams with one character for each point write 10 as 0.
pub fn parse_move_number(word: Str) -> Size? {
  number = try parse_number(word)
  if number == 0 { 10 } else { number }
}

fn words_of(line: Str) -> List<Text> {
  spaced = line.replace("|", " | ")
  spaced.words().map(word => "{word}")
}

fn is_border(line: Str) -> Bool {
  line.count("-") >= 2 and line.bytes.all(byte => byte is '-' | '+' | '|' or byte.is_space())
}

// If the words are column letters in order, returns the first one's column.
fn first_lettered_column(words: [Text]) -> Size? {
  first = try coordinates.parse_column(try words.first())
  for index, word in words {
    if coordinates.parse_column(word) != first + index { return none }
  }

  if words.size >= 2 { first } else { none }
}

// Returns how many of the lines, from the first, belong to one grid.
pub fn line_count(lines: [Str]) -> Size {
  var end = 0, row: List<Text>? = none
  for line in lines {
    if not is_grid_line(line) and not (row is some(above) and begins_as_row(line, above)) { break }
    end += 1

    // A row that has a note or a misprint is no model for the next.
    words = words_of(line)
    if words.all(word => word == "|" or is_point(word)) {
      row = words
    } else if is_border(line) or first_lettered_column(words) is not none {
      row = none
    }
  }

  if end > 0 and ends_in_footnote(lines[..end], lines[end..]) { end - 1 } else { end }
}

// Whether the line begins with the points and edges of the row above, but for one misprint.
fn begins_as_row(line: Str, above: [Text]) -> Bool {
  words = words_of(line)
  if words.size < above.size { return false }

  var good = List<Text>(), misprint: Text? = none, note = line
  for index, word in words[..above.size] {
    note = note.trim_start()[word.size..]
    if (if above[index] == "|" { word == "|" } else { is_point(word) }) {
      good.push(word)
    } else if misprint is none {
      misprint = word
    } else {
      return false
    }
  }

  if not mentions.begins_with_footnote(line) {
    return good.has("|") or is_unlike_prose(good, misprint, note)
  }

  // "| 3 4   5 at 2" is a row with a footnote beside it, but "|5 at 2" is no row.
  good.has("|")
    and misprint is none
    and (is_set_off(note) or not footnotes.begins_with_target(note))
}

fn is_set_off(note: Str) -> Bool { note.starts_with("  ") or note.starts_with("\t") }

const number_lookalikes = ascii_set("0123456789lIO")

// With no edge to go by, "5 connects", "1 or 3" and "1 2 3 are joseki" all begin as a row might.
fn is_unlike_prose(points: [Text], misprint: Text?, note: Str) -> Bool {
  count = points.count(point => not mark_symbols.has(point[0]))
  if count < 2 { return false }
  if misprint is some(word) and not word.bytes.all(byte => number_lookalikes.has(byte)) {
    if count < 3 or word.char_count() > 3 { return false }
  }

  is_picture =
    count >= 3 and points.any(point => is_common_point(point)) and points.any(point => point != ".")
  is_picture
    or is_set_off(note)
    or note.bytes.first_where(byte => byte.is_letter()) is not some('a'..='z')
}

// The "5" of "5 / at 2" looks like a row, but isn't as long as one.
fn ends_in_footnote(picture: [Str], below: [Str]) -> Bool {
  words = words_of(picture[picture.size - 1])
  words.all(word => parse_number(word) is not none)
    and picture[..picture.size - 1].all(
      line => is_border(line) or words_of(line).size != words.size
    )
    and footnotes.begins_with_target(
      below.first_items(3).split_where(line => line.is_blank())[0].join(" ")
    )
}

// This is generous, so that a row with a misprint is reported and doesn't cut its grid in two.
fn is_grid_line(line: Str) -> Bool {
  words = words_of(line)
  if words.is_empty() { return false }
  if is_border(line) or first_lettered_column(words) is not none { return true }
  if is_packed_row(line) { return true }

  numbers = words.count(word => parse_number(word) is not none)
  strange = words.size - numbers - words.count(word => word == "|" or is_symbol(word))
  points = words.count(word => word == "|" or is_common_point(word))

  // Footnotes are mostly numbers too, so those only count in a line with no prose.
  evidence = if words.any(word => is_prose(word)) { points } else { points + numbers }
  strange == 0 or evidence > strange
}

fn is_common_point(word: Str) -> Bool { word is "." | "+" | "X" | "O" }

fn is_prose(word: Str) -> Bool {
  word.has('=') or word.bytes.count(byte => byte.is_letter() and byte is not 'X' | 'O') >= 2
}

// Tells a picture from other runs of such lines, like a table of numbers.
pub fn has_points(lines: [Str]) -> Bool {
  if lines.any(line => is_packed_row(line) or words_of(line).any(word => is_common_point(word))) {
    return true
  }

  // Tables have commas and small letters too, so those count only in a grid that can be read, at
  // least without its spoiled rows.
  grid = parse(lines.filter(line => is_grid_line(line))) catch _ { return false }
  grid.clues.size > grid.marks.size
}

// A row with no spaces can't be read, since 12 might be one move or two.
fn is_packed_row(line: Str) -> Bool {
  row = line.trim()
  row.size >= 4
    and row.has('.')
    and row.bytes.all(byte => byte is '.' | ',' | '|' | 'X' | 'O' | '0'..='9')
}

fn is_point(word: Str) -> Bool { parse_number(word) is not none or is_symbol(word) }

fn is_symbol(word: Str) -> Bool {
  [symbol] = word.bytes else return false
  [mark_symbols, black_symbols, white_symbols, empty_symbols].any(set => set.has(symbol))
}

data Row { line: Int, words: List<Text> }

pub fn parse(lines: [Str]) -> Grid {
  var frame = Frame {}, letter_count: Size? = none
  var start = 0, end = lines.size
  for is_top in [true, false] {
    if start == end { break }
    line = if is_top { start } else { end - 1 }
    words = words_of(lines[line])
    column = first_lettered_column(words) else continue
    if letter_count is some(count) and (count != words.size or frame.left_column != column) {
      fail Unreadable { line, reason: "these column letters differ from those at the top" }
    }

    frame.left_column = column
    letter_count = words.size
    if is_top { start += 1 } else { end -= 1 }
  }

  while start < end and is_border(lines[start]) {
    frame.edges.top = true
    start += 1
  }

  while start < end and is_border(lines[end - 1]) {
    frame.edges.bottom = true
    end -= 1
  }

  if start == end {
    fail Unreadable { line: 0, reason: "no rows of points follow the heading" }
  }

  var rows = List<Row>()
  for line in start..end { rows.push(Row { line, words: words_of(lines[line]) }) }
  if rows.first_where(row => row.words.size != rows[0].words.size) is some(row) {
    fail Unreadable { line: row.line, reason: "this row and the one above differ in length" }
  }

  // A misprint in a margin would otherwise be blamed on the first row.
  for row in rows {
    if row.words.first_where(word => word != "|" and not is_point(word)) is some(word) {
      fail misprinted(word, row.line)
    }
  }

  for side in Side.all { strip_margin(edit rows, edit frame, side, letter_count) }
  frame.width = rows[0].words.size
  frame.height = rows.size
  if letter_count is some(count) and count != frame.width {
    fail Unreadable { line: start, reason: "the rows don't have one point for each column letter" }
  }

  var grid = Grid { frame }
  for y, row in rows {
    for x, word in row.words { grid.add(word, Point { x, y }, row.line) }
  }

  grid
}

fn misprinted(word: Str, line: Int) -> Unreadable {
  Unreadable { line, reason: "\"{word}\" isn't a stone or a point" }
}

type Side = left | right

// Returns each row's word that's `depth` columns in from one side, if the rows are that wide.
fn column(rows: [Row], side: Side, depth: Size) -> List<Text> {
  rows.filter_map(
    row => row.words.get(if side is :left { depth } else { row.words.size - 1 - depth })
  )
}

fn remove_column(edit rows: List<Row>, side: Side) {
  for edit row in rows {
    _ = row.words.remove(if side is :left { 0 } else { row.words.size - 1 })
  }
}

fn is_edge(words: [Text]) -> Bool { not words.is_empty() and words.all(word => word == "|") }

// If the words count down by one, as row numbers do, returns the first.
fn countdown_start(words: [Text]) -> Size? {
  top = try parse_number(try words.first())
  for index, word in words {
    if parse_number(word) != top - index { return none }
  }

  top
}

// Moves one side's row numbers and edge out of the rows, and into the frame.
fn strip_margin(edit rows: List<Row>, edit frame: Frame, side: Side, letter_count: Size?) {
  line = rows[0].line
  if countdown_start(column(rows, side, 0)) is some(top) {
    is_spare = letter_count is some(count) and rows[0].words.count(word => word != "|") > count
    if is_spare or is_edge(column(rows, side, 1)) {
      if frame.top_row is some(other) and other != top {
        fail Unreadable { line, reason: "the row numbers on the left and right differ" }
      }

      frame.top_row = top
      remove_column(edit rows, side)
    } else if letter_count is none and rows.size >= 3 {
      fail Unreadable { line, reason: "add column letters, to tell row numbers from moves" }
    }
  }

  if is_edge(column(rows, side, 0)) {
    if side is :left { frame.edges.left = true } else { frame.edges.right = true }
    remove_column(edit rows, side)
  }
}

fn Grid.add(edit self, word: Str, point: Point, line: Int) {
  if parse_move_number(word) is some(number) {
    @numbered.push(NumberedStone { point, number })
    return
  }

  if not is_symbol(word) { fail misprinted(word, line) }

  symbol = word[0]
  var stone: Color? = none
  if black_symbols.has(symbol) { stone = :black }
  if white_symbols.has(symbol) { stone = :white }
  @clues.push(Clue { point, stone })
  if mark_symbols.has(symbol) { @marks.push(Mark { point, symbol }) }
}
