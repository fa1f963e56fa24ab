// Guesses which lines of a text are a grid, for layout.stet. A row with a note or a misprint has to
// be one of them, so that it's reported, but a footnote or prose that touches the grid mustn't be.
import ./footnotes
import ./grid {
  first_lettered_column, is_border, is_point, is_symbol, mark_symbols, parse_number, words_of,
}
import ./mentions

// Returns how many of the lines, from the first, belong to one grid.
pub fn count(lines: [Str]) -> Size {
  var end = 0, row: List<Text>? = none
  for line in lines {
    if not is_grid_line(line) and not (row is some(above) and begins_as_row(line, above)) { break }
    end += 1

    // A row that has a note or a misprint is no model for the next.
    words = words_of(line)
    if words.all(word => word == "|" or is_point(word)) {
      row = words
    } else if is_border(line) or first_lettered_column(words) is not none {
      row = none
    }
  }

  if end > 0 and ends_in_footnote(lines[..end], lines[end..]) { end - 1 } else { end }
}

// Whether the line begins with the points and edges of the row above, but for one misprint.
fn begins_as_row(line: Str, above: [Text]) -> Bool {
  words = words_of(line)
  if words.size < above.size { return false }

  var good = List<Text>(), misprint: Text? = none, note = line
  for index, word in words[..above.size] {
    note = note.trim_start()[word.size..]
    if (if above[index] == "|" { word == "|" } else { is_point(word) }) {
      good.push(word)
    } else if misprint is none {
      misprint = word
    } else {
      return false
    }
  }

  if not mentions.begins_with_footnote(line) {
    return good.has("|") or is_unlike_prose(good, misprint, note)
  }

  // "| 3 4   5 at 2" is a row with a footnote beside it, but "|5 at 2" is no row.
  good.has("|")
    and misprint is none
    and (is_set_off(note) or not footnotes.begins_with_target(note))
}

fn is_set_off(note: Str) -> Bool { note.starts_with("  ") or note.starts_with("\t") }

// With no edge to go by, "5 connects", "1 or 3" and "1 2 3 are joseki" all begin as a row might. So
// such a line is judged by its plain points: its numbers, unmarked stones and empty points.
const fewest_plain_points = 2      // "5 connects" has one.
const convincing_plain_points = 3  // "1 or 3" has two.
const longest_misprint = 3         // In characters. "Moves 1 2 3" has a longer word.
const number_lookalikes = ascii_set("0123456789lIO")

fn is_unlike_prose(points: [Text], misprint: Text?, note: Str) -> Bool {
  plain_count = points.count(point => not mark_symbols.has(point[0]))
  if plain_count < fewest_plain_points { return false }

  is_convincing = plain_count >= convincing_plain_points
  if misprint is some(word) and not word.bytes.all(byte => number_lookalikes.has(byte)) {
    if not is_convincing or word.char_count() > longest_misprint { return false }
  }

  // Prose may begin with a few numbers, or with ". . .".
  is_picture = is_convincing
    and points.any(point => is_common_point(point))
    and points.any(point => point != ".")
  is_picture
    or is_set_off(note)
    or note.bytes.first_where(byte => byte.is_letter()) is not some('a'..='z')
}

const most_target_lines = 3  // As in "left / of / 2".

// The "5" of "5 / at 2" looks like a row, but isn't as long as one.
fn ends_in_footnote(picture: [Str], below: [Str]) -> Bool {
  words = words_of(picture[picture.size - 1])
  words.all(word => parse_number(word) is not none)
    and picture[..picture.size - 1].all(
      line => is_border(line) or words_of(line).size != words.size
    )
    and footnotes.begins_with_target(
      below.first_items(most_target_lines).split_where(line => line.is_blank())[0].join(" ")
    )
}

// This is generous, so that a row with a misprint is reported and doesn't cut its grid in two.
fn is_grid_line(line: Str) -> Bool {
  words = words_of(line)
  if words.is_empty() { return false }
  if is_border(line) or first_lettered_column(words) is not none { return true }
  if is_packed_row(line) { return true }

  numbers = words.count(word => parse_number(word) is not none)
  strange = words.size - numbers - words.count(word => word == "|" or is_symbol(word))
  points = words.count(word => word == "|" or is_common_point(word))

  // Footnotes are mostly numbers too, so those only count in a line with no prose.
  evidence = if words.any(word => is_prose(word)) { points } else { points + numbers }
  strange == 0 or evidence > strange
}

fn is_common_point(word: Str) -> Bool { word is "." | "+" | "X" | "O" }

const fewest_prose_letters = 2  // One letter is a mark, and "XO" is a misprint.

fn is_prose(word: Str) -> Bool {
  word.has('=')
    or word.bytes.count(byte => byte.is_letter() and byte is not 'X' | 'O') >= fewest_prose_letters
}

// Tells a picture from other runs of such lines, like a table of numbers.
pub fn have_points(lines: [Str]) -> Bool {
  if lines.any(line => is_packed_row(line) or words_of(line).any(word => is_common_point(word))) {
    return true
  }

  // Tables have commas and small letters too, so those count only in a grid that can be read, at
  // least without its spoiled rows.
  picture = grid.parse(lines.filter(line => is_grid_line(line))) catch _ { return false }
  picture.clues.size > picture.marks.size
}

const shortest_packed_row = 4  // "..." and "6.5" may be the end of a sentence.

// A row with no spaces can't be read, since 12 might be one move or two.
fn is_packed_row(line: Str) -> Bool {
  row = line.trim()
  row.size >= shortest_packed_row
    and row.has('.')
    and row.bytes.all(byte => byte is '.' | ',' | '|' | 'X' | 'O' | '0'..='9')
}
