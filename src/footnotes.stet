// Finds footnotes such as "7 at 1" among a diagram's commentary.
import unicode
import ./board { Point }
import ./coordinates { Coordinate }
import ./grid { mark_symbols, parse_move_number }
import ./sentences

pub type Target =
  | at_move(number: Int, offset: Point)
  | at_mark(u8)
  | at_coordinate(Coordinate)
  | pass

pub data Footnote { number: Int, target: Target }

// Commentary that speaks of a move as a footnote would, but can't be read as one.
pub data Mention { number: Int, sentence: Text }

pub data Notes { footnotes: List<Footnote> = [], mentions: List<Mention> = [] }

table Direction | x: Int | y: Int {
  above         | 0      | -1
  below         | 0      | 1
  left          | -1     | 0
  right         | 1      | 0
}

const separators = ascii_set(" \t\n,;()[]?")

// Leaves out punctuation and words that add nothing. In "Black 7", the number gives the color.
fn words_of(sentence: Str) -> List<Text> {
  spelled_out = sentence.replace("=", " at ").replace(":", " ")
  var words = List<Text>()
  for word in spelled_out.split_in(separators) {
    if word.lower_ascii() is "" | "black" | "white" | "move" | "moves" | "and" | "of" | "ko"
        | "note" | "notes" {
      continue
    }

    words.push(word)
  }

  words
}

// Takes 7, B7 or W7.
fn parse_move(word: Str) -> Size? {
  parse_move_number(word.strip_prefix("B") else word.strip_prefix("W") else word)
}

fn is_abbreviated_move(word: Str) -> Bool { word[0].is_letter() and parse_move(word) is not none }

// Reads a target from the start of the words, and returns it with how many words it took.
fn parse_target(words: [Text]) -> (Target, Size)? {
  verb = (try words.first()).lower_ascii()
  if verb is "pass" | "passes" | "elsewhere" | "tenuki" { return (:pass, 1) }

  object = try words.get(1)
  if verb != "at" {
    direction = try Direction.from_name(verb)
    return (:at_move(try parse_move(object), Point { x: direction.x, y: direction.y }), 2)
  }

  if parse_move_number(object) is some(number) {
    return (:at_move(number, Point { x: 0, y: 0 }), 2)
  }

  if object.bytes is [symbol] and mark_symbols.has(symbol) { return (:at_mark(symbol), 2) }
  (:at_coordinate(try coordinates.parse(object)), 2)
}

// Returns none unless the whole sentence is footnotes, so "8 at a is better" plays no move, and nor
// does "8 at a?".
pub fn parse_sentence(sentence: Str) -> List<Footnote>? {
  if sentence.has('?') { return none }

  words = words_of(sentence)
  var footnotes = List<Footnote>(), numbers = List<Int>(), abbreviates = false, at = 0
  while at < words.size {
    if parse_move(words[at]) is some(number) {
      numbers.push(number)
      abbreviates = abbreviates or is_abbreviated_move(words[at])
      at += 1
      continue
    }

    if numbers.is_empty() { return none }
    (target, word_count) = try parse_target(words[at..])

    // In "4 at B3" the target is a point, but in "W4 at B3" it may as well be Black 3.
    if abbreviates and target is :at_coordinate(_) and is_abbreviated_move(words[at + 1]) {
      return none
    }

    for number in numbers { footnotes.push(Footnote { number, target }) }
    numbers.clear()
    at += word_count
  }

  if numbers.is_empty() { footnotes } else { none }
}

// Returns none if any of the parts has commentary.
pub fn parse_all(parts: [Str]) -> List<Footnote>? {
  var footnotes = List<Footnote>()
  for part in parts { footnotes.append(try parse_sentence(part)) }
  footnotes
}

// Reads the text under a grid.
pub fn read(lines: [Str]) -> Notes {
  var notes = Notes {}
  for sentence in wrapped_sentences(lines) {
    if parse_wrapped(sentence) is some(footnotes) {
      notes.footnotes.extend(footnotes)
    } else if wraps_in_footnote(sentence) {
      notes.mentions.append(mentions_in(on_one_line(sentence)))
    } else {
      for line in sentence { notes.mentions.append(mentions_in(line)) }
    }
  }

  notes
}

// Returns none unless all of the sentence is footnotes.
fn parse_wrapped(lines: [Str]) -> List<Footnote>? {
  parse_all(lines) else parse_sentence(on_one_line(lines))
}

fn on_one_line(lines: [Str]) -> Text { lines.map(line => line.trim()).join(" ") }

// Whether one of a sentence's lines stops in the middle of a footnote. After commentary, as in
// "Black wins by 3", that's only so if a target follows.
fn wraps_in_footnote(lines: [Str]) -> Bool {
  if lines.size < 2 { return false }
  unread =
    lines[..lines.size - 1].first_where(line => parse_sentence(line) is none) else return false
  is_unfinished(unread)
    or Set.of(numbers_with_targets(on_one_line(lines)))
      != Set.of(lines.flat_map(line => numbers_with_targets(line)))
}

// Whether it would be footnotes if it had one more target, or the end of one.
fn is_unfinished(text: Str) -> Bool {
  ["at a", "1"].any(ending => parse_sentence("{text} {ending}") is not none)
}

// Whether the words end in a list of moves, or in the first word of a target such as "at 2".
fn lacks_target(words: [Text]) -> Bool {
  last = words.last() else return false
  is_object = words is [.., verb, _] and takes_object(verb)
  takes_object(last) or (parse_move(last) is not none and not is_object)
}

fn takes_object(word: Str) -> Bool {
  verb = word.lower_ascii()
  verb == "at" or Direction.from_name(verb) is not none
}

// Whether the line begins as a footnote does, even one that wraps or has marks or commentary.
pub fn begins_with_footnote(line: Str) -> Bool {
  words = bare_words(sentences.split(line)[0], at_sign: "at ")
  list_end = words.find_where(word => parse_move(word) is none) else words.size
  is_unfinished(line) or (list_end > 0 and parse_target(words[list_end..]) is not none)
}

// Whether the text could finish a footnote whose numbers are on the line above.
pub fn begins_with_target(text: Str) -> Bool {
  parse_target(words_of(sentences.split(text)[0])) is not none
}

// Returns each sentence as its lines. Commentary runs on to a stop or a blank line, but footnotes
// need no stop at the end of theirs, once the last has its target.
fn wrapped_sentences(lines: [Str]) -> List<List<Str>> {
  var found = List<List<Str>>(), words = List<Text>(), is_open = false, has_commentary = false
  for index, line in lines {
    for position, part in sentences.split_under_grid(line) {
      if position > 0 or not is_open {
        found.push([])
        words.clear()
        has_commentary = false
      }

      found[found.size - 1].push(part)
      is_open = not part.is_blank()
      if not is_open or has_commentary { continue }

      words.append(words_of(part))
      if lacks_target(words) or (lines.get(index + 1) is some(next) and runs_on(part, next)) {
        continue
      }

      has_commentary = parse_wrapped(found[found.size - 1]) is none
      is_open = has_commentary
    }
  }

  found
}

// A sentence's size in bytes, with its stop and a line break after each of the text's lines.
pub data Extent { size: Size, gives_moves: Bool }

// Divides the text under a grid into the sentences that `read` finds.
pub fn extents(lines: [Str]) -> List<Extent> {
  wrapped_sentences(lines).map(sentence => Extent {
    // Each part has lost a stop or a line break, unless it ends a question.
    size: sentence.sum(part => part.size + if part.ends_with("?") { 0 } else { 1 }),
    gives_moves: parse_wrapped(sentence) is some([_, ..]),
  })
}

// Whether `next` would begin in the middle of the lines' last sentence. A stop may have a quote or
// a bracket after it.
pub fn is_mid_sentence(lines: [Str], next: Str) -> Bool {
  sentence = wrapped_sentences(lines).last() else return false
  if parse_wrapped(sentence) is some([_, ..]) { return runs_on(sentence[sentence.size - 1], next) }
  sentence.any(
    line => line.chars.any(
      char => not char.is_space() and not unicode.is_punctuation_or_symbol(char)
    )
  )
}

// Whether the sentence goes on after a line of footnotes, as in "5 at b / would be better".
fn runs_on(line: Str, next: Str) -> Bool {
  ending = line.trim().lower_ascii()
  [",", ";", ":", "(", "[", "and", "black", "white", "move", "moves"].any(
    end => ending.ends_with(end)
  ) or next.trim().get(0) is some('a'..='z')
}

const breaks = ascii_set(";\n")

// Finds the numbers that have a target after their list, or that come where a footnote might begin.
pub fn mentions_in(sentence: Str) -> List<Mention> {
  opening = sentence.split_in(breaks).filter_map(part => parse_move(try words_of(part).first()))
  numbers = Set.of(opening + numbers_with_targets(sentence)).keys()
  numbers.map(number => Mention { number, sentence: sentence.trim().replace("\n", " ") })
}

// Marks may hide a footnote, as in "*5 at 2" and "5@2". An "@" may be "at", or just a mark.
fn numbers_with_targets(text: Str) -> List<Size> {
  readings = [words_of(text), bare_words(text, at_sign: "at "), bare_words(text)]
  readings.flat_map(words => numbers_before_targets(words))
}

// The words that are left if punctuation and symbols are taken out, apart from a decimal point, an
// "=", or a marked stone after "at".
fn bare_words(text: Str, at_sign: Str = "") -> List<Text> {
  var bare = ""
  for (at, char) in unicode.char_indices(text) {
    if unicode.is_letter(char) or char.is_digit() or sentences.is_decimal_point(text, at) {
      bare.push_char(char)
      continue
    }

    if not bare.ends_with(" ") { bare.add(" ") }
    match char {
      '#' | '@' if bare.last_bytes(4).equals_no_case_ascii(" at ") => bare.add("{char} ")
      '@' => bare.add(at_sign)
      '=' => bare.add("at ")
      else => {}
    }
  }

  words_of(bare)
}

fn numbers_before_targets(words: [Text]) -> List<Size> {
  var numbers = List<Size>(), list = List<Size>(), target_end = 0
  for index, word in words {
    if index < target_end { continue }
    if parse_move(word) is some(number) {
      list.push(number)
      continue
    }

    if not list.is_empty() and parse_target(words[index..]) is some((_, word_count)) {
      numbers.extend(list)
      target_end = index + word_count
    }

    list.clear()
  }

  numbers
}
