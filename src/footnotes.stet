// Reads one sentence of footnotes, such as "7 at 1" or "8, 14 left of 2".
import ./board { Point }
import ./coordinates { Coordinate }
import ./grid { mark_symbols, parse_move_number }
import ./sentences

pub type Target =
  | at_move(number: Int, offset: Point)
  | at_mark(u8)
  | at_coordinate(Coordinate)
  | pass

pub data Footnote { number: Int, target: Target }

table Direction | x: Int | y: Int {
  above         | 0      | -1
  below         | 0      | 1
  left          | -1     | 0
  right         | 1      | 0
}

const separators = ascii_set(" \t\n,;()[]?")

// Leaves out punctuation and words that add nothing. In "Black 7", the number gives the color.
pub fn words_of(sentence: Str) -> List<Text> {
  spelled_out = sentence.replace("=", " at ").replace(":", " ")
  var words = List<Text>()
  for word in spelled_out.split_in(separators) {
    if word.lower_ascii() is "" | "black" | "white" | "move" | "moves" | "and" | "of" | "ko"
        | "note" | "notes" {
      continue
    }

    words.push(word)
  }

  words
}

// Takes 7, B7 or W7.
pub fn parse_move(word: Str) -> Size? {
  parse_move_number(word.strip_prefix("B") else word.strip_prefix("W") else word)
}

fn is_abbreviated_move(word: Str) -> Bool { word[0].is_letter() and parse_move(word) is not none }

// Reads a target from the start of the words, and returns it with how many words it took.
pub fn parse_target(words: [Text]) -> (Target, Size)? {
  verb = (try words.first()).lower_ascii()
  if verb is "pass" | "passes" | "elsewhere" | "tenuki" { return (:pass, 1) }

  object = try words.get(1)
  if verb != "at" {
    direction = try Direction.from_name(verb)
    return (:at_move(try parse_move(object), Point { x: direction.x, y: direction.y }), 2)
  }

  if parse_move_number(object) is some(number) {
    return (:at_move(number, Point { x: 0, y: 0 }), 2)
  }

  if object.bytes is [symbol] and mark_symbols.has(symbol) { return (:at_mark(symbol), 2) }
  (:at_coordinate(try coordinates.parse(object)), 2)
}

// An unfinished sentence would be footnotes if it had one more target, or the end of one.
type Reading = complete(List<Footnote>) | unfinished | commentary

fn read(sentence: Str) -> Reading {
  if sentence.has('?') { return :commentary }

  words = words_of(sentence)
  var footnotes = List<Footnote>(), numbers = List<Int>(), abbreviates = false, at = 0
  while at < words.size {
    if parse_move(words[at]) is some(number) {
      numbers.push(number)
      abbreviates = abbreviates or is_abbreviated_move(words[at])
      at += 1
      continue
    }

    if numbers.is_empty() { return :commentary }
    if words[at..] is [verb] and takes_object(verb) { return :unfinished }
    (target, word_count) = parse_target(words[at..]) else return :commentary

    // In "4 at B3" the target is a point, but in "W4 at B3" it may as well be Black 3.
    if abbreviates and target is :at_coordinate(_) and is_abbreviated_move(words[at + 1]) {
      return :commentary
    }

    for number in numbers { footnotes.push(Footnote { number, target }) }
    numbers.clear()
    at += word_count
  }

  if numbers.is_empty() { :complete(footnotes) } else { :unfinished }
}

// Returns none unless the whole sentence is footnotes, so "8 at a is better" plays no move, and nor
// does "8 at a?".
pub fn parse(sentence: Str) -> List<Footnote>? {
  if read(sentence) is :complete(footnotes) { footnotes } else { none }
}

// Returns none if any of the parts has commentary.
pub fn parse_all(parts: [Str]) -> List<Footnote>? {
  var footnotes = List<Footnote>()
  for part in parts { footnotes.append(try parse(part)) }
  footnotes
}

// Whether the text is footnotes that stop short of their last target, as "5 at 2, 6 at" does.
pub fn is_unfinished(text: Str) -> Bool { read(text) is :unfinished }

// A quick form of `is_unfinished`, which looks only at the last two words, so that a long sentence
// needn't be read again at each line. It's also true of commentary such as "Black wins by 3".
pub fn may_be_unfinished(words: [Text]) -> Bool {
  last = words.last() else return false
  is_object = words is [.., verb, _] and takes_object(verb)
  takes_object(last) or (parse_move(last) is not none and not is_object)
}

fn takes_object(word: Str) -> Bool {
  verb = word.lower_ascii()
  verb == "at" or Direction.from_name(verb) is not none
}

// Whether the text could finish a footnote whose numbers are on the line above.
pub fn begins_with_target(text: Str) -> Bool {
  parse_target(words_of(sentences.split(text)[0])) is not none
}
