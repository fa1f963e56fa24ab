// Finds footnotes such as "7 at 1" among the commentary under a diagram.
import ./board { Point }
import ./coordinates { Coordinate }
import ./grid { mark_symbols, parse_number }

pub type Target =
  | at_move(number: Int, offset: Point)
  | at_mark(u8)
  | at_coordinate(Coordinate)
  | pass

pub data Footnote { number: Int, target: Target }

// Commentary that speaks of a move as a footnote would, but can't be read as one.
pub data Mention { number: Int, sentence: Text }

pub data Notes { footnotes: List<Footnote> = [], mentions: List<Mention> = [] }

table Direction | x: Int | y: Int {
  above         | 0      | -1
  below         | 0      | 1
  left          | -1     | 0
  right         | 1      | 0
}

const separators = ascii_set(" \t,()")

// Leaves out punctuation and words that add nothing. In "Black 7", the number gives the color.
fn words_of(sentence: Str) -> List<Text> {
  spelled_out = sentence.replace("=", " at ").replace(":", " ")
  var words = List<Text>()
  for word in spelled_out.split_in(separators) {
    if word.lower_ascii() is "" | "black" | "white" | "move" | "moves" | "and" | "of" | "ko"
        | "note" | "notes" {
      continue
    }

    words.push(word)
  }

  words
}

// Takes 7, B7 or W7. After "at", B7 is a point and not a move.
fn parse_move(word: Str) -> Size? {
  parse_number(word.strip_prefix("B") else word.strip_prefix("W") else word)
}

// Reads a target from the start of the words, and returns it with how many words it took.
fn parse_target(words: [Text]) -> (Target, Size)? {
  verb = (try words.first()).lower_ascii()
  if verb is "pass" | "passes" | "elsewhere" | "tenuki" { return (:pass, 1) }

  object = try words.get(1)
  if verb != "at" {
    direction = try Direction.from_name(verb)
    return (:at_move(try parse_move(object), Point { x: direction.x, y: direction.y }), 2)
  }

  if parse_number(object) is some(number) { return (:at_move(number, Point { x: 0, y: 0 }), 2) }
  if object.bytes is [symbol] and mark_symbols.has(symbol) { return (:at_mark(symbol), 2) }
  (:at_coordinate(try coordinates.parse(object)), 2)
}

// Returns none unless the whole sentence is footnotes, so "8 at a is better" plays no move.
pub fn parse_sentence(sentence: Str) -> List<Footnote>? {
  words = words_of(sentence)
  var footnotes = List<Footnote>(), numbers = List<Int>(), at = 0
  while at < words.size {
    if parse_move(words[at]) is some(number) and number > 0 {
      numbers.push(number)
      at += 1
      continue
    }

    if numbers.is_empty() { return none }
    (target, word_count) = try parse_target(words[at..])
    for number in numbers { footnotes.push(Footnote { number, target }) }
    numbers.clear()
    at += word_count
  }

  if numbers.is_empty() { footnotes } else { none }
}

const sentence_ends = ascii_set(".;!?")

pub fn read(lines: [Str]) -> Notes {
  var notes = Notes {}

  // Commentary that wraps just before "8 at a." doesn't make that a footnote.
  var is_mid_sentence = false
  for line in lines {
    for index, sentence in line.split_in(sentence_ends).list() {
      is_continuation = index == 0 and is_mid_sentence and not sentence.is_blank()
      if not is_continuation and parse_sentence(sentence) is some(footnotes) {
        notes.footnotes.extend(footnotes)
        is_mid_sentence = false
      } else {
        notes.mentions.append(mentions_in(sentence))
        is_mid_sentence = true
      }
    }
  }

  notes
}

// Finds the numbers that open the sentence, or that have a target after them.
fn mentions_in(sentence: Str) -> List<Mention> {
  words = words_of(sentence)
  var mentions = List<Mention>()
  for index, word in words {
    number = parse_move(word) else continue
    if index == 0 or parse_target(words[index + 1..]) is not none {
      mentions.push(Mention { number, sentence: sentence.trim() })
    }
  }

  mentions
}
