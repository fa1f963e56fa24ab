// Finds the names of diagrams, such as "Figure 2" and "Var. A", in a heading.
import unicode
import ./kinds { Kind }
import ./phrases { Span }

// `text` is the name as the report gives it.
pub data Name { kind: Kind, text: Text }

// This alone decides what is a name. The first word is in small letters.
pub fn parse(kind_word: Str, label: Str) -> Name? {
  kind = try kinds.parse(kind_word)
  is_label = label[0].is_digit() or (label.cut('#').0.size == 1 and label[0].is_letter())
  if is_label { Name { kind, text: "{kind.title} {label.upper_ascii()}" } } else { none }
}

// Returns the name that the text begins with, and the other words of its phrase.
pub fn opening(text: Str) -> (Name, List<Text>)? {
  words = phrases.split(text)[0]
  [kind_word, label, ..] = words else return none
  (try parse(kind_word, label), copy words[2..])
}

// Tells a heading from prose that opens with a name, as in "Figure 2 shows the ko".
pub fn opens_as_title(line: Str) -> Bool { opening(line)?.1 is some([] | ["-", ..]) }

// Whether the line begins with a name that's alone on it, or is followed by any punctuation.
pub fn is_set_apart(line: Str) -> Bool {
  (name, rest) = opening(line) else return false
  next = rest.first() else return true
  [name.text.chars.last(), next.chars.first()].any(
    neighbor => neighbor is some(char) and unicode.is_punctuation_or_symbol(char)
  )
}

const letters = ascii_set_where(byte => byte.is_letter())
const gap_bytes = ascii_set(" \t\n.:;,-")
const label_bytes = ascii_set_where(byte => byte.is_letter() or byte.is_digit() or byte == '#')
const sublabel_bytes = ascii_set("0123456789.-/'")

// The kind that a line's first word names, if it has a capital. No label has to follow it.
pub fn opening_kind(line: Str) -> Kind? {
  start = try line.bytes.find_in(letters)
  if line[start] is 'a'..='z' { return none }
  kinds.parse(line[start..line.bytes.skip(start, letters)].lower_ascii())
}

// Where the label would be, of a name that begins at `start`.
fn label_start(text: [u8], start: Size) -> Size { text.skip(text.skip(start, letters), gap_bytes) }

// What follows the opening name and the punctuation after it, with plain dashes. All of a number
// such as "2-1" or "2.1a" is passed over, even where the name has only part of it.
pub fn after_opening(text: Str) -> Text {
  plain = phrases.plain_dashes(text.trim())
  var at = plain.bytes.skip(plain.bytes.skip(label_start(plain, 0), label_bytes), sublabel_bytes)
  if at > 0 and plain[at - 1].is_digit() { at = plain.bytes.skip(at, letters) }
  plain[plain.bytes.skip(at, gap_bytes)..]
}

// Returns each Variation's name that begins on the first line, apart from the opening name.
pub fn later_variations(text: Str) -> List<Span> {
  var found = List<Span>()
  for start in text.bytes.skip(0, gap_bytes) + 1..text.find_or_end('\n') {
    if text[start - 1].is_letter() or not text[start].is_letter() { continue }
    kind_end = text.bytes.skip(start, letters)
    label = label_start(text, start)
    if label == kind_end or kinds.parse(text[start..kind_end].lower_ascii()) != :variation {
      continue
    }

    end = word_end(text, label)
    if phrases.split(text[start..end]) is [[kind_word, word]]
        and parse(kind_word, word) is not none {
      found.push(Span { start, end })
    }
  }

  found
}

fn word_end(text: Str, start: Size) -> Size {
  for (offset, char) in unicode.char_indices(text[start..]) {
    at = start + offset
    if char.is_space() or char is '-' | '–' | '—' or phrases.is_mark(text, at) { return at }
  }

  text.size
}
