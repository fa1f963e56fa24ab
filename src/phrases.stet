// Splits a heading at its punctuation and dashes. A phrase is the words between two of those, and
// may turn out to be a name, a clause, a footnote or commentary.
import ./grid { parse_number }
import ./kinds
import ./sentences

// The text between two punctuation marks, and the second of them. The last part has no mark.
pub data Part { text: Str, mark: u8? }

const marks = ascii_set(":;,.!?()[]")

// Whether a phrase ends here. The stop in "Dia. 2" isn't a mark, and nor is a decimal point.
pub fn is_mark(text: Str, at: Size) -> Bool {
  if text[at] != '.' { return marks.has(text[at]) }
  before = text[..at].bytes
  word_start = before.find_last_where(byte => not byte.is_letter()).map(last => last + 1) else 0
  not kinds.short_forms.any(short => before[word_start..].equals_no_case_ascii(short))
    and not sentences.is_decimal_point(text, at)
}

pub fn parts(text: Str) -> List<Part> {
  var found = List<Part>(), start = 0
  for at in 0..=text.size {
    if at < text.size and not is_mark(text, at) { continue }
    found.push(Part { text: text[start..at], mark: text.get(at) })
    start = at + 1
  }

  found
}

// Beside footnotes, a part is divided further: at each line break, and at each dash between spaces.
// Such a dash does the work of a colon, and is returned as one.
pub fn Part.pieces(self) -> List<Text> {
  divided = @text.replace(" - ", "\n:\n")
  divided.lines().map(piece => "{piece}")
}

pub fn plain_dashes(text: Str) -> Text {
  text.replace("–", "-").replace("--", " - ").replace("—", ",")
}

// Returns each phrase's words, in small letters. A hyphen is a word, and a phrase may have none.
pub fn split(text: Str) -> List<List<Text>> {
  plain = plain_dashes(text).lower_ascii()
  parts(plain).flat_map(part => split_at_dashes(part.text))
}

// A dash that stands alone ends a phrase, unless it's in a range such as "21 - 25".
fn split_at_dashes(text: Str) -> List<List<Text>> {
  var found = List<List<Text>>()
  for words in text.words().list().split_where(word => word == "-") {
    var spaced = words.join(" ").replace("-", " - ")
    if spaced.has('.') {
      for short in kinds.short_forms { spaced = spaced.replace("{short}.", "{short} ") }
    }

    phrase = spaced.words().map(word => "{word}")
    is_range = phrase is [to]
      and parse_number(to) is not none
      and found.last() is some([.., from])
      and parse_number(from) is not none
    if is_range { found[found.size - 1].extend(["-", phrase[0]]) } else { found.push(phrase) }
  }

  found
}

pub data Span { start: Size, end: Size }

// Returns the inside of each pair of brackets, in the order that they close.
pub fn bracket_spans(text: Str) -> List<Span> {
  var found = List<Span>(), starts = List<Size>()
  for at, byte in text.bytes {
    if byte is '(' | '[' { starts.push(at + 1) }
    if byte is ')' | ']' and starts.pop() is some(start) { found.push(Span { start, end: at }) }
  }

  found
}

pub fn bracketed(text: Str) -> List<Str> {
  bracket_spans(text).map(span => text[span.start..span.end])
}
