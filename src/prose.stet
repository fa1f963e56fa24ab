// Divides commentary into paragraphs and sentences, and keeps its words as they were printed.
import unicode
import ./notes { Wrapped }

// Its text has single spaces, and none at either end. `is_spaced` is false if it follows the
// sentence before it with no space, as "org" does in "go.org".
pub data Sentence { text: Text, is_spaced: Bool }

// `under` is the index of the item above it.
pub data Paragraph { under: Size?, sentences: List<Sentence> }

// Reads the lines between two diagrams. Footnotes are left out, unless there's no diagram above.
pub fn read(lines: [Str], under: Size?) -> List<Paragraph> {
  var paragraphs = List<Paragraph>(), start = 0
  for index, line in lines {
    if not line.is_blank() and index + 1 < lines.size { continue }
    sentences = sentences_in(lines[start..index + 1], has_footnotes: under is not none)
    if not sentences.is_empty() { paragraphs.push(Paragraph { under, sentences }) }
    start = index + 1
  }

  paragraphs
}

fn sentences_in(lines: [Str], has_footnotes: Bool) -> List<Sentence> {
  var sentences = List<Sentence>(), may_touch_last = false
  for piece in with_closing_punctuation(notes.sentences_in(lines), has_footnotes) {
    is_kept = not piece.is_footnote and not piece.printed.is_blank()
    if is_kept {
      sentences.push(Sentence {
        text: unicode.words(piece.printed).join(" "),
        is_spaced: not may_touch_last or opens_with_space(piece.printed),
      })
    }

    may_touch_last = is_kept and not piece.printed.ends_with("\n")
  }

  sentences
}

fn opens_with_space(text: Str) -> Bool { text.chars.first() is some(char) and char.is_space() }

data Piece { printed: Text, is_footnote: Bool }

// Punctuation between a stop and a space, such as a closing quote, belongs with the stop.
fn with_closing_punctuation(sentences: [Wrapped], has_footnotes: Bool) -> List<Piece> {
  var pieces = List<Piece>()
  for sentence in sentences {
    printed = sentence.printed()
    var rest = printed[..]
    if edit pieces.last() is some(last) and not last.printed.ends_with("\n") {
      closing = closing_punctuation(printed)
      last.printed.add(closing)
      rest = printed[closing.size..]
    }

    if rest.is_empty() { continue }
    pieces.push(Piece { printed: rest, is_footnote: has_footnotes and sentence.gives_moves() })
  }

  pieces
}

// The punctuation that the text begins with, if a space follows it, or else as far as its last
// stop.
fn closing_punctuation(text: Str) -> Str {
  var end = 0
  for (at, char) in unicode.char_indices(text) {
    if char.is_space() { return text[..at] }
    if not unicode.is_punctuation_or_symbol(char) { break }
    if char is '.' | '!' | '?' { end = at + 1 }
  }

  text[..end]
}

pub fn Paragraph.text(self) -> Text {
  @excerpt(List.filled_by(@sentences.size, index => Size(index)))
}

// Makes one line of the sentences at these indexes.
pub fn Paragraph.excerpt(self, indexes: [Size]) -> Text {
  var line = ""
  for at, index in indexes {
    sentence = @sentences[index]
    if at > 0 and (sentence.is_spaced or indexes[at - 1] + 1 != index) { line.add(" ") }
    line.add(sentence.text)
  }

  line
}
