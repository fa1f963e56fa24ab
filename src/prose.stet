// Divides commentary into paragraphs and sentences, and keeps its words as they were printed.
import unicode
import ./notes

// Its text has single spaces, and none at either end. `is_spaced` is false if it follows the
// sentence before it with no space, as "org" does in "go.org".
pub data Sentence { text: Text, is_spaced: Bool }

// `under` is the index of the item above it.
pub data Paragraph { under: Size?, sentences: List<Sentence> }

// Reads the lines between two diagrams. Footnotes are left out, unless there's no diagram above.
pub fn read(lines: [Str], under: Size?) -> List<Paragraph> {
  var paragraphs = List<Paragraph>(), start = 0
  for index, line in lines {
    if not line.is_blank() and index + 1 < lines.size { continue }
    sentences = sentences_in(lines[start..index + 1], has_footnotes: under is not none)
    if not sentences.is_empty() { paragraphs.push(Paragraph { under, sentences }) }
    start = index + 1
  }

  paragraphs
}

fn sentences_in(lines: [Str], has_footnotes: Bool) -> List<Sentence> {
  text = lines.join("\n") + "\n"
  var sentences = List<Sentence>(), start = 0, stop = 0, kept_end = -1
  for extent in notes.extents(lines) {
    stop += extent.size
    if stop <= start { continue }  // It's only punctuation that the sentence before it has.

    end = past_punctuation(text, stop)
    printed = text[start..end]
    if not printed.is_blank() and not (has_footnotes and extent.gives_moves) {
      sentences.push(Sentence {
        text: unicode.words(printed).join(" "),
        is_spaced: start != kept_end or text[start - 1] == '\n' or opens_with_space(printed),
      })

      kept_end = end
    }

    start = end
  }

  sentences
}

fn opens_with_space(text: Str) -> Bool { text.chars.first() is some(char) and char.is_space() }

// Punctuation between a stop and a space, such as a closing quote, belongs with the stop. With no
// space, it does as far as its last stop, so that a long row of dots is only read once.
fn past_punctuation(text: Str, stop: Size) -> Size {
  if text[stop - 1] == '\n' { return stop }

  var end = stop
  for (offset, char) in unicode.char_indices(text[stop..]) {
    if char.is_space() { return stop + offset }
    if not unicode.is_punctuation_or_symbol(char) { break }
    if char is '.' | '!' | '?' { end = stop + offset + 1 }
  }

  end
}

pub fn Paragraph.text(self) -> Text {
  @excerpt(List.filled_by(@sentences.size, index => Size(index)))
}

// Makes one line of the sentences at these indexes.
pub fn Paragraph.excerpt(self, indexes: [Size]) -> Text {
  var line = ""
  for at, index in indexes {
    sentence = @sentences[index]
    if at > 0 and (sentence.is_spaced or indexes[at - 1] + 1 != index) { line.add(" ") }
    line.add(sentence.text)
  }

  line
}
