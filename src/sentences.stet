// Finds the stops that end sentences. Whether a line break ends one is up to the caller.
import ./kinds

const abbreviations: List<Text> = kinds.short_forms.map(form => "{form}.") + ["e.g.", "i.e.", "cf."]
const round_closer = ascii_set(")")
const any_closer = ascii_set(")]")

// A question keeps its mark in `text`, so its `stop` is empty. What follows the last stop has none,
// and may be blank.
pub data Part { text: Str, stop: Str? }

// Returns just the text of each part.
pub fn split(text: Str) -> List<Str> { parts_of(text, round_closer).map(part => part.text) }

// Under a grid, square brackets are as round ones. So the sentence goes on through "[why not?],"
// there, and not elsewhere.
pub fn split_under_grid(text: Str) -> List<Part> { parts_of(text, any_closer) }

fn parts_of(text: Str, closers: AsciiSet) -> List<Part> {
  lower = text.lower_ascii()
  var parts = List<Part>(), start = 0, at = 0
  while at < text.size {
    opens_word = at == 0 or not text[at - 1].is_letter()
    if opens_word
        and abbreviations.first_where(short => lower.bytes[at..].starts_with(short))
          is some(abbreviation) {
      at += abbreviation.size
      continue
    }

    if is_stop(text, at, closers) {
      end = if text[at] == '?' { at + 1 } else { at }
      parts.push(Part { text: text[start..end], stop: text[end..at + 1] })
      start = at + 1
    }

    at += 1
  }

  parts.push(Part { text: text[start..], stop: none })
  parts
}

// A sentence goes on through "6.5" and the first half of "!?". It also does if a comma or a
// semicolon comes next, as in "etc.,", or comes after some `closers`, as in "(why not?);".
fn is_stop(text: [u8], at: Size, closers: AsciiSet) -> Bool {
  if text[at] is not '.' | '!' | '?' or text[at..].starts_with("!?") { return false }
  not is_decimal_point(text, at) and text.get(text.skip(at + 1, closers)) is not some(',' | ';')
}

pub fn is_decimal_point(text: [u8], at: Size) -> Bool {
  at > 0 and text[at - 1..] is ['0'..='9', '.', '0'..='9', ..]
}
