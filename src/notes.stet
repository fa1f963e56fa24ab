// Reads the text under a grid, where a sentence is either footnotes or commentary, and may wrap.
import unicode
import ./footnotes { Footnote }
import ./mentions { Mention }
import ./sentences

pub data Notes { footnotes: List<Footnote> = [], mentions: List<Mention> = [] }

// A sentence, as its part of each line that it's on. `ending` is the stop or the line break after
// the last of those, and is empty for a question, which keeps its mark.
pub data Wrapped { lines: List<Str> = [], ending: Str = "" }

pub fn Wrapped.printed(self) -> Text { @lines.join("\n") + @ending }

// Returns none unless all of the sentence is footnotes.
fn Wrapped.footnotes(self) -> List<Footnote>? {
  footnotes.parse_all(@lines) else footnotes.parse(on_one_line(@lines))
}

pub fn Wrapped.gives_moves(self) -> Bool { @footnotes() is some([_, ..]) }

pub fn read(lines: [Str]) -> Notes {
  var notes = Notes {}
  for sentence in sentences_in(lines) {
    if sentence.footnotes() is some(found) {
      notes.footnotes.extend(found)
    } else {
      notes.mentions.append(mentions_in(sentence.lines))
    }
  }

  notes
}

fn on_one_line(lines: [Str]) -> Text { lines.map(line => line.trim()).join(" ") }

// Commentary runs on to a stop or a blank line, but footnotes need no stop at the end of their
// line, once the last has its target.
pub fn sentences_in(lines: [Str]) -> List<Wrapped> {
  var found = List<Wrapped>(), words = List<Text>(), is_open = false, has_commentary = false
  for index, line in lines {
    for position, part in sentences.split_under_grid(line) {
      if position > 0 or not is_open {
        found.push(Wrapped {})
        words.clear()
        has_commentary = false
      }

      edit sentence = found[found.size - 1]
      sentence.lines.push(part.text)
      sentence.ending = part.stop else "\n"
      is_open = not part.text.is_blank()
      if not is_open or has_commentary { continue }

      words.append(footnotes.words_of(part.text))
      if footnotes.may_be_unfinished(words) { continue }
      if lines.get(index + 1) is some(next) and runs_on(part.text, next) { continue }

      has_commentary = sentence.footnotes() is none
      is_open = has_commentary
    }
  }

  found
}

// Whether `next` would begin in the middle of the lines' last sentence. A stop may have a quote or
// a bracket after it.
pub fn is_mid_sentence(lines: [Str], next: Str) -> Bool {
  sentence = sentences_in(lines).last() else return false
  if sentence.gives_moves() {
    return runs_on(sentence.lines[sentence.lines.size - 1], next)
  }

  sentence.lines.any(
    line => line.chars.any(
      char => not char.is_space() and not unicode.is_punctuation_or_symbol(char)
    )
  )
}

// Whether the sentence goes on after a line of footnotes, as in "5 at b / would be better".
fn runs_on(line: Str, next: Str) -> Bool {
  ending = line.trim().lower_ascii()
  [",", ";", ":", "(", "[", "and", "black", "white", "move", "moves"].any(
    end => ending.ends_with(end)
  ) or next.trim().get(0) is some('a'..='z')
}

// A number that opens a line may be a footnote's, so each line is searched by itself. But the lines
// are joined if they would part a move from its target: if the first that isn't footnotes is an
// unfinished one, or if joining them changes which numbers have a target, as in "(5 at / 2)".
fn mentions_in(lines: [Str]) -> List<Mention> {
  unread = lines[..lines.size - 1].first_where(line => footnotes.parse(line) is none)
  if unread is some(line) and (footnotes.is_unfinished(line) or has_parted_target(lines)) {
    mentions.find(on_one_line(lines))
  } else {
    lines.flat_map(part => mentions.find(part))
  }
}

fn has_parted_target(lines: [Str]) -> Bool {
  Set.of(mentions.numbers_with_targets(on_one_line(lines)))
    != Set.of(lines.flat_map(line => mentions.numbers_with_targets(line)))
}
