// Reads the text under a grid, where a sentence is either footnotes or commentary, and may wrap.
import unicode
import ./footnotes { Footnote }
import ./mentions { Mention }
import ./sentences

pub data Notes { footnotes: List<Footnote> = [], mentions: List<Mention> = [] }

pub fn read(lines: [Str]) -> Notes {
  var notes = Notes {}
  for sentence in wrapped_sentences(lines) {
    if parse_wrapped(sentence) is some(found) {
      notes.footnotes.extend(found)
    } else {
      notes.mentions.append(mentions_in(sentence))
    }
  }

  notes
}

// Returns none unless all of the sentence is footnotes.
fn parse_wrapped(lines: [Str]) -> List<Footnote>? {
  footnotes.parse_all(lines) else footnotes.parse(on_one_line(lines))
}

fn on_one_line(lines: [Str]) -> Text { lines.map(line => line.trim()).join(" ") }

// A number that opens a line may be a footnote's, so each line is searched by itself. But the lines
// are joined if they would part a move from its target: if the first that isn't footnotes is an
// unfinished one, or if joining them changes which numbers have a target, as in "(5 at / 2)".
fn mentions_in(lines: [Str]) -> List<Mention> {
  unread = lines[..lines.size - 1].first_where(line => footnotes.parse(line) is none)
  if unread is some(line) and (footnotes.is_unfinished(line) or has_parted_target(lines)) {
    mentions.find(on_one_line(lines))
  } else {
    lines.flat_map(part => mentions.find(part))
  }
}

fn has_parted_target(lines: [Str]) -> Bool {
  Set.of(mentions.numbers_with_targets(on_one_line(lines)))
    != Set.of(lines.flat_map(line => mentions.numbers_with_targets(line)))
}

// Returns each sentence as its lines. Commentary runs on to a stop or a blank line, but footnotes
// need no stop at the end of theirs, once the last has its target.
fn wrapped_sentences(lines: [Str]) -> List<List<Str>> {
  var found = List<List<Str>>(), words = List<Text>(), is_open = false, has_commentary = false
  for index, line in lines {
    for position, part in sentences.split_under_grid(line) {
      if position > 0 or not is_open {
        found.push([])
        words.clear()
        has_commentary = false
      }

      found[found.size - 1].push(part)
      is_open = not part.is_blank()
      if not is_open or has_commentary { continue }

      words.append(footnotes.words_of(part))
      if footnotes.may_be_unfinished(words)
          or (lines.get(index + 1) is some(next) and runs_on(part, next)) {
        continue
      }

      has_commentary = parse_wrapped(found[found.size - 1]) is none
      is_open = has_commentary
    }
  }

  found
}

// A sentence's size in bytes, with its stop and a line break after each of the text's lines.
pub data Extent { size: Size, gives_moves: Bool }

// Divides the text under a grid into the sentences that `read` finds.
pub fn extents(lines: [Str]) -> List<Extent> {
  wrapped_sentences(lines).map(sentence => Extent {
    // Each part has lost a stop or a line break, unless it ends a question.
    size: sentence.sum(part => part.size + if part.ends_with("?") { 0 } else { 1 }),
    gives_moves: parse_wrapped(sentence) is some([_, ..]),
  })
}

// Whether `next` would begin in the middle of the lines' last sentence. A stop may have a quote or
// a bracket after it.
pub fn is_mid_sentence(lines: [Str], next: Str) -> Bool {
  sentence = wrapped_sentences(lines).last() else return false
  if parse_wrapped(sentence) is some([_, ..]) { return runs_on(sentence[sentence.size - 1], next) }
  sentence.any(
    line => line.chars.any(
      char => not char.is_space() and not unicode.is_punctuation_or_symbol(char)
    )
  )
}

// Whether the sentence goes on after a line of footnotes, as in "5 at b / would be better".
fn runs_on(line: Str, next: Str) -> Bool {
  ending = line.trim().lower_ascii()
  [",", ";", ":", "(", "[", "and", "black", "white", "move", "moves"].any(
    end => ending.ends_with(end)
  ) or next.trim().get(0) is some('a'..='z')
}
