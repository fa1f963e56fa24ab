// Finds the footnotes in a heading, where they may stand among clauses, or in brackets.
import ./clauses { Clause }
import ./footnotes { Footnote }
import ./mentions { Mention }
import ./notes { Notes }
import ./phrases
import ./sentences

// `body` is what follows the heading's name. Footnotes count if their sentence has no commentary,
// or if they fill a pair of brackets that's on the first line or isn't amid commentary. Also
// returns the clauses in sentences of footnotes.
pub fn read(body: Str, first_line_end: Size) -> (Notes, List<Clause>) {
  asides = asides_in(body)
  suggested = amid_commentary(body, asides).filter(aside => aside.start > first_line_end)
  skipped = Set.of(suggested.map(aside => aside.start))
  var found = Set<Footnote>(), unread = List<Mention>(), beside = List<Clause>()
  for aside in asides {
    if not skipped.has(aside.start) { found.extend(aside.footnotes) }
  }

  for sentence in sentences.split(as_quoted(body, suggested)) {
    contents = contents_of(sentence) else {
      unread.append(mentions.find(sentence))
      continue
    }

    found.extend(contents.footnotes)
    if not contents.footnotes.is_empty() { beside.extend(contents.clauses) }
  }

  (Notes { footnotes: found.keys(), mentions: unread }, beside)
}

// Whether the text has footnotes, and nothing else but clauses.
pub fn gives_moves(text: Str) -> Bool { contents_of(text)?.footnotes is some([_, ..]) }

data Contents { clauses: List<Clause>, footnotes: List<Footnote> }

const padding = ascii_set(" \t\n-")

// Returns none if the text has anything but clauses and footnotes.
fn contents_of(text: Str) -> Contents? {
  var found = List<Clause>(), lists: List<Text> = [""]
  for part in sentences.split(text).flat_map(sentence => phrases.parts(sentence)) {
    // It's a question, or goes on through a stop as only commentary does.
    if part.mark is some('.' | '!' | '?') { return none }

    if listed_clause(part.text) is some(clause) {
      found.push(clause)
    } else {
      for piece in part.pieces() {
        match listed_clause(piece) {
          some(clause) => found.push(clause)
          none if piece == ":" => lists.push("")
          none => lists[lists.size - 1].add("{piece.trim_chars(padding)},")
        }
      }
    }

    // A list of moves runs past no other mark, so "(1996) 5 at 2" has no move 1996.
    if part.mark is not some(',' | ';') { lists.push("") }
  }

  Contents { clauses: found, footnotes: try footnotes.parse_all(lists) }
}

// Takes only the clauses that README.md lists. "After White 4" isn't one, so the "Black 5 at b"
// that follows it is commentary.
fn listed_clause(text: Str) -> Clause? {
  [words] = phrases.split(text.trim_chars(padding)) else return none
  clause = try clauses.parse(words)
  if clause.is_remark() and not words.has("move") { none } else { clause }
}

// Footnotes that fill a pair of brackets. A stop at their end is left out, since it ends the
// sentence around them too.
data Aside { start: Size, end: Size, footnotes: List<Footnote> }

fn asides_in(text: Str) -> List<Aside> {
  phrases.bracket_spans(text).filter_map(span => {
    inside = text[span.start..span.end].trim_end().trim_suffix(".").trim_suffix("!")
    found = try footnotes.parse_all(sentences.split(inside))
    if found.is_empty() { return none }
    Aside { start: span.start, end: span.start + inside.size, footnotes: found }
  })
}

// Returns the asides whose sentence has more than clauses on their line.
fn amid_commentary(text: Str, asides: [Aside]) -> List<Aside> {
  stretches_of(text, asides)
    .filter(stretch => not stretch.asides.is_empty() and has_more_than_clauses(stretch.around))
    .flat_map(stretch => stretch.asides)
}

// Outside brackets, footnotes and "after move 4" count as more, since they're commentary if their
// sentence has any.
fn has_more_than_clauses(text: Str) -> Bool {
  in_brackets = clauses.in_brackets(text)
  contents_of(text)?.footnotes is not some([])
    or clauses.all_in(text).any(clause => clause.is_remark() and not in_brackets.has(clause))
}

// What one sentence has on one line: its asides, and the text around them. Neither a stop nor a
// line break inside an aside ends it.
data Stretch { around: Text = "", asides: List<Aside> = [] }

fn stretches_of(text: Str, asides: [Aside]) -> List<Stretch> {
  var stretches: List<Stretch> = [Stretch {}], done = 0
  for aside in asides.sorted_by(aside => aside.start) {
    // One aside may be inside another.
    if done < aside.start { add_text(edit stretches, text[done..aside.start]) }
    stretches[stretches.size - 1].asides.push(aside)
    done = max(done, aside.end)
  }

  add_text(edit stretches, text[done..])
  stretches
}

fn add_text(edit stretches: List<Stretch>, text: Str) {
  for index, part in text.split('\n').list().flat_map(line => sentences.split(line)) {
    if index > 0 { stretches.push(Stretch {}) }
    stretches[stretches.size - 1].around.add(part)
  }
}

// The report quotes an aside that only suggests moves as part of the sentence around it: in round
// brackets, and with semicolons for its stops.
fn as_quoted(text: Str, suggested: [Aside]) -> Text {
  var bytes = copy text.bytes
  for aside in suggested {
    bytes[aside.start - 1] = '('
    if bytes[aside.end] == ']' { bytes[aside.end] = ')' }
    for edit byte in bytes[aside.start..aside.end] {
      if byte is '.' | '!' { byte = ';' }
    }
  }

  bytes.into_text() else panic("only punctuation is replaced")
}
