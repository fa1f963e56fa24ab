// Reads a diagram's heading, such as "Diagram 3 (21-25): White first, after move 20 of Figure 2",
// and decides which of its clauses count.
import ./board { Color }
import ./clauses { Choice, Clause, Range }
import ./heading_notes
import ./kinds { Kind }
import ./names
import ./notes { Notes }
import ./phrases { Span }
import ./sentences

pub data Heading {
  name: Text,
  caption: Text,
  kind: Kind,
  range: Range? = none,
  first_player: Color? = none,
  choice: Choice? = none,
  notes: Notes = Notes {},

  // What two of its clauses disagree on, such as "range".
  dispute: Text? = none,
}

// A grid with no heading is named by its place in the text. A title such as "Variation II" in the
// paragraph above it isn't a name, but still keeps it from passing for the game.
pub fn untitled(ordinal: Int, paragraph: [Str]) -> Heading {
  name = "{Kind.grid.title} {ordinal}"
  titled = paragraph.filter_map(line => names.opening_kind(line))
  kind: Kind = if titled.has(:variation) {
    :variation
  } else if titled.has(:diagram) {
    :diagram
  } else {
    :grid
  }

  Heading { name, caption: name, kind }
}

// Returns none unless the text begins with a name such as "Figure 2". It may have several lines.
pub fn parse(printed: Str) -> Heading? {
  (name, _) = try names.opening(printed)
  text = with_bare_variations(printed)
  body = names.after_opening(text)
  first_line = names.after_opening(text.trim().cut('\n').0)
  (notes, beside_footnotes) = heading_notes.read(body, first_line.size)
  counted = Setting.all.flat_map(setting => {
    found = match setting {
      :punctuation => between_marks(text)
      :no_commentary => away_from_commentary(text, body)
      :footnotes => beside_footnotes
      :later_line_end => ending_later_lines(text.lines())
      :second_line => alone_on_second_line(text)
    }

    found.filter(clause => counts(setting, clause))
  })

  caption = printed.trim().replace("\n", " ")
  var heading = Heading { name: name.text, caption, kind: name.kind, notes }
  heading.add_clauses(counted, clauses.in_brackets(body))
  heading
}

// Where the words of a clause can be found. One clause may be in several of these, and their order
// decides only which of two disputes is reported.
type Setting =
  | punctuation     // between marks or dashes, or at the end of a closed first line
  | no_commentary   // in a sentence, a pair of brackets or a closed first line that has none
  | footnotes       // in a sentence of footnotes, where a line break sets it apart too
  | later_line_end  // between a mark and the end of a later line
  | second_line     // alone on the line under a closed first line

// This is the rule for when a clause counts.
table counts(setting: Setting, clause: Clause) -> Bool {
  // "After move 4" may only begin a remark, so punctuation isn't enough for it.
  :punctuation    | :choice(:after_move(_, none))  => false
  :no_commentary  | :choice(:after_move(_, none))  => true
  :punctuation    | _                              => true
  :footnotes      | _                              => true

  // Commentary on the next line mustn't turn a variation into the game, or swap the colors. But
  // "After move 12 / Black is ahead" is only a sentence that wraps.
  :later_line_end | :variation or :first_player(_) => true
  :second_line    | :variation                     => true
  _               | _                              => false
}

// A clause in brackets overrules one outside them, which may be commentary.
fn Heading.add_clauses(edit self, counted: [Clause], in_brackets: [Clause]) {
  preferred = counted.filter(clause => in_brackets.has(clause))
  var settled = Map<Text, Clause>()
  for clause in counted {
    rivals = preferred.filter(other => clauses.topic(other) == clauses.topic(clause))
    if not rivals.is_empty() and not rivals.has(clause) { continue }
    if settled.get_or_insert(clauses.topic(clause), clause) != clause {
      @dispute = "{clauses.topic(clause)}"
    }

    match clause {
      :variation => @kind = :variation
      :first_player(color) => @first_player = color
      :range(range) => @range = range
      :choice(choice) => @choice = choice
    }
  }
}

fn between_marks(text: Str) -> List<Clause> {
  var found = phrases_after_name(text).map(words => clauses.parse(words))

  // One that ends a closed first line doesn't run on into the next.
  if closed_first_line(text) is some(line) {
    on_line = phrases_after_name(line)
    last = on_line.size - 1
    found[last] = clauses.parse(on_line[last]) else found[last]
  }

  found.filter_map(clause => clause)
}

fn away_from_commentary(text: Str, body: Str) -> List<Clause> {
  first_line = names.after_opening(closed_first_line(text) else "")
  passages = sentences.split(body) + phrases.bracketed(body) + [first_line[..]]
  passages.filter(passage => not has_commentary(passage)).flat_map(part => clauses.all_in(part))
}

fn ending_later_lines(lines: [Str]) -> List<Clause> {
  var found = List<Clause>()
  for index in 2..lines.size {
    // A line's first phrase may have begun on the line above.
    [_, .., words] = phrases.split(lines[index - 1]) else continue
    clause = clauses.parse(words) else continue
    if not wraps(lines[index - 1], lines[index]) { found.push(clause) }
  }

  found
}

// It has to be one word, since "A variation" may begin a remark.
fn alone_on_second_line(text: Str) -> List<Clause> {
  if closed_first_line(text) is none { return [] }
  line = text.lines()[1]
  if phrases.split(line).sum(words => words.size) == 1 { clauses.all_in(line) } else { [] }
}

fn phrases_after_name(text: Str) -> List<List<Text>> {
  var found = phrases.split(text)
  found[0].remove_range(0, min(2, found[0].size))
  found
}

// Words that a footnote may have, such as "Ko", are commentary if there's no footnote.
fn has_commentary(text: Str) -> Bool {
  not phrases.split(text).all(words => words.is_empty() or clauses.parse(words) is not none)
    and not heading_notes.gives_moves(text)
}

// Returns the first line, unless its sentence plainly goes on.
fn closed_first_line(text: Str) -> Str? {
  [first, next, ..] = text.lines() else return none
  ending = phrases.plain_dashes(first).trim().lower_ascii()
  breaks_off = [",", ";", ":", "-", "black", "white"].any(end => ending.ends_with(end))
  if breaks_off or wraps(first, next) { none } else { first }
}

// Whether the next line begins with a small letter, or finishes a name, as in "Variation / A".
fn wraps(line: Str, next: Str) -> Bool {
  label = phrases.parts(next)[0].text.words().first() else return false
  is_name = line.trim().ends_with("Variation") and names.parse("variation", label) is not none
  is_name or label[0] is 'a'..='z'
}

// On the first line, a Variation's name that's set apart is another way to write "variation". The
// heading is read, and quoted in the report, with the bare word in its place. After commentary, a
// name only points to another diagram, and stays as it is.
fn with_bare_variations(text: Str) -> Text {
  var reworded = "", done = 0
  for name in names.later_variations(text) {
    if wraps_onto_footnote(text, name) { break }

    // One that doesn't begin its phrase may still be no commentary, as in "after Variation A".
    before = reworded + text[done..name.start]
    opens_phrase = phrases_after_name(before).last() is some([] | ["-"])
    so_far = before + if opens_phrase { "variation" } else { text[name.start..name.end] }
    if has_commentary(names.after_opening(so_far)) or not is_phrase_end(so_far, text[name.end..]) {
      break
    }

    reworded = so_far
    done = name.end
  }

  reworded + text[done..]
}

// In "Variation / 5, 7 at 2", the 5 is a move.
fn wraps_onto_footnote(text: Str, name: Span) -> Bool {
  line_end = text.find_or_end('\n')
  name.end > line_end and heading_notes.gives_moves(sentences.split(text[line_end..])[0])
}

// Whether punctuation comes next, or else the end of a first line that no commentary runs on from.
fn is_phrase_end(before: Str, after: Str) -> Bool {
  line = after.cut('\n').0
  if not line.is_blank() { return phrases.split(line)[0].is_empty() }
  closed_first_line(before + after) is not none or not has_commentary(sentences.split(after)[0])
}
