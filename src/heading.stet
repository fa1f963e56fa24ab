// Reads a diagram's heading, such as "Diagram 3 (21-25): White first, after move 20 of Figure 2".
import ./board { Color }
import ./clauses { Choice, Clause, Range }
import ./heading_notes
import ./kinds { Kind }
import ./names
import ./notes { Notes }
import ./phrases { Span }
import ./sentences

pub data Heading {
  name: Text,
  caption: Text,
  kind: Kind,
  range: Range? = none,
  first_player: Color? = none,
  choice: Choice? = none,
  notes: Notes = Notes {},

  // What two of its clauses disagree on, such as "range".
  dispute: Text? = none,
}

// A grid with no heading is named by its place in the text. A title such as "Variation II" in the
// paragraph above it isn't a name, but still keeps it from passing for the game.
pub fn untitled(ordinal: Int, paragraph: [Str]) -> Heading {
  name = "{Kind.grid.title} {ordinal}"
  titled = paragraph.filter_map(line => names.opening_kind(line))
  kind: Kind = if titled.has(:variation) {
    :variation
  } else if titled.has(:diagram) {
    :diagram
  } else {
    :grid
  }

  Heading { name, caption: name, kind }
}

// Returns none unless the text begins with a name such as "Figure 2". It may have several lines.
pub fn parse(printed: Str) -> Heading? {
  (name, _) = try names.opening(printed)
  text = with_unnamed_variations(printed)
  body = names.after_opening(text)
  (notes, beside_notes) =
    heading_notes.read(body, names.after_opening(text.trim().cut('\n').0).size)
  closed_line = closed_first_line(text)
  stated = stated_clauses(text, closed_line)
      .filter(words => clauses.parse(words)?.is_remark() != true)
    + chosen_by_remarks(body, closed_line)
  later = closed_by_later_lines(text.lines()) + lone_variation(text, closed_line)

  var heading = Heading {
    name: name.text,
    caption: printed.trim().replace("\n", " "),
    kind: name.kind,
    notes,
  }

  heading.add_clauses(
    stated.filter_map(words => clauses.parse(words))
      + beside_notes
      + later.filter_map(words => clauses.parse(words)),
    phrases.bracketed(body)
      .flat_map(part => phrases.split(part))
      .filter_map(words => clauses.parse(words)),
  )
  heading
}

// Turns "Variation A" into "variation", if it's a clause on the first line. After commentary, it
// only points to another diagram.
fn with_unnamed_variations(text: Str) -> Text {
  var reworded = "", done = 0
  for name in names.later_variations(text) {
    if wraps_onto_footnote(text, name) { break }
    (start, end) = (name.start, name.end)

    // One that doesn't begin its clause may still be no commentary, as in "after Variation A".
    before = reworded + text[done..start]
    is_clause = clauses_after_name(before).last() is some([] | ["-"])
    so_far = before + if is_clause { "variation" } else { text[start..end] }
    if has_commentary(names.after_opening(so_far)) or not is_clause_end(so_far, text[end..]) {
      break
    }

    reworded = so_far
    done = end
  }

  reworded + text[done..]
}

// In "Variation / 5, 7 at 2", the 5 is a move.
fn wraps_onto_footnote(text: Str, name: Span) -> Bool {
  line_end = text.find_or_end('\n')
  name.end > line_end and heading_notes.gives_moves(sentences.split(text[line_end..])[0])
}

// Whether punctuation comes next, or else the end of a first line that no commentary runs on from.
fn is_clause_end(before: Str, after: Str) -> Bool {
  line = after.cut('\n').0
  if not line.is_blank() { return phrases.split(line)[0].is_empty() }
  closed_first_line(before + after) is not none or not has_commentary(sentences.split(after)[0])
}

// A clause in brackets overrules one outside them, which may be commentary.
fn Heading.add_clauses(edit self, counted: [Clause], in_brackets: [Clause]) {
  preferred = counted.filter(clause => in_brackets.has(clause))
  var settled = Map<Text, Clause>()
  for clause in counted {
    rivals = preferred.filter(other => clauses.topic(other) == clauses.topic(clause))
    if not rivals.is_empty() and not rivals.has(clause) { continue }
    if settled.get_or_insert(clauses.topic(clause), clause) != clause {
      @dispute = "{clauses.topic(clause)}"
    }

    match clause {
      :variation => @kind = :variation
      :first_player(color) => @first_player = color
      :range(range) => @range = range
      :choice(choice) => @choice = choice
    }
  }
}

// So it counts only in a sentence, a pair of brackets or a closed first line that has no
// commentary.
fn chosen_by_remarks(body: Str, closed_line: Str?) -> List<List<Text>> {
  first_line = names.after_opening(closed_line else "")
  parts = sentences.split(body) + phrases.bracketed(body) + [first_line[..]]
  parts
    .filter(part => not has_commentary(part))
    .flat_map(part => phrases.split(part))
    .filter(words => clauses.parse(words)?.is_remark() == true)
}

// Words that a footnote may have, such as "Ko", are commentary if there's no footnote.
fn has_commentary(text: Str) -> Bool {
  not phrases.split(text).all(words => words.is_empty() or clauses.parse(words) is not none)
    and not heading_notes.gives_moves(text)
}

// Returns the first line, unless its sentence plainly goes on.
fn closed_first_line(text: Str) -> Str? {
  [first, next, ..] = text.lines() else return none
  ending = phrases.plain_dashes(first).trim().lower_ascii()
  breaks_off = [",", ";", ":", "-", "black", "white"].any(end => ending.ends_with(end))
  if breaks_off or wraps(first, next) { none } else { first }
}

// Whether the next line begins with a small letter, or finishes a name, as in "Variation / A".
fn wraps(line: Str, next: Str) -> Bool {
  label = phrases.parts(next)[0].text.words().first() else return false
  is_name = line.trim().ends_with("Variation") and names.parse("variation", label) is not none
  is_name or label[0] is 'a'..='z'
}

// The clauses after the name. One that ends a closed first line doesn't run on into the next.
fn stated_clauses(text: Str, closed_line: Str?) -> List<List<Text>> {
  var stated = clauses_after_name(text)
  on_line = clauses_after_name(closed_line else return stated)
  last = on_line.size - 1
  if clauses.parse(on_line[last]) is not none { stated[last] = on_line[last] }
  stated
}

fn clauses_after_name(text: Str) -> List<List<Text>> {
  clauses = phrases.split(text)
  [copy clauses[0][min(2, clauses[0].size)..]] + clauses[1..]
}

// Commentary on the next line mustn't turn a variation into the game, or swap the colors. Below
// the first line, other clauses need punctuation, since "After move 12 / Black is ahead" is only a
// sentence that wraps.
fn closed_by_later_lines(lines: [Str]) -> List<List<Text>> {
  var closed = List<List<Text>>()
  for index in 2..lines.size {
    // A line's first clause may have begun on the line above.
    [_, .., words] = phrases.split(lines[index - 1]) else continue
    if clauses.parse(words) is some(:variation | :first_player(_))
        and not wraps(lines[index - 1], lines[index]) {
      closed.push(words)
    }
  }

  closed
}

// A closed first line sets apart no other clause on the next, where "After Diagram 1, Black would
// be ahead" is only commentary.
fn lone_variation(text: Str, closed_line: Str?) -> List<List<Text>> {
  if closed_line is none { return [] }
  clauses = phrases.split(text.lines()[1]).filter(words => not words.is_empty())
  if clauses is [["variation"]] { clauses } else { [] }
}
