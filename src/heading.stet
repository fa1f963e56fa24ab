// Reads a diagram's heading, such as "Diagram 3 (21-25): White first, after move 20 of Figure 2".
import ./board { Color }
import ./footnotes { Footnote }
import ./grid { parse_number }
import ./kinds { Kind }
import ./mentions { Mention }
import ./names
import ./notes { Notes }
import ./phrases { Span }
import ./sentences

pub data Range { first: Size, last: Size }

pub fn Range.has(self, number: Int) -> Bool { @first <= number <= @last }

// The editor's choice of the position that a diagram continues.
pub type Choice = start | after_move(number: Int, diagram: Text?) | after_diagram(Text)

type Clause = variation | first_player(Color) | range(Range) | choice(Choice)

table topic(clause: Clause) -> Str {
  :variation       => "kind"
  :first_player(_) => "first player"
  :range(_)        => "range"
  :choice(_)       => "position"
}

pub data Heading {
  name: Text,
  caption: Text,
  kind: Kind,
  range: Range? = none,
  first_player: Color? = none,
  choice: Choice? = none,
  notes: Notes = Notes {},

  // What two of its clauses disagree on, such as "range".
  dispute: Text? = none,
}

// A grid with no heading is named by its place in the text. A title such as "Variation II" in the
// paragraph above it isn't a name, but still keeps it from passing for the game.
pub fn untitled(ordinal: Int, paragraph: [Str]) -> Heading {
  name = "{Kind.grid.title} {ordinal}"
  titled = paragraph.filter_map(line => names.opening_kind(line))
  kind: Kind = if titled.has(:variation) {
    :variation
  } else if titled.has(:diagram) {
    :diagram
  } else {
    :grid
  }

  Heading { name, caption: name, kind }
}

// Returns none unless the text begins with a name such as "Figure 2". It may have several lines.
pub fn parse(printed: Str) -> Heading? {
  (name, _) = try names.opening(printed)
  text = with_unnamed_variations(printed)
  body = names.after_opening(text)
  (notes, beside_notes) = notes_in(body, names.after_opening(text.trim().cut('\n').0).size)
  closed_line = closed_first_line(text)
  stated = stated_clauses(text, closed_line).filter(words => not is_remark(words))
    + chosen_by_remarks(body, closed_line)
    + beside_notes
    + closed_by_later_lines(text.lines())
    + lone_variation(text, closed_line)

  var heading = Heading {
    name: name.text,
    caption: printed.trim().replace("\n", " "),
    kind: name.kind,
    notes,
  }

  heading.add_clauses(
    stated.filter_map(words => parse_clause(words)),
    phrases.bracketed(body)
      .flat_map(part => phrases.split(part))
      .filter_map(words => parse_clause(words)),
  )
  heading
}

// Turns "Variation A" into "variation", if it's a clause on the first line. After commentary, it
// only points to another diagram.
fn with_unnamed_variations(text: Str) -> Text {
  var reworded = "", done = 0
  for name in names.later_variations(text) {
    if wraps_onto_footnote(text, name) { break }
    (start, end) = (name.start, name.end)

    // One that doesn't begin its clause may still be no commentary, as in "after Variation A".
    before = reworded + text[done..start]
    is_clause = clauses_after_name(before).last() is some([] | ["-"])
    so_far = before + if is_clause { "variation" } else { text[start..end] }
    if has_commentary(names.after_opening(so_far)) or not is_clause_end(so_far, text[end..]) {
      break
    }

    reworded = so_far
    done = end
  }

  reworded + text[done..]
}

// In "Variation / 5, 7 at 2", the 5 is a move.
fn wraps_onto_footnote(text: Str, name: Span) -> Bool {
  line_end = text.find_or_end('\n')
  name.end > line_end
    and footnotes_among_clauses(sentences.split(text[line_end..])[0]) is some([_, ..])
}

// Whether punctuation comes next, or else the end of a first line that no commentary runs on from.
fn is_clause_end(before: Str, after: Str) -> Bool {
  line = after.cut('\n').0
  if not line.is_blank() { return phrases.split(line)[0].is_empty() }
  closed_first_line(before + after) is not none or not has_commentary(sentences.split(after)[0])
}

// A clause in brackets overrules one outside them, which may be commentary.
fn Heading.add_clauses(edit self, clauses: [Clause], in_brackets: [Clause]) {
  preferred = clauses.filter(clause => in_brackets.has(clause))
  var settled = Map<Text, Clause>()
  for clause in clauses {
    rivals = preferred.filter(other => topic(other) == topic(clause))
    if not rivals.is_empty() and not rivals.has(clause) { continue }
    if settled.get_or_insert(topic(clause), clause) != clause { @dispute = "{topic(clause)}" }
    match clause {
      :variation => @kind = :variation
      :first_player(color) => @first_player = color
      :range(range) => @range = range
      :choice(choice) => @choice = choice
    }
  }
}

// "After move 4" may choose a position, but it's also how commentary on a diagram's own moves
// begins.
fn is_remark(words: [Text]) -> Bool { parse_clause(words) is some(:choice(:after_move(_, none))) }

// So it counts only in a sentence, a pair of brackets or a closed first line that has no
// commentary.
fn chosen_by_remarks(body: Str, closed_line: Str?) -> List<List<Text>> {
  first_line = names.after_opening(closed_line else "")
  parts = sentences.split(body) + phrases.bracketed(body) + [first_line[..]]
  parts
    .filter(part => not has_commentary(part))
    .flat_map(part => phrases.split(part))
    .filter(words => is_remark(words))
}

// Words that a footnote may have, such as "Ko", are commentary if there's no footnote.
fn has_commentary(text: Str) -> Bool {
  not phrases.split(text).all(words => words.is_empty() or parse_clause(words) is not none)
    and footnotes_among_clauses(text) is not some([_, ..])
}

// Returns none if the text has anything else.
fn footnotes_among_clauses(text: Str) -> List<Footnote>? {
  rest = sentences.split(text).map(sentence => take_out_clauses(sentence).1).join("")
  footnotes.parse_all(rest.split_in(list_ends))
}

// Returns the first line, unless its sentence plainly goes on.
fn closed_first_line(text: Str) -> Str? {
  [first, next, ..] = text.lines() else return none
  ending = phrases.plain_dashes(first).trim().lower_ascii()
  breaks_off = [",", ";", ":", "-", "black", "white"].any(end => ending.ends_with(end))
  if breaks_off or wraps(first, next) { none } else { first }
}

// Whether the next line begins with a small letter, or finishes a name, as in "Variation / A".
fn wraps(line: Str, next: Str) -> Bool {
  label = phrases.parts(next)[0].text.words().first() else return false
  is_name = line.trim().ends_with("Variation") and names.parse("variation", label) is not none
  is_name or label[0] is 'a'..='z'
}

// The clauses after the name. One that ends a closed first line doesn't run on into the next.
fn stated_clauses(text: Str, closed_line: Str?) -> List<List<Text>> {
  var clauses = clauses_after_name(text)
  on_line = clauses_after_name(closed_line else return clauses)
  last = on_line.size - 1
  if parse_clause(on_line[last]) is not none { clauses[last] = on_line[last] }
  clauses
}

fn clauses_after_name(text: Str) -> List<List<Text>> {
  clauses = phrases.split(text)
  [copy clauses[0][min(2, clauses[0].size)..]] + clauses[1..]
}

// Commentary on the next line mustn't turn a variation into the game, or swap the colors. Below
// the first line, other clauses need punctuation, since "After move 12 / Black is ahead" is only a
// sentence that wraps.
fn closed_by_later_lines(lines: [Str]) -> List<List<Text>> {
  var closed = List<List<Text>>()
  for index in 2..lines.size {
    // A line's first clause may have begun on the line above.
    [_, .., words] = phrases.split(lines[index - 1]) else continue
    if parse_clause(words) is some(:variation | :first_player(_))
        and not wraps(lines[index - 1], lines[index]) {
      closed.push(words)
    }
  }

  closed
}

// A closed first line sets apart no other clause on the next, where "After Diagram 1, Black would
// be ahead" is only commentary.
fn lone_variation(text: Str, closed_line: Str?) -> List<List<Text>> {
  if closed_line is none { return [] }
  clauses = phrases.split(text.lines()[1]).filter(words => not words.is_empty())
  if clauses is [["variation"]] { clauses } else { [] }
}

// Only a whole clause counts, so "the 3-4 point" isn't a range, and a figure of "the avalanche
// variation" is still the game.
fn parse_clause(clause: [Text]) -> Clause? {
  words = if clause is ["-", ..] { clause[1..] } else { clause }
  if words is ["variation"] | ["a", "variation"] { return :variation }
  if words is [color, "first"] | [color, "to", "play" | "move"] {
    return :first_player(try Color.from_name(color))
  }

  if parse_range(words) is some(range) { return :range(range) }
  :choice(try parse_choice(words))
}

fn parse_range(words: [Text]) -> Range? {
  [from, "-" | "to", to] =
    (if words is ["moves", ..] { words[1..] } else { words }) else return none
  range = Range { first: try parse_number(from), last: try parse_number(to) }
  if 1 <= range.first <= range.last { range } else { none }
}

fn parse_choice(words: [Text]) -> Choice? {
  match words.filter(word => word is not "move" | "black" | "white") {
    ["from", "the", "start"] => :start
    ["after", number] => :after_move(try parse_number(number), none)
    ["after", kind, label] => :after_diagram((try names.parse(kind, label)).text)
    ["after", number, "of" | "in", kind, label] =>
      :after_move(try parse_number(number), (try names.parse(kind, label)).text)
    else => none
  }
}

// Footnotes count if their sentence has no commentary, or if they fill a pair of brackets that's on
// the first line or isn't amid commentary. Also returns the clauses of those sentences, since a
// line of footnotes sets one apart.
fn notes_in(text: Str, first_line_end: Size) -> (Notes, List<List<Text>>) {
  asides = asides_in(text)
  outside = blanked(text, asides)
  var found = Set<Footnote>(), suggested = List<Aside>()
  for aside in asides {
    if aside.start > first_line_end and is_amid_commentary(outside, aside) {
      suggested.push(aside)
    } else {
      found.extend(aside.footnotes)
    }
  }

  var mentioned = List<Mention>(), beside = List<List<Text>>()
  for sentence in sentences.split(as_commentary(text, suggested)) {
    in_sentence = footnotes_among_clauses(sentence) else {
      mentioned.append(mentions.find(sentence))
      continue
    }

    found.extend(in_sentence)
    if not in_sentence.is_empty() { beside.append(take_out_clauses(sentence).0) }
  }

  (Notes { footnotes: found.keys(), mentions: mentioned }, beside)
}

// Footnotes that fill a pair of brackets. A stop at their end is left out, since it ends the
// sentence around them too.
data Aside { start: Size, end: Size, footnotes: List<Footnote> }

fn asides_in(text: Str) -> List<Aside> {
  phrases.bracket_spans(text).filter_map(span => {
    (start, end) = (span.start, span.end)
    inside = text[start..end].trim_end().trim_suffix(".").trim_suffix("!")
    found = try footnotes.parse_all(sentences.split(inside))
    if found.is_empty() {
      none
    } else {
      Aside { start, end: start + inside.size, footnotes: found }
    }
  })
}

// The text with spaces in place of the asides.
fn blanked(text: Str, asides: [Aside]) -> Text {
  var bytes = copy text.bytes
  for aside in asides { bytes[aside.start..aside.end].fill(' ') }
  bytes.into_text() else panic("only whole words are replaced")
}

// Whether its sentence has more than clauses on its line. Outside brackets, footnotes and "after
// move 4" count as more, since they're commentary if the sentence has any.
fn is_amid_commentary(outside: Str, aside: Aside) -> Bool {
  (before, after) = (outside[..aside.start], outside[aside.end..])
  line_start = before.find_last('\n').map(at => at + 1) else 0
  leading = sentences.split(before[line_start..])
  trailing = sentences.split(after.cut('\n').0)
  line = "{leading[leading.size - 1]}{trailing[0]}"
  in_brackets = phrases.bracketed(line).flat_map(part => phrases.split(part))
  footnotes_among_clauses(line) is not some([])
    or phrases.split(line).any(words => is_remark(words) and not in_brackets.has(words))
}

// Makes each aside part of the sentence around it, in the round brackets that a mention may have.
fn as_commentary(text: Str, asides: [Aside]) -> Text {
  var bytes = copy text.bytes
  for aside in asides {
    bytes[aside.start - 1] = '('
    if bytes[aside.end] == ']' { bytes[aside.end] = ')' }
    for edit byte in bytes[aside.start..aside.end] {
      if byte is '.' | '!' { byte = ';' }
    }
  }

  bytes.into_text() else panic("only punctuation is replaced")
}

// A list of moves doesn't run past these, so "(1996) 5 at 2" has no move 1996.
const list_ends = ascii_set(":()[]")
const commas = ascii_set(",;")
const padding = ascii_set(" \t\n-")

// Returns a sentence's heading clauses, and the text that's left.
fn take_out_clauses(sentence: Str) -> (List<List<Text>>, Text) {
  var clauses = List<List<Text>>(), rest = ""
  for list in sentence.split_in(list_ends) {
    for part in list.split_in(commas) {
      // A dash that isn't in a clause, as it is in "21 - 25", does the work of a colon.
      divided = part.replace(" - ", "\n:\n")
      pieces: List<Str> = if listed_clause(part) is none { divided.lines() } else { [part] }
      for piece in pieces {
        match listed_clause(piece) {
          some(clause) => clauses.push(clause)
          none => rest.add("{piece.trim_chars(padding)},")
        }
      }
    }

    rest.add(":")
  }

  (clauses, rest)
}

// Returns the words of a clause that README.md lists. "After White 4" isn't one, so the
// "Black 5 at b" that follows it is commentary.
fn listed_clause(text: Str) -> List<Text>? {
  [words] = phrases.split(text.trim_chars(padding)) else return none
  is_listed = parse_clause(words) is not none and (words.has("move") or not is_remark(words))
  if is_listed { words } else { none }
}
