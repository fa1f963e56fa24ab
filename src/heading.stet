// Reads a diagram's heading, such as "Diagram 3 (21-25): White first, after move 20 of Figure 2".
import unicode
import ./board { Color }
import ./footnotes { Footnote }
import ./grid { parse_number }
import ./kinds { Kind }
import ./mentions { Mention }
import ./notes { Notes }
import ./sentences

pub data Range { first: Size, last: Size }

pub fn Range.has(self, number: Int) -> Bool { @first <= number <= @last }

// The editor's choice of the position that a diagram continues.
pub type Choice = start | after_move(number: Int, diagram: Text?) | after_diagram(Text)

type Clause = variation | first_player(Color) | range(Range) | choice(Choice)

table topic(clause: Clause) -> Str {
  :variation       => "kind"
  :first_player(_) => "first player"
  :range(_)        => "range"
  :choice(_)       => "position"
}

pub data Heading {
  name: Text,
  caption: Text,
  kind: Kind,
  range: Range? = none,
  first_player: Color? = none,
  choice: Choice? = none,
  notes: Notes = Notes {},

  // What two of its clauses disagree on, such as "range".
  dispute: Text? = none,
}

// A grid with no heading is named by its place in the text. A title such as "Variation II" in the
// paragraph above it isn't a name, but still keeps it from passing for the game.
pub fn untitled(ordinal: Int, paragraph: [Str]) -> Heading {
  name = "{Kind.grid.title} {ordinal}"
  titled = paragraph.filter_map(line => opening_kind(line))
  kind: Kind = if titled.has(:variation) {
    :variation
  } else if titled.has(:diagram) {
    :diagram
  } else {
    :grid
  }

  Heading { name, caption: name, kind }
}

// The kind that a line's first word names, if it has a capital.
fn opening_kind(line: Str) -> Kind? {
  start = try line.bytes.find_in(letters)
  if line[start] is 'a'..='z' { return none }
  kinds.parse(line[start..line.bytes.skip(start, letters)].lower_ascii())
}

// Returns none unless the text begins with a name such as "Figure 2". It may have several lines.
pub fn parse(printed: Str) -> Heading? {
  [kind_word, label, ..] = try clauses_of(printed).first() else return none
  (kind, name) = try parse_name(kind_word, label)
  text = with_unnamed_variations(printed)
  body = after_name(text)
  (notes, beside_notes) = notes_in(body, after_name(text.trim().cut('\n').0).size)
  closed_line = closed_first_line(text)
  stated = stated_clauses(text, closed_line).filter(words => not is_remark(words))
    + chosen_by_remarks(body, closed_line)
    + beside_notes
    + closed_by_later_lines(text.lines())
    + lone_variation(text, closed_line)

  var heading = Heading { name, caption: printed.trim().replace("\n", " "), kind, notes }
  heading.add_clauses(
    stated.filter_map(words => parse_clause(words)),
    bracketed(body).flat_map(part => clauses_of(part)).filter_map(words => parse_clause(words)),
  )
  heading
}

// Turns "Variation A" into "variation", if it's a clause on the first line. After commentary, it
// only points to another diagram.
fn with_unnamed_variations(text: Str) -> Text {
  var reworded = "", done = 0
  for (start, end) in variation_names(text) {
    // One that doesn't begin its clause may still be no commentary, as in "after Variation A".
    before = reworded + text[done..start]
    is_clause = clauses_after_name(before).last() is some([] | ["-"])
    so_far = before + if is_clause { "variation" } else { text[start..end] }
    if has_commentary(after_name(so_far)) or not is_clause_end(so_far, text[end..]) { break }
    reworded = so_far
    done = end
  }

  reworded + text[done..]
}

// Returns where each one that begins on the first line starts and ends, but not the heading's own.
fn variation_names(text: Str) -> List<(Size, Size)> {
  lower = text.lower_ascii()
  line_end = text.find_or_end('\n')
  var found = List<(Size, Size)>()
  for start in lower.bytes.skip(0, gap_bytes) + 1..line_end {
    if lower[start - 1].is_letter() or not lower.bytes[start..].starts_with("var") { continue }
    kind_end = lower.bytes.skip(start, letters)
    label_start = lower.bytes.skip(kind_end, gap_bytes)
    if label_start == kind_end { continue }
    end = word_end(lower, label_start)

    // In "Variation / 5, 7 at 2", the 5 is a move.
    if end > line_end
        and footnotes_among_clauses(sentences.split(text[line_end..])[0]) is some([_, ..]) {
      continue
    }

    if clauses_of(text[start..end]) is [[kind_word, label]]
        and parse_name(kind_word, label) is some((:variation, _)) {
      found.push((start, end))
    }
  }

  found
}

fn word_end(text: Str, start: Size) -> Size {
  for (offset, char) in unicode.char_indices(text[start..]) {
    at = start + offset
    if char.is_space() or char is '-' | '–' | '—' or ends_clause(text, at) { return at }
  }

  text.size
}

// Whether punctuation comes next, or else the end of a first line that no commentary runs on from.
fn is_clause_end(before: Str, after: Str) -> Bool {
  line = after.cut('\n').0
  if not line.is_blank() { return clauses_of(line)[0].is_empty() }
  closed_first_line(before + after) is not none or not has_commentary(sentences.split(after)[0])
}

// A clause in brackets overrules one outside them, which may be commentary.
fn Heading.add_clauses(edit self, clauses: [Clause], in_brackets: [Clause]) {
  preferred = clauses.filter(clause => in_brackets.has(clause))
  var settled = Map<Text, Clause>()
  for clause in clauses {
    rivals = preferred.filter(other => topic(other) == topic(clause))
    if not rivals.is_empty() and not rivals.has(clause) { continue }
    if settled.get_or_insert(topic(clause), clause) != clause { @dispute = "{topic(clause)}" }
    match clause {
      :variation => @kind = :variation
      :first_player(color) => @first_player = color
      :range(range) => @range = range
      :choice(choice) => @choice = choice
    }
  }
}

// "After move 4" may choose a position, but it's also how commentary on a diagram's own moves
// begins.
fn is_remark(words: [Text]) -> Bool { parse_clause(words) is some(:choice(:after_move(_, none))) }

// So it counts only in a sentence, a pair of brackets or a closed first line that has no
// commentary.
fn chosen_by_remarks(body: Str, closed_line: Str?) -> List<List<Text>> {
  first_line = after_name(closed_line else "")
  parts = sentences.split(body) + bracketed(body) + [first_line[..]]
  parts
    .filter(part => not has_commentary(part))
    .flat_map(part => clauses_of(part))
    .filter(words => is_remark(words))
}

// Words that a footnote may have, such as "Ko", are commentary if there's no footnote.
fn has_commentary(text: Str) -> Bool {
  not clauses_of(text).all(words => words.is_empty() or parse_clause(words) is not none)
    and footnotes_among_clauses(text) is not some([_, ..])
}

// Returns none if the text has anything else.
fn footnotes_among_clauses(text: Str) -> List<Footnote>? {
  rest = sentences.split(text).map(sentence => take_out_clauses(sentence).1).join("")
  footnotes.parse_all(rest.split_in(list_ends))
}

// Returns the first line, unless its sentence plainly goes on.
fn closed_first_line(text: Str) -> Str? {
  [first, next, ..] = text.lines() else return none
  ending = plain_dashes(first).trim().lower_ascii()
  breaks_off = [",", ";", ":", "-", "black", "white"].any(end => ending.ends_with(end))
  if breaks_off or wraps(first, next) { none } else { first }
}

// Whether the next line begins with a small letter, or finishes a name, as in "Variation / A".
fn wraps(line: Str, next: Str) -> Bool {
  label = next.split_in(clause_ends).first()?.words().first() else return false
  is_name = line.trim().ends_with("Variation") and parse_name("variation", label) is not none
  is_name or label[0] is 'a'..='z'
}

// The clauses after the name. One that ends a closed first line doesn't run on into the next.
fn stated_clauses(text: Str, closed_line: Str?) -> List<List<Text>> {
  var clauses = clauses_after_name(text)
  on_line = clauses_after_name(closed_line else return clauses)
  last = on_line.size - 1
  if parse_clause(on_line[last]) is not none { clauses[last] = on_line[last] }
  clauses
}

fn clauses_after_name(text: Str) -> List<List<Text>> {
  clauses = clauses_of(text)
  [copy clauses[0][min(2, clauses[0].size)..]] + clauses[1..]
}

// Commentary on the next line mustn't turn a variation into the game, or swap the colors. Below
// the first line, other clauses need punctuation, since "After move 12 / Black is ahead" is only a
// sentence that wraps.
fn closed_by_later_lines(lines: [Str]) -> List<List<Text>> {
  var closed = List<List<Text>>()
  for index in 2..lines.size {
    // A line's first clause may have begun on the line above.
    [_, .., words] = clauses_of(lines[index - 1]) else continue
    if parse_clause(words) is some(:variation | :first_player(_))
        and not wraps(lines[index - 1], lines[index]) {
      closed.push(words)
    }
  }

  closed
}

// A closed first line sets apart no other clause on the next, where "After Diagram 1, Black would
// be ahead" is only commentary.
fn lone_variation(text: Str, closed_line: Str?) -> List<List<Text>> {
  if closed_line is none { return [] }
  clauses = clauses_of(text.lines()[1]).filter(words => not words.is_empty())
  if clauses is [["variation"]] { clauses } else { [] }
}

// Tells a heading from prose that opens with a name, as in "Figure 2 shows the ko".
pub fn is_plainly_heading(line: Str) -> Bool {
  parse(line) is not none and clauses_of(line)[0] is [_, _] | [_, _, "-", ..]
}

// Whether the line begins with a name that's alone on it, or is followed by any punctuation.
pub fn is_set_apart(line: Str) -> Bool {
  if parse(line) is none { return false }
  [_, label, next, ..] = clauses_of(line)[0] else return true
  [label.chars.last(), next.chars.first()].any(
    neighbor => neighbor is some(char) and unicode.is_punctuation_or_symbol(char)
  )
}

const clause_ends = ascii_set(":;,.!?()[]")

fn plain_dashes(text: Str) -> Text {
  text.replace("–", "-").replace("--", " - ").replace("—", ",")
}

// Splits text into clauses, each a list of lower-case words.
fn clauses_of(text: Str) -> List<List<Text>> {
  plain = plain_dashes(text).lower_ascii()
  var clauses = List<List<Text>>(), start = 0
  for at in 0..=plain.size {
    if at < plain.size and not ends_clause(plain, at) { continue }
    clauses.append(split_at_dashes(plain[start..at]))
    start = at + 1
  }

  clauses
}

// The stop in "Dia. 2" doesn't, and nor does the one in "Diagram 2.1".
fn ends_clause(text: Str, at: Size) -> Bool {
  if text[at] != '.' { return clause_ends.has(text[at]) }
  before = text[..at].bytes
  word_start = before.find_last_where(byte => not byte.is_letter()).map(last => last + 1) else 0
  not kinds.short_forms.any(short => before[word_start..] == short.bytes)
    and not sentences.is_decimal_point(text, at)
}

// A dash that stands alone ends a clause, unless it's in a range such as "21 - 25". In a clause,
// a dash or a hyphen is a word.
fn split_at_dashes(text: Str) -> List<List<Text>> {
  var clauses = List<List<Text>>()
  for words in text.words().list().split_where(word => word == "-") {
    var spaced = words.join(" ").replace("-", " - ")
    for short in kinds.short_forms { spaced = spaced.replace("{short}.", "{short} ") }
    clause = spaced.words().map(word => "{word}")
    is_range = clause is [to]
      and parse_number(to) is not none
      and clauses.last() is some([.., from])
      and parse_number(from) is not none
    if is_range { clauses[clauses.size - 1].extend(["-", clause[0]]) } else { clauses.push(clause) }
  }

  clauses
}

pub fn parse_name(kind_word: Str, label: Str) -> (Kind, Text)? {
  kind = try kinds.parse(kind_word)
  is_label = label[0].is_digit() or (label.cut('#').0.size == 1 and label[0].is_letter())
  if is_label { (kind, "{kind.title} {label.upper_ascii()}") } else { none }
}

// Only a whole clause counts, so "the 3-4 point" isn't a range, and a figure of "the avalanche
// variation" is still the game.
fn parse_clause(clause: [Text]) -> Clause? {
  words = if clause is ["-", ..] { clause[1..] } else { clause }
  if words is ["variation"] | ["a", "variation"] { return :variation }
  if words is [color, "first"] | [color, "to", "play" | "move"] {
    return :first_player(try Color.from_name(color))
  }

  if parse_range(words) is some(range) { return :range(range) }
  :choice(try parse_choice(words))
}

fn parse_range(words: [Text]) -> Range? {
  [from, "-" | "to", to] =
    (if words is ["moves", ..] { words[1..] } else { words }) else return none
  range = Range { first: try parse_number(from), last: try parse_number(to) }
  if 1 <= range.first <= range.last { range } else { none }
}

fn parse_choice(words: [Text]) -> Choice? {
  match words.filter(word => word is not "move" | "black" | "white") {
    ["from", "the", "start"] => :start
    ["after", number] => :after_move(try parse_number(number), none)
    ["after", kind, label] => :after_diagram((try parse_name(kind, label)).1)
    ["after", number, "of" | "in", kind, label] =>
      :after_move(try parse_number(number), (try parse_name(kind, label)).1)
    else => none
  }
}

const letters = ascii_set_where(byte => byte.is_letter())
const label_bytes = ascii_set_where(byte => byte.is_letter() or byte.is_digit() or byte == '#')
const sublabel_bytes = ascii_set("0123456789.-/'")  // As in "Diagram 2.1".
const gap_bytes = ascii_set(" \t\n.:;,-")

// What follows the name that the text begins with, and the punctuation after it.
fn after_name(text: Str) -> Text {
  plain = plain_dashes(text.trim())
  var at = 0
  for set in [letters, gap_bytes, label_bytes, sublabel_bytes] { at = plain.bytes.skip(at, set) }

  if at > 0 and plain[at - 1].is_digit() { at = plain.bytes.skip(at, letters) }  // As in "2.1a".
  plain[plain.bytes.skip(at, gap_bytes)..]
}

// Footnotes count if their sentence has no commentary, or if they fill a pair of brackets that's on
// the first line or isn't amid commentary. Also returns the clauses of those sentences, since a
// line of footnotes sets one apart.
fn notes_in(text: Str, first_line_end: Size) -> (Notes, List<List<Text>>) {
  asides = asides_in(text)
  outside = blanked(text, asides)
  var found = Set<Footnote>(), suggested = List<Aside>()
  for aside in asides {
    if aside.start > first_line_end and is_amid_commentary(outside, aside) {
      suggested.push(aside)
    } else {
      found.extend(aside.footnotes)
    }
  }

  var mentioned = List<Mention>(), beside = List<List<Text>>()
  for sentence in sentences.split(as_commentary(text, suggested)) {
    in_sentence = footnotes_among_clauses(sentence) else {
      mentioned.append(mentions.find(sentence))
      continue
    }

    found.extend(in_sentence)
    if not in_sentence.is_empty() { beside.append(take_out_clauses(sentence).0) }
  }

  (Notes { footnotes: found.keys(), mentions: mentioned }, beside)
}

// Footnotes that fill a pair of brackets. A stop at their end is left out, since it ends the
// sentence around them too.
data Aside { start: Size, end: Size, footnotes: List<Footnote> }

fn asides_in(text: Str) -> List<Aside> {
  bracket_spans(text).filter_map(((start, end)) => {
    inside = text[start..end].trim_end().trim_suffix(".").trim_suffix("!")
    found = try footnotes.parse_all(sentences.split(inside))
    if found.is_empty() {
      none
    } else {
      Aside { start, end: start + inside.size, footnotes: found }
    }
  })
}

// The text with spaces in place of the asides.
fn blanked(text: Str, asides: [Aside]) -> Text {
  var bytes = copy text.bytes
  for aside in asides { bytes[aside.start..aside.end].fill(' ') }
  bytes.into_text() else panic("only whole words are replaced")
}

// Whether its sentence has more than clauses on its line. Outside brackets, footnotes and "after
// move 4" count as more, since they're commentary if the sentence has any.
fn is_amid_commentary(outside: Str, aside: Aside) -> Bool {
  (before, after) = (outside[..aside.start], outside[aside.end..])
  line_start = before.find_last('\n').map(at => at + 1) else 0
  leading = sentences.split(before[line_start..])
  trailing = sentences.split(after.cut('\n').0)
  line = "{leading[leading.size - 1]}{trailing[0]}"
  in_brackets = bracketed(line).flat_map(part => clauses_of(part))
  footnotes_among_clauses(line) is not some([])
    or clauses_of(line).any(words => is_remark(words) and not in_brackets.has(words))
}

// Makes each aside part of the sentence around it, in the round brackets that a mention may have.
fn as_commentary(text: Str, asides: [Aside]) -> Text {
  var bytes = copy text.bytes
  for aside in asides {
    bytes[aside.start - 1] = '('
    if bytes[aside.end] == ']' { bytes[aside.end] = ')' }
    for edit byte in bytes[aside.start..aside.end] {
      if byte is '.' | '!' { byte = ';' }
    }
  }

  bytes.into_text() else panic("only punctuation is replaced")
}

// Returns what's inside each pair of brackets.
fn bracketed(text: Str) -> List<Str> { bracket_spans(text).map(((start, end)) => text[start..end]) }

// Returns where each of those starts and ends.
fn bracket_spans(text: Str) -> List<(Size, Size)> {
  var found = List<(Size, Size)>(), starts = List<Size>()
  for at, byte in text.bytes {
    if byte is '(' | '[' { starts.push(at + 1) }
    if byte is ')' | ']' and starts.pop() is some(start) { found.push((start, at)) }
  }

  found
}

// A list of moves doesn't run past these, so "(1996) 5 at 2" has no move 1996.
const list_ends = ascii_set(":()[]")
const commas = ascii_set(",;")
const padding = ascii_set(" \t\n-")

// Returns a sentence's heading clauses, and the text that's left.
fn take_out_clauses(sentence: Str) -> (List<List<Text>>, Text) {
  var clauses = List<List<Text>>(), rest = ""
  for list in sentence.split_in(list_ends) {
    for part in list.split_in(commas) {
      // A dash that isn't in a clause, as it is in "21 - 25", does the work of a colon.
      divided = part.replace(" - ", "\n:\n")
      pieces: List<Str> = if listed_clause(part) is none { divided.lines() } else { [part] }
      for piece in pieces {
        match listed_clause(piece) {
          some(clause) => clauses.push(clause)
          none => rest.add("{piece.trim_chars(padding)},")
        }
      }
    }

    rest.add(":")
  }

  (clauses, rest)
}

// Returns the words of a clause that README.md lists. "After White 4" isn't one, so the
// "Black 5 at b" that follows it is commentary.
fn listed_clause(text: Str) -> List<Text>? {
  [words] = clauses_of(text.trim_chars(padding)) else return none
  is_listed = parse_clause(words) is not none and (words.has("move") or not is_remark(words))
  if is_listed { words } else { none }
}
