// Reads a diagram's heading, such as "Diagram 3 (21-25): White first, after move 20 of Figure 2".
import ./board { Color }
import ./footnotes { Footnote }
import ./grid { parse_number }

pub table Kind | title: Str {
  figure       | "Figure"
  diagram      | "Diagram"
  variation    | "Variation"
  grid         | "Grid"
}

pub data Range { first: Int, last: Int }

// The editor's choice of the position that a diagram continues.
pub type Choice = start | after_move(number: Int, diagram: Text?) | after_diagram(Text)

pub data Heading {
  name: Text,
  caption: Text,
  kind: Kind,
  range: Range? = none,
  first_player: Color? = none,
  choice: Choice? = none,
  footnotes: List<Footnote> = [],
}

// A grid with no heading is named by its place in the text.
pub fn untitled(ordinal: Int) -> Heading {
  name = "{Kind.grid.title} {ordinal}"
  Heading { name, caption: name, kind: :grid }
}

// Returns none unless the text begins with a name such as "Figure 2".
pub fn parse(text: Str) -> Heading? {
  clauses = clauses_of(text)
  [kind_word, label, ..] = try clauses.first() else return none
  (kind, name) = try parse_name(kind_word, label)
  var heading = Heading { name, caption: text.trim(), kind, footnotes: footnotes_in(text) }
  heading.add_clause(clauses[0][2..])
  for clause in clauses[1..] { heading.add_clause(clause) }
  heading
}

// Tells a heading from prose that opens with a name, as in "Figure 2 shows the ko".
pub fn is_plainly_heading(line: Str) -> Bool {
  parse(line) is not none and clauses_of(line)[0] is [_, _] | [_, _, "-", ..]
}

const clause_ends = ascii_set(":;,.()")

// Splits text into clauses, each a list of lower-case words.
fn clauses_of(text: Str) -> List<List<Text>> {
  var plain = text.lower_ascii().replace("–", "-").replace("—", ",").replace("-", " - ")
  for short in ["fig", "dia", "diag", "var"] { plain = plain.replace("{short}.", "{short} ") }
  plain.split_in(clause_ends).map(clause => clause.words().map(word => "{word}"))
}

fn footnotes_in(text: Str) -> List<Footnote> {
  clauses = text.split_in(clause_ends).list()
  clauses.flat_map(clause => footnotes.parse_sentence(clause) else [])
}

fn parse_name(kind_word: Str, label: Str) -> (Kind, Text)? {
  kind: Kind = match kind_word {
    "figure" | "fig" => :figure
    "diagram" | "diag" | "dia" => :diagram
    "variation" | "var" => :variation
    "grid" => :grid
    else => return none
  }

  is_label = label[0].is_digit() or (label.cut('#').0.size == 1 and label[0].is_letter())
  if is_label { (kind, "{kind.title} {label.upper_ascii()}") } else { none }
}

// Only a whole clause counts, so "the 3-4 point" isn't a range, and a figure of "the avalanche
// variation" is still the game.
fn Heading.add_clause(edit self, clause: [Text]) {
  words = if clause is ["-", ..] { clause[1..] } else { clause }
  if words is ["variation"] | ["a", "variation"] { @kind = :variation }
  if words is [color, "first"] | [color, "to", "play" | "move"] {
    @first_player = Color.from_name(color) else @first_player
  }

  @range = parse_range(words) else @range
  @choice = parse_choice(words) else @choice
}

fn parse_range(words: [Text]) -> Range? {
  [from, "-" | "to", to] =
    (if words is ["moves", ..] { words[1..] } else { words }) else return none
  range = Range { first: try parse_number(from), last: try parse_number(to) }
  if 1 <= range.first <= range.last { range } else { none }
}

fn parse_choice(words: [Text]) -> Choice? {
  match words.filter(word => word is not "move" | "black" | "white") {
    ["from", "the", "start"] => :start
    ["after", number] => :after_move(try parse_number(number), none)
    ["after", kind, label] => :after_diagram((try parse_name(kind, label)).1)
    ["after", number, "of" | "in", kind, label] =>
      :after_move(try parse_number(number), (try parse_name(kind, label)).1)
    else => none
  }
}
