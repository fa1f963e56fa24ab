// What a clause of a heading can say, and the words for it. heading.stet says when one counts.
import ./board { Color }
import ./grid { parse_number }
import ./names
import ./phrases

pub data Range { first: Size, last: Size }

pub fn Range.has(self, number: Int) -> Bool { @first <= number <= @last }

// The editor's choice of the position that a diagram continues.
pub type Choice = start | after_move(number: Int, diagram: Text?) | after_diagram(Text)

pub type Clause = variation | first_player(Color) | range(Range) | choice(Choice)

pub table topic(clause: Clause) -> Str {
  :variation       => "kind"
  :first_player(_) => "first player"
  :range(_)        => "range"
  :choice(_)       => "position"
}

// "After move 4" may choose a position, but it's also how commentary on a diagram's own moves
// begins.
pub fn Clause.is_remark(self) -> Bool { self is :choice(:after_move(_, none)) }

// Returns the clauses that the text's punctuation sets apart.
pub fn all_in(text: Str) -> List<Clause> { phrases.split(text).filter_map(words => parse(words)) }

// The same, for just the text in brackets.
pub fn in_brackets(text: Str) -> List<Clause> {
  phrases.bracketed(text).flat_map(inside => all_in(inside))
}

// Only a whole phrase is a clause, so "the 3-4 point" isn't a range, and a figure of "the avalanche
// variation" is still the game.
pub fn parse(phrase: [Text]) -> Clause? {
  words = if phrase is ["-", ..] { phrase[1..] } else { phrase }
  if words is ["variation"] | ["a", "variation"] { return :variation }
  if words is [color, "first"] | [color, "to", "play" | "move"] {
    return :first_player(try Color.from_name(color))
  }

  if parse_range(words) is some(range) { return :range(range) }
  :choice(try parse_choice(words))
}

fn parse_range(words: [Text]) -> Range? {
  [from, "-" | "to", to] =
    (if words is ["moves", ..] { words[1..] } else { words }) else return none
  range = Range { first: try parse_number(from), last: try parse_number(to) }
  if 1 <= range.first <= range.last { range } else { none }
}

fn parse_choice(words: [Text]) -> Choice? {
  match words.filter(word => word is not "move" | "black" | "white") {
    ["from", "the", "start"] => :start
    ["after", number] => :after_move(try parse_number(number), none)
    ["after", kind, label] => :after_diagram((try names.parse(kind, label)).text)
    ["after", number, "of" | "in", kind, label] =>
      :after_move(try parse_number(number), (try names.parse(kind, label)).text)
    else => none
  }
}
