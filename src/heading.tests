pub fn heading_of(text: Str) -> Heading { parse(text) else panic("not a heading") }

pub fn footnoted(text: Str) -> List<Int> {
  heading_of(text).notes.footnotes.map(footnote => footnote.number).sorted()
}

fn meaning(text: Str) -> Heading { Heading { ..heading_of(text), caption: "", notes: Notes {} } }

expect heading_of(each("Figure 2", "FIG. 2: Ko", "Fig.2", "  fig 2 - Ko")).name == "Figure 2"
expect heading_of("Var. b").name == "Variation B"
expect parse(each("", "Figure", "Figure out the ladder", "See Figure 2")) is none

// Clauses and their punctuation

test "a range, the first player and a variation are read from their clauses" {
  heading = heading_of(
    each(
      "Dia. 3 (21-25): White first, a variation",
      "Diagram 3 - moves 21 to 25. White to play (variation)",
      "Variation 3: 21–25; white to move",
    )
  )
  expect heading.range == Range { first: 21, last: 25 }
  expect heading.first_player == :white and heading.kind == :variation
}

test "a clause's words inside a longer phrase mean nothing" {
  heading = heading_of("Figure 1: the 3-4 point, the avalanche variation, after 12 minutes")
  expect heading == Heading { name: "Figure 1", caption: heading.caption, kind: :figure }
}

test "a dash, square brackets and any stop set a clause apart" {
  text = each("Fig. 2 - Ko - variation", "Fig. 2 [variation]", "Fig. 2: As in India. Variation")
  expect heading_of(text).kind == :variation
  expect heading_of("Figure 1: White to play!").first_player == :white
}

test "a clause means the same whatever punctuation sets it apart" {
  clause = each("variation", "White to play", "21-25", "moves 21 - 25", "after move 4 of Fig. 1")
  prose = each("the 3-4 point", "as in India")
  marks = [": ", "; ", ", ", ". ", "! ", "? ", " - ", " – ", "—", "--"]
  (before, after) = (marks[each(0..marks.size)], marks[each(0..marks.size)])
  expected = meaning("Figure 2 ({clause})")
  expect expected != meaning("Figure 2")
  for text in [
    "Figure 2{before}{clause}{after}{prose}",
    "Figure 2: {prose}{before}{clause}{after}",
    "Figure 2{before}{prose} [{clause}] {prose}",
  ] {
    expect (text, meaning(text)) == (text, expected)
  }
}

// The ends of lines

test "any clause that ends the first line means what it does in brackets" {
  clause = each(
    "variation",
    "White first",
    "21-25",
    "moves 21 to 25",
    "from the start",
    "after Dia. 2",
    "after move 4 of Fig. 1",
    "after move 4",
    "after White 4",
  )
  name = each("Figure 2 ", "Figure 2, ", "Fig. 2 - ", "Figure 2: ")
  prose = each("White attacks.", "Black, though, lives.", "4 is bad", "In Dia. 3, she lives.")
  text = "{name}{clause}\n{prose}"
  expect (text, meaning(text)) == (text, meaning("Figure 2 ({clause})"))
}

test "no range or position is closed by a later line's end, or before a small letter" {
  clause = each("21-25", "from the start", "after Dia. 2", "after White 4")
  text = each("Figure 2, {clause}\nor so, she lives.", "Figure 2\nKo, {clause}\nWhite attacks.")
  expect (text, meaning(text)) == (text, meaning("Figure 2"))
}

test "a first line that breaks off isn't closed" {
  text = "Dia. 1: After White 4{each(",", ";", ":", " -", "—", " Black")}\n5 is forced."
  expect (text, heading_of(text).choice) == (text, none)
}

test "a line of footnotes doesn't hide the clause above it" {
  heading = heading_of("Figure 2, variation\n5 at 2\nWhite first")
  expect heading.kind == :variation and heading.first_player == :white
  expect heading.notes.footnotes.size == 1
  expect heading_of("Figure 2: the avalanche\nvariation").kind == :figure
}

test "commentary that starts on the next line doesn't hide the clause above it" {
  prose = each("White tries a ko.", "B4 passes would be better.", "4 is bad", "A ko follows.")
  expect heading_of("{each("Figure 2,", "Fig. 2 -", "Fig. 2: Ko,")} variation\n{prose}").kind
    == :variation
  expect heading_of("Figure 2: Ko\n(1-4) White to play\n{prose}").first_player == :white
}

test "a sentence or a name that only wraps at a line's end has no clause" {
  heading = heading_of(
    each(
      "Figure 2: the avalanche variation\nWhite tries a ko.",
      "Figure 2: the avalanche\nvariation\nWhite tries a ko.",
      "Figure 2: Ko, a variation\nof the last game's.",
      "Figure 2: Ko. Variation\nA shows why.",
      "Figure 2: Ko. White first\ntakes the corner.",
    )
  )
  expect heading.kind == :figure and heading.first_player is none
}

test "\"Variation\" alone under a closed first line marks a variation, and changes nothing else" {
  first =
    each("Figure 2", "Figure 2, moves 4-5", "Fig. 2: Ko", "Fig. 2, after move 3", "Dia. 2 (4-5)")
  word = each("Variation", "VARIATION", "Variation.")
  rest = each("", "\n", "\nWhite resists.", "\nA ko follows.")
  text = "{first}\n{word}{rest}"
  expect (text, meaning(text)) == (text, Heading { ..meaning(first), kind: :variation })
}

test "only a lone \"Variation\" is set apart by the end of the line above it" {
  text = each(
    "Figure 2, moves 4-5\nWhite first",
    "Figure 2, moves 4-5\nAfter Diagram 1",
    "Figure 2, moves 4-5\nA variation",
    "Figure 2, moves 4-5\nVariation play is rare.",
    "Figure 2, moves 4-5\nVariation, she says, is good.",
    "Figure 2, moves 4-5\nWhite attacks\nVariation",
    "Figure 2, moves 4-5: Ann as White\nVariation",
  )
  expect (text, meaning(text)) == (text, meaning("Figure 2 (4-5)"))
}

// Choosing a position

test "the editor can choose a position" {
  expect heading_of("Dia. 3, after move 20 of Fig. 2").choice == :after_move(20, "Figure 2")
  expect heading_of(each("Dia. 3: after White 20", "Dia. 3: Ko (after 20)")).choice
    == :after_move(20, none)
  expect heading_of("Dia. 3 (after Dia. 2)").choice == :after_diagram("Diagram 2")
  expect heading_of("Dia. 3 (after Var. A#2)").choice == :after_diagram("Variation A#2")
  expect heading_of("Dia. 3, from the start").choice == :start
}

test "a choice of Diagram 2.2 isn't a choice of Diagram 2.1" {
  expect heading_of("Dia. 3 (after Dia. 2.2)").choice != :after_diagram(heading_of("Dia. 2.1").name)
}

test "a heading chooses the diagram that it names, and no other" {
  labels = ["2", "2a", "2.1", "2.2", "2.10", "2.1.1", "21", "A"]
  (chosen, other) = (labels[each(0..labels.size)], labels[each(0..labels.size)])
  name = heading_of("Dia. {other}{each("", ".", ". 5 at 2", ": Ko")}").name
  is_same = chosen == other
  expect (heading_of("Dia. 3, after Dia. {chosen}.").choice == :after_diagram(name)) == is_same
  expect (heading_of("Dia. 3 (after move 4 of Diagram {chosen})").choice == :after_move(4, name))
    == is_same
}

test "commentary on a diagram's own move doesn't choose its position" {
  expect heading_of("Dia. 1: Black extends. After Black 3, she is safe.").choice is none
}

test "a move with no diagram's name chooses a position only away from commentary" {
  clause = each("after move 4", "after White 4", "after 4", "after Black move 4")
  (pattern, chooses) = each(
    ("Dia. 1, %", true),
    ("Dia. 1 (5-6): White first, %", true),
    ("Dia. 1: Ko. %. Black lives.", true),
    ("Dia. 1: Black lives (%), just", true),
    ("Dia. 1: Ko\nBlack lives [variation, %].", true),
    ("Dia. 1, %, White first\nBlack lives.", true),
    ("Dia. 1, % (5-6)\nBlack lives.", true),
    ("Dia. 1, %, Black lives", false),
    ("Dia. 1: Ko, %", false),
    ("Dia. 1 (%, Black lives)", false),
    ("Dia. 1, % (Black lives)", false),
    ("Dia. 1 (5-6)\n%, Black lives.", false),
    ("Dia. 1: Black lives, %\nWhite resigns.", false),
    ("Dia. 1, %, Black lives\nWhite resigns.", false),
    ("Dia. 1, %,\nBlack lives.", false),
    ("Dia. 1, %, White first\nplays safe.", false),
  )
  text = pattern.replace("%", clause)
  expected: Choice? = if chooses { :after_move(4, none) } else { none }
  expect (text, heading_of(text).choice) == (text, expected)

  // One that names its diagram only has to be set apart.
  named = pattern.replace("%", "{clause} of Fig. 1")
  expect (named, heading_of(named).choice) == (named, :after_move(4, "Figure 1"))
}

test "footnotes beside \"after move 4\" aren't commentary" {
  text = each(
    "Dia. 1, after move 4: 5 at 2",
    "Dia. 1: Black lives (after move 4, 5 at 2)",
    "Dia. 1, after move 4 (5 at 2)\nBlack lives.",
  )
  expect (text, heading_of(text).choice) == (text, :after_move(4, none))
}

// A Variation's name

// The "%" in the pattern is replaced by a name and by the bare word, which have to mean the same.
fn check_as_variation(pattern: Str, label: Str, bare: Str = "variation") {
  (text, plain) = (pattern.replace("%", label), pattern.replace("%", bare))
  expect (text, heading_of(text).kind) == (text, :variation)
  expect heading_of(text).caption == text.replace("\n", " ")
  expect (text, meaning(text), footnoted(text)) == (text, meaning(plain), footnoted(plain))
}

test "a Variation's name in brackets does all that \"(variation)\" does" {
  label = each("(Variation A)", "[Variation 2]", "(Var. b)", "( VARIATION 2.1 )", "(Var.1.)")
  pattern = each(
    "Figure 2 %",
    "Fig.2%: White resists",
    "Dia. 2 (4-5), White first %\nwhich fails.",
    "Figure 2, after move 3 % (Variation C)",
    "Figure 2 %, after White 3\nWhite resists.",
    "Figure 2 (5 at 2) %\n6 at 1",
    "Figure 2 %\nWhite resists. 6 at 1",
  )
  check_as_variation(pattern, label, bare: "(variation)")
}

test "a Variation's name does all that the bare word does, however it's set apart" {
  label = each("Variation A", "Var. 2.1", "VARIATION 1#2")
  before = each(" ", ": ", "; ", ",", ". ", "! ", "? ", " - ", " – ", "–", "—", "--", " (4-5) ")
  for after in ["", ".", ": Ko", ", 6 at 1", "!", "?", " - Ko", " – Ko", "—Ko", "--Ko", " [4-5]"] {
    check_as_variation("Figure 2{before}%{after}", label)
  }
}

test "a Variation's name counts among clauses and footnotes, or ending a closed first line" {
  pattern = each(
    "Figure 2 (moves 4-5, %)",
    "Figure 2 [%; White first]",
    "Figure 2 (%, Variation B)",
    "Figure 2, after Variation B, %",
    "Figure 2, after move 3, %",
    "Figure 2: 5 at 2, %, 6 at 1",
    "Figure 2: %\nWhite resists.",
    "Figure 2: %\n5 at 2",
    "Figure 2: %\nmove 5 at 2",
    "Figure 2: %,\nwhich fails.",
  )
  check_as_variation(pattern, each("Variation A", "Var.1", "Variation\nB"))
}

expect footnoted("Figure 2: Variation\n5, 7 at 2") == [5, 7]

expect heading_of("Figure 2: Variation 1Variation\n5, 7 at 2").kind == :variation

expect heading_of("Figure 2 (Variation\n5)").kind == :variation

test "no part of a diagram's own number is taken for commentary" {
  name = "Figure {each("2", "2a", "2.1", "2.1a", "2-1", "2-1a", "2/3", "2'", "A#2")}"
  check_as_variation(each("{name} (%)", "{name}: %", "{name} - %"), "Variation A")
  expect (name, footnoted("{name}\n5 at 2")) == (name, [5])
}

test "a name that only points to a Variation marks nothing" {
  text = each(
    "Figure 2 (see Variation A)",
    "Figure 2 (Variation A is better)",
    "Figure 2 (Diagram A)",
    "Figure 2 (variation of)",
    "Figure 2: Variation A was safer",
    "Figure 2: Variation A\nwas safer",
    "Figure 2: Ko, Variation A",
    "Figure 2: As in Variation A",
    "Figure 2: Variation A's end",
    "Figure 2's ko, Variation A",
    "Figure 2, after Variation A",
    "Figure 2 (4-5,\nVariation A)",
    "Figure 2: Ko (Variation A)",
    "Figure 2: White could resist. (Variation A)",
    "Figure 2 (see (Variation A))",
    "Figure 2\n(Variation A)",
    "Figure 2 (4-5)\nWhite could resist (Variation A).",
  )
  expect (text, heading_of(text).kind) == (text, :figure)
}
