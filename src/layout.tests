import ./kinds { Kind }
import ./newsletter { outline, read }
import ./samples { sample }

test "text from a word processor is read" {
  expect outline("\u{feff}Figure 1\r/.\u{a0}1\r/.\t2\r/") == ["1 Figure 1: 2 moves"]
}

table Piece | plain: Str | fancy: Str {
  opening   | "("        | "["
  closing   | ")"        | "]"
  thin      | " "        | "\u{2009}"
  narrow    | " "        | "\u{202f}"
  number    | "5 "       | "5\u{2009}"
  target    | "at 2"     | "at\u{2009}2"
  footnote  | "6 at 1"   | "6 at 1"
  word      | "good"     | "good"
  semicolon | ";"        | ";"
  stop      | "!"        | "!"
  line      | "\n"       | "\n"
}

test "under a grid, square brackets are as round ones, and any space is a space" (
  pieces: List<Piece>,
) {
  above = "Figure 1\n1 2\n3 4\n\n"
  plain = above + pieces.map(piece => piece.plain).join("")
  fancy = above + pieces.map(piece => piece.fancy).join("")
  (meant, found) = (sample(plain), sample(fancy))
  expect (found.moves, found.doubt?.number) == (meant.moves, meant.doubt?.number)
  expect read(fancy)
      .commentary()
      .map(paragraph => paragraph.text().replace("[", "(").replace("]", ")"))
    == read(plain).commentary().map(paragraph => paragraph.text())
}

table Scrap  | text: Str {
  blank      | ""
  name       | "Figure 1"
  leaders    | "Fig. 2 . . . . 4"
  row        | "1 . ."
  border     | "+---"
  letters    | "A B C"
  footnote   | "2 at 1"
  commentary | "Dia. 3 shows why."
}

test "lines in any order are divided among diagrams that don't overlap" (scraps: List<Scrap>) {
  items = read(scraps.map(scrap => "{scrap.text}\n").join("")).items
  for index, item in items {
    expect item.line < (items.get(index + 1)?.line else scraps.size + 1)
  }
}

// Where a heading begins

test "a heading with no grid is reported, but prose that names a diagram isn't" {
  expect outline("Fig. 1/--/1 .//Figure 1 shows it.//Fig. 2: Ko/● ○ 3/· · ·/4 at 1")
    == ["1 Figure 1: 1 moves", "7 Figure 2: no rows of points follow the heading"]
}

test "a list of figures with dot leaders, under a heading, is reported" {
  expect outline("Fig. 1: Contents//Fig. 2 . . . . 4/Fig. 3 . . . . 7")
    == ["3 Figure 1: \"Fig.\" isn't a stone or a point"]
}

// What a line above a grid may be. Its "N" is replaced by the line's number.
table Line   | text: Str                   | has_name: Bool | is_set_apart: Bool | has_stop: Bool {
  alone      | "Figure N"                  | true           | true               | false
  colon      | "Variation N: as in"        | true           | true               | false
  comma      | "Fig. N, had she seen it."  | true           | true               | true
  bracket    | "Dia. N (White first)"      | true           | true               | false
  dash       | "Diagram N – the ko"        | true           | true               | false
  question   | "Figure N? Hardly."         | true           | true               | true
  quote      | "Var. N “The ko”"           | true           | true               | false
  subject    | "Diagram N shows it."       | true           | false              | true
  wrapped    | "Variation N is the end of" | true           | false              | false
  possessive | "Figure N's ko, unlike"     | true           | false              | false
  prose      | "Compare Figure N, and"     | false          | false              | false
  sentence   | "Black lives!"              | false          | false              | true
}

type Paragraph = List<Line> where it.size <= 4

test "a grid has one heading, which is never a guess between two names" (paragraph: Paragraph) {
  var lines = List<Text>(), named = List<Int>(), set_apart = List<Int>()
  for index, line in paragraph {
    lines.push(line.text.replace("N", "{index + 1}"))
    if line.has_name { named.push(index + 1) }
    if line.is_set_apart { set_apart.push(index + 1) }
  }

  items = read("{lines.join("\n")}\n{each("", "\n")}1 .\n. .").items
  expect items.size == 1

  likeliest = set_apart.first() else named.last() else {
    expect items[0].name == "Grid 1"
    return
  }

  // In mid-sentence, any name above it could be the heading's.
  is_mid_sentence = likeliest > 1 and not paragraph[likeliest - 2].has_stop
  starts: List<Int> = if set_apart.size >= 2 {
    set_apart
  } else if is_mid_sentence {
    named.filter(line => line <= likeliest)
  } else {
    [likeliest]
  }

  start = starts[0]
  expect items[0].line == start and items[0].name.contains("{start}")
  match items[0].content {
    :diagram(diagram) => {
      expect starts.size == 1
      expect diagram.heading.caption == lines[start - 1..].join(" ")
    }
    :unreadable(reason) => {
      expect starts.size >= 2
      expect reason.words().filter_map(word => word.trim_suffix(",").to_int()) == starts
    }
  }
}

test "a heading is in doubt only if the line above it leaves a sentence open" {
  (ending, is_open) = each(
    ("it.", false),
    ("it?", false),
    ("it (or so.)", false),
    ("“the ko.”", false),
    ("it./5 at 2", false),
    ("it/", false),
    ("it:", true),
    ("it, cf.", true),
    ("Dia.", true),
    ("it. Compare", true),
    ("it. Ko of", true),
    ("it./5 at 2,", true),
    ("Black/5 at 2", true),
  )
  text = "Variation 1 shows {ending}/Figure 2{each("", ", in short.", " again.")}/1 ./. ."
  [item] = outline(text) else panic("there's one grid")
  expect (text, item.starts_with("1 Variation 1: its heading could begin")) == (text, is_open)
  expect (text, item.ends_with("Figure 2: 1 moves")) == (text, not is_open)
}

test "a title that isn't a proper name still says what kind of diagram it is" {
  (word, kind) = each(
    ("Variation", Kind.variation),
    ("VARIATION", :variation),
    ("Var.", :variation),
    ("Diagram", :diagram),
    ("Dia.", :diagram),
    ("Game", :grid),
    ("variation", :grid),  // A sentence has wrapped here.
    ("Variations", :grid),
  )
  title = each("%", "%: White resists", "% II", "**% 1**", "## % 2", "(%)").replace("%", word)
  text = each("{title}/", "{title}//", "Black lives./{title}/It fails./")
  expect sample("{text}1 ./. .").heading.kind == kind
}
