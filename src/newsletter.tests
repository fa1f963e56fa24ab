import ./samples { sample, text_of }

fn outline(text: Str) -> List<Text> {
  read(text_of(text)).items.map(item => match item.content {
    :diagram(diagram) => "{item.line} {item.name}: {diagram.moves.size} moves"
    :unreadable(reason) => "{item.line} {item.name}: {reason}"
  })
}

test "diagrams are found among prose, each with its own heading and footnotes" {
  expect outline("Club news/---------//Figure 1//1 ./2 ./3 at 1/Dia. 2/X ./. 1//And then:/O ./. .")
    == ["4 Figure 1: 3 moves", "9 Diagram 2: 1 moves", "14 Grid 3: 0 moves"]
}

test "a table of results isn't a diagram" {
  expect outline("+-----+---+/| Ann | 3 |/+-----+---+/| Bo | 1 |/+-----+---+").is_empty()
}

test "a misprint spoils only its own diagram" {
  expect outline("Figure 1/. . ./. XO .//Figure 2/. ./1 .")
    == ["3 Figure 1: \"XO\" isn't a stone or a point", "5 Figure 2: 1 moves"]
}

test "a grid with no spaces is reported, and not taken for prose" {
  expect outline("..X./.1O.") == ["1 Grid 1: \"..X.\" isn't a stone or a point"]
}

test "text from a word processor is read" {
  expect outline("\u{feff}Figure 1\r/.\u{a0}1\r/.\t2\r/") == ["1 Figure 1: 2 moves"]
}

test "a grid that's all numbers is a diagram if it has a heading" {
  expect outline("Figure 1/1 2/3 4//1 2/3 4") == ["1 Figure 1: 4 moves"]
}

test "diagrams with the same name are told apart" {
  expect outline("Dia. 1/--/1 ./Dia. 1/--/1 .")
    == ["1 Diagram 1: 1 moves", "4 Diagram 1#2: 1 moves"]
}

test "a heading with no grid is reported, but prose that names a diagram isn't" {
  expect outline("Fig. 1/--/1 .//Figure 1 shows it.//Fig. 2: Ko/● ○ 3/· · ·/4 at 1")
    == ["1 Figure 1: 1 moves", "7 Figure 2: no rows of points follow the heading"]
}

// What a line above a grid may be. Its "N" is replaced by the line's number.
table Line   | text: Str                   | has_name: Bool | is_set_apart: Bool | has_stop: Bool {
  alone      | "Figure N"                  | true           | true               | false
  colon      | "Variation N: as in"        | true           | true               | false
  comma      | "Fig. N, had she seen it."  | true           | true               | true
  bracket    | "Dia. N (White first)"      | true           | true               | false
  dash       | "Diagram N – the ko"        | true           | true               | false
  question   | "Figure N? Hardly."         | true           | true               | true
  quote      | "Var. N “The ko”"           | true           | true               | false
  subject    | "Diagram N shows it."       | true           | false              | true
  wrapped    | "Variation N is the end of" | true           | false              | false
  possessive | "Figure N's ko, unlike"     | true           | false              | false
  prose      | "Compare Figure N, and"     | false          | false              | false
  sentence   | "Black lives!"              | false          | false              | true
}

type Paragraph = List<Line> where it.size <= 4

test "a grid has one heading, which is never a guess between two names" (paragraph: Paragraph) {
  var lines = List<Text>(), named = List<Int>(), set_apart = List<Int>()
  for index, line in paragraph {
    lines.push(line.text.replace("N", "{index + 1}"))
    if line.has_name { named.push(index + 1) }
    if line.is_set_apart { set_apart.push(index + 1) }
  }

  items = read("{lines.join("\n")}\n{each("", "\n")}1 .\n. .").items
  expect items.size == 1

  likeliest = set_apart.first() else named.last() else {
    expect items[0].name == "Grid 1"
    return
  }

  // In mid-sentence, any name above it could be the heading's.
  is_mid_sentence = likeliest > 1 and not paragraph[likeliest - 2].has_stop
  starts: List<Int> = if set_apart.size >= 2 {
    set_apart
  } else if is_mid_sentence {
    named.filter(line => line <= likeliest)
  } else {
    [likeliest]
  }

  start = starts[0]
  expect items[0].line == start and items[0].name.contains("{start}")
  match items[0].content {
    :diagram(diagram) => {
      expect starts.size == 1
      expect diagram.heading.caption == lines[start - 1..].join(" ")
    }
    :unreadable(reason) => {
      expect starts.size >= 2
      expect reason.words().filter_map(word => word.trim_suffix(",").to_int()) == starts
    }
  }
}

test "a list of figures with dot leaders, under a heading, is reported" {
  expect outline("Fig. 1: Contents//Fig. 2 . . . . 4/Fig. 3 . . . . 7")
    == ["3 Figure 1: \"Fig.\" isn't a stone or a point"]
}

table Scrap  | text: Str {
  blank      | ""
  name       | "Figure 1"
  leaders    | "Fig. 2 . . . . 4"
  row        | "1 . ."
  border     | "+---"
  letters    | "A B C"
  footnote   | "2 at 1"
  commentary | "Dia. 3 shows why."
}

test "lines in any order are divided among diagrams that don't overlap" (scraps: List<Scrap>) {
  items = read(scraps.map(scrap => "{scrap.text}\n").join("")).items
  for index, item in items {
    expect item.line < (items.get(index + 1)?.line else scraps.size + 1)
  }
}

test "a grid with no heading may be drawn in small letters and commas" {
  expect outline("+---/| , x ,/| x o 4") == ["1 Grid 1: 1 moves"]
}

test "any plain stone or empty point makes a grid a diagram" {
  symbol = each("X", "x", "O", "o", ".", ",", "+")
  picture = each("1 S/2 3", "+---/| 1 2/| S 3", "1 2 |/3 S |/---+", "C D/5 1 3/4 2 S")
  expect outline(picture.replace("S", symbol)) == ["1 Grid 1: 3 moves"]
}

test "a remark doesn't overrule the editor's choice, or a figure's range" {
  title = "Dia. 1 (after move 2 of Figure 1). After move 3, she is safe."
  expect sample("{title}/1 ./. .").heading.choice == :after_move(2, "Figure 1")
  expect outline("Figure 1 (52-53): the komoku (3-4)/1 2/. .")
    == ["1 Figure 1: its heading gives more than one range"]
}

test "the order of two clauses never decides between them" {
  (one, other, topic) = each(
    ("1-2", "moves 4-5", "range"),
    ("White first", "Black to play", "first player"),
    ("after move 2", "after move 2 of Figure 1", "position"),
    ("from the start", "after Dia. 2", "position"),
  )
  (a, b) = each((one, other), (other, one))
  meant = sample("Dia. 1 ({a})/1 2/. .").heading

  // One in brackets wins, as does one that's only repeated.
  for text in ["({a}). {b}", "- {b}. Ko [variation, {a}]", "({a}) ({a}): {b}", "- {a}, {a}"] {
    found = sample("Dia. 1 {text}/1 2/. .").heading
    expect (text, found.range, found.first_player, found.choice)
      == (text, meant.range, meant.first_player, meant.choice)
  }

  for text in ["({a}) ({b})", "({a}, {b})", "- {a}. {b}"] {
    expect outline("Dia. 1 {text}/1 2/. .")
      == ["1 Diagram 1: its heading gives more than one {topic}"]
  }
}

test "a title that isn't a proper name still says what kind of diagram it is" {
  (word, kind) = each(
    ("Variation", Kind.variation),
    ("VARIATION", :variation),
    ("Var.", :variation),
    ("Diagram", :diagram),
    ("Dia.", :diagram),
    ("Game", :grid),
    ("variation", :grid),  // A sentence has wrapped here.
    ("Variations", :grid),
  )
  title = each("%", "%: White resists", "% II", "**% 1**", "## % 2", "(%)").replace("%", word)
  text = each("{title}/", "{title}//", "Black lives./{title}/It fails./")
  expect sample("{text}1 ./. .").heading.kind == kind
}

test "a heading is in doubt only if the line above it leaves a sentence open" {
  (ending, is_open) = each(
    ("it.", false),
    ("it?", false),
    ("it (or so.)", false),
    ("“the ko.”", false),
    ("it./5 at 2", false),
    ("it/", false),
    ("it:", true),
    ("it, cf.", true),
    ("Dia.", true),
    ("it. Compare", true),
    ("it. Ko of", true),
    ("it./5 at 2,", true),
    ("Black/5 at 2", true),
  )
  text = "Variation 1 shows {ending}/Figure 2{each("", ", in short.", " again.")}/1 ./. ."
  [item] = outline(text) else panic("there's one grid")
  expect (text, item.starts_with("1 Variation 1: its heading could begin")) == (text, is_open)
  expect (text, item.ends_with("Figure 2: 1 moves")) == (text, not is_open)
}

test "commentary is the text outside headings, grids and footnotes" {
  text = "\u{feff}News.//Ann won./Figure 1/The ko.//1 ./2 ./3 at 1/Low.//Slow./Dia. 2/X ./. 1//"
    + "And\u{a0}then:/O ./. .//Fig. 2: Ko/It's lost./4 at 1"
  found = read(text_of(text))
    .commentary()
    .map(paragraph => "{paragraph.under else -1} {paragraph.excerpt([0])}")
  expect found == ["-1 News.", "-1 Ann won.", "0 Low.", "0 Slow.", "1 And then:", "3 It's lost."]
}

test "numbers that wrap before their target aren't a row, unless they're as many as a row has" {
  expect outline("Figure 1/1 2 ./3 4 .{each("", "/---")}/5 6/{each("at 2", "at/2.", "left/of/2")}")
    == ["1 Figure 1: 6 moves"]
  expect outline("Figure 1/1 2/3 4/at 2") == ["1 Figure 1: 4 moves"]
  expect outline("Figure 1/1 2 ./3 4/{each("5 at 2", "At last.", "/at 2")}")
    == ["3 Figure 1: this row and the one above differ in length"]
}

table Piece | plain: Str | fancy: Str {
  opening   | "("        | "["
  closing   | ")"        | "]"
  thin      | " "        | "\u{2009}"
  narrow    | " "        | "\u{202f}"
  number    | "5 "       | "5\u{2009}"
  target    | "at 2"     | "at\u{2009}2"
  footnote  | "6 at 1"   | "6 at 1"
  word      | "good"     | "good"
  semicolon | ";"        | ";"
  stop      | "!"        | "!"
  line      | "\n"       | "\n"
}

test "under a grid, square brackets are as round ones, and any space is a space" (
  pieces: List<Piece>,
) {
  above = "Figure 1\n1 2\n3 4\n\n"
  plain = above + pieces.map(piece => piece.plain).join("")
  fancy = above + pieces.map(piece => piece.fancy).join("")
  (meant, found) = (sample(plain), sample(fancy))
  expect (found.moves, found.doubt?.number) == (meant.moves, meant.doubt?.number)
  expect read(fancy)
      .commentary()
      .map(paragraph => paragraph.text().replace("[", "(").replace("]", ")"))
    == read(plain).commentary().map(paragraph => paragraph.text())
}

// Three rows of this many points, each as its words. The "%" in the frame stands for the points.
fn rows_of(frame: Str, width: Size, has_moves_only: Bool) -> List<List<Text>> {
  List.filled_by(3, y => {
    points = List.filled_by(width, x => {
      if has_moves_only or x % 2 == 0 { "{y * width + x + 1}" } else { ".XO"[y..y + 1] }
    })

    frame.replace("N", "{3 - y}").replace("%", points.join(" ")).words().map(word => "{word}")
  })
}

fn picture_of(rows: [List<Text>]) -> Text { rows.map(row => row.join(" ")).join("/") }

test "a row with a note or a misprint is never dropped, and the report gives its line" {
  frame = each("| %", "% |", "| % |", "N | %", "%")
  width = each(1, 2, 3, 4, 9)
  rows = rows_of(frame, width, has_moves_only: each(false, true))
  y = each(1, 2)
  for note in [
    "",
    "  Ann",
    "Black: Ann Lee",
    "  white resigned very soon after this move was made",
  ] {
    for misprint in ["", "ll", "lO", "?", "rn"] {
      // README.md gives these limits for a row with no edge.
      needed = if misprint == "" { 2 } else if misprint is "ll" | "lO" { 3 } else { 4 }
      if (note == "" and misprint == "") or (frame == "%" and width < needed) { continue }

      for x in 0..rows[y].size {
        // A row whose only edge is misprinted is one with no edge.
        if rows[y][x] == "|" and frame != "| % |" and width + 1 < needed { continue }

        var damaged = copy rows
        if misprint != "" { damaged[y][x] = misprint }
        damaged[y].push(note)
        text = "Figure 1/{picture_of(damaged)}/---"
        [item] = read(text_of(text)).items else panic("{text} isn't one diagram")
        expect (text, item.line, item.content is :unreadable(_)) == (text, y + 2, true)
      }
    }
  }
}

test "a grid with no heading is reported too, whatever its points are drawn with" {
  expect outline("+---/| {each(". X .", ", x ,")}/| x o 4   Black: Ann Lee")
    == ["3 Grid 1: this row and the one above differ in length"]
}

test "a footnote or prose reads the same whether or not it touches a grid, however narrow" {
  rows = rows_of(each("%", "| %", "% |"), each(1..=6), has_moves_only: each(false, true))
  for line in [
    "20 at 2",
    "20 = 2",
    "20 at X",
    "20 passes",
    "20 21 at 2",
    "20 21 22 23 at 2",
    "20 21 22 AT 2",
    "20, 21 at a",
    "20 21 and 22/at 2",
    "20,/21 at 2",
    "20 at/2",
    "20 21 at 2 would be better.",
    "Black 20 21 22 at 2",
    "+ 20 at 2",
    "|20 at 2",
    "20 connects",
    "20 is a mistake.",
    "1 or 3",
    "1 to 4 are joseki.",
    "1 2 3 are joseki.",
    "1 2 and 3 are joseki.",
    "1 - 0 Ann wins",
    "Moves 1 2 3",
    "Black 3",
    "a is better.",
    "A 5 dan",
    "X marks the spot.",
    "X - Ann, O - Bo",
    "B + 5.5",
    "B + 5 points",
    ". . . and so she resigned at once.",
    "Figure 2/X ./. 1",
    "Dia. 2 (1-2)/X ./. 1",
  ] {
    (touching, apart) =
      ("Figure 1/{picture_of(rows)}/{line}", "Figure 1/{picture_of(rows)}//{line}")
    expect (touching, read(text_of(touching)).items.map(item => item.content))
      == (touching, read(text_of(apart)).items.map(item => item.content))
  }
}

test "a footnote in the margin is a note like any other" {
  rows = each("| 1 2/| 3 4", "1 2 |/3 4 |")
  expect outline("Figure 1/{rows}{each(" 5 at 2", "   5 at 2", "   White passes")}")
    == ["3 Figure 1: this row and the one above differ in length"]
}
