import ./samples { sample, text_of }

pub fn outline(text: Str) -> List<Text> {
  read(text_of(text)).items.map(item => match item.content {
    :diagram(diagram) => "{item.line} {item.name}: {diagram.moves.size} moves"
    :unreadable(reason) => "{item.line} {item.name}: {reason}"
  })
}

test "diagrams are found among prose, each with its own heading and footnotes" {
  expect outline("Club news/---------//Figure 1//1 ./2 ./3 at 1/Dia. 2/X ./. 1//And then:/O ./. .")
    == ["4 Figure 1: 3 moves", "9 Diagram 2: 1 moves", "14 Grid 3: 0 moves"]
}

test "a misprint spoils only its own diagram" {
  expect outline("Figure 1/. . ./. XO .//Figure 2/. ./1 .")
    == ["3 Figure 1: \"XO\" isn't a stone or a point", "5 Figure 2: 1 moves"]
}

test "diagrams with the same name are told apart" {
  expect outline("Dia. 1/--/1 ./Dia. 1/--/1 .")
    == ["1 Diagram 1: 1 moves", "4 Diagram 1#2: 1 moves"]
}

test "commentary is the text outside headings, grids and footnotes" {
  text = "\u{feff}News.//Ann won./Figure 1/The ko.//1 ./2 ./3 at 1/Low.//Slow./Dia. 2/X ./. 1//"
    + "And\u{a0}then:/O ./. .//Fig. 2: Ko/It's lost./4 at 1"
  found = read(text_of(text))
    .commentary()
    .map(paragraph => "{paragraph.under else -1} {paragraph.excerpt([0])}")
  expect found == ["-1 News.", "-1 Ann won.", "0 Low.", "0 Slow.", "1 And then:", "3 It's lost."]
}

test "a remark doesn't overrule the editor's choice, or a figure's range" {
  title = "Dia. 1 (after move 2 of Figure 1). After move 3, she is safe."
  expect sample("{title}/1 ./. .").heading.choice == :after_move(2, "Figure 1")
  expect outline("Figure 1 (52-53): the komoku (3-4)/1 2/. .")
    == ["1 Figure 1: its heading gives more than one range"]
}

test "the order of two clauses never decides between them" {
  (one, other, topic) = each(
    ("1-2", "moves 4-5", "range"),
    ("White first", "Black to play", "first player"),
    ("after move 2", "after move 2 of Figure 1", "position"),
    ("from the start", "after Dia. 2", "position"),
  )
  (a, b) = each((one, other), (other, one))
  meant = sample("Dia. 1 ({a})/1 2/. .").heading

  // One in brackets wins, as does one that's only repeated.
  for text in ["({a}). {b}", "- {b}. Ko [variation, {a}]", "({a}) ({a}): {b}", "- {a}, {a}"] {
    found = sample("Dia. 1 {text}/1 2/. .").heading
    expect (text, found.range, found.first_player, found.choice)
      == (text, meant.range, meant.first_player, meant.choice)
  }

  for text in ["({a}) ({b})", "({a}, {b})", "- {a}. {b}"] {
    expect outline("Dia. 1 {text}/1 2/. .")
      == ["1 Diagram 1: its heading gives more than one {topic}"]
  }
}
