import ./samples { converted }

fn report_of(text: Str) -> List<Text> {
  converted(text).report().text.lines().map(line => "{line.trim()}")
}

fn second_report(text: Str) -> List<Text> { report_of("Dia. 1/--/| 1 . 2 3//Dia. 2/{text}")[1..] }

test "each kind of impossible move is listed" {
  expect report_of(
    "--/| 1 O X 8/| O X . 8/2 at B5, 3 at 1, 4 above 1, 5 at 20, 6 at B5, 7 at a, 11 at E1"
  )
    == [
      "Grid 1 (line 1): main line, moves 1-11, from the start",
      "! White 2 at B5 retakes the ko at once.",
      "! Black 3 at A5 is on an occupied point.",
      "! White 4 is off the board.",
      "! Black 5 refers to move 20, whose point isn't known.",
      "! Black 7 is at \"a\", which doesn't mark exactly one point.",
      "! White 8 is given in more than one place.",
      "! Neither the grid nor a footnote gives moves 9-10.",
    ]
  expect report_of("--/| 1 O/| O .")[1] == "! Black 1 at A5 is suicide."
}

expect report_of("--/| X O/| O .")[1] == "! These unnumbered stones have no liberties: A5."
expect second_report("--/| X 4//5 connects")[1].starts_with("! \"5 connects\" wasn't read")

test "several fits are listed, with their places if those differ" {
  expect second_report("--/| X 1 O") == [
    "Diagram 2 (line 5): left out",
    "! Several positions fit. To choose, put one of these in its heading:",
    "(after move 2 of Diagram 1)",
    "(after move 3 of Diagram 1)",
  ]
  expect second_report("--/X/4")[2..] == [
    "(after move 3 of Diagram 1) with its top left at A5",
    "(after move 3 of Diagram 1) with its top left at D5",
  ]
}

test "a diagram that fits nowhere is compared with the nearest position" {
  expect second_report("--/| O 4 .")[1..] == [
    "! No position fits. It comes nearest after move 3 of Diagram 1, where:",
    "A5 is black, but is drawn white",
    "C5 is white, but is drawn empty",
  ]
}

test "a rival for the main line is pointed out" {
  expect second_report("--/| X 4//Dia. 3/--/| X ./| 4 .") == [
    "Diagram 2 (line 5): main line, move 4, after move 3 of Diagram 1",
    "Diagram 3 (line 9): variation, move 4, after move 3 of Diagram 1",
    "! It could be the game. If it isn't, add \"(variation)\" to its heading.",
  ]
}
