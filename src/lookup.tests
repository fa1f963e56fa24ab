import ./reference
import ./samples { converted }

// Where a sentence under the text's last diagram leads, as that move's diagram and its place there.
fn found(text: Str, sentence: Str) -> Text? {
  conversion = converted(text)
  (recovered, line) = (conversion.recovered, conversion.line)
  branches = recovered.record.branches
  expect branches.size == text.count("/--/")  // No grid is left out.
  named = reference.first_in(sentence) else panic("it names no move")
  move = try find(named, branches.size - 1, recovered, line, game_moves(branches, line))
  "{branches[move.branch].diagram.heading.name}: {move.played}"
}

const figures = "Fig. 1/--/| 1 2 . ./| . . 3 4//Fig. 2 (5-7)/--/| X O 1 2/| . 3 X O"
const variation = "{figures}//Dia. 1 (after move 4 of Fig. 1)/--/| X O . 1/| . . X O"

test "a move is looked for above, then in the last figure, and then in the game" {
  expect found(variation, "Black 1") == "Diagram 1: 1"
  expect found(variation, each("Black 3", "Black 7", "move 3")) == "Figure 2: 3"
  expect found(variation, "White 4") == "Figure 1: 4"
  expect found(variation, each("White 8", "White 1", "Black 4")) is none
}

test "a move of the other color is passed over" {
  text = "{figures}//Dia. 1 (after move 3 of Fig. 1)/--/| X O . 1/| . . X ."
  expect found(text, "White 1") == "Diagram 1: 1"
  expect found(text, "Black 1") == "Figure 2: 1"
}

test "a number is tried as it's printed, and then in full" {
  text = "Fig. 1 (2-5)/--/| 1 2 3 4"
  expect found(text, each("move 3", "White 3", "White 4")) == "Figure 1: 3"
  expect found(text, "Black 3") == "Figure 1: 2"
}

test "the number after a variation's last isn't found, unless a diagram is named" {
  expect found(variation, each("White 2", "move 2")) is none
  expect found(variation, "White 2 in Fig. 2") == "Figure 2: 2"

  ranged = variation.replace("Dia. 1", "Dia. 1 (5-5)")
  expect found(ranged, each("White 2", "White 6")) is none
  expect found(ranged, "Black 7") == "Figure 2: 3"
}

test "a diagram of the game's own moves, or of none, is no variation" {
  expect found("{figures}//Dia. 1/--/| X O 1 ./| . . X O", "White 2") == "Figure 2: 2"
  expect found("{figures}//Fig. 3/--/| X . X O/| . X X O", "Black 1") == "Figure 2: 1"
}

test "a figure that's off the main line isn't searched from below" {
  text = "{variation.replace("Dia. 1", "Fig. 3")}//Dia. 2 (after Fig. 3)/--/| X O . X/| . . X O"
  expect found(text, "Black 1") == "Figure 2: 1"
}

test "a number that the game has twice isn't found, but a move that's shown twice is" {
  afresh =
    "Fig. 1/--/| 1 2 3 ./| . . . .//Fig. 2/--/| X O X 1/| . 3 . 2//Fig. 3/--/| X O X O/| 1 O . X"
  expect found(afresh, "move 2") is none
  expect found(afresh, "White 2") == "Figure 1: 2"

  overlap = "Fig. 1/--/| 1 2 . .//Fig. 2/--/| X 2 3 .//Fig. 3/--/| X O X 4"
  expect found(overlap, "White 2") == "Figure 1: 2"
}

test "a move in a named diagram is looked for nowhere else" {
  expect found(variation, "Black 1 of Fig. 1") == "Figure 1: 1"
  expect found(variation, each("White 4 in Fig. 2", "Black 1 in Dia. 9")) is none

  // A diagram shares its name even with one that's left out.
  repeated = "{variation}//Fig. 1: Ko"
  expect found(repeated, each("Black 1 in Fig. 1", "Black 1 in Fig. 1#2")) is none
}

test "moves that are missing or can't be played are found" {
  text = "Fig. 1 (101-106)/--/| 1 2 . 6/5 at 1"
  expect found(text, each("Black 3", "White 4", "Black 103", "move 104")) == "Figure 1: 3"
  expect found(text, "Black 5") == "Figure 1: 4"
  expect found(text, "White 3") is none
}
