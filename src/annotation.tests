import ./samples { converted }

// The nodes of the record that have a comment, without the root's usual properties. The text's
// lines are separated by slashes, and a comment's by bars. A heading's caption is left in.
fn comments(text: Str, is_game_only: Bool = false) -> List<Text> {
  written = converted(text).sgf(has_commentary: true, is_game_only: is_game_only)
  nodes = written.replace("FF[4]GM[1]CA[UTF-8]SZ[5]", "").split(';').list()
  nodes
    .filter(node => node.contains("C[") and not node.contains("The game's moves end here."))
    .map(node => node.trim_chars(ascii_set("()\n")).replace("\n", "|"))
}

const opening = "Fig. 1/--/| 1 2 ./| . . 3"

test "commentary that names no move goes on the last move above it, a line for each paragraph" {
  expect comments("{opening}/Well/played. Yes.//Indeed.")
    == ["B[aa]C[Fig. 1]", "B[cb]C[Well played. Yes.|Indeed.]"]
}

test "under a diagram with no moves, it goes on the position" {
  expect comments("Fig. 1/--/| X ./| . ./Who wins?") == ["AB[aa]C[Fig. 1|Who wins?]"]
  expect comments("{opening}//Dia. 1/--/| X O ./| . . ./Even.")
    == ["B[aa]C[Fig. 1]", "W[ba]C[Dia. 1|Even.]"]
}

test "text above the first diagram goes on the root, even under a table" {
  expect comments("Black 1 won.//X 1 0/0 X 1//White 2 lost.//{opening}")
    == ["C[Black 1 won.|White 2 lost.]", "B[aa]C[Fig. 1]"]
}

test "text under a diagram that's left out goes on the root, with its name" {
  lost = each("Fig. 1/--/| O O/| O 1", "Fig. 1/. XO ./. . .", "Fig. 1: Ko")
  expect comments("News.//{opening}//{lost}/Black 1 is low.//2 at 1//So is White 2.") == [
    "C[News.|Figure 1#2 (left out): Black 1 is low.|Figure 1#2 (left out): So is White 2.]",
    "B[aa]C[Fig. 1]",
  ]
}

test "commentary follows a move's fault, and can't end its comment" {
  expect comments(opening + `/4 at 1. A slip [sic] \`)[1]
    == `C[Not played: White 4 at A5 is on an occupied point.|A slip [sic\] \\]`
}

test "a sentence whose move isn't found goes with the one before it in its paragraph" {
  expect comments("{opening}/So. White 2 is low. 4 passes. Black 9, like Black 1, too.//Yes.")
    == ["B[aa]C[Fig. 1]", "W[ba]C[White 2 is low. Black 9, like Black 1, too.]", "W[]C[So.|Yes.]"]
}

test "marks are placed on the board, even for the root or an impossible move" {
  expect comments("Fig. 1/Z a |/. . |/--/Try a.") == ["AB[dd]LB[ed:a]MA[dd]C[Fig. 1|Try a.]"]
  expect comments("Fig. 1/1 a |/. . |/--/2 at 1. Try a.")[1]
    == "LB[ed:a]C[Not played: White 2 at D2 is on an occupied point.|Try a.]"
}

test "a diagram's marks go only where a sentence came through it" {
  text = "News.//Fig. 1/--/| 1 2 a/| . . 3//Dia. 1/--/| X O b/| 1 c X/Black 3 was slow. Try c."
  expect comments(text) == [
    "C[News.]",
    "B[aa]C[Fig. 1]",
    "B[cb]LB[ca:a]C[Black 3 was slow. Try c.]",
    "W[ab]MN[1]C[Dia. 1]",
  ]
}

test "the diagram that's printed first wins a point, whichever sentence comes first" {
  text = "Fig. 1/--/| 1 . ./| . . ./Black 1 in Dia. 2. Black 1 in Dia. 1."
    + "//Dia. 1 (from the start)/--/| 1 . T/| . . ."
    + "//Dia. 2 (from the start)/--/| 1 b a/| . . ."
  expect comments(text)[0].starts_with("B[aa]LB[ba:b]TR[ca]C[")
}

const aside = "Dia. 1 (after move 2)/--/| X O b/| 1 2 ."

test "in the game alone, a dropped move's commentary goes where its variation left, with no marks" {
  expect comments("{opening}//{aside}/Black 1 is low. Try b.//Yes.", is_game_only: true) == [
    "B[aa]C[Fig. 1]",
    "W[ba]C[Diagram 1 (variation): Black 1 is low. Try b.|Diagram 1 (variation): Yes.]",
  ]
}

test "in the game alone, a variation of a variation goes back to the game, under its own name" {
  inner = each("| X O 1/| X O .", "| X O ./| X O .")
  expect comments("{opening}//{aside}//Dia. 1/--/{inner}/Worse.", is_game_only: true)
    == ["B[aa]C[Fig. 1]", "W[ba]C[Diagram 1#2 (variation): Worse.]"]
}

test "in the game alone, a paragraph's sentences about the game and a variation stay in order" {
  prose = "Black 1 in Dia. 1 fails. White 2 is calm. Very. So is White 2 in Dia. 1."
  expect comments("{opening}/{prose}//{aside}", is_game_only: true)[1]
    == "W[ba]C[Diagram 1 (variation): Black 1 in Dia. 1 fails.|White 2 is calm. Very."
      + "|Diagram 1 (variation): So is White 2 in Dia. 1.]"
}

test "in the game alone, a move that a variation shares keeps its commentary and marks" {
  text = "{opening}//Dia. 1 (after move 1)/--/| X 1 b/| 2 . ./White 1 is calm. Black 2 isn't."
  expect comments(text, is_game_only: true)
    == ["B[aa]C[Fig. 1]", "W[ba]LB[ca:b]C[White 1 is calm.|Diagram 1 (variation): Black 2 isn't.]"]
}

test "in the game alone, a problem's commentary is all on the root" {
  text = "News.//Fig. 1/--/| X ./| . ./Who wins?//Var. 1/--/| X 1/| a ./Not at a."
  expect comments(text, is_game_only: true)
    == ["AB[aa]C[Fig. 1|News.|Who wins?|Variation 1 (variation): Not at a.]"]
}
