// Which diagrams are the game, and which are variations.
import server/scenarios
import ../main { with_tool }
import ../samples { text_of }
import ./helpers {
  check_option, check_record, five_above, four_above, game, run_on, small_figure,
  small_figure_moves,
}

with scenarios

test "a variation with no number isn't the game" {
  with_tool(() => {
    run = run_on("{small_figure}//Variation: White resists/{four_above}/")
    expect run.stderr.lines()[1]
      == "Grid 2 (line 8): variation, moves 4-5, after move 3 of Figure 1"
  })
}

test "a diagram doesn't become the game because the figure above it has a misprint" {
  with_tool(() => {
    run = run_on("Fig. 1/+--/| X O .//Fig. 2/+--/| X ? 1//Dia. 1/+--/| X O 1/")
    expect run.stderr.lines().last() == "Diagram 1 (line 9): variation, move 1, from the start"
  })
}

test "a figure with \"Variation\" on its second line isn't the game" {
  with_tool(() => {
    first = "Figure 1/+----------/| . . 1 a ./| . . 2 . ./| . 3 . . .//White 2 should be at a."
    second = "Figure 2, moves 4-5/Variation/+----------/| . . X 4 ./| . . O 5 ./| . X . . ."
    run = run_on("A short game.//{first}//{second}//Black 5 cuts./")
    expect run.stdout == """
      (;FF[4]GM[1]CA[UTF-8]SZ[19]
      ;B[ca]C[Figure 1]
      ;W[cb]
      ;B[bc]
      (;C[The game's moves end here.])
      (;W[da]C[Figure 2, moves 4-5 Variation]
      ;B[db]))

      """
    expect run.exit_code == 0
  })
}

test "a figure that's called a Variation in brackets isn't the game" {
  with_tool(() => {
    (side, sequel) = ("Figure 2 (Variation A)", "Figure 3 (see Variation A)")
    run = run_on("{small_figure}//{side}/{four_above}//{sequel}/{five_above}/")
    expect run.stdout
      == game("{small_figure_moves}\n(;W[db]C[{sequel}]/B[da])\n(;W[da]C[{side}]/B[db])")
    expect run.exit_code == 0
    expect run.stderr.lines()[1].starts_with("Figure 2 (line 7): variation")
  })
}

test "a figure that's called a Variation after a colon isn't the game" {
  with_tool(() => {
    (side, sequel) = ("Figure 2: Variation A", "Figure 3: Variation A was safer")
    run = run_on("{small_figure}//{side}/{four_above}//{sequel}/{five_above}/")
    expect run.stdout
      == game("{small_figure_moves}\n(;W[db]C[{sequel}]/B[da])\n(;W[da]C[{side}]/B[db])")
    expect run.exit_code == 0
    expect run.stderr.lines()[1].starts_with("Figure 2 (line 7): variation")
  })
}

test "a figure that's called a Variation after a comma isn't the game" {
  (one, other) = ("Figure 2 (moves 4-5, Variation A)", "Figure 3, Variation B: White resists")
  text = text_of("{small_figure}//{one}/{four_above}//{other}/{five_above}/")
  check_option("--game-only", text, game(small_figure_moves).trim_end(), report_has: "variation")
}

test "a figure with a number such as 2.1a can be called a Variation" {
  with_tool(() => {
    run = run_on("{small_figure}//Figure 2.1a (Variation A)/{four_above}/")
    expect run.stderr.lines()[1].starts_with("Figure 2.1A (line 7): variation")
  })
}

test "a heading can choose the second of two diagrams with one name" {
  text = """
    Figure 1
    +----------
    | . . 1 . .
    | . . 2 . .
    | . 3 . . .

    Diagram 1 (after Figure 1)
    +----------
    | . . X 1 .
    | . . O . .
    | . X . . .

    Diagram 1 (after Figure 1)
    +----------
    | . . X 2 .
    | . . O 1 .
    | . X . . .

    Diagram 2 (after move 1 of Diagram 1#2)
    +----------
    | . . X . .
    | . . O O 1
    | . X . . .
    """
  expected = """
    (;FF[4]GM[1]CA[UTF-8]SZ[19]
    ;B[ca]C[Figure 1]
    ;W[cb]
    ;B[bc]
    (;C[The game's moves end here.])
    (;W[da]MN[1]C[Diagram 1 (after Figure 1)])
    (;W[db]MN[1]C[Diagram 1 (after Figure 1)]
    (;B[da])
    (;B[eb]MN[1]C[Diagram 2 (after move 1 of Diagram 1#2)])))
    """
  check_record(text, expected, report_has: "1#2")
}

test "with no figures, the longest chain of diagrams is the game" {
  text = """
    Diagram 1
    +----------
    | . . 1 . .
    | . . 2 . .
    | . 3 . . .

    Diagram 2
    +----------
    | . . X 4 .
    | . . O 5 .
    | . X . . .

    Diagram 3
    +----------
    | . . X 5 .
    | . . O 4 .
    | . X . . .

    Diagram 4
    +----------
    | . . X X 6
    | . . O O .
    | . X . . .
    """
  expected = """
    (;FF[4]GM[1]CA[UTF-8]SZ[19]
    ;B[ca]C[Diagram 1]
    ;W[cb]
    ;B[bc]
    (;W[db]C[Diagram 3]
    ;B[da]
    ;W[ea]C[Diagram 4])
    (;W[da]C[Diagram 2]
    ;B[db]))
    """
  check_record(text, expected, report_has: "variation")
}
