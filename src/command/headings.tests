// Where a heading begins, and what its clauses and remarks do.
import server/scenarios
import ../main { with_tool }
import ./helpers {
  check_record, five_above, four_above, game, run_on, small_figure, small_figure_moves,
}

with scenarios

test "a figure whose commentary wraps onto a diagram's name is still the game" {
  with_tool(() => {
    title = "Figure 2 (4-5)/White should have played as in/Diagram 1 instead."
    run = run_on("{small_figure}//{title}/{five_above}/")
    expect run.stdout == game("{small_figure_moves}/W[db]C[{title.replace("/", " ")}]/B[da]")
    expect run.exit_code == 0
  })
}

test "a variation whose heading wraps onto a figure's name is left out" {
  with_tool(() => {
    title = "Variation 1: what White could have done at the end of/Figure 1, had she seen it."
    run = run_on("{small_figure}/{title}/{four_above}/")
    expect run.stdout == game(small_figure_moves)
    expect run.exit_code == 1
    expect run.stderr.lines()[1..] == [
      "Variation 1 (line 6): left out",
      "  ! It can't be read: its heading could begin at line 6 or line 7.",
    ]
  })
}

test "a variation is left out even if only the figure's name is set apart" {
  with_tool(() => {
    title = "Variation 1 shows the end of/Figure 1, as it might have gone."
    run = run_on("{small_figure}//{title}/{four_above}/")
    expect run.stdout == game(small_figure_moves)
    expect run.exit_code == 1
    expect run.stderr.lines()[1..] == [
      "Variation 1 (line 7): left out",
      "  ! It can't be read: its heading could begin at line 7 or line 8.",
    ]
  })
}

test "a range or a position may end a heading's first line" {
  with_tool(() => {
    first = "+--------------/| . . . . . . ./| . . 1 . . . 3/| . . 2 . . . ./| . . . . . . ."
    second = "+----------/| . . . . ./| . . O 1 ./| . . X 2 ./| . . . . ."
    title = "Variation 1, after move 53/White could extend."
    run = run_on("Figure 1, moves 52-54/White attacks./{first}//{title}/{second}/")
    opening = "W[cb]MN[52]C[Figure 1, moves 52-54 White attacks.]/B[cc]"
    expect run.stdout
      == game("{opening}\n(;W[gb])\n(;W[db]MN[1]C[{title.replace("/", " ")}]/B[dc])")
    expect run.exit_code == 0
  })
}

test "a remark that begins \"After move 4\" doesn't cost the game a figure" {
  with_tool(() => {
    title = "Figure 2 (4-5)/After move 4, Black lives."
    run = run_on("{small_figure}//{title}/{four_above}/")
    expect run.stdout == game("{small_figure_moves}/W[da]C[{title.replace("/", " ")}]/B[db]")
    expect run.exit_code == 0
  })
}

test "a clause in brackets overrules another, but two in brackets are reported" {
  text = """
    Figure 1 (White first). Black to play
    +----------
    | . . 1 . .
    | . . 2 . .
    | . 3 . . .

    Diagram 1 (1-2) (4-5)
    +----------
    | . . O 1 .
    | . . X 2 .
    | . O . . .
    """
  expected = """
    (;FF[4]GM[1]CA[UTF-8]SZ[19]
    ;W[ca]C[Figure 1 (White first). Black to play]
    ;B[cb]
    ;W[bc])
    """
  check_record(text, expected, exit_code: 1, report_has: "range")
}
