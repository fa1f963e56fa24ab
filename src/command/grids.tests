// Grids that are cropped or misprinted, or are really tables.
import server/scenarios
import ../main { with_tool }
import ./helpers {
  check_record, corner_ko, four_above, game, run_on, small_figure, small_figure_moves,
}

with scenarios

test "tables above the first figure are reported, and the record begins at it" {
  with_tool(() => {
    tables = "Contents/News . . . . 2/Games . . . . 4//Results/X 1 0/0 X 1/1 0 X"
    run = run_on("{tables}//{small_figure}/")
    expect run.stdout == game(small_figure_moves)
    expect run.exit_code == 1
    expect run.stderr.lines() == [
      "Grid 1 (line 2): left out",
      "  ! It can't be read: \"News\" isn't a stone or a point.",
      "Grid 2 (line 6): left out",
      "  ! It can't begin the record: the first diagram needs edges or coordinates to place it.",
      "Figure 1 (line 10): main line, moves 1-3, from the start",
    ]
  })
}

test "a diagram whose last row has a note or a misprint is reported at that line" {
  with_tool(() => {
    noted = "Figure 2/{four_above.replace("X . . .", "X 6 . .   White resigned very soon after this move")}"
    misprinted =
      "Diagram 1 (after Figure 1)/-------------+/ 1  2  3  4 |/ 5  6  7  8 |/ 9 10 ll 12 |"
    run = run_on("{small_figure}//{noted}//{misprinted}/")
    expect run.stdout == game(small_figure_moves) and run.exit_code == 1
    expect run.stderr.lines()[1..] == [
      "Figure 2 (line 11): left out",
      "  ! It can't be read: this row and the one above differ in length.",
      "Diagram 1 (line 17): left out",
      "  ! It can't be read: \"ll\" isn't a stone or a point.",
    ]
  })
}

test "a long note beside the first figure's last row is reported as a short one is" {
  with_tool(() => {
    run = run_on("{corner_ko}   Black: Ann Lee/")
    expect run == run_on("{corner_ko}   Ann/") and run.exit_code == 2
  })
}

test "a crop is placed by its coordinates, or else by its stones" {
  text = """
    Figure 1
       P Q R S
    17 . 2 . .
    16 . . 1 .
    15 . 3 . .

    Figure 2
    O 4 .
    . X 5
    """
  expected = """
    (;FF[4]GM[1]CA[UTF-8]SZ[19]
    ;B[qd]C[Figure 1]
    ;W[pc]
    ;B[pe]
    ;W[qc]C[Figure 2]
    ;B[rd])
    """
  check_record(text, expected)
}
