// These tests run the real main on a simulated machine.
import server/scenarios { CommandResult, run_command, start_command }
import ./samples { text_of }

const club: [u8] = embed "../examples/club.txt"

fn with_tool(scene: fn()) {
  scenarios.run(main, autostart: false, files: [("club.txt", club.utf8_lossy())], scene)
}

const club_record = """
  (;FF[4]GM[1]CA[UTF-8]SZ[9];B[fe]C[Figure 1 (1-12)];W[ge];B[fg];W[gg];B[ef];W[hf];B[cc];W[ff]
  ;B[gf];W[fd](;B[ed];W[ff];B[gd]C[Figure 2 (13-18)];W[hd];B[gf];W[gc];B[fc];W[ff])
  (;B[ff]MN[1]C[Diagram 1: Black connects];W[ee];B[gh]))
  """

test "the club's newsletter becomes one branching record" with scenarios {
  with_tool(() => {
    run = run_command("club.txt")
    expect run.stdout.replace("\n", "") == club_record.replace("\n", "")
    expect run.exit_code == 0
    expect run.stderr.lines() == [
      "Figure 1 (line 3): main line, moves 1-12, from the start",
      "Diagram 1 (line 20): variation, moves 1-3, after move 10 of Figure 1",
      "Figure 2 (line 29): main line, moves 13-18, after move 12 of Figure 1",
    ]
  })
}

test "a diagram stays out until the editor copies a position from the report" with scenarios {
  with_tool(() => {
    text = "Fig. 1\n--\n| 1 . 2 3\n\nDia. 1\n--\n| X 1\n"
    first = run_command("--size 5", input: text)
    expect first.exit_code == 1 and not first.stdout.contains("Dia. 1")

    choices = first.stderr.lines()[3..]
    expect choices.size == 3
    for choice in choices {
      second = run_command("--size 5", input: text.replace("Dia. 1", "Dia. 1 {choice}"))
      expect second.exit_code == 0
      expect second.stderr.trim().ends_with(choice.trim_chars(ascii_set(" ()")))
    }
  })
}

test "with no record to write, the exit code is 2" with scenarios {
  with_tool(() => {
    expect run_command("x")
      == CommandResult { exit_code: 2, stderr: "kifu: \"x\": no such file or folder\n" }
    expect run_command("-", input: "No news.")
      == CommandResult { exit_code: 2, stderr: "kifu: no diagrams were found\n" }
    expect run_command("club.txt --size 13") == CommandResult {
      exit_code: 2,
      stderr: "kifu: Figure 1 (line 3): it doesn't fit a 13x13 board\n",
    }

    expect run_command("club.txt --size 53").exit_code == 2
  })
}

test "a reader that goes away ends the tool with 141" with scenarios {
  with_tool(() => {
    process = start_command("club.txt")
    process.close_output()
    expect process.wait_for_exit(1m) == 141
  })
}

// Runs the command on lines that are separated by slashes.
fn run_on(text: Str) -> CommandResult { run_command("", input: text_of(text)) }

// The whole output for a game on the usual board, with nodes that are separated by slashes.
fn game(nodes: Str) -> Text {
  "(;FF[4]GM[1]CA[UTF-8]SZ[19]\n;{nodes.replace("/", "\n;")})\n"
}

const four_moves = "+----------/| . . . . ./| . . 1 4 ./| . 3 2 a ./| . . b . ."

test "a move that's suggested under a figure isn't played" with scenarios {
  with_tool(() => {
    run = run_on("Figure 1 (1-4)/{four_moves}//White should have played 4 at a; Black 5 at b./")
    expect run.stdout == game("B[cb]C[Figure 1 (1-4)]/W[cc]/B[bc]/W[db]")
    expect run.exit_code == 0
  })
}

test "a move that's suggested in a heading is reported, and isn't played" with scenarios {
  with_tool(() => {
    run = run_on("Figure 1/If White 4 at a, Black 5 at b./{four_moves}/")
    expect run.stdout == game("B[cb]C[Figure 1 If White 4 at a, Black 5 at b.]/W[cc]/B[bc]/W[db]")
    expect run.exit_code == 1
    expect run.stderr.contains(`! "If White 4 at a, Black 5 at b" wasn't read as a footnote.`)
  })
}

test "a remark about a figure's own move loses neither it nor the next figure" with scenarios {
  with_tool(() => {
    sequel = "Figure 2 (5-6)/+----------/| . . . . ./| . . X O ./| . X O 6 ./| . . 5 . ./"
    run = run_on("Figure 1 (1-4)/If White 2 at a, Black 3 at b./{four_moves}//{sequel}")
    first = "B[cb]C[Figure 1 (1-4) If White 2 at a, Black 3 at b.]/W[cc]/B[bc]/W[db]"
    expect run.stdout == game("{first}/B[cd]C[Figure 2 (5-6)]/W[dc]")
    expect run.exit_code == 0
  })
}

test "a footnote on the line under a heading is played" with scenarios {
  with_tool(() => {
    run = run_on("Figure 1/5 at 2/+--------/| 2 1 . ./| 3 4 . ./6 at C19; 7 at C18/")
    expect run.stdout == game("B[ba]C[Figure 1 5 at 2]/W[aa]/B[ab]/W[bb]/B[aa]/W[ca]/B[cb]")
    expect run.exit_code == 0
  })
}

test "a figure whose commentary wraps onto a diagram's name is still the game" with scenarios {
  with_tool(() => {
    title = "Figure 2 (4-5)/White should have played as in/Diagram 1 instead."
    run = run_on("{small_figure}//{title}/{five_above}/")
    expect run.stdout == game("{small_figure_moves}/W[db]C[{title.replace("/", " ")}]/B[da]")
    expect run.exit_code == 0
  })
}

test "a variation whose heading wraps onto a figure's name is left out" with scenarios {
  with_tool(() => {
    title = "Variation 1: what White could have done at the end of/Figure 1, had she seen it."
    run = run_on("{small_figure}/{title}/{four_above}/")
    expect run.stdout == game(small_figure_moves)
    expect run.exit_code == 1
    expect run.stderr.lines()[1..] == [
      "Variation 1 (line 6): left out",
      "  ! It can't be read: its heading could begin at line 6 or line 7.",
    ]
  })
}

test "a figure that passes move 100 may drop its hundreds" with scenarios {
  with_tool(() => {
    grid = "+---------------/|  99  98   1   ./| 100   3   .   ./|   .   .   .   ."
    run = run_on("Figure 1 (98-103)/{grid}/2 at 99/")
    expect run.stdout == game("W[ba]MN[98]C[Figure 1 (98-103)]/B[aa]/W[ab]/B[ca]/W[aa]/B[bb]")
    expect run.exit_code == 0
  })
}

test "a footnote in a figure that drops its hundreds may name an earlier move" with scenarios {
  with_tool(() => {
    first = "+---------------/|  96  95   .   ./|  97   .   .   ./|   .   .   .   ."
    second = "+---------------/|   .   X  98   ./|   X  99 100   ./|   .   .   2   ."
    run = run_on("Figure 1 (195-197)/{first}//Figure 2 (198-202)/{second}/1 at 196/")
    opening = "B[ba]MN[195]C[Figure 1 (195-197)]/W[aa]/B[ab]"
    expect run.stdout == game("{opening}/W[ca]C[Figure 2 (198-202)]/B[bb]/W[cb]/B[aa]/W[cc]")
    expect run.exit_code == 0
  })
}

const misprints: List<Text> = [
  "",
  "\n",
  "\n\n",
  " ",
  "|",
  "--",
  ".",
  "X",
  "O",
  "a",
  "0",
  "7",
  " at ",
  "(",
  "é",
  "\u{1b}",
  "72057594037927936",
  "99999999999999999999",
  "\n19 at Z99\n",
  " (after move 3)",
  "\nA B\n",
]

test "damaged input never crashes the program" (edits: List<(u16, u8)>) {
  var input = copy club
  for (position, misprint) in edits {
    at = Int(position) % input.size
    input = concat([input[..at], misprints[Int(misprint) % misprints.size], input[at + 1..]])
    converted = Conversion(input.utf8_lossy()) catch _ { continue }
    expect converted.sgf().ends_with(")\n")
    expect converted.report().text.lines().size >= converted.recovered.entries.size
  }
}

test "a variation with no number isn't the game" with scenarios {
  with_tool(() => {
    run = run_on("{small_figure}//Variation: White resists/{four_above}/")
    expect run.stderr.lines()[1]
      == "Grid 2 (line 8): variation, moves 4-5, after move 3 of Figure 1"
  })
}

test "a diagram doesn't become the game because the figure above it has a misprint" with scenarios {
  with_tool(() => {
    run = run_on("Fig. 1/+--/| X O .//Fig. 2/+--/| X ? 1//Dia. 1/+--/| X O 1/")
    expect run.stderr.lines().last() == "Diagram 1 (line 9): variation, move 1, from the start"
  })
}

test "a range or a position may end a heading's first line" with scenarios {
  with_tool(() => {
    first = "+--------------/| . . . . . . ./| . . 1 . . . 3/| . . 2 . . . ./| . . . . . . ."
    second = "+----------/| . . . . ./| . . O 1 ./| . . X 2 ./| . . . . ."
    title = "Variation 1, after move 53/White could extend."
    run = run_on("Figure 1, moves 52-54/White attacks./{first}//{title}/{second}/")
    opening = "W[cb]MN[52]C[Figure 1, moves 52-54 White attacks.]/B[cc]"
    expect run.stdout
      == game("{opening}\n(;W[gb])\n(;W[db]MN[1]C[{title.replace("/", " ")}]/B[dc])")
    expect run.exit_code == 0
  })
}

test "a remark that begins \"After move 4\" doesn't cost the game a figure" with scenarios {
  with_tool(() => {
    title = "Figure 2 (4-5)/After move 4, Black lives."
    run = run_on("{small_figure}//{title}/{four_above}/")
    expect run.stdout == game("{small_figure_moves}/W[da]C[{title.replace("/", " ")}]/B[db]")
    expect run.exit_code == 0
  })
}

test "a figure whose halves could be either way round can't be read" with scenarios {
  with_tool(() => {
    stones = List.filled_by(100, index => "{(index + 50) % 100 + 1}")
    grid = "+--------/" + stones.chunks(10).map(row => "| {row.join(" ")}/").join("")
    run = run_on("Figure 1 (51-150)/{grid}")
    expect run.exit_code == 2 and run.stdout.is_empty()
    expect run.stderr.starts_with("kifu: Figure 1 (line 2): ")
    expect run.stderr.ends_with(
      "write the last move's number in full if hundreds were dropped, or else take the range out\n"
    )

    expect run_on("Figure 1 (51-150)/{grid.replace(" 50/", " 150/")}").stdout
      .contains("\n;B[aa]MN[51]")
    expect run_on("Figure 1/{grid}").stdout.contains("\n;B[af]C[Figure 1]")
  })
}

test "a variation is left out even if only the figure's name is set apart" with scenarios {
  with_tool(() => {
    title = "Variation 1 shows the end of/Figure 1, as it might have gone."
    run = run_on("{small_figure}//{title}/{four_above}/")
    expect run.stdout == game(small_figure_moves)
    expect run.exit_code == 1
    expect run.stderr.lines()[1..] == [
      "Variation 1 (line 7): left out",
      "  ! It can't be read: its heading could begin at line 7 or line 8.",
    ]
  })
}

test "a figure that's called a Variation in brackets isn't the game" with scenarios {
  with_tool(() => {
    (side, sequel) = ("Figure 2 (Variation A)", "Figure 3 (see Variation A)")
    run = run_on("{small_figure}//{side}/{four_above}//{sequel}/{five_above}/")
    expect run.stdout
      == game("{small_figure_moves}\n(;W[db]C[{sequel}]/B[da])\n(;W[da]C[{side}]/B[db])")
    expect run.exit_code == 0
    expect run.stderr.lines()[1].starts_with("Figure 2 (line 7): variation")
  })
}

test "a move that's suggested in brackets is reported, and isn't played" with scenarios {
  with_tool(() => {
    remark = "If White 4 at a (5 at b), she lives"
    run = run_on("Figure 1/{remark}./{four_moves}/")
    expect run.stdout == game("B[cb]C[Figure 1 {remark}.]/W[cc]/B[bc]/W[db]")
    expect run.exit_code == 1
    expect run.stderr.contains("! \"{remark}\" wasn't read as a footnote.")
  })
}

test "tables above the first figure are reported, and the record begins at it" with scenarios {
  with_tool(() => {
    tables = "Contents/News . . . . 2/Games . . . . 4//Results/X 1 0/0 X 1/1 0 X"
    run = run_on("{tables}//{small_figure}/")
    expect run.stdout == game(small_figure_moves)
    expect run.exit_code == 1
    expect run.stderr.lines() == [
      "Grid 1 (line 2): left out",
      "  ! It can't be read: \"News\" isn't a stone or a point.",
      "Grid 2 (line 6): left out",
      "  ! It can't begin the record: the first diagram needs edges or coordinates to place it.",
      "Figure 1 (line 10): main line, moves 1-3, from the start",
    ]
  })
}

test "a footnote can't name a move that's played only after its diagram forks" with scenarios {
  with_tool(() => {
    first = "+---------------/|  .  .  .  .  ./|  .  . 95 98  ./|  . 97 96  .  ./|  .  .  .  .  ."
    title = "Variation 1 (after move 97 of Figure 1)"
    second = "+----------/| . . . . ./| . . X . ./| . X O 1 ./| . . . . ./2 below 96, 3 below 98"
    run = run_on("Figure 1 (95-98)/{first}//{title}/{second}/")
    fault = "White 3 refers to move 98, whose point isn't known."
    opening = "B[cb]MN[95]C[Figure 1 (95-98)]/W[cc]/B[bc]"
    expect run.stdout
      == game("{opening}\n(;W[db])\n(;W[dc]MN[1]C[{title}]/B[cd]/C[Not played: {fault}])")
    expect run.exit_code == 1 and run.stderr.contains("! {fault}")
  })
}

test "a figure with \"Variation\" on its second line isn't the game" with scenarios {
  with_tool(() => {
    first = "Figure 1/+----------/| . . 1 a ./| . . 2 . ./| . 3 . . .//White 2 should be at a."
    second = "Figure 2, moves 4-5/Variation/+----------/| . . X 4 ./| . . O 5 ./| . X . . ."
    run = run_on("A short game.//{first}//{second}//Black 5 cuts./")
    expect run.stdout == """
      (;FF[4]GM[1]CA[UTF-8]SZ[19]
      ;B[ca]C[Figure 1]
      ;W[cb]
      ;B[bc]
      (;C[The game's moves end here.])
      (;W[da]C[Figure 2, moves 4-5 Variation]
      ;B[db]))

      """
    expect run.exit_code == 0
  })
}

test "commentary is in the record only if it's asked for" with scenarios {
  with_tool(() => {
    (plain, run) = (run_command("club.txt"), run_command("club.txt --commentary"))
    expect run.stdout.contains("C[Friday's game between") and not plain.stdout.contains("Friday")
    expect (run.stderr, run.exit_code) == (plain.stderr, plain.exit_code)
  })
}

test "each sentence goes on the first move that it names" with scenarios {
  text = """
    Club night: Ann against Bo.
    Black 3 decided it.

    Figure 1 (1-5)
    +--------
    | 2 1 . .
    | 3 4 . .
    5 at 2. Black 1 is
    too low.  She knew it! White 4 is
    calm, unlike Black 3. Move 1 still hurts.

    This gives Black 3 points.

    Was move 4 needed?
    """
  expected = """
    (;FF[4]GM[1]CA[UTF-8]SZ[19]C[Club night: Ann against Bo. Black 3 decided it.]
    ;B[ba]C[Figure 1 (1-5)
    Black 1 is too low. She knew it! Move 1 still hurts.]
    ;W[aa]
    ;B[ab]
    ;W[bb]C[White 4 is calm, unlike Black 3.
    Was move 4 needed?]
    ;B[aa]C[This gives Black 3 points.])
    """
  check_option("--commentary", text, expected)
}

test "commentary finds its move in a variation, in the game or in a named diagram" with scenarios {
  text = """
    Figure 1 (1-5)
    +------------
    | . . . . . .
    | . . 1 4 . .
    | . 3 2 5 . .
    | . . . . . .

    Black 1 in Dia. 1 was the move. White 2 of Diagram 9 is not shown.

    Diagram 1 (1-2)
    +------------
    | . . . . . .
    | . . X 2 . .
    | . . O 1 . .
    | . . . . . .

    White 2 must cut. Black 3 would then extend.

    White 4 was a mistake in the game.

    Diagram 2
    +------------
    | . . . . . .
    | . . X 2 . .
    | . X O 1 . .
    | . . . . . .

    Black 2 follows. White 2 had invited this.

    White is safe.
    """
  expected = """
    (;FF[4]GM[1]CA[UTF-8]SZ[19]
    ;B[cb]C[Figure 1 (1-5)]
    ;W[cc]C[White 2 had invited this.]
    (;B[bc]
    (;W[db]C[White 4 was a mistake in the game.]
    ;B[dc])
    (;W[dc]MN[1]C[Diagram 2]
    ;B[db]C[Black 2 follows.
    White is safe.]))
    (;B[dc]MN[1]C[Diagram 1 (1-2)
    Black 1 in Dia. 1 was the move. White 2 of Diagram 9 is not shown.]
    ;W[db]C[White 2 must cut. Black 3 would then extend.]))
    """
  check_option("--commentary", text, expected)
}

test "commentary on a diagram that's left out goes on the root" with scenarios {
  text = """
    A short game.

    Figure 1 (1-4)
    +--------------
    | . . . . . . .
    | . 1 2 . . 3 .
    | . . . . . 4 .

    White 2 attaches.

    Diagram 1
    +--------
    | . . . .
    | . X O .
    | . 1 . .

    Black 1 is solid.
    So is White 2.

    Nobody tried it.

    Figure 2 (5-6)
    +--------------
    | . . . . . . .
    | . X O . . X 5
    | . . . . . O 6

    Black 5 is odd. Black 1 in Diagram 1 is better.
    """
  expected = """
    (;FF[4]GM[1]CA[UTF-8]SZ[19]C[A short game.
    Diagram 1 (left out): Black 1 is solid. So is White 2.
    Diagram 1 (left out): Nobody tried it.]
    ;B[bb]C[Figure 1 (1-4)]
    ;W[cb]C[White 2 attaches.]
    ;B[fb]
    ;W[fc]
    ;B[gb]C[Figure 2 (5-6)
    Black 5 is odd. Black 1 in Diagram 1 is better.]
    ;W[gc])
    """
  check_option("--commentary", text, expected, exit_code: 1, report_has: "Several")
}

test "an impossible move takes commentary, which is escaped" with scenarios {
  text = """
    Figure 1 (1-4)
    +----------
    | . . . . .
    | . . 1 . .
    | . 4 2 . .
    3 at 1

    Black 3 is a misprint [sic];B[aa] and \\ more. White 4 is real.
    """
  expected = """
    (;FF[4]GM[1]CA[UTF-8]SZ[19]
    ;B[cb]C[Figure 1 (1-4)]
    ;W[cc]
    ;C[Not played: Black 3 at C18 is on an occupied point.
    Black 3 is a misprint [sic\\];B[aa\\] and \\\\ more.]
    ;W[bc]MN[4]C[White 4 is real.])
    """
  check_option("--commentary", text, expected, exit_code: 1, report_has: "occupied")
}

test "a move shows the marks of the figure that it was found in" with scenarios {
  text = """
    Figure 1 (98-100)
    +---------------------
    |   .   .   .   .   .
    |   .   .  98   a   .
    |   . 100  99   .   .
    |   .   .   .   .   .

    Figure 2 (101-103)
    +----------
    | . . . . .
    | . . O 1 .
    | . O X 2 .
    | . . 3 . .

    White 2 cuts. Black 99 should have been at a. White 102 punishes it.

    Diagram 1
    +----------
    | . . . . .
    | . . O X .
    | . O X O .
    | . . . 1 .

    Black 1 fails. Black 3 was right.

    White 100 is weak either way.
    """
  expected = """
    (;FF[4]GM[1]CA[UTF-8]SZ[19]
    ;W[cb]MN[98]C[Figure 1 (98-100)]
    ;B[cc]LB[db:a]C[Black 99 should have been at a.]
    ;W[bc]LB[db:a]C[White 100 is weak either way.]
    ;B[db]C[Figure 2 (101-103)]
    ;W[dc]C[White 2 cuts. White 102 punishes it.]
    (;B[cd]C[Black 3 was right.])
    (;B[dd]MN[1]C[Diagram 1
    Black 1 fails.]))
    """
  check_option("--commentary", text, expected)
}

test "marks are written by kind, in reading order" with scenarios {
  text = """
    Figure 1 (11-13)
    +----------------
    |  .  .  .  .  b .
    |  .  Y 11  Q  . C
    |  a  # 12 13  M .
    |  T  W  .  .  . .

    White 12 should be at a, or at b.
    """
  expected = """
    (;FF[4]GM[1]CA[UTF-8]SZ[19]AB[bb][bc]AW[db][bd]
    ;B[cb]MN[11]C[Figure 1 (11-13)]
    ;W[cc]LB[ea:b][ac:a]CR[fb][bd]SQ[bc]TR[bb][db][ad]MA[ec]C[White 12 should be at a, or at b.]
    ;B[dc])
    """
  check_option("--commentary", text, expected)
}

test "where two diagrams mark one point, the first wins" with scenarios {
  text = """
    Figure 1 (1-3)
    +----------
    | . . . . .
    | . . 1 a .
    | . 3 2 . .
    | . . b . .

    Black 3 aims at a and b.

    Diagram 1 (after move 3)
    +----------
    | . . . . .
    | . . X c .
    | . X Q d .
    | . . . . .

    The marked stone needs c or d.
    """
  expected = """
    (;FF[4]GM[1]CA[UTF-8]SZ[19]
    ;B[cb]C[Figure 1 (1-3)]
    ;W[cc]
    ;B[bc]LB[db:a][dc:d][cd:b]TR[cc]C[Diagram 1 (after move 3)
    Black 3 aims at a and b.
    The marked stone needs c or d.])
    """
  check_option("--commentary", text, expected)
}

// Checks the record with the option, and that the report and the exit code are as they are without
// it. `others` are options for both runs.
fn check_option(
  option: Str,
  text: Str,
  expected: Str,
  others: Str = "",
  exit_code: Int = 0,
  report_has: Str = "",
) {
  with_tool(() => {
    run = run_command("{option} {others}", input: text)
    expect run.stdout == "{expected}\n"
    expect run.exit_code == exit_code and run.stderr.contains(report_has)

    without = run_command(others, input: text)
    expect (run.stderr, run.exit_code) == (without.stderr, without.exit_code)
  })
}

test "with --game-only, variations are dropped and the game's figures are kept" with scenarios {
  text = """
    Figure 1 (1-5)
    +------------
    | . . . . . .
    | . . 1 4 . .
    | . 3 2 5 . .
    | . . . . . .

    Diagram 1
    +------------
    | . . . . . .
    | . . X 2 . .
    | . . O 1 . .
    | . . . . . .

    Diagram 2
    +------------
    | . . . . . .
    | . . X . . .
    | . . O X . .
    | . . . 1 . .

    Figure 2 (6-7)
    +------------
    | . . . . . .
    | . . X O 7 .
    | . X O X . .
    | . . 6 . . .
    """
  expected = """
    (;FF[4]GM[1]CA[UTF-8]SZ[19]
    ;B[cb]C[Figure 1 (1-5)]
    ;W[cc]
    ;B[bc]
    ;W[db]
    ;B[dc]
    ;W[cd]C[Figure 2 (6-7)]
    ;B[eb])
    """
  check_option("--game-only", text, expected, report_has: "variation")
}

test "with --game-only, nothing says that the game's moves end" with scenarios {
  text = """
    Figure 1 (1-3)
    +----------
    | . . 1 . .
    | . . 2 . .
    | . 3 . . .

    Variation 1 (4-5)
    +----------
    | . . X 4 .
    | . . O 5 .
    | . X . . .
    """
  expected = """
    (;FF[4]GM[1]CA[UTF-8]SZ[19]
    ;B[ca]C[Figure 1 (1-3)]
    ;W[cb]
    ;B[bc])
    """
  check_option("--game-only", text, expected, report_has: "variation")
}

test "with --game-only, a variation's caption is dropped even from a move of the game"
    with scenarios {
  text = """
    Figure 1 (1-5)
    +------------
    | . . . . . .
    | . . 1 4 . .
    | . 3 2 5 . .
    | . . . . . .

    Diagram 1: White extends
    +------------
    | . . . . . .
    | . . X . . .
    | . 1 O 2 . .
    | . . . . . .

    Diagram 2: The cut
    +------------
    | . . . . . .
    | . . X 1 . .
    | . X O 2 . .
    | . . . . . .

    Diagram 3: The result
    +------------
    | . . . . . .
    | . . X O . .
    | . X O X . .
    | . . . . . .
    """
  expected = """
    (;FF[4]GM[1]CA[UTF-8]SZ[19]
    ;B[cb]C[Figure 1 (1-5)]
    ;W[cc]
    ;B[bc]
    ;W[db]C[Diagram 2: The cut]
    ;B[dc]C[Diagram 3: The result])
    """
  check_option("--game-only", text, expected)
}

test "with --game-only, a variation's misprint is still reported" with scenarios {
  text = """
    Figure 1 (1-5)
    +------------
    | . . . . . .
    | . . 1 4 . .
    | . 3 2 5 . .
    | . . . . . .

    Diagram 1
    +------------
    | . . . . . .
    | . . X . . .
    | . . O 1 . .
    | . . . . . .
    2 at 1
    """
  expected = """
    (;FF[4]GM[1]CA[UTF-8]SZ[19]
    ;B[cb]C[Figure 1 (1-5)]
    ;W[cc]
    ;B[bc]
    ;W[db]
    ;B[dc])
    """
  check_option("--game-only", text, expected, exit_code: 1, report_has: "occupied")
}

test "with --game-only, the game keeps its opening, its numbers and its impossible moves"
    with scenarios {
  text = """
    Figure 1 (11-14)
    +---------------
    |  .  .  .  .  .
    |  .  X 11  O  .
    |  . 14 12  .  .
    13 at 11

    Diagram 1 (after move 12)
    +----------
    | . . . . .
    | . X X O .
    | . . O 1 .
    """
  expected = """
    (;FF[4]GM[1]CA[UTF-8]SZ[9]AB[bb]AW[db]
    ;B[cb]MN[11]C[Figure 1 (11-14)]
    ;W[cc]
    ;C[Not played: Black 13 at C8 is on an occupied point.]
    ;W[bc]MN[14])
    """
  check_option(
    "--game-only",
    text,
    expected,
    others: "--size 9",
    exit_code: 1,
    report_has: "occupied",
  )
}

test "with --game-only, a problem with only variations is just the root" with scenarios {
  text = """
    Figure 1: Black to play
    +------------
    | . . . O X .
    | O O O O X .
    | X X X X X .

    Variation 1
    +------------
    | . 1 . O X .
    | O O O O X .
    | X X X X X .
    """
  expected = """
    (;FF[4]GM[1]CA[UTF-8]SZ[19]AB[ea][eb][ac][bc][cc][dc][ec]AW[da][ab][bb][cb][db]C[Figure 1: Black to play])
    """
  check_option("--game-only", text, expected, report_has: "variation")
}

test "with --game-only and --commentary, no sentence is dropped with its move" with scenarios {
  text = """
    Figure 1 (1-4)
    +----------
    | . . . . .
    | . . 1 4 .
    | . 3 2 . .

    Black 3 is slow.

    Diagram 1: The hane
    +----------
    | . . . . .
    | . . X a .
    | . . O 1 .

    Black 1 aims at a. White 4 took that point.
    """
  expected = """
    (;FF[4]GM[1]CA[UTF-8]SZ[19]
    ;B[cb]C[Figure 1 (1-4)]
    ;W[cc]C[Diagram 1 (variation): Black 1 aims at a.]
    ;B[bc]C[Black 3 is slow.]
    ;W[db]C[White 4 took that point.])
    """
  check_option("--game-only", text, expected, others: "--commentary")
}

test "a footnote with its full number is played at the stone that its grid prints" with scenarios {
  with_tool(() => {
    first = "Figure 1 (1-4)/+--------/| 2 1 . ./| 3 4 . ."
    run = run_on("{first}//Figure 2 (5-9)/--------+/. . 1 2 |/. . 4 3 |/9 at 2/")
    opening = "B[ba]C[Figure 1 (1-4)]/W[aa]/B[ab]/W[bb]"
    expect run.stdout == game("{opening}/B[ra]C[Figure 2 (5-9)]/W[sa]/B[sb]/W[rb]/B[sa]")
    expect run.exit_code == 0
  })
}

test "a full footnote finds a stone that drops its hundreds, and an earlier move" with scenarios {
  with_tool(() => {
    first = "Figure 1 (121-122)/--------------+/  .  .   .  . |/  . 121 122 . |"
    second = "Figure 2 (123-128)/+------------/| 24 23  .  ./| 25 26  .  ."
    run = run_on("{first}//{second}/127 at 24, 128 below 122/")
    opening = "B[qb]MN[121]C[Figure 1 (121-122)]/W[rb]"
    expect run.stdout == game("{opening}/B[ba]C[Figure 2 (123-128)]/W[aa]/B[ab]/W[bb]/B[aa]/W[rc]")
    expect run.exit_code == 0
  })
}

// A figure of three moves, and two ways to play moves 4 and 5 after it.
const small_figure = "Figure 1/+----------/| . . 1 . ./| . . 2 . ./| . 3 . . ."
const small_figure_moves = "B[ca]C[Figure 1]/W[cb]/B[bc]"
const four_above = "+----------/| . . X 4 ./| . . O 5 ./| . X . . ."
const five_above = "+----------/| . . X 5 ./| . . O 4 ./| . X . . ."

test "a figure that's called a Variation after a colon isn't the game" with scenarios {
  with_tool(() => {
    (side, sequel) = ("Figure 2: Variation A", "Figure 3: Variation A was safer")
    run = run_on("{small_figure}//{side}/{four_above}//{sequel}/{five_above}/")
    expect run.stdout
      == game("{small_figure_moves}\n(;W[db]C[{sequel}]/B[da])\n(;W[da]C[{side}]/B[db])")
    expect run.exit_code == 0
    expect run.stderr.lines()[1].starts_with("Figure 2 (line 7): variation")
  })
}

test "a figure that's called a Variation after a comma isn't the game" with scenarios {
  (one, other) = ("Figure 2 (moves 4-5, Variation A)", "Figure 3, Variation B: White resists")
  text = text_of("{small_figure}//{one}/{four_above}//{other}/{five_above}/")
  check_option("--game-only", text, game(small_figure_moves).trim_end(), report_has: "variation")
}

test "a figure with a number such as 2.1a can be called a Variation" with scenarios {
  with_tool(() => {
    run = run_on("{small_figure}//Figure 2.1a (Variation A)/{four_above}/")
    expect run.stderr.lines()[1].starts_with("Figure 2.1A (line 7): variation")
  })
}

// Black 5 can be played where White 2 was.
const corner_ko = "Figure 1/+--------/| 2 1 . ./| 3 4 . ."
const corner_ko_moves = "B[ba]C[Figure 1]/W[aa]/B[ab]/W[bb]"

test "a footnote that wraps is played" with scenarios {
  with_tool(() => {
    for (notes, moves) in [
      ("White 6 at C19 and Black 5/at 2.", "B[aa]/W[ca]"),
      ("5 at 2, 6 at/C19.", "B[aa]/W[ca]"),
      ("5 at 2, 6,/7 elsewhere.", "B[aa]/W[]/B[]"),
      ("5/at 2", "B[aa]"),
    ] {
      run = run_on("{corner_ko}/{notes}/")
      expect (notes, run.stdout, run.exit_code) == (notes, game("{corner_ko_moves}/{moves}"), 0)
    }
  })
}

test "a footnote that wraps isn't commentary, and commentary that wraps isn't played"
    with scenarios {
  with_tool(() => {
    text = "{corner_ko}/Black 5/at 2, 6 at/C19, 7,/8 elsewhere.//White 6 at/C18 would be better./"
    run = run_command("--commentary", input: text_of(text))
    expect run.stdout
      == game("{corner_ko_moves}/B[aa]/W[ca]C[White 6 at C18 would be better.]/B[]/W[]")
    expect run.exit_code == 0
  })
}

test "a footnote that wraps amid commentary is reported" with scenarios {
  with_tool(() => {
    run = run_on("{corner_ko}/Black wins by resignation (5 at/2)./")
    expect run.stdout == game(corner_ko_moves) and run.exit_code == 1
    expect run.stderr.contains(`"Black wins by resignation (5 at 2)" wasn't read as a footnote.`)
  })
}

test "a footnote in square brackets is played, and one with a mark is reported" with scenarios {
  with_tool(() => {
    side = "Diagram 1 (after Figure 1)"
    run = run_on("{corner_ko}/[5 at 2]//{side}/+--------/| X X 1 ./| X O 2 ./*3 at D19/")
    fork = "(;C[The game's moves end here.])\n(;W[ca]MN[1]C[{side}]/B[cb])"
    expect run.stdout == game("{corner_ko_moves}/B[aa]\n{fork}")
    expect run.exit_code == 1 and run.stderr.contains(`"*3 at D19" wasn't read as a footnote.`)
  })
}

test "a footnote with thin spaces is played" with scenarios {
  with_tool(() => {
    run = run_on("{corner_ko}/5\u{2009}at\u{2009}2/")
    expect run.stdout == game("{corner_ko_moves}/B[aa]") and run.exit_code == 0
  })
}

test "a footnote that a mark touches is reported as it's printed" with scenarios {
  with_tool(() => {
    for note in ["* 5 at 2", "*5 at 2", "†5 at 2", "_5 at 2_", "Ko—5 at 2", "5@2"] {
      run = run_on("{corner_ko}/{note}/")
      expect (note, run.stdout, run.exit_code) == (note, game(corner_ko_moves), 1)
      expect run.stderr.contains("! \"{note}\" wasn't read as a footnote.")
    }
  })
}

test "a diagram whose last row has a note or a misprint is reported at that line" with scenarios {
  with_tool(() => {
    noted = "Figure 2/{four_above.replace("X . . .", "X 6 . .   White resigned very soon after this move")}"
    misprinted =
      "Diagram 1 (after Figure 1)/-------------+/ 1  2  3  4 |/ 5  6  7  8 |/ 9 10 ll 12 |"
    run = run_on("{small_figure}//{noted}//{misprinted}/")
    expect run.stdout == game(small_figure_moves) and run.exit_code == 1
    expect run.stderr.lines()[1..] == [
      "Figure 2 (line 11): left out",
      "  ! It can't be read: this row and the one above differ in length.",
      "Diagram 1 (line 17): left out",
      "  ! It can't be read: \"ll\" isn't a stone or a point.",
    ]
  })
}

test "a long note beside the first figure's last row is reported as a short one is" with scenarios {
  with_tool(() => {
    run = run_on("{corner_ko}   Black: Ann Lee/")
    expect run == run_on("{corner_ko}   Ann/") and run.exit_code == 2
  })
}
