// The record with --commentary.
import server/scenarios { run_command }
import ../main { with_tool }
import ./helpers { check_option }

with scenarios

test "commentary is in the record only if it's asked for" {
  with_tool(() => {
    (plain, run) = (run_command("club.txt"), run_command("club.txt --commentary"))
    expect run.stdout.contains("C[Friday's game between") and not plain.stdout.contains("Friday")
    expect (run.stderr, run.exit_code) == (plain.stderr, plain.exit_code)
  })
}

test "each sentence goes on the first move that it names" {
  text = """
    Club night: Ann against Bo.
    Black 3 decided it.

    Figure 1 (1-5)
    +--------
    | 2 1 . .
    | 3 4 . .
    5 at 2. Black 1 is
    too low.  She knew it! White 4 is
    calm, unlike Black 3. Move 1 still hurts.

    This gives Black 3 points.

    Was move 4 needed?
    """
  expected = """
    (;FF[4]GM[1]CA[UTF-8]SZ[19]C[Club night: Ann against Bo. Black 3 decided it.]
    ;B[ba]C[Figure 1 (1-5)
    Black 1 is too low. She knew it! Move 1 still hurts.]
    ;W[aa]
    ;B[ab]
    ;W[bb]C[White 4 is calm, unlike Black 3.
    Was move 4 needed?]
    ;B[aa]C[This gives Black 3 points.])
    """
  check_option("--commentary", text, expected)
}

test "commentary finds its move in a variation, in the game or in a named diagram" {
  text = """
    Figure 1 (1-5)
    +------------
    | . . . . . .
    | . . 1 4 . .
    | . 3 2 5 . .
    | . . . . . .

    Black 1 in Dia. 1 was the move. White 2 of Diagram 9 is not shown.

    Diagram 1 (1-2)
    +------------
    | . . . . . .
    | . . X 2 . .
    | . . O 1 . .
    | . . . . . .

    White 2 must cut. Black 3 would then extend.

    White 4 was a mistake in the game.

    Diagram 2
    +------------
    | . . . . . .
    | . . X 2 . .
    | . X O 1 . .
    | . . . . . .

    Black 2 follows. White 2 had invited this.

    White is safe.
    """
  expected = """
    (;FF[4]GM[1]CA[UTF-8]SZ[19]
    ;B[cb]C[Figure 1 (1-5)]
    ;W[cc]C[White 2 had invited this.]
    (;B[bc]
    (;W[db]C[White 4 was a mistake in the game.]
    ;B[dc])
    (;W[dc]MN[1]C[Diagram 2]
    ;B[db]C[Black 2 follows.
    White is safe.]))
    (;B[dc]MN[1]C[Diagram 1 (1-2)
    Black 1 in Dia. 1 was the move. White 2 of Diagram 9 is not shown.]
    ;W[db]C[White 2 must cut. Black 3 would then extend.]))
    """
  check_option("--commentary", text, expected)
}

test "commentary on a diagram that's left out goes on the root" {
  text = """
    A short game.

    Figure 1 (1-4)
    +--------------
    | . . . . . . .
    | . 1 2 . . 3 .
    | . . . . . 4 .

    White 2 attaches.

    Diagram 1
    +--------
    | . . . .
    | . X O .
    | . 1 . .

    Black 1 is solid.
    So is White 2.

    Nobody tried it.

    Figure 2 (5-6)
    +--------------
    | . . . . . . .
    | . X O . . X 5
    | . . . . . O 6

    Black 5 is odd. Black 1 in Diagram 1 is better.
    """
  expected = """
    (;FF[4]GM[1]CA[UTF-8]SZ[19]C[A short game.
    Diagram 1 (left out): Black 1 is solid. So is White 2.
    Diagram 1 (left out): Nobody tried it.]
    ;B[bb]C[Figure 1 (1-4)]
    ;W[cb]C[White 2 attaches.]
    ;B[fb]
    ;W[fc]
    ;B[gb]C[Figure 2 (5-6)
    Black 5 is odd. Black 1 in Diagram 1 is better.]
    ;W[gc])
    """
  check_option("--commentary", text, expected, exit_code: 1, report_has: "Several")
}

test "an impossible move takes commentary, which is escaped" {
  text = """
    Figure 1 (1-4)
    +----------
    | . . . . .
    | . . 1 . .
    | . 4 2 . .
    3 at 1

    Black 3 is a misprint [sic];B[aa] and \\ more. White 4 is real.
    """
  expected = """
    (;FF[4]GM[1]CA[UTF-8]SZ[19]
    ;B[cb]C[Figure 1 (1-4)]
    ;W[cc]
    ;C[Not played: Black 3 at C18 is on an occupied point.
    Black 3 is a misprint [sic\\];B[aa\\] and \\\\ more.]
    ;W[bc]MN[4]C[White 4 is real.])
    """
  check_option("--commentary", text, expected, exit_code: 1, report_has: "occupied")
}

test "a move shows the marks of the figure that it was found in" {
  text = """
    Figure 1 (98-100)
    +---------------------
    |   .   .   .   .   .
    |   .   .  98   a   .
    |   . 100  99   .   .
    |   .   .   .   .   .

    Figure 2 (101-103)
    +----------
    | . . . . .
    | . . O 1 .
    | . O X 2 .
    | . . 3 . .

    White 2 cuts. Black 99 should have been at a. White 102 punishes it.

    Diagram 1
    +----------
    | . . . . .
    | . . O X .
    | . O X O .
    | . . . 1 .

    Black 1 fails. Black 3 was right.

    White 100 is weak either way.
    """
  expected = """
    (;FF[4]GM[1]CA[UTF-8]SZ[19]
    ;W[cb]MN[98]C[Figure 1 (98-100)]
    ;B[cc]LB[db:a]C[Black 99 should have been at a.]
    ;W[bc]LB[db:a]C[White 100 is weak either way.]
    ;B[db]C[Figure 2 (101-103)]
    ;W[dc]C[White 2 cuts. White 102 punishes it.]
    (;B[cd]C[Black 3 was right.])
    (;B[dd]MN[1]C[Diagram 1
    Black 1 fails.]))
    """
  check_option("--commentary", text, expected)
}

test "marks are written by kind, in reading order" {
  text = """
    Figure 1 (11-13)
    +----------------
    |  .  .  .  .  b .
    |  .  Y 11  Q  . C
    |  a  # 12 13  M .
    |  T  W  .  .  . .

    White 12 should be at a, or at b.
    """
  expected = """
    (;FF[4]GM[1]CA[UTF-8]SZ[19]AB[bb][bc]AW[db][bd]
    ;B[cb]MN[11]C[Figure 1 (11-13)]
    ;W[cc]LB[ea:b][ac:a]CR[fb][bd]SQ[bc]TR[bb][db][ad]MA[ec]C[White 12 should be at a, or at b.]
    ;B[dc])
    """
  check_option("--commentary", text, expected)
}

test "where two diagrams mark one point, the first wins" {
  text = """
    Figure 1 (1-3)
    +----------
    | . . . . .
    | . . 1 a .
    | . 3 2 . .
    | . . b . .

    Black 3 aims at a and b.

    Diagram 1 (after move 3)
    +----------
    | . . . . .
    | . . X c .
    | . X Q d .
    | . . . . .

    The marked stone needs c or d.
    """
  expected = """
    (;FF[4]GM[1]CA[UTF-8]SZ[19]
    ;B[cb]C[Figure 1 (1-3)]
    ;W[cc]
    ;B[bc]LB[db:a][dc:d][cd:b]TR[cc]C[Diagram 1 (after move 3)
    Black 3 aims at a and b.
    The marked stone needs c or d.])
    """
  check_option("--commentary", text, expected)
}
