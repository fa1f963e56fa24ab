// The record with --game-only.
import server/scenarios
import ./helpers { check_option }

with scenarios

test "with --game-only, variations are dropped and the game's figures are kept" {
  text = """
    Figure 1 (1-5)
    +------------
    | . . . . . .
    | . . 1 4 . .
    | . 3 2 5 . .
    | . . . . . .

    Diagram 1
    +------------
    | . . . . . .
    | . . X 2 . .
    | . . O 1 . .
    | . . . . . .

    Diagram 2
    +------------
    | . . . . . .
    | . . X . . .
    | . . O X . .
    | . . . 1 . .

    Figure 2 (6-7)
    +------------
    | . . . . . .
    | . . X O 7 .
    | . X O X . .
    | . . 6 . . .
    """
  expected = """
    (;FF[4]GM[1]CA[UTF-8]SZ[19]
    ;B[cb]C[Figure 1 (1-5)]
    ;W[cc]
    ;B[bc]
    ;W[db]
    ;B[dc]
    ;W[cd]C[Figure 2 (6-7)]
    ;B[eb])
    """
  check_option("--game-only", text, expected, report_has: "variation")
}

test "with --game-only, nothing says that the game's moves end" {
  text = """
    Figure 1 (1-3)
    +----------
    | . . 1 . .
    | . . 2 . .
    | . 3 . . .

    Variation 1 (4-5)
    +----------
    | . . X 4 .
    | . . O 5 .
    | . X . . .
    """
  expected = """
    (;FF[4]GM[1]CA[UTF-8]SZ[19]
    ;B[ca]C[Figure 1 (1-3)]
    ;W[cb]
    ;B[bc])
    """
  check_option("--game-only", text, expected, report_has: "variation")
}

test "with --game-only, a variation's caption is dropped even from a move of the game" {
  text = """
    Figure 1 (1-5)
    +------------
    | . . . . . .
    | . . 1 4 . .
    | . 3 2 5 . .
    | . . . . . .

    Diagram 1: White extends
    +------------
    | . . . . . .
    | . . X . . .
    | . 1 O 2 . .
    | . . . . . .

    Diagram 2: The cut
    +------------
    | . . . . . .
    | . . X 1 . .
    | . X O 2 . .
    | . . . . . .

    Diagram 3: The result
    +------------
    | . . . . . .
    | . . X O . .
    | . X O X . .
    | . . . . . .
    """
  expected = """
    (;FF[4]GM[1]CA[UTF-8]SZ[19]
    ;B[cb]C[Figure 1 (1-5)]
    ;W[cc]
    ;B[bc]
    ;W[db]C[Diagram 2: The cut]
    ;B[dc]C[Diagram 3: The result])
    """
  check_option("--game-only", text, expected)
}

test "with --game-only, a variation's misprint is still reported" {
  text = """
    Figure 1 (1-5)
    +------------
    | . . . . . .
    | . . 1 4 . .
    | . 3 2 5 . .
    | . . . . . .

    Diagram 1
    +------------
    | . . . . . .
    | . . X . . .
    | . . O 1 . .
    | . . . . . .
    2 at 1
    """
  expected = """
    (;FF[4]GM[1]CA[UTF-8]SZ[19]
    ;B[cb]C[Figure 1 (1-5)]
    ;W[cc]
    ;B[bc]
    ;W[db]
    ;B[dc])
    """
  check_option("--game-only", text, expected, exit_code: 1, report_has: "occupied")
}

test "with --game-only, the game keeps its opening, its numbers and its impossible moves" {
  text = """
    Figure 1 (11-14)
    +---------------
    |  .  .  .  .  .
    |  .  X 11  O  .
    |  . 14 12  .  .
    13 at 11

    Diagram 1 (after move 12)
    +----------
    | . . . . .
    | . X X O .
    | . . O 1 .
    """
  expected = """
    (;FF[4]GM[1]CA[UTF-8]SZ[9]AB[bb]AW[db]
    ;B[cb]MN[11]C[Figure 1 (11-14)]
    ;W[cc]
    ;C[Not played: Black 13 at C8 is on an occupied point.]
    ;W[bc]MN[14])
    """
  check_option(
    "--game-only",
    text,
    expected,
    others: "--size 9",
    exit_code: 1,
    report_has: "occupied",
  )
}

test "with --game-only, a problem with only variations is just the root" {
  text = """
    Figure 1: Black to play
    +------------
    | . . . O X .
    | O O O O X .
    | X X X X X .

    Variation 1
    +------------
    | . 1 . O X .
    | O O O O X .
    | X X X X X .
    """
  expected = """
    (;FF[4]GM[1]CA[UTF-8]SZ[19]AB[ea][eb][ac][bc][cc][dc][ec]AW[da][ab][bb][cb][db]C[Figure 1: Black to play])
    """
  check_option("--game-only", text, expected, report_has: "variation")
}

test "with --game-only and --commentary, no sentence is dropped with its move" {
  text = """
    Figure 1 (1-4)
    +----------
    | . . . . .
    | . . 1 4 .
    | . 3 2 . .

    Black 3 is slow.

    Diagram 1: The hane
    +----------
    | . . . . .
    | . . X a .
    | . . O 1 .

    Black 1 aims at a. White 4 took that point.
    """
  expected = """
    (;FF[4]GM[1]CA[UTF-8]SZ[19]
    ;B[cb]C[Figure 1 (1-4)]
    ;W[cc]C[Diagram 1 (variation): Black 1 aims at a.]
    ;B[bc]C[Black 3 is slow.]
    ;W[db]C[White 4 took that point.])
    """
  check_option("--game-only", text, expected, others: "--commentary")
}
