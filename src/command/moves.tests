// Moves that can't be played, and diagrams that can't be attached.
import server/scenarios
import ./helpers { check_record }

with scenarios

test "a ko, a move off the board and a suicide are listed, and aren't played" {
  text = """
    Figure 1
    +----------
    | 1 O X . X
    | O X . X .
    2 at B19, 3 above 1, 4 at D19, 5 at B19
    """
  expected = """
    (;FF[4]GM[1]CA[UTF-8]SZ[19]AB[ca][ea][bb][db]AW[ba][ab]
    ;B[aa]C[Figure 1]
    ;C[Not played: White 2 at B19 retakes the ko at once.]
    ;C[Not played: Black 3 is off the board.]
    ;C[Not played: White 4 at D19 is suicide.]
    ;B[ba]MN[5])
    """
  check_record(text, expected, exit_code: 1, report_has: "suicide")
}

test "a move that's given twice or missing is listed, and the others keep their numbers" {
  text = """
    Figure 1 (1-7)
    +--------
    | 1 2 . a
    | 2 5 . .
    6 at a
    """
  expected = """
    (;FF[4]GM[1]CA[UTF-8]SZ[19]
    ;B[aa]C[Figure 1 (1-7)]
    ;C[Not played: White 2 is given in more than one place.]
    ;C[Not played: Neither the grid nor a footnote gives moves 3-4.]
    ;B[bb]MN[5]
    ;W[da]
    ;C[Not played: Neither the grid nor a footnote gives move 7.])
    """
  check_record(text, expected, exit_code: 1, report_has: "Neither")
}

test "a figure that fits no position is compared with the nearest" {
  text = """
    Figure 1
    +----------
    | . . 1 . .
    | . . 2 . .
    | . 3 . . .

    Figure 2
    +----------
    | . . X 4 .
    | . . X 5 .
    | . X . . .
    """
  expected = """
    (;FF[4]GM[1]CA[UTF-8]SZ[19]
    ;B[ca]C[Figure 1]
    ;W[cb]
    ;B[bc])
    """
  check_record(text, expected, exit_code: 1, report_has: "nearest")
}
