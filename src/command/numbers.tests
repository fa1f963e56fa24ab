// Which move a number stands for, on a grid or in a footnote.
import server/scenarios
import ../main { with_tool }
import ./helpers { check_record, game, run_on }

with scenarios

test "a figure that passes move 100 may drop its hundreds" {
  with_tool(() => {
    grid = "+---------------/|  99  98   1   ./| 100   3   .   ./|   .   .   .   ."
    run = run_on("Figure 1 (98-103)/{grid}/2 at 99/")
    expect run.stdout == game("W[ba]MN[98]C[Figure 1 (98-103)]/B[aa]/W[ab]/B[ca]/W[aa]/B[bb]")
    expect run.exit_code == 0
  })
}

test "a footnote in a figure that drops its hundreds may name an earlier move" {
  with_tool(() => {
    first = "+---------------/|  96  95   .   ./|  97   .   .   ./|   .   .   .   ."
    second = "+---------------/|   .   X  98   ./|   X  99 100   ./|   .   .   2   ."
    run = run_on("Figure 1 (195-197)/{first}//Figure 2 (198-202)/{second}/1 at 196/")
    opening = "B[ba]MN[195]C[Figure 1 (195-197)]/W[aa]/B[ab]"
    expect run.stdout == game("{opening}/W[ca]C[Figure 2 (198-202)]/B[bb]/W[cb]/B[aa]/W[cc]")
    expect run.exit_code == 0
  })
}

test "a figure whose halves could be either way round can't be read" {
  with_tool(() => {
    stones = List.filled_by(100, index => "{(index + 50) % 100 + 1}")
    grid = "+--------/" + stones.chunks(10).map(row => "| {row.join(" ")}/").join("")
    run = run_on("Figure 1 (51-150)/{grid}")
    expect run.exit_code == 2 and run.stdout.is_empty()
    expect run.stderr.starts_with("kifu: Figure 1 (line 2): ")
    expect run.stderr.ends_with(
      "write the last move's number in full if hundreds were dropped, or else take the range out\n"
    )

    expect run_on("Figure 1 (51-150)/{grid.replace(" 50/", " 150/")}").stdout
      .contains("\n;B[aa]MN[51]")
    expect run_on("Figure 1/{grid}").stdout.contains("\n;B[af]C[Figure 1]")
  })
}

test "a footnote with its full number is played at the stone that its grid prints" {
  with_tool(() => {
    first = "Figure 1 (1-4)/+--------/| 2 1 . ./| 3 4 . ."
    run = run_on("{first}//Figure 2 (5-9)/--------+/. . 1 2 |/. . 4 3 |/9 at 2/")
    opening = "B[ba]C[Figure 1 (1-4)]/W[aa]/B[ab]/W[bb]"
    expect run.stdout == game("{opening}/B[ra]C[Figure 2 (5-9)]/W[sa]/B[sb]/W[rb]/B[sa]")
    expect run.exit_code == 0
  })
}

test "a full footnote finds a stone that drops its hundreds, and an earlier move" {
  with_tool(() => {
    first = "Figure 1 (121-122)/--------------+/  .  .   .  . |/  . 121 122 . |"
    second = "Figure 2 (123-128)/+------------/| 24 23  .  ./| 25 26  .  ."
    run = run_on("{first}//{second}/127 at 24, 128 below 122/")
    opening = "B[qb]MN[121]C[Figure 1 (121-122)]/W[rb]"
    expect run.stdout == game("{opening}/B[ba]C[Figure 2 (123-128)]/W[aa]/B[ab]/W[bb]/B[aa]/W[rc]")
    expect run.exit_code == 0
  })
}

test "a footnote can't name a move that's played only after its diagram forks" {
  with_tool(() => {
    first = "+---------------/|  .  .  .  .  ./|  .  . 95 98  ./|  . 97 96  .  ./|  .  .  .  .  ."
    title = "Variation 1 (after move 97 of Figure 1)"
    second = "+----------/| . . . . ./| . . X . ./| . X O 1 ./| . . . . ./2 below 96, 3 below 98"
    run = run_on("Figure 1 (95-98)/{first}//{title}/{second}/")
    fault = "White 3 refers to move 98, whose point isn't known."
    opening = "B[cb]MN[95]C[Figure 1 (95-98)]/W[cc]/B[bc]"
    expect run.stdout
      == game("{opening}\n(;W[db])\n(;W[dc]MN[1]C[{title}]/B[cd]/C[Not played: {fault}])")
    expect run.exit_code == 1 and run.stderr.contains("! {fault}")
  })
}

test "a 0 is move 10, and White opens after two black stones" {
  text = """
    Figure 1: Two stones
    . . . . . . . . .
    . . . . . . . . .
    . . 1 . 7 . X . .
    . . . . . . 8 . .
    . . 3 . 9 . 2 . .
    . . 4 . . . . . .
    . . X . 6 . 5 . .
    . . . . . 0 . . .
    . . . . . . . . .
    11 passes, 12 right of 0
    """
  expected = """
    (;FF[4]GM[1]CA[UTF-8]SZ[9]AB[gc][cg]
    ;W[cc]C[Figure 1: Two stones]
    ;B[ge]
    ;W[ce]
    ;B[cf]
    ;W[gg]
    ;B[eg]
    ;W[ec]
    ;B[gd]
    ;W[ee]
    ;B[fh]
    ;W[]
    ;B[gh])
    """
  check_record(text, expected)
}
