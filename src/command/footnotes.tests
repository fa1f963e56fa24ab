// Which footnotes are played, and which are only reported.
import server/scenarios { run_command }
import ../main { with_tool }
import ../samples { text_of }
import ./helpers { corner_ko, corner_ko_moves, game, run_on }

with scenarios

const four_moves = "+----------/| . . . . ./| . . 1 4 ./| . 3 2 a ./| . . b . ."

test "a move that's suggested under a figure isn't played" {
  with_tool(() => {
    run = run_on("Figure 1 (1-4)/{four_moves}//White should have played 4 at a; Black 5 at b./")
    expect run.stdout == game("B[cb]C[Figure 1 (1-4)]/W[cc]/B[bc]/W[db]")
    expect run.exit_code == 0
  })
}

test "a move that's suggested in a heading is reported, and isn't played" {
  with_tool(() => {
    run = run_on("Figure 1/If White 4 at a, Black 5 at b./{four_moves}/")
    expect run.stdout == game("B[cb]C[Figure 1 If White 4 at a, Black 5 at b.]/W[cc]/B[bc]/W[db]")
    expect run.exit_code == 1
    expect run.stderr.contains(`! "If White 4 at a, Black 5 at b" wasn't read as a footnote.`)
  })
}

test "a move that's suggested in brackets is reported, and isn't played" {
  with_tool(() => {
    remark = "If White 4 at a (5 at b), she lives"
    run = run_on("Figure 1/{remark}./{four_moves}/")
    expect run.stdout == game("B[cb]C[Figure 1 {remark}.]/W[cc]/B[bc]/W[db]")
    expect run.exit_code == 1
    expect run.stderr.contains("! \"{remark}\" wasn't read as a footnote.")
  })
}

test "a remark about a figure's own move loses neither it nor the next figure" {
  with_tool(() => {
    sequel = "Figure 2 (5-6)/+----------/| . . . . ./| . . X O ./| . X O 6 ./| . . 5 . ./"
    run = run_on("Figure 1 (1-4)/If White 2 at a, Black 3 at b./{four_moves}//{sequel}")
    first = "B[cb]C[Figure 1 (1-4) If White 2 at a, Black 3 at b.]/W[cc]/B[bc]/W[db]"
    expect run.stdout == game("{first}/B[cd]C[Figure 2 (5-6)]/W[dc]")
    expect run.exit_code == 0
  })
}

test "a footnote on the line under a heading is played" {
  with_tool(() => {
    run = run_on("Figure 1/5 at 2/+--------/| 2 1 . ./| 3 4 . ./6 at C19; 7 at C18/")
    expect run.stdout == game("B[ba]C[Figure 1 5 at 2]/W[aa]/B[ab]/W[bb]/B[aa]/W[ca]/B[cb]")
    expect run.exit_code == 0
  })
}

test "a footnote that wraps is played" {
  with_tool(() => {
    for (notes, moves) in [
      ("White 6 at C19 and Black 5/at 2.", "B[aa]/W[ca]"),
      ("5 at 2, 6 at/C19.", "B[aa]/W[ca]"),
      ("5 at 2, 6,/7 elsewhere.", "B[aa]/W[]/B[]"),
      ("5/at 2", "B[aa]"),
    ] {
      run = run_on("{corner_ko}/{notes}/")
      expect (notes, run.stdout, run.exit_code) == (notes, game("{corner_ko_moves}/{moves}"), 0)
    }
  })
}

test "a footnote that wraps isn't commentary, and commentary that wraps isn't played" {
  with_tool(() => {
    text = "{corner_ko}/Black 5/at 2, 6 at/C19, 7,/8 elsewhere.//White 6 at/C18 would be better./"
    run = run_command("--commentary", input: text_of(text))
    expect run.stdout
      == game("{corner_ko_moves}/B[aa]/W[ca]C[White 6 at C18 would be better.]/B[]/W[]")
    expect run.exit_code == 0
  })
}

test "a footnote that wraps amid commentary is reported" {
  with_tool(() => {
    run = run_on("{corner_ko}/Black wins by resignation (5 at/2)./")
    expect run.stdout == game(corner_ko_moves) and run.exit_code == 1
    expect run.stderr.contains(`"Black wins by resignation (5 at 2)" wasn't read as a footnote.`)
  })
}

test "a footnote in square brackets is played, and one with a mark is reported" {
  with_tool(() => {
    side = "Diagram 1 (after Figure 1)"
    run = run_on("{corner_ko}/[5 at 2]//{side}/+--------/| X X 1 ./| X O 2 ./*3 at D19/")
    fork = "(;C[The game's moves end here.])\n(;W[ca]MN[1]C[{side}]/B[cb])"
    expect run.stdout == game("{corner_ko_moves}/B[aa]\n{fork}")
    expect run.exit_code == 1 and run.stderr.contains(`"*3 at D19" wasn't read as a footnote.`)
  })
}

test "a footnote with thin spaces is played" {
  with_tool(() => {
    run = run_on("{corner_ko}/5\u{2009}at\u{2009}2/")
    expect run.stdout == game("{corner_ko_moves}/B[aa]") and run.exit_code == 0
  })
}

test "a footnote that a mark touches is reported as it's printed" {
  with_tool(() => {
    for note in ["* 5 at 2", "*5 at 2", "†5 at 2", "_5 at 2_", "Ko—5 at 2", "5@2"] {
      run = run_on("{corner_ko}/{note}/")
      expect (note, run.stdout, run.exit_code) == (note, game(corner_ko_moves), 1)
      expect run.stderr.contains("! \"{note}\" wasn't read as a footnote.")
    }
  })
}
