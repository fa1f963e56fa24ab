import ./grid
import ./main_line
import ./samples { after, record_of, sample }

// The record on one line, without the properties that every sample has.
fn written(record: Record, is_game_only: Bool = false) -> Text {
  write(record, main_line.find(record), is_game_only: is_game_only)
    .replace("\n", "")
    .replace("FF[4]GM[1]CA[UTF-8]SZ[5]", "")
}

test "the opening stones, the first number and a pass are written" {
  expect written(record_of("X X 7/O . ./8 passes")) == "(;AB[aa][ba]AW[ab];B[ca]MN[7]C[Grid 1];W[])"
}

test "the game comes before a variation that was printed first" {
  var record = record_of("Fig. 1/1 ./. .")
  record.attach(sample("Dia. 1/X 1/2 ."), after(0, 1))
  record.attach(sample("Fig. 2/X 2/. 3"), after(0, 1))
  expect written(record) == "(;;B[aa]C[Fig. 1];W[ba]C[Dia. 1Fig. 2](;B[bb])(;B[ab]MN[2]))"
}

test "a variation from the last move isn't written as the game" {
  var record = record_of("Fig. 1/1 ./. .")
  record.attach(sample("Dia. 1/X 1/. ."), after(0, 1))
  expect written(record)
    == "(;;B[aa]C[Fig. 1](;C[The game's moves end here.])(;W[ba]MN[1]C[Dia. 1]))"
}

test "in the game alone, a diagram with no moves keeps its caption only at the game's positions" {
  var record = record_of("Fig. 1/1 ./. .")
  record.attach(sample("Dia. 1/X 1/. ."), after(0, 1))
  record.attach(sample("Dia. 2/X O/. ."), after(1, 1))
  record.attach(sample("Var. 3/X ./. ."), after(0, 1))
  expect written(record, is_game_only: true) == "(;;B[aa]C[Fig. 1Var. 3])"
}

test "if the first diagram is a variation, the game alone is just its opening position" {
  expect written(record_of("Var. 1/X 1/O ."), is_game_only: true) == "(;AB[aa]AW[ab])"
}

test "an impossible move is a comment" {
  expect written(record_of("1 3/. ./2 at 1"))
    == "(;;B[aa]C[Grid 1];C[Not played: White 2 at A5 is on an occupied point.];B[ba]MN[3])"
}

test "a caption can't end its comment" {
  expect written(record_of(`Fig. 1 [a\]/. ./. .`)) == `(;C[Fig. 1 [a\\\]])`
}

test "every symbol that marks a point is written as one mark" {
  symbol = u8(each(33..127))
  if grid.mark_symbols.has(symbol) {
    expect marks_text([Mark { point: Point { x: 0, y: 1 }, symbol }]).count("[ab") == 1
  }
}
