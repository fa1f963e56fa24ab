import ./placement
import ./samples { after, corner, record_of, sample }

// The top left corner changes at moves 1 and 5.
const game = "Figure 1/1 . . . 2/5 . . . ./. . . . ./. . . 3 4"

// The number of moves that are played at each position that fits in the corner.
fn fits_after(record: Record, text: Str) -> List<Int> {
  diagram = sample(text)
  best_fits(record, diagram, candidates(record, diagram), [corner]).map(fit => fit.position.played)
}

test "a corner that counts from 1 fits for as long as it stays the same" {
  expect fits_after(record_of(game), "X ./. 1") == [1, 2, 3, 4]
}

test "the numbering, the first player and the editor narrow down the fits" {
  record = record_of(game)
  expect fits_after(record, "X ./. 4") == [3]
  expect fits_after(record, "Dia. 1, White first/X ./. 1") == [1, 3]
  expect fits_after(record, "Dia. 1, after move 2 of Figure 1/X ./. 9") == [2]
  expect fits_after(record, "Dia. 1, after Figure 1/X ./X 9") == [5]
  expect fits_after(record, "Dia. 1, from the start/. ./. 9") == [0]
}

test "a stone that's added, left out or of the wrong color never fits, whatever the editor says" {
  text = each("X X/. 1", ". ./X 1", "O ./. 1", "Dia. 1, after move 2/X ./X 1")
  expect fits_after(record_of(game), text).is_empty()
}

test "an odd reading is used only when there's no other" {
  record = record_of(game)
  expect fits_after(record, "X ./1 .") == [1, 2, 3, 4]
  expect fits_after(record, "X ./6 .") == [5]
  expect fits_after(record, "Dia. 1, Black first/X ./X 1") == [5]
}

test "a position that two diagrams share is one fit" {
  var record = record_of(game)
  record.attach(sample("X ./5 6"), after(0, 4))
  expect fits_after(record, "X 6/X .") == [5]
}

test "a position with no moves can be continued from any number" {
  var record = record_of("X ./O .")
  expect fits_after(record, "X 51/O .") == [0]
  record.attach(sample("X ./O 1"), after(0, 0))
  expect fits_after(record, "X 51/O .") == [0]
}

test "a diagram with no edges is placed by its stones" {
  record = record_of(game)
  diagram = sample("6 ./X O")
  origins = placement.origins(diagram.grid.frame, 5)
  expect best_fits(record, diagram, candidates(record, diagram), origins)
    == [Fit { ..after(0, 5), origin: Point { x: 3, y: 2 } }]
}

test "a near miss names the points that differ" {
  record = record_of(game)
  diagram = sample("X O/X 1")
  expect nearest(record, diagram.grid.clues, candidates(record, diagram), [corner])
    == NearMiss { fit: after(0, 5), wrong: [Clue { point: Point { x: 1, y: 0 }, stone: :white }] }
}
