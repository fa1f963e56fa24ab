import ./samples { lines_of }

fn grid_of(picture: Str) -> Grid { parse(lines_of(picture)) }

test "stones, empty points, numbers and marks are read" {
  grid = grid_of("X 12 a/W 0 ,")
  expect grid.frame == Frame { width: 3, height: 2 }
  expect grid.clues.map(clue => clue.stone?.name else "empty")
    == ["black", "empty", "white", "empty"]
  expect grid.numbered.map(stone => (stone.number, stone.point.y)) == [(12, 0), (10, 1)]
  expect grid.marks.map(mark => (Char(mark.symbol), mark.point.x)) == [('a', 2), ('W', 0)]
}

test "edges are read, even where they touch a point" {
  expect grid_of("+----/|. ./|. 1").frame.edges == Edges { top: true, left: true }
  expect grid_of(". . |/. 1|/- - +").frame.edges == Edges { bottom: true, right: true }
}

test "coordinates aren't taken for moves or stones" {
  grid = grid_of(each("H J/5 . ./4 . .", ". . 5/. . 4/h j", "H J/5 . . 5/4 . . 4/H J"))
  expect grid.frame == Frame { width: 2, height: 2, left_column: 7, top_row: 5 }
  expect grid.numbered.is_empty()
}

expect grid_of("5 | . ./4 | . .").frame.top_row == 5

test "moves that count down aren't taken for row numbers" {
  expect grid_of(each("A B/3 ./2 ./1 .", "| 3 ./| 2 ./| 1 .")).numbered.size == 3
  expect grid_of("3 ./2 ./1 .") fails Unreadable { line: 0, .. }
}

test "a misprint is reported with its line" {
  expect grid_of(
    each(". ./. . .", ". ./. ?", ". . ./. | .", "A B C/. .", "--/5 | . . | 6")
  ) fails Unreadable { line: 1, .. }
  expect grid_of("A B/. ./B C") fails Unreadable { line: 2, .. }
}
