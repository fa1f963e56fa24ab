import ./grid
import ./samples { lines_of }

fn frame_of(picture: Str) -> Frame { grid.parse(lines_of(picture)).frame }

fn places(picture: Str) -> List<(Int, Int)> {
  origins(frame_of(picture), 4).map(origin => (origin.x, origin.y))
}

test "two edges or coordinates give one place" {
  expect places("--/| . ./| . .") == [(0, 0)]
  expect places("--/. . |/. . |") == [(2, 0)]
  expect places("| . ./| . ./--") == [(0, 2)]
  expect places(". . |/. . |/--") == [(2, 2)]
  expect places("B C/3 . ./2 . .") == [(1, 1)]
}

test "a side or the middle can lie in several places" {
  expect places("--/. ./. .") == [(0, 0), (1, 0), (2, 0)]
  expect places(". ./. .").size == 9
}

test "a frame that contradicts the board has no place" {
  expect places(each("| . . |/| . . |", ". . . . ./--", "B C/| . .", "A B/5 . ./4 . .")).is_empty()
}

test "the board's size comes from opposite edges, coordinates or a bare square" {
  expect size_shown(frame_of(each("| . . . |/--", "--/./././--", "--/3 | . .", "B C/. . |"))) == 3
  expect size_suggested(Frame { width: 9, height: 9 }) == 9
  expect size_suggested(Frame { width: 9, height: 9, left_column: 10, top_row: 19 }) is none
  expect size_shown(frame_of("--/| . ./| . .")) is none
}
