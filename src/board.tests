import random

// Rows are separated by spaces.
fn board_of(picture: Str) -> Board {
  rows = picture.words().list()
  var board = Board(rows.size)
  for point in board.points() {
    symbol = rows[point.y][point.x]
    if symbol != '.' {
      board.set(point, if symbol == 'X' { Color.black } else { Color.white })
    }
  }

  board
}

fn black_plays(picture: Str, x: Int, y: Int) -> Board {
  board = board_of(picture)
  board.after_move(:black, Point { x, y }, board)
}

test "a move captures every group that it surrounds" {
  expect black_plays("OX. ... ...", 0, 1) == board_of(".X. X.. ...")
  expect black_plays("O.O OXO X.X", 1, 0) == board_of(".X. .X. X.X")
  expect black_plays("O.O OXO X..", 1, 0) == board_of(".XO .XO X..")
}

test "stones that only touch diagonally aren't a group" {
  expect black_plays("OX. .O. ...", 0, 1) == board_of(".X. XO. ...")
}

test "a move with no liberty is suicide, unless it captures" {
  expect black_plays(".O. O.. ...", 0, 0) fails :suicide
  expect black_plays(".XO OO. ...", 0, 0) fails :suicide
  expect black_plays(".OX OX. ...", 0, 0) == board_of("X.X OX. ...")
}

expect black_plays("O.. ... ...", 0, 0) fails :occupied
expect black_plays("... ... ...", 3, 0) fails :off_board

test "a ko can't be retaken at once" {
  before = board_of(".OX OX. ...")
  taken = before.after_move(:black, Point { x: 0, y: 0 }, before)
  expect taken.after_move(:white, Point { x: 1, y: 0 }, before) fails :ko
  expect taken.after_move(:white, Point { x: 1, y: 0 }, taken) == before
}

// A slow model of capture: life spreads from the empty points through the stones of one color, and
// those that it never reaches are removed.
fn without_dead(take board: Board, color: Color) -> Board {
  stones = board.points().filter(point => board.stone(point) == color)
  var alive = board.points().filter(point => board.stone(point) is none)
  for _ in stones {
    for stone in stones {
      if alive.any(other => (other.x - stone.x).abs() + (other.y - stone.y).abs() == 1) {
        alive.push_unique(stone)
      }
    }
  }

  for stone in stones {
    if not alive.has(stone) { board.set(stone, none) }
  }

  board
}

test "random games agree with a slow model" (seed: u64) {
  var rng = random.new(seed)
  var board = Board(2 + rng.below(4))
  var previous = board, color = Color.black
  for _ in 0..60 {
    point = Point { x: rng.below(board.size), y: rng.below(board.size) }
    var placed = board
    placed.set(point, color)
    expected = without_dead(placed, color.opponent())
    if board.stone(point) is not none {
      expect board.after_move(color, point, previous) fails :occupied
    } else if without_dead(expected, color) != expected {
      expect board.after_move(color, point, previous) fails :suicide
    } else if expected == previous {
      expect board.after_move(color, point, previous) fails :ko
    } else {
      expect board.after_move(color, point, previous) == expected
      previous = replace(edit board, expected)
      color = color.opponent()
    }
  }
}
