// Lemmas for the rules of capture.
part of board

proof fn captives_are_captured(
  board: Board,
  captives: Set<Point>,
  color: Color,
  move: Point,
  stone: Point,
) {
  require board.contains(move) and board.stone(move) is none
  require are_captives(board.with_stone(color, move), captives, color, move)
  require every other: Point {
    if touches(move, other) and is_dead(board.with_stone(color, move), other, color.opponent()) {
      captives.has(other)
    }
  }

  claim captives.has(stone) == captures(board, color, move, stone)

  placed = board.with_stone(color, move)
  enemy = color.opponent()
  prove every stones: List<Point> {
    if is_surrounded(board, stones, enemy) {
      is_surrounded(placed, stones, enemy) and not borders(stones, move)
    }
  }

  prove every stones: List<Point> {
    if is_surrounded(placed, stones, enemy) and stones.has(stone) and not captives.has(stone) {
      is_dead(board, stone, enemy)
    }
  } by {
    rest = stones.filter(other => not captives.keys().has(other))
    rest_is_surrounded(placed, stones, captives.keys(), enemy)
    prove every other in rest { is_dead(placed, other, enemy) }
    prove not borders(rest, move)
    prove rest.has(stone) and is_surrounded(board, rest, enemy)
  }
}

proof fn same_stones(a: Board, b: Board) {
  require a.size == b.size and every point: Point { a.stone(point) == b.stone(point) }
  claim a == b

  prove every y in 0..a.size { a.rows[y] == b.rows[y] } by {
    prove every x in 0..a.size { a.rows[y][x] == b.rows[y][x] } by {
      same_stone(a, b, Point { x, y })
    }
  }
}

proof fn same_stone(a: Board, b: Board, point: Point) {
  require a.size == b.size
    and a.contains(point)
    and every other: Point { a.stone(other) == b.stone(other) }
  claim a.rows[point.y][point.x] == b.rows[point.y][point.x]
}

proof fn rest_is_surrounded(board: Board, stones: [Point], taken: [Point], color: Color) {
  require is_surrounded(board, stones, color) and is_surrounded(board, taken, color)
  claim is_surrounded(board, stones.filter(stone => not taken.has(stone)), color)

  prove every stone in stones {
    every other in taken {
      if touches(stone, other) { taken.has(stone) }
    }
  }
}

proof fn union_of_captives(
  board: Board,
  a: Set<Point>,
  b: Set<Point>,
  both: Set<Point>,
  color: Color,
  move: Point,
) {
  require are_captives(board, a, color, move) and are_captives(board, b, color, move)
  require every stone: Point { both.has(stone) == (a.has(stone) or b.has(stone)) }
  claim are_captives(board, both, color, move)
}
