// The board, and the rules for placing and capturing stones.

pub const max_size = 52  // SGF has no coordinates for a larger board.

pub type BoardSize = Int where 1 <= it <= max_size

pub table Color | title: Str {
  black         | "Black"
  white         | "White"
}

pub fn Color.opponent(self) -> Color {
  if self is :black { :white } else { :black }
}

// Counted from 0 at the top left, of the board or of a diagram.
pub data Point { x: Int, y: Int }

pub fn Point.plus(self, offset: Point) -> Point { Point { x: @x + offset.x, y: @y + offset.y } }

fn Point.neighbors(self) -> [Point; 4] {
  [
    Point { x: @x - 1, y: @y },
    Point { x: @x + 1, y: @y },
    Point { x: @x, y: @y - 1 },
    Point { x: @x, y: @y + 1 },
  ]
}

pub type Illegal = off_board | occupied | suicide | ko

pub type Board { pub readonly size: BoardSize, rows: List<List<Color?>> }
  claim @rows.size == @size and every row in @rows { row.size == @size }

pub fn Board.new(size: BoardSize) -> Board {
  empty: Color? = none
  Board { size, rows: List.filled(size, List.filled(size, empty)) }
}

pub fn Board.contains(self, point: Point) -> Bool { 0 <= point.x < @size and 0 <= point.y < @size }

pub fn Board.stone(self, point: Point) -> Color? {
  if @contains(point) { @rows[point.y][point.x] } else { none }
}

// Changes one point, and captures nothing.
pub fn Board.set(edit self, point: Point, stone: Color?) {
  require @contains(point)
  claim @size == old @size
  claim every other: Point {
    @stone(other) == if other == point { stone } else { (old self).stone(other) }
  }

  @rows[point.y][point.x] = stone
}

// Every point, in reading order.
pub fn Board.points(self) -> List<Point> {
  List.filled_by(@size * @size, index => Point { x: index % @size, y: index / @size })
}

spec fn touches(a: Point, b: Point) -> Bool {
  (a.x == b.x and (a.y == b.y + 1 or a.y == b.y - 1))
    or (a.y == b.y and (a.x == b.x + 1 or a.x == b.x - 1))
}

// Every point next to this one is in the group, or has a stone of the enemy's.
spec fn is_enclosed(board: Board, point: Point, group: Set<Point>, enemy: Color) -> Bool {
  every other: Point {
    if touches(point, other) and board.contains(other) {
      group.has(other) or board.stone(other) == enemy
    }
  }
}

// Returns the group of the stone at `start` if no empty point touches it, or else an empty set.
pub fn Board.surrounded_group(self, start: Point) -> Set<Point> {
  claim every point in result {
    @stone(start) is some(own)
      and @stone(point) == own
      and is_enclosed(self, point, result, own.opponent())
  }

  color = @stone(start) else return Set()
  var group = Set.of([start]), pending: List<Point> = [start]
  while pending.pop() is some(point) {
    invariant every member in group { @stone(member) == color }
    invariant every member in pending { group.has(member) }
    invariant every member in group {
      pending.has(member) or is_enclosed(self, member, group, color.opponent())
    }

    neighbors = point.neighbors()
    for index, neighbor in neighbors {
      invariant every member in group { @stone(member) == color }
      invariant every member in pending { group.has(member) }
      invariant every member in group {
        member == point or pending.has(member) or is_enclosed(self, member, group, color.opponent())
      }

      invariant every done in 0..index {
        not @contains(neighbors[done])
          or group.has(neighbors[done])
          or @stone(neighbors[done]) == color.opponent()
      }

      if not @contains(neighbor) { continue }
      stone = @stone(neighbor) else return Set()
      if stone == color and not group.has(neighbor) {
        group.add(neighbor)
        pending.push(neighbor)
      }
    }
  }

  group
}

// Apart from the new stone, the only change is that opposing stones are gone. Each of those touched
// nothing but the player's stones and others that are gone, so its whole group had no liberty.
spec fn is_fair_capture(before: Board, after: Board, color: Color, move: Point) -> Bool {
  after.size == before.size and after.stone(move) == color and every point: Point {
    if point != move and after.stone(point) != before.stone(point) {
      is_removed(before, after, point)
        and before.stone(point) == color.opponent()
        and every other: Point {
          if touches(point, other) and before.contains(other) {
            after.stone(other) == color or is_removed(before, after, other)
          }
        }
    }
  }
}

spec fn is_removed(before: Board, after: Board, point: Point) -> Bool {
  before.stone(point) is not none and after.stone(point) is none
}

fn Board.remove(edit self, stones: Set<Point>) {
  proved require every stone in stones { @contains(stone) }
  claim @size == old @size
  claim every point: Point {
    @stone(point) == if stones.has(point) { none } else { (old self).stone(point) }
  }

  for stone in stones { @set(stone, none) }
}

// Returns the board after a move and its captures. `previous` is the board as it was one move ago,
// which the ko rule forbids bringing back.
pub fn Board.after_move(self, color: Color, point: Point, previous: Board) -> Board {
  claim if succeeds {
    @contains(point) and @stone(point) is none and is_fair_capture(self, result, color, point)
  }

  if not @contains(point) { fail Illegal.off_board }
  if @stone(point) is not none { fail Illegal.occupied }

  var next = self
  next.set(point, color)
  for neighbor in point.neighbors() {
    invariant is_fair_capture(self, next, color, point)

    if next.stone(neighbor) == color.opponent() { next.remove(next.surrounded_group(neighbor)) }
  }

  if not next.surrounded_group(point).is_empty() { fail Illegal.suicide }
  if next == previous { fail Illegal.ko }
  next
}
