// The board, and the rules for placing and capturing stones.
part proofs/board

pub const max_size = 52  // SGF has no coordinates for a larger board.

pub type BoardSize = Int where 1 <= it <= max_size

pub table Color | title: Str {
  black         | "Black"
  white         | "White"
}

pub fn Color.opponent(self) -> Color {
  claim result != self

  if self is :black { :white } else { :black }
}

// Counted from 0 at the top left, of the board or of a diagram.
pub data Point { x: Int, y: Int }

pub fn Point.plus(self, offset: Point) -> Point {
  claim is_sum(result, self, offset)

  Point { x: @x + offset.x, y: @y + offset.y }
}

pub spec fn is_sum(sum: Point, a: Point, b: Point) -> Bool {
  sum.x == a.x + b.x and sum.y == a.y + b.y
}

fn Point.neighbors(self) -> [Point; 4] {
  [
    Point { x: @x - 1, y: @y },
    Point { x: @x + 1, y: @y },
    Point { x: @x, y: @y - 1 },
    Point { x: @x, y: @y + 1 },
  ]
}

pub type Illegal = off_board | occupied | suicide | ko

pub type Board { pub readonly size: BoardSize, rows: List<List<Color?>> }
  claim @rows.size == @size and every row in @rows { row.size == @size }

pub fn Board.new(size: BoardSize) -> Board {
  empty: Color? = none
  Board { size, rows: List.filled(size, List.filled(size, empty)) }
}

pub fn Board.contains(self, point: Point) -> Bool { 0 <= point.x < @size and 0 <= point.y < @size }

pub fn Board.stone(self, point: Point) -> Color? {
  if @contains(point) { @rows[point.y][point.x] } else { none }
}

// Changes one point, and captures nothing.
pub fn Board.set(edit self, point: Point, stone: Color?) {
  require @contains(point)
  claim @size == old @size
  claim every other: Point {
    @stone(other) == if other == point { stone } else { (old self).stone(other) }
  }

  @rows[point.y][point.x] = stone
}

// Every point, in reading order.
pub fn Board.points(self) -> List<Point> {
  List.filled_by(@size * @size, index => Point { x: index % @size, y: index / @size })
}

spec fn touches(a: Point, b: Point) -> Bool {
  (a.x == b.x and (a.y == b.y + 1 or a.y == b.y - 1))
    or (a.y == b.y and (a.x == b.x + 1 or a.x == b.x - 1))
}

// Every point next to this one is in the group, or has a stone of the enemy's.
spec fn is_enclosed(board: Board, point: Point, group: Set<Point>, enemy: Color) -> Bool {
  every other: Point {
    if touches(point, other) and board.contains(other) {
      group.has(other) or board.stone(other) == enemy
    }
  }
}

// The stones are one or more whole groups of this color, and no empty point touches them.
spec fn is_surrounded(board: Board, stones: [Point], color: Color) -> Bool {
  every point in stones {
    board.stone(point) == color and every other: Point {
      if touches(point, other) and board.contains(other) {
        stones.has(other) or board.stone(other) == color.opponent()
      }
    }
  }
}

// There's a stone of this color at the point, and its group has no liberty.
spec fn is_dead(board: Board, point: Point, color: Color) -> Bool {
  any stones: List<Point> { stones.has(point) and is_surrounded(board, stones, color) }
}

// The stones can't be parted: any surrounded groups have all of them or none.
spec fn is_one_group(board: Board, group: Set<Point>, start: Point, color: Color) -> Bool {
  every stones: List<Point> {
    if is_surrounded(board, stones, color) {
      every point in group { stones.has(point) == stones.has(start) }
    }
  }
}

// Returns the group of the stone at `start` if no empty point touches it, or else an empty set.
pub fn Board.surrounded_group(self, start: Point) -> Set<Point> {
  claim every point in result {
    @stone(start) is some(own)
      and @stone(point) == own
      and is_enclosed(self, point, result, own.opponent())
  }

  claim result.is_empty() or result.has(start)

  // A group with no liberty is always found, and no second group comes with it.
  claim every stones: List<Point> {
    if @stone(start) is some(own) and is_surrounded(self, stones, own) {
      (result.has(start) or not stones.has(start))
        and every point in result { stones.has(point) == stones.has(start) }
    }
  }

  color = @stone(start) else return Set()
  var group = Set.of([start]), pending: List<Point> = [start]
  while pending.pop() is some(point) {
    invariant every member in group { @stone(member) == color }
    invariant every member in pending { group.has(member) }
    invariant every member in group {
      pending.has(member) or is_enclosed(self, member, group, color.opponent())
    }

    neighbors = point.neighbors()
    for index, neighbor in neighbors {
      invariant group.has(start) and group.has(point) and is_one_group(self, group, start, color)
      invariant every member in group { @stone(member) == color }
      invariant every member in pending { group.has(member) }
      invariant every member in group {
        member == point or pending.has(member) or is_enclosed(self, member, group, color.opponent())
      }

      invariant every done in 0..index {
        not @contains(neighbors[done])
          or group.has(neighbors[done])
          or @stone(neighbors[done]) == color.opponent()
      }

      if not @contains(neighbor) { continue }
      stone = @stone(neighbor) else return Set()
      if stone == color and not group.has(neighbor) {
        group.add(neighbor)
        pending.push(neighbor)
      }
    }
  }

  group
}

fn Board.remove(edit self, stones: Set<Point>) {
  proved require every stone in stones { @contains(stone) }
  claim @size == old @size
  claim every point: Point {
    @stone(point) == if stones.has(point) { none } else { (old self).stone(point) }
  }

  for stone in stones { @set(stone, none) }
}

// The board with one more stone, before any captures.
fn Board.with_stone(self, color: Color, point: Point) -> Board {
  claim never panics
  claim result.size == @size
  claim every other: Point {
    result.stone(other) == if other == point and @contains(point) { color } else { @stone(other) }
  }

  var next = self
  if @contains(point) { next.set(point, color) }
  next
}

// The move takes the last liberty of the opposing group that has this stone.
spec fn captures(board: Board, color: Color, move: Point, stone: Point) -> Bool {
  is_dead(board.with_stone(color, move), stone, color.opponent())
    and not is_dead(board, stone, color.opponent())
}

// The new stone is there, all that it captures is gone, and nothing else has changed.
pub spec fn is_result(before: Board, after: Board, color: Color, move: Point) -> Bool {
  opaque

  after.size == before.size and after.stone(move) == color and every point: Point {
    point == move
      or after.stone(point)
        == if captures(before, color, move, point) { none } else { before.stone(point) }
  }
}

// Why the rules forbid a move, if they do. `previous` is the board as it was one move ago.
pub spec fn refusal(board: Board, previous: Board, color: Color, move: Point) -> Illegal? {
  opaque

  if not board.contains(move) { return :off_board }
  if board.stone(move) is not none { return :occupied }

  takes_nothing = every stone: Point { not captures(board, color, move, stone) }
  if takes_nothing and is_dead(board.with_stone(color, move), move, color) { return :suicide }
  if is_result(board, previous, color, move) { :ko } else { none }
}

// Returns the opposing stones that touch the point, or are joined to one that does, and have no
// liberty.
fn Board.captives(self, color: Color, point: Point) -> Set<Point> {
  claim are_captives(self, result, color, point)
  claim every other: Point {
    if touches(point, other) and is_dead(self, other, color.opponent()) { result.has(other) }
  }

  var captives = Set<Point>()
  neighbors = point.neighbors()
  for index, neighbor in neighbors {
    invariant every done in 0..index {
      if is_dead(self, neighbors[done], color.opponent()) { captives.has(neighbors[done]) }
    }

    if @stone(neighbor) != color.opponent() { continue }
    group = @surrounded_group(neighbor)
    prove are_captives(self, group, color, point)
    spec earlier = captives
    captives.add_all(group)
    proof union_of_captives(self, earlier, group, captives, color, point)
  }

  captives
}

// The opposing stones are surrounded, and each of their groups touches the move.
spec fn are_captives(board: Board, captives: Set<Point>, color: Color, move: Point) -> Bool {
  is_surrounded(board, captives.keys(), color.opponent()) and every stones: List<Point> {
    if is_surrounded(board, stones, color.opponent()) and not borders(stones, move) {
      every stone in captives { not stones.has(stone) }
    }
  }
}

spec fn borders(stones: [Point], point: Point) -> Bool {
  any stone in stones { touches(point, stone) }
}

// Returns the board after a move and its captures. `previous` is the board as it was one move ago,
// which the ko rule forbids bringing back.
pub fn Board.after_move(self, color: Color, point: Point, previous: Board) -> Board {
  // A move is refused exactly when the rules forbid it, and for the right reason.
  claim if refusal(self, previous, color, point) is some(reason) {
    fails Illegal(given) and given == reason
  } else {
    succeeds and is_result(self, result, color, point)
  }

  // The new stone's group always has a liberty, and a ko is never retaken at once.
  claim if succeeds { not is_dead(result, point, color) and result != previous }

  if not @contains(point) { fail Illegal.off_board }
  if @stone(point) is not none { fail Illegal.occupied }

  var next = @with_stone(color, point)
  captives = next.captives(color, point)
  prove every stone: Point { captives.has(stone) == captures(self, color, point, stone) } by {
    captives_are_captured(self, captives, color, point, stone)
  }

  if captives.is_empty() and not next.surrounded_group(point).is_empty() { fail Illegal.suicide }

  next.remove(captives)
  prove is_result(self, next, color, point)
  prove captives.is_empty() or borders(captives.keys(), point)
  prove if is_result(self, previous, color, point) { next == previous } by {
    same_stones(next, previous)
  }

  if next == previous { fail Illegal.ko }
  next
}
