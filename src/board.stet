// The board, and the rules for placing and capturing stones.

pub const max_size = 52  // SGF has no coordinates for a larger board.

pub type BoardSize = Int where 1 <= it <= max_size

pub table Color | title: Str {
  black         | "Black"
  white         | "White"
}

pub fn Color.opponent(self) -> Color {
  if self is :black { :white } else { :black }
}

// Counted from 0 at the top left, of the board or of a diagram.
pub data Point { x: Int, y: Int }

pub fn Point.plus(self, offset: Point) -> Point { Point { x: @x + offset.x, y: @y + offset.y } }

fn Point.neighbors(self) -> [Point; 4] {
  [
    Point { x: @x - 1, y: @y },
    Point { x: @x + 1, y: @y },
    Point { x: @x, y: @y - 1 },
    Point { x: @x, y: @y + 1 },
  ]
}

pub type Illegal = off_board | occupied | suicide | ko

pub type Board { pub readonly size: BoardSize, rows: List<List<Color?>> }
  claim @rows.size == @size and every row in @rows { row.size == @size }

pub fn Board.new(size: BoardSize) -> Board {
  empty: Color? = none
  Board { size, rows: List.filled(size, List.filled(size, empty)) }
}

pub fn Board.contains(self, point: Point) -> Bool { 0 <= point.x < @size and 0 <= point.y < @size }

pub fn Board.stone(self, point: Point) -> Color? {
  if @contains(point) { @rows[point.y][point.x] } else { none }
}

// Changes one point, and captures nothing.
pub fn Board.set(edit self, point: Point, stone: Color?) {
  require @contains(point)

  @rows[point.y][point.x] = stone
}

// Every point, in reading order.
pub fn Board.points(self) -> List<Point> {
  List.filled_by(@size * @size, index => Point { x: index % @size, y: index / @size })
}

// Returns the group of the stone at `start` if no empty point touches it, or else an empty set.
pub fn Board.surrounded_group(self, start: Point) -> Set<Point> {
  color = @stone(start) else return Set()
  var group = Set.of([start]), pending: List<Point> = [start]
  while pending.pop() is some(point) {
    for neighbor in point.neighbors() {
      if not @contains(neighbor) { continue }
      stone = @stone(neighbor) else return Set()
      if stone == color and not group.has(neighbor) {
        group.add(neighbor)
        pending.push(neighbor)
      }
    }
  }

  group
}

// Returns the board after a move and its captures. `previous` is the board as it was one move ago,
// which the ko rule forbids bringing back.
pub fn Board.after_move(self, color: Color, point: Point, previous: Board) -> Board {
  if not @contains(point) { fail Illegal.off_board }
  if @stone(point) is not none { fail Illegal.occupied }

  var next = self
  next.set(point, color)
  for neighbor in point.neighbors() {
    if next.stone(neighbor) != color.opponent() { continue }
    for captured in next.surrounded_group(neighbor) { next.set(captured, none) }
  }

  if not next.surrounded_group(point).is_empty() { fail Illegal.suicide }
  if next == previous { fail Illegal.ko }
  next
}
