// Where on the board a cropped diagram can lie.
import ./board { BoardSize, Point }
import ./grid { Frame }

// Returns the board's size, if the frame shows it.
pub fn size_shown(frame: Frame) -> Int? {
  edges = frame.edges
  if edges.left and edges.right { return frame.width }
  if edges.top and edges.bottom { return frame.height }
  if edges.top and frame.top_row is some(row) { return row }
  if edges.right and frame.left_column is some(column) { return column + frame.width }
  none
}

// Whole boards of the usual small sizes are often printed with no edges, though so are crops.
pub fn size_suggested(frame: Frame) -> BoardSize? {
  edges = frame.edges
  has_edge = edges.top or edges.bottom or edges.left or edges.right
  side = try BoardSize.of(frame.width)
  is_usual = side is 9 | 13 and frame.height == side
  if is_usual and not has_edge and not origins(frame, side).is_empty() { side } else { none }
}

// With its top left at `origin`, the frame is all on the board, and its edges and coordinates are
// the board's.
pub spec fn lies_at(frame: Frame, size: Int, origin: Point) -> Bool {
  (right, bottom) = (origin.x + frame.width, origin.y + frame.height)
  origin.x >= 0
    and origin.y >= 0
    and right <= size
    and bottom <= size
    and (origin.x == 0 or not frame.edges.left)
    and (origin.y == 0 or not frame.edges.top)
    and (right == size or not frame.edges.right)
    and (bottom == size or not frame.edges.bottom)
    and (if frame.left_column is some(column) { column == origin.x })
    and if frame.top_row is some(row) { row == size - origin.y }
}

// No item comes twice.
pub spec fn are_distinct<T: Exact + Equal>(items: [T]) -> Bool {
  every later in 0..items.size {
    every earlier in 0..later { items[earlier] != items[later] }
  }
}

// Returns each point of the board that could be the frame's top left. An edge that isn't drawn may
// still be there.
pub fn origins(frame: Frame, size: BoardSize) -> List<Point> {
  claim every origin: Point { result.has(origin) == lies_at(frame, size, origin) }
  claim are_distinct(result)

  edges = frame.edges
  columns = offsets(size - frame.width, edges.left, edges.right, frame.left_column)
  rows = offsets(size - frame.height, edges.top, edges.bottom, frame.top_row.map(row => size - row))
  pairs(columns, rows)
}

fn pairs(columns: [Int], rows: [Int]) -> List<Point> {
  proved require are_distinct(columns) and are_distinct(rows)
  claim are_distinct(result)
  claim every point: Point {
    result.has(point) == (columns.has(point.x) and rows.has(point.y))
  }

  var points = List<Point>()
  for row, y in rows {
    for column, x in columns {
      invariant every point: Point {
        points.has(point)
          == ((columns.has(point.x) and rows[..row].has(point.y))
            or (point.y == y and columns[..column].has(point.x)))
      }

      points.push(Point { x, y })
    }
  }

  points
}

spec fn is_offset(offset: Int, slack: Int, at_start: Bool, at_end: Bool, labeled: Int?) -> Bool {
  0 <= offset <= slack
    and (offset == 0 or not at_start)
    and (offset == slack or not at_end)
    and (labeled is none or labeled == offset)
}

// The same along one axis, where the board is `slack` points longer than the frame.
fn offsets(slack: Int, at_start: Bool, at_end: Bool, labeled: Int?) -> List<Int> {
  claim are_distinct(result)
  claim every offset: Int {
    result.has(offset) == is_offset(offset, slack, at_start, at_end, labeled)
  }

  var possible = List<Int>()
  for offset in 0..slack + 1 {
    invariant every done: Int {
      possible.has(done) == (done < offset and is_offset(done, slack, at_start, at_end, labeled))
    }

    if (at_start and offset != 0) or (at_end and offset != slack) { continue }
    if labeled is none or labeled == offset { possible.push(offset) }
  }

  possible
}
