// Where on the board a cropped diagram can lie.
import ./board { BoardSize, Point }
import ./grid { Frame }

// Returns the board's size, if the frame shows it.
pub fn size_shown(frame: Frame) -> Int? {
  edges = frame.edges
  if edges.left and edges.right { return frame.width }
  if edges.top and edges.bottom { return frame.height }
  if edges.top and frame.top_row is some(row) { return row }
  if edges.right and frame.left_column is some(column) { return column + frame.width }

  // Whole boards of the usual small sizes are often printed with no edges.
  has_edge = edges.top or edges.bottom or edges.left or edges.right
  side = try BoardSize.of(frame.width)
  is_usual = side is 9 | 13 and frame.height == side
  if is_usual and not has_edge and not origins(frame, side).is_empty() { side } else { none }
}

// Returns each point of the board that could be the frame's top left. An edge that isn't drawn may
// still be there.
pub fn origins(frame: Frame, size: BoardSize) -> List<Point> {
  edges = frame.edges
  columns = offsets(size - frame.width, edges.left, edges.right, frame.left_column)
  rows = offsets(size - frame.height, edges.top, edges.bottom, frame.top_row.map(row => size - row))
  rows.flat_map(y => columns.map(x => Point { x, y }))
}

// The same along one axis, where the board is `slack` points longer than the frame.
fn offsets(slack: Int, at_start: Bool, at_end: Bool, labeled: Int?) -> List<Int> {
  var possible = List<Int>()
  for offset in 0..=slack {
    if (at_start and offset != 0) or (at_end and offset != slack) { continue }
    if labeled is none or labeled == offset { possible.push(offset) }
  }

  possible
}
