// Writes the record in the Smart Game Format, where a node's first child is the main line.
import printf
import ./board { Board, Color, Point }
import ./main_line { MainLine }
import ./record { Record, root }
import ./wording

const letters = "abcdefghijklmnopqrstuvwxyzABCDEFGHIJKLMNOPQRSTUVWXYZ"

// Without this, a variation from the game's last move would be its first child.
const end_of_game = "\n(;C[The game's moves end here.])"

// What the diagrams say of a node.
data Label { number: Int = 0, captions: List<Text> = [] }

type Step = write(Size) | open_variation(Size) | close

pub fn write(record: Record, line: MainLine) -> Text {
  labels = labels_of(record, line)
  var text = "(", steps: List<Step> = [:close, :write(root)]
  while steps.pop() is some(step) {
    :write(node) | :open_variation(node) = step else {
      text.add(")")
      continue
    }

    if node != root {
      text.add(if step is :open_variation(_) { "\n(" } else { "\n" })
    }

    text.add(node_text(record, labels, node))

    children = record.nodes[node].children.sorted_by(child => not line.nodes.has(child))
    is_game_over =
      line.nodes.has(node) and children.first() is some(first) and not line.nodes.has(first)
    if is_game_over { text.add(end_of_game) }
    if children is [only] and not is_game_over {
      steps.push(:write(only))
    } else {
      for _, child in reverse children { steps.extend([:close, :open_variation(child)]) }
    }
  }

  text + "\n"
}

fn labels_of(record: Record, line: MainLine) -> List<Label> {
  var labels = List.filled(record.nodes.size, Label {})
  for branch in record.branches {
    first_move = branch.path.get(1) else branch.path[0]
    labels[first_move].captions.push(branch.diagram.heading.caption)
  }

  // Where diagrams share a node, the game's number for it wins, or else the earliest diagram's.
  by_priority = line.branches + List.filled_by(record.branches.size, index => Size(index))
  for _, index in reverse by_priority {
    branch = record.branches[index]
    for played, move in branch.diagram.moves {
      labels[branch.path[played + 1]].number = move.number
    }
  }

  labels
}

fn node_text(record: Record, labels: [Label], id: Size) -> Text {
  node = record.nodes[id]
  label = labels[id]
  turn = node.turn else return ";{opening_text(node.board)}{comment(label.captions)}"
  if wording.fault(turn, label.number, node.board.size) is some(fault) {
    return ";{comment(label.captions + ["Not played: {fault}."])}"
  }

  // A viewer counts the moves that are played, so it has to be told when the numbers jump.
  is_counted = label.number == labels[node.parent].number + 1
    and record.nodes[node.parent].turn?.action is not some(:impossible(_))
  number = if is_counted { "" } else { "MN[{label.number}]" }
  place = if turn.action is :play(point) { point_text(point) } else { "[]" }
  ";{color_letter(turn.color)}{place}{number}{comment(label.captions)}"
}

fn opening_text(board: Board) -> Text {
  var text = "FF[4]GM[1]CA[UTF-8]SZ[{board.size}]"
  for color in Color.all {
    stones = board.points().filter(point => board.stone(point) == color).map(point_text)
    if not stones.is_empty() { text.add("A{color_letter(color)}{stones.join("")}") }
  }

  text
}

table color_letter(color: Color) -> Str {
  :black => "B"
  :white => "W"
}

fn point_text(point: Point) -> Text { "[{Char(letters[point.x])}{Char(letters[point.y])}]" }

fn comment(lines: [Text]) -> Text {
  if lines.is_empty() { return "" }
  printable = lines.map(line => printf.replace_control_chars(line)).join("\n")
  escaped = printable.replace(`\`, `\\`).replace("]", `\]`)
  "C[{escaped}]"
}
