// Writes the record in the Smart Game Format, where a node's first child is the main line.
part proofs/sgf

import printf
import ./annotation { Annotation }
import ./board { Board, Color, Point }
import ./grid { Mark }
import ./main_line { MainLine, is_one_line }
import ./record { Node, Record, is_tree, root }
import ./wording

const letters = "abcdefghijklmnopqrstuvwxyzABCDEFGHIJKLMNOPQRSTUVWXYZ"

// Without this, a variation from the game's last move would be its first child.
const end_of_game = "\n(;C[The game's moves end here.])"

// What the diagrams and the commentary say of a node.
data Label {
  number: Int = 0,
  captions: List<Text> = [],
  commentary: List<Text> = [],
  marks: List<Mark> = [],
}

// The record's outline. `end_game` is a branch of its own, with only a comment.
type Step = write(Size) | open_variation(Size) | end_game | close

pub fn write(
  record: Record,
  line: MainLine,
  annotations: Map<Size, Annotation> = Map(),
  is_game_only: Bool = false,
) -> Text {
  proved require is_one_line(record.nodes, line.nodes)

  labels = labels_of(record, line, annotations, is_game_only)
  steps = if is_game_only {
    game_outline(record.nodes, line.nodes)
  } else {
    outline(record.nodes, line.nodes)
  }

  var text = ""
  for step in steps {
    match step {
      :write(node) if node == root => text.add("({node_text(record, labels, root)}")
      :write(node) => text.add("\n{node_text(record, labels, node)}")
      :open_variation(node) => text.add("\n({node_text(record, labels, node)}")
      :end_game => text.add(end_of_game)
      :close => text.add(")")
    }
  }

  text + "\n"
}

spec fn node_of(step: Step) -> Size? {
  if step is :write(node) | :open_variation(node) { node } else { none }
}

spec fn times_written(steps: [Step], id: Int) -> Int { steps.count(step => node_of(step) == id) }

// As a viewer reads the steps: the latest node in each bracket that's still open.
spec fn open_branches(steps: [Step]) -> [Size] {
  step = steps.last() else return [root]
  open = open_branches(steps[..steps.size - 1])
  match step {
    :write(node) => but_last(open) + [node]
    :open_variation(node) => open + [node]
    :end_game => open
    :close => but_last(open)
  }
}

spec fn but_last<T: Exact>(items: [T]) -> [T] { items[..max(items.size - 1, 0)] }

spec fn is_nested(tree: [Node], steps: [Step]) -> Bool {
  every at, step in steps {
    if node_of(step) is some(id) {
      id < tree.size and open_branches(steps[..at]).last() == tree[id].parent
    }
  }
}

// The first branch to end is the one that a viewer plays, and its nodes are exactly the game's.
spec fn opens_with(steps: [Step], game: Set<Size>, end: Int) -> Bool {
  0 <= end < steps.size
    and node_of(steps[end]) is none
    and (every at in 0..end { node_of(steps[at]) is some(id) and game.has(id) })
    and every id in game {
      any at in 0..end { node_of(steps[at]) == id }
    }
}

fn outline(tree: [Node], game: Set<Size>) -> List<Step> {
  proved require is_tree(tree) and is_one_line(tree, game)

  // The game comes first, whole, and with no variation's move in it.
  claim any end in 0..result.size { opens_with(result, game, end) }

  // Every node is written once, as the move after its parent, and every bracket is closed.
  claim every id in 0..tree.size { times_written(result, id) == 1 }
  claim is_nested(tree, result) and open_branches(result).is_empty()

  var steps = List<Step>(), pending: List<Step> = [:close, :write(root)]
  spec var game_end: Int = -1
  while pending.pop() is some(step) {
    invariant is_nested(tree, steps) and can_follow(tree, pending, open_branches(steps))
    invariant are_all_due(tree, steps, pending)
    invariant opens_with(steps, game, game_end) or is_in_game(steps, pending, game)

    spec before = steps
    spec rest = pending
    steps.push(step)
    if step is :write(node) | :open_variation(node) { pending.extend(next_steps(tree, game, node)) }

    proof keeps_nesting(tree, before, rest, step, pending)
    proof keeps_all_due(tree, before, rest, step, pending)
    proof keeps_game_first(tree, game, before, rest, step, pending, game_end)
    spec game_end = if opens_with(before, game, game_end) { game_end } else { before.size }
  }

  prove every id in 0..tree.size { times_written(steps, id) == 1 } by {
    written_once(tree, steps, id)
  }

  steps
}

// Returns the steps that follow a node, with the first of them last.
fn next_steps(tree: [Node], game: Set<Size>, node: Size) -> List<Step> {
  proved require is_tree(tree)
  claim are_branches(tree, result, node) and names_children(tree, result, node)
  claim if game.has(node) { leads_with_game(tree, game, result, node) }

  children = tree[node].children.sorted_by(child => not game.has(child))
  is_game_over = game.has(node) and children.first() is some(first) and not game.has(first)
  if children is [only] and not is_game_over { return [:write(only)] }

  var steps = List<Step>()
  for at, child in reverse children {
    invariant are_variations(tree, steps, node)
    invariant every id: Size { times_written(steps, id) == children[at..].count_of(id) }
    invariant if at == children.size {
      steps.is_empty()
    } else {
      steps.last() == :open_variation(children[at])
    }

    steps.extend([:close, :open_variation(child)])
  }

  if is_game_over { steps.push(:end_game) }
  steps
}

// The outline with no variations. A node comes after its parent, so the tree has the game in order.
fn game_outline(tree: [Node], game: Set<Size>) -> List<Step> {
  proved require is_tree(tree) and is_one_line(tree, game)

  // There's no branch, and the one pair of brackets has the same nodes as `outline`'s first branch.
  claim result.last() == :close and every step in but_last(result) { step is :write(_) }
  claim opens_with(result, game, result.size - 1)

  // Each of them is written once, as the move after its parent.
  claim every id in game { times_written(result, id) == 1 }
  claim is_nested(tree, result) and open_branches(result).is_empty()

  var steps = List<Step>()
  for id in 0..tree.size {
    invariant lists_game(tree, game, steps, id)

    proof keeps_listing(tree, game, steps, id)
    if game.has(id) { steps.push(:write(id)) }
  }

  steps.push(:close)
  steps
}

fn labels_of(
  record: Record,
  line: MainLine,
  annotations: Map<Size, Annotation>,
  is_game_only: Bool,
) -> List<Label> {
  var labels = List.filled(record.nodes.size, Label {})
  for node, annotation in annotations {
    labels[node] = Label { commentary: annotation.lines, marks: annotation.marks(record.branches) }
  }

  for branch in record.branches {
    // A variation's first move may be the game's, but its caption goes with the rest of it.
    if is_game_only and not line.includes(branch) { continue }
    first_move = branch.path.get(1) else branch.path[0]
    labels[first_move].captions.push(branch.diagram.heading.caption)
  }

  // Where diagrams share a node, the game's number for it wins, or else the earliest diagram's.
  by_priority = line.branches + List.filled_by(record.branches.size, index => Size(index))
  for _, index in reverse by_priority {
    branch = record.branches[index]
    for played, move in branch.diagram.moves {
      labels[branch.path[played + 1]].number = move.number
    }
  }

  labels
}

fn node_text(record: Record, labels: [Label], id: Size) -> Text {
  node = record.nodes[id]
  label = labels[id]
  turn = node.turn else return ";{opening_text(node.board)}{label.text()}"
  if wording.fault(turn, label.number, node.board.size) is some(fault) {
    return ";{label.text(["Not played: {fault}."])}"
  }

  // A viewer counts the moves that are played, so it has to be told when the numbers jump.
  is_counted = label.number == labels[node.parent].number + 1
    and record.nodes[node.parent].turn?.action is not some(:impossible(_))
  number = if is_counted { "" } else { "MN[{label.number}]" }
  place = if turn.action is :play(point) { point_text(point) } else { "[]" }
  ";{color_letter(turn.color)}{place}{number}{label.text()}"
}

fn opening_text(board: Board) -> Text {
  var text = "FF[4]GM[1]CA[UTF-8]SZ[{board.size}]"
  for color in Color.all {
    stones = board.points().filter(point => board.stone(point) == color).map(point_text)
    text.add(property("A{color_letter(color)}", stones))
  }

  text
}

table color_letter(color: Color) -> Str {
  :black => "B"
  :white => "W"
}

fn point_text(point: Point) -> Text { "[{point_letters(point)}]" }

fn point_letters(point: Point) -> Text { "{Char(letters[point.x])}{Char(letters[point.y])}" }

fn Label.text(self, faults: [Text] = []) -> Text {
  marks_text(@marks) + comment(@captions + faults + @commentary)
}

table Shape | property: Str | symbols: Str {
  circle    | "CR"          | "CBW"
  square    | "SQ"          | "S#@"
  triangle  | "TR"          | "TYQ"
  cross     | "MA"          | "MZP"
}

fn marks_text(marks: [Mark]) -> Text {
  labels = marks
    .filter(mark => mark.symbol is 'a'..='z')
    .map(mark => "[{point_letters(mark.point)}:{Char(mark.symbol)}]")
  var text = property("LB", labels)
  for shape in Shape.all {
    shaped = marks.filter(mark => shape.symbols.has(mark.symbol))
    text.add(property(shape.property, shaped.map(mark => point_text(mark.point))))
  }

  text
}

fn property(name: Str, values: [Text]) -> Text {
  if values.is_empty() { "" } else { "{name}{values.join("")}" }
}

fn comment(lines: [Text]) -> Text {
  if lines.is_empty() { return "" }
  printable = lines.map(line => printf.replace_control_chars(line)).join("\n")
  escaped = printable.replace(`\`, `\\`).replace("]", `\]`)
  "C[{escaped}]"
}
