// Decides which node of the record gets each sentence of commentary.
import ./board { Point }
import ./grid { Mark }
import ./lookup
import ./main_line { MainLine }
import ./prose { Paragraph }
import ./record { Branch, Position, Record, root }
import ./recovery { Recovery }
import ./reference

// A node's commentary has a line for each paragraph that gave it some. `through` has the branches
// through which its sentences reached the node.
pub data Annotation { lines: List<Text> = [], through: List<Size> = [] }

// The node that a sentence goes on. If its own move is dropped from the record, `variation` is the
// branch through which it reached that move.
data Target { node: Size, variation: Size? = none }

// Returns the nodes that get any commentary.
pub fn annotate(
  paragraphs: [Paragraph],
  recovery: Recovery,
  line: MainLine,
  is_game_only: Bool = false,
) -> Map<Size, Annotation> {
  proved require line.nodes.has(root)

  // With the game alone, no commentary is put on a node that won't be written.
  claim if is_game_only { stays_on(line, result) }

  record = recovery.record
  game = lookup.game_moves(record.branches, line)
  first = recovery.entries.find_where(entry => entry.outcome is :attached(_))
    else panic("a record begins with a diagram")
  var annotations = Map<Size, Annotation>()
  for paragraph in paragraphs {
    invariant if is_game_only { stays_on(line, annotations) }

    if paragraph.under is not some(item) or item < first {
      add_line(edit annotations, root, paragraph.text())
      continue
    }

    entry = recovery.entries[item]
    :attached(above) = entry.outcome else {
      add_line(edit annotations, root, "{entry.name} (left out): {paragraph.text()}")
      continue
    }

    found = paragraph.sentences.map(
      sentence => lookup.find(try reference.first_in(sentence.text), above, recovery, line, game)
    )
    last_move = Position { branch: above, played: record.branches[above].turns.size }
    positions = with_fallbacks(found, last_move)
    targets = positions.map(position => target_of(position, record, line, is_game_only))
    for node, indexes in shares(targets.map(target => target.node)) {
      for run in indexes.chunks_by(index => targets[index].variation) {
        text = paragraph.excerpt(run)
        if targets[run[0]].variation is some(branch) {
          // Its marks are for a position that the record doesn't have.
          name = record.branches[branch].diagram.heading.name
          add_line(edit annotations, node, "{name} (variation): {text}")
          continue
        }

        add_line(edit annotations, node, text)
        for index in run {
          annotations[node].through.push_unique(positions[index].branch)
        }
      }
    }
  }

  annotations
}

spec fn stays_on(line: MainLine, annotations: Map<Size, Annotation>) -> Bool {
  every node: Size { line.nodes.has(node) or not annotations.has(node) }
}

fn add_line(edit annotations: Map<Size, Annotation>, node: Size, take text: Text) {
  annotations.get_or_insert(node, Annotation {}).lines.push(text)
}

// A sentence with no move of its own goes with the one before it, or else on `last_move`.
fn with_fallbacks(found: [Position?], last_move: Position) -> List<Position> {
  claim result.size == found.size
  claim every index, move in found {
    result[index] == (move else if index == 0 { last_move } else { result[index - 1] })
  }

  var positions = List<Position>()
  for move in found { positions.push(move else positions.last() else last_move) }
  positions
}

// No sentence may be lost, so one whose move is dropped goes where its variation leaves the game.
fn target_of(position: Position, record: Record, line: MainLine, is_game_only: Bool) -> Target {
  spec own = record.node_at(position)

  // A sentence leaves its move only if that's dropped, and then isn't passed off as the game's.
  claim if is_game_only and not line.nodes.has(own) {
    result.variation == position.branch and line.nodes.has(result.node)
  } else {
    result == Target { node: own }
  }

  var node = record.node_at(position)
  if not is_game_only or line.nodes.has(node) { return Target { node } }

  while not line.nodes.has(node) { node = record.nodes[node].parent }
  Target { node, variation: position.branch }
}

// Given each sentence's node, returns each node's sentences.
fn shares(nodes: [Size]) -> Map<Size, List<Size>> {
  // Each sentence goes to its own node, once and in order, and to no other.
  claim every index, node in nodes { result.get(node) is some(share) and share.has(index) }
  claim every node, share in result {
    (every index in share { nodes.get(index) == node })
      and every at in 1..share.size { share[at - 1] < share[at] }
  }

  var indexes = Map<Size, List<Size>>()
  for index, node in nodes { indexes.get_or_insert(node, []).push(index) }
  indexes
}

// Returns the marks that the node shows, at their points of the board and in reading order.
pub fn Annotation.marks(self, branches: [Branch]) -> List<Mark> {
  var marks = List<Mark>(), marked = Set<Point>()
  for index in @through.sorted() {
    branch = branches[index]
    for mark in branch.diagram.grid.marks {
      point = mark.point.plus(branch.origin)
      if not marked.has(point) { marks.push(Mark { point, symbol: mark.symbol }) }
      marked.add(point)
    }
  }

  marks.sorted_by(mark => (mark.point.y, mark.point.x))
}
