// The branching game record, and how a diagram's moves are replayed into it.
import ./board { Board, Color, Illegal, Point, is_result, refusal }
import ./diagram { Diagram, Place }
import ./grid { Clue }

// Why a move can't be played.
pub type Fault =
  | illegal(Illegal, Point)
  | unknown_move(Int)
  | unknown_mark(u8)
  | conflicting
  | missing(from: Int)

pub type Action = play(Point) | pass | impossible(Fault)
pub data Turn { color: Color, action: Action }

pub const root = 0

// Nodes and branches are named by their indexes. The root is its own parent, and has no turn.
pub data Node { parent: Size, turn: Turn?, board: Board, children: List<Size> = [] }

// A node, as one diagram knows it: after so many of its moves. Several diagrams can share a node,
// each with its own number for it.
pub data Position { branch: Size, played: Size }

// A position, and the point of the board at the diagram's top left.
pub data Fit { position: Position, origin: Point }

// A diagram in the record. `path` has the node that it starts from, and then one for each move.
pub data Branch { diagram: Diagram, parent: Position?, first_player: Color, path: List<Size> }

pub fn Branch.end(self) -> Size { @path[@path.size - 1] }

pub type Record { pub readonly nodes: List<Node>, pub readonly branches: List<Branch> }
  claim is_tree(@nodes)

  // Every board is the result of its move, and only moves that the rules forbid are refused.
  claim obeys_rules(@nodes)
  claim every branch in @branches {
    branch.path.size == branch.diagram.moves.size + 1 and is_line(@nodes, branch.path)
  }

pub spec fn is_tree(nodes: [Node]) -> Bool {
  nodes.size > 0
    and nodes[root].parent == root
    and (every id in 1..nodes.size {
      nodes[id].parent < id and nodes[nodes[id].parent].children.has(id)
    })
    and every id, node in nodes {
      every child in node.children { id < child < nodes.size and nodes[child].parent == id }
    }
}

spec fn obeys_rules(nodes: [Node]) -> Bool {
  every id in 1..nodes.size { follows(nodes, nodes[id]) }
}

// The node has a turn, and its board is what that turn makes of its parent's.
spec fn follows(nodes: [Node], node: Node) -> Bool {
  node.turn is some(turn)
    and nodes.get(node.parent) is some(parent)
    and nodes.get(parent.parent) is some(grandparent)
    and is_step(grandparent.board, parent.board, turn, node.board)
}

spec fn is_step(previous: Board, before: Board, turn: Turn, after: Board) -> Bool {
  opaque

  match turn.action {
    :play(point) => refusal(before, previous, turn.color, point) is none
      and is_result(before, after, turn.color, point)
    :impossible(:illegal(reason, point)) =>
      refusal(before, previous, turn.color, point) == reason and after == before
    :pass | :impossible(_) => after == before
  }
}

// Whether the rules have refused a move.
spec fn is_refused(action: Action) -> Bool { action is :impossible(:illegal(_, _)) }

// Each node is a child of the one before. In a tree, no node can then come twice.
spec fn is_line(nodes: [Node], path: [Size]) -> Bool {
  (every node in path { node < nodes.size })
    and every index in 1..path.size { nodes[path[index - 1]].children.has(path[index]) }
}

// Nodes may be added, and may gain children, but nothing else changes.
pub spec fn keeps_nodes(before: [Node], after: [Node]) -> Bool {
  after.size >= before.size and every id, node in before {
    after[id].parent == node.parent
      and after[id].turn == node.turn
      and after[id].board == node.board
      and every child in node.children { after[id].children.has(child) }
  }
}

// The first diagram's unnumbered stones are the opening position.
pub fn Record.new(take board: Board, diagram: Diagram, origin: Point) -> Record {
  for clue in diagram.grid.clues { board.set(clue.point.plus(origin), clue.stone) }
  var record = Record { nodes: [Node { parent: root, turn: none, board }], branches: [] }
  record.add_branch(diagram, none, origin)
  record
}

// Every unnumbered stone is on the board at the fit, and every point that's drawn empty is empty.
pub spec fn Record.matches(self, clues: [Clue], fit: Fit) -> Bool {
  every clue in clues {
    @board_at(fit.position).stone(clue.point.plus(fit.origin)) == clue.stone
  }
}

pub fn Record.attach(edit self, diagram: Diagram, fit: Fit) {
  proved require @matches(diagram.grid.clues, fit)
  claim @branches.last() is some(branch) and branch.path[0] == (old self).node_at(fit.position)

  // Earlier moves, boards and diagrams are left alone.
  claim keeps_nodes(old @nodes, @nodes)
  claim @branches.size == old @branches.size + 1
  claim every index, branch in old @branches { @branches[index] == branch }

  @add_branch(diagram, fit.position, fit.origin)
}

pub fn Record.opening(self) -> read Board { @nodes[root].board }

pub fn Record.node_at(self, position: Position) -> Size {
  @branches[position.branch].path[position.played]
}

pub fn Record.board_at(self, position: Position) -> read Board { @nodes[@node_at(position)].board }

// The number of the move that led to a position.
pub fn Record.number_at(self, position: Position) -> Int {
  diagram = @branches[position.branch].diagram
  if position.played == 0 {
    diagram.first_number - 1
  } else {
    diagram.moves[position.played - 1].number
  }
}

// Returns none at the root, if the first diagram has no moves.
pub fn Record.next_player(self, node: Size) -> Color? {
  if @nodes[node].turn is some(turn) { return turn.color.opponent() }
  first = try @branches.first()
  if first.diagram.moves.is_empty() { none } else { first.first_player }
}

fn Record.add_branch(edit self, diagram: Diagram, parent: Position?, origin: Point) {
  start = if parent is some(position) { @node_at(position) } else { root }
  first_player = diagram.heading.first_player
    else @next_player(start)
    else opening_player(@opening(), diagram.first_number)
  actions = @intended_actions(diagram, parent, origin)
  turns = List.filled_by(actions.size, index => {
    is_first_player = (diagram.moves[index].number - diagram.first_number) % 2 == 0
    color = if is_first_player { first_player } else { first_player.opponent() }
    Turn { color, action: actions[index] }
  })

  path = replay(edit @nodes, start, turns)
  @branches.push(Branch { diagram, parent, first_player, path })
}

// Black has the odd numbers, unless the game opens on handicap stones.
fn opening_player(board: Board, first_number: Int) -> Color {
  stones = board.points().filter_map(point => board.stone(point))
  is_handicap = first_number == 1 and stones.size >= 2 and not stones.has(:white)
  if is_handicap or first_number % 2 == 0 { :white } else { :black }
}

// Works out where on the board each move is meant to go, before the rules are applied.
fn Record.intended_actions(
  self,
  diagram: Diagram,
  parent: Position?,
  origin: Point,
) -> List<Action> {
  claim every action in result { not is_refused(action) }

  // A footnote may name any stone on the grid, even a later one, or an earlier footnote.
  var points = Map<Int, Point>()
  for move in diagram.moves {
    if move.place is :drawn(point) { points[move.number] = point.plus(origin) }
  }

  var actions = List<Action>()
  for move in diagram.moves {
    action = @action_at(move.place, diagram, origin, number => {
      if number < diagram.first_number {
        @earlier_point(parent, number)
      } else {
        points.get(number)
      }
    })

    if action is :play(point) { points[move.number] = point }
    actions.push(action)
  }

  actions
}

fn Record.action_at(
  self,
  place: Place,
  diagram: Diagram,
  origin: Point,
  point_of: fn(Int) -> Point?,
) -> Action {
  match place {
    :drawn(point) => :play(point.plus(origin))
    :footnote(:at_move(number, offset)) => {
      point = point_of(number) else return :impossible(:unknown_move(number))
      :play(point.plus(offset))
    }
    :footnote(:at_mark(symbol)) => {
      marks = diagram.grid.marks.filter(mark => mark.symbol == symbol)
      [only] = marks else return :impossible(:unknown_mark(symbol))
      :play(only.point.plus(origin))
    }
    :footnote(:at_coordinate(coordinate)) => :play(coordinate.point(@opening().size))
    :footnote(:pass) => :pass
    :conflicting => :impossible(:conflicting)
    :missing(from) => :impossible(:missing(from))
  }
}

// Finds the latest move with this number among those that lead to a position.
fn Record.earlier_point(self, from: Position?, number: Int) -> Point? {
  var next = from
  while next is some(position) {
    branch = @branches[position.branch]
    played = branch.diagram.moves[..position.played]
    if played.find_where(move => move.first_number() <= number <= move.number) is some(index) {
      return match try @nodes[branch.path[index + 1]].turn?.action {
        :play(point) | :impossible(:illegal(_, point)) => point
        else => none
      }
    }

    next = branch.parent
  }

  none
}

// Returns the path of the turns from `start`.
fn replay(edit nodes: List<Node>, start: Size, turns: [Turn]) -> List<Size> {
  proved require is_tree(nodes) and obeys_rules(nodes) and start < nodes.size
  proved require every turn in turns { not is_refused(turn.action) }
  claim is_tree(nodes) and obeys_rules(nodes) and keeps_nodes(old nodes, nodes)
  claim result.size == turns.size + 1 and result[0] == start and is_line(nodes, result)

  var path: List<Size> = [start]
  for index, turn in turns {
    invariant path.size == index + 1 and path[0] == start and is_line(nodes, path)

    path.push(add_node(edit nodes, judged(nodes, path[index], turn)))
  }

  path
}

// Applies the rules to a turn. One that breaks them leaves the board as it was.
fn judged(nodes: [Node], parent: Size, turn: Turn) -> Node {
  proved require is_tree(nodes) and not is_refused(turn.action)
  claim result.parent == parent and result.children.is_empty() and follows(nodes, result)
  claim result.turn?.action is some(:play(_)) or result.board == nodes[parent].board

  before = nodes[parent].board
  :play(point) = turn.action else return Node { parent, turn, board: before }
  board = before.after_move(turn.color, point, nodes[nodes[parent].parent].board) catch reason {
    refused = Turn { ..turn, action: :impossible(:illegal(reason, point)) }
    return Node { parent, turn: refused, board: before }
  }

  Node { parent, turn, board }
}

// A move that an earlier diagram has already shown keeps its one node.
fn add_node(edit nodes: List<Node>, take node: Node) -> Size {
  proved require is_tree(nodes) and node.parent < nodes.size and node.children.is_empty()
  proved require obeys_rules(nodes) and follows(nodes, node)
  claim is_tree(nodes) and obeys_rules(nodes) and keeps_nodes(old nodes, nodes)
  claim nodes[(old node).parent].children.has(result) and nodes[result].turn == (old node).turn

  parent = node.parent
  if nodes[parent].children.first_where(child => nodes[child].turn == node.turn) is some(twin) {
    return twin
  }

  id = nodes.size
  nodes.push(node)
  nodes[parent].children.push(id)
  id
}
