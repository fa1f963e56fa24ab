// The branching game record, and how a diagram's moves are replayed into it.
import ./board { Board, Color, Illegal, Point, is_result, is_sum, refusal }
import ./diagram { Diagram }
import ./grid { Clue }
import ./moves { Place }

// Why a move can't be played.
pub type Fault =
  | illegal(Illegal, Point)
  | unknown_move(Int)
  | unknown_mark(u8)
  | conflicting
  | missing(from: Int)

pub type Action = play(Point) | pass | impossible(Fault)
pub data Turn { color: Color, action: Action }

pub const root = 0

// Nodes and branches are named by their indexes. The root is its own parent, and has no turn.
pub data Node { parent: Size, turn: Turn?, board: Board, children: List<Size> = [] }

// A node, as one diagram knows it: after so many of its moves. Several diagrams can share a node,
// each with its own number for it.
pub data Position { branch: Size, played: Size }

// A position, and the point of the board at the diagram's top left.
pub data Fit { position: Position, origin: Point }

// A diagram in the record.
pub data Branch {
  diagram: Diagram,
  parent: Position?,
  origin: Point,
  first_player: Color,
  turns: List<Turn>,  // What each move sets out to do, before the rules are applied.
  path: List<Size>,   // The node that it starts from, and then one for each move.

  // A figure that may have had moves was printed before it, and was left out.
  follows_lost_figure: Bool,
}

pub fn Branch.end(self) -> Size { @path[@path.size - 1] }

pub type Record { pub readonly nodes: List<Node>, pub readonly branches: List<Branch> }
  claim is_tree(@nodes)

  // Every board is the result of its move, and only moves that the rules forbid are refused.
  claim obeys_rules(@nodes)
  claim every branch in @branches {
    branch.path.size == branch.diagram.moves.size + 1 and is_line(@nodes, branch.path)
  }

  // Each later diagram starts from a position that has all of its unnumbered stones.
  claim every branch in @branches {
    branch.parent is none
      or shows(@nodes[branch.path[0]].board, branch.diagram.grid.clues, branch.origin)
  }

  claim every index in 1..@branches.size { @branches[index].parent is not none }

  // Each starts at its parent position, which is in an earlier branch.
  claim every index, branch in @branches {
    if branch.parent is some(parent) {
      parent.branch < index and @branches[parent.branch].path.get(parent.played) == branch.path[0]
    }
  }

  // A branch's nth node is its diagram's nth move, with its color and at its point.
  claim every index, branch in @branches {
    has_turns(@nodes, branch.path, branch.turns)
      and reads_diagram(branch, @branches[..index], @nodes[root].board.size)
  }

pub spec fn is_tree(nodes: [Node]) -> Bool {
  nodes.size > 0
    and nodes[root].parent == root
    and nodes[root].turn is none
    and (every id in 1..nodes.size {
      nodes[id].parent < id and nodes[nodes[id].parent].children.count_of(id) == 1
    })
    and every id, node in nodes {
      every child in node.children { id < child < nodes.size and nodes[child].parent == id }
    }
}

spec fn obeys_rules(nodes: [Node]) -> Bool {
  every id in 1..nodes.size { follows(nodes, nodes[id]) }
}

// The node has a turn, and its board is what that turn makes of its parent's.
spec fn follows(nodes: [Node], node: Node) -> Bool {
  node.turn is some(turn)
    and nodes.get(node.parent) is some(parent)
    and nodes.get(parent.parent) is some(grandparent)
    and is_step(grandparent.board, parent.board, turn, node.board)
}

spec fn is_step(previous: Board, before: Board, turn: Turn, after: Board) -> Bool {
  opaque

  match turn.action {
    :play(point) => refusal(before, previous, turn.color, point) is none
      and is_result(before, after, turn.color, point)
    :impossible(:illegal(reason, point)) =>
      refusal(before, previous, turn.color, point) == reason and after == before
    :pass | :impossible(_) => after == before
  }
}

// Whether the rules have refused a move.
spec fn is_refused(action: Action) -> Bool { action is :impossible(:illegal(_, _)) }

// Each node is a child of the one before. In a tree, no node can then come twice.
pub spec fn is_line(nodes: [Node], path: [Size]) -> Bool {
  (every node in path { node < nodes.size })
    and every index in 1..path.size { nodes[path[index - 1]].children.has(path[index]) }
}

// The turn is the one that was meant, whether or not the rules allowed it.
spec fn is_attempt(turn: Turn?, meant: Turn) -> Bool {
  turn is some(taken)
    and taken.color == meant.color
    and if taken.action is :impossible(:illegal(_, point)) {
      meant.action == :play(point)
    } else {
      meant.action == taken.action
    }
}

// After its first node, the path has one for each of the turns.
spec fn has_turns(nodes: [Node], path: [Size], turns: [Turn]) -> Bool {
  path.size == turns.size + 1 and every index, turn in turns {
    nodes.get(path[index + 1]) is some(node) and is_attempt(node.turn, turn)
  }
}

// The first player has every other number, and each move goes where the diagram puts it.
spec fn reads_diagram(branch: Branch, earlier: [Branch], size: Int) -> Bool {
  opaque

  diagram = branch.diagram
  setting = Setting { diagram, origin: branch.origin, size, earlier, parent: branch.parent }
  branch.turns.size == diagram.moves.size
    and are_placed(branch.turns.map(turn => turn.action), setting)
    and every index, move in diagram.moves {
      (branch.turns[index].color == branch.first_player)
        == ((move.number - diagram.first_number) % 2 == 0)
    }
}

// Where a diagram lies on the board, and the position among the earlier branches that it continues.
spec data Setting {
  diagram: Diagram,
  origin: Point,
  size: Int,
  earlier: [Branch],
  parent: Position?,
}

spec fn are_placed(actions: [Action], setting: Setting) -> Bool {
  every index, action in actions {
    setting.diagram.moves.get(index) is some(move)
      and is_placed(action, move.place, actions[..index], setting)
  }
}

// `done` has the actions of the diagram's earlier moves.
spec fn is_placed(action: Action, place: Place, done: [Action], setting: Setting) -> Bool {
  opaque

  (diagram, origin, size) = (setting.diagram, setting.origin, setting.size)
  match place {
    :drawn(drawn) => action is :play(point) and is_sum(point, drawn, origin)
    :footnote(:at_move(number, offset)) => if action is :play(point) {
      any target: Point {
        names(number, target, done, setting) and is_sum(point, target, offset)
      }
    } else {
      action == :impossible(:unknown_move(number))
        and every target: Point { not names(number, target, done, setting) }
    }
    :footnote(:at_mark(symbol)) => if diagram.grid.marks.count(mark => mark.symbol == symbol) == 1 {
      action is :play(point) and any mark in diagram.grid.marks {
        mark.symbol == symbol and is_sum(point, mark.point, origin)
      }
    } else {
      action == :impossible(:unknown_mark(symbol))
    }
    :footnote(:at_coordinate(named)) =>
      action is :play(point) and point.x == named.column and point.y == size - named.row
    :footnote(:pass) => action is :pass
    :conflicting => action == :impossible(:conflicting)
    :missing(from) => action == :impossible(:missing(from))
  }
}

// In one of the diagram's footnotes, the number names a move at this point.
spec fn names(number: Int, point: Point, done: [Action], setting: Setting) -> Bool {
  if is_foreign(number, setting.diagram) {
    was_last_at(number, point, setting.earlier, setting.parent)
  } else {
    was_at(number, point, done, setting.diagram, setting.origin)
  }
}

// The number comes before the diagram's first, or after its last.
spec fn is_foreign(number: Int, diagram: Diagram) -> Bool {
  number < diagram.first_number or every move in diagram.moves { move.number < number }
}

// The diagram's move with this number is drawn at the point, or an earlier footnote put it there.
spec fn was_at(number: Int, point: Point, done: [Action], diagram: Diagram, origin: Point) -> Bool {
  any index, move in diagram.moves {
    move.number == number
      and if move.place is :drawn(drawn) {
        is_sum(point, drawn, origin)
      } else {
        index < done.size and done[index] == :play(point)
      }
  }
}

// Of the moves with this number that lead to the position, the latest was meant for the point. A
// move is named here by the position just after it.
spec fn was_last_at(number: Int, point: Point, branches: [Branch], position: Position?) -> Bool {
  opaque

  position is some(end) and any move: Position {
    has_number(branches, move, number)
      and leads_to(branches, move, end)
      and branches[move.branch].turns.get(move.played - 1)?.action == :play(point)
      and every other: Position {
        if has_number(branches, other, number) and leads_to(branches, other, end) {
          other == move or other.branch < move.branch
        }
      }
  }
}

// A missing move has its number too, and so hides an earlier move that has the same one.
spec fn has_number(branches: [Branch], move: Position, number: Int) -> Bool {
  branches.get(move.branch)?.diagram.moves.get(move.played - 1) is some(given)
    and given.first_number() <= number <= given.number
}

// `from` is on the way to `to`, in its own branch or in one that it continues.
spec fn leads_to(branches: [Branch], from: Position, to: Position) -> Bool {
  decreases to.branch

  if from.branch >= to.branch { return from.branch == to.branch and from.played <= to.played }
  branches.get(to.branch)?.parent is some(parent)
    and parent.branch < to.branch
    and leads_to(branches, from, parent)
}

// Nodes may be added, and may gain children, but nothing else changes.
pub spec fn keeps_nodes(before: [Node], after: [Node]) -> Bool {
  after.size >= before.size and every id, node in before {
    after[id].parent == node.parent
      and after[id].turn == node.turn
      and after[id].board == node.board
      and every child in node.children { after[id].children.has(child) }
  }
}

// The first diagram's unnumbered stones are the opening position.
pub fn Record.new(take board: Board, diagram: Diagram, origin: Point) -> Record {
  // A grid has one clue at most for each point, though that's only tested.
  claim if are_apart(diagram.grid.clues) { shows(result.opening(), diagram.grid.clues, origin) }
  claim result.branches is [only]
    and only.diagram == diagram
    and only.origin == origin
    and only.path[0] == root
  claim diagram.heading.first_player is none
    or diagram.heading.first_player == result.branches[0].first_player

  clues = diagram.grid.clues
  for clue in clues { board.set(clue.point.plus(origin), clue.stone) }

  var record = Record { nodes: [Node { parent: root, turn: none, board }], branches: [] }
  record.add_branch(diagram, none, origin, follows_lost_figure: false)
  record
}

spec fn are_apart(clues: [Clue]) -> Bool {
  every later in 0..clues.size {
    every earlier in 0..later { clues[earlier].point != clues[later].point }
  }
}

// Every unnumbered stone is on the board, and every point that's drawn empty is empty.
spec fn shows(board: Board, clues: [Clue], origin: Point) -> Bool {
  every clue in clues {
    every point: Point {
      if is_sum(point, clue.point, origin) { board.stone(point) == clue.stone }
    }
  }
}

pub spec fn Record.matches(self, clues: [Clue], fit: Fit) -> Bool {
  @has(fit.position) and shows(@board_at(fit.position), clues, fit.origin)
}

pub fn Record.attach(edit self, diagram: Diagram, fit: Fit, follows_lost_figure: Bool = false) {
  proved require @matches(diagram.grid.clues, fit)
  claim @branches.last() is some(branch) and branch.path[0] == (old self).node_at(fit.position)
  claim @branches.last() is some(branch)
    and branch.diagram == diagram
    and branch.origin == fit.origin
    and branch.parent == fit.position
    and branch.follows_lost_figure == follows_lost_figure

  // The player whose turn it is starts, unless the heading names one.
  claim if (diagram.heading.first_player
        else (old self).next_player((old self).node_at(fit.position)))
      is some(player) {
    @branches.last()?.first_player == player
  }

  // Earlier moves, boards and diagrams are left alone.
  claim keeps_nodes(old @nodes, @nodes)
  claim @branches.size == old @branches.size + 1
  claim every index, branch in old @branches { @branches[index] == branch }

  @add_branch(diagram, fit.position, fit.origin, follows_lost_figure)
}

pub spec fn Record.has(self, position: Position) -> Bool {
  @branches.get(position.branch) is some(branch) and position.played < branch.path.size
}

pub fn Record.opening(self) -> read Board { @nodes[root].board }

pub fn Record.node_at(self, position: Position) -> Size {
  @branches[position.branch].path[position.played]
}

pub fn Record.board_at(self, position: Position) -> read Board { @nodes[@node_at(position)].board }

// The number of the move that led to a position.
pub fn Record.number_at(self, position: Position) -> Int {
  diagram = @branches[position.branch].diagram
  if position.played == 0 {
    diagram.first_number - 1
  } else {
    diagram.moves[position.played - 1].number
  }
}

// The first diagram says whose turn it is at the start, by its moves or its heading. So does a
// figure that starts there.
spec fn tells_opener(branches: [Branch], index: Int) -> Bool {
  branches.get(index) is some(branch)
    and branch.path.first() == root
    and (index == 0 or branch.diagram.heading.kind is :figure)
    and (branch.turns.size > 0 or branch.diagram.heading.first_player is not none)
}

// The earliest of those gives this player the first move.
pub spec fn is_opener(branches: [Branch], player: Color) -> Bool {
  any index, branch in branches {
    branch.first_player == player
      and tells_opener(branches, index)
      and every earlier in 0..index { not tells_opener(branches, earlier) }
  }
}

// Returns none at the root, until a diagram says who opens.
pub fn Record.next_player(self, node: Size) -> Color? {
  claim if @nodes[node].turn is some(turn) { result is some(player) and player != turn.color }
  claim if node == root {
    every player: Color { (result == player) == is_opener(@branches, player) }
  }

  if @nodes[node].turn is some(turn) { return turn.color.opponent() }
  for index, branch in @branches {
    heading = branch.diagram.heading
    is_opening = index == 0 or heading.kind is :figure
    has_player = not branch.turns.is_empty() or heading.first_player is not none
    if branch.path[0] == root and is_opening and has_player { return branch.first_player }
  }

  none
}

fn Record.add_branch(
  edit self,
  diagram: Diagram,
  parent: Position?,
  origin: Point,
  follows_lost_figure: Bool,
) {
  proved require if parent is some(position) {
    @matches(diagram.grid.clues, Fit { position, origin })
  } else {
    @branches.is_empty()
  }

  start = if parent is some(position) { @node_at(position) } else { root }
  first_player = diagram.heading.first_player
    else @next_player(start)
    else opening_player(@opening(), diagram.first_number)
  actions = @intended_actions(diagram, parent, origin)
  turns = List.filled_by(actions.size, index => {
    is_first_player = (diagram.moves[index].number - diagram.first_number) % 2 == 0
    color = if is_first_player { first_player } else { first_player.opponent() }
    Turn { color, action: actions[index] }
  })

  path = replay(edit @nodes, start, turns)
  branch = Branch { diagram, parent, origin, first_player, turns, path, follows_lost_figure }
  prove reads_diagram(branch, @branches, @nodes[root].board.size)
  @branches.push(branch)
}

// Black has the odd numbers, unless the game opens on handicap stones.
fn opening_player(board: Board, first_number: Int) -> Color {
  stones = board.points().filter_map(point => board.stone(point))
  is_handicap = first_number == 1 and stones.size >= 2 and not stones.has(:white)
  if is_handicap or first_number % 2 == 0 { :white } else { :black }
}

// Works out where on the board each move is meant to go, before the rules are applied.
fn Record.intended_actions(
  self,
  diagram: Diagram,
  parent: Position?,
  origin: Point,
) -> List<Action> {
  spec setting = Setting { diagram, origin, size: @opening().size, earlier: @branches, parent }
  claim every action in result { not is_refused(action) }
  claim result.size == diagram.moves.size and are_placed(result, setting)

  var points = drawn_points(diagram, origin), actions = List<Action>()
  for index, move in diagram.moves {
    invariant actions.size == index and are_placed(actions, setting)
    invariant knows_points(points, actions, diagram, origin)
    invariant every action in actions { not is_refused(action) }

    action = @action_at(move.place, diagram, origin, number => {
      if diagram.spans(number) { points.get(number) } else { @earlier_point(parent, number) }
    })

    prove is_placed(action, move.place, actions, setting)
    if action is :play(point) { points[move.number] = point }
    actions.push(action)
  }

  actions
}

spec fn knows_points(
  points: Map<Int, Point>,
  done: [Action],
  diagram: Diagram,
  origin: Point,
) -> Bool {
  every number: Int {
    every point: Point {
      (points.get(number) == point) == was_at(number, point, done, diagram, origin)
    }
  }
}

// A footnote may name any stone on the grid, even a later one, as well as an earlier footnote.
fn drawn_points(diagram: Diagram, origin: Point) -> Map<Int, Point> {
  claim knows_points(result, [], diagram, origin)

  var points = Map<Int, Point>()
  for move in diagram.moves {
    if move.place is :drawn(point) { points[move.number] = point.plus(origin) }
  }

  points
}

fn Record.action_at(
  self,
  place: Place,
  diagram: Diagram,
  origin: Point,
  point_of: fn(Int) -> Point?,
) -> Action {
  match place {
    :drawn(point) => :play(point.plus(origin))
    :footnote(:at_move(number, offset)) => {
      point = point_of(number) else return :impossible(:unknown_move(number))
      :play(point.plus(offset))
    }
    :footnote(:at_mark(symbol)) => {
      marks = diagram.grid.marks.filter(mark => mark.symbol == symbol)
      [only] = marks else return :impossible(:unknown_mark(symbol))
      :play(only.point.plus(origin))
    }
    :footnote(:at_coordinate(coordinate)) => :play(coordinate.point(@opening().size))
    :footnote(:pass) => :pass
    :conflicting => :impossible(:conflicting)
    :missing(from) => :impossible(:missing(from))
  }
}

// Finds the latest move with this number among those that lead to a position.
fn Record.earlier_point(self, from: Position?, number: Int) -> Point? {
  claim every point: Point {
    (result == point) == was_last_at(number, point, @branches, from)
  }

  var next = from
  while next is some(position) {
    invariant every move: Position {
      if has_number(@branches, move, number) {
        (from is some(end) and leads_to(@branches, move, end))
          == (next is some(end) and leads_to(@branches, move, end))
      }
    }

    branch = @branches[position.branch]
    played = branch.diagram.moves[..position.played]
    if played.find_where(move => move.first_number() <= number <= move.number) is some(index) {
      spec found = Position { branch: position.branch, played: index + 1 }
      prove has_number(@branches, found, number) and leads_to(@branches, found, position)
      prove every other: Position {
        if has_number(@branches, other, number) and other.branch == found.branch { other == found }
      }

      return if branch.turns[index].action is :play(point) { point } else { none }
    }

    next = branch.parent
  }

  none
}

// Returns the path of the turns from `start`.
fn replay(edit nodes: List<Node>, start: Size, turns: [Turn]) -> List<Size> {
  proved require is_tree(nodes) and obeys_rules(nodes) and start < nodes.size
  proved require every turn in turns { not is_refused(turn.action) }
  claim is_tree(nodes) and obeys_rules(nodes) and keeps_nodes(old nodes, nodes)
  claim result.size == turns.size + 1 and result[0] == start and is_line(nodes, result)
  claim has_turns(nodes, result, turns)

  var path: List<Size> = [start]
  for index, turn in turns {
    path.push(add_node(edit nodes, judged(nodes, path[index], turn)))
  }

  path
}

// Applies the rules to a turn. One that breaks them leaves the board as it was.
fn judged(nodes: [Node], parent: Size, turn: Turn) -> Node {
  proved require is_tree(nodes) and not is_refused(turn.action)
  claim result.parent == parent and result.children.is_empty() and follows(nodes, result)
  claim is_attempt(result.turn, turn)
  claim result.turn?.action is some(:play(_)) or result.board == nodes[parent].board

  before = nodes[parent].board
  :play(point) = turn.action else return Node { parent, turn, board: before }
  board = before.after_move(turn.color, point, nodes[nodes[parent].parent].board) catch reason {
    refused = Turn { ..turn, action: :impossible(:illegal(reason, point)) }
    return Node { parent, turn: refused, board: before }
  }

  Node { parent, turn, board }
}

// A move that an earlier diagram has already shown keeps its one node.
fn add_node(edit nodes: List<Node>, take node: Node) -> Size {
  proved require is_tree(nodes) and node.parent < nodes.size and node.children.is_empty()
  proved require obeys_rules(nodes) and follows(nodes, node)
  claim is_tree(nodes) and obeys_rules(nodes) and keeps_nodes(old nodes, nodes)
  claim nodes[(old node).parent].children.has(result) and nodes[result].turn == (old node).turn

  parent = node.parent
  if nodes[parent].children.first_where(child => nodes[child].turn == node.turn) is some(twin) {
    return twin
  }

  id = nodes.size
  nodes.push(node)
  nodes[parent].children.push(id)
  id
}
