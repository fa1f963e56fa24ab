// Finds the move of the record that commentary names. A move is given as the position after it, in
// the diagram through which it was found.
import ./board { Color }
import ./main_line { MainLine }
import ./record { Branch, Position }
import ./recovery { Entry, Recovery }
import ./reference { Reference }

// The game's moves. One that two diagrams share is the earlier diagram's.
pub fn game_moves(branches: [Branch], line: MainLine) -> List<Position> {
  var moves = List<Position>(), seen = Set<Size>()
  for branch in line.branches {
    for played, node in branches[branch].path {
      if played > 0 and not seen.has(node) { moves.push(Position { branch, played }) }
      seen.add(node)
    }
  }

  moves
}

// `above` is the branch of the diagram above the sentence.
pub fn find(
  reference: Reference,
  above: Size,
  recovery: Recovery,
  line: MainLine,
  game: [Position],
) -> Position? {
  branches = recovery.record.branches
  if reference.diagram is some(name) {
    return in_diagram(reference, branches, try branch_named(recovery.entries, name))
  }

  if carries_on(reference, branches[above], line) { return none }
  in_diagram(reference, branches, above)
    else in_last_figure(reference, branches[..above + 1], line)
    else in_game(reference, branches, game)
}

// Returns none if that diagram is left out, or if several have the name.
fn branch_named(entries: [Entry], name: Str) -> Size? {
  second = "{name}#2"
  if entries.any(entry => entry.name == second) { return none }
  entry = try entries.first_where(entry => entry.name == name)
  if entry.outcome is :attached(branch) { branch } else { none }
}

// Whether it has the number after a variation's last.
fn carries_on(reference: Reference, branch: Branch, line: MainLine) -> Bool {
  last = branch.diagram.moves.last() else return false
  not line.includes(branch) and branch.diagram.meanings(reference.number).has(last.number + 1)
}

fn in_diagram(reference: Reference, branches: [Branch], index: Size) -> Position? {
  branch = branches[index]
  for number in branch.diagram.meanings(reference.number) {
    for played in 1..branch.path.size {
      if is_move(branch, played, number, reference.color) {
        return Position { branch: index, played }
      }
    }
  }

  none
}

fn in_last_figure(reference: Reference, branches: [Branch], line: MainLine) -> Position? {
  figure = try branches.find_last_where(
    branch => branch.diagram.heading.kind is :figure
      and not branch.diagram.moves.is_empty()
      and line.includes(branch)
  )
  in_diagram(reference, branches, figure)
}

fn in_game(reference: Reference, branches: [Branch], game: [Position]) -> Position? {
  found = game.filter(
    move => is_move(branches[move.branch], move.played, reference.number, reference.color)
  )
  if found is [only] { only } else { none }
}

// A run of missing moves is one node, which has all of their numbers and both colors.
fn is_move(branch: Branch, played: Size, number: Int, color: Color?) -> Bool {
  move = branch.diagram.moves[played - 1]
  if number < move.first_number() or number > move.number { return false }
  is_first_player = (number - branch.diagram.first_number) % 2 == 0
  color is none or (color == branch.first_player) == is_first_player
}
