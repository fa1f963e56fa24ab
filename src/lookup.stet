// Finds the move of the record that commentary names. A move is given as the position after it, in
// the diagram through which it was found.
import ./board { Color }
import ./main_line { MainLine }
import ./record { Branch, Position }
import ./recovery { Entry, Recovery }
import ./reference { Reference }

// The game's moves. One that two diagrams share is the earlier diagram's.
pub fn game_moves(branches: [Branch], line: MainLine) -> List<Position> {
  var moves = List<Position>(), seen = Set<Size>()
  for branch in line.branches {
    for played, node in branches[branch].path {
      if played > 0 and not seen.has(node) { moves.push(Position { branch, played }) }
      seen.add(node)
    }
  }

  moves
}

// The move has the number, and the player is the one who has it if colors alternate.
spec fn has_number(branch: Branch, played: Int, number: Int, color: Color?) -> Bool {
  played < branch.path.size
    and branch.diagram.moves.get(played - 1) is some(move)
    and move.first_number() <= number <= move.number
    and if color is some(player) {
      (player == branch.first_player) == ((number - branch.diagram.first_number) % 2 == 0)
    }
}

spec fn is_meant(reference: Reference, branches: [Branch], move: Position) -> Bool {
  branches.get(move.branch) is some(branch) and any number: Int {
    branch.diagram.may_name(reference.number, number)
      and has_number(branch, move.played, number, reference.color)
  }
}

spec fn is_next_in_variation(number: Int, branch: Branch, line: MainLine) -> Bool {
  branch.diagram.moves.last() is some(last)
    and branch.path.last() is some(end)
    and not line.nodes.has(end)
    and branch.diagram.may_name(number, last.number + 1)
}

// `above` is the branch of the diagram above the sentence.
pub fn find(
  reference: Reference,
  above: Size,
  recovery: Recovery,
  line: MainLine,
  game: [Position],
) -> Position? {
  spec all = recovery.record.branches

  // A remark never lands on a move with another number, or on the other player's.
  claim if result is some(move) { is_meant(reference, all, move) }

  // One that names a diagram goes by no other.
  claim if result is some(move) and reference.diagram is some(name) {
    any entry in recovery.entries {
      entry.name == name and entry.outcome == :attached(move.branch)
    }
  }

  // Otherwise the diagram above wins if it has the move, unless that would carry on a variation.
  claim if reference.diagram is none {
    if is_next_in_variation(reference.number, all[above], line) {
      result is none
    } else {
      every played: Size {
        if is_meant(reference, all, Position { branch: above, played }) { result?.branch == above }
      }
    }
  }

  branches = recovery.record.branches
  if reference.diagram is some(name) {
    return in_diagram(reference, branches, try branch_named(recovery.entries, name))
  }

  if carries_on(reference, branches[above], line) { return none }
  in_diagram(reference, branches, above)
    else in_last_figure(reference, branches[..above + 1], line)
    else in_game(reference, branches, game)
}

// Returns none if that diagram is left out, or if several have the name.
fn branch_named(entries: [Entry], name: Str) -> Size? {
  second = "{name}#2"
  if entries.any(entry => entry.name == second) { return none }
  entry = try entries.first_where(entry => entry.name == name)
  if entry.outcome is :attached(branch) { branch } else { none }
}

// Whether it has the number after a variation's last.
fn carries_on(reference: Reference, branch: Branch, line: MainLine) -> Bool {
  last = branch.diagram.moves.last() else return false
  not line.includes(branch) and branch.diagram.meanings(reference.number).has(last.number + 1)
}

fn in_diagram(reference: Reference, branches: [Branch], index: Size) -> Position? {
  claim if result is some(move) {
    move.branch == index and is_meant(reference, branches, move)
  } else {
    every played: Size {
      not is_meant(reference, branches, Position { branch: index, played })
    }
  }

  branch = branches[index]
  numbers = branch.diagram.meanings(reference.number)
  for tried, number in numbers {
    invariant every missed in numbers[..tried] {
      every played: Size { not has_number(branch, played, missed, reference.color) }
    }

    for played in 1..branch.path.size {
      invariant every done: Size {
        if done < played { not has_number(branch, done, number, reference.color) }
      }

      if is_move(branch, played, number, reference.color) {
        return Position { branch: index, played }
      }
    }
  }

  none
}

fn in_last_figure(reference: Reference, branches: [Branch], line: MainLine) -> Position? {
  figure = try branches.find_last_where(
    branch => branch.diagram.heading.kind is :figure
      and not branch.diagram.moves.is_empty()
      and line.includes(branch)
  )
  in_diagram(reference, branches, figure)
}

fn in_game(reference: Reference, branches: [Branch], game: [Position]) -> Position? {
  claim if result is some(move) {
    game.has(move)
      and has_number(branches[move.branch], move.played, reference.number, reference.color)
  }

  found = game.filter(
    move => is_move(branches[move.branch], move.played, reference.number, reference.color)
  )
  if found is [only] { only } else { none }
}

// A run of missing moves is one node, which has all of their numbers and both colors.
fn is_move(branch: Branch, played: Size, number: Int, color: Color?) -> Bool {
  require played < branch.path.size
  claim result == has_number(branch, played, number, color)

  move = branch.diagram.moves[played - 1]
  if number < move.first_number() or number > move.number { return false }
  is_first_player = (number - branch.diagram.first_number) % 2 == 0
  color is none or (color == branch.first_player) == is_first_player
}
