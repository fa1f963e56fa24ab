// How moves, positions and faults are put into words for the editor.
import ./board { BoardSize }
import ./coordinates
import ./record { Turn }

// Returns none if the turn could be played.
pub fn fault(turn: Turn, number: Int, size: BoardSize) -> Text? {
  claim (result is not none) == (turn.action is :impossible(_))

  :impossible(reason) = turn.action else return none
  move = "{turn.color.title} {number}"
  match reason {
    :illegal(:off_board, _) => "{move} is off the board"
    :illegal(:occupied, point) =>
      "{move} at {coordinates.name(point, size)} is on an occupied point"
    :illegal(:suicide, point) => "{move} at {coordinates.name(point, size)} is suicide"
    :illegal(:ko, point) => "{move} at {coordinates.name(point, size)} retakes the ko at once"
    :unknown_move(other) => "{move} refers to move {other}, whose point isn't known"
    :unknown_mark(symbol) => "{move} is at \"{Char(symbol)}\", which doesn't mark exactly one point"
    :conflicting => "{move} is given in more than one place"
    :missing(from) => "Neither the grid nor a footnote gives {moves(from, number)}"
  }
}

pub fn moves(first: Int, last: Int) -> Text {
  if first == last { "move {first}" } else { "moves {first}-{last}" }
}
