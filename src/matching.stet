// Finds the earlier position that a diagram continues.
import ./board { Board, Point }
import ./diagram { Diagram }
import ./grid { Clue }
import ./record { Fit, Position, Record, root }

// Returns the positions that the diagram's numbering, or else the editor's choice, allows.
pub fn candidates(record: Record, diagram: Diagram) -> List<Position> {
  positions_where(record, position => may_follow(record, diagram, position))
}

// Lists each node once, as the earliest diagram that passes the test knows it.
fn positions_where(record: Record, is_wanted: fn(Position) -> Bool) -> List<Position> {
  var positions = List<Position>(), is_listed = List.filled(record.nodes.size, false)
  for index, branch in record.branches {
    for played, node in branch.path {
      position = Position { branch: index, played }
      if is_listed[node] or not is_wanted(position) { continue }
      is_listed[node] = true
      positions.push(position)
    }
  }

  positions
}

fn may_follow(record: Record, diagram: Diagram, position: Position) -> Bool {
  earlier = record.branches[position.branch].diagram
  number = record.number_at(position)
  match diagram.heading.choice {
    some(:start) => record.node_at(position) == root
    some(:after_move(chosen, name)) =>
      number == chosen and (name is none or name == earlier.heading.name)
    some(:after_diagram(name)) =>
      name == earlier.heading.name and position.played == earlier.moves.size

    // Any diagram may count afresh from 1, and an opening position with no moves has no number.
    none => diagram.first_number == number + 1
      or diagram.first_number == 1
      or (position.branch == 0 and earlier.moves.is_empty())
  }
}

// Returns the ways in which the diagram fits, at any of the positions and origins.
pub fn best_fits(
  record: Record,
  diagram: Diagram,
  positions: [Position],
  origins: [Point],
) -> List<Fit> {
  claim every fit in result { record.matches(diagram.grid.clues, fit) }

  // A match is left out only in favor of a plainer one, and never in favor of an equal.
  claim every fit: Fit {
    if positions.has(fit.position)
        and origins.has(fit.origin)
        and record.matches(diagram.grid.clues, fit) {
      result.has(fit) or any other in result {
        oddness(record, diagram, other) < oddness(record, diagram, fit)
      }
    }
  }

  fits = stone_matches(record, diagram.grid.clues, positions, origins)
  best = fits.min_by(fit => oddness(record, diagram, fit)) else return []
  least = oddness(record, diagram, best)
  fits.filter(fit => oddness(record, diagram, fit) == least)
}

fn stone_matches(
  record: Record,
  clues: [Clue],
  positions: [Position],
  origins: [Point],
) -> List<Fit> {
  claim every fit: Fit {
    result.has(fit)
      == (positions.has(fit.position) and origins.has(fit.origin) and record.matches(clues, fit))
  }

  var fits = List<Fit>()
  for position in positions {
    board = record.board_at(position)
    for origin in origins {
      if clues.all(clue => holds(clue, board, origin)) { fits.push(Fit { position, origin }) }
    }
  }

  fits
}

fn holds(clue: Clue, board: Board, origin: Point) -> Bool {
  board.stone(clue.point.plus(origin)) == clue.stone
}

// A number may be printed over a stone, and a player may move twice running. Such a reading is used
// only when there's no plainer one.
fn oddness(record: Record, diagram: Diagram, fit: Fit) -> Int {
  board = record.board_at(fit.position)
  covers_stone =
    diagram.grid.numbered.any(stone => board.stone(stone.point.plus(fit.origin)) is not none)
  is_out_of_turn = diagram.heading.first_player is some(player)
    and record.next_player(record.node_at(fit.position)) == player.opponent()
  (if covers_stone { 2 } else { 0 }) + (if is_out_of_turn { 1 } else { 0 })
}

// A fit that fails, and the clues that it fails on.
pub data NearMiss { fit: Fit, wrong: List<Clue> }

// Returns the fit that's wrong on the fewest points. Of equals, it takes the latest.
pub fn nearest(
  record: Record,
  clues: [Clue],
  positions: [Position],
  origins: [Point],
) -> NearMiss? {
  var best: Fit? = none, fewest = clues.size + 1
  for _, position in reverse positions {
    board = record.board_at(position)
    for origin in origins {
      count = count_wrong(clues, board, origin, fewest)
      if count < fewest {
        best = Fit { position, origin }
        fewest = count
      }
    }
  }

  fit = try best
  NearMiss {
    fit,
    wrong: clues.filter(clue => not holds(clue, record.board_at(fit.position), fit.origin)),
  }
}

// Stops counting at `limit`.
fn count_wrong(clues: [Clue], board: Board, origin: Point, limit: Int) -> Int {
  var count = 0
  for clue in clues {
    if count == limit { break }
    if not holds(clue, board, origin) { count += 1 }
  }

  count
}

// Returns the fits that there would be if the diagram's numbers and the editor's choice were
// ignored.
pub fn fits_anywhere(record: Record, diagram: Diagram, origins: [Point]) -> List<Fit> {
  best_fits(record, diagram, positions_where(record, _ => true), origins)
}
