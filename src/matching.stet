// Finds the earlier position that a diagram continues.
import ./board { Board, Color, Point, is_sum }
import ./diagram { Diagram }
import ./grid { Clue }
import ./placement { are_distinct, lies_at }
import ./record { Fit, Position, Record, is_opener, root }

// The diagram's numbering, or else the editor's choice, lets it start here.
spec fn is_allowed(record: Record, diagram: Diagram, position: Position) -> Bool {
  if not record.has(position) { return false }

  branch = record.branches[position.branch]
  earlier = branch.diagram
  number = if position.played == 0 {
    earlier.first_number - 1
  } else {
    earlier.moves[position.played - 1].number
  }

  match diagram.heading.choice {
    none => diagram.first_number is 1
      or number == diagram.first_number - 1
      or (position.branch == 0 and branch.path.size == 1)
    some(:start) => branch.path[position.played] == root
    some(:after_diagram(name)) =>
      name == earlier.heading.name and position.played == branch.path.size - 1
    some(:after_move(chosen, none)) => chosen == number
    some(:after_move(chosen, some(name))) => chosen == number and name == earlier.heading.name
  }
}

// The diagram could continue this position, at this place on the board.
pub spec fn is_fit(record: Record, diagram: Diagram, fit: Fit) -> Bool {
  is_allowed(record, diagram, fit.position)
    and lies_at(diagram.grid.frame, record.opening().size, fit.origin)
    and record.matches(diagram.grid.clues, fit)
}

// Numbers over stones are the worst strain on a reading, and then a player who moves twice running.
spec fn strain(record: Record, diagram: Diagram, fit: Fit) -> Int {
  if record.has(fit.position) {
    strain_at(record, diagram, record.node_at(fit.position), fit.origin)
  } else {
    0
  }
}

spec fn strain_at(record: Record, diagram: Diagram, id: Size, origin: Point) -> Int {
  opaque

  node = record.nodes.get(id) else return 0
  hides_stone = any stone in diagram.grid.numbered {
    any point: Point {
      is_sum(point, stone.point, origin) and node.board.stone(point) is not none
    }
  }

  moves_twice = diagram.heading.first_player is some(player)
    and if node.turn is some(turn) {
      turn.color == player
    } else {
      any opener: Color { is_opener(record.branches, opener) and opener != player }
    }

  (if hides_stone { 2 } else { 0 }) + (if moves_twice { 1 } else { 0 })
}

pub spec fn is_plainest_fit(record: Record, diagram: Diagram, fit: Fit) -> Bool {
  is_fit(record, diagram, fit) and every other: Fit {
    if is_fit(record, diagram, other) {
      strain(record, diagram, fit) <= strain(record, diagram, other)
    }
  }
}

// Diagrams that overlap have their own names for a node that they share.
pub spec fn is_same_fit(record: Record, a: Fit, b: Fit) -> Bool {
  record.has(a.position)
    and record.has(b.position)
    and a.origin == b.origin
    and record.node_at(a.position) == record.node_at(b.position)
}

// The list has each of the plainest fits once, and nothing else. It's empty only if nothing fits.
pub spec fn are_all_fits(record: Record, diagram: Diagram, fits: [Fit]) -> Bool {
  (every fit in fits { is_plainest_fit(record, diagram, fit) })
    and (every later in 0..fits.size {
      every earlier in 0..later { not is_same_fit(record, fits[earlier], fits[later]) }
    })
    and every fit: Fit {
      (if is_fit(record, diagram, fit) { fits.size > 0 })
        and if is_plainest_fit(record, diagram, fit) {
          any listed in fits { is_same_fit(record, fit, listed) }
        }
    }
}

// Returns the ways in which the diagram could continue the record.
pub fn fits_of(record: Record, diagram: Diagram) -> List<Fit> {
  claim are_all_fits(record, diagram, result)

  origins = placement.origins(diagram.grid.frame, record.opening().size)
  positions = candidates(record, diagram)
  fits = best_fits(record, diagram, positions, origins)
  prove every fit in fits { is_fit(record, diagram, fit) }
  prove every fit: Fit {
    if is_fit(record, diagram, fit) {
      any listed in fits {
        is_same_fit(record, fit, listed)
          or strain(record, diagram, listed) < strain(record, diagram, fit)
      }
    }
  } by {
    if positions.first_where(other => record.node_at(other) == record.node_at(fit.position))
        is some(position) {
      twin = Fit { position, origin: fit.origin }
      prove strain(record, diagram, twin) == strain(record, diagram, fit)
    }
  }

  fits
}

spec fn are_different_nodes(record: Record, positions: [Position]) -> Bool {
  (every position in positions { record.has(position) }) and every later in 0..positions.size {
    every earlier in 0..later {
      record.node_at(positions[earlier]) != record.node_at(positions[later])
    }
  }
}

// Returns the positions that the diagram's numbering, or else the editor's choice, allows.
pub fn candidates(record: Record, diagram: Diagram) -> List<Position> {
  claim are_different_nodes(record, result)
  claim every position in result { is_allowed(record, diagram, position) }
  claim every position: Position {
    if is_allowed(record, diagram, position) {
      any listed in result { record.node_at(listed) == record.node_at(position) }
    }
  }

  positions_for(record, diagram, anywhere: false)
}

// Lists each node once, as the earliest diagram that allows it knows it. With `anywhere`, all do.
fn positions_for(record: Record, diagram: Diagram, anywhere: Bool) -> List<Position> {
  claim are_different_nodes(record, result)
  claim every position in result { anywhere or is_allowed(record, diagram, position) }
  claim every position: Position {
    if record.has(position) and (anywhere or is_allowed(record, diagram, position)) {
      any listed in result { record.node_at(listed) == record.node_at(position) }
    }
  }

  var positions = List<Position>(), is_listed = List.filled(record.nodes.size, false)
  for index, branch in record.branches {
    for played, node in branch.path {
      invariant marks_nodes(record, positions, is_listed)
        and every position in positions { anywhere or is_allowed(record, diagram, position) }
      invariant every done: Position {
        if record.has(done)
            and (done.branch < index or (done.branch == index and done.played < played))
            and (anywhere or is_allowed(record, diagram, done)) {
          is_listed[record.node_at(done)]
        }
      }

      position = Position { branch: index, played }
      if is_listed[node] or not (anywhere or may_follow(record, diagram, position)) { continue }
      is_listed[node] = true
      positions.push(position)
    }
  }

  positions
}

spec fn marks_nodes(record: Record, positions: [Position], is_listed: [Bool]) -> Bool {
  are_different_nodes(record, positions)
    and is_listed.size == record.nodes.size
    and every node, is_marked in is_listed {
      is_marked == any position in positions { record.node_at(position) == node }
    }
}

fn may_follow(record: Record, diagram: Diagram, position: Position) -> Bool {
  claim result == is_allowed(record, diagram, position)

  earlier = record.branches[position.branch].diagram
  number = record.number_at(position)
  match diagram.heading.choice {
    some(:start) => record.node_at(position) == root
    some(:after_move(chosen, name)) =>
      number == chosen and (name is none or name == earlier.heading.name)
    some(:after_diagram(name)) =>
      name == earlier.heading.name and position.played == earlier.moves.size

    // Any diagram may count afresh from 1, and an opening position with no moves has no number.
    none => diagram.first_number == number + 1
      or diagram.first_number == 1
      or (position.branch == 0 and earlier.moves.is_empty())
  }
}

// Returns the ways in which the diagram fits, at any of the positions and origins.
pub fn best_fits(
  record: Record,
  diagram: Diagram,
  positions: [Position],
  origins: [Point],
) -> List<Fit> {
  claim every fit in result { record.matches(diagram.grid.clues, fit) }

  // A match is left out only in favor of a plainer one, and never in favor of an equal.
  claim every fit: Fit {
    if positions.has(fit.position)
        and origins.has(fit.origin)
        and record.matches(diagram.grid.clues, fit) {
      result.has(fit) or any other in result {
        strain(record, diagram, other) < strain(record, diagram, fit)
      }
    }
  }

  claim every fit in result { positions.has(fit.position) and origins.has(fit.origin) }
  claim every fit in result {
    every other in result {
      strain(record, diagram, fit) == strain(record, diagram, other)
    }
  }

  claim if are_distinct(positions) and are_distinct(origins) { are_distinct(result) }

  fits = stone_matches(record, diagram.grid.clues, positions, origins)
  best = fits.min_by(fit => oddness(record, diagram, fit)) else return []
  least = oddness(record, diagram, best)
  fits.filter(fit => oddness(record, diagram, fit) == least)
}

fn stone_matches(
  record: Record,
  clues: [Clue],
  positions: [Position],
  origins: [Point],
) -> List<Fit> {
  claim every fit: Fit {
    result.has(fit)
      == (positions.has(fit.position) and origins.has(fit.origin) and record.matches(clues, fit))
  }

  claim if are_distinct(positions) and are_distinct(origins) { are_distinct(result) }

  var fits = List<Fit>()
  for row, position in positions {
    invariant every fit in fits { positions[..row].has(fit.position) }
    invariant if are_distinct(positions) and are_distinct(origins) { are_distinct(fits) }

    board = record.board_at(position)
    for origin in origins {
      if clues.all(clue => holds(clue, board, origin)) { fits.push(Fit { position, origin }) }
    }
  }

  fits
}

fn holds(clue: Clue, board: Board, origin: Point) -> Bool {
  board.stone(clue.point.plus(origin)) == clue.stone
}

// A number may be printed over a stone, and a player may move twice running. Such a reading is used
// only when there's no plainer one.
fn oddness(record: Record, diagram: Diagram, fit: Fit) -> Int {
  claim result == strain(record, diagram, fit)

  board = record.board_at(fit.position)
  covers_stone =
    diagram.grid.numbered.any(stone => board.stone(stone.point.plus(fit.origin)) is not none)
  is_out_of_turn = diagram.heading.first_player is some(player)
    and record.next_player(record.node_at(fit.position)) == player.opponent()
  (if covers_stone { 2 } else { 0 }) + (if is_out_of_turn { 1 } else { 0 })
}

// A fit that fails, and the clues that it fails on.
pub data NearMiss { fit: Fit, wrong: List<Clue> }

// Returns the fit that's wrong on the fewest points. Of equals, it takes the latest.
pub fn nearest(
  record: Record,
  clues: [Clue],
  positions: [Position],
  origins: [Point],
) -> NearMiss? {
  var best: Fit? = none, fewest = clues.size + 1
  for _, position in reverse positions {
    board = record.board_at(position)
    for origin in origins {
      count = count_wrong(clues, board, origin, fewest)
      if count < fewest {
        best = Fit { position, origin }
        fewest = count
      }
    }
  }

  fit = try best
  NearMiss {
    fit,
    wrong: clues.filter(clue => not holds(clue, record.board_at(fit.position), fit.origin)),
  }
}

// Stops counting at `limit`.
fn count_wrong(clues: [Clue], board: Board, origin: Point, limit: Int) -> Int {
  var count = 0
  for clue in clues {
    if count == limit { break }
    if not holds(clue, board, origin) { count += 1 }
  }

  count
}

// Returns the fits that there would be if the diagram's numbers and the editor's choice were
// ignored.
pub fn fits_anywhere(record: Record, diagram: Diagram, origins: [Point]) -> List<Fit> {
  best_fits(record, diagram, positions_for(record, diagram, anywhere: true), origins)
}
