// The editor's report: a line for each diagram, and under it whatever needs attention.
import printf
import ./board { Board, Point }
import ./coordinates
import ./main_line { MainLine }
import ./matching { NearMiss }
import ./record { Fit, Position, Record, root }
import ./recovery { Outcome, Recovery }
import ./wording

pub data Report { text: Text = "", problem_count: Int = 0 }

data Problem { message: Text, details: List<Text> = [] }

// The branch's nodes after its first whose moves couldn't be played.
spec fn impossible_count(record: Record, path: [Size]) -> Int {
  path[min(1, path.size)..].count(id => record.nodes.get(id)?.turn?.action is some(:impossible(_)))
}

// How many problems the editor has to hear of, at the least.
spec fn problems_due(record: Record, line: MainLine, outcome: Outcome) -> Int {
  :attached(index) = outcome else return 1
  branch = record.branches.get(index) else return 0
  impossible_count(record, branch.path) + if line.rivals.has(index) { 1 } else { 0 }
}

pub fn write(recovery: Recovery, line: MainLine) -> Report {
  // Each diagram that's left out, each impossible move and each rival counts as a problem.
  claim result.problem_count
    >= recovery.entries.sum(entry => problems_due(recovery.record, line, entry.outcome))

  record = recovery.record
  var report = Report {}
  for entry in recovery.entries {
    status = if entry.outcome is :attached(branch) {
      summary(record, line, branch)
    } else {
      "left out"
    }

    report.add_line("{entry.name} (line {entry.line}): {status}")
    for problem in problems_of(record, line, entry.outcome) {
      report.problem_count += 1
      report.add_line("  ! {problem.message}")
      for detail in problem.details { report.add_line("      {detail}") }
    }
  }

  report
}

fn Report.add_line(edit self, line: Str) { @text.add("{printf.replace_control_chars(line)}\n") }

fn summary(record: Record, line: MainLine, index: Size) -> Text {
  branch = record.branches[index]
  start = position_text(record, Position { branch: index, played: 0 })
  last = branch.diagram.moves.last() else return "no moves, {start}"
  role = if line.includes(branch) { "main line" } else { "variation" }
  "{role}, {wording.moves(branch.diagram.first_number, last.number)}, {start}"
}

fn problems_of(record: Record, line: MainLine, outcome: Outcome) -> List<Problem> {
  claim result.size >= problems_due(record, line, outcome)

  // Every fit gets a line.
  claim if outcome is :several_fits(fits) {
    result is [problem] and problem.details.size == fits.size
  }

  size = record.opening().size
  problem = match outcome {
    :attached(branch) =>
      return branch_problems(record, line, branch).map(message => Problem { message })
    :unreadable(reason) => Problem { message: "It can't be read: {reason}." }
    :unplaced(reason) => Problem { message: "It can't begin the record: {reason}." }
    :off_board => Problem { message: "It doesn't fit a {size}x{size} board." }
    :several_fits(fits) => choice_problem(record, fits, "Several positions fit.")
    :out_of_sequence(fits) =>
      choice_problem(record, fits, "Its stones fit only where its numbers or heading don't.")
    :no_fit(some(miss)) => near_miss_problem(record, miss)
    :no_fit(none) => Problem {
      message: "No position fits, and the move that it follows isn't in the record.",
    }
  }

  [problem]
}

fn branch_problems(record: Record, line: MainLine, index: Size) -> List<Text> {
  claim result.size >= problems_due(record, line, :attached(index))

  branch = record.branches[index]
  var messages = if index == 0 { opening_problems(record.opening()) } else { List<Text>() }
  for played, move in branch.diagram.moves {
    invariant messages.size >= impossible_count(record, branch.path[..played + 1])

    turn = record.nodes[branch.path[played + 1]].turn else panic("only the root has no turn")
    if wording.fault(turn, move.number, record.opening().size) is some(fault) {
      messages.push("{fault}.")
    }
  }

  if branch.diagram.doubt is some(mention) {
    messages.push(
      "\"{mention.sentence}\" wasn't read as a footnote. Reword it, or give the heading a range."
    )
  }

  if line.rivals.has(index) {
    messages.push("It could be the game. If it isn't, add \"(variation)\" to its heading.")
  }

  messages
}

fn opening_problems(board: Board) -> List<Text> {
  dead = board.points().filter(point => not board.surrounded_group(point).is_empty())
  if dead.is_empty() { return [] }
  names = dead.map(point => coordinates.name(point, board.size)).join(", ")
  ["These unnumbered stones have no liberties: {names}."]
}

fn choice_problem(record: Record, fits: [Fit], finding: Str) -> Problem {
  if fits.all(fit => fit.origin == fits[0].origin) {
    return Problem {
      message: "{finding} To choose, put one of these in its heading:",
      details: fits.map(fit => "({position_text(record, fit.position)})"),
    }
  }

  Problem {
    message: "{finding} To choose, give it coordinates, and put the position in its heading:",
    details: fits.map(fit => {
      top_left = coordinates.name(fit.origin, record.opening().size)
      "({position_text(record, fit.position)}) with its top left at {top_left}"
    }),
  }
}

fn near_miss_problem(record: Record, miss: NearMiss) -> Problem {
  board = record.board_at(miss.fit.position)
  details = miss.wrong.map(clue => {
    point = clue.point.plus(miss.fit.origin)
    (actual, drawn) = (board.stone(point)?.name else "empty", clue.stone?.name else "empty")
    "{coordinates.name(point, board.size)} is {actual}, but is drawn {drawn}"
  })

  start = position_text(record, miss.fit.position)
  Problem { message: "No position fits. It comes nearest {start}, where:", details }
}

// Words a position as a heading would choose it.
fn position_text(record: Record, position: Position) -> Text {
  if record.node_at(position) == root { return "from the start" }

  var known = position
  while known.played == 0 and record.branches[known.branch].parent is some(parent) {
    known = parent
  }

  "after move {record.number_at(known)} of {record.branches[known.branch].diagram.heading.name}"
}
