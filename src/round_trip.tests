// Plays a random game with variations, prints it as a newsletter would, and compares the recovered
// SGF with what was played. Only the board's rules are shared with the program.
import random { Rng }
import ./board { Board, Color, Point }
import ./main_line
import ./newsletter
import ./recovery
import ./sgf

const size = 5
const column_letters = "ABCDE"

// `history` is the moves so far, as SGF writes them.
data State { history: Text, board: Board, previous: Board, player: Color, last_move: Point? }

// Returns the state after each move. A player passes if the point that's drawn is illegal.
fn play_line(edit rng: Rng, from: State) -> List<State> {
  var states = List<State>(), state = from
  for _ in 0..=rng.below(14) {
    point = Point { x: rng.below(size), y: rng.below(size) }
    board = state.board.after_move(state.player, point, state.previous) catch _ { state.board }
    last_move: Point? = if board == state.board { none } else { point }
    place = if last_move is none { "" } else { "{Char("abcde"[point.x])}{Char("abcde"[point.y])}" }
    history = "{state.history}{state.player.title[..1]}[{place}]"
    state = State {
      history,
      board,
      previous: state.board,
      player: state.player.opponent(),
      last_move,
    }

    states.push(state)
  }

  states
}

// A random run of at least two lines that includes the needed ones.
fn crop(edit rng: Rng, needed: List<Int>) -> List<Int> {
  anchor = rng.below(size - 1)
  lines = (needed + [anchor, anchor + 1]).sorted()
  List.filled_by(lines[lines.size - 1] - lines[0] + 1, index => lines[0] + index)
}

// Returns the diagram's text, and the points that it shows.
fn draw(edit rng: Rng, start: Board, states: [State], first_number: Int) -> (Text, List<Point>) {
  var numbers = Map<Point, Int>(), footnotes = List<Text>()
  for index, state in states {
    number = first_number + index
    match state.last_move {
      none => footnotes.push("{number} passes")
      some(point) if numbers.get(point) is some(other) => footnotes.push("{number} at {other}")
      some(point) if start.stone(point) is none => numbers[point] = number
      some(point) => footnotes.push("{number} at {Char(column_letters[point.x])}{size - point.y}")
    }
  }

  columns = crop(edit rng, numbers.keys().map(point => point.x))
  var text = columns.map(x => "{Char(column_letters[x])}").join(" "), shown = List<Point>()
  for y in crop(edit rng, numbers.keys().map(point => point.y)) {
    text.add("\n{size - y}")
    for x in columns {
      point = Point { x, y }
      shown.push(point)
      symbol = match start.stone(point) {
        some(:black) => "X"
        some(:white) => "O"
        none => "."
      }

      text.add(if numbers.get(point) is some(number) { " {number}" } else { " {symbol}" })
    }
  }

  rng.shuffle(edit footnotes)
  ("{text}\n{footnotes.join(", ")}\n\n", shown)
}

// Reads SGF, and returns the history at each move, in the order that they're written.
fn histories_in(text: Str) -> List<Text> {
  var histories = List<Text>(), forks = List<Text>(), history = ""
  for node in text.split(';') {
    if node.starts_with("B[") or node.starts_with("W[") {
      history.add("{node.cut(']').0}]")
      histories.push(history)
    }

    for _ in 0..node.count(")") { history = forks.pop() else panic("unbalanced parentheses") }
    if node.ends_with("(") { forks.push(history) }
  }

  histories
}

test "a random game and its variations are recovered from their diagrams" (seed: u64) {
  var rng = random.new(seed), text = ""
  empty = Board(size)
  var known: List<State> = [
    State { history: "", board: empty, previous: empty, player: :black, last_move: none },
  ]
  var fit_counts = List<Int>()
  for figure in 1..=1 + rng.below(8) {
    start = known[known.size - 1]
    states = play_line(edit rng, start)
    text.add("Figure {figure}\n{draw(edit rng, start.board, states, known.size).0}")
    known.extend(states)
    fit_counts.push(1)
  }

  game = known[known.size - 1].history
  for diagram in 0..rng.below(6) {
    start = known[rng.below(known.size)]
    states = play_line(edit rng, start)
    (picture, shown) = draw(edit rng, start.board, states, 1)
    text.add("Diagram {diagram}\n{picture}")
    fit_count =
      known.count(state => shown.all(point => state.board.stone(point) == start.board.stone(point)))
    fit_counts.push(fit_count)
    if fit_count == 1 {
      for state in states { known.push_unique(state) }
    }
  }

  recovered = recovery.recover(newsletter.read(text), size)
  expect fit_counts == recovered.entries.map(entry => match entry.outcome {
    :attached(_) => 1
    :several_fits(fits) => fits.size
    else => 0
  })

  written = sgf.write(recovered.record, main_line.find(recovered.record))
  expect histories_in(written).sorted() == known[1..].map(state => state.history).sorted()
  expect histories_in(written.cut(')').0).last() == game
}
