// A slow model for round_trip.tests. It plays a random game with variations, prints it as a
// newsletter would, and works out by brute force where each diagram fits. Only the board's rules,
// which are proved, are shared with the program.
import random { Rng }
import ./board { Board, Color, Point }
import ./remarks
import ./samples { text_of }

const column_letters = "ABCDEFGHJKLMNOPQRST"
const sgf_letters = "abcdefghijklmnopqrs"

// Most moves fall in a square of this side, so that there are captures on any board.
const fight_size = 5

// `history` is the moves so far: as SGF writes them, or by their faults if they were impossible.
pub data State {
  history: Text,
  board: Board,
  previous: Board,
  player: Color,
  last_move: Point?,
  fault: Text? = none,  // As in "at A5 is suicide".
}

// A state as one diagram knows it. `moves` has the points of its line's moves from 1 to `number`,
// and `clause` chooses it in a heading.
pub data Stage { state: State, number: Int, moves: List<Point?>, clause: Text }

// A diagram, with the history and the top left corner of each of its fits, the history at its end,
// and the report's lines for its impossible moves.
pub data Printed {
  name: Text,
  fits: List<(Text, Text)>,
  end: Text,
  faults: List<Text>,
  is_figure: Bool,
}

pub data Model {
  rng: Rng,
  size: Int,
  fight: Point,
  known: List<Stage>,
  game: Stage,
  text: Text = "",
  printed: List<Printed> = [],
}

pub fn Model.new(seed: u64) -> Model {
  var rng = random.new(seed)
  size = [5, 5, 5, 6, 9, 13, 19][rng.below(7)]
  slack = size - fight_size
  fight = Point {
    x: rng.between(-4, slack + 4).clamp(0, slack),
    y: rng.between(-4, slack + 4).clamp(0, slack),
  }

  empty = Board(size)
  state = State { history: "", board: empty, previous: empty, player: :black, last_move: none }
  start = Stage { state, number: 0, moves: [], clause: "from the start" }
  var model = Model { rng, size, fight, known: [start], game: start }

  for _ in 0..=model.rng.below(8) {
    model.add_figure()
    while model.rng.chance(0.5) { model.add_variation() }
  }

  model
}

fn Model.add_figure(edit self) {
  @game =
    @add_diagram("Figure", "", @game, @game.number + 1) else panic("the editor places figures")
}

// A variation counts afresh from 1, or keeps the numbers of the line that it leaves. It often
// starts from the game's latest move, where it could be taken for the game.
fn Model.add_variation(edit self) {
  wanted = if @rng.chance(0.3) { @game } else { @known[@rng.below(@known.size)] }
  start = @known.first_where(
    stage => stage.state.history == wanted.state.history and stage.number == wanted.number
  ) else panic("it's known")
  first_number = if @rng.chance(0.5) { 1 } else { start.number + 1 }
  (kind, remark) = [
    ("Diagram", ""),
    ("Variation", ""),
    ("Figure", ", variation"),
    ("Figure", " (Variation A)"),
  ][@rng.below(4)]
  _ = @add_diagram(kind, remark, start, first_number)
}

// Returns the diagram's last stage, unless it's left out. If it fits in several ways, the editor
// may print it again with coordinates and a choice.
fn Model.add_diagram(edit self, kind: Str, remark: Str, start: Stage, first_number: Int) -> Stage? {
  is_game = kind == "Figure" and remark.is_empty()

  // Counting afresh, a footnote can't name the move before the first.
  from = if first_number == 1 { State { ..start.state, last_move: none } } else { start.state }
  states = @play_line(from)
  earlier = start.moves[..first_number - 1]
  moves = earlier + states.map(state => state.last_move)
  (numbers, footnotes) = @number_moves(start.state.board, moves, first_number)
  var faults = List<Text>()
  for index, state in states {
    if state.fault is some(fault) {
      faults.push("! {state.player.opponent().title} {first_number + index} {fault}.")
    }
  }

  var window = @crop(numbers)
  var name = "{kind} {@printed.size + 1}"
  fits = @fits(window, start.state, first_number)
  end = states[states.size - 1].history
  span = "{first_number}-{first_number + states.size - 1}"
  range = ["", "", "", " ({span})", ", moves {span}"][@rng.below(5)]
  @print("{name}{range}{remark}", @picture(window, start.state.board, numbers), footnotes)
  @printed.push(Printed { name, fits, end, faults, is_figure: is_game })

  if fits.size > 1 {
    if not is_game and @rng.chance(0.5) { return none }
    window.has_coordinates = true
    name = "{kind} {@printed.size + 1}"
    @print(
      "{name}{remark} ({start.clause})",
      @picture(window, start.state.board, numbers),
      footnotes,
    )
    @printed.push(Printed {
      name,
      fits: [(start.state.history, @name_of(window.corner))],
      end,
      faults,
      is_figure: is_game,
    })
  }

  for index, state in states {
    number = first_number + index
    @known.push(Stage {
      state,
      number,
      moves: moves[..number],
      clause: "after move {number} of {name}",
    })
  }

  @known.last()
}

// Adds commentary at random.
fn Model.print(edit self, heading: Str, picture: Str, footnotes: [Text]) {
  (above, below) = (@commentary(), @commentary())
  @text.add("{heading}\n{above}")
  @text.add("{picture}\n{footnotes.join(", ")}\n{below}\n")
}

fn Model.commentary(edit self) -> Text {
  if @rng.chance(0.5) { "" } else { text_of(remarks.remark(edit @rng)) + "\n" }
}

fn Model.name_of(self, point: Point) -> Text { "{Char(column_letters[point.x])}{@size - point.y}" }

const directions: List<(Text, Int, Int)> = [
  ("at", 0, 0),
  ("left of", -1, 0),
  ("right of", 1, 0),
  ("above", 0, -1),
  ("below", 0, 1),
]

fn near(point: Point) -> List<Point> {
  directions.map(((_, x, y)) => Point { x: point.x + x, y: point.y + y })
}

// Favors the points where a move is likely to capture or to be impossible.
fn Model.random_point(edit self, state: State) -> Point {
  board = state.board
  if state.last_move is some(last) and board.contains(last) and @rng.chance(0.4) {
    nearby = near(last)
    emptied = nearby.first_where(
      point => board.stone(point) is none and state.previous.stone(point) is not none
    )
    if emptied is some(point) { return point }

    // Only one point off the board is used, since the record's text doesn't tell two apart.
    choice = nearby[@rng.below(nearby.size)]
    return if board.contains(choice) {
      choice
    } else {
      nearby.first_where(point => not board.contains(point)) else choice
    }
  }

  if @rng.chance(0.05) { return Point { x: @rng.below(@size), y: @rng.below(@size) } }
  Point { x: @fight.x + @rng.below(fight_size), y: @fight.y + @rng.below(fight_size) }
}

// Returns the state after each move.
fn Model.play_line(edit self, from: State) -> List<State> {
  var states = List<State>(), state = from
  for _ in 0..=@rng.below(14) {
    state = @play(state)
    states.push(state)
  }

  states
}

// A player who draws an occupied point passes half the time.
fn Model.play(edit self, state: State) -> State {
  point = @random_point(state)
  title = state.player.title
  passed = State {
    history: "{state.history}{title[..1]}[]",
    board: state.board,
    previous: state.board,
    player: state.player.opponent(),
    last_move: none,
  }

  board = state.board.after_move(state.player, point, state.previous) catch reason {
    if reason is :occupied and @rng.chance(0.5) { return passed }
    fault = match reason {
      :off_board => "is off the board"
      :occupied => "at {@name_of(point)} is on an occupied point"
      :suicide => "at {@name_of(point)} is suicide"
      :ko => "at {@name_of(point)} retakes the ko at once"
    }

    return State { ..passed, history: "{state.history}({title} {fault})", last_move: point, fault }
  }

  place = "{Char(sgf_letters[point.x])}{Char(sgf_letters[point.y])}"
  State { ..passed, history: "{state.history}{title[..1]}[{place}]", board, last_move: point }
}

// Returns the numbers that go on the grid, and footnotes for the diagram's other moves.
fn Model.number_moves(
  edit self,
  board: Board,
  moves: [Point?],
  first_number: Int,
) -> (Map<Point, Int>, List<Text>) {
  var numbers = Map<Point, Int>(), footnotes = List<Text>()
  for number in first_number..=moves.size {
    point = moves[number - 1] else {
      footnotes.push("{number} passes")
      continue
    }

    is_free = board.contains(point) and board.stone(point) is none and not numbers.has(point)
    if is_free and @rng.chance(0.9) {
      numbers[point] = number
      continue
    }

    var ways = ways_to_name(point, moves[..number - 1])
    if board.contains(point) { ways.push("at {@name_of(point)}") }
    footnotes.push("{number} {ways[@rng.below(ways.size)]}")
  }

  @rng.shuffle(edit footnotes)
  (numbers, footnotes)
}

// Each way to name a point by an earlier move, which may be an earlier diagram's.
fn ways_to_name(point: Point, earlier: [Point?]) -> List<Text> {
  var ways = List<Text>()
  for index, move in earlier {
    if near(move else continue).find(point) is some(way) {
      ways.push("{directions[way].0} {index + 1}")
    }
  }

  ways
}

// The part of the board that a diagram shows. If it has edges, it has all those that it reaches.
data Window { corner: Point, width: Int, height: Int, has_edges: Bool, has_coordinates: Bool }

// A random window of at least two lines each way that has all the numbers.
fn Model.crop(edit self, numbers: Map<Point, Int>) -> Window {
  anchor = Point {
    x: @fight.x + @rng.below(fight_size - 1),
    y: @fight.y + @rng.below(fight_size - 1),
  }

  var points = numbers.keys() + [anchor, Point { x: anchor.x + 1, y: anchor.y + 1 }]
  if @rng.chance(0.1) {
    points.extend([Point { x: 0, y: 0 }, Point { x: @size - 1, y: @size - 1 }])
  }

  (xs, ys) = (points.map(point => point.x).sorted(), points.map(point => point.y).sorted())
  (right, bottom) = (xs[xs.size - 1], ys[ys.size - 1])
  has_edges = @rng.chance(0.6)

  // The first diagram can't be placed by its stones, and a column that counts down would be refused
  // as row numbers with no letters.
  counts_down = [xs[0], right].any(
    x => numbers.get(Point { x, y: ys[0] }) is some(top)
      and ys.all(y => numbers.get(Point { x, y }) == top - (y - ys[0]))
  )
  has_coordinates = @printed.is_empty() or counts_down or @rng.chance(0.3)
  Window {
    corner: Point { x: xs[0], y: ys[0] },
    width: right - xs[0] + 1,
    height: bottom - ys[0] + 1,
    has_edges,
    has_coordinates,
  }
}

// The edges that a window would reach with its top left at `corner`: left, top, right and bottom.
fn Model.edges(self, window: Window, corner: Point) -> [Bool; 4] {
  [
    corner.x == 0,
    corner.y == 0,
    corner.x + window.width == @size,
    corner.y + window.height == @size,
  ]
}

fn Model.picture(self, window: Window, board: Board, numbers: Map<Point, Int>) -> Text {
  corner = window.corner
  [left, top, right, bottom] = if window.has_edges { @edges(window, corner) } else { [false; 4] }
  columns = List.filled_by(window.width, x => corner.x + x)
  var lines = List<Text>()
  if window.has_coordinates {
    lines.push(columns.map(x => "{Char(column_letters[x])}").join(" "))
  }

  if top { lines.push("+----") }
  for y in corner.y..corner.y + window.height {
    var words = columns.map(x => match (numbers.get(Point { x, y }), board.stone(Point { x, y })) {
      (some(number), _) => "{number}"
      (none, some(:black)) => "X"
      (none, some(:white)) => "O"
      (none, none) => "."
    })

    if left { words.insert(0, "|") }
    if right { words.push("|") }
    if window.has_coordinates { words.insert(0, "{@size - y}") }
    lines.push(words.join(" "))
  }

  if bottom { lines.push("+----") }
  lines.join("\n")
}

// Tries every state that the numbering allows, at every place on the board.
fn Model.fits(self, window: Window, start: State, first_number: Int) -> List<(Text, Text)> {
  drawn = @edges(window, window.corner)
  corners = start.board.points().filter(corner => {
    reached = @edges(window, corner)
    corner.x + window.width <= @size
      and corner.y + window.height <= @size
      and (corner == window.corner or not window.has_coordinates)
      and (not window.has_edges or [0, 1, 2, 3].all(side => reached[side] or not drawn[side]))
  })

  var fits = Set<(Text, Text)>()
  for stage in @known {
    if first_number != 1 and stage.number != first_number - 1 { continue }
    for corner in corners {
      if looks_the_same(window, start.board, stage.state.board, corner) {
        fits.add((stage.state.history, @name_of(corner)))
      }
    }
  }

  fits.keys()
}

fn looks_the_same(window: Window, drawn: Board, other: Board, corner: Point) -> Bool {
  for y in 0..window.height {
    for x in 0..window.width {
      here = drawn.stone(Point { x: window.corner.x + x, y: window.corner.y + y })
      if here != other.stone(Point { x: corner.x + x, y: corner.y + y }) { return false }
    }
  }

  true
}
