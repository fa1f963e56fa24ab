// Puts a heading, a grid and its footnotes together as one sequence of moves.
import ./board { Point }
import ./clauses { Range }
import ./footnotes { Footnote, Target }
import ./grid { Grid, Unreadable }
import ./heading { Heading }
import ./mentions { Mention }
import ./notes { Notes }

pub type Place =
  | drawn(Point)
  | footnote(Target)
  | conflicting         // The number is given in two places.
  | missing(from: Int)  // No move is given from that number up to this one.

pub data Move { number: Int, place: Place }

// A run of missing moves has several numbers.
pub fn Move.first_number(self) -> Int {
  if @place is :missing(from) { from } else { @number }
}

// A stone's or a footnote's number, as it's printed and in full.
pub data Numbering { printed: Int, full: Int }

pub type Diagram {
  pub readonly heading: Heading,
  pub readonly grid: Grid,
  pub readonly first_number: Int,
  pub readonly moves: List<Move>,
  pub readonly numberings: List<Numbering>,

  // Commentary that may be a footnote for one more move, whose loss would leave no gap to notice.
  pub readonly doubt: Mention?,
}
  // No number is skipped or repeated.
  claim counts_from(@moves, @first_number)

// Whether the number is one of the diagram's own, even if that move is missing.
pub fn Diagram.spans(self, number: Int) -> Bool {
  @moves.last() is some(last) and @first_number <= number <= last.number
}

// The number is the move's in full, or as it's printed, or as it would be if it were printed.
pub spec fn Diagram.may_name(self, number: Int, full: Int) -> Bool {
  full == number or any given in @numberings {
    full - number == given.full - given.printed
      and (given.printed == number or every other in @numberings { other.full != full })
  }
}

// Returns the full numbers that a number in commentary may stand for, in the order to try them. A
// move that isn't printed, such as the one after the last, is taken to count as any other does.
pub fn Diagram.meanings(self, number: Size) -> List<Int> {
  claim every full: Int { result.has(full) == @may_name(number, full) }

  as_printed = @numberings.filter(given => given.printed == number).map(given => given.full)
  shifts = Set.of(@numberings.map(given => given.full - given.printed)).keys()
  counted = shifts.map(shift => number + shift)
  unprinted =
    counted.filter(full => full != number and not @numberings.any(given => given.full == full))
  prove every full in as_printed { @may_name(number, full) }
  prove every full in unprinted { @may_name(number, full) }
  as_printed + unprinted + [number]
}

pub fn Diagram.new(heading: Heading, grid: Grid, notes: Notes) -> Diagram {
  // Only a range can make it fail.
  claim heading.range is not none or succeeds
  claim if succeeds { result.heading == heading and result.grid == grid }

  // Its moves are those of the stones and the footnotes, and no others.
  claim if succeeds {
    given_in(heading, grid, notes) returns given and lists(result.moves, given)
  }

  claim if succeeds and heading.range is some(range) and range.first <= range.last {
    result.first_number == range.first and result.moves.last()?.number == range.last
  }

  given = given_in(heading, grid, notes)
  numbers = given.map(move => move.number)
  first = heading.range?.first else numbers.min() else 1
  last = heading.range?.last else numbers.max() else 0
  printed = given_moves(grid, heading.notes.footnotes + notes.footnotes)
  mentions = heading.notes.mentions + notes.mentions
  doubts = mentions.filter(mention => heading.range is none and mention.number == last + 1)
  Diagram {
    heading,
    grid,
    first_number: first,
    moves: in_order(given, first, last),
    numberings: List.filled_by(given.size, index => Numbering {
      printed: printed[index].number,
      full: numbers[index],
    }),
    doubt: doubts.first(),
  }
}

// Returns a move for each numbered stone, and then one for each footnote.
fn given_in(heading: Heading, grid: Grid, notes: Notes) -> List<Move> {
  claim heading.range is not none or succeeds
  claim if succeeds {
    are_readings(result, grid, heading.notes.footnotes + notes.footnotes, heading.range)
  }

  claim if succeeds and heading.range is some(range) {
    every move in result { range.has(move.number) }
  }

  claim if succeeds and heading.range is some(range) {
    targets_stones(result, grid, heading.notes.footnotes + notes.footnotes, range)
  }

  footnotes = heading.notes.footnotes + notes.footnotes
  match heading.range {
    some(range) => moves_within(range, grid, footnotes)
    none => given_moves(grid, footnotes)
  }
}

// Each stone and each footnote has one move, which differs from it only in how numbers are read.
spec fn are_readings(moves: [Move], grid: Grid, footnotes: [Footnote], range: Range?) -> Bool {
  moves.size == grid.numbered.size + footnotes.size
    and (every index, stone in grid.numbered {
      moves[index].place == :drawn(stone.point)
        and may_mean(stone.number, moves[index].number, range)
    })
    and every index, footnote in footnotes {
      reads_footnote(moves[grid.numbered.size + index], footnote, range)
    }
}

spec fn reads_footnote(move: Move, footnote: Footnote, range: Range?) -> Bool {
  may_mean(footnote.number, move.number, range)
    and move.place is :footnote(target)
    and if footnote.target is :at_move(printed, offset) {
      target is :at_move(number, same) and same == offset and may_mean(printed, number, range)
    } else {
      target == footnote.target
    }
}

// A target that's outside the range, and is printed on the grid, is read as that stone is.
spec fn targets_stones(moves: [Move], grid: Grid, footnotes: [Footnote], range: Range) -> Bool {
  every index, footnote in footnotes {
    every at, stone in grid.numbered {
      if footnote.target is :at_move(printed, _)
          and printed == stone.number
          and not range.has(printed) {
        moves.get(grid.numbered.size + index)?.place is some(:footnote(:at_move(number, _)))
          and moves.get(at)?.number == number
      }
    }
  }
}

// A number is as printed, unless a range restores its hundreds or says where counting starts.
spec fn may_mean(printed: Int, number: Int, range: Range?) -> Bool {
  is_shift(number - printed, range)
}

spec fn is_shift(shift: Int, range: Range?) -> Bool {
  shift == 0 or (range is some(given) and (shift % 100 == 0 or shift == given.first - 1))
}

// Gives the moves the numbers that they have in their branch. If no one shift brings them all into
// the range, each number gets its own hundreds back.
fn moves_within(range: Range, grid: Grid, footnotes: [Footnote]) -> List<Move> {
  claim if succeeds {
    every move in result { range.has(move.number) }
  }

  claim if succeeds { are_readings(result, grid, footnotes, range) }
  claim if succeeds { targets_stones(result, grid, footnotes, range) }

  if has_two_orders(range, grid, footnotes) {
    advice = "write the last move's number in full if hundreds were dropped,"
      + " or else take the range out"
    fail Unreadable { line: 0, reason: "its numbers fit the range in two orders, so {advice}" }
  }

  shift = shift_into(range, grid.numbered.map(stone => stone.number))
  shifted = given_moves(grid, footnotes, shift, range)
  if shifted.all(move => range.has(move.number)) { return shifted }

  // Stones that count from 1 aren't to blame for a stray footnote, so its move is tried first.
  printed = given_moves(grid, footnotes)
  for index, move in shifted {
    if not range.has(move.number) { _ = with_hundreds(printed[index], range) }
  }

  var moves = List<Move>()
  for index, move in printed {
    invariant moves.size == index
    invariant every done in 0..index {
      range.has(moves[done].number) and regains_hundreds(printed[done], moves[done])
    }

    moves.push(with_hundreds(move, range))
  }

  moves
}

// Under "(51-150)", 1 to 100 may count from move 51, or 1 to 50 may have dropped their hundreds.
fn has_two_orders(range: Range, grid: Grid, footnotes: [Footnote]) -> Bool {
  counted = given_moves(grid, footnotes, range.first - 1, range)
  if not gives_each_once(range, counted) { return false }

  restored = given_moves(grid, footnotes).map(move => with_hundreds(move, range)) catch _ {
    return false
  }

  gives_each_once(range, restored)
    and counted.map(move => move.number) != restored.map(move => move.number)
}

// A footnote that's printed twice is still one move.
fn gives_each_once(range: Range, moves: [Move]) -> Bool {
  count = range.last - range.first + 1
  moves.all(move => range.has(move.number))
    and Set.of(moves.map(move => move.number)).size == count
    and Set.of(moves).size == count
}

spec fn regains_hundreds(printed: Move, move: Move) -> Bool {
  (move.number - printed.number) % 100 == 0
    and if printed.place is :footnote(:at_move(target, offset)) {
      move.place is :footnote(:at_move(number, same))
        and same == offset
        and (number - target) % 100 == 0
    } else {
      move.place == printed.place
    }
}

fn with_hundreds(move: Move, range: Range) -> Move {
  claim if succeeds { range.has(result.number) and regains_hundreds(move, result) }

  number = move_meant(move.number, range)
    else fail Unreadable { line: 0, reason: "move {move.number} is outside the heading's range" }
  :footnote(:at_move(target, offset)) = move.place else return Move { number, place: move.place }

  // A target that stands for no move in the range names an earlier one.
  Move { number, place: :footnote(:at_move(move_meant(target, range) else target, offset)) }
}

spec fn stands_for(printed: Int, number: Int, range: Range) -> Bool {
  range.has(number)
    and if range.has(printed) {
      number == printed
    } else {
      number > printed and (number - printed) % 100 == 0
    }
}

// Returns the move in the range that a printed number stands for, and fails if there are several.
fn move_meant(printed: Int, range: Range) -> Int? {
  claim if succeeds {
    every number: Int { stands_for(printed, number, range) == (result == number) }
  }

  claim if fails {
    any number in range.first..range.last {
      stands_for(printed, number, range) and stands_for(printed, number + 100, range)
    }
  }

  if range.has(printed) { return printed }
  lowest = range.first + (printed - range.first).floor_mod(100)
  if printed > range.last or lowest > range.last { return none }
  if lowest + 100 <= range.last {
    prove stands_for(printed, lowest, range) and stands_for(printed, lowest + 100, range)
    fail Unreadable {
      line: 0,
      reason: "{printed} could be move {lowest} or {lowest + 100} of the heading's range",
    }
  }

  lowest
}

// The moves on the grid and in the footnotes, with `shift` added to the grid's numbers.
fn given_moves(
  grid: Grid,
  footnotes: [Footnote],
  shift: Int = 0,
  range: Range? = none,
) -> List<Move> {
  claim every other: Range? {
    if is_shift(shift, other) { are_readings(result, grid, footnotes, other) }
  }

  moves =
    grid.numbered.map(stone => Move { number: stone.number + shift, place: :drawn(stone.point) })

  // Footnotes may count as the grid does, or as the heading does.
  counts_as_grid = footnotes.any(
    footnote => footnote.number <= shift or moves.any(move => move.number == footnote.number)
  )
  moves + footnotes.map(footnote => footnote_move(footnote, grid, shift, range, counts_as_grid))
}

// A figure of moves 151 to 200 may number its stones from 151, from 51 or from 1. Returns what to
// add to them.
fn shift_into(range: Range, numbers: [Int]) -> Int {
  claim is_shift(result, range)

  for shift in [0, (range.first - 1) / 100 * 100, range.first - 1] {
    if numbers.all(number => range.has(number + shift)) { return shift }
  }

  0
}

// A target that's outside the range, and is printed on the grid, counts as the grid does. Any other
// counts as its footnote does, but one that the shift would carry past the last move already has
// its full number.
fn footnote_move(
  footnote: Footnote,
  grid: Grid,
  shift: Int,
  range: Range?,
  counts_as_grid: Bool,
) -> Move {
  var target = footnote.target
  if footnote.target is :at_move(number, offset) and range is some(given) {
    is_stone = not given.has(number) and grid.numbered.any(stone => stone.number == number)
    if is_stone or (counts_as_grid and number + shift <= given.last) {
      target = :at_move(number + shift, offset)
    }
  }

  Move {
    number: footnote.number + if counts_as_grid { shift } else { 0 },
    place: :footnote(target),
  }
}

spec fn accounts_for(moves: [Move], given: Move) -> Bool {
  any move in moves {
    move.number == given.number and (move.place == given.place or move.place is :conflicting)
  }
}

// The given moves bear this one out. A gap or a conflict is marked only where there is one.
spec fn is_borne_out(move: Move, given: [Move]) -> Bool {
  match move.place {
    :missing(from) => every other in given { other.number < from or other.number > move.number }
    :conflicting => any a in given {
      any b in given {
        a.number == move.number and b.number == move.number and a.place != b.place
      }
    }
    :drawn(_) | :footnote(_) => given.has(move)
  }
}

// No move is lost, and none is invented.
spec fn lists(moves: [Move], given: [Move]) -> Bool {
  (every move in given { accounts_for(moves, move) })
    and every move in moves { is_borne_out(move, given) }
}

spec fn is_rising(moves: [Move]) -> Bool {
  every later in 0..moves.size {
    every earlier in 0..later { moves[earlier].number < moves[later].number }
  }
}

// Each move's numbers begin where those of the one before it end.
spec fn counts_from(moves: [Move], first: Int) -> Bool {
  is_rising(moves) and every index, move in moves {
    move.first_number() <= move.number
      and move.first_number() == if index == 0 { first } else { moves[index - 1].number + 1 }
  }
}

// Sorts the moves, and accounts for every number from `first` to `last` exactly once.
fn in_order(given: [Move], first: Int, last: Int) -> List<Move> {
  proved require every move in given {
    first <= move.number <= last and move.place is :drawn(_) | :footnote(_)
  }

  claim counts_from(result, first) and lists(result, given)
  claim if first <= last { result.last()?.number == last } else { result.is_empty() }

  sorted = given.sorted_by(move => move.number)
  var moves = List<Move>(), next = first
  for index, move in sorted {
    invariant counts_from(moves, first)
      and every done in 0..index { accounts_for(moves, sorted[done]) }
    invariant every done in moves { done.number < next and is_borne_out(done, given) }
    invariant if index == 0 {
      moves.is_empty() and next == first
    } else {
      next == sorted[index - 1].number + 1
        and moves.size > 0
        and moves[moves.size - 1].number == next - 1
        and moves[moves.size - 1].place is not :missing(_)
    }

    if move.number < next {
      edit earlier = moves[moves.size - 1]
      if earlier.place != move.place { earlier.place = :conflicting }
      continue
    }

    if move.number > next {
      moves.push(Move { number: move.number - 1, place: :missing(next) })
    }

    moves.push(move)
    next = move.number + 1
  }

  if next <= last { moves.push(Move { number: last, place: :missing(next) }) }
  moves
}
