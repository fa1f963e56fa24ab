// Works out which move each number on a grid or in a footnote stands for. Under a heading's range,
// numbers may count from 1, or drop their hundreds.
import ./clauses { Range }
import ./footnotes { Footnote, Target }
import ./grid { Grid, Unreadable }
import ./moves { Move }

// Returns a move for each numbered stone, and then one for each footnote, with the numbers that
// they have in their branch.
pub fn in_full(grid: Grid, footnotes: [Footnote], range: Range?) -> List<Move> {
  claim range is not none or succeeds
  claim if succeeds { are_readings(result, grid, footnotes, range) }
  claim if succeeds and range is some(given) {
    every move in result { given.has(move.number) }
  }

  claim if succeeds and range is some(given) { targets_stones(result, grid, footnotes, given) }

  match range {
    some(given) => under_range(grid, footnotes, given)
    none => as_printed(grid, footnotes)
  }
}

// Tries the readings in the order that README.md gives.
fn under_range(grid: Grid, footnotes: [Footnote], range: Range) -> List<Move> {
  claim if succeeds {
    every move in result { range.has(move.number) }
  }

  claim if succeeds { are_readings(result, grid, footnotes, range) }
  claim if succeeds { targets_stones(result, grid, footnotes, range) }

  if has_two_orders(grid, footnotes, range) {
    advice = "write the last move's number in full if hundreds were dropped,"
      + " or else take the range out"
    fail Unreadable { line: 0, reason: "its numbers fit the range in two orders, so {advice}" }
  }

  together = shifted(grid, footnotes, range, shift_for_stones(grid, range))
  if together.all(move => range.has(move.number)) { return together }

  are_strays = together.map(move => not range.has(move.number))
  each_by_itself(as_printed(grid, footnotes), range, are_strays)
}

// Under "(51-150)", 1 to 100 may count from move 51, or 1 to 50 may have dropped their hundreds.
fn has_two_orders(grid: Grid, footnotes: [Footnote], range: Range) -> Bool {
  counted = shifted(grid, footnotes, range, range.first - 1)
  if not gives_each_once(range, counted) { return false }

  restored = as_printed(grid, footnotes).map(move => with_hundreds(move, range)) catch _ {
    return false
  }

  gives_each_once(range, restored)
    and counted.map(move => move.number) != restored.map(move => move.number)
}

// A footnote that's printed twice is still one move.
fn gives_each_once(range: Range, moves: [Move]) -> Bool {
  count = range.last - range.first + 1
  moves.all(move => range.has(move.number))
    and Set.of(moves.map(move => move.number)).size == count
    and Set.of(moves).size == count
}

pub fn as_printed(grid: Grid, footnotes: [Footnote]) -> List<Move> {
  claim every range: Range? { are_readings(result, grid, footnotes, range) }

  stone_moves(grid, shift: 0)
    + footnotes.map(footnote => Move { number: footnote.number, place: :footnote(footnote.target) })
}

fn stone_moves(grid: Grid, shift: Int) -> List<Move> {
  grid.numbered.map(stone => Move { number: stone.number + shift, place: :drawn(stone.point) })
}

// A figure of moves 151 to 200 may number its stones from 151, from 51 or from 1. Returns what to
// add to them.
fn shift_for_stones(grid: Grid, range: Range) -> Int {
  claim is_shift(result, range)

  (unshifted, hundreds, counted) = (0, (range.first - 1) / 100 * 100, range.first - 1)
  for shift in [unshifted, hundreds, counted] {
    if grid.numbered.all(stone => range.has(stone.number + shift)) { return shift }
  }

  unshifted
}

// What's added to the numbers on the grid, and to those of the footnotes' own moves.
data Shifts { stones: Int, footnotes: Int }

// Adds `shift` to every stone's number.
fn shifted(grid: Grid, footnotes: [Footnote], range: Range, shift: Int) -> List<Move> {
  claim if is_shift(shift, range) { are_readings(result, grid, footnotes, range) }

  stones = stone_moves(grid, shift)

  // Footnotes may count as the grid does, or as the heading does.
  counts_as_grid = footnotes.any(
    footnote => footnote.number <= shift or stones.any(stone => stone.number == footnote.number)
  )
  shifts = Shifts { stones: shift, footnotes: if counts_as_grid { shift } else { 0 } }
  stones + footnotes.map(footnote => Move {
    number: footnote.number + shifts.footnotes,
    place: :footnote(shifts.target(footnote.target, grid, range)),
  })
}

// A target that's outside the range, and is printed on the grid, counts as the grid does. Any other
// counts as its footnote does, but one that the shift would carry past the last move already has
// its full number.
fn Shifts.target(self, printed: Target, grid: Grid, range: Range) -> Target {
  :at_move(number, offset) = printed else return printed
  if not range.has(number) and grid.numbered.any(stone => stone.number == number) {
    :at_move(number + @stones, offset)
  } else if number + @footnotes <= range.last {
    :at_move(number + @footnotes, offset)
  } else {
    printed
  }
}

// Gives each number its own hundreds back, and fails at the first that can't have them. Strays are
// the moves that the stones' shift left outside the range. They're read first, since stones that
// count from 1 aren't to blame for a stray footnote.
fn each_by_itself(printed: [Move], range: Range, are_strays: [Bool]) -> List<Move> {
  claim if succeeds {
    result.size == printed.size
      and every index, move in result { regains_hundreds(printed[index], move, range) }
  }

  var strays = Map<Size, Move>()
  for index, move in printed {
    invariant every at, done in strays { at < index and regains_hundreds(printed[at], done, range) }

    if are_strays[index] { strays[index] = with_hundreds(move, range) }
  }

  var restored = List<Move>()
  for index, move in printed {
    restored.push(strays.get(index) else with_hundreds(move, range))
  }

  restored
}

spec fn regains_hundreds(printed: Move, move: Move, range: Range) -> Bool {
  stands_for(printed.number, move.number, range)
    and if printed.place is :footnote(:at_move(target, offset)) {
      move.place is :footnote(:at_move(number, same))
        and same == offset
        and (number - target) % 100 == 0
        and every meant: Int { not stands_for(target, meant, range) or number == meant }
    } else {
      move.place == printed.place
    }
}

fn with_hundreds(move: Move, range: Range) -> Move {
  claim if succeeds {
    range.has(result.number) and regains_hundreds(move, result, range)
  }

  number = move_meant(move.number, range)
    else fail Unreadable { line: 0, reason: "move {move.number} is outside the heading's range" }
  :footnote(:at_move(target, offset)) = move.place else return Move { number, place: move.place }

  // A target that stands for no move in the range names an earlier one.
  Move { number, place: :footnote(:at_move(move_meant(target, range) else target, offset)) }
}

spec fn stands_for(printed: Int, number: Int, range: Range) -> Bool {
  range.has(number)
    and if range.has(printed) {
      number == printed
    } else {
      number > printed and (number - printed) % 100 == 0
    }
}

// Returns the move in the range that a printed number stands for, and fails if there are several.
fn move_meant(printed: Int, range: Range) -> Int? {
  claim if succeeds {
    every number: Int { stands_for(printed, number, range) == (result == number) }
  }

  claim if fails {
    any number in range.first..range.last {
      stands_for(printed, number, range) and stands_for(printed, number + 100, range)
    }
  }

  if range.has(printed) { return printed }
  lowest = range.first + (printed - range.first).floor_mod(100)
  if printed > range.last or lowest > range.last { return none }
  if lowest + 100 <= range.last {
    prove stands_for(printed, lowest, range) and stands_for(printed, lowest + 100, range)
    fail Unreadable {
      line: 0,
      reason: "{printed} could be move {lowest} or {lowest + 100} of the heading's range",
    }
  }

  lowest
}

// Each stone and each footnote has one move, which differs from it only in how numbers are read.
spec fn are_readings(moves: [Move], grid: Grid, footnotes: [Footnote], range: Range?) -> Bool {
  moves.size == grid.numbered.size + footnotes.size
    and (every index, stone in grid.numbered {
      moves[index].place == :drawn(stone.point)
        and may_mean(stone.number, moves[index].number, range)
    })
    and every index, footnote in footnotes {
      reads_footnote(moves[grid.numbered.size + index], footnote, range)
    }
}

spec fn reads_footnote(move: Move, footnote: Footnote, range: Range?) -> Bool {
  may_mean(footnote.number, move.number, range)
    and move.place is :footnote(target)
    and if footnote.target is :at_move(printed, offset) {
      target is :at_move(number, same) and same == offset and may_mean(printed, number, range)
    } else {
      target == footnote.target
    }
}

// A target that's outside the range, and is printed on the grid, is read as that stone is.
spec fn targets_stones(moves: [Move], grid: Grid, footnotes: [Footnote], range: Range) -> Bool {
  every index, footnote in footnotes {
    every at, stone in grid.numbered {
      if footnote.target is :at_move(printed, _)
          and printed == stone.number
          and not range.has(printed) {
        moves.get(grid.numbered.size + index)?.place is some(:footnote(:at_move(number, _)))
          and moves.get(at)?.number == number
      }
    }
  }
}

// A number is as printed, unless a range restores its hundreds or says where counting starts.
spec fn may_mean(printed: Int, number: Int, range: Range?) -> Bool {
  is_shift(number - printed, range)
}

spec fn is_shift(shift: Int, range: Range?) -> Bool {
  shift == 0 or (range is some(given) and (shift % 100 == 0 or shift == given.first - 1))
}
