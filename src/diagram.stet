// Puts a heading, a grid and its footnotes together as one sequence of moves.
import ./grid { Grid }
import ./heading { Heading }
import ./mentions { Mention }
import ./moves { Move, counts_from, in_order, lists }
import ./notes { Notes }
import ./numbering

// A stone's or a footnote's number, as it's printed and in full.
pub data Numbering { printed: Int, full: Int }

pub type Diagram {
  pub readonly heading: Heading,
  pub readonly grid: Grid,
  pub readonly first_number: Int,
  pub readonly moves: List<Move>,
  pub readonly numberings: List<Numbering>,

  // Commentary that may be a footnote for one more move, whose loss would leave no gap to notice.
  pub readonly doubt: Mention?,
}
  // No number is skipped or repeated.
  claim counts_from(@moves, @first_number)

// Whether the number is one of the diagram's own, even if that move is missing.
pub fn Diagram.spans(self, number: Int) -> Bool {
  @moves.last() is some(last) and @first_number <= number <= last.number
}

// The number is the move's in full, or as it's printed, or as it would be if it were printed.
pub spec fn Diagram.may_name(self, number: Int, full: Int) -> Bool {
  full == number or any given in @numberings {
    full - number == given.full - given.printed
      and (given.printed == number or every other in @numberings { other.full != full })
  }
}

// Returns the full numbers that a number in commentary may stand for, in the order to try them. A
// move that isn't printed, such as the one after the last, is taken to count as any other does.
pub fn Diagram.meanings(self, number: Size) -> List<Int> {
  claim every full: Int { result.has(full) == @may_name(number, full) }

  as_printed = @numberings.filter(given => given.printed == number).map(given => given.full)
  shifts = Set.of(@numberings.map(given => given.full - given.printed)).keys()
  counted = shifts.map(shift => number + shift)
  unprinted =
    counted.filter(full => full != number and not @numberings.any(given => given.full == full))
  prove every full in as_printed { @may_name(number, full) }
  prove every full in unprinted { @may_name(number, full) }
  as_printed + unprinted + [number]
}

pub fn Diagram.new(heading: Heading, grid: Grid, notes: Notes) -> Diagram {
  // Only a range can make it fail.
  claim heading.range is not none or succeeds
  claim if succeeds { result.heading == heading and result.grid == grid }

  // Its moves are those of the stones and the footnotes, and no others.
  claim if succeeds {
    numbering.in_full(grid, heading.notes.footnotes + notes.footnotes, heading.range) returns given
      and lists(result.moves, given)
  }

  claim if succeeds and heading.range is some(range) and range.first <= range.last {
    result.first_number == range.first and result.moves.last()?.number == range.last
  }

  footnotes = heading.notes.footnotes + notes.footnotes
  given = numbering.in_full(grid, footnotes, heading.range)
  numbers = given.map(move => move.number)
  first = heading.range?.first else numbers.min() else 1
  last = heading.range?.last else numbers.max() else 0
  printed = numbering.as_printed(grid, footnotes)
  mentions = heading.notes.mentions + notes.mentions
  doubts = mentions.filter(mention => heading.range is none and mention.number == last + 1)
  Diagram {
    heading,
    grid,
    first_number: first,
    moves: in_order(given, first, last),
    numberings: List.filled_by(given.size, index => Numbering {
      printed: printed[index].number,
      full: numbers[index],
    }),
    doubt: doubts.first(),
  }
}
