import random { Rng }
import ./board { Point }
import ./diagram { diagram_of, drawn, repeats }
import ./moves { Place }

fn refusal(title: Str, row: Str, below: Str = "") -> Text? {
  _ = diagram_of(title, row, below) catch e { return e.reason }
  none
}

// One shift for all the stones

test "stones may count from 1 or drop their hundreds" {
  (row, below) = each(("1 2", "3 at 1"), ("1 2", "153 at 151"), ("51 52", "53 at 51"))
  expect diagram_of("Figure 4 (151-153)", row, below).moves
    == [drawn(151, 0), drawn(152, 1), repeats(153, 151)]
}

test "stones that can all count from the figure's first move do" {
  moves = diagram_of("Figure 2 (51-150)", "1 100").moves
  expect moves.has(drawn(51, 0)) and moves.has(drawn(150, 1))
}

expect diagram_of("Figure 2 (11-20)", "11 1") fails Unreadable { .. }

expect refusal("Figure 1 (2-4)", "2 3", "1 passes") == "move 1 is outside the heading's range"

// Each number by itself

// Drops any of a number's hundreds, or none.
fn shortened(edit rng: Rng, number: Int) -> Int {
  number - 100 * rng.between(0, (number - 1) / 100)
}

test "each move appears once, however a figure that passes a hundred prints it" (seed: u64) {
  var rng = random.new(seed)
  hundred = 100 * rng.between(1, 4)
  first = hundred - rng.below(98)
  last = rng.between(hundred + 1, first + 98)

  // The stones on both sides of the hundred are drawn, so the grid can't be counting from 1.
  var stones = ["100", "1"].map(stone => "{stone}"), notes = List<Text>(), expected = List<Move>()
  for number in first..=last {
    if number == hundred or number == hundred + 1 {
      expected.push(drawn(number, number - hundred))
    } else if rng.chance(0.5) {
      expected.push(drawn(number, stones.size))
      stones.push("{shortened(edit rng, number)}")
    } else {
      other = rng.between(first, last)
      expected.push(repeats(number, other))
      notes.push("{shortened(edit rng, number)} at {shortened(edit rng, other)}")
    }
  }

  expect diagram_of("Figure 1 ({first}-{last})", stones.join(" "), notes.join(", ")).moves
    == expected
}

test "a number that stands for no move, or for several, is refused" {
  expect refusal("Figure 1 (98-102)", "98 1 7") == "move 7 is outside the heading's range"
  expect refusal("Figure 1 (98-102)", "98 1 201") == "move 201 is outside the heading's range"
  expect refusal("Figure 1 (11-20)", "1 2", "25 at 1") == "move 25 is outside the heading's range"

  (row, below) = each(("199 1", ""), ("199", "1 at 199"), ("199 50", "200 at 1"))
  expect refusal("Figure 1 (99-201)", row, below)
    == "1 could be move 101 or 201 of the heading's range"
}

test "a number in the range stands for itself, and an earlier target for its own move" {
  moves = diagram_of("Figure 1 (99-201)", "99 2 199").moves
  expect moves.has(drawn(99, 0)) and moves.has(drawn(102, 1)) and moves.has(drawn(199, 2))
  expect diagram_of("Figure 1 (199-201)", "99 100", "1 at 96").moves.has(repeats(201, 96))
}

// Two orders that look the same

// Prints the moves from `first` on under these numbers. Some are passes, in footnotes.
// Returns the row of stones, the footnotes and the moves that are meant.
fn printed_as(numbers: [Int], first: Int, in_footnote: [Bool]) -> (Text, Text, List<Move>) {
  var stones = List<Text>(), notes = List<Text>(), meant = List<Move>()
  for index, number in numbers {
    if in_footnote[index] {
      notes.push("{number} passes")
      meant.push(Move { number: first + index, place: :footnote(:pass) })
    } else {
      meant.push(drawn(first + index, stones.size))
      stones.push("{number}")
    }
  }

  ((stones + ["."]).join(" "), notes.join(", "), meant)
}

// Stones count from the first move only if they fit neither as printed nor with its hundreds.
fn fits_uncounted(row: Str, first: Int, last: Int) -> Bool {
  stones = row.words().filter_map(word => word.to_int())
  [0, (first - 1) / 100 * 100].any(shift => stones.all(stone => first <= stone + shift <= last))
}

test "a whole figure is read in order, or refused if two orders look the same" (seed: u64) {
  var rng = random.new(seed)
  first = [1, 2, 51, 100, 101, 151, rng.between(1, 400)][rng.below(7)]
  count = [100, 100, 99, rng.between(1, 100)][rng.below(4)]
  last = first + count - 1
  title = "Figure 1 ({first}-{last})"

  // The footnotes may be none of the moves, a few of them, or all that are past the hundred.
  share = [0.0, 0.1][rng.below(2)]
  from = [count, 100 - (first - 1) % 100][rng.below(2)]
  in_footnote = List.filled_by(count, index => index >= from or rng.chance(share))

  counted = List.filled_by(count, index => index + 1)
  dropped = List.filled_by(count, index => (first + index - 1) % 100 + 1)
  look_alike = counted != dropped and counted == dropped.sorted()
  for numbers in [counted, dropped] {
    (row, below, meant) = printed_as(numbers, first, in_footnote)
    if look_alike {
      expect refusal(title, row, below)?.contains("in full if hundreds were dropped") == true
    } else if numbers != dropped and fits_uncounted(row, first, last) {
      expect refusal(title, row, below)?.ends_with("is outside the heading's range") == true
    } else {
      expect diagram_of(title, row, below).moves == meant
    }
  }

  // The report's advice settles it.
  (row, below, meant) = printed_as(dropped[..count - 1] + [last], first, in_footnote)
  if look_alike { expect diagram_of(title, row, below).moves == meant }
}

test "two orders are refused only if each gives every move once" {
  row = List.filled_by(99, index => "{index + 1}").join(" ")
  expect refusal("Figure 1 (51-150)", row, each("100 at 7", "100 at 7. 100 at 7")) is not none
  expect refusal("Figure 1 (51-150)", row, each("", "100 at 7, 100 at 8", "150 at 57")) is none
  expect refusal("Figure 1 (51-250)", List.filled_by(200, index => "{index + 1}").join(" ")) is none
}

// A footnote's target

test "a target is the stone that's printed with it, however the footnote numbers its own move" {
  first = each(5, 51, 98, 101, 123, 199)
  counted = List.filled_by(5, index => index + 1)
  dropped = List.filled_by(5, index => (first + index - 1) % 100 + 1)
  printed = each(counted, dropped)
  (own, stone) = (each(printed[4], first + 4), each(0..4))
  (word, y) = each(("at", 0), ("below", 1))
  (title, row) = ("Figure 2 ({first}-{first + 4})", printed[..4].map(n => "{n}").join(" "))
  meant: Place = :footnote(:at_move(first + stone, Point { x: 0, y }))

  note = "{own} {word} {printed[stone]}"
  for diagram in [diagram_of(title, row, note), diagram_of("{title}: {note}", row)] {
    expect (title, row, note, diagram.moves[4].place) == (title, row, note, meant)
  }
}

test "beside a full number, a target that's in the range or not on the grid is as it's written" {
  expect diagram_of("Figure 2 (3-7)", "1 2 3 4", "7 at 3").moves.has(repeats(7, 3))
  expect diagram_of("Figure 2 (5-7)", "1 2", "7 at 3").moves.has(repeats(7, 3))
  expect diagram_of("Figure 2 (123-125)", "23 24", "125 at 22").moves.has(repeats(125, 22))
}
