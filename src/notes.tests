import ./board { Point }
import ./coordinates { Coordinate }
import ./footnotes { Target }
import ./grid

fn same_as(number: Int) -> Target { :at_move(number, Point { x: 0, y: 0 }) }

fn found(text: Str) -> List<(Int, Target)> {
  read(text.lines()).footnotes.map(footnote => (footnote.number, footnote.target))
}

fn mentioned(text: Str) -> List<Int> { read(text.lines()).mentions.map(mention => mention.number) }

// The wording of a footnote

test "a footnote can be worded in several ways" {
  text = each("7 at 1", "(7 at 1)", "Black 7 at Black 1.", "B7=1", "Ko: 7 AT 1", "Notes:\n7 at 1")
  expect found(text) == [(7, same_as(1))]
}

test "a footnote can point to a mark, a coordinate, a neighbor or nowhere" {
  expect found("7 at a") == [(7, :at_mark('a'))]
  expect found("7 at B3") == [(7, :at_coordinate(Coordinate { column: 1, row: 3 }))]
  expect found("7 left of 2") == [(7, :at_move(2, Point { x: -1, y: 0 }))]
  expect found("7 below 2") == [(7, :at_move(2, Point { x: 0, y: 1 }))]
  expect found(each("7 passes", "Black 7 elsewhere")) == [(7, :pass)]
}

test "several moves can share a footnote, and several footnotes a line" {
  text = each("8, 14 at 2, 11 at 5", "8 and 14 at 2; 11 at 5", "8 at 2  14 at 2\n11 at 5")
  expect found(text) == [(8, same_as(2)), (14, same_as(2)), (11, same_as(5))]
}

test "0 means 10, as it does on the grid" {
  expect found("0 at 2") == [(10, same_as(2))]
  expect found("11 at 0") == [(11, same_as(10))]
}

test "a number means the same on both sides of a footnote as on the grid" {
  word = each(0..=110).zero_pad(each(1, 2))
  number = grid.parse([word]).numbered[0].number
  expect found("{word} at {word}") == [(number, same_as(number))]
  expect found("{word} above {word}") == [(number, :at_move(number, Point { x: 0, y: -1 }))]
}

test "B3 isn't taken for a point in a footnote that calls a move W4" {
  expect found("W4 at B3").is_empty() and mentioned("W4 at B3") == [4]
}

test "a target that could be a move or a point is never guessed" {
  (prefix, column) = (each("", "Black ", "B", "W"), each("A", "B", "b", "C", "W"))
  text = each("{prefix}7 at {column}3", "{prefix}7, 9 at {column}3", "5 at 1, {prefix}7={column}3")
  if prefix is "B" | "W" and column is "B" | "W" {
    expect found(text).is_empty() and mentioned(text).has(7)
  } else {
    point = coordinates.parse("{column}3") else panic("it's a point")
    expect found(text).has((7, :at_coordinate(point)))
  }
}

// Commentary, and the moves that it mentions

test "a footnote is found beside commentary" {
  text = each("7 at 1. Black lives.", "Black lives.\n7 at 1", "Black lives\n\n7 at 1")
  expect found(text) == [(7, same_as(1))]
}

test "commentary plays no moves, but its mentions are kept" {
  text = each("8 at a is better.", "Better: 8 at a", "She should play\n8 at a.", "White 8 connects")
  expect found(text).is_empty()
  expect mentioned(text) == [8]
}

expect mentioned("We meet at 8 on Fridays.").is_empty()

test "a sentence with any commentary gives no footnote, however it's divided" {
  text = each(
    "That's slow; 8 at a.",
    "8 at a; Black lives.",
    "8 at a;\nBlack lives.",
    "Black 8 at a\nwould be better.",
    "8 at a, Black\n9 at b is better.",
    "As in Dia. 2, 8 at a.",
    "Answer it, e.g. 8 at a.",
    "To win by 1.5, 8 at a.",
    "If she answers (why not?), 8 at a.",
    "That's slow; 8 connects.",
  )
  expect found(text).is_empty()
  expect mentioned(text).has(8)
}

test "a question plays no move" {
  text = "White 8 at a? No, that's slow."
  expect found(text).is_empty() and mentioned(text) == [8]
}

test "every move that a footnote would give is mentioned if commentary hides it" {
  numbers = each("5", "5, 8", "B5 and W8", "Black 5, White 8, 11")
  notes = "{numbers} {each("at 2", "at a", "left of 4", "pass")}{each("", "; 6, 9 at C3")}"
  text = each("Recaptures: {notes}", "{notes} in turn", "Then {notes}, as before")
  expect not found(notes).is_empty() and found(text).is_empty()
  expect mentioned(text).sorted() == found(notes).map(footnote => footnote.0).sorted()
}

test "an @ between a number and its target is reported" {
  text = each("5@2", "5 @2", "5@ a", "*5@C3*", "Ko: 5 @ 2", "6@1, 5@2", "5@\n2")
  expect found(text).is_empty() and mentioned(text).has(5)
}

test "a number with a mark against it is no footnote by itself" {
  text = each("5% of us play.", "*5 is slow.", "5-3 is the point.", "Komi was 6.5 at a club.")
  expect read(text.lines()) == Notes {}
}

// The ends of lines

test "a line of footnotes needs no stop" {
  text = each("7 at 1\nBlack lives.", "7 at 1\n8 at a is better.", "7 at 1;\n\nblack lives")
  expect found(text) == [(7, same_as(1))]
}

// Each "~" is inside a footnote. A line break may take the place of any of them.
fn wrapped(pattern: Str) -> Text {
  parts = pattern.split('~').list()
  var text = "{parts[0]}"
  for part in parts[1..] { text.add("{each(" ", "\n", " \n  ")}{part}") }
  text
}

test "a sentence is read as it is on one line, wherever its footnotes wrap" {
  pattern = each(
    "Black 5~at~2, 6~at~C19",
    "5,~7 and~9~at~White 2",
    "5~left~of~4; 6~=~a",
    "B5~passes (W6~elsewhere).",
    "5~at~2\nBlack lives.",
    "Black lives. 5~below~1. 6~at~2",
    "W4,~5~at~B3\n6 at 1",
    "5~at~2?",
    "5~at~a\nwould be better.",
    "White 4~at~a would beat 5 too.",
    "Black wins by resignation (5~at~2).",
    "Recaptures: 5,~7,~9~at~2",
    "Black 3 and~5 are good.",
  )
  text = wrapped(pattern)
  (notes, on_one_line) = (read(text.lines()), read(pattern.replace("~", " ").lines()))
  expect (text, notes.footnotes) == (text, on_one_line.footnotes)
  expect (text, notes.mentions.map(mention => mention.number))
    == (text, on_one_line.mentions.map(mention => mention.number))
  if not pattern.has('\n') { expect (text, notes) == (text, on_one_line) }
}

test "a footnote doesn't run on past a stop or a blank line" {
  text = each("5 at\n\n2", "5 at.\n2", "Black 5\n\nat 2")
  expect found(text).is_empty() and mentioned(text).has(5)
}

test "commentary that only ends its line with a number doesn't hide the next line's" {
  expect mentioned("Black wins by 3\n5 connects") == [5]
}
