import ./samples { after, record_of, sample }

// Two diagrams with these headings both go on from the last move of the first.
fn fork(first: Str, second: Str, third: Str) -> Record {
  var record = record_of("{first}/1 2/. .")
  record.attach(sample("{second}/X O/3 ."), after(0, 2))
  record.attach(sample("{third}/X O/. 3"), after(0, 2))
  record
}

test "a heading tells the game from a variation that's printed before it" {
  (variation, game) = each(("Dia. 1", "Fig. 2"), ("Var. 1", ""), ("Fig. 2, variation", "Fig. 3"))
  line = find(fork(each("Fig. 1", ""), variation, game))
  expect line.branches == [0, 2] and line.rivals.is_empty()
}

test "of equals, the first is taken and the other is a rival" {
  line = find(fork("Dia. 1", "Dia. 2", "Dia. 3"))
  expect line.branches == [0, 1] and line.rivals == [2]
}

test "the diagram that's carried on is the game" {
  var record = fork("Dia. 1", "Dia. 2", "Dia. 3")
  record.attach(sample("X O 4/. X ."), after(2, 1))
  expect find(record).branches == [0, 2, 3] and find(record).rivals.is_empty()
}

test "a variation at the end doesn't lengthen the game" {
  expect find(fork("Fig. 1", "Dia. 1", "Var. 1")).branches == [0]

  var record = record_of("1 2/. .")
  record.attach(sample("X O/1 ."), after(0, 2))
  expect find(record).branches == [0]
}

test "a figure may count afresh from 1, or overlap the one before" {
  var record = record_of("Fig. 1/1 2/. .")
  (text, played) = each(("Fig. 2/X O/1 .", 2), ("Fig. 2/X 2/3 .", 1))
  record.attach(sample(text), after(0, played))
  expect find(record).branches == [0, 1]
}

test "a repeat of some moves doesn't lead the game astray" {
  var record = record_of("1 2/. .")
  record.attach(sample("X O 4/3 . ."), after(0, 2))
  record.attach(sample("X O ./3 . ."), after(0, 2))
  record.attach(sample("X O ./X 4 ."), after(1, 1))
  expect find(record).branches == [0, 1] and find(record).rivals.is_empty()
}

test "a figure that leaves the game is a rival" {
  var record = record_of("Fig. 1/1 2/. .")
  record.attach(sample("Fig. 2/X ./2 ."), after(0, 1))
  expect find(record).branches == [0] and find(record).rivals == [1]
}

test "a grid between a figure and a diagram doesn't make the diagram the game" {
  var record = record_of("Fig. 1/1 2/. .")
  record.attach(sample("X O/3 ."), after(0, 2))
  record.attach(sample("Dia. 1/X O/X 4"), after(1, 1))
  expect find(record).branches == [0, 1]
}

test "a figure that repeats a rival is a rival too" {
  var record = fork("Fig. 1", "Fig. 2", "Fig. 3")
  record.attach(sample("Fig. 4/X O/. 3"), after(0, 2))
  expect find(record).branches == [0, 1] and find(record).rivals == [2, 3]
}

test "the game goes on through moves that a variation showed first" {
  var record = record_of("Dia. 1/1 2 ./. . .")
  record.attach(sample("{each("Dia. 2", "")}/X O 1/2 3 ."), after(0, 2))
  record.attach(sample("Dia. 3/X O 3/4 . ."), after(0, 2))
  record.attach(sample("Dia. 4/. O X/O . 5"), after(2, 2))
  expect find(record).branches == [0, 2, 3]
}
