import ./coordinates
import ./samples { after, record_of, sample }

// The turns of the diagram that was added last.
fn last_turns(record: Record) -> List<Text> {
  path = record.branches[record.branches.size - 1].path
  path[1..].filter_map(node => record.nodes[node].turn).map(turn => match turn.action {
    :play(point) => "{turn.color.name} {coordinates.name(point, 5)}"
    :pass => "{turn.color.name} pass"
    :impossible(:illegal(reason, _)) => "{reason.name}"
    :impossible(_) => "nowhere"
  })
}

test "a footnote plays on a point again once it's been captured" {
  expect last_turns(record_of("1 W X ./O X 2 3/4 at W, 5 passes, 6 below 3, 7 at 1"))
    == ["black A5", "white C4", "black D4", "white B5", "black pass", "white D3", "black A5"]
}

test "an impossible move keeps its turn, and changes nothing" {
  record = record_of("1 O X/O X ./2 at B5, 3 at 1, 4 above 1, 5 at 9, 6 at a, 7 at E1")
  expect last_turns(record)
    == ["black A5", "ko", "occupied", "off_board", "nowhere", "nowhere", "black E1"]
  expect record.nodes[6].board == record.nodes[1].board
}

test "colors follow the numbers across a gap" {
  expect last_turns(record_of("1 4/6 ."))
    == ["black A5", "nowhere", "white B5", "nowhere", "white A4"]
}

test "White opens after a handicap, on an even number, or if the heading says so" {
  text = each("1 . X/X . .", "8 ./. .", "Figure 1, White first/1 ./. .")
  expect last_turns(record_of(text)) == ["white A5"]
}

test "a footnote finds an earlier move in its own branch" {
  var record = record_of("1 2/. .")
  record.attach(sample("X . 2/. . ."), after(0, 1))
  record.attach(sample("X O/. ./3 below 2"), after(0, 2))
  expect last_turns(record) == ["black B4"]
  record.attach(sample("X . O/. . ./3 below 2, 4 below 1"), after(1, 1))
  expect last_turns(record) == ["black C4", "white A4"]
}

test "a footnote to a missing move doesn't borrow an earlier diagram's" {
  var record = record_of("1 2/. .")
  record.attach(sample("X O 1 4/. . . ./5 below 2"), after(0, 2))
  expect last_turns(record) == ["black C5", "nowhere", "white D5", "nowhere"]
  record.attach(sample("X O X O/. . . ./6 below 2"), after(1, 4))
  expect last_turns(record) == ["nowhere"]
}

test "diagrams that overlap share their moves" {
  var record = record_of("1 2/. .")
  record.attach(sample("X 2/3 ."), after(0, 1))
  expect record.branches.map(branch => branch.path) == [[0, 1, 2], [1, 2, 3]]
}

test "a handicap counts even if the next diagram crops it out" {
  var record = record_of("X . X/. . .")
  record.attach(sample("X ./. 1"), after(0, 0))
  expect last_turns(record) == ["white B4"]
}

test "Black still opens when the first diagram's first moves are missing" {
  var record = record_of("Figure 1 (1-4)/3 4/. .")
  record.attach(sample(". ./1 2"), after(0, 0))
  expect last_turns(record) == ["black A4", "white B4"]
}

test "a diagram that counts from 1 can name an earlier diagram's move" {
  var record = record_of("Figure 1/96 95/97 .")
  record.attach(sample("{each("Dia. 1", "Figure 2 (98-99)")}/. X 1/X . ./2 below 95"), after(0, 3))
  expect last_turns(record) == ["white C5", "black B4"]
}

test "a move's full number finds it, however a later diagram numbers its stones" {
  last = each(4, 50, 99, 100, 200, 250)
  var record = record_of("Figure 1/{last - 1} {last}/. .")

  range = " ({last + 1}-{last + 2})"
  (clause, first) =
    each(("", last + 1), ("", 1), (range, last + 1), (range, 1), (range, last % 100 + 1))
  (target, point) = each((last - 1, "A4"), (last, "B4"))
  (odd, even) = if last % 2 == 0 { ("X", "O") } else { ("O", "X") }
  text = "Figure 2{clause}/{odd} {even} {first}/. . ./{first + 1} below {target}"
  record.attach(sample(text), after(0, 2))
  expect (text, last_turns(record)[1].ends_with(point)) == (text, true)
}

test "a position that's headed \"White to play\" is White's to continue" {
  var record = record_of("Figure 1: White to play/X O/. .")
  record.attach(sample("Dia. 1/X O/1 2"), after(0, 0))
  expect last_turns(record) == ["white A4", "black B4"]
}

test "a variation from a position with no moves starts as the game did" {
  var record = record_of("Figure 1/X O/. .")
  record.attach(sample("Figure 2/X O/52 53"), after(0, 0))
  record.attach(sample("Dia. 1/X O/. 1"), after(0, 0))
  expect last_turns(record) == ["white B4"]
}

test "of two earlier moves with a number past the diagram's last, the later is meant" {
  var record = record_of("1 2 3 ./. . . .")
  record.attach(sample("X O X ./1 2 3 ."), after(0, 3))
  record.attach(sample("Dia. 1/X O X/O X O/1 below 3"), after(1, 3))
  expect last_turns(record) == ["black C3"]
  record.attach(sample("Dia. 2/X O X/O X ./1 below 3"), after(1, 2))
  expect last_turns(record) == ["white C4"]
}
