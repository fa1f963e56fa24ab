import ./samples { after, converted }

fn recovered(text: Str, size: BoardSize? = none) -> Recovery { converted(text, size).recovered }

const opening = "--/| 1 . 2/| . . .//"

fn second_outcome(text: Str) -> Outcome { recovered(opening + text).entries[1].outcome }

test "each diagram has an outcome" {
  expect second_outcome("--/| X 3") == :attached(1)
  expect second_outcome("--/| X 1") == :several_fits([after(0, 1), after(0, 2)])
  expect second_outcome("--/| X 7 O") == :out_of_sequence([after(0, 2)])
  expect second_outcome("--/| O 3") is :no_fit(some(_))
  expect second_outcome("--/| O 7") is :no_fit(none)
  expect second_outcome("--/| X ?") is :unreadable(_)
  expect second_outcome("C D/| X 3") is :off_board
}

test "the board's size is given, shown by any diagram, or 19" {
  expect recovered(opening, 7).record.opening().size == 7
  expect recovered("{opening}--/| X . O 3 |").record.opening().size == 4
  expect recovered(opening).record.opening().size == 19
}

test "there's no record unless the first diagram has one place on a board" {
  text =
    each("", "Prose.", "--/| X ?//{opening}", "X ./. 1", "C D/| X 3", "--/| {". ".repeat(53)}|")
  expect recovered(text) fails NoRecord { .. }
}

// An empty square with no edges.
fn bare(side: Int) -> Text { "{". ".repeat(side)}/".repeat(side) + "/" }

test "a crop of 9 by 9 doesn't shrink the whole board above it" {
  expect recovered(bare(19) + bare(9)).record.opening().size == 19
}

test "the size that's chosen has a place for every view of one board, in any order" {
  size = each(13, 19)
  row = ". ".repeat(size)
  revealing = each(bare(size), "| {row}|/| {row}|//", "--/{size} | . ./{size - 1} | . .//")
  views = [bare(each(2, 9, 13)), revealing]
  text = each(opening + views.join(""), opening + views.reversed().join(""), bare(size) + views[0])
  expect recovered(text).record.opening().size == size
}

test "a problem on another board doesn't cost the game its record" {
  expect recovered(bare(9) + each(bare(13), "--/{bare(19).trim_suffix("/")}--")).record
      .opening().size
    == 9
  expect recovered("Q R/17 1 ./16 . .//--/| . . |/| . . |").record.opening().size == 19
}

test "a diagram after a figure with moves isn't the game, whatever became of the figure" {
  first = each("Fig. 1/--/| X . O", "Dia. 1/--/| 1 . 2", "--/| 1 . 2")
  figure =
    each("--/| X 3 O", "--/| O 3 O", "--/| X ? 3", "--/X/3 4", "3", "--/| X 3 O |/| . . . . |")
  conversion = converted("{first}//Fig. 2/{figure}//Dia. 2/--/| X . O 3/", none)
  :attached(index) = conversion.recovered.entries[2].outcome else panic("it fits")
  expect not conversion.line.branches.has(index)
}

// What may be printed above a newsletter's diagrams.
table Clutter | text: Str {
  leaders     | "News . . . . 2/Games . . . . 4"
  crosstable  | "X 1 0/0 X 1"
  boxed       | "| X 1 |/| 0 X |/| 1 0 |"
  too_wide    | "| WIDE |/| WIDE |"
  titled      | "Variation II/X ? ./. . ."
}

type Clutters = List<Clutter> where it.size <= 4

test "grids that can't begin a record change nothing below the first figure" (clutter: Clutters) {
  game = each("Fig. 1/{opening}", "Fig. 1/{bare(9)}", "Fig. 1/--/| X O .//Dia. 1/--/| X O 1//")
    + "Fig. 2/--/| X 3//Dia. 2/--/| X ?"
  size: BoardSize? = each(none, 9)
  above = clutter.map(kind => kind.text.replace("WIDE", ". ".repeat(53)) + "//").join("")
  (found, alone) = (recovered(above + game, size), recovered(game, size))

  expect found.record == alone.record
  expect found.entries.size == clutter.size + alone.entries.size
  for index, entry in found.entries {
    if index < clutter.size {
      expect entry.name == "Grid {index + 1}" and entry.outcome is not :attached(_)
    } else {
      expect entry.outcome == alone.entries[index - clutter.size].outcome
    }
  }
}

test "no item is skipped if it may be where the game begins" {
  table_above = "X 1 0/0 X 1//"
  text = each(
    "{table_above}Dia. 1/{opening}",
    "{table_above}Dia. 1/{opening}Fig. 1/{opening}",
    "{table_above}{opening}Fig. 1/{opening}",
    "{table_above}Fig. 1 (variation)/{opening}",
    "{table_above}Fig. 1/--/| X ?//Fig. 2/{opening}",
    "{table_above}Fig. 1/X 1/. .//Fig. 2/{opening}",
    "{table_above}Dia. 1/X ? ./. . .//Fig. 1/{opening}",
    "Grid 1/{table_above}Fig. 1/{opening}",
    table_above,
  )
  expect recovered(text) fails NoRecord { .. }
  expect recovered("{opening}{table_above}Fig. 1/--/| X 3").entries[0].outcome == :attached(0)
}
