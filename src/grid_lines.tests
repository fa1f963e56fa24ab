import ./newsletter { outline, read }
import ./samples { text_of }

expect is_grid_line(each(". X 12 a", "+---+", "  A B C", ". . XO .", "| 1 2 ? |", "1 2 3? 4"))

expect not is_grid_line(
  each("", "7 at 1", "7 = 1", "8 14 20 at 2", "9 at X", "Figure 1", "X marks the spot.")
)

expect not have_points(["1 2 3", "4 5 6"])

// Pictures and tables

test "a table of results isn't a diagram" {
  expect outline("+-----+---+/| Ann | 3 |/+-----+---+/| Bo | 1 |/+-----+---+").is_empty()
}

test "a grid with no spaces is reported, and not taken for prose" {
  expect outline("..X./.1O.") == ["1 Grid 1: \"..X.\" isn't a stone or a point"]
}

test "a grid that's all numbers is a diagram if it has a heading" {
  expect outline("Figure 1/1 2/3 4//1 2/3 4") == ["1 Figure 1: 4 moves"]
}

test "a grid with no heading may be drawn in small letters and commas" {
  expect outline("+---/| , x ,/| x o 4") == ["1 Grid 1: 1 moves"]
}

test "any plain stone or empty point makes a grid a diagram" {
  symbol = each("X", "x", "O", "o", ".", ",", "+")
  picture = each("1 S/2 3", "+---/| 1 2/| S 3", "1 2 |/3 S |/---+", "C D/5 1 3/4 2 S")
  expect outline(picture.replace("S", symbol)) == ["1 Grid 1: 3 moves"]
}

// Rows, and the text that touches them

// Three rows of this many points, each as its words. The "%" in the frame stands for the points.
fn rows_of(frame: Str, width: Size, has_moves_only: Bool) -> List<List<Text>> {
  List.filled_by(3, y => {
    points = List.filled_by(width, x => {
      if has_moves_only or x % 2 == 0 { "{y * width + x + 1}" } else { ".XO"[y..y + 1] }
    })

    frame.replace("N", "{3 - y}").replace("%", points.join(" ")).words().map(word => "{word}")
  })
}

fn picture_of(rows: [List<Text>]) -> Text { rows.map(row => row.join(" ")).join("/") }

test "a row with a note or a misprint is never dropped, and the report gives its line" {
  frame = each("| %", "% |", "| % |", "N | %", "%")
  width = each(1, 2, 3, 4, 9)
  rows = rows_of(frame, width, has_moves_only: each(false, true))
  y = each(1, 2)
  for note in [
    "",
    "  Ann",
    "Black: Ann Lee",
    "  white resigned very soon after this move was made",
  ] {
    for misprint in ["", "ll", "lO", "?", "rn"] {
      // NOTES.md gives these limits for a row with no edge.
      needed = if misprint == "" { 2 } else if misprint is "ll" | "lO" { 3 } else { 4 }
      if (note == "" and misprint == "") or (frame == "%" and width < needed) { continue }

      for x in 0..rows[y].size {
        // A row whose only edge is misprinted is one with no edge.
        if rows[y][x] == "|" and frame != "| % |" and width + 1 < needed { continue }

        var damaged = copy rows
        if misprint != "" { damaged[y][x] = misprint }
        damaged[y].push(note)
        text = "Figure 1/{picture_of(damaged)}/---"
        [item] = read(text_of(text)).items else panic("{text} isn't one diagram")
        expect (text, item.line, item.content is :unreadable(_)) == (text, y + 2, true)
      }
    }
  }
}

test "a grid with no heading is reported too, whatever its points are drawn with" {
  expect outline("+---/| {each(". X .", ", x ,")}/| x o 4   Black: Ann Lee")
    == ["3 Grid 1: this row and the one above differ in length"]
}

test "a footnote in the margin is a note like any other" {
  rows = each("| 1 2/| 3 4", "1 2 |/3 4 |")
  expect outline("Figure 1/{rows}{each(" 5 at 2", "   5 at 2", "   White passes")}")
    == ["3 Figure 1: this row and the one above differ in length"]
}

test "a footnote or prose reads the same whether or not it touches a grid, however narrow" {
  rows = rows_of(each("%", "| %", "% |"), each(1..=6), has_moves_only: each(false, true))
  for line in [
    "20 at 2",
    "20 = 2",
    "20 at X",
    "20 passes",
    "20 21 at 2",
    "20 21 22 23 at 2",
    "20 21 22 AT 2",
    "20, 21 at a",
    "20 21 and 22/at 2",
    "20,/21 at 2",
    "20 at/2",
    "20 21 at 2 would be better.",
    "Black 20 21 22 at 2",
    "+ 20 at 2",
    "|20 at 2",
    "20 connects",
    "20 is a mistake.",
    "1 or 3",
    "1 to 4 are joseki.",
    "1 2 3 are joseki.",
    "1 2 and 3 are joseki.",
    "1 - 0 Ann wins",
    "Moves 1 2 3",
    "Black 3",
    "a is better.",
    "A 5 dan",
    "X marks the spot.",
    "X - Ann, O - Bo",
    "B + 5.5",
    "B + 5 points",
    ". . . and so she resigned at once.",
    "Figure 2/X ./. 1",
    "Dia. 2 (1-2)/X ./. 1",
  ] {
    (touching, apart) =
      ("Figure 1/{picture_of(rows)}/{line}", "Figure 1/{picture_of(rows)}//{line}")
    expect (touching, read(text_of(touching)).items.map(item => item.content))
      == (touching, read(text_of(apart)).items.map(item => item.content))
  }
}

test "numbers that wrap before their target aren't a row, unless they're as many as a row has" {
  expect outline("Figure 1/1 2 ./3 4 .{each("", "/---")}/5 6/{each("at 2", "at/2.", "left/of/2")}")
    == ["1 Figure 1: 6 moves"]
  expect outline("Figure 1/1 2/3 4/at 2") == ["1 Figure 1: 4 moves"]
  expect outline("Figure 1/1 2 ./3 4/{each("5 at 2", "At last.", "/at 2")}")
    == ["3 Figure 1: this row and the one above differ in length"]
}
