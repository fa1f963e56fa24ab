// Lines are separated by slashes.
fn outline(text: Str) -> List<Text> {
  read(text.replace("/", "\n")).map(item => match item.content {
    :diagram(diagram) => "{item.line} {item.name}: {diagram.moves.size} moves"
    :unreadable(reason) => "{item.line} {item.name}: {reason}"
  })
}

test "diagrams are found among prose, each with its own heading and footnotes" {
  expect outline("Club news/---------//Figure 1//1 ./2 ./3 at 1/Dia. 2/X ./. 1//And then:/O ./. .")
    == ["4 Figure 1: 3 moves", "9 Diagram 2: 1 moves", "14 Grid 3: 0 moves"]
}

test "a table of results isn't a diagram" {
  expect outline("+-----+---+/| Ann | 3 |/+-----+---+/| Bo | 1 |/+-----+---+").is_empty()
}

test "a misprint spoils only its own diagram" {
  expect outline("Figure 1/. . ./. XO .//Figure 2/. ./1 .")
    == ["3 Figure 1: \"XO\" isn't a stone or a point", "5 Figure 2: 1 moves"]
}

test "a grid with no spaces is reported, and not taken for prose" {
  expect outline("..X./.1O.") == ["1 Grid 1: \"..X.\" isn't a stone or a point"]
}

test "text from a word processor is read" {
  expect outline("\u{feff}Figure 1\r/.\u{a0}1\r/.\t2\r/") == ["1 Figure 1: 2 moves"]
}

test "a grid that's all numbers is a diagram if it has a heading" {
  expect outline("Figure 1/1 2/3 4//1 2/3 4") == ["1 Figure 1: 4 moves"]
}

test "diagrams with the same name are told apart" {
  expect outline("Dia. 1/--/1 ./Dia. 1/--/1 .")
    == ["1 Diagram 1: 1 moves", "4 Diagram 1#2: 1 moves"]
}

test "a heading with no grid is reported, but prose that names a diagram isn't" {
  expect outline("Fig. 1/--/1 .//Figure 1 shows it.//Fig. 2: Ko/● ○ 3/· · ·/4 at 1")
    == ["1 Figure 1: 1 moves", "7 Figure 2: no rows of points follow the heading"]
}
