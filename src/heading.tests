fn heading_of(text: Str) -> Heading { parse(text) else panic("not a heading") }

expect heading_of(each("Figure 2", "FIG. 2: Ko", "Fig.2", "  fig 2 - Ko")).name == "Figure 2"
expect heading_of("Var. b").name == "Variation B"
expect parse(each("", "Figure", "Figure out the ladder", "See Figure 2")) is none

test "a range, the first player and a variation are read from their clauses" {
  heading = heading_of(
    each(
      "Dia. 3 (21-25): White first, a variation",
      "Diagram 3 - moves 21 to 25. White to play (variation)",
      "Variation 3: 21–25; white to move",
    )
  )
  expect heading.range == Range { first: 21, last: 25 }
  expect heading.first_player == :white and heading.kind == :variation
}

test "the same words inside a phrase mean nothing" {
  heading = heading_of("Figure 1: the 3-4 point, the avalanche variation, after 12 minutes")
  expect heading == Heading { name: "Figure 1", caption: heading.caption, kind: :figure }
}

test "the editor can choose a position" {
  expect heading_of("Dia. 3, after move 20 of Fig. 2").choice == :after_move(20, "Figure 2")
  expect heading_of("Dia. 3: after White 20").choice == :after_move(20, none)
  expect heading_of("Dia. 3 (after Dia. 2)").choice == :after_diagram("Diagram 2")
  expect heading_of("Dia. 3 (after Var. A#2)").choice == :after_diagram("Variation A#2")
  expect heading_of("Dia. 3, from the start").choice == :start
}

test "a heading can hold footnotes, whose marks keep their case" {
  expect heading_of("Figure 1 (7 at B, 8 at b)").footnotes.map(footnote => footnote.target)
    == [:at_mark('B'), :at_mark('b')]
}
