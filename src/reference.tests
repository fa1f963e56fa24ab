test "a move is named by its color or as a move, with or without a capital" {
  (name, color) = each(("Black", Color.black), ("white", :white))
  pattern = each("%", "Then % is slow.", "“%”?", "(%'s aim)", "**%**", "Ko—%, points out Ann")
  expect first_in(pattern.replace("%", "{name} 11")) == Reference { number: 11, color }
  expect first_in(pattern.replace("%", each("Move 12", "move 12"))) == Reference { number: 12 }
}

test "a score, a rank or part of a word isn't a move" {
  text = each(
    "This gives Black 15 points.",
    "It gives White 1 point.",
    "That gives Black 15-point leads.",
    "Komi gives White 6.5.",
    "Black 2nd and White 3d met.",
    "They remove 12 stones.",
    "For Black, 11 is slow.",
    "Moves 3 and B4 are slow.",
    "Black",
  )
  expect (text, first_in(text)) == (text, none)
}

test "only the first move counts" {
  text = each("White 4 beats Black 3 in Dia. 1.", "Black 15 points go to White 4.")
  expect first_in(text) == Reference { number: 4, color: :white }
}

test "a move may have its diagram's name after it" {
  (words, name) = each(
    ("in Diagram 2.", "Diagram 2"),
    ("of Dia. 2, say", "Diagram 2"),
    ("of fig.2's ko", "Figure 2"),
    ("in Var. b", "Variation B"),
    ("in Diagram 2.1.", "Diagram 2.1"),
    ("in Diagram 2#2", "Diagram 2#2"),
  )
  expect first_in("Black 1 {words}") == Reference { number: 1, color: :black, diagram: name }
}

test "a name that's elsewhere in the sentence isn't the move's" {
  text =
    each("In Dia. 2, move 1 wins.", "Move 1, as in Dia. 2.", "Move 1 in the game.", "Move 1 of")
  expect first_in(text) == Reference { number: 1 }
}
