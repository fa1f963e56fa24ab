test "the text after a name has no part of its number, nor the punctuation after it" {
  name = "Figure {each("2", "2a", "2.1a", "2-1", "2/3", "A#2")}"
  expect after_opening("{name}{each(" ", ": ", " – ", ".\n")}5 at 2") == "5 at 2"
}

test "a Variation's name is found if it begins on the first line, and isn't the opening name" {
  text = "Var. 1 (Var.2.1, Dia. 3, variations 4), Variation\nB, Variation C"
  expect later_variations(text).map(span => text[span.start..span.end])
    == ["Var.2.1", "Variation\nB"]
}
