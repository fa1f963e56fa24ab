expect split("Low. Slow! Why? So") == ["Low", " Slow", " Why?", " So"]

test "a sentence goes on through an abbreviation, a decimal point, or a stop before a comma" {
  text = each("See Fig. 2, DIA. 3, diag. 4 or Var. 5", "e.g. 6.5", "etc., too", "(why?); so")
  expect split(text) == [text] and split_under_grid(text) == [Part { text, stop: none }]
}

test "only under a grid does a sentence go on through a stop in square brackets" {
  expect split("[why?], so") == ["[why?", "], so"]
  expect split_under_grid("[why?], so").map(part => part.text) == ["[why?], so"]
}
