test "footnotes are unfinished if only their last target, or its end, is lacking" {
  text = each("5", "5, Black 7", "5 at", "5 at 2, 6 left of", "5 =")
  expect is_unfinished(text) and may_be_unfinished(words_of(text))
}

test "neither whole footnotes nor commentary are unfinished" {
  text = each("", "Black", "5 at 2", "5 left of 4", "5 passes", "5 connects")
  expect not is_unfinished(text) and not may_be_unfinished(words_of(text))
}

test "only the quick test takes the end of commentary for an unfinished footnote" {
  text = each("Black wins by 3", "Look at")
  expect not is_unfinished(text) and may_be_unfinished(words_of(text))
}
