expect is_grid_line(each(". X 12 a", "+---+", "  A B C", ". . XO .", "| 1 2 ? |", "1 2 3? 4"))

expect not is_grid_line(
  each("", "7 at 1", "7 = 1", "8 14 20 at 2", "9 at X", "Figure 1", "X marks the spot.")
)

expect not have_points(["1 2 3", "4 5 6"])
