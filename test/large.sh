#!/bin/sh
# A game of 300 moves in 30 figures, with 1,000 variations and 20,600 sentences of commentary: far
# more than a newsletter would print.
set -eu

# Black fills the board from the top and White from the bottom. Variations use the middle row.
awk '
function draw(heading, played, last, column,    point, move, cell) {
  print heading
  for (point = 0; point < 361; point++) {
    move = point < 180 ? 2 * point + 1 : 2 * (361 - point)
    cell = move <= played ? (move % 2 ? "X" : "O") : move <= last ? move : "."
    if (column && point >= 170 + column && point < 180 + column) cell = point - 169 - column
    printf "%4s%s", cell, point % 19 == 18 ? "\n" : ""
  }
  for (move = 1; move <= 300; move += 30) print "Then move " move " was slow. She knew it!"
  print ""
}
BEGIN {
  for (n = 0; n < 30; n++) draw("Figure " (n + 1), 10 * n, 10 * n + 10, 0)
  for (n = 0; n < 1000; n++) draw("Diagram " (n + 1), n % 300, 0, 1 + int(n / 300))
}' > in

"$PROGRAM" in > out 2> report
test "$(grep -c ': main line' report)" = 30
test "$(grep -c ': variation' report)" = 1000
test "$(grep -c ';[BW]\[' out)" = 10300

"$PROGRAM" --commentary in > annotated 2> annotated_report
cmp report annotated_report
test "$(grep -c ';[BW]\[' annotated)" = 10300
test "$(grep -o 'was slow. She knew it!' annotated | wc -l)" -eq 10300

# The game alone has its 300 moves and no branch, but still every sentence.
"$PROGRAM" --game-only --commentary in > game 2> game_report
cmp report game_report
test "$(grep -c ';[BW]\[' game)" = 300
test "$(grep -c '^(' game)" = 1
test "$(grep -o 'was slow. She knew it!' game | wc -l)" -eq 10300

# Each of these dots ends a sentence, which mustn't take time for all the dots after it.
awk 'BEGIN {
  printf "Figure 1\n+---\n| 1 .\n\nWell"
  for (n = 0; n < 200000; n++) printf "."
  print "no"
}' > dots
test "$("$PROGRAM" --commentary dots 2> report | tr -cd . | wc -c)" -eq 200000

# Each of these lines stops in the middle of a footnote, which mustn't take time for those above it.
awk 'BEGIN {
  print "Figure 1\n+---\n| 1 .\n\nWhite 2"
  for (move = 3; move <= 20000; move++) print "passes, " move
  print "passes"
}' > wrapped
test "$("$PROGRAM" --commentary wrapped 2> report | grep -c ';[BW]\[\]')" = 19999

# Nor must each "var" in a heading take time for the rest of its word.
awk 'BEGIN {
  printf "Figure 1: "
  for (n = 0; n < 100000; n++) printf "var/"
  print "\n+---\n| 1 ."
}' > names
"$PROGRAM" names > out 2> report
grep -q ': main line' report
