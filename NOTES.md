# Notes

## Rules that must always hold
1. A diagram is never attached to a position that differs from its unnumbered stones.
2. If several positions fit a diagram, I'm shown all of them, and none is chosen for me.
3. Every numbered move appears once in its branch, in order, at the point that's printed for it, or I'm told. That holds even if it's only in a footnote, and however its hundreds are printed. With `--game-only`, the game's is the only branch.
4. A move removes the opposing groups that it leaves with no empty point, and no other stones.
5. An impossible move is listed, and never played.
6. A side variation is never passed off as the game.
7. A sentence of commentary never adds a move to the record, or takes one away.
8. With `--commentary`, every sentence of commentary is in the record exactly once, word for word. A remark in a heading isn't commentary but part of the caption, and `--game-only` drops a variation's.
9. `--commentary` changes no move or branch, nor the report or the exit code.
10. With `--game-only`, the record has no branch, and its moves are exactly those of the full record's main line, in order.
11. `--game-only` changes neither the report nor the exit code.

## Other rules
- A point that's drawn empty has to be empty in the position that a diagram continues.
- A diagram continues only a position from a diagram above it, and is never rotated or mirrored.
- A diagram that starts at 1 may follow any position. One that starts at N has to follow a move numbered N - 1, unless its heading chooses a position, or it follows an opening diagram with no moves.
- A fit that puts a number over a stone counts only if no other fit avoids that. After that, the same goes for one where a player moves twice running.
- An edge that isn't drawn may still be there. What the first diagram crops out is taken to be empty.
- In the first diagram Black has the odd numbers, unless move 1 follows two or more black stones and no white ones, which is a handicap. A color in a footnote is ignored, and "elsewhere" is recorded as a pass.
- If the first diagram has no moves, its heading may say whose turn it is. If it doesn't, the first Figure from that position does, for the diagrams below it.
- Only the immediate recapture of a ko is forbidden, and not longer cycles.
- Diagrams that overlap share their moves in the record. One whose moves are all the game's is reported as "main line", whatever its heading says.
- The main line is a chain of diagrams, each going on from the last move of the one before. A Variation is never part of it, nor is a Diagram that's printed after a Figure with moves (even one that's left out, or can't be read), nor anything but a Figure that counts afresh from 1.
- A diagram whose last move is already in some such chain is a repeat, and no chain goes through it. For a Figure, only other Figures count.
- Where the chain forks, a Figure wins, then the diagram with the longest chain after it, and then the one printed first. A diagram that lost only by that last test is reported, and so is a Figure off the main line. But at a fork in the opening position, with no Figure to win it, the first diagram wins whatever the chains' lengths, and its rivals aren't reported.
- If a variation starts from the game's last move, the main line ends with a comment, so that a viewer doesn't run on into it.
- A grid with no heading is named by its place among the diagrams, as "Grid 3", and a second "Diagram 1" is "Diagram 1#2". A heading can choose by those names, and by ones such as "Diagram 2.1".
- A grid with no heading counts as a Variation or a Diagram if a line of the paragraph above it begins with that word, with a capital, as "Variation II" and "**Diagram 1**" do. No clause of that line is read.
- A grid whose heading would begin in mid-sentence is left out under the first name that begins a line of its paragraph. A quote or a bracket after a stop doesn't open a new sentence there.
- Any punctuation mark or symbol sets a name apart, but the apostrophe in "Figure 1's" doesn't.
- A diagram that can't be read, or a heading with no grid, is reported and left out. If the record would begin with it, there's no record.
- A grid that's skipped above the first Figure keeps its number, and says nothing of the board's size.
- Commentary that looks like a footnote for the move after a diagram's last is reported, in the heading or under the grid, unless the heading has a range. It looks like one if it would with its punctuation and symbols taken out, apart from a decimal point, or with "@" read as "at".
- Under a grid, every kind of space in Unicode counts as a space.
- A footnote may write Black 7 as "B7". Then "at B3" or "at W3" could be a move or a point, so the sentence is taken for commentary.
- A sentence ends at ".", "!", "?" or a blank line, but not at a stop that a comma or a semicolon follows, at a decimal point, or at Fig., Dia., Diag., Var., e.g., i.e. or cf.
- Under a grid or above a heading, a line of footnotes ends its sentence too, unless it breaks off (as at a comma, a semicolon, "and" or "Black") or the next line begins with a small letter. In a heading, no line break ends a sentence.
- A line stops in the middle of a footnote if it ends in a move's number with no target, or in "at" or a direction after one. If the line has commentary, as "Black wins by 3" does, the target has to follow.
- In a row, a misprint is any word but a point where the row above has a point, or anything but an edge where it has an edge. A line such as "|5 at 2" is a footnote with a mark, and not a row.
- A line of just numbers that touches a grid is one of its rows, unless it differs from them in length and the next line begins with a target, as in "5 / at 2".
- The end of a heading's first line closes any clause, and the end of a later line closes "variation" or "White first". Neither does if the next line begins with a small letter or makes a name of it, as in "Variation / A". A first line that breaks off at a comma, a colon, a semicolon, a dash, "Black" or "White" isn't closed.
- A Variation's name is on a heading's first line if it begins there, as in "Figure 2: Variation / A", but in "Variation / 5, 7 at 2" the 5 is a move. Clauses and footnotes before it aren't commentary.
- "Variation" alone on the line under a closed first line marks a variation, even with punctuation, and whatever the line after it has. A closed first line sets apart no other clause that opens the next.
- "Figure 2: Ko. After move 3 / Black is ahead." chooses no position, since there's commentary on its first line, though in another sentence.
- Where two diagrams give one move different numbers, a later footnote uses the number in the diagram that the report says it continues. The other is listed as unknown.
- "After White 4" or "after 4" chooses a position as "after move 4" does, but not beside a footnote: "After White 4, Black 5 at b" is all commentary. After "after move 4", a footnote counts.
- In a heading's sentence of footnotes, a line break or a dash sets a clause apart. Brackets that footnotes fill may be round or square, and are on the first line if they open there. Under a grid, brackets in a sentence of commentary give no footnote.
- In a sentence of commentary, words such as "White 4 at a" or "After move 4" are commentary too, so brackets on their line give no footnote.
- `--size` overrules the diagrams. Without it, the board's size is the first that a diagram's edges and coordinates show. Failing that, a grid of 9 by 9 or 13 by 13 with no edges is the whole board, if the other diagrams fit on it. A size that can't place the first diagram is passed over.
- A board is square, with at most 52 lines, which is SGF's limit.
- With `--commentary`, punctuation between a stop and the next space, such as a closing quote, stays with the sentence that the stop ends. Sentences that were printed with no space between them get none.
- Words that a footnote may have, such as "Ko!", are commentary if their sentence gives no move. So is "5 at 2" above every grid. A heading with no grid is one line long.
- Only spaces may come between the words of "Black 1 in Diagram 2". "Black 1 point", "White 6.5" and "Black 2nd" aren't moves, and "White 0" is White 10.
- For commentary, a diagram is a variation or on the main line as the report says, so one with no moves is neither. The number after a variation's last isn't found either as the variation counts or in full.
- A sentence that names its diagram is looked for there even with the number after a variation's last, so "Black 3 in Figure 1" is found under a variation of two moves.
- In the whole game, moves of the other color are passed over first, so "Black 2" is found if the game has one Black 2 and one White 2.
- A missing move takes commentary, by its full number or as its diagram counts.
- In the whole game, a move has the full number, and the marks, of the first diagram of the main line's chain that has it.
- A sentence that goes with the one before it brings no more marks.
- Commentary uses the report's names, so "Black 1 in Diagram 1#2" is found, and a paragraph may begin "Grid 3 (left out): ".
- With `--game-only`, a diagram with no moves keeps its caption if it's attached to the start or to a move of the game, whatever its heading calls it. One that's attached to a variation's move loses it, even if the game reaches the same stones.
