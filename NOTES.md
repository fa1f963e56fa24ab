# Notes

## Rules that must always hold
Rules 2, 3, 6, 7 and 8 don't yet hold for the texts that README.md lists under Limits. No change may add to those.

1. A diagram is never attached to a position that differs from its unnumbered stones.
2. If several positions fit a diagram, I'm shown all of them, and none is chosen for me.
3. Every numbered move appears once in its branch, in order, at the point that's printed for it, or I'm told. That holds even if it's only in a footnote, and however its hundreds are printed. With `--game-only`, the game's is the only branch.
4. A move removes the opposing groups that it leaves with no empty point, and no other stones.
5. An impossible move is listed, and never played.
6. A side variation is never passed off as the game.
7. A sentence of commentary never adds a move to the record, or takes one away.
8. With `--commentary`, every sentence of commentary is in the record exactly once, word for word. A remark in a heading isn't commentary, but part of the caption.
9. `--commentary` changes no move or branch, nor the report or the exit code.
10. With `--game-only`, the record has no branch, and its moves are exactly those of the full record's main line, in order.
11. `--game-only` changes neither the report nor the exit code.

## Other rules
A "/" is a line break.

### Finding diagrams
- A line under a row is a row too if it begins with as many points and edges, of which one may be misprinted. With a misprint or a note, the diagram can't be read, and the report gives that line.
- Such a line with no `|` is prose if it begins as a footnote does, or has fewer than two plain points (numbers, unmarked stones or empty points). It is too if its misprint has anything but digits, l, I and O, unless that's at most three characters beside three plain points. And it is if its note begins with a small letter after one space, unless it has three plain points that aren't all numbers or all dots.
- "|5 at 2" isn't a row. A line of just numbers is, unless its length differs and a target follows, as in "5 / at 2".
- If several lines above a grid begin with a name, the heading begins at the one whose name is alone or followed by punctuation (but not "'s"), or else at the last. The grid is left out, under the first name in doubt, if two are set apart so, or if the heading would begin in mid-sentence below another name. A quote or a bracket after a stop opens no sentence there.
- A grid with no heading is named by its place, as "Grid 3", and a second "Diagram 1" is "Diagram 1#2". Headings and commentary can use those names. Such a grid counts as a Variation or a Diagram if a line of the paragraph above begins with that word, with a capital, but no clause of that line is read.
- A diagram that can't be read, or a heading with no grid, is reported and left out. If the record would begin with it, there's no record. But if all that's above the first Figure is grids with no heading that can't be read or placed, they're skipped. They keep their numbers, and say nothing of the board's size.

### Sentences and clauses
- A sentence ends at ".", "!", "?" or a blank line. It goes on through a stop that a comma or a semicolon follows, a decimal point, and Fig., Dia., Diag., Var., e.g., i.e. and cf.
- Outside a heading, a line of footnotes ends its sentence too, unless it lacks its last target, breaks off (as at a comma, "and" or "Black"), or the next line begins with a small letter.
- In a heading, a line break ends no sentence, but it can end a clause. The first line's end closes any clause, unless it breaks off at a comma, a colon, a semicolon, a dash, "Black" or "White". A later line's end closes only "variation" or who starts. Neither does if the next line begins with a small letter or finishes a name. A line's start sets apart only a lone "Variation" under a closed first line, but beside footnotes any line break sets a clause apart.
- A Variation's name counts if it begins on the first line, is set apart, and has only clauses and footnotes before it. In "Variation / 5, 7 at 2", the 5 is a move.
- "After move 4", "after White 4" and "after 4" choose a position only in a sentence, a pair of brackets or a closed first line that has no commentary. Beside a footnote, only the first does, and "After White 4, Black 5 at b" is all commentary.

### Footnotes
- A color in a footnote is ignored, and "elsewhere" is a pass. Black 7 may be written "B7", but then a target such as "B3" or "W3" makes the sentence commentary. Under a grid, any Unicode space is a space.
- Brackets in a sentence of commentary give no footnote under a grid, nor if they open below a heading's first line and share their line with it. Words such as "White 4 at a" count as commentary there.
- If the heading has no range, commentary that looks like a footnote for the move after the last is reported. It does if a line of it begins with that number, or if the number has a target, even across a line break, once marks are taken out and "@" is read as "at".
- Where two diagrams give one move different numbers, a later footnote uses the number in the diagram that it continues, and the other is unknown. Of several earlier moves with one number, the latest is meant.
- When each number is read by itself, a target that stands for no move in the range is an earlier move's full number. Move 200 may be printed as "100", but not as "0" or "00".

### Positions and the game
- A board is square, with at most 52 lines. Its size is the first that a diagram's edges and coordinates show. Failing that, a grid of 9 by 9 or 13 by 13 with no edges is the whole board, if the other diagrams fit on it. A size that can't place the first diagram is passed over.
- A diagram continues only a position from a diagram above it, and is never rotated or mirrored. An edge that isn't drawn may still be there. What the first diagram crops out is empty.
- A diagram that starts at 1 may follow any position. One that starts at N has to follow a move numbered N - 1, unless its heading chooses a position, or it follows an opening diagram with no moves.
- A fit that puts a number over a stone counts only if no other avoids that. After that, the same goes for one where a player moves twice running.
- In the first diagram Black has the odd numbers, unless move 1 follows two or more black stones and no white ones. If that diagram has no moves, its heading says whose turn it is, or else the first Figure from that position does.
- Only the immediate recapture of a ko is forbidden, and not longer cycles.
- The main line is a chain of diagrams, each going on from the last move of the one before. It has no Variation, no Diagram that's printed after a Figure with moves (even one that's left out), and nothing but a Figure that counts afresh from 1. It skips a repeat, whose last move is already in such a chain. For a Figure, only other Figures count as that.
- Where the chain forks, a Figure wins, then the diagram with the longest chain after it, and then the one printed first. A diagram that lost only by that last test is reported, and so is a Figure off the main line. But in the opening position, if there's no Figure, the first diagram wins and the others aren't reported.
- Diagrams that overlap share their moves. One whose moves are all the game's is reported as "main line", whatever its heading says.
- If a variation starts from the game's last move, the main line ends with a comment, so that a viewer doesn't run on into it.
- `--game-only` drops that comment, and the caption of each diagram that the report calls a variation, even on a move of the game. A diagram with no moves keeps its caption if it's attached to the start or to a move of the game.

### Commentary
- A move's name needs no capital, and only spaces may come between its words. "Black 1 point", "White 6.5" and "Black 2nd" aren't moves, and "White 0" is White 10.
- In a diagram, a number is tried as it's printed, and then in full. A move of the other color is passed over, and an impossible or missing one is found like any other. In the whole game, just one move may have the number. There a move has the full number, and the marks, of the chain's first diagram that has it.
- Under a diagram that the report calls a variation, the number after its last isn't found, unless the sentence names a diagram. Nothing is found in a named diagram that's left out, or that shares its name.
- Words that a footnote may have, such as "Ko!", are commentary if their sentence gives no move. So is "5 at 2" above every grid. Under a diagram with no moves, commentary falls back on its position.
- Commentary follows a node's captions and faults, in the order printed, with a line for each paragraph. With `--game-only`, a new line begins where a paragraph turns to or from a variation. A sentence keeps the punctuation between its stop and the next space, and sentences that were printed with no space between them get none.
- A sentence that goes with the one before it brings no more marks. Where two diagrams mark one point of a node, the one printed first wins.
