# Reviews

## 2027-01-08, at eb72180

### Tried
- By hand: footnotes in many styles, numbers under a range, wrapped headings and commentary, prose and tables that resemble diagrams, the same newsletter twice, CRLF, odd Unicode and huge numbers.
- 1,000 random legal games from a separate generator, on boards of 5 to 19 lines, and one of 2,974 moves on 52x52. They were numbered in full, from 1 or with dropped hundreds. Every move and remark came back in its place.
- 20,000 damaged newsletters. None crashed, the options never changed the report or the exit code, and `--game-only` always gave the main line.
- Headings and commentary of 20,000 lines, and 8,000 figures. Each took under a second.

### Bugs, worst first
The rules are those of NOTES.md. A "/" is a line break.

**1. A variation is passed off as the game, with no warning, if a remark under its title has a Figure's name at the start of a line.**

    Figure 1
    +----------
    | . . 1 . .
    | . . 2 . .
    | . 3 . . .

    Variation II
    This carries on from
    Figure 1.
    +----------
    | . . X 1 .
    | . . O 2 .
    | . X . . .

- Right: the game has three moves, and the second grid is a variation, or is left out and reported (rule 6). NOTES.md gives "Variation II" as a title that marks a variation, and it does if the remark is on one line.
- Seen: `Figure 1#2 (line 9): main line, moves 1-2`, and exit code 0. The game gains `W[da]` and `B[db]`, even with `--game-only`.
- The same happens under `**Diagram 1** / What might have followed / Figure 1.`, `Variation: what might have followed / Figure 1.` and `Variation II / Figure 1 ended too soon.` With no title, `White could still / figure a way out:` joins the game as "Figure A".

**2. A last move is lost, with no warning, if its footnote is in square brackets or has a mark against its number.**

    Figure 1
    +--------
    | 2 1 . .
    | 3 4 . .
    [5 at 2]

- Right: Black 5 is played at A19 (rule 3), as it is for `(5 at 2)` there, or `[5 at 2]` in the heading. At the least it's reported, as NOTES.md promises for what looks like a footnote for the move after the last, and as `* 5 at 2` is.
- Seen: `main line, moves 1-4`, no Black 5, and exit code 0. With a range in the heading, the move is reported as missing.
- The same happens with `[Black 5 at 2]`, `*5 at 2`, `†5 at 2`, `*5 at 2*`, `_5 at 2_`, `Ko—5 at 2`, and `5 at 2` with thin spaces (U+2009).

**3. A footnote that gives its move in full, and its target as the grid prints it, is played at the wrong point with no warning.**

    Figure 1 (1-4)
    +--------
    | 2 1 . .
    | 3 4 . .

    Figure 2 (5-9)
    --------+
    . . 1 2 |
    . . 4 3 |
    9 at 2

- Right: Black 9 is at T19, `B[sa]`, where this figure prints its 2, or else the footnote is reported. README.md lets a footnote name an earlier diagram's move only "by a number that can't be one of this diagram's". `5 at 2`, `5 at 6` and `9 at 6` all give T19.
- Seen: `B[aa]`, at Figure 1's move 2 in the other corner, and exit code 0.
- Likewise, the first grid alone under `Figure 1 (101-105)`, with `105 at 2`, gives "Black 105 refers to move 2, whose point isn't known".

**4. A footnote isn't played if the sentence before it ends inside quotes.** Under the grid of bug 2, put `She said "Black 3 was bad." / 5 at 2`.
- Right: Black 5 is played, as it is if the stop is outside the quotes. The sentence has ended, and the footnote is a line of its own.
- Seen: no Black 5, and exit code 1, with `"5 at 2" wasn't read as a footnote. Reword it`.

**5. A tab in a heading, or a right-to-left mark in commentary, is garbled in the record.** Use the heading `Figure 1`, a tab and `(1-3)`, over the first grid of bug 1. Or, with `--commentary`, put U+200F in a sentence, as Hebrew text often does.
- Right: the caption has a tab or a space, and the sentence reads as it was printed (rule 8).
- Seen: each becomes U+FFFD, the sign for an unreadable character, and the exit code is 0.

### Gaps for the owner to decide
These follow from README.md or NOTES.md, but could hurt. Each was seen with exit code 0, unless it says otherwise.

- **A suggested move can be played in the game,** despite rule 7. Under a figure of four moves with no range, `Black 5 at a / (the vital point) would have killed.` plays a Black 5, though it doesn't on one line. So do `She could have tried... 5 at a.` and `What if she plays on? Black 5 at a.`
- **A variation that keeps the game's numbers can join the game.** It does under `Reference Diagram 1`, and under `**Diagram 1**` after `**Figure 1**`. It does under `Variation 1` too, if that line doesn't open its paragraph and a paragraph of prose comes before the grid.
- **`--game-only` can cut the game short,** and then only the word "variation" in the report shows it. `Figure 2 (4-5) / White chose this over Diagram 1, a variation.` is dropped. So is `## Figure 2 (4-5)`, if its stones count from 1.
- **A remark in a heading can swap the colors.** Under `Figure 2 (4-5) / Next time, Black to play, we see the ko.`, Black moves twice running.
- **With both options, a remark directly under a variation's name is lost,** since it's part of the caption: `Diagram 1 / White 1 would be severe.` README.md says that no sentence is lost, and its limits don't name this case.
- **Captions printed under their grids go to the next grid.** The grid above `Diagram 1` is then Figure 1, and its moves join the game.
- **A line of dashes that touches a crop is a board's edge.** An underlined `Figure 1`, over a 4x4 crop of a bottom corner, makes the board 4x4. A five-player crosstable after a cropped figure makes it 5x5, though the table is reported as left out (exit code 1).
- **Some moves are passed over as commentary.** So it is with a grid's last row after a blank line, if there's no range, and with a whole figure drawn in `●` and `○`, if its heading doesn't open its paragraph.
- **A paragraph such as `Diagram 1, below, is better.` cuts off the footnotes under it.** It's reported as a heading with no grid (exit code 1), but the lost move isn't mentioned.

## 2027-01-09, at 1c770d3
The code is as it was at the review above, so its bugs are still open. This one looked elsewhere.

### Tried
- By hand: forks in the main line, problems and handicap games, who plays first, the board's size, text that touches a grid, wrapped footnotes, odd names, bad arguments, and output that can't be written.
- 1,500 random games from a separate generator, with nested variations, crops, coordinates, handicaps, passes and overlapping figures. 4,605 diagrams had several fits, and each of the 49,363 listed choices was copied into its heading. Every one attached its diagram, the true position was always listed, and with it every tree came back exactly.
- A game of 300 moves with 1,000 variations and 100 crops that fit nowhere took 3 seconds. A line of 20,000 numbers took 4.

### Bugs, worst first
The rules are those of NOTES.md. A "/" is a line break.

**1. A grid's last row is dropped, with no warning, if it has a note in the margin or a misprint of two letters.**

    Figure 1
    +--------
    | 2 1 . .
    | 3 4 . .   Black: Ann Lee

- Right: moves 1-4 (rule 3), or else the grid is reported as unreadable, as it is if the note is just `Ann`.
- Seen: `main line, moves 1-2`, and exit code 0.
- The rows `| 1 2 3 4 / | 5 6 7 8 / | 9 10 ll 12`, with 11 scanned as `ll`, likewise give moves 1-8.
- A range doesn't always help. Under `Figure 1 (1-3)`, the rows `| . 1 2 3 / | X O . .   White resigned soon after this move` lose both opening stones, with exit code 0.

**2. At a fork in the opening position, the first Diagram is always the game, and its rival isn't reported.**

    Diagram 1: Black to play
    +--------
    | . . . .
    | . X O .

    Diagram 2: Failure
    +--------
    | . . 1 .
    | . X O .

    Diagram 3: Solution
    +--------
    | . . 2 .
    | . X O 1

    Diagram 4
    +--------
    | . 3 O .
    | . X O X

- Right: Diagrams 3 and 4 are the main line, since NOTES.md gives a fork to "the diagram with the longest chain after it". Without Diagram 4, Diagram 3 loses only by being printed later, so it's reported. README.md warns that such a variation should be marked, but both rules do work at a later fork, as when Diagram 1 plays its two stones as moves 1 and 2, and the others number on.
- Seen: Diagram 2 is the main line, and the exit code is 0, with or without Diagram 4. With `--game-only`, the record has just the failure.

**3. A variation's footnote is played in the game, with no warning, if it's under a title that ends in a stop.**

    Figure 1
    +--------
    | . . 1 . .
    | . . 2 . .
    | . 3 . . .

    Variation II.
    4 at A19
    +--------
    | . . X 1 .
    | . . O 2 .
    | . X . 3 .

- Right: the game has three moves (rule 6). The footnote is the variation's, as it is under `Variation 2.`, or it's reported, as it is under `Variation II` with no stop.
- Seen: `Figure 1 (line 1): main line, moves 1-4`, and exit code 0. The game gains `W[aa]`, even with `--game-only`, and the variation loses it.

**4. A footnote that wraps between its number and its target isn't played, and may not be reported.** Under the grid of bug 1, without its note, put `White 6 at C19 and Black 5 / at 2.`
- Right: moves 5 and 6 are played, as they are if it's on one line (rule 3). README.md says that a footnote is "a sentence or a line of its own".
- Seen: `main line, moves 1-4`, and exit code 0.
- `Black wins by resignation (5 at / 2).` also gives exit code 0, though NOTES.md promises a report, and there's one if it doesn't wrap.
- `5 at 2, 6 at / C19.` and `5 at 2, 6, / 7 elsewhere.` lose all their moves too, but are reported. A long ko's list is likely to wrap so.

**5. `(Variation A)` marks nothing after a name such as `Figure 2.1a`.** In bug 3, take out the footnote, and make the title `Figure 2.1a (Variation A)`.
- Right: it's a variation, by README.md, as it is after `Figure 2.1` or `Figure 2a`.
- Seen: `Figure 2.1A (line 7): main line, moves 1-3`, and exit code 0. So too after `Figure 2-1a`, `Figure 2/3` and `Figure 2'`.
- Likewise, `5 at 2` on the line under `Figure 2.1a` isn't played. That's reported.

**6. A line of prose that touches a grid is taken for a row, and there's no record.** Over the grid of bug 1, without its note, put `Figure 1: The club final of / 2026.`
- Right: moves 1-4, as when the heading is on one line. README.md lets a heading wrap.
- Seen: `this row and the one above differ in length`, and exit code 2. A later figure is left out instead.
- The same happens with `Komi is / 6.5.` or a date such as `9.1.2027` in the heading, and with `Well . . . why?` under the grid.
- Away from any grid, the paragraph `White thought . . . and . . . / then . . . resigned.` is reported as an unreadable Grid 2, and `--commentary` loses it (rule 8).

### Gaps for the owner to decide
These follow from README.md or NOTES.md, but could hurt. Each was seen with exit code 0, unless it says otherwise.

- **`White to play and live` gives Black the first move,** though it's the usual caption of a problem.
- **A first move that's given in words is lost, and the colors can swap.** After Diagram 1 of bug 2, a grid of stones 2 and 3 with `Black 1 plays elsewhere.` has no move 1, and Black plays 2. Only a lost last move is looked for, unless there's a range.
- **After an opening position with no moves, a diagram's numbers aren't checked.** If Figure 2 has Black 51, a `Diagram 1 (52-53)` that forgets to draw that stone is attached at the start, and Black plays 52.
- **A diagram above the game can swap all of its colors.** After `Variation 1: White first` on an empty corner, White plays move 1 of Figure 1.
- **`Figure 2: Variation A` can join the game.** So can `Figure 1, Variation A`, `Figure 2 (moves 4-5, Variation A)` and `Figure 2 (Variation 2-1)`.
- **A date can add a move or take one away,** despite rule 7. Under the figure of bug 4, `We meet again on Feb. 5 at 2.` plays a Black 5. With `Feb. 3 at 7.`, Black 3 isn't played (exit code 1).
- **A footnote can't name an earlier diagram's stone as it's printed.** If `Figure 2 (5-8)` counts from 1, then `2 below 3` in a variation under it goes by Figure 1's move 3. Yet under `(151-153)` with stones 51 and 52, `53 below 48` goes by move 148, and not by move 48.
- **A figure that drops its tens has its halves swapped.** Under `(6-15)`, the stones `6 7 8 9 0 1 2 3 4 5` are played from the 1.
- **A move that's given twice at the same point isn't played.** `Black 3 at B17.`, under a grid that has its 3 there, is reported as "given in more than one place" (exit code 1).
- **`--size` overrules the diagrams,** though README.md and `--help` say that it's for when they don't show the size. `--size 19 examples/club.txt` gives no record (exit code 2).
