# Reviews

## 2027-01-08, at eb72180

### Tried
- By hand: footnotes in many styles, numbers under a range, wrapped headings and commentary, prose and tables that resemble diagrams, the same newsletter twice, CRLF, odd Unicode and huge numbers.
- 1,000 random legal games from a separate generator, on boards of 5 to 19 lines, and one of 2,974 moves on 52x52. They were numbered in full, from 1 or with dropped hundreds. Every move and remark came back in its place.
- 20,000 damaged newsletters. None crashed, the options never changed the report or the exit code, and `--game-only` always gave the main line.
- Headings and commentary of 20,000 lines, and 8,000 figures. Each took under a second.

### Bugs, worst first
The rules are those of NOTES.md. A "/" is a line break.

**1. A variation is passed off as the game, with no warning, if a remark under its title has a Figure's name at the start of a line.**

    Figure 1
    +----------
    | . . 1 . .
    | . . 2 . .
    | . 3 . . .

    Variation II
    This carries on from
    Figure 1.
    +----------
    | . . X 1 .
    | . . O 2 .
    | . X . . .

- Right: the game has three moves, and the second grid is a variation, or is left out and reported (rule 6). NOTES.md gives "Variation II" as a title that marks a variation, and it does if the remark is on one line.
- Seen: `Figure 1#2 (line 9): main line, moves 1-2`, and exit code 0. The game gains `W[da]` and `B[db]`, even with `--game-only`.
- The same happens under `**Diagram 1** / What might have followed / Figure 1.`, `Variation: what might have followed / Figure 1.` and `Variation II / Figure 1 ended too soon.` With no title, `White could still / figure a way out:` joins the game as "Figure A".

**2. A last move is lost, with no warning, if its footnote is in square brackets or has a mark against its number.**

    Figure 1
    +--------
    | 2 1 . .
    | 3 4 . .
    [5 at 2]

- Right: Black 5 is played at A19 (rule 3), as it is for `(5 at 2)` there, or `[5 at 2]` in the heading. At the least it's reported, as NOTES.md promises for what looks like a footnote for the move after the last, and as `* 5 at 2` is.
- Seen: `main line, moves 1-4`, no Black 5, and exit code 0. With a range in the heading, the move is reported as missing.
- The same happens with `[Black 5 at 2]`, `*5 at 2`, `†5 at 2`, `*5 at 2*`, `_5 at 2_`, `Ko—5 at 2`, and `5 at 2` with thin spaces (U+2009).

**3. A footnote that gives its move in full, and its target as the grid prints it, is played at the wrong point with no warning.**

    Figure 1 (1-4)
    +--------
    | 2 1 . .
    | 3 4 . .

    Figure 2 (5-9)
    --------+
    . . 1 2 |
    . . 4 3 |
    9 at 2

- Right: Black 9 is at T19, `B[sa]`, where this figure prints its 2, or else the footnote is reported. README.md lets a footnote name an earlier diagram's move only "by a number that can't be one of this diagram's". `5 at 2`, `5 at 6` and `9 at 6` all give T19.
- Seen: `B[aa]`, at Figure 1's move 2 in the other corner, and exit code 0.
- Likewise, the first grid alone under `Figure 1 (101-105)`, with `105 at 2`, gives "Black 105 refers to move 2, whose point isn't known".

**4. A footnote isn't played if the sentence before it ends inside quotes.** Under the grid of bug 2, put `She said "Black 3 was bad." / 5 at 2`.
- Right: Black 5 is played, as it is if the stop is outside the quotes. The sentence has ended, and the footnote is a line of its own.
- Seen: no Black 5, and exit code 1, with `"5 at 2" wasn't read as a footnote. Reword it`.

**5. A tab in a heading, or a right-to-left mark in commentary, is garbled in the record.** Use the heading `Figure 1`, a tab and `(1-3)`, over the first grid of bug 1. Or, with `--commentary`, put U+200F in a sentence, as Hebrew text often does.
- Right: the caption has a tab or a space, and the sentence reads as it was printed (rule 8).
- Seen: each becomes U+FFFD, the sign for an unreadable character, and the exit code is 0.

### Gaps for the owner to decide
These follow from README.md or NOTES.md, but could hurt. Each was seen with exit code 0, unless it says otherwise.

- **A suggested move can be played in the game,** despite rule 7. Under a figure of four moves with no range, `Black 5 at a / (the vital point) would have killed.` plays a Black 5, though it doesn't on one line. So do `She could have tried... 5 at a.` and `What if she plays on? Black 5 at a.`
- **A variation that keeps the game's numbers can join the game.** It does under `Reference Diagram 1`, and under `**Diagram 1**` after `**Figure 1**`. It does under `Variation 1` too, if that line doesn't open its paragraph and a paragraph of prose comes before the grid.
- **`--game-only` can cut the game short,** and then only the word "variation" in the report shows it. `Figure 2 (4-5) / White chose this over Diagram 1, a variation.` is dropped. So is `## Figure 2 (4-5)`, if its stones count from 1.
- **A remark in a heading can swap the colors.** Under `Figure 2 (4-5) / Next time, Black to play, we see the ko.`, Black moves twice running.
- **With both options, a remark directly under a variation's name is lost,** since it's part of the caption: `Diagram 1 / White 1 would be severe.` README.md says that no sentence is lost, and its limits don't name this case.
- **Captions printed under their grids go to the next grid.** The grid above `Diagram 1` is then Figure 1, and its moves join the game.
- **A line of dashes that touches a crop is a board's edge.** An underlined `Figure 1`, over a 4x4 crop of a bottom corner, makes the board 4x4. A five-player crosstable after a cropped figure makes it 5x5, though the table is reported as left out (exit code 1).
- **Some moves are passed over as commentary.** So it is with a grid's last row after a blank line, if there's no range, and with a whole figure drawn in `●` and `○`, if its heading doesn't open its paragraph.
- **A paragraph such as `Diagram 1, below, is better.` cuts off the footnotes under it.** It's reported as a heading with no grid (exit code 1), but the lost move isn't mentioned.
