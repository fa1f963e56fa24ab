# kifu

Club newsletters print games of Go as text diagrams with numbered stones. `kifu` turns those diagrams into one game record in SGF, the format that Go programs open. It places each diagram on the board, replays its moves and captures, and finds the position that it continues. Side variations become branches of the record, and impossible moves are listed for the editor.

## An example

The file examples/corner.txt has five moves of a game, and a variation. Its footnote says that Black 5 is played where White 2 was.

    Figure 1
    +--------
    | 2 1 . .
    | 3 4 . .
    5 at 2

    Black 3 captures White 2.

    Diagram 1: Another way
    +--------
    | O X . .
    | . 1 2 .

Build the program, and run it on that file.

    stet build
    tmp/main examples/corner.txt > game.sgf

The record goes to standard output. It forks after move 2, and the game is the first branch.

    (;FF[4]GM[1]CA[UTF-8]SZ[19]
    ;B[ba]C[Figure 1]
    ;W[aa]
    (;B[ab]
    ;W[bb]
    ;B[aa])
    (;B[bb]MN[1]C[Diagram 1: Another way]
    ;W[cb]))

The report goes to standard error. It says where each diagram went, and would mark any problem with `!`.

    Figure 1 (line 1): main line, moves 1-5, from the start
    Diagram 1 (line 9): variation, moves 1-2, after move 2 of Figure 1

The text has to be UTF-8, and is read from standard input if you name no file. The exit code is 0 if the report has no problems, 1 if it has some, 2 if there's no record, and 3 if the record couldn't be written. There are three options, which can be combined.
- `--commentary` puts each sentence of the surrounding text on the move that it's about.
- `--game-only` leaves the variations out, for an archive that refuses branches.
- `--size N` sets the board's size, and overrules the diagrams. Without it, the size is what they show, or else 19.

## What's proved and what's tested

Reading the text and writing the SGF are only tested. The proofs cover the steps between, and start from the grids, headings, footnotes and named moves as they were read. So a misread text can still give a wrong record, and [Limits](#limits) lists the known ways. The proofs don't rule out a crash.

These things are proved for every input.
- **Each diagram goes where it fits.** After the first, a diagram is attached only to a position that has all of its unnumbered stones and empty points. Every position and place that its numbers, heading, edges and coordinates allow is considered. If several fit equally well, none is chosen, and the report gets a line for each. Attaching a diagram changes no earlier move.
- **No move is lost, repeated or invented.** A diagram's branch has the moves of its stones and footnotes, in order, at the points that they give, with colors that alternate by number. A number is marked as missing, or as given twice, only if it is. Under a range, every move falls in the range, and each number is read as printed, shifted by hundreds or counted from the first move.
- **The rules of Go are kept.** A move removes exactly the opposing groups whose last liberty it takes. It's refused exactly when it's off the board, on an occupied point, suicide or an immediate ko recapture, and then it changes nothing.
- **The game is one unbroken line.** It comes from a chain of diagrams that has no Variation, and no Diagram that's printed after a Figure with moves. It's the record's first branch, and with `--game-only` the only one.
- **Problems are counted.** Each impossible move, each diagram that's left out and each Figure that leaves the game counts as a problem in the report.
- **A sentence's move is the one that it names.** The move that's found has that number, in full or as its diagram counts. It isn't the other player's, and is in the named diagram if there is one. With `--game-only`, no commentary is left on a dropped move.

These things are only tested.
- The tests check the choices: the board's size, who plays first when no heading says, which reading of a range is taken, which diagram wins at a fork, and most of the search for a sentence's move.
- They check that every sentence reaches the record once and word for word, and which captions and marks are kept.
- They check the report's words, the exit code, and that `--commentary` and `--game-only` change neither.

The tests also print random games as newsletters, on boards from 5x5 to 19x19, and compare the record and the report with slow models. `stet prove` and `stet test --scripts` run all the checks.

## Writing diagrams

A diagram is a grid, with an optional heading above it and footnotes below. Diagrams go one under another, and may have prose between them. examples/club.txt is a longer sample. NOTES.md has the finer rules, and [Limits](#limits) has the exceptions.

### The grid

A grid has spaces between its points.

| Write | For |
|-|-|
| `X` `O`, or `x` `o` | a black or a white stone that's there before the diagram's first move |
| `.` `,` `+` | an empty point |
| `1` `2` … `123` | a move. `0` means 10, in a footnote too |
| other small letters, and `C` `S` `T` `M` | a marked empty point |
| `B` `#` `Y` `Z`, and `W` `@` `Q` `P` | a marked black stone, and a marked white one |
| `\|` and `---` | the board's edges |

A cropped grid is placed by its edges, by column letters (with no I) and row numbers, or else by its stones. The first diagram's unnumbered stones are the opening position, so it needs edges or coordinates unless it's the whole board.

### Footnotes

A footnote is a sentence or a line of its own, such as `7 at 1`, `8, 14 at 2`, `9 at a`, `9 at C3`, `9 left of 4` (or right of, above, below) or `9 passes`. It may wrap, and may be in round or square brackets. A question gives no footnote, and nor does a sentence with other words, such as `8 at a is better`.

A footnote may name a move from an earlier diagram of its branch, by a full number that can't be one of this diagram's.

### The heading

A heading begins with Figure, Diagram or Variation (or Fig., Dia., Var.) and a number or a letter, and may wrap. Figures are the game, and Diagrams that follow one are variations. Each of these clauses counts if it's set apart by brackets, a dash or one of `, ; : . ! ?`. Brackets are the safest.

| Clause | Meaning |
|-|-|
| `(101-150)` | The range of moves that it has |
| `White first`, `Black to play` | Who starts, if it's not the player whose turn it is |
| `variation`, or `Variation A` on the first line before any remark | It isn't the game |
| `after move 12 of Figure 1`, `after move 12`, `after Figure 1`, `from the start` | The position that it continues. Its stones still have to match |

An `after move 12` that names no diagram doesn't count beside a remark, as in `After move 12, Black lives`. If two clauses disagree, one in brackets wins. If that doesn't settle it, the diagram is reported and left out. A heading may also have footnotes, in brackets or in a sentence with only the name and clauses, as in `Figure 1: The ko (5 at 2)`.

### Numbers under a range

With a range, stones may count from 1 or drop their hundreds. The numbers are read in this order.
1. If counting from the first move and restoring hundreds both give every move once, and they disagree, the diagram can't be read. That's so of 1 to 100 under `(51-150)`. Write the last move's number in full if hundreds were dropped, or else take the range out.
2. The stones are tried all as printed, then all with the first move's hundreds added, and then all counted from the first move.
3. If that leaves a move outside the range, each number is read by itself. One in the range stands for itself, and any other for the move that's a whole number of hundreds greater. So `98 99 100 1 2` under `(98-102)` are moves 98 to 102. The diagram can't be read if a move's own number has no such move, or if any number has several.

A footnote's target that's outside the range, and is printed on the grid, always means that stone. So under `(5-9)`, with stones 1 to 4, `9 at 2` and `5 at 2` are the same.

## The report

A diagram that fits several positions is left out until you copy one into its heading.

    Diagram 2 (line 5): left out
      ! Several positions fit. To choose, put one of these in its heading:
          (after move 2 of Diagram 1)
          (after move 3 of Diagram 1)

One that fits none is compared with the nearest. Moves are listed if they're impossible, missing or given twice, and they stay in the record as "Not played" comments, unless `--game-only` drops their variation.

## Commentary

With `--commentary`, the text outside headings, grids and footnotes goes into the record. A sentence goes by the first move that it names, as `Black 11`, `White 12` or `move 12`.
- The move is looked for in the diagram above the sentence, then in the last main-line Figure above it, and last in the whole game. `Black 1 in Diagram 2` is looked for only there.
- If no move is found, the sentence goes with the one before it in its paragraph, or else on the last move of the diagram above.
- Text above the first diagram goes on the root node. So does text under a diagram that's left out, which begins as in `Diagram 2 (left out): `.

The move also shows the marks of the diagram in which it was found. Small letters become labels, `C B W` circles, `S # @` squares, `T Y Q` triangles and `M Z P` crosses.

With `--game-only` too, a sentence whose move is dropped goes where its variation leaves the game, without marks, and begins as in `Diagram 1 (variation): `. But a remark in a variation's heading is lost with its caption.

## Limits

### A wrong record with no warning

**A variation can join the game.** Most of these are avoided by a plain heading such as `Variation 2`, directly above the grid.
- Titles such as `Variation II`, `**Diagram 1**` and `Reference Diagram 1` aren't headings, and don't always mark a variation. Nor does `Variation 1` if it ends a paragraph, and more prose comes before the grid.
- Under such a title, a line that begins with a Figure's name, or even `figure a way out`, is taken for the heading. A footnote under `Variation II.` goes to the diagram above.
- A caption that's printed under its grid goes to the next grid.
- A Variation's name marks nothing after commentary (`Figure 2: The ko, Variation A`), below the first line, or with a number such as `II` or `2-1`. Add `(variation)`.
- A Diagram can be the game if no Figure above it has moves. At a fork in the opening position, the first Diagram wins, whatever the chains' lengths. Add `(variation)` to the others.

**A figure can drop out of the game,** and `--game-only` then cuts the game short.
- A remark in its heading can mark it, as in `Figure 2: Variation A, which she rejected, was safer` or `White chose this over Diagram 1, a variation`. Put remarks under the grid.
- `## Figure 2` isn't a heading, so its grid is a variation if its stones count from 1.

**A move can be added or lost.** A range in the heading shows most of these up.
- Prose that looks like a footnote is played, as in `She could have tried... 5 at a.`, `What if she plays on? Black 5 at a.` and `We meet on Feb. 5 at 2.` So is `Black 5 at a` at the end of a line, if the next begins with a bracket.
- In a heading, brackets that footnotes fill are played if they're on the first line or have a line to themselves. So is the footnote in `After move 4, Black 5 at b`, which also chooses that position.
- A first move in other words, such as `Black 1 plays elsewhere`, is lost, and the colors can swap. Write `1 elsewhere`.
- A row can be dropped if it has two misprints, follows a blank line, or is the first row and has a long note. So can a last row with a note or a misprint and no `|` edge, such as `5 6 7 8   White passes` or `5 ll`.
- A figure that's drawn in `●` and `○` is passed over, unless its heading opens a paragraph. Use `X` and `O`.

**A move can have the wrong point, order or color.**
- A footnote can't name an earlier diagram's stone as it's printed. If `Figure 2 (5-8)` counts from 1, `2 below 3` in a later diagram goes by Figure 1's move 3, so write `2 below 7`. Yet under `(151-153)` with stones 51 and 52, `53 below 48` goes by move 148. A coordinate is always safe.
- A figure that drops its tens, as `6 7 8 9 0 1 2 3 4 5` does under `(6-15)`, has its halves swapped. Print the numbers in full.
- `White to play and live` doesn't say who starts, but a remark such as `Next time, Black to play, we see the ko` does. `Variation 1: White first` above the game can swap the game's colors too. Put `(White first)` or `(Black first)` in the figure's heading.
- Below a heading's first line, a range or a position needs punctuation after it, and a clause that opens a line needs it before. Use brackets.
- After an opening position with no moves, a diagram's numbers aren't checked, so one that forgets a stone can be attached at the start. Add a clause such as `(after move 51)`.
- A fit that puts a number over a stone, or has a player move twice running, isn't listed if a plainer one exists. Choose the position in the heading.
- A line of dashes that touches a crop is the board's edge, so underlining a heading can shrink the board. Put a blank line under it.

**Commentary can go on the wrong move.** Naming the diagram right after the move, as in `Black 3 in Figure 1`, settles most of these.
- Only the first move counts, so `Unlike Black 3, White 4 is calm` goes on Black 3.
- The diagram above wins, even for a sentence that's about the game or leads into the next diagram. The name doesn't count in `In Diagram 2, Black 1 lives`.
- Under a variation of four moves, the game's Black 5 isn't found, but an imagined White 6 goes on the game's.
- `B11`, `moves 11-15` and `Black 11 points at the cut` name no move, but `gives Black 15 more points` and `the Black 3-4 point` do.
- A stop ends a sentence even in `Mr. Lee`, so the halves can go on different moves.

**Commentary can be lost or changed.**
- A remark in a heading's paragraph is part of the caption. It's lost if the diagram is left out, or is a variation and `--game-only` is given. Put it under the grid.
- A tab in a heading, or a right-to-left mark in commentary, becomes `�`. Use a space, or take the mark out.
- A table that isn't taken for a grid is run into one line.
- A remark on the game's move, under a variation, doesn't bring the variation's letters.

### Problems that are reported

- A footnote isn't played if a mark touches it, as in `*5 at 2` or `5@2`. Nor is it if the sentence above it ends inside quotes, so put a blank line between them.
- `Figure 1. 5 May 2026`, over four moves, gets the warning about a footnote. Write `Played 5 May 2026`, or give a range.
- A diagram whose moves are all footnotes can't count from 1 under a range, unless that only drops its hundreds. Give the numbers in full.
- A move that's given twice isn't played, even if both give the same point, or one is a date such as `Feb. 3 at 7`. Reword the sentence.
- A line such as `Black 45, White 38` runs on into a footnote under it, and its numbers are taken for moves. End it with a stop.
- A figure of 100 moves that drops its hundreds, and has a move missing or given twice, has its halves swapped. Only that move is listed, and mending it mends the order.
- A paragraph such as `Diagram 1, below, is better.` is taken for a heading with no grid. Its first line is lost, and so are any footnotes under it, which the report doesn't mention. Begin it with another word.
- Prose that touches a grid can be taken for a row, as `2026.`, `9.1.2027` and `Well . . . why?` are, and then the diagram can't be read. Put a blank line between them. Two lines with spaced dots are taken for a grid anywhere, and are lost as commentary, so write `...`.
- A table of results can be taken for a diagram. It can then change the board's size, which `--size` prevents, or be taken for the opening, or mean that there's no record. Take it out. One that can't be read or placed is just skipped, if it has no heading and the first Figure comes next.
- `--size` overrules the diagrams, though `--help` says that it's for when they don't show the size. If the first diagram doesn't fit that size, there's no record.
- The program crashes, with exit code 101, if a Variation's name in a heading runs into another that wraps, as `Variation 1Variation` does above `B: Ko`. Put a space between them.
