# kifu

Recovers a game of Go from a newsletter's numbered text diagrams. It places each diagram on the board, replays its moves and captures, and finds the position that it continues.

    stet build
    tmp/main examples/club.txt > game.sgf

Standard output gets one branching record in SGF, the usual format for Go programs. Standard error gets a report for the editor:

    Figure 1 (line 3): main line, moves 1-12, from the start
    Diagram 1 (line 20): variation, moves 1-3, after move 10 of Figure 1
    Figure 2 (line 29): main line, moves 13-18, after move 12 of Figure 1

With `--commentary`, the record also has the text around the diagrams, with each sentence on its move. With `--game-only`, it has just the game, and no branches.

The text has to be UTF-8. With no file, it reads standard input. If no diagram shows the board's size, it's 19, or what `--size N` says. The exit code is 0 if all is well, 1 if the report lists problems (marked `!`), 2 if there's no record, and 3 if it couldn't be written.

## Diagrams

A diagram is a grid, with an optional heading above it and footnotes below. Diagrams go one under another, and may have prose between them.

    Figure 1 (1-5)
    +--------
    | 2 1 . .
    | 3 4 . .
    5 at 2

**The grid** has spaces between its points.

| Write | For |
|-|-|
| `X` `O`, or `x` `o` | a black or a white stone that's there before the diagram's first move |
| `.` `,` `+` | an empty point |
| `1` `2` … `123` | a move. `0` means 10, in a footnote too |
| other small letters, and `C` `S` `T` `M` | a marked empty point |
| `B` `#` `Y` `Z`, and `W` `@` `Q` `P` | a marked black stone, and a marked white one |
| `\|` and `---` | the board's edges |

A line directly under a row is a row too, if it begins with as many points and edges as that row has, of which one may be misprinted. With a misprint, or a note after it, the diagram can't be read, and the report gives that line. The exceptions that keep footnotes and prose from being rows are under Limits.

A cropped grid is placed by its edges, by column letters (with no I) and row numbers, or else by its stones. The first diagram's unnumbered stones are the opening position, so it needs edges or coordinates unless it's the whole board.

A table of results, or a contents list with dot leaders, can look like a grid. If all that comes before the first Figure is grids with no heading that can't be read or placed, each is reported as left out, and the record begins at that Figure.

**A footnote** is a sentence or a line of its own, such as `7 at 1`, `8, 14 at 2`, `9 at a`, `9 at C3`, `9 left of 4` (or right of, above, below) or `9 passes`. It may name a move from an earlier diagram of its branch, by a number that can't be one of this diagram's. A target that's outside the heading's range, and is printed on the grid, means that stone. So under `(5-9)`, with stones 1 to 4, `9 at 2` and `5 at 2` are the same. A question or a sentence that has any commentary gives no footnote, and neither a comma nor a semicolon ends a sentence. A line that stops in the middle of a footnote runs on to the next line of its paragraph, and the sentence is read as if it were on one line.

Under a grid, a footnote may be in round or square brackets, and may have thin spaces. One that any other mark touches, as in `*5 at 2`, `Ko—5 at 2` or `5@2`, isn't played. It's reported if its move would follow the diagram's last, or as a missing move if it leaves a gap in the numbers or the range.

**A heading** begins with Figure, Diagram or Variation (or Fig., Dia., Var.) and a number or a letter. Each of these clauses counts if it's set apart by brackets, a dash or one of `, ; : . ! ?`. The end of the first line closes a clause too, unless the next line begins with a small letter. `Variation` also counts if it's alone on the line under that one.

| Clause | Meaning |
|-|-|
| `(101-150)` | The moves that it has. Its stones may count from 1, or drop their hundreds (see below) |
| `White first`, `Black to play` | Who starts, if it's not the player whose turn it is |
| `variation` | It isn't the game |
| `after move 12 of Figure 1`, `after move 12`, `after Figure 1`, `from the start` | The position that it continues. Its stones still have to match |

On the first line, a Variation's name counts as `variation` if it's set apart as any clause is, and no commentary comes before it. So `Figure 2: Variation A` and `Figure 2 (moves 4-5, Variation A)` aren't the game, though they're still named Figure 2. `Figure 2: Variation A was safer`, `Figure 2: Ko (Variation A)` and `(see Variation A)` mark nothing.

An `after move 12` that names no diagram counts only if there's no commentary in its sentence, or in its pair of brackets, or on a first line that's closed. So `After move 12, Black lives` chooses nothing.

If two clauses disagree, one in brackets wins. If that doesn't settle it, the diagram is reported and left out.

A heading may wrap onto more lines. Footnotes in it count if they fill a pair of brackets, as in `Figure 1: The ko (5 at 2)`, or if their sentence has nothing else but the name and those clauses, as with `5 at 2` on the line under `Figure 1`. But below the first line, brackets are commentary too if commentary shares both their sentence and their line, as in `If White 4 at a (5 at b), she lives`.

Several lines in the paragraph above a grid may begin with a diagram's name. A name is *set apart* if it's alone on its line, or followed by punctuation.
- If just one is set apart, the heading begins there and runs on to the grid.
- If two or more are, the text can't settle it. The grid is left out under the first of those names, and the report gives their lines. Rewrap the text, or put a blank line above the real heading.
- If none is, the heading begins at the last of them.

The grid is also left out and reported if the heading would begin in mid-sentence, and an earlier line of its paragraph begins with a name, as when `Variation 1 shows the end of` wraps onto `Figure 1, as it might have gone`.

**Dropped hundreds** need a range. Under `(51-150)`, 1 to 100 could count from move 51, or 1 to 50 could be moves 101 to 150. If both readings give every move of the range once, and they disagree, the diagram can't be read. Write the last move's number in full if hundreds were dropped, or else take the range out.

Otherwise the stones are first tried all as printed, then all with the first move's hundreds added, and then all counted from the first move. If that leaves a move outside the range, each number on the grid and on both sides of a footnote is read by itself:
- A number in the range stands for itself. Any other stands for the move in the range that's a whole number of hundreds greater, so `98 99 100 1 2` under `(98-102)` are moves 98 to 102.
- A footnote's target with no such move is an earlier move, and needs its full number: under `(198-202)`, write `1 at 196` and not `1 at 96`.
- The diagram can't be read if a move's own number has no such move, or if any number has several, as 1 does under `(99-201)`.
- Move 200 may be printed as `100`, but not as `0` or `00`, which mean 10.

## Commentary

`--commentary` carries all the text outside headings, grids and footnotes into the record. It changes no move or branch, nor the report or the exit code.

**A sentence goes by the first move that it names,** as `Black 11`, `White 12` or `move 12`, with or without a capital. `Black 15 points` isn't a move.
- The move is looked for in the diagram above the sentence, then in the last main-line Figure above it, and last in the whole game, if just one move there has that number. A move of the other color is passed over. An impossible move is found like any other.
- In a diagram, the number is tried as it's printed, and then in full. Under `(101-103)` with stones 1 to 3, `White 2` and `White 102` are one move.
- Under a variation, the number after its last isn't found, since `Black 5 at b` just carries the variation on.
- `Black 1 in Diagram 2`, or `of Dia. 2`, is looked for only in that diagram, above or below. It isn't found if the diagram is left out, or several share the name.
- A sentence that names no move, or whose move isn't found, goes with the one before it in its paragraph. If there's none, it goes on the last move of the diagram above, or on the position of one that has no moves.

Text above the record's first diagram goes on the root node. So does text under a later diagram that's left out, where each paragraph begins as in `Diagram 2 (left out): `.

Commentary follows a node's captions and faults, in the order printed, with one line for each paragraph. The node also shows the marks of each diagram through which a sentence reached it. Where two mark one point, the one printed first wins.

| Marks | In the record |
|-|-|
| small letters | labels, `LB` |
| `C` `B` `W` | circles, `CR` |
| `S` `#` `@` | squares, `SQ` |
| `T` `Y` `Q` | triangles, `TR` |
| `M` `Z` `P` | crosses, `MA` |

## Just the game

`--game-only` writes a record with no branches, for an archive that refuses them. It can be given with any other option. Variations are still read and checked, so the report and the exit code are the same.
- The record is the root and then the main line, in one pair of round brackets. If the game has no moves, it's just the root.
- The opening position is unchanged, and the game's moves keep their numbers, their captions and their "Not played" comments.
- A variation's moves are dropped, apart from those that it shares with the game. So is "The game's moves end here."
- A diagram that the report calls a variation loses its caption, even on a move of the game. One that it calls main line keeps it, and so does one with no moves whose position is the game's.

With `--commentary` too, no sentence is lost. One whose move is dropped goes on the last move that its variation shares with the game, or on the root if there's none. It brings no marks, and its line begins with the name of the diagram that it went by:

    ;W[cc]C[Diagram 1 (variation): Black 1 aims at a.]

So a paragraph can give one node several lines, if it turns from one variation to another or to the game. A sentence whose move is the game's stays there as it is, with its marks, even if it was printed under a variation.

## What the editor is told

A diagram that fits several positions is left out until you copy one into its heading:

    Diagram 2 (line 5): left out
      ! Several positions fit. To choose, put one of these in its heading:
          (after move 2 of Diagram 1)
          (after move 3 of Diagram 1)

One that fits none is compared with the nearest. Moves are listed if they're on an occupied point, off the board, suicide, an immediate ko recapture, missing or given twice. They stay in the record as comments, unless `--game-only` drops their variation. NOTES.md has the rules for fitting and for choosing the main line.

## Limits

These can give a wrong record with no warning.
- In a newsletter with no Figures, a variation that keeps the game's numbers has to be marked, as with `(variation)`. If it begins with all the moves of the game's next diagram, it's taken for the game.
- A Variation's name marks nothing after any commentary, even a title, as in `Figure 2: The ko, Variation A`. Nor does it below the first line, or if what follows "Variation" isn't one number or letter, as in `Variation II` and `Variation 2-1`. Add `(variation)` to those.
- Commentary after the name isn't read, so `Figure 2: Variation A, which she rejected, was safer` is taken out of the game. Write `See Variation A`.
- A Diagram is the game if no Figure above it has moves. Mark it if it isn't.
- A fit that puts a number over a stone, or has a player move twice running, isn't listed if a plainer one exists.
- Below the first line, a range or a position needs punctuation after it. And the first line's end doesn't set apart what opens the next, apart from a lone `Variation`, so `Figure 2, moves 4-5` needs a comma if `White first` is under it.
- A last row with a note or a misprint can be dropped if it has no `|` edge, since it may look just like a footnote or prose. Draw an edge, or give the heading a range, which shows up any lost move. Such a line isn't a row:
  - if it begins as a footnote does, like `5 6 7 8   White passes`
  - if it has fewer than two numbers, plain stones or empty points, like `5 ll`
  - if its misprint has anything but digits, `l`, `I` and `O`, unless that's at most three characters, beside three such points. So `1 or 3` and `Moves 1 2 3` are prose
  - if its note begins with a small letter after just one space, as in `1 2 3 are joseki` and `. . . and so on`, unless it has three such points and they aren't all numbers or all dots
- A row with two misprints can be dropped too, and so can a first row with a long note, which has no row above it.
- Brackets that footnotes fill are played if they're on a heading's first line, or if a sentence wraps so that they have a line to themselves. So is the footnote in `After move 4, Black 5 at b`, which also chooses that position.

With `--commentary`, these can put a sentence on the wrong move with no warning. Naming the diagram right after the first move, as in `Black 3 in Figure 1`, settles most of them.
- Only the first move counts, so `Unlike Black 3, White 4 is calm` goes on Black 3.
- The nearest diagram wins. Under a variation that has a Black 3, a remark on the game's Black 3 goes on the variation's.
- Under a variation of four moves, the game's Black 5 isn't found. But a White 6 that's only imagined goes on the game's White 6, and so does any imagined move that the game has a number for.
- A sentence that leads into the next diagram still goes by the one above it.
- A diagram's name counts only right after the move, so not in `In Diagram 2, Black 1 lives` or `Black 1 and 3 in Diagram 2`.
- `B11`, `moves 11-15` and a bare `11` name no move, and nor does `Black 11 points at the cut`. But `gives Black 15 more points` and `the Black 3-4 point` do.
- A stop ends a sentence even in `Mr. Lee` or `go.org`, so the halves can go on different moves.

Commentary can also be missed, or have too much.
- A remark in a heading's paragraph, below the name, is part of the caption. It isn't in the record if that diagram is left out, even where it's unclear which line begins the heading. Nor is the line of a heading with no grid, as when a paragraph opens with `Figure 1: Black 3 is slow`. Both are reported.
- A sentence such as `Black 5 at b.` is a footnote, and not commentary.
- A table or a picture that isn't recognized as a grid is commentary, and is run into one line.
- A letter shows only if it's in the diagram through which the move was found, and no earlier one marks its point on that node. So a remark on the game's move, under a variation, doesn't bring the variation's letters.

These are reported.
- A figure of 100 moves that drops its hundreds, and has a move missing or given twice, is counted from its first move. Only that move is listed, and its halves are swapped until it's mended.
- Prose that touches a grid is taken for a row if it passes the tests above, as `3 1 Ann won` does under a grid of two columns with no edges. Put a blank line between them.
- A line of just moves or numbers, such as `Black 45, White 38`, runs on into a footnote under it, and its numbers are taken for moves. End it with a stop.
- A table that can be read and placed, such as a square of X's and numbers between `|` edges, is taken for a diagram. Other tables mean no record if they have a heading, or are above a first diagram that isn't a Figure.

## What's proved and what's tested

Reading the text and writing the SGF are only tested. The proofs cover what comes between: from the grids, headings and footnotes as they were read, to the order of the record's moves and brackets, and the number of problems in the report. So a row or a footnote that's missed can still lose a move, and a heading that's misread can still put a variation in the game. Nor do the proofs rule out a crash.

**Where a diagram goes**
- A later diagram is attached only to a position that has all of its unnumbered stones and empty points. The first one's are the opening position.
- Every position that its numbers or heading allow is considered, at every place that its edges and coordinates allow. A fit is passed over only if it puts a number over a stone, or has a player move twice running, and another fit doesn't.
- If one fit remains, the diagram is attached there. If several do, the record doesn't change, and the report is given one line for each.
- The record begins with the first diagram, or with a Figure that has only grids with no heading above it. That those can't be read or placed is only tested.
- Attaching a diagram changes no earlier move or board.

**Its moves**
- Its moves are those of its numbered stones and footnotes, in order, with none lost, repeated or invented. A number is marked as missing, or as given twice, only if it is.
- With no range in the heading, numbers are read as printed. With one, every move falls in it, and each number is as printed, shifted by hundreds or counted from the first move. Choosing among those readings, or refusing the diagram, is only tested. But a footnote's target that's outside the range, and is printed on the grid, always gets that stone's number, as the 2 does in `105 at 2`.
- Its branch has those moves one after another, each at the point that the grid or the footnote gives.
- A footnote whose target is outside its diagram's numbers is played by the latest move with that number on the way to the diagram. If there's none, or that move has no point, it counts as a problem and isn't played.
- Colors alternate by number, from the player that the heading names, or else whose turn it is. At the start, that's the player who opens the first diagram or the first Figure. Who that is when no heading says is only tested.

**The rules of Go**
- A move removes exactly the opposing groups whose last liberty it takes, and every board in the record is the result of its move.
- A move is refused exactly when it's off the board, on an occupied point, suicide or an immediate ko recapture, and for the right reason. An impossible move leaves the board as it was, and counts as a problem in the report.

**The main line**
- It's one line from the start, with no gap or fork. Its moves all come from a chain of diagrams that has no Variation, and no Diagram that's printed after a Figure with moves, even a Figure that's left out.
- It doesn't stop while a diagram that's allowed in the chain goes on from its last move, and from its numbers too if that isn't a Figure. The exception is a repeat, whose last move an earlier chain already has. Which diagram wins at a fork is only tested.
- A Figure that's attached, but leaves the main line, counts as a problem.
- The record's first branch has the whole main line and no other move. Without `--game-only`, every move is put in the record once, after the move that it follows.
- With `--game-only`, there's no branch, and each move of the main line comes once, in order. Which captions are kept is only tested.

**Commentary,** once a sentence's move and each diagram's printed numbers have been read
- The move that's found for a sentence has the number that it gives, in full or as its diagram counts, and isn't the other player's.
- For `Black 1 in Diagram 2`, it's found in no other diagram.
- For a plain `Black 1`, it's found in the diagram above, if that has such a move. But the number after a variation's last isn't found.
- The place that's chosen for a sentence is the move that was found, or else that of the sentence before it in its paragraph, if there is one.
- With `--game-only`, that place changes only if its move is dropped, and no commentary is left on a dropped move. Where it goes instead, and the name before it, are only tested.
- That every sentence then reaches its place, once, in order and word for word, is only tested. So are the rest of the search for its move, falling back on the last move above or on the root, and the marks.

**Only tested,** besides the jobs named above: the board's size; why a diagram fits nowhere; the report's words, including "main line" and "variation"; the exit code; and that each option takes effect, and leaves the report and the exit code alone.

The tests include a slow model of capture, and random commentary around a figure. They wrap footnotes at every space, put marks against them, and put notes and misprints in rows of several widths. They also print random games on boards from 5x5 to 19x19, and compare the SGF and the report with a brute-force model. Those newsletters have crops placed by edges, coordinates or stones, impossible moves, commentary, and variations that count afresh or keep the game's numbers. Another model says which node gets each sentence of random commentary in them. Both are also compared with the record of just the game.
