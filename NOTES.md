# Notes

## Open questions
- **Which diagram format?** SPEC.md names none. The program reads plain grids under headings such as "Figure 2", as README.md shows, and writes SGF.
- **Must empty points match too?** SPEC.md speaks only of unnumbered stones. Here a point that's drawn empty has to be empty, or else nearly every later position would fit as well.
- **Is a diagram that fits several positions recorded?** Here it's left out until the editor chooses, so the record holds no guesses.
- **Is an impossible move played?** Here it keeps its place in its branch as a comment, and the board stays as it was.

## Rules that must always hold
1. A diagram is never attached to a position that differs from its unnumbered stones.
2. If several positions fit a diagram, I'm shown all of them, and none is chosen for me.
3. Every numbered move appears once in its branch, in order, even if it's only in a footnote.
4. A move removes the opposing groups that it leaves with no empty point, and no other stones.
5. An impossible move is listed, and never played.
6. A side variation is never passed off as the game.
