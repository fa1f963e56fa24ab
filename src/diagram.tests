import ./board { Point }
import ./grid
import ./heading

pub fn diagram_of(title: Str, row: Str, below: Str = "") -> Diagram {
  Diagram(heading.parse(title) else panic("no heading"), grid.parse([row]), notes.read([below]))
}

pub fn drawn(number: Int, x: Int) -> Move { Move { number, place: :drawn(Point { x, y: 0 }) } }

pub fn repeats(number: Int, other: Int) -> Move {
  Move { number, place: :footnote(:at_move(other, Point { x: 0, y: 0 })) }
}

test "footnotes take their turn among the stones" {
  expect diagram_of("Figure 1 (14 at 13)", "13 . 11", "12 at 11").moves
    == [drawn(11, 2), repeats(12, 11), drawn(13, 0), repeats(14, 13)]
}

test "gaps and numbers that are given twice are marked" {
  expect diagram_of("Figure 1 (1-9)", "2 2 5").moves == [
    Move { number: 1, place: :missing(1) },
    Move { number: 2, place: :conflicting },
    Move { number: 4, place: :missing(3) },
    drawn(5, 2),
    Move { number: 9, place: :missing(6) },
  ]
}

test "a last footnote that can't be read is doubted, unless the heading says where the moves end" {
  expect diagram_of("Figure 1", "1 2", "3 connects").doubt?.number == 3
  expect diagram_of("Figure 1", "1 2", "2 connects").doubt is none
  expect diagram_of("Figure 1 (1-2)", "1 2", "3 connects").doubt is none
}

test "an unread last footnote in a heading is doubted, but its name and clauses aren't" {
  title = each("Figure 1: 3 connects", "Figure 1: Ko\n3 connects", "Figure 1. Or else 3\nat a")
  expect diagram_of(title, "1 2").doubt?.number == 3
  expect diagram_of("Figure 1 (1-2): 3 connects", "1 2").doubt is none
  expect diagram_of("Figure 1: Komi 6.5", "1 2 3 4").doubt is none
  expect diagram_of(each("Figure 3 at a club", "Dia. 1: Ko, after Fig. 3"), "1 2").doubt is none
}

test "a move that's early in a list of unread footnotes is doubted too" {
  expect diagram_of("Figure 1", "1 2 3 4", "Recaptures: 5, 7 at 2, 6 at 1").doubt?.number == 5
}

test "a number means the move that's printed with it, and then itself" {
  expect diagram_of("Figure 2 (101-103)", "1 2", "3 at 1").meanings(3) == [103, 3]
  expect diagram_of("Figure 2 (101-103)", "1 2", "103 at 101").meanings(3) == [3]
  expect diagram_of("Figure 2 (2-5)", "1 2 3 4").meanings(3) == [4, 3]
  expect diagram_of("Figure 2 (199-201)", "99 100 1").meanings(1).first() == 201
  expect diagram_of("Figure 2 (199-201)", "99 100 1").meanings(99).first() == 199
}

test "a move that isn't printed counts as the others do" {
  diagram = diagram_of("Figure 2 (101-103)", "1 3")
  expect diagram.meanings(2) == [102, 2] and diagram.meanings(4) == [104, 4]
}
