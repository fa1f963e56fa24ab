// A diagram's moves, and how they're put in order with each gap and conflict marked.
import ./board { Point }
import ./footnotes { Target }

pub type Place =
  | drawn(Point)
  | footnote(Target)
  | conflicting         // The number is given in two places.
  | missing(from: Int)  // No move is given from that number up to this one.

pub data Move { number: Int, place: Place }

// A run of missing moves has several numbers.
pub fn Move.first_number(self) -> Int {
  if @place is :missing(from) { from } else { @number }
}

spec fn accounts_for(moves: [Move], given: Move) -> Bool {
  any move in moves {
    move.number == given.number and (move.place == given.place or move.place is :conflicting)
  }
}

// The given moves bear this one out. A gap or a conflict is marked only where there is one.
spec fn is_borne_out(move: Move, given: [Move]) -> Bool {
  match move.place {
    :missing(from) => every other in given { other.number < from or other.number > move.number }
    :conflicting => any a in given {
      any b in given {
        a.number == move.number and b.number == move.number and a.place != b.place
      }
    }
    :drawn(_) | :footnote(_) => given.has(move)
  }
}

// No move is lost, and none is invented.
pub spec fn lists(moves: [Move], given: [Move]) -> Bool {
  (every move in given { accounts_for(moves, move) })
    and every move in moves { is_borne_out(move, given) }
}

spec fn is_rising(moves: [Move]) -> Bool {
  every later in 0..moves.size {
    every earlier in 0..later { moves[earlier].number < moves[later].number }
  }
}

// Each move's numbers begin where those of the one before it end.
pub spec fn counts_from(moves: [Move], first: Int) -> Bool {
  is_rising(moves) and every index, move in moves {
    move.first_number() <= move.number
      and move.first_number() == if index == 0 { first } else { moves[index - 1].number + 1 }
  }
}

// Sorts the moves, and accounts for every number from `first` to `last` exactly once.
pub fn in_order(given: [Move], first: Int, last: Int) -> List<Move> {
  proved require every move in given {
    first <= move.number <= last and move.place is :drawn(_) | :footnote(_)
  }

  claim counts_from(result, first) and lists(result, given)
  claim if first <= last { result.last()?.number == last } else { result.is_empty() }

  sorted = given.sorted_by(move => move.number)
  var moves = List<Move>(), next = first
  for index, move in sorted {
    invariant counts_from(moves, first)
      and every done in 0..index { accounts_for(moves, sorted[done]) }
    invariant every done in moves { done.number < next and is_borne_out(done, given) }
    invariant if index == 0 {
      moves.is_empty() and next == first
    } else {
      next == sorted[index - 1].number + 1
        and moves.size > 0
        and moves[moves.size - 1].number == next - 1
        and moves[moves.size - 1].place is not :missing(_)
    }

    if move.number < next {
      edit earlier = moves[moves.size - 1]
      if earlier.place != move.place { earlier.place = :conflicting }
      continue
    }

    if move.number > next {
      moves.push(Move { number: move.number - 1, place: :missing(next) })
    }

    moves.push(move)
    next = move.number + 1
  }

  if next <= last { moves.push(Move { number: last, place: :missing(next) }) }
  moves
}
