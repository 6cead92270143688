// What it means for four sequences to be in proportion.

// One aligned piece of each of the four sequences. Two sequences are enough to describe it:
//
//                     first   second   third   fourth
//     carried(x, y)     x       x        y       y
//     exchanged(x, y)   x       y        x       y
//
// S is the type of a sequence, such as a List of symbols.
pub type Piece<S> = carried(S, S) | exchanged(S, S)

// A place in the proportion "first is to second as third is to fourth".
pub type Term = first | second | third | fourth

// A fourth sequence, and the pieces that show why it completes the proportion.
pub data Solution<S> { fourth: S, pieces: List<Piece<S>> }

// Returns the part of one of the four sequences that lies in this piece.
pub fn Piece.part(self, term: Term) -> read S {
  match self {
    :carried(x, y) => if term is :first | :second { x } else { y }
    :exchanged(x, y) => if term is :first | :third { x } else { y }
  }
}

// Joins the pieces into one of the four sequences.
pub fn rebuild<T: Copy + Owned>(pieces: [Piece<List<T>>], term: Term) -> List<T> {
  claim result == joined(pieces, term)

  var sequence = List<T>()
  for piece in pieces { sequence.extend(piece.part(term)) }

  sequence
}

// Every solution of either search goes through this. They're proved to pass its check, which still
// runs for the kinds of symbol that the proofs don't cover.
internal fn checked<T: Equal + Copy + Owned>(
  take solution: Solution<List<T>>,
  first: [T],
  second: [T],
  third: [T],
) -> Solution<List<T>> {
  proved require rebuilds(solution.pieces, first, second, third, solution.fourth)
  claim never panics
  claim identical(result, old solution)
  claim is_balanced(first, second, third, result.fourth)

  if not (is_made_of(first, solution.pieces, :first)
      and is_made_of(second, solution.pieces, :second)
      and is_made_of(third, solution.pieces, :third)
      and is_made_of(solution.fourth, solution.pieces, :fourth)) {
    panic("the search's pieces don't rebuild the sequences")
  }

  prove every symbol: T {
    first.count_of(symbol) + solution.fourth.count_of(symbol)
      == second.count_of(symbol) + third.count_of(symbol)
  } by {
    counts_balance(solution.pieces, symbol)
  }

  solution
}

// Returns whether `rebuild` would give this sequence. It compares the pieces in place, since
// recommending checks millions of solutions.
fn is_made_of<T: Equal + Copy + Owned>(
  sequence: [T],
  pieces: [Piece<List<T>>],
  term: Term,
) -> Bool {
  claim result == (sequence == joined(pieces, term))

  var end = sequence.size
  for at, piece in reverse pieces {
    invariant (sequence == joined(pieces, term)) == (sequence[..end] == joined(pieces[..at], term))

    part = piece.part(term)
    if part.size > end or sequence[end - part.size..end] != part { return false }
    end -= part.size
  }

  end == 0
}

// The claims use this in place of `rebuild` and `part`, so that a slip in those can't hide.
pub spec fn joined<T: Copy + Owned>(pieces: [Piece<List<T>>], term: Term) -> [T] {
  last = pieces.last() else return []
  joined(pieces[..pieces.size - 1], term) + match (last, term) {
    (:carried(x, _), :first | :second) => x
    (:carried(_, y), :third | :fourth) => y
    (:exchanged(x, _), :first | :third) => x
    (:exchanged(_, y), :second | :fourth) => y
  }
}

// Whatever the pieces are, a symbol is as common in the outer sequences as in the inner ones.
pub proof fn counts_balance<T: Copy + Owned>(pieces: [Piece<List<T>>], symbol: T) {
  claim joined(pieces, :first).count_of(symbol) + joined(pieces, :fourth).count_of(symbol)
    == joined(pieces, :second).count_of(symbol) + joined(pieces, :third).count_of(symbol)

  if pieces.size > 0 { counts_balance(pieces[..pieces.size - 1], symbol) }
}

pub spec fn rebuilds<T: Equal + Copy + Owned>(
  pieces: [Piece<List<T>>],
  first: [T],
  second: [T],
  third: [T],
  fourth: [T],
) -> Bool {
  joined(pieces, :first) == first
    and joined(pieces, :second) == second
    and joined(pieces, :third) == third
    and joined(pieces, :fourth) == fourth
}

// Any pieces at all, so that a claim can speak of the ways to cut that the code didn't return.
pub spec data Cutting<T> { pieces: List<Piece<List<T>>> }

// A sequence that only proofs keep. Unlike those of a bare proof-only List, its symbols are known
// to be ones that code can hold.
pub spec data Spelling<T> { symbols: List<T> }

// The three given sequences, as claims speak of them.
pub spec data Puzzle<T> { first: List<T>, second: List<T>, third: List<T> }

// Whether the pieces rebuild the three given sequences, whatever they make of the fourth.
pub spec fn Puzzle.is_cut_by<T: Equal + Copy + Owned>(self, pieces: [Piece<List<T>>]) -> Bool {
  joined(pieces, :first) == @first
    and joined(pieces, :second) == @second
    and joined(pieces, :third) == @third
}

pub spec fn Puzzle.has_solution<T: Equal + Copy + Owned>(self) -> Bool {
  any cutting: Cutting<T> { @is_cut_by(cutting.pieces) }
}

// Whether no cutting, of any fourth sequence, beats `count` by more than `extra_pieces`.
pub spec fn Puzzle.is_near_best<T: Equal + Copy + Owned>(
  self,
  count: Int,
  extra_pieces: Int,
) -> Bool {
  every cutting: Cutting<T> {
    if @is_cut_by(cutting.pieces) { count <= cutting.pieces.size + extra_pieces }
  }
}

// Whether the fourth sequence of every cutting that's near the best was found, in no more pieces.
pub spec fn Puzzle.is_covered_by<T: Equal + Copy + Owned>(
  self,
  found: [List<Piece<List<T>>>],
  extra_pieces: Int,
) -> Bool {
  every cutting: Cutting<T> {
    if @is_cut_by(cutting.pieces) and @is_near_best(cutting.pieces.size, extra_pieces) {
      any pieces in found {
        joined(pieces, :fourth) == joined(cutting.pieces, :fourth)
          and pieces.size <= cutting.pieces.size
      }
    }
  }
}

// Whether there are solutions, and these are just the best, each once.
pub spec fn Puzzle.has_best<T: Equal + Copy + Owned>(self, solutions: [Solution<List<T>>]) -> Bool {
  solutions.size > 0
    and solutions.all_distinct(solution => solution.fourth)
    and @is_covered_by(solutions.map(solution => solution.pieces), 0)
    and every solution in solutions {
      rebuilds(solution.pieces, @first, @second, @third, solution.fourth)
        and is_balanced(@first, @second, @third, solution.fourth)
        and @is_near_best(solution.pieces.size, 0)
    }
}

pub spec data Cuttings<T> { all: List<List<Piece<List<T>>>> }

// Whether these are cuttings near the best, each of a different fourth sequence.
pub spec fn Puzzle.has_solutions<T: Equal + Copy + Owned>(
  self,
  found: [List<Piece<List<T>>>],
  extra_pieces: Int,
) -> Bool {
  (every pieces in found {
    @is_cut_by(pieces) and @is_near_best(pieces.size, extra_pieces)
  })
    and every j in 0..found.size {
      every i in 0..j { joined(found[i], :fourth) != joined(found[j], :fourth) }
    }
}

pub spec fn Puzzle.has_more_solutions_than<T: Equal + Copy + Owned>(
  self,
  limit: Int,
  extra_pieces: Int,
) -> Bool {
  any many: Cuttings<T> {
    many.all.size > limit and @has_solutions(many.all, extra_pieces)
  }
}

// There are no more solutions than in a list that covers them all.
pub proof fn Puzzle.has_no_more_than<T: Equal + Copy + Owned>(
  self,
  found: [List<Piece<List<T>>>],
  extra_pieces: Int,
) {
  require @is_covered_by(found, extra_pieces)
  claim every many: Cuttings<T> {
    if @has_solutions(many.all, extra_pieces) { many.all.size <= found.size }
  } by {
    if @has_solutions(many.all, extra_pieces) {
      fourths = found.map(pieces => joined(pieces, :fourth))

      pigeonhole(many.all, pieces => joined(pieces, :fourth), fourths)
    }
  }
}

pub spec fn is_balanced<T: Copy + Owned>(first: [T], second: [T], third: [T], fourth: [T]) -> Bool {
  every symbol: T {
    first.count_of(symbol) + fourth.count_of(symbol)
      == second.count_of(symbol) + third.count_of(symbol)
  }
}
