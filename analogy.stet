// Solves analogies between sequences, such as "walk is to walked as talk is to what?".

pub module

import ./proportion { counts_balance, explains, is_balanced, rebuild }
import ./search

pub type Piece<S> = proportion.Piece<S>
pub type Term = proportion.Term
pub type Solution<S> = proportion.Solution<S>
pub type TooManySolutions = search.TooManySolutions

// Completes "first is to second as third is to what?". Returns every solution that has the fewest
// pieces, each once, or an empty list if no proportion fits.
//
// With `extra_pieces`, it also returns those that need up to that many more, after the better ones.
//
// The number of solutions can grow exponentially with the number of pieces, so set `max_solutions`
// for input that you don't control. The call then fails if there are more, and never drops any.
pub fn solve<T: Key + Copy + Owned>(
  first: [T],
  second: [T],
  third: [T],
  extra_pieces: Size = 0,
  max_solutions: Size? = none,
) -> List<Solution<List<T>>> fails TooManySolutions {
  claim if fails { max_solutions is not none }
  claim if succeeds {
    every solution in result {
      explains(solution, first, second, third)
        and is_balanced(first, second, third, solution.fourth)
    }
  }

  claim if succeeds {
    every i in 0..result.size {
      every j in 0..i { result[j].pieces.size <= result[i].pieces.size }
    }
  }

  var solutions = List<Solution<List<T>>>()
  for pieces in take search.find_all(first, second, third, extra_pieces, max_solutions) {
    solutions.push(checked(pieces, first, second, third))
  }

  solutions.sort_by(solution => solution.pieces.size)
  solutions
}

// Does what `solve` does, for texts. Each Char is a symbol, so none is ever cut in two.
pub fn solve_text(
  first: Str,
  second: Str,
  third: Str,
  extra_pieces: Size = 0,
  max_solutions: Size? = none,
) -> List<Solution<Text>> fails TooManySolutions {
  solutions =
    solve(first.char_list(), second.char_list(), third.char_list(), extra_pieces, max_solutions)
  solutions.map(solution => Solution<Text> {
    fourth: Text.from_chars(solution.fourth),
    pieces: solution.pieces.map(text_piece),
  })
}

fn text_piece(piece: Piece<List<Char>>) -> Piece<Text> {
  match piece {
    :carried(x, y) => :carried(Text.from_chars(x), Text.from_chars(y))
    :exchanged(x, y) => :exchanged(Text.from_chars(x), Text.from_chars(y))
  }
}

// Nothing else trusts the search, so it can be changed without a proof.
fn checked<T: Equal + Copy + Owned>(
  take pieces: List<Piece<List<T>>>,
  first: [T],
  second: [T],
  third: [T],
) -> Solution<List<T>> {
  claim explains(result, first, second, third)
  claim is_balanced(first, second, third, result.fourth)

  if rebuild(pieces, :first) != first
      or rebuild(pieces, :second) != second
      or rebuild(pieces, :third) != third {
    panic("the search's pieces don't rebuild the given sequences")
  }

  prove every symbol: T {
    first.count_of(symbol) + proportion.joined(pieces, :fourth).count_of(symbol)
      == second.count_of(symbol) + third.count_of(symbol)
  } by {
    counts_balance(pieces, symbol)
  }

  Solution { fourth: rebuild(pieces, :fourth), pieces }
}
