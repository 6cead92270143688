// Completes one proportion.

part of analogy

// Completes "first is to second as third is to what?". Returns every solution that has the fewest
// pieces, each once, or an empty list if no proportion fits.
//
// With `extra_pieces`, it also returns those that need up to that many more, after the better ones.
//
// The number of solutions can grow exponentially with the number of pieces, so set `max_solutions`
// for input that you don't control. The call then fails if there are more, and never drops any.
pub fn solve<T: Key + Copy + Owned>(
  first: [T],
  second: [T],
  third: [T],
  extra_pieces: Size = 0,
  max_solutions: Size? = none,
) -> List<Solution<List<T>>> fails TooManySolutions {
  spec puzzle = Puzzle<T> { first, second, third }
  claim terminates
  claim never panics except [too_long]
  claim before too_long(_) { is_huge(first) or is_huge(second) or is_huge(third) }

  // It fails exactly when there are more solutions than the caller's limit.
  claim fails
    == (max_solutions is some(most) and puzzle.has_more_solutions_than(most, extra_pieces))
  claim if fails and max_solutions is some(most) { fails TooManySolutions { limit: most } }
  claim if succeeds and max_solutions is some(most) { result.size <= most }

  // No answer is invented, and there is one whenever a proportion fits.
  claim if succeeds {
    every solution in result {
      rebuilds(solution.pieces, first, second, third, solution.fourth)
        and is_balanced(first, second, third, solution.fourth)
    }
  }

  claim if succeeds { (result.size > 0) == puzzle.has_solution() }

  // The answers are those that need few enough pieces. Each comes once, in as few as it can.
  claim if succeeds {
    every solution in result { puzzle.is_near_best(solution.pieces.size, extra_pieces) }
  }

  claim if succeeds {
    puzzle.is_covered_by(result.map(solution => solution.pieces), extra_pieces)
  }

  claim if succeeds { result.all_distinct(solution => solution.fourth) }

  // Fewer pieces come first.
  claim if succeeds {
    every i in 0..result.size {
      every j in 0..i { result[j].pieces.size <= result[i].pieces.size }
    }
  }

  found = search.find_all(first, second, third, extra_pieces, max_solutions)
  proof puzzle.has_no_more_than(found, extra_pieces)

  var solutions = List<Solution<List<T>>>()
  for at, pieces in take found {
    invariant solutions.size == at

    solution = Solution { fourth: rebuild(pieces, :fourth), pieces }
    solutions.push(checked(solution, first, second, third))
  }

  solutions.sort_by(solution => solution.pieces.size)
  solutions
}

// Does what `solve` does, for texts. Each Char is a symbol, so none is ever cut in two.
pub fn solve_text(
  first: Str,
  second: Str,
  third: Str,
  extra_pieces: Size = 0,
  max_solutions: Size? = none,
) -> List<Solution<Text>> fails TooManySolutions {
  spec of_chars =
    solve(first.char_list(), second.char_list(), third.char_list(), extra_pieces, max_solutions)
  claim terminates
  claim never panics except [too_long]
  claim before too_long(_) {
    is_huge(utf8_chars(first)) or is_huge(utf8_chars(second)) or is_huge(utf8_chars(third))
  }

  claim if of_chars fails problem { fails problem }
  claim if of_chars returns expected {
    succeeds and result.size == expected.size and every i, solution in result {
      spells(solution.fourth, expected[i].fourth)
        and spell_pieces(solution.pieces, expected[i].pieces)
    }
  }

  solutions =
    solve(first.char_list(), second.char_list(), third.char_list(), extra_pieces, max_solutions)
  solutions.map(solution => Solution<Text> {
    fourth: Text.from_chars(solution.fourth),
    pieces: solution.pieces.map(text_piece),
  })
}
