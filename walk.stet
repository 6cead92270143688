// For proofs only. Describes a cutting as a walk through the given sequences, a symbol at a time,
// which is how the tables and the search see it.
//
// A walk has used `i` symbols of the first sequence, `j` of the second and `k` of the third, and
// may start `later` more pieces. These functions take its current piece to be a carried one, since
// an exchanged piece is a carried one with the second and third sequences swapped.

import ./proportion { Puzzle }

pub spec fn swapped<T>(puzzle: Puzzle<T>) -> Puzzle<T> {
  Puzzle { first: puzzle.first, second: puzzle.third, third: puzzle.second }
}

pub spec fn is_inside<T>(puzzle: Puzzle<T>, i: Int, j: Int, k: Int) -> Bool {
  0 <= i <= puzzle.first.size and 0 <= j <= puzzle.second.size and 0 <= k <= puzzle.third.size
}

pub spec fn is_at_end<T>(puzzle: Puzzle<T>, i: Int, j: Int, k: Int) -> Bool {
  i == puzzle.first.size and j == puzzle.second.size and k == puzzle.third.size
}

pub spec fn can_match<T: Equal>(puzzle: Puzzle<T>, i: Int, j: Int) -> Bool {
  0 <= i < puzzle.first.size and 0 <= j < puzzle.second.size and puzzle.first[i] == puzzle.second[j]
}

// Whether the walk can get to the end, by matching symbols, copying them and starting pieces.
pub spec fn finishes<T: Equal>(puzzle: Puzzle<T>, i: Int, j: Int, k: Int, later: Int) -> Bool {
  decreases (later, puzzle.second.size - j + puzzle.third.size - k)

  if later < 0 or not is_inside(puzzle, i, j, k) { return false }
  is_at_end(puzzle, i, j, k)
    or (can_match(puzzle, i, j) and finishes(puzzle, i + 1, j + 1, k, later))
    or (k < puzzle.third.size and finishes(puzzle, i, j, k + 1, later))
    or (later > 0 and finishes(swapped(puzzle), i, k, j, later - 1))
}

// Whether some walk gets from the start to the end in at most this many pieces.
pub spec fn finishes_in<T: Equal>(puzzle: Puzzle<T>, pieces: Int) -> Bool {
  finishes(puzzle, 0, 0, 0, pieces - 1) or finishes(swapped(puzzle), 0, 0, 0, pieces - 1)
}

pub proof fn more_pieces_finish<T: Equal>(
  puzzle: Puzzle<T>,
  i: Int,
  j: Int,
  k: Int,
  later: Int,
  more: Int,
) {
  require later <= more
  decreases (later, puzzle.second.size - j + puzzle.third.size - k)
  claim if finishes(puzzle, i, j, k, later) { finishes(puzzle, i, j, k, more) }

  if later >= 0 and is_inside(puzzle, i, j, k) {
    if can_match(puzzle, i, j) { more_pieces_finish(puzzle, i + 1, j + 1, k, later, more) }
    if k < puzzle.third.size { more_pieces_finish(puzzle, i, j, k + 1, later, more) }
    if later > 0 {
      more_pieces_finish(swapped(puzzle), i, k, j, later - 1, more - 1)
    }
  }
}

pub proof fn copying_less_finishes<T: Equal>(
  puzzle: Puzzle<T>,
  i: Int,
  j: Int,
  less: Int,
  k: Int,
  later: Int,
) {
  require 0 <= less <= k
  decreases k - less
  claim if finishes(puzzle, i, j, k, later) { finishes(puzzle, i, j, less, later) }

  if less < k { copying_less_finishes(puzzle, i, j, less + 1, k, later) }
}
