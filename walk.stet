// For proofs only. Describes a cutting as a walk through the given sequences, a symbol at a time,
// which is how the tables and the search see it.
//
// A walk has used `i` symbols of the first sequence, `j` of the second and `k` of the third, and
// may start `later` more pieces. These functions take its current piece to be a carried one, since
// an exchanged piece is a carried one with the second and third sequences swapped.

import ./proportion { Cutting, Piece, Puzzle, joined }

pub spec fn swapped<T>(puzzle: Puzzle<T>) -> Puzzle<T> {
  Puzzle { first: puzzle.first, second: puzzle.third, third: puzzle.second }
}

pub spec fn is_inside<T>(puzzle: Puzzle<T>, i: Int, j: Int, k: Int) -> Bool {
  0 <= i <= puzzle.first.size and 0 <= j <= puzzle.second.size and 0 <= k <= puzzle.third.size
}

pub spec fn is_at_end<T>(puzzle: Puzzle<T>, i: Int, j: Int, k: Int) -> Bool {
  i == puzzle.first.size and j == puzzle.second.size and k == puzzle.third.size
}

pub spec fn can_match<T: Equal>(puzzle: Puzzle<T>, i: Int, j: Int) -> Bool {
  0 <= i < puzzle.first.size and 0 <= j < puzzle.second.size and puzzle.first[i] == puzzle.second[j]
}

// Whether the walk can get to the end, by matching symbols, copying them and starting pieces.
pub spec fn finishes<T: Equal>(puzzle: Puzzle<T>, i: Int, j: Int, k: Int, later: Int) -> Bool {
  decreases (later, puzzle.second.size - j + puzzle.third.size - k)

  if later < 0 or not is_inside(puzzle, i, j, k) { return false }
  is_at_end(puzzle, i, j, k)
    or (can_match(puzzle, i, j) and finishes(puzzle, i + 1, j + 1, k, later))
    or (k < puzzle.third.size and finishes(puzzle, i, j, k + 1, later))
    or (later > 0 and finishes(swapped(puzzle), i, k, j, later - 1))
}

// Whether some walk gets from the start to the end in at most this many pieces.
pub spec fn finishes_in<T: Equal>(puzzle: Puzzle<T>, pieces: Int) -> Bool {
  finishes(puzzle, 0, 0, 0, pieces - 1) or finishes(swapped(puzzle), 0, 0, 0, pieces - 1)
}

pub proof fn more_pieces_finish<T: Equal>(
  puzzle: Puzzle<T>,
  i: Int,
  j: Int,
  k: Int,
  later: Int,
  more: Int,
) {
  require later <= more
  decreases (later, puzzle.second.size - j + puzzle.third.size - k)
  claim if finishes(puzzle, i, j, k, later) { finishes(puzzle, i, j, k, more) }

  if later >= 0 and is_inside(puzzle, i, j, k) {
    if can_match(puzzle, i, j) { more_pieces_finish(puzzle, i + 1, j + 1, k, later, more) }
    if k < puzzle.third.size { more_pieces_finish(puzzle, i, j, k + 1, later, more) }
    if later > 0 {
      more_pieces_finish(swapped(puzzle), i, k, j, later - 1, more - 1)
    }
  }
}

pub proof fn copying_less_finishes<T: Equal>(
  puzzle: Puzzle<T>,
  i: Int,
  j: Int,
  less: Int,
  k: Int,
  later: Int,
) {
  require 0 <= less <= k
  decreases k - less
  claim if finishes(puzzle, i, j, k, later) { finishes(puzzle, i, j, less, later) }

  if less < k { copying_less_finishes(puzzle, i, j, less + 1, k, later) }
}

// The same, of a walk that copies just the rest of `fourth`. It has copied j + k - i symbols so
// far.
pub spec fn spells<T: Equal>(
  puzzle: Puzzle<T>,
  fourth: [T],
  i: Int,
  j: Int,
  k: Int,
  later: Int,
) -> Bool {
  decreases (later, puzzle.second.size - j + puzzle.third.size - k)
  claim if result { finishes(puzzle, i, j, k, later) }

  if later < 0 or not is_inside(puzzle, i, j, k) { return false }
  (is_at_end(puzzle, i, j, k) and fourth.size == j + k - i)
    or (can_match(puzzle, i, j) and spells(puzzle, fourth, i + 1, j + 1, k, later))
    or (can_copy(puzzle, fourth, k, j + k - i) and spells(puzzle, fourth, i, j, k + 1, later))
    or (later > 0 and spells(swapped(puzzle), fourth, i, k, j, later - 1))
}

pub spec fn can_copy<T: Equal>(puzzle: Puzzle<T>, fourth: [T], k: Int, at: Int) -> Bool {
  0 <= k < puzzle.third.size and 0 <= at < fourth.size and puzzle.third[k] == fourth[at]
}

pub spec fn spells_in<T: Equal>(puzzle: Puzzle<T>, fourth: [T], pieces: Int) -> Bool {
  spells(puzzle, fourth, 0, 0, 0, pieces - 1)
    or spells(swapped(puzzle), fourth, 0, 0, 0, pieces - 1)
}

pub proof fn more_pieces_spell<T: Equal>(
  puzzle: Puzzle<T>,
  fourth: [T],
  i: Int,
  j: Int,
  k: Int,
  later: Int,
  more: Int,
) {
  require later <= more
  decreases (later, puzzle.second.size - j + puzzle.third.size - k)
  claim if spells(puzzle, fourth, i, j, k, later) { spells(puzzle, fourth, i, j, k, more) }

  if later >= 0 and is_inside(puzzle, i, j, k) {
    if can_match(puzzle, i, j) {
      more_pieces_spell(puzzle, fourth, i + 1, j + 1, k, later, more)
    }

    if k < puzzle.third.size { more_pieces_spell(puzzle, fourth, i, j, k + 1, later, more) }
    if later > 0 {
      more_pieces_spell(swapped(puzzle), fourth, i, k, j, later - 1, more - 1)
    }
  }
}

// A walk can cross a carried piece that matches `matched` symbols and copies `copied`.
proof fn crosses_piece<T: Equal>(
  puzzle: Puzzle<T>,
  fourth: [T],
  i: Int,
  j: Int,
  k: Int,
  matched: Int,
  copied: Int,
  later: Int,
) {
  require matched >= 0, copied >= 0, i >= 0, j >= 0, k >= 0, 0 <= j + k - i <= fourth.size - copied
  require spells(puzzle, fourth, i + matched, j + matched, k + copied, later),
    is_inside(puzzle, i + matched, j + matched, k + copied)
  require puzzle.first[i..i + matched] == puzzle.second[j..j + matched]
  require puzzle.third[k..k + copied] == fourth[j + k - i..j + k - i + copied]
  decreases matched + copied
  claim spells(puzzle, fourth, i, j, k, later)

  if matched > 0 {
    crosses_piece(puzzle, fourth, i + 1, j + 1, k, matched - 1, copied, later)
  } else if copied > 0 {
    crosses_piece(puzzle, fourth, i, j, k + 1, 0, copied - 1, later)
  }
}

proof fn sizes_balance<T: Copy + Owned>(pieces: [Piece<List<T>>]) {
  claim joined(pieces, :first).size + joined(pieces, :fourth).size
    == joined(pieces, :second).size + joined(pieces, :third).size

  if pieces.size > 0 { sizes_balance(pieces[..pieces.size - 1]) }
}

spec fn are_start<T: Equal + Copy + Owned>(
  pieces: [Piece<List<T>>],
  puzzle: Puzzle<T>,
  fourth: [T],
) -> Bool {
  joined(pieces, :first).is_prefix_of(puzzle.first)
    and joined(pieces, :second).is_prefix_of(puzzle.second)
    and joined(pieces, :third).is_prefix_of(puzzle.third)
    and joined(pieces, :fourth).is_prefix_of(fourth)
}

// If a walk can go on after the pieces in both kinds, one can get there from the start.
proof fn crosses_pieces<T: Equal + Copy + Owned>(
  puzzle: Puzzle<T>,
  fourth: [T],
  pieces: [Piece<List<T>>],
  later: Int,
) {
  spec i_end = joined(pieces, :first).size
  spec j_end = joined(pieces, :second).size
  spec k_end = joined(pieces, :third).size

  require pieces.size > 0, are_start(pieces, puzzle, fourth)
  require spells(puzzle, fourth, i_end, j_end, k_end, later),
    spells(swapped(puzzle), fourth, i_end, k_end, j_end, later)
  decreases pieces.size

  claim spells_in(puzzle, fourth, later + pieces.size)

  earlier = pieces[..pieces.size - 1]
  i = joined(earlier, :first).size
  j = joined(earlier, :second).size
  k = joined(earlier, :third).size
  sizes_balance(earlier)
  if pieces[pieces.size - 1] is :carried(x, y) {
    crosses_piece(puzzle, fourth, i, j, k, x.size, y.size, later)
    more_pieces_spell(puzzle, fourth, i, j, k, later, later + 1)
  }

  if pieces[pieces.size - 1] is :exchanged(x, y) {
    crosses_piece(swapped(puzzle), fourth, i, k, j, x.size, y.size, later)
    more_pieces_spell(swapped(puzzle), fourth, i, k, j, later, later + 1)
  }

  if earlier.size > 0 { crosses_pieces(puzzle, fourth, earlier, later + 1) }
}

// Every cutting is a walk, of as many pieces. But a walk is always in a piece, even if it's empty.
pub proof fn cutting_is_walk<T: Equal + Copy + Owned>(puzzle: Puzzle<T>, pieces: [Piece<List<T>>]) {
  require puzzle.is_cut_by(pieces)
  claim spells_in(puzzle, joined(pieces, :fourth), max(pieces.size, 1))

  sizes_balance(pieces)
  if pieces.size > 0 { crosses_pieces(puzzle, joined(pieces, :fourth), pieces, 0) }
}

// So no cutting has fewer pieces than the shortest walk.
pub proof fn no_cutting_is_shorter<T: Equal + Copy + Owned>(puzzle: Puzzle<T>, fewest: Int) {
  require not finishes_in(puzzle, fewest - 1)
  claim every cutting: Cutting<T> {
    if puzzle.is_cut_by(cutting.pieces) { fewest <= max(cutting.pieces.size, 1) }
  } by {
    count = max(cutting.pieces.size, 1)
    if puzzle.is_cut_by(cutting.pieces) and count < fewest {
      cutting_is_walk(puzzle, cutting.pieces)
      more_pieces_finish(puzzle, 0, 0, 0, count - 1, fewest - 2)
    }
  }
}

// A fourth sequence that starts with `spelled`, and that a walk which can finish goes on to spell.
pub spec fn completed<T: Equal>(
  puzzle: Puzzle<T>,
  spelled: [T],
  i: Int,
  j: Int,
  k: Int,
  later: Int,
) -> [T] {
  opaque

  require finishes(puzzle, i, j, k, later), spelled.size == j + k - i
  decreases (later, puzzle.second.size - j + puzzle.third.size - k)
  claim spelled.is_prefix_of(result) and spells(puzzle, result, i, j, k, later)

  if is_at_end(puzzle, i, j, k) {
    spelled
  } else if can_match(puzzle, i, j) and finishes(puzzle, i + 1, j + 1, k, later) {
    completed(puzzle, spelled, i + 1, j + 1, k, later)
  } else if k < puzzle.third.size and finishes(puzzle, i, j, k + 1, later) {
    completed(puzzle, spelled + [puzzle.third[k]], i, j, k + 1, later)
  } else {
    completed(swapped(puzzle), spelled, i, k, j, later - 1)
  }
}
