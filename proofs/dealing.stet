// Why `is_solvable` is right: a proportion has a solution exactly when `first` can be dealt out.

part of reach

// Whether first[..i] can be dealt into two hands that appear in second[..j] and third[..k].
spec fn can_deal<T: Equal>(puzzle: Puzzle<T>, i: Int, j: Int, k: Int) -> Bool {
  decreases j + k

  if not (0 <= i <= puzzle.first.size
      and 0 <= j <= puzzle.second.size
      and 0 <= k <= puzzle.third.size) {
    return false
  }

  i == 0
    or (j > 0 and can_deal(puzzle, i, j - 1, k))
    or (k > 0 and can_deal(puzzle, i, j, k - 1))
    or (j > 0 and puzzle.first[i - 1] == puzzle.second[j - 1] and can_deal(puzzle, i - 1, j - 1, k))
    or (k > 0 and puzzle.first[i - 1] == puzzle.third[k - 1] and can_deal(puzzle, i - 1, j, k - 1))
}

proof fn more_room_helps<T: Equal>(puzzle: Puzzle<T>, i: Int, j: Int, k: Int, j2: Int, k2: Int) {
  require j <= j2 <= puzzle.second.size, k <= k2 <= puzzle.third.size
  decreases j2 - j + k2 - k
  claim if can_deal(puzzle, i, j, k) { can_deal(puzzle, i, j2, k2) }

  if j < j2 { more_room_helps(puzzle, i, j, k, j2 - 1, k2) }
  if k < k2 { more_room_helps(puzzle, i, j, k, j2, k2 - 1) }
}

proof fn fewer_can_be_dealt<T: Equal>(puzzle: Puzzle<T>, fewer: Int, i: Int, j: Int, k: Int) {
  require 0 <= fewer <= i, 0 <= j, 0 <= k
  decreases j + k
  claim if can_deal(puzzle, i, j, k) { can_deal(puzzle, fewer, j, k) }

  if j > 0 { fewer_can_be_dealt(puzzle, fewer, i, j - 1, k) }
  if k > 0 { fewer_can_be_dealt(puzzle, fewer, i, j, k - 1) }
  if j > 0 and fewer < i { fewer_can_be_dealt(puzzle, fewer, i - 1, j - 1, k) }

  if k > 0 and fewer < i { fewer_can_be_dealt(puzzle, fewer, i - 1, j, k - 1) }
}

// The least k, from `from` on, with which first[..i] can be dealt, or third.size + 1 if there's
// none.
spec fn least_third<T: Equal>(puzzle: Puzzle<T>, i: Int, j: Int, from: Int) -> Int {
  require 0 <= from <= puzzle.third.size + 1
  decreases puzzle.third.size + 1 - from
  claim from <= result <= puzzle.third.size + 1
  claim result > puzzle.third.size or can_deal(puzzle, i, j, result)
  claim every k in from..result { not can_deal(puzzle, i, j, k) }

  if from > puzzle.third.size or can_deal(puzzle, i, j, from) { return from }
  least_third(puzzle, i, j, from + 1)
}

spec fn third_needed<T: Equal>(puzzle: Puzzle<T>, i: Int, j: Int) -> Int {
  opaque

  claim 0 <= result <= puzzle.third.size + 1
  claim if i == 0 and 0 <= j <= puzzle.second.size { result == 0 }
  claim every k in 0..=puzzle.third.size { can_deal(puzzle, i, j, k) == (result <= k) } by {
    least = least_third(puzzle, i, j, 0)
    if least <= k and j <= puzzle.second.size { more_room_helps(puzzle, i, j, least, j, k) }
  }

  least_third(puzzle, i, j, 0)
}

// The position just past the symbol's first copy in third[from..], or third.size + 1.
spec fn past<T: Equal>(third: [T], symbol: T, from: Int) -> Int {
  require from >= 0
  decreases third.size - from
  claim 0 < result <= third.size + 1
  claim result > third.size or (from < result and third[result - 1] == symbol)
  claim every k in from..result - 1 { third[k] != symbol }

  if from >= third.size { return third.size + 1 }
  if third[from] == symbol { from + 1 } else { past(third, symbol, from + 1) }
}

// How much of `third` is needed if first[i] goes to its last copy in second[..j].
spec fn needed_by_second<T: Equal>(puzzle: Puzzle<T>, i: Int, j: Int) -> Int {
  require 0 <= i < puzzle.first.size, 0 <= j <= puzzle.second.size
  decreases j
  claim 0 <= result <= puzzle.third.size + 1

  if j == 0 { return puzzle.third.size + 1 }
  if puzzle.second[j - 1] == puzzle.first[i] { return third_needed(puzzle, i, j - 1) }
  needed_by_second(puzzle, i, j - 1)
}

proof fn second_needs_no_less<T: Equal>(puzzle: Puzzle<T>, i: Int, j: Int) {
  require 0 <= i < puzzle.first.size, 0 <= j <= puzzle.second.size
  decreases j
  claim third_needed(puzzle, i, j) <= needed_by_second(puzzle, i, j)

  if j > 0 { second_needs_no_less(puzzle, i, j - 1) }
}

// The next symbol goes to one hand or the other.
proof fn deals_next<T: Equal>(puzzle: Puzzle<T>, i: Int, j: Int, k: Int) {
  require 0 <= i < puzzle.first.size, 0 <= j <= puzzle.second.size, 0 <= k <= puzzle.third.size
  decreases j + k
  claim can_deal(puzzle, i + 1, j, k)
    == (needed_by_second(puzzle, i, j) <= k
      or past(puzzle.third, puzzle.first[i], third_needed(puzzle, i, j)) <= k)

  if j > 0 {
    deals_next(puzzle, i, j - 1, k)
    second_needs_no_less(puzzle, i, j - 1)
  }

  if k > 0 { deals_next(puzzle, i, j, k - 1) }
}

proof fn next_needed<T: Equal>(puzzle: Puzzle<T>, i: Int, j: Int) {
  require 0 <= i < puzzle.first.size, 0 <= j <= puzzle.second.size

  spec by_third = past(puzzle.third, puzzle.first[i], third_needed(puzzle, i, j))
  spec least = min(needed_by_second(puzzle, i, j), by_third)
  claim third_needed(puzzle, i + 1, j) == least

  if least <= puzzle.third.size { deals_next(puzzle, i, j, least) }
}

// Pieces of a symbol each, for what can be dealt.
spec fn dealt_pieces<T: Equal + Copy + Owned>(
  puzzle: Puzzle<T>,
  i: Int,
  j: Int,
  k: Int,
) -> [Piece<List<T>>] {
  require can_deal(puzzle, i, j, k)
  decreases j + k
  claim Puzzle<T> {
    first: puzzle.first[..i],
    second: puzzle.second[..j],
    third: puzzle.third[..k],
  }.is_cut_by(result)

  if j > 0 and can_deal(puzzle, i, j - 1, k) {
    dealt_pieces(puzzle, i, j - 1, k) + [Piece<List<T>>.exchanged([], [puzzle.second[j - 1]])]
  } else if k > 0 and can_deal(puzzle, i, j, k - 1) {
    dealt_pieces(puzzle, i, j, k - 1) + [Piece<List<T>>.carried([], [puzzle.third[k - 1]])]
  } else if i == 0 {
    []
  } else if j > 0
      and puzzle.first[i - 1] == puzzle.second[j - 1]
      and can_deal(puzzle, i - 1, j - 1, k) {
    dealt_pieces(puzzle, i - 1, j - 1, k) + [Piece<List<T>>.carried([puzzle.first[i - 1]], [])]
  } else {
    dealt_pieces(puzzle, i - 1, j, k - 1) + [Piece<List<T>>.exchanged([puzzle.first[i - 1]], [])]
  }
}

// A stretch of `first` that one hand has next can be dealt to it.
proof fn deals_stretch<T: Equal>(puzzle: Puzzle<T>, i: Int, j: Int, k: Int, size: Int) {
  require can_deal(puzzle, i, j, k), 0 <= size <= puzzle.first.size - i
  decreases size
  claim if j + size <= puzzle.second.size
      and puzzle.first[i..i + size] == puzzle.second[j..j + size] {
    can_deal(puzzle, i + size, j + size, k)
  }

  claim if k + size <= puzzle.third.size
      and puzzle.first[i..i + size] == puzzle.third[k..k + size] {
    can_deal(puzzle, i + size, j, k + size)
  }

  if size > 0 { deals_stretch(puzzle, i, j, k, size - 1) }
}

proof fn pieces_deal<T: Equal + Copy + Owned>(pieces: [Piece<List<T>>], puzzle: Puzzle<T>) {
  require joined(pieces, :first).is_prefix_of(puzzle.first),
    joined(pieces, :second).is_prefix_of(puzzle.second),
    joined(pieces, :third).is_prefix_of(puzzle.third)
  decreases pieces.size
  claim can_deal(
    puzzle,
    joined(pieces, :first).size,
    joined(pieces, :second).size,
    joined(pieces, :third).size,
  )

  if pieces.size > 0 {
    earlier = pieces[..pieces.size - 1]
    pieces_deal(earlier, puzzle)
    i = joined(earlier, :first).size
    j = joined(earlier, :second).size
    k = joined(earlier, :third).size
    size = joined(pieces, :first).size - i
    deals_stretch(puzzle, i, j, k, size)
    if pieces[pieces.size - 1] is :carried(_, y) {
      more_room_helps(puzzle, i + size, j + size, k, j + size, k + y.size)
    }

    if pieces[pieces.size - 1] is :exchanged(_, y) {
      more_room_helps(puzzle, i + size, j, k + size, j + y.size, k + size)
    }
  }
}

proof fn solvable_when_dealt<T: Equal + Copy + Owned>(puzzle: Puzzle<T>) {
  spec is_dealt = can_deal(puzzle, puzzle.first.size, puzzle.second.size, puzzle.third.size)
  claim puzzle.has_solution() == is_dealt

  prove every cutting: Cutting<T> {
    if puzzle.is_cut_by(cutting.pieces) { is_dealt }
  } by {
    pieces_deal(cutting.pieces, puzzle)
  }

  if is_dealt {
    dealt = Cutting<T> {
      pieces: dealt_pieces(puzzle, puzzle.first.size, puzzle.second.size, puzzle.third.size),
    }

    prove puzzle.is_cut_by(dealt.pieces)
  }
}

// A number of pieces that's sure to be enough.
spec fn enough_pieces<T: Equal + Copy + Owned>(puzzle: Puzzle<T>) -> Int {
  opaque

  require can_deal(puzzle, puzzle.first.size, puzzle.second.size, puzzle.third.size)
  claim every count: Int { count < result or finishes_in(puzzle, count) } by {
    walk.cutting_is_walk(
      puzzle,
      dealt_pieces(puzzle, puzzle.first.size, puzzle.second.size, puzzle.third.size),
    )
    if result <= count {
      walk.more_pieces_finish(puzzle, 0, 0, 0, result - 1, count - 1)
      walk.more_pieces_finish(swapped(puzzle), 0, 0, 0, result - 1, count - 1)
    }
  }

  max(dealt_pieces(puzzle, puzzle.first.size, puzzle.second.size, puzzle.third.size).size, 1)
}
