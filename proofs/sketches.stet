// Why the shortcut, unless it gives up, finds just the best solutions. Every sketch is a true
// cutting, and whatever a walk can spell in that many pieces has been found, or a sketch leads to
// it.

part of search

spec fn Shortcut.puzzle(self) -> Puzzle<T> { @given.puzzle() }

// Whether no walk that's still before `earliest` in the first sequence can finish.
spec fn starts_from<T: Equal>(puzzle: Puzzle<T>, later: Int, earliest: Int) -> Bool {
  0 <= earliest <= puzzle.first.size and every i in 0..earliest {
    every j in 0..=puzzle.second.size {
      every k in 0..=puzzle.third.size { not walk.finishes(puzzle, i, j, k, later) }
    }
  }
}

spec fn Shortcut.has_true_starts<T: Equal>(self) -> Bool {
  every later, earliest in @earliest {
    starts_from(@puzzle(), later, earliest.carried)
      and starts_from(walk.swapped(@puzzle()), later, earliest.exchanged)
  }
}

spec fn matches<T: Equal>(puzzle: Puzzle<T>, i: Int, j: Int, size: Int) -> Bool {
  size >= 0
    and 0 <= i <= puzzle.first.size - size
    and 0 <= j <= puzzle.second.size - size
    and puzzle.first[i..i + size] == puzzle.second[j..j + size]
}

spec fn matches_rest<T: Equal>(puzzle: Puzzle<T>, i: Int, j: Int) -> Bool {
  puzzle.first.size - i == puzzle.second.size - j and matches(puzzle, i, j, puzzle.first.size - i)
}

spec fn has_no_longer_ending<T: Equal>(symbols: [T], other: [T], start: Int) -> Bool {
  every end in 0..other.size + 1 {
    every size in symbols.size - start + 1..symbols.size + 1 {
      not ends_alike(symbols, other[..end], size)
    }
  }
}

proof fn last_piece_matches<T: Equal>(puzzle: Puzzle<T>, i: Int, j: Int, k: Int) {
  decreases puzzle.second.size - j + puzzle.third.size - k
  claim if walk.finishes(puzzle, i, j, k, 0) { matches_rest(puzzle, i, j) }

  if walk.is_inside(puzzle, i, j, k) {
    if walk.can_match(puzzle, i, j) { last_piece_matches(puzzle, i + 1, j + 1, k) }
    if k < puzzle.third.size { last_piece_matches(puzzle, i, j, k + 1) }
  }
}

proof fn piece_matches<T: Equal>(puzzle: Puzzle<T>, i: Int, j: Int, k: Int, later: Int, end: Int) {
  require starts_from(walk.swapped(puzzle), later - 1, end)
  decreases puzzle.second.size - j + puzzle.third.size - k
  claim if walk.finishes(puzzle, i, j, k, later) and i <= end { matches(puzzle, i, j, end - i) }

  if walk.finishes(puzzle, i, j, k, later) and i < end {
    if walk.can_match(puzzle, i, j) and walk.finishes(puzzle, i + 1, j + 1, k, later) {
      piece_matches(puzzle, i + 1, j + 1, k, later, end)
    } else {
      piece_matches(puzzle, i, j, k + 1, later, end)
    }
  }
}

proof fn last_piece_starts_from<T: Equal>(puzzle: Puzzle<T>, start: Int) {
  require 0 <= start <= puzzle.first.size
  require every size in puzzle.first.size - start + 1..puzzle.first.size + 1 {
    not ends_alike(puzzle.first, puzzle.second, size)
  }

  claim starts_from(puzzle, 0, start)

  prove every i in 0..start {
    every j in 0..=puzzle.second.size {
      every k in 0..=puzzle.third.size { not walk.finishes(puzzle, i, j, k, 0) }
    }
  } by {
    last_piece_matches(puzzle, i, j, k)
  }
}

proof fn piece_starts_from<T: Equal>(puzzle: Puzzle<T>, later: Int, end: Int, start: Int) {
  require starts_from(walk.swapped(puzzle), later - 1, end), 0 <= start <= end
  require has_no_longer_ending(puzzle.first[..end], puzzle.second, start)
  claim starts_from(puzzle, later, start)

  prove every i in 0..start {
    every j in 0..=puzzle.second.size {
      every k in 0..=puzzle.third.size { not walk.finishes(puzzle, i, j, k, later) }
    }
  } by {
    piece_matches(puzzle, i, j, k, later, end)
  }
}

// A sketch in its last piece can finish.
spec fn Shortcut.is_live<T: Equal>(self, sketch: Sketch<T>) -> Bool {
  point = sketch.path.point
  sketch.path.has_spelled(@puzzle(), sketch.spelled)
    and sketch.path.pieces <= @earliest.size
    and (sketch.path.pieces < @earliest.size
      or matches_rest(point.kind.facing(@puzzle()), point.first, point.matched))
}

spec fn Shortcut.are_live<T: Equal>(self, sketches: [Sketch<T>]) -> Bool {
  every sketch in sketches { @is_live(sketch) }
}

spec fn Shortcut.are_true<T: Equal + Copy + Owned>(self, found: [Solution<List<T>>]) -> Bool {
  found.all_distinct(solution => solution.fourth) and every solution in found {
    rebuilds(solution.pieces, @given.first, @given.second, @given.third, solution.fourth)
      and solution.pieces.size <= @earliest.size
      and solution.pieces.size <= @given.second.size + @given.third.size
  }
}

spec fn Shortcut.is_wanted<T: Equal>(self, goal: Goal<T>) -> Bool {
  goal.pieces == @earliest.size and walk.spells_in(@puzzle(), goal.fourth, goal.pieces)
}

spec fn Shortcut.leads_to<T: Equal>(self, sketch: Sketch<T>, goal: Goal<T>) -> Bool {
  Point { kind: _, first, matched, copied } = sketch.path.point
  goal.pieces == @earliest.size
    and sketch.spelled.size == matched + copied - first
    and sketch.spelled.is_prefix_of(goal.fourth)
    and leads_to(@puzzle(), sketch.path.point, sketch.path.pieces, goal)
}

spec fn Shortcut.is_ahead<T: Equal>(self, goal: Goal<T>, sketches: [Sketch<T>]) -> Bool {
  any sketch in sketches { @leads_to(sketch, goal) }
}

spec fn has_fourth<T: Equal + Copy + Owned>(found: [Solution<List<T>>], fourth: [T]) -> Bool {
  any solution in found { solution.fourth == fourth }
}

spec fn Shortcut.misses_nothing<T: Equal + Copy + Owned>(
  self,
  sketches: [Sketch<T>],
  found: [Solution<List<T>>],
) -> Bool {
  every goal: Goal<T> {
    if @is_wanted(goal) { has_fourth(found, goal.fourth) or @is_ahead(goal, sketches) }
  }
}

// How many more symbols a walk that spells `fourth` matches and copies in its current piece.
spec fn rest_of_piece<T: Equal>(
  puzzle: Puzzle<T>,
  fourth: [T],
  i: Int,
  j: Int,
  k: Int,
  later: Int,
) -> (Int, Int) {
  opaque

  require walk.spells(puzzle, fourth, i, j, k, later), 0 <= j + k - i <= fourth.size
  decreases puzzle.second.size - j + puzzle.third.size - k
  claim matches(puzzle, i, j, result.0)
  claim 0 <= result.1 <= min(puzzle.third.size - k, fourth.size - (j + k - i))
    and puzzle.third[k..k + result.1] == fourth[j + k - i..j + k - i + result.1]
  claim if later == 0 {
    walk.is_at_end(puzzle, i + result.0, j + result.0, k + result.1)
      and fourth.size == j + k - i + result.1
  } else {
    walk.spells(walk.swapped(puzzle), fourth, i + result.0, k + result.1, j + result.0, later - 1)
  }

  if walk.can_match(puzzle, i, j) and walk.spells(puzzle, fourth, i + 1, j + 1, k, later) {
    (matched, copied) = rest_of_piece(puzzle, fourth, i + 1, j + 1, k, later)
    (matched + 1, copied)
  } else if walk.can_copy(puzzle, fourth, k, j + k - i)
      and walk.spells(puzzle, fourth, i, j, k + 1, later) {
    (matched, copied) = rest_of_piece(puzzle, fourth, i, j, k + 1, later)
    (matched, copied + 1)
  } else {
    (0, 0)
  }
}

spec fn Shortcut.piece_for<T: Equal>(self, sketch: Sketch<T>, goal: Goal<T>) -> (Int, Int) {
  require @leads_to(sketch, goal)

  Point { kind, first, matched, copied } = sketch.path.point
  later = goal.pieces - sketch.path.pieces
  rest_of_piece(kind.facing(@puzzle()), goal.fourth, first, matched, copied, later)
}

// Whether the sketches lead to all that the earlier ones did, and to all that this one leads to by
// a piece that matches fewer symbols, or as many and copies fewer.
spec fn Shortcut.have_opened<T: Equal>(
  self,
  earlier: [Sketch<T>],
  sketches: [Sketch<T>],
  sketch: Sketch<T>,
  matched: Int,
  copied: Int,
) -> Bool {
  every goal: Goal<T> {
    if @is_ahead(goal, earlier)
        or (@leads_to(sketch, goal) and @piece_for(sketch, goal) < (matched, copied)) {
      @is_ahead(goal, sketches)
    }
  }
}

spec fn can_cross<T: Equal>(puzzle: Puzzle<T>, start: Point, matched: Int, copied: Int) -> Bool {
  facing = start.kind.facing(puzzle)
  matches(facing, start.first, start.matched, matched)
    and 0 <= copied <= facing.third.size - start.copied
}

proof fn crosses_truly<T: Equal>(
  puzzle: Puzzle<T>,
  sketch: Sketch<T>,
  next: Sketch<T>,
  matched: Int,
  copied: Int,
) {
  spec start = sketch.path.point
  spec end = next.path.point

  require sketch.path.has_spelled(puzzle, sketch.spelled), can_cross(puzzle, start, matched, copied)
  require end.kind != start.kind, end.first == start.first + matched
  require end.matched == start.copied + copied, end.copied == start.matched + matched
  require next.path.pieces == sketch.path.pieces + 1, next.path.trail.cut == Cut.at(end)
  require identical(next.path.trail.earlier, some(sketch.path.trail))
  require next.spelled
    == sketch.spelled + start.kind.facing(puzzle).third[start.copied..start.copied + copied]

  claim next.path.has_spelled(puzzle, next.spelled)
}

// The last piece matches and copies all that's left.
proof fn last_piece_is_forced<T: Equal>(shortcut: Shortcut<T>, sketch: Sketch<T>, fourth: [T]) {
  spec puzzle = shortcut.puzzle()
  spec point = sketch.path.point
  spec facing = point.kind.facing(puzzle)

  require shortcut.is_live(sketch), sketch.path.pieces == shortcut.earliest.size
  require fourth == sketch.spelled + facing.third[point.copied..]

  claim every goal: Goal<T> {
    if shortcut.leads_to(sketch, goal) { goal.fourth == fourth }
  } by {
    if shortcut.leads_to(sketch, goal) {
      prove shortcut.piece_for(sketch, goal).1 == facing.third.size - point.copied
    }
  }

  claim listed(sketch.path.trail).size == shortcut.earliest.size
  claim are_cuts(puzzle, fourth, listed(sketch.path.trail), Cut {
    kind: :carried,
    first: shortcut.given.first.size,
    second: shortcut.given.second.size,
    third: shortcut.given.third.size,
  })
}

// If nothing can be spelled in fewer pieces, what's found in this many is the best.
proof fn first_found_are_best<T: Equal + Copy + Owned>(
  shortcut: Shortcut<T>,
  found: [Solution<List<T>>],
) {
  spec puzzle = shortcut.puzzle()
  spec count = shortcut.earliest.size

  require shortcut.are_true(found), shortcut.misses_nothing([], found), found.size > 0, count >= 1
  require every goal: Goal<T> { not walk.spells_in(puzzle, goal.fourth, count - 1) }

  claim puzzle.has_best(found)

  prove every cutting: Cutting<T> {
    if puzzle.is_cut_by(cutting.pieces) { count <= max(cutting.pieces.size, 1) }
  } by {
    goal = Goal<T> { fourth: joined(cutting.pieces, :fourth), pieces: max(cutting.pieces.size, 1) }
    if puzzle.is_cut_by(cutting.pieces) and goal.pieces < count {
      walk.cutting_is_walk(puzzle, cutting.pieces)
      walk.more_pieces_spell(puzzle, goal.fourth, 0, 0, 0, goal.pieces - 1, count - 2)
      walk.more_pieces_spell(walk.swapped(puzzle), goal.fourth, 0, 0, 0, goal.pieces - 1, count - 2)
    }
  }

  prove every solution in found { puzzle.is_near_best(solution.pieces.size, 0) }
  prove every solution in found {
    every symbol: T {
      puzzle.first.count_of(symbol) + solution.fourth.count_of(symbol)
        == puzzle.second.count_of(symbol) + puzzle.third.count_of(symbol)
    }
  } by {
    counts_balance(solution.pieces, symbol)
  }

  all = found.map(solution => solution.pieces)
  prove every cutting: Cutting<T> {
    if puzzle.is_cut_by(cutting.pieces) and puzzle.is_near_best(cutting.pieces.size, 0) {
      any pieces in all {
        joined(pieces, :fourth) == joined(cutting.pieces, :fourth)
          and pieces.size <= cutting.pieces.size
      }
    }
  } by {
    if puzzle.is_cut_by(cutting.pieces) and puzzle.is_near_best(cutting.pieces.size, 0) {
      prove puzzle.is_cut_by(Cutting<T> { pieces: found[0].pieces }.pieces)
      walk.cutting_is_walk(puzzle, cutting.pieces)
    }
  }
}
