// Why the tables of a Reach say exactly which points can finish.

part of reach

// One more than the greatest k below `upto` from which the walk finishes, or 0 if there's none.
spec fn limit_below<T: Equal>(puzzle: Puzzle<T>, i: Int, j: Int, later: Int, upto: Int) -> Int {
  require upto >= 0
  decreases upto
  claim 0 <= result <= upto
  claim result == 0 or finishes(puzzle, i, j, result - 1, later)
  claim every k in result..upto { not finishes(puzzle, i, j, k, later) }

  if upto == 0 or finishes(puzzle, i, j, upto - 1, later) { return upto }
  limit_below(puzzle, i, j, later, upto - 1)
}

// What belongs in row i and column j.
spec fn true_limit<T: Equal>(puzzle: Puzzle<T>, i: Int, j: Int, later: Int) -> Int {
  opaque

  claim 0 <= result <= puzzle.third.size + 1
  claim every k in 0..=puzzle.third.size { finishes(puzzle, i, j, k, later) == (k < result) } by {
    limit = limit_below(puzzle, i, j, later, puzzle.third.size + 1)
    if k < limit {
      walk.copying_less_finishes(puzzle, i, j, k, limit - 1, later)
    }
  }

  limit_below(puzzle, i, j, later, puzzle.third.size + 1)
}

// The same, by the cell's position in the list.
spec fn true_cell<T: Equal>(puzzle: Puzzle<T>, at: Int, later: Int) -> Int {
  opaque

  true_limit(puzzle, at / (puzzle.second.size + 1), at % (puzzle.second.size + 1), later)
}

proof fn cell_at<T: Equal>(puzzle: Puzzle<T>, i: Int, j: Int, later: Int) {
  require i >= 0, 0 <= j <= puzzle.second.size

  spec columns = puzzle.second.size + 1
  claim true_cell(puzzle, i * columns + j, later) == true_limit(puzzle, i, j, later)
}

// The limit for a piece that matches nothing more, and so copies up to where it ends.
spec fn ending_limit<T: Equal>(puzzle: Puzzle<T>, i: Int, j: Int, later: Int, upto: Int) -> Int {
  require upto >= 0
  decreases upto
  claim 0 <= result <= upto
  claim result == 0 or can_end(puzzle, i, j, result - 1, later)
  claim every k in result..upto { not can_end(puzzle, i, j, k, later) }

  if upto == 0 or can_end(puzzle, i, j, upto - 1, later) { return upto }
  ending_limit(puzzle, i, j, later, upto - 1)
}

spec fn can_end<T: Equal>(puzzle: Puzzle<T>, i: Int, j: Int, k: Int, later: Int) -> Bool {
  if later == 0 {
    walk.is_at_end(puzzle, i, j, k)
  } else {
    finishes(swapped(puzzle), i, k, j, later - 1)
  }
}

spec fn limit_by_cases<T: Equal>(puzzle: Puzzle<T>, i: Int, j: Int, later: Int) -> Int {
  ending = ending_limit(puzzle, i, j, later, puzzle.third.size + 1)
  if walk.can_match(puzzle, i, j) {
    max(ending, true_limit(puzzle, i + 1, j + 1, later))
  } else {
    ending
  }
}

proof fn finishes_by_cases<T: Equal>(puzzle: Puzzle<T>, i: Int, j: Int, k: Int, later: Int) {
  require later >= 0, walk.is_inside(puzzle, i, j, k)
  decreases puzzle.third.size - k
  claim finishes(puzzle, i, j, k, later) == (k < limit_by_cases(puzzle, i, j, later))

  if k < puzzle.third.size { finishes_by_cases(puzzle, i, j, k + 1, later) }
}

// A cell follows from where the piece can end, and from the cell below and to the right.
proof fn cell_by_cases<T: Equal>(puzzle: Puzzle<T>, i: Int, j: Int, later: Int) {
  require later >= 0, walk.is_inside(puzzle, i, j, 0)
  claim true_limit(puzzle, i, j, later) == limit_by_cases(puzzle, i, j, later)

  least = min(true_limit(puzzle, i, j, later), limit_by_cases(puzzle, i, j, later))
  if least <= puzzle.third.size { finishes_by_cases(puzzle, i, j, least, later) }
}

// Whether these are the limits for a piece that may have `later` others after it.
spec fn Limits.are_for<T: Equal>(self, puzzle: Puzzle<T>, later: Int) -> Bool {
  @columns == puzzle.second.size + 1
    and @cells.size == (puzzle.first.size + 1) * @columns
    and every at in 0..@cells.size { @cells[at] == true_cell(puzzle, at, later) }
}

spec fn Layer.is_for<T: Equal>(self, puzzle: Puzzle<T>, later: Int) -> Bool {
  @carried.are_for(puzzle, later) and @exchanged.are_for(swapped(puzzle), later)
}

proof fn reads_limit<T: Equal>(limits: Limits, puzzle: Puzzle<T>, i: Int, j: Int, later: Int) {
  require limits.are_for(puzzle, later), walk.is_inside(puzzle, i, j, 0)
  claim 0 <= i * limits.columns + j < limits.cells.size
  claim limits.cells[i * limits.columns + j] == true_limit(puzzle, i, j, later)
}

// Whether one more piece lets no more points finish, in either kind of piece.
spec fn is_settled_at<T: Equal>(puzzle: Puzzle<T>, later: Int) -> Bool {
  gains_nothing(puzzle, later) and gains_nothing(swapped(puzzle), later)
}

spec fn gains_nothing<T: Equal>(puzzle: Puzzle<T>, later: Int) -> Bool {
  every i in 0..=puzzle.first.size {
    every j in 0..=puzzle.second.size {
      true_limit(puzzle, i, j, later + 1) == true_limit(puzzle, i, j, later)
    }
  }
}

proof fn equal_limits_gain_nothing<T: Equal>(limits: Limits, puzzle: Puzzle<T>, later: Int) {
  require limits.are_for(puzzle, later), limits.are_for(puzzle, later + 1)
  claim gains_nothing(puzzle, later)

  prove every i in 0..=puzzle.first.size {
    every j in 0..=puzzle.second.size {
      true_limit(puzzle, i, j, later + 1) == true_limit(puzzle, i, j, later)
    }
  } by {
    reads_limit(limits, puzzle, i, j, later)
  }
}

// Once that's so, no number of pieces does.
proof fn stays_settled<T: Equal>(puzzle: Puzzle<T>, i: Int, j: Int, k: Int, later: Int, more: Int) {
  require 0 <= later <= more, is_settled_at(puzzle, later)
  decreases (more, puzzle.second.size - j + puzzle.third.size - k)
  claim if finishes(puzzle, i, j, k, more) { finishes(puzzle, i, j, k, later) }

  if later < more and walk.is_inside(puzzle, i, j, k) {
    if walk.can_match(puzzle, i, j) { stays_settled(puzzle, i + 1, j + 1, k, later, more) }
    if k < puzzle.third.size { stays_settled(puzzle, i, j, k + 1, later, more) }
    stays_settled(swapped(puzzle), i, k, j, later, more - 1)
    prove true_limit(puzzle, i, j, later + 1) == true_limit(puzzle, i, j, later)
  }
}

spec fn Reach.has_true_layers<T: Equal>(self, puzzle: Puzzle<T>) -> Bool {
  every later, layer in @layers { layer.is_for(puzzle, later) }
}

// Whether there's a true layer for every piece up to the budget, or else more wouldn't differ.
spec fn Reach.has_enough_layers<T: Equal>(self, puzzle: Puzzle<T>) -> Bool {
  @has_true_layers(puzzle)
    and (@layers.size >= @budget or (@layers.size >= 2 and is_settled_at(puzzle, @layers.size - 2)))
}

proof fn true_layers_are_exact<T: Equal>(reach: Reach, puzzle: Puzzle<T>) {
  require reach.has_enough_layers(puzzle), reach.budget < Int.max_value()
  claim reach.is_exact(puzzle)

  prove every point: Point {
    every nth: Int {
      if nth >= 1 and point.is_inside(puzzle) {
        reach.allows(point, nth) == point.finishes(puzzle, reach.budget - nth)
      }
    }
  } by {
    if 1 <= nth <= reach.budget and point.is_inside(puzzle) { exact_at(reach, puzzle, point, nth) }
  }
}

proof fn exact_at<T: Equal>(reach: Reach, puzzle: Puzzle<T>, point: Point, nth: Int) {
  require reach.has_enough_layers(puzzle), point.is_inside(puzzle), 1 <= nth <= reach.budget
  claim reach.allows(point, nth) == point.finishes(puzzle, reach.budget - nth)

  layer = reach.layers[min(reach.budget - nth, reach.layers.size - 1)]
  limits = if point.kind is :carried { layer.carried } else { layer.exchanged }
  facing = point.kind.facing(puzzle)
  later = min(reach.budget - nth, reach.layers.size - 1)
  reads_limit(limits, facing, point.first, point.matched, later)
  if later < reach.budget - nth {
    stays_settled(facing, point.first, point.matched, point.copied, later - 1, reach.budget - nth)
    walk.more_pieces_finish(
      facing,
      point.first,
      point.matched,
      point.copied,
      later,
      reach.budget - nth,
    )
  }
}
