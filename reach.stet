// Works out whether a proportion can be completed, and in how many pieces, without building any
// solution.

part proofs/dealing, proofs/tables

import ./proportion { Cutting, Piece, Puzzle, joined }
import ./walk { finishes, finishes_in, swapped }

// Returns whether some fourth sequence completes the proportion. That's so exactly when the symbols
// of `first` can be dealt into two hands, of which one appears in order in `second` and the other
// in `third`.
pub fn is_solvable<T: Equal + Copy + Owned>(first: [T], second: [T], third: [T]) -> Bool {
  spec puzzle = Puzzle<T> { first, second, third }
  claim result == puzzle.has_solution()

  proof solvable_when_dealt(puzzle)
  if deals_at_once(first, second, third) { return true }

  too_many = third.size + 1

  // needed[j] is the shortest start of `third` that, with second[..j], covers the symbols so far.
  var needed = List.filled(second.size + 1, 0)

  // past_next[k] is the position just past the current symbol's first copy in third[k..].
  var past_next = List.filled(too_many + 1, too_many)

  for i, symbol in first {
    // This is what the loop is for, though the prover can find it by itself.
    invariant every j in 0..needed.size { needed[j] == third_needed(puzzle, i, j) }
    invariant past_next[third.size] == too_many and past_next[too_many] == too_many
    invariant needed[second.size] < too_many

    var nearest = too_many
    for k in reverse 0..third.size {
      invariant every from in k..too_many + 1 { past_next[from] == past(third, symbol, from) }
      invariant nearest == past_next[k]

      if third[k] == symbol { nearest = k + 1 }
      past_next[k] = nearest
    }

    var by_second = too_many
    for j, other in second {
      invariant every done in 0..j { needed[done] == third_needed(puzzle, i + 1, done) }
      invariant every left in j..needed.size { needed[left] == third_needed(puzzle, i, left) }
      invariant by_second == needed_by_second(puzzle, i, j)

      proof next_needed(puzzle, i, j)
      before = needed[j]
      needed[j] = min(by_second, past_next[before])
      if other == symbol { by_second = before }
    }

    proof next_needed(puzzle, i, second.size)
    needed[second.size] = min(by_second, past_next[needed[second.size]])
    if needed[second.size] == too_many {
      proof fewer_can_be_dealt(puzzle, i + 1, first.size, second.size, third.size)
      return false
    }
  }

  true
}

// Tries just one way to deal `first`, which works for most examples that fit. A symbol goes to
// `second` if it's next there, or else to `third`, or else to a later place in `second`.
fn deals_at_once<T: Equal>(first: [T], second: [T], third: [T]) -> Bool {
  spec puzzle = Puzzle<T> { first, second, third }
  claim if result { can_deal(puzzle, first.size, second.size, third.size) }

  var j = 0, k = 0
  for i, symbol in first {
    invariant can_deal(puzzle, i, j, k)

    if second.get(j) != symbol and third[k..].find(symbol) is some(skipped) {
      proof more_room_helps(puzzle, i, j, k, j, k + skipped)
      k += skipped + 1
    } else {
      skipped = second[j..].find(symbol) else return false
      proof more_room_helps(puzzle, i, j, k, j + skipped, k)
      j += skipped + 1
    }
  }

  proof more_room_helps(puzzle, first.size, j, k, second.size, third.size)
  true
}

// A piece of either kind matches a stretch of `first` with the same symbols in one sequence, and
// copies any stretch of another to the fourth. A carried piece matches `second` and copies `third`.
// An exchanged piece does the reverse.
pub type Kind = carried | exchanged

// A point inside a piece, by how much of each given sequence has been used.
pub data Point { kind: Kind, first: Size, matched: Size, copied: Size }

pub fn Point.start(kind: Kind) -> Point { Point { kind, first: 0, matched: 0, copied: 0 } }

// Returns the same position, in a new piece of the other kind.
pub fn Point.switched(self) -> Point {
  Point {
    kind: if @kind is :carried { :exchanged } else { :carried },
    first: @first,
    matched: @copied,
    copied: @matched,
  }
}

// The puzzle as a piece of this kind sees it, with what it matches second and what it copies third.
pub spec fn Kind.facing<T>(self, puzzle: Puzzle<T>) -> Puzzle<T> {
  if self is :carried { puzzle } else { swapped(puzzle) }
}

pub spec fn Point.is_inside<T>(self, puzzle: Puzzle<T>) -> Bool {
  walk.is_inside(@kind.facing(puzzle), @first, @matched, @copied)
}

// Whether the end can be reached from here, with at most `later` pieces after this one.
pub spec fn Point.finishes<T: Equal>(self, puzzle: Puzzle<T>, later: Int) -> Bool {
  finishes(@kind.facing(puzzle), @first, @matched, @copied, later)
}

// The points in one kind of piece from which the end can be reached. A piece can always copy more,
// so if a point can finish, so can one that has copied less. It's therefore enough to keep a limit
// on `copied` for each `first` (a row) and `matched` (a column), which takes quadratic space where
// a table of all points would take cubic.
type Limits { columns: Size, cells: List<u32> }

fn Limits.row(self, first: Size) -> [u32] {
  proved require (first + 1) * @columns <= @cells.size

  @cells[first * @columns..(first + 1) * @columns]
}

// The package's only panic that can happen. Memory usually runs out long before it would.
internal fn too_long(longest: Size) -> never {
  proved require longest > 16_000_000

  panic("a sequence of {longest} symbols is too long for the tables")
}

// Works out the limits for one kind of piece, which may have `later` others after it. `next` has
// those of the piece after it, if any.
fn Limits.new<T: Equal>(
  first: [T],
  matched: [T],
  copied: [T],
  next: read Limits?,
  later: ProofOnly<Int>,
) -> Limits {
  spec puzzle = Puzzle<T> { first, second: matched, third: copied }
  proved require if next is some(limits) {
    later > 0 and limits.are_for(swapped(puzzle), later - 1)
  } else {
    later == 0
  }

  claim result.are_for(puzzle, later)

  columns = matched.size + 1
  if copied.size >= u32.max_value() or first.size >= Size.max_items() / columns {
    too_long(max(first.size, max(matched.size, copied.size)))
  }

  var cells = List.filled((first.size + 1) * columns, u32(0))

  // The last piece copies all that's left.
  cells[cells.size - 1] = u32(copied.size + 1)

  spec blank = cells
  for i in reverse 0..first.size + 1 {
    invariant every at in 0..i * columns { cells[at] == blank[at] }
    invariant every at in i * columns..cells.size { cells[at] == true_cell(puzzle, at, later) }

    row = i * columns
    spec before = cells

    // Any other piece can end wherever the next can start. There, the two positions swap roles.
    if next is some(limits) {
      next_row = limits.row(i)
      prove every k in 0..=copied.size {
        next_row[k] == true_limit(swapped(puzzle), i, k, later - 1)
      } by {
        reads_limit(limits, swapped(puzzle), i, k, later - 1)
      }

      var limit = next_row.size
      for j in 0..columns {
        invariant every at in 0..cells.size {
          cells[at]
            == if row <= at < row + j {
              ending_limit(puzzle, i, at - row, later, copied.size + 1)
            } else {
              before[at]
            }
        }

        invariant every k in limit..next_row.size { next_row[k] <= j }

        while limit > 0 and next_row[limit - 1] <= j {
          invariant every k in limit..next_row.size { next_row[k] <= j }

          limit -= 1
        }

        prove every k in 0..=copied.size { can_end(puzzle, i, j, k, later) == (j < next_row[k]) }
        cells[row + j] = u32(limit)
      }
    }

    prove every at in row..row + columns {
      cells[at] == ending_limit(puzzle, i, at - row, later, copied.size + 1)
    }

    // A piece can also match one more symbol before it ends.
    if i < first.size {
      for j, symbol in matched {
        if symbol == first[i] {
          cells[row + j] = max(cells[row + j], cells[row + columns + j + 1])
        }
      }
    }

    prove every at in row..row + columns { cells[at] == true_cell(puzzle, at, later) } by {
      cell_at(puzzle, i, at - row, later)
      cell_by_cases(puzzle, i, at - row, later)
    }
  }

  Limits { columns, cells }
}

type Layer { carried: Limits, exchanged: Limits }

// Says which points can reach the end of all three sequences, and in how many pieces.
// `budget` is the most pieces that a solution may have. layers[n] is for a piece that has at most n
// others after it, and the last layer stands for any later ones.
pub type Reach { pub readonly budget: Int, layers: List<Layer> }

// What `can_finish` reads from the tables.
pub spec fn Reach.allows(self, point: Point, nth: Int) -> Bool {
  if nth > @budget { return false }
  layer = @layers.get(min(@budget - nth, @layers.size - 1)) else return false
  limits = if point.kind is :carried { layer.carried } else { layer.exchanged }
  limits.cells.get(point.first * limits.columns + point.matched) is some(limit)
    and point.copied < limit
}

// Whether every layer has a cell for the point.
pub spec fn Reach.covers(self, point: Point) -> Bool {
  (@budget <= 0 or @layers.size > 0) and every layer in @layers {
    limits = if point.kind is :carried { layer.carried } else { layer.exchanged }
    point.matched < limits.columns and (point.first + 1) * limits.columns <= limits.cells.size
  }
}

// Whether the tables allow just the points that can finish within the budget.
pub spec fn Reach.is_exact<T: Equal>(self, puzzle: Puzzle<T>) -> Bool {
  @budget < Int.max_value()
    and (every point: Point { not point.is_inside(puzzle) or @covers(point) })
    and every point: Point {
      every nth: Int {
        if nth >= 1 and point.is_inside(puzzle) {
          @allows(point, nth) == point.finishes(puzzle, @budget - nth)
        }
      }
    }
}

// Returns tables for as many pieces as the best solution has and `extra_pieces` more, or none if
// there's no solution.
pub fn Reach.of<T: Equal + Copy + Owned>(
  first: [T],
  second: [T],
  third: [T],
  extra_pieces: Size = 0,
) -> Reach? {
  spec puzzle = Puzzle<T> { first, second, third }
  claim (result is not none) == puzzle.has_solution()
  claim if result is some(reach) {
    reach.is_exact(puzzle)
      and finishes_in(puzzle, reach.budget - extra_pieces)
      and not finishes_in(puzzle, reach.budget - extra_pieces - 1)
  }

  claim terminates

  if not is_solvable(first, second, third) { return none }

  proof solvable_when_dealt(puzzle)
  spec most = enough_pieces(puzzle)
  var reach = Reach { budget: 0, layers: [] }
  while not Kind.all.any(kind => reach.can_finish(Point.start(kind), 1)) {
    invariant reach.budget == reach.layers.size and reach.has_true_layers(puzzle)
    invariant reach.is_exact(puzzle)
    decreases most - reach.budget

    reach.add_layer(first, second, third)
    reach.budget += 1
    proof true_layers_are_exact(reach, puzzle)
  }

  reach.budget += extra_pieces
  while reach.layers.size < reach.budget and not reach.is_settled() {
    reach.add_layer(first, second, third)
  }

  proof if reach.layers.size < reach.budget {
    last = reach.layers[reach.layers.size - 1]
    equal_limits_gain_nothing(last.carried, puzzle, reach.layers.size - 2)

    // The argument is the same for the other kind of piece.
    equal_limits_gain_nothing(last.exchanged, swapped(puzzle), reach.layers.size - 2)
  }

  proof true_layers_are_exact(reach, puzzle)
  reach
}

// Each layer depends only on the one before, so once two are the same, all the rest would be.
fn Reach.is_settled(self) -> Bool {
  @layers.size >= 2 and @layers[@layers.size - 1] == @layers[@layers.size - 2]
}

fn Reach.add_layer<T: Equal>(edit self, first: [T], second: [T], third: [T]) {
  spec puzzle = Puzzle<T> { first, second, third }
  proved require @has_true_layers(puzzle)
  claim @has_true_layers(puzzle)
  claim @budget == old @budget and @layers.size == old @layers.size + 1

  last: read Layer? = @layers.last()
  @layers.push(Layer {
    carried: Limits.new(first, second, third, last?.exchanged, proof_only(@layers.size)),
    exchanged: Limits.new(first, third, second, last?.carried, proof_only(@layers.size)),
  })
}

// Returns whether a solution within the budget goes on from a point in its nth piece.
internal fn Reach.can_finish(self, point: Point, nth: Int) -> Bool {
  require nth >= 1
  proved require @covers(point)
  claim result == @allows(point, nth)

  if nth > @budget { return false }
  layer = @layers[min(@budget - nth, @layers.size - 1)]
  row = match point.kind {
    :carried => layer.carried.row(point.first)
    :exchanged => layer.exchanged.row(point.first)
  }

  point.copied < row[point.matched]
}
