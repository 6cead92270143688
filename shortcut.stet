// Lists the best solutions of an easy proportion, in a small part of the time that `find_all`
// takes. It goes a whole piece at a time, and has no exact tables to keep it out of dead ends, so
// it gives up on a proportion that isn't easy.

part of search

// These keep the time that's lost by giving up small, beside what `find_all` then takes.
const most_found = 16
const most_tries = 1000

// A number of pieces that can't fit costs no tries, so this ends the search when nothing fits.
const most_pieces = 1000

// A path that's at the start of a piece, and what it has spelled of the fourth sequence.
type Sketch<T> { path: Path, spelled: List<T> }

// For each kind of piece, a position in `first` before which one can't start and still finish.
type Earliest { carried: Size, exchanged: Size }

// A search for cuttings of `earliest.size` pieces. earliest[n] is for one that has n after it.
type Shortcut<T> { given: Given<T>, earliest: List<Earliest> }

// Returns every solution that has the fewest pieces, or none if it gives up. Their order and their
// cuttings may not be those that `find_all` gives.
pub fn find_few<T: Key + Copy + Owned>(
  first: [T],
  second: [T],
  third: [T],
) -> List<Solution<List<T>>>? {
  spec puzzle = Puzzle<T> { first, second, third }
  claim if result is some(solutions) { puzzle.has_best(solutions) }
  claim terminates
  claim never panics

  var shortcut = Shortcut { given: Given { first, second, third }, earliest: [] }
  var tries: Size = most_tries
  for fewer in 0..most_pieces {
    invariant identical(shortcut.puzzle(), puzzle) and shortcut.earliest.size == fewer
    invariant every goal: Goal<T> { not walk.spells_in(puzzle, goal.fourth, fewer) }

    shortcut.add_piece()
    found = try shortcut.find(edit tries)
    if not found.is_empty() {
      proof first_found_are_best(shortcut, found)
      return found
    }
  }

  none
}

// A piece has to match `first` all the way to where the next one can start, or else to its end.
fn Shortcut.add_piece<T: Equal>(edit self) {
  proved require @has_true_starts(), @earliest.size < most_pieces
  claim @has_true_starts() and @earliest.size == old @earliest.size + 1
  claim identical(@puzzle(), (old self).puzzle())

  spec puzzle = @puzzle()
  spec later = @earliest.size
  if @earliest.last() is some(next) {
    carried = start_of_ending_in(@given.first[..next.exchanged], @given.second)
    exchanged = start_of_ending_in(@given.first[..next.carried], @given.third)
    proof piece_starts_from(puzzle, later, next.exchanged, carried)
    proof piece_starts_from(walk.swapped(puzzle), later, next.carried, exchanged)
    @earliest.push(Earliest { carried, exchanged })
  } else {
    carried = @given.first.size - shared_ending(@given.first, @given.second)
    exchanged = @given.first.size - shared_ending(@given.first, @given.third)
    proof last_piece_starts_from(puzzle, carried)
    proof last_piece_starts_from(walk.swapped(puzzle), exchanged)
    @earliest.push(Earliest { carried, exchanged })
  }
}

// Returns where the longest ending of `symbols` starts that's anywhere in `other`.
fn start_of_ending_in<T: Equal>(symbols: [T], other: [T]) -> Size {
  claim result <= symbols.size and has_no_longer_ending(symbols, other, result)

  var longest = 0
  for end in 0..other.size + 1 { longest = max(longest, shared_ending(symbols, other[..end])) }

  symbols.size - longest
}

// Returns each solution that can be cut into that many pieces, or none if it gives up.
fn Shortcut.find<T: Key + Copy + Owned>(self, edit tries: Size) -> List<Solution<List<T>>>? {
  proved require @has_true_starts(), 1 <= @earliest.size <= most_pieces
  claim if result is some(found) { @are_true(found) and @misses_nothing([], found) }
  claim terminates

  var sketches = @starts(), found = List<Solution<List<T>>>()
  while sketches.pop() is some(sketch) {
    invariant @are_live(sketches) and @are_true(found) and @misses_nothing(sketches, found)
    decreases tries

    if tries == 0 { return none }
    tries -= 1
    if sketch.path.pieces == @earliest.size {
      @finish(sketch, edit found)
      if found.size > most_found { return none }
    } else if not @go_on(sketch, edit sketches, edit tries) {
      return none
    }
  }

  found
}

fn Shortcut.starts<T: Key + Copy + Owned>(self) -> List<Sketch<T>> {
  proved require @has_true_starts(), @earliest.size >= 1
  claim @are_live(result) and @misses_nothing(result, [])

  var sketches = List<Sketch<T>>()
  for at, kind in Kind.all {
    invariant every goal: Goal<T> {
      every done in Kind.all[..at] {
        if @is_wanted(goal) and leads_to(@puzzle(), Point.start(done), 1, goal) {
          @is_ahead(goal, sketches)
        }
      }
    }

    if @may_finish(Point.start(kind), 1) {
      path = Path.start(kind)
      sketches.push(Sketch { path, spelled: [] })
    }
  }

  sketches
}

// Records the solution of a sketch that's in its last piece, unless another cutting has given it.
fn Shortcut.finish<T: Key + Copy + Owned>(
  self,
  sketch: Sketch<T>,
  edit found: List<Solution<List<T>>>,
) {
  proved require @is_live(sketch), sketch.path.pieces == @earliest.size, @are_true(found)
  claim @are_true(found) and found.size <= old found.size + 1
  claim every goal: Goal<T> {
    if has_fourth(old found, goal.fourth) or @leads_to(sketch, goal) {
      has_fourth(found, goal.fourth)
    }
  }

  point = sketch.path.point
  fourth = sketch.spelled + @given.copied(point.kind)[point.copied..]
  proof last_piece_is_forced(self, sketch, fourth)
  if found.any(known => known.fourth == fourth) { return }

  spec spelling = Spelling<T> { symbols: fourth }
  pieces = @given.pieces(sketch.path, proof_only(spelling))
  found.push(checked(Solution { fourth, pieces }, @given.first, @given.second, @given.third))
}

// Adds a sketch for each place where the next piece might start. Returns false if that would take
// more tries than are left.
fn Shortcut.go_on<T: Key + Copy + Owned>(
  self,
  sketch: Sketch<T>,
  edit sketches: List<Sketch<T>>,
  edit tries: Size,
) -> Bool {
  proved require @has_true_starts(), @is_live(sketch), @are_live(sketches)
  proved require sketch.path.pieces < @earliest.size <= most_pieces
  claim tries <= old tries and @are_live(sketches)
  claim every goal: Goal<T> {
    if result and (@is_ahead(goal, old sketches) or @leads_to(sketch, goal)) {
      @is_ahead(goal, sketches)
    }
  }

  point = sketch.path.point
  least = max(@next_start(point.kind, sketch.path.pieces) - point.first, 0)
  most = @most_matched(point)
  copyable = @given.copied(point.kind).size - point.copied
  for matched in least..most + 1 {
    invariant @have_opened(old sketches, sketches, sketch, matched, 0)

    if tries <= copyable { return false }
    tries -= copyable + 1
    for copied in 0..copyable + 1 {
      invariant @have_opened(old sketches, sketches, sketch, matched, copied)

      @open(sketch, matched, copied, edit sketches)
    }
  }

  true
}

// Ends a sketch's piece after matching and copying so many symbols, and starts the next, if that
// may finish.
fn Shortcut.open<T: Key + Copy + Owned>(
  self,
  sketch: Sketch<T>,
  matched: Size,
  copied: Size,
  edit sketches: List<Sketch<T>>,
) {
  proved require @has_true_starts(), @is_live(sketch), @are_live(sketches)
  proved require sketch.path.pieces < @earliest.size <= most_pieces
  proved require can_cross(@puzzle(), sketch.path.point, matched, copied)
  claim @are_live(sketches)
  claim every goal: Goal<T> {
    if @is_ahead(goal, old sketches)
        or (@leads_to(sketch, goal) and @piece_for(sketch, goal) == (matched, copied)) {
      @is_ahead(goal, sketches)
    }
  }

  start = sketch.path.point
  point = Point {
    kind: start.kind,
    first: start.first + matched,
    matched: start.matched + matched,
    copied: start.copied + copied,
  }.switched()

  if not @may_finish(point, sketch.path.pieces + 1) { return }

  next = Sketch {
    path: sketch.path.start_piece(point),
    spelled: sketch.spelled + @given.copied(start.kind)[start.copied..start.copied + copied],
  }

  proof crosses_truly(@puzzle(), sketch, next, matched, copied)
  sketches.push(next)
}

// Returns false only if no cutting goes on from here, where its nth piece starts. The last piece
// has no choice left, so there it's exact.
fn Shortcut.may_finish<T: Equal>(self, point: Point, nth: Int) -> Bool {
  spec facing = point.kind.facing(@puzzle())
  spec later = @earliest.size - nth
  proved require @has_true_starts(), point.is_inside(@puzzle()), 1 <= nth <= @earliest.size
  claim if point.finishes(@puzzle(), later) { result }
  claim if result and later == 0 { matches_rest(facing, point.first, point.matched) }

  if nth == @earliest.size {
    proof last_piece_matches(facing, point.first, point.matched, point.copied)
    return @given.first[point.first..] == @given.matched(point.kind)[point.matched..]
  }

  end = @next_start(point.kind, nth)
  proof piece_matches(facing, point.first, point.matched, point.copied, later, end)
  point.first + @most_matched(point) >= end
}

// Returns the earliest start of the piece after the nth, which is of this kind.
fn Shortcut.next_start(self, kind: Kind, nth: Int) -> Size {
  proved require 1 <= nth < @earliest.size

  next = @earliest[@earliest.size - nth - 1]
  if kind is :carried { next.exchanged } else { next.carried }
}

fn Shortcut.most_matched<T: Equal>(self, point: Point) -> Size {
  proved require point.is_inside(@puzzle())

  shared_beginning(@given.first[point.first..], @given.matched(point.kind)[point.matched..])
}
