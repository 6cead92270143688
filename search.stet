// Lists the solutions of a proportion. There are two searches: `find_all`, which is here and solves
// any proportion, and `find_few` in shortcut.stet, which is quicker but gives up on hard ones. Only
// recommending uses the second. What they share is in paths.stet.
//
// One fourth sequence can be cut in a great many ways, so `find_all` doesn't go through cuttings.
// It spells the fourth sequence a symbol at a time, and follows all the cuttings that spell the
// same thing together. Each solution is therefore found once. It only steps where the Reach says
// that the end can be reached, so there are no dead ends either.

part paths, shortcut, proofs/goals, proofs/paths, proofs/sketches, proofs/work

import ./cuts { Cut, are_cuts, is_piece }
import ./proportion {
  Cutting, Cuttings, Piece, Puzzle, Solution, Spelling, checked, counts_balance, joined, rebuilds,
}
import ./reach { Kind, Point, Reach }
import ./similarity { ends_alike, shared_beginning, shared_ending }
import ./walk

// A proportion has more solutions than the caller allowed. Returning just some would hide ties.
pub data TooManySolutions { limit: Size }

pub TooManySolutions is Shown {
  fn text(self) -> Text {
    "a proportion has more solutions than max_solutions, which is {@limit}"
  }
}

// The paths that have spelled the same start of a fourth sequence.
type Branch<T> { paths: List<Path>, spelling: ProofOnly<Spelling<T>> }

type Search<T> { given: Given<T>, reach: Reach }

// Returns the pieces of each solution that has at most `extra_pieces` more than the best.
pub fn find_all<T: Key + Copy + Owned>(
  first: [T],
  second: [T],
  third: [T],
  extra_pieces: Size,
  max_solutions: Size?,
) -> List<List<Piece<List<T>>>> {
  spec puzzle = Puzzle<T> { first, second, third }
  claim if fails {
    max_solutions is some(most)
      and fails TooManySolutions { limit: most }
      and puzzle.has_more_solutions_than(most, extra_pieces)
  }

  claim if succeeds and max_solutions is some(most) { result.size <= most }
  claim if succeeds { puzzle.has_solutions(result, extra_pieces) }
  claim if succeeds { (result.size > 0) == puzzle.has_solution() }
  claim if succeeds { puzzle.is_covered_by(result, extra_pieces) }

  claim terminates

  reach = Reach.of(first, second, third, extra_pieces) else return []
  search = Search { given: Given { first, second, third }, reach }

  var found = List<List<Piece<List<T>>>>()
  var branches =
    [Branch<T> { paths: search.starts(), spelling: proof_only(Spelling { symbols: [] }) }].list()
  proof unfold search.is_on_track(branches, found)
  while branches.pop() is some(branch) {
    invariant search.is_on_track(branches, found)
    invariant if max_solutions is some(most) { found.size <= most }
    decreases search.work_left(branches)

    search.explore(branch, edit branches, edit found)
    if max_solutions is some(limit) and found.size > limit {
      proof found_are_solutions(search, branches, found, extra_pieces)
      prove puzzle.has_solutions(Cuttings<T> { all: found }.all, extra_pieces)
      fail TooManySolutions { limit }
    }
  }

  proof found_are_solutions(search, branches, found, extra_pieces)
  proof unfold search.is_on_track(branches, found)
  proof goals_cover_cuttings(search, found, extra_pieces)
  found
}

// What holds between one branch and the next: nothing is false, repeated or missed.
spec fn Search.is_on_track<T: Equal + Copy + Owned>(
  self,
  branches: [Branch<T>],
  found: [List<Piece<List<T>>>],
) -> Bool {
  opaque

  (every pieces in found { @is_solved_by(pieces) })
    and (every open in branches { @are_live(open.paths, open.spelled()) })
    and are_apart(branches, found)
    and @misses_nothing(branches, found)
}

// Records the solution that a branch has spelled, if it has, and opens the branches that follow it.
fn Search.explore<T: Key + Copy + Owned>(
  self,
  take branch: Branch<T>,
  edit branches: List<Branch<T>>,
  edit found: List<List<Piece<List<T>>>>,
) {
  proved require @reach.is_exact(@puzzle()), @is_on_track(branches + [branch], found)
  claim @is_on_track(branches, found) and found.size <= old found.size + 1
  claim @work_left(branches) < @work_left(old branches + [branch])

  spec (start, others) = (branch, branches)
  Branch { paths: seeds, spelling } = take branch
  spec spelled = spelling.symbols
  paths = @spread(seeds, spelling)
  if @solution(paths, spelling) is some(pieces) { found.push(pieces) }

  spec spread = paths
  groups = @spell_next(paths, spelling)
  spec forks = groups
  fork(edit branches, groups, spelling)

  proof {
    added = branches[others.size..]

    // Each fork spells a different symbol next, which is why no solution is found twice.
    forks_are_apart(others, added, forks, spelled, found)
    forks_are_less_work(self, added, forks, spelled)
    prove every goal: Goal<T> {
      if @is_wanted(goal) { is_met(goal, found) or is_ahead(@puzzle(), goal, branches) }
    } by {
      if @is_wanted(goal) and any_leads_to(@puzzle(), start.paths, spelled, goal) {
        passes_goal_on(self, start.paths, spelled, spread, forks, added, goal)
      }
    }
  }
}

// Returns the pieces of the shortest path that has got to the end, if any has.
fn Search.solution<T: Equal + Copy + Owned>(
  self,
  paths: [Path],
  spelling: ProofOnly<Spelling<T>>,
) -> List<Piece<List<T>>>? {
  proved require @are_live(paths, spelling.symbols)
  claim if result is some(pieces) {
    @is_solved_by(pieces) and joined(pieces, :fourth) == spelling.symbols
  }

  claim every path in paths {
    if @is_end(path.point) { result is some(pieces) and pieces.size <= path.pieces }
  }

  finished = paths.filter(path => @is_end(path.point))
  shortest = try finished.min_by(path => path.pieces)
  prove @is_live(shortest, spelling.symbols)
  @given.pieces(shortest, spelling)
}

// Returns a path for each kind of piece that a solution can start with.
fn Search.starts<T: Equal>(self) -> List<Path> {
  proved require @reach.is_exact(@puzzle())
  claim @are_live(result, [])
  claim every goal: Goal<T> {
    if @is_wanted(goal) { any_leads_to(@puzzle(), result, [], goal) }
  }

  paths = Kind.all.map(Path.start).filter(path => @can_finish(path))
  prove every path in paths { path.has_spelled(@puzzle(), []) } by { starts_truly(@puzzle(), path) }
  prove every goal: Goal<T> {
    if @is_wanted(goal) { any_leads_to(@puzzle(), paths, [], goal) }
  } by {
    if @is_wanted(goal) {
      kind: Kind = if leads_to(@puzzle(), Point.start(:carried), 1, goal) {
        :carried
      } else {
        :exchanged
      }

      is_allowed(self, Point.start(kind), 1, goal)
      prove any path in paths { path.point == Point.start(kind) and path.pieces == 1 }
    }
  }

  paths
}

// Adds a branch for each symbol that can come next.
fn fork<T: Key + Copy + Owned>(
  edit branches: List<Branch<T>>,
  take groups: Map<T, List<Path>>,
  spelling: ProofOnly<Spelling<T>>,
) {
  spec spelled = spelling.symbols
  spec others = old branches
  claim branches.size >= others.size and identical(branches[..others.size], others)
  claim are_forks(branches[others.size..], groups, spelled)

  for symbol, group in take groups {
    branches.push(Branch {
      paths: group,
      spelling: proof_only(Spelling { symbols: spelled + [symbol] }),
    })
  }
}

fn Search.can_finish(self, path: Path) -> Bool {
  proved require @reach.covers(path.point), path.pieces >= 1

  @reach.can_finish(path.point, path.pieces)
}

fn Search.is_end(self, point: Point) -> Bool {
  cut = Cut.at(point)
  (cut.first, cut.second, cut.third) == (@given.first.size, @given.second.size, @given.third.size)
}

// Returns the best path to each point that can be reached without spelling another symbol, which
// is by matching symbols of `first` and by starting new pieces.
fn Search.spread<T: Equal>(
  self,
  take seeds: List<Path>,
  spelling: ProofOnly<Spelling<T>>,
) -> List<Path> {
  spec spelled = spelling.symbols
  proved require @reach.is_exact(@puzzle()), @are_live(seeds, spelled)
  claim @are_live(result, spelled) and @are_spread(result)
  claim every seed in seeds { reaches(result, seed.point, seed.pieces) }

  claim terminates

  var best = Map<Point, Path>()
  while seeds.pop() is some(path) {
    invariant @are_live(seeds, spelled)
    invariant every point, known in best { known.point == point and @is_live(known, spelled) }

    invariant every seed in old seeds { is_known(best, seeds, seed.point, seed.pieces) }
    invariant every _, known in best {
      every next: Point {
        every nth: Int {
          if @is_silent_step(known, next, nth) { is_known(best, seeds, next, nth) }
        }
      }
    }

    decreases seeds.sum(seed => @seed_work(seed))

    point = path.point
    if best.get(point) is some(known) and known.pieces <= path.pieces { continue }

    switched = point.switched()
    if @reach.can_finish(switched, path.pieces + 1) {
      seeds.push(path.start_piece(switched))
      proof switches_truly(@puzzle(), spelled, path, seeds[seeds.size - 1])
    }

    if @given.first.get(point.first) is some(symbol)
        and @given.matched(point.kind).get(point.matched) == symbol {
      next = Point { ..point, first: point.first + 1, matched: point.matched + 1 }
      proof matches_truly(@puzzle(), spelled, path, next)
      if @reach.can_finish(next, path.pieces) { seeds.push(Path { ..path, point: next }) }
    }

    best[point] = path
  }

  best.values()
}

// Has each path copy one more symbol to the fourth sequence, and groups them by that symbol.
fn Search.spell_next<T: Key + Copy + Owned>(
  self,
  take paths: List<Path>,
  spelling: ProofOnly<Spelling<T>>,
) -> Map<T, List<Path>> {
  spec spelled = spelling.symbols
  proved require @reach.is_exact(@puzzle()), @are_live(paths, spelled)
  claim every symbol, group in result { @are_live(group, spelled + [symbol]) }
  claim @have_copied(paths, result)
  claim every symbol, _ in result { @symbols().has(symbol) and spelled.size < @symbols().size }

  var groups = Map<T, List<Path>>()
  for at, path in take paths {
    invariant @have_copied((old paths)[..at], groups)
    invariant every symbol, _ in groups {
      @symbols().has(symbol) and spelled.size < @symbols().size
    }

    point = path.point
    symbol = @given.copied(point.kind).get(point.copied) else continue
    proof copies_truly(
      @puzzle(),
      spelled,
      path,
      Point { ..point, copied: point.copied + 1 },
      symbol,
    )
    next = Path { ..path, point: Point { ..point, copied: point.copied + 1 } }
    if @can_finish(next) { groups.get_or_insert(symbol, []).push(next) }
  }

  groups
}
