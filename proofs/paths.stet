// Why every path of the search is a true cutting of what it has spelled.

part of search

spec fn Given.puzzle(self) -> Puzzle<T> { Puzzle { first: @first, second: @second, third: @third } }

spec fn Search.puzzle(self) -> Puzzle<T> { @given.puzzle() }

spec fn Branch.spelled(self) -> [T] { @spelling.symbols }

// The cuts, earliest first.
spec fn listed(trail: Trail) -> [Cut] {
  claim result.size >= 1

  if trail.earlier is some(earlier) { listed(earlier) + [trail.cut] } else { [trail.cut] }
}

// Whether the path's cuts make true pieces as far as its point, and those spell `spelled`.
spec fn Path.has_spelled<T: Equal>(self, puzzle: Puzzle<T>, spelled: [T]) -> Bool {
  opaque

  claim if result {
    @point.is_inside(puzzle)
      and @pieces >= 1
      and spelled.size == @point.matched + @point.copied - @point.first
  }

  @trail.cut.kind == @point.kind
    and listed(@trail).size == @pieces
    and are_cuts(puzzle, spelled, listed(@trail), Cut.at(@point))
}

// The same of each path, which can also finish within the budget.
spec fn Search.are_live<T: Equal>(self, paths: [Path], spelled: [T]) -> Bool {
  every path in paths { @is_live(path, spelled) }
}

spec fn Search.is_live<T: Equal>(self, path: Path, spelled: [T]) -> Bool {
  path.has_spelled(@puzzle(), spelled) and path.pieces <= @reach.budget
}

proof fn starts_truly<T: Equal>(puzzle: Puzzle<T>, path: Path) {
  require path.point == Point.start(path.point.kind), path.pieces == 1
  require path.trail.cut == Cut.at(path.point), path.trail.earlier is none
  claim path.has_spelled(puzzle, [])
}

proof fn switches_truly<T: Equal>(puzzle: Puzzle<T>, spelled: [T], path: Path, next: Path) {
  require path.has_spelled(puzzle, spelled)
  require next.point == path.point.switched(), next.pieces == path.pieces + 1
  require next.trail.cut == Cut.at(next.point), identical(next.trail.earlier, some(path.trail))
  claim next.has_spelled(puzzle, spelled)
}

proof fn matches_truly<T: Equal>(puzzle: Puzzle<T>, spelled: [T], path: Path, next: Point) {
  spec point = path.point

  require path.has_spelled(puzzle, spelled),
    walk.can_match(point.kind.facing(puzzle), point.first, point.matched)
  require next.kind == point.kind, next.copied == point.copied
  require next.first == point.first + 1, next.matched == point.matched + 1

  claim Path { ..path, point: next }.has_spelled(puzzle, spelled)
}

proof fn copies_truly<T: Equal>(
  puzzle: Puzzle<T>,
  spelled: [T],
  path: Path,
  next: Point,
  symbol: T,
) {
  spec point = path.point

  require path.has_spelled(puzzle, spelled),
    point.kind.facing(puzzle).third.get(point.copied) == symbol
  require next.kind == point.kind, next.first == point.first
  require next.matched == point.matched, next.copied == point.copied + 1

  claim Path { ..path, point: next }.has_spelled(puzzle, spelled + [symbol])
}

spec fn diverge<T: Equal>(a: [T], b: [T]) -> Bool {
  not a.is_prefix_of(b) and not b.is_prefix_of(a)
}

// Whether no fourth sequence has been found twice, or can be.
spec fn are_apart<T: Equal + Copy + Owned>(
  branches: [Branch<T>],
  found: [List<Piece<List<T>>>],
) -> Bool {
  (every j in 0..found.size {
    every i in 0..j { joined(found[i], :fourth) != joined(found[j], :fourth) }
  })
    and (every j in 0..branches.size {
      every i in 0..j { diverge(branches[i].spelled(), branches[j].spelled()) }
    })
    and every open in branches {
      every pieces in found { not open.spelled().is_prefix_of(joined(pieces, :fourth)) }
    }
}

// Whether `added` has one branch for each group, which has spelled that group's symbol too.
spec fn are_forks<T: Key + Copy + Owned>(
  added: [Branch<T>],
  groups: Map<T, List<Path>>,
  spelled: [T],
) -> Bool {
  added.size == groups.size and every at, entry in groups.entry_list() {
    identical(added[at].paths, entry.value) and added[at].spelled() == spelled + [entry.key]
  }
}

proof fn forks_are_apart<T: Key + Copy + Owned>(
  branches: [Branch<T>],
  added: [Branch<T>],
  groups: Map<T, List<Path>>,
  spelled: [T],
  found: [List<Piece<List<T>>>],
) {
  require are_forks(added, groups, spelled), are_apart(branches, found)
  require every open in branches { diverge(open.spelled(), spelled) }
  require every pieces in found {
    joined(pieces, :fourth) == spelled or not spelled.is_prefix_of(joined(pieces, :fourth))
  }

  claim are_apart(branches + added, found)
}

spec fn Search.is_solved_by<T: Equal + Copy + Owned>(self, pieces: [Piece<List<T>>]) -> Bool {
  @puzzle().is_cut_by(pieces)
    and pieces.size <= @reach.budget
    and pieces.size <= @given.second.size + @given.third.size
}

proof fn found_are_solutions<T: Equal + Copy + Owned>(
  search: Search<T>,
  branches: [Branch<T>],
  found: [List<Piece<List<T>>>],
  extra_pieces: Int,
) {
  spec fewest = search.reach.budget - extra_pieces

  require search.is_on_track(branches, found),
    extra_pieces >= 0,
    not walk.finishes_in(search.puzzle(), fewest - 1)

  claim search.puzzle().has_solutions(found, extra_pieces)

  walk.no_cutting_is_shorter(search.puzzle(), fewest)
}
