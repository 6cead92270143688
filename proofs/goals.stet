// Why the search misses nothing: whatever a walk can spell within the budget has been found in no
// more pieces, or else some path of an open branch can still spell it.

part of search

// A fourth sequence, and the most pieces to spell it in.
spec data Goal<T> { fourth: List<T>, pieces: Int }

spec fn Search.is_wanted<T: Equal>(self, goal: Goal<T>) -> Bool {
  goal.pieces <= @reach.budget and walk.spells_in(@puzzle(), goal.fourth, goal.pieces)
}

spec fn is_met<T: Equal + Copy + Owned>(goal: Goal<T>, found: [List<Piece<List<T>>>]) -> Bool {
  any pieces in found {
    joined(pieces, :fourth) == goal.fourth and pieces.size <= goal.pieces
  }
}

// Whether a walk can meet the goal from a point in its nth piece.
spec fn leads_to<T: Equal>(puzzle: Puzzle<T>, point: Point, nth: Int, goal: Goal<T>) -> Bool {
  walk.spells(
    point.kind.facing(puzzle),
    goal.fourth,
    point.first,
    point.matched,
    point.copied,
    goal.pieces - nth,
  )
}

spec fn any_leads_to<T: Equal>(
  puzzle: Puzzle<T>,
  paths: [Path],
  spelled: [T],
  goal: Goal<T>,
) -> Bool {
  spelled.is_prefix_of(goal.fourth)
    and any path in paths { leads_to(puzzle, path.point, path.pieces, goal) }
}

spec fn is_ahead<T: Equal>(puzzle: Puzzle<T>, goal: Goal<T>, branches: [Branch<T>]) -> Bool {
  any open in branches { any_leads_to(puzzle, open.paths, open.spelled(), goal) }
}

spec fn Search.misses_nothing<T: Equal + Copy + Owned>(
  self,
  branches: [Branch<T>],
  found: [List<Piece<List<T>>>],
) -> Bool {
  every goal: Goal<T> {
    if @is_wanted(goal) { is_met(goal, found) or is_ahead(@puzzle(), goal, branches) }
  }
}

// Whether one of the paths gets to the point in at most this many pieces.
spec fn reaches(paths: [Path], point: Point, pieces: Int) -> Bool {
  any path in paths { path.point == point and path.pieces <= pieces }
}

// Whether a step that spells nothing leads from the path to this point and piece, and can finish.
spec fn Search.is_silent_step<T: Equal>(self, path: Path, next: Point, nth: Int) -> Bool {
  point = path.point
  is_switch = next == point.switched() and nth == path.pieces + 1
  is_match = walk.can_match(point.kind.facing(@puzzle()), point.first, point.matched)
    and next.kind == point.kind
    and next.first == point.first + 1
    and next.matched == point.matched + 1
    and next.copied == point.copied
    and nth == path.pieces
  (is_switch or is_match) and @reach.allows(next, nth)
}

spec fn Search.are_spread<T: Equal>(self, paths: [Path]) -> Bool {
  every path in paths {
    every next: Point {
      every nth: Int {
        if @is_silent_step(path, next, nth) { reaches(paths, next, nth) }
      }
    }
  }
}

// Whether the path meets the goal where it stands, or else by copying a symbol next.
spec fn ends_goal<T: Equal>(puzzle: Puzzle<T>, path: Path, goal: Goal<T>) -> Bool {
  Point { kind, first, matched, copied } = path.point
  walk.is_at_end(kind.facing(puzzle), first, matched, copied)
    and goal.fourth.size == matched + copied - first
    and path.pieces <= goal.pieces
}

spec fn copies_for_goal<T: Equal>(puzzle: Puzzle<T>, path: Path, goal: Goal<T>) -> Bool {
  Point { kind, first, matched, copied } = path.point
  walk.can_copy(kind.facing(puzzle), goal.fourth, copied, matched + copied - first)
    and walk.spells(
      kind.facing(puzzle),
      goal.fourth,
      first,
      matched,
      copied + 1,
      goal.pieces - path.pieces,
    )
}

// A walk that meets a goal within the budget only goes where the tables allow.
proof fn is_allowed<T: Equal>(search: Search<T>, point: Point, nth: Int, goal: Goal<T>) {
  require search.reach.is_exact(search.puzzle()), goal.pieces <= search.reach.budget
  require nth >= 1, leads_to(search.puzzle(), point, nth, goal)
  claim search.reach.allows(point, nth)

  facing = point.kind.facing(search.puzzle())
  walk.more_pieces_finish(
    facing,
    point.first,
    point.matched,
    point.copied,
    goal.pieces - nth,
    search.reach.budget - nth,
  )
}

proof fn fewer_pieces_lead<T: Equal>(puzzle: Puzzle<T>, path: Path, nth: Int, goal: Goal<T>) {
  require path.pieces <= nth, leads_to(puzzle, path.point, nth, goal)
  claim leads_to(puzzle, path.point, path.pieces, goal)

  Point { kind, first, matched, copied } = path.point
  walk.more_pieces_spell(
    kind.facing(puzzle),
    goal.fourth,
    first,
    matched,
    copied,
    goal.pieces - nth,
    goal.pieces - path.pieces,
  )
}

// Follows a walk's silent steps through paths that are spread, until it ends or copies a symbol.
proof fn follows_walk<T: Equal>(
  search: Search<T>,
  paths: [Path],
  point: Point,
  nth: Int,
  goal: Goal<T>,
) {
  spec puzzle = search.puzzle()

  require search.reach.is_exact(puzzle), goal.pieces <= search.reach.budget
  require search.are_spread(paths), every path in paths { path.pieces >= 1 }
  require reaches(paths, point, nth), leads_to(puzzle, point, nth, goal)
  decreases (goal.pieces - nth, puzzle.first.size - point.first)

  claim any path in paths {
    ends_goal(puzzle, path, goal) or copies_for_goal(puzzle, path, goal)
  }

  if paths.first_where(path => path.point == point and path.pieces <= nth) is some(path) {
    Point { kind, first, matched, copied } = point
    facing = kind.facing(puzzle)
    later = goal.pieces - nth
    if walk.can_match(facing, first, matched)
        and walk.spells(facing, goal.fourth, first + 1, matched + 1, copied, later) {
      next = Point { kind, first: first + 1, matched: matched + 1, copied }
      walk.more_pieces_spell(
        facing,
        goal.fourth,
        first + 1,
        matched + 1,
        copied,
        later,
        goal.pieces - path.pieces,
      )
      is_allowed(search, next, path.pieces, goal)
      follows_walk(search, paths, next, nth, goal)
    } else if later > 0
        and walk.spells(walk.swapped(facing), goal.fourth, first, copied, matched, later - 1) {
      next = point.switched()
      walk.more_pieces_spell(
        walk.swapped(facing),
        goal.fourth,
        first,
        copied,
        matched,
        later - 1,
        goal.pieces - path.pieces - 1,
      )
      is_allowed(search, next, path.pieces + 1, goal)
      follows_walk(search, paths, next, nth + 1, goal)
    } else {
      walk.more_pieces_spell(
        facing,
        goal.fourth,
        first,
        matched,
        copied + 1,
        later,
        goal.pieces - path.pieces,
      )
    }
  }
}

// Whether each path that can copy a symbol and still finish has done so, in that symbol's group.
spec fn Search.have_copied<T: Key + Copy + Owned>(
  self,
  paths: [Path],
  groups: Map<T, List<Path>>,
) -> Bool {
  every path in paths { @has_copied(path, groups) }
}

spec fn Search.has_copied<T: Key + Copy + Owned>(
  self,
  path: Path,
  groups: Map<T, List<Path>>,
) -> Bool {
  symbol = @given.copied(path.point.kind).get(path.point.copied) else return true
  next = Point { ..path.point, copied: path.point.copied + 1 }
  not @reach.allows(next, path.pieces)
    or (groups.get(symbol) is some(group) and reaches(group, next, path.pieces))
}

// A goal that a branch leads to is met by one of its spread paths, or else a fork leads to it.
proof fn passes_goal_on<T: Key + Copy + Owned>(
  search: Search<T>,
  seeds: [Path],
  spelled: [T],
  paths: [Path],
  groups: Map<T, List<Path>>,
  added: [Branch<T>],
  goal: Goal<T>,
) {
  spec puzzle = search.puzzle()

  require search.reach.is_exact(puzzle), goal.pieces <= search.reach.budget
  require search.are_live(paths, spelled), search.are_spread(paths)
  require every seed in seeds { reaches(paths, seed.point, seed.pieces) }
  require search.have_copied(paths, groups), are_forks(added, groups, spelled)
  require any_leads_to(puzzle, seeds, spelled, goal)

  claim is_ahead(puzzle, goal, added)
    or (spelled == goal.fourth and any path in paths { ends_goal(puzzle, path, goal) })

  if seeds.first_where(seed => leads_to(puzzle, seed.point, seed.pieces, goal)) is some(seed) {
    follows_walk(search, paths, seed.point, seed.pieces, goal)
  }

  if paths.first_where(path => copies_for_goal(puzzle, path, goal)) is some(path) {
    prove search.is_live(path, spelled) and search.has_copied(path, groups)
    next = Point { ..path.point, copied: path.point.copied + 1 }
    is_allowed(search, next, path.pieces, goal)
    symbol = goal.fourth[spelled.size]
    prove search.given.copied(next.kind).get(path.point.copied) == symbol
    if groups.entry_list().find_where(entry => entry.key == symbol) is some(at) {
      group = added[at].paths
      prove reaches(group, next, path.pieces)
      if group.first_where(other => other.point == next and other.pieces <= path.pieces)
          is some(other) {
        fewer_pieces_lead(puzzle, other, path.pieces, goal)
      }
    }
  }
}

// Once every goal is met, so is every cutting that's near enough to the best.
proof fn goals_cover_cuttings<T: Equal + Copy + Owned>(
  search: Search<T>,
  found: [List<Piece<List<T>>>],
  extra_pieces: Int,
) {
  spec puzzle = search.puzzle()
  spec fewest = search.reach.budget - extra_pieces

  require search.misses_nothing([], found), extra_pieces >= 0, walk.finishes_in(puzzle, fewest)
  require every pieces in found {
    puzzle.is_cut_by(pieces) and pieces.size <= puzzle.second.size + puzzle.third.size
  }

  claim found.size > 0 and puzzle.is_covered_by(found, extra_pieces)

  facing = if walk.finishes(puzzle, 0, 0, 0, fewest - 1) { puzzle } else { walk.swapped(puzzle) }
  best = Goal<T> { fourth: walk.completed(facing, [], 0, 0, 0, fewest - 1), pieces: fewest }
  prove search.is_wanted(best) and is_met(best, found)
  if found.first_where(pieces => pieces.size <= fewest) is some(shortest) {
    prove puzzle.is_cut_by(Cutting<T> { pieces: shortest }.pieces)
    prove every cutting: Cutting<T> {
      if puzzle.is_cut_by(cutting.pieces)
          and puzzle.is_near_best(cutting.pieces.size, extra_pieces) {
        any pieces in found {
          joined(pieces, :fourth) == joined(cutting.pieces, :fourth)
            and pieces.size <= cutting.pieces.size
        }
      }
    } by {
      if puzzle.is_cut_by(cutting.pieces)
          and puzzle.is_near_best(cutting.pieces.size, extra_pieces) {
        walk.cutting_is_walk(puzzle, cutting.pieces)
        goal = Goal<T> {
          fourth: joined(cutting.pieces, :fourth),
          pieces: max(cutting.pieces.size, 1),
        }

        prove cutting.pieces.size <= Cutting<T> { pieces: shortest }.pieces.size + extra_pieces
        prove search.is_wanted(goal) and is_met(goal, found)
      }
    }
  }
}

// While paths spread, a point is known if it has a best path or there's a seed for it.
spec fn is_known(best: Map<Point, Path>, seeds: [Path], point: Point, pieces: Int) -> Bool {
  (best.get(point) is some(known) and known.pieces <= pieces) or reaches(seeds, point, pieces)
}
