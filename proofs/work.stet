// Why the search ends: each of its worklists replaces an item by a few that are nearer the end.

part of search

// The most items that one leads to, counting itself, if each is replaced by at most `fanout`.
spec fn work(fanout: Int, steps_left: Int) -> Int {
  require fanout >= 0
  decreases steps_left
  claim result >= 1

  if steps_left <= 0 { 1 } else { 1 + fanout * work(fanout, steps_left - 1) }
}

// A seed is replaced by one that has started a piece, and one that has matched a symbol.
spec fn Search.seed_work(self, seed: Path) -> Int {
  work(2, @reach.budget - seed.pieces + @given.first.size - seed.point.first)
}

// The second and third sequences have all the symbols that a branch can spell.
spec fn Search.symbols(self) -> [T] { @given.second + @given.third }

spec fn Search.branch_work(self, spelled: [T]) -> Int {
  work(@symbols().size, @symbols().size - spelled.size)
}

spec fn Search.work_left(self, branches: [Branch<T>]) -> Int {
  branches.sum(open => @branch_work(open.spelled()))
}

proof fn forks_are_less_work<T: Key + Copy + Owned>(
  search: Search<T>,
  added: [Branch<T>],
  groups: Map<T, List<Path>>,
  spelled: [T],
) {
  spec symbols = search.symbols()

  require are_forks(added, groups, spelled)
  require every symbol, _ in groups { symbols.has(symbol) and spelled.size < symbols.size }

  claim search.work_left(added) < search.branch_work(spelled)

  pigeonhole(groups.entry_list(), entry => entry.key, symbols)
  if added.size > 0 {
    each_work = work(symbols.size, symbols.size - spelled.size - 1)
    prove spelled.size < symbols.size and groups.has(groups.entry_list()[0].key)
    prove search.work_left(added) == added.size * each_work
  }
}
