// Why the same settings are the best in any order of the examples.

part of merit

pub proof fn best_agree<T: Key + Copy + Owned>(
  store: Trial<T>,
  reordered: Trial<T>,
  tried: [Settings],
  ceiling: Percentage,
  ours: [Recommendation],
  theirs: [Recommendation],
) {
  require store.reorders(reordered)
  require are_the_best(store, ours, tried, ceiling), are_the_best(reordered, theirs, tried, ceiling)
  claim ours == theirs

  prove every settings in tried {
    store.total(settings, :right) == reordered.total(settings, :right)
      and store.total(settings, :wrong) == reordered.total(settings, :wrong)
  } by {
    totals_agree(store, reordered, settings)
  }

  filter_same(
    tried,
    settings => is_among_best(store, settings, tried, ceiling),
    settings => is_among_best(reordered, settings, tried, ceiling),
  )
  prove every at, one in ours { one == theirs[at] } by {
    same_totals(store, reordered, one.settings, one.totals, theirs[at].totals)
  }
}
