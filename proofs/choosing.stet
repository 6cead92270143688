// Why the trials that `best_of` keeps have just the best settings.

part of analogy

proof fn ties_are_best<T: Key + Copy + Owned>(
  store: Trial<T>,
  trials: [Recommendation],
  best: Recommendation,
  ceiling: Percentage,
) {
  spec rivals = trials.map(trial => trial.settings)

  require every trial in trials { store.has_totals(trial.settings, trial.totals) }
  require trials.has(best), qualifies(store, best.settings, ceiling)
  require every trial in trials {
    if qualifies(store, trial.settings, ceiling) {
      best.totals.standing() <= trial.totals.standing()
    }
  }

  claim every trial in trials {
    is_among_best(store, trial.settings, rivals, ceiling) == trial.totals.ties_with(best.totals)
  } by {
    prove rivals.has(best.settings)
    prove every rival in trials {
      not qualifies(store, rival.settings, ceiling)
        or not merit.does_better(store, rival.settings, best.settings)
    }
  }

  claim trials.filter(trial => is_among_best(store, trial.settings, rivals, ceiling))
      == trials.filter(trial => trial.totals.ties_with(best.totals)) by {
    filter_same(
      trials,
      trial => is_among_best(store, trial.settings, rivals, ceiling),
      trial => trial.totals.ties_with(best.totals),
    )
  }
}

proof fn filters_settings(trials: [Recommendation], keep: fn(Settings) -> Bool) {
  claim trials.filter(trial => keep(trial.settings)).map(trial => trial.settings)
    == trials.map(trial => trial.settings).filter(keep)

  if trials.size > 0 { filters_settings(trials[..trials.size - 1], keep) }
}
