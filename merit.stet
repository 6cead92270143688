// For proofs only. Says exactly which settings are recommended.

part proofs/best

import ./analogy { Percentage, Recommendation, Settings }
import ./trial { Trial, inputs_of, same_totals, totals_agree }

// The 81 settings, in order. A place in that order is a number of four digits in base 3.
pub spec fn are_all_settings(list: [Settings]) -> Bool {
  list.size == 81 and every n in 0..81 { is_nth(list[n], n) }
}

spec fn is_nth(settings: Settings, n: Int) -> Bool {
  (match settings.similarity {
    :edits => 0
    :ending => 1
    :beginning => 2
  }) == n / 27
    and settings.voters == [1, 3, 5][n / 9 % 3]
    and settings.least_share == [0, 70, 100][n / 3 % 3]
    and match n % 3 {
      0 => settings.greatest_distance is none
      1 => settings.greatest_distance is some(2)
      else => settings.greatest_distance is some(1)
    }
}

pub spec fn qualifies<T: Equal + Copy + Owned>(
  store: Trial<T>,
  settings: Settings,
  ceiling: Int,
) -> Bool {
  (right, wrong) = (store.total(settings, :right), store.total(settings, :wrong))
  right >= 1 and wrong * 100 <= ceiling * (right + wrong)
}

// More right is better, and then fewer wrong.
pub spec fn does_better<T: Equal + Copy + Owned>(
  store: Trial<T>,
  one: Settings,
  other: Settings,
) -> Bool {
  gain = store.total(one, :right) - store.total(other, :right)
  gain > 0 or (gain == 0 and store.total(one, :wrong) < store.total(other, :wrong))
}

pub spec fn is_among_best<T: Equal + Copy + Owned>(
  store: Trial<T>,
  settings: Settings,
  rivals: [Settings],
  ceiling: Int,
) -> Bool {
  qualifies(store, settings, ceiling) and every rival in rivals {
    not (qualifies(store, rival, ceiling) and does_better(store, rival, settings))
  }
}

// Whether these are just the best of the tried settings, in their order, with their true totals.
pub spec fn are_the_best<T: Equal + Copy + Owned>(
  store: Trial<T>,
  best: [Recommendation],
  tried: [Settings],
  ceiling: Int,
) -> Bool {
  best.map(one => one.settings)
      == tried.filter(settings => is_among_best(store, settings, tried, ceiling))
    and (every one in best { store.has_totals(one.settings, one.totals) })
    and every settings in tried { store.has_verdicts(inputs_of(store.examples), settings) }
}
