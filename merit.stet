// For proofs only. Says exactly which settings are recommended.

import ./analogy { Percentage, Recommendation, Settings, Verdict }
import ./trial { Trial, inputs_of }

// The 81 settings, in order. A place in that order is a number of four digits in base 3.
pub spec fn are_all_settings(list: [Settings]) -> Bool {
  list.size == 81 and every n in 0..81 { is_nth(list[n], n) }
}

spec fn is_nth(settings: Settings, n: Int) -> Bool {
  (match settings.similarity {
    :edits => 0
    :ending => 1
    :beginning => 2
  }) == n / 27
    and settings.voters == [1, 3, 5][n / 9 % 3]
    and settings.least_share == [0, 70, 100][n / 3 % 3]
    and match n % 3 {
      0 => settings.greatest_distance is none
      1 => settings.greatest_distance is some(2)
      else => settings.greatest_distance is some(1)
    }
}

pub spec fn total<T: Equal + Copy + Owned>(
  store: Trial<T>,
  settings: Settings,
  verdict: Verdict,
) -> Int {
  inputs_of(store.examples).count(input => store.gives(input, settings, verdict))
}

pub spec fn qualifies<T: Equal + Copy + Owned>(
  store: Trial<T>,
  settings: Settings,
  ceiling: Int,
) -> Bool {
  (right, wrong) = (total(store, settings, :right), total(store, settings, :wrong))
  right >= 1 and wrong * 100 <= ceiling * (right + wrong)
}

// More right is better, and then fewer wrong.
pub spec fn does_better<T: Equal + Copy + Owned>(
  store: Trial<T>,
  one: Settings,
  other: Settings,
) -> Bool {
  gain = total(store, one, :right) - total(store, other, :right)
  gain > 0 or (gain == 0 and total(store, one, :wrong) < total(store, other, :wrong))
}

pub spec fn is_among_best<T: Equal + Copy + Owned>(
  store: Trial<T>,
  settings: Settings,
  rivals: [Settings],
  ceiling: Int,
) -> Bool {
  qualifies(store, settings, ceiling) and every rival in rivals {
    not (qualifies(store, rival, ceiling) and does_better(store, rival, settings))
  }
}
