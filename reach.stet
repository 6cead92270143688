// Works out whether a proportion can be completed, without building any solution.

// Returns whether some fourth sequence completes the proportion. That's so exactly when the symbols
// of `first` can be dealt into two hands, of which one appears in order in `second` and the other
// in `third`.
pub fn is_solvable<T: Equal>(first: [T], second: [T], third: [T]) -> Bool {
  too_many = third.size + 1

  // needed[j] is the shortest start of `third` that, with second[..j], covers the symbols so far.
  var needed = List.filled(second.size + 1, 0)

  // past_next[k] is the position just past the current symbol's first copy in third[k..].
  var past_next = List.filled(too_many + 1, too_many)

  for symbol in first {
    for k in reverse 0..third.size {
      past_next[k] = if third[k] == symbol { k + 1 } else { past_next[k + 1] }
    }

    var by_second = too_many
    for j in 0..=second.size {
      before = needed[j]
      needed[j] = min(by_second, past_next[before])
      if j < second.size and second[j] == symbol { by_second = before }
    }

    if needed[second.size] == too_many { return false }
  }

  true
}
