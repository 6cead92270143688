import ./tests/model { Word }

expect is_solvable("walk".bytes, "walked".bytes, "talk".bytes)
expect not is_solvable("go".bytes, "went".bytes, "walk".bytes)

// Every letter is there, but not in the right order.
expect not is_solvable("go".bytes, "went".bytes, "dog".bytes)

test "every small proportion is solvable exactly when the model solves it" {
  words = model.all_words(3)
  for first in words {
    for second in words {
      for third in words {
        expect is_solvable(first, second, third) != model.solutions(first, second, third).is_empty()
      }
    }
  }
}

test "so is a longer one" (first: Word, second: Word, third: Word) {
  expect is_solvable(first, second, third) != model.solutions(first, second, third).is_empty()
}
