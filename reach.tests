import ./tests/model { Letter, Word }

expect is_solvable("walk".bytes, "walked".bytes, "talk".bytes)
expect not is_solvable("go".bytes, "went".bytes, "walk".bytes)

// Every letter is there, but not in the right order.
expect not is_solvable("go".bytes, "went".bytes, "dog".bytes)

// The quick way to deal this gives its a to the third sequence, which leaves no place for its b.
expect not deals_at_once("ab".bytes, "xa".bytes, "ba".bytes)
expect is_solvable("ab".bytes, "xa".bytes, "ba".bytes)

expect Reach.of("walk".bytes, "walked".bytes, "talk".bytes)?.budget == 2
expect Reach.of("sing".bytes, "sang".bytes, "ring".bytes)?.budget == 2
expect Reach.of("sing".bytes, "sang".bytes, "drink".bytes)?.budget == 3

fn expect_as_model(first: [Letter], second: [Letter], third: [Letter]) {
  fewest = model.solutions(first, second, third).values().min()
  expect is_solvable(first, second, third) == (fewest is not none)

  // The tables count one empty piece where all three sequences are empty.
  expect Reach.of(first, second, third)?.budget == fewest.map(pieces => max(pieces, 1))
}

test "every small proportion is solvable, and in as few pieces, exactly as in the model" {
  words = model.all_words(3)
  for first in words {
    for second in words {
      for third in words { expect_as_model(first, second, third) }
    }
  }
}

test "so is a longer one" (first: Word, second: Word, third: Word) {
  expect_as_model(first, second, third)
}
