import ./tests/model { Letter, Word }

test "walk is to walked as talk is to talked" {
  [solution] = solve("walk".bytes, "walked".bytes, "talk".bytes) else panic("one solution")
  expect solution.fourth == "talked".bytes
  expect solution.pieces == [:carried("walk".bytes, "talk".bytes), :exchanged([], "ed".bytes)]
}

test "a symbol can be of any type" {
  solutions =
    solve<Text>(["the", "cat", "sleeps"], ["the", "cats", "sleep"], ["my", "cat", "sleeps"])
  expect solutions.map(solution => solution.fourth.join(" ")) == ["my cats sleep"]
}

test "three empty sequences have the empty solution, in no pieces" {
  expect solve<Int>([], [], []) == [Solution { fourth: [], pieces: [] }]
}

test "ties are all reported" {
  expect solve<Int>([], [1], [2]).map(solution => solution.fourth).sorted() == [[1, 2], [2, 1]]
}

fn expect_as_model(first: [Letter], second: [Letter], third: [Letter]) {
  var expected = model.solutions(first, second, third)
  fewest = expected.values().min()
  expected.retain((_, pieces) => pieces == fewest)

  solutions = solve(first, second, third)
  expect solutions.size == expected.size
  expect Map.of(solutions, solution => (solution.fourth, solution.pieces.size)) == expected
  for solution in solutions {
    for letter in Letter.all {
      expect (first + solution.fourth).count(x => x == letter)
        == (second + third).count(x => x == letter)
    }
  }
}

test "every small proportion has exactly the model's solutions" {
  words = model.all_words(3)
  for first in words {
    for second in words {
      for third in words { expect_as_model(first, second, third) }
    }
  }
}

test "so does a longer one" (first: Word, second: Word, third: Word) {
  expect_as_model(first, second, third)
}
