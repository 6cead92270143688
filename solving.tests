import random
import ./tests/model { Letter, Word }

test "walk is to walked as talk is to talked" {
  [solution] = solve("walk".bytes, "walked".bytes, "talk".bytes) else panic("one solution")
  expect solution.fourth == "talked".bytes
  expect solution.pieces == [:carried("walk".bytes, "talk".bytes), :exchanged([], "ed".bytes)]
}

test "a symbol can be of any type" {
  solutions =
    solve<Text>(["the", "cat", "sleeps"], ["the", "cats", "sleep"], ["my", "cat", "sleeps"])
  expect solutions.map(solution => solution.fourth.join(" ")) == ["my cats sleep"]
}

test "a sentence's words are symbols once they're copied" {
  [first, second, third] = ["the cat runs", "the cat ran", "a dog runs"].map(
    sentence => sentence.words().map(word => copy word)
  ) else panic("three sentences")
  expect solve(first, second, third).map(solution => solution.fourth) == [["a", "dog", "ran"]]
}

test "three empty sequences have the empty solution, in no pieces" {
  expect solve<Int>([], [], []) == [Solution { fourth: [], pieces: [] }]
}

test "ties are all reported" {
  expect solve<Int>([], [1], [2]).map(solution => solution.fourth).sorted() == [[1, 2], [2, 1]]
}

test "solutions with more pieces come later, and only when they're asked for" {
  solutions = solve("walk".bytes, "walked".bytes, "talk".bytes, extra_pieces: 1)
  ranked = solutions.map(solution => (solution.pieces.size, solution.fourth.utf8_lossy()))
  expect ranked[0] == (2, "talked")
  expect ranked[1..].sorted() == [(3, "edtalk"), (3, "taedlk"), (3, "taledk"), (3, "tedalk")]
}

test "an exchange leaves out what its two sides start and end with" {
  [solution] = solve("xaoby".bytes, "xaiby".bytes, "vaobw".bytes) else panic("one solution")
  expect solution.pieces == [
    :carried("xa".bytes, "va".bytes),
    :exchanged("o".bytes, "i".bytes),
    :carried("by".bytes, "bw".bytes),
  ]
}

test "a limit on solutions refuses a tie and doesn't shorten it" {
  expect solve<Int>([], [1], [2], max_solutions: 2).size == 2
  expect solve<Int>([], [1], [2], max_solutions: 1) fails TooManySolutions { limit: 1 }
  expect solve<Int>([3], [1], [2], max_solutions: 0).is_empty()
  expect "{TooManySolutions { limit: 1 }}".contains("max_solutions")
}

test "the limit stops a search that has billions of ties" {
  second = "a-b-c-d-e-f-g-h-i-j-k-l-m".bytes
  third = "0123456789".repeat(6)
  expect solve(
    "abcdefghijklm".bytes,
    second,
    third.bytes,
    max_solutions: 100,
  ) fails TooManySolutions { .. }
}

// An exchange shares no symbol at its start or end that a piece beside it could have carried.
fn expect_narrow_exchanges(pieces: [Piece<List<Letter>>]) {
  for at, piece in pieces {
    :exchanged(from, to) = piece else continue
    if from.is_empty() or to.is_empty() { continue }
    expect at == 0 or from.first() != to.first()
    expect at == pieces.size - 1 or from.last() != to.last()
  }
}

fn expect_as_model(first: [Letter], second: [Letter], third: [Letter]) {
  all = model.solutions(first, second, third)
  fewest = all.values().min() else 0
  for extra_pieces in [0, 1, 2, 1 << 56] {
    var expected = copy all
    expected.retain((_, pieces) => pieces <= fewest + extra_pieces)

    solutions = solve(first, second, third, extra_pieces)
    expect solutions.map(solution => solution.pieces.size) == expected.values().sorted()
    expect Map.of(solutions, solution => (solution.fourth, solution.pieces.size)) == expected
    for solution in solutions {
      expect_narrow_exchanges(solution.pieces)
      for letter in Letter.all {
        expect (first + solution.fourth).count(x => x == letter)
          == (second + third).count(x => x == letter)
      }
    }
  }
}

test "every small proportion has exactly the model's solutions" {
  words = model.all_words(3)
  for first in words {
    for second in words {
      for third in words { expect_as_model(first, second, third) }
    }
  }
}

test "so does a longer one" (first: Word, second: Word, third: Word) {
  expect_as_model(first, second, third)
}

fn expect_best_as_model(first: [Letter], second: [Letter], third: [Letter]) {
  solutions = solve(first, second, third)
  best = model.best(first, second, third) else {
    expect solutions.is_empty()
    return
  }

  expect solutions.map(solution => solution.pieces.size)
    == List.filled(best.fourths.size, best.pieces)
  expect Set.of(solutions.map(solution => solution.fourth)) == best.fourths
  for solution in solutions { expect_narrow_exchanges(solution.pieces) }
}

test "unrelated words of up to 12 letters have exactly the best solutions" (seed: u32) {
  var rng = random.new(seed)
  first = model.random_word(edit rng, 12)
  second = model.random_word(edit rng, 12)
  expect_best_as_model(first, second, model.random_word(edit rng, 12))
}

test "so do words of up to 24 letters that are made to fit" (seed: u32) {
  var rng = random.new(seed)
  var first = List<Letter>(), second = List<Letter>(), third = List<Letter>()
  for _ in 0..6 {
    (x, y) = (model.random_word(edit rng, 4), model.random_word(edit rng, 4))
    is_carried = rng.chance(0.5)
    first.extend(x)
    second.extend(if is_carried { x } else { y })
    third.extend(if is_carried { y } else { x })
  }

  expect_best_as_model(first, second, third)
}
