import random
import ./tests/model { Letter }

fn few(first: Str, second: Str, third: Str) -> List<Text>? {
  solutions = try find_few(first.bytes, second.bytes, third.bytes)
  solutions.map(solution => solution.fourth.utf8_lossy()).sorted()
}

test "the shortcut solves easy proportions, in any number of pieces" {
  expect few("put", "put", "talk") == ["talk"]
  expect few("walk", "walked", "jump") == ["jumped"]
  expect few("mach", "gemacht", "sag") == ["gesagt"]
  expect few("hopeless", "hopelessly", "careless") == ["carelessly"]
  expect few("ab-cd-ef", "ab/cd/ef", "12-34-56") == ["12/34/56"]
  expect few("ab", "abab", "12") == ["12ab", "ab12"]
}

test "it gives up on more than a few solutions" {
  expect few("ab", "a-b", "0123456789ABCDE")?.size == 16
  expect few("ab", "a-b", "0123456789ABCDEF") is none
}

test "and on a great many cuttings, and when nothing fits" {
  zeros = "0".repeat(300)
  expect few("a{zeros}{zeros}c", "a{zeros}0c", "{zeros}0") is none
  expect few("go", "went", "walk") is none
}

// Returns whether the shortcut answered.
fn expect_as_model(first: [Letter], second: [Letter], third: [Letter]) -> Bool {
  solutions = find_few(first, second, third) else return false
  best = model.best(first, second, third) else panic("an answer was invented")
  expect solutions.map(solution => solution.pieces.size)
    == List.filled(best.fourths.size, best.pieces)
  expect Set.of(solutions.map(solution => solution.fourth)) == best.fourths
  for solution in solutions {
    expect proportion.Term.all.map(term => proportion.rebuild(solution.pieces, term))
      == [first, second, third, solution.fourth]
  }

  true
}

test "it answers every small proportion that fits, with the model's best solutions" {
  words = model.all_words(3)
  for first in words {
    for second in words {
      for third in words {
        expect expect_as_model(first, second, third)
          == (model.best(first, second, third) is not none)
      }
    }
  }
}

test "what it gives for longer words is the model's too" (seed: u32) {
  var rng = random.new(seed)
  first = model.random_word(edit rng, 8)
  second = model.random_word(edit rng, 12)
  _ = expect_as_model(first, second, model.random_word(edit rng, 12))
}
