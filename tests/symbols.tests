// What a symbol is mustn't matter. These tests spell the same puzzles with other symbols and as
// texts, and expect the very same answers, down to their order and their pieces.

import analogy { Candidate, Example, Piece, Similarity, Solution, Vote }
import random
import ./model { Letter }
import ./stores { Store, random_store }

data Part { code: Text, size: Int }

// The symbols of each kind are much alike, so that one can't be told by just a part of it.
const numbers: List<Int> = [0, 1 << 32, -1 << 63]
const words: List<Text> = ["", "cat", "cats"]

const parts: List<Part> = [
  Part { code: "A", size: 1 },
  Part { code: "A", size: 2 },
  Part { code: "B", size: 1 },
]

// A plain letter, an accent that combines with it, and a character of four bytes.
const chars = ['e', '\u{301}', '\u{1F600}']

fn spelled<T: Copy + Owned>(word: [Letter], symbols: [T]) -> List<T> {
  word.map(letter => symbols[Int(letter)])
}

fn text(word: [Letter]) -> Text { Text.from_chars(spelled(word, chars)) }

fn respelled<S: Owned>(pieces: [Piece<List<Letter>>], spell: fn([Letter]) -> S) -> List<Piece<S>> {
  pieces.map(piece => match piece {
    :carried(x, y) => Piece<S>.carried(spell(x), spell(y))
    :exchanged(x, y) => Piece<S>.exchanged(spell(x), spell(y))
  })
}

data Puzzle { first: List<Letter>, second: List<Letter>, third: List<Letter>, extra_pieces: Size }

fn Puzzle.solutions<S: Owned>(self, spell: fn([Letter]) -> S) -> List<Solution<S>> {
  analogy.solve(@first, @second, @third, @extra_pieces).map(solution => Solution {
    fourth: spell(solution.fourth),
    pieces: respelled(solution.pieces, spell),
  })
}

fn Puzzle.expect_same_with<T: Key + Copy + Owned>(self, symbols: [T]) {
  expect analogy.solve(
    spelled(@first, symbols),
    spelled(@second, symbols),
    spelled(@third, symbols),
    @extra_pieces,
  ) == @solutions(word => spelled(word, symbols))
}

test "solutions are the same for numbers, words, records and texts" (seed: u32) {
  var rng = random.new(seed)
  first = model.random_word(edit rng, 5)
  second = model.random_word(edit rng, 7)
  third = model.random_word(edit rng, 7)
  puzzle = Puzzle { first, second, third, extra_pieces: rng.below(4) }

  puzzle.expect_same_with(numbers)
  puzzle.expect_same_with(words)
  puzzle.expect_same_with(parts)
  expect analogy.solve_text(text(first), text(second), text(third), puzzle.extra_pieces)
    == puzzle.solutions(text)
}

data Poll {
  examples: Store,
  input: List<Letter>,
  voters: analogy.VoterCount,
  similarity: Similarity,
}

fn Poll.stored<S: Owned>(self, spell: fn([Letter]) -> S) -> List<Example<S>> {
  @examples.map(example => Example { input: spell(example.input), output: spell(example.output) })
}

fn Poll.candidates<S: Owned>(self, spell: fn([Letter]) -> S) -> List<Candidate<S>> {
  analogy.predict(@examples, @input, @voters, @similarity).map(candidate => Candidate {
    output: spell(candidate.output),
    rank: candidate.rank,
    votes: candidate.votes.map(vote => Vote {
      example: vote.example,
      distance: vote.distance,
      pieces: respelled(vote.pieces, spell),
    }),
  })
}

fn Poll.expect_same_with<T: Key + Copy + Owned>(self, symbols: [T]) {
  examples = @stored(word => spelled(word, symbols))
  expect analogy.predict(examples, spelled(@input, symbols), @voters, @similarity)
    == @candidates(word => spelled(word, symbols))
}

test "so are candidates" (seed: u32, similarity: Similarity) {
  var rng = random.new(seed)
  examples = random_store(edit rng, 30, 5)
  input = model.random_word(edit rng, 14)
  poll = Poll { examples, input, voters: 1 + rng.below(12), similarity }

  poll.expect_same_with(numbers)
  poll.expect_same_with(words)
  poll.expect_same_with(parts)
  expect analogy.predict_text(poll.stored(text), text(input), poll.voters, similarity)
    == poll.candidates(text)
}
