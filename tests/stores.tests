// The stores and settings that several files of tests use.

import analogy { Example, Settings, Similarity }
import random
import ./model { Letter }

pub type Store = List<Example<List<Letter>>>

pub const carry_store = "marry:married hurry:hurried jump:jumped"
pub const past_tense_store = "carry:carried try:tried play:played stop:stopped shop:shopped"

// Reads examples that are written as "walk:walked go:went".
pub fn store(pairs: Str) -> List<Example<Text>> {
  pairs.words().map(pair => {
    (input, output) = pair.cut(':')
    Example<Text> { input, output: output else panic("a pair has a colon") }
  })
}

pub fn as_bytes(examples: [Example<Text>]) -> List<Example<List<u8>>> {
  examples.map(example => Example {
    input: copy example.input.bytes,
    output: copy example.output.bytes,
  })
}

pub fn random_store(edit rng: random.Rng, size: Int, longest: Int) -> Store {
  var examples = Store()
  for _ in 0..size {
    input = model.random_word(edit rng, longest)
    examples.push(Example { input, output: model.random_word(edit rng, longest) })
  }

  examples
}

// Most examples follow one of a few patterns, so that voters often agree. Some inputs repeat.
pub fn patterned_store(edit rng: random.Rng, most: Int) -> Store {
  var examples = Store()
  for _ in 0..rng.below(most + 1) {
    input = model.random_word(edit rng, 3) + model.random_word(edit rng, 3)
    output = match rng.below(8) {
      0 => model.random_word(edit rng, 4)
      1 => [Letter.c] + input
      2 | 3 => input.first_items(max(input.size - 1, 0)) + [Letter.b, Letter.c]
      else => input + [Letter.c]
    }

    examples.push(Example { input, output })
  }

  examples
}

pub fn shuffled(edit rng: random.Rng, examples: Store) -> Store {
  var reordered = copy examples
  rng.shuffle(edit reordered)
  reordered
}

// Returns none half of the time.
pub fn random_limit(edit rng: random.Rng, most: Int) -> Size? {
  if rng.below(2) == 0 { none } else { Size(rng.below(most + 1)) }
}

pub fn random_settings(edit rng: random.Rng) -> Settings {
  shares = [0, 0, 50, 66, 67, 100, rng.below(101)]
  Settings {
    similarity: Similarity.all[rng.below(Similarity.all.size)],
    voters: 1 + rng.below(6),
    least_share: shares[rng.below(shares.size)],
    greatest_distance: random_limit(edit rng, 4),
  }
}
