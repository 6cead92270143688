import random
import ./tests/model { Letter, Word }

expect Similarity.edits.distance("kitten".bytes, "sitting".bytes) == 3
expect Similarity.ending.distance("marry".bytes, "hurry".bytes) == 2
expect Similarity.beginning.distance("AB-100".bytes, "AB-1750".bytes) == 3

fn expect_as_model(stored: [Letter], input: [Letter]) {
  expect Similarity.edits.distance(stored, input) == model.edit_distance(stored, input)
  expect Similarity.ending.distance(stored, input) == model.ending_distance(stored, input)
  expect Similarity.beginning.distance(stored, input) == model.beginning_distance(stored, input)
}

test "each distance is the model's" (stored: Word, input: Word) { expect_as_model(stored, input) }

test "so is it between long words that start and end alike" (seed: u32) {
  var rng = random.new(seed)
  (start, end) = (model.random_word(edit rng, 20), model.random_word(edit rng, 20))
  stored = start + model.random_word(edit rng, 20) + end
  expect_as_model(stored, start + model.random_word(edit rng, 20) + end)
}
