import ./tests/model { Word }

expect Similarity.edits.distance("kitten".bytes, "sitting".bytes) == 3
expect Similarity.ending.distance("marry".bytes, "hurry".bytes) == 2
expect Similarity.beginning.distance("AB-100".bytes, "AB-1750".bytes) == 3

test "each distance is the model's" (stored: Word, input: Word) {
  expect Similarity.edits.distance(stored, input) == model.edit_distance(stored, input)
  expect Similarity.ending.distance(stored, input) == model.ending_distance(stored, input)
  expect Similarity.beginning.distance(stored, input) == model.beginning_distance(stored, input)
}
