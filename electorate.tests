import ./tests/stores { as_bytes, store }

const verbs = "walk:walked talk:talked take:took jump:jumped stalk:stalked bake:baked"

fn voters(input: Str, wanted: VoterCount, similarity: Similarity = :edits) -> List<Text> {
  examples = store(verbs)
  choose(as_bytes(examples), input.bytes, wanted, similarity)
    .map(voter => "{examples[voter.example].input} {voter.distance}")
}

test "the closest examples vote, along with any that are just as close" {
  expect voters("balk", each(1, 2)) == ["walk 1", "talk 1"]
  expect voters("balk", 3) == ["walk 1", "talk 1", "stalk 2", "bake 2"]
}

test "an example that doesn't fit leaves its place to the next" {
  // "take" is closest, but there's no e in "tako" for it to drop.
  expect voters("tako", 1) == ["talk 2", "bake 2"]
}

test "an input that's stored is answered by its own example alone" {
  expect voters("talk", 5, each(Similarity.all)) == ["talk 0"]
}

test "the caller says what closest means" {
  expect voters("stamp", 1, :beginning) == ["stalk 2"]
  expect voters("stamp", 1, :ending) == ["jump 3"]
}

test "fewer voters can be taken from the start of those that were chosen" {
  examples = as_bytes(store(verbs))
  (input, similarity) = (each("balk", "tako", "talk", "x").bytes, each(Similarity.all))
  wanted: VoterCount = each(1..=5)
  expect first_voters(choose(examples, input, 5, similarity), wanted)
    == choose(examples, input, wanted, similarity)
}
