// Compares predictions with a plain reading of the rules in README.md.

import analogy { Candidate, Example, Similarity, Term, TooManySolutions, TooManyVotes, VoterCount }
import random
import ./model { Letter }
import ./stores { Store, random_store, shuffled }
import ./voting_model { beats, model_ballots }

// Words are short here, so that examples often tie, repeat, or have the very input.
type ShortWord = List<Letter> where it.size <= 3
type SmallStore = List<Example<ShortWord>> where it.size <= 8
type Voters = Int where 1 <= it <= 4

fn widened(store: SmallStore) -> Store {
  store.map(example => Example<List<Letter>> { input: example.input, output: example.output })
}

fn expect_as_model(
  examples: [Example<List<Letter>>],
  input: [Letter],
  voters: VoterCount,
  similarity: Similarity,
) {
  expected = model_ballots(examples, input, voters, similarity).group_by(ballot => ballot.output)
  candidates = analogy.predict(examples, input, voters, similarity)

  expect candidates.size == expected.size
  expect Set.of(candidates.map(candidate => candidate.output)) == Set.of(expected.keys())
  expect candidates.map(candidate => candidate.rank).is_sorted()
  for candidate in candidates {
    ballots = expected.get(candidate.output) else panic("the outputs are the same")
    expect candidate.rank == 1 + expected.count((_, others) => beats(others, ballots))
    expect candidate.votes.map(vote => (Int(vote.distance), Int(vote.example), vote.pieces.size))
      == ballots.map(ballot => (ballot.distance, ballot.example, ballot.pieces)).sorted()

    for vote in candidate.votes {
      example = examples[vote.example]
      expect Term.all.map(term => vote.pieces.flat_map(piece => copy piece.part(term)))
        == [example.input, example.output, input, candidate.output]
    }
  }
}

test "votes and ranks are the model's" (
  store: SmallStore,
  input: ShortWord,
  voters: Voters,
  similarity: Similarity,
) {
  expect_as_model(widened(store), input, voters, similarity)
}

// About half of these inputs are stored, anywhere in the list.
test "so are they with up to 100 examples and 30 voters" (seed: u32, similarity: Similarity) {
  var rng = random.new(seed)
  size = rng.below(101)
  examples = random_store(edit rng, size, 5)
  input = model.random_word(edit rng, 5)
  expect_as_model(examples, input, 1 + rng.below(30), similarity)
}

test "so are they when the examples are far from the input" (seed: u32, similarity: Similarity) {
  var rng = random.new(seed)
  examples = random_store(edit rng, 12, 3)
  input = model.random_word(edit rng, 30)
  expect_as_model(examples, input, 1 + rng.below(6), similarity)
}

test "limits refuse just the predictions that pass them, and change no other" (
  seed: u32,
  similarity: Similarity,
) {
  var rng = random.new(seed)
  size = rng.below(21)
  examples = random_store(edit rng, size, 4)
  input = model.random_word(edit rng, 8)
  voters: VoterCount = 1 + rng.below(10)

  ballots = model_ballots(examples, input, voters, similarity)
  most_of_one =
    ballots.map(ballot => ballots.count(other => other.example == ballot.example)).max() else 0
  unlimited = analogy.predict(examples, input, voters, similarity)

  for max_solutions in limits_around(most_of_one) {
    for max_votes in limits_around(ballots.size) {
      has_too_many_solutions = max_solutions is some(most) and most_of_one > most
      has_too_many_votes = max_votes is some(most) and ballots.size > most
      candidates = analogy.predict(
        examples, input, voters, similarity, max_solutions, max_votes,
      ) catch e {
        expect match e {
          TooManySolutions { limit } => has_too_many_solutions and max_solutions == limit
          TooManyVotes { limit } => has_too_many_votes and max_votes == limit
        }

        continue
      }

      expect not has_too_many_solutions and not has_too_many_votes
      expect candidates == unlimited
    }
  }
}

fn limits_around(needed: Size) -> List<Size?> {
  [none, 0, needed / 2, Size.of(needed - 1), needed, needed + 1]
}

fn results(candidates: [Candidate<List<Letter>>]) -> Map<List<Letter>, (Int, Int)> {
  Map.of(candidates, candidate => (candidate.output, (candidate.rank, Int(candidate.votes.size))))
}

test "the order of the examples changes no rank or count" (
  store: SmallStore,
  input: ShortWord,
  voters: Voters,
  similarity: Similarity,
  seed: u8,
) {
  examples = widened(store)
  var rng = random.new(seed)
  reordered = shuffled(edit rng, examples)
  expect results(analogy.predict(reordered, input, voters, similarity))
    == results(analogy.predict(examples, input, voters, similarity))
}

test "nor does it change whether a limit is passed" (
  store: SmallStore,
  input: ShortWord,
  voters: Voters,
  similarity: Similarity,
  seed: u8,
) {
  examples = widened(store)
  var rng = random.new(seed)
  reordered = shuffled(edit rng, examples)
  (max_solutions, max_votes) = (Size(rng.below(5)), Size(rng.below(10)))
  expect (analogy.predict(reordered, input, voters, similarity, max_solutions, max_votes) fails _)
    == (analogy.predict(examples, input, voters, similarity, max_solutions, max_votes) fails _)
}

test "a stored input gets its stored outputs and no others" (
  store: SmallStore,
  voters: Voters,
  similarity: Similarity,
) {
  examples = widened(store)
  for example in examples {
    stored = examples.filter(other => other.input == example.input).map(other => other.output)
    candidates = analogy.predict(examples, example.input, voters, similarity)
    expect Set.of(candidates.map(candidate => candidate.output)) == Set.of(stored)
  }
}
