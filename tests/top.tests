// Asks for just the best few candidates, as a user would.

import analogy {
  Candidate, CandidateCount, Decision, Example, Settings, TooManySolutions, TooManyVotes,
}
import random
import ./model
import ./stores { carry_store, patterned_store, random_limit, random_settings, shuffled, store }

// Returns each candidate's output and rank, and the positions of its voters.
fn summary<S: Copy + Owned>(candidates: [Candidate<S>]) -> List<(S, Int, List<Size>)> {
  candidates.map(one => (one.output, one.rank, one.votes.map(vote => vote.example)))
}

fn outputs(candidates: [Candidate<Text>]) -> List<Text> { candidates.map(one => one.output) }

test "the best few are returned, or all if there are fewer" {
  examples = store(carry_store)
  expect summary(analogy.predict_text(examples, "carry", top: 1)) == [("carried", 1, [0, 1])]
  expect summary(analogy.predict_text(examples, "carry", top: each(2, 50, Int.max_value())))
    == [("carried", 1, [0, 1]), ("carryed", 2, [2])]
}

test "candidates with as many votes are told apart by their ranks" {
  examples = store("sing:sang ring:rang ping:pinged cling:clung")
  expect summary(analogy.predict_text(examples, "ding", voters: 4, top: 2))
    == [("dang", 1, [0, 1]), ("dinged", 2, [2])]
  expect summary(analogy.predict_text(examples, "ding", voters: 4, top: 3))
    == [("dang", 1, [0, 1]), ("dinged", 2, [2]), ("dung", 3, [3])]
}

test "lists of numbers are shortened too" {
  examples: List<Example<List<Int>>> = [
    Example { input: [1], output: [1, 0] },
    Example { input: [2], output: [2, 0] },
    Example { input: [3], output: [3, 9] },
  ]

  expect summary(analogy.predict(examples, [7], top: 1)) == [([7, 0], 1, [0, 1])]
  expect summary(analogy.predict(examples, [7])) == [([7, 0], 1, [0, 1]), ([7, 9], 2, [2])]
}

test "tied leaders all come, even if one is wanted" {
  expect outputs(analogy.predict_text(store("sing:sang ping:pinged"), "ring", top: 1))
    == ["rang", "ringed"]
  expect outputs(analogy.predict_text(store("dream:dreamed dream:dreamt"), "dream", top: 1))
    == ["dreamed", "dreamt"]
}

test "a tie further down comes whole or not at all" {
  // The ranks are 1, 2, 2 and 4.
  examples = store("x:xa x:xa x:xa x:xb x:xb x:xc x:xc x:xd")
  expect outputs(analogy.predict_text(examples, "y", top: 1)) == ["ya"]
  expect outputs(analogy.predict_text(examples, "y", top: each(2, 3))) == ["ya", "yb", "yc"]
  expect outputs(analogy.predict_text(examples, "y", top: 4)) == ["ya", "yb", "yc", "yd"]
}

test "a prediction's limits count the candidates that are left out" {
  examples = store(carry_store)
  expect analogy.predict_text(examples, "carry", max_votes: 2, top: 1) fails TooManyVotes {
    limit: 2,
  }

  expect outputs(analogy.predict_text(examples, "carry", max_votes: 3, top: 1)) == ["carried"]

  // Only the last example has several solutions, and none of them leads.
  dashed = store("ab:abs cd:cds ef:e-f")
  expect outputs(analogy.predict_text(dashed, "12", top: 1)) == ["12s"]
  expect analogy.predict_text(dashed, "12", max_solutions: 2, top: 1) fails TooManySolutions {
    limit: 2,
  }
}

test "wanting some invents none" {
  expect analogy.predict_text(store("go:went"), "walk", top: 3).is_empty()
}

test "at least one has to be wanted" {
  expect CandidateCount.of(each(0, -1)) is none
  expect CandidateCount.of(1) == 1
}

// Takes the first few, and then goes on for as long as they tie.
fn model_top<S: Copy + Owned>(all: [Candidate<S>], top: Int) -> List<Candidate<S>> {
  var end = min(top, all.size)
  while end < all.size and all[end].rank == all[end - 1].rank { end += 1 }
  copy all[..end]
}

test "the shorter list is the model's, with the same outputs in any order of the examples" (
  seed: u32,
) {
  var rng = random.new(seed)
  examples = patterned_store(edit rng, 20)
  reordered = shuffled(edit rng, examples)
  (input, settings) = (model.random_word(edit rng, 6), random_settings(edit rng))
  (voters, similarity) = (settings.voters, settings.similarity)

  all = analogy.predict(examples, input, voters, similarity)
  for top in 1..=all.size + 1 {
    few = analogy.predict(examples, input, voters, similarity, top: top)
    expect few == model_top(all, top)

    others = analogy.predict(reordered, input, voters, similarity, top: top)
    expect Set.of(others.map(one => one.output)) == Set.of(few.map(one => one.output))
  }
}

test "the leader's share is still out of all the voters" {
  examples = store(carry_store)
  accepted = analogy.decide_text(examples, "carry", Settings { least_share: 66 }, top: 1)
  expect accepted.answer == :accepted("carried")
  expect outputs(accepted.candidates) == ["carried"]

  declined = analogy.decide_text(examples, "carry", Settings { least_share: 67 }, top: 1)
  expect declined.answer == :declined(:too_little_agreement)
  expect outputs(declined.candidates) == ["carried"]
}

test "a decision's limits count the candidates that are left out" {
  examples = store(carry_store)
  expect analogy.decide_text(examples, "carry", max_votes: 2, top: 1)
    == Decision<Text> { answer: :declined(:over_limit), candidates: [] }

  within = analogy.decide_text(examples, "carry", max_votes: 3, top: 1)
  expect within.answer == :accepted("carried")
  expect outputs(within.candidates) == ["carried"]
}

test "wanting some still declines when nothing fits" {
  expect analogy.decide_text(store("go:went"), "walk", top: 3)
    == Decision<Text> { answer: :declined(:nothing_fits), candidates: [] }
}

test "wanting one still declines a tie, and shows it" {
  decision = analogy.decide_text(store("sing:sang ping:pinged"), "ring", top: 1)
  expect decision.answer == :declined(:tied)
  expect outputs(decision.candidates) == ["rang", "ringed"]
}

test "wanting fewer changes no answer or failure, and shortens a decision's list" (seed: u32) {
  var rng = random.new(seed)
  examples = patterned_store(edit rng, 20)
  (input, settings) = (model.random_word(edit rng, 6), random_settings(edit rng))
  (max_solutions, max_votes) = (random_limit(edit rng, 5), random_limit(edit rng, 20))

  whole = analogy.decide(examples, input, settings, max_solutions, max_votes)
  for top in 1..=whole.candidates.size + 1 {
    expect analogy.decide(examples, input, settings, max_solutions, max_votes, top)
      == Decision { answer: whole.answer, candidates: model_top(whole.candidates, top) }
    expect (analogy.predict(
      examples, input, settings.voters, settings.similarity, max_solutions, max_votes, top,
    ) fails _) == (whole.answer == :declined(:over_limit))
  }
}
