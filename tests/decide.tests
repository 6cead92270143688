// Decides as a user would, and compares the answers with a plain reading of README.md.

import analogy { Decision, Settings }
import random
import ./model
import ./stores {
  as_bytes, carry_store, patterned_store, random_limit, random_settings, shuffled, store,
}
import ./voting_model { model_answer }

fn ranks(decision: Decision<Text>) -> List<(Int, Text)> {
  decision.candidates.map(candidate => (candidate.rank, candidate.output))
}

test "a leader is accepted, even at the very edge of the settings" {
  settings = each(Settings {}, Settings { least_share: 66 }, Settings { greatest_distance: 1 })
  decision = analogy.decide_text(store(carry_store), "carry", settings)
  expect decision.answer == :accepted("carried")
  expect ranks(decision) == [(1, "carried"), (2, "carryed")]
  expect decision.candidates == analogy.predict_text(store(carry_store), "carry")
}

test "two of three voters are less than 67 percent, and the candidates are still given" {
  decision = analogy.decide_text(store(carry_store), "carry", Settings { least_share: 67 })
  expect decision.answer == :declined(:too_little_agreement)
  expect ranks(decision) == [(1, "carried"), (2, "carryed")]
}

test "too far comes before too little agreement" {
  settings = Settings { least_share: 67, greatest_distance: 0 }
  expect analogy.decide_text(store(carry_store), "carry", settings).answer == :declined(:too_far)
}

test "it's the leader's own closest vote that has to be close" {
  examples = store("ping:pinged bring:brang sting:stang thing:thang")
  decision = analogy.decide_text(examples, "wing", Settings { greatest_distance: 1 })
  expect ranks(decision) == [(1, "wang"), (2, "winged")]
  expect decision.answer == :declined(:too_far)
}

test "passing a limit declines, with no candidates" {
  over = Decision<Text> { answer: :declined(:over_limit), candidates: [] }
  examples = store(carry_store)
  expect analogy.decide_text(examples, "carry", max_votes: 2) == over
  expect analogy.decide_text(examples, "carry", max_votes: 3).answer == :accepted("carried")
  expect analogy.decide_text(examples, "carry", max_solutions: 0) == over
  expect analogy.decide_text(examples, "carry", max_solutions: 1).answer == :accepted("carried")
}

test "a tie is declined as a tie, whatever else is wrong" {
  settings = each(Settings {}, Settings { least_share: 100, greatest_distance: 0 })
  decision = analogy.decide_text(store("sing:sang ping:pinged"), "ring", settings)
  expect decision.answer == :declined(:tied)
  expect ranks(decision) == [(1, "rang"), (1, "ringed")]
  expect analogy.decide_text(store("dream:dreamed dream:dreamt"), "dream", settings).answer
    == :declined(:tied)
}

test "no votes pass no limit, so the reason is that nothing fits" {
  limit: Size? = each(none, some(0))
  expect analogy.decide_text(store(each("go:went", "")), "walk", Settings {}, limit, limit)
    == Decision<Text> { answer: :declined(:nothing_fits), candidates: [] }
}

test "a voter that backs several candidates counts once" {
  decision = analogy.decide_text(store("ab:a-b 13:1-3"), "12", Settings { least_share: 100 })
  expect decision.candidates
      .map(candidate => (candidate.output, Int(candidate.votes.size)))
      .sorted()
    == [("-12", 1), ("1-2", 2), ("12-", 1)]
  expect decision.answer == :accepted("1-2")
}

test "an example that's stored twice is two voters" {
  examples = store("go:went go:went go:goed")
  expect analogy.decide_text(examples, "go", Settings { least_share: 66 }).answer
    == :accepted("went")
  expect analogy.decide_text(examples, "go", Settings { least_share: 67 }).answer
    == :declined(:too_little_agreement)
}

test "the empty text is an input like any other" {
  guessed = analogy.decide_text(store("a:as bc:bcs"), "")
  expect guessed.answer == :accepted("s")
  expect guessed.candidates[0].votes.map(vote => vote.distance) == [1, 2]

  stored = analogy.decide_text(store("a:as bc:bcs :x"), "")
  expect stored.answer == :accepted("x")
  expect ranks(stored) == [(1, "x")]
  expect stored.candidates[0].votes.map(vote => vote.distance) == [0]
}

test "the defaults are a prediction's, and ask nothing more of the leader" {
  expect Settings {}
    == Settings { similarity: :edits, voters: 3, least_share: 0, greatest_distance: none }
  expect analogy.decide(as_bytes(store(carry_store)), "carry".bytes).candidates
    == analogy.predict(as_bytes(store(carry_store)), "carry".bytes)
}

test "the answer is the model's, in any order of the examples" (seed: u32) {
  var rng = random.new(seed)
  examples = patterned_store(edit rng, 20)
  (input, settings) = (model.random_word(edit rng, 6), random_settings(edit rng))
  (max_solutions, max_votes) = (random_limit(edit rng, 5), random_limit(edit rng, 20))

  decision = analogy.decide(examples, input, settings, max_solutions, max_votes)
  expect decision.answer == model_answer(examples, input, settings, max_solutions, max_votes)
  expect decision.candidates
    == (analogy.predict(
      examples, input, settings.voters, settings.similarity, max_solutions, max_votes,
    ) catch _ {
      []
    })

  reordered = shuffled(edit rng, examples)
  expect analogy.decide(reordered, input, settings, max_solutions, max_votes).answer
    == decision.answer
}

test "stricter settings can only withdraw an answer" (seed: u32) {
  var rng = random.new(seed)
  examples = patterned_store(edit rng, 20)
  (input, strict) = (model.random_word(edit rng, 6), random_settings(edit rng))
  lax = Settings {
    ..strict,
    least_share: rng.below(strict.least_share + 1),
    greatest_distance: if strict.greatest_distance is some(most) {
      random_limit(edit rng, 2).map(more => Size(most + more))
    } else {
      none
    },
  }

  decision = analogy.decide(examples, input, strict)
  if decision.answer is :accepted(output) {
    expect decision.candidates.filter(one => one.rank == 1).map(one => one.output) == [output]
    expect analogy.decide(examples, input, lax) == decision
  }
}
