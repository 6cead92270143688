// Recommends as a user would, and compares the results with assessing each of the 81 settings.

import analogy { Example, Percentage, Recommendation, Settings, Similarity, Totals, VoterCount }
import random
import /bench/harness { chinese_word }
import ./stores { as_bytes, past_tense_store, patterned_store, random_limit, shuffled, store }

fn by_ending(greatest_distance: Size?, totals: Totals) -> List<Recommendation> {
  [0, 70, 100].map(least_share => Recommendation {
    settings: Settings { similarity: :ending, voters: 1, least_share, greatest_distance },
    totals,
  })
}

test "all the best settings are returned, even at the very ceiling" {
  best = analogy.recommend_text(store(past_tense_store), 20)
  expect best == by_ending(none, Totals { right: 4, wrong: 1, declined: 0 })
  expect analogy.recommend(as_bytes(store(past_tense_store)), 20) == best

  assessment = analogy.assess_text(store(past_tense_store), best[0].settings)
  expect assessment.totals == best[0].totals
  expect assessment.entries
      .filter(entry => entry.verdict == :wrong)
      .map(entry => entry.decision.answer)
    == [:accepted("plaied")]
}

test "a lower ceiling gives up right answers, and its settings go straight to deciding" {
  best = analogy.recommend_text(store(past_tense_store), 19)
  expect best == by_ending(2, Totals { right: 3, wrong: 0, declined: 2 })
  expect analogy.decide_text(store(past_tense_store), "hop", best[0].settings).answer
    == :accepted("hopped")

  jump = analogy.decide_text(store(past_tense_store), "jump", best[0].settings)
  expect jump.answer == :declined(:too_far)
  expect jump.candidates.map(candidate => (candidate.output, Int(candidate.votes[0].distance)))
    == [("jumpped", 3)]
}

test "a kind of symbol that the proofs don't cover gets the same settings" {
  examples = store(past_tense_store).map(example => Example<List<(Char, Bool)>> {
    input: example.input.char_list().map(letter => (letter, true)),
    output: example.output.char_list().map(letter => (letter, true)),
  })

  expect analogy.recommend(examples, 19) == by_ending(2, Totals { right: 3, wrong: 0, declined: 2 })
}

test "nothing is recommended if nothing is right" {
  expect analogy.recommend_text(store(each("go:went be:was", "", "a:as b:bed"))).is_empty()
}

test "the default ceiling allows any number of wrong answers" {
  // Each word has one close neighbor, and only the first pair agree.
  var examples = List<Example<List<Int>>>()
  for word in 0..202 {
    input: List<Int> = [word / 2, word / 2, 1000 + word]
    examples.push(Example { output: input + [-max(word, 1)], input })
  }

  // The limit leaves only the settings with which that neighbor votes alone.
  expect analogy.recommend(examples, max_votes: 1)[0].totals
    == Totals { right: 2, wrong: 200, declined: 0 }
  expect analogy.recommend(examples, 99, max_votes: 1).is_empty()
}

test "the limits apply to each prediction, and don't fail the call" {
  examples = store("walk:walked talk:talked jump:jumped bump:bumped")
  best = analogy.recommend_text(examples, max_votes: 1)
  expect best.size > 0 and best.all(one => one.settings.voters == 1 and one.totals.right == 4)
  expect analogy.recommend_text(examples, max_solutions: 1) == analogy.recommend_text(examples)
  expect analogy.recommend_text(examples, max_solutions: 0).is_empty()
}

// The shortcut finds 16 solutions, and gives up on 17.
test "the limit on solutions is exact, whichever search finds them" {
  long = each("0123456789ABCDE", "0123456789ABCDEF")
  examples = store("ab:abs cd:cds ef:e-f {long}:{long}s")
  needed = long.size + 1
  expect analogy.solve_text("ef", "e-f", long).size == needed

  expect analogy.recommend_text(examples, max_solutions: needed).map(one => one.totals)
    == List.filled(9, Totals { right: 3, wrong: 1, declined: 0 })
  expect analogy.recommend_text(examples, max_solutions: needed - 1).map(one => one.totals)
    == List.filled(18, Totals { right: 2, wrong: 1, declined: 1 })
}

test "every one of the examples that tie counts toward the limit on votes" {
  // No two words share a symbol, so each of the 199 others votes.
  examples = List.filled_by(200, word => {
    input = chinese_word(at => 10 * word + at)
    Example<Text> { input, output: "{input}ed" }
  })

  expect analogy.recommend_text(examples, max_votes: 199)
    == List.filled_by(27, n => Recommendation {
      settings: nth_settings(3 * n),
      totals: Totals { right: 200, wrong: 0, declined: 0 },
    })

  expect analogy.recommend_text(examples, max_votes: 198).is_empty()
}

// The settings by their place in the order, which is a number of four digits in base 3.
fn nth_settings(n: Int) -> Settings {
  distances: List<Size?> = [none, 2, 1]
  Settings {
    similarity: [Similarity.edits, :ending, :beginning][n / 27],
    voters: [1, 3, 5][n / 9 % 3],
    least_share: [0, 70, 100][n / 3 % 3],
    greatest_distance: distances[n % 3],
  }
}

fn model_best(all: [Recommendation], ceiling: Percentage) -> List<Recommendation> {
  // A fraction is above a whole number just when it's so once it's rounded up.
  var best = all.filter(
    one => one.totals.right >= 1
      and (100 * one.totals.wrong).ceil_div(one.totals.right + one.totals.wrong) <= ceiling
  )
  most_right = best.map(one => one.totals.right).max()
  best.retain(one => one.totals.right == most_right)
  fewest_wrong = best.map(one => one.totals.wrong).min()
  best.retain(one => one.totals.wrong == fewest_wrong)
  best
}

// Some of the first store's voters have too many solutions for the shortcut. The second's have two.
test "the totals are those of assessing, however many solutions a voter has" {
  examples = store(
    each(
      "abcdefg:ab-cd-efg abcdefh:ab-cd-efh zbcdefh:zb-cd-efh 1234567:12-34-567",
      "a-b-c:a/b-c a-b-d:a/b-d e-f-d:e/f-d 1-2-3:1-2/3",
    )
  )
  max_solutions: Size? = each(none, some(1), some(2), some(28))
  max_votes: Size? = each(none, some(2), some(5), some(40))
  expect analogy.recommend_text(examples, 100, max_solutions, max_votes) == model_best(
    List.filled_by(81, n => Recommendation {
      settings: nth_settings(n),
      totals: analogy.assess_text(examples, nth_settings(n), max_solutions, max_votes).totals,
    }),
    100,
  )
}

test "the best are the model's, in any order of the examples" (seed: u32) {
  var rng = random.new(seed)
  examples = patterned_store(edit rng, 10)
  (max_solutions, max_votes) = (random_limit(edit rng, 5), random_limit(edit rng, 12))
  all = List.filled_by(81, n => Recommendation {
    settings: nth_settings(n),
    totals: analogy.assess(examples, nth_settings(n), max_solutions, max_votes).totals,
  })

  ceiling: Percentage = rng.below(101)
  expect analogy.recommend(examples, max_solutions: max_solutions, max_votes: max_votes)
    == model_best(all, 100)
  expect analogy.recommend(shuffled(edit rng, examples), ceiling, max_solutions, max_votes)
    == model_best(all, ceiling)
}
