// Shows doubtful answers that README.md warns of under "Known limits".

import analogy { Decision, Example, Settings, Similarity }
import ./stores { past_tense_store, store }

// Returns each candidate's rank and output, and the distances of its votes.
fn distances(decision: Decision<Text>) -> List<(Int, Text, List<Size>)> {
  decision.candidates.map(one => (one.rank, one.output, one.votes.map(vote => vote.distance)))
}

const days_in_2024 = [31, 29, 31, 30, 31, 30, 31, 31, 30, 31, 30, 31]

// Returns an example such as 20240501.jpg:2024-05-01.jpg for each day of the months.
fn photos(months: [Int]) -> List<Example<Text>> {
  months.flat_map(month => List.filled_by(days_in_2024[month - 1], at => Example<Text> {
    input: "2024{month.zero_pad(2)}{(at + 1).zero_pad(2)}.jpg",
    output: "2024-{month.zero_pad(2)}-{(at + 1).zero_pad(2)}.jpg",
  }))
}

test "the fewest pieces can be wrong even when every voter agrees" {
  settings = Settings { least_share: 100, greatest_distance: 1 }
  decision = analogy.decide_text(photos([5]), "20240605.jpg", settings)
  expect decision.answer == :accepted("202406-05-.jpg")
  expect decision.candidates.map(one => (one.rank, one.output, Int(one.votes.size))).sorted()
    == [(1, "202406-05-.jpg", 11), (2, "2024-05-06.jpg", 1), (2, "2024-06-05.jpg", 1)]
}

test "by the ending, an input that's no longer than the greatest distance is never too far" {
  settings = Settings { similarity: :ending, voters: 1, greatest_distance: 2 }
  decision = analogy.decide_text(store(past_tense_store), "go", settings)
  expect decision.answer == :accepted("goped")
  expect distances(decision) == [(1, "goped", [2, 2]), (2, "goed", [2])]
}

test "by the ending, an input can be at distance 0 without being stored" {
  examples = store("walk:walked")
  by_ending = Settings { similarity: :ending, greatest_distance: 0 }
  accepted = analogy.decide_text(examples, "alk", by_ending)
  expect accepted.answer == :accepted("alked")
  expect distances(accepted) == [(1, "alked", [0])]

  for (similarity, distance) in [(Similarity.edits, Size(1)), (:beginning, 3)] {
    declined = analogy.decide_text(examples, "alk", Settings { ..by_ending, similarity })
    expect declined.answer == :declined(:too_far)
    expect distances(declined) == [(1, "alked", [distance])]
  }
}

test "a share counts only the examples that fit, so one alone is 100 percent" {
  examples = store("sing:sang go:went be:was eat:ate")
  decision = analogy.decide_text(examples, "fish", Settings { voters: 5, least_share: 100 })
  expect decision.answer == :accepted("fash")
  expect distances(decision) == [(1, "fash", [3])]
}

// Returns how many of the new examples the settings get right, and how many wrong.
fn score(known: [Example<Text>], settings: Settings, new: [Example<Text>]) -> (Int, Int) {
  var right = 0, wrong = 0
  for example in new {
    :accepted(output) = analogy.decide_text(known, example.input, settings).answer else continue
    if output == example.output { right += 1 } else { wrong += 1 }
  }

  (right, wrong)
}

test "tied recommendations can differ on new inputs" {
  set_time_limit(120s)
  (known, new) = (photos([1, 2, 3, 4, 5, 6]), photos([7, 8, 9, 10, 11, 12]))
  best = analogy.recommend_text(known)
  expect best.size == 43
  expect score(known, best[0].settings, new) == (116, 5)
  expect score(known, best[42].settings, new) == (0, 0)
}
