// Assesses stores as a user would, and compares each entry with deciding on the rest of the store.

import analogy { Answer, Assessment, Settings, Totals, Verdict }
import random
import ./model { Letter }
import ./stores { as_bytes, patterned_store, random_limit, random_settings, shuffled, store }

const verbs = "walk:walked talk:talked go:went go:went dream:dreamt dream:dreamed"

fn results(assessment: Assessment<Text>) -> List<(Text, Verdict, Answer<Text>)> {
  assessment.entries.map(entry => (entry.input, entry.verdict, entry.decision.answer))
}

test "each input is assessed once, without any of its own examples" {
  assessment = analogy.assess_text(store(verbs))
  expect results(assessment) == [
    ("walk", :right, :accepted("walked")),
    ("talk", :right, :accepted("talked")),
    ("go", :wrong, :accepted("goed")),
    ("dream", :right, :accepted("dreamed")),
  ]

  expect assessment.totals == Totals { right: 3, wrong: 1, declined: 0 }
  expect analogy.assess(as_bytes(store(verbs))).totals == assessment.totals
}

test "votes give positions in the whole list" {
  walked = analogy.assess_text(store(verbs)).entries[0].decision.candidates[0]
  expect (walked.output, walked.votes.map(vote => vote.example)) == ("walked", [1, 5])
}

test "an output that's only stored for another input is wrong" {
  expect results(analogy.assess_text(store("a:as b:bed c:bs"), Settings { voters: 1 }))[1]
    == ("b", :wrong, :accepted("bs"))
}

test "inputs that nothing else fits are declined" {
  assessment = analogy.assess_text(store("go:went be:was"))
  expect results(assessment)
    == [("go", :declined, :declined(:nothing_fits)), ("be", :declined, :declined(:nothing_fits))]
  expect assessment.totals == Totals { right: 0, wrong: 0, declined: 2 }
}

test "an empty store has no entries" {
  expect analogy.assess_text([])
    == Assessment<Text> { totals: Totals { right: 0, wrong: 0, declined: 0 }, entries: [] }
}

test "a limit declines only the inputs that pass it" {
  examples = store("walk:walked talk:talked jump:jumped")
  assessment = analogy.assess_text(examples, Settings { voters: 1 }, max_votes: 1)
  expect results(assessment) == [
    ("walk", :right, :accepted("walked")),
    ("talk", :right, :accepted("talked")),
    ("jump", :declined, :declined(:over_limit)),
  ]

  expect analogy.assess_text(examples, max_solutions: 0).totals.declined == 3
  expect analogy.assess_text(examples, max_solutions: 1).totals.right == 3
}

test "an entry is what deciding gives without its examples, apart from the positions" (seed: u32) {
  var rng = random.new(seed)
  (examples, settings) = (patterned_store(edit rng, 20), random_settings(edit rng))
  (max_solutions, max_votes) = (random_limit(edit rng, 5), random_limit(edit rng, 20))
  assessment = analogy.assess(examples, settings, max_solutions, max_votes)

  var inputs = List<List<Letter>>()
  for example in examples { inputs.push_unique(example.input) }
  expect assessment.entries.map(entry => entry.input) == inputs

  for entry in assessment.entries {
    rest = examples.filter(example => example.input != entry.input)
    expected = analogy.decide(rest, entry.input, settings, max_solutions, max_votes)

    var decision = copy entry.decision
    for edit candidate in decision.candidates {
      for edit vote in candidate.votes {
        expect examples[vote.example].input != entry.input
        vote.example = examples[..vote.example].count(example => example.input != entry.input)
      }
    }

    expect decision == expected

    own = examples.filter(example => example.input == entry.input).map(example => example.output)
    expect entry.verdict == match expected.answer {
      :accepted(output) if own.has(output) => Verdict.right
      :accepted(_) => Verdict.wrong
      :declined(_) => Verdict.declined
    }
  }

  Totals { right, wrong, declined } = assessment.totals
  expect [right, wrong, declined]
    == Verdict.all.map(verdict => assessment.entries.count(entry => entry.verdict == verdict))
  expect analogy.assess(shuffled(edit rng, examples), settings, max_solutions, max_votes).totals
    == assessment.totals
}
