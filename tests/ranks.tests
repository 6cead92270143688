// Which of two candidates is better, as a user sees it in each call.

import analogy { Candidate, Totals }
import ./stores { store }

// Returns each candidate's rank and output, and the distance and pieces of each of its votes.
fn summary(candidates: [Candidate<Text>]) -> List<(Int, Text, List<(Size, Size)>)> {
  candidates.map(
    one => (one.rank, one.output, one.votes.map(vote => (vote.distance, Size(vote.pieces.size))))
  )
}

test "a close example beats a far one that needs fewer pieces" {
  examples = store(each("put:put walk:walked", "walk:walked put:put"))
  expect summary(analogy.predict_text(examples, "talk"))
    == [(1, "talked", [(1, 2)]), (2, "talk", [(4, 1)])]
  expect analogy.decide_text(examples, "talk").answer == :accepted("talked")
}

test "two far examples still outvote a close one" {
  expect summary(analogy.predict_text(store("put:put walk:walked cut:cut"), "talk"))
    == [(1, "talk", [(4, 1), (4, 1)]), (2, "talked", [(1, 2)])]
}

test "candidates with a vote each come closest first" {
  examples = store("sheep:sheep cat:cats man:men")
  expect summary(analogy.predict_text(examples, "hat"))
    == [(1, "hats", [(1, 2)]), (2, "het", [(2, 3)]), (3, "hat", [(4, 1)])]
  expect analogy.predict_text(examples, "hat", top: 1).map(one => one.output) == ["hats"]
}

test "at the same distance, fewer pieces are better" {
  expect summary(analogy.predict_text(store("cut:cut cat:cats"), "cot"))
    == [(1, "cot", [(1, 1)]), (2, "cots", [(1, 2)])]
}

test "with as many pieces too, they tie" {
  examples = store("sing:sang ping:pinged")
  expect summary(analogy.predict_text(examples, "ring", top: each(1, 2)))
    == [(1, "rang", [(1, 2)]), (1, "ringed", [(1, 2)])]
  expect analogy.decide_text(examples, "ring").answer == :declined(:tied)
}

test "assessing and recommending go by the same order" {
  examples = store("walk:walked talk:talked put:put")
  assessment = analogy.assess_text(examples)
  expect assessment.entries.map(entry => (entry.verdict, entry.decision.answer))
    == [(:right, :accepted("walked")), (:right, :accepted("talked")), (:wrong, :accepted("puted"))]

  expect assessment.totals == Totals { right: 2, wrong: 1, declined: 0 }

  // With three voters, put votes on the other two.
  expect analogy.recommend_text(examples).any(one => one.settings.voters == 3)
}
