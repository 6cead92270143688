// Pins each option's default, and each limit at its edge, for lists and for texts alike.

import analogy { Candidate, Example, Similarity, TooManySolutions, TooManyVotes }
import ./stores { as_bytes, store }

fn voters<S>(candidates: [Candidate<S>]) -> List<Size> {
  candidates.flat_map(candidate => candidate.votes.map(vote => vote.example)).sorted()
}

test "three examples vote unless the caller says otherwise" {
  // No two are equally far from "a", so no tie adds a voter.
  examples = store("ab:ab abb:abb abbb:abbb abbbb:abbbb")
  expect analogy.default_voters == 3
  expect voters(analogy.predict_text(examples, "a")) == [0, 1, 2]
  expect voters(analogy.predict(as_bytes(examples), "a".bytes)) == [0, 1, 2]
}

test "closest means fewest edits unless the caller says otherwise" {
  // Each measure picks a different one of these.
  examples = store("xbcx:xbcx xxxxxbcd:xxxxxbcd abcxxxxx:abcxxxxx")
  lists = as_bytes(examples)
  expect voters(analogy.predict_text(examples, "abcd", voters: 1)) == [0]
  expect voters(analogy.predict(lists, "abcd".bytes, voters: 1)) == [0]

  for (similarity, closest) in [(Similarity.edits, 0), (:ending, 1), (:beginning, 2)] {
    expect voters(analogy.predict_text(examples, "abcd", 1, similarity)) == [closest]
    expect voters(analogy.predict(lists, "abcd".bytes, 1, similarity)) == [closest]
  }
}

type Call = solve | solve_text | predict | predict_text

// Returns the number of answers to a puzzle whose two dashes can go among four digits in 15 ways.
fn dashed(call: Call, limit: Size) -> Size {
  (first, second, third) = ("abc", "a-b-c", "0123")
  examples = store("{first}:{second}")
  match call {
    :solve => analogy.solve(first.bytes, second.bytes, third.bytes, max_solutions: limit).size
    :solve_text => analogy.solve_text(first, second, third, max_solutions: limit).size
    :predict => analogy.predict(as_bytes(examples), third.bytes, max_solutions: limit).size
    :predict_text => analogy.predict_text(examples, third, max_solutions: limit).size
  }
}

test "a limit that's too low by any amount fails, and is named in the failure" {
  too_low: Size = each(0..15)
  expect dashed(each(Call.all), too_low) fails TooManySolutions { limit: too_low }
}

test "a limit that's high enough loses nothing" {
  expect dashed(each(Call.all), each(15, 16, 1000)) == 15
}

test "a prediction's limit is for each voter, and an example that doesn't vote can't break it" {
  both_vote = store("abc:a-b-c abc:a+b+c")
  expect analogy.predict_text(both_vote, "0123", max_solutions: 15).size == 30

  one_votes = store("abc:a-b-c 012:012")
  expect voters(analogy.predict_text(one_votes, "0123", voters: 1, max_solutions: 1)) == [1]
}

// Each of these puts two dashes in a date, as in 19000101 to 1900-01-01.
fn dates(count: Size) -> List<Example<Text>> {
  List.filled_by(count, at => Example<Text> {
    input: "{1900 + at}0101",
    output: "{1900 + at}-01-01",
  })
}

test "a short input can't make a prediction with limits fill the memory" {
  // This is equally far from every date, so they all vote, each for 496 ways to add the dashes.
  input = "quarterly_report_final_version"
  expect analogy.predict_text(
    dates(100),
    input,
    max_solutions: 1000,
    max_votes: 10_000,
  ) fails TooManyVotes { limit: 10_000 }
}

test "a limit on votes also stops one example that has billions of ties" {
  examples = store("abcdefghijklm:a-b-c-d-e-f-g-h-i-j-k-l-m")
  expect analogy.predict_text(examples, "0123456789".repeat(6), max_votes: 100) fails TooManyVotes {
    limit: 100,
  }

  expect "{TooManyVotes { limit: 100 }}".contains("max_votes")
}
