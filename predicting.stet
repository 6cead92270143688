// Predicts the output for a new input, by a vote of the closest examples.

part of analogy

pub const default_voters = 3

// Predicts the output for a new input. Returns every candidate that got a vote, best first, or an
// empty list if no example fits.
//
// The `voters` closest examples that fit the input vote, along with any that are as close as the
// last of them. Each gives one vote to each best solution of "its input is to its output as the new
// input is to what?", and `max_solutions` limits how many of those it may have. If some examples
// have this very input, only they vote.
//
// Any number of examples can tie, so set `max_votes` for input that you don't control. The call
// then fails if the candidates would have more votes than that in all.
//
// With `top`, it returns just the best that many, along with any that tie with the last of them.
// That only shortens the list, so the limits still count the whole prediction.
pub fn predict<T: Key + Copy + Owned>(
  examples: [Example<List<T>>],
  input: [T],
  voters: VoterCount = default_voters,
  similarity: Similarity = :edits,
  max_solutions: Size? = none,
  max_votes: Size? = none,
  top: CandidateCount? = none,
) -> List<Candidate<List<T>>> fails TooManySolutions | TooManyVotes {
  spec poll = Poll<T> { examples, input, wanted: voters, similarity }
  claim terminates
  claim never panics except [too_long]
  claim before too_long(_) { has_huge(examples) or is_huge(input) }

  // However many examples tie, the answer is no larger than the caller allowed.
  claim if succeeds and max_votes is some(most) {
    result.sum(candidate => candidate.votes.size) <= most
  }

  // It fails exactly when one of the caller's limits is passed, and names one that is.
  spec has_too_many_solutions = outcome.passes_max_solutions(poll, max_solutions)
  spec has_too_many_votes = outcome.passes_max_votes(poll, max_votes)
  claim fails == (has_too_many_solutions or has_too_many_votes)
  claim if fails TooManySolutions { limit } { has_too_many_solutions and max_solutions == limit }
  claim if fails TooManyVotes { limit } { has_too_many_votes and max_votes == limit }

  // No answer is invented, and there is one whenever an example fits.
  claim if succeeds {
    every candidate in result {
      is_supported(candidate.output, candidate.votes, examples, input)
    }
  }

  claim if succeeds and any example in examples { poll.fits(example) } { result.size > 0 }

  // Each candidate comes once, with just the votes that it's owed, in its true rank. proved.stet
  // says which of them `top` keeps.
  claim if succeeds { result.all_distinct(candidate => candidate.output) }
  claim if succeeds and top is none { outcome.has_true_votes(poll, result) }
  claim if succeeds { ranking.are_ranked(result) }

  // More votes come first. `are_ranked` says so by way of `beats`, and this would catch a slip
  // there.
  claim if succeeds {
    every i in 1..result.size { result[i - 1].votes.size >= result[i].votes.size }
  }

  // A far example never beats or ties with a close one, unless its candidate has more votes.
  claim if succeeds { ranking.are_closer_first(result) }

  // An input that's stored gets only the outputs that are stored for it, and without `top`, all.
  claim if succeeds and poll.is_stored() {
    every candidate in result {
      any example in examples {
        example.input == input and example.output == candidate.output
      }
    }
  }

  claim if succeeds and poll.is_stored() and top is none {
    every example in examples {
      example.input != input or any candidate in result { candidate.output == example.output }
    }
  }

  chosen = electorate.choose(examples, input, voters, similarity)
  candidates = take_vote(examples, input, chosen, max_solutions, max_votes, proof_only(poll))
  proof if poll.is_stored() { outcome.stored_is_repeated(poll, candidates) }
  best = ranking.shortened(candidates, top)
  proof ranking.closer_ranks_higher(best)
  best
}

// Whether an output has a vote, and each vote is a true analogy from one of the examples.
spec fn is_supported<T: Equal + Copy + Owned>(
  output: [T],
  votes: [Vote<List<T>>],
  examples: [Example<List<T>>],
  input: [T],
) -> Bool {
  votes.size > 0 and every vote in votes {
    vote.example < examples.size
      and rebuilds(
        vote.pieces,
        examples[vote.example].input,
        examples[vote.example].output,
        input,
        output,
      )
      and is_balanced(examples[vote.example].input, examples[vote.example].output, input, output)
  }
}

// Does what `predict` does, for texts.
pub fn predict_text(
  examples: [Example<Text>],
  input: Str,
  voters: VoterCount = default_voters,
  similarity: Similarity = :edits,
  max_solutions: Size? = none,
  max_votes: Size? = none,
  top: CandidateCount? = none,
) -> List<Candidate<Text>> fails TooManySolutions | TooManyVotes {
  spec of_chars = predict(
    as_chars(examples),
    input.char_list(),
    voters,
    similarity,
    max_solutions,
    max_votes,
    top,
  )
  claim terminates
  claim never panics except [too_long]
  claim before too_long(_) { has_huge_text(examples) or is_huge(utf8_chars(input)) }

  claim if of_chars fails problem { fails problem }
  claim if of_chars returns expected { succeeds and spell_candidates(result, expected) }

  candidates = predict(
    as_chars(examples),
    input.char_list(),
    voters,
    similarity,
    max_solutions,
    max_votes,
    top,
  )
  candidates.map(text_candidate)
}
