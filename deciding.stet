// Accepts a prediction's best candidate, or says why it's too doubtful.

part of analogy

pub type Percentage = Int where 0 <= it <= 100

// How to predict, and how sure the prediction has to be. `least_share` is the part of the voters
// that must back the leader, and `greatest_distance` is how far away its closest vote may be.
pub data Settings {
  similarity: Similarity = :edits,
  voters: VoterCount = default_voters,
  least_share: Percentage = 0,
  greatest_distance: Size? = none,
}

// Why there's no answer. The first that applies is given.
pub type Reason =
  | over_limit            // The prediction passes `max_solutions` or `max_votes`.
  | nothing_fits          // There's no candidate.
  | tied                  // Several candidates have rank 1.
  | too_far               // The leader's closest vote is beyond `greatest_distance`.
  | too_little_agreement  // The leader's share is below `least_share`.

pub type Answer<S> = accepted(S) | declined(Reason)

// The candidates are those of the prediction, or none if it was over a limit.
pub data Decision<S> { answer: Answer<S>, candidates: List<Candidate<S>> }

// Predicts as `predict` does, and accepts the candidate of rank 1 unless there's a reason to doubt
// it. Passing `max_solutions` or `max_votes` is one such reason, and doesn't fail the call.
//
// `top` shortens the decision's candidates as it does a prediction's, and never changes the answer.
pub fn decide<T: Key + Copy + Owned>(
  examples: [Example<List<T>>],
  input: [T],
  settings: Settings = Settings {},
  max_solutions: Size? = none,
  max_votes: Size? = none,
  top: CandidateCount? = none,
) -> Decision<List<T>> {
  spec asked = Question<T> { examples, input, settings, max_solutions, max_votes }
  spec predicted =
    predict(examples, input, settings.voters, settings.similarity, max_solutions, max_votes, top)
  claim terminates
  claim never panics except [too_long]
  claim before too_long(_) { has_huge(examples) or is_huge(input) }

  // The candidates are the prediction's, and the answer follows the rules. proved.stet says that
  // it's the same with `top`.
  claim if predicted returns candidates { identical(result.candidates, candidates) }
  claim if predicted fails _ {
    result.answer is :declined(:over_limit) and result.candidates.is_empty()
  }

  claim if top is none { asked.is_decided_by(result.answer, result.candidates) }

  // What's accepted is the only candidate of rank 1, and no candidate is invented.
  claim if result.answer is :accepted(output) {
    result.candidates.size > 0 and every at, candidate in result.candidates {
      (candidate.rank == 1) == (at == 0) and (candidate.output == output) == (at == 0)
    }
  }

  claim every candidate in result.candidates {
    is_supported(candidate.output, candidate.votes, examples, input)
  }

  chosen = electorate.choose(examples, input, settings.voters, settings.similarity)
  prediction =
    predict_by(examples, input, chosen, max_solutions, max_votes, proof_only(asked.poll()))
  answer = prediction.answer(settings)
  Decision { answer, candidates: ranking.shortened(prediction.candidates, top) }
}

// All that a decision needs to know of a vote. One that's over a limit has no candidates.
type Prediction<T> { voter_count: Size, is_over_limit: Bool, candidates: List<Candidate<List<T>>> }

fn Prediction.within_limits(
  voter_count: Size,
  take candidates: List<Candidate<List<T>>>,
) -> Prediction<T> {
  Prediction { voter_count, is_over_limit: false, candidates }
}

fn Prediction.over_limit(voter_count: Size) -> Prediction<T> {
  Prediction { voter_count, is_over_limit: true, candidates: [] }
}

spec fn Prediction.is_for<T: Key + Copy + Owned>(
  self,
  poll: Poll<T>,
  max_solutions: Size?,
  max_votes: Size?,
) -> Bool {
  @voter_count == poll.count_voters()
    and @is_over_limit
      == (outcome.passes_max_solutions(poll, max_solutions)
        or outcome.passes_max_votes(poll, max_votes))
    and if @is_over_limit {
      @candidates.is_empty()
    } else {
      Outcome<T> { poll, candidates: @candidates }.is_true_within(max_votes)
    }
}

fn predict_by<T: Key + Copy + Owned>(
  examples: [Example<List<T>>],
  input: [T],
  chosen: [Voter],
  max_solutions: Size?,
  max_votes: Size?,
  poll: ProofOnly<Poll<T>>,
) -> Prediction<T> {
  proved require poll.examples == examples, poll.input == input, poll.has_voters(chosen)
  claim result.is_for(poll, max_solutions, max_votes) and result.voter_count == chosen.size

  proof poll.counts_voters(chosen)
  candidates = take_vote(examples, input, chosen, max_solutions, max_votes, poll) catch _ {
    return Prediction.over_limit(chosen.size)
  }

  Prediction.within_limits(chosen.size, candidates)
}

fn Prediction.answer<T: Key + Copy + Owned>(self, settings: Settings) -> Answer<List<T>> {
  proved require ranking.are_ranked(@candidates),
    @candidates.all_distinct(candidate => candidate.output)
  proved require every candidate in @candidates {
    candidate.votes.size > 0
      and every vote in candidate.votes { candidate.votes[0].distance <= vote.distance }
  }

  claim if @is_over_limit {
    result is :declined(:over_limit)
  } else {
    is_called_for(result, @candidates, @voter_count, settings)
  }

  proof ranking.leaders_come_first(@candidates)
  if @is_over_limit { return :declined(:over_limit) }
  leader = @candidates.first() else return :declined(:nothing_fits)
  if @candidates.get(1)?.rank == 1 { return :declined(:tied) }
  if settings.greatest_distance is some(greatest) and leader.votes[0].distance > greatest {
    return :declined(:too_far)
  }

  if leader.votes.size * 100 < settings.least_share * @voter_count {
    return :declined(:too_little_agreement)
  }

  :accepted(leader.output)
}

// Does what `decide` does, for texts.
pub fn decide_text(
  examples: [Example<Text>],
  input: Str,
  settings: Settings = Settings {},
  max_solutions: Size? = none,
  max_votes: Size? = none,
  top: CandidateCount? = none,
) -> Decision<Text> {
  spec of_chars =
    decide(as_chars(examples), input.char_list(), settings, max_solutions, max_votes, top)
  claim terminates
  claim never panics except [too_long]
  claim before too_long(_) { has_huge_text(examples) or is_huge(utf8_chars(input)) }
  claim if of_chars returns expected { spells_decision(result, expected) }

  text_decision(
    decide(as_chars(examples), input.char_list(), settings, max_solutions, max_votes, top)
  )
}
