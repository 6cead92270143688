// Why settings that have the same voters can share a prediction.

part of analogy

spec fn Prediction.is_by_nobody(self) -> Bool {
  @voter_count == 0 and not @is_over_limit and @candidates.is_empty()
}

// Whether the predictor has this store, input and limits, and all that it remembers is true.
spec fn Predictor.is_for<T: Key + Copy + Owned>(
  self,
  examples: [Example<List<T>>],
  input: [T],
  max_solutions: Size?,
  max_votes: Size?,
) -> Bool {
  @memo.is_for(examples, input)
    and identical(@poll.examples, examples)
    and identical(@poll.input, input)
    and @max_solutions == max_solutions
    and @max_votes == max_votes
    and if @voters.is_empty() {
      @latest.is_by_nobody()
    } else {
      @poll.has_voters(@voters) and @latest.is_for(@poll, max_solutions, max_votes)
    }
}

proof fn prediction_is_shared<T: Key + Copy + Owned>(predictor: Predictor<T>, poll: Poll<T>) {
  spec earlier = predictor.poll

  require predictor.is_for(poll.examples, poll.input, predictor.max_solutions, predictor.max_votes)
  require poll.has_voters(predictor.voters)

  claim predictor.latest.is_for(poll, predictor.max_solutions, predictor.max_votes)

  if not predictor.voters.is_empty() {
    prove every example in poll.examples { earlier.may_vote(example) == poll.may_vote(example) }
    prove every example in poll.examples {
      if poll.may_vote(example) { earlier.distance(example) == poll.distance(example) }
    }

    prove earlier.count_voters() == poll.count_voters()
  }
}
