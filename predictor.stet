// Predicts one input under one setting after another, for recommending. Neighboring settings mostly
// have the same voters, so they share a prediction.

part of analogy

// `latest` is the prediction by `voters`, who were chosen for `poll`. At first there are none.
type Predictor<T: Key + Owned> {
  memo: Memo<T>,
  max_solutions: Size?,
  max_votes: Size?,
  voters: List<Voter>,
  latest: Prediction<T>,
  poll: ProofOnly<Poll<T>>,
}

fn Predictor.new<T: Key + Copy + Owned>(
  examples: [Example<List<T>>],
  input: [T],
  max_solutions: Size?,
  max_votes: Size?,
) -> Predictor<T> {
  claim result.is_for(examples, input, max_solutions, max_votes)

  Predictor {
    memo: Memo { examples, input },
    max_solutions,
    max_votes,
    voters: [],
    latest: Prediction.within_limits(0, []),
    poll: proof_only(Poll<T> { examples, input, wanted: 0, similarity: :edits }),
  }
}

// Makes `latest` the prediction by the chosen examples. It only takes a vote if they, or their
// distances, have changed.
fn Predictor.update<T: Key + Copy + Owned>(edit self, chosen: [Voter], poll: ProofOnly<Poll<T>>) {
  proved require @is_for(poll.examples, poll.input, @max_solutions, @max_votes)
  proved require poll.has_voters(chosen)
  claim @is_for(poll.examples, poll.input, old @max_solutions, old @max_votes)
  claim @latest.is_for(poll, @max_solutions, @max_votes)

  if chosen == @voters {
    proof prediction_is_shared(self, poll)
    return
  }

  @memo.take_back(replace(edit @latest.candidates, []), @poll)
  @latest = @memo.predict_by(chosen, @max_solutions, @max_votes, poll)
  @voters = chosen
  @poll = poll
}
