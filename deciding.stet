// Accepts a prediction's best candidate, or says why it's too doubtful.

part of analogy

pub type Percentage = Int where 0 <= it <= 100

// How to predict, and how sure the prediction has to be. `least_share` is the part of the voters
// that must back the leader, and `greatest_distance` is how far away its closest vote may be.
pub data Settings {
  similarity: Similarity = :edits,
  voters: VoterCount = default_voters,
  least_share: Percentage = 0,
  greatest_distance: Size? = none,
}

// Why there's no answer. The first that applies is given.
pub type Reason =
  | over_limit            // The prediction passes `max_solutions` or `max_votes`.
  | nothing_fits          // There's no candidate.
  | tied                  // Several candidates have rank 1.
  | too_far               // The leader's closest vote is beyond `greatest_distance`.
  | too_little_agreement  // The leader's share is below `least_share`.

pub type Answer<S> = accepted(S) | declined(Reason)

// The candidates are all those of the prediction, or none if it was over a limit.
pub data Decision<S> { answer: Answer<S>, candidates: List<Candidate<S>> }

// Predicts as `predict` does, and accepts the candidate of rank 1 unless there's a reason to doubt
// it. Passing `max_solutions` or `max_votes` is one such reason, and doesn't fail the call.
pub fn decide<T: Key + Copy + Owned>(
  examples: [Example<List<T>>],
  input: [T],
  settings: Settings = Settings {},
  max_solutions: Size? = none,
  max_votes: Size? = none,
) -> Decision<List<T>> {
  spec poll = Poll<T> { examples, input, wanted: settings.voters, similarity: settings.similarity }

  chosen = electorate.choose(examples, input, settings.voters, settings.similarity)
  prediction = predict_by(examples, input, chosen, max_solutions, max_votes, proof_only(poll))
  Decision { answer: prediction.answer(settings), candidates: prediction.candidates }
}

// All that a decision needs to know of a vote. One that's over a limit has no candidates.
type Prediction<S> { voter_count: Size, is_over_limit: Bool, candidates: List<Candidate<S>> }

fn predict_by<T: Key + Copy + Owned>(
  examples: [Example<List<T>>],
  input: [T],
  chosen: [Voter],
  max_solutions: Size?,
  max_votes: Size?,
  poll: ProofOnly<Poll<T>>,
) -> Prediction<List<T>> {
  candidates = take_vote(examples, input, chosen, max_solutions, max_votes, poll) catch _ {
    return Prediction { voter_count: chosen.size, is_over_limit: true, candidates: [] }
  }

  Prediction { voter_count: chosen.size, is_over_limit: false, candidates }
}

fn Prediction.answer<S: Copy + Owned>(self, settings: Settings) -> Answer<S> {
  if @is_over_limit { return :declined(:over_limit) }
  leader = @candidates.first() else return :declined(:nothing_fits)
  if @candidates.get(1)?.rank == 1 { return :declined(:tied) }
  if settings.greatest_distance is some(greatest) and leader.votes[0].distance > greatest {
    return :declined(:too_far)
  }

  if leader.votes.size * 100 < settings.least_share * @voter_count {
    return :declined(:too_little_agreement)
  }

  :accepted(leader.output)
}

// Does what `decide` does, for texts.
pub fn decide_text(
  examples: [Example<Text>],
  input: Str,
  settings: Settings = Settings {},
  max_solutions: Size? = none,
  max_votes: Size? = none,
) -> Decision<Text> {
  text_decision(decide(as_chars(examples), input.char_list(), settings, max_solutions, max_votes))
}

fn text_decision(decision: Decision<List<Char>>) -> Decision<Text> {
  Decision {
    answer: match decision.answer {
      :accepted(output) => :accepted(Text.from_chars(output))
      :declined(reason) => :declined(reason)
    },
    candidates: decision.candidates.map(text_candidate),
  }
}
