// For proofs only. Says exactly which answer a decision has.

part proofs/answers

import ./analogy { Answer, Decision, Reason, Settings }
import ./electorate { Example, Poll }
import ./outcome {
  Outcome, have_twin_candidates, is_reordering, outcomes_agree, passes_max_solutions,
  passes_max_votes, reordering_owes_no_more,
}
import ./ranking { Candidate }

// What a decision is asked, as claims speak of it.
pub spec data Question<T> {
  examples: List<Example<List<T>>>,
  input: List<T>,
  settings: Settings,
  max_solutions: Size?,
  max_votes: Size?,
}

pub spec fn Question.poll<T: Copy + Owned>(self) -> Poll<T> {
  Poll {
    examples: @examples,
    input: @input,
    wanted: @settings.voters,
    similarity: @settings.similarity,
  }
}

pub spec fn Question.is_over_limit<T: Equal + Copy + Owned>(self) -> Bool {
  passes_max_solutions(@poll(), @max_solutions) or passes_max_votes(@poll(), @max_votes)
}

// Whether the decision has the true candidates, and the answer that they call for.
pub spec fn Question.is_decided_by<T: Equal + Copy + Owned>(
  self,
  answer: Answer<List<T>>,
  candidates: [Candidate<List<T>>],
) -> Bool {
  if @is_over_limit() {
    return answer is :declined(:over_limit) and candidates.is_empty()
  }

  Outcome<T> { poll: @poll(), candidates }.is_true_within(@max_votes)
    and is_called_for(answer, candidates, @poll().count_voters(), @settings)
}

pub spec fn is_called_for<S: Equal>(
  answer: Answer<S>,
  candidates: [Candidate<S>],
  voter_count: Int,
  settings: Settings,
) -> Bool {
  match answer {
    :declined(reason) => first_reason(candidates, voter_count, settings) == reason
    :accepted(output) =>
      first_reason(candidates, voter_count, settings) is none and leads(output, candidates)
  }
}

// The first reason to decline that applies, for a prediction that's within its limits.
spec fn first_reason<S: Equal>(
  candidates: [Candidate<S>],
  voter_count: Int,
  settings: Settings,
) -> Reason? {
  if candidates.is_empty() { return :nothing_fits }
  if is_tied(candidates) { return :tied }
  if settings.greatest_distance is some(most) and is_leader_beyond(candidates, most) {
    return :too_far
  }

  if is_leader_below(candidates, settings.least_share, voter_count) { return :too_little_agreement }
  none
}

spec fn leads<S: Equal>(output: S, candidates: [Candidate<S>]) -> Bool {
  any candidate in candidates { candidate.rank == 1 and candidate.output == output }
}

spec fn is_tied<S: Equal>(candidates: [Candidate<S>]) -> Bool {
  any one in candidates {
    any other in candidates {
      one.rank == 1 and other.rank == 1 and one.output != other.output
    }
  }
}

spec fn is_leader_beyond<S>(candidates: [Candidate<S>], distance: Int) -> Bool {
  any leader in candidates {
    leader.rank == 1 and every vote in leader.votes { vote.distance > distance }
  }
}

spec fn is_leader_below<S>(candidates: [Candidate<S>], share: Int, voter_count: Int) -> Bool {
  any leader in candidates {
    leader.rank == 1 and leader.votes.size * 100 < share * voter_count
  }
}
