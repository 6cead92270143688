// Solves analogies between sequences, such as "walk is to walked as talk is to what?".
//
// Each call has a part of its own, along with its twin for texts: solving, predicting, deciding,
// assessing and recommending.

pub module

part solving
part predicting
part deciding
part assessing
part recommending
part counting
part predictor
part memo
part texts
part proofs/ballots
part proofs/choosing
part proofs/regrouping
part proofs/sharing
part proofs/tally

import ./proportion { Cuttings, Puzzle, checked, is_balanced, joined, rebuild, rebuilds }
import ./reach { too_long }
import ./search
import ./electorate { Poll, Voter }
import ./merit { are_all_settings, are_the_best, is_among_best, qualifies }
import ./outcome { Ballot, Ballots, Outcome, are_fair, are_owed, has_vote_of, is_best }
import ./question { Question, is_called_for }
import ./ranking
import ./similarity as similarities
import ./trial { Trial, inputs_of, is_nth_other, is_repositioned, is_same_candidate, is_same_vote }

pub type Piece<S> = proportion.Piece<S>
pub type Term = proportion.Term
pub type Solution<S> = proportion.Solution<S>
pub type TooManySolutions = search.TooManySolutions
pub type Example<S> = electorate.Example<S>
pub type VoterCount = electorate.VoterCount
pub type Similarity = similarities.Similarity
pub type Vote<S> = ranking.Vote<S>
pub type Candidate<S> = ranking.Candidate<S>
pub type CandidateCount = ranking.CandidateCount

// No call panics unless a sequence is this long.
spec fn is_huge<T: Exact>(sequence: [T]) -> Bool { sequence.size > 16_000_000 }

spec fn has_huge<T: Copy + Owned>(examples: [Example<List<T>>]) -> Bool {
  any example in examples { is_huge(example.input) or is_huge(example.output) }
}
