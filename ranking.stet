// Puts candidates in order by the votes that they got.

import ./proportion { Piece }

// One example's support for a candidate. `example` is its position in the list of examples, and
// `distance` is how far its input is from the new one. The pieces rebuild the analogy "the
// example's input is to its output as the new input is to the candidate".
pub data Vote<S> { example: Size, distance: Size, pieces: List<Piece<S>> }

// A possible output. Its votes come closest first. `rank` is one more than the number of better
// candidates, so tied ones share a rank, as in 1, 1, 3.
pub data Candidate<S> { output: S, rank: Int, votes: List<Vote<S>> }

// More votes are better, then an analogy in fewer pieces, and then a closer example.
fn standing<S>(votes: [Vote<S>]) -> (Int, Int, Int) {
  simplest = votes.min_by(vote => vote.pieces.size) else panic("a candidate has a vote")
  closest = votes.min_by(vote => vote.distance) else panic("a candidate has a vote")
  (-votes.size, simplest.pieces.size, closest.distance)
}

// Returns a candidate for each output, best first.
pub fn rank<S: Key + Copy + Owned>(take tally: Map<S, List<Vote<S>>>) -> List<Candidate<S>> {
  claim result.size == (old tally).size
  claim every candidate in result {
    identical((old tally).get(candidate.output), some(candidate.votes))
  }

  claim every i in 1..result.size { result[i - 1].votes.size >= result[i].votes.size }

  var candidates = List<Candidate<S>>()
  for output, votes in take tally { candidates.push(Candidate { output, rank: 1, votes }) }

  candidates.sort_by(candidate => standing(candidate.votes))
  for at in 1..candidates.size {
    is_tied = standing(candidates[at].votes) == standing(candidates[at - 1].votes)
    candidates[at].rank = if is_tied { candidates[at - 1].rank } else { at + 1 }
  }

  candidates
}
