// Puts candidates in order by the votes that they got.

part proofs/ranks

import ./proportion { Piece }

// One example's support for a candidate. `example` is its position in the list of examples, and
// `distance` is how far its input is from the new one. The pieces rebuild the analogy "the
// example's input is to its output as the new input is to the candidate".
pub data Vote<S> { example: Size, distance: Size, pieces: List<Piece<S>> }

// A possible output. Its votes come closest first. `rank` is one more than the number of better
// candidates, so tied ones share a rank, as in 1, 1, 3.
pub data Candidate<S> { output: S, rank: Int, votes: List<Vote<S>> }

pub type CandidateCount = Int where it >= 1

// More votes are better, then a closer example, and then an analogy in fewer pieces.
pub spec fn beats<S>(a: [Vote<S>], b: [Vote<S>]) -> Bool {
  if a.size != b.size { return a.size > b.size }
  has_closer(a, b) or (not has_closer(b, a) and has_simpler(a, b))
}

spec fn has_simpler<S>(a: [Vote<S>], b: [Vote<S>]) -> Bool {
  any x in a {
    every y in b { x.pieces.size < y.pieces.size }
  }
}

spec fn has_closer<S>(a: [Vote<S>], b: [Vote<S>]) -> Bool {
  any x in a {
    every y in b { x.distance < y.distance }
  }
}

// Whether the best come first, and each rank is one more than the number of better candidates.
pub spec fn are_ranked<S>(candidates: [Candidate<S>]) -> Bool {
  are_best_first(candidates) and every candidate in candidates {
    candidate.rank == 1 + candidates.count(other => beats(other.votes, candidate.votes))
  }
}

spec fn are_best_first<S>(candidates: [Candidate<S>]) -> Bool {
  every j in 0..candidates.size {
    every i in 0..j { not beats(candidates[j].votes, candidates[i].votes) }
  }
}

// Whether, of any two with equal votes, the one with the closer vote ranks higher. It doesn't use
// `beats`, so that a mistake there can't hide.
pub spec fn are_closer_first<S>(candidates: [Candidate<S>]) -> Bool {
  every near in candidates {
    every far in candidates {
      if near.votes.size == far.votes.size and has_closer(near.votes, far.votes) {
        near.rank < far.rank
      }
    }
  }
}

// Whether `few` is the start of `all`, with just the first `top` and those that tie with the last
// of them.
pub spec fn are_top_of<S>(few: [Candidate<S>], all: [Candidate<S>], top: CandidateCount) -> Bool {
  few.size <= all.size and identical(few, all[..few.size]) and every at, candidate in all {
    (at < few.size) == (at < top or candidate.rank == all[top - 1].rank)
  }
}

// A key that sorts better votes first.
fn standing<S>(votes: [Vote<S>]) -> (Int, Int, Int) {
  simplest = votes.min_by(vote => vote.pieces.size) else panic("a candidate has a vote")
  closest = votes.min_by(vote => vote.distance) else panic("a candidate has a vote")
  (-votes.size, closest.distance, simplest.pieces.size)
}

// Returns a candidate for each output, best first.
internal fn rank<S: Key + Copy + Owned>(take tally: Map<S, List<Vote<S>>>) -> List<Candidate<S>> {
  proved require every _, votes in tally { votes.size > 0 }
  claim result.size == (old tally).size
  claim every candidate in result {
    identical((old tally).get(candidate.output), some(candidate.votes))
  }

  claim every output, _ in old tally {
    any candidate in result { candidate.output == output }
  }

  claim result.sum(candidate => candidate.votes.size)
    == (old tally).values().sum(votes => votes.size)
  claim result.all_distinct(candidate => candidate.output)
  claim are_ranked(result)

  var candidates = List<Candidate<S>>()
  for output, votes in take tally { candidates.push(Candidate { output, rank: 1, votes }) }

  prove candidates.all_distinct(candidate => candidate.output)
  candidates.sort_by(candidate => standing(candidate.votes))
  spec sorted = candidates
  prove are_best_first(sorted) by {
    prove every j in 0..sorted.size {
      every i in 0..j { not beats(sorted[j].votes, sorted[i].votes) }
    } by {
      standing_orders(sorted[j].votes, sorted[i].votes)
    }
  }

  for at in 1..candidates.size {
    invariant candidates.size == sorted.size
    invariant every i, candidate in candidates {
      identical(candidate, Candidate { ..sorted[i], rank: candidate.rank })
    }

    invariant every i in 0..min(at, sorted.size) {
      candidates[i].rank == 1 + sorted.count(other => beats(other.votes, sorted[i].votes))
    }

    proof counts_better(sorted, at)
    is_tied = standing(candidates[at].votes) == standing(candidates[at - 1].votes)
    candidates[at].rank = if is_tied { candidates[at - 1].rank } else { at + 1 }
  }

  candidates
}

// Keeps the best `top` candidates and any that tie with the last of them, or all if there's no
// `top`. Part of a tie would hide that there is one, and the examples' order would pick the part.
internal fn shortened<S: Copy + Owned>(
  take candidates: List<Candidate<S>>,
  top: CandidateCount?,
) -> List<Candidate<S>> {
  proved require are_ranked(candidates), every candidate in candidates { candidate.votes.size > 0 }
  claim match top {
    some(wanted) => are_top_of(result, old candidates, wanted)
    none => identical(result, old candidates)
  }

  claim are_ranked(result)
  claim if top is some(wanted) {
    every at, candidate in old candidates { (at < result.size) == (candidate.rank <= wanted) }
  }

  if top is some(wanted)
      and candidates.find_where(candidate => candidate.rank > wanted) is some(end) {
    proof start_is_ranked(candidates, end)
    candidates.truncate(end)
  }

  proof if top is some(wanted) { top_is_by_rank(old candidates, wanted) }
  candidates
}
