// Why sorting by `standing` and sharing ranks among ties gives the true ranks.

part of ranking

proof fn standing_orders<S>(a: [Vote<S>], b: [Vote<S>]) {
  require a.size > 0, b.size > 0
  claim beats(a, b) == (standing(a) < standing(b))
}

// A candidate is beaten by the same ones as the one before it if they tie, or else by all before
// it.
proof fn counts_better<S>(sorted: [Candidate<S>], at: Int) {
  require 0 < at < sorted.size,
    are_best_first(sorted),
    every candidate in sorted { candidate.votes.size > 0 }

  spec own = sorted[at].votes
  spec previous = sorted[at - 1].votes
  claim sorted.count(other => beats(other.votes, own))
    == if standing(own) == standing(previous) {
      sorted.count(other => beats(other.votes, previous))
    } else {
      at
    }

  standing_orders(own, previous)
  if standing(own) == standing(previous) {
    prove every other in sorted { beats(other.votes, own) == beats(other.votes, previous) }
  }
}

// The first candidate has rank 1, and if the second hasn't, no other has.
pub proof fn leaders_come_first<S>(candidates: [Candidate<S>]) {
  require are_ranked(candidates), every candidate in candidates { candidate.votes.size > 0 }
  claim if candidates.size > 0 { candidates[0].rank == 1 }
  claim every at in 1..candidates.size { candidates[at].rank != 1 or candidates[1].rank == 1 } by {
    if candidates[1].rank != 1 {
      prove beats(candidates[0].votes, candidates[1].votes)
      prove beats(candidates[0].votes, candidates[at].votes)
    }
  }
}

// A candidate either ties with an earlier one, or is beaten by it and all before it.
proof fn ranks_rise<S>(candidates: [Candidate<S>], early: Int, late: Int) {
  require are_ranked(candidates), every candidate in candidates { candidate.votes.size > 0 }
  require 0 <= early <= late < candidates.size
  claim candidates[late].rank <= late + 1
  claim candidates[late].rank == candidates[early].rank or candidates[late].rank > early + 1
  decreases late

  if late > 0 {
    counts_better(candidates, late)
    ranks_rise(candidates, min(early, late - 1), late - 1)
  }
}

// The farther candidate is beaten by the closer one, and by all that beat that.
pub proof fn closer_ranks_higher<S>(candidates: [Candidate<S>]) {
  require are_ranked(candidates), every candidate in candidates { candidate.votes.size > 0 }
  claim are_closer_first(candidates)

  prove every near in candidates {
    every far in candidates {
      if beats(near.votes, far.votes) { near.rank < far.rank }
    }
  } by {
    if beats(near.votes, far.votes) {
      prove every other in candidates {
        if beats(other.votes, near.votes) { beats(other.votes, far.votes) }
      } by {
        standing_orders(other.votes, near.votes)
      }
    }
  }
}

// The first `top` and those that tie with the last of them are the ones whose rank is at most
// `top`, and no other comes before one of them.
proof fn top_is_by_rank<S>(candidates: [Candidate<S>], top: CandidateCount) {
  require are_ranked(candidates), every candidate in candidates { candidate.votes.size > 0 }
  claim every at, candidate in candidates {
    (candidate.rank <= top) == (at < top or candidate.rank == candidates[top - 1].rank)
  } by {
    ranks_rise(candidates, min(top - 1, at), at)
  }

  claim every late in 0..candidates.size {
    every early in 0..late { candidates[early].rank <= candidates[late].rank }
  } by {
    ranks_rise(candidates, early, late)
    ranks_rise(candidates, 0, early)
  }
}

// No candidate is beaten by a later one, so leaving off the end changes no rank.
proof fn start_is_ranked<S>(candidates: [Candidate<S>], end: Int) {
  require are_ranked(candidates), 0 <= end <= candidates.size
  claim are_ranked(candidates[..end])
}
