// Why sorting by `standing` and sharing ranks among ties gives the true ranks.

part of ranking

proof fn standing_orders<S>(a: [Vote<S>], b: [Vote<S>]) {
  require a.size > 0, b.size > 0
  claim beats(a, b) == (standing(a) < standing(b))
}

// A candidate is beaten by the same ones as the one before it if they tie, or else by all before
// it.
proof fn counts_better<S>(sorted: [Candidate<S>], at: Int) {
  require 0 < at < sorted.size,
    are_best_first(sorted),
    every candidate in sorted { candidate.votes.size > 0 }

  spec own = sorted[at].votes
  spec previous = sorted[at - 1].votes
  claim sorted.count(other => beats(other.votes, own))
    == if standing(own) == standing(previous) {
      sorted.count(other => beats(other.votes, previous))
    } else {
      at
    }

  standing_orders(own, previous)
  if standing(own) == standing(previous) {
    prove every other in sorted { beats(other.votes, own) == beats(other.votes, previous) }
  }
}

// The first candidate has rank 1, and if the second hasn't, no other has.
pub proof fn leaders_come_first<S>(candidates: [Candidate<S>]) {
  require are_ranked(candidates), every candidate in candidates { candidate.votes.size > 0 }
  claim if candidates.size > 0 { candidates[0].rank == 1 }
  claim every at in 1..candidates.size { candidates[at].rank != 1 or candidates[1].rank == 1 } by {
    if candidates[1].rank != 1 {
      prove beats(candidates[0].votes, candidates[1].votes)
      prove beats(candidates[0].votes, candidates[at].votes)
    }
  }
}
