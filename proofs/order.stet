// Why two outcomes agree if their examples differ only in order: each vote has a twin in the other.

part of outcome

pub spec fn is_reordering<T: Equal + Copy + Owned>(poll: Poll<T>, other: Poll<T>) -> Bool {
  is_permutation(poll.examples, other.examples)
    and poll.input == other.input
    and poll.wanted == other.wanted
    and poll.similarity == other.similarity
}

spec fn Outcome.reorders<T: Equal + Copy + Owned>(self, other: Outcome<T>) -> Bool {
  is_reordering(@poll, other.poll) and @is_true() and other.is_true()
}

proof fn fair_is_backed<T: Equal + Copy + Owned>(poll: Poll<T>, vote: Vote<List<T>>, output: [T]) {
  require is_fair(poll, vote, output)
  claim vote.example < poll.examples.size and backs(poll, poll.examples[vote.example], output)
}

proof fn counts_backers<T: Equal + Copy + Owned>(ours: Outcome<T>, one: Candidate<List<T>>) {
  spec poll = ours.poll

  require ours.is_true(), ours.candidates.has(one)

  claim one.votes.size == poll.examples.count(example => backs(poll, example, one.output))

  owed = range_list(0, poll.examples.size).filter(at => backs(poll, poll.examples[at], one.output))
  cast = one.votes.map(vote => Int(vote.example))
  prove are_fair(poll, one.votes, one.output)
  prove every vote in one.votes { owed.has(vote.example) } by {
    fair_is_backed(poll, vote, one.output)
  }

  prove every at in owed { cast.has(at) } by { prove has_vote_of(one.votes, at) }
  pigeonhole(one.votes, vote => Int(vote.example), owed)
  pigeonhole(owed, at => at, cast)
}

// Whether each of the votes has a twin, in as many pieces and from as far away.
spec fn have_twins<S>(votes: [Vote<S>], others: [Vote<S>]) -> Bool {
  every vote in votes {
    any twin in others {
      twin.pieces.size == vote.pieces.size and twin.distance == vote.distance
    }
  }
}

spec fn are_alike<S>(a: [Vote<S>], b: [Vote<S>]) -> Bool {
  a.size == b.size and have_twins(a, b) and have_twins(b, a)
}

proof fn vote_has_twin<T: Equal + Copy + Owned>(
  poll: Poll<T>,
  theirs: Outcome<T>,
  vote: Vote<List<T>>,
  output: List<T>,
) {
  spec other = theirs.poll

  require is_reordering(poll, other), theirs.is_true(), is_fair(poll, vote, output)

  claim any candidate in theirs.candidates {
    candidate.output == output and have_twins([vote], candidate.votes)
  }

  example = poll.examples[vote.example]
  at = other.examples.find(example) else other.examples.size

  found = theirs.candidates.first_where(one => one.output == output and has_vote_of(one.votes, at))
  if found is some(candidate) {
    its_vote = candidate.votes.first_where(twin => twin.example == at)
    if its_vote is some(twin) { prove is_fair(other, twin, output) }
  }
}

proof fn candidate_has_twin<T: Equal + Copy + Owned>(
  ours: Outcome<T>,
  theirs: Outcome<T>,
  one: Candidate<List<T>>,
) {
  require ours.reorders(theirs), ours.candidates.has(one)
  claim any twin in theirs.candidates { twin.output == one.output }
  claim every twin in theirs.candidates {
    twin.output != one.output or have_twins(one.votes, twin.votes)
  }

  prove every vote in one.votes {
    any twin in theirs.candidates { twin.output == one.output and have_twins([vote], twin.votes) }
  } by {
    vote_has_twin(ours.poll, theirs, vote, one.output)
  }
}

proof fn twins_are_alike<T: Equal + Copy + Owned>(
  ours: Outcome<T>,
  theirs: Outcome<T>,
  one: Candidate<List<T>>,
  twin: Candidate<List<T>>,
) {
  require ours.reorders(theirs),
    ours.candidates.has(one),
    theirs.candidates.has(twin),
    one.output == twin.output
  claim are_alike(one.votes, twin.votes)

  candidate_has_twin(ours, theirs, one)
  candidate_has_twin(theirs, ours, twin)
  counts_backers(ours, one)
  counts_backers(theirs, twin)
  same_count_of_backers(ours.poll, theirs.poll, one.output)
}

proof fn same_count_of_backers<T: Equal + Copy + Owned>(
  poll: Poll<T>,
  other: Poll<T>,
  output: List<T>,
) {
  require is_reordering(poll, other)
  claim poll.examples.count(example => backs(poll, example, output))
    == other.examples.count(example => backs(other, example, output))

  prove every example in other.examples {
    backs(poll, example, output) == backs(other, example, output)
  }
}

proof fn alike_beat_alike<S>(a: [Vote<S>], b: [Vote<S>], a_twin: [Vote<S>], b_twin: [Vote<S>]) {
  require are_alike(a, a_twin), are_alike(b, b_twin)
  claim beats(a, b) == beats(a_twin, b_twin)
}

// Each candidate that beats ours has a twin that beats its twin.
proof fn twin_ranks_no_higher<T: Equal + Copy + Owned>(
  ours: Outcome<T>,
  theirs: Outcome<T>,
  one: Candidate<List<T>>,
  twin: Candidate<List<T>>,
) {
  require ours.reorders(theirs),
    ours.candidates.has(one),
    theirs.candidates.has(twin),
    one.output == twin.output
  claim one.rank <= twin.rank

  twins_are_alike(ours, theirs, one, twin)
  better = ours.candidates.filter(rival => beats(rival.votes, one.votes))
  outputs =
    theirs.candidates.filter(rival => beats(rival.votes, twin.votes)).map(rival => rival.output)
  prove every rival in better { outputs.has(rival.output) } by {
    candidate_has_twin(ours, theirs, rival)
    if theirs.candidates.first_where(other => other.output == rival.output) is some(rival_twin) {
      alike_beat_alike(rival.votes, one.votes, rival_twin.votes, twin.votes)
    }
  }

  pigeonhole(better, rival => rival.output, outputs)
}

pub proof fn outcomes_agree<T: Equal + Copy + Owned>(ours: Outcome<T>, theirs: Outcome<T>) {
  require ours.reorders(theirs)
  claim every one in ours.candidates {
    any twin in theirs.candidates {
      twin.output == one.output and twin.rank == one.rank and are_alike(one.votes, twin.votes)
    }
  } by {
    candidate_has_twin(ours, theirs, one)
    if theirs.candidates.first_where(other => other.output == one.output) is some(twin) {
      twins_are_alike(ours, theirs, one, twin)
      twin_ranks_no_higher(ours, theirs, one, twin)
      twin_ranks_no_higher(theirs, ours, twin, one)
    }
  }
}

// Whether each of the candidates has a twin, of the same rank and with votes that are alike.
pub spec fn have_twin_candidates<S: Equal>(ours: [Candidate<S>], theirs: [Candidate<S>]) -> Bool {
  every one in ours {
    any twin in theirs {
      twin.output == one.output and twin.rank == one.rank and are_alike(one.votes, twin.votes)
    }
  }
}

// No more votes are owed than the candidates have, if each has one for every example that backs it.
proof fn ballots_are_cast<T: Key + Copy + Owned>(
  poll: Poll<T>,
  ballots: [Ballot<T>],
  candidates: [Candidate<List<T>>],
) {
  require are_owed(poll, ballots)
  require every ballot in ballots {
    any one in candidates { one.output == ballot.output }
  }

  require every one in candidates {
    one.votes.size == poll.examples.count(example => backs(poll, example, one.output))
  }

  claim ballots.size <= candidates.sum(one => one.votes.size)
  decreases candidates.size

  if candidates.last() is some(last) {
    own = ballots.filter(ballot => ballot.output == last.output)
    rest = ballots.filter(ballot => ballot.output != last.output)
    ballots_are_cast(poll, rest, candidates[..candidates.size - 1])
    ballots_have_backers(poll, own, last.output)
  }
}

proof fn ballots_have_backers<T: Key + Copy + Owned>(
  poll: Poll<T>,
  ballots: [Ballot<T>],
  output: List<T>,
) {
  require are_owed(poll, ballots), every ballot in ballots { ballot.output == output }
  claim ballots.size <= poll.examples.count(example => backs(poll, example, output))

  owed = range_list(0, poll.examples.size).filter(at => backs(poll, poll.examples[at], output))
  prove every ballot in ballots { owed.has(ballot.example) } by {
    prove range_list(0, poll.examples.size)[ballot.example] == ballot.example
  }

  pigeonhole(ballots, ballot => ballot.example, owed)
}

proof fn owed_has_candidate<T: Key + Copy + Owned>(
  ours: Outcome<T>,
  other: Poll<T>,
  ballot: Ballot<T>,
) {
  spec poll = ours.poll

  require has_every_output(poll, ours.candidates),
    is_reordering(poll, other),
    is_owed(other, ballot)

  claim any one in ours.candidates { one.output == ballot.output }

  example = other.examples[ballot.example]
  at = poll.examples.find(example) else poll.examples.size
  prove is_owed(poll, Ballot<T> { example: at, output: ballot.output })
}

// If the examples owe no more than some number of votes in one order, they don't in any.
pub proof fn reordering_owes_no_more<T: Key + Copy + Owned>(
  ours: Outcome<T>,
  other: Poll<T>,
  limit: Int,
) {
  spec poll = ours.poll

  require ours.is_true(), has_every_output(poll, ours.candidates), is_reordering(poll, other)
  require ours.candidates.sum(one => one.votes.size) <= limit

  claim not owes_more_votes_than(other, limit)

  prove every one in ours.candidates {
    one.votes.size == other.examples.count(example => backs(other, example, one.output))
  } by {
    counts_backers(ours, one)
  }

  prove every many: Ballots<T> {
    if are_owed(other, many.all) { many.all.size <= limit }
  } by {
    prove every ballot in many.all {
      any one in ours.candidates { one.output == ballot.output }
    } by {
      owed_has_candidate(ours, other, ballot)
    }

    ballots_are_cast(other, many.all, ours.candidates)
  }
}
