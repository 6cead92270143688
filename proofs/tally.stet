// Why the tally ends up with every vote that's owed, and no others.

part of analogy

spec fn are_from<S>(votes: [Vote<S>], voters: [Voter]) -> Bool {
  every vote in votes {
    any voter in voters {
      voter.example == vote.example and voter.distance == vote.distance
    }
  }
}

spec fn is_counted<T: Key + Copy + Owned>(tally: Tally<T>, output: [T], example: Int) -> Bool {
  tally.get(output) is some(votes) and has_vote_of(votes, example)
}

spec fn votes_for<T: Key + Copy + Owned>(tally: Tally<T>, output: List<T>) -> [Vote<List<T>>] {
  if tally.get(output) is some(votes) { votes } else { [] }
}

spec fn vote_for<T: Copy + Owned>(voter: Voter, solution: Solution<List<T>>) -> Vote<List<T>> {
  Vote { example: voter.example, distance: voter.distance, pieces: solution.pieces }
}

// Whether each solution has got the voter's vote, and nothing else has changed.
spec fn has_added<T: Key + Copy + Owned>(
  before: Tally<T>,
  after: Tally<T>,
  voter: Voter,
  solutions: [Solution<List<T>>],
) -> Bool {
  (every solution in solutions {
    after.has(solution.fourth)
      and identical(
        votes_for(after, solution.fourth),
        votes_for(before, solution.fourth) + [vote_for(voter, solution)],
      )
  })
    and every output: List<T> {
      (any solution in solutions { solution.fourth == output })
        or identical(after.get(output), before.get(output))
    }
}

proof fn fair_votes_are_added<T: Key + Copy + Owned>(
  poll: Poll<T>,
  chosen: [Voter],
  turn: Int,
  solutions: [Solution<List<T>>],
  before: Tally<T>,
  after: Tally<T>,
) {
  require poll.has_voters(chosen),
    0 <= turn < chosen.size,
    has_added(before, after, chosen[turn], solutions)
  require every solution in solutions {
    outcome.is_fair(poll, vote_for(chosen[turn], solution), solution.fourth)
  }

  require every output, votes in before {
    are_fair(poll, votes, output) and are_from(votes, chosen[..turn])
  }

  claim every output, votes in after {
    are_fair(poll, votes, output) and are_from(votes, chosen[..turn + 1])
  }
}

proof fn owed_votes_are_added<T: Key + Copy + Owned>(
  puzzle: Puzzle<T>,
  voter: Voter,
  solutions: [Solution<List<T>>],
  before: Tally<T>,
  after: Tally<T>,
) {
  require has_added(before, after, voter, solutions),
    puzzle.is_covered_by(solutions.map(solution => solution.pieces), 0)
  require every solution in solutions { solution.fourth == joined(solution.pieces, :fourth) }
  claim every output: List<T> {
    not is_best(puzzle, output) or is_counted(after, output, voter.example)
  }

  claim every output: List<T> {
    every example: Size {
      not is_counted(before, output, example) or is_counted(after, output, example)
    }
  }
}

// Even an example that votes because it has the very input fits, by one exchange.
proof fn voter_fits<T: Key + Copy + Owned>(poll: Poll<T>, example: Example<List<T>>) {
  claim if poll.may_vote(example) { poll.fits(example) }

  if example.input == poll.input {
    whole = proportion.Cutting<T> {
      pieces: [Piece<List<T>>.exchanged(example.input, example.output)],
    }

    prove poll.puzzle(example).is_cut_by(whole.pieces)
  }
}
