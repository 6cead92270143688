// Why the tally ends up with every vote that's owed, and no others.

part of analogy

// How many of a poll's voters have had their turn in a count, and the votes that they cast.
spec data Progress<T> { poll: Poll<T>, chosen: List<Voter>, turn: Int, ballots: Ballots<T> }

spec fn nothing_counted<T: Copy + Owned>(poll: Poll<T>, chosen: [Voter]) -> Progress<T> {
  Progress { poll, chosen, turn: 0, ballots: Ballots { all: [] } }
}

spec fn Progress.after<T: Copy + Owned>(
  self,
  voter: Voter,
  solutions: [Solution<List<T>>],
) -> Progress<T> {
  ballots = Ballots<T> { all: @ballots.all + ballots_for(voter, solutions) }
  Progress { ..self, turn: @turn + 1, ballots }
}

// Whether a count has just the votes that the voters so far owe, and they pass neither limit.
spec fn Count.is_true<T: Key + Copy + Owned>(self) -> Bool {
  opaque

  (poll, ballots) = (@progress.poll, @progress.ballots.all)
  if not (poll.has_voters(@progress.chosen) and 0 <= @progress.turn <= @progress.chosen.size) {
    return false
  }

  done = @progress.chosen[..@progress.turn]
  (every output, votes in @tally { are_fair(poll, votes, output) and are_from(votes, done) })
    and (every voter in done {
      every output: List<T> {
        not is_best(poll.puzzle(poll.examples[voter.example]), output)
          or is_counted(@tally, output, voter.example)
      }
    })
    and (if @max_solutions is some(most) {
      every voter in done {
        not poll.puzzle(poll.examples[voter.example]).has_more_solutions_than(most, 0)
      }
    })
    and ballots.size == count_votes(@tally)
    and ballots.size >= done.size
    and are_ballots_of(poll, ballots, done)
    and (every ballot in ballots { @tally.has(ballot.output) })
    and if @quota is some(votes) { votes.left == votes.limit - ballots.size }
}

// Whether it's a true count of this poll, with these limits, that has got to this turn.
spec fn Count.is_at<T: Key + Copy + Owned>(
  self,
  turn: Int,
  poll: Poll<T>,
  chosen: [Voter],
  max_solutions: Size?,
  max_votes: Size?,
) -> Bool {
  @is_true()
    and @progress.turn == turn
    and identical(@progress.poll, poll)
    and @progress.chosen == chosen
    and @max_solutions == max_solutions
    and @quota?.limit == max_votes
}

spec fn are_from<S>(votes: [Vote<S>], voters: [Voter]) -> Bool {
  every vote in votes {
    any voter in voters {
      voter.example == vote.example and voter.distance == vote.distance
    }
  }
}

spec fn is_counted<T: Key + Copy + Owned>(tally: Tally<T>, output: [T], example: Int) -> Bool {
  tally.get(output) is some(votes) and has_vote_of(votes, example)
}

spec fn votes_for<T: Key + Copy + Owned>(tally: Tally<T>, output: List<T>) -> [Vote<List<T>>] {
  if tally.get(output) is some(votes) { votes } else { [] }
}

spec fn vote_for<T: Copy + Owned>(voter: Voter, solution: Solution<List<T>>) -> Vote<List<T>> {
  Vote { example: voter.example, distance: voter.distance, pieces: solution.pieces }
}

// Whether each solution has got the voter's vote, and nothing else has changed.
spec fn has_added<T: Key + Copy + Owned>(
  before: Tally<T>,
  after: Tally<T>,
  voter: Voter,
  solutions: [Solution<List<T>>],
) -> Bool {
  (every solution in solutions {
    after.has(solution.fourth)
      and identical(
        votes_for(after, solution.fourth),
        votes_for(before, solution.fourth) + [vote_for(voter, solution)],
      )
  })
    and every output: List<T> {
      (any solution in solutions { solution.fourth == output })
        or identical(after.get(output), before.get(output))
    }
}

proof fn fair_votes_are_added<T: Key + Copy + Owned>(
  poll: Poll<T>,
  chosen: [Voter],
  turn: Int,
  solutions: [Solution<List<T>>],
  before: Tally<T>,
  after: Tally<T>,
) {
  require poll.has_voters(chosen),
    0 <= turn < chosen.size,
    has_added(before, after, chosen[turn], solutions)
  require every solution in solutions {
    outcome.is_fair(poll, vote_for(chosen[turn], solution), solution.fourth)
  }

  require every output, votes in before {
    are_fair(poll, votes, output) and are_from(votes, chosen[..turn])
  }

  claim every output, votes in after {
    are_fair(poll, votes, output) and are_from(votes, chosen[..turn + 1])
  }
}

proof fn owed_votes_are_added<T: Key + Copy + Owned>(
  puzzle: Puzzle<T>,
  voter: Voter,
  solutions: [Solution<List<T>>],
  before: Tally<T>,
  after: Tally<T>,
) {
  require has_added(before, after, voter, solutions),
    puzzle.is_covered_by(solutions.map(solution => solution.pieces), 0)
  require every solution in solutions { solution.fourth == joined(solution.pieces, :fourth) }
  claim every output: List<T> {
    not is_best(puzzle, output) or is_counted(after, output, voter.example)
  }

  claim every output: List<T> {
    every example: Size {
      not is_counted(before, output, example) or is_counted(after, output, example)
    }
  }
}

// Even an example that votes because it has the very input fits, by one exchange.
proof fn voter_fits<T: Key + Copy + Owned>(poll: Poll<T>, example: Example<List<T>>) {
  claim if poll.may_vote(example) { poll.fits(example) }

  if example.input == poll.input {
    whole = proportion.Cutting<T> {
      pieces: [Piece<List<T>>.exchanged(example.input, example.output)],
    }

    prove poll.puzzle(example).is_cut_by(whole.pieces)
  }
}
