// Why a prediction passes `max_votes` just when more votes are owed: those cast so far are all that
// the voters so far owe.

part of analogy

spec fn count_votes<T: Key + Copy + Owned>(tally: Tally<T>) -> Int {
  tally.values().sum(votes => votes.size)
}

spec fn ballots_for<T: Copy + Owned>(voter: Voter, solutions: [Solution<List<T>>]) -> [Ballot<T>] {
  solutions.map(solution => Ballot<T> { example: voter.example, output: solution.fourth })
}

// Whether these are just the votes that the voters owe, each once.
spec fn are_ballots_of<T: Key + Copy + Owned>(
  poll: Poll<T>,
  ballots: [Ballot<T>],
  voters: [Voter],
) -> Bool {
  opaque

  claim if ballots.is_empty() and voters.is_empty() { result }

  are_owed(poll, ballots)
    and (every ballot in ballots {
      any voter in voters { voter.example == ballot.example }
    })
    and every ballot: Ballot<T> {
      if (any voter in voters { voter.example == ballot.example })
          and outcome.is_owed(poll, ballot) {
        ballots.has(ballot)
      }
    }
}

proof fn ballots_are_added<T: Key + Copy + Owned>(
  poll: Poll<T>,
  chosen: [Voter],
  turn: Int,
  ballots: Ballots<T>,
  solutions: [Solution<List<T>>],
) {
  require poll.has_voters(chosen),
    0 <= turn < chosen.size,
    are_ballots_of(poll, ballots.all, chosen[..turn])

  spec puzzle = poll.puzzle(poll.examples[chosen[turn].example])

  require solutions.all_distinct(solution => solution.fourth)
  require every solution in solutions {
    is_best(puzzle, solution.fourth) and solution.fourth == joined(solution.pieces, :fourth)
  }

  require puzzle.is_covered_by(solutions.map(solution => solution.pieces), 0)

  claim are_ballots_of(poll, ballots.all + ballots_for(chosen[turn], solutions), chosen[..turn + 1])
}

// The next voter owes a vote for each of its solutions, on top of those that are cast.
proof fn too_many_are_owed<T: Key + Copy + Owned>(
  poll: Poll<T>,
  chosen: [Voter],
  turn: Int,
  ballots: Ballots<T>,
) {
  require poll.has_voters(chosen),
    0 <= turn < chosen.size,
    are_ballots_of(poll, ballots.all, chosen[..turn])

  spec puzzle = poll.puzzle(poll.examples[chosen[turn].example])
  claim every limit: Size {
    if puzzle.has_more_solutions_than(limit - ballots.all.size, 0) {
      outcome.owes_more_votes_than(poll, limit)
    }
  } by {
    prove every many: Cuttings<T> {
      if puzzle.has_solutions(many.all, 0) and ballots.all.size + many.all.size > limit {
        outcome.owes_more_votes_than(poll, limit)
      }
    } by {
      more = many.all.map(pieces => Ballot<T> {
        example: chosen[turn].example,
        output: joined(pieces, :fourth),
      })

      prove are_owed(poll, Ballots<T> { all: ballots.all + more }.all)
    }
  }
}

// The next voter has a solution, and passes a limit if it has more than there's room for.
proof fn Count.room_is_exact<T: Key + Copy + Owned>(self) {
  require @is_true(),
    0 <= @progress.turn < @progress.chosen.size,
    @progress.poll.has_voters(@progress.chosen)

  spec poll = @progress.poll
  spec example = poll.examples[@progress.chosen[@progress.turn].example]
  claim poll.fits(example)
  claim if @max_solutions is some(most) and poll.puzzle(example).has_more_solutions_than(most, 0) {
    outcome.passes_max_solutions(poll, most)
  }

  claim if @quota is some(votes) and poll.puzzle(example).has_more_solutions_than(votes.left, 0) {
    outcome.passes_max_votes(poll, votes.limit)
  }

  voter_fits(poll, example)
  too_many_are_owed(poll, @progress.chosen, @progress.turn, @progress.ballots)
}

proof fn no_more_are_owed<T: Key + Copy + Owned>(
  poll: Poll<T>,
  chosen: [Voter],
  ballots: Ballots<T>,
) {
  require poll.has_voters(chosen), are_ballots_of(poll, ballots.all, chosen)
  claim every many: Ballots<T> {
    if are_owed(poll, many.all) { many.all.size <= ballots.all.size }
  } by {
    pigeonhole(many.all, ballot => ballot, ballots.all)
  }
}
