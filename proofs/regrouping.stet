// Why a memo only holds best solutions: a voter's votes are for just those, each once.

part of analogy

spec fn Memo.is_for<T: Key + Copy + Owned>(self, examples: [Example<List<T>>], input: [T]) -> Bool {
  identical(@examples, examples)
    and identical(@input, input)
    and are_best_of(@kept, examples, input)
}

spec fn are_best_of<T: Key + Copy + Owned>(
  kept: ByVoter<T>,
  examples: [Example<List<T>>],
  input: [T],
) -> Bool {
  every at, solutions in kept { is_best_of(solutions, examples, at, input) }
}

spec fn is_best_of<T: Key + Copy + Owned>(
  solutions: [Solution<List<T>>],
  examples: [Example<List<T>>],
  at: Int,
  input: [T],
) -> Bool {
  opaque

  examples.get(at) is some(example)
    and Puzzle<T> { first: example.input, second: example.output, third: input }.has_best(solutions)
}

proof fn best_are_counted<T: Key + Copy + Owned>(
  solutions: [Solution<List<T>>],
  examples: [Example<List<T>>],
  at: Size,
  input: [T],
) {
  require at < examples.size, is_best_of(solutions, examples, at, input)

  spec puzzle = Puzzle<T> { first: examples[at].input, second: examples[at].output, third: input }
  claim every limit in 0..solutions.size { puzzle.has_more_solutions_than(limit, 0) }

  many = Cuttings<T> { all: solutions.map(solution => solution.pieces) }
  prove puzzle.has_solutions(many.all, 0)
}

spec fn kept_for<T: Key + Copy + Owned>(kept: ByVoter<T>, at: Size) -> [Solution<List<T>>] {
  if kept.get(at) is some(solutions) { solutions } else { [] }
}

// Whether each vote's example has got the output as one more solution, and nothing else has
// changed.
spec fn has_taken_back<T: Key + Copy + Owned>(
  before: ByVoter<T>,
  after: ByVoter<T>,
  output: List<T>,
  votes: [Vote<List<T>>],
) -> Bool {
  (every vote in votes {
    identical(
      kept_for(after, vote.example),
      kept_for(before, vote.example) + [Solution<List<T>> { fourth: output, pieces: vote.pieces }],
    )
  })
    and every at: Size {
      has_vote_of(votes, at) or identical(after.get(at), before.get(at))
    }
}

spec fn is_voted_for<T: Key + Copy + Owned>(
  solution: Solution<List<T>>,
  at: Size,
  candidates: [Candidate<List<T>>],
) -> Bool {
  any candidate in candidates {
    candidate.output == solution.fourth and any vote in candidate.votes {
      vote.example == at and identical(vote.pieces, solution.pieces)
    }
  }
}

// Whether there's a solution for each vote, and no others.
spec fn regroups<T: Key + Copy + Owned>(
  kept: ByVoter<T>,
  candidates: [Candidate<List<T>>],
) -> Bool {
  (every at, solutions in kept {
    solutions.size > 0
      and solutions.all_distinct(solution => solution.fourth)
      and every solution in solutions { is_voted_for(solution, at, candidates) }
  })
    and every candidate in candidates {
      every vote in candidate.votes {
        any solution in kept_for(kept, vote.example) { solution.fourth == candidate.output }
      }
    }
}

proof fn regroups_one_more<T: Key + Copy + Owned>(
  before: ByVoter<T>,
  after: ByVoter<T>,
  candidates: [Candidate<List<T>>],
  done: Int,
) {
  require 0 <= done < candidates.size, candidates.all_distinct(candidate => candidate.output)
  require regroups(before, candidates[..done])
  require has_taken_back(before, after, candidates[done].output, candidates[done].votes)
  claim regroups(after, candidates[..done + 1])
}

proof fn voters_have_best<T: Key + Copy + Owned>(
  poll: Poll<T>,
  candidates: [Candidate<List<T>>],
  kept: ByVoter<T>,
) {
  require candidates.is_empty() or Outcome<T> { poll, candidates }.is_true_within(none)
  require regroups(kept, candidates)
  claim are_best_of(kept, poll.examples, poll.input)

  prove every at, solutions in kept { is_best_of(solutions, poll.examples, at, poll.input) } by {
    voter_has_best(poll, candidates, at, solutions)
  }
}

proof fn voter_has_best<T: Key + Copy + Owned>(
  poll: Poll<T>,
  candidates: [Candidate<List<T>>],
  at: Size,
  solutions: [Solution<List<T>>],
) {
  require outcome.has_true_votes(poll, candidates), outcome.has_every_output(poll, candidates)
  require solutions.size > 0, solutions.all_distinct(solution => solution.fourth)
  require every solution in solutions { is_voted_for(solution, at, candidates) }
  require every candidate in candidates {
    if has_vote_of(candidate.votes, at) {
      any solution in solutions { solution.fourth == candidate.output }
    }
  }

  claim is_best_of(solutions, poll.examples, at, poll.input)

  prove is_voted_for(solutions[0], at, candidates)
  prove at < poll.examples.size and poll.may_vote(poll.examples[at])

  puzzle = poll.puzzle(poll.examples[at])
  prove every solution in solutions {
    rebuilds(solution.pieces, puzzle.first, puzzle.second, puzzle.third, solution.fourth)
      and is_balanced(puzzle.first, puzzle.second, puzzle.third, solution.fourth)
      and puzzle.is_near_best(solution.pieces.size, 0)
  }

  prove every cutting: proportion.Cutting<T> {
    if puzzle.is_cut_by(cutting.pieces) and puzzle.is_near_best(cutting.pieces.size, 0) {
      any solution in solutions { solution.fourth == joined(cutting.pieces, :fourth) }
    }
  } by {
    ballot = Ballot<T> { example: at, output: joined(cutting.pieces, :fourth) }
    if puzzle.is_cut_by(cutting.pieces) and puzzle.is_near_best(cutting.pieces.size, 0) {
      prove outcome.is_owed(poll, ballot)
      if candidates.first_where(one => one.output == ballot.output) is some(candidate) {
        prove outcome.backs(poll, poll.examples[at], candidate.output)
      }
    }
  }

  prove puzzle.has_best(solutions)
}
