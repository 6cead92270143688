// For proofs only. Says exactly which votes a prediction has.

part proofs/order

import ./electorate { Example, Poll }
import ./proportion { Cutting, Piece, Puzzle, is_balanced, joined, rebuilds }
import ./ranking { Candidate, Vote, are_ranked, beats }

// Whether the output is one of the puzzle's best solutions.
pub spec fn is_best<T: Equal + Copy + Owned>(puzzle: Puzzle<T>, output: [T]) -> Bool {
  any cutting: Cutting<T> {
    puzzle.is_cut_by(cutting.pieces)
      and joined(cutting.pieces, :fourth) == output
      and puzzle.is_near_best(cutting.pieces.size, 0)
  }
}

// Whether the example owes the output a vote.
pub spec fn backs<T: Equal + Copy + Owned>(
  poll: Poll<T>,
  example: Example<List<T>>,
  output: [T],
) -> Bool {
  poll.may_vote(example) and is_best(poll.puzzle(example), output)
}

// Whether the vote's example may vote, is at the distance given, and has the output as a best
// solution by the pieces given.
pub spec fn is_fair<T: Equal + Copy + Owned>(
  poll: Poll<T>,
  vote: Vote<List<T>>,
  output: [T],
) -> Bool {
  example = poll.examples.get(vote.example) else return false
  poll.may_vote(example)
    and vote.distance == poll.distance(example)
    and rebuilds(vote.pieces, example.input, example.output, poll.input, output)
    and is_balanced(example.input, example.output, poll.input, output)
    and poll.puzzle(example).is_near_best(vote.pieces.size, 0)
}

// Whether there's a vote, and they're all fair, from different examples, and closest first.
pub spec fn are_fair<T: Equal + Copy + Owned>(
  poll: Poll<T>,
  votes: [Vote<List<T>>],
  output: [T],
) -> Bool {
  votes.size > 0
    and (every vote in votes { is_fair(poll, vote, output) })
    and every j in 0..votes.size {
      every i in 0..j {
        votes[i].example != votes[j].example and votes[i].distance <= votes[j].distance
      }
    }
}

pub spec fn has_vote_of<S>(votes: [Vote<S>], example: Int) -> Bool {
  any vote in votes { vote.example == example }
}

// Whether the candidates have every vote that's owed, and no others.
pub spec fn has_true_votes<T: Equal + Copy + Owned>(
  poll: Poll<T>,
  candidates: [Candidate<List<T>>],
) -> Bool {
  (every candidate in candidates { are_fair(poll, candidate.votes, candidate.output) })
    and every at, example in poll.examples {
      every output: List<T> {
        not backs(poll, example, output) or any candidate in candidates {
          candidate.output == output and has_vote_of(candidate.votes, at)
        }
      }
    }
}

// A poll, and the candidates that it gave.
pub spec data Outcome<T> { poll: Poll<T>, candidates: List<Candidate<List<T>>> }

pub spec fn Outcome.is_true<T: Equal + Copy + Owned>(self) -> Bool {
  has_true_votes(@poll, @candidates)
    and are_ranked(@candidates)
    and @candidates.all_distinct(candidate => candidate.output)
}

// Whether it's true and complete, with no more votes than the limit.
pub spec fn Outcome.is_true_within<T: Equal + Copy + Owned>(self, max_votes: Size?) -> Bool {
  @is_true()
    and has_every_output(@poll, @candidates)
    and not (max_votes is some(most) and @candidates.sum(candidate => candidate.votes.size) > most)
}

// A vote, by the position of its example and the output that it's for.
pub spec data Ballot<T> { example: Int, output: List<T> }

pub spec data Ballots<T> { all: List<Ballot<T>> }

pub spec fn is_owed<T: Equal + Copy + Owned>(poll: Poll<T>, ballot: Ballot<T>) -> Bool {
  poll.examples.get(ballot.example) is some(example) and backs(poll, example, ballot.output)
}

// Whether these are different votes, and each of them is owed.
pub spec fn are_owed<T: Equal + Copy + Owned>(poll: Poll<T>, ballots: [Ballot<T>]) -> Bool {
  ballots.all_distinct(ballot => ballot) and every ballot in ballots { is_owed(poll, ballot) }
}

// Unlike `has_true_votes`, this also covers an output that would be too long for a List.
pub spec fn has_every_output<T: Equal + Copy + Owned>(
  poll: Poll<T>,
  candidates: [Candidate<List<T>>],
) -> Bool {
  every ballot: Ballot<T> {
    if is_owed(poll, ballot) {
      any candidate in candidates { candidate.output == ballot.output }
    }
  }
}

pub spec fn owes_more_votes_than<T: Equal + Copy + Owned>(poll: Poll<T>, limit: Int) -> Bool {
  any many: Ballots<T> { many.all.size > limit and are_owed(poll, many.all) }
}

pub spec fn passes_max_votes<T: Equal + Copy + Owned>(poll: Poll<T>, max_votes: Size?) -> Bool {
  max_votes is some(most) and owes_more_votes_than(poll, most)
}

pub spec fn passes_max_solutions<T: Equal + Copy + Owned>(
  poll: Poll<T>,
  max_solutions: Size?,
) -> Bool {
  max_solutions is some(most) and any example in poll.examples {
    poll.may_vote(example) and poll.puzzle(example).has_more_solutions_than(most, 0)
  }
}

// "x is to y as x is to what?" has y as its only best solution.
proof fn repeats_output<T: Equal + Copy + Owned>(
  poll: Poll<T>,
  example: Example<List<T>>,
  output: [T],
) {
  spec puzzle = poll.puzzle(example)

  require example.input == poll.input

  claim is_best(puzzle, output) == (output == puzzle.second)

  is_empty = puzzle.first.is_empty() and puzzle.second.is_empty()
  whole = Cutting<T> {
    pieces: if is_empty { [] } else { [Piece<List<T>>.exchanged(example.input, example.output)] },
  }

  prove puzzle.is_cut_by(whole.pieces) and joined(whole.pieces, :fourth) == puzzle.second
  prove puzzle.is_near_best(whole.pieces.size, 0)
  prove every other: Cutting<T> {
    if puzzle.is_cut_by(other.pieces) and other.pieces.size <= 1 {
      joined(other.pieces, :fourth) == puzzle.second
    }
  }
}

pub proof fn stored_is_repeated<T: Equal + Copy + Owned>(
  poll: Poll<T>,
  candidates: [Candidate<List<T>>],
) {
  require poll.is_stored(), has_true_votes(poll, candidates)
  claim every candidate in candidates {
    any example in poll.examples {
      example.input == poll.input and example.output == candidate.output
    }
  } by {
    vote = candidate.votes[0]
    repeats_output(poll, poll.examples[vote.example], candidate.output)
  }

  claim every example in poll.examples {
    example.input != poll.input
      or any candidate in candidates { candidate.output == example.output }
  }
}
