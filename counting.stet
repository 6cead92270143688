// Counts the votes of the chosen examples, within the caller's limits.

part of analogy

// A prediction has more votes than the caller allowed. Counting just some could change the ranks.
pub data TooManyVotes { limit: Size }

pub TooManyVotes is Shown {
  fn text(self) -> Text {
    "a prediction has more votes than max_votes, which is {@limit}"
  }
}

// The votes so far for each output.
type Tally<T> = Map<List<T>, List<Vote<List<T>>>>

// The caller's `max_votes`, and how many of those haven't been cast.
type Quota { limit: Size, left: Size }

// Has the chosen examples vote, and returns the candidates, best first.
fn take_vote<T: Key + Copy + Owned>(
  examples: [Example<List<T>>],
  input: [T],
  chosen: [Voter],
  max_solutions: Size?,
  max_votes: Size?,
  edit memo: Memo<T>?,
  poll: ProofOnly<Poll<T>>,
) -> List<Candidate<List<T>>> {
  proved require poll.examples == examples, poll.input == input, poll.has_voters(chosen)
  proved require is_true_memo(memo, examples, input)
  claim is_true_memo(memo, examples, input)
  claim terminates
  claim never panics except [too_long]
  claim before too_long(_) { has_huge(examples) or is_huge(input) }

  spec has_too_many_solutions = outcome.passes_max_solutions(poll, max_solutions)
  spec has_too_many_votes = outcome.passes_max_votes(poll, max_votes)
  claim fails == (has_too_many_solutions or has_too_many_votes)
  claim if fails TooManySolutions { limit } { has_too_many_solutions and max_solutions == limit }
  claim if fails TooManyVotes { limit } { has_too_many_votes and max_votes == limit }
  claim if succeeds and max_votes is some(most) {
    result.sum(candidate => candidate.votes.size) <= most
  }

  claim if succeeds and chosen.size > 0 { result.size > 0 }
  claim if succeeds { result.all_distinct(candidate => candidate.output) }
  claim if succeeds { outcome.has_true_votes(poll, result) }
  claim if succeeds { outcome.has_every_output(poll, result) }
  claim if succeeds { ranking.are_ranked(result) }
  claim if succeeds {
    every i in 1..result.size { result[i - 1].votes.size >= result[i].votes.size }
  }

  var tally = Tally<T>(), quota = max_votes.map(limit => Quota { limit, left: limit })
  spec var ballots = Ballots<T> { all: [] }
  for turn, voter in chosen {
    invariant every output, votes in tally {
      are_fair(poll, votes, output) and are_from(votes, chosen[..turn])
    }

    invariant every done in chosen[..turn] {
      every output: List<T> {
        not is_best(poll.puzzle(examples[done.example]), output)
          or is_counted(tally, output, done.example)
      }
    }

    invariant if max_solutions is some(most) {
      every done in chosen[..turn] {
        not poll.puzzle(examples[done.example]).has_more_solutions_than(most, 0)
      }
    }

    invariant is_true_memo(memo, examples, input)
    invariant ballots.all.size == count_votes(tally)
    invariant are_ballots_of(poll, ballots.all, chosen[..turn])
    invariant every ballot in ballots.all { tally.has(ballot.output) }
    invariant quota?.limit == max_votes
    invariant if quota is some(votes) { votes.left == votes.limit - ballots.all.size }

    example = examples[voter.example]
    proof too_many_are_owed(poll, chosen, turn, ballots)
    solutions = recalled(edit memo, examples, voter.example, input, max_solutions, quota)
      else solve_within(example, input, max_solutions, quota)
    proof voter_fits(poll, example)
    spec (before, best) = (tally, solutions)
    proof ballots_are_added(poll, chosen, turn, ballots, best)
    spec ballots = Ballots<T> { all: ballots.all + ballots_for(voter, best) }
    if edit quota is some(votes) { votes.left -= solutions.size }
    cast_votes(edit tally, voter, solutions)
    proof fair_votes_are_added(poll, chosen, turn, best, before, tally)
    proof owed_votes_are_added(poll.puzzle(example), voter, best, before, tally)
  }

  proof no_more_are_owed(poll, chosen, ballots)
  ranking.rank(tally)
}

// Returns a voter's best solutions. The search stops at whichever limit is nearer, since one voter
// alone can have too many to hold.
fn solve_within<T: Key + Copy + Owned>(
  example: Example<List<T>>,
  input: [T],
  max_solutions: Size?,
  quota: Quota?,
) -> List<Solution<List<T>>> {
  if quota is some(votes) and votes.left <= (max_solutions else votes.left) {
    return solve(example.input, example.output, input, max_solutions: votes.left) catch _ {
      fail TooManyVotes { limit: votes.limit }
    }
  }

  solve(example.input, example.output, input, max_solutions: max_solutions)
}

// Gives each solution one more vote.
fn cast_votes<T: Key + Copy + Owned>(
  edit tally: Tally<T>,
  voter: Voter,
  take solutions: List<Solution<List<T>>>,
) {
  proved require solutions.all_distinct(solution => solution.fourth)
  claim has_added(old tally, tally, voter, solutions)
  claim count_votes(tally) == count_votes(old tally) + solutions.size

  for at, solution in take solutions {
    invariant has_added(old tally, tally, voter, (old solutions)[..at])
    invariant count_votes(tally) == count_votes(old tally) + at

    Solution { fourth, pieces } = take solution
    vote = Vote { example: voter.example, distance: voter.distance, pieces }
    tally.get_or_insert(fourth, []).push(vote)
  }
}
