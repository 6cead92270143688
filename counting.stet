// Counts the votes of the chosen examples, within the caller's limits.

part of analogy

// A prediction has more votes than the caller allowed. Counting just some could change the ranks.
pub data TooManyVotes { limit: Size }

pub TooManyVotes is Shown {
  fn text(self) -> Text {
    "a prediction has more votes than max_votes, which is {@limit}"
  }
}

// The votes so far for each output.
type Tally<T> = Map<List<T>, List<Vote<List<T>>>>

// The caller's `max_votes`, and how many of those haven't been cast.
type Quota { limit: Size, left: Size }

// A count that's under way. Each voter in turn adds its solutions, if there's `room` for them.
type Count<T: Key + Owned> {
  tally: Tally<T>,
  max_solutions: Size?,
  quota: Quota?,
  progress: ProofOnly<Progress<T>>,
}

// Has the chosen examples vote, and returns the candidates, best first.
fn take_vote<T: Key + Copy + Owned>(
  examples: [Example<List<T>>],
  input: [T],
  chosen: [Voter],
  max_solutions: Size?,
  max_votes: Size?,
  poll: ProofOnly<Poll<T>>,
) -> List<Candidate<List<T>>> {
  proved require poll.examples == examples, poll.input == input, poll.has_voters(chosen)
  claim terminates
  claim never panics except [too_long]
  claim before too_long(_) { has_huge(examples) or is_huge(input) }

  spec has_too_many_solutions = outcome.passes_max_solutions(poll, max_solutions)
  spec has_too_many_votes = outcome.passes_max_votes(poll, max_votes)
  claim fails == (has_too_many_solutions or has_too_many_votes)
  claim if fails TooManySolutions { limit } { has_too_many_solutions and max_solutions == limit }
  claim if fails TooManyVotes { limit } { has_too_many_votes and max_votes == limit }
  claim if succeeds and max_votes is some(most) {
    result.sum(candidate => candidate.votes.size) <= most
  }

  claim if succeeds and chosen.size > 0 { result.size > 0 }
  claim if succeeds { result.all_distinct(candidate => candidate.output) }
  claim if succeeds { outcome.has_true_votes(poll, result) }
  claim if succeeds { outcome.has_every_output(poll, result) }
  claim if succeeds { ranking.are_ranked(result) }

  var count = Count<T>.new(max_solutions, max_votes, proof_only(nothing_counted(poll, chosen)))
  for turn, voter in chosen {
    invariant count.is_at(turn, poll, chosen, max_solutions, max_votes)

    example = examples[voter.example]
    proof count.room_is_exact()
    solutions = solve(example.input, example.output, input, max_solutions: count.room()) catch e {
      // The failure names whichever limit left so little room.
      if count.quota is some(votes) and votes.left == e.limit {
        fail TooManyVotes { limit: votes.limit }
      }

      fail e
    }

    count.add(voter, solutions)
  }

  count.candidates()
}

fn Count.new<T: Key + Copy + Owned>(
  max_solutions: Size?,
  max_votes: Size?,
  start: ProofOnly<Progress<T>>,
) -> Count<T> {
  proved require start.poll.has_voters(start.chosen), start.turn == 0, start.ballots.all.is_empty()
  claim result.is_at(0, start.poll, start.chosen, max_solutions, max_votes)

  quota = max_votes.map(limit => Quota { limit, left: limit })
  Count { tally: Tally<T>(), max_solutions, quota, progress: start }
}

// Returns the most solutions that the next voter may have, by whichever limit is nearer. Its search
// should stop there, since one voter alone can have too many to hold.
fn Count.room(self) -> Size? {
  votes = @quota else return @max_solutions
  min(votes.left, @max_solutions else votes.left)
}

// Gives the next voter's vote to each of its best solutions.
fn Count.add<T: Key + Copy + Owned>(
  edit self,
  voter: Voter,
  take solutions: List<Solution<List<T>>>,
) {
  spec poll = old @progress.poll
  spec chosen = old @progress.chosen
  spec turn = old @progress.turn
  proved require @is_true(), @progress.chosen.get(@progress.turn) == voter
  proved require is_best_of(solutions, @progress.poll.examples, voter.example, @progress.poll.input)
  proved require if @room() is some(most) { solutions.size <= most }
  claim @is_at(turn + 1, poll, chosen, old @max_solutions, (old self).quota?.limit)

  spec puzzle = poll.puzzle(poll.examples[voter.example])
  spec (before, best) = (@tally, solutions)
  proof puzzle.has_no_more_than(best.map(solution => solution.pieces), 0)
  proof ballots_are_added(poll, chosen, turn, @progress.ballots, best)
  @progress = proof_only(@progress.after(voter, best))
  if edit @quota is some(votes) { votes.left -= solutions.size }
  cast_votes(edit @tally, voter, solutions)
  proof fair_votes_are_added(poll, chosen, turn, best, before, @tally)
  proof owed_votes_are_added(puzzle, voter, best, before, @tally)
}

// Ends a count in which every voter has had its turn, and returns the candidates, best first.
fn Count.candidates<T: Key + Copy + Owned>(take self) -> List<Candidate<List<T>>> {
  spec poll = old @progress.poll
  spec max_votes = (old self).quota?.limit
  proved require @is_true(), @progress.turn == @progress.chosen.size
  claim not outcome.passes_max_votes(poll, max_votes)
  claim Outcome<T> { poll, candidates: result }.is_true_within(max_votes)
  claim (result.size > 0) == (old @progress.turn > 0)

  proof no_more_are_owed(poll, @progress.chosen, @progress.ballots)
  ranking.rank(@tally)
}

// Gives each solution one more vote.
fn cast_votes<T: Key + Copy + Owned>(
  edit tally: Tally<T>,
  voter: Voter,
  take solutions: List<Solution<List<T>>>,
) {
  proved require solutions.all_distinct(solution => solution.fourth)
  claim has_added(old tally, tally, voter, solutions)
  claim count_votes(tally) == count_votes(old tally) + solutions.size

  for at, solution in take solutions {
    invariant has_added(old tally, tally, voter, (old solutions)[..at])
    invariant count_votes(tally) == count_votes(old tally) + at

    Solution { fourth, pieces } = take solution
    vote = Vote { example: voter.example, distance: voter.distance, pieces }
    tally.get_or_insert(fourth, []).push(vote)
  }
}
