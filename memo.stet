// Remembers voters' solutions from one of recommending's predictions for an input to the next. In a
// large alphabet most examples share nothing with the input, so the whole store can tie and vote
// under each similarity.
//
// It also tries the shortcut first. The other calls can't, since they show their pieces and the
// order of their ties, and the shortcut's aren't always those of `solve`.

part of analogy

// The best solutions of some examples, by their positions.
type ByVoter<T> = Map<Size, List<Solution<List<T>>>>

// Solutions are moved from `kept` to a prediction's votes and back again, since to copy them would
// take longer than all the rest. `too_hard` has the examples that the shortcut gave up on.
type Memo<T> {
  examples: [Example<List<T>>],
  input: [T],
  kept: ByVoter<T> = Map(),
  too_hard: Set<Size> = Set(),
}

// Does what `predict_by` does, though the pieces and the order of ties may differ.
fn Memo.predict_by<T: Key + Copy + Owned>(
  edit self,
  chosen: [Voter],
  max_solutions: Size?,
  max_votes: Size?,
  poll: ProofOnly<Poll<T>>,
) -> Prediction<T> {
  proved require @is_for(poll.examples, poll.input), poll.has_voters(chosen)
  claim @is_for(poll.examples, poll.input)
  claim result.is_for(poll, max_solutions, max_votes)
  claim if chosen.is_empty() { result.is_by_nobody() }

  proof poll.counts_voters(chosen)
  var count = Count<T>.new(max_solutions, max_votes, proof_only(nothing_counted(poll, chosen)))
  for turn, voter in chosen {
    invariant count.is_at(turn, poll, chosen, max_solutions, max_votes)
    invariant @is_for(poll.examples, poll.input)

    proof count.room_is_exact()
    solutions = @take_solutions(voter.example, count.room()) catch _ {
      return Prediction.over_limit(chosen.size)
    }

    count.add(voter, solutions)
  }

  Prediction.within_limits(chosen.size, count.candidates())
}

// Returns the best solutions of an example that fits, in the quickest way that's open. Like
// `solve`, it fails if there are more than `limit`.
fn Memo.take_solutions<T: Key + Copy + Owned>(
  edit self,
  at: Size,
  limit: Size?,
) -> List<Solution<List<T>>> {
  spec examples = old @examples
  spec input = old @input
  proved require at < @examples.size, @is_for(@examples, @input)

  spec puzzle = Puzzle<T> { first: examples[at].input, second: examples[at].output, third: input }
  claim @is_for(examples, input)
  claim if fails {
    limit is some(most) and puzzle.has_more_solutions_than(most, 0)
  }

  claim if succeeds and limit is some(most) { result.size <= most }
  claim if succeeds and puzzle.has_solution() { is_best_of(result, examples, at, input) }

  example = @examples[at]
  solutions = @kept.swap_remove(at)
    else @try_shortcut(at)
    else solve(example.input, example.output, @input, max_solutions: limit)

  if limit is some(most) and solutions.size > most {
    proof best_are_counted(solutions, examples, at, input)
    fail TooManySolutions { limit: most }
  }

  solutions
}

// Returns none if the shortcut gives up on the example, or has before.
fn Memo.try_shortcut<T: Key + Copy + Owned>(edit self, at: Size) -> List<Solution<List<T>>>? {
  proved require at < @examples.size

  if @too_hard.has(at) { return none }
  solutions = search.find_few(@examples[at].input, @examples[at].output, @input)
  if solutions is none { @too_hard.add(at) }
  solutions
}

// Takes apart the candidates of a prediction that's no longer needed, and keeps their solutions.
fn Memo.take_back<T: Key + Copy + Owned>(
  edit self,
  take candidates: List<Candidate<List<T>>>,
  poll: ProofOnly<Poll<T>>,
) {
  proved require @is_for(poll.examples, poll.input)
  proved require candidates.is_empty() or Outcome<T> { poll, candidates }.is_true_within(none)
  claim @is_for(poll.examples, poll.input)

  regrouped = by_voter(candidates)
  proof voters_have_best(poll, old candidates, regrouped)
  for at, solutions in take regrouped { @kept[at] = solutions }
}

fn by_voter<T: Key + Copy + Owned>(take candidates: List<Candidate<List<T>>>) -> ByVoter<T> {
  proved require candidates.all_distinct(candidate => candidate.output)
  proved require every candidate in candidates {
    candidate.votes.all_distinct(vote => vote.example)
  }

  claim regroups(result, old candidates)

  var regrouped = ByVoter<T>()
  for done, candidate in take candidates {
    invariant regroups(regrouped, (old candidates)[..done])

    spec before = regrouped
    Candidate { output, rank: _, votes } = take candidate
    spec all = votes
    for at, vote in take votes {
      invariant has_taken_back(before, regrouped, output, all[..at])

      Vote { example, distance: _, pieces } = take vote
      regrouped.get_or_insert(example, []).push(Solution { fourth: output, pieces })
    }

    proof regroups_one_more(before, regrouped, old candidates, done)
  }

  regrouped
}
