// Gets voters' solutions quickly, for the several predictions that recommending makes of one input.
// The other calls have no memo, since they show their pieces and the order of their ties, and the
// shortcut's aren't always those of `solve`.

part of analogy

// The best solutions of some examples, by their positions. They're moved to a prediction's votes
// and back again, since to copy them would take longer than all the rest. An example that the
// shortcut gave up on has an empty list, so that it isn't tried again.
type Memo<T> = Map<Size, List<Solution<List<T>>>>

// Returns a voter's best solutions from the memo, or else by the shortcut. It returns none if
// there's no memo, the shortcut gives up, or they pass a limit.
fn recalled<T: Key + Copy + Owned>(
  edit memo: Memo<T>?,
  examples: [Example<List<T>>],
  at: Size,
  input: [T],
  max_solutions: Size?,
  quota: Quota?,
) -> List<Solution<List<T>>>? {
  proved require at < examples.size, is_true_memo(memo, examples, input)

  spec puzzle = Puzzle<T> { first: examples[at].input, second: examples[at].output, third: input }
  claim is_true_memo(memo, examples, input)
  claim if result is some(solutions) {
    puzzle.has_best(solutions)
      and (if max_solutions is some(most) { not puzzle.has_more_solutions_than(most, 0) })
      and if quota is some(votes) { solutions.size <= votes.left }
  }

  edit kept = memo else return none
  example = examples[at]
  solutions =
    kept.swap_remove(at) else search.find_few(example.input, example.output, input) else []
  if solutions.is_empty() {
    kept[at] = []
    return none
  }

  if max_solutions is some(most) and solutions.size > most { return none }
  if quota is some(votes) and solutions.size > votes.left { return none }

  proof puzzle.has_no_more_than(solutions.map(solution => solution.pieces), 0)
  solutions
}

// Takes apart the candidates of a prediction that's no longer needed, and keeps their solutions.
fn keep_solutions<T: Key + Copy + Owned>(
  edit memo: Memo<T>?,
  take candidates: List<Candidate<List<T>>>,
  poll: ProofOnly<Poll<T>>,
) {
  proved require is_true_memo(memo, poll.examples, poll.input)
  proved require candidates.is_empty() or Outcome<T> { poll, candidates }.is_true_within(none)
  claim is_true_memo(memo, poll.examples, poll.input)

  edit kept = memo else return
  regrouped = by_voter(candidates)
  proof voters_have_best(poll, old candidates, regrouped)
  for at, solutions in take regrouped { kept[at] = solutions }
}

fn by_voter<T: Key + Copy + Owned>(take candidates: List<Candidate<List<T>>>) -> Memo<T> {
  proved require candidates.all_distinct(candidate => candidate.output)
  proved require every candidate in candidates {
    candidate.votes.all_distinct(vote => vote.example)
  }

  claim regroups(result, old candidates)

  var regrouped = Memo<T>()
  for done, candidate in take candidates {
    invariant regroups(regrouped, (old candidates)[..done])

    spec before = regrouped
    Candidate { output, rank: _, votes } = take candidate
    spec all = votes
    for at, vote in take votes {
      invariant has_taken_back(before, regrouped, output, all[..at])

      Vote { example, distance: _, pieces } = take vote
      regrouped.get_or_insert(example, []).push(Solution { fourth: output, pieces })
    }

    proof regroups_one_more(before, regrouped, old candidates, done)
  }

  regrouped
}
