// Solves analogies between sequences, such as "walk is to walked as talk is to what?".

pub module

part deciding
part assessing
part recommending
part memo
part proofs/ballots
part proofs/regrouping
part proofs/sharing
part proofs/tally

import ./proportion { Cuttings, Puzzle, counts_balance, is_balanced, joined, rebuild, rebuilds }
import ./reach { too_long }
import ./search
import ./electorate { Poll, Voter }
import ./merit { are_all_settings, are_the_best, is_among_best, qualifies }
import ./outcome { Ballot, Ballots, Outcome, are_fair, are_owed, has_vote_of, is_best }
import ./question { Question, is_called_for }
import ./ranking
import ./similarity as similarities
import ./trial { Trial, inputs_of, is_nth_other, is_repositioned, is_same_candidate, is_same_vote }

pub type Piece<S> = proportion.Piece<S>
pub type Term = proportion.Term
pub type Solution<S> = proportion.Solution<S>
pub type TooManySolutions = search.TooManySolutions
pub type Example<S> = electorate.Example<S>
pub type VoterCount = electorate.VoterCount
pub type Similarity = similarities.Similarity
pub type Vote<S> = ranking.Vote<S>
pub type Candidate<S> = ranking.Candidate<S>
pub type CandidateCount = ranking.CandidateCount

// A prediction has more votes than the caller allowed. Counting just some could change the ranks.
pub data TooManyVotes { limit: Size }

pub TooManyVotes is Shown {
  fn text(self) -> Text {
    "a prediction has more votes than max_votes, which is {@limit}"
  }
}

pub const default_voters = 3

// The votes so far for each output.
type Tally<T> = Map<List<T>, List<Vote<List<T>>>>

// The caller's `max_votes`, and how many of those haven't been cast.
type Quota { limit: Size, left: Size }

// Completes "first is to second as third is to what?". Returns every solution that has the fewest
// pieces, each once, or an empty list if no proportion fits.
//
// With `extra_pieces`, it also returns those that need up to that many more, after the better ones.
//
// The number of solutions can grow exponentially with the number of pieces, so set `max_solutions`
// for input that you don't control. The call then fails if there are more, and never drops any.
pub fn solve<T: Key + Copy + Owned>(
  first: [T],
  second: [T],
  third: [T],
  extra_pieces: Size = 0,
  max_solutions: Size? = none,
) -> List<Solution<List<T>>> fails TooManySolutions {
  spec puzzle = Puzzle<T> { first, second, third }
  claim terminates
  claim never panics except [too_long]
  claim before too_long(_) { is_huge(first) or is_huge(second) or is_huge(third) }

  // It fails exactly when there are more solutions than the caller's limit.
  claim fails
    == (max_solutions is some(most) and puzzle.has_more_solutions_than(most, extra_pieces))
  claim if fails and max_solutions is some(most) { fails TooManySolutions { limit: most } }
  claim if succeeds and max_solutions is some(most) { result.size <= most }

  // No answer is invented, and there is one whenever a proportion fits.
  claim if succeeds {
    every solution in result {
      rebuilds(solution.pieces, first, second, third, solution.fourth)
        and is_balanced(first, second, third, solution.fourth)
    }
  }

  claim if succeeds { (result.size > 0) == puzzle.has_solution() }

  // The answers are those that need few enough pieces. Each comes once, in as few as it can.
  claim if succeeds {
    every solution in result { puzzle.is_near_best(solution.pieces.size, extra_pieces) }
  }

  claim if succeeds {
    puzzle.is_covered_by(result.map(solution => solution.pieces), extra_pieces)
  }

  claim if succeeds { result.all_distinct(solution => solution.fourth) }

  // Fewer pieces come first.
  claim if succeeds {
    every i in 0..result.size {
      every j in 0..i { result[j].pieces.size <= result[i].pieces.size }
    }
  }

  found = search.find_all(first, second, third, extra_pieces, max_solutions)
  proof puzzle.has_no_more_than(found, extra_pieces)

  var solutions = List<Solution<List<T>>>()
  for at, pieces in take found {
    invariant solutions.size == at

    solutions.push(checked(pieces, first, second, third))
  }

  solutions.sort_by(solution => solution.pieces.size)
  solutions
}

// Predicts the output for a new input. Returns every candidate that got a vote, best first, or an
// empty list if no example fits.
//
// The `voters` closest examples that fit the input vote, along with any that are as close as the
// last of them. Each gives one vote to each best solution of "its input is to its output as the new
// input is to what?", and `max_solutions` limits how many of those it may have. If some examples
// have this very input, only they vote.
//
// Any number of examples can tie, so set `max_votes` for input that you don't control. The call
// then fails if the candidates would have more votes than that in all.
//
// With `top`, it returns just the best that many, along with any that tie with the last of them.
// That only shortens the list, so the limits still count the whole prediction.
pub fn predict<T: Key + Copy + Owned>(
  examples: [Example<List<T>>],
  input: [T],
  voters: VoterCount = default_voters,
  similarity: Similarity = :edits,
  max_solutions: Size? = none,
  max_votes: Size? = none,
  top: CandidateCount? = none,
) -> List<Candidate<List<T>>> fails TooManySolutions | TooManyVotes {
  spec poll = Poll<T> { examples, input, wanted: voters, similarity }
  claim terminates
  claim never panics except [too_long]
  claim before too_long(_) { has_huge(examples) or is_huge(input) }

  // However many examples tie, the answer is no larger than the caller allowed.
  claim if succeeds and max_votes is some(most) {
    result.sum(candidate => candidate.votes.size) <= most
  }

  // It fails exactly when one of the caller's limits is passed, and names one that is.
  spec has_too_many_solutions = outcome.passes_max_solutions(poll, max_solutions)
  spec has_too_many_votes = outcome.passes_max_votes(poll, max_votes)
  claim fails == (has_too_many_solutions or has_too_many_votes)
  claim if fails TooManySolutions { limit } { has_too_many_solutions and max_solutions == limit }
  claim if fails TooManyVotes { limit } { has_too_many_votes and max_votes == limit }

  // No answer is invented, and there is one whenever an example fits.
  claim if succeeds {
    every candidate in result {
      is_supported(candidate.output, candidate.votes, examples, input)
    }
  }

  claim if succeeds and any example in examples { poll.fits(example) } { result.size > 0 }

  // Each candidate comes once, with just the votes that it's owed, in its true rank. proved.stet
  // says which of them `top` keeps.
  claim if succeeds { result.all_distinct(candidate => candidate.output) }
  claim if succeeds and top is none { outcome.has_true_votes(poll, result) }
  claim if succeeds { ranking.are_ranked(result) }
  claim if succeeds {
    every i in 1..result.size { result[i - 1].votes.size >= result[i].votes.size }
  }

  // A far example never beats or ties with a close one, unless its candidate has more votes.
  claim if succeeds { ranking.are_closer_first(result) }

  // An input that's stored gets only the outputs that are stored for it, and without `top`, all.
  claim if succeeds and poll.is_stored() {
    every candidate in result {
      any example in examples {
        example.input == input and example.output == candidate.output
      }
    }
  }

  claim if succeeds and poll.is_stored() and top is none {
    every example in examples {
      example.input != input or any candidate in result { candidate.output == example.output }
    }
  }

  chosen = electorate.choose(examples, input, voters, similarity)
  var no_memo: Memo<T>? = none
  candidates =
    take_vote(examples, input, chosen, max_solutions, max_votes, edit no_memo, proof_only(poll))
  proof if poll.is_stored() { outcome.stored_is_repeated(poll, candidates) }
  best = ranking.shortened(candidates, top)
  proof ranking.closer_ranks_higher(best)
  best
}

// Has the chosen examples vote, and returns the candidates, best first.
fn take_vote<T: Key + Copy + Owned>(
  examples: [Example<List<T>>],
  input: [T],
  chosen: [Voter],
  max_solutions: Size?,
  max_votes: Size?,
  edit memo: Memo<T>?,
  poll: ProofOnly<Poll<T>>,
) -> List<Candidate<List<T>>> {
  proved require poll.examples == examples, poll.input == input, poll.has_voters(chosen)
  proved require is_true_memo(memo, examples, input)
  claim is_true_memo(memo, examples, input)
  claim terminates
  claim never panics except [too_long]
  claim before too_long(_) { has_huge(examples) or is_huge(input) }

  spec has_too_many_solutions = outcome.passes_max_solutions(poll, max_solutions)
  spec has_too_many_votes = outcome.passes_max_votes(poll, max_votes)
  claim fails == (has_too_many_solutions or has_too_many_votes)
  claim if fails TooManySolutions { limit } { has_too_many_solutions and max_solutions == limit }
  claim if fails TooManyVotes { limit } { has_too_many_votes and max_votes == limit }
  claim if succeeds and max_votes is some(most) {
    result.sum(candidate => candidate.votes.size) <= most
  }

  claim if succeeds and chosen.size > 0 { result.size > 0 }
  claim if succeeds { result.all_distinct(candidate => candidate.output) }
  claim if succeeds { outcome.has_true_votes(poll, result) }
  claim if succeeds { outcome.has_every_output(poll, result) }
  claim if succeeds { ranking.are_ranked(result) }
  claim if succeeds {
    every i in 1..result.size { result[i - 1].votes.size >= result[i].votes.size }
  }

  var tally = Tally<T>(), quota = max_votes.map(limit => Quota { limit, left: limit })
  spec var ballots = Ballots<T> { all: [] }
  for turn, voter in chosen {
    invariant every output, votes in tally {
      are_fair(poll, votes, output) and are_from(votes, chosen[..turn])
    }

    invariant every done in chosen[..turn] {
      every output: List<T> {
        not is_best(poll.puzzle(examples[done.example]), output)
          or is_counted(tally, output, done.example)
      }
    }

    invariant if max_solutions is some(most) {
      every done in chosen[..turn] {
        not poll.puzzle(examples[done.example]).has_more_solutions_than(most, 0)
      }
    }

    invariant is_true_memo(memo, examples, input)
    invariant ballots.all.size == count_votes(tally)
    invariant are_ballots_of(poll, ballots.all, chosen[..turn])
    invariant every ballot in ballots.all { tally.has(ballot.output) }
    invariant quota?.limit == max_votes
    invariant if quota is some(votes) { votes.left == votes.limit - ballots.all.size }

    example = examples[voter.example]
    proof too_many_are_owed(poll, chosen, turn, ballots)
    solutions = recalled(edit memo, examples, voter.example, input, max_solutions, quota)
      else solve_within(example, input, max_solutions, quota)
    proof voter_fits(poll, example)
    spec (before, best) = (tally, solutions)
    proof ballots_are_added(poll, chosen, turn, ballots, best)
    spec ballots = Ballots<T> { all: ballots.all + ballots_for(voter, best) }
    if edit quota is some(votes) { votes.left -= solutions.size }
    cast_votes(edit tally, voter, solutions)
    proof fair_votes_are_added(poll, chosen, turn, best, before, tally)
    proof owed_votes_are_added(poll.puzzle(example), voter, best, before, tally)
  }

  proof no_more_are_owed(poll, chosen, ballots)
  ranking.rank(tally)
}

// Returns a voter's best solutions. The search stops at whichever limit is nearer, since one voter
// alone can have too many to hold.
fn solve_within<T: Key + Copy + Owned>(
  example: Example<List<T>>,
  input: [T],
  max_solutions: Size?,
  quota: Quota?,
) -> List<Solution<List<T>>> {
  if quota is some(votes) and votes.left <= (max_solutions else votes.left) {
    return solve(example.input, example.output, input, max_solutions: votes.left) catch _ {
      fail TooManyVotes { limit: votes.limit }
    }
  }

  solve(example.input, example.output, input, max_solutions: max_solutions)
}

// Gives each solution one more vote.
fn cast_votes<T: Key + Copy + Owned>(
  edit tally: Tally<T>,
  voter: Voter,
  take solutions: List<Solution<List<T>>>,
) {
  proved require solutions.all_distinct(solution => solution.fourth)
  claim has_added(old tally, tally, voter, solutions)
  claim count_votes(tally) == count_votes(old tally) + solutions.size

  for at, solution in take solutions {
    invariant has_added(old tally, tally, voter, (old solutions)[..at])
    invariant count_votes(tally) == count_votes(old tally) + at

    Solution { fourth, pieces } = take solution
    vote = Vote { example: voter.example, distance: voter.distance, pieces }
    tally.get_or_insert(fourth, []).push(vote)
  }
}

spec fn is_huge<T: Exact>(sequence: [T]) -> Bool { sequence.size > 16_000_000 }

spec fn has_huge<T: Copy + Owned>(examples: [Example<List<T>>]) -> Bool {
  any example in examples { is_huge(example.input) or is_huge(example.output) }
}

// Whether an output has a vote, and each vote is a true analogy from one of the examples.
spec fn is_supported<T: Equal + Copy + Owned>(
  output: [T],
  votes: [Vote<List<T>>],
  examples: [Example<List<T>>],
  input: [T],
) -> Bool {
  votes.size > 0 and every vote in votes {
    vote.example < examples.size
      and rebuilds(
        vote.pieces,
        examples[vote.example].input,
        examples[vote.example].output,
        input,
        output,
      )
      and is_balanced(examples[vote.example].input, examples[vote.example].output, input, output)
  }
}

// Does what `solve` does, for texts. Each Char is a symbol, so none is ever cut in two.
pub fn solve_text(
  first: Str,
  second: Str,
  third: Str,
  extra_pieces: Size = 0,
  max_solutions: Size? = none,
) -> List<Solution<Text>> fails TooManySolutions {
  spec of_chars =
    solve(first.char_list(), second.char_list(), third.char_list(), extra_pieces, max_solutions)
  claim terminates
  claim never panics except [too_long]
  claim before too_long(_) {
    is_huge(utf8_chars(first)) or is_huge(utf8_chars(second)) or is_huge(utf8_chars(third))
  }

  claim if of_chars fails problem { fails problem }
  claim if of_chars returns expected {
    succeeds and result.size == expected.size and every i, solution in result {
      spells(solution.fourth, expected[i].fourth)
        and spell_pieces(solution.pieces, expected[i].pieces)
    }
  }

  solutions =
    solve(first.char_list(), second.char_list(), third.char_list(), extra_pieces, max_solutions)
  solutions.map(solution => Solution<Text> {
    fourth: Text.from_chars(solution.fourth),
    pieces: solution.pieces.map(text_piece),
  })
}

// Does what `predict` does, for texts.
pub fn predict_text(
  examples: [Example<Text>],
  input: Str,
  voters: VoterCount = default_voters,
  similarity: Similarity = :edits,
  max_solutions: Size? = none,
  max_votes: Size? = none,
  top: CandidateCount? = none,
) -> List<Candidate<Text>> fails TooManySolutions | TooManyVotes {
  spec of_chars = predict(
    as_chars(examples),
    input.char_list(),
    voters,
    similarity,
    max_solutions,
    max_votes,
    top,
  )
  claim terminates
  claim never panics except [too_long]
  claim before too_long(_) { has_huge_text(examples) or is_huge(utf8_chars(input)) }

  claim if of_chars fails problem { fails problem }
  claim if of_chars returns expected { succeeds and spell_candidates(result, expected) }

  candidates = predict(
    as_chars(examples),
    input.char_list(),
    voters,
    similarity,
    max_solutions,
    max_votes,
    top,
  )
  candidates.map(text_candidate)
}

spec fn spells(text: Str, chars: [Char]) -> Bool {
  utf8_chars(text) == chars.map(char => Int(u32(char)))
}

spec fn spell_pieces(texts: [Piece<Text>], pieces: [Piece<List<Char>>]) -> Bool {
  texts.size == pieces.size and every i, text in texts { spells_piece(text, pieces[i]) }
}

spec fn spells_piece(text: Piece<Text>, piece: Piece<List<Char>>) -> Bool {
  match (text, piece) {
    (:carried(a, b), :carried(x, y)) | (:exchanged(a, b), :exchanged(x, y)) =>
      spells(a, x) and spells(b, y)
    else => false
  }
}

spec fn spell_votes(texts: [Vote<Text>], votes: [Vote<List<Char>>]) -> Bool {
  texts.size == votes.size and every i, text in texts {
    text.example == votes[i].example
      and text.distance == votes[i].distance
      and spell_pieces(text.pieces, votes[i].pieces)
  }
}

spec fn spell_candidates(texts: [Candidate<Text>], candidates: [Candidate<List<Char>>]) -> Bool {
  texts.size == candidates.size and every i, text in texts {
    spells(text.output, candidates[i].output)
      and text.rank == candidates[i].rank
      and spell_votes(text.votes, candidates[i].votes)
  }
}

spec fn has_huge_text(examples: [Example<Text>]) -> Bool {
  any example in examples {
    is_huge(utf8_chars(example.input)) or is_huge(utf8_chars(example.output))
  }
}

fn as_chars(examples: [Example<Text>]) -> List<Example<List<Char>>> {
  claim result.size == examples.size and every i, example in examples {
    spells(example.input, result[i].input) and spells(example.output, result[i].output)
  }

  examples.map(example => Example<List<Char>> {
    input: example.input.char_list(),
    output: example.output.char_list(),
  })
}

fn text_candidate(candidate: Candidate<List<Char>>) -> Candidate<Text> {
  claim spells(result.output, candidate.output) and spell_votes(result.votes, candidate.votes)

  Candidate {
    output: Text.from_chars(candidate.output),
    rank: candidate.rank,
    votes: candidate.votes.map(text_vote),
  }
}

fn text_vote(vote: Vote<List<Char>>) -> Vote<Text> {
  claim spell_pieces(result.pieces, vote.pieces)

  Vote { example: vote.example, distance: vote.distance, pieces: vote.pieces.map(text_piece) }
}

fn text_piece(piece: Piece<List<Char>>) -> Piece<Text> {
  match piece {
    :carried(x, y) => :carried(Text.from_chars(x), Text.from_chars(y))
    :exchanged(x, y) => :exchanged(Text.from_chars(x), Text.from_chars(y))
  }
}

// The search is proved to pass this check. It still runs, for the kinds of symbol that the proofs
// aren't checked with.
fn checked<T: Equal + Copy + Owned>(
  take pieces: List<Piece<List<T>>>,
  first: [T],
  second: [T],
  third: [T],
) -> Solution<List<T>> {
  proved require Puzzle<T> { first, second, third }.is_cut_by(pieces)
  claim never panics
  claim rebuilds(result.pieces, first, second, third, result.fourth)
  claim is_balanced(first, second, third, result.fourth)
  claim identical(result.pieces, pieces)

  if rebuild(pieces, :first) != first
      or rebuild(pieces, :second) != second
      or rebuild(pieces, :third) != third {
    panic("the search's pieces don't rebuild the given sequences")
  }

  prove every symbol: T {
    first.count_of(symbol) + joined(pieces, :fourth).count_of(symbol)
      == second.count_of(symbol) + third.count_of(symbol)
  } by {
    counts_balance(pieces, symbol)
  }

  Solution { fourth: rebuild(pieces, :fourth), pieces }
}
