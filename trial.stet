// For proofs only. Says exactly which verdicts and totals a store gives.

part proofs/verdicts

import ./analogy { Answer, Decision, Settings, Totals, Verdict }
import ./electorate { Example }
import ./question { Question, answers_agree }
import ./ranking { Candidate, Vote }

// A store that's tried on its own inputs, with the caller's limits.
pub spec data Trial<T> { examples: List<Example<List<T>>>, max_solutions: Size?, max_votes: Size? }

// The different inputs, in order of first appearance.
pub spec fn inputs_of<T: Equal + Copy + Owned>(examples: [Example<List<T>>]) -> [List<T>] {
  claim result.all_distinct(input => input) and result.size <= examples.size
  claim every example in examples { result.has(example.input) }
  claim every input in result {
    any example in examples { example.input == input }
  }

  last = examples.last() else return []
  earlier = inputs_of(examples[..examples.size - 1])
  if earlier.has(last.input) { earlier } else { earlier + [last.input] }
}

// An input is decided from the examples that don't have it.
pub spec fn Trial.question<T: Equal + Copy + Owned>(
  self,
  input: [T],
  settings: Settings,
) -> Question<T> {
  Question {
    examples: @examples.filter(example => example.input != input),
    input,
    settings,
    max_solutions: @max_solutions,
    max_votes: @max_votes,
  }
}

pub spec fn Trial.verdict<T: Equal + Copy + Owned>(
  self,
  input: [T],
  answer: Answer<List<T>>,
) -> Verdict {
  :accepted(output) = answer else return :declined
  is_stored = any example in @examples { example.input == input and example.output == output }
  if is_stored { :right } else { :wrong }
}

// Whether the input's true decision gets this verdict.
pub spec fn Trial.gives<T: Equal + Copy + Owned>(
  self,
  input: [T],
  settings: Settings,
  verdict: Verdict,
) -> Bool {
  opaque

  any decision: Decision<List<T>> {
    @question(input, settings).is_decided_by(decision.answer, decision.candidates)
      and @verdict(input, decision.answer) == verdict
  }
}

// Whether it gets this verdict and no other.
pub spec fn Trial.gives_only<T: Equal + Copy + Owned>(
  self,
  input: [T],
  settings: Settings,
  verdict: Verdict,
) -> Bool {
  @gives(input, settings, :right) == (verdict is :right)
    and @gives(input, settings, :wrong) == (verdict is :wrong)
    and @gives(input, settings, :declined) == (verdict is :declined)
}

pub spec fn Trial.total<T: Equal + Copy + Owned>(
  self,
  settings: Settings,
  verdict: Verdict,
) -> Int {
  inputs_of(@examples).count(input => @gives(input, settings, verdict))
}

// Whether these are the totals of some of the inputs, each of which has a verdict.
pub spec fn Trial.adds_up<T: Equal + Copy + Owned>(
  self,
  inputs: [List<T>],
  settings: Settings,
  totals: Totals,
) -> Bool {
  totals.right == inputs.count(input => @gives(input, settings, :right))
    and totals.wrong == inputs.count(input => @gives(input, settings, :wrong))
    and totals.declined == inputs.count(input => @gives(input, settings, :declined))
    and totals.right + totals.wrong + totals.declined == inputs.size
    and @has_verdicts(inputs, settings)
}

pub spec fn Trial.has_verdicts<T: Equal + Copy + Owned>(
  self,
  inputs: [List<T>],
  settings: Settings,
) -> Bool {
  every input in inputs {
    @gives(input, settings, :right)
      or @gives(input, settings, :wrong)
      or @gives(input, settings, :declined)
  }
}

pub spec fn Trial.has_totals<T: Equal + Copy + Owned>(
  self,
  settings: Settings,
  totals: Totals,
) -> Bool {
  @adds_up(inputs_of(@examples), settings, totals)
}

// Whether `shown` is a decision that was made without the input's examples, except that its votes
// give positions among all of the examples.
pub spec fn is_repositioned<T: Equal + Copy + Owned>(
  shown: Decision<List<T>>,
  made: Decision<List<T>>,
  examples: [Example<List<T>>],
  input: [T],
) -> Bool {
  identical(shown.answer, made.answer)
    and shown.candidates.size == made.candidates.size
    and every at, candidate in shown.candidates {
      is_same_candidate(candidate, made.candidates[at], examples, input)
    }
}

pub spec fn is_same_candidate<T: Equal + Copy + Owned>(
  shown: Candidate<List<T>>,
  made: Candidate<List<T>>,
  examples: [Example<List<T>>],
  input: [T],
) -> Bool {
  identical(shown.output, made.output)
    and shown.rank == made.rank
    and shown.votes.size == made.votes.size
    and every at, vote in shown.votes { is_same_vote(vote, made.votes[at], examples, input) }
}

pub spec fn is_same_vote<T: Equal + Copy + Owned>(
  shown: Vote<List<T>>,
  made: Vote<List<T>>,
  examples: [Example<List<T>>],
  input: [T],
) -> Bool {
  shown.distance == made.distance
    and identical(shown.pieces, made.pieces)
    and is_nth_other(examples, input, shown.example, made.example)
}

// Whether the example at a position has some other input, and is the nth that has, counting from 0.
pub spec fn is_nth_other<T: Equal + Copy + Owned>(
  examples: [Example<List<T>>],
  input: [T],
  at: Int,
  nth: Int,
) -> Bool {
  0 <= at < examples.size
    and examples[at].input != input
    and examples[..at].count(example => example.input != input) == nth
}
