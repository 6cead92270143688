// Why two decisions have the same answer if their examples differ only in order.

part of question

pub spec fn Question.reorders<T: Equal + Copy + Owned>(self, other: Question<T>) -> Bool {
  is_permutation(@examples, other.examples)
    and @input == other.input
    and @settings == other.settings
    and @max_solutions == other.max_solutions
    and @max_votes == other.max_votes
}

proof fn same_voters<T: Key + Copy + Owned>(poll: Poll<T>, other: Poll<T>) {
  require is_reordering(poll, other)
  claim every example in other.examples { poll.may_vote(example) == other.may_vote(example) }
  claim poll.count_voters() == other.count_voters()
}

proof fn stays_within_limits<T: Key + Copy + Owned>(
  ours: Question<T>,
  theirs: Question<T>,
  decision: Decision<List<T>>,
) {
  require ours.reorders(theirs), ours.is_decided_by(decision.answer, decision.candidates)
  claim if not ours.is_over_limit() { not theirs.is_over_limit() }

  if not ours.is_over_limit() {
    if ours.max_votes is some(most) {
      found = Outcome<T> { poll: ours.poll(), candidates: decision.candidates }
      reordering_owes_no_more(found, theirs.poll(), most)
    }
  }
}

// With the same order on both sides, this says that a question has only one answer.
pub proof fn answers_agree<T: Key + Copy + Owned>(
  ours: Question<T>,
  theirs: Question<T>,
  one: Decision<List<T>>,
  other: Decision<List<T>>,
) {
  require ours.reorders(theirs)
  require ours.is_decided_by(one.answer, one.candidates),
    theirs.is_decided_by(other.answer, other.candidates)
  claim one.answer == other.answer

  stays_within_limits(ours, theirs, one)
  stays_within_limits(theirs, ours, other)
  if not ours.is_over_limit() {
    first = Outcome<T> { poll: ours.poll(), candidates: one.candidates }
    second = Outcome<T> { poll: theirs.poll(), candidates: other.candidates }
    outcomes_agree(first, second)
    outcomes_agree(second, first)
    same_voters(ours.poll(), theirs.poll())
    twins_get_same_answer(one, other, ours.poll().count_voters(), ours.settings)
  }
}

proof fn twins_get_same_answer<S: Equal>(
  one: Decision<S>,
  other: Decision<S>,
  voter_count: Int,
  settings: Settings,
) {
  require have_twin_candidates(one.candidates, other.candidates),
    have_twin_candidates(other.candidates, one.candidates)
  require is_called_for(one.answer, one.candidates, voter_count, settings),
    is_called_for(other.answer, other.candidates, voter_count, settings)
  claim one.answer == other.answer
}
