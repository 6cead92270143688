// Why an input has just one verdict, and the same totals come from any order of the examples.

part of trial

pub proof fn Trial.gives_one_verdict<T: Key + Copy + Owned>(
  self,
  input: List<T>,
  settings: Settings,
  decision: Decision<List<T>>,
) {
  spec asked = @question(input, settings)

  require asked.is_decided_by(decision.answer, decision.candidates)

  claim @gives_only(input, settings, @verdict(input, decision.answer))

  prove every other: Decision<List<T>> {
    if asked.is_decided_by(other.answer, other.candidates) { other.answer == decision.answer }
  } by {
    answers_agree(asked, asked, other, decision)
  }
}

pub spec fn Trial.reorders<T: Equal + Copy + Owned>(self, other: Trial<T>) -> Bool {
  is_permutation(@examples, other.examples)
    and @max_solutions == other.max_solutions
    and @max_votes == other.max_votes
}

proof fn verdicts_agree<T: Key + Copy + Owned>(
  ours: Trial<T>,
  theirs: Trial<T>,
  input: List<T>,
  settings: Settings,
  one: Verdict,
  other: Verdict,
) {
  require ours.reorders(theirs)
  claim if ours.gives(input, settings, one) and theirs.gives(input, settings, other) {
    one == other
  }

  (asked, reordered) = (ours.question(input, settings), theirs.question(input, settings))
  prove every first: Decision<List<T>> {
    every second: Decision<List<T>> {
      if asked.is_decided_by(first.answer, first.candidates)
          and reordered.is_decided_by(second.answer, second.candidates) {
        ours.verdict(input, first.answer) == theirs.verdict(input, second.answer)
      }
    }
  } by {
    answers_agree(asked, reordered, first, second)
  }
}

proof fn total_is_no_higher<T: Key + Copy + Owned>(
  ours: Trial<T>,
  theirs: Trial<T>,
  settings: Settings,
  verdict: Verdict,
) {
  require ours.reorders(theirs), theirs.has_verdicts(inputs_of(theirs.examples), settings)
  claim ours.total(settings, verdict) <= theirs.total(settings, verdict)

  (inputs, others) = (inputs_of(ours.examples), inputs_of(theirs.examples))
  prove every input in inputs {
    others.has(input)
      and (not ours.gives(input, settings, verdict) or theirs.gives(input, settings, verdict))
  } by {
    verdicts_agree(ours, theirs, input, settings, verdict, :right)
    verdicts_agree(ours, theirs, input, settings, verdict, :wrong)
    verdicts_agree(ours, theirs, input, settings, verdict, :declined)
  }

  counts_no_more(
    inputs,
    others,
    input => ours.gives(input, settings, verdict),
    input => theirs.gives(input, settings, verdict),
  )
}

// If each counted item is in the other list and counts there too, that one's count is no lower.
proof fn counts_no_more<S: Exact + Equal>(
  few: [S],
  many: [S],
  counts: fn(S) -> Bool,
  counts_too: fn(S) -> Bool,
) {
  require few.all_distinct(item => item)
  require every item in few { many.has(item) and (not counts(item) or counts_too(item)) }
  claim few.count(counts) <= many.count(counts_too)
  decreases few.size

  if few.last() is some(last) and many.find(last) is some(at) {
    counts_no_more(few[..few.size - 1], many[..at] + many[at + 1..], counts, counts_too)
  }
}

pub proof fn totals_agree<T: Key + Copy + Owned>(
  ours: Trial<T>,
  theirs: Trial<T>,
  settings: Settings,
) {
  require ours.reorders(theirs)
  require ours.has_verdicts(inputs_of(ours.examples), settings)
  require theirs.has_verdicts(inputs_of(theirs.examples), settings)
  claim every verdict: Verdict {
    ours.total(settings, verdict) == theirs.total(settings, verdict)
  } by {
    // Neither total is higher than the other.
    total_is_no_higher(ours, theirs, settings, verdict)
    total_is_no_higher(theirs, ours, settings, verdict)
  }
}

pub proof fn same_totals<T: Key + Copy + Owned>(
  ours: Trial<T>,
  theirs: Trial<T>,
  settings: Settings,
  one: Totals,
  other: Totals,
) {
  require ours.reorders(theirs), ours.has_totals(settings, one), theirs.has_totals(settings, other)
  claim one == other

  totals_agree(ours, theirs, settings)
}
