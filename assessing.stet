// Measures how well some settings suit a store, by deciding each stored input from the others.

part of analogy

pub type Verdict = right | wrong | declined

// How one stored input fared. Its votes give positions in the caller's whole list.
pub data Entry<S> { input: S, verdict: Verdict, decision: Decision<S> }

pub data Totals { right: Size = 0, wrong: Size = 0, declined: Size = 0 }

// There's one entry for each different input, in order of first appearance.
pub data Assessment<S> { totals: Totals, entries: List<Entry<S>> }

// For each different stored input, hides every example that has it, and decides from the rest. An
// accepted output is right if it's any of those stored for the input. The limits are for each
// input separately.
pub fn assess<T: Key + Copy + Owned>(
  examples: [Example<List<T>>],
  settings: Settings = Settings {},
  max_solutions: Size? = none,
  max_votes: Size? = none,
) -> Assessment<List<T>> {
  spec store = Trial<T> { examples, max_solutions, max_votes }
  claim terminates
  claim never panics except [too_long]
  claim before too_long(_) { has_huge(examples) }

  claim result.entries.map(entry => entry.input) == inputs_of(examples)

  // An entry is just what deciding gives without the input's examples, apart from the positions.
  claim every entry in result.entries {
    if decide(
      examples.filter(example => example.input != entry.input),
      entry.input,
      settings,
      max_solutions,
      max_votes,
    ) returns decision {
      is_repositioned(entry.decision, decision, examples, entry.input)
    }
  }

  // An input's own examples never vote on it.
  claim every entry in result.entries {
    every candidate in entry.decision.candidates {
      every vote in candidate.votes {
        vote.example < examples.size and examples[vote.example].input != entry.input
      }
    }
  }

  // The totals count the entries' verdicts, and are the store's true ones.
  claim every entry in result.entries {
    entry.verdict == store.verdict(entry.input, entry.decision.answer)
  }

  claim are_counted(result.entries, result.totals)
  claim store.has_totals(settings, result.totals)

  inputs = different_inputs(examples)
  var totals = Totals {}, entries = List<Entry<List<T>>>()
  for at, input in inputs {
    invariant entries.map(entry => entry.input) == inputs[..at]
    invariant store.adds_up(inputs[..at], settings, totals)

    entry = entry_for(examples, input, settings, max_solutions, max_votes)
    totals.add(entry.verdict)
    entries.push(entry)
  }

  Assessment { totals, entries }
}

spec fn are_counted<S>(entries: [Entry<S>], totals: Totals) -> Bool {
  totals.right == entries.count(entry => entry.verdict is :right)
    and totals.wrong == entries.count(entry => entry.verdict is :wrong)
    and totals.declined == entries.count(entry => entry.verdict is :declined)
}

fn entry_for<T: Key + Copy + Owned>(
  examples: [Example<List<T>>],
  input: List<T>,
  settings: Settings,
  max_solutions: Size?,
  max_votes: Size?,
) -> Entry<List<T>> {
  spec store = Trial<T> { examples, max_solutions, max_votes }
  claim identical(result.input, input)
  claim if decide(
    examples.filter(example => example.input != input),
    input,
    settings,
    max_solutions,
    max_votes,
  ) returns decision {
    is_repositioned(result.decision, decision, examples, input)
  }

  claim every candidate in result.decision.candidates {
    every vote in candidate.votes {
      vote.example < examples.size and examples[vote.example].input != input
    }
  }

  claim result.verdict == store.verdict(input, result.decision.answer)
  claim store.gives_only(input, settings, result.verdict)

  others = without(examples, input)
  decision = decide(others, input, settings, max_solutions, max_votes)
  prove others.size == examples.count(example => example.input != input)

  proof store.gives_one_verdict(input, settings, decision)
  verdict = verdict_on(decision.answer, stored_outputs(examples, input))
  Entry { input, verdict, decision: repositioned(decision, examples, input) }
}

// Returns each input once, in order of first appearance.
fn different_inputs<T: Key + Copy + Owned>(examples: [Example<List<T>>]) -> List<List<T>> {
  claim result == inputs_of(examples)

  var inputs = Set<List<T>>()
  for at, example in examples {
    invariant inputs.keys() == inputs_of(examples[..at])

    inputs.add(example.input)
  }

  inputs.keys()
}

fn without<T: Key + Copy + Owned>(
  examples: [Example<List<T>>],
  input: [T],
) -> List<Example<List<T>>> {
  examples.filter(example => example.input != input)
}

fn stored_outputs<T: Key + Copy + Owned>(
  examples: [Example<List<T>>],
  input: [T],
) -> List<List<T>> {
  claim every output: List<T> {
    result.has(output)
      == any example in examples { example.input == input and example.output == output }
  }

  examples.filter(example => example.input == input).map(example => example.output)
}

fn verdict_on<T: Key + Copy + Owned>(answer: Answer<List<T>>, stored: [List<T>]) -> Verdict {
  :accepted(output) = answer else return :declined
  if stored.has(output) { :right } else { :wrong }
}

fn Totals.add(edit self, verdict: Verdict) {
  match verdict {
    :right => @right += 1
    :wrong => @wrong += 1
    :declined => @declined += 1
  }
}

// Takes a decision that was made without the input's examples, and has its votes give positions in
// the whole list.
fn repositioned<T: Key + Copy + Owned>(
  decision: Decision<List<T>>,
  examples: [Example<List<T>>],
  input: [T],
) -> Decision<List<T>> {
  spec others = examples.count(example => example.input != input)
  proved require every candidate in decision.candidates {
    every vote in candidate.votes { vote.example < others }
  }

  claim is_repositioned(result, decision, examples, input)
  claim never panics

  var positions = List<Size>()
  for at, example in examples {
    invariant positions.size == examples[..at].count(seen => seen.input != input)
    invariant every nth, position in positions { is_nth_other(examples, input, position, nth) }

    if example.input != input { positions.push(at) }
  }

  candidates = decision.candidates.map(candidate => Candidate {
    ..candidate,
    votes: candidate.votes.map(vote => Vote { ..vote, example: positions[vote.example] }),
  })

  Decision { answer: decision.answer, candidates }
}

// Does what `assess` does, for texts.
pub fn assess_text(
  examples: [Example<Text>],
  settings: Settings = Settings {},
  max_solutions: Size? = none,
  max_votes: Size? = none,
) -> Assessment<Text> {
  spec of_chars = assess(as_chars(examples), settings, max_solutions, max_votes)
  claim terminates
  claim never panics except [too_long]
  claim before too_long(_) { has_huge_text(examples) }
  claim if of_chars returns expected {
    result.totals == expected.totals
      and result.entries.size == expected.entries.size
      and every at, entry in result.entries { spells_entry(entry, expected.entries[at]) }
  }

  assessment = assess(as_chars(examples), settings, max_solutions, max_votes)
  Assessment { totals: assessment.totals, entries: assessment.entries.map(text_entry) }
}
