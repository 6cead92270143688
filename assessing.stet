// Measures how well some settings suit a store, by deciding each stored input from the others.

part of analogy

pub type Verdict = right | wrong | declined

// How one stored input fared. Its votes give positions in the caller's whole list.
pub data Entry<S> { input: S, verdict: Verdict, decision: Decision<S> }

pub data Totals { right: Size = 0, wrong: Size = 0, declined: Size = 0 }

// There's one entry for each different input, in order of first appearance.
pub data Assessment<S> { totals: Totals, entries: List<Entry<S>> }

// For each different stored input, hides every example that has it, and decides from the rest. An
// accepted output is right if it's any of those stored for the input. The limits are for each
// input separately.
pub fn assess<T: Key + Copy + Owned>(
  examples: [Example<List<T>>],
  settings: Settings = Settings {},
  max_solutions: Size? = none,
  max_votes: Size? = none,
) -> Assessment<List<T>> {
  var totals = Totals {}, entries = List<Entry<List<T>>>()
  for input in different_inputs(examples) {
    decision = decide(without(examples, input), input, settings, max_solutions, max_votes)
    verdict = verdict_on(decision.answer, stored_outputs(examples, input))
    totals.add(verdict)
    entries.push(Entry { input, verdict, decision: repositioned(decision, examples, input) })
  }

  Assessment { totals, entries }
}

// Returns each input once, in order of first appearance.
fn different_inputs<T: Key + Copy + Owned>(examples: [Example<List<T>>]) -> List<List<T>> {
  Set.of(examples.map(example => example.input)).keys()
}

fn without<T: Key + Copy + Owned>(
  examples: [Example<List<T>>],
  input: [T],
) -> List<Example<List<T>>> {
  examples.filter(example => example.input != input)
}

fn stored_outputs<T: Key + Copy + Owned>(
  examples: [Example<List<T>>],
  input: [T],
) -> List<List<T>> {
  examples.filter(example => example.input == input).map(example => example.output)
}

fn verdict_on<T: Key + Copy + Owned>(answer: Answer<List<T>>, stored: [List<T>]) -> Verdict {
  :accepted(output) = answer else return :declined
  if stored.has(output) { :right } else { :wrong }
}

fn Totals.add(edit self, verdict: Verdict) {
  match verdict {
    :right => @right += 1
    :wrong => @wrong += 1
    :declined => @declined += 1
  }
}

// Takes a decision that was made without the input's examples, and has its votes give positions in
// the whole list.
fn repositioned<T: Key + Copy + Owned>(
  take decision: Decision<List<T>>,
  examples: [Example<List<T>>],
  input: [T],
) -> Decision<List<T>> {
  var positions = List<Size>()
  for at, example in examples {
    if example.input != input { positions.push(at) }
  }

  for edit candidate in decision.candidates {
    for edit vote in candidate.votes { vote.example = positions[vote.example] }
  }

  decision
}

// Does what `assess` does, for texts.
pub fn assess_text(
  examples: [Example<Text>],
  settings: Settings = Settings {},
  max_solutions: Size? = none,
  max_votes: Size? = none,
) -> Assessment<Text> {
  assessment = assess(as_chars(examples), settings, max_solutions, max_votes)
  Assessment { totals: assessment.totals, entries: assessment.entries.map(text_entry) }
}

fn text_entry(entry: Entry<List<Char>>) -> Entry<Text> {
  Entry {
    input: Text.from_chars(entry.input),
    verdict: entry.verdict,
    decision: text_decision(entry.decision),
  }
}
