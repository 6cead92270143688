// Why an input has just one verdict, and the same totals come from any order of the examples.

part of trial

pub proof fn Trial.gives_one_verdict<T: Key + Copy + Owned>(
  self,
  input: List<T>,
  settings: Settings,
  decision: Decision<List<T>>,
) {
  spec asked = @question(input, settings)

  require asked.is_decided_by(decision.answer, decision.candidates)

  claim @gives_only(input, settings, @verdict(input, decision.answer))

  prove every other: Decision<List<T>> {
    if asked.is_decided_by(other.answer, other.candidates) { other.answer == decision.answer }
  } by {
    answers_agree(asked, asked, other, decision)
  }

  unfold @gives(input, settings, :right)
  unfold @gives(input, settings, :wrong)
  unfold @gives(input, settings, :declined)
}
