// Why settings that have the same voters can share a prediction.

part of analogy

proof fn prediction_is_shared<T: Key + Copy + Owned>(
  prediction: Prediction<T>,
  earlier: Question<T>,
  asked: Question<T>,
  chosen: [Voter],
) {
  spec (old_poll, poll) = (earlier.poll(), asked.poll())

  require identical(asked, Question { ..earlier, settings: asked.settings })
  require asked.settings.similarity == earlier.settings.similarity
  require old_poll.has_voters(chosen), poll.has_voters(chosen)
  require prediction.is_for(old_poll, asked.max_solutions, asked.max_votes)

  claim prediction.is_for(poll, asked.max_solutions, asked.max_votes)

  prove every example in poll.examples { old_poll.may_vote(example) == poll.may_vote(example) }
  prove old_poll.count_voters() == poll.count_voters()
}

proof fn filters_settings(trials: [Recommendation], keep: fn(Settings) -> Bool) {
  claim trials.filter(trial => keep(trial.settings)).map(trial => trial.settings)
    == trials.map(trial => trial.settings).filter(keep)

  if trials.size > 0 { filters_settings(trials[..trials.size - 1], keep) }
}
