// Finds the settings that do best on a store.

part of analogy

// Some settings, and the totals that `assess` gives for them.
pub data Recommendation { settings: Settings, totals: Totals }

const most_voters = 5

const tried_similarities: List<Similarity> = [:edits, :ending, :beginning]
const tried_voters: List<VoterCount> = [1, 3, most_voters]
const tried_shares: List<Percentage> = [0, 70, 100]
const tried_distances: List<Size?> = [none, 2, 1]
internal const tried_settings: List<Settings> = combined_settings()

// Assesses 81 settings, and returns all the best of those that qualify, in the order that they're
// tried. It returns an empty list if none qualifies.
//
// Settings qualify if they get at least one input right, and at most `ceiling` percent of their
// accepted answers are wrong. The best have the most right, and then the fewest wrong.
pub fn recommend<T: Key + Copy + Owned>(
  examples: [Example<List<T>>],
  ceiling: Percentage = 100,
  max_solutions: Size? = none,
  max_votes: Size? = none,
) -> List<Recommendation> {
  spec store = Trial<T> { examples, max_solutions, max_votes }
  claim terminates
  claim never panics except [too_long]
  claim before too_long(_) { has_huge(examples) }

  // It returns just the best of the 81 settings, in their order, with their true totals.
  claim are_all_settings(tried_settings) and are_the_best(store, result, tried_settings, ceiling)

  // Nothing is recommended that gets none right, or too many wrong.
  claim every one in result {
    one.totals.right > 0
      and one.totals.wrong * 100 <= ceiling * (one.totals.right + one.totals.wrong)
  }

  trials = try_each(examples, tried_settings, max_solutions, max_votes)
  proof filters_settings(
    trials,
    settings => is_among_best(store, settings, tried_settings, ceiling),
  )
  best_of<T>(trials, ceiling, proof_only(store))
}

// Returns each of the settings with the totals that `assess` would give it.
fn try_each<T: Key + Copy + Owned>(
  examples: [Example<List<T>>],
  tried: [Settings],
  max_solutions: Size?,
  max_votes: Size?,
) -> List<Recommendation> {
  spec store = Trial<T> { examples, max_solutions, max_votes }
  proved require every settings in tried { settings.voters <= most_voters }
  claim result.map(trial => trial.settings) == tried
  claim every trial in result { store.has_totals(trial.settings, trial.totals) }

  inputs = different_inputs(examples)
  var trials = tried.map(settings => Recommendation { settings, totals: Totals {} })
  for done, input in inputs {
    invariant trials.size == tried.size and every at, trial in trials {
      trial.settings == tried[at] and store.adds_up(inputs[..done], tried[at], trial.totals)
    }

    verdicts = verdicts_on(examples, input, tried, max_solutions, max_votes)
    for at, verdict in verdicts {
      invariant trials.size == tried.size and every i, trial in trials {
        trial.settings == tried[i]
          and store.adds_up(inputs[..if i < at { done + 1 } else { done }], tried[i], trial.totals)
      }

      trials[at].totals.add(verdict)
    }
  }

  trials
}

// Returns the verdict that `assess` would give one input, under each of the settings.
fn verdicts_on<T: Key + Copy + Owned>(
  examples: [Example<List<T>>],
  input: List<T>,
  tried: [Settings],
  max_solutions: Size?,
  max_votes: Size?,
) -> List<Verdict> {
  spec store = Trial<T> { examples, max_solutions, max_votes }
  proved require every settings in tried { settings.voters <= most_voters }
  claim result.size == tried.size
  claim every at, verdict in result { store.gives_only(input, tried[at], verdict) }

  (others, stored) = (without(examples, input), stored_outputs(examples, input))

  // Choosing is slow, so it's done once for each similarity. Fewer voters are the first of these.
  shortlists =
    Similarity.all.map(similarity => electorate.choose(others, input, most_voters, similarity))

  var verdicts = List<Verdict>()
  var predictor = Predictor<T>.new(others, input, max_solutions, max_votes)
  for at, settings in tried {
    invariant verdicts.size == at and predictor.is_for(others, input, max_solutions, max_votes)
    invariant every i, verdict in verdicts { store.gives_only(input, tried[i], verdict) }

    spec poll = store.question(input, settings).poll()
    shortlist = shortlists[Int(settings.similarity)]
    chosen = electorate.first_voters(shortlist, settings.voters)
    proof Poll { ..poll, wanted: most_voters }.has_first_voters(shortlist, settings.voters, chosen)

    predictor.update(chosen, proof_only(poll))
    answer = predictor.latest.answer(settings)
    proof store.gives_one_verdict(input, settings, Decision {
      answer,
      candidates: predictor.latest.candidates,
    })

    verdicts.push(verdict_on(answer, stored))
  }

  verdicts
}

fn combined_settings() -> List<Settings> {
  var tried = List<Settings>()
  for similarity in tried_similarities {
    for voters in tried_voters {
      for least_share in tried_shares {
        for greatest_distance in tried_distances {
          tried.push(Settings { similarity, voters, least_share, greatest_distance })
        }
      }
    }
  }

  tried
}

fn best_of<T: Key + Copy + Owned>(
  trials: [Recommendation],
  ceiling: Percentage,
  store: ProofOnly<Trial<T>>,
) -> List<Recommendation> {
  spec rivals = trials.map(trial => trial.settings)
  proved require every trial in trials { store.has_totals(trial.settings, trial.totals) }
  claim result == trials.filter(trial => is_among_best(store, trial.settings, rivals, ceiling))
  claim every one in result { trials.has(one) and qualifies(store, one.settings, ceiling) }

  qualified = trials.filter(trial => trial.totals.qualify(ceiling))
  prove every trial in trials {
    trial.totals.qualify(ceiling) == qualifies(store, trial.settings, ceiling)
  }

  best = qualified.min_by(trial => trial.totals.standing()) else return []
  proof ties_are_best(store, trials, best, ceiling)
  trials.filter(trial => trial.totals.ties_with(best.totals))
}

// The rule is `wrong * 100 <= ceiling * (right + wrong)`. It's rearranged because 100 times the sum
// of two Sizes could overflow, and 100 times one can't.
fn Totals.qualify(self, ceiling: Percentage) -> Bool {
  @right > 0 and @wrong * (100 - ceiling) <= @right * ceiling
}

// A key that sorts better totals first.
fn Totals.standing(self) -> (Int, Int) { (-@right, @wrong) }

// Totals that tie either both qualify, or neither does.
fn Totals.ties_with(self, other: Totals) -> Bool { @standing() == other.standing() }

// Does what `recommend` does, for texts.
pub fn recommend_text(
  examples: [Example<Text>],
  ceiling: Percentage = 100,
  max_solutions: Size? = none,
  max_votes: Size? = none,
) -> List<Recommendation> {
  spec of_chars = recommend(as_chars(examples), ceiling, max_solutions, max_votes)
  claim terminates
  claim never panics except [too_long]
  claim before too_long(_) { has_huge_text(examples) }
  claim if of_chars returns expected { result == expected }

  recommend(as_chars(examples), ceiling, max_solutions, max_votes)
}
