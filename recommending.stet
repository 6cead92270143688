// Finds the settings that do best on a store.

part of analogy

// Some settings, and the totals that `assess` gives for them.
pub data Recommendation { settings: Settings, totals: Totals }

const most_voters = 5

const tried_similarities: List<Similarity> = [:edits, :ending, :beginning]
const tried_voters: List<VoterCount> = [1, 3, most_voters]
const tried_shares: List<Percentage> = [0, 70, 100]
const tried_distances: List<Size?> = [none, 2, 1]

// Assesses 81 settings, and returns all the best of those that qualify, in the order that they're
// tried. It returns an empty list if none qualifies.
//
// Settings qualify if they get at least one input right, and at most `ceiling` percent of their
// accepted answers are wrong. The best have the most right, and then the fewest wrong.
pub fn recommend<T: Key + Copy + Owned>(
  examples: [Example<List<T>>],
  ceiling: Percentage = 100,
  max_solutions: Size? = none,
  max_votes: Size? = none,
) -> List<Recommendation> {
  tried = tried_settings()
  var trials = tried.map(settings => Recommendation { settings, totals: Totals {} })
  for input in different_inputs(examples) {
    verdicts = verdicts_on(examples, input, tried, max_solutions, max_votes)
    for at, verdict in verdicts { trials[at].totals.add(verdict) }
  }

  best_of(trials, ceiling)
}

// Returns the verdict that `assess` would give one input, under each of the settings. Neighbors in
// the list mostly have the same voters, so they share the search for those, and their vote.
fn verdicts_on<T: Key + Copy + Owned>(
  examples: [Example<List<T>>],
  input: [T],
  tried: [Settings],
  max_solutions: Size?,
  max_votes: Size?,
) -> List<Verdict> {
  (others, stored) = (without(examples, input), stored_outputs(examples, input))

  var verdicts = List<Verdict>(), shortlist = List<Voter>()
  var prediction = Prediction<T> { voter_count: 0, is_over_limit: false, candidates: [] }
  for at, settings in tried {
    spec poll = Poll<T> {
      examples: others,
      input,
      wanted: settings.voters,
      similarity: settings.similarity,
    }

    is_new = at == 0 or settings.similarity != tried[at - 1].similarity
    if is_new {
      shortlist = electorate.choose(others, input, most_voters, settings.similarity)
    }

    chosen = electorate.first_voters(shortlist, settings.voters)
    if is_new or chosen.size != prediction.voter_count {
      prediction = predict_by(others, input, chosen, max_solutions, max_votes, proof_only(poll))
    }

    verdicts.push(verdict_on(prediction.answer(settings), stored))
  }

  verdicts
}

fn tried_settings() -> List<Settings> {
  var tried = List<Settings>()
  for similarity in tried_similarities {
    for voters in tried_voters {
      for least_share in tried_shares {
        for greatest_distance in tried_distances {
          tried.push(Settings { similarity, voters, least_share, greatest_distance })
        }
      }
    }
  }

  tried
}

fn best_of(trials: [Recommendation], ceiling: Percentage) -> List<Recommendation> {
  qualified = trials.filter(trial => trial.totals.qualify(ceiling))
  best = qualified.min_by(trial => trial.totals.standing()) else return []
  qualified.filter(trial => trial.totals.standing() == best.totals.standing())
}

fn Totals.qualify(self, ceiling: Percentage) -> Bool {
  @right > 0 and @wrong * 100 <= ceiling * (@right + @wrong)
}

// A key that sorts better totals first.
fn Totals.standing(self) -> (Int, Int) { (-@right, @wrong) }

// Does what `recommend` does, for texts.
pub fn recommend_text(
  examples: [Example<Text>],
  ceiling: Percentage = 100,
  max_solutions: Size? = none,
  max_votes: Size? = none,
) -> List<Recommendation> {
  recommend(as_chars(examples), ceiling, max_solutions, max_votes)
}
