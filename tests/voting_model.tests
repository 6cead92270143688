// A slow, plain reading of README.md's rules for voting and deciding. It shares no code with the
// package.

import analogy { Answer, Example, Settings, Similarity }
import ./model { Letter }

pub data Ballot { output: List<Letter>, example: Int, distance: Int, pieces: Int }

fn distance(similarity: Similarity, stored: [Letter], input: [Letter]) -> Int {
  match similarity {
    :edits => model.edit_distance(stored, input)
    :ending => model.ending_distance(stored, input)
    :beginning => model.beginning_distance(stored, input)
  }
}

pub fn model_ballots(
  examples: [Example<List<Letter>>],
  input: [Letter],
  voters: Int,
  similarity: Similarity,
) -> List<Ballot> {
  is_stored = examples.any(example => example.input == input)
  fitting = examples
    .filter(example => model.best(example.input, example.output, input) is not none)
    .map(example => distance(similarity, example.input, input))

  var ballots = List<Ballot>()
  for at, example in examples {
    own = distance(similarity, example.input, input)
    may_vote = if is_stored {
      example.input == input
    } else {
      fitting.count(other => other < own) < voters
    }

    if may_vote and model.best(example.input, example.output, input) is some(best) {
      for output in best.fourths {
        ballots.push(Ballot { output, example: at, distance: own, pieces: best.pieces })
      }
    }
  }

  ballots
}

pub fn beats(a: [Ballot], b: [Ballot]) -> Bool {
  if a.size != b.size { return a.size > b.size }
  (closest_a, closest_b) = (a.map(x => x.distance).sorted()[0], b.map(x => x.distance).sorted()[0])
  if closest_a != closest_b { return closest_a < closest_b }
  a.any(x => b.all(y => x.pieces < y.pieces))
}

pub fn model_answer(
  examples: [Example<List<Letter>>],
  input: [Letter],
  settings: Settings,
  max_solutions: Size?,
  max_votes: Size?,
) -> Answer<List<Letter>> {
  ballots = model_ballots(examples, input, settings.voters, settings.similarity)
  by_voter = ballots.group_by(ballot => ballot.example)
  if (max_votes is some(most) and ballots.size > most)
      or (max_solutions is some(most) and by_voter.any((_, own) => own.size > most)) {
    return :declined(:over_limit)
  }

  if ballots.is_empty() { return :declined(:nothing_fits) }
  rivals = ballots.group_by(ballot => ballot.output).values()
  [leader] =
    rivals.filter(own => not rivals.any(other => beats(other, own))) else return :declined(:tied)

  if settings.greatest_distance is some(most) and leader.all(ballot => ballot.distance > most) {
    return :declined(:too_far)
  }

  // A fraction is below a whole number just when its whole part is.
  if 100 * leader.size / by_voter.size < settings.least_share {
    return :declined(:too_little_agreement)
  }

  :accepted(leader[0].output)
}
