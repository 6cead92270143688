// Chooses which stored examples get to vote on a new input.

import ./reach { is_solvable }
import ./similarity { Similarity }

// A stored pair, such as "walk" and "walked".
pub data Example<S> { input: S, output: S }

// `example` is a position in the list of examples.
pub data Voter { example: Size, distance: Size }

pub type VoterCount = Int where it >= 1

// Returns the `wanted` closest examples that fit the input, closest first. Any that are as close as
// the last of those vote too, since to pick among them would make the order of the examples matter.
pub fn choose<T: Equal + Copy + Owned>(
  examples: [Example<List<T>>],
  input: [T],
  wanted: VoterCount,
  similarity: Similarity,
) -> List<Voter> {
  // What's stored for this very input, such as an irregular form, mustn't be outvoted by guesses.
  var voters = List<Voter>()
  for at, example in examples {
    if example.input == input { voters.push(Voter { example: at, distance: 0 }) }
  }

  if not voters.is_empty() { return voters }

  var by_distance = List.filled_by(examples.size, at => Voter {
    example: at,
    distance: similarity.distance(examples[at].input, input),
  })

  by_distance.sort_by_int(voter => voter.distance)
  for voter in by_distance {
    if voters.size >= wanted and voter.distance > voters[wanted - 1].distance { break }
    example = examples[voter.example]
    if is_solvable(example.input, example.output, input) { voters.push(voter) }
  }

  voters
}
