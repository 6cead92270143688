// Chooses which stored examples get to vote on a new input.

part proofs/queue

import ./proportion { Puzzle }
import ./reach { is_solvable }
import ./similarity { Similarity }

// A stored pair, such as "walk" and "walked".
pub data Example<S> { input: S, output: S }

// `example` is a position in the list of examples.
pub data Voter { example: Size, distance: Size }

pub type VoterCount = Int where it >= 1

// What a prediction is asked, as claims speak of it.
pub spec data Poll<T> {
  examples: List<Example<List<T>>>,
  input: List<T>,
  wanted: Int,
  similarity: Similarity,
}

// "The example's input is to its output as the new input is to what?"
pub spec fn Poll.puzzle<T>(self, example: Example<List<T>>) -> Puzzle<T> {
  Puzzle { first: example.input, second: example.output, third: @input }
}

pub spec fn Poll.fits<T: Equal + Copy + Owned>(self, example: Example<List<T>>) -> Bool {
  @puzzle(example).has_solution()
}

pub spec fn Poll.distance<T: Equal>(self, example: Example<List<T>>) -> Int {
  @similarity.measure(example.input, @input)
}

pub spec fn Poll.is_stored<T: Equal>(self) -> Bool {
  any example in @examples { example.input == @input }
}

// How many examples fit, and are closer than this.
pub spec fn Poll.count_closer<T: Equal + Copy + Owned>(self, distance: Int) -> Int {
  @examples.count(example => @fits(example) and @distance(example) < distance)
}

// If some examples have the very input, just those vote. Otherwise one that fits votes unless
// `wanted` closer ones fit.
pub spec fn Poll.may_vote<T: Equal + Copy + Owned>(self, example: Example<List<T>>) -> Bool {
  if @is_stored() { return example.input == @input }
  @fits(example) and @count_closer(@distance(example)) < @wanted
}

pub spec fn Poll.count_voters<T: Equal + Copy + Owned>(self) -> Int {
  @examples.count(example => @may_vote(example))
}

spec fn Poll.is_at_true_distance<T: Equal>(self, voter: Voter) -> Bool {
  voter.example < @examples.size and voter.distance == @distance(@examples[voter.example])
}

// Whether these are all the examples that may vote, each once, closest first.
pub spec fn Poll.has_voters<T: Equal + Copy + Owned>(self, voters: [Voter]) -> Bool {
  (every voter in voters {
    @is_at_true_distance(voter) and @may_vote(@examples[voter.example])
  })
    and (every at, example in @examples {
      not @may_vote(example) or any voter in voters { voter.example == at }
    })
    and are_in_order(voters)
}

spec fn are_in_order(voters: [Voter]) -> Bool {
  every j in 0..voters.size {
    every i in 0..j {
      voters[i].example != voters[j].example and voters[i].distance <= voters[j].distance
    }
  }
}

// Returns the `wanted` closest examples that fit the input, closest first. Any that are as close as
// the last of those vote too, since to pick among them would make the order of the examples matter.
pub fn choose<T: Equal + Copy + Owned>(
  examples: [Example<List<T>>],
  input: [T],
  wanted: VoterCount,
  similarity: Similarity,
) -> List<Voter> {
  spec poll = Poll<T> { examples, input, wanted, similarity }
  claim poll.has_voters(result)
  claim if any example in examples { poll.fits(example) } { result.size > 0 }

  // What's stored for this very input, such as an irregular form, mustn't be outvoted by guesses.
  var voters = List<Voter>()
  for at, example in examples {
    invariant every seen in 0..at {
      examples[seen].input != input or any voter in voters { voter.example == seen }
    }

    if example.input == input { voters.push(Voter { example: at, distance: 0 }) }
  }

  if not voters.is_empty() { return voters }

  prove not poll.is_stored()
  queue = by_distance(examples, input, similarity, proof_only(poll))
  for at, voter in queue {
    invariant identical(voters, queue[..at].filter(seen => poll.voter_fits(seen)))

    proof closer_come_first(poll, queue, at, voters)
    if voters.size >= wanted and voter.distance > voters[wanted - 1].distance { break }
    example = examples[voter.example]
    if is_solvable(example.input, example.output, input) { voters.push(voter) }
  }

  voters
}

// Whether `first` has the first `wanted` of the voters, and any that are as close as the last.
spec fn are_first(first: [Voter], voters: [Voter], wanted: Int) -> Bool {
  first.size <= voters.size
    and identical(first, voters[..first.size])
    and every at, voter in voters {
      (at >= first.size)
        == (voters.get(wanted - 1) is some(last) and voter.distance > last.distance)
    }
}

// Takes the voters that `choose` returned, and returns those that would vote if only `wanted` had
// been asked for.
pub fn first_voters(chosen: [Voter], wanted: VoterCount) -> [Voter] {
  claim if are_in_order(chosen) { are_first(result, chosen, wanted) }

  last = chosen.get(wanted - 1) else return chosen
  chosen[..chosen.partition_point(voter => voter.distance <= last.distance)]
}

// Returns all the examples, closest first.
fn by_distance<T: Equal + Copy + Owned>(
  examples: [Example<List<T>>],
  input: [T],
  similarity: Similarity,
  poll: ProofOnly<Poll<T>>,
) -> List<Voter> {
  proved require poll.examples == examples, poll.input == input, poll.similarity == similarity
  claim poll.is_queue(result)

  var queue = List.filled_by(examples.size, at => Voter {
    example: at,
    distance: similarity.distance(examples[at].input, input),
  })

  prove queue.all_distinct(voter => voter.example)
  queue.sort_by_int(voter => voter.distance)
  queue
}
