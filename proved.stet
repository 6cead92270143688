// This file is only here for its proofs. The package's users can't import it.

import ./analogy { Example, Similarity, VoterCount }
import ./electorate { Poll }
import ./outcome { Outcome, outcomes_agree }

// The order of the examples changes no candidate, count of votes or rank. Since the two lists can
// trade places, it adds no candidate either.
pub proof fn order_changes_nothing<T: Key + Copy + Owned>(
  examples: [Example<List<T>>],
  shuffled: [Example<List<T>>],
  input: [T],
  voters: VoterCount,
  similarity: Similarity,
  max_solutions: Size?,
  max_votes: Size?,
) {
  require is_permutation(examples, shuffled)
  claim if analogy.predict(
    examples, input, voters, similarity, max_solutions, max_votes,
  ) returns ours
      and analogy.predict(
        shuffled, input, voters, similarity, max_solutions, max_votes,
      ) returns theirs {
    every one in ours {
      any other in theirs {
        other.output == one.output and other.votes.size == one.votes.size and other.rank == one.rank
      }
    }
  }

  poll = Poll<T> { examples, input, wanted: voters, similarity }
  if analogy.predict(examples, input, voters, similarity, max_solutions, max_votes) returns ours
      and analogy.predict(
        shuffled, input, voters, similarity, max_solutions, max_votes,
      ) returns theirs {
    reordered = Poll { ..poll, examples: shuffled }
    outcomes_agree(
      Outcome<T> { poll, candidates: ours },
      Outcome<T> { poll: reordered, candidates: theirs },
    )
  }
}

pub data Part { code: Text, size: Int }

// A generic function's claims are only proved for the types that it's used with. This has them
// proved for each kind of symbol that README.md names, for `predict` and all that it calls.
pub fn use_each_kind_of_symbol() {
  use_symbol<Char>()
  use_symbol<u8>()
  use_symbol<Int>()
  use_symbol<Text>()
  use_symbol<Part>()
}

fn use_symbol<T: Key + Copy + Owned>() {
  claim succeeds

  // Nothing needs this step, but it has the law above proved for T too.
  proof order_changes_nothing<T>([], [], [], 1, :edits, none, none)
  _ = analogy.predict<T>([], [])
  _ = analogy.decide<T>([], [])
}
