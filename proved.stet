// This file is only here for its proofs. The package's users can't import it.

import ./analogy {
  CandidateCount, Example, Percentage, Settings, Similarity, VoterCount, assess, decide, recommend,
  tried_settings,
}
import ./electorate { Poll }
import ./merit { best_agree }
import ./outcome { Outcome, outcomes_agree }
import ./question { Question, answers_agree }
import ./ranking { are_top_of }
import ./trial { Trial, same_totals }

// The order of the examples changes no candidate, count of votes or rank, even with `top`. Since
// the two lists can trade places, it adds no candidate either.
pub proof fn order_changes_nothing<T: Key + Copy + Owned>(
  examples: [Example<List<T>>],
  shuffled: [Example<List<T>>],
  input: [T],
  voters: VoterCount,
  similarity: Similarity,
  max_solutions: Size?,
  max_votes: Size?,
  top: CandidateCount?,
) {
  require is_permutation(examples, shuffled)
  claim if analogy.predict(
    examples, input, voters, similarity, max_solutions, max_votes, top,
  ) returns ours
      and analogy.predict(
        shuffled, input, voters, similarity, max_solutions, max_votes, top,
      ) returns theirs {
    every one in ours {
      any other in theirs {
        other.output == one.output and other.votes.size == one.votes.size and other.rank == one.rank
      }
    }
  }

  poll = Poll<T> { examples, input, wanted: voters, similarity }
  if analogy.predict(examples, input, voters, similarity, max_solutions, max_votes) returns ours
      and analogy.predict(
        shuffled, input, voters, similarity, max_solutions, max_votes,
      ) returns theirs {
    reordered = Poll { ..poll, examples: shuffled }
    outcomes_agree(
      Outcome<T> { poll, candidates: ours },
      Outcome<T> { poll: reordered, candidates: theirs },
    )
  }
}

// Nor does it change an accepted output or a reason, which includes whether a limit is passed.
pub proof fn order_changes_no_answer<T: Key + Copy + Owned>(
  examples: [Example<List<T>>],
  shuffled: [Example<List<T>>],
  input: [T],
  settings: Settings,
  max_solutions: Size?,
  max_votes: Size?,
) {
  require is_permutation(examples, shuffled)
  claim if decide(examples, input, settings, max_solutions, max_votes) returns ours
      and decide(shuffled, input, settings, max_solutions, max_votes) returns theirs {
    ours.answer == theirs.answer
  }

  asked = Question<T> { examples, input, settings, max_solutions, max_votes }
  if decide(examples, input, settings, max_solutions, max_votes) returns ours
      and decide(shuffled, input, settings, max_solutions, max_votes) returns theirs {
    answers_agree(asked, Question { ..asked, examples: shuffled }, ours, theirs)
  }
}

// Nor a total.
pub proof fn order_changes_no_total<T: Key + Copy + Owned>(
  examples: [Example<List<T>>],
  shuffled: [Example<List<T>>],
  settings: Settings,
  max_solutions: Size?,
  max_votes: Size?,
) {
  require is_permutation(examples, shuffled)
  claim if assess(examples, settings, max_solutions, max_votes) returns ours
      and assess(shuffled, settings, max_solutions, max_votes) returns theirs {
    ours.totals == theirs.totals
  }

  store = Trial<T> { examples, max_solutions, max_votes }
  if assess(examples, settings, max_solutions, max_votes) returns ours
      and assess(shuffled, settings, max_solutions, max_votes) returns theirs {
    same_totals(store, Trial { ..store, examples: shuffled }, settings, ours.totals, theirs.totals)
  }
}

// Nor a recommendation.
pub proof fn order_changes_no_recommendation<T: Key + Copy + Owned>(
  examples: [Example<List<T>>],
  shuffled: [Example<List<T>>],
  ceiling: Percentage,
  max_solutions: Size?,
  max_votes: Size?,
) {
  require is_permutation(examples, shuffled)
  claim if recommend(examples, ceiling, max_solutions, max_votes) returns ours
      and recommend(shuffled, ceiling, max_solutions, max_votes) returns theirs {
    ours == theirs
  }

  store = Trial<T> { examples, max_solutions, max_votes }
  if recommend(examples, ceiling, max_solutions, max_votes) returns ours
      and recommend(shuffled, ceiling, max_solutions, max_votes) returns theirs {
    best_agree(store, Trial { ..store, examples: shuffled }, tried_settings, ceiling, ours, theirs)
  }
}

// A recommendation's totals are those that assessing its settings gives.
pub proof fn recommended_totals_are_assessed<T: Key + Copy + Owned>(
  examples: [Example<List<T>>],
  ceiling: Percentage,
  max_solutions: Size?,
  max_votes: Size?,
) {
  claim if recommend(examples, ceiling, max_solutions, max_votes) returns best {
    every one in best {
      if assess(examples, one.settings, max_solutions, max_votes) returns assessment {
        assessment.totals == one.totals
      }
    }
  }
}

// A higher least share or a smaller greatest distance can only withdraw an answer. Whatever they
// accept is accepted without them too.
pub proof fn stricter_only_withdraws<T: Key + Copy + Owned>(
  examples: [Example<List<T>>],
  input: [T],
  lax: Settings,
  strict: Settings,
  max_solutions: Size?,
  max_votes: Size?,
) {
  require strict.similarity == lax.similarity, strict.voters == lax.voters
  require strict.least_share >= lax.least_share
  require if lax.greatest_distance is some(far) {
    strict.greatest_distance is some(near) and near <= far
  }

  claim if decide(examples, input, lax, max_solutions, max_votes) returns before
      and decide(examples, input, strict, max_solutions, max_votes) returns after
      and after.answer is :accepted(_) {
    before.answer == after.answer
  }
}

// `top` gives the start of the whole prediction, and ends no tie halfway. It fails just when the
// whole one does, in the same way.
pub proof fn top_only_shortens<T: Key + Copy + Owned>(
  examples: [Example<List<T>>],
  input: [T],
  voters: VoterCount,
  similarity: Similarity,
  max_solutions: Size?,
  max_votes: Size?,
  top: CandidateCount,
) {
  spec whole = analogy.predict(examples, input, voters, similarity, max_solutions, max_votes)
  spec short = analogy.predict(examples, input, voters, similarity, max_solutions, max_votes, top)
  claim if whole fails problem { short fails problem }
  claim if whole returns all { short returns few and are_top_of(few, all, top) }
}

// It shortens a decision's candidates in the same way, and changes no accepted output or reason.
pub proof fn top_changes_no_answer<T: Key + Copy + Owned>(
  examples: [Example<List<T>>],
  input: [T],
  settings: Settings,
  max_solutions: Size?,
  max_votes: Size?,
  top: CandidateCount,
) {
  claim if decide(examples, input, settings, max_solutions, max_votes) returns whole
      and decide(examples, input, settings, max_solutions, max_votes, top) returns short {
    short.answer == whole.answer and are_top_of(short.candidates, whole.candidates, top)
  }
}

pub data Part { code: Text, size: Int }

// A generic function's claims are only proved for the types that it's used with. This has them
// proved for each kind of symbol that README.md names, for the calls below and all that they call.
pub fn use_each_kind_of_symbol() {
  use_symbol<Char>()
  use_symbol<u8>()
  use_symbol<Int>()
  use_symbol<Text>()
  use_symbol<Part>()
}

fn use_symbol<T: Key + Copy + Owned>() {
  claim succeeds

  // Nothing needs these steps, but they have the laws above proved for T too. Pruning removes
  // all but the first, so put them back afterward.
  proof order_changes_nothing<T>([], [], [], 1, :edits, none, none, none)
  proof order_changes_no_answer<T>([], [], [], Settings {}, none, none)
  proof order_changes_no_total<T>([], [], Settings {}, none, none)
  proof order_changes_no_recommendation<T>([], [], 100, none, none)
  proof recommended_totals_are_assessed<T>([], 100, none, none)
  proof stricter_only_withdraws<T>([], [], Settings {}, Settings {}, none, none)
  proof top_only_shortens<T>([], [], 1, :edits, none, none, 1)
  proof top_changes_no_answer<T>([], [], Settings {}, none, none, 1)
  _ = analogy.predict<T>([], [])
  _ = decide<T>([], [])
  _ = assess<T>([])
  _ = recommend<T>([])
}
