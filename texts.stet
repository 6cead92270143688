// Converts between texts and lists of Chars, for the `_text` twin of each call.

part of analogy

fn as_chars(examples: [Example<Text>]) -> List<Example<List<Char>>> {
  claim result.size == examples.size and every i, example in examples {
    spells(example.input, result[i].input) and spells(example.output, result[i].output)
  }

  examples.map(example => Example<List<Char>> {
    input: example.input.char_list(),
    output: example.output.char_list(),
  })
}

fn text_entry(entry: Entry<List<Char>>) -> Entry<Text> {
  Entry {
    input: Text.from_chars(entry.input),
    verdict: entry.verdict,
    decision: text_decision(entry.decision),
  }
}

fn text_decision(decision: Decision<List<Char>>) -> Decision<Text> {
  claim spells_decision(result, decision)

  Decision {
    answer: match decision.answer {
      :accepted(output) => :accepted(Text.from_chars(output))
      :declined(reason) => :declined(reason)
    },
    candidates: decision.candidates.map(text_candidate),
  }
}

fn text_candidate(candidate: Candidate<List<Char>>) -> Candidate<Text> {
  claim spells(result.output, candidate.output) and spell_votes(result.votes, candidate.votes)

  Candidate {
    output: Text.from_chars(candidate.output),
    rank: candidate.rank,
    votes: candidate.votes.map(text_vote),
  }
}

fn text_vote(vote: Vote<List<Char>>) -> Vote<Text> {
  claim spell_pieces(result.pieces, vote.pieces)

  Vote { example: vote.example, distance: vote.distance, pieces: vote.pieces.map(text_piece) }
}

fn text_piece(piece: Piece<List<Char>>) -> Piece<Text> {
  match piece {
    :carried(x, y) => :carried(Text.from_chars(x), Text.from_chars(y))
    :exchanged(x, y) => :exchanged(Text.from_chars(x), Text.from_chars(y))
  }
}

// Whether the text has just these Chars. The specs below say the same of each part of an answer.
spec fn spells(text: Str, chars: [Char]) -> Bool {
  utf8_chars(text) == chars.map(char => Int(u32(char)))
}

spec fn spell_pieces(texts: [Piece<Text>], pieces: [Piece<List<Char>>]) -> Bool {
  texts.size == pieces.size and every i, text in texts { spells_piece(text, pieces[i]) }
}

spec fn spells_piece(text: Piece<Text>, piece: Piece<List<Char>>) -> Bool {
  match (text, piece) {
    (:carried(a, b), :carried(x, y)) | (:exchanged(a, b), :exchanged(x, y)) =>
      spells(a, x) and spells(b, y)
    else => false
  }
}

spec fn spell_votes(texts: [Vote<Text>], votes: [Vote<List<Char>>]) -> Bool {
  texts.size == votes.size and every i, text in texts {
    text.example == votes[i].example
      and text.distance == votes[i].distance
      and spell_pieces(text.pieces, votes[i].pieces)
  }
}

spec fn spell_candidates(texts: [Candidate<Text>], candidates: [Candidate<List<Char>>]) -> Bool {
  texts.size == candidates.size and every i, text in texts {
    spells(text.output, candidates[i].output)
      and text.rank == candidates[i].rank
      and spell_votes(text.votes, candidates[i].votes)
  }
}

spec fn spells_decision(text: Decision<Text>, decision: Decision<List<Char>>) -> Bool {
  spell_candidates(text.candidates, decision.candidates) and match (text.answer, decision.answer) {
    (:accepted(word), :accepted(chars)) => spells(word, chars)
    (:declined(reason), :declined(expected)) => reason == expected
    else => false
  }
}

spec fn spells_entry(text: Entry<Text>, entry: Entry<List<Char>>) -> Bool {
  spells(text.input, entry.input)
    and text.verdict == entry.verdict
    and spells_decision(text.decision, entry.decision)
}

spec fn has_huge_text(examples: [Example<Text>]) -> Bool {
  any example in examples {
    is_huge(utf8_chars(example.input)) or is_huge(utf8_chars(example.output))
  }
}
