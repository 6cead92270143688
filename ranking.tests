fn vote(pieces: Size, distance: Size) -> Vote<Text> {
  Vote { example: 0, distance, pieces: List.filled(pieces, Piece<Text>.carried("a", "b")) }
}

test "votes count first, then distance, then pieces, and ties share a rank" {
  tally = Map<Text, List<Vote<Text>>>.of_pairs([
    ("farther", [vote(1, 5)]),
    ("more pieces", [vote(3, 4)]),
    ("tied", [vote(2, 4)]),
    ("also tied", [vote(2, 4)]),
    ("more votes", [vote(9, 9), vote(9, 9)]),
  ])

  expect rank(tally).map(candidate => (candidate.rank, candidate.output))
    == [(1, "more votes"), (2, "tied"), (2, "also tied"), (4, "more pieces"), (5, "farther")]
}

test "the fewest pieces needn't be those of the closest vote" {
  tally = Map<Text, List<Vote<Text>>>.of_pairs([
    ("even", [vote(2, 1), vote(2, 1)]),
    ("simplest", [vote(3, 1), vote(1, 9)]),
  ])

  expect rank(tally).map(candidate => (candidate.rank, candidate.output))
    == [(1, "simplest"), (2, "even")]
}
