fn vote(pieces: Size, distance: Size) -> Vote<Text> {
  Vote { example: 0, distance, pieces: List.filled(pieces, Piece<Text>.carried("a", "b")) }
}

test "votes count first, then pieces, then distance, and ties share a rank" {
  tally = Map<Text, List<Vote<Text>>>.of_pairs([
    ("more pieces", [vote(3, 1)]),
    ("farther", [vote(2, 5)]),
    ("tied", [vote(2, 4)]),
    ("also tied", [vote(2, 4)]),
    ("more votes", [vote(9, 9), vote(9, 9)]),
  ])

  expect rank(tally).map(candidate => (candidate.rank, candidate.output))
    == [(1, "more votes"), (2, "tied"), (2, "also tied"), (4, "farther"), (5, "more pieces")]
}
