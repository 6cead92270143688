test "pieces rebuild each of the four sequences" {
  pieces: List<Piece<List<Int>>> = [:carried([1, 2], [3]), :exchanged([4], [5, 6])]
  expect rebuild(pieces, :first) == [1, 2, 4]
  expect rebuild(pieces, :second) == [1, 2, 5, 6]
  expect rebuild(pieces, :third) == [3, 4]
  expect rebuild(pieces, :fourth) == [3, 5, 6]
}

test "no pieces make four empty sequences" {
  expect rebuild(List<Piece<List<Int>>>(), each(Term.all)).is_empty()
}

test "the check accepts just the sequence that the pieces rebuild" {
  pieces: List<Piece<List<Int>>> = [:carried([1, 2], [3]), :exchanged([4], [5, 6])]
  (term, rebuilt) = (each(Term.all), each(Term.all))
  expect is_made_of(rebuild(pieces, rebuilt), pieces, term) == (term == rebuilt)

  wrong: List<List<Int>> = [[], [2, 4], [1, 2], [0, 1, 2, 4], [1, 2, 4, 0], [0, 2, 4], [1, 2, 0]]
  for sequence in wrong { expect not is_made_of(sequence, pieces, :first) }
}
