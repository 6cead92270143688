test "pieces rebuild each of the four sequences" {
  pieces: List<Piece<List<Int>>> = [:carried([1, 2], [3]), :exchanged([4], [5, 6])]
  expect rebuild(pieces, :first) == [1, 2, 4]
  expect rebuild(pieces, :second) == [1, 2, 5, 6]
  expect rebuild(pieces, :third) == [3, 4]
  expect rebuild(pieces, :fourth) == [3, 5, 6]
}

test "no pieces make four empty sequences" {
  expect rebuild(List<Piece<List<Int>>>(), each(Term.all)).is_empty()
}
