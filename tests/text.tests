// Solves proportions between texts, as a user of the package would.

import analogy { Piece, Term }

fn fourths(first: Str, second: Str, third: Str) -> List<Text> {
  analogy.solve_text(first, second, third).map(solution => solution.fourth).sorted()
}

expect fourths("walk", "walked", "talk") == ["talked"]
expect fourths("do", "undo", "tie") == ["untie"]
expect fourths("reader", "unreadable", "doer") == ["undoable"]
expect fourths("kataba", "kutiba", "darasa") == ["darusi", "durasi", "durisa"]
expect fourths("AB-100-S", "AB-100-XL", "CD-275-S") == ["CD-275-XL"]
expect fourths("IMG_0042.raw", "thumb_0042.jpg", "IMG_7310.raw") == ["thumb_7310.jpg"]
expect fourths("go", "went", "walk").is_empty()

test "a character of several bytes is one symbol" {
  // In UTF-8, all of these start with the same byte.
  expect analogy.solve_text("bär", "bör", "mäh")[0].pieces
    == [:carried("b", "m"), :exchanged("ä", "ö"), :carried("r", "h")]
  expect fourths("é", "è", "ĩ").is_empty()
}

test "the options are passed on" {
  expect analogy.solve_text("walk", "walked", "talk", extra_pieces: 1).size == 5
  expect analogy.solve_text("", "a", "b", max_solutions: 1) fails analogy.TooManySolutions {
    limit: 1,
  }
}

type Short = Text where it.size <= 4
type Pieces = List<(Bool, Short, Short)> where it.size <= 4

fn joined(pieces: [Piece<Text>], term: Term) -> Text {
  var text = ""
  for piece in pieces { text.add(piece.part(term)) }
  text
}

// This reaches longer sequences, and more symbols, than the model can.
test "a proportion that's made from pieces is solved, in no more pieces" (parts: Pieces) {
  pieces = parts.map(((is_carried, x, y)) => if is_carried {
    Piece<Text>.carried(x, y)
  } else {
    Piece<Text>.exchanged(x, y)
  })

  [first, second, third, fourth] = Term.all.map(term => joined(pieces, term)) else panic("4 terms")

  fewest = analogy.solve_text(first, second, third)[0].pieces.size
  expect fewest <= pieces.size

  solutions = analogy.solve_text(first, second, third, extra_pieces: pieces.size - fewest)
  expect solutions.count(solution => solution.fourth == fourth) == 1
  for solution in solutions {
    expect Term.all.map(term => joined(solution.pieces, term))
      == [first, second, third, solution.fourth]
  }
}
