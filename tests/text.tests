// Solves and predicts with texts, as a user of the package would.

import analogy { Example, Piece, Similarity, Term, TooManySolutions, Vote }
import ./stores { store }

fn fourths(first: Str, second: Str, third: Str) -> List<Text> {
  analogy.solve_text(first, second, third).map(solution => solution.fourth).sorted()
}

expect fourths("walk", "walked", "talk") == ["talked"]
expect fourths("do", "undo", "tie") == ["untie"]
expect fourths("reader", "unreadable", "doer") == ["undoable"]
expect fourths("kataba", "kutiba", "darasa") == ["darusi", "durasi", "durisa"]
expect fourths("AB-100-S", "AB-100-XL", "CD-275-S") == ["CD-275-XL"]
expect fourths("IMG_0042.raw", "thumb_0042.jpg", "IMG_7310.raw") == ["thumb_7310.jpg"]
expect fourths("go", "went", "walk").is_empty()

test "a character of several bytes is one symbol" {
  // In UTF-8, all of these start with the same byte.
  expect analogy.solve_text("bär", "bör", "mäh")[0].pieces
    == [:carried("b", "m"), :exchanged("ä", "ö"), :carried("r", "h")]
  expect fourths("é", "è", "ĩ").is_empty()
}

test "the options are passed on" {
  expect analogy.solve_text("walk", "walked", "talk", extra_pieces: 1).size == 5
  expect analogy.solve_text("", "a", "b", max_solutions: 1) fails TooManySolutions { limit: 1 }
}

type Short = Text where it.size <= 4
type Pieces = List<(Bool, Short, Short)> where it.size <= 4

fn joined(pieces: [Piece<Text>], term: Term) -> Text {
  var text = ""
  for piece in pieces { text.add(piece.part(term)) }
  text
}

// This reaches longer sequences, and more symbols, than the model can.
test "a proportion that's made from pieces is solved, in no more pieces" (parts: Pieces) {
  pieces = parts.map(((is_carried, x, y)) => if is_carried {
    Piece<Text>.carried(x, y)
  } else {
    Piece<Text>.exchanged(x, y)
  })

  [first, second, third, fourth] = Term.all.map(term => joined(pieces, term)) else panic("4 terms")

  fewest = analogy.solve_text(first, second, third)[0].pieces.size
  expect fewest <= pieces.size

  solutions = analogy.solve_text(first, second, third, extra_pieces: pieces.size - fewest)
  expect solutions.count(solution => solution.fourth == fourth) == 1
  for solution in solutions {
    expect Term.all.map(term => joined(solution.pieces, term))
      == [first, second, third, solution.fourth]
  }
}

const verbs = "walk:walked jump:jumped go:went marry:married hurry:hurried bake:baked"

test "a prediction comes with the analogies behind it" {
  candidates = analogy.predict_text(store(verbs), "carry")
  expect (candidates[0].output, candidates[0].rank) == ("carried", 1)
  expect candidates[0].votes == [
    Vote<Text> {
      example: 3,
      distance: 1,
      pieces: [:carried("marr", "carr"), :exchanged("y", "ied")],
    },
    Vote<Text> {
      example: 4,
      distance: 2,
      pieces: [:carried("hurr", "carr"), :exchanged("y", "ied")],
    },
  ]
}

test "an irregular form that's stored isn't outvoted" {
  expect analogy.predict_text(store(verbs), "go", voters: 6).map(candidate => candidate.output)
    == ["went"]
}

test "nothing is predicted when no example fits" {
  expect analogy.predict_text([], "walk").is_empty()
  expect analogy.predict_text(store("go:went cry:cried"), "walk").is_empty()
}

test "examples that disagree equally tie, until one is stored twice" {
  examples = store("sing:sang ping:pinged ping:pinged")
  tied = analogy.predict_text(examples[..2], "ring")
  expect tied.map(candidate => (candidate.rank, candidate.output)) == [(1, "rang"), (1, "ringed")]

  decided = analogy.predict_text(examples, "ring")
  expect decided.map(candidate => (candidate.rank, candidate.output))
    == [(1, "ringed"), (2, "rang")]
}

test "a prediction's options are passed on" {
  expect analogy.predict_text(store(verbs), "bump", voters: 1).size == 1
  expect analogy.predict_text(store(verbs), "bank", voters: 1, similarity: :ending)[0].output
    == "banked"
  expect analogy.predict_text(store(verbs), "bank", voters: 1, similarity: :beginning)[0].output
    == "bankd"
  expect analogy.predict_text(store(":a"), "b", max_solutions: 1) fails TooManySolutions {
    limit: 1,
  }
}

test "the only example that fits votes, however far away it is" {
  far = "x".repeat(300)
  candidates = analogy.predict_text(store("go:went {far}:{far}s"), "cat", 3, each(Similarity.all))
  expect candidates.map(candidate => candidate.output) == ["cats"]
}

test "a stored input is found at the end of a long list" {
  var examples = List.filled(1000, Example<Text> { input: "do", output: "doed" })
  examples.push(Example { input: "go", output: "went" })
  expect analogy.predict_text(examples, "go").map(candidate => candidate.output) == ["went"]
}

test "ranks go on past a tie" {
  var examples = List<Example<Text>>()
  for (ending, votes) in [("a", 1), ("b", 3), ("c", 2), ("d", 4), ("e", 3)] {
    examples.grow_by(votes, Example { input: "x", output: "x{ending}" })
  }

  expect analogy.predict_text(examples, "y").map(candidate => (candidate.rank, candidate.output))
    == [(1, "yd"), (2, "yb"), (2, "ye"), (4, "yc"), (5, "ya")]
}
