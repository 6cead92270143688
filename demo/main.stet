// Solves a few puzzles, predicts past tenses from examples, and then declines a doubtful one.
import analogy { Example, Piece, Term }

// Prints the four sequences above each other, with their pieces lined up.
fn print_pieces(pieces: [Piece<Text>]) {
  widths = pieces.map(piece => Term.all.map(term => piece.part(term).char_count()).max() else 0)
  for term in Term.all {
    cells = List.filled_by(pieces.size, at => pieces[at].part(term).pad_end(widths[at]))
    Console.print("  |{cells.join("|")}|")
  }
}

fn print_puzzle(first: Str, second: Str, third: Str) {
  solutions = analogy.solve_text(first, second, third)
  answers = solutions.map(solution => solution.fourth)
  Console.print(
    "{first} : {second} :: {third} : {if answers.is_empty() { "(nothing fits)" } else { answers.join(" or ") }}"
  )
  if solutions is [only] { print_pieces(only.pieces) }
}

fn print_past_tense(verbs: [Example<Text>], verb: Str) {
  Console.print("{verb}:")
  for candidate in analogy.predict_text(verbs, verb, voters: 2, similarity: :ending) {
    reasons =
      candidate.votes.map(vote => "{verbs[vote.example].input}/{verbs[vote.example].output}")
    Console.print("  {candidate.rank}. {candidate.output}, like {reasons.join(" and ")}")
  }
}

// This follows the first program in README.md, and adds a verb that it gets wrong.
fn print_decisions() {
  pairs = [
    ("carry", "carried"),
    ("try", "tried"),
    ("play", "played"),
    ("stop", "stopped"),
    ("shop", "shopped"),
  ]
  verbs = pairs.map(((input, output)) => Example<Text> { input, output })

  recommended = analogy.recommend_text(verbs, ceiling: 10, max_solutions: 100, max_votes: 100_000)
  [best, ..] = recommended else {
    Console.print("no settings are good enough")
    return
  }

  Console.print("{best.totals.right} right, {best.totals.wrong} wrong")
  for verb in ["hop", "jump", "toy"] {
    decision =
      analogy.decide_text(verbs, verb, best.settings, max_solutions: 100, max_votes: 100_000)
    match decision.answer {
      :accepted(past) => Console.print("{verb}: {past}")
      :declined(reason) => Console.print("{verb}: {reason.name}")
    }
  }
}

fn main() {
  print_puzzle("walk", "walked", "talk")
  print_puzzle("IMG_0042.raw", "thumb_0042.jpg", "IMG_7310.raw")
  print_puzzle("kataba", "kutiba", "darasa")
  print_puzzle("go", "went", "walk")

  pairs = [
    ("marry", "married"),
    ("hurry", "hurried"),
    ("play", "played"),
    ("sing", "sang"),
    ("ping", "pinged"),
    ("go", "went"),
  ]
  verbs = pairs.map(((input, output)) => Example<Text> { input, output })
  for verb in ["carry", "ring", "go"] { print_past_tense(verbs, verb) }

  print_decisions()
}
