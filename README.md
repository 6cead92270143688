# analogy
A Stet package that solves puzzles of the form "walk is to walked as talk is to what?", over any symbols, and predicts new forms from the closest stored examples.

Add it to your project with `stet add PATH_TO_THIS_FOLDER local/analogy`. demo/main.stet is a program that uses it.

```stet
import local/analogy { Example }

fn main() {
  for solution in analogy.solve_text("walk", "walked", "talk", max_solutions: 1000) {
    Console.print(solution.fourth)  // talked
  }

  verbs: List<Example<Text>> = [
    Example { input: "marry", output: "married" },
    Example { input: "hurry", output: "hurried" },
    Example { input: "jump", output: "jumped" },
  ]

  for candidate in analogy.predict_text(verbs, "carry", similarity: :ending, max_solutions: 1000) {
    like = candidate.votes.map(vote => verbs[vote.example].input).join(" and ")
    Console.print("{candidate.rank}. {candidate.output}, like {like}")
    // 1. carried, like marry and hurry
    // 2. carryed, like jump
  }

  // Symbols can be of any type that can be a Map's key, such as numbers, words or records.
  Console.print("{analogy.solve([1, 2], [1, 2, 0], [7, 8])[0].fourth}")  // [7, 8, 0]
}
```

`solve` and `predict` take lists of symbols. `solve_text` and `predict_text` take texts, where each Unicode code point is a symbol, and neither case nor accents are normalized.

## Solving
Four sequences are in proportion if they can be cut into aligned pieces, each of one of two kinds. A piece may be empty in some of the sequences. `piece.part(:third)` returns what it holds of the third, and so on.

| Piece | first | second | third | fourth |
|-|-|-|-|-|
| `:carried("walk", "talk")` | walk | walk | talk | talk |
| `:exchanged("", "ed")` | | ed | | ed |

`solve(first, second, third)` returns every `Solution { fourth, pieces }` that has the fewest pieces, or an empty list if nothing fits. Each fourth sequence comes once, with one of its shortest cuttings. The order of tied solutions means nothing.

| Option | Default | What it does |
|-|-|-|
| `extra_pieces` | 0 | Also returns the solutions that need up to this many more pieces, after the better ones. |
| `max_solutions` | no limit | Fails with `TooManySolutions` if there are more than this. It never returns just some. |

## Predicting
`predict(examples, input)` takes a list of `Example { input, output }`. The closest examples that fit the input each solve "its input is to its output as the new input is to what?", and give one vote to each best solution. Examples that are as close as the last voter vote too. If some examples have the very input, only they vote.

It returns every `Candidate { output, rank, votes }`, best first, or an empty list if no example fits. More votes are better, then an analogy in fewer pieces, and then a closer example. Tied candidates share a rank, so look at all that have rank 1. Each `Vote { example, distance, pieces }` has its example's position in your list, and the analogy.

| Option | Default | What it does |
|-|-|-|
| `voters` | 3 | How many examples vote, not counting ties. |
| `similarity` | `:edits` | What closest means. `:edits` is the edit distance. `:ending` is the longest shared ending, which suits suffixes, and `:beginning` the longest shared start. |
| `max_solutions` | no limit | As above, for each example that votes. |

## Size
The package suits short sequences, such as words, codes and names. Its memory grows with the square of their length times the number of pieces. So does its time, usually, though repetitive sequences can take longer. Each solution adds to both, and ties can be very many: four dashes go among 32 unrelated symbols in 58,905 ways. So for input that you don't control, set `max_solutions` and limit the length.

On one machine, sequences of 1,000 symbols took 70 ms, those 58,905 ties 170 ms, and a prediction from 100,000 ten-letter examples 25 ms, or 700 ms when all of them tied and voted (test/large.stet).

## What's proved
These are about calls of `solve` and `predict` that return. The proofs are checked with Char as the symbol.
- Every solution's pieces rebuild all four sequences, so no answer is invented. This is checked on every call, and what's proved is that no solution gets past the check. A bug in the search would panic.
- For every symbol, its count in a solution's first and fourth sequences equals its count in the second and third. That's proved of any pieces that rebuild them.
- No solution comes before one with fewer pieces.
- Every candidate has a vote, and every vote's pieces rebuild a stored example, the input and the candidate, with the same balance of counts.
- No candidate comes before one with more votes.
- Neither call fails unless you set `max_solutions`.

## What's only tested
- That an answer is found whenever a proportion fits, that no tie is missed or repeated, and that no solution has more pieces than it needs. The tests compare `solve` with a slow model, on every triple of up to three symbols from two, and on generated longer ones.
- The distances, which examples vote, how their votes are counted and the ranks, against a model too, and that the order of the examples changes no count or rank.
- Converting texts to symbols and back, in `solve_text` and `predict_text`.
- That the calls end without a panic.
