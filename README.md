# analogy
A Stet package that solves puzzles of the form "walk is to walked as talk is to what?", over any symbols, and predicts new forms from the closest stored examples.

Add it to your project with `stet add PATH_TO_THIS_FOLDER local/analogy`. demo/main.stet is a program that uses it.

```stet
import local/analogy { Example }

fn main() {
  for solution in analogy.solve_text("walk", "walked", "talk", max_solutions: 1000) {
    Console.print(solution.fourth)  // talked
  }

  verbs: List<Example<Text>> = [
    Example { input: "marry", output: "married" },
    Example { input: "hurry", output: "hurried" },
    Example { input: "jump", output: "jumped" },
  ]

  for candidate in analogy.predict_text(verbs, "carry", similarity: :ending, max_votes: 100_000) {
    like = candidate.votes.map(vote => verbs[vote.example].input).join(" and ")
    Console.print("{candidate.rank}. {candidate.output}, like {like}")
    // 1. carried, like marry and hurry
    // 2. carryed, like jump
  }

  // Symbols can be of any type that can be a Map's key, such as numbers, words or records.
  Console.print("{analogy.solve([1, 2], [1, 2, 0], [7, 8])[0].fourth}")  // [7, 8, 0]
}
```

`solve` and `predict` take lists of symbols. `solve_text` and `predict_text` take texts, where each Unicode code point is a symbol, and neither case nor accents are normalized.

## Solving
Four sequences are in proportion if they can be cut into aligned pieces, each of one of two kinds. A piece may be empty in some of the sequences. `piece.part(:third)` returns what it holds of the third, and so on.

| Piece | first | second | third | fourth |
|-|-|-|-|-|
| `:carried("walk", "talk")` | walk | walk | talk | talk |
| `:exchanged("", "ed")` | | ed | | ed |

`solve(first, second, third)` returns every `Solution { fourth, pieces }` that has the fewest pieces, or an empty list if nothing fits. Each fourth sequence comes once, with one of its shortest cuttings. The order of tied solutions means nothing.

| Option | Default | What it does |
|-|-|-|
| `extra_pieces` | 0 | Also returns the solutions that need up to this many more pieces, after the better ones. |
| `max_solutions` | no limit | Fails with `TooManySolutions` if there are more than this. It never returns just some. |

## Predicting
`predict(examples, input)` takes a list of `Example { input, output }`. The closest examples that fit the input each solve "its input is to its output as the new input is to what?", and give one vote to each best solution. Examples that are as close as the last voter vote too. If some examples have the very input, only they vote.

It returns every `Candidate { output, rank, votes }`, best first, or an empty list if no example fits. More votes are better, then an analogy in fewer pieces, and then a closer example. Tied candidates share a rank, so look at all that have rank 1. Each `Vote { example, distance, pieces }` has its example's position in your list, and the analogy.

| Option | Default | What it does |
|-|-|-|
| `voters` | 3 | How many examples vote, not counting ties. |
| `similarity` | `:edits` | What closest means. `:edits` is the edit distance. `:ending` is the longest shared ending, which suits suffixes, and `:beginning` the longest shared start. |
| `max_solutions` | no limit | As above, for each example that votes. |
| `max_votes` | no limit | Fails with `TooManyVotes` if the candidates would have more votes than this in all. Every example can tie and vote, so this is what limits the answer's size. |

## Size
The package suits short sequences, such as words, codes and names. Its memory grows with the square of their length times the number of pieces, and usually so does its time. Each solution adds to both, and ties can be very many: four dashes go among 32 unrelated symbols in 58,905 ways. Where the sequences share a long run, such as padding, the time for each solution can grow with the cube of the length.

| On one machine | Took |
|-|-|
| Random sequences of 1,000 symbols, in three pieces | 70 ms |
| Those 58,905 ties | 170 ms |
| A prediction from 100,000 ten-letter examples | 25 ms, or 700 ms when all of them tied and voted |
| One solution, in a run of 250 zeros | 0.3 s, or 45 s with 1,000 zeros |
| Such a run with ties as well, and `max_solutions: 1000` | 5 s with 80 zeros, and 2 minutes with 240 |

For input that you don't control, limit the length, and set `max_solutions` to solve or `max_votes` to predict. **Those options limit the answer's size, and not the time.** So unless the sequences are as short as words, also give the call limits of its own. It fails with a `tasks.StopReport` if it passes one.

```stet
limits = tasks.Limits { cpu: :total(1s), memory: 256 << 20 }
solutions = tasks.isolated(limits: limits, () => analogy.solve_text(a, b, c, max_solutions: 1000))
```

## What's proved
These hold for every input, of any length, and for stores of any size. The claims are at the top of each function in analogy.stet, apart from the one on order, which is in proved.stet.

Of `solve`:
- Every solution's pieces rebuild all four sequences, so no answer is invented. For every symbol, its count in the first and fourth sequences equals its count in the second and third.
- There's an answer whenever a proportion fits.
- The solutions are exactly those that need the fewest pieces, or up to `extra_pieces` more. Each comes once, in as few pieces as it can, and none comes before one with fewer.
- It fails exactly when there are more solutions than `max_solutions`, and the failure names that limit.

Of `predict`:
- The examples that vote are exactly those that "Predicting" describes, and each vote's distance is the true one.
- Each of them gives one vote to each of its best solutions, and there are no other votes. A vote's pieces rebuild its example, the input and the candidate, with the same balance of counts. A candidate's votes come closest first.
- There's a candidate whenever an example fits. Each comes once, and has a vote.
- A candidate's rank is one more than the number of better ones, by votes, then pieces, then distance, and none comes before a better one.
- An input that's stored gets all the outputs that are stored for it, and no others.
- The order of the examples changes no candidate, count of votes or rank.
- It fails exactly when an example that votes has more best solutions than `max_solutions`, or there would be more votes in all than `max_votes`. The failure names a limit that was passed.

Of `solve_text` and `predict_text`:
- They give just what `solve` and `predict` give for the texts' code points, in every field, and fail just when those do.

Of all four:
- Every call ends. None panics, unless a sequence has over 16 million symbols and is too long for the tables.

### Where the proofs stop
- They're checked with five kinds of symbol: Char, u8, Int, Text and a record of a Text and an Int. The same code runs for any other kind, but nothing here proves it. For those, it's still checked on every call that the pieces rebuild the sequences.
- They say nothing of time or memory. A call can run out of either, as "Size" explains.
- They rest on definitions that are written apart from the code, and that a reviewer should read: a proportion in proportion.stet, the distances in similarity.stet, who votes in electorate.stet and outcome.stet, and what's better in ranking.stet. walk.stet and proofs/ only hold the reasoning.

## What's only tested
- The options' defaults.
- Which of a solution's shortest cuttings is returned, such as that walk to walked reads as adding "ed".
- That a limit stops the search early, before it holds all the ties.
- That the order of the examples doesn't change whether a prediction passes a limit.
- The wording of the failures, and `piece.part` on texts.

The tests also check the definitions, by comparing the package with slow models that share no code with it. They cover every triple of up to three symbols from two, generated words of up to 24 symbols, and stores of up to 100 examples. test/large.stet runs the sizes under "Size" that take about a second or less, and stops the slowest as shown there.
