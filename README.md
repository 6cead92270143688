# analogy
A Stet package that solves puzzles of the form "walk is to walked as talk is to what?", over any symbols, and predicts new forms from the closest stored examples. It can decline a doubtful prediction, and find the settings that suit your examples.

Add it to your project with `stet add PATH_TO_THIS_FOLDER local/analogy`. demo/main.stet is a program that uses it.

```stet
import local/analogy { Example }

fn main() {
  for solution in analogy.solve_text("walk", "walked", "talk", max_solutions: 1000) {
    Console.print(solution.fourth)  // talked
  }

  verbs: List<Example<Text>> = [
    Example { input: "marry", output: "married" },
    Example { input: "hurry", output: "hurried" },
    Example { input: "jump", output: "jumped" },
  ]

  candidates = analogy.predict_text(
    verbs, "carry", similarity: :ending, max_solutions: 100, max_votes: 100_000,
  )
  for candidate in candidates {
    like = candidate.votes.map(vote => verbs[vote.example].input).join(" and ")
    Console.print("{candidate.rank}. {candidate.output}, like {like}")
    // 1. carried, like marry and hurry
    // 2. carryed, like jump
  }

  // Symbols can also be numbers, words or records.
  Console.print("{analogy.solve([1, 2], [1, 2, 0], [7, 8])[0].fourth}")  // [7, 8, 0]

  for solution in analogy.solve(words("the cat runs"), words("the cat ran"), words("a dog runs")) {
    Console.print(solution.fourth.join(" "))  // a dog ran
  }
}

// `.words()` gives Strs, which borrow from the sentence, so each is copied to a Text.
fn words(sentence: Str) -> List<Text> { sentence.words().map(word => copy word) }
```

A symbol's type has to be `Key + Copy + Owned`: it can be a Map's key, it can be copied, and it borrows nothing. Integers, Char and Text are accepted, and so are lists, tuples, variants and records of those. Floats aren't, and nor are Str, slices or anything that holds one, so copy those to a Text or a List first.

`solve`, `predict`, `decide`, `assess` and `recommend` take lists of symbols. Each has a twin for texts, such as `solve_text`, where each Unicode code point is a symbol, and neither case nor accents are normalized. So a combining accent is its own symbol, and an answer can move it to another letter. To avoid that, normalize your texts, or pass lists of whole letters.

## Solving
Four sequences are in proportion if they can be cut into aligned pieces, each of one of two kinds. A piece may be empty in some of the sequences. `piece.part(:third)` returns what it holds of the third, and so on.

| Piece | first | second | third | fourth |
|-|-|-|-|-|
| `:carried("walk", "talk")` | walk | walk | talk | talk |
| `:exchanged("", "ed")` | | ed | | ed |

`solve(first, second, third)` returns every `Solution { fourth, pieces }` that has the fewest pieces, or an empty list if nothing fits. Each fourth sequence comes once, with one of its shortest cuttings. The order of tied solutions means nothing.

| Option | Default | What it does |
|-|-|-|
| `extra_pieces` | 0 | Also returns the solutions that need up to this many more pieces, after the better ones. |
| `max_solutions` | no limit | Fails with `TooManySolutions` if there are more than this. It never returns just some. |

## Predicting
`predict(examples, input)` takes a list of `Example { input, output }`. The closest examples that fit the input each solve "its input is to its output as the new input is to what?", and give one vote to each best solution. Examples that are as close as the last voter vote too. If some examples have the very input, only they vote.

It returns every `Candidate { output, rank, votes }`, best first, or an empty list if no example fits. More votes are better. With equal votes, the candidate whose closest vote is closer is better, and then the one with an analogy in fewer pieces. Tied candidates share a rank, so look at all that have rank 1. Each `Vote { example, distance, pieces }` has its example's position in your list, and the analogy.

**Several far voters can still outvote a close one.** With put:put and walk:walked, "talk" gives "talked" first. With cut:cut as well, it gives "talk" first, by two votes to one. Fewer `voters` make that less likely, and in deciding, `greatest_distance` declines a leader whose votes are all far.

| Option | Default | What it does |
|-|-|-|
| `voters` | 3 | How many examples vote, not counting ties. |
| `similarity` | `:edits` | What closest means. `:edits` is the edit distance. `:ending` is the longest shared ending, which suits suffixes, and `:beginning` the longest shared start. |
| `max_solutions` | no limit | As above, for each example that votes. |
| `max_votes` | no limit | Fails with `TooManyVotes` if the candidates would have more votes than this in all. Every example can tie and vote, so this is what limits the answer's size. |
| `top` | all | Returns just this many of the best candidates, and any that tie with the last of them. It's at least 1. |

### Just the best few
With the verbs of the first example:

```stet
for candidate in analogy.predict_text(verbs, "carry", top: 1) {
  Console.print(candidate.output)  // carried, and not carryed
}
```

`top` only shortens the list. The same examples vote, each candidate keeps its rank and votes, and the limits still count the whole prediction.

**A tie is never split, so you can get more than you asked for.** You get the candidates whose rank is at most `top`. If the ranks are 1, 2, 2 and 4, then `top: 2` gives three. A tie can be large, as when dashes could go in many places. If you have room for no more than 5, show `candidates.first_items(5)`, but know that the order within a tie means nothing.

## From a store to a decision
A bad guess looks just like a good one. So let `recommend` find the settings that suit your store, and pass them to `decide`, which declines what's doubtful.

```stet
pairs = [
  ("carry", "carried"),
  ("try", "tried"),
  ("play", "played"),
  ("stop", "stopped"),
  ("shop", "shopped"),
]
verbs = pairs.map(((input, output)) => Example<Text> { input, output })

// At most 10% of the accepted answers may be wrong.
recommended = analogy.recommend_text(verbs, ceiling: 10, max_solutions: 100, max_votes: 100_000)
[best, ..] = recommended else {
  Console.print("no settings are good enough")
  return
}

// It chose the ending, 1 voter and a greatest distance of 2.
Console.print("{best.totals.right} right, {best.totals.wrong} wrong")  // 3 right, 0 wrong

for verb in ["hop", "jump"] {
  decision = analogy.decide_text(verbs, verb, best.settings, max_solutions: 100, max_votes: 100_000)
  match decision.answer {
    :accepted(past) => Console.print("{verb}: {past}")           // hop: hopped
    :declined(reason) => Console.print("{verb}: {reason.name}")  // jump: too_far
  }
}
```

**New inputs may do worse than the totals suggest.** The settings were picked because they did best on this very store, which can be luck, above all in a small one. New inputs may also be less like the stored ones than those are like each other. So the ceiling is no promise about them: the settings above got none wrong, and yet accept "toied" for "toy".

`decide`, `assess` and `recommend` all take `max_solutions` and `max_votes`, which apply to each prediction separately. Passing one declines that input, and doesn't fail the call. Set both, as here, and see "Size" for what they save and cost.

### Deciding
`decide(examples, input, settings)` predicts as `predict` does, and returns a `Decision { answer, candidates }`. The answer is `:accepted(output)`, which is the only candidate of rank 1, or `:declined(reason)`. The candidates are those of the prediction, or none if it was over a limit. `decide` also takes `top`, which shortens them in the same way and never changes the answer. It isn't one of the settings.

| Field of `Settings` | Default | What it does |
|-|-|-|
| `similarity`, `voters` | `:edits`, 3 | As in predicting. |
| `least_share` | 0 | The percentage of the examples that voted, from 0 to 100, that must back the leader. A voter that backs several candidates counts once. It's never rounded, so two of three is enough for 66 and not for 67. |
| `greatest_distance` | none | How far away the leader's closest vote may be. |

The reason is the first of these that applies:
1. `:over_limit`: the prediction passes `max_solutions` or `max_votes`.
2. `:nothing_fits`: there's no candidate.
3. `:tied`: several candidates have rank 1.
4. `:too_far`: the leader's closest vote is beyond `greatest_distance`.
5. `:too_little_agreement`: its share is below `least_share`.

### Assessing
`assess(examples, settings)` takes each different stored input, hides every example that has it, and decides from the rest. It returns an `Assessment { totals, entries }`, with an `Entry { input, verdict, decision }` for each input, in order of first appearance. The verdict is `:right` if the accepted output is any of those stored for the input, `:wrong` if it's another, and otherwise `:declined`. `Totals { right, wrong, declined }` counts them. Votes give positions in your whole list.

### Recommending
`recommend(examples, ceiling)` assesses 81 settings, in this order, with the last varying fastest.

| Field | Values |
|-|-|
| `similarity` | `:edits`, `:ending`, `:beginning` |
| `voters` | 1, 3, 5 |
| `least_share` | 0, 70, 100 |
| `greatest_distance` | none, 2, 1 |

Settings qualify if they get at least one right, and at most `ceiling` percent of their accepted answers are wrong, without rounding. The ceiling is from 0 to 100, and 100 by default. The best have the most right, and then the fewest wrong. It returns a `Recommendation { settings, totals }` for each of the best, in the order above, or an empty list if none qualifies.

## Size
The package suits short sequences, such as words, codes and names. Its memory grows with the square of their length times the number of pieces, and usually so does its time. Each solution adds to both, and ties can be very many: four dashes go among 32 unrelated symbols in 58,905 ways. Where the sequences share a long run, such as padding, the time for each solution can grow with the cube of the length.

| On one machine | Took |
|-|-|
| Random sequences of 1,000 symbols, in three pieces | 70 ms |
| Those 58,905 ties | 170 ms |
| A prediction from 100,000 ten-letter examples | 25 ms, or 700 ms when all of them tied and voted |
| One solution, in a run of 250 zeros | 0.3 s, or 45 s with 1,000 zeros |
| Such a run with ties as well, and `max_solutions: 1000` | 5 s with 80 zeros, and 2 minutes with 240 |

Deciding takes as long as predicting. Assessing and recommending compare every input with every example, so their time grows with the square of the store, and with the number of votes. These were measured with `stet build` on a machine that takes about twice as long for the table above. `stet run` doesn't optimize, and takes over twice as long.

| For 2,000 random ten-letter words from a to z | Assessing | Recommending |
|-|-|-|
| Each gets "ed" | 1 to 2 s | 1 to 2 s |
| The outputs are unrelated, so little fits | 1 s | 2 s |
| Each gets a dash in the middle, so a voter has up to 11 solutions | 2 to 3 s | 3 s |
| Each gets two dashes, so a voter has up to 66 | 8 s | 50 s, or 1 to 2 s with `max_solutions: 10` |

An assessment keeps every entry's votes, which took 1.8 GB in that last row. `max_votes` limits each entry, and not their sum.

In a large alphabet, most words share nothing, so the whole store often ties and votes. Recommending has a quick way with voters that have few solutions. Assessing doesn't, since it returns every vote.

| For 2,000 random words of ten Chinese characters | Assessing | Recommending |
|-|-|-|
| From 3,000 characters, and each gets "ed" | 3 s | 3 to 5 s |
| The same from 20,000 | 49 s | 4 to 5 s |
| From 3,000, and a letter changes that's in each word three times, so a voter has 3 solutions | 12 s | 9 s |
| From 3,000, and each gets a dash in the middle, so a voter has 11 | 9 s | 32 s |

**For a store, set both `max_solutions` and `max_votes`.** Short codes, or one stray example, can give each voter thousands of solutions, and a limit on votes alone lets every prediction work through 100,000 of them.

| Recommending with `max_votes: 100_000` | Alone | With `max_solutions: 100` too |
|-|-|-|
| 60 MAC addresses that get colons | 39 s | 0.1 s |
| 2,000 words from a to z that get "ed", with one output replaced by 300 random letters | 73 s | 1.5 s |

That has a cost. An input that's over a limit is declined, even if just one of its voters has too many solutions, so a tight limit loses right answers. In the second row, the best settings got 1,997 right without the limit on solutions, and 1,995 with it. A limit that's below what most voters need declines most inputs. So assess your store, and count the entries that are declined as `:over_limit`.

For input that you don't control, limit the length, and set `max_solutions` to solve and both options for the other calls. **Those options limit the answer's size, and not the time.** So unless the sequences are as short as words, also give the call limits of its own. In a native program, it then fails with a `tasks.StopReport` if it passes one.

```stet
limits = tasks.Limits { cpu: :total(1s), memory: 256 << 20 }
solutions = tasks.isolated(limits: limits, () => analogy.solve_text(a, b, c, max_solutions: 1000))
```

**Those limits don't work in JavaScript or Wasm, which is what a web page uses.** There Stet either refuses that code, or runs the call to its end with no limit, however long it takes. So have a native server make the call, or run it in a worker, and end the worker when the time is up. A JavaScript host does that with a timer and `terminate()`. In a Stet page, `import worker` and race it against a sleep:

```stet
// This is none if the time runs out, which also ends the worker. A worker can't pass a failure on,
// so here too many solutions give an empty list.
solutions = await race(
  () => await worker.run(() => analogy.solve_text(a, b, c, max_solutions: 1000) catch _ { [] }),
  () => {
    await sleep(1s)
    none
  },
)
```

Nothing limits a worker's memory, so still limit the length. In JavaScript, even 50 symbols can take 2 seconds.

## What's proved
These hold for sequences of any length and stores of any size, if the symbols are of a kind that's listed under "Where the proofs stop". A call that passes one of your limits fails or declines, so the rules about its answer don't apply. The claims are at the top of each function in solving.stet, predicting.stet, deciding.stet, assessing.stet and recommending.stet, apart from those that compare calls, which are in proved.stet.

Of `solve`:
- Every solution's pieces rebuild all four sequences, so no answer is invented. For every symbol, its count in the first and fourth sequences equals its count in the second and third.
- There's an answer whenever a proportion fits.
- The solutions are exactly those that need the fewest pieces, or up to `extra_pieces` more. Each comes once, in as few pieces as it can, and none comes before one with fewer.
- It fails exactly when there are more solutions than `max_solutions`, and the failure names that limit.

Of `predict`, without `top`:
- The examples that vote are exactly those that "Predicting" describes. Each gives one vote to each of its best solutions, and there are no other votes.
- A vote's pieces rebuild its example, the input and the candidate, and their symbols' counts balance as in `solve`.
- A vote's distance is the edit distance, or under `:ending` and `:beginning`, the number of the input's symbols outside the shared part. So there, a short input is close even to an example that it shares nothing with. A candidate's votes come closest first.
- There's a candidate whenever an example fits. Each comes once, and has a vote.
- A candidate's rank is one more than the number of better ones, by votes, then distance, then pieces, and none comes before a better one. So of two with equal votes, the one with the closer vote ranks higher.
- An input that's stored gets all the outputs that are stored for it, and no others.
- The order of the examples changes no candidate, count of votes or rank.
- It fails exactly when an example that votes has more best solutions than `max_solutions`, or there would be more votes in all than `max_votes`. The failure names a limit that was passed.

Of `decide`, without `top`:
- Its candidates are just those of `predict`. It declines as over a limit, with no candidates, exactly when `predict` would fail.
- Otherwise it gives the first reason that applies, and accepts if none does. What it accepts is the only candidate of rank 1.
- A higher least share or a smaller greatest distance can withdraw an answer, but never changes it or accepts one that was declined.
- The order of the examples changes no accepted output or reason, nor whether a limit is passed.

Of `top`, in `predict` and `decide`:
- The shorter list is the start of the whole one, with the same ranks and votes. It has just the first `top` candidates and those that tie with the last of them, or all if there are fewer.
- It changes no accepted output or reason, nor whether or how a prediction fails.
- The order of the examples doesn't change which candidates a prediction keeps.

Of `assess`:
- There's one entry for each different input, in order of first appearance.
- An entry's decision is just what `decide` gives without that input's examples, except that each vote gives its example's position in the whole list. So an input's own examples never vote on it.
- Each verdict is as "Assessing" describes, and the totals count them. The order of the examples changes no total.

Of `recommend`:
- It returns exactly the best of the 81 settings that qualify, in their order, each with the totals that `assess` gives it.
- The order of the examples changes nothing in its answer.

Of the `_text` twins:
- They give just what the calls for lists give for the texts' code points, in every field, and fail just when those do.

Of every call:
- Given enough time and memory, it ends, and doesn't panic unless a sequence has over 16 million symbols.

### Where the proofs stop
- They cover five kinds of symbol: Char (which the `_text` twins use), u8, Int, Text and one sample record of a Text and an Int. The same code runs for any other kind, such as a record of your own, but nothing here proves it. For those, it's still checked on every call that the pieces rebuild the sequences.
- They say nothing of time or memory. A call can take minutes on short codes, or fill the memory on sequences of 1,000 symbols. "Size" shows how to limit both.
- They rest on definitions that are written apart from the code, and that a reviewer should read: a proportion in proportion.stet, the distances in similarity.stet, who votes in electorate.stet and outcome.stet, what's better and what `top` keeps in ranking.stet, the reasons in question.stet, verdicts and totals in trial.stet, and the best settings in merit.stet. walk.stet and proofs/ only hold the reasoning.

## What's only tested
- The defaults of the options and the settings.
- That recommending for 2,000 ten-letter words takes under 15 seconds, in any alphabet, if their voters have a few solutions each. test/speed.sh and test/alphabets.sh check that for stores whose voters have one, and slow/alphabets.sh does so for alphabets of up to 20,000. The other times under "Size" were measured by hand.
- That the first example runs as it's shown, which test/readme.sh checks.
- Which of a solution's shortest cuttings is returned, such as that walk to walked reads as adding "ed".
- That a limit stops the search early, before it holds all the ties.
- The wording of the failures, and `piece.part` on texts.

The tests also check the definitions, by comparing the package with slow models that share no code with it. They cover every triple of up to three symbols from two, generated words of up to 24 symbols, and stores of up to 100 examples. test/large.stet runs the sizes in the first table under "Size" that take about a second or less, and stops the slowest as shown there.
