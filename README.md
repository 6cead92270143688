# analogy
This Stet package learns from examples how one sequence turns into another. Give it a store of pairs, such as verbs and their past tenses or old and new file names, and it works out the output for a new input, or declines if it's in doubt. It does so by solving puzzles of the form "walk is to walked as talk is to what?", and every answer comes with the analogies behind it. It suits short sequences of any symbols, such as words, codes and names.

## From a store to a decision
A bad guess looks just like a good one. So let `recommend` find the settings that suit your store, and pass them to `decide`, which declines what's doubtful.

In your project, run `stet add PATH_TO_THIS_FOLDER local/analogy`. Then save this program as verbs.stet, and run it with `stet run verbs.stet`.

```stet
import local/analogy { Example }

fn main() {
  verbs: List<Example<Text>> = [
    Example { input: "carry", output: "carried" },
    Example { input: "try", output: "tried" },
    Example { input: "play", output: "played" },
    Example { input: "stop", output: "stopped" },
    Example { input: "shop", output: "shopped" },
  ]

  // At most 10% of the accepted answers may be wrong, when the store is tried on itself.
  recommended = analogy.recommend_text(verbs, ceiling: 10, max_solutions: 100, max_votes: 100_000)
  [best, ..] = recommended else {
    Console.print("no settings are good enough")
    return
  }

  // It chose the ending, 1 voter and a greatest distance of 2.
  Console.print("{best.totals.right} right, {best.totals.wrong} wrong")  // 3 right, 0 wrong

  for verb in ["hop", "jump"] {
    decision =
      analogy.decide_text(verbs, verb, best.settings, max_solutions: 100, max_votes: 100_000)
    match decision.answer {
      :accepted(past) => Console.print("{verb}: {past}")           // hop: hopped
      :declined(reason) => Console.print("{verb}: {reason.name}")  // jump: too_far
    }
  }
}
```

Set both `max_solutions` and `max_votes`, as this program does. "Size" says how to choose them.

For texts and several other kinds of symbol, it's proved that no answer is invented, that no tie is hidden, and that the order of your examples changes no accepted output. Speed and the defaults are only tested, and nothing can prove that an answer is the one that you wanted. Read "Known limits" before you act on an answer unseen. "What's proved" and "What's only tested" have the details.

## Puzzles and predictions
You can also solve a single puzzle, or see every candidate for an input. demo/main.stet is a longer program that does both.

```stet
import local/analogy { Example }

fn main() {
  for solution in analogy.solve_text("walk", "walked", "talk", max_solutions: 1000) {
    Console.print(solution.fourth)  // talked
  }

  verbs: List<Example<Text>> = [
    Example { input: "marry", output: "married" },
    Example { input: "hurry", output: "hurried" },
    Example { input: "jump", output: "jumped" },
  ]

  candidates = analogy.predict_text(
    verbs, "carry", similarity: :ending, max_solutions: 100, max_votes: 100_000,
  )
  for candidate in candidates {
    like = candidate.votes.map(vote => verbs[vote.example].input).join(" and ")
    Console.print("{candidate.rank}. {candidate.output}, like {like}")
    // 1. carried, like marry and hurry
    // 2. carryed, like jump
  }

  // Symbols can also be numbers, words or records.
  Console.print("{analogy.solve([1, 2], [1, 2, 0], [7, 8])[0].fourth}")  // [7, 8, 0]

  for solution in analogy.solve(words("the cat runs"), words("the cat ran"), words("a dog runs")) {
    Console.print(solution.fourth.join(" "))  // a dog ran
  }
}

// `.words()` gives Strs, which borrow from the sentence, so each is copied to a Text.
fn words(sentence: Str) -> List<Text> { sentence.words().map(word => copy word) }
```

## Symbols
A symbol's type has to be `Key + Copy + Owned`: it can be a Map's key, it can be copied, and it borrows nothing. Integers, Char and Text are accepted, and so are lists, tuples, variants and records of those. Floats aren't, and nor are Str, slices or anything that holds one, so copy those to a Text or a List first.

`solve`, `predict`, `decide`, `assess` and `recommend` take lists of symbols. Each has a twin for texts, such as `solve_text`, where each Unicode code point is a symbol, and neither case nor accents are normalized.

## Solving
Four sequences are in proportion if they can be cut into aligned pieces, each of one of two kinds. A piece may be empty in some of the sequences. `piece.part(:third)` returns what it holds of the third, and so on.

| Piece | first | second | third | fourth |
|-|-|-|-|-|
| `:carried("walk", "talk")` | walk | walk | talk | talk |
| `:exchanged("", "ed")` | | ed | | ed |

`solve(first, second, third)` returns every `Solution { fourth, pieces }` that has the fewest pieces, or an empty list if nothing fits. Each fourth sequence comes once, with one of its shortest cuttings. The order of tied solutions means nothing.

| Option | Default | What it does |
|-|-|-|
| `extra_pieces` | 0 | It also returns the solutions that need up to this many more pieces, after the better ones. |
| `max_solutions` | no limit | It fails with `TooManySolutions` if there are more than this. It never returns just some. |

## Predicting
`predict(examples, input)` takes a list of `Example { input, output }`. The closest examples that fit the input each solve "its input is to its output as the new input is to what?", and give one vote to each best solution. Examples that are as close as the last voter vote too. If some examples have the very input, only they vote.

It returns every `Candidate { output, rank, votes }`, best first, or an empty list if no example fits. More votes are better. With equal votes, the candidate whose closest vote is closer is better, and then the one with an analogy in fewer pieces. Tied candidates share a rank, so look at all that have rank 1. Each `Vote { example, distance, pieces }` has its example's position in your list, and the analogy.

| Option | Default | What it does |
|-|-|-|
| `voters` | 3 | This many examples vote, not counting ties. |
| `similarity` | `:edits` | It says what closest means. `:edits` is the edit distance. `:ending` counts the input's symbols that come before the ending that it shares with the example, which suits suffixes. `:beginning` counts those after the shared start. |
| `max_solutions` | no limit | It applies to each example that votes, as in solving. |
| `max_votes` | no limit | It fails with `TooManyVotes` if the candidates would have more votes than this in all. Every example can tie and vote, so this is what limits the answer's size. |
| `top` | all | It returns just this many of the best candidates, and any that tie with the last of them. It's at least 1. |

### Just the best few
This uses the verbs of the program under "Puzzles and predictions".

```stet
for candidate in analogy.predict_text(verbs, "carry", top: 1) {
  Console.print(candidate.output)  // carried, and not carryed
}
```

`top` only shortens the list. The same examples vote, each candidate keeps its rank and votes, and the limits still count the whole prediction.

**A tie is never split, so you can get more than you asked for.** You get the candidates whose rank is at most `top`. If the ranks are 1, 2, 2 and 4, then `top: 2` gives three. A tie can be large, as when dashes could go in many places. If you have room for no more than 5, show `candidates.first_items(5)`, but know that the order within a tie means nothing.

## Deciding
`decide(examples, input, settings)` predicts as `predict` does, and returns a `Decision { answer, candidates }`. The answer is `:accepted(output)`, which is the only candidate of rank 1, or `:declined(reason)`. The candidates are those of the prediction, or none if it was over a limit. `decide` also takes `top`, which shortens them in the same way and never changes the answer. It isn't one of the settings.

`decide`, `assess` and `recommend` all take `max_solutions` and `max_votes`, which apply to each prediction separately. Passing one declines that input, and doesn't fail the call.

| Field of `Settings` | Default | What it does |
|-|-|-|
| `similarity`, `voters` | `:edits`, 3 | They work as in predicting. |
| `least_share` | 0 | This percentage of the examples that voted, from 0 to 100, must back the leader. A voter that backs several candidates counts once. It's never rounded, so two of three is enough for 66 and not for 67. |
| `greatest_distance` | none | The leader's closest vote may be at most this far away. |

The reason is the first of these that applies:
1. `:over_limit`: the prediction passes `max_solutions` or `max_votes`.
2. `:nothing_fits`: there's no candidate.
3. `:tied`: several candidates have rank 1.
4. `:too_far`: the leader's closest vote is beyond `greatest_distance`.
5. `:too_little_agreement`: its share is below `least_share`.

## Assessing
`assess(examples, settings)` takes each different stored input, hides every example that has it, and decides from the rest. It returns an `Assessment { totals, entries }`, with an `Entry { input, verdict, decision }` for each input, in order of first appearance. The verdict is `:right` if the accepted output is any of those stored for the input, `:wrong` if it's another, and otherwise `:declined`. `Totals { right, wrong, declined }` counts them. Votes give positions in your whole list.

## Recommending
`recommend(examples, ceiling)` assesses 81 settings, in this order, with the last varying fastest.

| Field | Values |
|-|-|
| `similarity` | `:edits`, `:ending`, `:beginning` |
| `voters` | 1, 3, 5 |
| `least_share` | 0, 70, 100 |
| `greatest_distance` | none, 2, 1 |

Settings qualify if they get at least one right, and at most `ceiling` percent of their accepted answers are wrong, without rounding. The ceiling is from 0 to 100, and 100 by default. The best have the most right, and then the fewest wrong. It returns a `Recommendation { settings, totals }` for each of the best, in the order above, or an empty list if none qualifies.

## Size
One puzzle's memory grows with the square of its length times the number of pieces, and usually so does its time. Random sequences of 1,000 symbols take 70 ms to solve in three pieces. Each solution adds to both, and ties can be very many: four dashes go among 32 unrelated symbols in 58,905 ways. Predicting or deciding from 100,000 ten-letter examples takes 25 ms, or about a second if they all tie and vote.

Assessing and recommending compare every input with every example, so their time grows with the square of the store, and with the number of votes. The table's times are for `stet build`, since `stet run` doesn't optimize and takes over twice as long. **Its times for assessing are with the default settings,** which are `:edits` and 3 voters. Other settings can cost far more: with `:ending`, assessing the store from 3,000 characters takes 32 s and 1.9 GB.

| For 2,000 random ten-letter words | Assessing | Recommending |
|-|-|-|
| From a to z, and each gets "ed" | 1 to 2 s | 1 to 2 s |
| From a to z, and each gets two dashes, so a voter has up to 66 solutions | 8 s | 50 s |
| From 3,000 Chinese characters, and each gets "ed" | 3 s | 3 to 5 s |
| From 20,000, and each gets "ed" | 49 s | 4 to 5 s |
| From 3,000, and each gets one dash, so a voter has 11 solutions | 9 s | 32 s |

**For a store, set both `max_solutions` and `max_votes`.** Short codes, or one stray example, can give each voter thousands of solutions. With only `max_votes: 100_000`, recommending took 73 s for the first store above once one output was replaced by 300 random letters. With `max_solutions: 100` as well, it took 1.5 s.

A tight limit loses right answers, since an input is declined if just one of its voters has too many solutions. In that store, 1,997 right became 1,995. So assess your store, and count the entries that are declined as `:over_limit`.

For input that you don't control, limit the length, and set `max_solutions` to solve and both options for the other calls. **Those options limit the answer's size, and not the time.** So unless the sequences are as short as words, also give the call limits of its own. In a native program, it then fails with a `tasks.StopReport` if it passes one.

```stet
limits = tasks.Limits { cpu: :total(1s), memory: 256 << 20 }
solutions = tasks.isolated(limits: limits, () => analogy.solve_text(a, b, c, max_solutions: 1000))
```

**Those limits don't work in JavaScript or Wasm, which is what a web page uses.** There Stet either refuses that code, or runs the call to its end with no limit, however long it takes. So have a native server make the call, or run it in a worker, and end the worker when the time is up. A JavaScript host does that with a timer and `terminate()`. In a Stet page, `import worker` and race it against a sleep:

```stet
// This is none if the time runs out, which also ends the worker. A worker can't pass a failure on,
// so here too many solutions give an empty list.
solutions = await race(
  () => await worker.run(() => analogy.solve_text(a, b, c, max_solutions: 1000) catch _ { [] }),
  () => {
    await sleep(1s)
    none
  },
)
```

Nothing limits a worker's memory, so still limit the length. In JavaScript, even 50 symbols can take 2 seconds.

## Known limits
These answers follow the rules, and may still not be what you want.
- **The fewest pieces can be wrong even when every voter agrees.** Store the 31 days of May 2024, as in 20240501.jpg to 2024-05-01.jpg. Even with a least share of 100 and a greatest distance of 1, `decide` accepts "202406-05-.jpg" for "20240605.jpg".
- **Several far voters can outvote a close one.** With put:put and walk:walked, "talk" gives "talked" first. With cut:cut as well, it gives "talk" first, by two votes to one. Fewer `voters` make that less likely, and `greatest_distance` declines a leader whose votes are all far.
- **Under `:ending` and `:beginning`, a greatest distance never declines an input that's no longer than it.** Those distances only count the input's own symbols. So the first program's settings accept "goped" for "go", though no stored verb ends in o.
- **A share counts only the examples that fit, so one alone is 100%.** With sing:sang, go:went, be:was and eat:ate, 5 voters and a least share of 100 accept "fash" for "fish" on one vote.
- **New inputs may do worse than a recommendation's totals suggest.** Its settings did best on this very store, which can be luck, and new inputs may be less like the stored ones than those are like each other. The first program's settings got none wrong, and yet accept "toied" for "toy".
- **Tied recommendations can differ on new inputs.** For file names like those above from January to June 2024, 43 settings tie. On July to December, the first gets 116 right and 5 wrong, and the last declines them all. So try the tied settings on examples that you've held back.
- **A combining accent is its own symbol in a text,** so an answer can move it to another letter. To avoid that, normalize your texts, or pass lists of whole letters.

These inputs are slow or fill the memory, even with the options set.
- **A long run of one symbol is slow,** as in padding, since the time for each solution can grow with the cube of the length. One solution takes 0.3 s in a run of 250 zeros, and 45 s with 1,000. With ties as well, 240 zeros take 2 minutes to reach `max_solutions: 1000`.
- **A repeated pair of symbols is slow, as a run is.** One solution took 22 s in sequences that repeat "ab" up to 500 times.
- **Long unrelated sequences from a small alphabet fill the memory.** Three of 1,000 letters from ACGT run out of 4 GB, even with `max_solutions: 1000`.
- **In a large alphabet, the whole store often ties and votes,** since most words share nothing. Recommending is still quick if each voter has up to three solutions, unless the words have a run of one symbol, where even a run of eight can take over a minute.
- **An assessment keeps every entry's votes,** which took 1.8 GB for the words with two dashes under "Size". `max_votes` limits each entry, and not their sum.

## What's proved
These hold for sequences of any length and stores of any size, if the symbols are of a kind that's listed under "Where the proofs stop". A call that passes one of your limits fails or declines, so the rules about its answer don't apply. The claims are at the top of each function in solving.stet, predicting.stet, deciding.stet, assessing.stet and recommending.stet, apart from those that compare calls, which are in proved.stet.

Of `solve`:
- Every solution's pieces rebuild all four sequences, so no answer is invented. For every symbol, its count in the first and fourth sequences equals its count in the second and third.
- There's an answer whenever a proportion fits.
- The solutions are exactly those that need the fewest pieces, or up to `extra_pieces` more. Each comes once, in as few pieces as it can, and none comes before one with fewer.
- It fails exactly when there are more solutions than `max_solutions`, and the failure names that limit.

Of `predict`, without `top`:
- The examples that vote are exactly those that "Predicting" describes. Each gives one vote to each of its best solutions, and there are no other votes.
- A vote's pieces rebuild its example, the input and the candidate, and their symbols' counts balance as in `solve`.
- A vote's distance is the edit distance, or under `:ending` and `:beginning`, the number of the input's symbols outside the shared part. A candidate's votes come closest first.
- There's a candidate whenever an example fits. Each comes once, and has a vote.
- A candidate's rank is one more than the number of better ones, by votes, then distance, then pieces, and none comes before a better one. So of two with equal votes, the one with the closer vote ranks higher.
- An input that's stored gets all the outputs that are stored for it, and no others.
- The order of the examples changes no candidate, count of votes or rank.
- It fails exactly when an example that votes has more best solutions than `max_solutions`, or there would be more votes in all than `max_votes`. The failure names a limit that was passed.

Of `decide`, without `top`:
- Its candidates are just those of `predict`. It declines as over a limit, with no candidates, exactly when `predict` would fail.
- Otherwise it gives the first reason that applies, and accepts if none does. What it accepts is the only candidate of rank 1.
- A higher least share or a smaller greatest distance can withdraw an answer, but never changes it or accepts one that was declined.
- The order of the examples changes no accepted output or reason, nor whether a limit is passed.

Of `top`, in `predict` and `decide`:
- The shorter list is the start of the whole one, with the same ranks and votes. It has just the first `top` candidates and those that tie with the last of them, or all if there are fewer.
- It changes no accepted output or reason, nor whether or how a prediction fails.
- The order of the examples doesn't change which candidates a prediction keeps.

Of `assess`:
- There's one entry for each different input, in order of first appearance.
- An entry's decision is just what `decide` gives without that input's examples, except that each vote gives its example's position in the whole list. So an input's own examples never vote on it.
- Each verdict is as "Assessing" describes, and the totals count them. The order of the examples changes no total.

Of `recommend`:
- It returns exactly the best of the 81 settings that qualify, in their order, each with the totals that `assess` gives it.
- The order of the examples changes nothing in its answer.

Of the `_text` twins:
- They give just what the calls for lists give for the texts' code points, in every field, and fail just when those do.

Of every call:
- Given enough time and memory, it ends, and doesn't panic unless a sequence has over 16 million symbols.

### Where the proofs stop
- They cover five kinds of symbol: Char (which the `_text` twins use), u8, Int, Text and one sample record of a Text and an Int. The same code runs for any other kind, such as a record of your own, but nothing here proves it. For those, it's still checked on every call that the pieces rebuild the sequences.
- They say nothing of time or memory. A call can take minutes on short codes, or fill the memory on sequences of 1,000 symbols. "Size" shows how to limit both.
- They rest on definitions that are written apart from the code, and that a reviewer should read: a proportion in proportion.stet, the distances in similarity.stet, who votes in electorate.stet and outcome.stet, what's better and what `top` keeps in ranking.stet, the reasons in question.stet, verdicts and totals in trial.stet, and the best settings in merit.stet. walk.stet and proofs/ only hold the reasoning.

## What's only tested
Tests check the following, and no proof does.
- The defaults of the options and the settings.
- That recommending for 2,000 ten-letter words takes under 15 seconds, in any alphabet, if their voters have up to three solutions each and the words have no long run of one symbol. test/speed.sh and test/alphabets.sh check that for stores whose voters have one, and slow/alphabets.sh does so for alphabets of up to 20,000. Stores whose voters have three, and the other times on this page, were measured by hand.
- That the two whole programs on this page run as they're shown, which test/readme.sh checks.
- The doubtful answers under "Known limits", apart from the moved accent.
- Which of a solution's shortest cuttings is returned, such as that walk to walked reads as adding "ed".
- That a limit stops the search early, before it holds all the ties.
- The wording of the failures, and `piece.part` on texts.

The tests also check the definitions, by comparing the package with slow models that share no code with it. They cover every triple of up to three symbols from two, generated words of up to 24 symbols, and stores of up to 100 examples. test/large.stet runs the puzzles and predictions that "Size" speaks of, and the run of 250 zeros, and stops a slow search as "Size" shows.
