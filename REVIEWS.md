# Reviews

## 2027-01-09, after `top` was added
I found one bug, which is about time, and no wrong answer.

### What I tried
- 64,000 calls of the five text functions, from a separate project, against a model that I wrote from README.md and NOTES.md. They had puzzles built from known pieces, ties, repeated examples, empty texts, accents, emoji, and options from their least to their greatest values. All agreed, and the pieces followed the rules in NOTES.md.
- README.md's examples, which print what they say and can be released from another project. Variants, u32s, optionals, tuples and lists work as symbols.
- Stores of file names, paths, padded codes, UUIDs, MAC addresses and account numbers, with and without limits. I compared times as I changed the length, the alphabet and `extra_pieces`. `tasks.isolated` stopped sequences of 100,000 and of 17 million symbols within about a second.

### Bugs
**1. Recommending for 2,000 ten-letter words takes two minutes if the alphabet is large, as in Chinese.**
- Input: `recommend_text(store)`, built with `stet build`. The store is the first one in bench/main.stet, where each word gets "ed", except that each letter is the Char `0x4E00 + rng.below(3000)`. The seed is still 1.
- Right answer: under 15 seconds. NOTES.md promises that for "stores whose voters have a few solutions each", and README.md repeats it. Here each voter has just one.
- What it did: it took 124 s, against 5.5 s for a to z in the same run. The totals were right.
- Similar stores took 22 s with 300 letters, 117 s with 1,000, and 90 s with 3,000 of which some were far more common than others. Words of just two of the 3,000 letters took 28 s. Neither `max_solutions: 1` nor `max_votes: 100_000` helps.
- Assessing that store with `:ending` and both of those limits took 56 s and 1.9 GB, against 1.4 s for a to z.

### For the owner to decide
These follow the rules as they're written, but could hurt a user.
1. **Should `top: N` ever return more than N?** This is the open question in NOTES.md. With the store abcde:a-b-c-d-e, `top: 1` for "ABCDEFGHIJKL" returns 1,820 candidates. So a caller with room for a few still has to trim the list, which the ticket set out to end.
2. **Should a short input that shares nothing count as close?** Under `:ending` and `:beginning`, a distance is never more than the input's length, so a greatest distance of 2 never declines an input of two symbols. The store and settings under "From a store to a decision" in README.md accept "goped" for "go" and "beped" for "be", though no stored verb ends in either's last letter.
3. **Is it enough that the limits don't bound the time, even for short codes?** README.md only advises `tasks.isolated` for sequences that are longer than words. With its `max_votes: 100_000`, recommending took 114 s for 60 MAC addresses that get colons, which have 12 symbols each. It took 32 s for 60 names like IMG_20240524_115044.jpg that become 2024-05-24 11.50.44.jpg. With no limits, assessing just ten account numbers of 22 symbols that get five spaces ran out of the 4 GB that I allowed it.
4. **Should "Size" warn of more than long runs of one symbol?** A repeated pair is slow too: "x" + "ab" × 500 + "y", the same with 375, and "ab" × 375 took 22 s for one solution. And three unrelated random sequences of 1,000 letters from ACGT ran out of 4 GB with `max_solutions: 1000`, whereas the table's only random row takes 70 ms.
5. **Should an accent stay with its letter?** As README.md warns, bake : baking :: café, with a combining accent, gives "cafinǵ". That was settled in an earlier ticket, and is only here for completeness.

## 2027-01-09, a second look at the same code
I found no wrong answer and no panic. Two promises in README.md don't always hold. The code hasn't changed, so the bug and the questions above are still open.

### What I tried
- The package inside other projects: `stet prove deps`, a release for Python and one for JavaScript with a record of my own as the symbol, and calls on several cores at once. Settings and examples survive being saved as JSON, and settings that are out of range are refused when they're read.
- 2,000 puzzles built from known pieces, of up to 56 symbols, natively and as JavaScript. Each gave its known answer, and the same best answers with the second and third swapped. A puzzle of 150 pairs of alternating pieces was right too.
- Bools, durations, empty records, trees and Frozen values as symbols, and texts with NUL, a byte order mark and U+10FFFF.
- One or two sequences of a million symbols with a short first, and `extra_pieces` up to 2^50. Those took under 5 s.
- Recommending for 24 more stores of 2,000 ten-symbol inputs, such as URLs as outputs, shared stems, DNA, serial numbers and many repeats. Each took under 9 s. Then I spoiled one row of a good store, in several ways.
- Which plainly wrong outputs `decide` accepts, for verbs and for dates.

### Bugs
**1. In a JavaScript build, README.md's way to limit untrusted input limits nothing.**
- Input: the `tasks.isolated` example at the end of "Size", with its limit of 1 s, run by `stet test --js`. The texts are "a" + 600 zeros + "c", "a" + 450 zeros + "c", and 450 zeros.
- Right answer: README.md says that the call "fails with a `tasks.StopReport`" if it passes a limit, and names no exception. It's the only protection that it offers against a slow call.
- What it did: it ran for about 70 s, and returned its solution. `stet check` gave no warning. A native build stopped after 1.0 s. `stet doc TASKS.limits` says that JavaScript takes no limits, but someone who copies the example into a web page isn't told.

**2. A sentence's words are refused as symbols, unless they're copied first.** This one is small.
- Input: `analogy.solve(a, b, c)`, where `a` is `"the cat runs".words().list()`, and `b` and `c` are made in the same way.
- Right answer: it compiles. README.md says that symbols "can be of any type that can be a Map's key, such as numbers, words or records", and these words are of type Str, which can be one.
- What it did: the compiler refused it, since Str isn't Owned.

### For the owner to decide
These follow the rules as they're written, but could hurt a user.
1. **Should a far example that changes nothing beat a close one?** With put:put and walk:walked, `decide` accepts "talk" for "talk", though walk is at distance 1 and put at 4. With sheep:sheep, cat:cats and man:men, it accepts "hat" for "hat". Such an example fits every input in one piece, and pieces count before distance, so it wins every tie of votes.
2. **Should README.md warn that the fewest pieces can be wrong when all the voters agree?** Store the 31 days of May, as 20240501.jpg:2024-05-01.jpg and so on. Even with a least share of 100 and a greatest distance of 1, `decide` accepts "202406-05-.jpg" for 20240605.jpg. Assessing those settings gives no hint, with 31 right and none wrong. With only 2, 11 and 24 May stored, the right name isn't even a candidate.
3. **Should README.md's example just take the first recommendation?** Tied settings can act very differently on new inputs. For such names from January to June, 43 settings tie at 182 right and none wrong. On July to December, the first got 116 right and 5 wrong, such as "20241-01-0.jpg" for 20241010.jpg, and the last declined all 184.
4. **Should README.md advise `max_solutions` for stores too?** One stray row can cost minutes. In the first store of bench/main.stet, I replaced one output with random letters, and recommended with README.md's `max_votes: 100_000`. It took 34 s with 200 letters, 79 s with 300 and 214 s with 1,000, against 5 s without that row. That voter has many solutions, so the 15 seconds don't apply. With `max_solutions: 10`, even 5,000 letters took 5 s, but "Size" only advises that option for solving.
5. **Should a share count the examples that don't fit?** With sing:sang, go:went, be:was and eat:ate, a least share of 100 and 5 voters accept "fash" for "fish". Only one example fits, and one of one is 100%. No setting asks for a least number of votes.
