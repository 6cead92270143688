# Reviews

## 2027-01-09, after `top` was added
I found one bug, which is about time, and no wrong answer.

### What I tried
- 64,000 calls of the five text functions, from a separate project, against a model that I wrote from README.md and NOTES.md. They had puzzles built from known pieces, ties, repeated examples, empty texts, accents, emoji, and options from their least to their greatest values. All agreed, and the pieces followed the rules in NOTES.md.
- README.md's examples, which print what they say and can be released from another project. Variants, u32s, optionals, tuples and lists work as symbols.
- Stores of file names, paths, padded codes, UUIDs, MAC addresses and account numbers, with and without limits. I compared times as I changed the length, the alphabet and `extra_pieces`. `tasks.isolated` stopped sequences of 100,000 and of 17 million symbols within about a second.

### Bugs
**1. Recommending for 2,000 ten-letter words takes two minutes if the alphabet is large, as in Chinese.**
- Input: `recommend_text(store)`, built with `stet build`. The store is the first one in bench/main.stet, where each word gets "ed", except that each letter is the Char `0x4E00 + rng.below(3000)`. The seed is still 1.
- Right answer: under 15 seconds. NOTES.md promises that for "stores whose voters have a few solutions each", and README.md repeats it. Here each voter has just one.
- What it did: it took 124 s, against 5.5 s for a to z in the same run. The totals were right.
- Similar stores took 22 s with 300 letters, 117 s with 1,000, and 90 s with 3,000 of which some were far more common than others. Words of just two of the 3,000 letters took 28 s. Neither `max_solutions: 1` nor `max_votes: 100_000` helps.
- Assessing that store with `:ending` and both of those limits took 56 s and 1.9 GB, against 1.4 s for a to z.

### For the owner to decide
These follow the rules as they're written, but could hurt a user.
1. **Should `top: N` ever return more than N?** This is the open question in NOTES.md. With the store abcde:a-b-c-d-e, `top: 1` for "ABCDEFGHIJKL" returns 1,820 candidates. So a caller with room for a few still has to trim the list, which the ticket set out to end.
2. **Should a short input that shares nothing count as close?** Under `:ending` and `:beginning`, a distance is never more than the input's length, so a greatest distance of 2 never declines an input of two symbols. The store and settings under "From a store to a decision" in README.md accept "goped" for "go" and "beped" for "be", though no stored verb ends in either's last letter.
3. **Is it enough that the limits don't bound the time, even for short codes?** README.md only advises `tasks.isolated` for sequences that are longer than words. With its `max_votes: 100_000`, recommending took 114 s for 60 MAC addresses that get colons, which have 12 symbols each. It took 32 s for 60 names like IMG_20240524_115044.jpg that become 2024-05-24 11.50.44.jpg. With no limits, assessing just ten account numbers of 22 symbols that get five spaces ran out of the 4 GB that I allowed it.
4. **Should "Size" warn of more than long runs of one symbol?** A repeated pair is slow too: "x" + "ab" × 500 + "y", the same with 375, and "ab" × 375 took 22 s for one solution. And three unrelated random sequences of 1,000 letters from ACGT ran out of 4 GB with `max_solutions: 1000`, whereas the table's only random row takes 70 ms.
5. **Should an accent stay with its letter?** As README.md warns, bake : baking :: café, with a combining accent, gives "cafinǵ". That was settled in an earlier ticket, and is only here for completeness.
