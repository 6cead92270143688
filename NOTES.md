# Notes

## Open questions about the spec
- **How many solutions are "a few", in the promise of 15 seconds for recommending?** Here it's up to three or so. It only matters in an alphabet so large that the whole store votes, where each further solution adds about 2.5 seconds. So 2,000 Chinese words that get a dash in the middle, with 11 solutions a voter, take 32 seconds. To cover those, recommending would have to count votes without building them, in code and proofs of its own.

## Rules that must always hold
1. For every symbol, its count in the first and fourth sequences equals its count in the second and third.
2. Every answer comes with pieces that rebuild all four sequences.
3. Among one puzzle's solutions, one with fewer pieces ranks higher. No answer is given more pieces than it needs.
4. Tied answers and tied candidates are all reported, each of them once. If I ask for just the best few, I get all of a tie or none of it.
5. I get no answer when no proportion fits, and I do get one when a proportion does.
6. Every vote comes from one of my examples, by an analogy that I can see, and no closer example that fits is left out. An input that I stored gets only the outputs that I stored for it.
7. The order in which I stored my examples never changes a candidate's votes or its rank.
8. I never get more solutions or votes than I allowed, however many examples tie.
9. An input's own examples never help to assess it. Its entry is just what deciding gives on my store without them, apart from the positions.
10. An accepted answer is always the only candidate of rank 1. A higher least share or a smaller greatest distance can withdraw it, but never changes it or accepts one that was declined.
11. The order of my examples never changes an accepted output, a reason, a total or a recommendation.
12. If I ask for fewer candidates, I get the start of the list that I'd get otherwise, with the same ranks and votes.
13. Asking for fewer candidates never changes an accepted output, a reason for declining, or whether a prediction fails.
14. Of two candidates with equal votes, the one with the closer vote ranks higher.
15. Recommending for 2,000 ten-letter words whose voters have a few solutions each takes under 15 seconds, in any alphabet.

## Other rules
- "Most similar" means edit distance, unless the caller asks for endings or beginnings.
- Where pieces decide between two candidates, each counts its analogy with the fewest, which needn't be its closest vote.
- An example that doesn't fit gives up its place to the next closest, however far away that is.
- Ties are never cut short. There's no limit unless the caller sets one, and passing it never returns a part.
- Long runs of one symbol may be slow, whatever limits are passed. In a large alphabet, even a run of eight that the examples shorten can take recommending past its 15 seconds.
- In a text, a combining accent is its own symbol.
- An example that's stored twice votes twice, and is two of the voters that a share is out of.
- A prediction that passes both `max_solutions` and `max_votes` may fail with either.
- Three empty sequences have one solution, which is empty and has no pieces. Otherwise no piece is empty in all four sequences, and the two kinds alternate.
- Symbols that both sides of an exchange start or end with go in the carried piece beside it, if there is one. So walk to walked reads as adding "ed".
- A vote's distance under `:ending` or `:beginning` is the number of the new input's symbols that lie outside the shared part.
- A decision's reason is the first that applies of: over a limit, nothing fits, tied, too far and too little agreement. It doesn't say which limit was passed.
- A share or a distance that's exactly at its setting is accepted, and settings that are exactly at the ceiling qualify. Nothing is rounded.
- An input that's stored several times is assessed once, and is right if it gets any of its outputs.
- In recommending, a limit applies to each prediction separately, so an input can be over it with 5 voters and accepted with 1.
- A least share or a ceiling outside 0 to 100 is the caller's mistake, as 0 voters is, and its type refuses it. `Percentage.of` checks a number that comes from outside.
- Wanting 0 candidates is refused in the same way, and `CandidateCount.of` checks a number from outside.
