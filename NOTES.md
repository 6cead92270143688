# Notes

## Rules that must always hold
1. For every symbol, its count in the first and fourth sequences equals its count in the second and third.
2. Every answer comes with pieces that rebuild all four sequences.
3. Among one puzzle's solutions, one with fewer pieces ranks higher. No answer is given more pieces than it needs.
4. Tied answers and tied candidates are all reported, each of them once.
5. I get no answer when no proportion fits, and I do get one when a proportion does.
6. Every vote comes from one of my examples, by an analogy that I can see, and no closer example that fits is left out. An input that I stored gets only the outputs that I stored for it.
7. Of two candidates with equal votes, the one with the closer vote ranks higher.
8. The order in which I stored my examples never changes a candidate's votes or rank, an accepted output, a reason, a total or a recommendation.
9. I never get more solutions or votes than I allowed, however many examples tie.
10. If I ask for fewer candidates, I get the start of the list that I'd get otherwise, with the same ranks and votes, and all of a tie or none of it. That never changes an accepted output, a reason for declining, or whether a prediction fails.
11. An accepted answer is always the only candidate of rank 1. A higher least share or a smaller greatest distance can withdraw it, but never changes it or accepts one that was declined.
12. An input's own examples never help to assess it. Its entry is just what deciding gives on my store without them, apart from the positions.
13. Recommending for 2,000 ten-letter words whose voters have up to three solutions each takes under 15 seconds, in any alphabet. The exception is words with a long run of one symbol: in a large alphabet, even a run of eight that the examples shorten can take longer.

## Other rules
- Three empty sequences have one solution, which is empty and has no pieces. Otherwise no piece is empty in all four sequences, and the two kinds alternate.
- Symbols that both sides of an exchange start or end with go in the carried piece beside it, if there is one.
- An example that doesn't fit gives up its place to the next closest, however far away that is.
- An example that's stored twice votes twice, and is two of the voters that a share is out of.
- Where pieces decide between two candidates, each counts its analogy with the fewest, which needn't be its closest vote.
- A prediction that passes both `max_solutions` and `max_votes` may fail with either.
- A least share or a ceiling outside 0 to 100, 0 voters and 0 candidates are the caller's mistakes, and their types refuse them. `Percentage.of`, `VoterCount.of` and `CandidateCount.of` check a number that comes from outside.
