# Notes

## Open questions about the spec
- **What does "most similar" mean?** The spec doesn't say. The default is edit distance, which assumes nothing about the data. A caller can compare endings or beginnings instead.
- **Does a close example that fits no proportion use up a vote?** Here it doesn't. The next closest votes in its place, however far away that is.
- **What if there are too many ties to hold?** Their number can grow exponentially, and the spec wants all of them. So there's no limit unless the caller sets one, and a call that passes it fails and never returns a part.
- **Do long runs of one symbol have to be fast?** The spec gives no sizes. Here an input of a file name's length can be made to take minutes, whatever limits are passed ("Size" in README.md), so a caller has to limit the time itself. The alternatives are a new search that treats a run as a whole, with new proofs, or an option that fails after so many steps.
- **Is a letter with a combining accent one symbol or two?** In `solve_text` and `predict_text` it's two, so an answer can move the accent to another letter, and the two ways to write "é" don't match. A caller can normalize its texts, or pass lists of whole letters to `solve` and `predict`. The alternative is to do that for every caller, with Unicode's tables.

## Rules that must always hold
1. For every symbol, its count in the first and fourth sequences equals its count in the second and third.
2. Every answer comes with pieces that rebuild all four sequences.
3. An answer with fewer pieces ranks higher, and no answer is given more pieces than it needs.
4. Tied answers and tied candidates are all reported, each of them once.
5. I get no answer when no proportion fits, and I do get one when a proportion does.
6. Every vote comes from one of my examples, by an analogy that I can see, and no closer example that fits is left out. An input that I stored gets only the outputs that I stored for it.
7. The order in which I stored my examples never changes a candidate's votes or its rank.
8. I never get more solutions or votes than I allowed, however many examples tie.

## Other rules
- An example that's stored twice votes twice.
- A prediction that passes both `max_solutions` and `max_votes` may fail with either.
- Three empty sequences have one solution, which is empty and has no pieces. Otherwise no piece is empty in all four sequences, and the two kinds alternate.
- Symbols that both sides of an exchange start or end with go in the carried piece beside it, if there is one. So walk to walked reads as adding "ed".
- A vote's distance under `:ending` or `:beginning` is the number of the new input's symbols that lie outside the shared part.
