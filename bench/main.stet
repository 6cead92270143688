// Assesses and recommends for 2,000 ten-letter words, and prints how long each call took.
import analogy { Example }
import random
import ./harness { chinese_word, random_word, timed_within_promise }

fn main() {
  var rng = random.new(1)
  inputs = List.filled_by(2000, _ => random_word(edit rng, 10))

  regular = inputs.map(input => Example<Text> { input, output: "{input}ed" })
  timed_within_promise("assessing", () => analogy.assess_text(regular).totals.right == 2000)
  timed_within_promise("recommending", () => {
    best = analogy.recommend_text(regular)
    best.size > 0 and best.all(one => one.totals.right == 2000)
  })

  // Here almost no example fits, so each search for voters goes through the whole store.
  unrelated = inputs.map(input => Example<Text> { input, output: random_word(edit rng, 10) })
  timed_within_promise(
    "recommending when nothing fits",
    () => analogy.recommend_text(unrelated).is_empty(),
  )

  // Here most examples are equally far from an input, so the whole store often votes.
  chinese = List
    .filled_by(2000, _ => chinese_word(_ => rng.below(3000)))
    .map(input => Example<Text> { input, output: "{input}ed" })
  timed_within_promise("recommending for Chinese words", () => {
    best = analogy.recommend_text(chinese)
    best.size == 27
      and best.all(one => one.settings.greatest_distance is none and one.totals.right == 2000)
  })

  // One stray output has a great many solutions for most inputs, and takes a minute without a
  // limit.
  var spoiled = copy regular
  spoiled[0].output = random_word(edit rng, 300)
  timed_within_promise("recommending with both limits", () => {
    best = analogy.recommend_text(spoiled, max_solutions: 100, max_votes: 100_000)
    best.size > 0 and best.all(one => one.totals.right >= 1990)
  })
}
