// Assesses and recommends for 2,000 ten-letter words, and prints how long each call took.
import analogy { Example }
import random
import tasks

fn word(edit rng: random.Rng) -> Text {
  var text = ""
  for _ in 0..10 { text.push_char(Char(u8(Int('a') + rng.below(26)))) }
  text
}

fn chinese_word(edit rng: random.Rng) -> Text {
  Text.from_chars(
    List.filled_by(10, _ => Char.of(u32(0x4E00 + rng.below(3000))) else panic("a Char"))
  )
}

// Fails if the call takes 15 seconds. It counts processor time, which other work changes less.
fn timed(name: Str, is_right: fn() -> Bool) {
  start = Clock.monotonic()
  if not tasks.isolated(limits: tasks.Limits { cpu: :total(15s) }, () => is_right()) {
    panic("a large store got a wrong answer")
  }

  Console.print("{name}: {Clock.monotonic() - start}")
}

fn main() {
  var rng = random.new(1)
  inputs = List.filled_by(2000, _ => word(edit rng))

  regular = inputs.map(input => Example<Text> { input, output: "{input}ed" })
  timed("assessing", () => analogy.assess_text(regular).totals.right == 2000)
  timed("recommending", () => {
    best = analogy.recommend_text(regular)
    best.size > 0 and best.all(one => one.totals.right == 2000)
  })

  // Here almost no example fits, so each search for voters goes through the whole store.
  unrelated = inputs.map(input => Example<Text> { input, output: word(edit rng) })
  timed("recommending when nothing fits", () => analogy.recommend_text(unrelated).is_empty())

  // Here most examples are equally far from an input, so the whole store often votes.
  chinese = List
    .filled_by(2000, _ => chinese_word(edit rng))
    .map(input => Example<Text> { input, output: "{input}ed" })
  timed("recommending for Chinese words", () => {
    best = analogy.recommend_text(chinese)
    best.size == 27
      and best.all(one => one.settings.greatest_distance is none and one.totals.right == 2000)
  })

  // One stray output has a great many solutions for most inputs, and takes a minute without a
  // limit.
  var spoiled = copy regular
  spoiled[0].output = List.filled_by(30, _ => word(edit rng)).join("")
  timed("recommending with both limits", () => {
    best = analogy.recommend_text(spoiled, max_solutions: 100, max_votes: 100_000)
    best.size > 0 and best.all(one => one.totals.right >= 1990)
  })
}
