// The words and the timing that the benchmarks and the tests of large stores share.
import random
import tasks

// Returns random letters from a to z.
pub fn random_word(edit rng: random.Rng, size: Size) -> Text {
  var text = ""
  for _ in 0..size { text.push_char(Char(u8(Int('a') + rng.below(26)))) }
  text
}

// Returns a word of ten Chinese characters, given their places in the alphabet.
pub fn chinese_word(place: fn(Size) -> Int) -> Text {
  Text.from_chars(List.filled_by(10, at => {
    Char.of(u32(0x4E00 + place(at))) else panic("the alphabet is too large")
  }))
}

// Prints how long a call took, and panics if its answer is wrong.
pub fn timed<E>(name: Str, is_right: fn() -> Bool fails E) fails E {
  start = Clock.monotonic()
  if not is_right() { panic("a large input got a wrong answer") }
  Console.print("{name}: {Clock.monotonic() - start}")
}

// Does the same, and fails if the call takes the 15 seconds that NOTES.md promises. It counts
// processor time, which other work changes less.
pub fn timed_within_promise(name: Str, is_right: fn() -> Bool) {
  limits = tasks.Limits { cpu: :total(15s) }
  timed(name, () => tasks.isolated(limits: limits, () => is_right()))
}
