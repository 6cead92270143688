// Recommends for 2,000 ten-letter words under each of several patterns, whose voters have few
// solutions. Each argument is the size of an alphabet, or "uneven" for 3,000 letters of which some
// are far more common than others. It fails if a call takes 15 seconds of processor time.
import analogy { Example }
import random
import tasks

// A digit stands for one of a word's random letters. The others are in every word, so that every
// example fits every input.
const patterns: List<(Text, Text)> = [
  ("0123456789", "0123456789ed"),
  ("0123456789", "ge0123456789t"),
  ("012345less", "012345lessly"),
  ("0123i56789", "0123a56789er"),
  ("01-3456-89", "01/3456/89"),
]

fn letter(edit rng: random.Rng, alphabet: Str) -> Char {
  nth = if alphabet == "uneven" {
    F64(3000).pow(rng.float()).to_int_clamped(1, 3000) - 1
  } else {
    rng.below(alphabet.to_int() else panic("an alphabet is a size, or uneven"))
  }

  Char.of(u32(0x4E00 + nth)) else panic("the alphabet is too large")
}

fn filled(pattern: Str, letters: [Char]) -> Text {
  Text.from_chars(pattern.char_list()
    .map(char => if char.to_digit(10) is some(at) { letters[at] } else { char }))
}

fn main() {
  var rng = random.new(1)
  for arg in Env.args() {
    alphabet = arg.utf8_lossy()
    for (from, to) in patterns {
      store = List.filled_by(2000, _ => {
        letters = List.filled_by(10, _ => letter(edit rng, alphabet))
        Example<Text> { input: filled(from, letters), output: filled(to, letters) }
      })

      start = Clock.monotonic()
      limits = tasks.Limits { cpu: :total(15s) }
      best = tasks.isolated(limits: limits, () => analogy.recommend_text(store))
      if best.first()?.totals.right != 2000 { panic("a large store got a wrong answer") }
      Console.print("{from}:{to}, alphabet {alphabet}: {Clock.monotonic() - start}")
    }
  }
}
