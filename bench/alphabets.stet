// Recommends for 2,000 ten-letter words under each of several patterns, whose voters have few
// solutions. Each argument is the size of an alphabet, or "uneven" for 3,000 letters of which some
// are far more common than others. It fails if a call takes 15 seconds of processor time.
import analogy { Example }
import random
import ./harness { chinese_word, timed_within_promise }

// A digit stands for one of a word's random letters. The others are in every word, so that every
// example fits every input.
const patterns: List<(Text, Text)> = [
  ("0123456789", "0123456789ed"),
  ("0123456789", "ge0123456789t"),
  ("012345less", "012345lessly"),
  ("0123i56789", "0123a56789er"),
  ("01-3456-89", "01/3456/89"),
]

fn random_place(edit rng: random.Rng, alphabet: Str) -> Int {
  if alphabet == "uneven" {
    F64(3000).pow(rng.float()).to_int_clamped(1, 3000) - 1
  } else {
    rng.below(alphabet.to_int() else panic("an alphabet is a size, or uneven"))
  }
}

fn filled(pattern: Str, letters: [Char]) -> Text {
  Text.from_chars(pattern.char_list()
    .map(char => if char.to_digit(10) is some(at) { letters[at] } else { char }))
}

fn main() {
  var rng = random.new(1)
  for arg in Env.args() {
    alphabet = arg.utf8_lossy()
    for (from, to) in patterns {
      store = List.filled_by(2000, _ => {
        letters = chinese_word(_ => random_place(edit rng, alphabet)).char_list()
        Example<Text> { input: filled(from, letters), output: filled(to, letters) }
      })

      timed_within_promise("{from}:{to}, alphabet {alphabet}", () => {
        analogy.recommend_text(store).first()?.totals.right == 2000
      })
    }
  }
}
