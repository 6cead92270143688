// A slow solver that follows the definition of a proportion, and shares no code with the package.

// With few symbols and short words, generated triples often fit, and often in several ways.
pub type Letter = a | b | c
pub type Word = List<Letter> where it.size <= 5

// Returns every word of `a` and `b` that has at most `longest` letters.
pub fn all_words(longest: Int) -> List<List<Letter>> {
  var words: List<List<Letter>> = [[]]
  for _ in 0..longest {
    words = words.flat_map(word => [word + [Letter.a], word + [Letter.b]])
    words.push([])
  }

  words
}

// Returns every fourth sequence that completes the proportion, with the fewest pieces that it
// needs. It tries each possible first piece of each kind, followed by each way to finish what's
// left.
pub fn solutions(first: [Letter], second: [Letter], third: [Letter]) -> Map<List<Letter>, Int> {
  var from = Map<(Int, Int, Int), Map<List<Letter>, Int>>()
  for i in reverse 0..=first.size {
    for j in reverse 0..=second.size {
      for k in reverse 0..=third.size {
        var found = Map<List<Letter>, Int>()
        if (i, j, k) == (first.size, second.size, third.size) { found[[]] = 0 }

        for i2 in i..=first.size {
          for j2 in j..=second.size {
            for k2 in k..=third.size {
              if (i2, j2, k2) == (i, j, k) { continue }
              rest = from.get((i2, j2, k2)) else panic("later positions come first")
              if first[i..i2] == second[j..j2] { add_piece(edit found, third[k..k2], rest) }
              if first[i..i2] == third[k..k2] { add_piece(edit found, second[j..j2], rest) }
            }
          }
        }

        from[(i, j, k)] = found
      }
    }
  }

  from.swap_remove((0, 0, 0)) else panic("the loops end at the start")
}

fn add_piece(edit found: Map<List<Letter>, Int>, piece: [Letter], rest: Map<List<Letter>, Int>) {
  for ending, pieces in rest {
    edit fewest = found.get_or_insert(piece + ending, pieces + 1)
    fewest = min(fewest, pieces + 1)
  }
}

pub fn edit_distance(a: [Letter], b: [Letter]) -> Int {
  if a.is_empty() or b.is_empty() { return a.size + b.size }
  replaced = edit_distance(a[1..], b[1..]) + Int(a[0] != b[0])
  min(replaced, 1 + min(edit_distance(a[1..], b), edit_distance(a, b[1..])))
}

// Returns the fewest symbols to drop from the end of `input`, so that `stored` begins with the
// rest.
pub fn beginning_distance(stored: [Letter], input: [Letter]) -> Int {
  if stored.first_items(input.size) == input { return 0 }
  1 + beginning_distance(stored, input[..input.size - 1])
}

pub fn ending_distance(stored: [Letter], input: [Letter]) -> Int {
  beginning_distance(stored.reversed(), input.reversed())
}
