// A slow solver that follows the definition of a proportion, and shares no code with the package.

import random

// With few symbols and short words, generated triples often fit, and often in several ways.
pub type Letter = a | b | c
pub type Word = List<Letter> where it.size <= 5

// Returns every word of `a` and `b` that has at most `longest` letters.
pub fn all_words(longest: Int) -> List<List<Letter>> {
  var words: List<List<Letter>> = [[]]
  for _ in 0..longest {
    words = words.flat_map(word => [word + [Letter.a], word + [Letter.b]])
    words.push([])
  }

  words
}

// Returns every fourth sequence that completes the proportion, with the fewest pieces that it
// needs. It tries each possible first piece of each kind, followed by each way to finish what's
// left.
pub fn solutions(first: [Letter], second: [Letter], third: [Letter]) -> Map<List<Letter>, Int> {
  var from = Map<(Int, Int, Int), Map<List<Letter>, Int>>()
  for i in reverse 0..=first.size {
    for j in reverse 0..=second.size {
      for k in reverse 0..=third.size {
        var found = Map<List<Letter>, Int>()
        if (i, j, k) == (first.size, second.size, third.size) { found[[]] = 0 }

        for i2 in i..=first.size {
          for j2 in j..=second.size {
            for k2 in k..=third.size {
              if (i2, j2, k2) == (i, j, k) { continue }
              rest = from.get((i2, j2, k2)) else panic("later positions come first")
              if first[i..i2] == second[j..j2] { add_piece(edit found, third[k..k2], rest) }
              if first[i..i2] == third[k..k2] { add_piece(edit found, second[j..j2], rest) }
            }
          }
        }

        from[(i, j, k)] = found
      }
    }
  }

  from.swap_remove((0, 0, 0)) else panic("the loops end at the start")
}

fn add_piece(edit found: Map<List<Letter>, Int>, piece: [Letter], rest: Map<List<Letter>, Int>) {
  for ending, pieces in rest {
    edit fewest = found.get_or_insert(piece + ending, pieces + 1)
    fewest = min(fewest, pieces + 1)
  }
}

// The fourth sequences that need the fewest pieces, and how many that is.
pub data Best { pieces: Int, fourths: Set<List<Letter>> }

// What's left of the three sequences, by their sizes, and whether the current piece is carried.
type Left = (Int, Int, Int, Bool)

// Finds only the best solutions, a symbol at a time, and so is quick enough for long words.
pub fn best(first: [Letter], second: [Letter], third: [Letter]) -> Best? {
  if first.size + second.size + third.size == 0 { return Best { pieces: 0, fourths: Set.of([[]]) } }

  var known = Map<Left, Best?>(), found: Best? = none
  for is_carried in [true, false] {
    keep_better(edit found, best_from(edit known, first, second, third, is_carried), 1, [])
  }

  found
}

// The best ways to go on in the current piece, for at least a symbol. It counts the later pieces.
fn best_from(
  edit known: Map<Left, Best?>,
  first: [Letter],
  second: [Letter],
  third: [Letter],
  is_carried: Bool,
) -> Best? {
  left: Left = (first.size, second.size, third.size, is_carried)
  if left is (0, 0, 0, _) { return Best { pieces: 0, fourths: Set.of([[]]) } }
  if known.get(left) is some(answer) { return answer }

  var found: Best? = none
  for next in [true, false] {
    added = Int(next != is_carried)
    if is_carried and first.size > 0 and first.first() == second.first() {
      keep_better(
        edit found,
        best_from(edit known, first[1..], second[1..], third, next),
        added,
        [],
      )
    }

    if not is_carried and first.size > 0 and first.first() == third.first() {
      keep_better(
        edit found,
        best_from(edit known, first[1..], second, third[1..], next),
        added,
        [],
      )
    }

    if is_carried and third.size > 0 {
      keep_better(
        edit found,
        best_from(edit known, first, second, third[1..], next),
        added,
        third[..1],
      )
    }

    if not is_carried and second.size > 0 {
      keep_better(
        edit found,
        best_from(edit known, first, second[1..], third, next),
        added,
        second[..1],
      )
    }
  }

  known[left] = found
  found
}

fn keep_better(edit found: Best?, rest: Best?, added: Int, start: [Letter]) {
  ending = rest else return
  pieces = ending.pieces + added
  if found is none or (found is some(known) and pieces < known.pieces) {
    found = Best { pieces, fourths: Set() }
  }

  if edit found is some(known) and known.pieces == pieces {
    for fourth in ending.fourths { known.fourths.add(start + fourth) }
  }
}

pub fn random_word(edit rng: random.Rng, longest: Int) -> List<Letter> {
  var word = List<Letter>()
  for _ in 0..rng.below(longest + 1) { word.push(Letter.all[rng.below(Letter.all.size)]) }
  word
}

pub fn edit_distance(a: [Letter], b: [Letter]) -> Int {
  var known = Map<(Int, Int), Int>()
  edits(edit known, a, b)
}

fn edits(edit known: Map<(Int, Int), Int>, a: [Letter], b: [Letter]) -> Int {
  if a.is_empty() or b.is_empty() { return a.size + b.size }
  if known.get((a.size, b.size)) is some(answer) { return answer }

  replaced = edits(edit known, a[1..], b[1..]) + Int(a[0] != b[0])
  deleted = edits(edit known, a[1..], b) + 1
  inserted = edits(edit known, a, b[1..]) + 1
  fewest = min(replaced, min(deleted, inserted))
  known[(a.size, b.size)] = fewest
  fewest
}

// Returns the fewest symbols to drop from the end of `input`, so that `stored` begins with the
// rest.
pub fn beginning_distance(stored: [Letter], input: [Letter]) -> Int {
  if stored.first_items(input.size) == input { return 0 }
  1 + beginning_distance(stored, input[..input.size - 1])
}

pub fn ending_distance(stored: [Letter], input: [Letter]) -> Int {
  beginning_distance(stored.reversed(), input.reversed())
}
