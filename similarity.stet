// Measures how far a stored input is from a new one.

pub type Similarity =
  | edits      // The symbols to insert, delete or replace, to turn one input into the other.
  | ending     // The symbols of the new input that come before the ending that the two share.
  | beginning  // The symbols of the new input that come after the beginning that the two share.

// Returns a distance, which is smaller for inputs that are more alike.
pub fn Similarity.distance<T: Equal>(self, stored: [T], input: [T]) -> Size {
  claim result == @measure(stored, input)

  match self {
    :edits => edit_distance(stored, input)
    :ending => input.size - shared_ending(stored, input)
    :beginning => input.size - shared_beginning(stored, input)
  }
}

// The distances by their definitions, for claims.
pub spec fn Similarity.measure<T: Equal>(self, stored: [T], input: [T]) -> Int {
  opaque

  claim result >= 0
  claim if stored == input { result == 0 }

  match self {
    :edits => fewest_edits(stored, input)
    :ending => before_shared_ending(stored, input)
    :beginning => after_shared_beginning(stored, input)
  }
}

spec fn fewest_edits<T: Equal>(a: [T], b: [T]) -> Int {
  decreases a.size + b.size
  claim result >= 0
  claim if a == b { result == 0 }

  if a.is_empty() or b.is_empty() { return a.size + b.size }
  (a_start, b_start) = (a[..a.size - 1], b[..b.size - 1])
  replacing = fewest_edits(a_start, b_start) + Int(a[a.size - 1] != b[b.size - 1])
  deleting = fewest_edits(a_start, b) + 1
  inserting = fewest_edits(a, b_start) + 1
  min(replacing, min(deleting, inserting))
}

spec fn before_shared_ending<T: Equal>(stored: [T], input: [T]) -> Int {
  claim result >= 0
  claim if stored == input { result == 0 }

  if input.is_empty() or stored.last() != input.last() { return input.size }
  before_shared_ending(stored[..stored.size - 1], input[..input.size - 1])
}

spec fn after_shared_beginning<T: Equal>(stored: [T], input: [T]) -> Int {
  claim result >= 0
  claim if stored == input { result == 0 }

  if input.is_empty() or stored.first() != input.first() { return input.size }
  after_shared_beginning(stored[1..], input[1..])
}

pub fn shared_beginning<T: Equal>(a: [T], b: [T]) -> Size {
  claim b.size - result == after_shared_beginning(a, b)
  claim result <= min(a.size, b.size) and a[..result] == b[..result]
  claim result == min(a.size, b.size) or a[result] != b[result]

  var size = 0
  while size < min(a.size, b.size) and a[size] == b[size] { size += 1 }

  size
}

pub spec fn ends_alike<T: Equal>(a: [T], b: [T], size: Int) -> Bool {
  0 <= size <= min(a.size, b.size) and a[a.size - size..] == b[b.size - size..]
}

pub fn shared_ending<T: Equal>(a: [T], b: [T]) -> Size {
  claim b.size - result == before_shared_ending(a, b)
  claim result <= a.size and every size in result + 1..a.size + 1 { not ends_alike(a, b, size) }

  var size = 0
  while size < min(a.size, b.size) and a[a.size - 1 - size] == b[b.size - 1 - size] { size += 1 }

  size
}

fn edit_distance<T: Equal>(a: [T], b: [T]) -> Size {
  claim result == fewest_edits(a, b)

  // row[j] is the distance from the symbols of a so far to b[..j].
  var row = List.filled_by(b.size + 1, j => j)
  for i, x in a {
    invariant row.size == b.size + 1
    invariant every j in 0..row.size { row[j] == fewest_edits(a[..i], b[..j]) }

    var diagonal = replace(edit row[0], i + 1)
    for j, y in b {
      invariant row.size == b.size + 1 and diagonal == fewest_edits(a[..i], b[..j])
      invariant every done in 0..j + 1 { row[done] == fewest_edits(a[..i + 1], b[..done]) }
      invariant every left in j + 1..row.size { row[left] == fewest_edits(a[..i], b[..left]) }

      best = min(diagonal + Int(x != y), min(row[j], row[j + 1]) + 1)
      diagonal = replace(edit row[j + 1], best)
    }
  }

  row[b.size]
}
