// Measures how far a stored input is from a new one.

pub type Similarity =
  | edits      // The symbols to insert, delete or replace, to turn one input into the other.
  | ending     // The symbols of the new input that come before the ending that the two share.
  | beginning  // The symbols of the new input that come after the beginning that the two share.

// Returns a distance, which is smaller for inputs that are more alike.
pub fn Similarity.distance<T: Equal>(self, stored: [T], input: [T]) -> Size {
  match self {
    :edits => edit_distance(stored, input)
    :ending => input.size - shared_ending(stored, input)
    :beginning => input.size - shared_beginning(stored, input)
  }
}

fn shared_beginning<T: Equal>(a: [T], b: [T]) -> Size {
  var size = 0
  while size < min(a.size, b.size) and a[size] == b[size] { size += 1 }
  size
}

fn shared_ending<T: Equal>(a: [T], b: [T]) -> Size {
  var size = 0
  while size < min(a.size, b.size) and a[a.size - 1 - size] == b[b.size - 1 - size] { size += 1 }
  size
}

fn edit_distance<T: Equal>(a: [T], b: [T]) -> Size {
  // row[j] is the distance from the symbols of a so far to b[..j].
  var row = List.filled_by(b.size + 1, j => j)
  for i, x in a {
    var diagonal = replace(edit row[0], i + 1)
    for j, y in b {
      best = min(diagonal + Int(x != y), min(row[j], row[j + 1]) + 1)
      diagonal = replace(edit row[j + 1], best)
    }
  }

  row[b.size]
}
