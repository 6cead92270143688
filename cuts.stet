// Turns the positions where the given sequences are cut into pieces.

import ./proportion { Piece }
import ./reach { Kind, Point }

// Where a piece starts in each of the given sequences.
pub data Cut { kind: Kind, first: Size, second: Size, third: Size }

pub fn Cut.at(point: Point) -> Cut {
  Point { kind, first, matched, copied } = point
  match kind {
    :carried => Cut { kind, first, second: matched, third: copied }
    :exchanged => Cut { kind, first, second: copied, third: matched }
  }
}

fn Cut.moved(self, by: Int) -> Cut {
  Cut { kind: @kind, first: @first + by, second: @second + by, third: @third + by }
}

// Returns the pieces that start at the cuts, whose kinds have to alternate.
pub fn to_pieces<T: Equal + Copy + Owned>(
  take cuts: List<Cut>,
  first: [T],
  second: [T],
  third: [T],
) -> List<Piece<List<T>>> {
  count = cuts.size
  cuts.push(Cut { kind: :carried, first: first.size, second: second.size, third: third.size })
  for at in 0..count {
    if cuts[at].kind is :exchanged { narrow(edit cuts, at, first, second) }
  }

  var pieces = List<Piece<List<T>>>()
  for at in 0..count {
    (start, end) = (cuts[at], cuts[at + 1])
    of_first = first[start.first..end.first]
    of_second = second[start.second..end.second]
    of_third = third[start.third..end.third]
    if of_second.is_empty() and of_third.is_empty() { continue }  // All the sequences are empty.

    pieces.push(match start.kind {
      :carried => :carried(of_first, of_third)
      :exchanged => :exchanged(of_first, of_second)
    })
  }

  pieces
}

// Hands what both sides of an exchange start or end with to the carried pieces around it. The
// solution stays the same, but reads as "add ed" and not as "exchange alk for alked".
fn narrow<T: Equal>(edit cuts: [Cut], at: Size, first: [T], second: [T]) {
  var start = cuts[at], end = cuts[at + 1]
  if at > 0 {
    while both_advance(start, end) and first[start.first] == second[start.second] {
      start = start.moved(1)
    }
  }

  if at + 2 < cuts.size {
    while both_advance(start, end) and first[end.first - 1] == second[end.second - 1] {
      end = end.moved(-1)
    }
  }

  cuts[at] = start
  cuts[at + 1] = end
}

fn both_advance(start: Cut, end: Cut) -> Bool {
  start.first < end.first and start.second < end.second
}
