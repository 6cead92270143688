// Turns the positions where the given sequences are cut into pieces.

import ./proportion { Piece, Puzzle, Spelling, joined, rebuilds }
import ./reach { Kind, Point }
import ./walk

// Where a piece starts in each of the given sequences.
pub data Cut { kind: Kind, first: Size, second: Size, third: Size }

pub fn Cut.at(point: Point) -> Cut {
  Point { kind, first, matched, copied } = point
  match kind {
    :carried => Cut { kind, first, second: matched, third: copied }
    :exchanged => Cut { kind, first, second: copied, third: matched }
  }
}

inline fn Cut.moved(self, by: Int) -> Cut {
  Cut { kind: @kind, first: @first + by, second: @second + by, third: @third + by }
}

// Where the piece starts in the fourth sequence.
pub spec fn Cut.fourth(self) -> Int { @second + @third - @first }

// Whether what lies between two cuts is a piece of the first one's kind, in all four sequences.
pub spec fn is_piece<T: Equal>(puzzle: Puzzle<T>, fourth: [T], start: Cut, end: Cut) -> Bool {
  if not (start.first <= end.first <= puzzle.first.size
      and start.second <= end.second <= puzzle.second.size
      and start.third <= end.third <= puzzle.third.size
      and 0 <= start.fourth() <= end.fourth() <= fourth.size) {
    return false
  }

  of_first = puzzle.first[start.first..end.first]
  of_second = puzzle.second[start.second..end.second]
  of_third = puzzle.third[start.third..end.third]
  of_fourth = fourth[start.fourth()..end.fourth()]
  match start.kind {
    :carried => of_first == of_second and of_third == of_fourth
    :exchanged => of_first == of_third and of_second == of_fourth
  }
}

// Whether the cuts divide all that comes before `end` into pieces whose kinds alternate.
pub spec fn are_cuts<T: Equal>(puzzle: Puzzle<T>, fourth: [T], cuts: [Cut], end: Cut) -> Bool {
  cuts.size > 0
    and cuts[0].first == 0
    and cuts[0].second == 0
    and cuts[0].third == 0
    and (every at in 1..cuts.size {
      cuts[at - 1].kind != cuts[at].kind and is_piece(puzzle, fourth, cuts[at - 1], cuts[at])
    })
    and is_piece(puzzle, fourth, cuts[cuts.size - 1], end)
    and end.fourth() == fourth.size
}

// The same for a list whose last cut is the end of all the sequences.
spec fn are_closed<T: Equal>(puzzle: Puzzle<T>, fourth: [T], cuts: [Cut]) -> Bool {
  cuts.size > 1
    and cuts[0].first == 0
    and cuts[0].second == 0
    and cuts[0].third == 0
    and (every at in 0..cuts.size - 1 { is_piece(puzzle, fourth, cuts[at], cuts[at + 1]) })
    and (every at in 0..cuts.size - 2 { cuts[at].kind != cuts[at + 1].kind })
    and walk.is_at_end(
      puzzle,
      cuts[cuts.size - 1].first,
      cuts[cuts.size - 1].second,
      cuts[cuts.size - 1].third,
    )
    and cuts[cuts.size - 1].fourth() == fourth.size
}

// Returns the pieces that start at the cuts, whose kinds have to alternate.
internal fn to_pieces<T: Equal + Copy + Owned>(
  take cuts: List<Cut>,
  first: [T],
  second: [T],
  third: [T],
  spelling: ProofOnly<Spelling<T>>,
) -> List<Piece<List<T>>> {
  spec fourth = spelling.symbols
  spec puzzle = Puzzle<T> { first, second, third }
  spec last = Cut { kind: :carried, first: first.size, second: second.size, third: third.size }
  proved require are_cuts(puzzle, fourth, cuts, last)
  claim rebuilds(result, first, second, third, fourth)
  claim result.size <= cuts.size and result.size <= second.size + third.size

  count = cuts.size
  cuts.push(Cut { kind: :carried, first: first.size, second: second.size, third: third.size })
  for at in 0..count {
    if cuts[at].kind is :exchanged {
      narrow(edit cuts, at, first, second, proof_only(puzzle), spelling)
    }
  }

  var pieces = List<Piece<List<T>>>()
  for at in 0..count {
    invariant rebuilds(
      pieces,
      first[..cuts[at].first],
      second[..cuts[at].second],
      third[..cuts[at].third],
      fourth[..cuts[at].fourth()],
    )

    invariant pieces.size <= at and pieces.size <= cuts[at].second + cuts[at].third

    (start, end) = (cuts[at], cuts[at + 1])
    prove is_piece(puzzle, fourth, start, end)
    of_first = first[start.first..end.first]
    of_second = second[start.second..end.second]
    of_third = third[start.third..end.third]
    if of_second.is_empty() and of_third.is_empty() { continue }  // All the sequences are empty.

    pieces.push(match start.kind {
      :carried => :carried(of_first, of_third)
      :exchanged => :exchanged(of_first, of_second)
    })
  }

  pieces
}

// Hands what both sides of an exchange start or end with to the carried pieces around it. The
// solution stays the same, but reads as "add ed" and not as "exchange alk for alked".
fn narrow<T: Equal>(
  edit cuts: [Cut],
  at: Size,
  first: [T],
  second: [T],
  puzzle: ProofOnly<Puzzle<T>>,
  spelling: ProofOnly<Spelling<T>>,
) {
  spec fourth = spelling.symbols
  proved require are_closed(puzzle, fourth, cuts)
  proved require puzzle.first == first,
    puzzle.second == second,
    at + 1 < cuts.size,
    cuts[at].kind is :exchanged
  claim are_closed(puzzle, fourth, cuts)

  var start = cuts[at], end = cuts[at + 1]
  if at > 0 {
    while both_advance(start, end) and first[start.first] == second[start.second] {
      invariant is_piece(puzzle, fourth, cuts[at - 1], start)
        and is_piece(puzzle, fourth, start, end)

      start = start.moved(1)
    }
  }

  if at + 2 < cuts.size {
    while both_advance(start, end) and first[end.first - 1] == second[end.second - 1] {
      end = end.moved(-1)
    }
  }

  cuts[at] = start
  cuts[at + 1] = end
}

fn both_advance(start: Cut, end: Cut) -> Bool {
  start.first < end.first and start.second < end.second
}
