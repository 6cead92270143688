// What the two searches share: the given sequences, and a path through them.

part of search

type Given<T> { first: [T], second: [T], third: [T] }

// The sequence that a piece of this kind matches with `first`.
fn Given.matched(self, kind: Kind) -> [T] {
  if kind is :carried { @second } else { @third }
}

// The one that it copies to the fourth.
fn Given.copied(self, kind: Kind) -> [T] {
  if kind is :carried { @third } else { @second }
}

// Returns the pieces of a path whose last piece runs to the end of the sequences.
fn Given.pieces<T: Equal + Copy + Owned>(
  self,
  path: Path,
  spelling: ProofOnly<Spelling<T>>,
) -> List<Piece<List<T>>> {
  spec end = Cut { kind: :carried, first: @first.size, second: @second.size, third: @third.size }
  proved require are_cuts(@puzzle(), spelling.symbols, listed(path.trail), end)

  cuts.to_pieces(path.cuts(), @first, @second, @third, spelling)
}

// A cut and those before it, which many paths share.
type Trail { cut: Cut, earlier: Frozen<Trail>? }

// One way to get to a point.
type Path { point: Point, pieces: Int, trail: Frozen<Trail> }

fn Path.start(kind: Kind) -> Path {
  point = Point.start(kind)
  Path { point, pieces: 1, trail: Frozen.of(Trail { cut: Cut.at(point), earlier: none }) }
}

// Returns the path that ends its piece, and starts the next at this point.
fn Path.start_piece(self, point: Point) -> Path {
  trail = Frozen.of(Trail { cut: Cut.at(point), earlier: @trail })
  Path { point, pieces: @pieces + 1, trail }
}

fn Path.cuts(self) -> List<Cut> {
  claim result == listed(@trail)
  claim terminates

  // A list that starts empty gets room for several cuts, where one made from a cut has to grow.
  var found = List<Cut>(), rest = @trail.earlier
  found.push(@trail.cut)
  while rest is some(trail) {
    invariant listed(@trail)
      == (if rest is some(earlier) { listed(earlier) } else { [] }) + found.reversed()

    decreases if rest is some(earlier) { listed(earlier).size } else { 0 }

    found.push(trail.cut)
    rest = trail.earlier
  }

  found.reverse()
  found
}
