import random
import ./piece { Piece }
import ./samples { at, block, cut, lower, pile_of, tent, upper }

fn inspected(pieces: [Piece]) -> List<Finding> {
  pile = pile_of(pieces)
  inspect(pile, stitch.stitch(pile, none))
}

fn lines(pieces: [Piece]) -> List<Text> {
  inspected(pieces).map(finding => "{finding.kind.label} at {place(finding.at)}: {finding.detail}")
}

test "nothing is found in a block, however it's cut" (seed: u16, borrows: Bool, is_noisy: Bool) {
  var rng = random.new(seed)
  count = 1 + rng.below(5)
  var pieces = cut(block(3, 2, 2), count, borrows, _ => rng.below(count))

  // Each processor may round its coordinates differently.
  for edit piece in pieces {
    for edit point in piece.mesh.points {
      if is_noisy { point += at(rng.float(), rng.float(), rng.float()) * 1e-4 }
    }
  }

  expect lines(pieces).is_empty()
}

test "a borrowed cell that nobody owns is found once" {
  orphan = Piece { ..lower(), is_borrowed_cell: [true] }
  expect lines([upper(), orphan, orphan])
    == ["missing cell at (0.25, 0.25, -0.25): b cell 0 is borrowed, but no piece owns it"]
}

test "a cell that's owned twice is found" {
  expect lines([upper(), upper()])
    == ["repeated cell at (0.25, 0.25, 0.25): b cell 0 is also owned as a cell 0, which is kept"]
}

test "an inverted cell and a flat one are found" {
  var inverted = lower()
  inverted.mesh.cells[0].swap(0, 1)
  expect lines([upper(), inverted])
    == ["inverted cell at (0.25, 0.25, -0.25): b cell 0 has a volume of -0.1667"]
  expect lines([tent(at(1.0, 1.0, 0.0))]) == ["flat cell at (0.5, 0.5, 0): a cell 0 has no volume"]
  expect lines([tent(at(1.0, 0.0, 0.0))]) == ["flat cell at (0.5, 0.25, 0): a cell 0 has no volume"]
}
