import random
import ./figures { place }
import ./findings { Kind }
import ./piece { Piece }
import ./results { findings_in }
import ./samples { at, block, cut, lower, pile_of, scalar, tent, upper }
import ./stitch
import ./vtu

fn lines(pieces: [Piece]) -> List<Text> {
  findings_in(pieces).map(finding => {
    "{finding.kind.label} at {place(finding.at else panic("it has a place"))}: {finding.detail}"
  })
}

test "nothing is found in a block, however it's cut" (seed: u16, borrows: Bool, is_noisy: Bool) {
  var rng = random.new(seed)
  count = 1 + rng.below(5)
  var pieces = cut(block(3, 2, 2), count, borrows, _ => rng.below(count))

  // Each processor may round its coordinates differently.
  for edit piece in pieces {
    for edit point in piece.mesh.points {
      if is_noisy { point += at(rng.float(), rng.float(), rng.float()) * 1e-4 }
    }
  }

  expect lines(pieces).is_empty()
}

test "a borrowed cell that nobody owns is found once" {
  orphan = Piece { ..lower(), is_borrowed_cell: [true] }
  expect lines([upper(), orphan, orphan])
    == ["missing cell at (0.25, 0.25, -0.25): b cell 0 is borrowed, but no piece owns it"]
}

test "a cell that's owned twice is found" {
  expect lines([upper(), upper()])
    == ["repeated cell at (0.25, 0.25, 0.25): b cell 0 is also owned as a cell 0, which is kept"]
}

test "an inverted cell and a flat one are found" {
  var inverted = lower()
  inverted.mesh.cells[0].swap(0, 1)
  expect lines([upper(), inverted])
    == ["inverted cell at (0.25, 0.25, -0.25): b cell 0 has a volume of -0.1667"]
  expect lines([tent(at(1.0, 1.0, 0.0))]) == ["flat cell at (0.5, 0.5, 0): a cell 0 has no volume"]
  expect lines([tent(at(1.0, 0.0, 0.0))]) == ["flat cell at (0.5, 0.25, 0): a cell 0 has no volume"]
}

test "a face with three cells is found" {
  expect lines([upper(), lower(), tent(at(0.0, 0.0, 2.0))]) == [
    "overshared face at (0.333333333, 0.333333333, 0): it's shared by 3 cells: a cell 0, b cell 0, c cell 0",
  ]
}

test "two cells on the same side of a face are found, though neither is inverted" {
  expect lines([upper(), tent(at(0.0, 0.0, 2.0))]) == [
    "folded face at (0.333333333, 0.333333333, 0): a cell 0 and b cell 0 are on the same side of it",
  ]
}

test "a point that's pushed through its neighbors inverts cells and folds faces" {
  var tangled = block(2, 2, 2)
  tangled.mesh.points[13] = at(2.5, 1.25, 1.125)
  kinds = findings_in([tangled]).map(finding => finding.kind)
  expect Set.of(kinds) == Set.of([Kind.folded_face, Kind.inverted_cell])
}

test "a point's values are all given, and the original's are the ones in the mesh" {
  var second = lower()
  second.mesh.point_fields[0].components[2][1] = 0.5
  expect lines([upper(), second]) == [
    "disagreeing point at (1, 0, 0): velocity is 0 -1 0 in a point 1 (kept), 0 -1 0.5 in b point 1",
  ]

  mesh = stitch.stitch(pile_of([upper(), second]), none).mesh
  expect vtu.row_text(mesh.point_fields[0], 1) == "0 -1 0"
}

test "a stale borrowed copy is found" {
  var stale = Piece { ..upper(), is_borrowed_cell: [true] }
  stale.mesh.point_fields[0].components[0][3] = F64.nan()
  stale.mesh.cell_fields[0] = scalar("pressure", [7.0])
  expect lines([stale, upper()]) == [
    "disagreeing point at (0, 0, 1): velocity is 0 0 0.25 in b point 3 (kept), nan 0 0.25 in a point 3 (borrowed)",
    "disagreeing cell at (0.25, 0.25, 0.25): pressure is 10101 in b cell 0 (kept), 7 in a cell 0 (borrowed)",
  ]
}

test "a crack is located" {
  var sunk = lower()
  sunk.mesh.points[0].z = -0.03
  expect lines([upper(), sunk]) == [
    "crack at (0.333333333, 0.333333333, -0.01): b cell 0 and a cell 0 are 0.01 apart, and it has "
      + "2 open faces from (0, 0, -0.03) to (1, 1, 0)",
    "detached part at (0.25, 0.25, -0.2575): b cell 0 is in a part of 1 cell that shares no face with the rest",
  ]
}

test "a lost cell leaves a hole, and is missed by the pieces that borrowed it" {
  pieces = cut(block(3, 3, 3), 2, true, cell => if cell == 78 { 2 } else { cell / 81 })
  expect lines(pieces) == [
    "hole at (1.75, 1.5, 1.25): it has a volume of 0.1667 beside a cell 28, and 4 open faces from (1, 1, 1) to (2, 2, 2)",
    "missing cell at (1.75, 1.5, 1.25): a cell 78 is borrowed, but no piece owns it",
  ]
}

// The halves of a block, with the right one's copy of the middle point moved along x.
fn halves_with_stray_point(by: F64) -> List<Piece> {
  var halves = cut(block(2, 2, 2), 2, false, cell => cell / 6 % 2)
  stray = halves[1].mesh.points.find(at(1.0, 1.0, 1.0)) else panic("it's on the seam")
  halves[1].mesh.points[stray].x += by
  halves
}

test "a stray point is a crack, or a hole or an overlap if it's too far for that" {
  expect findings_in(halves_with_stray_point(each(0.01, -0.01))).map(found => found.kind)
    == [:crack]
  expect findings_in(halves_with_stray_point(0.9)).map(found => found.kind) == [:hole]
  expect findings_in(halves_with_stray_point(-1.2)).map(found => found.kind) == [:overlap]

  // Here the cells that were stretched are tall enough for part of it to count as a crack.
  expect findings_in(halves_with_stray_point(-0.9)).map(found => found.kind) == [:crack, :overlap]
}

test "a cell that one piece lists twice is kept twice, and overshares its neighbor's face" {
  twice = samples.piece_of(upper().mesh.points, [[0, 1, 2, 3], [0, 1, 2, 3]])
  expect findings_in([twice, lower()]).map(found => found.kind)
    == [:overshared_face, :folded_face, :folded_face, :folded_face]
}

test "each field that disagrees is given, and no other" {
  var pieces = [upper(), lower()]
  for number, edit piece in pieces {
    drift = F64(number)
    piece.mesh.point_fields = [
      scalar("p", [drift, 0.0, 0.0, 0.0]),
      scalar("k", [0.0; 4]),
      scalar("T", [2.0 * drift, 0.0, 0.0, 0.0]),
    ]
  }

  expect lines(pieces) == [
    "disagreeing point at (0, 0, 0): p is 0 in a point 0 (kept), 1 in b point 0; "
      + "T is 0 in a point 0 (kept), 2 in b point 0",
  ]
}

test "an overlap is never taken for an obstacle" {
  expect findings_in(halves_with_stray_point(-1.2), obstacles: 9).map(found => found.kind)
    == [:overlap, :wrong_obstacle_count]
}

test "too few obstacles are one problem, which comes after the others" {
  (bodies, given) = (each(0..3), each(0..5))
  var whole = samples.numbered(block(5, 3, 3))
  whole.point_ids[1] = 0
  pieces = cut(whole, 1, false, cell => Int([21, 23][..bodies].has(cell / 6)))
  found = findings_in(pieces, obstacles: given)
  expect found.map(finding => finding.kind)
    == List.filled(max(bodies - given, 0), Kind.hole)
      + [Kind.split_point]
      + List.filled(Int(bodies < given), Kind.wrong_obstacle_count)
      + List.filled(min(bodies, given), Kind.obstacle)
  if bodies < given {
    detail = "{given} expected, {bodies} found"
    expect found[1] == Finding { kind: :wrong_obstacle_count, at: none, detail }
  }
}

test "two flat cells don't fold the face between them" {
  points = tent(at(1.0, 1.0, 0.0)).mesh.points + [at(2.0, 3.0, 0.0)]
  expect findings_in([samples.piece_of(points, [[0, 1, 2, 3], [0, 1, 2, 4]])])
      .map(found => found.kind)
    == [:flat_cell, :flat_cell]
}

test "a piece may borrow a cell from itself, or one that has collapsed" {
  own = samples.piece_of(upper().mesh.points, [[0, 1, 2, 3], [0, 1, 2, 3]])
  expect lines([Piece { ..own, is_borrowed_cell: [true, false] }]).is_empty()

  flat = tent(at(1.0, 0.0, 0.0))
  expect findings_in([flat, Piece { ..flat, is_borrowed_cell: [true] }]).map(found => found.kind)
    == [:flat_cell]
}
