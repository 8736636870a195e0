import ./piece { Piece }
import ./results { findings_in }
import ./samples { at, block, cut, lower, pile_of, tent, upper }

fn seams_of(pieces: [Piece]) -> List<Seam> {
  pile = pile_of(pieces)
  stitched = stitch.stitch(pile, none)
  survey(pile, stitched, faces.match_faces(stitched.mesh.cells), findings_in(pieces))
}

fn problems(pieces: [Piece]) -> List<List<Kind>> { seams_of(pieces).map(seam => seam.problems) }

// Four cubes around an edge. The first touches the last only along it.
fn quarters() -> List<Piece> { cut(block(2, 2, 1), 4, false, cell => cell / 6) }

test "every two pieces that touch have a seam" {
  expect seams_of(quarters())
      .map(seam => "{seam.pieces.first}{seam.pieces.second} {seam.faces} {seam.area} {seam.points}")
    == ["01 2 1 4", "02 2 1 4", "03 0 0 2", "12 0 0 2", "13 2 1 4", "23 2 1 4"]
  expect seams_of(cut(block(3, 1, 1), 3, true, cell => cell / 6)).map(seam => seam.borrowed_cells)
    == [12, 12]
}

test "a seam gives the widest gap that was closed" {
  var second = lower()
  second.mesh.points[0].z = -0.0005
  second.mesh.points[1].z = -0.0002
  expect seams_of([upper(), second]).map(seam => seam.gap_closed) == [0.0005]
}

test "a disagreement counts only against the seams of the piece that's off" {
  var pieces = quarters()
  corner = pieces[3].mesh.points.find(at(1.0, 1.0, 0.0)) else panic("all four have it")
  pieces[3].mesh.point_fields[0].components[0][corner] = 9.0
  expect problems(pieces)
    == [[], [], [:disagreeing_point], [], [:disagreeing_point], [:disagreeing_point]]
}

test "pieces that are cracked right apart still have a seam" {
  var sunk = lower()
  for edit point in sunk.mesh.points { point.z -= 0.01 }
  expect seams_of([upper(), sunk]) == [Seam { pieces: PiecePair.of(0, 1), problems: [:crack] }]
}

test "holes and bad faces count against their seams" {
  expect problems(cut(block(3, 3, 3), 2, false, cell => if cell == 80 { 2 } else { cell / 81 }))
    == [[:hole]]
  expect problems([upper(), tent(at(0.0, 0.0, 2.0))]) == [[:folded_face]]
  expect problems([upper(), lower(), tent(at(0.0, 0.0, 2.0))])
    == [[:overshared_face], [:overshared_face], [:overshared_face]]
}

test "two pieces that borrow the same missing cell didn't borrow it from each other" {
  pieces = cut(block(3, 1, 1), 2, true, cell => [0, 2, 1][cell / 6])
  expect seams_of(pieces).is_empty()
}
