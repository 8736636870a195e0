// What each piece says of its own walls. All of this goes by a piece's own point numbers, and no
// two pieces have a number in common in the pile.
import ./faces { Face }
import ./pile { Pile }
import ./stitch { Stitched }

// A cell of the stitched mesh, and one of its faces.
pub data CellFace { cell: u32, face: Face }

// For each piece, whether one of its borrowed cells shares a point with an owned one. Such a piece
// has cells across its seams, so where it has none there's a wall.
pub fn bordered_pieces(pile: Pile) -> List<Bool> {
  is_owned = pile.points_in_owned_cells()
  var is_bordered = List.filled(pile.names.size, false)
  for position, cell in pile.mesh.cells {
    if pile.is_borrowed_cell[position] and cell.any(corner => is_owned[corner]) {
      is_bordered[pile.cell_origin(position).piece] = true
    }
  }

  is_bordered
}

// For each piece, whether any two of its cells share a point. If none do, its numbers don't tell a
// wall from any other face.
pub fn knit_pieces(pile: Pile) -> List<Bool> {
  var is_used = List.filled(pile.mesh.points.size, false)
  var is_knit = List.filled(pile.names.size, false)
  for position, cell in pile.mesh.cells {
    if cell.any(corner => is_used[corner]) { is_knit[pile.cell_origin(position).piece] = true }
    for corner in cell { is_used[corner] = true }
  }

  is_knit
}

// Those of these faces that no other cell of their piece has, whether owned or borrowed.
pub fn bare_among(pile: Pile, stitched: Stitched, sides: [CellFace]) -> Set<CellFace> {
  var is_near = List.filled(pile.mesh.points.size, false)
  for side in sides {
    for corner in pile.mesh.cells[stitched.cell_sources[side.cell]] { is_near[corner] = true }
  }

  // Matching all of the pile's faces would take as long as matching the mesh's.
  nearby = pile.mesh.cells.filter(cell => cell.count(corner => is_near[corner]) >= 3)
  unshared = Set.of(faces.match_faces(nearby).open.map(open => open.face))
  Set.of(sides.filter(side => own_faces(pile, stitched, side).all(own => unshared.has(own))))
}

// The face as its piece numbered it. There are two if two of the cell's corners were unified.
fn own_faces(pile: Pile, stitched: Stitched, side: CellFace) -> List<Face> {
  faces.faces_of(pile.mesh.cells[stitched.cell_sources[side.cell]]).filter(own => {
    side.face.all(corner => {
      own.any(point => stitched.point_originals[point] == stitched.point_sources[corner])
    })
  })
}
