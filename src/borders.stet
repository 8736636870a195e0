// What each piece says of its own walls. All of this goes by a piece's own point numbers, and no
// two pieces have a number in common in the pile.
import ./faces { CellFace, Face, cells_with, has_face }
import ./mesh { Cell }
import ./pile { Pile }
import ./stitch { Stitched }

// Whether no other cell, owned or borrowed, has the three points that this face's cell had for it.
pub spec fn is_bare(pile: Pile, stitched: Stitched, side: CellFace) -> Bool {
  stitched.mesh.cells.get(side.cell) is some(saved)
    and stitched.cell_sources.get(side.cell) is some(source)
    and pile.mesh.cells.get(source) is some(own)
    and every position, other in pile.mesh.cells {
      position == source or any n in 0..3 {
        every k in 0..4 { saved[k] != side.face[n] or not other.has(own[k]) }
      }
    }
}

// Whether one of the piece's borrowed cells shares a point with an owned one.
pub spec fn is_bordered(pile: Pile, piece: Int) -> Bool {
  any a in 0..pile.mesh.cells.size {
    any b in 0..pile.mesh.cells.size {
      pile.is_borrowed_cell[a] and not pile.is_borrowed_cell[b] and touch_in(pile, piece, a, b)
    }
  }
}

// Whether any two of the piece's cells share a point.
pub spec fn is_knit(pile: Pile, piece: Int) -> Bool {
  any a in 0..pile.mesh.cells.size {
    any b in 0..a { touch_in(pile, piece, a, b) }
  }
}

spec fn touch_in(pile: Pile, piece: Int, a: Int, b: Int) -> Bool {
  pile.mesh.cells.get(a) is some(first)
    and pile.mesh.cells.get(b) is some(second)
    and pile.cell_origin(a).piece == piece
    and touch(first, second)
}

spec fn touch(a: Cell, b: Cell) -> Bool {
  any j in 0..4 {
    any k in 0..4 { a[j] == b[k] }
  }
}

// A bordered piece has cells across its seams, so where it has none there's a wall.
pub fn bordered_pieces(pile: Pile) -> List<Bool> {
  claim result.size == pile.names.size
  claim every piece, answer in result {
    if is_bordered(pile, piece) { answer }
  }

  is_owned = pile.points_in_owned_cells()
  var answers = List.filled(pile.names.size, false)
  for position, cell in pile.mesh.cells {
    invariant every a in 0..position {
      if pile.is_borrowed_cell[a] and any k in 0..4 { is_owned[pile.mesh.cells[a][k]] } {
        answers[pile.cell_origin(a).piece]
      }
    }

    if pile.is_borrowed_cell[position] and cell.any(corner => is_owned[corner]) {
      answers[pile.cell_origin(position).piece] = true
    }
  }

  answers
}

// If a piece isn't knit, its numbers don't tell a wall from any other face.
pub fn knit_pieces(pile: Pile) -> List<Bool> {
  claim result.size == pile.names.size
  claim every piece, answer in result {
    if is_knit(pile, piece) { answer }
  }

  var is_used = List.filled(pile.mesh.points.size, false)
  var answers = List.filled(pile.names.size, false)
  for position, cell in pile.mesh.cells {
    invariant every b in 0..position {
      every k in 0..4 { is_used[pile.mesh.cells[b][k]] }
    }

    if cell.any(corner => is_used[corner]) { answers[pile.cell_origin(position).piece] = true }
    for corner in cell { is_used[corner] = true }
  }

  answers
}

pub fn bare_among(pile: Pile, stitched: Stitched, sides: [CellFace]) -> Set<CellFace> {
  claim every side in sides {
    if is_bare(pile, stitched, side) { result.has(side) }
  }

  unshared = unshared_faces(pile, sides.flat_map(side => own_faces(pile, stitched, side)))
  Set.of(sides.filter(side => own_faces(pile, stitched, side).all(own => unshared.has(own))))
}

// Of the wanted faces, this has those that only one cell has. It may have unwanted ones too.
fn unshared_faces(pile: Pile, wanted: [Face]) -> Set<Face> {
  claim every face in wanted {
    every source in 0..pile.mesh.cells.size {
      if is_only_holder(pile.mesh.cells, source, face) { result.has(face) }
    }
  }

  cells = pile.mesh.cells
  var is_near = List.filled(pile.mesh.points.size, false)
  for done, face in wanted {
    invariant every i in 0..done {
      every k in 0..3 { wanted[i][k] < is_near.size and is_near[wanted[i][k]] }
    }

    for corner in face { is_near[corner] = true }
  }

  // Matching all of the pile's faces would take as long as matching the mesh's.
  nearby = cells.filter(cell => has_near_face(cell, is_near))
  prove every face in wanted {
    every source in 0..cells.size {
      if is_only_holder(cells, source, face) { cells_with(nearby, face) == 1 }
    }
  } by {
    only_holder_is_counted(cells, source, face, cell => has_near_face(cell, is_near))
  }

  Set.of(faces.match_faces(nearby).open.map(open => open.face))
}

fn has_near_face(cell: Cell, is_near: [Bool]) -> Bool { cell.count(corner => is_near[corner]) >= 3 }

spec fn is_only_holder(cells: [Cell], source: Int, face: Face) -> Bool {
  0 <= source < cells.size
    and every position, cell in cells { has_face(cell, face) == (position == source) }
}

proof fn only_holder_is_counted(cells: [Cell], source: Int, face: Face, keep: fn(Cell) -> Bool) {
  claim if is_only_holder(cells, source, face) and keep(cells[source]) {
    cells_with(cells.filter(keep), face) == 1
  }

  if is_only_holder(cells, source, face) {
    (before, after) = (cells[..source], cells[source + 1..])
    prove cells == before + [cells[source]] + after
    count_range(before.filter(keep), cell => has_face(cell, face))
    count_range(after.filter(keep), cell => has_face(cell, face))
  }
}

// The face as its piece numbered it. There are two if two of the cell's corners were unified.
fn own_faces(pile: Pile, stitched: Stitched, side: CellFace) -> List<Face> {
  claim if is_bare(pile, stitched, side) {
    every own in result {
      is_only_holder(pile.mesh.cells, stitched.cell_sources[side.cell], own)
    }
  }

  faces.faces_of(pile.mesh.cells[stitched.cell_sources[side.cell]])
    .filter(own => has_points_of(own, pile, stitched, side))
}

// Whether these of the pile's points include the three that the face's cell had for it.
pub fn has_points_of(points: [u32], pile: Pile, stitched: Stitched, side: CellFace) -> Bool {
  claim side.cell < stitched.cell_sources.size
    and side.cell < stitched.mesh.cells.size
    and stitched.cell_sources[side.cell] < pile.mesh.cells.size
  claim result == every n in 0..3 {
    any k in 0..4 {
      stitched.mesh.cells[side.cell][k] == side.face[n]
        and points.has(pile.mesh.cells[stitched.cell_sources[side.cell]][k])
    }
  }

  own = pile.mesh.cells[stitched.cell_sources[side.cell]]
  saved = stitched.mesh.cells[side.cell]
  side.face.all(corner => [0, 1, 2, 3].any(k => saved[k] == corner and points.has(own[k])))
}
