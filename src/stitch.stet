// Makes one mesh from the pile.
import ./copies { are_originals }
import ./mesh { Cell, Field, Mesh, cell_of, is_selection, sorted_corners }
import ./pile { Pile }
import ./unify

pub data Stitched {
  mesh: Mesh,
  // For each of the mesh's points and cells, the position in the pile that it was taken from.
  point_sources: List<Size>,
  cell_sources: List<Size>,
  // For each of the pile's points and cells, the position in the pile of its original.
  point_originals: List<Size>,
  cell_originals: List<Size>,
}

pub spec fn Stitched.has_no_cell_twice(self) -> Bool {
  every i, source in @cell_sources {
    every j in 0..i { @cell_sources[j] != source }
  }
}

// The piece that one of the mesh's cells came from.
pub fn Stitched.piece_of(self, pile: Pile, cell: Size) -> Int {
  pile.cell_origin(@cell_sources[cell]).piece
}

// The same for every cell, which is quicker than asking again at each of its faces.
pub fn Stitched.cell_pieces(self, pile: Pile) -> List<Int> {
  claim result.size == @cell_sources.size
  claim every cell, source in @cell_sources { result[cell] == pile.cell_origin(source).piece }

  List.filled_by(@cell_sources.size, cell => @piece_of(pile, cell))
}

pub fn Stitched.cell_name(self, pile: Pile, cell: Size) -> Text {
  pile.cell_name(@cell_sources[cell])
}

pub fn stitch(pile: Pile, distance: F64?) -> Stitched {
  spec cells_in = pile.mesh.cells
  spec kept = result.cell_sources

  // The claims after these go by which points are unified, so these say which may be.
  claim are_originals(result.point_originals, pile.mesh.points.size)
  claim unify.keeps_ids_apart(result.point_originals, pile)
  claim unify.joins_exact_copies(result.point_originals, pile)
  claim unify.moves_no_point_far(result.point_originals, pile, distance)
  claim unify.collapses_no_edge(result.point_originals, pile)

  // No borrowed cell appears, and every owned one appears exactly once: as itself, or as another
  // piece's copy of it.
  claim result.mesh.cells.size == kept.size
  claim every source in kept { not pile.is_borrowed_cell[source] }
  claim every cell in 0..cells_in.size {
    if not pile.is_borrowed_cell[cell] {
      any source in kept {
        source == cell or are_one_cell(pile, result.point_originals, source, cell)
      }
    }
  }

  claim every i in 0..kept.size {
    every j in 0..i {
      kept[j] < kept[i] and not are_one_cell(pile, result.point_originals, kept[i], kept[j])
    }
  }

  // A cell is only dropped in favor of its original, which is how the report learns of it.
  claim are_originals(result.cell_originals, cells_in.size)
  claim every cell, original in result.cell_originals {
    if not pile.is_borrowed_cell[cell] and original == cell { kept.has(cell) }
  }

  // A cell keeps its corners in their order, each at its original.
  claim every i, cell in result.mesh.cells {
    every k in 0..4 {
      result.point_sources[cell[k]] == result.point_originals[cells_in[kept[i]][k]]
    }
  }

  // So each of its corners is still at a point with the id that it had.
  claim every i, cell in result.mesh.cells {
    every k in 0..4 {
      pile.point_ids.get(result.point_sources[cell[k]]) == pile.point_ids.get(cells_in[kept[i]][k])
    }
  }

  claim result.mesh.points.size == result.point_sources.size
  claim every i, source in result.point_sources {
    identical(result.mesh.points[i], pile.mesh.points[source])
  }

  // Every value is one that a piece held.
  claim are_selections(result.mesh.cell_fields, pile.mesh.cell_fields, kept)
  claim are_selections(result.mesh.point_fields, pile.mesh.point_fields, result.point_sources)

  point_originals = unify.unify_points(pile, distance)
  unified = pile.mesh.cells.map(cell => renumbered(cell, point_originals))

  cell_originals = match_cells(pile, unified.map(cell => sorted_corners(cell)))
  cell_sources = owned_originals(cell_originals, pile.is_borrowed_cell)
  (point_sources, cells) =
    compacted(cell_sources.map(source => unified[source]), pile.mesh.points.size)

  mesh = Mesh {
    points: point_sources.map(source => pile.mesh.points[source]),
    cells,
    point_fields: pile.mesh.point_fields.map(field => field.select(point_sources)),
    cell_fields: pile.mesh.cell_fields.map(field => field.select(cell_sources)),
  }

  Stitched { mesh, point_sources, cell_sources, point_originals, cell_originals }
}

// Whether two pieces each have this cell, which has the same four different corners in both once
// their points are unified.
spec fn are_one_cell(pile: Pile, originals: [Size], a: Size, b: Size) -> Bool {
  corners = sorted_corners(renumbered(pile.mesh.cells[a], originals))
  pile.cell_origin(a).piece != pile.cell_origin(b).piece
    and corners == sorted_corners(renumbered(pile.mesh.cells[b], originals))
    and corners[0] < corners[1] < corners[2] < corners[3]
}

spec fn are_selections(parts: [Field], wholes: [Field], rows: [Size]) -> Bool {
  parts.size == wholes.size and every i, part in parts { is_selection(part, wholes[i], rows) }
}

fn renumbered(cell: Cell, numbers: [Size]) -> Cell {
  claim every k in 0..4 { cell[k] < numbers.size and result[k] == numbers[cell[k]] }

  cell_of(k => numbers[cell[k]])
}

// Returns each cell's original, given its sorted corners. An owned cell outranks a borrowed one.
fn match_cells(pile: Pile, corners: [Cell]) -> List<Size> {
  ranks = pile.is_borrowed_cell.map(is_borrowed => if is_borrowed { u8(1) } else { u8(0) })
  chosen = copies.choose_originals(corners, ranks)
  List.filled_by(corners.size, cell => {
    // Coordinates that were saved with too few digits can give different cells the same corners.
    // So a piece's own cells are never copies of each other, and nor are owned ones that collapsed.
    [a, b, c, d] = corners[cell]
    is_copy = pile.is_borrowed_cell[cell]
      or (a < b < c < d and pile.cell_origin(cell).piece != pile.cell_origin(chosen[cell]).piece)
    if is_copy { chosen[cell] } else { cell }
  })
}

fn owned_originals(originals: [Size], is_borrowed: [Bool]) -> List<Size> {
  require originals.size == is_borrowed.size
  claim every cell in result {
    cell < originals.size and originals[cell] == cell and not is_borrowed[cell]
  }

  claim every cell in 0..originals.size {
    if originals[cell] == cell and not is_borrowed[cell] { result.has(cell) }
  }

  claim every i in 0..result.size {
    every j in 0..i { result[j] < result[i] }
  }

  var kept = List<Size>()
  for cell, original in originals {
    if original == cell and not is_borrowed[cell] { kept.push(cell) }
  }

  kept
}

// Returns the points that the cells use, in order, and the cells with their corners numbered by
// that list.
fn compacted(cells: [Cell], point_count: Size) -> (List<Size>, List<Cell>) {
  claim result.1.size == cells.size
  claim every i, cell in result.1 {
    every k in 0..4 { cell[k] < result.0.size and result.0[cell[k]] == cells[i][k] }
  }

  var is_used = List.filled(point_count, false)
  for done, cell in cells {
    invariant every i in 0..done {
      every k in 0..4 { cells[i][k] < point_count and is_used[cells[i][k]] }
    }

    for corner in cell { is_used[corner] = true }
  }

  var used = List<Size>(), numbers = List<Size>()
  for point in 0..point_count {
    invariant numbers.size == point
    invariant every p in 0..point {
      if is_used[p] { numbers[p] < used.size and used[numbers[p]] == p }
    }

    numbers.push(used.size)
    if is_used[point] { used.push(point) }
  }

  renumbered_cells = cells.map(cell => renumbered(cell, numbers))
  (used, renumbered_cells)
}
