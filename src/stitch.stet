// Makes one mesh from the pile.
import arrays
import ./copies
import ./mesh { Cell, Mesh, sorted_corners }
import ./pile { Pile }
import ./unify

pub data Stitched {
  mesh: Mesh,
  // For each of the mesh's points and cells, the position in the pile that it was taken from.
  point_sources: List<Size>,
  cell_sources: List<Size>,
  // For each of the pile's points and cells, the position in the pile of its original.
  point_originals: List<Size>,
  cell_originals: List<Size>,
}

pub fn stitch(pile: Pile, distance: F64?) -> Stitched {
  point_originals = unify.unify_points(pile, distance)
  unified = pile.mesh.cells.map(cell => renumbered(cell, point_originals))

  // Cells with the same corners, in any order, are copies. An owned one outranks a borrowed one.
  cell_originals = copies.choose_originals(
    unified.map(cell => sorted_corners(cell)),
    pile.is_borrowed_cell.map(is_borrowed => if is_borrowed { u8(1) } else { u8(0) }),
  )
  cell_sources = owned_originals(cell_originals, pile.is_borrowed_cell)
  (point_sources, cells) =
    compacted(cell_sources.map(source => unified[source]), pile.mesh.points.size)

  mesh = Mesh {
    points: point_sources.map(source => pile.mesh.points[source]),
    cells,
    point_fields: pile.mesh.point_fields.map(field => field.select(point_sources)),
    cell_fields: pile.mesh.cell_fields.map(field => field.select(cell_sources)),
  }

  Stitched { mesh, point_sources, cell_sources, point_originals, cell_originals }
}

fn renumbered(cell: Cell, numbers: [Size]) -> Cell {
  arrays.map(cell, corner => u32(numbers[corner]))
}

fn owned_originals(originals: [Size], is_borrowed: [Bool]) -> List<Size> {
  var kept = List<Size>()
  for cell, original in originals {
    if original == cell and not is_borrowed[cell] { kept.push(cell) }
  }

  kept
}

// Returns the points that the cells use, in order, and the cells with their corners numbered by
// that list.
fn compacted(cells: [Cell], point_count: Size) -> (List<Size>, List<Cell>) {
  var is_used = List.filled(point_count, false)
  for cell in cells {
    for corner in cell { is_used[corner] = true }
  }

  var used = List<Size>(), numbers = List<Size>()
  for point in 0..point_count {
    numbers.push(used.size)
    if is_used[point] { used.push(point) }
  }

  renumbered_cells = cells.map(cell => renumbered(cell, numbers))
  (used, renumbered_cells)
}
