// Sums up each seam. Two pieces have one if they share so much as a point, or a problem.
import ./copies
import ./faces { Faces }
import ./findings { Finding, Kind }
import ./geometry { corners_of }
import ./pile { PiecePair, Pile }
import ./stitch { Stitched }

pub data Seam {
  pieces: PiecePair,
  faces: Int = 0,  // Faces that have one cell from each piece.
  area: F64 = 0.0,
  points: Int = 0,          // Points that are corners of cells that each piece owns.
  gap_closed: F64 = 0.0,    // The furthest apart that the two pieces had one of those points.
  borrowed_cells: Int = 0,  // Cells that either piece borrowed from the other.
  problems: List<Kind> = [],
}

type Survey { seams: Map<PiecePair, Seam> = Map() }

fn Survey.seam(edit self, pieces: PiecePair) -> edit Seam {
  @seams.get_or_insert(pieces, Seam { pieces })
}

pub fn survey(pile: Pile, stitched: Stitched, matching: Faces, found: [Finding]) -> List<Seam> {
  var all = Survey {}
  all.count_faces(pile, stitched, matching)
  all.count_points(pile, stitched)
  all.count_borrowed_cells(pile, stitched)
  for finding in found {
    for pieces in finding.seams { all.seam(pieces).problems.push(finding.kind) }
  }

  all.seams.values().sorted_by(seam => (seam.pieces.first, seam.pieces.second))
}

fn Survey.count_faces(edit self, pile: Pile, stitched: Stitched, matching: Faces) {
  piece_of = stitched.cell_pieces(pile)
  for pair in matching.matched {
    if piece_of[pair.first] == piece_of[pair.second] { continue }
    [a, b, c] = corners_of(stitched.mesh, pair.face)
    edit seam = @seam(PiecePair.of(piece_of[pair.first], piece_of[pair.second]))
    seam.faces += 1
    seam.area += geometry.area(a, b, c)
  }
}

fn Survey.count_points(edit self, pile: Pile, stitched: Stitched) {
  is_owned = pile.points_in_owned_cells()
  for _, points in copies.groups(stitched.point_originals) {
    held_by =
      points.filter(point => is_owned[point]).group_by(point => pile.point_origin(point).piece)
    for pieces in PiecePair.among(held_by.keys()) {
      gap = pile.mesh.points[held_by[pieces.first][0]] - pile.mesh.points[held_by[pieces.second][0]]
      edit seam = @seam(pieces)
      seam.points += 1
      seam.gap_closed = max(seam.gap_closed, gap.length())
    }
  }
}

fn Survey.count_borrowed_cells(edit self, pile: Pile, stitched: Stitched) {
  for cell, original in stitched.cell_originals {
    if not pile.is_borrowed_cell[cell] or pile.is_borrowed_cell[original] { continue }
    (borrower, owner) = (pile.cell_origin(cell).piece, pile.cell_origin(original).piece)
    if borrower != owner { @seam(PiecePair.of(borrower, owner)).borrowed_cells += 1 }
  }
}
