// Finds the faces that have too many cells, or two on the same side.
import ./faces { Face, Faces, MatchedFace, face_center }
import ./findings { Finding }
import ./mesh { Mesh }
import ./pile { Pile }
import ./stitch { Stitched }

pub fn overshared(pile: Pile, stitched: Stitched, matching: Faces) -> List<Finding> {
  claim every face, _ in matching.overshared { reports_overshared(result, stitched.mesh, face) }

  mesh = stitched.mesh
  var found = List<Finding>()
  for face, sharers in matching.overshared {
    cells = sharers.map(cell => stitched.cell_sources[cell])
    found.push(Finding {
      kind: :overshared_face,
      at: face_center(mesh, face),
      detail: "it's shared by {cells.size} cells: {cells.map(cell => pile.cell_name(cell)).join(", ")}",
      seams: pile.seams_between(cells),
      cells,
    })
  }

  found
}

pub spec fn reports_overshared(found: [Finding], mesh: Mesh, face: Face) -> Bool {
  any finding in found {
    finding.kind == :overshared_face and identical(finding.at, some(face_center(mesh, face)))
  }
}

// This finds a tangle even if the solver has reordered the corners to make each volume positive.
pub fn folded(pile: Pile, stitched: Stitched, matching: Faces) -> List<Finding> {
  mesh = stitched.mesh
  var found = List<Finding>()
  for MatchedFace { face, first, second } in matching.matched {
    side = faces.side_of_cell(mesh, face, first)
    if side == :level or side != faces.side_of_cell(mesh, face, second) { continue }
    cells = [first, second].map(cell => stitched.cell_sources[cell])
    found.push(Finding {
      kind: :folded_face,
      at: face_center(mesh, face),
      detail: "{pile.cell_name(cells[0])} and {pile.cell_name(cells[1])} are on the same side of it",
      seams: pile.seams_between(cells),
      cells,
    })
  }

  found
}
