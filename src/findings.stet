// Looks for all that's wrong with a stitched mesh, and puts each thing into words.
import printf
import ./faces { Faces, MatchedFace }
import ./geometry { center_of, corners_of }
import ./mesh { Point }
import ./pile { Pile }
import ./stitch { Stitched }

pub table Kind    | label: Str {
  overshared_face | "overshared face"
  folded_face     | "folded face"
  missing_cell    | "missing cell"
  repeated_cell   | "repeated cell"
  inverted_cell   | "inverted cell"
  flat_cell       | "flat cell"
}

pub data Finding { kind: Kind, at: Point, detail: Text }

pub fn inspect(pile: Pile, stitched: Stitched, matching: Faces) -> List<Finding> {
  var found = ownership_findings(pile, stitched)
  found.append(shape_findings(pile, stitched))
  found.append(face_findings(pile, stitched, matching))
  found.sort_by_int(finding => Int(finding.kind))
  found
}

fn ownership_findings(pile: Pile, stitched: Stitched) -> List<Finding> {
  var found = List<Finding>()
  for cell, original in stitched.cell_originals {
    // An original is only borrowed if every copy is.
    if pile.is_borrowed_cell[cell] and original == cell {
      detail = "{pile.cell_name(cell)} is borrowed, but no piece owns it"
      found.push(Finding { kind: :missing_cell, at: cell_center(pile, cell), detail })
    } else if not pile.is_borrowed_cell[cell] and original != cell {
      detail = "{pile.cell_name(cell)} is also owned as {pile.cell_name(original)}, which is kept"
      found.push(Finding { kind: :repeated_cell, at: cell_center(pile, cell), detail })
    }
  }

  found
}

fn shape_findings(pile: Pile, stitched: Stitched) -> List<Finding> {
  var found = List<Finding>()
  for position, source in stitched.cell_sources {
    [a, b, c, d] = corners_of(stitched.mesh, stitched.mesh.cells[position])
    (kind, problem) = match geometry.side_of(a, b, c, d) {
      :in_front => continue
      :behind => (Kind.inverted_cell, "has a volume of {measure(geometry.volume(a, b, c, d))}")
      :level => (Kind.flat_cell, "has no volume")
    }

    detail = "{pile.cell_name(source)} {problem}"
    found.push(Finding { kind, at: cell_center(pile, source), detail })
  }

  found
}

fn face_findings(pile: Pile, stitched: Stitched, matching: Faces) -> List<Finding> {
  mesh = stitched.mesh
  var found = List<Finding>()
  for face, sharers in matching.overshared {
    names = sharers.map(cell => pile.cell_name(stitched.cell_sources[cell]))
    detail = "it's shared by {sharers.size} cells: {names.join(", ")}"
    found.push(Finding { kind: :overshared_face, at: center_of(corners_of(mesh, face)), detail })
  }

  // This finds a tangle even if the solver has reordered the corners to make each volume positive.
  for MatchedFace { face, first, second } in matching.matched {
    side = faces.side_of_cell(mesh, face, first)
    if side == :level or side != faces.side_of_cell(mesh, face, second) { continue }
    names = [first, second].map(cell => pile.cell_name(stitched.cell_sources[cell]))
    detail = "{names.join(" and ")} are on the same side of it"
    found.push(Finding { kind: :folded_face, at: center_of(corners_of(mesh, face)), detail })
  }

  found
}

fn cell_center(pile: Pile, cell: Int) -> Point {
  center_of(corners_of(pile.mesh, pile.mesh.cells[cell]))
}

// A length, an area or a volume, to four figures.
pub fn measure(value: F64) -> Text { printf.format_double(value, 'g', 4) }

// This has enough figures to find a small cell that's far from the origin.
pub fn place(point: Point) -> Text {
  "({[point.x, point.y, point.z].map(value => printf.format_double(value + 0.0, 'g', 9)).join(", ")})"
}
