// Finds the cells that no piece owns or that two do, and those that have no volume or a negative
// one.
import ./figures { measure }
import ./findings { Finding, Kind }
import ./geometry { corners_of }
import ./pile { Pile }
import ./stitch { Stitched }

pub fn missing_or_repeated(pile: Pile, stitched: Stitched) -> List<Finding> {
  claim reports_repeats(result, pile, stitched.cell_originals)

  var found = List<Finding>()
  for cell, original in stitched.cell_originals {
    // An original is only borrowed if every copy is.
    if pile.is_borrowed_cell[cell] and original == cell {
      detail = "{pile.cell_name(cell)} is borrowed, but no piece owns it"
      points = pile.mesh.cells[cell].map(corner => stitched.point_originals[corner])
      found.push(Finding { kind: :missing_cell, at: pile.cell_center(cell), detail, points })
    } else if not pile.is_borrowed_cell[cell] and original != cell {
      detail = "{pile.cell_name(cell)} is also owned as {pile.cell_name(original)}, which is kept"
      seams = pile.seams_between([cell, original])
      found.push(Finding {
        kind: :repeated_cell,
        at: pile.cell_center(cell),
        detail,
        seams,
        cells: [original],
      })
    }
  }

  found
}

// Whether each owned cell that another stands for has a finding, which marks that other.
pub spec fn reports_repeats(found: [Finding], pile: Pile, originals: [Size]) -> Bool {
  every cell, original in originals {
    if not pile.is_borrowed_cell[cell] and original != cell {
      any finding in found {
        finding.kind == :repeated_cell and finding.cells.has(original)
      }
    }
  }
}

pub fn inverted_or_flat(pile: Pile, stitched: Stitched) -> List<Finding> {
  var found = List<Finding>()
  for position, source in stitched.cell_sources {
    [a, b, c, d] = corners_of(stitched.mesh, stitched.mesh.cells[position])
    (kind, problem) = match geometry.side_of(a, b, c, d) {
      :in_front => continue
      :behind => (Kind.inverted_cell, "has a volume of {measure(geometry.volume(a, b, c, d))}")
      :level => (Kind.flat_cell, "has no volume")
    }

    detail = "{pile.cell_name(source)} {problem}"
    found.push(Finding { kind, at: pile.cell_center(source), detail, cells: [source] })
  }

  found
}
