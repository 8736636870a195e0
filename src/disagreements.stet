// Reports the points and cells whose copies have values that disagree.
import ./copies { are_originals }
import ./findings { Finding }
import ./mesh { Field }
import ./pile { PiecePair, Pile }
import ./stitch { Stitched }
import ./values { Tolerances, rows_disagree }
import ./vtu

pub fn at_points(pile: Pile, stitched: Stitched, tolerances: Tolerances) -> List<Finding> {
  proved require are_originals(stitched.point_originals, pile.mesh.points.size)
  claim reports_point_values(result, pile, stitched.point_originals, tolerances)

  fields = pile.mesh.point_fields
  is_owned = pile.points_in_owned_cells()
  values.disagreements(fields, stitched.point_originals, tolerances).map(points => {
    detail = describe_values(fields, points, tolerances, point => {
      pile.point_name(point) + role(is_owned[point], point == points[0])
    })

    seams = seams_in_dispute(fields, points, tolerances, point => pile.point_origin(point).piece)
    Finding { kind: :disagreeing_point, at: pile.mesh.points[points[0]], detail, seams, points }
  })
}

pub fn in_cells(pile: Pile, stitched: Stitched, tolerances: Tolerances) -> List<Finding> {
  proved require are_originals(stitched.cell_originals, pile.mesh.cells.size)
  claim reports_cell_values(result, pile, stitched.cell_originals, tolerances)

  fields = pile.mesh.cell_fields
  values.disagreements(fields, stitched.cell_originals, tolerances).map(cells => {
    detail = describe_values(fields, cells, tolerances, cell => {
      pile.cell_name(cell) + role(not pile.is_borrowed_cell[cell], cell == cells[0])
    })

    seams = seams_in_dispute(fields, cells, tolerances, cell => pile.cell_origin(cell).piece)
    Finding { kind: :disagreeing_cell, at: pile.cell_center(cells[0]), detail, seams, cells }
  })
}

// Where three pieces meet and one is off, the seam between the other two is sound.
fn seams_in_dispute(
  fields: [Field],
  rows: [Size],
  tolerances: Tolerances,
  piece_of: fn(Size) -> Int,
) -> List<PiecePair> {
  held_by = rows.group_by(piece_of)
  PiecePair.among(held_by.keys()).filter(pair => {
    held = held_by[pair.first] + held_by[pair.second]
    values.any_field_disagrees(fields, held, tolerances)
  })
}

table role(is_owned: Bool, is_original: Bool) -> Str {
  false | _     => " (borrowed)"
  true  | true  => " (kept)"
  true  | false => ""
}

// Gives every copy's exact value, in each field that disagrees.
fn describe_values(
  fields: [Field],
  rows: [Size],
  tolerances: Tolerances,
  name_of: fn(Size) -> Text,
) -> Text {
  var parts = List<Text>()
  for field in fields {
    if not values.field_disagrees(field, rows, tolerances) { continue }
    held = rows.map(row => "{vtu.row_text(field, row)} in {name_of(row)}")
    parts.push("{field.name} is {held.join(", ")}")
  }

  parts.join("; ")
}

// Whether any two copies of a point that disagree are in a finding, at the place of their original.
pub spec fn reports_point_values(
  found: [Finding],
  pile: Pile,
  originals: [Size],
  tolerances: Tolerances,
) -> Bool {
  every a in 0..originals.size {
    every b in 0..originals.size {
      if a != b
          and originals[a] == originals[b]
          and rows_disagree(pile.mesh.point_fields, a, b, tolerances) {
        any finding in found {
          finding.kind == :disagreeing_point
            and identical(finding.at, some(pile.mesh.points[originals[a]]))
            and finding.points.has(a)
            and finding.points.has(b)
            and finding.points.has(originals[a])
        }
      }
    }
  }
}

pub spec fn reports_cell_values(
  found: [Finding],
  pile: Pile,
  originals: [Size],
  tolerances: Tolerances,
) -> Bool {
  every a in 0..originals.size {
    every b in 0..originals.size {
      if a != b
          and originals[a] == originals[b]
          and rows_disagree(pile.mesh.cell_fields, a, b, tolerances) {
        any finding in found {
          finding.kind == :disagreeing_cell and finding.cells.has(a) and finding.cells.has(b)
        }
      }
    }
  }
}
