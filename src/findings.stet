// Looks for all that's wrong with a stitched mesh, and puts each thing into words.
import ./copies { are_originals }
import ./cracks
import ./faces { Face, Faces, MatchedFace, face_center }
import ./figures { measure }
import ./geometry { corners_of }
import ./holes
import ./mesh { Field, Mesh, Point }
import ./open_faces
import ./pile { PiecePair, Pile }
import ./spaces { obstacles_in }
import ./splits
import ./stitch { Stitched }
import ./thin_walls
import ./values { Tolerances, rows_disagree }
import ./vtu
import ./walls

// The report lists the kinds in the order of these rows, and nothing else goes by that order.
//
// A kind's mark is its bit in the saved mesh's stitch_problems, or 0 if it marks nothing. Those
// that aren't problems are listed only so that the user can see that they're the ones they meant.
pub table Kind         | label: Str             | mark: Marks | is_problem: Bool {
  crack                | "crack"                | 1           | true
  hole                 | "hole"                 | 2           | true
  overlap              | "overlap"              | 4           | true
  detached_part        | "detached part"        | 8           | true
  overshared_face      | "overshared face"      | 16          | true
  folded_face          | "folded face"          | 32          | true
  missing_cell         | "missing cell"         | 64          | true
  repeated_cell        | "repeated cell"        | 128         | true
  inverted_cell        | "inverted cell"        | 256         | true
  flat_cell            | "flat cell"            | 512         | true
  disagreeing_point    | "disagreeing point"    | 1024        | true
  disagreeing_cell     | "disagreeing cell"     | 2048        | true
  closed_wall          | "closed wall"          | 4096        | true
  split_point          | "split point"          | 8192        | true
  wrong_obstacle_count | "wrong obstacle count" | 0           | true
  obstacle             | "obstacle"             | 0           | false
  thin_wall            | "thin wall"            | 0           | false
}

// The sum of some different kinds' marks.
pub type Marks = u32 where it < 16_384

// The kind of each finding that's a problem.
pub fn problems(found: [Finding]) -> List<Kind> {
  claim result.is_empty() == every finding in found { finding.kind is :obstacle | :thin_wall }

  found.map(finding => finding.kind).filter(kind => kind.is_problem)
}

pub data Finding {
  kind: Kind,
  at: Point?,  // A problem of the whole mesh has no place.
  detail: Text,
  seams: List<PiecePair> = [],  // The seams that it counts against.
  cells: List<Size> = [],       // The cells and points to mark, as positions in the pile.
  points: List<Size> = [],
}

pub data Checks { tolerances: Tolerances, crack_width: F64? = none, obstacles: Size = 0 }

pub fn inspect(pile: Pile, stitched: Stitched, matching: Faces, checks: Checks) -> List<Finding> {
  proved require are_originals(stitched.point_originals, pile.mesh.points.size)
  proved require are_originals(stitched.cell_originals, pile.mesh.cells.size)
  proved require stitched.has_no_cell_twice()
  claim every face, _ in matching.overshared { reports_overshared(result, stitched.mesh, face) }
  claim reports_point_values(result, pile, stitched.point_originals, checks.tolerances)
  claim reports_cell_values(result, pile, stitched.cell_originals, checks.tolerances)
  claim reports_repeats(result, pile, stitched.cell_originals)
  claim walls.reports_walls(result, pile, stitched, matching.matched)
  claim splits.reports_splits(result, pile, stitched.point_originals)
  claim if obstacles_in(result) < checks.obstacles {
    any finding in result { finding.kind == :wrong_obstacle_count }
  }

  split_points = splits.find(pile, stitched.point_originals)
  var open = open_faces.of(pile, stitched, matching.open, split_points)
  thin = thin_walls.find(stitched.mesh, open)
  thin_walls.mark_sides(edit open, thin)
  all_cracks = cracks.find(pile, stitched, open, checks.crack_width)
  part_of = holes.parts(stitched.mesh.cells.size, matching)
  shells = spaces.among(holes.inner_shells(stitched.mesh, matching.open, part_of), open, all_cracks)

  var found = all_cracks.map(crack => crack.finding(pile, stitched, open))
  found.append(spaces.inspect(pile, stitched, open, shells, checks.obstacles))
  found.append(part_findings(pile, stitched, part_of))
  found.append(ownership_findings(pile, stitched))
  found.append(shape_findings(pile, stitched))
  found.append(overshared_findings(pile, stitched, matching))
  found.append(folded_findings(pile, stitched, matching))
  found.append(point_value_findings(pile, stitched, checks.tolerances))
  found.append(cell_value_findings(pile, stitched, checks.tolerances))
  found.append(walls.inspect(pile, stitched, matching))
  found.append(split_points.map(split => split.finding(pile)))
  found.append(thin.map(wall => thin_walls.finding(pile, stitched, open, wall)))
  prove splits.reports_splits(found, pile, stitched.point_originals)
  found.sort_by_int(finding => Int(finding.kind))
  found
}

spec fn reports_overshared(found: [Finding], mesh: Mesh, face: Face) -> Bool {
  any finding in found {
    finding.kind == :overshared_face and identical(finding.at, some(face_center(mesh, face)))
  }
}

// Whether any two copies of a point that disagree are in a finding, at the place of their original.
pub spec fn reports_point_values(
  found: [Finding],
  pile: Pile,
  originals: [Size],
  tolerances: Tolerances,
) -> Bool {
  every a in 0..originals.size {
    every b in 0..originals.size {
      if a != b
          and originals[a] == originals[b]
          and rows_disagree(pile.mesh.point_fields, a, b, tolerances) {
        any finding in found {
          finding.kind == :disagreeing_point
            and identical(finding.at, some(pile.mesh.points[originals[a]]))
            and finding.points.has(a)
            and finding.points.has(b)
            and finding.points.has(originals[a])
        }
      }
    }
  }
}

pub spec fn reports_cell_values(
  found: [Finding],
  pile: Pile,
  originals: [Size],
  tolerances: Tolerances,
) -> Bool {
  every a in 0..originals.size {
    every b in 0..originals.size {
      if a != b
          and originals[a] == originals[b]
          and rows_disagree(pile.mesh.cell_fields, a, b, tolerances) {
        any finding in found {
          finding.kind == :disagreeing_cell and finding.cells.has(a) and finding.cells.has(b)
        }
      }
    }
  }
}

// Whether each owned cell that another stands for has a finding, which marks that other.
pub spec fn reports_repeats(found: [Finding], pile: Pile, originals: [Size]) -> Bool {
  every cell, original in originals {
    if not pile.is_borrowed_cell[cell] and original != cell {
      any finding in found {
        finding.kind == :repeated_cell and finding.cells.has(original)
      }
    }
  }
}

// Every part but the largest is detached.
fn part_findings(pile: Pile, stitched: Stitched, part_of: [Size]) -> List<Finding> {
  var parts = Map<Size, List<Size>>()
  for cell, part in part_of {
    parts.get_or_insert(part, []).push(stitched.cell_sources[cell])
  }

  by_size = parts.values().sorted_by(cells => -cells.size)
  by_size.last_items(max(by_size.size - 1, 0)).map(cells => {
    detail = "{pile.cell_name(cells[0])} is in a part of {cells.size.with_noun("cell")}"
      + " that shares no face with the rest"
    Finding { kind: :detached_part, at: pile.cell_center(cells[0]), detail, cells }
  })
}

fn ownership_findings(pile: Pile, stitched: Stitched) -> List<Finding> {
  claim reports_repeats(result, pile, stitched.cell_originals)

  var found = List<Finding>()
  for cell, original in stitched.cell_originals {
    // An original is only borrowed if every copy is.
    if pile.is_borrowed_cell[cell] and original == cell {
      detail = "{pile.cell_name(cell)} is borrowed, but no piece owns it"
      points = pile.mesh.cells[cell].map(corner => stitched.point_originals[corner])
      found.push(Finding { kind: :missing_cell, at: pile.cell_center(cell), detail, points })
    } else if not pile.is_borrowed_cell[cell] and original != cell {
      detail = "{pile.cell_name(cell)} is also owned as {pile.cell_name(original)}, which is kept"
      seams = pile.seams_between([cell, original])
      found.push(Finding {
        kind: :repeated_cell,
        at: pile.cell_center(cell),
        detail,
        seams,
        cells: [original],
      })
    }
  }

  found
}

fn shape_findings(pile: Pile, stitched: Stitched) -> List<Finding> {
  var found = List<Finding>()
  for position, source in stitched.cell_sources {
    [a, b, c, d] = corners_of(stitched.mesh, stitched.mesh.cells[position])
    (kind, problem) = match geometry.side_of(a, b, c, d) {
      :in_front => continue
      :behind => (Kind.inverted_cell, "has a volume of {measure(geometry.volume(a, b, c, d))}")
      :level => (Kind.flat_cell, "has no volume")
    }

    detail = "{pile.cell_name(source)} {problem}"
    found.push(Finding { kind, at: pile.cell_center(source), detail, cells: [source] })
  }

  found
}

fn overshared_findings(pile: Pile, stitched: Stitched, matching: Faces) -> List<Finding> {
  claim every face, _ in matching.overshared { reports_overshared(result, stitched.mesh, face) }

  mesh = stitched.mesh
  var found = List<Finding>()
  for face, sharers in matching.overshared {
    cells = sharers.map(cell => stitched.cell_sources[cell])
    found.push(Finding {
      kind: :overshared_face,
      at: face_center(mesh, face),
      detail: "it's shared by {cells.size} cells: {cells.map(cell => pile.cell_name(cell)).join(", ")}",
      seams: pile.seams_between(cells),
      cells,
    })
  }

  found
}

// This finds a tangle even if the solver has reordered the corners to make each volume positive.
fn folded_findings(pile: Pile, stitched: Stitched, matching: Faces) -> List<Finding> {
  mesh = stitched.mesh
  var found = List<Finding>()
  for MatchedFace { face, first, second } in matching.matched {
    side = faces.side_of_cell(mesh, face, first)
    if side == :level or side != faces.side_of_cell(mesh, face, second) { continue }
    cells = [first, second].map(cell => stitched.cell_sources[cell])
    found.push(Finding {
      kind: :folded_face,
      at: face_center(mesh, face),
      detail: "{pile.cell_name(cells[0])} and {pile.cell_name(cells[1])} are on the same side of it",
      seams: pile.seams_between(cells),
      cells,
    })
  }

  found
}

fn point_value_findings(pile: Pile, stitched: Stitched, tolerances: Tolerances) -> List<Finding> {
  proved require are_originals(stitched.point_originals, pile.mesh.points.size)
  claim reports_point_values(result, pile, stitched.point_originals, tolerances)

  fields = pile.mesh.point_fields
  is_owned = pile.points_in_owned_cells()
  values.disagreements(fields, stitched.point_originals, tolerances).map(points => {
    detail = describe_values(fields, points, tolerances, point => {
      pile.point_name(point) + role(is_owned[point], point == points[0])
    })

    seams = seams_in_dispute(fields, points, tolerances, point => pile.point_origin(point).piece)
    Finding { kind: :disagreeing_point, at: pile.mesh.points[points[0]], detail, seams, points }
  })
}

fn cell_value_findings(pile: Pile, stitched: Stitched, tolerances: Tolerances) -> List<Finding> {
  proved require are_originals(stitched.cell_originals, pile.mesh.cells.size)
  claim reports_cell_values(result, pile, stitched.cell_originals, tolerances)

  fields = pile.mesh.cell_fields
  values.disagreements(fields, stitched.cell_originals, tolerances).map(cells => {
    detail = describe_values(fields, cells, tolerances, cell => {
      pile.cell_name(cell) + role(not pile.is_borrowed_cell[cell], cell == cells[0])
    })

    seams = seams_in_dispute(fields, cells, tolerances, cell => pile.cell_origin(cell).piece)
    Finding { kind: :disagreeing_cell, at: pile.cell_center(cells[0]), detail, seams, cells }
  })
}

// Where three pieces meet and one is off, the seam between the other two is sound.
fn seams_in_dispute(
  fields: [Field],
  rows: [Size],
  tolerances: Tolerances,
  piece_of: fn(Size) -> Int,
) -> List<PiecePair> {
  held_by = rows.group_by(piece_of)
  PiecePair.among(held_by.keys()).filter(pair => {
    held = held_by[pair.first] + held_by[pair.second]
    values.any_field_disagrees(fields, held, tolerances)
  })
}

table role(is_owned: Bool, is_original: Bool) -> Str {
  false | _     => " (borrowed)"
  true  | true  => " (kept)"
  true  | false => ""
}

// Gives every copy's exact value, in each field that disagrees.
fn describe_values(
  fields: [Field],
  rows: [Size],
  tolerances: Tolerances,
  name_of: fn(Size) -> Text,
) -> Text {
  var parts = List<Text>()
  for field in fields {
    if not values.field_disagrees(field, rows, tolerances) { continue }
    held = rows.map(row => "{vtu.row_text(field, row)} in {name_of(row)}")
    parts.push("{field.name} is {held.join(", ")}")
  }

  parts.join("; ")
}
