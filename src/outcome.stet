// Works out all that a run gives back, from the pile. The spec's rules are claimed here, of the
// mesh that's saved, the report that's printed and the exit code.
import ./faces { Face, MatchedFace, cells_with, face_center }
import ./findings
import ./inspection { Checks }
import ./marks
import ./mesh { Mesh, Point }
import ./pile { Pile }
import ./report { has_line }
import ./seams
import ./spaces
import ./splits
import ./stitch
import ./unify { is_corner }
import ./values { rows_disagree }
import ./walls

pub data Outcome { mesh: Mesh, report: Text, exit_code: u8 }

pub fn of(pile: Pile, distance: F64?, checks: Checks) -> Outcome {
  spec plain = stitch.stitch(pile, distance)
  spec originals = plain.point_originals
  spec points = pile.mesh.points

  // So all that `stitch` claims of its mesh is true of the one that's saved.
  claim marks.only_adds_marks(result.mesh, plain.mesh)
  claim result.exit_code <= 1

  // In a run that exits with 0, no owned cell has another standing for it.
  claim every cell, is_borrowed in pile.is_borrowed_cell {
    is_borrowed or plain.cell_sources.has(cell) or result.exit_code == 1
  }

  claim every face: Face {
    if cells_with(result.mesh.cells, face) > 2 {
      result.exit_code == 1
        and has_line(result.report, "overshared face", face_center(plain.mesh, face))
    }
  }

  claim every a in 0..points.size {
    every b in 0..points.size {
      if a != b
          and originals[a] == originals[b]
          and rows_disagree(pile.mesh.point_fields, a, b, checks.tolerances) {
        result.exit_code == 1
          and has_line(result.report, "disagreeing point", points[originals[a]])
          and every i, source in plain.point_sources {
            if source == originals[a] {
              marks.shows(result.mesh.point_fields, i, :disagreeing_point)
            }
          }
      }
    }
  }

  claim every a, original in plain.cell_originals {
    every b, other in plain.cell_originals {
      if a != b
          and original == other
          and rows_disagree(pile.mesh.cell_fields, a, b, checks.tolerances) {
        result.exit_code == 1
      }
    }
  }

  claim every pair: MatchedFace {
    if walls.is_closed(pile, plain, pair) {
      result.exit_code == 1
        and marks.shows(result.mesh.cell_fields, pair.first, :closed_wall)
        and marks.shows(result.mesh.cell_fields, pair.second, :closed_wall)
        and any at: Point { has_line(result.report, "closed wall", at) }
    }
  }

  claim every a in 0..points.size {
    every b in 0..points.size {
      if splits.are_split(pile, originals, a, b) {
        result.exit_code == 1
          and (any at: Point {
            splits.is_place_of(at, pile, pile.point_ids[a])
              and has_line(result.report, "split point", at)
          })
          and every i, source in plain.point_sources {
            if source == a { marks.shows(result.mesh.point_fields, i, :split_point) }
          }
      }
    }
  }

  // However points are unified, two values at one place can't disagree in a run that exits with 0,
  // unless their ids differ.
  claim every a in 0..points.size {
    every b in 0..points.size {
      if a != b and is_corner(pile, a) and is_corner(pile, b) and points[a] == points[b] {
        result.exit_code == 1
          or not rows_disagree(pile.mesh.point_fields, a, b, checks.tolerances)
          or (pile.has_ids() and pile.point_ids[a] != pile.point_ids[b])
      }
    }
  }

  // Nor can two values of one id, wherever they are.
  claim every a, id in pile.point_ids {
    every b, other in pile.point_ids {
      if a != b and is_corner(pile, a) and is_corner(pile, b) and id == other {
        result.exit_code == 1 or not rows_disagree(pile.mesh.point_fields, a, b, checks.tolerances)
      }
    }
  }

  // A run that lists fewer obstacles than were given never exits with 0.
  spec listed = inspection.inspect(pile, plain, faces.match_faces(plain.mesh.cells), checks)
  claim result.exit_code == 1 or spaces.obstacles_in(listed) >= checks.obstacles
  claim every finding in listed { has_line(result.report, finding.kind.label, finding.at) }

  stitched = stitch.stitch(pile, distance)
  matching = faces.match_faces(stitched.mesh.cells)
  found = inspection.inspect(pile, stitched, matching, checks)
  all_seams = seams.survey(pile, stitched, matching, found)
  text = report.text(pile, stitched, all_seams, found)

  // The proofs about places go through without this step, but only by a long search.
  prove every finding in found {
    if finding.at is some(at) { has_line(text, finding.kind.label, at) }
  }

  Outcome {
    mesh: marks.marked_mesh(pile, stitched, found),
    report: text,
    exit_code: if findings.problems(found).is_empty() { 0 } else { 1 },
  }
}
