// Runs every search on a stitched mesh, and lists what they find in the report's order.
import ./bad_cells
import ./bad_faces
import ./copies { are_originals }
import ./cracks
import ./disagreements
import ./faces { Faces }
import ./findings { Finding }
import ./holes
import ./open_faces
import ./parts
import ./pile { Pile }
import ./spaces { obstacles_in }
import ./splits
import ./stitch { Stitched }
import ./thin_walls
import ./values { Tolerances }
import ./walls

pub data Checks { tolerances: Tolerances, crack_width: F64? = none, obstacles: Size = 0 }

pub fn inspect(pile: Pile, stitched: Stitched, matching: Faces, checks: Checks) -> List<Finding> {
  proved require are_originals(stitched.point_originals, pile.mesh.points.size)
  proved require are_originals(stitched.cell_originals, pile.mesh.cells.size)
  proved require stitched.has_no_cell_twice()
  claim every face, _ in matching.overshared {
    bad_faces.reports_overshared(result, stitched.mesh, face)
  }

  claim disagreements.reports_point_values(
    result, pile, stitched.point_originals, checks.tolerances,
  )
  claim disagreements.reports_cell_values(result, pile, stitched.cell_originals, checks.tolerances)
  claim bad_cells.reports_repeats(result, pile, stitched.cell_originals)
  claim walls.reports_walls(result, pile, stitched, matching.matched)
  claim splits.reports_splits(result, pile, stitched.point_originals)
  claim if obstacles_in(result) < checks.obstacles {
    any finding in result { finding.kind == :wrong_obstacle_count }
  }

  split_points = splits.find(pile, stitched.point_originals)
  var open = open_faces.of(pile, stitched, matching.open, split_points)
  thin = thin_walls.find(stitched.mesh, open)
  thin_walls.mark_sides(edit open, thin)
  all_cracks = cracks.find(pile, stitched, open, checks.crack_width)
  part_of = parts.of_cells(stitched.mesh.cells.size, matching)
  shells = spaces.among(holes.inner_shells(stitched.mesh, matching.open, part_of), open, all_cracks)

  var found = all_cracks.map(crack => crack.finding(pile, stitched, open))
  found.append(spaces.inspect(pile, stitched, open, shells, checks.obstacles))
  found.append(parts.detached(pile, stitched, part_of))
  found.append(bad_cells.missing_or_repeated(pile, stitched))
  found.append(bad_cells.inverted_or_flat(pile, stitched))
  found.append(bad_faces.overshared(pile, stitched, matching))
  found.append(bad_faces.folded(pile, stitched, matching))
  found.append(disagreements.at_points(pile, stitched, checks.tolerances))
  found.append(disagreements.in_cells(pile, stitched, checks.tolerances))
  found.append(walls.inspect(pile, stitched, matching))
  found.append(split_points.map(split => split.finding(pile)))
  found.append(thin.map(wall => thin_walls.finding(pile, stitched, open, wall)))
  prove splits.reports_splits(found, pile, stitched.point_originals)
  found.sort_by_int(finding => Int(finding.kind))
  found
}
