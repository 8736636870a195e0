// Says what each enclosed space is: a hole, an overlap, or one of the obstacles that the user
// expects.
import ./cracks { Crack }
import ./faces { CellFace, face_center }
import ./figures { extent, measure }
import ./findings { Finding, Kind }
import ./geometry { center_of }
import ./holes { Shell }
import ./open_faces { OpenFace }
import ./pile { PiecePair, Pile }
import ./stitch { Stitched }

pub spec fn obstacles_in(found: [Finding]) -> Int {
  found.count(finding => finding.kind == :obstacle)
}

// A shell that's all thin walls' sides encloses nothing, and one that's all cracks needn't be
// reported twice.
pub fn among(take shells: List<Shell>, open: [OpenFace], all_cracks: [Crack]) -> List<Shell> {
  cracked = Set.of(all_cracks.flat_map(crack => crack.faces))
  shells.retain(shell => {
    not shell.faces.all(face => open[face].is_thin_side)
      and not shell.faces.all(face => cracked.has(face))
  })

  shells
}

// The shells begin with the largest hole, and the largest are taken to be the obstacles.
pub fn inspect(
  pile: Pile,
  stitched: Stitched,
  open: [OpenFace],
  shells: [Shell],
  obstacles: Size,
) -> List<Finding> {
  claim if obstacles_in(result) < obstacles {
    any finding in result { finding.kind == :wrong_obstacle_count }
  }

  var found = List<Finding>(), listed = 0
  for shell in shells {
    invariant listed == obstacles_in(found)

    kind: Kind = if shell.volume > 0.0 {
      :overlap
    } else if listed < obstacles {
      :obstacle
    } else {
      :hole
    }

    if kind == :obstacle { listed += 1 }
    found.push(space_finding(pile, stitched, open, shell, kind))
  }

  if listed < obstacles {
    detail = "{obstacles.with_commas()} expected, {listed.with_commas()} found"
    found.push(Finding { kind: :wrong_obstacle_count, at: none, detail })
  }

  found
}

fn space_finding(
  pile: Pile,
  stitched: Stitched,
  open: [OpenFace],
  shell: Shell,
  kind: Kind,
) -> Finding {
  claim result.kind == kind

  surface = shell.faces.map(face => open[face].side)
  at = center_of(surface.map(side => face_center(stitched.mesh, side.face)))
  neighbor = stitched.cell_name(pile, surface[0].cell)
  detail = "it has a volume of {measure(shell.volume.abs())} beside {neighbor}, and "
    + extent(stitched.mesh, surface.map(side => side.face), "open face")
  if not kind.is_problem { return Finding { kind, at, detail } }

  cells = surface.map(side => stitched.cell_sources[side.cell])
  Finding { kind, at, detail, seams: seams_across(pile, stitched, surface), cells }
}

// The pieces that meet on the surface of a hole.
fn seams_across(pile: Pile, stitched: Stitched, surface: [CellFace]) -> List<PiecePair> {
  var cells_at = Map<u32, List<Size>>(), seams = Set<PiecePair>()
  for side in surface {
    for corner in side.face {
      cells_at.get_or_insert(corner, []).push(stitched.cell_sources[side.cell])
    }
  }

  for _, cells in cells_at { seams.extend(pile.seams_between(cells)) }
  seams.keys()
}
