// Finds the spaces that a mesh encloses. Its open faces join up into closed shells. Each connected
// part of the mesh has one shell that's its outside, and any others are around holes.
import graph { UnionFind }
import ./faces { Faces, OpenFace }
import ./geometry { center_of, corners_of }
import ./mesh { Mesh, Point }

// The faces are positions in the open ones. The volume is negative around an empty space, and
// positive around cells.
pub data Shell { faces: List<Size>, volume: F64 }

// Gives each cell a number, which is the same for cells that are connected through their faces.
pub fn parts(cell_count: Size, matching: Faces) -> List<Size> {
  var sets = UnionFind.new()
  for pair in matching.matched { _ = sets.union(pair.first, pair.second) }
  for _, sharers in matching.overshared {
    for cell in sharers { _ = sets.union(sharers[0], cell) }
  }

  sets.labels(cell_count)
}

// Returns the shells that aren't the outside of the mesh, with the largest hole first. One with a
// positive volume is where cells overlap.
pub fn inner_shells(mesh: Mesh, open: [OpenFace], part_of: [Size]) -> List<Shell> {
  all = shells(mesh, open)
  var outside_of = Map<Size, Size>()
  for position, shell in all {
    for face in shell.faces {
      edit outside = outside_of.get_or_insert(part_of[open[face].cell], position)
      if shell.volume > all[outside].volume { outside = position }
    }
  }

  var inner = List<Shell>()
  for position, shell in all {
    is_outside = shell.faces.all(face => outside_of[part_of[open[face].cell]] == position)
    if shell.volume < 0.0 or not is_outside { inner.push(shell) }
  }

  inner.sorted_by(shell => shell.volume)
}

// An open face at one of its edges. Going counterclockwise around the edge, as seen from its
// higher-numbered end, you either leave the mesh through the face or enter it.
type Wing { face: Size, is_exit: Bool }

fn shells(mesh: Mesh, open: [OpenFace]) -> List<Shell> {
  outward = open.map(face => face.outward(mesh))
  var wings_at = Map<(u32, u32), List<Wing>>()
  for face, [a, b, c] in outward {
    for (from, to) in [(a, b), (b, c), (c, a)] {
      wings_at.get_or_insert((min(from, to), max(from, to)), [])
        .push(Wing { face, is_exit: from < to })
    }
  }

  var sets = UnionFind.new()
  for (low, high), wings in wings_at {
    if wings.size == 2 {
      _ = sets.union(wings[0].face, wings[1].face)
    } else {
      join_across_gaps(
        edit sets,
        around_edge(mesh, open, mesh.points[low], mesh.points[high], wings),
      )
    }
  }

  var found = Map<Size, Shell>()
  for face, root in sets.labels(open.size) {
    // Measuring from a point on the shell keeps the sum accurate far from the origin.
    [a, b, c] = corners_of(mesh, outward[face])
    edit shell = found.get_or_insert(root, Shell { faces: [], volume: 0.0 })
    shell.faces.push(face)
    shell.volume += geometry.volume(mesh.points[outward[root][0]], a, b, c)
  }

  found.values()
}

// Sorts by where each face's cell is. The faces' own angles would tie across a hairline crack.
fn around_edge(mesh: Mesh, open: [OpenFace], low: Point, high: Point, wings: [Wing]) -> List<Wing> {
  axis = (high - low).normalize_or_zero()
  across = axis.unit_perpendicular() else return copy wings  // The edge is too short to measure.
  wings.sorted_by(wing => {
    offset = center_of(corners_of(mesh, mesh.cells[open[wing.face].cell])) - low
    (offset.dot(axis.cross(across)).atan2(offset.dot(across)), wing.is_exit)
  })
}

// Joins each exit to the entrance after it, which borders the same empty space. That keeps a hole
// apart from the outside where the two touch along an edge. Where cells overlap, exits and
// entrances don't take turns and no space can be told apart, so all are joined.
fn join_across_gaps(edit sets: UnionFind, wings: [Wing]) {
  steps = List.filled_by(wings.size, i => (wings[i], wings[(i + 1) % wings.size]))
  take_turns = steps.all(((wing, next)) => wing.is_exit != next.is_exit)
  for (wing, next) in steps {
    if wing.is_exit or not take_turns { _ = sets.union(wing.face, next.face) }
  }
}
