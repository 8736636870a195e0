// Finds the spaces that a mesh encloses. Its open faces join up into closed shells. Each connected
// part of the mesh has one shell that's its outside, and any others are around holes.
import graph { UnionFind }
import ./faces { CellFace }
import ./fans { Edge, Wing }
import ./geometry { corners_of }
import ./mesh { Mesh }

// The faces are positions in the open ones. The volume is negative around an empty space, and
// positive around cells.
pub data Shell { faces: List<Size>, volume: F64 }

// Returns the shells that aren't the outside of the mesh, with the largest hole first. One with a
// positive volume is where cells overlap.
pub fn inner_shells(mesh: Mesh, open: [CellFace], part_of: [Size]) -> List<Shell> {
  all = shells(mesh, open)
  var outside_of = Map<Size, Size>()
  for position, shell in all {
    for face in shell.faces {
      edit outside = outside_of.get_or_insert(part_of[open[face].cell], position)
      if shell.volume > all[outside].volume { outside = position }
    }
  }

  var inner = List<Shell>()
  for position, shell in all {
    is_outside = shell.faces.all(face => outside_of[part_of[open[face].cell]] == position)
    if shell.volume < 0.0 or not is_outside { inner.push(shell) }
  }

  inner.sorted_by(shell => shell.volume)
}

fn shells(mesh: Mesh, open: [CellFace]) -> List<Shell> {
  outward = open.map(face => face.outward(mesh))
  var wings_at = Map<Edge, List<Wing>>()
  for face, [a, b, c] in outward {
    for (from, to, tip) in [(a, b, c), (b, c, a), (c, a, b)] {
      wings_at.get_or_insert((min(from, to), max(from, to)), []).push(Wing { face, tip })
    }
  }

  var sets = UnionFind.new()
  for _, wings in wings_at {
    if wings.size == 2 { _ = sets.union(wings[0].face, wings[1].face) }
  }

  wings_at.retain((_, wings) => wings.size > 2)
  fans.join_across(edit sets, mesh, wings_at)

  var found = Map<Size, Shell>()
  for face, root in sets.labels(open.size) {
    // Measuring from a point on the shell keeps the sum accurate far from the origin.
    [a, b, c] = corners_of(mesh, outward[face])
    edit shell = found.get_or_insert(root, Shell { faces: [], volume: 0.0 })
    shell.faces.push(face)
    shell.volume += geometry.volume(mesh.points[outward[root][0]], a, b, c)
  }

  found.values()
}
