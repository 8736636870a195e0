// Finds the walls of no thickness that the ids have kept open. Each side of such a wall has its own
// points, so its faces are open, and lie against the other side's.
import graph { UnionFind }
import ./bounds { Bounds }
import ./faces { face_center }
import ./figures { box_around }
import ./findings { Finding }
import ./mesh { Mesh }
import ./open_faces { OpenFace }
import ./pile { Pile }
import ./plates { Plate, min_wall_width, plate_of }
import ./point_tree { PointTree }
import ./stitch { Stitched }

// Two positions in the open faces. The first is the earlier cell's.
pub type Sides = [Size; 2]

// Each wall is a list of pairs, among the faces that the ids vouch for. Those are in the order of
// their cells, and the walls are in the order of their first pairs.
pub fn find(mesh: Mesh, open: [OpenFace]) -> List<List<Sides>> {
  // A flat cell is on neither side of its faces.
  var suspects = List<Size>()
  for position, OpenFace { side, is_vouched, .. } in open {
    if is_vouched and faces.side_of_cell(mesh, side.face, side.cell) != :level {
      suspects.push(position)
    }
  }

  // A box's center doesn't depend on the order of the corners, as the rounding of a middle does.
  plates = suspects.map(face => plate_of(mesh, open[face].side))
  centers = plates.map(plate => Bounds.of(plate.corners).center())
  tree = PointTree.new(centers.size, i => centers[i])
  var pairs = List<Sides>()
  for i, plate in plates {
    // Half of this would do, but for rounding.
    tree.each_in(Bounds.around(centers[i], 2.0 * min_wall_width * plate.scale), j => {
      if open[suspects[i]].side.cell < open[suspects[j]].side.cell and are_sides(plate, plates[j]) {
        pairs.push([suspects[i], suspects[j]])
      }
    })
  }

  join_up(pairs.sorted_by(pair => (open[pair[0]].side.cell, open[pair[1]].side.cell)), open)
}

pub fn mark_sides(edit open: [OpenFace], walls: [List<Sides>]) {
  for wall in walls {
    for face in wall.flat_map(pair => pair) { open[face].is_thin_side = true }
  }
}

// The limit is far less than an edge, so no corner can match two others.
fn are_sides(a: Plate, b: Plate) -> Bool {
  limit = min_wall_width * min(a.scale, b.scale)
  a.normal.dot(b.normal) < 0.0
    and a.corners.all(corner => b.corners.any(other => (corner - other).length() <= limit))
}

// Pairs belong to one wall if they share a point, on either side.
fn join_up(pairs: [Sides], open: [OpenFace]) -> List<List<Sides>> {
  var sets = UnionFind.new()
  for pair in pairs {
    for face in pair {
      for corner in open[face].side.face { _ = sets.union(open[pair[0]].side.face[0], corner) }
    }
  }

  pairs.group_by(pair => sets.find(open[pair[0]].side.face[0])).values()
}

pub fn finding(pile: Pile, stitched: Stitched, open: [OpenFace], wall: [Sides]) -> Finding {
  names = wall[0].map(face => stitched.cell_name(pile, open[face].side.cell))
  both_sides = wall.flat_map(pair => pair.map(face => open[face].side.face))
  Finding {
    kind: :thin_wall,
    at: face_center(stitched.mesh, both_sides[0]),
    detail: "{names.join(" and ")} are on its two sides, and it has "
      + "{wall.size.with_noun("face")} {box_around(stitched.mesh, both_sides)}",
  }
}
