// Finds the walls of no thickness that the ids have kept open. Each side of such a wall has its own
// points, so its faces are open, and lie against the other side's.
import graph { UnionFind }
import ./bounds { Bounds, PointTree }
import ./cracks { Plate, min_wall_width, plate_of }
import ./faces { CellFace }
import ./mesh { Mesh }

// Two positions in the open faces. The first is the earlier cell's.
pub type Sides = [Size; 2]

// Each wall is a list of pairs, among the faces that the ids vouch for. Those are in the order of
// their cells, and the walls are in the order of their first pairs.
pub fn find(mesh: Mesh, open: [CellFace], vouched: Set<Size>) -> List<List<Sides>> {
  // A flat cell is on neither side of its faces.
  suspects = vouched.keys().filter(face => {
    faces.side_of_cell(mesh, open[face].face, open[face].cell) != :level
  })

  // A box's center doesn't depend on the order of the corners, as the rounding of a middle does.
  plates = suspects.map(face => plate_of(mesh, open[face]))
  centers = plates.map(plate => Bounds.of(plate.corners).center())
  tree = PointTree.new(centers.size, i => centers[i])
  var pairs = List<Sides>()
  for i, plate in plates {
    // Half of this would do, but for rounding.
    tree.each_in(Bounds.around(centers[i], 2.0 * min_wall_width * plate.scale), j => {
      if open[suspects[i]].cell < open[suspects[j]].cell and are_sides(plate, plates[j]) {
        pairs.push([suspects[i], suspects[j]])
      }
    })
  }

  join_up(pairs.sorted_by(pair => (open[pair[0]].cell, open[pair[1]].cell)), open)
}

// The limit is far less than an edge, so no corner can match two others.
fn are_sides(a: Plate, b: Plate) -> Bool {
  limit = min_wall_width * min(a.scale, b.scale)
  a.normal.dot(b.normal) < 0.0
    and a.corners.all(corner => b.corners.any(other => (corner - other).length() <= limit))
}

// Pairs belong to one wall if they share a point, on either side.
fn join_up(pairs: [Sides], open: [CellFace]) -> List<List<Sides>> {
  var sets = UnionFind.new()
  for pair in pairs {
    for side in pair {
      for corner in open[side].face { _ = sets.union(open[pair[0]].face[0], corner) }
    }
  }

  pairs.group_by(pair => sets.find(open[pair[0]].face[0])).values()
}
