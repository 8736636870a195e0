// The shape of an open face, as the searches for cracks and thin walls measure it.
import ./faces { CellFace }
import ./geometry { corners_of }
import ./mesh { Mesh, Point }

// The two sides of a wall are further apart than this share of the cells beside them, unless it's a
// thin wall.
pub const min_wall_width = 0.001

// A face with its outward normal, which is zero if it has no area. The scale is its shortest edge,
// or the height of its cell if that's less.
pub data Plate { corners: [Point; 3], normal: Point, scale: F64 }

pub fn plate_of(mesh: Mesh, side: CellFace) -> Plate {
  corners = corners_of(mesh, side.outward(mesh))
  [a, b, c] = corners
  normal = (b - a).cross(c - a).normalize_or_zero()
  height = (mesh.points[faces.apex(mesh.cells[side.cell], side.face)] - a).dot(normal).abs()
  shortest_edge = min((b - a).length(), min((c - b).length(), (a - c).length()))
  Plate { corners, normal, scale: min(height, shortest_edge) }
}
