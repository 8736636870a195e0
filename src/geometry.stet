// Measures triangles and tetrahedra.
import ./mesh { Mesh, Point }

// Which side of a triangle a point is on. From in front, the triangle's corners go
// counterclockwise.
pub type Side = in_front | behind | level

// Rounding can't move the determinant below by more than this share of its terms (Shewchuk, 1997).
const rounding_bound = 1e-15

// It's `level` unless the side is certain, whatever the rounding.
pub fn side_of(a: Point, b: Point, c: Point, point: Point) -> Side {
  determinant = (b - a).cross(c - a).dot(point - a)
  (u, v, w) = ((b - a).abs(), (c - a).abs(), (point - a).abs())
  terms =
    (u.y * v.z + u.z * v.y) * w.x + (u.z * v.x + u.x * v.z) * w.y + (u.x * v.y + u.y * v.x) * w.z
  error = rounding_bound * terms
  if determinant > error { :in_front } else if determinant < -error { :behind } else { :level }
}

pub fn area(a: Point, b: Point, c: Point) -> F64 { (b - a).cross(c - a).length() / 2.0 }

// This is negative if d is behind the other three.
pub fn volume(a: Point, b: Point, c: Point, d: Point) -> F64 {
  (b - a).cross(c - a).dot(d - a) / 6.0
}

// Where the corners of a cell or a face are.
pub fn corners_of<n>(mesh: Mesh, corners: [u32; n]) -> [Point; n] {
  var points = [Point.zero(); n]
  for k, corner in corners { points[k] = mesh.points[corner] }
  points
}

pub fn center_of(points: [Point]) -> Point {
  var sum = Point.zero()
  for point in points { sum += point }
  sum / F64(points.size)
}
