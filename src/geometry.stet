// Measures triangles and tetrahedra.
import ./mesh { Mesh, Point }

// Which side of a triangle a point is on. From in front, the triangle's corners go
// counterclockwise.
pub type Side = in_front | behind | level

// Rounding can't move the determinant below by more than this share of its terms (Shewchuk, 1997).
const rounding_bound = 1e-15

// It's `level` unless the side is certain, whatever the rounding.
pub fn side_of(a: Point, b: Point, c: Point, point: Point) -> Side {
  determinant = (b - a).cross(c - a).dot(point - a)
  (u, v, w) = ((b - a).abs(), (c - a).abs(), (point - a).abs())
  terms =
    (u.y * v.z + u.z * v.y) * w.x + (u.z * v.x + u.x * v.z) * w.y + (u.x * v.y + u.y * v.x) * w.z
  error = rounding_bound * terms
  if determinant > error { :in_front } else if determinant < -error { :behind } else { :level }
}

// A point on the surface of a cell is in it. The cell may be inverted, but a flat one holds
// nothing.
pub fn is_in_cell(point: Point, corners: [Point; 4]) -> Bool {
  [a, b, c, d] = corners
  inside = side_of(a, b, c, d)
  inside != :level and [(a, b, c), (a, d, b), (a, c, d), (b, d, c)].all(((p, q, r)) => {
    side = side_of(p, q, r, point)
    side == inside or side == :level
  })
}

pub fn area(a: Point, b: Point, c: Point) -> F64 { (b - a).cross(c - a).length() / 2.0 }

// This is negative if d is behind the other three.
pub fn volume(a: Point, b: Point, c: Point, d: Point) -> F64 {
  (b - a).cross(c - a).dot(d - a) / 6.0
}

// How far a point is from the nearest part of a triangle.
pub fn distance_to_triangle(point: Point, a: Point, b: Point, c: Point) -> F64 {
  normal = (b - a).cross(c - a).normalize_or_zero()
  var to_rim = F64.infinity()
  for (from, to) in [(a, b), (b, c), (c, a)] {
    is_inside = (to - from).cross(point - from).dot(normal) > 0.0
    if not is_inside { to_rim = min(to_rim, distance_to_edge(point, from, to)) }
  }

  if to_rim.is_finite() { to_rim } else { (point - a).dot(normal).abs() }
}

fn distance_to_edge(point: Point, from: Point, to: Point) -> F64 {
  direction = (to - from).normalize_or_zero()
  along = (point - from).dot(direction).clamp(0.0, (to - from).length())
  (point - from - direction * along).length()
}

// Where the corners of a cell or a face are.
pub fn corners_of<n>(mesh: Mesh, corners: [u32; n]) -> [Point; n] {
  var points = [Point.zero(); n]
  for k, corner in corners { points[k] = mesh.points[corner] }
  points
}

pub fn center_of(points: [Point]) -> Point {
  var sum = Point.zero()
  for point in points { sum += point }
  sum / F64(points.size)
}
