// Writes numbers and places as the report gives them.
import printf
import ./bounds { Bounds }
import ./faces { Face }
import ./geometry { corners_of }
import ./mesh { Mesh, Point }

// A length, an area or a volume, to four figures.
pub fn measure(value: F64) -> Text { printf.format_double(value, 'g', 4) }

// This has enough figures to find a small cell that's far from the origin.
pub fn place(point: Point) -> Text {
  "({[point.x, point.y, point.z].map(value => printf.format_double(value + 0.0, 'g', 9)).join(", ")})"
}

// Such as "2 faces from (1, 0, 0) to (1, 1, 1)".
pub fn extent(mesh: Mesh, faces: [Face], noun: Str) -> Text {
  "{faces.size.with_noun(noun)} {box_around(mesh, faces)}"
}

pub fn box_around(mesh: Mesh, faces: [Face]) -> Text {
  Bounds { low, high } = Bounds.of(faces.flat_map(face => corners_of(mesh, face)))
  "from {place(low)} to {place(high)}"
}
