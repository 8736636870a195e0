// What can be found in a stitched mesh. Each search words its own findings, and inspection.stet
// runs them all.
import ./mesh { Point }
import ./pile { PiecePair }

// The report lists the kinds in the order of these rows, and nothing else goes by that order.
//
// A kind's mark is its bit in the saved mesh's stitch_problems, or 0 if it marks nothing. Those
// that aren't problems are listed only so that the user can see that they're the ones they meant.
pub table Kind         | label: Str             | mark: Marks | is_problem: Bool {
  crack                | "crack"                | 1           | true
  hole                 | "hole"                 | 2           | true
  overlap              | "overlap"              | 4           | true
  detached_part        | "detached part"        | 8           | true
  overshared_face      | "overshared face"      | 16          | true
  folded_face          | "folded face"          | 32          | true
  missing_cell         | "missing cell"         | 64          | true
  repeated_cell        | "repeated cell"        | 128         | true
  inverted_cell        | "inverted cell"        | 256         | true
  flat_cell            | "flat cell"            | 512         | true
  disagreeing_point    | "disagreeing point"    | 1024        | true
  disagreeing_cell     | "disagreeing cell"     | 2048        | true
  closed_wall          | "closed wall"          | 4096        | true
  split_point          | "split point"          | 8192        | true
  wrong_obstacle_count | "wrong obstacle count" | 0           | true
  obstacle             | "obstacle"             | 0           | false
  thin_wall            | "thin wall"            | 0           | false
}

// The sum of some different kinds' marks.
pub type Marks = u32 where it < 16_384

// The kind of each finding that's a problem.
pub fn problems(found: [Finding]) -> List<Kind> {
  claim result.is_empty() == every finding in found { finding.kind is :obstacle | :thin_wall }

  found.map(finding => finding.kind).filter(kind => kind.is_problem)
}

pub data Finding {
  kind: Kind,
  at: Point?,  // A problem of the whole mesh has no place.
  detail: Text,
  seams: List<PiecePair> = [],  // The seams that it counts against.
  cells: List<Size> = [],       // The cells and points to mark, as positions in the pile.
  points: List<Size> = [],
}
