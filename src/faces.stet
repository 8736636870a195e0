// Matches the faces of a mesh's cells with each other.
import ./geometry { Side, corners_of }
import ./mesh { Cell, Mesh, sorted_corners }

// Three different points, in rising order.
pub type Face = [u32; 3]

pub data OpenFace { face: Face, cell: u32 }
pub data MatchedFace { face: Face, first: u32, second: u32 }

// Each face is in one of these, by whether it has one cell, two or more.
pub data Faces {
  open: List<OpenFace>,
  matched: List<MatchedFace>,
  overshared: Map<Face, List<u32>>,
}

// How many cells have a face, and the first two of them.
type Sharing { count: u32, first: u32, second: u32 }

pub fn match_faces(cells: [Cell]) -> Faces {
  var sharings = Map<Face, Sharing>(), overshared = Map<Face, List<u32>>()
  for position, corners in cells {
    cell = u32(position)
    for face in faces_of(corners) {
      edit sharing = sharings.get_or_insert(face, Sharing { count: 0, first: cell, second: cell })
      sharing.count += 1
      if sharing.count == 2 { sharing.second = cell }
      if sharing.count > 2 {
        overshared.get_or_insert(face, [sharing.first, sharing.second]).push(cell)
      }
    }
  }

  var open = List<OpenFace>(), matched = List<MatchedFace>()
  for face, Sharing { count, first, second } in sharings {
    if count == 1 { open.push(OpenFace { face, cell: first }) }
    if count == 2 { matched.push(MatchedFace { face, first, second }) }
  }

  Faces { open, matched, overshared }
}

// A cell with a repeated corner has one face at most.
fn faces_of(cell: Cell) -> List<Face> {
  [a, b, c, d] = sorted_corners(cell)
  if a < b < c < d { return [[a, b, c], [a, b, d], [a, c, d], [b, c, d]] }
  if a < b < d and (c == b or c == d) { return [[a, b, d]] }
  if a == b and b < c < d { return [[b, c, d]] }
  []
}

// The corner of a cell that's left once one of its faces is taken away.
pub fn apex(cell: Cell, face: Face) -> Int {
  Int(cell[0]) + cell[1] + cell[2] + cell[3] - face[0] - face[1] - face[2]
}

// Which side of one of its faces a cell is on.
pub fn side_of_cell(mesh: Mesh, face: Face, cell: u32) -> Side {
  [a, b, c] = corners_of(mesh, face)
  geometry.side_of(a, b, c, mesh.points[apex(mesh.cells[cell], face)])
}

// The corners of an open face, so that they go counterclockwise as seen from outside its cell.
pub fn OpenFace.outward(self, mesh: Mesh) -> [u32; 3] {
  [a, b, c] = @face
  if side_of_cell(mesh, @face, @cell) == :in_front { [a, c, b] } else { [a, b, c] }
}
