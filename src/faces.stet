// Matches the faces of a mesh's cells with each other.
import ./geometry { Side, center_of, corners_of }
import ./mesh { Cell, Mesh, Point, sorted_corners, times_in }

// Three different points, in rising order.
pub type Face = [u32; 3]

// A face, and one of the cells that have it.
pub data CellFace { face: Face, cell: u32 }

pub data MatchedFace { face: Face, first: u32, second: u32 }

// Each face is in one of these, by whether it has one cell, two or more.
pub data Faces {
  open: List<CellFace>,
  matched: List<MatchedFace>,
  overshared: Map<Face, List<u32>>,
}

// How many cells have a face, and the first two of them.
type Sharing { count: u32, first: u32, second: u32 }

pub spec fn has_face(cell: Cell, face: Face) -> Bool {
  face[0] < face[1] < face[2] and every k in 0..3 { times_in(cell, face[k]) > 0 }
}

pub spec fn cells_with(cells: [Cell], face: Face) -> Int {
  cells.count(cell => has_face(cell, face))
}

// Whether just these two cells have the face, with the earlier one first.
pub spec fn is_match(cells: [Cell], pair: MatchedFace) -> Bool {
  pair.first < pair.second < cells.size
    and has_face(cells[pair.first], pair.face)
    and has_face(cells[pair.second], pair.face)
    and cells_with(cells, pair.face) == 2
}

pub fn match_faces(cells: [Cell]) -> Faces {
  // A face is listed as overshared exactly when more than two cells have it.
  claim every face: Face { result.overshared.has(face) == (cells_with(cells, face) > 2) }
  claim every face: Face {
    if cells_with(cells, face) == 1 {
      any open in result.open { open.face == face }
    }
  }

  claim every pair: MatchedFace {
    if is_match(cells, pair) { result.matched.has(pair) }
  }

  var sharings = Map<Face, Sharing>(), overshared = Map<Face, List<u32>>()
  for position, corners in cells {
    invariant every face: Face {
      count_in(sharings, face) == cells_with(cells[..position], face)
    }

    invariant every face: Face { overshared.has(face) == (count_in(sharings, face) > 2) }
    invariant are_in_order(sharings, position) and lists_all(sharings, cells, position)

    cell = u32(position)
    own_faces = faces_of(corners)
    for done, face in own_faces {
      invariant every other: Face {
        count_in(sharings, other)
          == cells_with(cells[..position], other) + own_faces[..done].count_of(other)
      }

      invariant every other: Face { overshared.has(other) == (count_in(sharings, other) > 2) }
      invariant are_in_order(sharings, position) and lists_all(sharings, cells, position)
      invariant every i in 0..done { lists(sharings, own_faces[i], position) }

      edit sharing = sharings.get_or_insert(face, Sharing { count: 0, first: cell, second: cell })
      sharing.count += 1
      if sharing.count == 2 { sharing.second = cell }
      if sharing.count > 2 {
        overshared.get_or_insert(face, [sharing.first, sharing.second]).push(cell)
      }
    }
  }

  prove every pair: MatchedFace {
    if is_match(cells, pair) {
      lists(sharings, pair.face, pair.first)
        and lists(sharings, pair.face, pair.second)
        and sharings.get(pair.face) == Sharing { count: 2, first: pair.first, second: pair.second }
    }
  }

  var open = List<CellFace>(), matched = List<MatchedFace>()
  for face, Sharing { count, first, second } in sharings {
    invariant every other, sharing in sharings {
      _rest.has(other)
        or sharing.count != 2
        or matched.has(MatchedFace { face: other, first: sharing.first, second: sharing.second })
    }

    if count == 1 { open.push(CellFace { face, cell: first }) }
    if count == 2 { matched.push(MatchedFace { face, first, second }) }
  }

  Faces { open, matched, overshared }
}

spec fn count_in(sharings: Map<Face, Sharing>, face: Face) -> Int {
  if sharings.get(face) is some(sharing) { sharing.count } else { 0 }
}

spec fn are_in_order(sharings: Map<Face, Sharing>, last: Int) -> Bool {
  every _, sharing in sharings {
    sharing.first <= sharing.second <= last
      and sharing.count >= 1
      and (sharing.count > 1 or sharing.first == sharing.second)
  }
}

spec fn lists_all(sharings: Map<Face, Sharing>, cells: [Cell], count: Int) -> Bool {
  every i, cell in cells {
    every face: Face {
      if i < count and has_face(cell, face) { lists(sharings, face, i) }
    }
  }
}

spec fn lists(sharings: Map<Face, Sharing>, face: Face, cell: Int) -> Bool {
  sharings.get(face) is some(sharing)
    and (sharing.count > 2 or cell == sharing.first or cell == sharing.second)
}

// A cell with a repeated corner has one face at most.
pub fn faces_of(cell: Cell) -> List<Face> {
  claim every face: Face { result.count_of(face) == Int(has_face(cell, face)) }

  [a, b, c, d] = sorted_corners(cell)
  if a < b < c < d { return [[a, b, c], [a, b, d], [a, c, d], [b, c, d]] }
  if a < b < d and (c == b or c == d) { return [[a, b, d]] }
  if a == b and b < c < d { return [[b, c, d]] }
  []
}

// The corner of a cell that's left once one of its faces is taken away.
pub fn apex(cell: Cell, face: Face) -> Int {
  Int(cell[0]) + cell[1] + cell[2] + cell[3] - face[0] - face[1] - face[2]
}

pub fn face_center(mesh: Mesh, face: Face) -> Point { center_of(corners_of(mesh, face)) }

// Which side of one of its faces a cell is on.
pub fn side_of_cell(mesh: Mesh, face: Face, cell: u32) -> Side {
  [a, b, c] = corners_of(mesh, face)
  geometry.side_of(a, b, c, mesh.points[apex(mesh.cells[cell], face)])
}

// The corners of the face, so that they go counterclockwise as seen from outside its cell.
pub fn CellFace.outward(self, mesh: Mesh) -> [u32; 3] {
  [a, b, c] = @face
  if side_of_cell(mesh, @face, @cell) == :in_front { [a, c, b] } else { [a, b, c] }
}
