// Finds where two pieces should have met and didn't. An open face is usually just the outside of
// the mesh. It's on a crack if an open face of another piece looks back at it from close by,
// unless the pieces' ids or borrowed cells show that the two are the sides of a wall.
import graph { UnionFind }
import ./borders
import ./bounds { PointTree }
import ./faces { CellFace }
import ./geometry { center_of, corners_of }
import ./mesh { Mesh, Point }
import ./pile { PiecePair, Pile }
import ./stitch { Stitched }

// The middle of the near face is this far from the far one, and is behind it if the two are back to
// back. It's clear of it if there's room for a wall between them. Faces are positions in the open
// ones.
pub data Facing { near: Size, far: Size, gap: F64, is_behind: Bool, is_clear: Bool }

pub data Crack { pieces: PiecePair, faces: List<Size>, widest: Facing }

// By default a gap is a crack up to this share of the cells beside it. An overlap always has that
// limit.
const usual_width = 0.25

// The two sides of a wall are further apart than this share of the cells beside them, unless it's a
// thin wall.
pub const min_wall_width = 0.001

// Two faces look at each other if their normals are within about 45 degrees of opposite.
const max_normal_product = -0.7

// A face's middle is often exactly on the other, or on its edge, so allow for rounding.
const edge_slack = 1e-6

// A face with its outward normal, which is zero if it has no area. The scale is its shortest edge,
// or the height of its cell if that's less.
pub data Plate { corners: [Point; 3], normal: Point, scale: F64 }

pub fn find(
  pile: Pile,
  stitched: Stitched,
  open: [CellFace],
  vouched: Set<Size>,
  thin_sides: Set<Size>,
  width: F64?,
) -> List<Crack> {
  mesh = stitched.mesh
  pieces = open.map(face => stitched.piece_of(pile, face.cell))
  plates = open.map(face => plate_of(mesh, face))
  tree = PointTree.of_middles(plates.map(plate => plate.corners))
  var facings = List<Facing>()
  for far, plate in plates {
    reach = max(usual_width * plate.scale, width else 0.0)
    tree.each_near(plate.corners, plate.normal * reach, near => {
      if pieces[near] != pieces[far] and plates[near].height_over(plate, width) is some(height) {
        is_behind = height < -edge_slack * plates[near].scale
        is_clear = height > min_wall_width * min(plates[near].scale, plate.scale)
        facings.push(Facing { near, far, gap: height.abs(), is_behind, is_clear })
      }
    })
  }

  facings.sort_by_int(facing => facing.near)

  // Faces that are back to back are either an overlap, or just the two sides of a thin part.
  behind = Set.of(facings.filter(facing => facing.is_behind).map(facing => facing.near))
  buried = buried_faces(mesh, open, behind.keys())
  facings.retain(facing => not facing.is_behind or buried.has(facing.near))

  nearest = facings.chunks_by(facing => facing.near).map(of_face => {
    of_face.min_by(facing => facing.gap) else panic("no chunk is empty")
  })

  // Walls are left out last, so that a face can't look through one at a crack beyond it.
  suspects =
    nearest.filter(facing => not thin_sides.has(facing.near) and not thin_sides.has(facing.far))
  join_up(without_walls(pile, stitched, open, pieces, vouched, suspects), open, pieces)
}

// Two faces that the ids vouch for are a wall, and so are two bare faces of bordered pieces, unless
// either's middle isn't clear of the other.
fn without_walls(
  pile: Pile,
  stitched: Stitched,
  open: [CellFace],
  pieces: [Int],
  vouched: Set<Size>,
  facings: [Facing],
) -> List<Facing> {
  if facings.is_empty() { return [] }

  bare = borders.bare_among(pile, stitched, facings.flat_map(f => [open[f.near], open[f.far]]))
  is_bordered = borders.bordered_pieces(pile)
  close =
    Set.of(facings.filter(f => not f.is_clear).flat_map(f => [(f.near, f.far), (f.far, f.near)]))
  facings.filter(facing => {
    both = [facing.near, facing.far]
    is_wall = not close.has((facing.near, facing.far))
      and (both.all(face => vouched.has(face))
        or both.all(face => is_bordered[pieces[face]] and bare.has(open[face])))
    not is_wall
  })
}

// Those of the suspects whose middle is in a cell other than their own.
fn buried_faces(mesh: Mesh, open: [CellFace], suspects: [Size]) -> Set<Size> {
  var buried = Set<Size>()
  if suspects.is_empty() { return buried }

  triangles = suspects.map(face => corners_of(mesh, open[face].face))
  middles = triangles.map(triangle => center_of(triangle))
  tree = PointTree.of_middles(triangles)
  for position, cell in mesh.cells {
    corners = corners_of(mesh, cell)
    tree.each_near(corners, Point.zero(), i => {
      if open[suspects[i]].cell != position and geometry.is_in_cell(middles[i], corners) {
        _ = buried.add(suspects[i])
      }
    })
  }

  buried
}

pub fn plate_of(mesh: Mesh, open: CellFace) -> Plate {
  corners = corners_of(mesh, open.outward(mesh))
  [a, b, c] = corners
  normal = (b - a).cross(c - a).normalize_or_zero()
  height = (mesh.points[faces.apex(mesh.cells[open.cell], open.face)] - a).dot(normal).abs()
  shortest_edge = min((b - a).length(), min((c - b).length(), (a - c).length()))
  Plate { corners, normal, scale: min(height, shortest_edge) }
}

// Returns none unless this face's middle is over the other, and near enough to be on a crack.
fn Plate.height_over(self, other: Plate, width: F64?) -> F64? {
  if @normal.dot(other.normal) > max_normal_product { return none }

  middle = center_of(@corners)
  height = (middle - other.corners[0]).dot(other.normal)
  usual = usual_width * min(@scale, other.scale)
  if height < -usual or height > (width else usual) or not other.is_under(middle) { return none }
  height
}

fn Plate.is_under(self, point: Point) -> Bool {
  [a, b, c] = @corners
  slack = edge_slack * (b - a).cross(c - a).length()
  [(a, b), (b, c), (c, a)].all(
    ((from, to)) => (to - from).cross(point - from).dot(@normal) >= -slack
  )
}

// Facings between the same two pieces belong to one crack if their faces touch.
fn join_up(facings: [Facing], open: [CellFace], pieces: [Int]) -> List<Crack> {
  var sets = UnionFind.new(), first_at = Map<(PiecePair, u32), Size>()
  for position, facing in facings {
    pair = PiecePair.of(pieces[facing.near], pieces[facing.far])
    for side in [facing.near, facing.far] {
      for corner in open[side].face {
        _ = sets.union(position, first_at.get_or_insert((pair, corner), position))
      }
    }
  }

  var cracks = Map<Size, Crack>()
  for position, facing in facings {
    pair = PiecePair.of(pieces[facing.near], pieces[facing.far])
    edit crack =
      cracks.get_or_insert(sets.find(position), Crack { pieces: pair, faces: [], widest: facing })
    crack.faces.extend([facing.near, facing.far])
    if facing.gap > crack.widest.gap { crack.widest = facing }
  }

  cracks.values().map(crack => Crack { ..crack, faces: Set.of(crack.faces).keys() })
}
