// Finds where two pieces should have met and didn't. An open face is usually just the outside of
// the mesh. It's on a crack if an open face of another piece looks back at it from close by,
// unless the pieces' ids or borrowed cells show that the two are the sides of a wall.
import graph { UnionFind }
import ./borders
import ./faces { face_center }
import ./figures { extent, measure }
import ./findings { Finding }
import ./geometry { center_of, corners_of }
import ./mesh { Mesh, Point }
import ./open_faces { OpenFace }
import ./pile { PiecePair, Pile }
import ./plates { Plate, min_wall_width, plate_of }
import ./point_tree { PointTree }
import ./stitch { Stitched }

// The middle of the near face is this far from the far one, and is behind it if the two are back to
// back. It's clear of it if there's room for a wall between them. Faces are positions in the open
// ones.
pub data Facing { near: Size, far: Size, gap: F64, is_behind: Bool, is_clear: Bool }

pub data Crack { pieces: PiecePair, faces: List<Size>, widest: Facing }

// By default a gap is a crack up to this share of the cells beside it. An overlap always has that
// limit.
const usual_width = 0.25

// Two faces look at each other if their normals are within about 45 degrees of opposite.
const max_normal_product = -0.7

// A face's middle is often exactly on the other, or on its edge, so allow for rounding.
const edge_slack = 1e-6

pub fn find(pile: Pile, stitched: Stitched, open: [OpenFace], width: F64?) -> List<Crack> {
  mesh = stitched.mesh
  plates = open.map(face => plate_of(mesh, face.side))
  tree = PointTree.of_middles(plates.map(plate => plate.corners))
  var facings = List<Facing>()
  for far, plate in plates {
    reach = max(usual_width * plate.scale, width else 0.0)
    tree.each_near(plate.corners, plate.normal * reach, near => {
      // Few faces are over the plate, so asking that first spares a look at the others' pieces.
      if height_over(plates[near], plate, width) is some(height)
          and open[near].piece != open[far].piece {
        is_behind = height < -edge_slack * plates[near].scale
        is_clear = height > min_wall_width * min(plates[near].scale, plate.scale)
        facings.push(Facing { near, far, gap: height.abs(), is_behind, is_clear })
      }
    })
  }

  facings.sort_by_int(facing => facing.near)

  // Faces that are back to back are either an overlap, or just the two sides of a thin part.
  behind = Set.of(facings.filter(facing => facing.is_behind).map(facing => facing.near))
  buried = buried_faces(mesh, open, behind.keys())
  facings.retain(facing => not facing.is_behind or buried.has(facing.near))

  nearest = facings.chunks_by(facing => facing.near).map(of_face => {
    of_face.min_by(facing => facing.gap) else panic("no chunk is empty")
  })

  // Walls are left out last, so that a face can't look through one at a crack beyond it.
  suspects = nearest.filter(
    facing => not open[facing.near].is_thin_side and not open[facing.far].is_thin_side
  )
  join_up(without_walls(pile, stitched, open, suspects), open)
}

// Two faces that the ids vouch for are a wall, and so are two bare faces of bordered pieces, unless
// either's middle isn't clear of the other.
fn without_walls(
  pile: Pile,
  stitched: Stitched,
  open: [OpenFace],
  facings: [Facing],
) -> List<Facing> {
  if facings.is_empty() { return [] }

  sides = facings.flat_map(f => [open[f.near].side, open[f.far].side])
  bare = borders.bare_among(pile, stitched, sides)
  is_bordered = borders.bordered_pieces(pile)
  close =
    Set.of(facings.filter(f => not f.is_clear).flat_map(f => [(f.near, f.far), (f.far, f.near)]))
  facings.filter(facing => {
    both = [open[facing.near], open[facing.far]]
    is_wall = not close.has((facing.near, facing.far))
      and (both.all(face => face.is_vouched)
        or both.all(face => is_bordered[face.piece] and bare.has(face.side)))
    not is_wall
  })
}

// Those of the suspects whose middle is in a cell other than their own.
fn buried_faces(mesh: Mesh, open: [OpenFace], suspects: [Size]) -> Set<Size> {
  var buried = Set<Size>()
  if suspects.is_empty() { return buried }

  triangles = suspects.map(face => corners_of(mesh, open[face].side.face))
  middles = triangles.map(triangle => center_of(triangle))
  tree = PointTree.of_middles(triangles)
  for position, cell in mesh.cells {
    corners = corners_of(mesh, cell)
    tree.each_near(corners, Point.zero(), i => {
      if open[suspects[i]].side.cell != position and geometry.is_in_cell(middles[i], corners) {
        _ = buried.add(suspects[i])
      }
    })
  }

  buried
}

// Returns none unless the plate's middle is over the other, and near enough to be on a crack.
// A wide search spends most of its time here, and is a few percent slower if this or `is_under` is
// a call.
inline fn height_over(plate: Plate, other: Plate, width: F64?) -> F64? {
  if plate.normal.dot(other.normal) > max_normal_product { return none }

  middle = center_of(plate.corners)
  height = (middle - other.corners[0]).dot(other.normal)
  usual = usual_width * min(plate.scale, other.scale)
  if height < -usual or height > (width else usual) or not is_under(other, middle) { return none }
  height
}

inline fn is_under(plate: Plate, point: Point) -> Bool {
  [a, b, c] = plate.corners
  slack = edge_slack * (b - a).cross(c - a).length()
  [(a, b), (b, c), (c, a)].all(
    ((from, to)) => (to - from).cross(point - from).dot(plate.normal) >= -slack
  )
}

// Facings between the same two pieces belong to one crack if their faces touch.
fn join_up(facings: [Facing], open: [OpenFace]) -> List<Crack> {
  var sets = UnionFind.new(), first_at = Map<(PiecePair, u32), Size>()
  for position, facing in facings {
    pair = PiecePair.of(open[facing.near].piece, open[facing.far].piece)
    for face in [facing.near, facing.far] {
      for corner in open[face].side.face {
        _ = sets.union(position, first_at.get_or_insert((pair, corner), position))
      }
    }
  }

  var cracks = Map<Size, Crack>()
  for position, facing in facings {
    pair = PiecePair.of(open[facing.near].piece, open[facing.far].piece)
    edit crack =
      cracks.get_or_insert(sets.find(position), Crack { pieces: pair, faces: [], widest: facing })
    crack.faces.extend([facing.near, facing.far])
    if facing.gap > crack.widest.gap { crack.widest = facing }
  }

  cracks.values().map(crack => Crack { ..crack, faces: Set.of(crack.faces).keys() })
}

pub fn Crack.finding(self, pile: Pile, stitched: Stitched, open: [OpenFace]) -> Finding {
  (near, far) = (open[@widest.near].side, open[@widest.far].side)
  names = [near, far].map(side => stitched.cell_name(pile, side.cell))
  sides = @faces.map(position => open[position].side)
  Finding {
    kind: :crack,
    at: face_center(stitched.mesh, near.face),
    detail: "{names.join(" and ")} are {measure(@widest.gap)} apart, and it has "
      + extent(stitched.mesh, sides.map(side => side.face), "open face"),
    seams: [@pieces],
    cells: sides.map(side => stitched.cell_sources[side.cell]),
  }
}
