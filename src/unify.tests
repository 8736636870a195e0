import random
import ./piece { Piece }
import ./samples { at, lower, piece_of, pile_of, tent, upper, with_ids }

fn lower_with_corner(corner: Point) -> Piece {
  var piece = lower()
  piece.mesh.points[0] = corner
  piece
}

fn is_corner_unified(corner: Point, distance: F64?) -> Bool {
  unify_points(pile_of([upper(), lower_with_corner(corner)]), distance)[4] == 0
}

test "shared points are unified with their first copies" {
  expect unify_points(pile_of([upper(), lower()]), none) == [0, 1, 2, 3, 0, 1, 2, 7]
}

test "by default, a point reaches a thousandth of its shortest edge" {
  expect is_corner_unified(at(-0.0009, 0.0, 0.0), none)
  expect not is_corner_unified(at(-0.0011, 0.0, 0.0), none)
  expect not is_corner_unified(at(-0.0008, -0.0008, 0.0), none)
}

test "a given distance holds up to a quarter of the shortest edge" {
  expect is_corner_unified(at(-0.125, 0.0, 0.0), 0.125)
  expect not is_corner_unified(at(-0.126, 0.0, 0.0), 0.125)
  expect is_corner_unified(at(-0.25, 0.0, 0.0), 99.0)
  expect not is_corner_unified(at(-0.26, 0.0, 0.0), 99.0)
  expect is_corner_unified(at(-0.0, 0.0, 0.0), 0.0)
  expect not is_corner_unified(at(1e-300, 0.0, 0.0), 0.0)
}

// The lower cell's first corner has this place and id. The upper one's is at the origin, with id 0.
fn is_unified_by_id(corner: Point, id: Size, distance: F64?) -> Bool {
  pieces = [with_ids(upper(), [0, 1, 2, 3]), with_ids(lower_with_corner(corner), [id, 1, 2, 4])]
  unify_points(pile_of(pieces), distance)[4] == 0
}

test "points with different ids are never unified" {
  expect not is_unified_by_id(at(each(0.0, 1e-9), 0.0, 0.0), 9, each(none, 99.0))
}

test "with ids, a point reaches a quarter of its shortest edge, or a distance that's less" {
  distance = each(none, 99.0)
  expect is_unified_by_id(at(-0.25, 0.0, 0.0), 0, distance)
  expect not is_unified_by_id(at(-0.26, 0.0, 0.0), 0, distance)
  expect is_unified_by_id(at(-0.125, 0.0, 0.0), 0, 0.125)
  expect not is_unified_by_id(at(-0.126, 0.0, 0.0), 0, 0.125)
}

test "a point's reach isn't cut short by another id at its place" {
  tiny = piece_of(upper().mesh.points.map(point => point / 1000.0), upper().mesh.cells)
  collapsed = with_ids(tent(at(0.0, 0.0, 0.0)), [0, 1, 2, 5])
  pieces = [
    with_ids(upper(), [0, 1, 2, 3]),
    with_ids(lower_with_corner(at(-0.1, 0.0, 0.0)), [0, 1, 2, 4]),
    each(with_ids(tiny, [5, 6, 7, 8]), collapsed),
  ]
  expect unify_points(pile_of(pieces), none)[4] == 0
}

test "a flat cell's corners are unified like any others" {
  flat = tent(at(0.3, 0.3, 0.0))
  expect unify_points(pile_of([flat, lower_with_corner(at(1e-6, 0.0, 0.0))]), none)[4] == 0
}

test "the original is the owner's copy, wherever that comes" (is_exact: Bool) {
  var marked = upper(), halo = upper()
  marked.is_borrowed_point[0] = true
  halo.is_borrowed_cell[0] = true
  owner = lower_with_corner(at(if is_exact { 0.0 } else { 1e-6 }, 0.0, 0.0))
  originals = unify_points(pile_of([halo, marked, owner]), none)
  expect originals == [8, 5, 6, 7, 8, 5, 6, 7, 8, 5, 6, 11]
}

test "a point that no cell uses is unified with nothing" {
  stray = piece_of(upper().mesh.points + [at(0.0, 0.0, 0.0)], [[0, 1, 2, 3]])
  expect unify_points(pile_of([stray]), none) == [0, 1, 2, 3, 4]
}

test "no point moves too far, and no cell collapses" (seed: u16, count: u8, sixteenths: u8) {
  var rng = random.new(seed)
  pile = pile_of(List.filled_by(count % 20, _ => {
    corners = List.filled_by(4, _ => at(F64(rng.below(12)), F64(rng.below(4)), 0.0))
    piece_of(corners, [[0, 1, 2, 3]])
  }))

  points = pile.mesh.points
  distance = F64(sixteenths) / 16.0
  originals = unify_points(pile, distance)
  for point, original in originals {
    expect (points[point] - points[original]).length() <= distance
    expect originals[original] == original
    for other in 0..point {
      if points[point] == points[other] {
        expect originals[other] == original
      } else if other / 4 == point / 4 {
        expect originals[other] != original
      }
    }
  }
}

test "an edge that's too short to measure isn't collapsed" {
  (left, right) = (at(-1e-162, 0.0, 0.0), at(1e-162, 0.0, 0.0))
  sliver = piece_of([left, right, at(0.0, 1.0, 0.0), at(0.0, 0.0, -1.0)], [[0, 1, 2, 3]])
  originals = unify_points(pile_of([upper(), sliver]), each(none, 1.0))
  expect originals[4] != originals[5]
}

// README.md's rule, worked out by trying every pair. Each free point in turn, best first, finds the
// free ones that it and they can both reach, and takes those within the least reach among them.
fn plain_originals(pile: Pile, distance: F64?) -> List<Size> {
  points = pile.mesh.points
  ids = pile.point_ids
  reaches = List.filled_by(points.size, position => {
    point = points[position]
    var shortest = F64.infinity(), to_face = F64.infinity()
    for cell in pile.mesh.cells {
      if not cell.any(n => points[n] == point and ids.get(n) == ids.get(position)) { continue }
      corners = cell.map(corner => points[corner])
      for other in corners {
        if other != point { shortest = min(shortest, (other - point).length()) }
      }

      if corners.filter(corner => corner != point) is [a, b, c]
          and geometry.side_of(a, b, c, point) != :level {
        to_face = min(to_face, distance_to_triangle(point, a, b, c))
      }
    }

    usual = if ids.is_empty() { shortest / 1000.0 } else { shortest / 4.0 }
    by_edge = if distance is some(limit) { min(limit, shortest / 4.0) } else { usual }
    min(by_edge, 0.45 * to_face)
  })

  // Each piece has one cell, and so four points.
  in_turn = List<Size>.filled_by(points.size, point => point).sorted_by(point => {
    if pile.is_borrowed_cell[point / 4] { 2 } else { Int(pile.is_borrowed_point[point]) }
  })

  var originals = List<Size>.filled(points.size, 0), free = in_turn
  while free.first() is some(leader) {
    apart = points.map(point => (point - points[leader]).length())
    near = free.filter(point => {
      ids.get(point) == ids.get(leader) and apart[point] <= min(reaches[point], reaches[leader])
    })

    least = near.map(point => reaches[point]).min() else panic("the leader is among them")
    taken = near.filter(point => apart[point] <= least)
    for point in taken { originals[point] = leader }
    free.retain(point => not taken.has(point))
  }

  originals
}

// The corners cluster around a few places, whose edges differ in length.
test "the points that are unified are those that trying every pair gives" (
  seed: u32,
  has_ids: Bool,
) {
  var rng = random.new(seed)
  scale = [1e-100, 1e-9, 1.0, 1e40][rng.below(4)]
  (share, blur) = [(none, 0.0007), (some(0.11), 0.07), (some(99.0), 0.17)][rng.below(3)]
  spread = if has_ids { [0.0007, 0.07, 0.17][rng.below(3)] } else { blur }
  lift = F64(rng.below(2))  // Without this, every cell is thin.
  var places = List.filled_by(6, i => at(F64(i * i), F64(i % 2), lift * F64(i * i % 5)))
  pile = pile_of(List.filled_by(rng.below(14), _ => {
    rng.shuffle(edit places)
    corners = places[..4].map(place => {
      (place + at(F64(rng.below(5)), F64(rng.below(3)), F64(rng.below(2))) * spread) * scale
    })

    var piece = piece_of(corners, [[0, 1, 2, 3]])
    piece.is_borrowed_cell[0] = rng.below(3) == 0
    for edit is_borrowed in piece.is_borrowed_point { is_borrowed = rng.below(3) == 0 }
    if has_ids { piece.point_ids = List.filled_by(4, _ => rng.below(2)) }
    piece
  }))

  distance = share.map(length => length * scale)
  expect unify_points(pile, distance) == plain_originals(pile, distance)
}
