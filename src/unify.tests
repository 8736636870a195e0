import random
import ./piece { Piece }
import ./samples { at, lower, piece_of, pile_of, upper }

fn lower_with_corner(corner: Point) -> Piece {
  var piece = lower()
  piece.mesh.points[0] = corner
  piece
}

fn is_corner_unified(corner: Point, distance: F64?) -> Bool {
  unify_points(pile_of([upper(), lower_with_corner(corner)]), distance)[4] == 0
}

test "shared points are unified with their first copies" {
  expect unify_points(pile_of([upper(), lower()]), none) == [0, 1, 2, 3, 0, 1, 2, 7]
}

test "by default, a point reaches a thousandth of its shortest edge" {
  expect is_corner_unified(at(-0.0009, 0.0, 0.0), none)
  expect not is_corner_unified(at(-0.0011, 0.0, 0.0), none)
  expect not is_corner_unified(at(-0.0008, -0.0008, 0.0), none)
}

test "a given distance holds up to a quarter of the shortest edge" {
  expect is_corner_unified(at(-0.125, 0.0, 0.0), 0.125)
  expect not is_corner_unified(at(-0.126, 0.0, 0.0), 0.125)
  expect is_corner_unified(at(-0.25, 0.0, 0.0), 99.0)
  expect not is_corner_unified(at(-0.26, 0.0, 0.0), 99.0)
  expect is_corner_unified(at(-0.0, 0.0, 0.0), 0.0)
  expect not is_corner_unified(at(1e-300, 0.0, 0.0), 0.0)
}

test "the original is the owner's copy, wherever that comes" (is_exact: Bool) {
  var marked = upper(), halo = upper()
  marked.is_borrowed_point[0] = true
  halo.is_borrowed_cell[0] = true
  owner = lower_with_corner(at(if is_exact { 0.0 } else { 1e-6 }, 0.0, 0.0))
  originals = unify_points(pile_of([halo, marked, owner]), none)
  expect originals == [8, 5, 6, 7, 8, 5, 6, 7, 8, 5, 6, 11]
}

test "a point that no cell uses is unified with nothing" {
  stray = piece_of(upper().mesh.points + [at(0.0, 0.0, 0.0)], [[0, 1, 2, 3]])
  expect unify_points(pile_of([stray]), none) == [0, 1, 2, 3, 4]
}

test "no point moves too far, and no cell collapses" (seed: u16, count: u8, sixteenths: u8) {
  var rng = random.new(seed)
  pile = pile_of(List.filled_by(count % 20, _ => {
    corners = List.filled_by(4, _ => at(F64(rng.below(12)), F64(rng.below(4)), 0.0))
    piece_of(corners, [[0, 1, 2, 3]])
  }))

  points = pile.mesh.points
  distance = F64(sixteenths) / 16.0
  originals = unify_points(pile, distance)
  for point, original in originals {
    expect (points[point] - points[original]).length() <= distance
    expect originals[original] == original
    for other in 0..point {
      if points[point] == points[other] {
        expect originals[other] == original
      } else if other / 4 == point / 4 {
        expect originals[other] != original
      }
    }
  }
}

test "an edge that's too short to measure isn't collapsed" {
  (left, right) = (at(-1e-162, 0.0, 0.0), at(1e-162, 0.0, 0.0))
  sliver = piece_of([left, right, at(0.0, 1.0, 0.0), at(0.0, 0.0, -1.0)], [[0, 1, 2, 3]])
  originals = unify_points(pile_of([upper(), sliver]), each(none, 1.0))
  expect originals[4] != originals[5]
}
