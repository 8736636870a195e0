import random
import ./piece { Piece }
import ./results { findings_in }
import ./samples {
  at, block, cut, numbered, piece_of, slit, split, trailing_edge, upper, with_borrowed,
}

// Each crack's number of faces, and its widest gap in thousandths.
fn cracks_in(pieces: [Piece], width: F64? = none) -> List<(Int, F64)> {
  findings_in(pieces, width).filter(finding => finding.kind == :crack).map(crack => {
    gap = crack.detail.cut_text(" apart").0.words().last()?.to_float() else panic("it has a gap")
    (crack.cells.size, (gap * 1000.0).round())
  })
}

fn moved(take piece: Piece, to: fn(Point) -> Point) -> Piece {
  for edit point in piece.mesh.points { point = to(point) }
  piece
}

fn cubes_apart(gap: F64) -> List<Piece> {
  [block(1, 1, 1), moved(block(1, 1, 1), point => point + at(1.0 + gap, 0.0, 0.0))]
}

test "a narrow gap or overlap is a crack, and a wide one isn't" {
  expect cracks_in(cubes_apart(0.0)).is_empty()
  expect cracks_in(cubes_apart(each(0.01, -0.01))) == [(4, 10.0)]
  expect cracks_in(cubes_apart(0.25)) == [(4, 250.0)]
  expect cracks_in(cubes_apart(0.26)).is_empty()
}

test "the user can say how wide a crack is" {
  expect cracks_in(cubes_apart(0.5), 0.6) == [(4, 500.0)]
  expect cracks_in(cubes_apart(0.1), 0.05).is_empty()
}

test "faces that touch but are cut along different diagonals are a crack" {
  turned = moved(block(1, 1, 1), point => at(point.x + 1.0, 1.0 - point.z, point.y))
  expect cracks_in([block(1, 1, 1), turned]) == [(4, 0.0)]
}

test "a coarse face against fine ones is a crack" {
  fine = moved(block(1, 4, 4), point => point / 4.0 + at(1.0, 0.0, 0.0))
  expect cracks_in([block(1, 1, 1), fine]) == [(34, 0.0)]
}

test "two stray points on one seam are two cracks" {
  strays = [at(0.0, 1.0, 1.0), at(0.0, 4.0, 1.0)]
  right =
    moved(block(1, 5, 2), point => point + at(if strays.has(point) { 1.03 } else { 1.0 }, 0.0, 0.0))
  expect cracks_in([block(1, 5, 2), right]) == [(12, 10.0), (12, 10.0)]
}

test "the two sides of a thin slab aren't a crack, however wide one may be" {
  slab = moved(block(2, 2, 1), point => at(point.x, point.y, point.z / 1000.0))
  expect cracks_in(cut(slab, 3, false, cell => cell % 3), each(none, 5.0)).is_empty()
}

test "an inside corner isn't a crack, and nor is a narrow slot within one piece" {
  expect cracks_in(cut(block(2, 2, 1), 3, false, cell => cell / 6), 5.0).is_empty()

  slotted = moved(
    block(3, 1, 1),
    point => at(if point.x >= 2.0 { point.x - 0.99 } else { point.x }, point.y, point.z),
  )
  expect cracks_in(cut(slotted, 1, false, cell => cell / 6 % 2)).is_empty()
}

test "a sharp edge of the mesh isn't a crack, though it has a piece on each side" {
  edge = [at(0.0, -1.0, 0.0), at(0.0, 1.0, 0.0)]
  wedge = piece_of(edge + [at(4.0, 0.0, 0.0), at(1.0, 0.0, 0.1), at(1.0, 0.0, -0.1)], [
    [0, 2, 1, 3],
    [0, 1, 2, 4],
  ])

  expect cracks_in(cut(wedge, 2, each(false, true), cell => cell)).is_empty()
}

// A solid that's convex has no wall that could be taken for a crack, so any is a false alarm.
test "a convex solid has no cracks, however it's squashed, meshed and cut" (seed: u16) {
  var rng = random.new(seed)
  var whole = if rng.below(2) == 0 { upper() } else { block(1, 1, 1) }
  for _ in 0..rng.below(20) {
    var corners = copy whole.mesh.cells[rng.below(whole.mesh.cells.size)]
    rng.shuffle(edit corners)
    size = 2 + rng.below(3)
    whole = split(whole, corners[..size], List.filled_by(size, _ => 0.1 + rng.float()))
  }

  axis = at(rng.float() - 0.5, rng.float() - 0.5, rng.float() - 0.5).normalize_or_zero()
  squash = [0.0, 0.9, 0.999][rng.below(3)]
  squashed = moved(whole, point => point - axis * (squash * point.dot(axis)))
  expect cracks_in(cut(squashed, 3, false, _ => rng.below(3)), each(none, 5.0)).is_empty()
}

// The wall is a wedge that comes in from one side, a fin that stands on the floor, or a plate
// that's inside the flow. Its two sides needn't line up, and its cells may be a thin boundary
// layer.
test "a sound mesh with borders or ids has no cracks, however sharp its walls" (seed: u16) {
  var rng = random.new(seed)
  plain = block(3, 2, 2)
  shape = rng.below(3)
  var whole = slit(
    plain,
    p => p.y == 1.0 and [p.x < 2.0, p.x < 2.0 and p.z < 2.0, 0.0 < p.x < 3.0 and p.z == 1.0][shape],
    cell => cell / 18 % 2 == 1,
  )

  opening = [0.004, 0.02, 0.1, 0.5][rng.below(4)]
  for edit point in whole.mesh.points[plain.mesh.points.size..] {
    point += at(0.3 * rng.float(), opening * (1.0 + rng.float() / 2.0), 0.0)
  }

  (thickness, scale) = ([1.0, 0.001][rng.below(2)], [1e-6, 1.0, 1e6][rng.below(3)])
  sized = moved(whole, point => at(point.x, point.y * thickness, point.z) * scale)
  count = 2 + rng.below(4)
  width = each(none, 5.0 * scale)
  expect cracks_in(cut(sized, count, true, _ => rng.below(count)), width).is_empty()
  expect cracks_in(cut(numbered(sized), count, false, _ => rng.below(count)), width).is_empty()
}

// The cells' size is 1. The gap is 1/3 of the opening at one side's middle, and 0.3 at the other's.
fn edge_open_by(opening: F64) -> List<Piece> {
  trailing_edge(at(-1.0, opening, 0.5), at(-0.9, 0.0, 0.5), true)
}

test "a wall's sides are a crack if they're within 1/1000 of their cells, or run into each other" {
  width = each(none, 5.0)
  expect cracks_in(edge_open_by(0.0034), width).is_empty()
  expect cracks_in(edge_open_by(each(0.0026, 0.0033)), width) == [(2, 1.0)]
  expect cracks_in(edge_open_by(0.0), width) == [(2, 0.0)]
  expect cracks_in(edge_open_by(-0.1), width) == [(2, 33.0)]
  expect cracks_in(edge_open_by(0.0026), 0.0005).is_empty()
}

test "the thinner of two cells sets how near a wall's sides may come" {
  var halves = edge_open_by(0.0026)
  for edit half in halves { half.mesh.points[5].y = -0.1 }
  expect cracks_in(halves).is_empty()
}

test "two sides that cross are as wide as their widest gap, though one middle is clear" {
  var halves = trailing_edge(at(-1.0, 0.0, 0.5), at(-1.5, 0.0, 0.5), true)
  for edit half in halves {
    // The lower side gets its own edge, which is sunk, and its tip pokes through the upper side.
    half.mesh.points.extend([at(0.0, -0.1, 0.0), at(0.0, -0.1, 1.0)])
    half.mesh.points[6].y = 0.23
    for edit cell in half.mesh.cells {
      if cell.has(6) { cell = [8, 7, 5, 6] }
    }

    half = with_borrowed(piece_of(half.mesh.points, half.mesh.cells), 2)
  }

  expect cracks_in(halves) == [(2, 26.0)]
}

test "a wall is a crack unless both its pieces are bordered, and both its faces bare" {
  (upper_tip, lower_tip) = (at(-1.0, 0.05, 0.5), at(-1.0, -0.05, 0.5))
  var halves = trailing_edge(upper_tip, lower_tip, true)
  odd = each(0, 1)
  (points, cells) = (halves[odd].mesh.points, halves[odd].mesh.cells)
  halves[odd] = match each(0..3) {
    0 => trailing_edge(upper_tip, lower_tip, false)[odd]
    1 => with_borrowed(slit(halves[odd], _ => true, cell => cell >= 2), 2)  // They share no point.
    else => with_borrowed(piece_of(points, cells + [[0, 1, 2, 6]]), 2)      // One fills the wall.
  }

  expect cracks_in(halves) == [(2, 33.0)]
}

test "with ids, a wall is a crack within 1/1000 of its cells, though nothing's borrowed" {
  (opening, cracks) = each((0.0034, 0), (0.0033, 1), (0.0, 1), (-0.1, 1))
  halves = trailing_edge(at(-1.0, opening, 0.5), at(-0.9, 0.0, 0.5), false)
  expect cracks_in(halves.map(half => numbered(half)), each(none, 5.0)).size == cracks
}

test "a wall with a split corner on either side is judged as it is without ids" {
  borrows = each(false, true)
  var halves =
    trailing_edge(at(-1.0, 0.05, 0.5), at(-1.0, -0.05, 0.5), borrows).map(half => numbered(half))
  tip = each(2, 6)
  for edit half in halves { half.point_ids[3] = tip }
  expect cracks_in(halves).size == if borrows { 0 } else { 1 }
}

test "a face doesn't look through a wall at a crack beyond it" {
  // Cube 0 is under the wall, and cubes 1 and 2 are over it, with a crack between them.
  var whole = slit(block(1, 1, 3), p => p.z == 1.0 and p.x == 0.0, cell => cell >= 6)
  for edit point in whole.mesh.points[16..] { point.z += 0.1 }
  var pieces = cut(whole, 3, true, cell => cell / 6)
  for edit point in pieces[2].mesh.points { point.z += 0.01 }
  expect cracks_in(pieces, each(none, 5.0)) == [(4, 10.0)]
}

test "a seam's point that's a little astray is a crack, among cells that lean" (seed: u16) {
  var rng = random.new(seed)
  var whole = block(2, 2, 2)
  for edit point in whole.mesh.points { point += at(rng.float(), rng.float(), rng.float()) * 0.3 }
  var halves = cut(whole, 2, false, cell => cell / 6 % 2)
  stray = halves[1].mesh.points.find(whole.mesh.points[1 + 3 * rng.below(9)])
    else panic("it's on the seam")
  halves[1].mesh.points[stray] += at(0.05 * F64(2 * rng.below(2) - 1), 0.0, 0.0)
  expect cracks_in(halves).size == 1
}
