// These go by the report, and by README.md's words for what a thin wall is.
import random
import ./figures { place }
import ./mesh { Point }
import ./parts
import ./piece { Piece }
import ./results { cell_marks, kinds_in, lines_for, outcome_of, point_marks }
import ./samples {
  at, block, cut, letter_of, lower, numbered, piece_of, scalar, slit, tent, trailing_edge, upper,
  with_ids,
}

// The upper side's tip is at (-1, 0, 0.5), and the cells' size is 1.
fn baffle_with_tip(lower_tip: Point, borrows: Bool = false) -> List<Piece> {
  trailing_edge(at(-1.0, 0.0, 0.5), lower_tip, borrows).map(half => numbered(half))
}

test "a thin wall is listed, but is no problem, marks nothing and counts against no seam" {
  done = outcome_of(baffle_with_tip(at(-1.0, 0.0, 0.5), each(false, true)))
  expect done.exit_code == 0 and done.report.lines()[1] == "No problems."
  expect kinds_in(done) == "thin wall" and done.report.contains("  none\n")
  expect point_marks(done.mesh) == [0.0; 7]
  expect cell_marks(done.mesh) == [0.0; 4]
}

test "a thin wall's sides match corner for corner, within 1/1000 of their cells" {
  direction = each(at(0.0, -1.0, 0.0), at(0.0, 1.0, 0.0), at(0.6, 0.0, 0.8))
  tip = at(-1.0, 0.0, 0.5)
  expect kinds_in(outcome_of(baffle_with_tip(tip + direction * 0.00099))) == "thin wall"
  expect kinds_in(outcome_of(baffle_with_tip(tip + direction * 0.00101))) == "crack"
}

test "the thinner of two cells sets how well a thin wall's sides have to match" {
  (slip, kind) = each((0.00009, "thin wall"), (0.00011, "crack"))
  var halves = baffle_with_tip(at(-1.0 - slip, 0.0, 0.5))
  (thin, apex) = each((0, 3), (1, 5))
  halves[thin].mesh.points[apex].y /= 10.0
  expect kinds_in(outcome_of(halves)) == kind
}

test "a thin wall is at the earlier cell's face, and its box holds both sides" {
  expect outcome_of(baffle_with_tip(at(-1.0006, -0.0003, 0.5))).report.ends_with(
    "\nthin wall at (-0.333333333, 0, 0.5): a cell 0 and b cell 1 are on its two sides, "
      + "and it has 1 face from (-1.0006, -0.0003, 0) to (0, 0, 1)\n"
  )
}

test "faces aren't sides if either has a split corner" {
  var halves = baffle_with_tip(at(-1.0, 0.0, 0.5))
  halves[0].point_ids[3] = each(2, 6)
  expect kinds_in(outcome_of(halves)) == "crack, split point"
}

test "faces aren't sides if their cells are on the same side, or one is flat" {
  first = with_ids(upper(), [0, 1, 2, 3])
  expect kinds_in(outcome_of([first, with_ids(tent(at(0.0, 0.0, 2.0)), [4, 5, 6, 7])]))
    == "detached part"

  flat = with_ids(tent(at(1.0, 1.0, 0.0)), [4, 5, 6, 7])
  other = each(first, with_ids(lower(), [0, 1, 2, 3]))
  expect not outcome_of([other, flat]).report.contains("thin wall")
}

test "a wall that cuts the mesh in two leaves a detached part" {
  whole = numbered(slit(block(2, 1, 1), point => point.x == 1.0, cell => cell >= 6))
  expect kinds_in(outcome_of(cut(whole, 2, each(false, true), cell => cell / 6)))
    == "detached part, thin wall"
}

test "a wall is found among small cells that are far from the origin" {
  var whole = slit(block(2, 3, 3), point => point.x == 1.0, cell => cell / 6 % 2 == 1)
  whole.mesh.points[48..].reverse()
  for edit cell in whole.mesh.cells {
    for edit corner in cell {
      if corner >= 48 { corner = 111 - corner }
    }
  }

  for edit point in whole.mesh.points { point = point * 1.1e-5 + at(1e9, -2e9, 3e9) }
  expect outcome_of([numbered(whole)]).report.contains("two sides, and it has 18 faces from")
}

// A plate inside a block, whose two sides share all their points but the middle one.
fn block_with_plate(bulge: F64) -> Piece {
  var whole = slit(block(4, 4, 4), point => point == at(1.0, 2.0, 2.0), cell => cell / 6 % 4 > 0)
  whole.mesh.points[125].x += bulge
  numbered(whole)
}

test "the space between a thin wall's sides is no hole, overlap or obstacle" {
  whole = block_with_plate(each(0.0, 0.0005, -0.0005))
  expect kinds_in(outcome_of([whole], obstacles: each(0, 1))) == "thin wall"
}

test "the space between a plate's sides is a hole or an overlap if they don't match" {
  expect kinds_in(outcome_of([block_with_plate(0.01)])) == "hole"
  expect kinds_in(outcome_of([block_with_plate(-0.01)])) == "overlap"
}

test "a cell that's lost from beside a thin wall leaves a hole" {
  pieces = cut(block_with_plate(0.0), 1, false, cell => Int(cell == 129))
  expect kinds_in(outcome_of(pieces)) == "hole, thin wall"
}

test "a sealed box of thin walls is a detached part, and doesn't use up an obstacle" {
  sealed = slit(block(5, 3, 3), _ => true, cell => cell / 6 == 21)
  pieces = cut(numbered(sealed), 1, false, cell => Int(cell == 138))
  expect kinds_in(outcome_of(pieces, obstacles: 1)) == "detached part, obstacle, thin wall"
}

// A block with baffles on any of its faces, numbered as a solver would: the cells around a place
// have one point there if they can reach each other without crossing a baffle.
fn drawn_baffles(edit rng: random.Rng) -> Piece {
  plain = block(3, 3, 2).mesh
  percent = [3, 15, 40][rng.below(3)]
  plane = F64(rng.below(3))
  var corners = UnionFind.new()
  for faces.MatchedFace { face, first, second } in faces.match_faces(plain.cells).matched {
    is_baffle = rng.below(100)
      < if face.all(n => plain.points[n].x == plane) { 80 } else { percent }
    if is_baffle { continue }
    for n in face {
      [a, b] = [first, second].map(cell => 4 * cell + (plain.cells[cell].find(n) else -1))
        else panic("there are two")
      _ = corners.union(a, b)
    }
  }

  var numbers = Map<Size, u32>(), cells = copy plain.cells
  for position, edit cell in cells {
    for k, edit corner in cell {
      corner = numbers.get_or_insert(corners.find(4 * position + k), u32(numbers.size))
    }
  }

  rng.shuffle(edit cells)
  points = numbers.keys().map(corner => plain.points[plain.cells[corner / 4][corner % 4]])
  with_ids(piece_of(points, cells), List.filled_by(points.size, n => (n * 37 % 1009) << 40))
}

// The model tries every pair of cells. It knows a place by its coordinates, and a point by its id.
data KeptCell { name: Text, places: List<Point>, ids: List<Size> }
data Pair { names: Text, places: List<Point>, ids: List<Size> }

fn kept_cells(pieces: [Piece]) -> List<KeptCell> {
  var kept = List<KeptCell>()
  for piece, given in pieces {
    for index, cell in given.mesh.cells {
      if given.is_borrowed_cell[index] { continue }
      kept.push(KeptCell {
        name: "{letter_of(piece)} cell {index}",
        places: cell.map(n => given.mesh.points[n]),
        ids: cell.map(n => given.point_ids[n]),
      })
    }
  }

  kept
}

fn model_lines(kept: [KeptCell]) -> List<Text> {
  var pairs = List<Pair>(), lines = List<Text>()
  for i, a in kept {
    for b in kept[i + 1..] {
      if a.places.count(point => b.places.has(point)) != 3 { continue }
      places = a.places.filter(point => b.places.has(point))
      ids = [a, b].flat_map(cell => places.map(p => cell.ids[cell.places.find(p) else -1]))
      if ids[..3] != ids[3..] {
        pairs.push(Pair { names: "{a.name} and {b.name}", places, ids })
      }
    }
  }

  while not pairs.is_empty() {
    first = pairs.remove(0)
    var ids = Set.of(first.ids), places = copy first.places, count = 1
    while pairs.find_where(pair => pair.ids.any(id => ids.has(id))) is some(next) {
      pair = pairs.remove(next)
      ids.extend(pair.ids)
      places.extend(pair.places)
      count += 1
    }

    var low = places[0], high = places[0]
    for point in places {
      low = low.min(point)
      high = high.max(point)
    }

    lines.push(
      "thin wall at {place((places[0] + places[1] + places[2]) / 3.0)}: {first.names} are on its "
        + "two sides, and it has {count.with_noun("face")} from {place(low)} to {place(high)}"
    )
  }

  lines
}

test "the thin walls are those that trying every pair of cells gives" (seed: u16, borrows: Bool) {
  var rng = random.new(seed)
  count = 1 + rng.below(4)
  pieces = cut(drawn_baffles(edit rng), count, borrows, _ => rng.below(count))
  expect lines_for(outcome_of(pieces), "thin wall") == model_lines(kept_cells(pieces))
}

// The cells lean, and may be thin layers. Each piece's rounding is up to 1/50 of their thickness.
test "a clean cut comes back with the solver's own points, and its baffles open" (
  seed: u16,
  borrows: Bool,
) {
  var rng = random.new(seed)
  whole = drawn_baffles(edit rng)
  count = 1 + rng.below(4)
  var pieces = cut(whole, count, borrows, _ => rng.below(count))
  thickness = [1.0, 1e-4][rng.below(2)]
  for edit piece in pieces {
    for edit point in piece.mesh.points {
      // Where there's a baffle, its sides still have to match.
      blur = if whole.mesh.points.count(other => other == point) > 1 { 1e-4 } else { 0.02 }
      noise = at(rng.float(), rng.float(), rng.float()) * (blur * thickness)
      point = at(point.x * thickness, point.y + 0.3 * point.z, point.z) + noise
    }

    piece.mesh.point_fields = [scalar("id", piece.point_ids.map(id => F64(id)))]
  }

  done = outcome_of(pieces)
  saved_ids = done.mesh.point_fields[0].components[0]
  expect saved_ids.sorted() == whole.point_ids.map(id => F64(id)).sorted()
  expect done.mesh.cells.map(cell => cell.map(n => saved_ids[n])).sorted()
    == whole.mesh.cells.map(cell => cell.map(n => F64(whole.point_ids[n]))).sorted()

  part_count = Set.of(parts.of_cells(108, faces.match_faces(whole.mesh.cells))).size
  expect done.report.lines()[1]
    == if part_count == 1 {
      "No problems."
    } else {
      "Problems: {(part_count - 1).with_noun("detached part")}."
    }
}
