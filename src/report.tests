// These run everything between reading the pieces and printing the report.
import random
import ./piece { Piece }
import ./results { outcome_of }
import ./samples { at, lower, piece_of, upper }

fn count_lines(report: Str, start: Str) -> Int {
  report.lines().count(line => line.starts_with(start))
}

// The cells are drawn from seven places, so they overlap, repeat, collapse and share faces freely.
// The model knows each point by its place, and needs no geometry.
test "the report on any jumble of cells matches a simple model" (seed: u32) {
  var rng = random.new(seed)
  scale = [1e-300, 1e-20, 1.0, 1e47][rng.below(4)]
  places = List.filled_by(7, i => at(F64(i), F64(i * i % 5), F64(i * i * i % 4)) * scale)

  var pieces = List<Piece>(), owned = List<List<Int>>(), held = List.filled(7, Set<Int>())
  for _ in 0..1 + rng.below(20) {
    corners = List.filled_by(4, _ => rng.below(7))
    var piece = piece_of(corners.map(corner => places[corner]), [[0, 1, 2, 3]])
    piece.is_borrowed_cell[0] = rng.below(4) == 0
    is_repeat = Set.of(corners).size == 4 and owned.has(corners.sorted())
    if not piece.is_borrowed_cell[0] and not is_repeat { owned.push(corners.sorted()) }
    for k, corner in corners {
      value = Int(rng.below(8) == 0)
      piece.mesh.point_fields[0].components[1][k] = F64(value)
      held[corner].add(value)
    }

    pieces.push(piece)
  }

  var overshared = 0
  for n in 0..343 {
    (a, b, c) = (n / 49, n / 7 % 7, n % 7)
    if a < b < c and owned.count(cell => cell.has(a) and cell.has(b) and cell.has(c)) > 2 {
      overshared += 1
    }
  }

  report = outcome_of(pieces, tolerance: 0.5).report
  expect report.contains(" into {owned.size.with_noun("cell")} and ")
  expect count_lines(report, "overshared face at ") == overshared
  expect count_lines(report, "disagreeing point at ") == held.count(seen => seen.size > 1)
}

test "a field's name can't forge a line" {
  var pieces = [upper(), lower()]
  pieces[1].mesh.point_fields[0].components[0][0] = 9.0
  for edit piece in pieces { piece.mesh.point_fields[0].name = "U\nNo problems." }
  expect count_lines(outcome_of(pieces).report, "No problems.") == 0
}
