import random
import ./results { cell_marks, outcome_of, point_marks }
import ./samples { at, block, cut, split }

// The claims say when a run has to exit with 1, and would all hold if it always did.
test "a clean cut exits with 0, and has no marks" (seed: u16, borrows: Bool) {
  var rng = random.new(seed)
  count = 1 + rng.below(5)
  pieces = cut(block(2, 2, 2), count, borrows, _ => rng.below(count))
  Outcome { mesh, report, exit_code } = outcome_of(pieces, tolerance: 0.0)
  expect exit_code == 0
  expect report.lines()[..2]
    == ["Stitched {count.with_noun("piece")} into 48 cells and 27 points.", "No problems."]
  expect point_marks(mesh) == [0.0; 27]
  expect cell_marks(mesh) == [0.0; 48]
}

// Each cell at some of the faces gets a point that's just off the face, or just off one of its
// edges or corners. The pieces' rounding is much finer than that.
test "a clean cut comes back whole, however thin its cells" (
  seed: u16,
  borrows: Bool,
  is_noisy: Bool,
) {
  var rng = random.new(seed)
  plain = block(2, 1, 1)
  var whole = plain
  for _ in 0..3 {
    var chosen = copy plain.mesh.cells[rng.below(12)]
    rng.shuffle(edit chosen)
    depth = [1e-2, 1e-4, 1e-6][rng.below(3)]
    size = 1 + rng.below(3)
    weights = List.filled_by(4, k => if k < size { 1.0 + rng.float() } else { depth })
    for cell in plain.mesh.cells {
      apexes = cell.filter(corner => not chosen[..3].has(corner))
      if apexes.size == 1 and whole.mesh.cells.has(cell) {
        whole = split(whole, [chosen[0], chosen[1], chosen[2], apexes[0]], weights)
      }
    }
  }

  count = 1 + rng.below(12)
  var pieces = cut(whole, count, borrows, _ => rng.below(count))
  for edit piece in pieces {
    for edit point in piece.mesh.points {
      if is_noisy { point += at(rng.float(), rng.float(), rng.float()) * 1e-14 }
    }
  }

  distance = [none, some(1e-3), some(99.0)][rng.below(3)]
  done = outcome_of(pieces, distance, tolerance: 0.0)
  expect done.mesh.points.size == whole.mesh.points.size
  expect done.mesh.cell_fields[0].components[0].sorted()
    == whole.mesh.cell_fields[0].components[0].sorted()
  expect done.exit_code == 0
}
