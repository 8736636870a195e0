// These go by the report and the marks, and by README.md's words for what a split point is.
import random
import ./figures { measure, place }
import ./mesh { Point }
import ./piece { Piece }
import ./results { check_seam_row, lines_for, outcome_of, point_marks, values_of }
import ./samples {
  at, block, cut, hollow_block_with_wall, letter_of, lower, piece_of, upper, with_ids,
}

test "a point that no cell uses splits nothing" {
  stray = piece_of([at(9.0, 9.0, 9.0), at(8.0, 8.0, 8.0)] + upper().mesh.points, [[2, 3, 4, 5]])
  expect outcome_of([with_ids(stray, [each(0, 7), 7, 0, 1, 2, 3])]).exit_code == 0
}

test "each point of a split one keeps its own values, and is marked" {
  var sunk = with_ids(lower(), [0, 1, 2, 4])
  sunk.mesh.points[1].z = -0.01
  sunk.mesh.point_fields[0].components[0][1] = 9.0
  done = outcome_of([with_ids(upper(), [0, 1, 2, 3]), sunk], 0.001)
  expect done.mesh.point_fields[0].components[0] == [0.0, 0.0, 1.0, 0.0, 9.0, 0.0]
  expect point_marks(done.mesh) == [0.0, 8192.0, 0.0, 0.0, 8192.0, 0.0]
  expect not done.report.contains("disagreeing")
}

test "a split point comes after the closed walls, and before the obstacles" {
  ids = List<Size>.filled_by(65, point => if point == 64 { 1 } else { point % 63 })
  lines = outcome_of([with_ids(hollow_block_with_wall(), ids)], obstacles: 1).report.lines()
  expect lines[1] == "Problems: 1 closed wall, 1 split point."
  expect lines.last_items(3).map(line => "{line.cut_text(" at ").0}").join(", ")
    == "closed wall, split point, obstacle"
}

// The block's points are too far apart to be unified, so the model knows a point by its place.
data Corner { piece: Int, index: Int, id: Size, at: Point, rank: Int }

fn corners_in(pieces: [Piece]) -> List<Corner> {
  var corners = List<Corner>()
  for piece, given in pieces {
    for index, point in given.mesh.points {
      var is_owned = false
      for position, cell in given.mesh.cells {
        if cell.has(u32(index)) and not given.is_borrowed_cell[position] { is_owned = true }
      }

      rank = if is_owned { Int(given.is_borrowed_point[index]) } else { 2 }
      corners.push(Corner { piece, index, id: given.point_ids[index], at: point, rank })
    }
  }

  corners
}

fn Corner.name(self) -> Text { "{letter_of(@piece)} point {@index}" }

test "every split id is reported, marked and counted against its seams, and no other" (seed: u16) {
  var rng = random.new(seed)
  count = 1 + rng.below(3)
  whole = with_ids(block(4, 1, 1), List.filled_by(20, point => 19 - point))
  var pieces = cut(whole, count, rng.below(2) == 0, cell => (cell / 8 + rng.below(5) / 4) % count)
  for edit piece in pieces {
    for edit is_borrowed in piece.is_borrowed_point { is_borrowed = rng.below(3) == 0 }
    for edit id in piece.point_ids {
      if rng.below(8) == 0 { id = rng.below(4) }
    }
  }

  corners = corners_in(pieces)
  var lines = List<Text>(), split_ids = List<Size>(), seams = List<(Int, Int)>()
  for id in 0..20 {
    held = corners.filter(corner => corner.id == id)
    first =
      held.sorted_by(corner => (corner.rank, corner.piece, corner.index)).first() else continue
    apart = held.filter(corner => corner.at != first.at)
    far = apart.sorted_by(c => (-(c.at - first.at).length(), c.piece, c.index)).first()
      else continue
    lines.push(
      "split point at {place(first.at)}: id {id} is {first.name()}, "
        + "but {far.name()} is {measure((far.at - first.at).length())} away"
    )
    split_ids.push(id)
    for other in Set.of(apart.map(corner => corner.piece)) {
      seams.push((min(first.piece, other), max(first.piece, other)))
    }
  }

  done = outcome_of(pieces)
  expect lines_for(done, "split point") == lines
  expect lines.is_empty() or done.exit_code == 1

  from_piece = values_of(done.mesh.point_fields, "stitch_piece")
  from_index = values_of(done.mesh.point_fields, "stitch_index")
  for row, bits in point_marks(done.mesh) {
    id = pieces[from_piece[row].to_int() else -1].point_ids[from_index[row].to_int() else -1]
    expect (bits >= 8192.0) == split_ids.has(id)
  }

  for (a, b) in [(0, 1), (0, 2), (1, 2)] {
    check_seam_row(done, a, b, "split point", seams.count(seam => seam == (a, b)))
  }
}
