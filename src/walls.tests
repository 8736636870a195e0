// These go by the report and the marks, and by README.md's words for what a closed wall is.
import random
import ./figures { place }
import ./mesh { Cell, Point }
import ./piece { Piece }
import ./results { cell_marks, check_seam_row, lines_for, outcome_of }
import ./samples {
  at, block, cut, hollow_block_with_wall, letter_of, loose_piece_of, piece_of, slit, trailing_edge,
}

test "a closed wall comes after the cells that disagree, and before the obstacles" {
  var pieces = cut(hollow_block_with_wall(), 2, true, cell => cell / 102)
  pieces[1].mesh.cell_fields[0].components[0][0] += 1.0
  lines = outcome_of(pieces, obstacles: 1).report.lines()
  expect lines[1] == "Problems: 1 disagreeing cell, 1 closed wall."
  expect lines.last_items(3).map(line => "{line.cut_text(" at ").0}").join(", ")
    == "disagreeing cell, closed wall, obstacle"
}

test "a trailing edge is a closed wall if --distance unifies its sides" {
  halves = trailing_edge(at(-1.0, 0.05, 0.5), at(-1.0, -0.05, 0.5), true)
  done = outcome_of(halves, distance: 0.2, tolerance: 1.0)
  expect done.report.lines()[1] == "Problems: 1 closed wall."
  expect cell_marks(done.mesh) == [4096.0, 0.0, 0.0, 4096.0]
}

// The model tries every pair. It knows a unified point by its place, and a cell by its piece and
// its position there.
data KeptCell { piece: Int, index: Int, places: List<Point> }
data ClosedFace { cells: [Int; 2], places: List<Point> }

fn kept_cells(pieces: [Piece]) -> List<KeptCell> {
  var kept = List<KeptCell>()
  for piece, given in pieces {
    for index, cell in given.mesh.cells {
      var places = List<Point>()
      for corner in cell { places.push_unique(given.mesh.points[corner]) }
      is_repeat = places.size == 4 and kept.any(other => other.piece != piece and other.has(places))
      if not given.is_borrowed_cell[index] and not is_repeat {
        kept.push(KeptCell { piece, index, places })
      }
    }
  }

  kept
}

fn KeptCell.has(self, places: [Point]) -> Bool { places.all(point => @places.has(point)) }

fn is_bare_in(piece: Piece, index: Int, places: [Point]) -> Bool {
  cells = piece.mesh.cells
  holders = cells.count(other => {
    places.all(point => cells[index].any(n => piece.mesh.points[n] == point and other.has(n)))
  })

  holders == 1
}

fn any_two_share_a_point(piece: Piece, are_wanted: fn(Bool, Bool) -> Bool) -> Bool {
  for i, a in piece.mesh.cells {
    for j, b in piece.mesh.cells {
      is_pair = i != j and are_wanted(piece.is_borrowed_cell[i], piece.is_borrowed_cell[j])
      if is_pair and a.any(n => b.has(n)) { return true }
    }
  }

  false
}

fn model_faces(pieces: [Piece], kept: [KeptCell]) -> List<ClosedFace> {
  is_bordered = pieces.map(piece => any_two_share_a_point(piece, (a, b) => a and not b))
  is_knit = pieces.map(piece => any_two_share_a_point(piece, (_, _) => true))
  var closed = List<ClosedFace>()
  for i, a in kept {
    for j in i + 1..kept.size {
      b = kept[j]
      places = a.places.filter(point => b.places.has(point))
      if places.size == 3
          and kept.count(cell => cell.has(places)) == 2
          and [a, b].all(
            cell => is_knit[cell.piece] and is_bare_in(pieces[cell.piece], cell.index, places)
          )
          and (a.piece == b.piece or (is_bordered[a.piece] and is_bordered[b.piece])) {
        closed.push(ClosedFace { cells: [i, j], places })
      }
    }
  }

  closed
}

fn model_walls(take closed: List<ClosedFace>) -> List<List<ClosedFace>> {
  var walls = List<List<ClosedFace>>()
  while not closed.is_empty() {
    var wall: List<ClosedFace> = [closed.remove(0)]
    while closed.find_where(face => wall.any(other => face.places.any(p => other.places.has(p))))
        is some(next) {
      wall.push(closed.remove(next))
    }

    walls.push(wall)
  }

  walls
}

fn model_line(wall: [ClosedFace], kept: [KeptCell]) -> Text {
  first = wall[0]
  names = first.cells.map(i => "{letter_of(kept[i].piece)} cell {kept[i].index}")
  var low = first.places[0], high = first.places[0]
  for point in wall.flat_map(face => face.places) {
    low = low.min(point)
    high = high.max(point)
  }

  "closed wall at {place((first.places[0] + first.places[1] + first.places[2]) / 3.0)}: "
    + "{names[0]} and {names[1]} were joined across it, "
    + "and it has {wall.size.with_noun("face")} from {place(low)} to {place(high)}"
}

// A block with baffles anywhere, and maybe a collapsed cell. Each piece may borrow all the cells
// that touch it, some or none, may own another's, and may give every cell its own points.
fn drawn_pieces(edit rng: random.Rng) -> List<Piece> {
  var whole = block(4, 2, 1)
  rng.shuffle(edit whole.mesh.cells)
  for _ in 0..rng.below(5) {
    points = List.filled_by(1 + rng.below(2), _ => whole.mesh.points[rng.below(30)])
    is_beyond = List.filled_by(48, _ => rng.below(2) == 0)
    whole = slit(whole, point => points.has(point), cell => is_beyond[cell])
  }

  if rng.below(3) == 0 {
    var points = copy whole.mesh.points, cells = copy whole.mesh.cells
    from = rng.below(4)
    points.push(points[cells[0][from]])
    cells[0][(from + 1 + rng.below(3)) % 4] = u32(points.size - 1)
    whole = piece_of(points, cells)
  }

  count = 1 + rng.below(3)
  cut(whole, count, true, _ => rng.below(count)).map(piece => {
    (borrowed_share, is_greedy) = ([0.0, 0.9, 1.0, 1.0][rng.below(4)], rng.below(5) == 0)
    var cells = List<Cell>(), is_borrowed_cell = List<Bool>()
    for index, is_borrowed in piece.is_borrowed_cell {
      if is_borrowed and rng.float() >= borrowed_share { continue }
      cells.push(piece.mesh.cells[index])
      is_borrowed_cell.push(is_borrowed and not (is_greedy and index % 9 == 0))
    }

    points = piece.mesh.points
    changed = if rng.below(6) == 0 {
      loose_piece_of(points, cells)
    } else {
      piece_of(points, cells)
    }

    Piece { ..changed, is_borrowed_cell }
  })
}

test "every closed face is reported, marked and counted against its seam, and no other" (
  seed: u16,
) {
  var rng = random.new(seed)
  pieces = drawn_pieces(edit rng)
  kept = kept_cells(pieces)
  closed = model_faces(pieces, kept)
  walls = model_walls(closed)

  done = outcome_of(pieces)
  expect lines_for(done, "closed wall") == walls.map(wall => model_line(wall, kept))
  expect walls.is_empty() or done.exit_code == 1
  expect cell_marks(done.mesh).map(bits => bits >= 4096.0)
    == List.filled_by(kept.size, cell => closed.any(face => face.cells.has(cell)))

  for (a, b) in [(0, 1), (0, 2), (1, 2)] {
    count = walls.count(wall => wall.any(face => face.cells.map(i => kept[i].piece) == [a, b]))
    check_seam_row(done, a, b, "closed wall", count)
  }
}
