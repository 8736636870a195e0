// Holes, obstacles and overlaps.
import server/scenarios { CommandResult, run_command, write_file }
import ../main { by_ids, left_and_right, run_on, text_of, with_tool }
import ../mesh { Mesh, Point }
import ../piece { Piece }
import ../samples {
  at, block, cut, document, numbered, numbers_in, piece_of, pieces_in, slit, without_cubes,
}

// The owner's files count a block's cubes along z first, and have each cube's cells in another
// order. A report names cells by their numbers, so the owner's cases need that order.
fn in_owners_order(whole: Piece) -> Piece {
  Mesh { points, cells, .. } = whole.mesh
  order = List.filled_by(cells.size, cell => cell).sorted_by(cell => {
    cube = points[cells[cell][0]]
    (cube.x, cube.y, cube.z, [0, 2, 3, 5, 4, 1][cell % 6])
  })

  piece_of(points, order.map(cell => cells[cell]))
}

// Four cubes each way, with one left out. There's a plate at x = 1, whose middle point is doubled.
fn tank() -> Piece {
  whole = in_owners_order(without_cubes(block(4, 4, 4), [at(2.0, 1.0, 1.0)]))
  numbered(slit(whole, point => point == at(1.0, 2.0, 2.0), cell => cell >= 96))
}

// Cuts a block at x = 2, with nothing borrowed.
fn sides_of(whole: Piece) -> List<Piece> {
  Mesh { points, cells, .. } = whole.mesh
  cut(whole, 2, false, cell => Int(cells[cell].any(corner => points[corner].x > 2.0)))
}

fn move_point(edit piece: Piece, from: Point, to: Point) {
  piece.mesh.points[piece.mesh.points.find(from) else panic("the piece has it")] = to
}

// The marks of the cells that have any.
fn cell_marks_in(path: Str) -> List<Int> {
  marks = pieces_in(text_of(path))[0].cell_data.last() else panic("it has marks")
  numbers_in(marks.text).filter(mark => mark != 0)
}

test "an obstacle is listed, but isn't a problem, and doesn't hide a smaller hole" with scenarios {
  with_tool(() => {
    around = cut(block(5, 3, 3), 1, false, cell => Int(cell / 6 == 23))
    write_file("around.vtu", document(around[0]))
    expect run_command("around.vtu -o all.vtu").stdout.contains("Problems: 1 hole.")
    allowed = run_command("around.vtu -o all.vtu --obstacles 1")
    expect allowed.exit_code == 0 and allowed.stdout.contains("\nobstacle at (3.5, 1.5, 1.5): ")

    holed = cut(block(5, 3, 3), 1, false, cell => Int(cell / 6 == 23 or cell == 126))
    write_file("holed.vtu", document(holed[0]))
    flagged = run_command("holed.vtu -o all.vtu --obstacles 1")
    expect flagged.exit_code == 1 and flagged.stdout.contains("\nhole at (1.75, 1.5, 1.25): ")
  })
}

test "a hole is listed before an obstacle, and only the hole counts against a seam" with scenarios {
  with_tool(() => {
    stdout = """
      Stitched 2 pieces into 263 cells and 96 points.
      Problems: 1 hole.

      piece      cells kept  borrowed  repeated
      left.vtu          107         0         0
      right.vtu         156         0         0

      seam                 faces  area  points  gap closed  borrowed  problems
      left.vtu  right.vtu     17   8.5      16           0         0  1 hole

      hole at (1.75, 1.5, 1.25): it has a volume of 0.1667 beside left.vtu cell 76, and 4 open faces from (1, 1, 1) to (2, 2, 2)
      obstacle at (3.5, 1.5, 1.5): it has a volume of 1 beside right.vtu cell 24, and 12 open faces from (3, 1, 1) to (4, 2, 2)

      """
    whole = without_cubes(in_owners_order(block(5, 3, 3)), [at(3.0, 1.0, 1.0)])
    var cells = copy whole.mesh.cells
    _ = cells.remove(78)
    expect run_on(left_and_right, sides_of(piece_of(whole.mesh.points, cells)), "--obstacles 1")
      == CommandResult { exit_code: 1, stdout }
  })
}

test "a plate inside the flow is a thin wall, and comes after the obstacles" with scenarios {
  with_tool(() => {
    stdout = """
      Stitched 1 piece into 378 cells and 126 points.
      No problems.

      piece     cells kept  borrowed  repeated
      tank.vtu         378         0         0

      obstacle at (2.5, 1.5, 1.5): it has a volume of 1 beside tank.vtu cell 126, and 12 open faces from (2, 1, 1) to (3, 2, 2)
      thin wall at (1, 1.66666667, 1.33333333): tank.vtu cell 30 and tank.vtu cell 129 are on its two sides, and it has 6 faces from (1, 1, 1) to (1, 3, 3)

      """
    write_file("tank.vtu", document(tank()))
    expect run_command("tank.vtu -o whole.vtu {by_ids} --obstacles 1") == CommandResult { stdout }

    // The plate doesn't count as a second one.
    one_short = stdout
      .replace("No problems.", "Problems: 1 wrong obstacle count.")
      .replace("\nobstacle at", "\nwrong obstacle count: 2 expected, 1 found\nobstacle at")
    expect run_command("tank.vtu -o whole.vtu {by_ids} --obstacles 2")
      == CommandResult { exit_code: 1, stdout: one_short }
  })
}

test "a body that a lost box opens to the outside is a wrong obstacle count" with scenarios {
  with_tool(() => {
    stdout = """
      Stitched 2 pieces into 204 cells and 80 points.
      Problems: 1 wrong obstacle count.

      piece      cells kept  borrowed  repeated
      left.vtu           96         0         0
      right.vtu         108         0         0

      seam                 faces  area  points  gap closed  borrowed  problems
      left.vtu  right.vtu     14     7      16           0         0  none

      wrong obstacle count: 1 expected, 0 found

      """
    sides = sides_of(without_cubes(block(4, 3, 3), [at(1.0, 1.0, 1.0), at(1.0, 1.0, 2.0)]))
    expect run_on(left_and_right, sides, "--obstacles 1") == CommandResult { exit_code: 1, stdout }
    expect cell_marks_in("whole.vtu").is_empty()
  })
}

test "an overlap is found though it touches the outside along its rim" with scenarios {
  with_tool(() => {
    stdout = """
      Stitched 2 pieces into 96 cells and 46 points.
      Problems: 1 overlap.

      piece      cells kept  borrowed  repeated
      left.vtu           48         0         0
      right.vtu          48         0         0

      seam                 faces  area  points  gap closed  borrowed  problems
      left.vtu  right.vtu      2     1       8           0         0  1 overlap

      overlap at (2.25, 1, 1): it has a volume of 1.5 beside left.vtu cell 24, and 12 open faces from (2, 0, 0) to (3.5, 2, 2)

      """
    var sides = sides_of(in_owners_order(block(4, 2, 2)))
    move_point(edit sides[0], at(2.0, 1.0, 1.0), at(3.5, 1.0, 1.0))
    expect run_on(left_and_right, sides) == CommandResult { exit_code: 1, stdout }
    expect cell_marks_in("whole.vtu") == [4; 12]
  })
}

test "an overlap in thin layers is found, with just one edge on the outside" with scenarios {
  with_tool(() => {
    stdout = """
      Stitched 2 pieces into 384 cells and 126 points.
      Problems: 1 overlap.

      piece      cells kept  borrowed  repeated
      left.vtu          192         0         0
      right.vtu         192         0         0

      seam                 faces  area  points  gap closed  borrowed  problems
      left.vtu  right.vtu     26    13      24           0         0  1 overlap

      overlap at (0.00175, 3, 2): it has a volume of 0.0015 beside left.vtu cell 150, and 12 open faces from (0.0005, 2, 1) to (0.002, 4, 3)

      """
    var sides = sides_of(in_owners_order(block(4, 4, 4)))
    move_point(edit sides[1], at(2.0, 3.0, 2.0), at(0.5, 3.0, 2.0))
    for edit side in sides {
      for edit point in side.mesh.points { point.x /= 1000.0 }
    }

    expect run_on(left_and_right, sides) == CommandResult { exit_code: 1, stdout }
  })
}

test "a lost cell beside an overlap is a hole, or part of it if they share a face" with scenarios {
  with_tool(() => {
    (corners, problems) = each(
      ([at(1.0, 1.0, 2.0), at(2.0, 1.0, 2.0), at(2.0, 2.0, 2.0), at(2.0, 2.0, 3.0)], "1 overlap"),
      (
        [at(1.0, 1.0, 2.0), at(1.0, 2.0, 2.0), at(2.0, 2.0, 2.0), at(2.0, 2.0, 3.0)],
        "1 hole, 1 overlap",
      ),
    )
    whole = in_owners_order(block(4, 4, 4)).mesh
    kept = whole.cells.filter(cell => not cell.all(corner => corners.has(whole.points[corner])))
    var sides = sides_of(piece_of(whole.points, kept))
    move_point(edit sides[0], at(2.0, 1.0, 2.0), at(3.5, 1.0, 2.0))
    expect run_on(left_and_right, sides).stdout.lines()[1] == "Problems: {problems}."
  })
}

test "an overlap that's open to the outside still looks like the domain's shape" with scenarios {
  with_tool(() => {
    var sides = sides_of(in_owners_order(block(4, 2, 2)))
    move_point(edit sides[0], at(2.0, 1.0, 2.0), at(3.5, 1.0, 2.0))
    expect run_on(left_and_right, sides).stdout.lines()[1] == "No problems."
  })
}
