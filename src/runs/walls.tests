// Trailing edges and baffles, without ids.
import server/scenarios { CommandResult, run_command, write_file }
import ../main { run_on, upper_and_lower, with_tool }
import ../piece { Piece }
import ../samples { at, document, loose_piece_of, scalar, spelled_piece, trailing_edge }

// Two rows of three cubes, with a baffle between them at each end. The last four points are the
// second row's own copies of the baffles' outer edges.
fn duct() -> Piece {
  coordinates = """
    0 0 0  1 0 0  1 1 0  1 1 1  1 0 1  0 1 0  0 1 1  0 0 1
    1 2 0  1 2 1  0 2 0  0 2 1  1 3 0  1 3 1  0 3 0  0 3 1
    2 0 0  2 1 0  2 1 1  2 0 1  2 2 0  2 2 1  2 3 0  2 3 1
    1 0 0  1 0 1  1 3 0  1 3 1
    """
  corners = """
    0 1 2 3  1 0 4 3  5 0 2 3  0 5 6 3  0 7 4 3  7 0 6 3
    5 2 8 9  2 5 3 9  10 5 8 9  5 10 11 9  5 6 3 9  6 5 11 9
    10 8 12 13  8 10 9 13  14 10 12 13  10 14 15 13  10 11 9 13  11 10 15 13
    24 16 17 18  16 24 19 18  2 24 17 18  24 2 3 18  24 25 19 18  25 24 3 18
    2 17 20 21  17 2 18 21  8 2 20 21  2 8 9 21  2 3 18 21  3 2 9 21
    8 20 22 23  20 8 21 23  26 8 22 23  8 26 27 23  8 9 21 23  9 8 27 23
    """
  var piece = spelled_piece(coordinates, corners)
  piece.mesh.cell_fields = [scalar("pressure", [100.0; 18][..] + [90.0; 18])]
  piece.mesh.point_fields = []
  piece
}

test "a trailing edge between bordered pieces isn't a crack" with scenarios {
  with_tool(() => {
    stdout = """
      Stitched 2 pieces into 4 cells and 7 points.
      No problems.

      piece      cells kept  borrowed  repeated
      upper.vtu           2         2         0
      lower.vtu           2         2         0

      seam                  faces  area  points  gap closed  borrowed  problems
      upper.vtu  lower.vtu      1   0.5       3           0         4  none

      """
    expect run_on(upper_and_lower, trailing_edge(at(-1.0, 0.05, 0.5), at(-1.0, -0.05, 0.5), true))
      == CommandResult { stdout }
  })
}

test "a trailing edge is a crack if the pieces borrow no cells" with scenarios {
  with_tool(() => {
    stdout = """
      Stitched 2 pieces into 4 cells and 7 points.
      Problems: 1 crack.

      piece      cells kept  borrowed  repeated
      upper.vtu           2         0         0
      lower.vtu           2         0         0

      seam                  faces  area  points  gap closed  borrowed  problems
      upper.vtu  lower.vtu      1   0.5       3           0         0  1 crack

      crack at (-0.333333333, 0.0166666667, 0.5): upper.vtu cell 0 and lower.vtu cell 1 are 0.03329 apart, and it has 2 open faces from (-1, -0.05, 0) to (0, 0.05, 1)

      """
    expect run_on(upper_and_lower, trailing_edge(at(-1.0, 0.05, 0.5), at(-1.0, -0.05, 0.5), false))
      == CommandResult { exit_code: 1, stdout }
  })
}

test "a crack next to a trailing edge has only its own faces" with scenarios {
  with_tool(() => {
    stdout = """
      Stitched 2 pieces into 4 cells and 8 points.
      Problems: 1 crack, 1 detached part, 2 missing cells.

      piece      cells kept  borrowed  repeated
      upper.vtu           2         2         0
      lower.vtu           2         2         0

      seam                  faces  area  points  gap closed  borrowed  problems
      upper.vtu  lower.vtu      0     0       2           0         2  1 crack

      crack at (0.333333333, -0.01, 0.5): lower.vtu cell 0 and upper.vtu cell 1 are 0.01 apart, and it has 2 open faces from (0, -0.03, 0) to (1, 0, 1)
      detached part at (0.25, -0.2575, 0.5): lower.vtu cell 0 is in a part of 2 cells that shares no face with the rest
      missing cell at (0.25, -0.25, 0.5): upper.vtu cell 2 is borrowed, but no piece owns it
      missing cell at (0.25, 0.2425, 0.5): lower.vtu cell 3 is borrowed, but no piece owns it

      """
    var halves = trailing_edge(at(-1.0, 0.05, 0.5), at(-1.0, -0.05, 0.5), true)
    halves[1].mesh.points[4].y = -0.03
    expect run_on(upper_and_lower, halves) == CommandResult { exit_code: 1, stdout }
  })
}

test "a wall whose sides touch, but don't line up, is a crack" with scenarios {
  with_tool(() => {
    stdout = """
      Stitched 2 pieces into 4 cells and 7 points.
      Problems: 1 crack.

      piece      cells kept  borrowed  repeated
      upper.vtu           2         2         0
      lower.vtu           2         2         0

      seam                  faces  area  points  gap closed  borrowed  problems
      upper.vtu  lower.vtu      1   0.5       3           0         4  1 crack

      crack at (-0.333333333, 0, 0.5): upper.vtu cell 0 and lower.vtu cell 1 are 0 apart, and it has 2 open faces from (-1, 0, 0) to (0, 0, 1)

      """
    expect run_on(upper_and_lower, trailing_edge(at(-1.0, 0.0, 0.5), at(-0.9, 0.0, 0.5), true))
      == CommandResult { exit_code: 1, stdout }
  })
}

test "a baffle that gets closed is reported, though its values are on cells" with scenarios {
  with_tool(() => {
    stdout = """
      Stitched 1 piece into 36 cells and 24 points.
      Problems: 2 closed walls.

      piece     cells kept  borrowed  repeated
      duct.vtu          36         0         0

      closed wall at (1, 0.666666667, 0.333333333): duct.vtu cell 0 and duct.vtu cell 21 were joined across it, and it has 2 faces from (1, 0, 0) to (1, 1, 1)
      closed wall at (1, 2.66666667, 0.333333333): duct.vtu cell 12 and duct.vtu cell 33 were joined across it, and it has 2 faces from (1, 2, 0) to (1, 3, 1)

      """
    write_file("duct.vtu", document(duct()))
    expect run_command("duct.vtu -o whole.vtu") == CommandResult { exit_code: 1, stdout }
  })
}

test "a baffle along a seam is a closed wall, and its values still have to agree" with scenarios {
  with_tool(() => {
    stdout = """
      Stitched 2 pieces into 4 cells and 6 points.
      Problems: 1 disagreeing point, 1 closed wall.

      piece      cells kept  borrowed  repeated
      upper.vtu           2         2         0
      lower.vtu           2         2         0

      seam                  faces  area  points  gap closed  borrowed  problems
      upper.vtu  lower.vtu      2     1       4           0         4  1 disagreeing point, 1 closed wall

      disagreeing point at (-1, 0, 0.5): pressure is 104 in upper.vtu point 2 (kept), 96 in upper.vtu point 6 (borrowed), 104 in lower.vtu point 2 (borrowed), 96 in lower.vtu point 6
      closed wall at (-0.333333333, 0, 0.5): upper.vtu cell 0 and lower.vtu cell 1 were joined across it, and it has 1 face from (-1, 0, 0) to (0, 0, 1)

      """
    var halves = trailing_edge(at(-1.0, 0.0, 0.5), at(-1.0, 0.0, 0.5), true)
    for edit half in halves {
      half.mesh.point_fields = [
        scalar("pressure", [100.0, 100.0, 104.0, 100.0, 100.0, 100.0, 96.0]),
      ]
    }

    expect run_on(upper_and_lower, halves) == CommandResult { exit_code: 1, stdout }
  })
}

test "a baffle along a seam is closed unreported if the pieces borrow no cells" with scenarios {
  with_tool(() => {
    stdout = """
      Stitched 2 pieces into 4 cells and 6 points.
      No problems.

      piece      cells kept  borrowed  repeated
      upper.vtu           2         0         0
      lower.vtu           2         0         0

      seam                  faces  area  points  gap closed  borrowed  problems
      upper.vtu  lower.vtu      2     1       4           0         0  none

      """
    expect run_on(upper_and_lower, trailing_edge(at(-1.0, 0.0, 0.5), at(-1.0, 0.0, 0.5), false))
      == CommandResult { stdout }
  })
}

test "a piece whose cells all have their own points has no closed walls" with scenarios {
  with_tool(() => {
    stdout = """
      Stitched 1 piece into 4 cells and 6 points.
      No problems.

      piece      cells kept  borrowed  repeated
      loose.vtu           4         0         0

      """
    fan = trailing_edge(at(-1.0, 0.0, 0.5), at(-1.0, 0.0, 0.5), true)[0].mesh
    write_file("loose.vtu", document(loose_piece_of(fan.points, fan.cells)))
    expect run_command("loose.vtu -o whole.vtu") == CommandResult { stdout }
  })
}
