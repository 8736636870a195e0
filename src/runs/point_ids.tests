// Runs with --point-ids.
import server/scenarios { CommandResult, read_file, run_command, write_file }
import ../main { by_ids, mesh_in, refused, run_on, upper_and_lower, with_tool }
import ../piece { Piece }
import ../samples {
  at, block, cut, document, numbered, numbers_in, piece_of, scalar, spelled_piece, trailing_edge,
  upper, with_borrowed, with_ids,
}

// Each owns one cell and borrows the other's. The lower one's point 1 has sunk by 0.01, and has
// another pressure.
fn halves_with_sunk_point() -> List<Piece> {
  points = upper().mesh.points + [at(0.0, 0.0, -1.0)]
  var halves: List<Piece> = [
    piece_of(points, [[0, 1, 2, 3], [0, 2, 1, 4]]),
    piece_of(points, [[0, 2, 1, 4], [0, 1, 2, 3]]),
  ]
  halves[0].mesh.point_fields = [scalar("pressure", [101.0, 101.5, 102.0, 103.0, 99.0])]
  halves[1].mesh.point_fields = [scalar("pressure", [101.0, 101.75, 102.0, 103.0, 99.0])]
  halves[1].mesh.points[1].z = -0.01
  halves.map(half => with_ids(with_borrowed(half, 1), [10, 11, 12, 40, 7]))
}

test "copies with one id are unified and compared, though the ids aren't kept" with scenarios {
  with_tool(() => {
    stdout = """
      Stitched 2 pieces into 2 cells and 5 points.
      Problems: 1 disagreeing point.

      piece      cells kept  borrowed  repeated
      upper.vtu           1         1         0
      lower.vtu           1         1         0

      seam                  faces  area  points  gap closed  borrowed  problems
      upper.vtu  lower.vtu      1   0.5       3        0.01         2  1 disagreeing point

      disagreeing point at (1, 0, 0): pressure is 101.5 in upper.vtu point 1 (kept), 101.75 in lower.vtu point 1

      """
    expect run_on(upper_and_lower, halves_with_sunk_point(), "{by_ids} --field pressure")
      == CommandResult { exit_code: 1, stdout }
    expect mesh_in("whole.vtu").point_fields.map(field => field.name) == ["pressure"]

    expect run_on(upper_and_lower, halves_with_sunk_point(), by_ids)
      == CommandResult { exit_code: 1, stdout }
    expect mesh_in("whole.vtu").point_fields[1].components == [[10.0, 11.0, 12.0, 40.0, 7.0]]

    expect run_on(upper_and_lower, halves_with_sunk_point()).stdout
      .contains("Problems: 1 crack, 1 detached part, 2 missing cells.")
  })
}

test "copies that --distance keeps apart are a split point" with scenarios {
  with_tool(() => {
    stdout = """
      Stitched 2 pieces into 2 cells and 6 points.
      Problems: 1 crack, 1 detached part, 2 missing cells, 1 split point.

      piece      cells kept  borrowed  repeated
      upper.vtu           1         1         0
      lower.vtu           1         1         0

      seam                  faces  area  points  gap closed  borrowed  problems
      upper.vtu  lower.vtu      0     0       2           0         0  1 crack, 1 split point

      crack at (0.333333333, 0.333333333, -0.00333333333): lower.vtu cell 0 and upper.vtu cell 0 are 0.003333 apart, and it has 2 open faces from (0, 0, -0.01) to (1, 1, 0)
      detached part at (0.25, 0.25, -0.2525): lower.vtu cell 0 is in a part of 1 cell that shares no face with the rest
      missing cell at (0.25, 0.25, -0.25): upper.vtu cell 1 is borrowed, but no piece owns it
      missing cell at (0.25, 0.25, 0.2475): lower.vtu cell 1 is borrowed, but no piece owns it
      split point at (1, 0, 0): id 11 is upper.vtu point 1, but lower.vtu point 1 is 0.01 away

      """
    expect run_on(upper_and_lower, halves_with_sunk_point(), "{by_ids} --distance 0.001")
      == CommandResult { exit_code: 1, stdout }
  })
}

test "an id that's given to several places is a split point, even within a piece" with scenarios {
  with_tool(() => {
    stdout = """
      Stitched 3 pieces into 18 cells and 16 points.
      Problems: 2 split points.

      piece  cells kept  borrowed  repeated
      a.vtu           6         0         0
      b.vtu           6         0         0
      c.vtu           6         0         0

      seam          faces  area  points  gap closed  borrowed  problems
      a.vtu  b.vtu      2     1       4           0         0  none
      a.vtu  c.vtu      0     0       0           0         0  1 split point
      b.vtu  c.vtu      2     1       4           0         0  none

      split point at (0, 1, 0): id 5 is a.vtu point 5, but a.vtu point 6 is 1 away
      split point at (0, 0, 0): id 9 is a.vtu point 0, but c.vtu point 5 is 3.162 away

      """
    first = "0 1 2 3  1 0 4 3  5 0 2 3  0 5 6 3  0 7 4 3  7 0 6 3"
    later = "0 4 5 6  4 0 7 6  1 0 5 6  0 1 2 6  0 3 7 6  3 0 2 6"
    a = spelled_piece("0 0 0  1 0 0  1 1 0  1 1 1  1 0 1  0 1 0  0 1 1  0 0 1", first)
    b = spelled_piece("1 0 0  1 1 0  1 1 1  1 0 1  2 0 0  2 1 0  2 1 1  2 0 1", later)
    c = spelled_piece("2 0 0  2 1 0  2 1 1  2 0 1  3 0 0  3 1 0  3 1 1  3 0 1", later)
    write_file("a.vtu", document(with_ids(a, [9, 101, 102, 103, 104, 5, 5, 107])))
    write_file("b.vtu", document(with_ids(b, [101, 102, 103, 104, 108, 109, 110, 111])))
    write_file("c.vtu", document(with_ids(c, [108, 109, 110, 111, 9, 9, 114, 115])))
    expect run_command("a.vtu b.vtu c.vtu -o whole.vtu {by_ids}")
      == CommandResult { exit_code: 1, stdout }
  })
}

test "with ids, a trailing edge is no crack, unless its sides touch and don't line up"
    with scenarios {
  with_tool(() => {
    sound = """
      Stitched 2 pieces into 4 cells and 7 points.
      No problems.

      piece      cells kept  borrowed  repeated
      upper.vtu           2         0         0
      lower.vtu           2         0         0

      seam                  faces  area  points  gap closed  borrowed  problems
      upper.vtu  lower.vtu      1   0.5       3           0         0  none

      """
    clear = trailing_edge(at(-1.0, 0.05, 0.5), at(-1.0, -0.05, 0.5), false)
    expect run_on(upper_and_lower, clear.map(half => numbered(half)), by_ids)
      == CommandResult { stdout: sound }

    cracked = """
      Stitched 2 pieces into 4 cells and 7 points.
      Problems: 1 crack.

      piece      cells kept  borrowed  repeated
      upper.vtu           2         0         0
      lower.vtu           2         0         0

      seam                  faces  area  points  gap closed  borrowed  problems
      upper.vtu  lower.vtu      1   0.5       3           0         0  1 crack

      crack at (-0.333333333, 0, 0.5): upper.vtu cell 0 and lower.vtu cell 1 are 0 apart, and it has 2 open faces from (-1, 0, 0) to (0, 0, 1)

      """
    touching = trailing_edge(at(-1.0, 0.0, 0.5), at(-0.9, 0.0, 0.5), false)
    expect run_on(upper_and_lower, touching.map(half => numbered(half)), by_ids)
      == CommandResult { exit_code: 1, stdout: cracked }
  })
}

test "with ids, a baffle along a seam stays open, and each side keeps its pressure" with scenarios {
  with_tool(() => {
    stdout = """
      Stitched 2 pieces into 24 cells and 20 points.
      No problems.

      piece      cells kept  borrowed  repeated
      left.vtu           12         0         0
      right.vtu          12         0         0

      seam                 faces  area  points  gap closed  borrowed  problems
      left.vtu  right.vtu      2     1       4           0         0  none

      thin wall at (1, 0.666666667, 0.333333333): left.vtu cell 0 and right.vtu cell 3 are on its two sides, and it has 2 faces from (1, 0, 0) to (1, 1, 1)

      """
    var left = spelled_piece(
      "0 0 0  1 0 0  1 1 0  1 1 1  1 0 1  0 1 0  0 1 1  0 0 1  1 2 0  1 2 1  0 2 0  0 2 1",
      "0 1 2 3  1 0 4 3  5 0 2 3  0 5 6 3  0 7 4 3  7 0 6 3  "
        + "5 2 8 9  2 5 3 9  10 5 8 9  5 10 11 9  5 6 3 9  6 5 11 9",
    )
    var right = spelled_piece(
      "1 1 0  1 1 1  1 2 0  1 2 1  2 0 0  2 1 0  2 1 1  2 0 1  2 2 0  2 2 1  1 0 0  1 0 1",
      "10 4 5 6  4 10 7 6  0 10 5 6  10 0 1 6  10 11 7 6  11 10 1 6  "
        + "0 5 8 9  5 0 6 9  2 0 8 9  0 2 3 9  0 1 6 9  1 0 3 9",
    )
    upstream = numbers_in("104 104 102 102 104 104 104 104 102 102 104 104").map(n => F64(n))
    left.mesh.point_fields = [scalar("pressure", upstream)]
    right.mesh.point_fields = [scalar("pressure", [102.0; 4][..] + [100.0; 8])]
    write_file("left.vtu", document(numbered(left)))
    write_file("right.vtu", document(with_ids(right, [2, 3, 8, 9, 12, 13, 14, 15, 16, 17, 18, 19])))
    expect run_command("left.vtu right.vtu -o whole.vtu {by_ids}") == CommandResult { stdout }
    expect mesh_in("whole.vtu").point_fields[0] == scalar("pressure", upstream + [100.0; 8])
  })
}

test "a piece with no ids is refused by name, even if they wouldn't be kept" with scenarios {
  with_tool(() => {
    var halves = trailing_edge(at(-1.0, 0.05, 0.5), at(-1.0, -0.05, 0.5), false)
    halves[0].point_ids = [0, 1, 2, 3, 4, 5, 6]
    expect run_on(upper_and_lower, halves, "{by_ids} --field velocity")
      == refused("lower.vtu: it lacks the point field GlobalNodeId, which should hold its ids")
    expect read_file("whole.vtu") is none
  })
}

test "a mesh saved from Int32 and Int64 ids can be joined by them again" with scenarios {
  with_tool(() => {
    stdout = """
      Stitched 1 piece into 18 cells and 16 points.
      No problems.

      piece    cells kept  borrowed  repeated
      abc.vtu          18         0         0

      """
    cubes = cut(numbered(block(3, 1, 1)), 3, false, cell => cell / 6).map(cube => document(cube))
    write_file("a.vtu", cubes[0].replace(`"Int64" Name="Global`, `"Int32" Name="Global`))
    write_file("b.vtu", cubes[1])
    write_file("c.vtu", cubes[2])
    expect run_command("a.vtu b.vtu c.vtu -o abc.vtu {by_ids}").exit_code == 0
    expect run_command("abc.vtu -o again.vtu {by_ids}") == CommandResult { stdout }
    expect mesh_in("abc.vtu").point_fields[1].number_type == :int64
  })
}
