// These tests run the real main, and the real Python, on a simulated machine.
import random
import server/scenarios {
  CommandResult, check_all_or_nothing, main_host, read_file, run_command, write_file,
}
import ./mesh { Cell, Mesh, Point, cell_of }
import ./piece { Piece }
import ./samples {
  at, block, cut, document, loose_piece_of, lower, numbered, piece_of, pieces_in, scalar, slit,
  trailing_edge, upper, with_borrowed, with_ids, without_cubes,
}

// The machine starts with a.vtu and b.vtu, which are the halves of a block of two cubes.
fn with_tool(scene: fn()) {
  scenarios.run(main, autostart: false, () => {
    halves = cut(block(2, 1, 1), 2, true, cell => cell / 6)
    write_file("a.vtu", document(halves[0]))
    write_file("b.vtu", document(halves[1]))
    scene()
  })
}

fn text_of(path: Str) -> Text { read_file(path) else panic("{path} wasn't written") }

fn mesh_in(path: Str) -> Mesh {
  piece.decode(pieces_in(text_of(path))[0], ReadOptions {}).mesh
}

fn refused(message: Str) -> CommandResult {
  CommandResult { exit_code: 2, stderr: "stitch: {message}\n" }
}

test "two halves make the whole" with scenarios {
  with_tool(() => {
    stdout = """
      Stitched 2 pieces into 12 cells and 12 points.
      No problems.

      piece  cells kept  borrowed  repeated
      a.vtu           6         6         0
      b.vtu           6         6         0

      seam          faces  area  points  gap closed  borrowed  problems
      a.vtu  b.vtu      2     1       4           0        12  none

      """
    expect run_command("a.vtu b.vtu -o all.vtu") == CommandResult { stdout }
    mesh = mesh_in("all.vtu")
    expect mesh.points.size == 12
    expect mesh.cell_fields == block(2, 1, 1).mesh.cell_fields

    expect run_command("a.vtu b.vtu -o all.vtu --field pressure").exit_code == 0
    expect mesh_in("all.vtu").point_fields.is_empty()
  })
}

test "a mesh with a problem is still saved, and exits with 1" with scenarios {
  with_tool(() => {
    write_file("c.vtu", document(upper()))
    write_file("d.vtu", document(upper()))
    stdout = """
      Stitched 2 pieces into 1 cell and 4 points.
      Problems: 1 repeated cell.

      piece  cells kept  borrowed  repeated
      c.vtu           1         0         0
      d.vtu           0         0         1

      seam          faces  area  points  gap closed  borrowed  problems
      c.vtu  d.vtu      0     0       4           0         0  1 repeated cell

      repeated cell at (0.25, 0.25, 0.25): d.vtu cell 0 is also owned as c.vtu cell 0, which is kept

      """
    expect run_command("c.vtu d.vtu -o all.vtu") == CommandResult { exit_code: 1, stdout }
    expect mesh_in("all.vtu").cells.size == 1
  })
}

test "the tolerance can be set for all fields, or for one" with scenarios {
  with_tool(() => {
    var drifted = lower()
    drifted.mesh.point_fields[0].components[0][0] = 0.01
    write_file("c.vtu", document(upper()))
    write_file("d.vtu", document(drifted))
    command = "c.vtu d.vtu -o all.vtu"
    expect run_command(command).stdout.contains("Problems: 1 disagreeing point.")
    expect run_command("{command} --tolerance 0.01").exit_code == 0
    expect run_command("{command} --field-tolerance velocity=0.01").exit_code == 0
    expect run_command("{command} --tolerance 1 --field-tolerance velocity=0.009").exit_code == 1
    expect run_command("{command} --field-tolerance pressure=1").exit_code == 1
    expect run_command("{command} --field-tolerance U=1") == refused("there's no field named U")
    expect run_command("{command} --field-tolerance velocity={each("-1", "nan", "inf")}").exit_code
      == 2
  })
}

test "the usual tolerance is a millionth" with scenarios {
  with_tool(() => {
    write_file("c.vtu", document(upper()))
    for (drift, exit_code) in [(1e-6, 0), (1.01e-6, 1)] {
      var drifted = lower()
      drifted.mesh.point_fields[0].components[2][0] = drift
      write_file("d.vtu", document(drifted))
      expect run_command("c.vtu d.vtu -o all.vtu").exit_code == exit_code
    }
  })
}

test "the distance, the crack width and the ghost field can be set" with scenarios {
  with_tool(() => {
    var sunk = lower()
    for edit point in sunk.mesh.points { point.z -= 0.01 }
    write_file("c.vtu", document(upper()))
    write_file("d.vtu", document(sunk))
    command = "c.vtu d.vtu -o all.vtu --tolerance 1"
    expect run_command(command).stdout.contains("Problems: 1 crack, 1 detached part.")
    expect run_command("{command} --crack-width 0.009").stdout
      .contains("Problems: 1 detached part.")
    expect run_command("{command} --distance 0.011").exit_code == 0

    for name in ["a.vtu", "b.vtu"] {
      write_file(name, text_of(name).replace("vtkGhostType", "halo"))
    }

    expect run_command("a.vtu b.vtu -o all.vtu --ghost-field halo").exit_code == 0
    expect mesh_in("all.vtu").cell_fields == block(2, 1, 1).mesh.cell_fields
  })
}

test "a stitched mesh can be a piece, and gets new marks" with scenarios {
  with_tool(() => {
    expect run_command("a.vtu -o half.vtu").stdout.contains("Problems: 6 missing cells.")
    expect run_command("half.vtu b.vtu -o all.vtu").exit_code == 0
    expect pieces_in(text_of("all.vtu"))[0].cell_data.map(array => array.name)
      == ["pressure", "stitch_piece", "stitch_index", "stitch_problems"]
  })
}

test "an obstacle is listed, but isn't a problem, and doesn't hide a smaller hole" with scenarios {
  with_tool(() => {
    around = cut(block(5, 3, 3), 1, false, cell => Int(cell / 6 == 23))
    write_file("around.vtu", document(around[0]))
    expect run_command("around.vtu -o all.vtu").stdout.contains("Problems: 1 hole.")
    allowed = run_command("around.vtu -o all.vtu --obstacles 1")
    expect allowed.exit_code == 0 and allowed.stdout.contains("\nobstacle at (3.5, 1.5, 1.5): ")

    holed = cut(block(5, 3, 3), 1, false, cell => Int(cell / 6 == 23 or cell == 126))
    write_file("holed.vtu", document(holed[0]))
    flagged = run_command("holed.vtu -o all.vtu --obstacles 1")
    expect flagged.exit_code == 1 and flagged.stdout.contains("\nhole at (1.75, 1.5, 1.25): ")
  })
}

const upper_and_lower: List<Text> = ["upper.vtu", "lower.vtu"]
const left_and_right: List<Text> = ["left.vtu", "right.vtu"]

// Saves the pieces under these names, and joins them into whole.vtu.
fn run_on(names: [Text], pieces: [Piece], options: Str = "") -> CommandResult {
  for position, name in names { write_file(name, document(pieces[position])) }
  run_command("{names.join(" ")} -o whole.vtu {options}")
}

test "a trailing edge between bordered pieces isn't a crack" with scenarios {
  with_tool(() => {
    stdout = """
      Stitched 2 pieces into 4 cells and 7 points.
      No problems.

      piece      cells kept  borrowed  repeated
      upper.vtu           2         2         0
      lower.vtu           2         2         0

      seam                  faces  area  points  gap closed  borrowed  problems
      upper.vtu  lower.vtu      1   0.5       3           0         4  none

      """
    expect run_on(upper_and_lower, trailing_edge(at(-1.0, 0.05, 0.5), at(-1.0, -0.05, 0.5), true))
      == CommandResult { stdout }
  })
}

test "a trailing edge is a crack if the pieces borrow no cells" with scenarios {
  with_tool(() => {
    stdout = """
      Stitched 2 pieces into 4 cells and 7 points.
      Problems: 1 crack.

      piece      cells kept  borrowed  repeated
      upper.vtu           2         0         0
      lower.vtu           2         0         0

      seam                  faces  area  points  gap closed  borrowed  problems
      upper.vtu  lower.vtu      1   0.5       3           0         0  1 crack

      crack at (-0.333333333, 0.0166666667, 0.5): upper.vtu cell 0 and lower.vtu cell 1 are 0.03329 apart, and it has 2 open faces from (-1, -0.05, 0) to (0, 0.05, 1)

      """
    expect run_on(upper_and_lower, trailing_edge(at(-1.0, 0.05, 0.5), at(-1.0, -0.05, 0.5), false))
      == CommandResult { exit_code: 1, stdout }
  })
}

test "a crack next to a trailing edge has only its own faces" with scenarios {
  with_tool(() => {
    stdout = """
      Stitched 2 pieces into 4 cells and 8 points.
      Problems: 1 crack, 1 detached part, 2 missing cells.

      piece      cells kept  borrowed  repeated
      upper.vtu           2         2         0
      lower.vtu           2         2         0

      seam                  faces  area  points  gap closed  borrowed  problems
      upper.vtu  lower.vtu      0     0       2           0         2  1 crack

      crack at (0.333333333, -0.01, 0.5): lower.vtu cell 0 and upper.vtu cell 1 are 0.01 apart, and it has 2 open faces from (0, -0.03, 0) to (1, 0, 1)
      detached part at (0.25, -0.2575, 0.5): lower.vtu cell 0 is in a part of 2 cells that shares no face with the rest
      missing cell at (0.25, -0.25, 0.5): upper.vtu cell 2 is borrowed, but no piece owns it
      missing cell at (0.25, 0.2425, 0.5): lower.vtu cell 3 is borrowed, but no piece owns it

      """
    var halves = trailing_edge(at(-1.0, 0.05, 0.5), at(-1.0, -0.05, 0.5), true)
    halves[1].mesh.points[4].y = -0.03
    expect run_on(upper_and_lower, halves) == CommandResult { exit_code: 1, stdout }
  })
}

test "a wall whose sides touch, but don't line up, is a crack" with scenarios {
  with_tool(() => {
    stdout = """
      Stitched 2 pieces into 4 cells and 7 points.
      Problems: 1 crack.

      piece      cells kept  borrowed  repeated
      upper.vtu           2         2         0
      lower.vtu           2         2         0

      seam                  faces  area  points  gap closed  borrowed  problems
      upper.vtu  lower.vtu      1   0.5       3           0         4  1 crack

      crack at (-0.333333333, 0, 0.5): upper.vtu cell 0 and lower.vtu cell 1 are 0 apart, and it has 2 open faces from (-1, 0, 0) to (0, 0, 1)

      """
    expect run_on(upper_and_lower, trailing_edge(at(-1.0, 0.0, 0.5), at(-0.9, 0.0, 0.5), true))
      == CommandResult { exit_code: 1, stdout }
  })
}

fn numbers_in(text: Str) -> List<Int> {
  text.words().map(word => word.to_int() else panic("it's a number"))
}

fn spelled_piece(coordinates: Str, corners: Str) -> Piece {
  points = numbers_in(coordinates).chunks(3).map(p => at(F64(p[0]), F64(p[1]), F64(p[2])))
  piece_of(points, numbers_in(corners).chunks(4).map(cell => cell_of(k => cell[k])))
}

// Two rows of three cubes, with a baffle between them at each end. The last four points are the
// second row's own copies of the baffles' outer edges.
fn duct() -> Piece {
  coordinates = """
    0 0 0  1 0 0  1 1 0  1 1 1  1 0 1  0 1 0  0 1 1  0 0 1
    1 2 0  1 2 1  0 2 0  0 2 1  1 3 0  1 3 1  0 3 0  0 3 1
    2 0 0  2 1 0  2 1 1  2 0 1  2 2 0  2 2 1  2 3 0  2 3 1
    1 0 0  1 0 1  1 3 0  1 3 1
    """
  corners = """
    0 1 2 3  1 0 4 3  5 0 2 3  0 5 6 3  0 7 4 3  7 0 6 3
    5 2 8 9  2 5 3 9  10 5 8 9  5 10 11 9  5 6 3 9  6 5 11 9
    10 8 12 13  8 10 9 13  14 10 12 13  10 14 15 13  10 11 9 13  11 10 15 13
    24 16 17 18  16 24 19 18  2 24 17 18  24 2 3 18  24 25 19 18  25 24 3 18
    2 17 20 21  17 2 18 21  8 2 20 21  2 8 9 21  2 3 18 21  3 2 9 21
    8 20 22 23  20 8 21 23  26 8 22 23  8 26 27 23  8 9 21 23  9 8 27 23
    """
  var piece = spelled_piece(coordinates, corners)
  piece.mesh.cell_fields = [scalar("pressure", [100.0; 18][..] + [90.0; 18])]
  piece.mesh.point_fields = []
  piece
}

test "a baffle that gets closed is reported, though its values are on cells" with scenarios {
  with_tool(() => {
    stdout = """
      Stitched 1 piece into 36 cells and 24 points.
      Problems: 2 closed walls.

      piece     cells kept  borrowed  repeated
      duct.vtu          36         0         0

      closed wall at (1, 0.666666667, 0.333333333): duct.vtu cell 0 and duct.vtu cell 21 were joined across it, and it has 2 faces from (1, 0, 0) to (1, 1, 1)
      closed wall at (1, 2.66666667, 0.333333333): duct.vtu cell 12 and duct.vtu cell 33 were joined across it, and it has 2 faces from (1, 2, 0) to (1, 3, 1)

      """
    write_file("duct.vtu", document(duct()))
    expect run_command("duct.vtu -o whole.vtu") == CommandResult { exit_code: 1, stdout }
  })
}

test "a baffle along a seam is a closed wall, and its values still have to agree" with scenarios {
  with_tool(() => {
    stdout = """
      Stitched 2 pieces into 4 cells and 6 points.
      Problems: 1 disagreeing point, 1 closed wall.

      piece      cells kept  borrowed  repeated
      upper.vtu           2         2         0
      lower.vtu           2         2         0

      seam                  faces  area  points  gap closed  borrowed  problems
      upper.vtu  lower.vtu      2     1       4           0         4  1 disagreeing point, 1 closed wall

      disagreeing point at (-1, 0, 0.5): pressure is 104 in upper.vtu point 2 (kept), 96 in upper.vtu point 6 (borrowed), 104 in lower.vtu point 2 (borrowed), 96 in lower.vtu point 6
      closed wall at (-0.333333333, 0, 0.5): upper.vtu cell 0 and lower.vtu cell 1 were joined across it, and it has 1 face from (-1, 0, 0) to (0, 0, 1)

      """
    var halves = trailing_edge(at(-1.0, 0.0, 0.5), at(-1.0, 0.0, 0.5), true)
    for edit half in halves {
      half.mesh.point_fields = [
        scalar("pressure", [100.0, 100.0, 104.0, 100.0, 100.0, 100.0, 96.0]),
      ]
    }

    expect run_on(upper_and_lower, halves) == CommandResult { exit_code: 1, stdout }
  })
}

test "a baffle along a seam is closed unreported if the pieces borrow no cells" with scenarios {
  with_tool(() => {
    stdout = """
      Stitched 2 pieces into 4 cells and 6 points.
      No problems.

      piece      cells kept  borrowed  repeated
      upper.vtu           2         0         0
      lower.vtu           2         0         0

      seam                  faces  area  points  gap closed  borrowed  problems
      upper.vtu  lower.vtu      2     1       4           0         0  none

      """
    expect run_on(upper_and_lower, trailing_edge(at(-1.0, 0.0, 0.5), at(-1.0, 0.0, 0.5), false))
      == CommandResult { stdout }
  })
}

test "a piece whose cells all have their own points has no closed walls" with scenarios {
  with_tool(() => {
    stdout = """
      Stitched 1 piece into 4 cells and 6 points.
      No problems.

      piece      cells kept  borrowed  repeated
      loose.vtu           4         0         0

      """
    fan = trailing_edge(at(-1.0, 0.0, 0.5), at(-1.0, 0.0, 0.5), true)[0].mesh
    write_file("loose.vtu", document(loose_piece_of(fan.points, fan.cells)))
    expect run_command("loose.vtu -o whole.vtu") == CommandResult { stdout }
  })
}

const by_ids = "--point-ids GlobalNodeId"

// Each owns one cell and borrows the other's. The lower one's point 1 has sunk by 0.01, and has
// another pressure.
fn halves_with_sunk_point() -> List<Piece> {
  points = upper().mesh.points + [at(0.0, 0.0, -1.0)]
  var halves: List<Piece> = [
    piece_of(points, [[0, 1, 2, 3], [0, 2, 1, 4]]),
    piece_of(points, [[0, 2, 1, 4], [0, 1, 2, 3]]),
  ]
  halves[0].mesh.point_fields = [scalar("pressure", [101.0, 101.5, 102.0, 103.0, 99.0])]
  halves[1].mesh.point_fields = [scalar("pressure", [101.0, 101.75, 102.0, 103.0, 99.0])]
  halves[1].mesh.points[1].z = -0.01
  halves.map(half => with_ids(with_borrowed(half, 1), [10, 11, 12, 40, 7]))
}

test "copies with one id are unified and compared, though the ids aren't kept" with scenarios {
  with_tool(() => {
    stdout = """
      Stitched 2 pieces into 2 cells and 5 points.
      Problems: 1 disagreeing point.

      piece      cells kept  borrowed  repeated
      upper.vtu           1         1         0
      lower.vtu           1         1         0

      seam                  faces  area  points  gap closed  borrowed  problems
      upper.vtu  lower.vtu      1   0.5       3        0.01         2  1 disagreeing point

      disagreeing point at (1, 0, 0): pressure is 101.5 in upper.vtu point 1 (kept), 101.75 in lower.vtu point 1

      """
    expect run_on(upper_and_lower, halves_with_sunk_point(), "{by_ids} --field pressure")
      == CommandResult { exit_code: 1, stdout }
    expect mesh_in("whole.vtu").point_fields.map(field => field.name) == ["pressure"]

    expect run_on(upper_and_lower, halves_with_sunk_point(), by_ids)
      == CommandResult { exit_code: 1, stdout }
    expect mesh_in("whole.vtu").point_fields[1].components == [[10.0, 11.0, 12.0, 40.0, 7.0]]

    expect run_on(upper_and_lower, halves_with_sunk_point()).stdout
      .contains("Problems: 1 crack, 1 detached part, 2 missing cells.")
  })
}

test "copies that --distance keeps apart are a split point" with scenarios {
  with_tool(() => {
    stdout = """
      Stitched 2 pieces into 2 cells and 6 points.
      Problems: 1 crack, 1 detached part, 2 missing cells, 1 split point.

      piece      cells kept  borrowed  repeated
      upper.vtu           1         1         0
      lower.vtu           1         1         0

      seam                  faces  area  points  gap closed  borrowed  problems
      upper.vtu  lower.vtu      0     0       2           0         0  1 crack, 1 split point

      crack at (0.333333333, 0.333333333, -0.00333333333): lower.vtu cell 0 and upper.vtu cell 0 are 0.003333 apart, and it has 2 open faces from (0, 0, -0.01) to (1, 1, 0)
      detached part at (0.25, 0.25, -0.2525): lower.vtu cell 0 is in a part of 1 cell that shares no face with the rest
      missing cell at (0.25, 0.25, -0.25): upper.vtu cell 1 is borrowed, but no piece owns it
      missing cell at (0.25, 0.25, 0.2475): lower.vtu cell 1 is borrowed, but no piece owns it
      split point at (1, 0, 0): id 11 is upper.vtu point 1, but lower.vtu point 1 is 0.01 away

      """
    expect run_on(upper_and_lower, halves_with_sunk_point(), "{by_ids} --distance 0.001")
      == CommandResult { exit_code: 1, stdout }
  })
}

test "an id that's given to several places is a split point, even within a piece" with scenarios {
  with_tool(() => {
    stdout = """
      Stitched 3 pieces into 18 cells and 16 points.
      Problems: 2 split points.

      piece  cells kept  borrowed  repeated
      a.vtu           6         0         0
      b.vtu           6         0         0
      c.vtu           6         0         0

      seam          faces  area  points  gap closed  borrowed  problems
      a.vtu  b.vtu      2     1       4           0         0  none
      a.vtu  c.vtu      0     0       0           0         0  1 split point
      b.vtu  c.vtu      2     1       4           0         0  none

      split point at (0, 1, 0): id 5 is a.vtu point 5, but a.vtu point 6 is 1 away
      split point at (0, 0, 0): id 9 is a.vtu point 0, but c.vtu point 5 is 3.162 away

      """
    first = "0 1 2 3  1 0 4 3  5 0 2 3  0 5 6 3  0 7 4 3  7 0 6 3"
    later = "0 4 5 6  4 0 7 6  1 0 5 6  0 1 2 6  0 3 7 6  3 0 2 6"
    a = spelled_piece("0 0 0  1 0 0  1 1 0  1 1 1  1 0 1  0 1 0  0 1 1  0 0 1", first)
    b = spelled_piece("1 0 0  1 1 0  1 1 1  1 0 1  2 0 0  2 1 0  2 1 1  2 0 1", later)
    c = spelled_piece("2 0 0  2 1 0  2 1 1  2 0 1  3 0 0  3 1 0  3 1 1  3 0 1", later)
    write_file("a.vtu", document(with_ids(a, [9, 101, 102, 103, 104, 5, 5, 107])))
    write_file("b.vtu", document(with_ids(b, [101, 102, 103, 104, 108, 109, 110, 111])))
    write_file("c.vtu", document(with_ids(c, [108, 109, 110, 111, 9, 9, 114, 115])))
    expect run_command("a.vtu b.vtu c.vtu -o whole.vtu {by_ids}")
      == CommandResult { exit_code: 1, stdout }
  })
}

test "with ids, a trailing edge is no crack, unless its sides touch and don't line up"
    with scenarios {
  with_tool(() => {
    sound = """
      Stitched 2 pieces into 4 cells and 7 points.
      No problems.

      piece      cells kept  borrowed  repeated
      upper.vtu           2         0         0
      lower.vtu           2         0         0

      seam                  faces  area  points  gap closed  borrowed  problems
      upper.vtu  lower.vtu      1   0.5       3           0         0  none

      """
    clear = trailing_edge(at(-1.0, 0.05, 0.5), at(-1.0, -0.05, 0.5), false)
    expect run_on(upper_and_lower, clear.map(half => numbered(half)), by_ids)
      == CommandResult { stdout: sound }

    cracked = """
      Stitched 2 pieces into 4 cells and 7 points.
      Problems: 1 crack.

      piece      cells kept  borrowed  repeated
      upper.vtu           2         0         0
      lower.vtu           2         0         0

      seam                  faces  area  points  gap closed  borrowed  problems
      upper.vtu  lower.vtu      1   0.5       3           0         0  1 crack

      crack at (-0.333333333, 0, 0.5): upper.vtu cell 0 and lower.vtu cell 1 are 0 apart, and it has 2 open faces from (-1, 0, 0) to (0, 0, 1)

      """
    touching = trailing_edge(at(-1.0, 0.0, 0.5), at(-0.9, 0.0, 0.5), false)
    expect run_on(upper_and_lower, touching.map(half => numbered(half)), by_ids)
      == CommandResult { exit_code: 1, stdout: cracked }
  })
}

test "with ids, a baffle along a seam stays open, and each side keeps its pressure" with scenarios {
  with_tool(() => {
    stdout = """
      Stitched 2 pieces into 24 cells and 20 points.
      No problems.

      piece      cells kept  borrowed  repeated
      left.vtu           12         0         0
      right.vtu          12         0         0

      seam                 faces  area  points  gap closed  borrowed  problems
      left.vtu  right.vtu      2     1       4           0         0  none

      thin wall at (1, 0.666666667, 0.333333333): left.vtu cell 0 and right.vtu cell 3 are on its two sides, and it has 2 faces from (1, 0, 0) to (1, 1, 1)

      """
    var left = spelled_piece(
      "0 0 0  1 0 0  1 1 0  1 1 1  1 0 1  0 1 0  0 1 1  0 0 1  1 2 0  1 2 1  0 2 0  0 2 1",
      "0 1 2 3  1 0 4 3  5 0 2 3  0 5 6 3  0 7 4 3  7 0 6 3  "
        + "5 2 8 9  2 5 3 9  10 5 8 9  5 10 11 9  5 6 3 9  6 5 11 9",
    )
    var right = spelled_piece(
      "1 1 0  1 1 1  1 2 0  1 2 1  2 0 0  2 1 0  2 1 1  2 0 1  2 2 0  2 2 1  1 0 0  1 0 1",
      "10 4 5 6  4 10 7 6  0 10 5 6  10 0 1 6  10 11 7 6  11 10 1 6  "
        + "0 5 8 9  5 0 6 9  2 0 8 9  0 2 3 9  0 1 6 9  1 0 3 9",
    )
    upstream = numbers_in("104 104 102 102 104 104 104 104 102 102 104 104").map(n => F64(n))
    left.mesh.point_fields = [scalar("pressure", upstream)]
    right.mesh.point_fields = [scalar("pressure", [102.0; 4][..] + [100.0; 8])]
    write_file("left.vtu", document(numbered(left)))
    write_file("right.vtu", document(with_ids(right, [2, 3, 8, 9, 12, 13, 14, 15, 16, 17, 18, 19])))
    expect run_command("left.vtu right.vtu -o whole.vtu {by_ids}") == CommandResult { stdout }
    expect mesh_in("whole.vtu").point_fields[0] == scalar("pressure", upstream + [100.0; 8])
  })
}

// The owner's files count a block's cubes along z first, and have each cube's cells in another
// order. A report names cells by their numbers, so the owner's cases need that order.
fn in_owners_order(whole: Piece) -> Piece {
  Mesh { points, cells, .. } = whole.mesh
  order = List.filled_by(cells.size, cell => cell).sorted_by(cell => {
    cube = points[cells[cell][0]]
    (cube.x, cube.y, cube.z, [0, 2, 3, 5, 4, 1][cell % 6])
  })

  piece_of(points, order.map(cell => cells[cell]))
}

// Four cubes each way, with one left out. There's a plate at x = 1, whose middle point is doubled.
fn tank() -> Piece {
  whole = in_owners_order(without_cubes(block(4, 4, 4), [at(2.0, 1.0, 1.0)]))
  numbered(slit(whole, point => point == at(1.0, 2.0, 2.0), cell => cell >= 96))
}

test "a plate inside the flow is a thin wall, and comes after the obstacles" with scenarios {
  with_tool(() => {
    stdout = """
      Stitched 1 piece into 378 cells and 126 points.
      No problems.

      piece     cells kept  borrowed  repeated
      tank.vtu         378         0         0

      obstacle at (2.5, 1.5, 1.5): it has a volume of 1 beside tank.vtu cell 126, and 12 open faces from (2, 1, 1) to (3, 2, 2)
      thin wall at (1, 1.66666667, 1.33333333): tank.vtu cell 30 and tank.vtu cell 129 are on its two sides, and it has 6 faces from (1, 1, 1) to (1, 3, 3)

      """
    write_file("tank.vtu", document(tank()))
    expect run_command("tank.vtu -o whole.vtu {by_ids} --obstacles 1") == CommandResult { stdout }

    // The plate doesn't count as a second one.
    one_short = stdout
      .replace("No problems.", "Problems: 1 wrong obstacle count.")
      .replace("\nobstacle at", "\nwrong obstacle count: 2 expected, 1 found\nobstacle at")
    expect run_command("tank.vtu -o whole.vtu {by_ids} --obstacles 2")
      == CommandResult { exit_code: 1, stdout: one_short }
  })
}

// Cuts a block at x = 2, with nothing borrowed.
fn sides_of(whole: Piece) -> List<Piece> {
  Mesh { points, cells, .. } = whole.mesh
  cut(whole, 2, false, cell => Int(cells[cell].any(corner => points[corner].x > 2.0)))
}

fn move_point(edit piece: Piece, from: Point, to: Point) {
  piece.mesh.points[piece.mesh.points.find(from) else panic("the piece has it")] = to
}

// The marks of the cells that have any.
fn cell_marks_in(path: Str) -> List<Int> {
  marks = pieces_in(text_of(path))[0].cell_data.last() else panic("it has marks")
  numbers_in(marks.text).filter(mark => mark != 0)
}

test "an overlap is found though it touches the outside along its rim" with scenarios {
  with_tool(() => {
    stdout = """
      Stitched 2 pieces into 96 cells and 46 points.
      Problems: 1 overlap.

      piece      cells kept  borrowed  repeated
      left.vtu           48         0         0
      right.vtu          48         0         0

      seam                 faces  area  points  gap closed  borrowed  problems
      left.vtu  right.vtu      2     1       8           0         0  1 overlap

      overlap at (2.25, 1, 1): it has a volume of 1.5 beside left.vtu cell 24, and 12 open faces from (2, 0, 0) to (3.5, 2, 2)

      """
    var sides = sides_of(in_owners_order(block(4, 2, 2)))
    move_point(edit sides[0], at(2.0, 1.0, 1.0), at(3.5, 1.0, 1.0))
    expect run_on(left_and_right, sides) == CommandResult { exit_code: 1, stdout }
    expect cell_marks_in("whole.vtu") == [4; 12]
  })
}

test "so is one in thin layers, with just one edge on the outside" with scenarios {
  with_tool(() => {
    stdout = """
      Stitched 2 pieces into 384 cells and 126 points.
      Problems: 1 overlap.

      piece      cells kept  borrowed  repeated
      left.vtu          192         0         0
      right.vtu         192         0         0

      seam                 faces  area  points  gap closed  borrowed  problems
      left.vtu  right.vtu     26    13      24           0         0  1 overlap

      overlap at (0.00175, 3, 2): it has a volume of 0.0015 beside left.vtu cell 150, and 12 open faces from (0.0005, 2, 1) to (0.002, 4, 3)

      """
    var sides = sides_of(in_owners_order(block(4, 4, 4)))
    move_point(edit sides[1], at(2.0, 3.0, 2.0), at(0.5, 3.0, 2.0))
    for edit side in sides {
      for edit point in side.mesh.points { point.x /= 1000.0 }
    }

    expect run_on(left_and_right, sides) == CommandResult { exit_code: 1, stdout }
  })
}

test "so is a lost cell beside it, which is part of it if they share a face" with scenarios {
  with_tool(() => {
    (corners, problems) = each(
      ([at(1.0, 1.0, 2.0), at(2.0, 1.0, 2.0), at(2.0, 2.0, 2.0), at(2.0, 2.0, 3.0)], "1 overlap"),
      (
        [at(1.0, 1.0, 2.0), at(1.0, 2.0, 2.0), at(2.0, 2.0, 2.0), at(2.0, 2.0, 3.0)],
        "1 hole, 1 overlap",
      ),
    )
    whole = in_owners_order(block(4, 4, 4)).mesh
    kept = whole.cells.filter(cell => not cell.all(corner => corners.has(whole.points[corner])))
    var sides = sides_of(piece_of(whole.points, kept))
    move_point(edit sides[0], at(2.0, 1.0, 2.0), at(3.5, 1.0, 2.0))
    expect run_on(left_and_right, sides).stdout.lines()[1] == "Problems: {problems}."
  })
}

test "an overlap that's open to the outside still looks like the domain's shape" with scenarios {
  with_tool(() => {
    var sides = sides_of(in_owners_order(block(4, 2, 2)))
    move_point(edit sides[0], at(2.0, 1.0, 2.0), at(3.5, 1.0, 2.0))
    expect run_on(left_and_right, sides).stdout.lines()[1] == "No problems."
  })
}

test "a body that a lost box opens to the outside is a wrong obstacle count" with scenarios {
  with_tool(() => {
    stdout = """
      Stitched 2 pieces into 204 cells and 80 points.
      Problems: 1 wrong obstacle count.

      piece      cells kept  borrowed  repeated
      left.vtu           96         0         0
      right.vtu         108         0         0

      seam                 faces  area  points  gap closed  borrowed  problems
      left.vtu  right.vtu     14     7      16           0         0  none

      wrong obstacle count: 1 expected, 0 found

      """
    sides = sides_of(without_cubes(block(4, 3, 3), [at(1.0, 1.0, 1.0), at(1.0, 1.0, 2.0)]))
    expect run_on(left_and_right, sides, "--obstacles 1") == CommandResult { exit_code: 1, stdout }
    expect cell_marks_in("whole.vtu").is_empty()
  })
}

test "a piece with no ids is refused by name, even if they wouldn't be kept" with scenarios {
  with_tool(() => {
    var halves = trailing_edge(at(-1.0, 0.05, 0.5), at(-1.0, -0.05, 0.5), false)
    halves[0].point_ids = [0, 1, 2, 3, 4, 5, 6]
    expect run_on(upper_and_lower, halves, "{by_ids} --field velocity")
      == refused("lower.vtu: it lacks the point field GlobalNodeId, which should hold its ids")
    expect read_file("whole.vtu") is none
  })
}

test "a mesh saved from Int32 and Int64 ids can be joined by them again" with scenarios {
  with_tool(() => {
    stdout = """
      Stitched 1 piece into 18 cells and 16 points.
      No problems.

      piece    cells kept  borrowed  repeated
      abc.vtu          18         0         0

      """
    cubes = cut(numbered(block(3, 1, 1)), 3, false, cell => cell / 6).map(cube => document(cube))
    write_file("a.vtu", cubes[0].replace(`"Int64" Name="Global`, `"Int32" Name="Global`))
    write_file("b.vtu", cubes[1])
    write_file("c.vtu", cubes[2])
    expect run_command("a.vtu b.vtu c.vtu -o abc.vtu {by_ids}").exit_code == 0
    expect run_command("abc.vtu -o again.vtu {by_ids}") == CommandResult { stdout }
    expect mesh_in("abc.vtu").point_fields[1].number_type == :int64
  })
}

test "one file can hold several pieces" with scenarios {
  with_tool(() => {
    first = text_of("a.vtu").cut_text("</UnstructuredGrid>").0
    second = text_of("b.vtu").cut_text("<UnstructuredGrid>").1 else panic("it's a grid")
    write_file("both.vtu", first + second)
    expect run_command("both.vtu -o all.vtu").exit_code == 0
    expect mesh_in("all.vtu").cells.size == 12

    write_file("both.vtu", first + second.replace("pressure", "p"))
    expect run_command("both.vtu -o all.vtu").stderr.starts_with("stitch: both.vtu#1: it lacks")
  })
}

// Its list of fields is ignored, so it needn't be the pieces'.
fn index_of(sources: [Str]) -> Text {
  `<?xml version="1.0"?><VTKFile type="PUnstructuredGrid" version="0.1">`
    + `<PUnstructuredGrid GhostLevel="1">`
    + `<PPointData><PDataArray type="Float64" Name="heat"/></PPointData>`
    + `<PPoints><PDataArray type="Float64" NumberOfComponents="3"/></PPoints>`
    + sources.map(source => "<Piece Source=\"{source}\"/>").join("")
    + "</PUnstructuredGrid></VTKFile>"
}

// A piece that owns the first of these cells, and borrows the rest.
fn owning_first(coordinates: Str, corners: Str, pressures: [F64]) -> Piece {
  var piece = with_borrowed(spelled_piece(coordinates, corners), 1)
  piece.mesh.point_fields = [scalar("pressure", pressures)]
  piece.mesh.cell_fields = []
  piece
}

test "an index stands for its files, in its order, and for no stale one" with scenarios {
  with_tool(() => {
    stdout = """
      Stitched 2 pieces into 2 cells and 5 points.
      Problems: 1 disagreeing point.

      piece        cells kept  borrowed  repeated
      step_2.vtu            1         1         0
      step_10.vtu           1         1         0

      seam                     faces  area  points  gap closed  borrowed  problems
      step_2.vtu  step_10.vtu      1   0.5       3           0         2  1 disagreeing point

      disagreeing point at (1, 0, 0): pressure is 101.5 in step_2.vtu point 1 (kept), 101 in step_10.vtu point 1

      """
    points = "0 0 0  1 0 0  0 1 0  0 0 1  0 0 -1"
    below = owning_first(points, "0 2 1 4  0 1 2 3", [100.0, 101.5, 102.0, 103.0, 104.0])
    above = owning_first(points, "0 1 2 3  0 2 1 4", [100.0, 101.0, 102.0, 103.0, 104.0])
    write_file("step_2.vtu", document(below))
    write_file("step_10.vtu", document(above))
    write_file("step_3.vtu", "stale\n")
    write_file("step.pvtu", index_of(["step_2.vtu", "step_10.vtu"]))
    expect run_command("step.pvtu -o whole.vtu") == CommandResult { exit_code: 1, stdout }
  })
}

fn write_cell(path: Str, coordinates: Str, corners: Str, ids: [Size]) {
  cell = owning_first(coordinates, corners, ids.map(id => 100.0 + F64(id)))
  write_file(path, document(with_ids(cell, ids)))
}

test "indexes go among pieces, whatever they're called" with scenarios {
  with_tool(() => {
    stdout = """
      Stitched 3 pieces into 3 cells and 6 points.
      No problems.

      piece           cells kept  borrowed  repeated
      c.vtu                    1         0         0
      ./run/../a.vtu           1         0         0
      b.vtu                    1         0         0

      seam                            faces   area  points  gap closed  borrowed  problems
      c.vtu           ./run/../a.vtu      1  0.866       3           0         0  none
      c.vtu           b.vtu               0      0       2           0         0  none
      ./run/../a.vtu  b.vtu               1    0.5       3           0         0  none

      """
    write_cell("a.vtu", "0 0 0  1 0 0  0 1 0  0 0 1", "0 1 2 3", [0, 1, 2, 3])
    write_cell("b.vtu", "0 0 0  1 0 0  0 1 0  0 0 -1", "0 2 1 3", [0, 1, 2, 4])
    write_cell("c.vtu", "1 0 0  0 1 0  0 0 1  1 1 1", "0 1 2 3", [1, 2, 3, 5])
    write_file("run/list.xml", index_of(["../a.vtu"]))
    write_file("more.pvtu", index_of(["b.vtu"]))
    expect run_command("c.vtu ./run/list.xml more.pvtu -o whole.vtu {by_ids}")
      == CommandResult { stdout }
  })
}

test "an index gives the report and the mesh that naming its files does" with scenarios {
  with_tool(() => {
    first = text_of("a.vtu").cut_text("</UnstructuredGrid>").0
    second = text_of("b.vtu").cut_text("<UnstructuredGrid>").1 else panic("it's a grid")
    write_file("run/both.pvtu", first + second)
    write_file("/data/b.vtu", text_of("b.vtu"))
    write_file("run/bad.vtu", text_of("b.vtu").replace("pressure", "p"))

    files = [
      ("../a.vtu", "run/../a.vtu"),
      ("./both.pvtu", "run/./both.pvtu"),
      ("/data/b.vtu", "/data/b.vtu"),
      ("bad.vtu", "run/bad.vtu"),
    ]
    (one, other) = (each(files), each(files))
    write_file("run/step.vtu", index_of([one.0, other.0]))
    options = each("", "--field velocity")
    by_name = run_command("{one.1} {other.1} -o named.vtu {options}")
    expect options == "" or by_name.exit_code < 2
    expect run_command("run/step.vtu -o listed.vtu {options}") == by_name
    expect read_file("listed.vtu") == read_file("named.vtu")
  })
}

fn time_array(number: Str, number_type: Str = "Float64") -> Text {
  "<DataArray type=\"{number_type}\" Name=\"TimeValue\" NumberOfTuples=\"1\" format=\"ascii\">"
    + "{number}</DataArray>"
}

fn with_field_data(file: [u8], arrays: Str) -> Text {
  file.utf8_lossy()
    .replace("UnstructuredGrid>\n<Piece", "UnstructuredGrid><FieldData>{arrays}</FieldData><Piece")
}

test "a file that's left from the step before is refused" with scenarios {
  with_tool(() => {
    write_file("run/fresh.vtu", with_field_data(text_of("a.vtu"), time_array("2")))
    write_file("run/stale.vtu", with_field_data(text_of("b.vtu"), time_array("1")))
    write_file("run/step.pvtu", index_of(["fresh.vtu", "stale.vtu"]))
    expect run_command("run/step.pvtu")
      == refused("run/stale.vtu: its TimeValue is 1, but that of run/fresh.vtu is 2")
    expect read_file("run/step.vtu") is none
  })
}

test "the saved mesh keeps the time, so it can't be joined to a later piece" with scenarios {
  with_tool(() => {
    cubes = cut(numbered(block(4, 1, 1)), 4, false, cell => cell / 6).map(cube => document(cube))
    cycle = `<DataArray type="Int32" Name="Cycle" format="binary">x</DataArray>`
    write_file("a.vtu", with_field_data(cubes[0], cycle))
    write_file("b.vtu", with_field_data(cubes[1], cycle + time_array("0.1", "Float32")))
    write_file("c.vtu", with_field_data(cubes[2], time_array("1e-1")))
    write_file("late.vtu", with_field_data(cubes[3], time_array("0.2")))
    expect run_command("a.vtu b.vtu c.vtu -o abc.vtu {by_ids}").exit_code == 0
    expect text_of("abc.vtu").contains("""
      <UnstructuredGrid>
      <FieldData>
      <DataArray type="Float64" Name="TimeValue" NumberOfTuples="1" format="ascii">
      0.1
      </DataArray>
      </FieldData>
      <Piece
      """)
    expect run_command("abc.vtu late.vtu -o whole.vtu")
      == refused("late.vtu: its TimeValue is 0.2, but that of abc.vtu is 0.1")
  })
}

test "a time that isn't one finite number in ASCII is refused by its file's name" with scenarios {
  with_tool(() => {
    one = time_array("1")
    for (arrays, reason) in [
      (time_array("1 2"), "the array TimeValue should have 1 number, but has 2"),
      (time_array(""), "the array TimeValue should have 1 number, but has 0"),
      (time_array("nan"), "the array TimeValue can't hold nan"),
      (time_array("-inf"), "the array TimeValue can't hold -inf"),
      (time_array("1e999"), "the array TimeValue can't hold 1e999"),
      (time_array("noon"), "the array TimeValue can't hold noon"),
      (time_array("1.5", "Int32"), "the array TimeValue can't hold 1.5"),
      (
        time_array("256", "UInt8"),
        "the array TimeValue holds 256, which doesn't fit its type, UInt8",
      ),
      (
        time_array("9007199254740993", "Int64"),
        "the array TimeValue holds 9007199254740993, which is too large to keep exactly",
      ),
      (
        time_array("0", "String").replace("DataArray", "Array"),
        "the array TimeValue isn't numeric",
      ),
      (one.replace("ascii", "binary"), "the array TimeValue isn't plain text, so save it as ASCII"),
      (
        one.replace("NumberOfTuples=\"1", "NumberOfComponents=\"2"),
        "the array TimeValue should have 1 component, but declares 2",
      ),
      (one + one, "it has two arrays named TimeValue"),
    ] {
      write_file("odd.vtu", with_field_data(text_of("b.vtu"), arrays))
      expect run_command("a.vtu odd.vtu -o whole.vtu") == refused("odd.vtu: {reason}")
      expect read_file("whole.vtu") is none
    }
  })
}

// Each row is one time, in several spellings and types.
const spelled_times: List<List<(Text, Text)>> = [
  [("0", "Int8"), ("-0.0", "Float64"), ("0e5", "Float32")],
  [("0.1", "Float32"), ("1e-1", "Float64"), ("0.10000000000000001", "Float64")],
  [("0.100000001", "Float32"), ("1.00000001E-1", "Float64")],
  [("2", "UInt64"), ("2.0", "Float32"), ("+2", "Int32")],
  [("-2", "Int64"), ("-.2e1", "Float64")],
]

// A file has one cube, or that and an empty piece, or no cells. It's named, or listed by an index
// that has a time of its own.
test "files are joined just if their times agree, and the mesh has that time" (seed: u16)
    with scenarios {
  with_tool(() => {
    var rng = random.new(seed), timed = List<(Text, Size, Text)>(), arguments = ""
    count = 1 + rng.below(4)
    usual = rng.below(spelled_times.size)
    no_cells = `<Piece NumberOfPoints="0" NumberOfCells="0"/></UnstructuredGrid>`
    for n, cube in cut(block(count, 1, 1), count, false, cell => cell / 6) {
      name = "{n}.vtu"
      whole = document(cube).utf8_lossy()
      var file = match rng.below(if n == 0 { 2 } else { 3 }) {
        0 => whole
        1 => whole.replace("</UnstructuredGrid>", no_cells)
        else => "{whole.cut_text("<Piece").0}{no_cells}</VTKFile>"
      }

      if rng.below(4) > 0 {
        time = if rng.below(3) > 0 { usual } else { rng.below(spelled_times.size) }
        (number, number_type) = spelled_times[time][rng.below(spelled_times[time].size)]
        file = with_field_data(file, time_array(" {number}\n", number_type))
        timed.push((name, time, number))
      }

      write_file(name, file)
      own_time = "<FieldData>{time_array(["7", "7 8"][rng.below(2)])}</FieldData><PPointData>"
      write_file("{n}.pvtu", index_of([name]).replace("<PPointData>", own_time))
      arguments.add(if rng.below(2) == 0 { "{name} " } else { "{n}.pvtu " })
    }

    run = run_command("{arguments}-o all.vtu")
    if timed.first_where(each => each.1 != timed[0].1) is some((name, _, number)) {
      expect run
        == refused("{name}: its TimeValue is {number}, but that of {timed[0].0} is {timed[0].2}")
      expect read_file("all.vtu") is none
    } else {
      expect run.exit_code < 2
      saved = text_of("all.vtu").cut_text(`"TimeValue"`).1.map(rest => rest.lines()[1].to_float())
      expect saved == timed.first().map(first => spelled_times[first.1][0].0.to_float())
    }
  })
}

test "a bad index is refused by its name, and a bad listed file by its own" with scenarios {
  with_tool(() => {
    write_file("run/cut.vtu", "<VTKFile>")
    write_file("run/inner.pvtu", index_of(["../b.vtu"]))
    write_file("run/empty.vtu", index_of([]))
    no_source = "run/step.pvtu: the Source of its piece 1 is missing or empty"
    for (listing, message) in [
      (index_of([]), "run/step.pvtu: it lists no pieces"),
      (index_of(["../a.vtu", ""]), no_source),
      (index_of(["../a.vtu", ""]).replace(` Source=""`, ""), no_source),
      (
        index_of(["../a.vtu", "inner.pvtu"]),
        "run/step.pvtu: it lists run/inner.pvtu, which is another index",
      ),
      (index_of(["empty.vtu"]), "run/step.pvtu: it lists run/empty.vtu, which is another index"),
      (index_of(["step.pvtu"]), "run/step.pvtu: it lists run/step.pvtu, which is another index"),
      (index_of(["../a.vtu", "lost.vtu"]), "run/lost.vtu: no such file or folder"),
      (index_of(["./lost.vtu", "../a.vtu"]), "run/./lost.vtu: no such file or folder"),
      (index_of(["."]), "run/.: it's a folder"),
      (
        index_of(["cut.vtu"]),
        "run/cut.vtu: it isn't well-formed XML: no element found: line 1, column 9",
      ),
    ] {
      write_file("run/step.pvtu", listing)
      expect run_command("a.vtu run/step.pvtu -o out") == refused(message)
      expect read_file("out") is none
    }
  })
}

test "neither an index nor a file that it lists can be the output" with scenarios {
  with_tool(() => {
    write_file("run/step.pvtu", index_of(["../a.vtu", "../b.vtu"]))
    (out, name) = each(("run/step.pvtu", "run/step.pvtu"), ("b.vtu", "run/../b.vtu"))
    before = text_of(out)
    expect run_command("run/step.pvtu -o {out}") == refused("{name} is both a piece and the output")
    expect text_of(out) == before
  })
}

test "without -o, the mesh replaces the file beside its index" with scenarios {
  with_tool(() => {
    stdout = """
      Stitched 3 pieces into 3 cells and 6 points.
      No problems.

      piece            cells kept  borrowed  repeated
      run/parts/0.vtu           1         2         0
      run/parts/1.vtu           1         2         0
      run/parts/2.vtu           1         2         0

      seam                              faces   area  points  gap closed  borrowed  problems
      run/parts/0.vtu  run/parts/1.vtu      1    0.5       3           0         2  none
      run/parts/0.vtu  run/parts/2.vtu      1  0.866       3           0         2  none
      run/parts/1.vtu  run/parts/2.vtu      0      0       2           0         2  none

      """
    points = "0 0 0  1 0 0  0 1 0  0 0 1  0 0 -1  1 1 1"
    pressures = [100.0, 101.0, 102.0, 103.0, 104.0, 105.0]
    for n, corners in [
      "0 1 2 3  0 2 1 4  1 2 3 5",
      "0 2 1 4  0 1 2 3  1 2 3 5",
      "1 2 3 5  0 1 2 3  0 2 1 4",
    ] {
      write_file("run/parts/{n}.vtu", document(owning_first(points, corners, pressures)))
    }

    write_file("run/step.pvtu", index_of(["parts/0.vtu", "parts/1.vtu", "parts/2.vtu"]))
    write_file("run/step.vtu", document(upper()))
    expect run_command("run/step.pvtu") == CommandResult { stdout }

    again = """
      Stitched 1 piece into 3 cells and 6 points.
      No problems.

      piece         cells kept  borrowed  repeated
      run/step.vtu           3         0         0

      """
    expect run_command("run/step.vtu -o again.vtu") == CommandResult { stdout: again }
  })
}

test "with -o, nothing is saved beside the index" with scenarios {
  with_tool(() => {
    write_file("step.pvtu", index_of(["a.vtu", "b.vtu"]))
    expect run_command("step.pvtu -o all.vtu").exit_code == 0
    expect read_file("step.vtu") is none
    expect run_command("step.pvtu").exit_code == 0
    expect text_of("step.vtu") == text_of("all.vtu")
  })
}

test "any other run needs -o" with scenarios {
  with_tool(() => {
    for name in ["step.pvtu", "step.xml"] { write_file(name, index_of(["a.vtu"])) }
    write_file("piece.pvtu", text_of("a.vtu"))
    for files in [
      "a.vtu",
      "lost.vtu",
      "step.xml",
      "piece.pvtu",
      "step.pvtu b.vtu",
      "step.pvtu step.pvtu",
    ] {
      expect run_command(files) == refused("--out is needed (see --help)")
    }

    expect read_file("step.vtu") is none and read_file("piece.vtu") is none
  })
}

test "a refused run leaves the file beside its index as it was" with scenarios {
  with_tool(() => {
    write_file("run/step.vtu", text_of("b.vtu"))
    expect run_command("run/step.pvtu") == refused("run/step.pvtu: no such file or folder")
    write_file("run/step.pvtu", index_of(["../a.vtu", "lost.vtu"]))
    expect run_command("run/step.pvtu") == refused("run/lost.vtu: no such file or folder")

    // A solver that ran on one processor may well give its only piece this name.
    write_file("run/step.pvtu", index_of(["step.vtu"]))
    expect run_command("run/step.pvtu") == refused("run/step.vtu is both a piece and the output")
    expect text_of("run/step.vtu") == text_of("b.vtu")
  })
}

test "without -o, a bad path exits with 2 for the index, and with 3 for the mesh" with scenarios {
  with_tool(() => {
    write_file("step.pvtu", index_of(["a.vtu", "b.vtu"]))
    main_host().edit_disk(disk => { disk.denied = ["private", "step.vtu"] })
    expect run_command("{each("nowhere", "b.vtu", "private", "x".repeat(300))}/step.pvtu").exit_code
      == 2
    expect run_command("step.pvtu").exit_code == 3
  })
}

test "bad input is refused by name, and nothing is written" with scenarios {
  with_tool(() => {
    before = text_of("b.vtu")
    write_file("cut.vtu", "<VTKFile>")
    write_file("halo.vtu", document(Piece { ..upper(), is_borrowed_cell: [true] }))
    expect run_command("a.vtu x -o out") == refused("x: no such file or folder")
    expect run_command("a.vtu cut.vtu -o out")
      == refused("cut.vtu: it isn't well-formed XML: no element found: line 1, column 9")
    write_file(
      "flat.vtu",
      before.replace(`"Points" NumberOfComponents="3"`, `"Points" NumberOfComponents="2"`),
    )
    expect run_command("a.vtu flat.vtu -o out")
      == refused("flat.vtu: the array Points should have 3 components, but declares 2")
    expect run_command("halo.vtu -o out") == refused("no piece owns any cells")
    expect run_command("a.vtu -o out --field p") == refused("there's no field named p")
    expect run_command("a.vtu -o out --ghost-field g") == refused("a.vtu: it has no array named g")
    expect run_command("a.vtu b.vtu -o ./b.vtu") == refused("b.vtu is both a piece and the output")
    expect run_command("a.vtu -o out --distance -1").stderr.contains("can't be negative")
    expect run_command("-o out").exit_code == 2
    expect read_file("out") is none and text_of("b.vtu") == before
  })
}

test "a mesh that can't be saved exits with 3" with scenarios {
  with_tool(() => {
    expect run_command("a.vtu b.vtu -o nowhere/all.vtu")
      == CommandResult { exit_code: 3, stderr: "stitch: nowhere/all.vtu: no such file or folder\n" }
  })
}

test "a bad path exits with 2 as a piece, and with 3 as the output" with scenarios {
  with_tool(() => {
    main_host().edit_disk(disk => { disk.denied = ["private"] })
    path = each("nowhere/all.vtu", "b.vtu/all.vtu", ".", "private", "x".repeat(300))
    expect run_command("a.vtu {path} -o all.vtu").exit_code == 2
    expect run_command("a.vtu -o {path}").exit_code == 3
  })
}

test "whatever fails, the output is the old file or the new one" with scenarios {
  with_tool(() => {
    write_file("all.vtu", "an earlier mesh")
    check_all_or_nothing("a.vtu b.vtu -o all.vtu")
  })
}

test "whatever fails, the file beside an index is the old one or the new one" with scenarios {
  with_tool(() => {
    write_file("step.pvtu", index_of(["a.vtu", "b.vtu"]))
    write_file("step.vtu", "an earlier mesh")
    check_all_or_nothing("step.pvtu")
  })
}
