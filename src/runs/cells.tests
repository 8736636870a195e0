// Cells and faces that are wrong in themselves.
import server/scenarios { CommandResult }
import ../main { run_on, with_tool }
import ../mesh { Field }
import ../samples { scalar, spelled_piece, upper }

// The values in one cell.
fn flow(pressure: F64, upward: F64) -> List<Field> {
  velocity = Field { name: "velocity", number_type: :float64, components: [[1.0], [0.0], [upward]] }
  [scalar("pressure", [pressure]), velocity]
}

test "an overshared face counts against each of its seams, and an inverted cell against none"
    with scenarios {
  with_tool(() => {
    stdout = """
      Stitched 3 pieces into 3 cells and 6 points.
      Problems: 1 overshared face, 1 inverted cell.

      piece  cells kept  borrowed  repeated
      a.vtu           1         0         0
      b.vtu           1         0         0
      c.vtu           1         0         0

      seam          faces  area  points  gap closed  borrowed  problems
      a.vtu  b.vtu      0     0       3           0         0  1 overshared face
      a.vtu  c.vtu      0     0       3           0         0  1 overshared face
      b.vtu  c.vtu      0     0       3           0         0  1 overshared face

      overshared face at (0.333333333, 0.333333333, 0): it's shared by 3 cells: a.vtu cell 0, b.vtu cell 0, c.vtu cell 0
      inverted cell at (0.25, 0.25, -0.25): b.vtu cell 0 has a volume of -0.1667

      """
    pieces = [1, -1, 2].map(z => spelled_piece("0 0 0  1 0 0  0 1 0  0 0 {z}", "0 1 2 3"))
    expect run_on(["a.vtu", "b.vtu", "c.vtu"], pieces) == CommandResult { exit_code: 1, stdout }
  })
}

test "a folded face counts against its seam, and a flat cell against none" with scenarios {
  with_tool(() => {
    stdout = """
      Stitched 2 pieces into 3 cells and 6 points.
      Problems: 1 folded face, 1 flat cell.

      piece  cells kept  borrowed  repeated
      a.vtu           2         0         0
      b.vtu           1         0         0

      seam          faces  area  points  gap closed  borrowed  problems
      a.vtu  b.vtu      1   0.5       3           0         0  1 folded face

      folded face at (0.333333333, 0.333333333, 0): a.vtu cell 0 and b.vtu cell 0 are on the same side of it
      flat cell at (0.5, 0, 0.5): a.vtu cell 1 has no volume

      """
    a = spelled_piece("0 0 0  1 0 0  0 1 0  0 0 1  1 0 1", "0 1 2 3  0 1 3 4")
    b = spelled_piece("0 0 0  1 0 0  0 1 0  -1 2 2", "0 1 2 3")
    expect run_on(["a.vtu", "b.vtu"], [a, b]) == CommandResult { exit_code: 1, stdout }
  })
}

test "a repeated cell disagrees just in the fields that are beyond their tolerances"
    with scenarios {
  with_tool(() => {
    stdout = """
      Stitched 2 pieces into 1 cell and 4 points.
      Problems: 1 repeated cell, 1 disagreeing cell.

      piece  cells kept  borrowed  repeated
      a.vtu           1         0         0
      b.vtu           0         0         1

      seam          faces  area  points  gap closed  borrowed  problems
      a.vtu  b.vtu      0     0       4           0         0  1 repeated cell, 1 disagreeing cell

      repeated cell at (0.25, 0.25, 0.25): b.vtu cell 0 is also owned as a.vtu cell 0, which is kept
      disagreeing cell at (0.25, 0.25, 0.25): velocity is 1 0 0 in a.vtu cell 0 (kept), 1 0 0.25 in b.vtu cell 0

      """
    var a = upper(), b = upper()
    b.mesh.cells[0] = [1, 2, 0, 3]
    a.mesh.cell_fields = flow(100.0, 0.0)
    b.mesh.cell_fields = flow(100.5, 0.25)
    expect run_on(["a.vtu", "b.vtu"], [a, b], "--field-tolerance pressure=0.5")
      == CommandResult { exit_code: 1, stdout }
  })
}
