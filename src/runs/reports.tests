// The report and the saved mesh of a plain run.
import server/scenarios { CommandResult, run_command, write_file }
import ../main { mesh_in, text_of, with_tool }
import ../samples { block, document, pieces_in, spelled_piece, upper }

test "two halves make the whole" with scenarios {
  with_tool(() => {
    stdout = """
      Stitched 2 pieces into 12 cells and 12 points.
      No problems.

      piece  cells kept  borrowed  repeated
      a.vtu           6         6         0
      b.vtu           6         6         0

      seam          faces  area  points  gap closed  borrowed  problems
      a.vtu  b.vtu      2     1       4           0        12  none

      """
    expect run_command("a.vtu b.vtu -o all.vtu") == CommandResult { stdout }
    mesh = mesh_in("all.vtu")
    expect mesh.points.size == 12
    expect mesh.cell_fields == block(2, 1, 1).mesh.cell_fields

    expect run_command("a.vtu b.vtu -o all.vtu --field pressure").exit_code == 0
    expect mesh_in("all.vtu").point_fields.is_empty()
  })
}

test "a mesh with a problem is still saved, and exits with 1" with scenarios {
  with_tool(() => {
    write_file("c.vtu", document(upper()))
    write_file("d.vtu", document(upper()))
    stdout = """
      Stitched 2 pieces into 1 cell and 4 points.
      Problems: 1 repeated cell.

      piece  cells kept  borrowed  repeated
      c.vtu           1         0         0
      d.vtu           0         0         1

      seam          faces  area  points  gap closed  borrowed  problems
      c.vtu  d.vtu      0     0       4           0         0  1 repeated cell

      repeated cell at (0.25, 0.25, 0.25): d.vtu cell 0 is also owned as c.vtu cell 0, which is kept

      """
    expect run_command("c.vtu d.vtu -o all.vtu") == CommandResult { exit_code: 1, stdout }
    expect mesh_in("all.vtu").cells.size == 1
  })
}

test "a stitched mesh can be a piece, and gets new marks" with scenarios {
  with_tool(() => {
    expect run_command("a.vtu -o half.vtu").stdout.contains("Problems: 6 missing cells.")
    expect run_command("half.vtu b.vtu -o all.vtu").exit_code == 0
    expect pieces_in(text_of("all.vtu"))[0].cell_data.map(array => array.name)
      == ["pressure", "stitch_piece", "stitch_index", "stitch_problems"]
  })
}

test "one file can hold several pieces" with scenarios {
  with_tool(() => {
    first = text_of("a.vtu").cut_text("</UnstructuredGrid>").0
    second = text_of("b.vtu").cut_text("<UnstructuredGrid>").1 else panic("it's a grid")
    write_file("both.vtu", first + second)
    expect run_command("both.vtu -o all.vtu").exit_code == 0
    expect mesh_in("all.vtu").cells.size == 12

    write_file("both.vtu", first + second.replace("pressure", "p"))
    expect run_command("both.vtu -o all.vtu").stderr.starts_with("stitch: both.vtu#1: it lacks")
  })
}

test "a file's pieces are numbered, even an empty one, and each has the ghost field read"
    with scenarios {
  with_tool(() => {
    stdout = """
      Stitched 3 pieces into 2 cells and 5 points.
      No problems.

      piece      cells kept  borrowed  repeated
      all.vtu#0           1         1         0
      all.vtu#1           0         0         0
      all.vtu#2           1         1         0

      seam                  faces  area  points  gap closed  borrowed  problems
      all.vtu#0  all.vtu#2      1   0.5       3           0         2  none

      """
    whole = spelled_piece("0 0 0  1 0 0  0 1 0  0 0 1  0 0 -1", "0 1 2 3  0 2 1 4")
    file = document(whole).utf8_lossy().replace("vtkGhostType", "halo")
    first = file.replace("\n0\n0\n", "\n0\n2\n").cut_text("</UnstructuredGrid>").0
    last = file.replace("\n0\n0\n", "\n2\n0\n").cut_text("<UnstructuredGrid>").1
      else panic("it's a grid")
    write_file("all.vtu", first + `<Piece NumberOfPoints="0" NumberOfCells="0"/>` + last)
    expect run_command("all.vtu -o whole.vtu --ghost-field halo") == CommandResult { stdout }
  })
}
