// Runs on an index of pieces, with -o and without.
import server/scenarios { CommandResult, main_host, read_file, run_command, write_file }
import ../main { by_ids, index_of, refused, text_of, with_tool }
import ../piece { Piece }
import ../samples { document, scalar, spelled_piece, upper, with_borrowed, with_ids }

// A piece that owns the first of these cells, and borrows the rest.
fn owning_first(coordinates: Str, corners: Str, pressures: [F64]) -> Piece {
  var piece = with_borrowed(spelled_piece(coordinates, corners), 1)
  piece.mesh.point_fields = [scalar("pressure", pressures)]
  piece.mesh.cell_fields = []
  piece
}

fn write_cell(path: Str, coordinates: Str, corners: Str, ids: [Size]) {
  cell = owning_first(coordinates, corners, ids.map(id => 100.0 + F64(id)))
  write_file(path, document(with_ids(cell, ids)))
}

test "an index stands for its files, in its order, and for no stale one" with scenarios {
  with_tool(() => {
    stdout = """
      Stitched 2 pieces into 2 cells and 5 points.
      Problems: 1 disagreeing point.

      piece        cells kept  borrowed  repeated
      step_2.vtu            1         1         0
      step_10.vtu           1         1         0

      seam                     faces  area  points  gap closed  borrowed  problems
      step_2.vtu  step_10.vtu      1   0.5       3           0         2  1 disagreeing point

      disagreeing point at (1, 0, 0): pressure is 101.5 in step_2.vtu point 1 (kept), 101 in step_10.vtu point 1

      """
    points = "0 0 0  1 0 0  0 1 0  0 0 1  0 0 -1"
    below = owning_first(points, "0 2 1 4  0 1 2 3", [100.0, 101.5, 102.0, 103.0, 104.0])
    above = owning_first(points, "0 1 2 3  0 2 1 4", [100.0, 101.0, 102.0, 103.0, 104.0])
    write_file("step_2.vtu", document(below))
    write_file("step_10.vtu", document(above))
    write_file("step_3.vtu", "stale\n")
    write_file("step.pvtu", index_of(["step_2.vtu", "step_10.vtu"]))
    expect run_command("step.pvtu -o whole.vtu") == CommandResult { exit_code: 1, stdout }
  })
}

test "indexes go among pieces, whatever they're called" with scenarios {
  with_tool(() => {
    stdout = """
      Stitched 3 pieces into 3 cells and 6 points.
      No problems.

      piece           cells kept  borrowed  repeated
      c.vtu                    1         0         0
      ./run/../a.vtu           1         0         0
      b.vtu                    1         0         0

      seam                            faces   area  points  gap closed  borrowed  problems
      c.vtu           ./run/../a.vtu      1  0.866       3           0         0  none
      c.vtu           b.vtu               0      0       2           0         0  none
      ./run/../a.vtu  b.vtu               1    0.5       3           0         0  none

      """
    write_cell("a.vtu", "0 0 0  1 0 0  0 1 0  0 0 1", "0 1 2 3", [0, 1, 2, 3])
    write_cell("b.vtu", "0 0 0  1 0 0  0 1 0  0 0 -1", "0 2 1 3", [0, 1, 2, 4])
    write_cell("c.vtu", "1 0 0  0 1 0  0 0 1  1 1 1", "0 1 2 3", [1, 2, 3, 5])
    write_file("run/list.xml", index_of(["../a.vtu"]))
    write_file("more.pvtu", index_of(["b.vtu"]))
    expect run_command("c.vtu ./run/list.xml more.pvtu -o whole.vtu {by_ids}")
      == CommandResult { stdout }
  })
}

test "an index gives the report and the mesh that naming its files does" with scenarios {
  with_tool(() => {
    first = text_of("a.vtu").cut_text("</UnstructuredGrid>").0
    second = text_of("b.vtu").cut_text("<UnstructuredGrid>").1 else panic("it's a grid")
    write_file("run/both.pvtu", first + second)
    write_file("/data/b.vtu", text_of("b.vtu"))
    write_file("run/bad.vtu", text_of("b.vtu").replace("pressure", "p"))

    files = [
      ("../a.vtu", "run/../a.vtu"),
      ("./both.pvtu", "run/./both.pvtu"),
      ("/data/b.vtu", "/data/b.vtu"),
      ("bad.vtu", "run/bad.vtu"),
    ]
    (one, other) = (each(files), each(files))
    write_file("run/step.vtu", index_of([one.0, other.0]))
    options = each("", "--field velocity")
    by_name = run_command("{one.1} {other.1} -o named.vtu {options}")
    expect options == "" or by_name.exit_code < 2
    expect run_command("run/step.vtu -o listed.vtu {options}") == by_name
    expect read_file("listed.vtu") == read_file("named.vtu")
  })
}

test "a bad index is refused by its name, and a bad listed file by its own" with scenarios {
  with_tool(() => {
    write_file("run/cut.vtu", "<VTKFile>")
    write_file("run/inner.pvtu", index_of(["../b.vtu"]))
    write_file("run/empty.vtu", index_of([]))
    no_source = "run/step.pvtu: the Source of its piece 1 is missing or empty"
    for (listing, message) in [
      (index_of([]), "run/step.pvtu: it lists no pieces"),
      (index_of(["../a.vtu", ""]), no_source),
      (index_of(["../a.vtu", ""]).replace(` Source=""`, ""), no_source),
      (
        index_of(["../a.vtu", "inner.pvtu"]),
        "run/step.pvtu: it lists run/inner.pvtu, which is another index",
      ),
      (index_of(["empty.vtu"]), "run/step.pvtu: it lists run/empty.vtu, which is another index"),
      (index_of(["step.pvtu"]), "run/step.pvtu: it lists run/step.pvtu, which is another index"),
      (index_of(["../a.vtu", "lost.vtu"]), "run/lost.vtu: no such file or folder"),
      (index_of(["./lost.vtu", "../a.vtu"]), "run/./lost.vtu: no such file or folder"),
      (index_of(["."]), "run/.: it's a folder"),
      (
        index_of(["cut.vtu"]),
        "run/cut.vtu: it isn't well-formed XML: no element found: line 1, column 9",
      ),
    ] {
      write_file("run/step.pvtu", listing)
      expect run_command("a.vtu run/step.pvtu -o out") == refused(message)
      expect read_file("out") is none
    }
  })
}

test "neither an index nor a file that it lists can be the output" with scenarios {
  with_tool(() => {
    write_file("run/step.pvtu", index_of(["../a.vtu", "../b.vtu"]))
    (out, name) = each(("run/step.pvtu", "run/step.pvtu"), ("b.vtu", "run/../b.vtu"))
    before = text_of(out)
    expect run_command("run/step.pvtu -o {out}") == refused("{name} is both a piece and the output")
    expect text_of(out) == before
  })
}

test "without -o, the mesh replaces the file beside its index" with scenarios {
  with_tool(() => {
    stdout = """
      Stitched 3 pieces into 3 cells and 6 points.
      No problems.

      piece            cells kept  borrowed  repeated
      run/parts/0.vtu           1         2         0
      run/parts/1.vtu           1         2         0
      run/parts/2.vtu           1         2         0

      seam                              faces   area  points  gap closed  borrowed  problems
      run/parts/0.vtu  run/parts/1.vtu      1    0.5       3           0         2  none
      run/parts/0.vtu  run/parts/2.vtu      1  0.866       3           0         2  none
      run/parts/1.vtu  run/parts/2.vtu      0      0       2           0         2  none

      """
    points = "0 0 0  1 0 0  0 1 0  0 0 1  0 0 -1  1 1 1"
    pressures = [100.0, 101.0, 102.0, 103.0, 104.0, 105.0]
    for n, corners in [
      "0 1 2 3  0 2 1 4  1 2 3 5",
      "0 2 1 4  0 1 2 3  1 2 3 5",
      "1 2 3 5  0 1 2 3  0 2 1 4",
    ] {
      write_file("run/parts/{n}.vtu", document(owning_first(points, corners, pressures)))
    }

    write_file("run/step.pvtu", index_of(["parts/0.vtu", "parts/1.vtu", "parts/2.vtu"]))
    write_file("run/step.vtu", document(upper()))
    expect run_command("run/step.pvtu") == CommandResult { stdout }

    again = """
      Stitched 1 piece into 3 cells and 6 points.
      No problems.

      piece         cells kept  borrowed  repeated
      run/step.vtu           3         0         0

      """
    expect run_command("run/step.vtu -o again.vtu") == CommandResult { stdout: again }
  })
}

test "with -o, nothing is saved beside the index" with scenarios {
  with_tool(() => {
    write_file("step.pvtu", index_of(["a.vtu", "b.vtu"]))
    expect run_command("step.pvtu -o all.vtu").exit_code == 0
    expect read_file("step.vtu") is none
    expect run_command("step.pvtu").exit_code == 0
    expect text_of("step.vtu") == text_of("all.vtu")
  })
}

test "any other run needs -o" with scenarios {
  with_tool(() => {
    for name in ["step.pvtu", "step.xml"] { write_file(name, index_of(["a.vtu"])) }
    write_file("piece.pvtu", text_of("a.vtu"))
    for files in [
      "a.vtu",
      "lost.vtu",
      "step.xml",
      "piece.pvtu",
      "step.pvtu b.vtu",
      "step.pvtu step.pvtu",
    ] {
      expect run_command(files) == refused("--out is needed (see --help)")
    }

    expect read_file("step.vtu") is none and read_file("piece.vtu") is none
  })
}

test "a refused run leaves the file beside its index as it was" with scenarios {
  with_tool(() => {
    write_file("run/step.vtu", text_of("b.vtu"))
    expect run_command("run/step.pvtu") == refused("run/step.pvtu: no such file or folder")
    write_file("run/step.pvtu", index_of(["../a.vtu", "lost.vtu"]))
    expect run_command("run/step.pvtu") == refused("run/lost.vtu: no such file or folder")

    // A solver that ran on one processor may well give its only piece this name.
    write_file("run/step.pvtu", index_of(["step.vtu"]))
    expect run_command("run/step.pvtu") == refused("run/step.vtu is both a piece and the output")
    expect text_of("run/step.vtu") == text_of("b.vtu")
  })
}

test "without -o, a bad path exits with 2 for the index, and with 3 for the mesh" with scenarios {
  with_tool(() => {
    write_file("step.pvtu", index_of(["a.vtu", "b.vtu"]))
    main_host().edit_disk(disk => { disk.denied = ["private", "step.vtu"] })
    expect run_command("{each("nowhere", "b.vtu", "private", "x".repeat(300))}/step.pvtu").exit_code
      == 2
    expect run_command("step.pvtu").exit_code == 3
  })
}
