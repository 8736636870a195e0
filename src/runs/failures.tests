// Input that's refused, and output that can't be written.
import server/scenarios {
  CommandResult, check_all_or_nothing, main_host, read_file, run_command, write_file,
}
import ../main { index_of, refused, text_of, with_tool }
import ../piece { Piece }
import ../samples { document, upper }

test "bad input is refused by name, and nothing is written" with scenarios {
  with_tool(() => {
    before = text_of("b.vtu")
    write_file("cut.vtu", "<VTKFile>")
    write_file("halo.vtu", document(Piece { ..upper(), is_borrowed_cell: [true] }))
    expect run_command("a.vtu x -o out") == refused("x: no such file or folder")
    expect run_command("a.vtu cut.vtu -o out")
      == refused("cut.vtu: it isn't well-formed XML: no element found: line 1, column 9")
    write_file(
      "flat.vtu",
      before.replace(`"Points" NumberOfComponents="3"`, `"Points" NumberOfComponents="2"`),
    )
    expect run_command("a.vtu flat.vtu -o out")
      == refused("flat.vtu: the array Points should have 3 components, but declares 2")
    expect run_command("halo.vtu -o out") == refused("no piece owns any cells")
    expect run_command("a.vtu -o out --field p") == refused("there's no field named p")
    expect run_command("a.vtu -o out --ghost-field g") == refused("a.vtu: it has no array named g")
    expect run_command("a.vtu b.vtu -o ./b.vtu") == refused("b.vtu is both a piece and the output")
    expect run_command("a.vtu -o out --distance -1").stderr.contains("can't be negative")
    expect run_command("-o out").exit_code == 2
    expect read_file("out") is none and text_of("b.vtu") == before
  })
}

test "a mesh that can't be saved exits with 3" with scenarios {
  with_tool(() => {
    expect run_command("a.vtu b.vtu -o nowhere/all.vtu")
      == CommandResult { exit_code: 3, stderr: "stitch: nowhere/all.vtu: no such file or folder\n" }

    write_file("a.vtu", document(upper()))
    stderr = "stitch: nowhere/whole.vtu: no such file or folder\n"
    expect run_command("a.vtu -o nowhere/whole.vtu") == CommandResult { exit_code: 3, stderr }
  })
}

test "a bad path exits with 2 as a piece, and with 3 as the output" with scenarios {
  with_tool(() => {
    main_host().edit_disk(disk => { disk.denied = ["private"] })
    path = each("nowhere/all.vtu", "b.vtu/all.vtu", ".", "private", "x".repeat(300))
    expect run_command("a.vtu {path} -o all.vtu").exit_code == 2
    expect run_command("a.vtu -o {path}").exit_code == 3
  })
}

test "whatever fails, the output is the old file or the new one" with scenarios {
  with_tool(() => {
    write_file("all.vtu", "an earlier mesh")
    check_all_or_nothing("a.vtu b.vtu -o all.vtu")
  })
}

test "whatever fails, the file beside an index is the old one or the new one" with scenarios {
  with_tool(() => {
    write_file("step.pvtu", index_of(["a.vtu", "b.vtu"]))
    write_file("step.vtu", "an earlier mesh")
    check_all_or_nothing("step.pvtu")
  })
}
