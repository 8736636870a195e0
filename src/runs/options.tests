// The options that set limits and name fields.
import server/scenarios { CommandResult, run_command, write_file }
import ../main { mesh_in, refused, run_on, text_of, upper_and_lower, with_tool }
import ../samples { block, document, lower, upper }

test "the tolerance can be set for all fields, or for one" with scenarios {
  with_tool(() => {
    var drifted = lower()
    drifted.mesh.point_fields[0].components[0][0] = 0.01
    write_file("c.vtu", document(upper()))
    write_file("d.vtu", document(drifted))
    command = "c.vtu d.vtu -o all.vtu"
    expect run_command(command).stdout.contains("Problems: 1 disagreeing point.")
    expect run_command("{command} --tolerance 0.01").exit_code == 0
    expect run_command("{command} --field-tolerance velocity=0.01").exit_code == 0
    expect run_command("{command} --tolerance 1 --field-tolerance velocity=0.009").exit_code == 1
    expect run_command("{command} --field-tolerance pressure=1").exit_code == 1
    expect run_command("{command} --field-tolerance U=1") == refused("there's no field named U")
    expect run_command("{command} --field-tolerance velocity={each("-1", "nan", "inf")}").exit_code
      == 2
  })
}

test "the usual tolerance is a millionth" with scenarios {
  with_tool(() => {
    write_file("c.vtu", document(upper()))
    for (drift, exit_code) in [(1e-6, 0), (1.01e-6, 1)] {
      var drifted = lower()
      drifted.mesh.point_fields[0].components[2][0] = drift
      write_file("d.vtu", document(drifted))
      expect run_command("c.vtu d.vtu -o all.vtu").exit_code == exit_code
    }
  })
}

test "the distance, the crack width and the ghost field can be set" with scenarios {
  with_tool(() => {
    var sunk = lower()
    for edit point in sunk.mesh.points { point.z -= 0.01 }
    write_file("c.vtu", document(upper()))
    write_file("d.vtu", document(sunk))
    command = "c.vtu d.vtu -o all.vtu --tolerance 1"
    expect run_command(command).stdout.contains("Problems: 1 crack, 1 detached part.")
    expect run_command("{command} --crack-width 0.009").stdout
      .contains("Problems: 1 detached part.")
    expect run_command("{command} --distance 0.011").exit_code == 0

    for name in ["a.vtu", "b.vtu"] {
      write_file(name, text_of(name).replace("vtkGhostType", "halo"))
    }

    expect run_command("a.vtu b.vtu -o all.vtu --ghost-field halo").exit_code == 0
    expect mesh_in("all.vtu").cell_fields == block(2, 1, 1).mesh.cell_fields
  })
}

test "--crack-width makes a crack of a gap that is half as wide as its cells" with scenarios {
  with_tool(() => {
    stdout = """
      Stitched 2 pieces into 2 cells and 8 points.
      Problems: 1 crack, 1 detached part.

      piece      cells kept  borrowed  repeated
      upper.vtu           1         0         0
      lower.vtu           1         0         0

      seam                  faces  area  points  gap closed  borrowed  problems
      upper.vtu  lower.vtu      0     0       0           0         0  1 crack

      crack at (0.333333333, 0.333333333, 0): upper.vtu cell 0 and lower.vtu cell 0 are 0.5 apart, and it has 2 open faces from (0, 0, -0.5) to (1, 1, 0)
      detached part at (0.25, 0.25, -0.75): lower.vtu cell 0 is in a part of 1 cell that shares no face with the rest

      """
    var sunk = lower()
    for edit point in sunk.mesh.points { point.z -= 0.5 }
    expect run_on(upper_and_lower, [upper(), sunk], "--crack-width 0.6")
      == CommandResult { exit_code: 1, stdout }
  })
}
