// The options that set limits and name fields.
import server/scenarios { run_command, write_file }
import ../main { mesh_in, refused, text_of, with_tool }
import ../samples { block, document, lower, upper }

test "the tolerance can be set for all fields, or for one" with scenarios {
  with_tool(() => {
    var drifted = lower()
    drifted.mesh.point_fields[0].components[0][0] = 0.01
    write_file("c.vtu", document(upper()))
    write_file("d.vtu", document(drifted))
    command = "c.vtu d.vtu -o all.vtu"
    expect run_command(command).stdout.contains("Problems: 1 disagreeing point.")
    expect run_command("{command} --tolerance 0.01").exit_code == 0
    expect run_command("{command} --field-tolerance velocity=0.01").exit_code == 0
    expect run_command("{command} --tolerance 1 --field-tolerance velocity=0.009").exit_code == 1
    expect run_command("{command} --field-tolerance pressure=1").exit_code == 1
    expect run_command("{command} --field-tolerance U=1") == refused("there's no field named U")
    expect run_command("{command} --field-tolerance velocity={each("-1", "nan", "inf")}").exit_code
      == 2
  })
}

test "the usual tolerance is a millionth" with scenarios {
  with_tool(() => {
    write_file("c.vtu", document(upper()))
    for (drift, exit_code) in [(1e-6, 0), (1.01e-6, 1)] {
      var drifted = lower()
      drifted.mesh.point_fields[0].components[2][0] = drift
      write_file("d.vtu", document(drifted))
      expect run_command("c.vtu d.vtu -o all.vtu").exit_code == exit_code
    }
  })
}

test "the distance, the crack width and the ghost field can be set" with scenarios {
  with_tool(() => {
    var sunk = lower()
    for edit point in sunk.mesh.points { point.z -= 0.01 }
    write_file("c.vtu", document(upper()))
    write_file("d.vtu", document(sunk))
    command = "c.vtu d.vtu -o all.vtu --tolerance 1"
    expect run_command(command).stdout.contains("Problems: 1 crack, 1 detached part.")
    expect run_command("{command} --crack-width 0.009").stdout
      .contains("Problems: 1 detached part.")
    expect run_command("{command} --distance 0.011").exit_code == 0

    for name in ["a.vtu", "b.vtu"] {
      write_file(name, text_of(name).replace("vtkGhostType", "halo"))
    }

    expect run_command("a.vtu b.vtu -o all.vtu --ghost-field halo").exit_code == 0
    expect mesh_in("all.vtu").cell_fields == block(2, 1, 1).mesh.cell_fields
  })
}
