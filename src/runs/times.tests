// Files that have a time.
import random
import server/scenarios { read_file, run_command, write_file }
import ../main { by_ids, index_of, refused, text_of, with_tool }
import ../samples { block, cut, document, numbered, upper }

fn time_array(number: Str, number_type: Str = "Float64") -> Text {
  "<DataArray type=\"{number_type}\" Name=\"TimeValue\" NumberOfTuples=\"1\" format=\"ascii\">"
    + "{number}</DataArray>"
}

fn with_field_data(file: [u8], arrays: Str) -> Text {
  file.utf8_lossy()
    .replace("UnstructuredGrid>\n<Piece", "UnstructuredGrid><FieldData>{arrays}</FieldData><Piece")
}

// Each row is one time, in several spellings and types.
const spelled_times: List<List<(Text, Text)>> = [
  [("0", "Int8"), ("-0.0", "Float64"), ("0e5", "Float32")],
  [("0.1", "Float32"), ("1e-1", "Float64"), ("0.10000000000000001", "Float64")],
  [("0.100000001", "Float32"), ("1.00000001E-1", "Float64")],
  [("2", "UInt64"), ("2.0", "Float32"), ("+2", "Int32")],
  [("-2", "Int64"), ("-.2e1", "Float64")],
]

test "a file that's left from the step before is refused" with scenarios {
  with_tool(() => {
    write_file("run/fresh.vtu", with_field_data(text_of("a.vtu"), time_array("2")))
    write_file("run/stale.vtu", with_field_data(text_of("b.vtu"), time_array("1")))
    write_file("run/step.pvtu", index_of(["fresh.vtu", "stale.vtu"]))
    expect run_command("run/step.pvtu")
      == refused("run/stale.vtu: its TimeValue is 1, but that of run/fresh.vtu is 2")
    expect read_file("run/step.vtu") is none
  })
}

test "the saved mesh keeps the time, so it can't be joined to a later piece" with scenarios {
  with_tool(() => {
    cubes = cut(numbered(block(4, 1, 1)), 4, false, cell => cell / 6).map(cube => document(cube))
    cycle = `<DataArray type="Int32" Name="Cycle" format="binary">x</DataArray>`
    write_file("a.vtu", with_field_data(cubes[0], cycle))
    write_file("b.vtu", with_field_data(cubes[1], cycle + time_array("0.1", "Float32")))
    write_file("c.vtu", with_field_data(cubes[2], time_array("1e-1")))
    write_file("late.vtu", with_field_data(cubes[3], time_array("0.2")))
    expect run_command("a.vtu b.vtu c.vtu -o abc.vtu {by_ids}").exit_code == 0
    expect text_of("abc.vtu").contains("""
      <UnstructuredGrid>
      <FieldData>
      <DataArray type="Float64" Name="TimeValue" NumberOfTuples="1" format="ascii">
      0.1
      </DataArray>
      </FieldData>
      <Piece
      """)
    expect run_command("abc.vtu late.vtu -o whole.vtu")
      == refused("late.vtu: its TimeValue is 0.2, but that of abc.vtu is 0.1")
  })
}

test "a time that isn't one finite number in ASCII is refused by its file's name" with scenarios {
  with_tool(() => {
    one = time_array("1")
    for (arrays, reason) in [
      (time_array("1 2"), "the array TimeValue should have 1 number, but has 2"),
      (time_array(""), "the array TimeValue should have 1 number, but has 0"),
      (time_array("nan"), "the array TimeValue can't hold nan"),
      (time_array("-inf"), "the array TimeValue can't hold -inf"),
      (time_array("1e999"), "the array TimeValue can't hold 1e999"),
      (time_array("noon"), "the array TimeValue can't hold noon"),
      (time_array("1.5", "Int32"), "the array TimeValue can't hold 1.5"),
      (
        time_array("256", "UInt8"),
        "the array TimeValue holds 256, which doesn't fit its type, UInt8",
      ),
      (
        time_array("9007199254740993", "Int64"),
        "the array TimeValue holds 9007199254740993, which is too large to keep exactly",
      ),
      (
        time_array("0", "String").replace("DataArray", "Array"),
        "the array TimeValue isn't numeric",
      ),
      (one.replace("ascii", "binary"), "the array TimeValue isn't plain text, so save it as ASCII"),
      (
        one.replace("NumberOfTuples=\"1", "NumberOfComponents=\"2"),
        "the array TimeValue should have 1 component, but declares 2",
      ),
      (one + one, "it has two arrays named TimeValue"),
    ] {
      write_file("odd.vtu", with_field_data(text_of("b.vtu"), arrays))
      expect run_command("a.vtu odd.vtu -o whole.vtu") == refused("odd.vtu: {reason}")
      expect read_file("whole.vtu") is none
    }
  })
}

// A file has one cube, or that and an empty piece, or no cells. It's named, or listed by an index
// that has a time of its own.
test "files are joined just if their times agree, and the mesh has that time" (seed: u16)
    with scenarios {
  with_tool(() => {
    var rng = random.new(seed), timed = List<(Text, Size, Text)>(), arguments = ""
    count = 1 + rng.below(4)
    usual = rng.below(spelled_times.size)
    no_cells = `<Piece NumberOfPoints="0" NumberOfCells="0"/></UnstructuredGrid>`
    for n, cube in cut(block(count, 1, 1), count, false, cell => cell / 6) {
      name = "{n}.vtu"
      whole = document(cube).utf8_lossy()
      var file = match rng.below(if n == 0 { 2 } else { 3 }) {
        0 => whole
        1 => whole.replace("</UnstructuredGrid>", no_cells)
        else => "{whole.cut_text("<Piece").0}{no_cells}</VTKFile>"
      }

      if rng.below(4) > 0 {
        time = if rng.below(3) > 0 { usual } else { rng.below(spelled_times.size) }
        (number, number_type) = spelled_times[time][rng.below(spelled_times[time].size)]
        file = with_field_data(file, time_array(" {number}\n", number_type))
        timed.push((name, time, number))
      }

      write_file(name, file)
      own_time = "<FieldData>{time_array(["7", "7 8"][rng.below(2)])}</FieldData><PPointData>"
      write_file("{n}.pvtu", index_of([name]).replace("<PPointData>", own_time))
      arguments.add(if rng.below(2) == 0 { "{name} " } else { "{n}.pvtu " })
    }

    run = run_command("{arguments}-o all.vtu")
    if timed.first_where(each => each.1 != timed[0].1) is some((name, _, number)) {
      expect run
        == refused("{name}: its TimeValue is {number}, but that of {timed[0].0} is {timed[0].2}")
      expect read_file("all.vtu") is none
    } else {
      expect run.exit_code < 2
      saved = text_of("all.vtu").cut_text(`"TimeValue"`).1.map(rest => rest.lines()[1].to_float())
      expect saved == timed.first().map(first => spelled_times[first.1][0].0.to_float())
    }
  })
}

test "a time that's an integer beyond 2^53 is refused, even in a lone file" with scenarios {
  with_tool(() => {
    clock = time_array("9007199254740993", "Int64")
    write_file("clock.vtu", with_field_data(document(upper()), clock))
    reason = "the array TimeValue holds 9007199254740993, which is too large to keep exactly"
    expect run_command("clock.vtu -o whole.vtu") == refused("clock.vtu: {reason}")
  })
}
