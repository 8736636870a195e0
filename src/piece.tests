import ./samples { pieces_in }

const two_cells = """
  <VTKFile type="UnstructuredGrid"><UnstructuredGrid><Piece NumberOfPoints="5" NumberOfCells="2">
  <Points><DataArray type="Float32" NumberOfComponents="3" format="ascii">
    0 0 0  1 0 0  0 1 0  0 0 1  1 1 1.5
  </DataArray></Points>
  <Cells>
    <DataArray type="Int64" Name="connectivity" format="ascii">0 1 2 3 1 2 3 4</DataArray>
    <DataArray type="Int64" Name="offsets" format="ascii">4 8</DataArray>
    <DataArray type="UInt8" Name="types" format="ascii">10 10</DataArray>
  </Cells>
  <PointData><DataArray type="Float64" Name="p" format="ascii">1 2.5 -3e2 inf -nan</DataArray></PointData>
  <CellData>
    <DataArray type="Int32" Name="U" NumberOfComponents="2" format="ascii">5 6 7 0</DataArray>
    <DataArray type="UInt8" Name="vtkGhostType" format="ascii">16 17</DataArray>
  </CellData>
  </Piece></UnstructuredGrid></VTKFile>
  """

fn read(document: Str, options: ReadOptions = ReadOptions {}) -> Piece {
  decode(pieces_in(document)[0], options)
}

fn refusal(before: Str, after: Str) -> Text {
  _ = read(two_cells.replace(before, after)) catch BadGrid(e) { return e.reason }
  "accepted"
}

test "a piece has its points, cells and fields" {
  mesh = read(two_cells).mesh
  expect mesh.points[4] == Point { x: 1.0, y: 1.0, z: 1.5 }
  expect mesh.cells == [[0, 1, 2, 3], [1, 2, 3, 4]]
  expect "{mesh.point_fields[0].components}" == "[[1, 2.5, -300, Infinity, NaN]]"
  expect mesh.cell_fields
    == [Field { name: "U", number_type: :int32, components: [[5.0, 7.0], [6.0, 0.0]] }]
}

test "each way of marking borrowed cells" {
  expect read(two_cells).is_borrowed_cell == [false, true]
  expect read(
    two_cells.replace("GhostType", "GhostLevels").replace("16 17", "2 0")
  ).is_borrowed_cell == [true, false]

  custom = two_cells.replace("vtkGhostType", "halo").replace("16 17", "0 2")
  expect read(custom).is_borrowed_cell == [false, false]
  marked = read(custom, ReadOptions { ghost_field: "halo" })
  expect marked.is_borrowed_cell == [false, true] and marked.mesh.cell_fields.size == 1
  expect read(two_cells, ReadOptions { ghost_field: "halo" }) fails BadGrid {
    reason: "it has no array named halo",
  }
}

test "a field that's left out isn't read" {
  mesh = read(two_cells.replace("Int32", "String"), ReadOptions { fields: ["p"] }).mesh
  expect mesh.point_fields.size == 1 and mesh.cell_fields.is_empty()
}

test "every field that's named is kept, and no ghost field is" {
  mesh = read(two_cells, ReadOptions { fields: ["p", "U", "vtkGhostType"] }).mesh
  expect (mesh.point_fields + mesh.cell_fields).map(field => field.name) == ["p", "U"]
  expect read(two_cells.replace("GhostType", "GhostLevels")).mesh.cell_fields.size == 1
}

test "points can be marked as borrowed too" {
  marks = `<DataArray type="UInt8" Name="vtkGhostType" format="ascii">0 1 2 3 0</DataArray>`
  marked = read(two_cells.replace("</PointData>", "{marks}</PointData>"))
  expect marked.is_borrowed_point == [false, true, false, true, false]
  expect marked.mesh.point_fields.size == 1
}

test "an empty piece needs no arrays" {
  document = `<VTKFile type="UnstructuredGrid"><UnstructuredGrid>`
    + `<Piece NumberOfPoints="0" NumberOfCells="0"/></UnstructuredGrid></VTKFile>`
  expect read(document).mesh == Mesh {}
  expect read(document, ReadOptions { id_field: "id" }).mesh == Mesh {}
}

test "an empty piece's fields take no room, however wide they say they are" {
  cells = ["types", "offsets", "connectivity"]
    .map(name => "<DataArray Name=\"{name}\" format=\"ascii\"/>")
    .join("")
  document = `<VTKFile type="UnstructuredGrid"><UnstructuredGrid>`
    + `<Piece NumberOfPoints="0" NumberOfCells="0"><Points><DataArray format="ascii"/></Points>`
    + "<Cells>{cells}<DataArray>0</DataArray></Cells><CellData>"
    + `<DataArray Name="U" type="Float32" NumberOfComponents="1000000" format="ascii"/>`
    + "</CellData></Piece></UnstructuredGrid></VTKFile>"
  expect read(document).mesh.cell_fields.sum(field => field.components.size) == 0
}

test "a piece that doesn't add up is refused" {
  expect refusal(`Cells="2"`, `Cells="-2"`) == "NumberOfCells isn't a count"
  expect refusal(`Cells="2"`, `Cells="0"`) == "the array types should have 0 numbers, but has 2"
  expect refusal(`Points="5"`, `Points="4294967296"`) == "NumberOfPoints is over 4294967295"
  expect refusal(`Points="5"`, `Points="4000000000"`)
    == "an unnamed array should have 12000000000 numbers, but has 15"
  expect refusal("10 10", "10 12") == "cell 1 isn't a four-cornered solid: its VTK type is 12"
  expect refusal(">4 8<", ">3 8<") == "the offsets don't give cell 0 four corners"
  expect refusal("2 3 4<", "2 3 5<") == "cell 1 uses point 5, which doesn't exist"
  expect refusal(">0 1 2 3", ">-1 1 2 3") == "cell 0 uses point -1, which doesn't exist"
  expect refusal("1.5", "nan") == "an unnamed array can't hold nan"
  expect refusal("1.5", "-1e51") == "point 4 has a coordinate beyond 1e+50"
  expect refusal("2.5", "2,5") == "the array p can't hold 2,5"
  expect refusal("7 0", "7 0.5") == "the array U can't hold 0.5"
  expect refusal("7 0", "7 9007199254740993")
    == "the array U holds 9007199254740993, which is too large to keep exactly"
  expect refusal(`Components="2"`, `Components="0"`) == "the array U has no components"
  expect refusal("Int32", "String").starts_with("the array U isn't numeric")
  expect refusal("ascii", "binary") == "the array types isn't plain text, so save it as ASCII"
  expect refusal("</Points>", "<DataArray/></Points>") == "Points has to hold one array"
  expect refusal("offsets", "ends") == "it has no array named offsets"
  expect refusal("vtkGhostType", "U") == "it has two arrays named U"
}

// Whether the field U is accepted with this type and this last value.
fn is_accepted(type_name: Str, value: Str) -> Bool {
  _ = read(two_cells.replace("Int32", type_name).replace("7 0<", "7 {value}<")) catch _ {
    return false
  }

  true
}

test "an integer has to fit the type that its array declares" {
  bits = each(8, 16, 32)
  (name, low, high) = each(
    ("UInt{bits}", 0, (1 << bits) - 1),
    ("Int{bits}", -(1 << (bits - 1)), (1 << (bits - 1)) - 1),
  )
  expect is_accepted(name, "{low}") and not is_accepted(name, "{low - 1}")
  expect is_accepted(name, "{high}") and not is_accepted(name, "{high + 1}")
}

test "a long integer or a float has to fit the type that its array declares" {
  expect is_accepted("Int64", "-9007199254740992") and is_accepted("UInt64", "9007199254740992")
  expect not is_accepted("UInt64", "-1")
  for sign in ["", "-"] {
    expect is_accepted("Float32", "{sign}3.4028235e38") and is_accepted("Float32", "{sign}inf")
    expect not is_accepted("Float32", "{sign}3.4028236e38")
    expect is_accepted("Float64", "{sign}1.7976931348623157e308")
    expect not is_accepted("Float64", "{sign}1.8e308")
  }
}

test "the points, the cells and the ghost marks have to be what they declare" {
  expect refusal(`Components="3"`, `Components="2"`)
    == "an unnamed array should have 3 components, but declares 2"
  expect refusal("1.5", "1e39")
    == "an unnamed array holds 1e+39, which doesn't fit its type, Float32"
  expect refusal("Float32", "Int8") == "an unnamed array can't hold 1.5"
  expect refusal("Float32", "String") == "an unnamed array isn't numeric"
  expect refusal("16 17", "16 300")
    == "the array vtkGhostType holds 300, which doesn't fit its type, UInt8"
  for name in ["connectivity", "offsets", "types", "vtkGhostType"] {
    expect refusal("{name}\"", "{name}\" NumberOfComponents=\"2\"")
      == "the array {name} should have 1 component, but declares 2"
  }
}

test "the points, the cells and the ghost marks may leave their type and their width unsaid" {
  for attribute in [`type="Float32"`, `NumberOfComponents="3"`, `type="Int64"`, `type="UInt8"`] {
    expect refusal(attribute, "") == "accepted"
  }
}

test "a second list of corners or of ghost marks isn't passed over" {
  expect refusal("</Cells>", `<DataArray Name="connectivity"/></Cells>`)
    == "it has two arrays named connectivity"
  expect refusal(`"U"`, `"vtkGhostType"`) == "it has two arrays named vtkGhostType"
}

test "a damaged piece is read or refused, and never panics" (position: u16, new_byte: u8?) {
  var document = copy two_cells.bytes
  index = Int(position) % document.size
  if new_byte is some(byte) { document[index] = byte } else { _ = document.remove(index) }
  raw_pieces = pieces_in(document) catch _ { return }
  mesh = decode(raw_pieces[0], ReadOptions {}).mesh catch _ { return }
  expect mesh.cells.size == 2 and mesh.points.size == 5
  expect mesh.cells.all(cell => cell.all(corner => corner < 5))
}

const id_array =
  `<DataArray type="Int64" Name="id" format="ascii">7 0 9007199254740992 7 3</DataArray>`

fn with_ids(arrays: Str) -> Text { two_cells.replace("</PointData>", "{arrays}</PointData>") }

test "ids are a field like any other, and are read even if it's left out" {
  expect read(with_ids(id_array)).point_ids.is_empty()

  kept = read(with_ids(id_array), ReadOptions { id_field: "id" })
  expect kept.point_ids == [7, 0, 1 << 53, 7, 3]
  expect kept.mesh.point_fields.map(field => field.name) == ["p", "id"]

  left_out = read(with_ids(id_array), ReadOptions { id_field: "id", fields: ["U"] })
  expect left_out.point_ids == kept.point_ids and left_out.mesh.point_fields.is_empty()
}

test "ids have to be there, and be one integer each that isn't negative" {
  not_integer = "the array id should hold ids, but isn't of an integer type"
  (arrays, reason) = each(
    ("", "it lacks the point field id, which should hold its ids"),
    (id_array.repeat(2), "it has two arrays named id"),
    (id_array.replace("Int64", "Float64"), not_integer),
    (id_array.replace("Int64", "String"), not_integer),
    (id_array.replace(`type="Int64"`, ""), not_integer),
    (
      id_array.replace("format", `NumberOfComponents="2" format`),
      "the array id should have 1 component, but declares 2",
    ),
    (id_array.replace(" 3<", " -3<"), "the array id holds a negative id, -3"),
    (id_array.replace(" 3<", "<"), "the array id should have 5 numbers, but has 4"),
    (
      id_array.replace("740992", "740993"),
      "the array id holds 9007199254740993, which is too large to keep exactly",
    ),
  )

  options = ReadOptions { id_field: "id", fields: if each(false, true) { ["p"] } else { [] } }
  _ = read(with_ids(arrays), options) catch BadGrid(e) {
    expect e.reason == reason
    return
  }

  panic("it was accepted")
}

test "a cell field can't be the ids" {
  expect read(two_cells, ReadOptions { id_field: "vtkGhostType" }) fails BadGrid { .. }
}
