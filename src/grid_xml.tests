// These tests call the real Python.
import ./samples { pieces_in }

fn grid(inside: Str) -> Text {
  `<VTKFile type="UnstructuredGrid"><UnstructuredGrid>` + inside + "</UnstructuredGrid></VTKFile>"
}

fn refusal(document: Str) -> Text {
  _ = GridXml.parse(document) catch e { return e.reason }
  "accepted"
}

test "each piece comes back with its arrays as they were written" {
  pieces = pieces_in(
    grid(
      `<Piece NumberOfPoints="4" NumberOfCells="1"><PointData>`
        + `<DataArray type="Float32" Name="a&amp;b" NumberOfComponents="2" format="ascii">1.50 x`
        + `</DataArray></PointData></Piece><Piece/>`
    )
  )

  expect pieces.map(piece => (piece.point_count, piece.cell_count)) == [("4", "1"), ("", "")]
  expect pieces[0].point_data == [
    RawArray {
      name: "a&b",
      number_type: "Float32",
      components: "2",
      format: "ascii",
      text: "1.50 x",
    },
  ]
}

test "an information key hides no numbers, and adds none" {
  pieces = pieces_in(
    grid(
      "<Piece><Points><DataArray>1 2<InformationKey><Value>9</Value>"
        + "</InformationKey>3</DataArray></Points></Piece>"
    )
  )

  expect pieces[0].points[0].text == "1 2 3"
}

test "an index comes back as its sources, in order and as they were written" {
  index = `<VTKFile type="PUnstructuredGrid"><PUnstructuredGrid>`
    + `<PPointData><PDataArray Name="p" Source="field.vtu"/></PPointData>`
    + `<Piece Source="b.vtu"/><Piece/><Piece Source=" ./a&amp;é.vtu"/><Piece Source="b.vtu"/>`
    + "</PUnstructuredGrid></VTKFile>"
  expect GridXml.parse(index) == :index(["b.vtu", "", " ./a&é.vtu", "b.vtu"])
  expect GridXml.parse(`<VTKFile type="PUnstructuredGrid"/>`) == :index([])
}

test "anything but an unstructured grid or its index is refused" {
  expect refusal(`<VTKFile type="PPolyData"/>`) == "it isn't a VTK unstructured grid"
  expect refusal("") == "it isn't well-formed XML: no element found: line 1, column 0"
  expect refusal("<html/>") == "it isn't a VTK unstructured grid"
  expect refusal(`<VTKFile type="PolyData"/>`) == "it isn't a VTK unstructured grid"
  expect refusal(grid("")) == "it has no Piece element"
  expect refusal("<VTKFile><AppendedData>_<<").contains("save it as ASCII")
  expect refusal(`<?xml version="1.0" encoding="martian"?><a/>`).contains("unknown encoding")
  expect refusal(`<?xml version="1.0" encoding="shift_jis"?><a/>`).contains("well-formed")
}

test "entities can't read files or fill the memory" {
  expect refusal(`<!DOCTYPE a [<!ENTITY x SYSTEM "secret">]><a>&x;</a>`)
    .contains("undefined entity")

  var entities = `<!ENTITY e0 "laugh">`
  for level in 1..=9 {
    entities.add("<!ENTITY e{level} '{"&e{level - 1};".repeat(10)}'>")
  }

  expect refusal("<!DOCTYPE a [{entities}]><a>&e9;</a>").contains("amplification")
}
