// Writes a mesh as a VTK unstructured grid in plain text. Each number is written with the fewest
// digits that read back as exactly that number.
import ./mesh { Field, Mesh, tetrahedron_type }
import ./times { Time, time_name }

pub fn write<E>(mesh: Mesh, time: Time?, add: fn([u8]) fails E) {
  add(`<?xml version="1.0" encoding="UTF-8"?>` + "\n")
  add(`<VTKFile type="UnstructuredGrid" version="0.1" byte_order="LittleEndian">` + "\n")
  add("<UnstructuredGrid>\n")
  if time is some(Time { value, .. }) {
    add("<FieldData>\n")
    add("<DataArray type=\"Float64\" Name=\"{time_name}\" NumberOfTuples=\"1\" format=\"ascii\">\n")
    add("{number_text(value)}\n</DataArray>\n</FieldData>\n")
  }

  add("<Piece NumberOfPoints=\"{mesh.points.size}\" NumberOfCells=\"{mesh.cells.size}\">\n")

  add("<Points>\n")
  write_array("Points", "Float64", 3, mesh.points.size, add, row => {
    point = mesh.points[row]
    "{number_text(point.x)} {number_text(point.y)} {number_text(point.z)}"
  })

  add("</Points>\n<Cells>\n")
  write_array("connectivity", "Int64", 1, mesh.cells.size, add, row => {
    [a, b, c, d] = mesh.cells[row]
    "{a} {b} {c} {d}"
  })

  write_array("offsets", "Int64", 1, mesh.cells.size, add, row => "{4 * (row + 1)}")
  write_array("types", "UInt8", 1, mesh.cells.size, add, _ => "{tetrahedron_type}")

  add("</Cells>\n<PointData>\n")
  for field in mesh.point_fields { write_field(field, mesh.points.size, add) }
  add("</PointData>\n<CellData>\n")
  for field in mesh.cell_fields { write_field(field, mesh.cells.size, add) }
  add("</CellData>\n</Piece>\n</UnstructuredGrid>\n</VTKFile>\n")
}

fn write_field<E>(field: Field, rows: Size, add: fn([u8]) fails E) {
  write_array(field.name, field.number_type.vtk_name, field.components.size, rows, add, row => {
    row_text(field, row)
  })
}

pub fn row_text(field: Field, row: Size) -> Text {
  field.components.map(values => number_text(values[row])).join(" ")
}

fn write_array<E>(
  name: Str,
  number_type: Str,
  components: Size,
  rows: Size,
  add: fn([u8]) fails E,
  line: fn(Size) -> Text,
) {
  add("<DataArray type=\"{number_type}\" Name=\"{escaped(name)}\"")
  add(" NumberOfComponents=\"{components}\" format=\"ascii\">\n")
  for row in 0..rows {
    add(line(row))
    add("\n")
  }

  add("</DataArray>\n")
}

// NaN and infinity are spelled as VTK spells them, and a zero keeps its sign.
fn number_text(value: F64) -> Text {
  if value == 0.0 and value.bits() != 0 {
    "-0"
  } else if value.is_finite() {
    "{value}"
  } else if value.is_nan() {
    "nan"
  } else if value > 0.0 {
    "inf"
  } else {
    "-inf"
  }
}

// A reader turns a plain tab or line break in an attribute into a space, so those are escaped too.
fn escaped(attribute: Str) -> Text {
  var text = ""
  for char in attribute.chars {
    if char is '&' | '<' | '>' | '"' | '\t' | '\n' | '\r' {
      text.add("&#{Int(char)};")
    } else {
      text.push_char(char)
    }
  }

  text
}
