import ./grid_xml { GridXml }
import ./piece { ReadOptions }
import ./samples { at, block, scalar, upper }

fn read_back(mesh: Mesh) -> Mesh {
  var document = List<u8>()
  write(mesh, bytes => document.extend(bytes))
  piece.decode(GridXml.parse(document)[0], ReadOptions {}).mesh
}

test "a mesh reads back as it was" {
  var mesh = block(2, 1, 1).mesh
  mesh.points[1] = at(0.1, -1e-300, 1.0 / 3.0)
  mesh.cell_fields[0].name = "Δp <&\"'>\t\r\n"
  expect read_back(mesh) == mesh
}

fn survives(field: Field) -> Bool {
  mesh = Mesh { ..upper().mesh, cell_fields: [field] }
  (before, after) = (field.components[0][0], read_back(mesh).cell_fields[0].components[0][0])
  after.bits() == before.bits() or (after.is_nan() and before.is_nan())
}

test "any value reads back bit for bit" (bits: u64, value: F64) {
  expect survives(scalar("p", [F64.from_bits(bits)])) and survives(scalar("p", [value]))
}

test "so do the extremes" {
  value = each(0.0, 5e-324, F64.max_value(), F64.infinity(), F64.nan()).copysign(each(1.0, -1.0))
  expect survives(scalar("p", [value]))
}

test "and the largest integers" {
  expect survives(Field { ..scalar("id", [F64(each(1, -1) * (1 << 53))]), number_type: :int64 })
}
