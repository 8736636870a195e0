import ./piece { ReadOptions }
import ./samples { at, block, lower, pieces_in, scalar, upper }

fn read_back(mesh: Mesh) -> Mesh {
  var document = List<u8>()
  write(mesh, none, bytes => document.extend(bytes))
  piece.decode(pieces_in(document)[0], ReadOptions {}).mesh
}

test "a mesh reads back as it was" {
  var mesh = block(2, 1, 1).mesh
  mesh.points[1] = at(0.1, -1e-300, 1.0 / 3.0)
  mesh.cell_fields[0].name = "Δp <&\"'>\t\r\n"
  expect read_back(mesh) == mesh
}

fn survives(field: Field) -> Bool {
  mesh = Mesh { ..upper().mesh, cell_fields: [field] }
  (before, after) = (field.components[0][0], read_back(mesh).cell_fields[0].components[0][0])
  after.bits() == before.bits() or (after.is_nan() and before.is_nan())
}

test "any value reads back bit for bit" (bits: u64, value: F64) {
  expect survives(scalar("p", [F64.from_bits(bits)])) and survives(scalar("p", [value]))
}

test "the extreme values read back bit for bit" {
  value = each(0.0, 5e-324, F64.max_value(), F64.infinity(), F64.nan()).copysign(each(1.0, -1.0))
  expect survives(scalar("p", [value]))
}

test "the largest integers read back exactly" {
  expect survives(Field { ..scalar("id", [F64(each(1, -1) * (1 << 53))]), number_type: :int64 })
}

// The round trips above would pass if the reader and the writer made the same mistake.
test "the file is laid out as VTK's, with each field's own type" {
  flow = Field {
    name: "U",
    number_type: :float32,
    components: [[0.5], [-F64.infinity()], [F64.nan()]],
  }

  zone = Field { ..scalar("zone", [1.0, 2.0, 3.0, 255.0]), number_type: :uint8 }
  var document = List<u8>()
  write(
    Mesh { ..lower().mesh, point_fields: [zone], cell_fields: [flow] },
    none,
    bytes => document.extend(bytes),
  )
  expect document.utf8_lossy() == """
    <?xml version="1.0" encoding="UTF-8"?>
    <VTKFile type="UnstructuredGrid" version="0.1" byte_order="LittleEndian">
    <UnstructuredGrid>
    <Piece NumberOfPoints="4" NumberOfCells="1">
    <Points>
    <DataArray type="Float64" Name="Points" NumberOfComponents="3" format="ascii">
    0 0 0
    1 0 0
    0 1 0
    0 0 -1
    </DataArray>
    </Points>
    <Cells>
    <DataArray type="Int64" Name="connectivity" NumberOfComponents="1" format="ascii">
    0 2 1 3
    </DataArray>
    <DataArray type="Int64" Name="offsets" NumberOfComponents="1" format="ascii">
    4
    </DataArray>
    <DataArray type="UInt8" Name="types" NumberOfComponents="1" format="ascii">
    10
    </DataArray>
    </Cells>
    <PointData>
    <DataArray type="UInt8" Name="zone" NumberOfComponents="1" format="ascii">
    1
    2
    3
    255
    </DataArray>
    </PointData>
    <CellData>
    <DataArray type="Float32" Name="U" NumberOfComponents="3" format="ascii">
    0.5 -inf nan
    </DataArray>
    </CellData>
    </Piece>
    </UnstructuredGrid>
    </VTKFile>

    """
}
