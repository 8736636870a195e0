// A mesh of tetrahedra, with values at its points and in its cells.
import vectors { Vec3 }

pub type Point = Vec3<F64>

// Four positions in a mesh's points. Seen from the fourth, the first three go counterclockwise.
pub type Cell = [u32; 4]

pub fn cell_of(corner: fn(Int) -> Int) -> Cell {
  [u32(corner(0)), u32(corner(1)), u32(corner(2)), u32(corner(3))]
}

pub fn sorted_corners(cell: Cell) -> Cell {
  claim result[0] <= result[1] <= result[2] <= result[3]
  claim every corner: u32 { times_in(result, corner) == times_in(cell, corner) }

  (a, b) = (min(cell[0], cell[1]), max(cell[0], cell[1]))
  (c, d) = (min(cell[2], cell[3]), max(cell[2], cell[3]))
  (second, third) = (max(a, c), min(b, d))
  [min(a, c), min(second, third), max(second, third), max(b, d)]
}

pub spec fn times_in(cell: Cell, corner: u32) -> Int {
  Int(cell[0] == corner) + Int(cell[1] == corner) + Int(cell[2] == corner) + Int(cell[3] == corner)
}

// VTK's number for a linear tetrahedron.
pub const tetrahedron_type = 10

// The fields that this program adds to the mesh that it saves.
pub const piece_mark = "stitch_piece"
pub const index_mark = "stitch_index"
pub const problems_mark = "stitch_problems"

// A Float32 is saved in decimal, so this is the most that rounds to one and not to infinity.
const max_float32 = 3.4028235677973362e38

pub table NumberType | vtk_name: Str | is_integer: Bool | lowest: F64          | highest: F64 {
  float32            | "Float32"     | false            | -max_float32         | max_float32
  float64            | "Float64"     | false            | F64.min_value()      | F64.max_value()
  int8               | "Int8"        | true             | -128.0               | 127.0
  int16              | "Int16"       | true             | -32_768.0            | 32_767.0
  int32              | "Int32"       | true             | -2_147_483_648.0     | 2_147_483_647.0
  int64              | "Int64"       | true             | F64(Int.min_value()) | F64(Int.max_value())
  uint8              | "UInt8"       | true             | 0.0                  | 255.0
  uint16             | "UInt16"      | true             | 0.0                  | 65_535.0
  uint32             | "UInt32"      | true             | 0.0                  | 4_294_967_295.0
  uint64             | "UInt64"      | true             | 0.0                  | F64(u64.max_value())
}

// The ranges again, as VTK defines them. A 64-bit integer's upper limit is beyond what's read.
pub spec fn fits(value: F64, number_type: NumberType) -> Bool {
  match number_type {
    :float32 => not value.is_finite() or -3.4028235677973366e38 < value < 3.4028235677973366e38
    :float64 => true
    :int8 => -128.0 <= value <= 127.0
    :int16 => -32_768.0 <= value <= 32_767.0
    :int32 => -2_147_483_648.0 <= value <= 2_147_483_647.0
    :int64 => value.is_finite()
    :uint8 => 0.0 <= value <= 255.0
    :uint16 => 0.0 <= value <= 65_535.0
    :uint32 => 0.0 <= value <= 4_294_967_295.0
    :uint64 => value.is_finite() and value >= 0.0
  }
}

pub fn NumberType.has_room_for(self, value: F64) -> Bool {
  claim if result { fits(value, self) }
  claim if fits(value, self) and value.abs() <= 9e18 { result }

  if value.is_finite() { @lowest <= value <= @highest } else { not @is_integer }
}

// A quantity such as pressure, which has one component, or velocity, which has three. Each
// component has a value for every point, or for every cell.
pub data Field { name: Text, number_type: NumberType, components: List<List<F64>> }

pub data Mesh {
  points: List<Point> = [],
  cells: List<Cell> = [],
  point_fields: List<Field> = [],
  cell_fields: List<Field> = [],
}

pub spec fn is_in_range(point: Point) -> Bool {
  point.x.abs() <= 1e50 and point.y.abs() <= 1e50 and point.z.abs() <= 1e50
}

// Whether each point can be measured, each corner is a point, and each field has a value for every
// point or cell.
pub spec fn Mesh.adds_up(self) -> Bool {
  (every point in @points { is_in_range(point) })
    and (every cell in @cells {
      every k in 0..4 { cell[k] < @points.size }
    })
    and have_rows(@point_fields, @points.size)
    and have_rows(@cell_fields, @cells.size)
}

pub spec fn have_rows(fields: [Field], rows: Int) -> Bool {
  every field in fields {
    every values in field.components { values.size == rows }
  }
}

pub spec fn have_different_names(fields: [Field]) -> Bool {
  every i in 0..fields.size {
    every j in 0..i { fields[i].name != fields[j].name }
  }
}

// Whether each value in `part` is, bit for bit, the one that `whole` has at its row.
pub spec fn is_selection(part: Field, whole: Field, rows: [Size]) -> Bool {
  part.name == whole.name
    and part.number_type == whole.number_type
    and part.components.size == whole.components.size
    and every k, values in part.components {
      values.size == rows.size and every i, row in rows {
        row < whole.components[k].size and identical(values[i], whole.components[k][row])
      }
    }
}

// The same field at just these points or cells.
pub fn Field.select(self, rows: [Size]) -> Field {
  claim is_selection(result, self, rows)

  components = @components.map(values => rows.map(row => values[row]))
  Field { name: @name, number_type: @number_type, components }
}
