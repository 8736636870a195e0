// Small meshes for the tests.
import ./mesh { Cell, Field, Mesh, Point }
import ./piece { Piece }
import ./pile { Pile }

pub fn at(x: F64, y: F64, z: F64) -> Point { Point { x, y, z } }

pub fn scalar(name: Str, values: [F64]) -> Field {
  Field { name, number_type: :float64, components: [copy values] }
}

// A piece that owns all its cells. Its values depend only on where they are, so pieces agree.
pub fn piece_of(points: [Point], cells: [Cell]) -> Piece {
  velocity = Field {
    name: "velocity",
    number_type: :float64,
    components: [points.map(p => p.y), points.map(p => 0.0 - p.x), points.map(p => p.z / 4.0)],
  }

  pressures = cells.map(cell => {
    sum = points[cell[0]] + points[cell[1]] + points[cell[2]] + points[cell[3]]
    sum.dot(at(1.0, 100.0, 10000.0))
  })

  Piece {
    mesh: Mesh {
      points,
      cells,
      point_fields: [velocity],
      cell_fields: [scalar("pressure", pressures)],
    },
    is_borrowed_cell: cells.map(_ => false),
    is_borrowed_point: points.map(_ => false),
  }
}

// One cell that stands on the triangle (0 0 0), (1 0 0), (0 1 0), or hangs below it.
pub fn tent(apex: Point) -> Piece {
  cell: Cell = if apex.z < 0.0 { [0, 2, 1, 3] } else { [0, 1, 2, 3] }
  piece_of([at(0.0, 0.0, 0.0), at(1.0, 0.0, 0.0), at(0.0, 1.0, 0.0), apex], [cell])
}

pub fn upper() -> Piece { tent(at(0.0, 0.0, 1.0)) }
pub fn lower() -> Piece { tent(at(0.0, 0.0, -1.0)) }

// The pieces are named a, b, c and so on.
pub fn pile_of(pieces: [Piece]) -> Pile {
  var pile = Pile.new()
  for index, piece in pieces { pile.add("{Char(u8(97 + index))}", piece) }
  pile
}
