// Small meshes for the tests.
import ./grid_xml { GridXml, RawPiece }
import ./mesh { Cell, Field, Mesh, Point, cell_of }
import ./piece { Piece }
import ./pile { Pile }
import ./vtu

pub fn at(x: F64, y: F64, z: F64) -> Point { Point { x, y, z } }

pub fn scalar(name: Str, values: [F64]) -> Field {
  Field { name, number_type: :float64, components: [copy values] }
}

// A piece that owns all its cells. Its values depend only on where they are, so pieces agree.
pub fn piece_of(points: [Point], cells: [Cell]) -> Piece {
  velocity = Field {
    name: "velocity",
    number_type: :float64,
    components: [points.map(p => p.y), points.map(p => 0.0 - p.x), points.map(p => p.z / 4.0)],
  }

  pressures = cells.map(cell => {
    sum = points[cell[0]] + points[cell[1]] + points[cell[2]] + points[cell[3]]
    sum.dot(at(1.0, 100.0, 10000.0))
  })

  Piece {
    mesh: Mesh {
      points,
      cells,
      point_fields: [velocity],
      cell_fields: [scalar("pressure", pressures)],
    },
    is_borrowed_cell: cells.map(_ => false),
    is_borrowed_point: points.map(_ => false),
  }
}

// The same, but each cell has its own copies of its corners.
pub fn loose_piece_of(points: [Point], cells: [Cell]) -> Piece {
  piece_of(
    cells.flat_map(cell => cell.map(corner => points[corner])),
    List.filled_by(cells.size, i => cell_of(k => 4 * i + k)),
  )
}

pub fn numbers_in(text: Str) -> List<Int> {
  text.words().map(word => word.to_int() else panic("it's a number"))
}

// A piece from the text of its points and of its corners, as a file has them.
pub fn spelled_piece(coordinates: Str, corners: Str) -> Piece {
  points = numbers_in(coordinates).chunks(3).map(p => at(F64(p[0]), F64(p[1]), F64(p[2])))
  piece_of(points, numbers_in(corners).chunks(4).map(cell => cell_of(k => cell[k])))
}

// The same piece, with its cells from this one on marked as borrowed.
pub fn with_borrowed(take piece: Piece, first: Size) -> Piece {
  piece.is_borrowed_cell[first..].fill(true)
  piece
}

pub fn with_ids(take piece: Piece, ids: [Size]) -> Piece { Piece { ..piece, point_ids: copy ids } }

// Each point's id is its position.
pub fn numbered(piece: Piece) -> Piece {
  with_ids(piece, List.filled_by(piece.mesh.points.size, point => point))
}

// One cell that stands on the triangle (0 0 0), (1 0 0), (0 1 0), or hangs below it.
pub fn tent(apex: Point) -> Piece {
  cell: Cell = if apex.z < 0.0 { [0, 2, 1, 3] } else { [0, 1, 2, 3] }
  piece_of([at(0.0, 0.0, 0.0), at(1.0, 0.0, 0.0), at(0.0, 1.0, 0.0), apex], [cell])
}

pub fn upper() -> Piece { tent(at(0.0, 0.0, 1.0)) }
pub fn lower() -> Piece { tent(at(0.0, 0.0, -1.0)) }

// Four cells around a trailing edge, which is on the z axis. The first piece owns the two above the
// wall, and the second the two below. Each side of the wall runs from the edge to its own tip.
pub fn trailing_edge(upper_tip: Point, lower_tip: Point, borrows: Bool) -> List<Piece> {
  rim = [upper_tip, at(0.0, 1.0, 0.5), at(1.0, 0.0, 0.5), at(0.0, -1.0, 0.5), lower_tip]
  points = [at(0.0, 0.0, 0.0), at(0.0, 0.0, 1.0)] + rim[..]
  above: List<Cell> = [[1, 0, 2, 3], [1, 0, 3, 4]]
  below: List<Cell> = [[1, 0, 4, 5], [1, 0, 5, 6]]
  [(above, below), (below, above)].map(((own, other)) => {
    if borrows { with_borrowed(piece_of(points, own + other), 2) } else { piece_of(points, own) }
  })
}

// The pieces are named a, b, c and so on.
pub fn letter_of(piece: Int) -> Text { "{Char(u8(97 + piece))}" }

pub fn pile_of(pieces: [Piece]) -> Pile {
  var pile = Pile.new()
  for index, piece in pieces { pile.add(letter_of(index), piece) }
  pile
}

// A block of unit cubes, each cut into six cells around its diagonal. Cell 6 * c + k is in cube c,
// and cubes are counted along x first, and then y.
pub fn block(width: Size, depth: Size, height: Size) -> Piece {
  (row, layer) = (width + 1, (width + 1) * (depth + 1))
  points = List.filled_by(
    layer * (height + 1),
    i => at(F64(i % row), F64(i % layer / row), F64(i / layer)),
  )
  var cells = List<Cell>()
  for cube in 0..width * depth * height {
    first = cube % width + cube / width % depth * row + cube / (width * depth) * layer
    last = u32(first + 1 + row + layer)
    for (a, b) in [(1, row), (row, layer), (layer, 1)] {
      cells.push([u32(first), u32(first + a), u32(first + a + b), last])
      cells.push([u32(first), u32(first + a + b), u32(first + b), last])
    }
  }

  piece_of(points, cells)
}

// Leaves out the cubes of a block that have their lowest corners at these places.
pub fn without_cubes(whole: Piece, places: [Point]) -> Piece {
  Mesh { points, cells, .. } = whole.mesh
  piece_of(points, cells.filter(cell => not places.has(points[cell[0]])))
}

// Adds a point inside an edge, a face or a cell, as a weighted mean of its corners. Each cell that
// has those corners is split around it.
pub fn split(whole: Piece, corners: [u32], weights: [F64]) -> Piece {
  var point = Point.zero()
  for k, corner in corners { point += whole.mesh.points[corner] * weights[k] }
  added = u32(whole.mesh.points.size)
  var cells = List<Cell>()
  for cell in whole.mesh.cells {
    if not corners.all(corner => cell.has(corner)) {
      cells.push(cell)
      continue
    }

    for corner in corners {
      cells.push(cell_of(k => if cell[k] == corner { added } else { cell[k] }))
    }
  }

  piece_of(whole.mesh.points + [point / weights.sum()], cells)
}

// Makes a wall of no thickness, by giving the cells beyond it their own copies of its points. The
// copies go last.
pub fn slit(whole: Piece, is_on_wall: fn(Point) -> Bool, is_beyond: fn(Size) -> Bool) -> Piece {
  var points = copy whole.mesh.points, cells = copy whole.mesh.cells, copy_of = Map<u32, u32>()
  for position, edit cell in cells {
    for edit corner in cell {
      if not is_beyond(position) or not is_on_wall(points[corner]) { continue }
      if not copy_of.has(corner) {
        copy_of[corner] = u32(points.size)
        points.push(points[corner])
      }

      corner = copy_of[corner]
    }
  }

  piece_of(points, cells)
}

// Three cubes each way, without the middle one. Point 1 has a copy for the cubes after the first,
// which makes a wall.
pub fn hollow_block_with_wall() -> Piece {
  hollow = without_cubes(block(3, 3, 3), [at(1.0, 1.0, 1.0)])
  slit(hollow, point => point == at(1.0, 0.0, 0.0), cell => cell >= 6)
}

// Cuts a piece up as a solver would. A cell's owner is a number below `count`, or else the cell is
// lost. With `borrows`, each piece also gets the cells that touch its own. Points keep any ids.
pub fn cut(whole: Piece, count: Size, borrows: Bool, owner_of: fn(Size) -> Int) -> List<Piece> {
  owners = List.filled_by(whole.mesh.cells.size, cell => owner_of(cell))
  List.filled_by(count, number => {
    var own_points = Set<u32>()
    for position, cell in whole.mesh.cells {
      if owners[position] == number { own_points.extend(cell) }
    }

    var numbers = Map<u32, u32>(), cells = List<Cell>(), is_borrowed = List<Bool>()
    for position, cell in whole.mesh.cells {
      is_owned = owners[position] == number
      if not is_owned and not (borrows and cell.any(corner => own_points.has(corner))) { continue }
      is_borrowed.push(not is_owned)
      var corners = cell
      for edit corner in corners { corner = numbers.get_or_insert(corner, u32(numbers.size)) }
      cells.push(corners)
    }

    points = numbers.keys().map(point => whole.mesh.points[point])
    point_ids = numbers.keys().filter_map(point => whole.point_ids.get(point))
    Piece { ..piece_of(points, cells), is_borrowed_cell: is_borrowed, point_ids }
  })
}

// The file that a solver would save for this piece.
pub fn document(piece: Piece) -> List<u8> {
  var mesh = copy piece.mesh, bytes = List<u8>()
  marks = scalar("vtkGhostType", piece.is_borrowed_cell.map(is_borrowed => F64(Int(is_borrowed))))
  mesh.cell_fields.push(Field { ..marks, number_type: :uint8 })
  if not piece.point_ids.is_empty() {
    ids = scalar("GlobalNodeId", piece.point_ids.map(id => F64(id)))
    mesh.point_fields.push(Field { ..ids, number_type: :int64 })
  }

  vtu.write(mesh, none, chunk => bytes.extend(chunk))
  bytes
}

pub fn pieces_in(text: [u8]) -> List<RawPiece> {
  :grid(grid) = GridXml.parse(text) else panic("it's a grid")
  grid.pieces
}
