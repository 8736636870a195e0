// All the pieces laid end to end, before anything is unified or dropped. The rest of the program
// names a piece's point or cell by its position here.
import ./mesh { Field, Mesh, cell_of }
import ./piece { BadPiece, Piece }

pub type Pile {
  pub readonly names: List<Text> = [],
  pub readonly mesh: Mesh = Mesh {},
  pub readonly is_borrowed_cell: List<Bool> = [],
  pub readonly is_borrowed_point: List<Bool> = [],
  first_cells: List<Size> = [],
  first_points: List<Size> = [],
}

// Where a point or a cell came from: a piece, and its position in that piece.
pub data Origin { piece: Int, index: Int }

// Two pieces that meet. The first was named first.
pub data PiecePair { first: Int, second: Int }

pub fn PiecePair.of(a: Int, b: Int) -> PiecePair {
  PiecePair { first: min(a, b), second: max(a, b) }
}

// Every two different pieces among these, which may have repeats.
pub fn PiecePair.among(pieces: [Int]) -> List<PiecePair> {
  var different = pieces.sorted(), pairs = List<PiecePair>()
  different.dedup()
  for at, first in different {
    for second in different[at + 1..] { pairs.push(PiecePair { first, second }) }
  }

  pairs
}

pub fn Pile.new() -> Pile { Pile {} }

pub fn Pile.add(edit self, name: Str, take piece: Piece) {
  first_point = @mesh.points.size
  first_cell = @mesh.cells.size
  if first_point + piece.mesh.points.size > u32.max_value() {
    fail BadPiece { reason: "the pieces have over {u32.max_value()} points in all" }
  }

  if first_cell == 0 {
    @mesh = take piece.mesh
  } else if not piece.mesh.cells.is_empty() {
    check_same_fields("point", @mesh.point_fields, piece.mesh.point_fields)
    check_same_fields("cell", @mesh.cell_fields, piece.mesh.cell_fields)
    append_values(edit @mesh.point_fields, piece.mesh.point_fields)
    append_values(edit @mesh.cell_fields, piece.mesh.cell_fields)
    @mesh.points.extend(piece.mesh.points)
    for cell in piece.mesh.cells { @mesh.cells.push(cell_of(k => first_point + cell[k])) }
  }

  @names.push(name)
  @first_points.push(first_point)
  @first_cells.push(first_cell)
  @is_borrowed_cell.extend(piece.is_borrowed_cell)
  @is_borrowed_point.extend(piece.is_borrowed_point)
}

// A field can't be written for only part of a mesh without making values up.
fn check_same_fields(kind: Str, earlier: [Field], added: [Field]) {
  advice = "so name the fields to keep with --field"
  for field in earlier {
    other = added.first_where(each => each.name == field.name)
      else fail BadPiece { reason: "it lacks the {kind} field {field.name}, {advice}" }
    if other.components.size != field.components.size {
      fail BadPiece {
        reason: "its {kind} field {field.name} has {other.components.size.with_noun("component", "components")}, and not {field.components.size}",
      }
    }
  }

  if added.first_where(field => earlier.all(each => each.name != field.name)) is some(extra) {
    fail BadPiece { reason: "earlier pieces lack its {kind} field {extra.name}, {advice}" }
  }
}

fn append_values(edit fields: [Field], added: [Field]) {
  for edit field in fields {
    other =
      added.first_where(each => each.name == field.name) else panic("the fields were compared")
    if other.number_type != field.number_type { field.number_type = :float64 }
    for k, values in other.components { field.components[k].extend(values) }
  }
}

pub fn Pile.cell_origin(self, cell: Int) -> Origin { origin(@first_cells, cell) }
pub fn Pile.point_origin(self, point: Int) -> Origin { origin(@first_points, point) }

pub fn Pile.cell_name(self, cell: Int) -> Text {
  Origin { piece, index } = @cell_origin(cell)
  "{@names[piece]} cell {index}"
}

pub fn Pile.point_name(self, point: Int) -> Text {
  Origin { piece, index } = @point_origin(point)
  "{@names[piece]} point {index}"
}

// For each point, whether it's a corner of a cell that its piece owns.
pub fn Pile.points_in_owned_cells(self) -> List<Bool> {
  var is_in = List.filled(@mesh.points.size, false)
  for position, cell in @mesh.cells {
    if @is_borrowed_cell[position] { continue }
    for corner in cell { is_in[corner] = true }
  }

  is_in
}

fn origin(firsts: [Size], position: Int) -> Origin {
  // An empty piece starts where the next one does, so it's the last match that counts.
  piece = firsts.partition_point(first => first <= position) - 1
  Origin { piece, index: position - firsts[piece] }
}
