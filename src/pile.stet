// All the pieces laid end to end, before anything is unified or dropped. The rest of the program
// names a piece's point or cell by its position here.
import ./geometry { center_of, corners_of }
import ./grid_xml { BadGrid }
import ./mesh { Field, Mesh, NumberType, Point, cell_of, have_different_names }
import ./piece { Piece }

pub type Pile {
  pub readonly names: List<Text> = [],
  pub readonly mesh: Mesh = Mesh {},
  pub readonly is_borrowed_cell: List<Bool> = [],
  pub readonly is_borrowed_point: List<Bool> = [],
  pub readonly point_ids: List<Size> = [],
  first_cells: List<Size> = [],
  first_points: List<Size> = [],
}
  claim @mesh.adds_up()
  claim have_different_names(@mesh.point_fields) and have_different_names(@mesh.cell_fields)
  claim @is_borrowed_cell.size == @mesh.cells.size and @is_borrowed_point.size == @mesh.points.size
  claim @point_ids.is_empty() or @point_ids.size == @mesh.points.size
  claim if @mesh.cells.is_empty() { @mesh.points.is_empty() }
  claim @first_cells.size == @names.size and are_starts(@first_cells, @mesh.cells.size)
  claim @first_points.size == @names.size and are_starts(@first_points, @mesh.points.size)

// Whether these cut that many items into runs, one after the other.
spec fn are_starts(firsts: [Size], count: Int) -> Bool {
  (if firsts.is_empty() { count == 0 } else { firsts[0] == 0 }) and every i, first in firsts {
    first <= count and every j in 0..i { firsts[j] <= first }
  }
}

// Where a point or a cell came from: a piece, and its position in that piece.
pub data Origin { piece: Int, index: Int }

// Two pieces that meet. The first was named first.
pub data PiecePair { first: Int, second: Int }

pub fn PiecePair.of(a: Int, b: Int) -> PiecePair {
  PiecePair { first: min(a, b), second: max(a, b) }
}

// Every two different pieces among these, which may have repeats.
pub fn PiecePair.among(pieces: [Int]) -> List<PiecePair> {
  var different = pieces.sorted(), pairs = List<PiecePair>()
  different.dedup()
  for at, first in different {
    for second in different[at + 1..] { pairs.push(PiecePair { first, second }) }
  }

  pairs
}

pub fn Pile.new() -> Pile { Pile {} }

pub fn Pile.add(edit self, name: Str, take piece: Piece) {
  proved require piece.adds_up()

  // Either all the pieces that have cells have ids, or none do.
  require @mesh.cells.is_empty()
    or piece.mesh.cells.is_empty()
    or @point_ids.is_empty() == piece.point_ids.is_empty()

  spec before = old @mesh
  spec added = (old piece).mesh
  spec is_added = succeeds and not added.cells.is_empty()

  claim if succeeds { @names == old @names + [name] } else { identical(self, old self) }
  claim if not is_added {
    identical(@mesh, before)
      and @is_borrowed_cell == old @is_borrowed_cell
      and @is_borrowed_point == old @is_borrowed_point
      and @point_ids == old @point_ids
  }

  // The piece goes after what's there, with each corner still at its own point.
  claim if is_added { identical(@mesh.points, before.points + added.points) }
  claim if is_added {
    @mesh.cells.size == before.cells.size + added.cells.size
      and before.cells.is_prefix_of(@mesh.cells)
      and every i, cell in added.cells {
        every k in 0..4 {
          @mesh.cells[before.cells.size + i][k] == before.points.size + cell[k]
        }
      }
  }

  claim if is_added {
    @is_borrowed_cell == old @is_borrowed_cell + (old piece).is_borrowed_cell
      and @is_borrowed_point == old @is_borrowed_point + (old piece).is_borrowed_point
      and @point_ids == old @point_ids + (old piece).point_ids
  }

  claim if is_added and before.cells.is_empty() { identical(@mesh, added) }
  claim if is_added and not before.cells.is_empty() {
    are_joined(@mesh.point_fields, before.point_fields, added.point_fields)
      and are_joined(@mesh.cell_fields, before.cell_fields, added.cell_fields)
  }

  // Every cell and point can be traced to its piece, and its position there.
  claim every cell in 0..@mesh.cells.size {
    @cell_origin(cell)
      == if cell < before.cells.size {
        (old self).cell_origin(cell)
      } else {
        Origin { piece: (old @names).size, index: cell - before.cells.size }
      }
  }

  claim every point in 0..@mesh.points.size {
    @point_origin(point)
      == if point < before.points.size {
        (old self).point_origin(point)
      } else {
        Origin { piece: (old @names).size, index: point - before.points.size }
      }
  }

  first_point = @mesh.points.size
  first_cell = @mesh.cells.size
  if first_point + piece.mesh.points.size > u32.max_value() {
    fail BadGrid { reason: "the pieces have over {u32.max_value()} points in all" }
  }

  // A piece with no cells adds only its name, even if it has points.
  if not piece.mesh.cells.is_empty() {
    if first_cell == 0 { @mesh = take piece.mesh } else { append_mesh(edit @mesh, piece.mesh) }
    @is_borrowed_cell.extend(piece.is_borrowed_cell)
    @is_borrowed_point.extend(piece.is_borrowed_point)
    @point_ids.extend(piece.point_ids)
  }

  @names.push(name)
  @first_points.push(first_point)
  @first_cells.push(first_cell)
}

// Whether each field has its earlier values and then the added ones of the same name, bit for bit,
// and no added field is left out. A field keeps its type only if both have it.
spec fn are_joined(fields: [Field], earlier: [Field], added: [Field]) -> Bool {
  fields.size == earlier.size
    and (every i, field in fields {
      any other in added { is_joined(field, earlier[i], other) }
    })
    and every other in added {
      any field in earlier { field.name == other.name }
    }
}

spec fn is_joined(field: Field, first: Field, second: Field) -> Bool {
  field.name == first.name == second.name
    and is_joint_type(field.number_type, first.number_type, second.number_type)
    and field.components.size == first.components.size == second.components.size
    and every k, values in field.components {
      identical(values, first.components[k] + second.components[k])
    }
}

// Integers stay integers, and nothing else becomes one.
spec fn is_joint_type(joint: NumberType, first: NumberType, second: NumberType) -> Bool {
  joint.is_integer == (first.is_integer and second.is_integer)
    and if first == second { joint == first } else { joint is :int64 | :float64 }
}

fn append_mesh(edit mesh: Mesh, added: Mesh) {
  proved require mesh.adds_up(), added.adds_up()
  spec before = old mesh
  claim if fails { identical(mesh, before) }
  claim mesh.adds_up()
  claim if succeeds { identical(mesh.points, before.points + added.points) }
  claim if succeeds {
    mesh.cells.size == before.cells.size + added.cells.size
      and before.cells.is_prefix_of(mesh.cells)
      and every i, cell in added.cells {
        every k in 0..4 {
          mesh.cells[before.cells.size + i][k] == before.points.size + cell[k]
        }
      }
  }

  claim if succeeds {
    are_joined(mesh.point_fields, before.point_fields, added.point_fields)
      and are_joined(mesh.cell_fields, before.cell_fields, added.cell_fields)
  }

  check_same_fields("point", mesh.point_fields, added.point_fields)
  check_same_fields("cell", mesh.cell_fields, added.cell_fields)
  append_values(edit mesh.point_fields, added.point_fields)
  append_values(edit mesh.cell_fields, added.cell_fields)

  first_point = mesh.points.size
  mesh.points.extend(added.points)
  for cell in added.cells { mesh.cells.push(cell_of(k => first_point + cell[k])) }
}

spec fn have_counterparts(earlier: [Field], added: [Field]) -> Bool {
  every field in earlier {
    added.first_where(each => each.name == field.name) is some(other)
      and other.components.size == field.components.size
  }
}

// A field can't be written for only part of a mesh without making values up.
fn check_same_fields(kind: Str, earlier: [Field], added: [Field]) {
  claim succeeds
    == (have_counterparts(earlier, added) and every other in added {
      any field in earlier { field.name == other.name }
    })

  advice = "so name the fields to keep with --field"
  for field in earlier {
    other = added.first_where(each => each.name == field.name)
      else fail BadGrid { reason: "it lacks the {kind} field {field.name}, {advice}" }
    if other.components.size != field.components.size {
      fail BadGrid {
        reason: "its {kind} field {field.name} has {other.components.size.with_noun("component", "components")}, and not {field.components.size}",
      }
    }
  }

  if added.first_where(field => earlier.all(each => each.name != field.name)) is some(extra) {
    fail BadGrid { reason: "earlier pieces lack its {kind} field {extra.name}, {advice}" }
  }
}

fn append_values(edit fields: [Field], added: [Field]) {
  proved require have_counterparts(fields, added)
  claim fields.size == (old fields).size
  claim every i, field in fields {
    any other in added { is_joined(field, (old fields)[i], other) }
  }

  for edit field in fields {
    other =
      added.first_where(each => each.name == field.name) else panic("the fields were compared")
    append_field(edit field, other)
  }
}

fn append_field(edit field: Field, other: Field) {
  proved require field.name == other.name and field.components.size == other.components.size
  claim is_joined(field, old field, other)

  // No integer beyond 2^53 is read, so either of these holds them all.
  if other.number_type != field.number_type {
    are_integers = field.number_type.is_integer and other.number_type.is_integer
    field.number_type = if are_integers { :int64 } else { :float64 }
  }

  for k, values in other.components { field.components[k].extend(values) }
}

pub fn Pile.has_ids(self) -> Bool { not @point_ids.is_empty() }

// Without ids, nothing but its place tells one point from another, so they all get the same.
pub fn Pile.id_of(self, point: Int) -> Size {
  if @has_ids() { @point_ids[point] } else { 0 }
}

pub fn Pile.cell_origin(self, cell: Int) -> Origin { origin(@first_cells, cell) }
pub fn Pile.point_origin(self, point: Int) -> Origin { origin(@first_points, point) }

pub fn Pile.cell_name(self, cell: Int) -> Text {
  Origin { piece, index } = @cell_origin(cell)
  "{@names[piece]} cell {index}"
}

pub fn Pile.point_name(self, point: Int) -> Text {
  Origin { piece, index } = @point_origin(point)
  "{@names[piece]} point {index}"
}

pub fn Pile.cell_center(self, cell: Int) -> Point {
  center_of(corners_of(@mesh, @mesh.cells[cell]))
}

// The seams between the pieces that have these cells.
pub fn Pile.seams_between(self, cells: [Size]) -> List<PiecePair> {
  PiecePair.among(cells.map(cell => @cell_origin(cell).piece))
}

// For each point, whether it's a corner of a cell that its piece owns.
pub fn Pile.points_in_owned_cells(self) -> List<Bool> {
  claim result.size == @mesh.points.size
  claim every position, cell in @mesh.cells {
    @is_borrowed_cell[position] or every k in 0..4 { result[cell[k]] }
  }

  var is_in = List.filled(@mesh.points.size, false)
  for position, cell in @mesh.cells {
    if @is_borrowed_cell[position] { continue }
    for corner in cell { is_in[corner] = true }
  }

  is_in
}

fn origin(firsts: [Size], position: Int) -> Origin {
  claim result.index >= 0 and firsts[result.piece] + result.index == position
  claim result.piece + 1 == firsts.size or position < firsts[result.piece + 1]

  // An empty piece starts where the next one does, so it's the last match that counts.
  piece = firsts.partition_point(first => first <= position) - 1
  Origin { piece, index: position - firsts[piece] }
}
