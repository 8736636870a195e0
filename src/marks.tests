import ./findings { Kind }
import ./mesh { NumberType }
import ./piece { Piece }
import ./results { cell_marks, outcome_of, point_marks }
import ./samples { at, block, cut, lower, piece_of, tent, upper }

// The pieces, the indexes and the problems.
fn marks_in(fields: [Field]) -> Text { "{fields.last_items(3).map(field => field.components[0])}" }

test "marks give each origin, and each problem's bit" {
  var second = lower()
  second.mesh.cells[0].swap(0, 1)
  second.mesh.point_fields[0].components[0][2] = 9.0
  mesh = outcome_of([upper(), second]).mesh
  expect marks_in(mesh.point_fields) == "[[0, 0, 0, 0, 1], [0, 1, 2, 3, 3], [0, 0, 1024, 0, 0]]"
  expect marks_in(mesh.cell_fields) == "[[0, 1], [0, 0], [0, 256]]"
}

test "a cell can have several problems" {
  mesh = outcome_of([upper(), upper(), lower(), tent(at(0.0, 0.0, 2.0))]).mesh
  expect marks_in(mesh.cell_fields) == "[[0, 2, 3], [0, 0, 0], [144, 16, 16]]"
}

test "a lost cell marks its neighbors and its corners" {
  mesh = outcome_of(cut(block(3, 3, 3), 1, true, cell => Int(cell == 80))).mesh
  expect cell_marks(mesh).filter(bits => bits != 0.0) == [2.0; 4]
  expect point_marks(mesh).filter(bits => bits != 0.0) == [64.0; 4]
}

test "a crack marks both its sides, a fold both its cells, and only the smaller part is detached" {
  var sunk = lower()
  for edit point in sunk.mesh.points { point.z -= 0.01 }
  mesh = outcome_of([
    sunk,
    upper(),
    piece_of(upper().mesh.points + [at(1.0, 1.0, 1.0)], [[1, 2, 3, 4]]),
  ]).mesh
  expect cell_marks(mesh) == [9.0, 1.0, 0.0]
  expect cell_marks(outcome_of([upper(), tent(at(0.0, 0.0, 2.0))]).mesh) == [32.0, 32.0]
}

test "a missing cell marks its corners, though another piece's copies of them are kept" {
  mesh = outcome_of([Piece { ..lower(), is_borrowed_cell: [true] }, upper()]).mesh
  expect point_marks(mesh) == [64.0, 64.0, 64.0, 0.0]
}

test "the marks' type has room for any position in a piece" {
  mesh = outcome_of([upper()]).mesh
  expect (mesh.point_fields[1..] + mesh.cell_fields[1..]).map(field => field.number_type)
    == [NumberType.uint32; 6]
}

test "the bits are the ones in README.md" {
  marking = Kind.all.filter(kind => kind.mark != 0)
  expect marking.map(kind => Int(kind.mark)) == List.filled_by(14, bit => 1 << bit)
  expect marking.map(kind => kind.label).join(", ")
    == "crack, hole, overlap, detached part, overshared face, "
      + "folded face, missing cell, repeated cell, inverted cell, flat cell, disagreeing point, "
      + "disagreeing cell, closed wall, split point"
}
