import ./samples { lower, pile_of, scalar, upper }

fn empty() -> Piece {
  Piece { mesh: Mesh {}, is_borrowed_cell: [], is_borrowed_point: [] }
}

test "pieces are renumbered, and can be found again past empty ones" {
  pile = pile_of([empty(), upper(), empty(), lower(), empty()])
  expect pile.mesh.cells == [[0, 1, 2, 3], [4, 6, 5, 7]]
  expect pile.mesh.cell_fields == [scalar("pressure", [10101.0, -9899.0])]
  expect pile.cell_origin(0) == Origin { piece: 1, index: 0 }
  expect pile.cell_origin(1) == Origin { piece: 3, index: 0 }
  expect pile.point_origin(7) == Origin { piece: 3, index: 3 }
}

test "fields are matched by name, and widened if their types differ" {
  var first = upper(), second = lower()
  first.mesh.cell_fields = [Field { ..scalar("p", [1.0]), number_type: :int8 }, scalar("k", [2.0])]
  second.mesh.cell_fields = [scalar("k", [3.0]), scalar("p", [0.5])]
  expect pile_of([first, second]).mesh.cell_fields
    == [scalar("p", [1.0, 0.5]), scalar("k", [2.0, 3.0])]
}

test "a field is saved in a type that reads back, whichever three its pieces had" {
  types = [each(NumberType.all), each(NumberType.all), each(NumberType.all)]
  pieces = types.map(number_type => {
    furthest = if number_type.lowest < 0.0 { number_type.lowest } else { number_type.highest }
    var one = upper()
    one.mesh.cell_fields = [Field { ..scalar("n", [furthest.clamp(-9e15, 9e15)]), number_type }]
    one
  })

  mesh = pile_of(pieces).mesh
  expect mesh.cell_fields[0].number_type.vtk_name
    == if types.all(other => other == types[0]) {
      types[0].vtk_name
    } else if types.all(other => other.vtk_name.contains("Int")) {
      "Int64"
    } else {
      "Float64"
    }

  saved = samples.document(Piece { ..empty(), mesh, is_borrowed_cell: [false; 3] })
  expect piece.decode(samples.pieces_in(saved)[0], piece.ReadOptions {}).mesh == mesh
}

fn refusal(pieces: [Piece]) -> Text {
  _ = pile_of(pieces) catch e { return e.reason }
  "accepted"
}

test "pieces with different fields are refused" {
  var bare = lower(), flat = lower()
  bare.mesh.cell_fields.clear()
  flat.mesh.point_fields[0].components.truncate(2)
  expect refusal([upper(), bare]).starts_with("it lacks the cell field pressure")
  expect refusal([bare, upper()]).starts_with("earlier pieces lack its cell field pressure")
  expect refusal([upper(), flat]) == "its point field velocity has 2 components, and not 3"
}

test "a piece with points but no cells doesn't shift the others" {
  var stray = upper(), marked = lower()
  stray.mesh.cells.clear()
  stray.mesh.cell_fields.clear()
  stray.is_borrowed_cell.clear()
  marked.is_borrowed_point[1] = true
  pile = pile_of(each([stray, upper(), marked], [upper(), stray, marked]))
  expect pile.mesh == pile_of([upper(), marked]).mesh
  expect pile.is_borrowed_point == [false, false, false, false, false, true, false, false]
  expect pile.point_origin(5) == Origin { piece: 2, index: 1 }
}

test "each point keeps its id, and an empty piece needs none" {
  first = Piece { ..upper(), point_ids: [5, 6, 7, 8] }
  second = Piece { ..lower(), point_ids: [5, 6, 7, 0] }
  expect pile_of([empty(), first, empty(), second]).point_ids == [5, 6, 7, 8, 5, 6, 7, 0]
}
