import random
import ./mesh { Point }
import ./samples { at, block, cut, lower, pile_of, scalar, tent, upper }

// Each cell's corners in order, with their values and its own, in a form that has no numbering.
fn contents(mesh: Mesh) -> List<Text> {
  List
    .filled_by(mesh.cells.size, cell => {
      corners = mesh.cells[cell].map(corner => {
        "{mesh.points[corner]} {mesh.point_fields[0].components.map(values => values[corner])}"
      })

      "{corners} {mesh.cell_fields[0].components[0][cell]}"
    })
    .sorted()
}

test "a block comes back whole, however it's cut" (seed: u16, borrows: Bool) {
  var rng = random.new(seed)
  whole = block(2, 2, 2)
  count = 1 + rng.below(5)
  mesh = stitch(pile_of(cut(whole, count, borrows, _ => rng.below(count))), none).mesh
  expect mesh.points.size == 27
  expect contents(mesh) == contents(whole.mesh)
}

test "a borrowed cell's values are never taken, even if it comes first" {
  var stale = upper()
  stale.is_borrowed_cell[0] = true
  stale.mesh.cell_fields[0] = scalar("pressure", [7.0])
  stale.mesh.point_fields[0].components[0].fill(7.0)
  expect stitch(pile_of([stale, upper()]), none).mesh == upper().mesh
}

test "a borrowed cell that nobody owns is dropped, with the point that only it used" {
  var orphan = lower()
  orphan.is_borrowed_cell[0] = true
  expect stitch(pile_of([orphan, upper()]), none).mesh == upper().mesh
}

test "a cell that's owned twice is kept once, whatever the order of its corners" (a: u8, b: u8) {
  var again = upper()
  again.mesh.cells[0].swap(a % 4, b % 4)
  again.mesh.cells[0].swap(a / 4 % 4, b / 4 % 4)
  again.mesh.cell_fields[0] = scalar("pressure", [7.0])
  expect stitch(pile_of([upper(), again]), none).mesh == upper().mesh
}

test "cells that rounding has squashed together all keep their values" {
  var pieces = cut(block(2, 1, 2), 2, true, cell => cell / 12)
  for edit piece in pieces {
    for edit point in piece.mesh.points { point.z = 0.0 }
  }

  expect stitch(pile_of(pieces), none).mesh.cell_fields == block(2, 1, 2).mesh.cell_fields
}

test "two thin cells on either side of a face are both kept" {
  pile = pile_of([tent(at(0.3, 0.3, 1e-4)), tent(at(0.3, 0.3, -1e-4))])
  mesh = stitch(pile, each(none, 1.0)).mesh
  expect mesh.points.size == 5 and mesh.cell_fields == pile.mesh.cell_fields
}
