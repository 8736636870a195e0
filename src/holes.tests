import random
import ./mesh { Cell }
import ./samples { at, block }

// The number of cells that would fill each hole, largest first. A block's cells are all a sixth.
fn hole_sizes(mesh: Mesh) -> List<F64> {
  matching = faces.match_faces(mesh.cells)
  inner_shells(mesh, matching.open, parts(mesh.cells.size, matching))
    .map(shell => (-6.0 * shell.volume).round())
}

fn without(whole: Mesh, is_lost: fn(Size) -> Bool) -> Mesh {
  var cells = List<Cell>()
  for position, cell in whole.cells {
    if not is_lost(position) { cells.push(cell) }
  }

  Mesh { points: whole.points, cells }
}

test "a hollow is a hole, but a dent or a tunnel isn't" {
  whole = block(3, 3, 3).mesh
  expect hole_sizes(whole).is_empty()
  expect hole_sizes(without(whole, cell => cell / 6 == 13)) == [6.0]
  expect hole_sizes(without(whole, cell => cell / 6 == 12)).is_empty()
  expect hole_sizes(without(whole, cell => 12 <= cell / 6 <= 14)).is_empty()
}

test "a hole is found even if its wall comes before the outside" {
  var mesh = without(block(3, 3, 3).mesh, cell => cell == 80)
  mesh.cells.rotate_left(78)
  expect hole_sizes(mesh) == [1.0]
}

test "a hole is found far from the origin, and among cells that are numbered backward" {
  var mesh = without(block(3, 3, 3).mesh, cell => cell == 80)
  for edit point in mesh.points { point += at(1e9, -1e9, 1e9) }
  for edit cell in mesh.cells[..81] { cell.swap(0, 1) }
  expect hole_sizes(mesh) == [1.0]
}

// The model floods the lost cells, through the faces that they share. A pool is a hole unless it
// has a face on the side of the block. It gives the number of holes, and not their sizes, since
// cells can be left floating in one.
fn flooded_holes(whole: Mesh, side: F64, lost: [Cell]) -> Int {
  var left = copy lost, count = 0
  while left.pop() is some(start) {
    var pool: List<Cell> = [start], at_cell = 0
    while at_cell < pool.size {
      cell = pool[at_cell]
      at_cell += 1
      pool.extend(left.filter(other => other.count(corner => cell.has(corner)) == 3))
      left.retain(other => not pool.has(other))
    }

    leaks = pool.any(cell => [0, 1, 2].any(axis => [0.0, side].any(wall => {
      cell.count(corner => whole.points[corner].component(axis) == wall) == 3
    })))

    if not leaks { count += 1 }
  }

  count
}

test "the holes are the ones that a flood finds, whichever cells are lost" (seed: u16) {
  var rng = random.new(seed)
  whole = block(3, 3, 3).mesh
  percent = rng.below(60)
  lost = whole.cells.filter(_ => rng.below(100) < percent)
  sizes = hole_sizes(without(whole, cell => lost.has(whole.cells[cell])))
  expect sizes.size == flooded_holes(whole, 3.0, lost)
  expect sizes.all(size => size >= 1.0)
}
