import random
import ./geometry { center_of }
import ./mesh { Cell, Point }
import ./parts
import ./samples { at, block, slit, split }

// The number of cells that would fill each hole, largest first. A block's cells are all a sixth.
fn hole_sizes(mesh: Mesh) -> List<F64> {
  matching = faces.match_faces(mesh.cells)
  inner_shells(mesh, matching.open, parts.of_cells(mesh.cells.size, matching))
    .map(shell => (-6.0 * shell.volume).round())
}

fn without(whole: Mesh, is_lost: fn(Size) -> Bool) -> Mesh {
  var cells = List<Cell>()
  for position, cell in whole.cells {
    if not is_lost(position) { cells.push(cell) }
  }

  Mesh { points: whole.points, cells }
}

test "a hollow is a hole, but a dent or a tunnel isn't" {
  whole = block(3, 3, 3).mesh
  expect hole_sizes(whole).is_empty()
  expect hole_sizes(without(whole, cell => cell / 6 == 13)) == [6.0]
  expect hole_sizes(without(whole, cell => cell / 6 == 12)).is_empty()
  expect hole_sizes(without(whole, cell => 12 <= cell / 6 <= 14)).is_empty()
}

test "a hole is found even if its surface comes before the outside" {
  var mesh = without(block(3, 3, 3).mesh, cell => cell == 80)
  mesh.cells.rotate_left(78)
  expect hole_sizes(mesh) == [1.0]
}

test "a hole is found far from the origin, and among cells that are numbered backward" {
  var mesh = without(block(3, 3, 3).mesh, cell => cell == 80)
  for edit point in mesh.points { point += at(1e9, -1e9, 1e9) }
  for edit cell in mesh.cells[..81] { cell.swap(0, 1) }
  expect hole_sizes(mesh) == [1.0]
}

// The model floods the lost cells, through the faces that they share. A pool is a hole unless it
// has a face on the side of the block. It gives the number of holes, and not their sizes, since
// cells can be left floating in one.
fn flooded_holes(whole: Mesh, side: F64, lost: [Cell]) -> Int {
  var left = copy lost, count = 0
  while left.pop() is some(start) {
    var pool: List<Cell> = [start], at_cell = 0
    while at_cell < pool.size {
      cell = pool[at_cell]
      at_cell += 1
      pool.extend(left.filter(other => other.count(corner => cell.has(corner)) == 3))
      left.retain(other => not pool.has(other))
    }

    leaks = pool.any(cell => [0, 1, 2].any(axis => [0.0, side].any(plane => {
      cell.count(corner => whole.points[corner].component(axis) == plane) == 3
    })))

    if not leaks { count += 1 }
  }

  count
}

test "the holes are the ones that a flood finds, whichever cells are lost" (seed: u16) {
  var rng = random.new(seed)
  whole = block(3, 3, 3).mesh
  percent = rng.below(60)
  lost = whole.cells.filter(_ => rng.below(100) < percent)
  sizes = hole_sizes(without(whole, cell => lost.has(whole.cells[cell])))
  expect sizes.size == flooded_holes(whole, 3.0, lost)
  expect sizes.all(size => size >= 1.0)
}

// Some of the cells at a point get their own copy of it, in another place.
fn with_stray(mesh: Mesh, from: Point, to: Point, is_moved: fn(Size) -> Bool) -> Mesh {
  var torn = slit(samples.piece_of(mesh.points, mesh.cells), point => point == from, is_moved).mesh
  for edit point in torn.points[mesh.points.size..] { point = to }
  torn
}

// Whether these points are all on one side of a block of 3 x 3 x 3.
fn is_on_side(points: [Point]) -> Bool {
  [0, 1, 2].any(axis => [0.0, 3.0].any(plane => {
    points.all(point => (point.component(axis) - plane).abs() < 1e-9)
  }))
}

// The block's surface stays whole, but it's only three cubes wide, so most faults touch it. Splits
// put more cells around its edges. Stray points go anywhere inside it, even if that inverts cells.
fn damaged_inside(edit rng: random.Rng) -> Mesh {
  var whole = block(3, 3, 3)
  for _ in 0..rng.below(80) {
    var corners = copy whole.mesh.cells[rng.below(whole.mesh.cells.size)]
    rng.shuffle(edit corners)
    size = 2 + rng.below(3)
    whole = split(whole, corners[..size], List.filled_by(size, _ => 0.1 + rng.float()))
  }

  percent = [0, 5, 20][rng.below(3)]
  var mesh = without(whole.mesh, cell => {
    rng.below(100) < percent
      and not faces.faces_of(whole.mesh.cells[cell])
        .any(face => is_on_side(corners_of(whole.mesh, face)))
  })

  inner_points = mesh.points.filter(point => not is_on_side([point]))
  for _ in 0..1 + rng.below(4) {
    from = inner_points[rng.below(inner_points.size)]
    to = from.mix(at(rng.float(), rng.float(), rng.float()) * 3.0, rng.float())
    is_ahead = mesh.cells.map(cell => {
      (center_of(corners_of(mesh, cell)) - from).dot(to - from) > 0.0
    })

    cut = rng.below(3)
    mesh = with_stray(mesh, from, to, cell => {
      [is_ahead[cell], not is_ahead[cell], rng.below(2) == 0][cut]
    })
  }

  mesh
}

test "if the surface is whole, every other open face is on a hole or an overlap" (seed: u16) {
  var rng = random.new(seed)
  var mesh = damaged_inside(edit rng)
  matching = faces.match_faces(mesh.cells)
  is_outer = matching.open.map(open => is_on_side(corners_of(mesh, open.face)))

  // The cells may be thin layers that lean.
  thickness = [1.0, 1e-3][rng.below(2)]
  lean = [0.0, 0.7][rng.below(2)]
  for edit point in mesh.points { point.x = point.x * thickness + point.y * lean }

  // A part that floats inside is reported as detached, and its own faces needn't be.
  part_of = parts.of_cells(mesh.cells.size, matching)
  var anchored = Set<Size>()
  for face, open in matching.open {
    if is_outer[face] { anchored.add(part_of[open.cell]) }
  }

  listed = Set.of(inner_shells(mesh, matching.open, part_of).flat_map(shell => shell.faces))
  for face, open in matching.open {
    if anchored.has(part_of[open.cell]) { expect listed.has(face) == not is_outer[face] }
  }
}

test "a lost cell that only touches an overlap is a hole of its own" {
  whole = block(3, 3, 3).mesh
  stray = at(1.0, each(1.0, 2.0), each(1.0, 2.0))
  depth = each(0.5, 1.5)
  torn = with_stray(whole, stray, stray + at(depth, 0.0, 0.0), cell => cell / 6 % 3 == 0)
  open = Set.of(faces.match_faces(torn.cells).open.map(side => side.face))
  expect hole_sizes(torn) == [-6.0 * depth]
  for lost, cell in torn.cells {
    if faces.faces_of(cell).any(face => open.has(face)) or cell.has(64) { continue }
    expect hole_sizes(without(torn, other => other == lost)) == [1.0, -6.0 * depth]
  }
}

test "a stray corner may land on a point of the surface, and lay an edge along it" {
  var mesh = block(3, 3, 3).mesh
  edit cell = mesh.cells.first_where(corners => corners.sorted() == [17, 21, 22, 38])
    else panic("the block has it")
  cell[cell.find(21) else -1] = 16
  expect hole_sizes(mesh).size == 1
}
