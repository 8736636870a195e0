// With only six points, faces are often shared, and corners are often repeated.
type Corner = u32 where it < 6

test "each face is listed with just the cells that have its corners" (drawn: List<[Corner; 4]>) {
  cells: List<Cell> = drawn.map(corners => [corners[0], corners[1], corners[2], corners[3]])
  var expected = Map<Face, List<u32>>()
  for n in 0..216 {
    face = [u32(n / 36), u32(n / 6 % 6), u32(n % 6)]
    for position, cell in cells {
      if face[0] < face[1] < face[2] and face.all(corner => cell.has(corner)) {
        expected.get_or_insert(face, []).push(u32(position))
      }
    }
  }

  faces = match_faces(cells)
  expect faces.open.all(open => expected[open.face] == [open.cell])
  expect faces.matched.all(pair => expected[pair.face] == [pair.first, pair.second])
  expect faces.overshared.all((face, sharers) => sharers.size > 2 and expected[face] == sharers)
  expect faces.open.size + faces.matched.size + faces.overshared.size == expected.size
}

expect apex([7, 2, 9, 4], [2, 7, 9]) == 4
expect apex([7, 2, 9, 2], [2, 7, 9]) == 2
