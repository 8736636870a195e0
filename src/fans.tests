import random

// Each span is in degrees. Fan n's entrance is face 2 * n, and its exit is the next face. Returns
// the faces that end up on one shell.
fn shells_after(take sets: UnionFind, spans: [(F64, F64)]) -> List<List<Size>> {
  fans = List.filled_by(spans.size, n => {
    (start, end) = spans[n]
    Fan { entrance: 2 * n, exit: 2 * n + 1, start: start.to_radians(), end: end.to_radians() }
  })

  join_fans(edit sets, fans.sorted_by(fan => fan.middle()))
  List<Size>.filled_by(2 * spans.size, face => face).group_by(face => sets.find(face)).values()
}

test "an empty wedge outranks the order of the fans' middles" {
  expect shells_after(UnionFind.new(), [(0.0, 170.0), (50.0, 100.0), (100.0, 180.0)])
    == [[0, 5], [1, 4], [2, 3]]
}

test "a fan that covers the others only closes on itself if its faces are on one shell" {
  spans = [(0.0, 180.0), (60.0, 120.0)]
  var sets = UnionFind.new()
  expect shells_after(sets, spans) == [[0, 3], [1, 2]]

  _ = sets.union(0, 1)
  expect shells_after(sets, spans) == [[0, 1], [2, 3]]
}

// The edge is on a flat wall, which is half a turn from face 0 to face 1. Whole meshes seldom have
// this many fans at one edge.
test "a wall's faces are joined to no others, however the fans between them overlap" (seed: u16) {
  var rng = random.new(seed)
  wall = (2.0 * rng.float() - 1.0) * pi
  count = 2 + rng.below(4)
  fans = List.filled_by(count, i => {
    (a, b) = (0.01 + 3.1 * rng.float(), 0.01 + 3.1 * rng.float())
    from = wall + if i == 0 { 0.0 } else { min(a, b) }
    to = wall + if i == 1 { pi } else { max(a, b) }
    lap = if from > pi { tau } else { 0.0 }
    Fan {
      entrance: 3 * i,
      exit: if i == 1 { 1 } else { 3 * i + 2 },
      start: from - lap,
      end: to - lap,
    }
  })

  var sets = UnionFind.new()
  join_fans(edit sets, fans.sorted_by(fan => fan.middle()))
  labels = sets.labels(3 * count)
  expect labels[1] == labels[0] and labels.count(label => label == labels[0]) == 2
}
