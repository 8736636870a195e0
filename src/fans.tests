import random

// The edge is on a flat wall, which is half a turn from face 0 to face 1. Whole meshes seldom have
// this many fans at one edge.
test "a wall's faces are joined to no others, however the fans between them overlap" (seed: u16) {
  var rng = random.new(seed)
  wall = (2.0 * rng.float() - 1.0) * pi
  count = 2 + rng.below(4)
  fans = List.filled_by(count, i => {
    (a, b) = (0.01 + 3.1 * rng.float(), 0.01 + 3.1 * rng.float())
    from = wall + if i == 0 { 0.0 } else { min(a, b) }
    to = wall + if i == 1 { pi } else { max(a, b) }
    lap = if from > pi { tau } else { 0.0 }
    Fan {
      entrance: 3 * i,
      exit: if i == 1 { 1 } else { 3 * i + 2 },
      start: from - lap,
      end: to - lap,
    }
  })

  var sets = UnionFind.new()
  join_fans(edit sets, fans.sorted_by(fan => fan.middle()))
  labels = sets.labels(3 * count)
  expect labels[1] == labels[0] and labels.count(label => label == labels[0]) == 2
}
