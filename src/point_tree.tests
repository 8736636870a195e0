import random

fn drawn_point(edit rng: random.Rng) -> Point {
  Point { x: rng.float() - 0.5, y: rng.float() - 0.5, z: rng.float() - 0.5 }
}

test "the tree finds just the points that a search of them all does" (seed: u16, count: u8) {
  var rng = random.new(seed)

  // Whole numbers in a small range make many points coincide, or only just touch the cube.
  points = List.filled_by(Int(count) + 1, _ => {
    Point { x: F64(rng.below(9)), y: F64(rng.below(9)), z: F64(rng.below(9)) }
  })

  (center, radius) = (points[count], F64(rng.below(5)))
  var expected = List<Size>(), found = List<Size>()
  for position, other in points[..count] {
    if (other - center).max_abs_component() <= radius { expected.push(position) }
  }

  tree = PointTree.new(count, i => points[i])
  tree.each_in(Bounds.around(center, radius), position => found.push(position))
  expect found.sorted() == expected
}

// Three directions at right angles: the axes in some order, or any others.
fn drawn_axes(edit rng: random.Rng) -> [Point; 3] {
  turn = rng.below(6)
  if turn < 3 {
    return [axes[turn], axes[(turn + 1) % 3], axes[(turn + 2) % 3]]
  }

  first = drawn_point(edit rng).normalize_or_zero()
  second = first.cross(drawn_point(edit rng)).normalize_or_zero()
  [first, second, first.cross(second)]
}

// The shape may be flat or thin, and far from the origin. Many of the middles are on its surface.
test "a search misses no middle that's in its shape, and visits none twice" (seed: u16) {
  var rng = random.new(seed)
  var edges = drawn_axes(edit rng)
  for edit edge in edges { edge = edge * [0.0, 1e-6, 1.0, 1e4][rng.below(4)] }
  [u, v, w] = edges
  home = drawn_point(edit rng) * [0.0, 1e9][rng.below(2)]
  corners = List.filled_by(3 + rng.below(2), _ => {
    home + u * rng.float() + v * rng.float() + w * rng.float()
  })

  sweep = drawn_point(edit rng) * [0.0, 1e-3, 1e5][rng.below(3)]
  faces = List.filled_by(200, i => {
    var point = corners[rng.below(corners.size)]
    for corner in corners { point += (corner - point) * [0.0, rng.float()][rng.below(2)] }
    point += sweep * [-1.0, 1.0, rng.float()][rng.below(3)]
    if i >= 100 { point += drawn_point(edit rng) * 10.0 }
    [point + u, point - u + v, point - v]
  })

  var found = List<Size>()
  PointTree.of_middles(faces).each_near(corners, sweep, position => found.push(position))
  expect Set.of(found).size == found.size and found.count(position => position < 100) == 100
}

// The faces stand side by side in a row or a sheet, at any angle, so each has few neighbors. Some
// may be flat lids on the ends of the others, and they may be staggered along their length.
fn check_work(seed: u16) {
  var rng = random.new(seed)
  count = 8192
  width = [1, 4, 90][rng.below(3)]
  length = [0.0, 1.0, 1e3, 1e6][rng.below(4)]
  (stagger, lid_percent) = [(0.0, 0), (0.2, 0), (0.0, 50), (0.0, 99)][rng.below(4)]
  [u, v, w] = drawn_axes(edit rng)
  var faces = List.filled_by(count, i => {
    is_lid = rng.below(100) < lid_percent
    z = length * if is_lid { F64(rng.below(2)) } else { stagger * rng.float() }
    corner = u * F64(i / width) + v * F64(i % width) + w * z
    [corner, corner + [u, v][rng.below(2)], corner + u + v + w * if is_lid { 0.0 } else { length }]
  })

  rng.shuffle(edit faces)
  tree = PointTree.of_middles(faces)
  var work = 0
  for face in faces[..32] {
    tree.each_leaf_near(Shape(face, grain_of(face)[2] * 0.25), items => { work += items.size })
  }

  expect work / 32 <= count / 32
}

test "a search looks at few faces, whatever their shape, slant and order" (seed: u16) {
  check_work(seed)
}

test "a search looks at few faces for a small face among long ones, and in a staggered row" {
  check_work(each(6, 55_985))
}
