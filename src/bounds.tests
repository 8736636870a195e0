import random

test "the tree finds just the cubes that a search of them all does" (seed: u16, count: u8) {
  var rng = random.new(seed)

  // Whole numbers in a small range make many cubes coincide, or only just touch.
  cubes = List.filled_by(Int(count) + 1, _ => {
    center = Point { x: F64(rng.below(9)), y: F64(rng.below(9)), z: F64(rng.below(9)) }
    (center, F64(rng.below(3)))
  })

  (center, radius) = cubes[count]
  var expected = List<Size>(), found = List<Size>()
  for position, (other, reach) in cubes[..count] {
    if (other - center).max_abs_component() <= radius + reach { expected.push(position) }
  }

  tree = BoundsTree.new(count, i => Bounds.around(cubes[i].0, cubes[i].1))
  tree.each_touching(Bounds.around(center, radius), position => found.push(position))
  expect found.sorted() == expected
}
