import random

test "the tree finds just the cubes that a search of them all does" (seed: u16, count: u8) {
  var rng = random.new(seed)

  // Whole numbers in a small range make many cubes coincide, or only just touch.
  cubes = List.filled_by(Int(count) + 1, _ => {
    center = Point { x: F64(rng.below(9)), y: F64(rng.below(9)), z: F64(rng.below(9)) }
    (center, F64(rng.below(3)))
  })

  (center, radius) = cubes[count]
  var expected = List<Size>(), found = List<Size>()
  for position, (other, reach) in cubes[..count] {
    if (other - center).max_abs_component() <= radius + reach { expected.push(position) }
  }

  tree = BoundsTree.new(count, i => Bounds.around(cubes[i].0, cubes[i].1))
  tree.each_touching(Bounds.around(center, radius), position => found.push(position))
  expect found.sorted() == expected
}

// How many boxes a search of this region has to look at.
fn BoundsTree.work(self, region: Bounds) -> Int {
  @nodes.sum(node => {
    is_leaf = node.end - node.start <= leaf_size
    if is_leaf and node.bounds.touches(region) { node.end - node.start } else { 0 }
  })
}

// The boxes stand side by side in a row or a sheet, so each has few neighbors. Some may be flat
// lids on the ends of the others, and they may be staggered along their length.
test "a search looks at few boxes, whatever their shape and order" (seed: u16) {
  var rng = random.new(seed)
  count = 8192
  width = [1, 4, 90][rng.below(3)]
  length = [0.0, 1.0, 1e3, 1e6][rng.below(4)]
  (stagger, lid_percent) = [(0.0, 0), (0.2, 0), (0.0, 50), (0.0, 99)][rng.below(4)]
  turn = rng.below(3)
  turned = List.filled_by(3, axis => (axis + turn) % 3)
  var boxes = List.filled_by(count, i => {
    (x, y) = (F64(i / width), F64(i % width))
    is_lid = rng.below(100) < lid_percent
    z = length * if is_lid { F64(rng.below(2)) } else { stagger * rng.float() }
    Bounds.of([[x, y, z], [x + 1.0, y + 1.0, if is_lid { z } else { z + length }]].map(xyz => {
      Point { x: xyz[turned[0]], y: xyz[turned[1]], z: xyz[turned[2]] }
    }))
  })

  rng.shuffle(edit boxes)
  tree = BoundsTree.new(count, i => boxes[i])
  work = boxes[..32].sum(box => tree.work(Bounds.around((box.low + box.high) / 2.0, 0.0)))
  expect work / 32 <= count / 32
}
