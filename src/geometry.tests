import ./samples { at }

test "the side is exact for whole numbers" (xyz: [i8; 12]) {
  n = xyz.map(value => Int(value) % 4)
  [a, b, c, d] = List.filled_by(4, i => at(F64(n[3 * i]), F64(n[3 * i + 1]), F64(n[3 * i + 2])))
    else panic("four")
  e = List.filled_by(9, i => n[i + 3] - n[i % 3])
  determinant = e[0] * (e[4] * e[8] - e[5] * e[7])
    - e[1] * (e[3] * e[8] - e[5] * e[6])
    + e[2] * (e[3] * e[7] - e[4] * e[6])
  expect side_of(a, b, c, d)
    == if determinant > 0 { :in_front } else if determinant < 0 { :behind } else { :level }
}

test "a very thin or very small cell isn't level" {
  scale = each(1e-40, 1.0, 1e50)
  (a, b, c) = (at(0.0, 0.0, 0.0), at(scale, 0.0, 0.0), at(0.0, scale, 0.0))
  expect side_of(a, b, c, at(0.3, 0.3, 1e-20) * scale) == :in_front
}

test "rounding doesn't give a repeated corner a side" {
  (a, b, c) = (at(0.1, 0.2, 0.3), at(0.7, 1.1, 0.9), at(1.3, 0.6, 1.7))
  expect side_of(a, b, c, each(a, b, c)) == :level
}

test "the distance to a triangle is that to the nearest of many points on it" (xyz: [i8; 12]) {
  n = xyz.map(value => F64(Int(value) % 5))
  [point, a, b, c] =
    List.filled_by(4, i => at(n[3 * i], n[3 * i + 1], n[3 * i + 2])) else panic("four")
  var nearest = F64.infinity()
  for i in 0..=100 {
    for j in 0..=100 - i {
      sample = a + (b - a) * (F64(i) / 100.0) + (c - a) * (F64(j) / 100.0)
      nearest = min(nearest, (point - sample).length())
    }
  }

  // No edge is over 14 long, so every part of the triangle is within 0.14 of a sample.
  for scale in [1e-60, 1.0, 1e49] {
    distance = distance_to_triangle(point * scale, a * scale, b * scale, c * scale) / scale
    expect nearest - 0.14 <= distance <= nearest + 1e-9
  }
}

test "a cell holds the points on and within its surface, even if it's inverted" {
  (x, y, z) = (each(-1..=4), each(-1..=4), each(-1..=4))
  point = at(F64(x), F64(y), F64(z))
  (a, b, c, d) = (at(0.0, 0.0, 0.0), at(4.0, 0.0, 0.0), at(0.0, 4.0, 0.0), at(0.0, 0.0, 4.0))
  is_in = x >= 0 and y >= 0 and z >= 0 and x + y + z <= 4
  expect is_in_cell(point, [a, b, c, d]) == is_in and is_in_cell(point, [b, a, c, d]) == is_in
  expect not is_in_cell(point, [a, b, c, c])
}
