// What the helpers of unify.stet promise each other, and the facts about floats that it needs.
part of unify

// Whether the reach at both ends of each edge between these corners is at most a share of it.
spec fn suit_edges(
  reaches: [F64],
  corners: [u32],
  points: [Point],
  site_of: [Size],
  share: F64,
) -> Bool {
  every j in 0..corners.size {
    every i in 0..j {
      suit_edge(reaches, points, site_of[corners[i]], site_of[corners[j]], share)
    }
  }
}

spec fn suit_edge(reaches: [F64], points: [Point], a: Size, b: Size, share: F64) -> Bool {
  limit = share * (points[a] - points[b]).length()
  points[a] == points[b] or (reaches[a] <= limit and reaches[b] <= limit)
}

spec fn is_nowhere_longer(lengths: [F64], earlier: [F64]) -> Bool {
  lengths.size == earlier.size and every i, length in lengths { 0.0 <= length <= earlier[i] }
}

// Whether each site leads itself, or has a leader with its id and within its reach that does.
spec fn are_led(
  leaders: [Size],
  points: [Point],
  ids: [Size],
  sites: [Size],
  reaches: [F64],
) -> Bool {
  are_originals(leaders, points.size) and every site, leader in leaders {
    site == leader
      or (sites.has(leader)
        and ids[site] == ids[leader]
        and site < reaches.size
        and (points[site] - points[leader]).length() <= reaches[site])
  }
}

spec fn are_settled(leaders: [Size], is_settled: [Bool]) -> Bool {
  is_settled.size == leaders.size and every site, leader in leaders {
    site == leader or (is_settled[site] and is_settled[leader])
  }
}

proof fn has_length(a: Point, b: Point, share: F64) {
  require is_in_range(a), is_in_range(b), 0.0 < share < 1.0
  claim share * (a - b).length() >= 0.0
}

// The sign of a zero makes no difference.
proof fn same_length(a: Point, other_a: Point, b: Point, other_b: Point) {
  claim if a == other_a and b == other_b {
    identical((a - b).length(), (other_a - other_b).length())
  }
}

proof fn reaches_are_short(
  originals: [Size],
  pile: Pile,
  distance: F64?,
  site_of: [Size],
  reaches: [F64],
) {
  spec points = pile.mesh.points
  spec share = allowed_share(pile, distance)

  require are_originals(originals, points.size), are_originals(site_of, points.size)
  require reaches.size == points.size
  require every i, site in site_of { points[site] == points[i] }
  require every reach in reaches {
    if distance is some(limit) and limit >= 0.0 { reach <= limit }
  }

  require every cell in pile.mesh.cells { suit_edges(reaches, cell, points, site_of, share) }
  require every i, original in originals {
    is_within(points[i], points[original], reaches[site_of[i]])
  }

  claim moves_no_point_far(originals, pile, distance)

  prove every cell in pile.mesh.cells { keeps_shape(cell, points, originals, share) } by {
    prove every j in 0..4 {
      every i in 0..j { keeps_edge(cell[i], cell[j], points, originals, share) }
    } by {
      same_length(
        points[cell[i]],
        points[site_of[cell[i]]],
        points[cell[j]],
        points[site_of[cell[j]]],
      )
    }
  }
}

proof fn short_moves_collapse_nothing(originals: [Size], pile: Pile, distance: F64?) {
  spec points = pile.mesh.points
  spec share = allowed_share(pile, distance)

  require are_originals(originals, points.size), moves_no_point_far(originals, pile, distance)

  claim collapses_no_edge(originals, pile)

  if every point in points { is_under(point, 1e25) } {
    prove every cell in pile.mesh.cells {
      every j in 0..4 {
        every i in 0..j {
          if (points[cell[i]] - points[cell[j]]).length() >= 1e-25 {
            originals[cell[i]] != originals[cell[j]]
          }
        }
      }
    } by {
      ends_stay_apart(points[cell[i]], points[cell[j]], points[originals[cell[i]]], share)
    }
  }
}

// If both ends of an edge were within a quarter of it from c, they'd differ by about half of it at
// most along each axis. The edge would then be under 0.93 of its own length.
proof fn ends_stay_apart(a: Point, b: Point, c: Point, share: F64) {
  spec edge = (a - b).length()
  spec limit = share * edge

  require is_under(a, 1e25), is_under(b, 1e25), is_under(c, 1e25), edge >= 1e-25
  require share == 0.001 or share == 0.25

  claim a != b and not (is_within(a, c, limit) and is_within(b, c, limit))

  prove limit <= 0.25 * edge

  if is_within(a, c, limit) and is_within(b, c, limit) {
    near_on_each_axis(a, c, edge)
    near_on_each_axis(b, c, edge)
    near_each_other(a.x, b.x, c.x, edge)
    near_each_other(a.y, b.y, c.y, edge)
    near_each_other(a.z, b.z, c.z, edge)
    shorter_than_box(a - b, 0.53 * edge)
    shrinks(edge)
  }
}

proof fn near_each_other(a: F64, b: F64, c: F64, edge: F64) {
  require a.abs() <= 1e25, b.abs() <= 1e25, c.abs() <= 1e25, 1e-25 <= edge <= 1e26
  require (a - c).abs() <= 0.26 * edge, (b - c).abs() <= 0.26 * edge
  claim (a - b).abs() <= 0.53 * edge
}

proof fn near_on_each_axis(a: Point, c: Point, edge: F64) {
  require is_under(a, 1e25), is_under(c, 1e25), 1e-25 <= edge <= 1e26
  require is_within(a, c, 0.25 * edge)
  claim is_under(a - c, 0.26 * edge)

  step = a - c
  prove is_under(step, 2e25)
  if a != c {
    squares = step.dot(step)
    prove squares <= 1e59

    // No axis is special, though the prover can do the last by itself.
    under_root(step.x, squares, edge)
    under_root(step.y, squares, edge)
    under_root(step.z, squares, edge)
  }
}

proof fn under_root(part: F64, squares: F64, edge: F64) {
  require part.abs() <= 1e29, part * part <= squares, squares <= 1e59
  require 1e-25 <= edge <= 1e26, squares.sqrt() <= 0.25 * edge
  claim part.abs() <= 0.26 * edge

  x = part.abs()
  if x >= 1e-30 {
    root = squares.sqrt()
    prove x <= 1.01 * root
  }
}

// 1.74 is just over the square root of 3.
proof fn shorter_than_box(step: Point, side: F64) {
  require is_under(step, side), 1e-28 <= side <= 1e29
  claim step.length() <= 1.74 * side
}

proof fn shrinks(edge: F64) {
  require 1e-25 <= edge <= 1e26
  claim 1.74 * (0.53 * edge) < edge
}
