// What the helpers of unify.stet promise each other, and the facts about floats that it needs.
part of unify

// Whether the reach at both ends of each edge between these corners is at most a share of it.
spec fn suit_edges(
  reaches: [F64],
  corners: [u32],
  points: [Point],
  site_of: [Size],
  share: F64,
) -> Bool {
  every j in 0..corners.size {
    every i in 0..j {
      suit_edge(reaches, points, site_of[corners[i]], site_of[corners[j]], share)
    }
  }
}

spec fn suit_edge(reaches: [F64], points: [Point], a: Size, b: Size, share: F64) -> Bool {
  limit = share * (points[a] - points[b]).length()
  a == b or (reaches[a] <= limit and reaches[b] <= limit)
}

spec fn is_nowhere_longer(lengths: [F64], earlier: [F64]) -> Bool {
  lengths.size == earlier.size and every i, length in lengths { 0.0 <= length <= earlier[i] }
}

// Whether each site leads itself, or has a leader within its reach that does.
spec fn are_led(leaders: [Size], points: [Point], sites: [Size], reaches: [F64]) -> Bool {
  are_originals(leaders, points.size) and every site, leader in leaders {
    site == leader
      or (sites.has(leader)
        and site < reaches.size
        and (points[site] - points[leader]).length() <= reaches[site])
  }
}

spec fn are_settled(leaders: [Size], is_settled: [Bool]) -> Bool {
  is_settled.size == leaders.size and every site, leader in leaders {
    site == leader or (is_settled[site] and is_settled[leader])
  }
}

proof fn has_length(a: Point, b: Point, share: F64) {
  require is_in_range(a), is_in_range(b), 0.0 < share < 1.0
  claim share * (a - b).length() >= 0.0
}

// The sign of a zero makes no difference.
proof fn same_length(a: Point, other_a: Point, b: Point, other_b: Point) {
  claim if a == other_a and b == other_b {
    identical((a - b).length(), (other_a - other_b).length())
  }
}

proof fn reaches_are_short(
  originals: [Size],
  pile: Pile,
  distance: F64?,
  site_of: [Size],
  reaches: [F64],
) {
  spec points = pile.mesh.points
  spec share = allowed_share(distance)

  require are_originals(originals, points.size), are_originals(site_of, points.size)
  require reaches.size == points.size
  require every i, site in site_of { points[site] == points[i] }
  require every reach in reaches {
    if distance is some(limit) and limit >= 0.0 { reach <= limit }
  }

  require every cell in pile.mesh.cells { suit_edges(reaches, cell, points, site_of, share) }
  require every i, original in originals {
    is_within(points[i], points[original], reaches[site_of[i]])
  }

  claim moves_no_point_far(originals, pile, distance)

  prove every cell in pile.mesh.cells { keeps_shape(cell, points, originals, share) } by {
    prove every j in 0..4 {
      every i in 0..j { keeps_edge(cell[i], cell[j], points, originals, share) }
    } by {
      prove suit_edge(reaches, points, site_of[cell[i]], site_of[cell[j]], share)
      same_length(
        points[cell[i]],
        points[site_of[cell[i]]],
        points[cell[j]],
        points[site_of[cell[j]]],
      )
    }
  }
}
