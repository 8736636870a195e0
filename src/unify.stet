// Decides which of the pieces' points are the same point.
import ./bounds { Bounds }
import ./copies { are_originals }
import ./geometry { corners_of, distance_to_triangle }
import ./mesh { Cell, Mesh, Point, is_in_range }
import ./pile { Pile }
import ./point_tree { PointTree }

part proofs/unify

// How good a point's coordinates and values are, best first.
table Standing           | rank: u8 {
  owned                  | 0
  marked_as_borrowed     | 1
  only_in_borrowed_cells | 2
  unused                 | 3
}

// These are shares of the shortest edge at a point. Since the largest is under a half, the two ends
// of an edge can't both reach a third point, and no cell can collapse.
const usual_reach = 0.001
const max_reach = 0.25

// A low, wide cell has only long edges, so a corner is also held to this share of its distance from
// the face opposite. No other point of a sound mesh is that near, unless it's across a wall.
const max_reach_to_face = 0.45

// The square of a length that's much under this is lost to rounding.
const min_reach = 1e-150

// Returns each point's original. Two points are unified only if they have the same id and each is
// within the other's reach, which is `distance` if that's given. A point that no cell uses is left
// by itself.
pub fn unify_points(pile: Pile, distance: F64?) -> List<Size> {
  claim are_originals(result, pile.mesh.points.size)
  claim keeps_ids_apart(result, pile)
  claim joins_exact_copies(result, pile)
  claim moves_no_point_far(result, pile, distance)
  claim collapses_no_edge(result, pile)

  points = pile.mesh.points
  ids = List.filled_by(points.size, point => pile.id_of(point))
  ranks = ranks_of(pile)

  // Exact copies go first, so that any number of them costs the search only one site.
  site_of = sites_of(points, ids, ranks)
  reaches = reaches_of(pile, site_of, distance)

  var sites = List<Size>()
  for point, site in site_of {
    if site == point and ranks[point] != Standing.unused.rank { sites.push(site) }
  }

  sites.sort_by_int(site => ranks[site])
  prove every site in sites {
    site < points.size and site_of[site] == site and ranks[site] != Standing.unused.rank
  }

  leaders = gather(points, ids, sites, reaches)
  originals = List<Size>.filled_by(points.size, point => {
    if ranks[point] == Standing.unused.rank { point } else { leaders[site_of[point]] }
  })

  prove every point, original in originals {
    is_within(points[point], points[original], reaches[site_of[point]])
  } by {
    same_length(points[point], points[site_of[point]], points[original], points[original])
  }

  proof reaches_are_short(originals, pile, distance, site_of, reaches)
  proof short_moves_collapse_nothing(originals, pile, distance)
  originals
}

pub spec fn keeps_ids_apart(originals: [Size], pile: Pile) -> Bool {
  every point, id in pile.point_ids { pile.point_ids[originals[point]] == id }
}

// Whether corners that are at the same place always have the same original, unless their ids
// differ.
pub spec fn joins_exact_copies(originals: [Size], pile: Pile) -> Bool {
  points = pile.mesh.points
  every a in 0..points.size {
    every b in 0..points.size {
      if is_corner(pile, a) and is_corner(pile, b) and points[a] == points[b] {
        originals[a] == originals[b] or (pile.has_ids() and pile.point_ids[a] != pile.point_ids[b])
      }
    }
  }
}

pub spec fn is_corner(pile: Pile, point: Int) -> Bool {
  any cell in pile.mesh.cells {
    any k in 0..4 { cell[k] == point }
  }
}

pub spec fn moves_no_point_far(originals: [Size], pile: Pile, distance: F64?) -> Bool {
  points = pile.mesh.points
  (every cell in pile.mesh.cells {
    keeps_shape(cell, points, originals, allowed_share(pile, distance))
  })
    and every point, original in originals {
      if distance is some(limit) and limit >= 0.0 {
        is_within(points[point], points[original], limit)
      }
    }
}

// These are README.md's limits, and not the constants above.
spec fn allowed_share(pile: Pile, distance: F64?) -> F64 {
  if distance is none and pile.point_ids.is_empty() { 0.001 } else { 0.25 }
}

// Whether neither end of any edge moves by more than this share of it.
spec fn keeps_shape(cell: Cell, points: [Point], originals: [Size], share: F64) -> Bool {
  every j in 0..4 {
    every i in 0..j { keeps_edge(cell[i], cell[j], points, originals, share) }
  }
}

spec fn keeps_edge(a: u32, b: u32, points: [Point], originals: [Size], share: F64) -> Bool {
  limit = share * (points[a] - points[b]).length()
  points[a] == points[b]
    or (is_within(points[a], points[originals[a]], limit)
      and is_within(points[b], points[originals[b]], limit))
}

spec fn is_within(from: Point, to: Point, limit: F64) -> Bool {
  from == to or (from - to).length() <= limit
}

// The sizes are those for which the prover can follow rounding. Others are only tested.
pub spec fn collapses_no_edge(originals: [Size], pile: Pile) -> Bool {
  points = pile.mesh.points
  if every point in points { is_under(point, 1e25) } {
    every cell in pile.mesh.cells {
      every j in 0..4 {
        every i in 0..j {
          if (points[cell[i]] - points[cell[j]]).length() >= 1e-25 {
            originals[cell[i]] != originals[cell[j]]
          }
        }
      }
    }
  }
}

spec fn is_under(point: Point, limit: F64) -> Bool {
  point.x.abs() <= limit and point.y.abs() <= limit and point.z.abs() <= limit
}

// For each id that several points have, those of them that are corners. The first is the one that
// would be kept if all were unified, and the rest are in order.
pub fn corners_by_id(pile: Pile) -> List<List<Size>> {
  require pile.has_ids()
  claim every a, id in pile.point_ids {
    every b, other in pile.point_ids {
      if a != b and id == other and is_corner(pile, a) and is_corner(pile, b) {
        any corners in result {
          corners.has(a) and corners.has(b) and pile.point_ids.get(corners[0]) == id
        }
      }
    }
  }

  ranks = ranks_of(pile)
  copies.groups(copies.choose_originals(pile.point_ids, ranks))
    .values()
    .map(points => points.filter(point => ranks[point] != Standing.unused.rank))
}

fn ranks_of(pile: Pile) -> List<u8> {
  claim result.size == pile.mesh.points.size
  claim every cell in pile.mesh.cells {
    every k in 0..4 { result[cell[k]] < Standing.unused.rank }
  }

  var ranks = List.filled(pile.mesh.points.size, Standing.unused.rank)
  for position, cell in pile.mesh.cells {
    for corner in cell {
      standing: Standing = if pile.is_borrowed_cell[position] {
        :only_in_borrowed_cells
      } else if pile.is_borrowed_point[corner] {
        :marked_as_borrowed
      } else {
        :owned
      }

      ranks[corner] = min(ranks[corner], standing.rank)
    }
  }

  ranks
}

// A point's site is the best of the points that are at exactly its place, and have its id.
fn sites_of(points: [Point], ids: [Size], ranks: [u8]) -> List<Size> {
  proved require ids.size == points.size, every point in points { is_in_range(point) }
  claim are_originals(result, points.size)
  claim every i, site in result {
    points[site] == points[i] and ids[site] == ids[i] and ranks[site] <= ranks[i]
  }

  claim every i in 0..points.size {
    every j in 0..points.size {
      if points[i] == points[j] and ids[i] == ids[j] { result[i] == result[j] }
    }
  }

  keys = List.filled_by(points.size, i => {
    [bits_of(points[i].x), bits_of(points[i].y), bits_of(points[i].z), u64(ids[i])]
  })

  copies.choose_originals(keys, ranks)
}

// -0 is the same place as 0.
fn bits_of(coordinate: F64) -> u64 {
  if coordinate == 0.0 { 0 } else { coordinate.bits() }
}

// How far each site may move, going by its shortest edge and its nearest face in any piece.
fn reaches_of(pile: Pile, site_of: [Size], distance: F64?) -> List<F64> {
  proved require are_originals(site_of, pile.mesh.points.size)
  claim result.size == site_of.size
  claim every reach in result {
    if distance is some(limit) and limit >= 0.0 { reach <= limit }
  }

  claim every cell in pile.mesh.cells {
    suit_edges(result, cell, pile.mesh.points, site_of, allowed_share(pile, distance))
  }

  points = pile.mesh.points
  share = if distance is none and not pile.has_ids() { usual_reach } else { max_reach }
  var reaches = List.filled(points.size, F64.infinity())
  for done, cell in pile.mesh.cells {
    invariant every reach in reaches { reach >= 0.0 }
    invariant every i in 0..done {
      suit_edges(reaches, pile.mesh.cells[i], points, site_of, share)
    }

    shorten(edit reaches, cell, points, site_of, share)
    keep_off_faces(edit reaches, cell, pile.mesh, site_of)
  }

  reaches.map(reach => {
    // A site with no edge belongs to a cell that's just a dot, and gives no scale to go by.
    if not reach.is_finite() or reach < min_reach { return 0.0 }
    if distance is some(limit) and limit < reach { limit } else { reach }
  })
}

fn shorten(edit reaches: [F64], cell: Cell, points: [Point], site_of: [Size], share: F64) {
  proved require reaches.size == points.size, are_originals(site_of, points.size)
  proved require every k in 0..4 { cell[k] < points.size }
  proved require every point in points { is_in_range(point) }
  proved require 0.0 < share < 1.0, every reach in reaches { reach >= 0.0 }
  claim is_nowhere_longer(reaches, old reaches)
  claim suit_edges(reaches, cell, points, site_of, share)

  for to in 1..4 {
    for from in 0..to {
      invariant is_nowhere_longer(reaches, old reaches)
      invariant every i in 0..from {
        suit_edge(reaches, points, site_of[cell[i]], site_of[cell[to]], share)
      }

      (a, b) = (site_of[cell[from]], site_of[cell[to]])
      if points[a] == points[b] { continue }
      reach = share * (points[a] - points[b]).length()
      proof has_length(points[a], points[b], share)
      reaches[a] = min(reaches[a], reach)
      reaches[b] = min(reaches[b], reach)
    }
  }
}

fn keep_off_faces(edit reaches: [F64], cell: Cell, mesh: Mesh, site_of: [Size]) {
  proved require every reach in reaches { reach >= 0.0 }
  claim is_nowhere_longer(reaches, old reaches)

  // A flat cell gives no scale to go by, and shouldn't keep a seam open.
  [a, b, c, d] = corners_of(mesh, cell)
  if geometry.side_of(a, b, c, d) == :level { return }

  distances = [
    distance_to_triangle(a, b, c, d),
    distance_to_triangle(b, c, d, a),
    distance_to_triangle(c, d, a, b),
    distance_to_triangle(d, a, b, c),
  ]
  for k, corner in cell {
    reach = max_reach_to_face * distances[k]
    if 0.0 <= reach < reaches[site_of[corner]] { reaches[site_of[corner]] = reach }
  }
}

// Each site in turn, if it's still free, becomes the leader of the free sites in its reach that
// have its id. Only leaders gather others, so a chain of near points can't drag one a long way.
fn gather(points: [Point], ids: [Size], sites: [Size], reaches: [F64]) -> List<Size> {
  proved require ids.size == points.size
  claim are_led(result, points, ids, sites, reaches)

  tree = PointTree.new(sites.size, i => points[sites[i]])
  var leaders = List<Size>.filled_by(points.size, point => point)
  var is_settled = List.filled(points.size, false), near = List<Size>()
  for leader in sites {
    // A site that has a leader is settled, and so is that leader, so no chain can form.
    invariant are_led(leaders, points, ids, sites, reaches) and are_settled(leaders, is_settled)

    if is_settled[leader] { continue }
    is_settled[leader] = true

    // A copy's own piece may lack the cell that limits it, so the least reach holds for them all.
    var reach = reaches[leader]
    near.clear()
    tree.each_in(Bounds.around(points[leader], reaches[leader]), i => {
      invariant identical(reach, reaches[leader]) or not reach.is_nan()
      invariant every site in near {
        site < reaches.size and reach <= reaches[site] and ids[site] == ids[leader]
      }

      site = sites[i]
      limit = min(reaches[leader], reaches[site])
      if not is_settled[site]
          and ids[site] == ids[leader]
          and limit > 0.0
          and (points[site] - points[leader]).length() <= limit {
        near.push(site)
        if limit < reach { reach = limit }
      }
    })

    for site in near {
      invariant is_settled[leader] and leaders[leader] == leader
      invariant are_led(leaders, points, ids, sites, reaches) and are_settled(leaders, is_settled)

      if not is_settled[site] and (points[site] - points[leader]).length() <= reach {
        is_settled[site] = true
        leaders[site] = leader
      }
    }
  }

  leaders
}
