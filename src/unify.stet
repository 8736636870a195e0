// Decides which of the pieces' points are the same point.
import ./bounds { Bounds, BoundsTree }
import ./copies
import ./mesh { Point }
import ./pile { Pile }

// How good a point's coordinates and values are, best first.
table Standing           | rank: u8 {
  owned                  | 0
  marked_as_borrowed     | 1
  only_in_borrowed_cells | 2
  unused                 | 3
}

// These are shares of the shortest edge at a point. Since the largest is under a half, the two ends
// of an edge can't both reach a third point, and no cell can collapse.
const usual_reach = 0.001
const max_reach = 0.25

// Returns each point's original. Two points are unified only if each is within the other's reach,
// which is `distance` if that's given. A point that no cell uses is left by itself.
pub fn unify_points(pile: Pile, distance: F64?) -> List<Size> {
  points = pile.mesh.points
  ranks = ranks_of(pile)

  // Exact copies go first, so that any number of them costs the search only one site.
  site_of = copies.choose_originals(points.map(point => exact_key(point)), ranks)
  reaches = shortest_edges(pile, site_of).map(edge => {
    if distance is some(limit) { min(limit, max_reach * edge) } else { usual_reach * edge }
  })

  var sites = List<Size>()
  for point, site in site_of {
    if site == point and ranks[point] != Standing.unused.rank { sites.push(site) }
  }

  sites.sort_by_int(site => ranks[site])
  leaders = gather(points, sites, reaches)
  List.filled_by(points.size, point => {
    if ranks[point] == Standing.unused.rank { point } else { leaders[site_of[point]] }
  })
}

fn ranks_of(pile: Pile) -> List<u8> {
  var ranks = List.filled(pile.mesh.points.size, Standing.unused.rank)
  for position, cell in pile.mesh.cells {
    for corner in cell {
      standing: Standing = if pile.is_borrowed_cell[position] {
        :only_in_borrowed_cells
      } else if pile.is_borrowed_point[corner] {
        :marked_as_borrowed
      } else {
        :owned
      }

      ranks[corner] = min(ranks[corner], standing.rank)
    }
  }

  ranks
}

// Adding zero turns -0 into 0.
fn exact_key(point: Point) -> [u64; 3] {
  [(point.x + 0.0).bits(), (point.y + 0.0).bits(), (point.z + 0.0).bits()]
}

// The length of the shortest edge at each site, in any piece.
fn shortest_edges(pile: Pile, site_of: [Size]) -> List<F64> {
  points = pile.mesh.points
  var shortest = List.filled(points.size, F64.infinity())
  for cell in pile.mesh.cells {
    for (from, to) in [(0, 1), (0, 2), (0, 3), (1, 2), (1, 3), (2, 3)] {
      (a, b) = (site_of[cell[from]], site_of[cell[to]])
      if a == b { continue }
      length = (points[a] - points[b]).length()
      shortest[a] = min(shortest[a], length)
      shortest[b] = min(shortest[b], length)
    }
  }

  // A site with no edge belongs to a cell that's just a dot, and gives no scale to go by.
  shortest.map(length => if length.is_finite() { length } else { 0.0 })
}

// Each site in turn, if it's still free, becomes the leader of the free sites in its reach. Only
// leaders gather others, so a chain of near points can't drag one a long way.
fn gather(points: [Point], sites: [Size], reaches: [F64]) -> List<Size> {
  tree = BoundsTree.new(sites.size, i => Bounds.around(points[sites[i]], 0.0))
  var leaders = List<Size>.filled_by(points.size, point => point)
  var is_settled = List.filled(points.size, false)
  for leader in sites {
    if is_settled[leader] { continue }
    is_settled[leader] = true
    tree.each_touching(Bounds.around(points[leader], reaches[leader]), i => {
      site = sites[i]
      reach = min(reaches[leader], reaches[site])
      if not is_settled[site]
          and reach > 0.0
          and (points[site] - points[leader]).length() <= reach {
        is_settled[site] = true
        leaders[site] = leader
      }
    })
  }

  leaders
}
