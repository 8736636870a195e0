// Finds the ids whose corners ended up as several points.
import ./figures { measure }
import ./findings { Finding }
import ./mesh { Point }
import ./pile { PiecePair, Pile }
import ./unify { is_corner }

// The corners that have the id begin with the one that would be kept if all were unified. The rest
// are in the pile's order, and those that weren't unified with it are apart.
pub data SplitPoint { id: Size, corners: List<Size>, apart: List<Size> }

// Whether these two corners have one id, and weren't unified.
pub spec fn are_split(pile: Pile, originals: [Size], a: Int, b: Int) -> Bool {
  pile.point_ids.get(a) is some(id)
    and pile.point_ids.get(b) == id
    and is_corner(pile, a)
    and is_corner(pile, b)
    and originals.get(a) != originals.get(b)
}

// They're in the order of their ids.
pub fn find(pile: Pile, originals: [Size]) -> List<SplitPoint> {
  claim every a in 0..originals.size {
    every b in 0..originals.size {
      if are_split(pile, originals, a, b) {
        any split in result {
          split.corners.has(a) and pile.point_ids.get(split.corners[0]) == pile.point_ids[a]
        }
      }
    }
  }

  if not pile.has_ids() { return [] }

  groups = unify.corners_by_id(pile)
    .filter(corners => corners.any(corner => originals[corner] != originals[corners[0]]))
  found = groups.map(corners => {
    apart = corners.filter(corner => originals[corner] != originals[corners[0]])
    SplitPoint { id: pile.point_ids[corners[0]], corners, apart }
  })

  found.sorted_by(split => split.id)
}

pub fn SplitPoint.finding(self, pile: Pile) -> Finding {
  claim result.kind == :split_point and result.points == @corners
  claim result.at is some(at) and identical(at, pile.mesh.points[@corners[0]])

  first = @corners[0]
  at = pile.mesh.points[first]
  furthest = @apart.max_by(point => (pile.mesh.points[point] - at).length())
    else panic("a split point has a copy that's apart")
  gap = (pile.mesh.points[furthest] - at).length()
  home = pile.point_origin(first).piece
  others = Set.of(@apart.map(point => pile.point_origin(point).piece)).keys()
  Finding {
    kind: :split_point,
    at,
    detail: "id {@id} is {pile.point_name(first)}, "
      + "but {pile.point_name(furthest)} is {measure(gap)} away",
    seams: others.filter(piece => piece != home).map(piece => PiecePair.of(home, piece)),
    points: @corners,
  }
}

// Whether each corner of a split id is in a finding, at the place of a point that has that id.
pub spec fn reports_splits(found: [Finding], pile: Pile, originals: [Size]) -> Bool {
  every a in 0..originals.size {
    every b in 0..originals.size {
      if are_split(pile, originals, a, b) {
        any finding in found {
          finding.kind == :split_point
            and finding.points.has(a)
            and finding.at is some(at)
            and is_place_of(at, pile, pile.point_ids[a])
        }
      }
    }
  }
}

pub spec fn is_place_of(at: Point, pile: Pile, id: Size) -> Bool {
  any point, other in pile.point_ids { other == id and identical(at, pile.mesh.points[point]) }
}
