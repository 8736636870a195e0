// Finds the ids whose corners ended up as several points.
import ./pile { Pile }
import ./unify { is_corner }

// The corners that have the id begin with the one that would be kept if all were unified. The rest
// are in the pile's order, and those that weren't unified with it are apart.
pub data SplitPoint { id: Size, corners: List<Size>, apart: List<Size> }

// Whether these two corners have one id, and weren't unified.
pub spec fn are_split(pile: Pile, originals: [Size], a: Int, b: Int) -> Bool {
  pile.point_ids.get(a) is some(id)
    and pile.point_ids.get(b) == id
    and is_corner(pile, a)
    and is_corner(pile, b)
    and originals.get(a) != originals.get(b)
}

// They're in the order of their ids.
pub fn find(pile: Pile, originals: [Size]) -> List<SplitPoint> {
  claim every a in 0..originals.size {
    every b in 0..originals.size {
      if are_split(pile, originals, a, b) {
        any split in result {
          split.corners.has(a) and pile.point_ids.get(split.corners[0]) == pile.point_ids[a]
        }
      }
    }
  }

  if not pile.has_ids() { return [] }

  groups = unify.corners_by_id(pile)
    .filter(corners => corners.any(corner => originals[corner] != originals[corners[0]]))
  found = groups.map(corners => {
    apart = corners.filter(corner => originals[corner] != originals[corners[0]])
    SplitPoint { id: pile.point_ids[corners[0]], corners, apart }
  })

  found.sorted_by(split => split.id)
}
