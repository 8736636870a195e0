// Finds the ids whose corners ended up as several points.
import ./pile { Pile }
import ./unify

// The corners that have the id begin with the one that would be kept if all were unified. The rest
// are in the pile's order, and those that weren't unified with it are apart.
pub data SplitPoint { id: Size, corners: List<Size>, apart: List<Size> }

// They're in the order of their ids.
pub fn find(pile: Pile, originals: [Size]) -> List<SplitPoint> {
  if not pile.has_ids() { return [] }

  var found = List<SplitPoint>()
  for corners in unify.corners_by_id(pile) {
    apart = corners.filter(corner => originals[corner] != originals[corners[0]])
    if not apart.is_empty() {
      found.push(SplitPoint { id: pile.point_ids[corners[0]], corners, apart })
    }
  }

  found.sorted_by(split => split.id)
}
