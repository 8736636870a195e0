// Finds the ids whose corners ended up as several points.
import ./faces { OpenFace }
import ./pile { Pile }
import ./stitch { Stitched }
import ./unify

// The corners that have the id begin with the one that would be kept if all were unified. The rest
// are in the pile's order, and those that weren't unified with it are apart.
pub data SplitPoint { id: Size, corners: List<Size>, apart: List<Size> }

// They're in the order of their ids.
pub fn find(pile: Pile, originals: [Size]) -> List<SplitPoint> {
  if not pile.has_ids() { return [] }

  var found = List<SplitPoint>()
  for corners in unify.corners_by_id(pile) {
    apart = corners.filter(corner => originals[corner] != originals[corners[0]])
    if not apart.is_empty() {
      found.push(SplitPoint { id: pile.point_ids[corners[0]], corners, apart })
    }
  }

  found.sorted_by(split => split.id)
}

// The positions of the open faces that the ids vouch for, which are those with no split corner.
// Without ids there are none.
pub fn vouched_faces(
  pile: Pile,
  stitched: Stitched,
  open: [OpenFace],
  split_points: [SplitPoint],
) -> Set<Size> {
  var vouched = Set<Size>()
  if not pile.has_ids() { return vouched }

  split_ids = Set.of(split_points.map(split => split.id))
  for position, OpenFace { face, .. } in open {
    if not face.any(corner => split_ids.has(pile.point_ids[stitched.point_sources[corner]])) {
      vouched.add(position)
    }
  }

  vouched
}
