// Finds the walls of no thickness that unifying has closed. Each side of such a wall had its own
// points, so its cells weren't neighbors until then.
import graph { UnionFind }
import ./borders { CellFace }
import ./faces { MatchedFace }
import ./pile { Pile }
import ./stitch { Stitched }

// Each wall is a list of faces. Those are in the order of their cells, and the walls are in the
// order of their first faces.
pub fn closed_walls(
  pile: Pile,
  stitched: Stitched,
  matched: [MatchedFace],
) -> List<List<MatchedFace>> {
  join_up(closed_faces(pile, stitched, matched).sorted_by(pair => (pair.first, pair.second)))
}

fn closed_faces(pile: Pile, stitched: Stitched, matched: [MatchedFace]) -> List<MatchedFace> {
  piece_of = stitched.cell_sources.map(source => pile.cell_origin(source).piece)
  (is_bordered, is_knit) = (borders.bordered_pieces(pile), borders.knit_pieces(pile))
  suspects = matched.filter(pair => {
    (a, b) = (piece_of[pair.first], piece_of[pair.second])
    if a == b {
      is_knit[a] and not were_neighbors(pile, stitched, pair)
    } else {
      is_bordered[a] and is_bordered[b]
    }
  })

  bare = borders.bare_among(pile, stitched, suspects.flat_map(pair => sides_of(pair)))
  suspects.filter(pair => sides_of(pair).all(side => bare.has(side)))
}

// Whether the two cells had this face in common before unifying. That's true of nearly all, and is
// much quicker to tell than whether it's bare.
fn were_neighbors(pile: Pile, stitched: Stitched, pair: MatchedFace) -> Bool {
  saved = stitched.mesh.cells[pair.first]
  first = pile.mesh.cells[stitched.cell_sources[pair.first]]
  second = pile.mesh.cells[stitched.cell_sources[pair.second]]
  for k, corner in saved {
    if pair.face.has(corner) and not second.has(first[k]) { return false }
  }

  true
}

fn sides_of(pair: MatchedFace) -> [CellFace; 2] {
  [CellFace { cell: pair.first, face: pair.face }, CellFace { cell: pair.second, face: pair.face }]
}

// Faces belong to one wall if they touch, even at a corner.
fn join_up(closed: [MatchedFace]) -> List<List<MatchedFace>> {
  var sets = UnionFind.new()
  for MatchedFace { face, .. } in closed {
    for corner in face { _ = sets.union(face[0], corner) }
  }

  var walls = Map<Size, List<MatchedFace>>()
  for pair in closed { walls.get_or_insert(sets.find(pair.face[0]), []).push(pair) }
  walls.values()
}
