// What's known of each face that only one cell has. Cracks, holes and thin walls all name such a
// face by its position, which is the same here as in `Faces.open`.
import ./faces { CellFace }
import ./pile { Pile }
import ./splits { SplitPoint }
import ./stitch { Stitched }

pub data OpenFace {
  side: CellFace,
  piece: u32,
  is_vouched: Bool,  // The ids vouch for it, since there are ids, and it has no split corner.
  is_thin_side: Bool = false,  // It's a side of a thin wall. `thin_walls.mark_sides` sets this.
}

pub fn of(
  pile: Pile,
  stitched: Stitched,
  open: [CellFace],
  split_points: [SplitPoint],
) -> List<OpenFace> {
  split_ids = Set.of(split_points.map(split => split.id))
  open.map(side => {
    is_vouched = pile.has_ids()
      and not side.face.any(corner => split_ids.has(pile.point_ids[stitched.point_sources[corner]]))
    OpenFace { side, piece: u32(stitched.piece_of(pile, side.cell)), is_vouched }
  })
}
