// Finds the walls of no thickness that unifying has closed. Each side of such a wall had its own
// points, so its cells weren't neighbors until then.
import graph { UnionFind }
import ./borders
import ./faces { CellFace, Faces, MatchedFace, face_center }
import ./figures { extent }
import ./findings { Finding }
import ./pile { Pile }
import ./stitch { Stitched }

// Whether exactly two kept cells share the face, it's bare for both, and they come from one piece
// that's knit, or from two that are bordered. This looks the pieces up for itself, so that it
// would show a slip in the code's lookup.
pub spec fn is_closed(pile: Pile, stitched: Stitched, pair: MatchedFace) -> Bool {
  faces.is_match(stitched.mesh.cells, pair)
    and borders.is_bare(pile, stitched, CellFace { cell: pair.first, face: pair.face })
    and borders.is_bare(pile, stitched, CellFace { cell: pair.second, face: pair.face })
    and can_show_wall(
      pile,
      pile.cell_origin(stitched.cell_sources[pair.first]).piece,
      pile.cell_origin(stitched.cell_sources[pair.second]).piece,
    )
}

spec fn can_show_wall(pile: Pile, a: Int, b: Int) -> Bool {
  if a == b {
    borders.is_knit(pile, a)
  } else {
    borders.is_bordered(pile, a) and borders.is_bordered(pile, b)
  }
}

// Each wall is a list of faces. Those are in the order of their cells, and the walls are in the
// order of their first faces.
fn closed_walls(pile: Pile, stitched: Stitched, matched: [MatchedFace]) -> List<List<MatchedFace>> {
  proved require stitched.has_no_cell_twice()
  claim every pair in matched {
    if is_closed(pile, stitched, pair) {
      any wall in result { wall.has(pair) }
    }
  }

  join_up(closed_faces(pile, stitched, matched).sorted_by(pair => (pair.first, pair.second)))
}

fn closed_faces(pile: Pile, stitched: Stitched, matched: [MatchedFace]) -> List<MatchedFace> {
  proved require stitched.has_no_cell_twice()
  claim every pair in matched {
    if is_closed(pile, stitched, pair) { result.has(pair) }
  }

  piece_of = stitched.cell_pieces(pile)
  (is_bordered, is_knit) = (borders.bordered_pieces(pile), borders.knit_pieces(pile))
  suspects = matched.filter(pair => {
    (a, b) = (piece_of[pair.first], piece_of[pair.second])
    if a == b {
      is_knit[a] and not were_neighbors(pile, stitched, pair)
    } else {
      is_bordered[a] and is_bordered[b]
    }
  })

  // The proof goes through without these two steps, but only by a long search.
  prove every pair in matched {
    if is_closed(pile, stitched, pair) { suspects.has(pair) }
  }

  bare = borders.bare_among(pile, stitched, suspects.flat_map(pair => sides_of(pair)))
  prove every pair in suspects {
    if is_closed(pile, stitched, pair) {
      bare.has(sides_of(pair)[0]) and bare.has(sides_of(pair)[1])
    }
  }

  suspects.filter(pair => bare.has(sides_of(pair)[0]) and bare.has(sides_of(pair)[1]))
}

// Whether the two cells had this face in common before unifying. That's true of nearly all, and is
// much quicker to tell than whether it's bare.
fn were_neighbors(pile: Pile, stitched: Stitched, pair: MatchedFace) -> Bool {
  claim if is_closed(pile, stitched, pair)
      and stitched.cell_sources[pair.first] != stitched.cell_sources[pair.second] {
    not result
  }

  second = pile.mesh.cells[stitched.cell_sources[pair.second]]
  borders.has_points_of(second, pile, stitched, CellFace { cell: pair.first, face: pair.face })
}

fn sides_of(pair: MatchedFace) -> [CellFace; 2] {
  [CellFace { cell: pair.first, face: pair.face }, CellFace { cell: pair.second, face: pair.face }]
}

// Faces belong to one wall if they touch, even at a corner.
fn join_up(closed: [MatchedFace]) -> List<List<MatchedFace>> {
  claim every pair in closed {
    any wall in result { wall.has(pair) }
  }

  var sets = UnionFind.new()
  for MatchedFace { face, .. } in closed {
    for corner in face { _ = sets.union(face[0], corner) }
  }

  var walls = Map<Size, List<MatchedFace>>()
  for done, pair in closed {
    invariant every i in 0..done {
      any _, wall in walls { wall.has(closed[i]) }
    }

    walls.get_or_insert(sets.find(pair.face[0]), []).push(pair)
  }

  walls.values()
}

pub fn inspect(pile: Pile, stitched: Stitched, matching: Faces) -> List<Finding> {
  proved require stitched.has_no_cell_twice()
  claim reports_walls(result, pile, stitched, matching.matched)

  closed_walls(pile, stitched, matching.matched).map(wall => wall_finding(pile, stitched, wall))
}

fn wall_finding(pile: Pile, stitched: Stitched, wall: [MatchedFace]) -> Finding {
  claim result.kind == :closed_wall and result.at is not none
  claim every pair in wall { marks_both(result, stitched, pair) }

  sides = wall.map(pair => [stitched.cell_sources[pair.first], stitched.cell_sources[pair.second]])
  names = sides[0].map(cell => pile.cell_name(cell))
  Finding {
    kind: :closed_wall,
    at: face_center(stitched.mesh, wall[0].face),
    detail: "{names.join(" and ")} were joined across it, and it has "
      + extent(stitched.mesh, wall.map(pair => pair.face), "face"),
    seams: Set.of(sides.flat_map(cells => pile.seams_between(cells))).keys(),
    cells: sides.map(cells => cells[0]) + sides.map(cells => cells[1]),
  }
}

// Whether each closed face is in a finding, which marks both its cells.
pub spec fn reports_walls(
  found: [Finding],
  pile: Pile,
  stitched: Stitched,
  matched: [MatchedFace],
) -> Bool {
  every pair in matched {
    if is_closed(pile, stitched, pair) {
      any finding in found {
        finding.kind == :closed_wall
          and finding.at is not none
          and marks_both(finding, stitched, pair)
      }
    }
  }
}

spec fn marks_both(finding: Finding, stitched: Stitched, pair: MatchedFace) -> Bool {
  finding.cells.has(stitched.cell_sources[pair.first])
    and finding.cells.has(stitched.cell_sources[pair.second])
}
