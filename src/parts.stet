// Finds the parts of a mesh that share no face with each other.
import graph { UnionFind }
import ./faces { Faces }
import ./findings { Finding }
import ./pile { Pile }
import ./stitch { Stitched }

// Gives each cell a number, which is the same for cells that are connected through their faces.
pub fn of_cells(cell_count: Size, matching: Faces) -> List<Size> {
  var sets = UnionFind.new()
  for pair in matching.matched { _ = sets.union(pair.first, pair.second) }
  for _, sharers in matching.overshared {
    for cell in sharers { _ = sets.union(sharers[0], cell) }
  }

  sets.labels(cell_count)
}

// Every part but the largest is detached.
pub fn detached(pile: Pile, stitched: Stitched, part_of: [Size]) -> List<Finding> {
  var parts = Map<Size, List<Size>>()
  for cell, part in part_of {
    parts.get_or_insert(part, []).push(stitched.cell_sources[cell])
  }

  by_size = parts.values().sorted_by(cells => -cells.size)
  by_size.last_items(max(by_size.size - 1, 0)).map(cells => {
    detail = "{pile.cell_name(cells[0])} is in a part of {cells.size.with_noun("cell")}"
      + " that shares no face with the rest"
    Finding { kind: :detached_part, at: pile.cell_center(cells[0]), detail, cells }
  })
}
