// Decides which open faces border the same space, at an edge that has more than two of them. There
// a hole, an overlap and the outside can all touch, and they have to be kept apart.
//
// The cells around an edge that reach each other through their faces make a fan. Each space is
// between one fan and the next, whether they fall short of each other or overlap.
import graph { UnionFind }
import math { pi, tau }
import ./geometry { corners_of }
import ./mesh { Mesh }

// Its lower-numbered end is first. Angles around it go counterclockwise, as seen from the other.
pub type Edge = (u32, u32)

// An open face at one of its edges. The tip is its third corner.
pub data Wing { face: Size, tip: u32 }

// Going around the edge, you enter a fan by one face and leave by another. It starts at an angle
// from -pi to pi, and ends that much further on as its cells take up.
type Fan { entrance: Size, exit: Size, start: F64, end: F64 }

// The way through a cell, between the tips of its two faces at an edge, and the angle that it
// turns.
type Step { from: u32, to: u32, turn: F64 }

// The sets are of open faces. This joins each two that border the same space.
pub fn join_across(edit sets: UnionFind, mesh: Mesh, wings_at: Map<Edge, List<Wing>>) {
  if wings_at.is_empty() { return }

  steps_at = steps_around(mesh, wings_at)
  for edge, wings in wings_at {
    var fans = List<Fan>()
    for ends in wings_by_fan(wings, steps_at[edge]) {
      ((first, from), (last, to)) = (ends[0], ends[ends.size - 1])
      start = bearing(mesh, edge, first.tip)
      fans.push(Fan { entrance: first.face, exit: last.face, start, end: start + (to - from) })

      // A fan only has more than two open faces if it forks at an overshared one.
      for i in 2..ends.size - 1 { _ = sets.union(ends[1].0.face, ends[i].0.face) }
    }

    join_fans(edit sets, fans.sorted_by(fan => fan.middle()))
  }
}

// This is from 0 to tau.
fn Fan.middle(self) -> F64 {
  middle = (@start + @end) / 2.0
  middle - tau * (middle / tau).floor()
}

// Joins each exit to the next fan's entrance. The fans are in the order of their middles, since
// their faces would tie across a hairline crack. But a fan can be stretched past its neighbor's
// middle, so the two faces of an empty wedge are joined to each other, whatever that order says.
//
// Say that the edge is on a flat wall, with cells from 0 to 180 degrees and the outside beyond:
//
//   fan   entrance  exit  middle  next by middles  next in the end
//   B           50   100      75  A                B
//   A            0   170      85  C                C
//   C          100   180     140  B                A
//
// The outside is an empty wedge from C's exit to A's entrance. By middles, C would lead to B, and
// the overlap there would pass for part of the outside. So C is given A, and B, which led to A,
// gets what C had. Each entrance is then still joined to one exit.
fn join_fans(edit sets: UnionFind, fans: [Fan]) {
  var next = List<Size>.filled_by(fans.size, i => (i + 1) % fans.size)
  for (before, after) in empty_wedges(fans) {
    if next[before] == after { continue }  // This is usual, and spares the search below.
    if before == after and has_run_through(edit sets, fans[before]) { continue }
    next.swap(before, next.find(after) else panic("each fan comes after one"))
  }

  for i, fan in fans { _ = sets.union(fan.exit, fans[next[i]].entrance) }
}

// This is asked of a fan that covers all the others, and so is on both sides of the empty wedge.
// Say that A is from 0 to 180 degrees, and B from 60 to 120. The angles allow two readings:
// - A's faces are both on the space beyond, and B is an overlap within A. Then other edges have
//   joined A's faces into one shell, and each fan's exit goes with its own entrance.
// - A was stretched right through B, into a space that B borders. Then A's faces are on different
//   shells, which the wedge would merge, so the order of the middles stands.
fn has_run_through(edit sets: UnionFind, fan: Fan) -> Bool {
  sets.find(fan.exit) != sets.find(fan.entrance)
}

// The positions of the fans before and after each wedge that no fan covers.
fn empty_wedges(fans: [Fan]) -> List<(Size, Size)> {
  var furthest = fans.find_max_by(fan => fan.end) else panic("an edge has a fan")
  var reach = fans[furthest].end - tau, wedges = List<(Size, Size)>()
  for i in List<Size>.filled_by(fans.size, i => i).sorted_by(i => fans[i].start) {
    if reach < fans[i].start { wedges.push((furthest, i)) }
    if reach < fans[i].end {
      furthest = i
      reach = fans[i].end
    }
  }

  wedges
}

fn steps_around(mesh: Mesh, wings_at: Map<Edge, List<Wing>>) -> Map<Edge, List<Step>> {
  var is_end = List.filled(mesh.points.size, false), steps_at = Map<Edge, List<Step>>()
  for (low, high), _ in wings_at {
    steps_at[(low, high)] = []
    is_end[low] = true
    is_end[high] = true
  }

  for cell in mesh.cells {
    if cell.count(corner => is_end[corner]) < 2 { continue }

    // A cell with a repeated corner has one face at most, so there's no way through it.
    if cell.any(corner => cell.count(other => other == corner) > 1) { continue }
    [a, b, c, d] = cell

    // Each begins with an edge. Seen from the second corner, the third comes before the fourth,
    // unless the cell is inverted.
    for order in [
      [a, b, c, d],
      [a, c, d, b],
      [a, d, b, c],
      [b, c, a, d],
      [b, d, c, a],
      [c, d, a, b],
    ] {
      [one_end, other_end, from, to] = order
      edge = (min(one_end, other_end), max(one_end, other_end))
      edit steps = steps_at.get(edge) else continue
      apart = (bearing(mesh, edge, to) - bearing(mesh, edge, from)).abs()
      angle = if apart > pi { tau - apart } else { apart }
      [p, q, r, s] = corners_of(mesh, order)
      is_forward = (one_end < other_end) == (geometry.side_of(p, q, r, s) != :behind)
      turn = if is_forward { angle } else { -angle }
      steps.extend([Step { from, to, turn }, Step { from: to, to: from, turn: -turn }])
    }
  }

  steps_at
}

// Each fan's open faces, in order of how far you turn to reach them through its cells.
fn wings_by_fan(wings: [Wing], steps: [Step]) -> List<List<(Wing, F64)>> {
  steps_from = steps.group_by(step => step.from)
  var reached = Map<u32, (Size, F64)>(), fans = List<List<(Wing, F64)>>()
  for wing in wings {
    if reached.get(wing.tip) is some((fan, turned)) {
      fans[fan].push((wing, turned))
      continue
    }

    var pending: List<(u32, F64)> = [(wing.tip, 0.0)]
    while pending.pop() is some((tip, turned)) {
      if reached.has(tip) { continue }
      reached[tip] = (fans.size, turned)
      for step in steps_from.get(tip) else continue { pending.push((step.to, turned + step.turn)) }
    }

    fans.push([(wing, 0.0)])
  }

  fans.map(ends => ends.sorted_by(((_, turned)) => turned))
}

fn bearing(mesh: Mesh, edge: Edge, tip: u32) -> F64 {
  axis = (mesh.points[edge.1] - mesh.points[edge.0]).normalize_or_zero()
  across = axis.unit_perpendicular() else return 0.0  // The edge is too short to measure.
  offset = mesh.points[tip] - mesh.points[edge.0]
  offset.dot(axis.cross(across)).atan2(offset.dot(across))
}
