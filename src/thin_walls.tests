// These go by the report, and by README.md's words for what a thin wall is.
import ./findings { Checks }
import ./mesh { Point }
import ./outcome { Outcome }
import ./piece { Piece }
import ./samples {
  at, block, cut, lower, numbered, pile_of, slit, tent, trailing_edge, upper, with_ids,
}
import ./values { Tolerances }

fn outcome_of(pieces: [Piece], obstacles: Size = 0) -> Outcome {
  outcome.of(pile_of(pieces), none, Checks { tolerances: Tolerances { usual: 1.0 }, obstacles })
}

// The kind of each thing that's listed.
fn kinds_in(done: Outcome) -> Text {
  lines = done.report.lines().filter(line => line.contains(" at ("))
  lines.map(line => "{line.cut_text(" at ").0}").join(", ")
}

// The upper side's tip is at (-1, 0, 0.5), and the cells' size is 1.
fn baffle_with_tip(lower_tip: Point, borrows: Bool = false) -> List<Piece> {
  trailing_edge(at(-1.0, 0.0, 0.5), lower_tip, borrows).map(half => numbered(half))
}

test "a thin wall is listed, but is no problem, marks nothing and counts against no seam" {
  done = outcome_of(baffle_with_tip(at(-1.0, 0.0, 0.5), each(false, true)))
  expect done.exit_code == 0 and done.report.lines()[1] == "No problems."
  expect kinds_in(done) == "thin wall" and done.report.contains("  none\n")
  expect done.mesh.point_fields[3].components[0] == [0.0; 7]
  expect done.mesh.cell_fields[3].components[0] == [0.0; 4]
}

test "its sides match corner for corner, within 1/1000 of their cells" {
  direction = each(at(0.0, -1.0, 0.0), at(0.0, 1.0, 0.0), at(0.6, 0.0, 0.8))
  tip = at(-1.0, 0.0, 0.5)
  expect kinds_in(outcome_of(baffle_with_tip(tip + direction * 0.00099))) == "thin wall"
  expect kinds_in(outcome_of(baffle_with_tip(tip + direction * 0.00101))) == "crack"
}

test "the thinner of the two cells sets that 1/1000" {
  (slip, kind) = each((0.00009, "thin wall"), (0.00011, "crack"))
  var halves = baffle_with_tip(at(-1.0 - slip, 0.0, 0.5))
  (thin, apex) = each((0, 3), (1, 5))
  halves[thin].mesh.points[apex].y /= 10.0
  expect kinds_in(outcome_of(halves)) == kind
}

test "a pair has the earlier cell's middle, and the box holds both sides" {
  expect outcome_of(baffle_with_tip(at(-1.0006, -0.0003, 0.5))).report.ends_with(
    "\nthin wall at (-0.333333333, 0, 0.5): a cell 0 and b cell 1 are on its two sides, "
      + "and it has 1 face from (-1.0006, -0.0003, 0) to (0, 0, 1)\n"
  )
}

test "faces aren't sides if either has a split corner" {
  var halves = baffle_with_tip(at(-1.0, 0.0, 0.5))
  halves[0].point_ids[3] = each(2, 6)
  expect kinds_in(outcome_of(halves)) == "crack, split point"
}

test "nor if their cells are on the same side, or one is flat" {
  first = with_ids(upper(), [0, 1, 2, 3])
  expect kinds_in(outcome_of([first, with_ids(tent(at(0.0, 0.0, 2.0)), [4, 5, 6, 7])]))
    == "detached part"

  flat = with_ids(tent(at(1.0, 1.0, 0.0)), [4, 5, 6, 7])
  other = each(first, with_ids(lower(), [0, 1, 2, 3]))
  expect not outcome_of([other, flat]).report.contains("thin wall")
}

test "a wall that cuts the mesh in two leaves a detached part" {
  whole = numbered(slit(block(2, 1, 1), point => point.x == 1.0, cell => cell >= 6))
  expect kinds_in(outcome_of(cut(whole, 2, each(false, true), cell => cell / 6)))
    == "detached part, thin wall"
}

test "a wall is found among small cells that are far from the origin" {
  var whole = slit(block(2, 3, 3), point => point.x == 1.0, cell => cell / 6 % 2 == 1)
  whole.mesh.points[48..].reverse()
  for edit cell in whole.mesh.cells {
    for edit corner in cell {
      if corner >= 48 { corner = 111 - corner }
    }
  }

  for edit point in whole.mesh.points { point = point * 1.1e-5 + at(1e9, -2e9, 3e9) }
  expect outcome_of([numbered(whole)]).report.contains("two sides, and it has 18 faces from")
}

// A plate inside a block, whose two sides share all their points but the middle one.
fn block_with_plate(bulge: F64) -> Piece {
  var whole = slit(block(4, 4, 4), point => point == at(1.0, 2.0, 2.0), cell => cell / 6 % 4 > 0)
  whole.mesh.points[125].x += bulge
  numbered(whole)
}

test "the space between its sides is no hole, overlap or obstacle" {
  whole = block_with_plate(each(0.0, 0.0005, -0.0005))
  expect kinds_in(outcome_of([whole], obstacles: each(0, 1))) == "thin wall"
}

test "but it is if they don't match" {
  expect kinds_in(outcome_of([block_with_plate(0.01)])) == "hole"
  expect kinds_in(outcome_of([block_with_plate(-0.01)])) == "overlap"
}

test "a cell that's lost from beside such a wall leaves a hole" {
  pieces = cut(block_with_plate(0.0), 1, false, cell => Int(cell == 129))
  expect kinds_in(outcome_of(pieces)) == "hole, thin wall"
}

test "a sealed box of thin walls is a detached part, and doesn't use up an obstacle" {
  sealed = slit(block(5, 3, 3), _ => true, cell => cell / 6 == 21)
  pieces = cut(numbered(sealed), 1, false, cell => Int(cell == 138))
  expect kinds_in(outcome_of(pieces, obstacles: 1)) == "detached part, obstacle, thin wall"
}
