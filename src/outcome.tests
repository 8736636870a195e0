import random
import ./samples { block, cut, pile_of }
import ./values { Tolerances }

// The claims say when a run has to exit with 1, and would all hold if it always did.
test "a clean cut exits with 0, and has no marks" (seed: u16, borrows: Bool) {
  var rng = random.new(seed)
  count = 1 + rng.below(5)
  pile = pile_of(cut(block(2, 2, 2), count, borrows, _ => rng.below(count)))
  Outcome { mesh, report, exit_code } =
    of(pile, none, Checks { tolerances: Tolerances { usual: 0.0 } })
  expect exit_code == 0
  expect report.lines()[..2]
    == ["Stitched {count.with_noun("piece")} into 48 cells and 27 points.", "No problems."]
  expect mesh.point_fields[3].components[0] == [0.0; 27]
  expect mesh.cell_fields[3].components[0] == [0.0; 48]
}
