// Runs pieces through all that's between reading and saving, and reads the results, for the tests.
import ./faces
import ./findings { Finding }
import ./inspection { Checks, inspect }
import ./mesh { Field, Mesh }
import ./outcome { Outcome }
import ./piece { Piece }
import ./samples { letter_of, pile_of }
import ./stitch
import ./values { Tolerances }

fn checks_of(tolerance: F64 = 1e-6, crack_width: F64? = none, obstacles: Size = 0) -> Checks {
  Checks { tolerances: Tolerances { usual: tolerance }, crack_width, obstacles }
}

pub fn findings_in(
  pieces: [Piece],
  crack_width: F64? = none,
  obstacles: Size = 0,
) -> List<Finding> {
  pile = pile_of(pieces)
  stitched = stitch.stitch(pile, none)
  matching = faces.match_faces(stitched.mesh.cells)
  inspect(pile, stitched, matching, checks_of(crack_width: crack_width, obstacles: obstacles))
}

pub fn outcome_of(
  pieces: [Piece],
  distance: F64? = none,
  tolerance: F64 = 1e-6,
  obstacles: Size = 0,
) -> Outcome {
  outcome.of(pile_of(pieces), distance, checks_of(tolerance, obstacles: obstacles))
}

// The report's line for each thing of this kind.
pub fn lines_for(done: Outcome, label: Str) -> List<Text> {
  done.report.lines().filter(line => line.starts_with("{label} at ")).map(line => "{line}")
}

// The kind of each thing that's listed with a place.
pub fn kinds_in(done: Outcome) -> Text {
  lines = done.report.lines().filter(line => line.contains(" at ("))
  lines.map(line => "{line.cut_text(" at ").0}").join(", ")
}

// The row of the seam between two pieces has to end with this many problems of a kind.
pub fn check_seam_row(done: Outcome, a: Int, b: Int, label: Str, count: Int) {
  row = done.report.lines().first_where(
    line => line.words().list().first_items(2).join(" ") == "{letter_of(a)} {letter_of(b)}"
  ) else ""
  expect if count == 0 {
    not row.contains(label)
  } else {
    row.ends_with(" {count.with_noun(label)}")
  }
}

pub fn values_of(fields: [Field], name: Str) -> List<F64> {
  field = fields.first_where(each => each.name == name) else panic("there's no field {name}")
  field.components[0]
}

pub fn point_marks(mesh: Mesh) -> List<F64> { values_of(mesh.point_fields, "stitch_problems") }
pub fn cell_marks(mesh: Mesh) -> List<F64> { values_of(mesh.cell_fields, "stitch_problems") }
