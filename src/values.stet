// Compares the values that the copies of a point or a cell carry. Nothing here changes a value.
import ./copies
import ./mesh { Field }

// How far apart two values may be, in their field's own units.
pub data Tolerances { usual: F64, by_field: Map<Text, F64> = Map() }

fn Tolerances.of(self, field: Field) -> F64 { @by_field.get(field.name) else @usual }

// Returns the copies of each point or cell that has a disagreement in any field, original first.
pub fn disagreements(
  fields: [Field],
  originals: [Size],
  tolerances: Tolerances,
) -> List<List<Size>> {
  copies.groups(originals)
    .values()
    .filter(rows => fields.any(field => field_disagrees(field, rows, tolerances)))
}

pub fn field_disagrees(field: Field, rows: [Size], tolerances: Tolerances) -> Bool {
  field.components.any(values => disagree(rows.map(row => values[row]), tolerances.of(field)))
}

// Whether any two are beyond the tolerance of each other. NaN agrees only with NaN.
fn disagree(values: [F64], tolerance: F64) -> Bool {
  require tolerance >= 0.0

  // A proof would need to know that rounding keeps differences in order, for floats of any size.
  tested claim result == any a in values {
    any b in values { a.is_nan() != b.is_nan() or a - b > tolerance }
  }

  first = values.first() else return false
  var low = first, high = first
  for value in values {
    if value.is_nan() != first.is_nan() { return true }
    if value < low { low = value }
    if value > high { high = value }
  }

  high - low > tolerance
}
