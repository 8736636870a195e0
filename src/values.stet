// Compares the values that the copies of a point or a cell carry. Nothing here changes a value.
import ./copies { are_originals }
import ./mesh { Field, have_rows }

// How far apart two values may be, in their field's own units.
pub data Tolerances { usual: F64, by_field: Map<Text, F64> = Map() }

fn Tolerances.of(self, field: Field) -> F64 { @by_field.get(field.name) else @usual }

// Returns the copies of each point or cell that has a disagreement in any field, original first.
pub fn disagreements(
  fields: [Field],
  originals: [Size],
  tolerances: Tolerances,
) -> List<List<Size>> {
  proved require are_originals(originals, originals.size), have_rows(fields, originals.size)

  // No two copies that disagree are missed, and nothing else is listed.
  claim every a in 0..originals.size {
    every b in 0..originals.size {
      if a != b and originals[a] == originals[b] and rows_disagree(fields, a, b, tolerances) {
        any rows in result { rows[0] == originals[a] and rows.has(a) and rows.has(b) }
      }
    }
  }

  claim every rows in result {
    rows.size > 1 and (every row in rows { originals[row] == rows[0] }) and any a in rows {
      any b in rows { rows_disagree(fields, a, b, tolerances) }
    }
  }

  groups = copies.groups(originals).values()
  prove every rows in groups {
    rows.size > 1 and every row in rows { row < originals.size and originals[row] == rows[0] }
  }

  groups.filter(rows => any_field_disagrees(fields, rows, tolerances))
}

// Whether, in some component of some field, the first row is over the second by more than that
// field's tolerance, or just one of them is NaN.
pub spec fn rows_disagree(fields: [Field], a: Int, b: Int, tolerances: Tolerances) -> Bool {
  any field in fields {
    tolerance = if tolerances.by_field.has(field.name) {
      tolerances.by_field[field.name]
    } else {
      tolerances.usual
    }

    any values in field.components { are_apart(values[a], values[b], tolerance) }
  }
}

spec fn are_apart(a: F64, b: F64, tolerance: F64) -> Bool {
  a.is_nan() != b.is_nan() or a - b > tolerance
}

pub fn any_field_disagrees(fields: [Field], rows: [Size], tolerances: Tolerances) -> Bool {
  claim if every row in rows {
    every field in fields {
      every values in field.components { row < values.size }
    }
  } {
    result == any a in rows {
      any b in rows { rows_disagree(fields, a, b, tolerances) }
    }
  }

  fields.any(field => field_disagrees(field, rows, tolerances))
}

pub fn field_disagrees(field: Field, rows: [Size], tolerances: Tolerances) -> Bool {
  field.components.any(values => disagree(rows.map(row => values[row]), tolerances.of(field)))
}

// Whether any two are beyond the tolerance of each other. NaN agrees only with NaN.
fn disagree(values: [F64], tolerance: F64) -> Bool {
  require tolerance >= 0.0
  claim result == any a in values {
    any b in values { are_apart(a, b, tolerance) }
  }

  first = values.first() else return false
  var low = first, high = first
  for done, value in values {
    invariant (any a in values { identical(a, low) }) and any a in values { identical(a, high) }
    invariant low.is_nan() == first.is_nan() and high.is_nan() == first.is_nan()
    invariant every i in 0..done {
      if first.is_nan() { values[i].is_nan() } else { low <= values[i] <= high }
    }

    if value.is_nan() != first.is_nan() { return true }
    if value < low { low = value }
    if value > high { high = value }
  }

  prove every a in values {
    every b in values {
      if are_apart(a, b, tolerance) { high - low > tolerance }
    }
  } by {
    ends_are_furthest(a, b, low, high, tolerance)
  }

  high - low > tolerance
}

// Rounding keeps differences in order.
proof fn ends_are_furthest(a: F64, b: F64, low: F64, high: F64, tolerance: F64) {
  require tolerance >= 0.0
  claim if a <= high and low <= b and a - b > tolerance { high - low > tolerance }

  prove if a <= high and a - b > tolerance { high - b > tolerance }
}
