// Adds fields to the mesh that say where each point and cell came from and what's wrong with it,
// so that a viewer can show the problems.
import ./findings { Finding, Kind, Marks }
import ./mesh { Field, Mesh, index_mark, piece_mark, problems_mark }
import ./pile { Origin, Pile }
import ./stitch { Stitched }

pub fn marked_mesh(pile: Pile, stitched: Stitched, found: [Finding]) -> Mesh {
  claim only_adds_marks(result, stitched.mesh)
  claim every i, source in stitched.point_sources {
    shows_origin(result.point_fields, i, pile.point_origin(source)) and every kind: Kind {
      shows(result.point_fields, i, kind) == any finding in found {
        gives_mark(finding.kind, kind) and finding.points.has(source)
      }
    }
  }

  claim every i, source in stitched.cell_sources {
    shows_origin(result.cell_fields, i, pile.cell_origin(source)) and every kind: Kind {
      shows(result.cell_fields, i, kind)
        == any finding in found { gives_mark(finding.kind, kind) and finding.cells.has(source) }
    }
  }

  claim every i, _ in stitched.point_sources { has_no_other_bit(result.point_fields, i) }
  claim every i, _ in stitched.cell_sources { has_no_other_bit(result.cell_fields, i) }

  var point_problems = List.filled(pile.mesh.points.size, Marks(0))
  var cell_problems = List.filled(pile.mesh.cells.size, Marks(0))
  for done, finding in found {
    invariant every point, bits in point_problems {
      every kind: Kind {
        has_bit(bits, kind) == any i in 0..done {
          gives_mark(found[i].kind, kind) and found[i].points.has(point)
        }
      }
    }

    invariant every cell, bits in cell_problems {
      every kind: Kind {
        has_bit(bits, kind)
          == any i in 0..done { gives_mark(found[i].kind, kind) and found[i].cells.has(cell) }
      }
    }

    mark(edit point_problems, finding.points, finding.kind)
    mark(edit cell_problems, finding.cells, finding.kind)
  }

  var mesh = copy stitched.mesh
  mesh.point_fields.append(
    mark_fields(stitched.point_sources, point_problems, point => pile.point_origin(point))
  )
  mesh.cell_fields.append(
    mark_fields(stitched.cell_sources, cell_problems, cell => pile.cell_origin(cell))
  )
  mesh
}

// Whether the two are the same, bit for bit, but for three more fields on points and on cells.
pub spec fn only_adds_marks(marked: Mesh, plain: Mesh) -> Bool {
  identical(marked.points, plain.points)
    and marked.cells == plain.cells
    and has_three_more(marked.point_fields, plain.point_fields)
    and has_three_more(marked.cell_fields, plain.cell_fields)
}

spec fn has_three_more(fields: [Field], plain: [Field]) -> Bool {
  fields.size == plain.size + 3 and every i, field in plain { identical(fields[i], field) }
}

// The value at this row in the first, second or third of the marks, if that has this name.
spec fn mark_at(fields: [Field], place: Int, name: Str, row: Int) -> F64? {
  field = try fields.get(fields.size - 3 + place)
  if field.name == name and field.components.size == 1 {
    field.components[0].get(row)
  } else {
    none
  }
}

pub spec fn shows_origin(fields: [Field], row: Int, origin: Origin) -> Bool {
  mark_at(fields, 0, "stitch_piece", row) is some(piece)
    and identical(piece, F64(origin.piece))
    and mark_at(fields, 1, "stitch_index", row) is some(index)
    and identical(index, F64(origin.index))
}

pub spec fn shows(fields: [Field], row: Int, kind: Kind) -> Bool {
  mark_at(fields, 2, "stitch_problems", row) is some(value)
    and value.to_int() is some(n)
    and u32.of(n) is some(bits)
    and has_bit(bits, kind)
}

// Whether it has only the 14 bits that README.md lists.
spec fn has_no_other_bit(fields: [Field], row: Int) -> Bool {
  mark_at(fields, 2, "stitch_problems", row) is some(value)
    and value.to_int() is some(n)
    and 0 <= n < 1 << 14
}

// Whether a finding of the first kind gives its cells and points the mark of the second.
spec fn gives_mark(found: Kind, kind: Kind) -> Bool { found == kind and kind.mark != 0 }

spec fn has_bit(bits: u32, kind: Kind) -> Bool { (bits & kind.mark) != 0 }

fn mark(edit problems: [Marks], rows: [Size], kind: Kind) {
  claim every row, bits in problems {
    every other: Kind {
      has_bit(bits, other)
        == (has_bit((old problems)[row], other) or (gives_mark(kind, other) and rows.has(row)))
    }
  }

  for row in rows { problems[row] = with_bit(problems[row], kind) }
}

fn with_bit(bits: Marks, kind: Kind) -> Marks {
  claim every other: Kind {
    has_bit(result, other) == (has_bit(bits, other) or gives_mark(kind, other))
  }

  bits | kind.mark
}

fn mark_fields(sources: [Size], problems: [Marks], origin_of: fn(Size) -> Origin) -> List<Field> {
  [
    mark_field(piece_mark, sources, source => origin_of(source).piece),
    mark_field(index_mark, sources, source => origin_of(source).index),
    mark_field(problems_mark, sources, source => Int(problems[source])),
  ]
}

fn mark_field(name: Str, sources: [Size], value_of: fn(Size) -> Int) -> Field {
  Field { name, number_type: :uint32, components: [sources.map(source => F64(value_of(source)))] }
}
