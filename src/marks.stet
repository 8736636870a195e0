// Adds fields to the mesh that say where each point and cell came from and what's wrong with it,
// so that a viewer can show the problems.
import ./findings { Finding }
import ./mesh { Field, Mesh, index_mark, piece_mark, problems_mark }
import ./pile { Origin, Pile }
import ./stitch { Stitched }

pub fn marked_mesh(pile: Pile, stitched: Stitched, found: [Finding]) -> Mesh {
  var point_problems = List.filled(pile.mesh.points.size, u16(0))
  var cell_problems = List.filled(pile.mesh.cells.size, u16(0))
  for finding in found {
    bit = u16(1 << Int(finding.kind))
    for point in finding.points { point_problems[point] |= bit }
    for cell in finding.cells { cell_problems[cell] |= bit }
  }

  var mesh = copy stitched.mesh
  mesh.point_fields.append(
    mark_fields(stitched.point_sources, point_problems, point => pile.point_origin(point))
  )
  mesh.cell_fields.append(
    mark_fields(stitched.cell_sources, cell_problems, cell => pile.cell_origin(cell))
  )
  mesh
}

fn mark_fields(sources: [Size], problems: [u16], origin_of: fn(Size) -> Origin) -> List<Field> {
  [
    mark_field(piece_mark, sources, source => origin_of(source).piece),
    mark_field(index_mark, sources, source => origin_of(source).index),
    mark_field(problems_mark, sources, source => Int(problems[source])),
  ]
}

fn mark_field(name: Str, sources: [Size], value_of: fn(Size) -> Int) -> Field {
  Field { name, number_type: :uint32, components: [sources.map(source => F64(value_of(source)))] }
}
