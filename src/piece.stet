// Turns the text of a Piece element into a mesh, and refuses one that doesn't add up.
import ./data_arrays {
  check_exact, check_range, check_width, count_in, declared_type, decode_field, finite_numbers,
  integer_at, integers_named, is_read_from, layout_type, problem, spells,
}
import ./grid_xml { BadGrid, RawArray, RawPiece }
import ./mesh {
  Cell, Field, Mesh, Point, cell_of, have_different_names, have_rows, index_mark, is_in_range,
  piece_mark, problems_mark, tetrahedron_type,
}

// What one processor wrote. A borrowed cell or point is a copy of one that a neighbor owns.
pub data Piece {
  mesh: Mesh,
  is_borrowed_cell: List<Bool>,
  is_borrowed_point: List<Bool>,
  point_ids: List<Size> = [],  // The solver's own id for each point, or empty if none were read.
}

pub spec fn Piece.adds_up(self) -> Bool {
  @mesh.adds_up()
    and have_different_names(@mesh.point_fields)
    and have_different_names(@mesh.cell_fields)
    and @is_borrowed_cell.size == @mesh.cells.size
    and @is_borrowed_point.size == @mesh.points.size
    and (@point_ids.is_empty() or @point_ids.size == @mesh.points.size)
}

pub data ReadOptions {
  fields: List<Text> = [],    // The fields to keep, or empty for all of them.
  ghost_field: Text? = none,  // A cell field that's nonzero in borrowed cells, in place of VTK's.
  id_field: Text? = none,     // A point field that holds the solver's ids.
}

// Within this, no area or volume overflows, and nor does its square.
const max_coordinate = 1e50

const ghost_type = "vtkGhostType"
const ghost_levels = "vtkGhostLevels"  // VTK wrote this before version 6.3.

pub fn decode(raw: RawPiece, options: ReadOptions) -> Piece {
  claim if succeeds { result.adds_up() }

  // The points, the corners and the ghost marks are the ones that the text spells.
  claim if succeeds {
    raw.cell_count.trim().parse_digits(10) == result.mesh.cells.size
  }

  claim if succeeds and not result.mesh.cells.is_empty() {
    raw.points.size == 1 and are_points_in(result.mesh.points, raw.points[0])
  }

  claim if succeeds {
    every i, cell in result.mesh.cells {
      (every k in 0..4 { integer_at(raw.cells, "connectivity", 4 * i + k) == cell[k] })
        and result.is_borrowed_cell[i] == is_marked_as_borrowed(raw.cell_data, options, i)
    }
  }

  // No field that's wanted is left out, and each has the numbers that its array spells.
  claim if succeeds and not result.mesh.cells.is_empty() {
    are_read_from(result.mesh.point_fields, raw.point_data, options)
      and are_read_from(result.mesh.cell_fields, raw.cell_data, options)
  }

  // Ids are read just when they're asked for, whichever fields are kept.
  claim if succeeds and not result.mesh.cells.is_empty() {
    if options.id_field is some(name) {
      result.point_ids.size == result.mesh.points.size
        and every i, id in result.point_ids { integer_at(raw.point_data, name, i) == id }
    } else {
      result.point_ids.is_empty()
    }
  }

  point_count = count_in("NumberOfPoints", raw.point_count)
  cell_count = count_in("NumberOfCells", raw.cell_count)

  // A processor that was given no cells often leaves its arrays out.
  is_left_out = cell_count == 0 and raw.cells.all(array => array.text.is_blank())
  cells = if is_left_out { List<Cell>() } else { decode_cells(raw.cells, cell_count, point_count) }
  if cells.is_empty() {
    return Piece { mesh: Mesh {}, is_borrowed_cell: [], is_borrowed_point: [] }
  }

  points = decode_points(raw.points, point_count)
  point_ids = if options.id_field is some(name) {
    decode_ids(raw.point_data, name, point_count)
  } else {
    List<Size>()
  }

  point_fields = decode_fields(raw.point_data, point_count, options)
  cell_fields = decode_fields(raw.cell_data, cell_count, options)
  is_borrowed_cell = if options.ghost_field is some(name) {
    integers_named(raw.cell_data, name, cell_count).map(mark => mark != 0)
  } else {
    ghost_marks(raw.cell_data, cell_count)
  }

  Piece {
    mesh: Mesh { points, cells, point_fields, cell_fields },
    is_borrowed_cell,
    is_borrowed_point: ghost_marks(raw.point_data, point_count),
    point_ids,
  }
}

fn decode_cells(section: [RawArray], cell_count: Int, point_count: Int) -> List<Cell> {
  claim if succeeds {
    every i, cell in result {
      every k in 0..4 { integer_at(section, "connectivity", 4 * i + k) == cell[k] }
    }
  }

  claim if succeeds {
    result.size == cell_count and every cell in result {
      every k in 0..4 { cell[k] < point_count }
    }
  }

  for index, kind in integers_named(section, "types", cell_count) {
    if kind != tetrahedron_type {
      fail BadGrid { reason: "cell {index} isn't a four-cornered solid: its VTK type is {kind}" }
    }
  }

  for index, end in integers_named(section, "offsets", cell_count) {
    if end != 4 * (index + 1) {
      fail BadGrid { reason: "the offsets don't give cell {index} four corners" }
    }
  }

  corners = integers_named(section, "connectivity", 4 * cell_count)
  for at, corner in corners {
    if not (0 <= corner < point_count) {
      fail BadGrid { reason: "cell {at / 4} uses point {corner}, which doesn't exist" }
    }
  }

  List.filled_by(cell_count, cell => cell_of(k => corners[4 * cell + k]))
}

fn decode_points(section: [RawArray], count: Int) -> List<Point> {
  claim if succeeds {
    every point in result { is_in_range(point) }
  }

  claim if succeeds { result.size == count }
  claim if succeeds { section.size == 1 and are_points_in(result, section[0]) }

  [array] = section else fail BadGrid { reason: "Points has to hold one array" }
  check_width(array, 3)
  number_type = layout_type(array)
  xyz = finite_numbers(array, number_type, 3 * count)
  if xyz.find_where(x => not (x.abs() <= max_coordinate)) is some(at) {
    fail BadGrid { reason: "point {at / 3} has a coordinate beyond {max_coordinate}" }
  }

  check_range(array, number_type, xyz)
  List.filled_by(count, i => Point { x: xyz[3 * i], y: xyz[3 * i + 1], z: xyz[3 * i + 2] })
}

fn decode_ids(section: [RawArray], name: Str, count: Int) -> List<Size> {
  claim if succeeds {
    result.size == count and every i, id in result { integer_at(section, name, i) == id }
  }

  array = section.first_where(each => each.name == name)
    else fail BadGrid { reason: "it lacks the point field {name}, which should hold its ids" }
  if declared_type(array)?.is_integer != true {
    fail problem(array, "should hold ids, but isn't of an integer type")
  }

  ids = integers_named(section, name, count)
  if ids.first_where(id => id < 0) is some(id) { fail problem(array, "holds a negative id, {id}") }
  check_exact(array, ids)
  ids.map(id => Size(id))
}

fn ghost_marks(section: [RawArray], count: Int) -> List<Bool> {
  if section.any(array => array.name == ghost_type) {
    // Only the lowest bit means a duplicate. The others describe cells that the piece does own.
    integers_named(section, ghost_type, count).map(bits => (bits & 1) == 1)
  } else if section.any(array => array.name == ghost_levels) {
    integers_named(section, ghost_levels, count).map(level => level != 0)
  } else {
    List.filled(count, false)
  }
}

fn ReadOptions.keeps(self, name: Str) -> Bool {
  // The fields that are kept are those asked for, but for ghost marks and this program's own.
  spec is_mark = @ghost_field == name
    or name is "vtkGhostType" | "vtkGhostLevels" | "stitch_piece" | "stitch_index"
      | "stitch_problems"
  claim result == ((@fields.is_empty() or @fields.has(name)) and not is_mark)

  is_ghost_mark = name == ghost_type or name == ghost_levels or @ghost_field == name
  is_earlier_mark = name == piece_mark or name == index_mark or name == problems_mark
  not is_ghost_mark and not is_earlier_mark and (@fields.is_empty() or @fields.has(name))
}

fn decode_fields(section: [RawArray], count: Int, options: ReadOptions) -> List<Field> {
  proved require count > 0
  claim if succeeds { have_rows(result, count) and have_different_names(result) }
  claim if succeeds { are_read_from(result, section, options) }

  var fields = List<Field>()
  for array in section {
    if not options.keeps(array.name) { continue }
    if fields.any(field => field.name == array.name) {
      fail BadGrid { reason: "it has two arrays named {array.name}" }
    }

    fields.push(decode_field(array, count))
  }

  fields
}

// The rest says what the text means, for the claims above.

spec fn is_marked_as_borrowed(section: [RawArray], options: ReadOptions, cell: Int) -> Bool {
  if options.ghost_field is some(name) { return integer_at(section, name, cell) != 0 }
  if integer_at(section, "vtkGhostType", cell) is some(bits) { return bits % 2 != 0 }
  integer_at(section, "vtkGhostLevels", cell) is some(level) and level != 0
}

spec fn are_points_in(points: [Point], array: RawArray) -> Bool {
  words = array.text.bytes.word_list()
  (array.components.is_empty() or array.components.trim().parse_digits(10) == 3)
    and words.size == 3 * points.size
    and every i, point in points {
      is_coordinate(words[3 * i], point.x)
        and is_coordinate(words[3 * i + 1], point.y)
        and is_coordinate(words[3 * i + 2], point.z)
    }
}

spec fn is_coordinate(word: [u8], value: F64) -> Bool {
  spells(word, value, :float64) or spells(word, value, :int64)
}

spec fn are_read_from(fields: [Field], section: [RawArray], options: ReadOptions) -> Bool {
  every array in section {
    if options.keeps(array.name) {
      any field in fields { is_read_from(field, array) }
    }
  }
}
