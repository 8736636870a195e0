// Reads the numbers in a DataArray element, and refuses one that isn't what it declares.
import ./grid_xml { BadGrid, RawArray }
import ./mesh { Field, NumberType, fits }

// Values are held as F64s, which have every integer up to this.
const max_exact_integer = 1 << 53

pub fn count_in(attribute: Str, text: Str) -> Int {
  some(count) = text.trim().parse_digits(10)
    else fail BadGrid { reason: "{attribute} isn't a count" }
  u32.of(count) else fail BadGrid { reason: "{attribute} is over {u32.max_value()}" }
}

pub fn array_named(section: [RawArray], name: Str) -> read RawArray {
  claim if succeeds {
    every array in section { array.name != name or array == result }
  }

  if section.count(array => array.name == name) > 1 {
    fail BadGrid { reason: "it has two arrays named {name}" }
  }

  section.first_where(array => array.name == name)
    else fail BadGrid { reason: "it has no array named {name}" }
}

pub fn integers_named(section: [RawArray], name: Str, count: Int) -> List<Int> {
  claim if succeeds { result.size == count }
  claim if succeeds {
    every i, n in result { integer_at(section, name, i) == n }
  }

  array = array_named(section, name)
  check_width(array, 1)
  number_type = layout_type(array)
  whole = integers(array, count)
  if whole.first_where(n => not number_type.has_room_for(F64(n))) is some(n) {
    fail misfit(array, "{n}")
  }

  whole
}

pub fn decode_field(array: RawArray, count: Int) -> Field {
  proved require count > 0
  claim if succeeds {
    every values in result.components { values.size == count }
  }

  claim if succeeds { is_read_from(result, array) }

  // The text has to back up the width, or a small file could fill the memory.
  claim if succeeds { result.components.size <= array.text.bytes.word_list().size }

  number_type = declared_type(array)
    else fail problem(array, "isn't numeric, so leave it out by naming the others with --field")
  width = declared_width(array) else 1
  if width == 0 { fail problem(array, "has no components") }
  size = count.checked_mul(width) else fail problem(array, "has too many components")

  values = if number_type.is_integer {
    exact_integers(array, size)
  } else {
    // A run that has diverged writes NaN and infinity, and those are its values.
    numbers(array, size, word => word.to_float() else word.to_inf_or_nan())
  }

  check_range(array, number_type, values)
  components = List.filled_by(width, k => List.filled_by(count, row => values[row * width + k]))
  Field { name: array.name, number_type, components }
}

// The time and the arrays that lay the mesh out don't keep their type, so they may leave it unsaid.
pub fn layout_type(array: RawArray) -> NumberType {
  if array.number_type.is_empty() { return :float64 }
  declared_type(array) else fail problem(array, "isn't numeric")
}

pub fn declared_type(array: RawArray) -> NumberType? {
  NumberType.all.first_where(known => known.vtk_name == array.number_type)
}

fn declared_width(array: RawArray) -> Int? {
  if array.components.is_empty() { none } else { count_in("NumberOfComponents", array.components) }
}

pub fn check_width(array: RawArray, width: Int) {
  if declared_width(array) is some(declared) and declared != width {
    fail problem(array, "should have {width.with_noun("component")}, but declares {declared}")
  }
}

pub fn check_range(array: RawArray, number_type: NumberType, values: [F64]) {
  if values.first_where(value => not number_type.has_room_for(value)) is some(value) {
    fail misfit(array, "{value}")
  }
}

pub fn finite_numbers(array: RawArray, number_type: NumberType, count: Int) -> List<F64> {
  if number_type.is_integer {
    exact_integers(array, count)
  } else {
    numbers(array, count, word => word.to_float())
  }
}

fn exact_integers(array: RawArray, count: Int) -> List<F64> {
  whole = integers(array, count)
  check_exact(array, whole)
  whole.map(n => F64(n))
}

pub fn check_exact(array: RawArray, whole: [Int]) {
  if whole.first_where(n => not (-max_exact_integer <= n <= max_exact_integer)) is some(n) {
    fail problem(array, "holds {n}, which is too large to keep exactly")
  }
}

fn integers(array: RawArray, count: Int) -> List<Int> {
  numbers(array, count, word => word.to_int())
}

// The list grows with the text, so a false count can't make it large.
fn numbers<T>(array: RawArray, count: Int, parse: fn([u8]) -> T?) -> List<T> {
  spec words = array.text.bytes.word_list()
  claim if succeeds {
    array.format == "ascii" and result.size == count and words.size == count
  }

  claim if succeeds {
    every i, value in result { parse(words[i]) is some(x) and identical(value, x) }
  }

  if array.format != "ascii" { fail problem(array, "isn't plain text, so save it as ASCII") }

  var values = List<T>()
  for word in array.text.bytes.words() {
    value = parse(word) else fail problem(array, "can't hold {word.first_items(40).utf8_lossy()}")
    values.push(value)
  }

  if values.size != count {
    noun = if count == 1 { "number" } else { "numbers" }
    fail problem(array, "should have {count} {noun}, but has {values.size}")
  }

  values
}

fn misfit(array: RawArray, number: Str) -> BadGrid {
  problem(array, "holds {number}, which doesn't fit its type, {array.number_type}")
}

pub fn problem(array: RawArray, what: Str) -> BadGrid {
  BadGrid {
    reason: if array.name.is_empty() {
      "an unnamed array {what}"
    } else {
      "the array {array.name} {what}"
    },
  }
}

// The rest says what the text means, for claims.

pub spec fn integer_at(section: [RawArray], name: Str, position: Int) -> Int? {
  array = try section.first_where(each => each.name == name)
  (try array.text.bytes.word_list().get(position)).to_int()
}

// An array lists each row's components together.
pub spec fn is_read_from(field: Field, array: RawArray) -> Bool {
  words = array.text.bytes.word_list()
  width = field.components.size
  field.name == array.name
    and field.number_type.vtk_name == array.number_type
    and every k, values in field.components {
      values.size * width == words.size and every row, value in values {
        words.get(row * width + k) is some(word)
          and spells(word, value, field.number_type)
          and fits(value, field.number_type)
      }
    }
}

pub spec fn spells(word: [u8], value: F64, number_type: NumberType) -> Bool {
  if number_type.is_integer {
    word.to_int() is some(n) and n.abs() <= 1 << 53 and identical(value, F64(n))
  } else {
    (word.to_float() else word.to_inf_or_nan()) is some(x) and identical(value, x)
  }
}
