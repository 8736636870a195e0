// A time belongs to a file, and not to any of its pieces. All of a run's files have to agree on it.
import ./data_arrays { array_named, check_range, check_width, finite_numbers, layout_type }
import ./grid_xml { BadGrid, RawArray }

// The array in a grid's FieldData that holds its time.
pub const time_name = "TimeValue"

// The moment that a file was saved at. The file's name and its spelling are kept for a refusal.
pub data Time { value: F64, text: Text, file_name: Text }

// Takes in a file's time, if it has one. `known` is that of the files before it.
pub fn take_in(edit known: Time?, file_name: Str, field_data: [RawArray]) {
  claim keeps(known, old known)
  claim if succeeds { is_at_time(field_data, known) }

  if decode(file_name, field_data) is some(time) { known = agreed(known, time) }
}

fn decode(file_name: Str, field_data: [RawArray]) -> Time? {
  claim if succeeds { (result is not none) == has_time(field_data) }
  claim if succeeds and result is not none { is_at_time(field_data, result) }

  if not field_data.any(array => array.name == time_name) { return none }
  array = array_named(field_data, time_name)
  check_width(array, 1)
  number_type = layout_type(array)
  values = finite_numbers(array, number_type, 1)
  check_range(array, number_type, values)
  Time { value: values[0], text: array.text.trim(), file_name }
}

// A run's time is that of the first file that had one, and a later file is refused if it differs.
fn agreed(earlier: Time?, later: Time) -> Time {
  claim fails == (earlier is some(first) and first.value != later.value)
  claim if succeeds { identical(result, earlier else later) }

  first = earlier else return later
  if later.value != first.value {
    fail BadGrid {
      reason: "its {time_name} is {later.text}, but that of {first.file_name} is {first.text}",
    }
  }

  first
}

// Whether a time that was known is still the same.
pub spec fn keeps(later: Time?, earlier: Time?) -> Bool {
  earlier is none or identical(later, earlier)
}

spec fn has_time(field_data: [RawArray]) -> Bool {
  any array in field_data { array.name == "TimeValue" }
}

// Whether any TimeValue that's there is just one number in ASCII, which equals this time.
pub spec fn is_at_time(field_data: [RawArray], time: Time?) -> Bool {
  every array in field_data {
    if array.name == "TimeValue" {
      words = array.text.bytes.word_list()
      array.format == "ascii"
        and words.size == 1
        and time is some(Time { value, .. })
        and value.is_finite()
        and (words[0].to_float() == value or (words[0].to_int() is some(n) and F64(n) == value))
    }
  }
}
