// Works out the names that come from an index of pieces. They're never tidied, since a/../b is only
// b if a isn't a link.

pub data BadIndex { reason: Text }

// The names of the files that an index stands for, in its order.
pub fn listed_names(index_name: Str, sources: [Text]) -> List<Text> {
  claim fails == (sources.is_empty() or any source in sources { source.is_empty() })
  claim if succeeds {
    result.size == sources.size and every i, source in sources {
      result[i].bytes
        == if source.starts_with("/") {
          source.bytes
        } else {
          folder_of(index_name).bytes + source.bytes
        }
    }
  }

  if sources.is_empty() { fail BadIndex { reason: "it lists no pieces" } }
  if sources.find_where(source => source.is_empty()) is some(position) {
    fail BadIndex { reason: "the Source of its piece {position} is missing or empty" }
  }

  folder = folder_of(index_name)
  sources.map(source => if source.starts_with("/") { copy source } else { folder + source })
}

// The name up to its last slash, with that slash.
fn folder_of(name: Str) -> Str {
  claim name.starts_with(result) and not name.bytes[result.size..].has('/')
  claim result.is_empty() or result[result.size - 1] == '/'

  slash = name.find_last('/') else return ""
  name[..slash + 1]
}

// Where the mesh is saved if that isn't said, or none if the name doesn't end in .pvtu.
pub fn output_name(index_name: Str) -> Text? {
  claim (result is not none) == index_name.ends_with(".pvtu")
  claim if result is some(name) {
    name.bytes == index_name.bytes[..index_name.size - ".pvtu".size] + ".vtu".bytes
  }

  (try index_name.strip_suffix(".pvtu")) + ".vtu"
}
