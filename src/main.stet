// stitch PIECE... --out FILE
// stitch INDEX.pvtu
//
// Reads the pieces, saves them as one mesh, and prints a report. Only this module touches files.
import cli
import io
import system
import ./grid_xml { BadGrid, Contents, GridXml, NotAGrid, RawGrid }
import ./index { BadIndex }
import ./inspection { Checks }
import ./outcome { Outcome }
import ./piece { ReadOptions }
import ./pile { Pile }
import ./times { Time, is_at_time }
import ./values { Tolerances }
import ./vtu

// The only file that's ever changed is the one that `run` saves.
claim never uses files except [files.read, run]

// Joins the pieces of a tetrahedral mesh into one. Name their ASCII .vtu files, or a .pvtu index.
data Options {
  pieces: Pieces,
  out: cli.File?,  // where to save the joined mesh (required, unless you name just one .pvtu index)
  fields: List<Text>,  // keep only this field and not all of them
  ghost_field: Text?,  // the cell field that's nonzero in borrowed cells (default: vtkGhostType)
  id_field: Text?,  // the point field that holds the solver's own ids, to join by
  // how far apart a point's copies may be (default: 1/1000 of its shortest edge, or 1/4 with ids)
  distance: Amount?,
  tolerance: Amount = 1e-6,  // how far apart the values of a point's or a cell's copies may be
  field_tolerances: List<(Text, Amount)>,  // the same for one field
  // the widest gap that counts as a crack (default: 1/4 of the cells beside it)
  crack_width: Amount?,
  obstacles: u32 = 0,  // how many of the largest holes are solid bodies in the flow
}

Options is cli.Cli {
  pieces as "PIECE",
  out as "-o --out FILE",
  fields as "--field NAME",
  ghost_field as "--ghost-field NAME",
  id_field as "--point-ids NAME",
  distance as "--distance LENGTH",
  tolerance as "--tolerance AMOUNT",
  field_tolerances as "--field-tolerance NAME=AMOUNT",
  crack_width as "--crack-width LENGTH"
}

type Pieces = List<cli.File> where it.size > 0
type Amount = F64 where it >= 0.0, "can't be negative"

fn Options.reading(self) -> ReadOptions {
  ReadOptions { fields: @fields, ghost_field: @ghost_field, id_field: @id_field }
}

fn Options.checks(self) -> Checks {
  claim identical(result.tolerances.usual, F64(@tolerance))
  claim every name, amount in result.tolerances.by_field {
    any given in @field_tolerances { given.0 == name and identical(F64(given.1), amount) }
  }

  claim every given in @field_tolerances { result.tolerances.by_field.has(given.0) }
  claim result.obstacles == @obstacles

  by_field = Map.of(@field_tolerances, ((name, amount)) => (name, F64(amount)))
  Checks {
    tolerances: Tolerances { usual: @tolerance, by_field },
    crack_width: @crack_width,
    obstacles: @obstacles,
  }
}

// Each holds the message for the user.
type Failure = bad_input(Text) | write_failed(Text)

const out_is_needed = "--out is needed (see --help)"

// Without --out, this goes by the file's name. add_file refuses it if it turns out to be no index.
fn output_path(options: Options) -> Path {
  claim if options.out is some(out) {
    succeeds and result == out.path()
  } else if succeeds {
    options.pieces.size == 1
      and index.output_name(options.pieces[0].text()) is some(name)
      and result == system.any_path(name)
  }

  if options.out is some(out) { return out.path() }
  [file] = options.pieces else fail Failure.bad_input(out_is_needed)
  name = index.output_name(file.text()) else fail Failure.bad_input(out_is_needed)

  // If the index's folder can't be reached, that's the fault of the input and not of the output.
  _ = io.stat(file.path()) catch e { fail Failure.bad_input("{e.unquoted()}") }
  system.any_path(name)
}

// A file to read, which was named on the command line or listed by an index.
data Input { name: Text, path: Path, is_listed: Bool }

fn Input.named(file: cli.File) -> Input {
  Input { name: file.text(), path: file.path(), is_listed: false }
}

// An index may list any file, even by an absolute path.
fn Input.listed(name: Str) -> Input { Input { name, path: system.any_path(name), is_listed: true } }

fn Input.unreadable(self, e: io.Error) -> Failure {
  // The error's own path turns a/./b into a/b, but a source is named as it was written.
  :bad_input(if @is_listed { io.Error { ..e, path: @name }.unquoted() } else { e.unquoted() })
}

// Each input is read just once, since it may be a pipe.
fn read_input(input: Input, out: Path) -> Contents {
  claim before GridXml.parse(document) {
    any io.read(path, _) returned bytes { path == input.path and bytes == document }
  }

  claim if succeeds { last GridXml.parse returned contents and result == contents }
  claim if succeeds {
    io.read never failed and io.is_same_file(input.path, out) returned false
  }

  // This is also what stops a second run of `stitch *.vtu -o all.vtu`.
  is_output = io.is_same_file(input.path, out) catch e { fail input.unreadable(e) }
  if is_output {
    fail Failure.bad_input("{input.name} is both a piece and the output")
  }

  document = io.read(input.path) catch e { fail input.unreadable(e) }
  GridXml.parse(document) catch NotAGrid(e) { fail Failure.bad_input("{input.name}: {e.reason}") }
}

// What's been read so far: the files' pieces, and their time if any had one.
data Loaded { pile: Pile, time: Time? }

fn add_pieces(edit loaded: Loaded, file_name: Str, grid: RawGrid, options: ReadOptions) {
  // Each of the file's pieces is decoded and added, and a refusal is never passed over.
  claim before piece.decode(raw, how) {
    how == options and grid.pieces.get(piece.decode.calls.size) == raw
  }

  claim before Pile.add(_, _, added) {
    last piece.decode returned decoded and identical(added, decoded)
  }

  claim if succeeds { piece.decode never failed and Pile.add never failed }
  claim if succeeds {
    piece.decode.calls.size == grid.pieces.size and Pile.add.calls.size == grid.pieces.size
  }

  claim if succeeds {
    times.keeps(loaded.time, old loaded.time) and is_at_time(grid.field_data, loaded.time)
  }

  times.take_in(edit loaded.time, file_name, grid.field_data) catch BadGrid(e) {
    fail Failure.bad_input("{file_name}: {e.reason}")
  }

  for position, raw in grid.pieces {
    name = if grid.pieces.size == 1 { "{file_name}" } else { "{file_name}#{position}" }
    loaded.pile.add(name, piece.decode(raw, options)) catch BadGrid(e) {
      fail Failure.bad_input("{name}: {e.reason}")
    }
  }
}

// An index goes with any time, and so does a grid that has none.
spec fn goes_with(contents: Contents, time: Time?) -> Bool {
  if contents is :grid(grid) { is_at_time(grid.field_data, time) }
}

fn add_listed(
  edit loaded: Loaded,
  index_name: Str,
  sources: [Text],
  out: Path,
  options: ReadOptions,
) {
  // The listed files are read in order, each one's pieces are added, and none is passed over.
  claim before index.listed_names(name, listing) { name == index_name and listing == sources }
  claim before read_input(input, _) {
    last index.listed_names returned listed
      and listed.get(read_input.calls.size) == input.name
      and input.path == system.any_path(input.name)
      and add_pieces.calls.size == read_input.calls.size
  }

  claim before add_pieces(_, name, added, how) {
    last read_input(input, _) returned :grid(found)
      and name == input.name
      and added == found
      and how == options
  }

  claim if succeeds {
    index.listed_names returned _ and read_input never failed and add_pieces never failed
  }

  claim if succeeds {
    read_input.calls.size == sources.size and add_pieces.calls.size == sources.size
  }

  claim if succeeds {
    times.keeps(loaded.time, old loaded.time)
      and every GridXml.parse returned contents { goes_with(contents, loaded.time) }
  }

  names = index.listed_names(index_name, sources) catch BadIndex(e) {
    fail Failure.bad_input("{index_name}: {e.reason}")
  }

  for name in names {
    :grid(grid) = read_input(Input.listed(name), out)
      else fail Failure.bad_input("{index_name}: it lists {name}, which is another index")
    add_pieces(edit loaded, name, grid, options)
  }
}

fn add_file(edit loaded: Loaded, file: cli.File, out: Path, options: Options) {
  claim if succeeds { io.is_same_file(file.path(), out) returned false }

  // The file's own pieces are added, or those that it lists. Without --out, it has to be an index.
  claim if succeeds {
    any read_input(input, _) returned contents {
      input.path == file.path() and match contents {
        :grid(grid) => options.out is not none and add_pieces(grid: grid) returned _
        :index(sources) => add_listed(index_name: file.text(), sources: sources) returned _
      }
    }
  }

  // Nothing else is added.
  claim before add_pieces(_, _, added, how) {
    last read_input returned :grid(found) and added == found and how == options.reading()
  }

  claim add_listed.calls.size <= 1
  claim if add_listed never called { read_input.calls.size <= 1 and add_pieces.calls.size <= 1 }

  claim if succeeds {
    times.keeps(loaded.time, old loaded.time)
      and every GridXml.parse returned contents { goes_with(contents, loaded.time) }
  }

  match read_input(Input.named(file), out) {
    :grid(_) if options.out is none => fail Failure.bad_input(out_is_needed)
    :grid(grid) => add_pieces(edit loaded, file.text(), grid, options.reading())
    :index(sources) => add_listed(edit loaded, file.text(), sources, out, options.reading())
  }
}

fn load(options: Options, out: Path) -> Loaded {
  claim before io.read(path, _) { io.is_same_file(path, out) returned false }
  claim if succeeds { io.read never failed }
  claim if succeeds {
    add_file.calls.size == options.pieces.size and add_file never failed
  }

  claim if succeeds {
    every file in options.pieces {
      add_file(file: file) returned _ and io.is_same_file(file.path(), out) returned false
    }
  }

  // Files with different times are never joined.
  claim if succeeds {
    every GridXml.parse returned contents { goes_with(contents, result.time) }
  }

  // This comes first, so that a piece isn't blamed when it's compared with the output.
  _ = io.stat(out) catch e { fail Failure.write_failed("{e.unquoted()}") }

  var loaded = Loaded { pile: Pile.new(), time: none }
  for file in options.pieces { add_file(edit loaded, file, out, options) }

  if loaded.pile.is_borrowed_cell.all(is_borrowed => is_borrowed) {
    fail Failure.bad_input("no piece owns any cells")
  }

  field_names = options.fields + options.field_tolerances.map(((name, _)) => name)
  check_field_names(loaded.pile, field_names)
  loaded
}

fn check_field_names(pile: Pile, names: [Text]) {
  for name in names {
    is_known = pile.mesh.point_fields.any(field => field.name == name)
      or pile.mesh.cell_fields.any(field => field.name == name)
    if not is_known { fail Failure.bad_input("there's no field named {name}") }
  }
}

// Returns the exit code.
fn run(options: Options) -> u8 {
  // Nothing is written until every piece has been read, and found not to be the output.
  claim never uses files except [files.read, io.save_with]
  claim before io.save_with(path, _, _) {
    last output_path returned chosen and path == chosen and load(out: path) returned _
  }

  claim before io.save_with(_, _, _) { io.read never failed }
  claim never uses io.read except [load]
  claim load.calls.size <= 1
  claim before output_path(given) { identical(given, options) }
  claim before load(given, _) { identical(given, options) }

  // What's saved, printed and returned is the outcome for those pieces and options.
  claim before outcome.of(pile, distance, checks) {
    last load returned all
      and identical(pile, all.pile)
      and identical(distance, options.distance)
      and identical(checks, options.checks())
  }

  claim before vtu.write(mesh, _, _) {
    last outcome.of returned done and identical(mesh, done.mesh)
  }

  claim before vtu.write(_, time, _) { last load returned all and identical(time, all.time) }
  claim before vtu.write(_, time, _) {
    every GridXml.parse returned contents { goes_with(contents, time) }
  }

  claim if succeeds { io.save_with returned _ and vtu.write returned _ }
  claim if succeeds {
    last outcome.of returned done and io.printed() == done.report.bytes and result == done.exit_code
  }

  out = output_path(options)
  Loaded { pile, time } = load(options, out)
  Outcome { mesh, report, exit_code } = outcome.of(pile, options.distance, options.checks())
  io.save_with(out, add => vtu.write(mesh, time, add)) catch e {
    fail Failure.write_failed("{e.unquoted()}")
  }

  io.write_stdout(report) catch e {
    fail Failure.write_failed("the mesh is saved, but the report is incomplete: {e.unquoted()}")
  }

  exit_code
}

fn report_error(exit_code: u8, message: Str) -> u8 {
  io.report(exit_code, "stitch: {system.unquoted_line(message)}")
}

fn main() -> u8 {
  claim cli.read<Options> called
  claim after cli.read<Options> returned _ { run called }
  claim before run(given) {
    last cli.read<Options> returned options and identical(given, options)
  }

  claim every run returned exit_code { result == exit_code }
  claim if run failed _ { result >= 2 }

  options = cli.read<Options>("stitch") catch e { return cli.report(e) }
  run(options) catch failure {
    match failure {
      :bad_input(message) => report_error(2, message)
      :write_failed(message) => report_error(3, message)
    }
  }
}
