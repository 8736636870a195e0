// What the tests in runs/ share. Those run the real main, and the real Python, on a simulated
// machine, and each file there has one subject.
import server/scenarios { CommandResult, read_file, run_command, write_file }
import ./mesh { Mesh }
import ./piece { Piece }
import ./samples { block, cut, document, pieces_in }

// The machine starts with a.vtu and b.vtu, which are the halves of a block of two cubes.
pub fn with_tool(scene: fn()) {
  scenarios.run(main, autostart: false, () => {
    halves = cut(block(2, 1, 1), 2, true, cell => cell / 6)
    write_file("a.vtu", document(halves[0]))
    write_file("b.vtu", document(halves[1]))
    scene()
  })
}

pub const by_ids = "--point-ids GlobalNodeId"

pub const upper_and_lower: List<Text> = ["upper.vtu", "lower.vtu"]
pub const left_and_right: List<Text> = ["left.vtu", "right.vtu"]

// Saves the pieces under these names, and joins them into whole.vtu.
pub fn run_on(names: [Text], pieces: [Piece], options: Str = "") -> CommandResult {
  for position, name in names { write_file(name, document(pieces[position])) }
  run_command("{names.join(" ")} -o whole.vtu {options}")
}

pub fn refused(message: Str) -> CommandResult {
  CommandResult { exit_code: 2, stderr: "stitch: {message}\n" }
}

pub fn text_of(path: Str) -> Text { read_file(path) else panic("{path} wasn't written") }

pub fn mesh_in(path: Str) -> Mesh {
  piece.decode(pieces_in(text_of(path))[0], ReadOptions {}).mesh
}

// Its list of fields is ignored, so it needn't be the pieces'.
pub fn index_of(sources: [Str]) -> Text {
  `<?xml version="1.0"?><VTKFile type="PUnstructuredGrid" version="0.1">`
    + `<PUnstructuredGrid GhostLevel="1">`
    + `<PPointData><PDataArray type="Float64" Name="heat"/></PPointData>`
    + `<PPoints><PDataArray type="Float64" NumberOfComponents="3"/></PPoints>`
    + sources.map(source => "<Piece Source=\"{source}\"/>").join("")
    + "</PUnstructuredGrid></VTKFile>"
}
