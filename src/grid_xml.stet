// Takes a VTK XML file apart with Python's xml.etree.ElementTree. grid_xml.py answers the port.
//
// Python only finds the elements. Attributes and numbers come back as they were written, and are
// checked in Stet.

// A DataArray element. An attribute that's missing is empty.
pub data RawArray { name: Text, number_type: Text, components: Text, format: Text, text: Text }

// A Piece element, with the arrays in each of its sections.
pub data RawPiece {
  point_count: Text,
  cell_count: Text,
  points: List<RawArray>,
  cells: List<RawArray>,
  point_data: List<RawArray>,
  cell_data: List<RawArray>,
}

// An UnstructuredGrid element. Its FieldData is for all its pieces.
pub data RawGrid { field_data: List<RawArray>, pieces: List<RawPiece> }

pub type Contents =
  | grid(grid: RawGrid)
  | index(sources: List<Text>)  // The Source of each Piece element, or empty where it's missing.

pub data NotAGrid { reason: Text }

// Why a grid's time, or one of its pieces, is refused. main puts the name in front.
pub data BadGrid { reason: Text }

pub port GridXml {
  parse(document: [u8]) readonly -> Contents fails NotAGrid
}
