"""The Python side of grid_xml.stet."""
import io
import xml.etree.ElementTree as ElementTree

from stet import Contents, NotAGrid, RawArray, RawGrid, RawPiece


def raw_array(element):
    # VTK may put InformationKey elements among the numbers, which splits the text.
    text = "".join([element.text or "", *(" " + (child.tail or "") for child in element)])
    return RawArray(
        name=element.get("Name", ""),
        number_type=element.get("type", ""),
        components=element.get("NumberOfComponents", ""),
        format=element.get("format", ""),
        text=text,
    )


def arrays_in(element, section):
    # VTK writes an array that isn't numeric as Array. It's passed on, so that it can't be lost unnoticed.
    return [raw_array(child) for child in element.findall(f"{section}/*") if child.tag in ("DataArray", "Array")]


def raw_piece(element):
    return RawPiece(
        point_count=element.get("NumberOfPoints", ""),
        cell_count=element.get("NumberOfCells", ""),
        points=arrays_in(element, "Points"),
        cells=arrays_in(element, "Cells"),
        point_data=arrays_in(element, "PointData"),
        cell_data=arrays_in(element, "CellData"),
    )


def parse(document):
    try:
        root = ElementTree.parse(io.BytesIO(document)).getroot()
    except (ElementTree.ParseError, LookupError, ValueError) as error:  # The last two are for a declared encoding.
        if b"<AppendedData" in document:
            raise NotAGrid("it has appended binary data, so save it as ASCII")
        raise NotAGrid(f"it isn't well-formed XML: {error}")

    kind = root.get("type") if root.tag == "VTKFile" else None
    if kind == "PUnstructuredGrid":
        return Contents.index([element.get("Source", "") for element in root.findall("PUnstructuredGrid/Piece")])
    if kind != "UnstructuredGrid":
        raise NotAGrid("it isn't a VTK unstructured grid")

    pieces = [raw_piece(element) for element in root.findall("UnstructuredGrid/Piece")]
    if not pieces:
        raise NotAGrid("it has no Piece element")
    return Contents.grid(RawGrid(field_data=arrays_in(root, "UnstructuredGrid/FieldData"), pieces=pieces))
