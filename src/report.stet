// The report: a summary, the pieces, and then every problem, however many there are.
import printf
import unicode
import ./findings { Finding, Kind, place }
import ./pile { Pile }
import ./stitch { Stitched }

pub fn text(pile: Pile, stitched: Stitched, found: [Finding]) -> Text {
  cells = stitched.mesh.cells.size.with_noun("cell")
  points = stitched.mesh.points.size.with_noun("point")
  var report = "Stitched {pile.names.size.with_noun("piece")} into {cells} and {points}.\n"
  report.add(
    if found.is_empty() {
      "No problems.\n"
    } else {
      "Problems: {tally(found.map(finding => finding.kind))}.\n"
    }
  )
  report.add("\n{piece_table(pile, stitched)}")

  if not found.is_empty() { report.add("\n") }
  for finding in found {
    // Names come from the input, and mustn't be able to forge or hide a line.
    detail = printf.replace_control_chars(finding.detail)
    report.add("{finding.kind.label} at {place(finding.at)}: {detail}\n")
  }

  report
}

// Such as "1 crack, 2 holes".
fn tally(kinds: [Kind]) -> Text {
  Kind.all
    .filter(kind => kinds.has(kind))
    .map(kind => kinds.count(each => each == kind).with_noun(kind.label))
    .join(", ")
}

type CellCounts { kept: Int = 0, borrowed: Int = 0, repeated: Int = 0 }

fn piece_table(pile: Pile, stitched: Stitched) -> Text {
  var counts = List.filled(pile.names.size, CellCounts {})
  for cell, original in stitched.cell_originals {
    edit count = counts[pile.cell_origin(cell).piece]
    if pile.is_borrowed_cell[cell] {
      count.borrowed += 1
    } else if original == cell {
      count.kept += 1
    } else {
      count.repeated += 1
    }
  }

  var rows: List<List<Text>> = [["piece", "cells kept", "borrowed", "repeated"]]
  for piece, count in counts {
    rows.push([
      pile.names[piece],
      count.kept.with_commas(),
      count.borrowed.with_commas(),
      count.repeated.with_commas(),
    ])
  }

  unicode.format_table(rows, [:left, :right, :right, :right])
}
