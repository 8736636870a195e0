// The report: a summary, the pieces, the seams, and then every problem, however many there are.
import printf
import unicode
import ./figures { measure, place }
import ./findings { Finding, Kind }
import ./mesh { Point }
import ./pile { Pile }
import ./seams { Seam }
import ./stitch { Stitched }

pub fn text(pile: Pile, stitched: Stitched, all_seams: [Seam], found: [Finding]) -> Text {
  claim every finding in found { has_line(result, finding.kind.label, finding.at) }

  cells = stitched.mesh.cells.size.with_noun("cell")
  points = stitched.mesh.points.size.with_noun("point")
  var report = "Stitched {pile.names.size.with_noun("piece")} into {cells} and {points}.\n"
  problems = findings.problems(found)
  report.add(if problems.is_empty() { "No problems.\n" } else { "Problems: {tally(problems)}.\n" })
  report.add("\n{piece_table(pile, stitched)}")
  if not all_seams.is_empty() { report.add("\n{seam_table(pile, all_seams)}") }

  if not found.is_empty() { report.add("\n") }
  for done, finding in found {
    invariant found.is_empty() or report.ends_with("\n")
    invariant every i in 0..done { has_line(report, found[i].kind.label, found[i].at) }

    line = line_of(finding)
    report.add(line)
  }

  report
}

// Whether some line begins with this label, and with this place if there is one.
pub spec fn has_line(report: Str, label: Str, at: Point?) -> Bool {
  report.contains("\n{heading(label, at)}")
}

spec fn heading(label: Str, at: Point?) -> Str {
  point = at else return "{label}: "
  "{label} at {place(point)}: "
}

fn line_of(finding: Finding) -> Text {
  claim result.starts_with(heading(finding.kind.label, finding.at)) and result.ends_with("\n")

  // Names come from the input, and mustn't be able to forge or hide a line.
  detail = printf.replace_control_chars(finding.detail)
  at = finding.at else return "{finding.kind.label}: {detail}\n"
  "{finding.kind.label} at {place(at)}: {detail}\n"
}

// Such as "1 crack, 2 holes".
fn tally(kinds: [Kind]) -> Text {
  Kind.all
    .filter(kind => kinds.has(kind))
    .map(kind => kinds.count(each => each == kind).with_noun(kind.label))
    .join(", ")
}

type CellCounts { kept: Int = 0, borrowed: Int = 0, repeated: Int = 0 }

fn piece_table(pile: Pile, stitched: Stitched) -> Text {
  var counts = List.filled(pile.names.size, CellCounts {})
  for cell, original in stitched.cell_originals {
    edit count = counts[pile.cell_origin(cell).piece]
    if pile.is_borrowed_cell[cell] {
      count.borrowed += 1
    } else if original == cell {
      count.kept += 1
    } else {
      count.repeated += 1
    }
  }

  var rows: List<List<Text>> = [["piece", "cells kept", "borrowed", "repeated"]]
  for piece, count in counts {
    rows.push([
      pile.names[piece],
      count.kept.with_commas(),
      count.borrowed.with_commas(),
      count.repeated.with_commas(),
    ])
  }

  unicode.format_table(rows, [:left, :right, :right, :right])
}

fn seam_table(pile: Pile, all_seams: [Seam]) -> Text {
  var rows: List<List<Text>> = [
    ["seam", "", "faces", "area", "points", "gap closed", "borrowed", "problems"],
  ]
  for seam in all_seams {
    rows.push([
      pile.names[seam.pieces.first],
      pile.names[seam.pieces.second],
      seam.faces.with_commas(),
      measure(seam.area),
      seam.points.with_commas(),
      measure(seam.gap_closed),
      seam.borrowed_cells.with_commas(),
      if seam.problems.is_empty() { "none" } else { tally(seam.problems) },
    ])
  }

  unicode.format_table(rows, [:left, :left, :right, :right, :right, :right, :right, :left])
}
