# Notes

## Rules that must always hold
1. Every owned cell appears exactly once, with its original values. No borrowed cell appears.
2. A face that's shared by more than two cells is always reported.
3. Unified points whose values disagree beyond the tolerance are flagged. Every value that's written is one that a piece held, and never an average.
4. Unifying points never moves one further than allowed, and never collapses a cell. With ids, points that have different ids never become one, and an id whose corners end up as several points is always reported.
5. A sound mesh that was cut cleanly comes back whole. With ids, it has the solver's own points and its baffles open, whether or not its pieces borrow cells. Nothing is reported but its enclosed spaces, its thin walls, the walls that unifying closed and a wrong obstacle count. In bordered pieces, or with ids, it has no crack, however sharp its walls, unless they come within 1/1000 of their cells' size of touching. A thin wall's sides are never on a crack. Only without ids, where a piece isn't bordered, may a sharp wall be taken for a crack.
6. A piece or an index that's damaged or lost is refused by name, and files with different times are never joined. Nothing is written then.
7. No input is ever overwritten. An index and the files that it lists are inputs, even if one of them is where the mesh would be saved without `-o`.
8. Every closed face is reported in a closed wall, and both its cells are marked. Walls change nothing in the saved mesh but its marks.
9. The report and the mesh from an index are those from naming its files in its order.
10. An enclosed overlap or hole is reported, even if it touches the outside along edges or at corners. README.md's limits say what's open to the outside, and so isn't enclosed.
11. A run that lists fewer obstacles than `--obstacles` gives never exits with 0.

## Other rules
README.md defines *bare*, *bordered*, *closed*, *split point* and *thin wall*. "With ids" means with `--point-ids`.
- If two pieces own a cell, the report gives both values if they disagree. Cells with the same corners in one piece are different cells, and so are cells that have a repeated corner, so those are all written, and reported as bad faces or flat cells. But if an earlier piece owns a cell that a later one lists twice, both of the later ones are dropped, and reported as repeats.
- Borrowed copies have to agree too, so a solver that doesn't refresh its border before it saves gets flagged. Their values are never written.
- A Float32 is checked for its range, but is kept and compared with all the digits that it was written with. So 101325.1 and 101325.102 disagree, though they're one Float32.
- Of a point's copies, the one that's kept is the first that's a corner of an owned cell and isn't marked as a duplicate. Failing that, it's the first that's a corner of an owned cell.
- A corner is never moved more than 0.45 of its distance from the opposite face of any cell, unless that cell is flat. Copies that are unified are all held to the least limit among them. A move can still turn a sliver flat or inside out, which is then reported.
- A point that may move less than 1e-150 is unified only with its exact copies, since such a distance can't be measured.
- Points that no kept cell uses are dropped. Those that no cell at all uses aren't compared either.
- Cells are written in the order that their pieces were named. Coordinates are written as Float64.
- Only the lowest bit of `vtkGhostType` means borrowed. A piece with no ghost field owns all its cells. Ghost fields, an earlier run's `stitch_` marks and all `FieldData` but the time aren't copied.
- A piece with no cells adds nothing but its name, and its file's time. Every piece that has cells must have the same fields, among those that are kept. At least one piece must own a cell.
- A file may hold several pieces, which are named FILE#0, FILE#1 and so on. Binary data, an array that doesn't say `format="ascii"` and any other shape of cell are refused.
- An array has to be what it declares: each number fits its type, points have three components, and the cells' arrays and ghost marks have one. Those arrays may leave their type or their number of components unsaid, but can't be there twice.
- Times are read and compared as Float64s, with no tolerance. So 0.1 agrees with 0.10000000000000001, but not with 0.100000001, even in a Float32. A `TimeValue` is held to the rules for other arrays: it's refused if it's there twice, doesn't fit its type or is an integer beyond 2^53, such as a clock in nanoseconds, since two such times could pass as one. It may leave its type unsaid, and its `NumberOfTuples` is ignored. So is a `FieldData` inside a `Piece`.
- A field may hold NaN and infinity, which agree only with themselves.
- What can't be held or measured exactly is refused: an integer beyond 2^53, a coordinate that's beyond 1e50 or isn't a number, and more than 2^32 - 1 points in all.
- The size of the cells beside a crack is the shortest edge of its two faces, or the height of their cells if that's less.
- A crack's faces have to be within about 45 degrees of facing each other. Its width is measured from the middle of a face, to the nearest face that it's over, or the earliest cell's if several are as near. Pieces that run into each other are a crack too, where the middle of a face is inside another cell, down to a quarter of the cells beside them, whatever `--crack-width` is.
- A bordered piece is taken to borrow across all its seams. Where two bordered pieces meet and neither borrowed the other's cells, the seam is a closed wall, even with ids. So is a wall whose two sides one piece gives the same ids.
- Two bare faces of bordered pieces are judged as any other pair if either's middle is within 1/1000 of their cells' size of the other, or has run into it. A face that's one side of a wall doesn't look past the other side for a crack.
- If two of a cell's corners are unified, two of its faces become one, which is bare only if both were.
- A hole whose surface is all cracks is reported only as those cracks. A space that's enclosed partly by a thin wall's sides, and otherwise by cracks, is still a hole or an overlap, and is reported beside its cracks.
- A hole and an overlap that only touch are two problems. If they run into each other, as when a lost cell had one of the overlap's faces, they can be one, whose volume is the difference. It's an overlap if more is filled twice than is empty.
- A point that no cell uses can't have a negative id, but it's never part of a split point.
- With ids, how far a corner may move goes by the cells at that corner and its exact copies, and not by those of another id at the same place. An edge of no length sets no limit, with ids or without.
- A *split corner* is any point whose id is split, even if the only copy that's apart is a borrowed one. Two faces of which either has one are judged for a crack as they are without ids.
- A thin wall's sides may be in one piece or in two. A flat cell is on neither side of its faces, so they're never sides. Two pairs of sides that only touch at a place, with different ids there, don't share a point.
- A source is taken letter for letter, so its spaces count, and a backslash or a `*` is part of a name. A file that's listed twice is read twice, as if it were named twice.
- An index's folder is its name as typed, up to the last slash, even if the index is a link to somewhere else.
- Without `-o`, a single file whose name ends in `.pvtu` is refused by name if it's lost or isn't VTK's XML, since it may have been an index. If it's a piece, the run is refused for lacking `-o`. The ending has to be in lower case.
