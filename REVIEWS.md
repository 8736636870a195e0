# Reviews

Both bugs below have since been fixed, and so have gaps 9 and 16. So has the first half of gap 10: a lost cell can still be listed in place of a body that isn't enclosed.

## 2027-01-07, at 5803ef9
One bug, of speed. I saw no lost cell, changed value or overwritten input.

### Bug: long, thin cells that lie at an angle to the axes take minutes
**Input.** The mesh that test/extruded.py writes, with `LENGTH = 32_000`, turned by 45 degrees about the y axis. So in place of `(x, y, z * SPAN)`, write each point as `(c * (x - z * SPAN), y, c * (x + z * SPAN))`, where `c = 0.5 ** 0.5`. Run `stitch channel.vtu -o all.vtu`.

**The right answer** is "No problems" in a few seconds. Turning a mesh changes nothing about it, and README.md gives 12 to 20 seconds for six million cells. Neither of the slow cases that it names applies, since no option is given.

**What it did.** It gave that answer after 129 seconds. Twice the cells take about five times as long.

| Mesh | Cells | Along the axes | At 45 degrees |
|-|-:|-:|-:|
| That channel | 384,000 | 3 s | 129 s |
| The same with `LENGTH = 16_000`, as in the test | 192,000 | 2 s | 24 s |
| That one, cut into 4 pieces along its length | 192,000 | 1 s | 75 s |
| A 2D shear layer of 10 × 10,000 × 1 boxes, each 1 × 0.0001 × 1 and cut into six cells, in 4 pieces, turned in its own plane | 600,000 | 2 s | 42 s |
| The same with 100 × 2,000 × 1 boxes, each 1 × 0.001 × 1 | 1,200,000 | 5 s | 12 s |

It takes thousands of long, thin cells side by side on the mesh's surface, so a boundary layer of a hundred layers shouldn't be hurt. The timings are noisy.

### Gaps for the owner to decide
Each of these follows README.md or NOTES.md, and each was seen. Unless it says otherwise, the mesh is a cube of 6 × 6 × 6 unit boxes, cut at x = 3, with nothing borrowed. The first six print "No problems" and exit with 0.

1. **`--point-ids` can hide a crack without listing a thin wall.** Give the seam's point (3, 3, 6) another id in one piece, and move it there by 0.01 or 0.1 in x. Without ids that's a crack. With them, the seam stays open and there's no line at all, so README.md's advice to check each thin wall finds nothing.
2. **Stitching a saved mesh again clears its cracks.** Move that point by 0.1, and the first run reports a crack. A run on its output reports none, and resets `stitch_problems` to 0, since cracks are only sought between pieces. That would hurt someone who joins in stages.
3. **An empty piece can take part of the mesh with it.** If one half is saved with no cells, the other half passes as the whole. The only sign is a 0 in the table of pieces, and an index wouldn't help. If the lost cells touch a solid body, `--obstacles 1` takes them for part of it: its volume went from 1 to 2.
4. **A fault that's open to the outside is missed.** Moving that point by 0.9 leaves the seam open. Even in bordered pieces, a lost cell on the outside is missed if nobody borrowed it, though README.md gives this limit only for pieces that aren't bordered. With ids, so is a lost cell beside a baffle that reaches the outside, which the owner has already accepted.
5. **Without ids or borrowed cells, a baffle along a seam is closed,** with no line about it.
6. **A field that `--field` leaves out isn't compared,** so its disagreements aren't flagged.
7. **Values that are exactly the tolerance apart go either way,** by binary rounding. 0.3 and 0.300001 disagree by default, but 1 and 1.000001 agree. A solver that prints six decimals would meet this.
8. **Sound meshes can be called cracked.** Without ids or borrowed cells, that happened to over 50 of the 604 sound meshes below, all of them stretched and with bumpy walls. With ids, it happens to a baffle whose two sides are in different pieces and are cut into different triangles.

A single file of 2.2 GB was read, but one of 4.4 GB used up 24 GB of memory, and the run ended in a panic (exit 101). Both were a small piece padded with spaces.

### What else was tried
- About 2,800 random meshes, stretched, turned, far from the origin and cut at random, with and without ids and borrowed cells. 604 were sound, and the rest had a lost, repeated or inverted cell, a moved point or a stale value. Every saved cell was compared with the mesh that it was cut from.
- 2,000 meshes with random voids or crossing baffles. Their holes, parts, points and thin walls matched a flood fill.
- Indexes reached through links and pipes, with `..`, absolute and odd sources, and in folders whose names aren't UTF-8. Outputs that are links, pipes, folders or inputs.
- Odd numbers, field names and encodings, files cut short, deep nesting, an entity bomb, and the edges of the options.
- Six million cells by names and by index, and that output stitched again. Two runs at once, and a run that's interrupted or killed as it saves, which keeps the old file.

## 2027-01-07, second review, at fecd6ee
One new bug, a wrong answer given without warning. I saw no lost cell, changed value or overwritten input. The first review's bug is still open.

The cube below is 6 × 6 × 6 unit boxes, each cut into six cells as test/extruded.py cuts them. L.vtu has those with x up to 3, and R.vtu the rest. Unless it says otherwise, nothing's borrowed and no option is given.

### Bug: an overlap inside the mesh gets "No problems" if its rim touches the outside along an edge
**Input.** In L.vtu alone, move the seam's point (3, 1, 3) to (4.5, 1, 3). Run `stitch L.vtu R.vtu -o all.vtu`.

**The right answer** is "1 overlap" of volume 1.5, with its cells marked, and exit 1. The saved cells' volumes add up to 217.5 in a cube of 216, and 12 faces inside it are unmatched. README.md only excuses an overlap that's open to the outside, and this one isn't: the cube's surface is whole, and the overlap just touches it along the edge from (3, 0, 2) to (3, 0, 3). The program does give that answer for the same move of (3, 3, 3), and reports an overlap if (3, 1, 3) only goes to (4.3, 1, 3).

**What it did.** It printed "No problems", said "none" for the seam, marked nothing and exited with 0. The point's two copies had pressures of 100 and 0, which wasn't flagged either.

These get "No problems" too:
- The same move of 9 of the seam's 25 inner points, one at a time: those with y = 1 or z = 1.
- The same with every x multiplied by 0.001, as in a boundary layer. The move is then just 0.0015, beside boxes that are 1 wide.
- The same with the cell (2, 1, 3), (3, 1, 3), (3, 2, 3), (3, 2, 4) left out of L.vtu as well. Without the move, that's reported as a hole.
- L.vtu stretched, as a moving mesh from another time step might be: each of its points with y and z from 1 to 5 has its x multiplied by 5.5 / 3. The volumes then add up to 278.5.

Moving (3, 1, 5) in that way is still missed with `--crack-width 3`, or with ids if the moved point has another id. It's caught if the pieces are bordered, or if the point keeps its id.

### More gaps for the owner to decide
Each was seen, and none breaks a rule in README.md or NOTES.md. The first six print "No problems" and exit with 0.

9. **Pieces from different time steps are joined,** if their values are on cells and nothing's borrowed. The halves had a `TimeValue` of 1 and 2 in their `FieldData`, and pressures of 100 and 200, and were listed by an index. The saved mesh has no `TimeValue` to show it.
10. **`--obstacles` doesn't notice that it found too few.** Take out the box from (2, 2, 2) to (3, 3, 3) as a solid body, and lose the three boxes above it. With `--obstacles 1`, no obstacle is listed, and nothing is said. And if the body stands on a wall, so that it isn't enclosed, a lost cell elsewhere is listed as the obstacle.
11. **With ids, a whole piece can be out of place.** Shift R.vtu by 0.2 in x. Without ids that's a crack and a detached part. With them, the only sign is 0.2 under "gap closed".
12. **Hidden cells become ordinary ones.** Cells whose `vtkGhostType` is 32, which VTK uses for blanking, are saved with nothing to say so.
13. **The default tolerance passes any disagreement in a field of small values,** such as a concentration of 1e-9 in one piece and 9e-7 in the other.
14. **A flat cell on a slant goes by binary rounding.** The cell (10.6, 0.8, 0.6), (10.4, 0.8, 0.8), (10.3, 0.3, 1.4), (10.9, 0.6, 0.5) has no volume, and passes. Of 200 such cells, each in a file by itself, 33 passed and 34 were called inverted. 75 also got a hole that isn't there.
15. **A sound periodic mesh is called faulty.** Cells borrowed across the cube's two ends, and placed beyond them, give 432 missing cells. Ids that the two ends share give 49 split points.
16. **A saved mesh can lose the type of its ids.** If one piece has them as Int32 and another as Int64, they're saved as Float64, and a run on that output with `--point-ids` is refused.

### What else was tried
- About 2,600 unstructured (Delaunay) meshes, graded, stretched and with random voids, in up to 7 pieces, with and without ids and with five ways of borrowing. The saved cells and each seam's faces, area, points and borrowed cells matched a model. So did the holes, their volumes and their marks, in the meshes of one part with no crack reported. Naming the pieces in reverse never changed the count of problems. False cracks came only where README.md allows them (gap 8).
- About 3,900 runs of those with one seam point moved slightly. Five were missed, all stretched 10,000 times, with no ids and nothing borrowed. Four of the points were on the outside (gap 4). The fifth was inside, and led to the bug.
- Speed: an index of 32,768 pieces took 8 s, and a round boundary layer of 614,400 cells took 2 s. Sixteen meshes of about 384,000 cells, all but one of them faulty throughout, took 12 s at most. Their faults included inverted, flat, doubled and scattered cells, wrong ids, and coordinates with too few digits.
- Seams whose two sides are cut into different triangles, integers at 2^53, Fortran's and Windows' spellings of numbers (refused by name), control characters in a file's name, a full or closed standard output, an empty environment, and the mode of a replaced file.
