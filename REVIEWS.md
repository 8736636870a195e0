# Reviews

## 2027-01-07, at 5803ef9
One bug, of speed. I saw no lost cell, changed value or overwritten input.

### Bug: long, thin cells that lie at an angle to the axes take minutes
**Input.** The mesh that test/extruded.py writes, with `LENGTH = 32_000`, turned by 45 degrees about the y axis. So in place of `(x, y, z * SPAN)`, write each point as `(c * (x - z * SPAN), y, c * (x + z * SPAN))`, where `c = 0.5 ** 0.5`. Run `stitch channel.vtu -o all.vtu`.

**The right answer** is "No problems" in a few seconds. Turning a mesh changes nothing about it, and README.md gives 12 to 20 seconds for six million cells. Neither of the slow cases that it names applies, since no option is given.

**What it did.** It gave that answer after 129 seconds. Twice the cells take about five times as long.

| Mesh | Cells | Along the axes | At 45 degrees |
|-|-:|-:|-:|
| That channel | 384,000 | 3 s | 129 s |
| The same with `LENGTH = 16_000`, as in the test | 192,000 | 2 s | 24 s |
| That one, cut into 4 pieces along its length | 192,000 | 1 s | 75 s |
| A 2D shear layer of 10 × 10,000 × 1 boxes, each 1 × 0.0001 × 1 and cut into six cells, in 4 pieces, turned in its own plane | 600,000 | 2 s | 42 s |
| The same with 100 × 2,000 × 1 boxes, each 1 × 0.001 × 1 | 1,200,000 | 5 s | 12 s |

It takes thousands of long, thin cells side by side on the mesh's surface, so a boundary layer of a hundred layers shouldn't be hurt. The timings are noisy.

### Gaps for the owner to decide
Each of these follows README.md or NOTES.md, and each was seen. Unless it says otherwise, the mesh is a cube of 6 × 6 × 6 unit boxes, cut at x = 3, with nothing borrowed. The first six print "No problems" and exit with 0.

1. **`--point-ids` can hide a crack without listing a thin wall.** Give the seam's point (3, 3, 6) another id in one piece, and move it there by 0.01 or 0.1 in x. Without ids that's a crack. With them, the seam stays open and there's no line at all, so README.md's advice to check each thin wall finds nothing.
2. **Stitching a saved mesh again clears its cracks.** Move that point by 0.1, and the first run reports a crack. A run on its output reports none, and resets `stitch_problems` to 0, since cracks are only sought between pieces. That would hurt someone who joins in stages.
3. **An empty piece can take part of the mesh with it.** If one half is saved with no cells, the other half passes as the whole. The only sign is a 0 in the table of pieces, and an index wouldn't help. If the lost cells touch a solid body, `--obstacles 1` takes them for part of it: its volume went from 1 to 2.
4. **A fault that's open to the outside is missed.** Moving that point by 0.9 leaves the seam open. Even in bordered pieces, a lost cell on the outside is missed if nobody borrowed it, though README.md gives this limit only for pieces that aren't bordered. With ids, so is a lost cell beside a baffle that reaches the outside, which the owner has already accepted.
5. **Without ids or borrowed cells, a baffle along a seam is closed,** with no line about it.
6. **A field that `--field` leaves out isn't compared,** so its disagreements aren't flagged.
7. **Values that are exactly the tolerance apart go either way,** by binary rounding. 0.3 and 0.300001 disagree by default, but 1 and 1.000001 agree. A solver that prints six decimals would meet this.
8. **Sound meshes can be called cracked.** Without ids or borrowed cells, that happened to over 50 of the 604 sound meshes below, all of them stretched and with bumpy walls. With ids, it happens to a baffle whose two sides are in different pieces and are cut into different triangles.

A single file of 2.2 GB was read, but one of 4.4 GB used up 24 GB of memory, and the run ended in a panic (exit 101). Both were a small piece padded with spaces.

### What else was tried
- About 2,800 random meshes, stretched, turned, far from the origin and cut at random, with and without ids and borrowed cells. 604 were sound, and the rest had a lost, repeated or inverted cell, a moved point or a stale value. Every saved cell was compared with the mesh that it was cut from.
- 2,000 meshes with random voids or crossing baffles. Their holes, parts, points and thin walls matched a flood fill.
- Indexes reached through links and pipes, with `..`, absolute and odd sources, and in folders whose names aren't UTF-8. Outputs that are links, pipes, folders or inputs.
- Odd numbers, field names and encodings, files cut short, deep nesting, an entity bomb, and the edges of the options.
- Six million cells by names and by index, and that output stitched again. Two runs at once, and a run that's interrupted or killed as it saves, which keeps the old file.
