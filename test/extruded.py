#!/usr/bin/env python3
"""Times the built program, $PROGRAM, on the mesh of a two-dimensional flow, which is one long cell thick.

It's a narrow channel, and its cells are in no order. A search that compares all its faces takes minutes.
"""
import itertools
import os
import random
import subprocess

LENGTH, WIDTH = 16_000, 2
SPAN = 2 * LENGTH


def array(name, values, width=1):
    text = " ".join(map(str, values))
    return f'<DataArray Name="{name}" NumberOfComponents="{width}" format="ascii">{text}</DataArray>'


cells = []
for x, y in itertools.product(range(LENGTH), range(WIDTH)):
    for kind, axes in enumerate(itertools.permutations(range(3))):
        corners = [(x, y, 0)]
        for axis in axes:
            corners.append(tuple(n + (k == axis) for k, n in enumerate(corners[-1])))
        if kind in (1, 2, 5):
            corners[1], corners[2] = corners[2], corners[1]
        cells.append(corners)
random.Random(0).shuffle(cells)

numbers = {}
connectivity = [numbers.setdefault(node, len(numbers)) for corners in cells for node in corners]
with open("channel.vtu", "w") as file:
    file.write(f"""<VTKFile type="UnstructuredGrid"><UnstructuredGrid>
<Piece NumberOfPoints="{len(numbers)}" NumberOfCells="{len(cells)}">
<Points>{array("Points", (n for x, y, z in numbers for n in (x, y, z * SPAN)), 3)}</Points>
<Cells>{array("connectivity", connectivity)}{array("offsets", range(4, len(connectivity) + 1, 4))}
{array("types", [10] * len(cells))}</Cells>
</Piece></UnstructuredGrid></VTKFile>""")

run = subprocess.run([os.environ["PROGRAM"], "channel.vtu", "-o", "all.vtu"], capture_output=True, text=True, timeout=30)
assert run.returncode == 0 and "into 192,000 cells" in run.stdout, run.stderr + run.stdout[:3000]
