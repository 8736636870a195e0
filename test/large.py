#!/usr/bin/env python3
"""Runs the built program, $PROGRAM, on a mesh of eight pieces, and checks every cell and point that it saves.

The pieces are written here, and the result is read here, so nothing is shared with the program. The mesh is a cube
whose layers get thinner toward one wall. An argument sets how many small cubes there are along each edge.
"""
import filecmp
import itertools
import os
import random
import subprocess
import sys
import time
import xml.etree.ElementTree as ElementTree

from meshes import array, cells_of

SIZE = int(sys.argv[1]) if len(sys.argv) > 1 else 36
HALF = SIZE // 2
STRAY = (HALF, HALF // 2, HALF + HALF // 2)  # A point on the seam between the pieces 0,0,1 and 1,0,1.
STALE = (HALF, HALF // 2, HALF // 2)  # One between 0,0,0 and 1,0,0.


def numbered_cells(cube):
    """A cube's cells, each with a number that no other cell has."""
    return enumerate(cells_of(cube), start=((cube[0] * SIZE + cube[1]) * SIZE + cube[2]) * 6)


def position(node):
    return node[0] / SIZE, node[1] / SIZE, (node[2] / SIZE) ** 3


def velocity(node):
    return node[0] / 7, node[1] / 7, node[2] / 7


def is_on_baffle(node):
    """The baffle fills half of the plane between the pieces 0,y,z and 1,y,z."""
    return node[0] == HALF and node[1] < HALF


def id_of(node, cube):
    number = (node[0] * (SIZE + 1) + node[1]) * (SIZE + 1) + node[2]
    return 1000 * number + (is_on_baffle(node) and cube[0] >= HALF)


def write_piece(octant, is_damaged=False, has_ids=False):
    owned = [range(HALF, SIZE) if is_high else range(HALF) for is_high in octant]
    numbers, connectivity, pressures, ghosts = {}, [], [], []
    for cube in itertools.product(*(range(max(r.start - 1, 0), min(r.stop + 1, SIZE)) for r in owned)):
        is_borrowed = any(n not in r for n, r in zip(cube, owned))
        for number, corners in numbered_cells(cube):
            keys = [(*node, id_of(node, cube)) for node in corners] if has_ids else corners
            connectivity += [numbers.setdefault(key, len(numbers)) for key in keys]
            pressures.append(number / 3)
            ghosts.append(int(is_borrowed))

    # Each processor's coordinates are off in their last digits.
    noise = random.Random(str(octant))
    points = [[x * (1 + noise.uniform(-1e-12, 1e-12)) for x in position(node)] for node in numbers]
    velocities = [list(velocity(node)) for node in numbers]
    if is_damaged and STRAY in numbers:
        points[numbers[STRAY]][0] += 0.03 / SIZE
    if is_damaged and STALE in numbers:
        velocities[numbers[STALE]][1] += 0.5
    if has_ids:
        # Ids allow for much worse rounding, here 1/20 of the thinnest layer.
        for point, node in zip(points, numbers):
            point[2] += 0 if is_on_baffle(node) else noise.uniform(-0.05, 0.05) / SIZE**3
    ids = array("id", "Int64", (node[3] for node in numbers)) if has_ids else ""

    name = "piece_{}{}{}.vtu".format(*octant)
    with open(name, "w") as file:
        file.write(f"""<VTKFile type="UnstructuredGrid"><UnstructuredGrid>
<Piece NumberOfPoints="{len(numbers)}" NumberOfCells="{len(ghosts)}">
<PointData>{array("velocity", "Float64", itertools.chain(*velocities), 3)}{ids}</PointData>
<CellData>{array("pressure", "Float64", pressures)}{array("vtkGhostType", "UInt8", ghosts)}</CellData>
<Points>{array("Points", "Float64", itertools.chain(*points), 3)}</Points>
<Cells>{array("connectivity", "Int64", connectivity)}{array("offsets", "Int64", range(4, len(connectivity) + 1, 4))}
{array("types", "UInt8", [10] * len(ghosts))}</Cells>
</Piece></UnstructuredGrid></VTKFile>""")
    return name


def write_index(names):
    pieces = "".join(f'<Piece Source="{name}"/>' for name in names)
    with open("step.pvtu", "w") as file:
        file.write(f'<VTKFile type="PUnstructuredGrid"><PUnstructuredGrid>{pieces}</PUnstructuredGrid></VTKFile>')
    return "step.pvtu"


def stitch(arguments, exit_code, out=("-o", "all.vtu")):
    start = time.monotonic()
    run = subprocess.run([os.environ["PROGRAM"], *arguments, *out], capture_output=True, text=True)
    print(f"{6 * SIZE**3:,} cells took {time.monotonic() - start:.1f} s")
    assert run.returncode == exit_code, run.stderr + run.stdout[:3000]
    return run.stdout


def read_saved():
    saved = ElementTree.parse("all.vtu")

    def rows(name, parse, width):
        values = map(parse, saved.find(f".//DataArray[@Name='{name}']").text.split())
        return list(zip(*[values] * width))

    return rows


def check_mesh():
    rows = read_saved()
    nodes = []
    for point, values in zip(rows("Points", float, 3), rows("velocity", float, 3), strict=True):
        node = tuple(round(7 * value) for value in values)
        assert values == velocity(node) and all(abs(a - b) <= 2e-12 * b for a, b in zip(point, position(node)))
        nodes.append(node)
    assert len(set(nodes)) == len(nodes) == (SIZE + 1) ** 3

    cells = sorted(zip(rows("pressure", float, 1), rows("connectivity", int, 4), strict=True))
    expected = (cell for cube in itertools.product(range(SIZE), repeat=3) for cell in numbered_cells(cube))
    for ((pressure,), corners), (number, expected_corners) in zip(cells, expected, strict=True):
        assert pressure == number / 3 and [nodes[corner] for corner in corners] == expected_corners


def check_ids():
    rows = read_saved()
    ids = [number for (number,) in rows("id", int, 1)]
    assert len(set(ids)) == len(ids) == (SIZE + 1) ** 3 + HALF * (SIZE + 1)

    cells = sorted(zip(rows("pressure", float, 1), rows("connectivity", int, 4), strict=True))
    expected = ((cube, nodes) for cube in itertools.product(range(SIZE), repeat=3) for nodes in cells_of(cube))
    for (_, corners), (cube, nodes) in zip(cells, expected, strict=True):
        assert [ids[corner] for corner in corners] == [id_of(node, cube) for node in nodes]


names = [write_piece(octant) for octant in itertools.product((0, 1), repeat=3)]
report = stitch(names, 0)
assert "No problems." in report and report.count("  none\n") == 28, report
check_mesh()

assert stitch([write_index(names)], 0, out=()) == report
assert filecmp.cmp("step.vtu", "all.vtu", shallow=False)

write_piece((1, 0, 0), is_damaged=True)
write_piece((1, 0, 1), is_damaged=True)
report = stitch(names, 1)
assert "Problems: 1 crack, 24 missing cells, 1 disagreeing point." in report, report

names = [write_piece(octant, has_ids=True) for octant in itertools.product((0, 1), repeat=3)]
report = stitch([*names, "--point-ids", "id"], 0)
assert report.count("thin wall") == 1 and f"two sides, and it has {2 * HALF * SIZE:,} faces" in report, report
check_ids()
