#!/usr/bin/env python3
"""Times the built program, $PROGRAM, on meshes of long, thin cells, such as a two-dimensional flow's.

Their cells are in no order. A search that compares all their faces takes minutes.
"""
import gc
import itertools
import math
import os
import random
import subprocess

from meshes import array, cells_of

gc.disable()  # It would spend longer on the cells than the program does.

Y, Z = (0, 1, 0), (0, 0, 1)
BOX = list(cells_of((0, 0, 0)))


def turned(point, axis, degrees):
    (x, y, z), (a, b, c) = point, axis
    cos, sin = math.cos(math.radians(degrees)), math.sin(math.radians(degrees))
    along = (a * x + b * y + c * z) * (1 - cos)
    return (
        x * cos + (b * z - c * y) * sin + a * along,
        y * cos + (c * x - a * z) * sin + b * along,
        z * cos + (a * y - b * x) * sin + c * along,
    )


def write_pieces(counts, piece_of, position):
    """Cuts a block of that many boxes into pieces. `position` is given a piece and one of its nodes."""
    pieces = {}
    for x, y, z in itertools.product(*map(range, counts)):
        pieces.setdefault(piece_of(x, y, z), []).extend([(x + a, y + b, z + c) for a, b, c in cell] for cell in BOX)

    for piece, cells in pieces.items():
        random.Random(0).shuffle(cells)
        numbers = {}
        connectivity = [numbers.setdefault(node, len(numbers)) for corners in cells for node in corners]
        with open(f"{piece}.vtu", "w") as file:
            file.write(f"""<VTKFile type="UnstructuredGrid"><UnstructuredGrid>
<Piece NumberOfPoints="{len(numbers)}" NumberOfCells="{len(cells)}">
<Points>{array("Points", None, (n for node in numbers for n in position(piece, *node)), 3)}</Points>
<Cells>{array("connectivity", None, connectivity)}{array("offsets", None, range(4, len(connectivity) + 1, 4))}
{array("types", None, [10] * len(cells))}</Cells>
</Piece></UnstructuredGrid></VTKFile>""")
    return [f"{piece}.vtu" for piece in pieces]


def stitch(names):
    """Returns the report's summary, and the seconds of CPU time that it took."""
    before = os.times()
    run = subprocess.run([os.environ["PROGRAM"], *names, "-o", "all.vtu"], capture_output=True, text=True, timeout=30)
    summary = run.stdout.splitlines()[:2]
    assert run.returncode == int("No problems." not in summary), run.stderr + run.stdout[:3000]
    return summary, os.times().children_user - before.children_user


def check_sound(names, cell_count):
    summary, _ = stitch(names)
    assert f"into {cell_count:,} cells" in summary[0] and summary[1] == "No problems.", summary


# A narrow channel that's one long cell thick, in one piece or in four.
for degrees, length in [(0, 16_000), (45, 16_000), (45, 4_000)]:
    names = write_pieces(
        (16_000, 2, 1), lambda x, y, z: x // length, lambda _, x, y, z: turned((x, y, z * 32_000), Y, degrees)
    )
    check_sound(names, 192_000)

# A shear layer.
names = write_pieces((10, 10_000, 1), lambda x, y, z: y // 2_500, lambda _, x, y, z: turned((x, y / 10_000, z), Z, 45))
check_sound(names, 600_000)

# Any turn leaves the answer as it was, and takes about as long. Each of these is a way to search among long cells.
draw = random.Random(1)
stagger = [draw.uniform(0, 8_000) for _ in range(8_001)]
for what, counts, piece_of, position, problems in [
    ("needles", (16_000, 2, 1), lambda x, y, z: x // 4_000, lambda _, x, y, z: (x, y, z * 32_000), "No problems."),
    (
        "staggered needles",
        (8_000, 2, 1),
        lambda x, y, z: x // 2_000,
        lambda _, x, y, z: (x, y, z * 32_000 + stagger[x]),
        "No problems.",
    ),
    ("sheets", (2, 20_000, 1), lambda x, y, z: y // 5_000, lambda _, x, y, z: (x, y / 10_000, z), "No problems."),
    (
        "needles that run into each other",
        (8_000, 2, 1),
        lambda x, y, z: y,
        lambda piece, x, y, z: (x, y - 0.05 * piece, z * 32_000),
        "Problems: 1 crack, 1 detached part.",
    ),
]:
    axis = [draw.gauss(0, 1) for _ in range(3)]
    axis = [n / math.hypot(*axis) for n in axis]
    degrees = draw.uniform(30, 150)
    summary, usual = stitch(write_pieces(counts, piece_of, position))
    slanted, seconds = stitch(write_pieces(counts, piece_of, lambda *node: turned(position(*node), axis, degrees)))
    print(f"{what} took {usual:.1f} s, and {seconds:.1f} s on a slant")
    assert summary[1] == problems and slanted == summary, (what, summary, slanted)
    assert seconds < 3 * usual + 2, what
