"""What the scripts share, to write their meshes."""
import itertools


def cells_of(box):
    """The corners of the six cells around a box's diagonal. A box is given by its lowest corner."""
    for kind, axes in enumerate(itertools.permutations(range(3))):
        corners = [box]
        for axis in axes:
            corners.append(tuple(n + (k == axis) for k, n in enumerate(corners[-1])))
        if kind in (1, 2, 5):  # These would be inverted.
            corners[1], corners[2] = corners[2], corners[1]
        yield corners


def array(name, kind, values, width=1):
    """A DataArray element. If the kind is None, it leaves its type unsaid."""
    declared = f'type="{kind}" ' if kind else ""
    text = " ".join(map(str, values))
    return f'<DataArray {declared}Name="{name}" NumberOfComponents="{width}" format="ascii">{text}</DataArray>'
