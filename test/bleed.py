#!/usr/bin/env python3
"""Weaves walls with a bleed by the built program, and checks every dot of their pictures.

Each print is placed by its crop marks, as an installer would, and compared with the same wall woven
as one panel. wide_wall.py and large_panel.py check that picture against a model.
"""
import math
import os
import random
import shutil
import subprocess
from fractions import Fraction
from pathlib import Path

from prints import Print

rng = random.Random(1)
for name, height in [("a", 7), ("b", 3)]:
    Path(name).write_bytes(b"P6 5000 %d 255\n" % height + rng.randbytes(15_000 * height))


def check_panel(panel, whole, left, top, bleed, cell):
    """The panel's cuts meet at (left, top) on the whole wall's print."""
    width, height = panel.trimmed_size
    xs = range(max(left - bleed, whole.left), min(left + width + bleed, whole.right))
    ys = range(max(top - bleed, whole.top), min(top + height + bleed, whole.bottom))

    # A clear band of one cell runs around the picture.
    start, end = xs.start - left + panel.left - cell, xs.stop - left + panel.left + cell
    for y in range(ys.start - cell, ys.stop + cell):
        picture = whole.dots(y, xs.start, xs.stop) if y in ys else b""
        expected = picture.center((end - start) * 3, b"\xff")
        assert panel.dots(y - top + panel.top, start, end) == expected, f"row {y} differs"


def check(dpi, lpi, wall, columns, rows, mm, aiming=""):
    job = f"weave a b --dpi {dpi} --lpi {lpi} --wall {wall}"
    for options in ["-o whole", f"--panels {columns}x{rows} --bleed {mm} {aiming} -o job"]:
        subprocess.run([os.environ["PROGRAM"], *f"{job} {options}".split()], check=True)

    bleed = math.ceil(Fraction(mm) * dpi / Fraction("25.4"))
    whole = Print("whole/r1c1.tif")
    top = whole.top
    for row in range(rows, 0, -1):
        left = whole.left
        for column in range(1, columns + 1):
            panel = Print(f"job/r{row}c{column}.tif")
            check_panel(panel, whole, left, top, bleed, math.ceil(dpi / 50))
            left += panel.trimmed_size[0]
        top += panel.trimmed_size[1]
        assert left == whole.right
    assert top == whole.bottom
    shutil.rmtree("whole")
    shutil.rmtree("job")


check(600, "40.12", "120x60", 3, 3, "0.5")
check(600, "40.12", "120x60", 3, 2, "3", "--distance 100 --thickness 20 --index 1 --spot 0")

# The bleed is thinner than a crop mark, and then wider than two panels.
check(600, "40.12", "30x20", 2, 3, "0.001")
check(300, "20.07", "28x28", 7, 7, "10")

# The longest wall, and the most dots of bleed.
check(50, "1.234567", "1000000x12", 7, 2, "10")
check(10_000, "40.12", "22x0.1", 2, 1, "10")
