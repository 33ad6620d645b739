#!/usr/bin/env python3
"""Weaves one panel of over 4 GiB at 600 dpi with the built program, and reads it as a BigTIFF.

It's trimmed by its crop marks, as an installer would. The rows that are checked are those on both
sides of each change in the picture, some of which are beyond the reach of a 32-bit offset.
"""
import math
import os
import random
import shutil
import subprocess
import sys
from fractions import Fraction
from pathlib import Path

from prints import Print, nearest_dot

DPI, LPI, WIDTH_MM, HEIGHT_MM = 600, "40.12", 1700, 1600

DOTS_PER_MM = DPI / Fraction("25.4")
PITCH = DPI / Fraction(LPI)
LENSES = math.floor(WIDTH_MM * DOTS_PER_MM / PITCH)
HEIGHT = math.floor(HEIGHT_MM * DOTS_PER_MM)
EDGES = [nearest_dot(PITCH * stripe / 2) for stripe in range(2 * LENSES + 1)]

# Each view has one pixel for each lens.
rng = random.Random(1)
VIEWS = [[rng.randbytes(LENSES * 3) for _ in range(height)] for height in (61, 40)]


def view_rows(y):
    return [(2 * y + 1) * len(view) // (2 * HEIGHT) for view in VIEWS]


def unsplit_row(y):
    left, right = (view[row] for view, row in zip(VIEWS, view_rows(y)))
    pixels = [row[at : at + 3] for at in range(0, LENSES * 3, 3) for row in (right, left)]
    return b"".join(pixel * (end - start) for pixel, start, end in zip(pixels, EDGES, EDGES[1:]))


if shutil.disk_usage(".").free < 6e9:
    Path(os.environ["SKIP_FILE"]).write_text("it needs 6 GB of disk")
    sys.exit()

for name, view in zip("ab", VIEWS):
    Path(name).write_bytes(b"P6 %d %d 255\n" % (LENSES, len(view)) + b"".join(view))

job = f"weave a b --dpi {DPI} --lpi {LPI} --wall {WIDTH_MM}x{HEIGHT_MM} --out job"
subprocess.run([os.environ["PROGRAM"], *job.split()], check=True)
panel = Print("job/r1c1.tif")
shutil.rmtree("job")

assert panel.is_big
assert panel.trimmed_size == (EDGES[-1], HEIGHT)

changes = [y for y in range(1, HEIGHT) if view_rows(y) != view_rows(y - 1)]
assert panel.row_offset(panel.top + changes[-1]) > 1 << 32
for y in [0, *changes, *(y - 1 for y in changes), HEIGHT - 1]:
    assert panel.trimmed_row(y) == unsplit_row(y), f"row {y} differs"
