#!/usr/bin/env python3
"""Weaves a band of a 30 m wall with the built program, and checks every dot of every panel.

The other tests run the shuffles a lane at a time. This one runs the real vector instructions, and
works out what to expect with Python's fractions.
"""
import functools
import math
import os
import random
import resource
import subprocess
from fractions import Fraction
from pathlib import Path

from prints import Print, nearest_dot

DPI, LPI = 300, "20.123457"
WIDTH_MM, HEIGHT_MM, COLUMNS = 30_000, 2, 7
MARGIN = 144

HALF = Fraction(1, 2)
DOTS_PER_MM = DPI / Fraction("25.4")
PITCH = DPI / Fraction(LPI)
LENSES = math.floor(WIDTH_MM * DOTS_PER_MM / PITCH)
HEIGHT = math.floor(HEIGHT_MM * DOTS_PER_MM)

# Some views have fewer pixels than there are lenses, and some have more.
SIZES = [(LENSES, 3), (1, 1), (4000, 2), (7 * LENSES + 1, 5)] * 3
rng = random.Random(1)
VIEWS = [(width, height, rng.randbytes(width * height * 3)) for width, height in SIZES]

EDGES = [nearest_dot(PITCH * stripe / len(VIEWS)) for stripe in range(LENSES * len(VIEWS) + 1)]


@functools.cache
def unsplit_row(view_rows):
    row, stripe = bytearray(), 0
    for lens in range(LENSES):
        for (width, _, pixels), y in zip(reversed(VIEWS), reversed(view_rows)):
            at = (y * width + (2 * lens + 1) * width // (2 * LENSES)) * 3
            row += pixels[at : at + 3] * (EDGES[stripe + 1] - EDGES[stripe])
            stripe += 1
    return bytes(row)


names = [f"view{index}.ppm" for index in range(len(VIEWS))]
for name, (width, height, pixels) in zip(names, VIEWS):
    Path(name).write_bytes(b"P6 %d %d 255\n" % (width, height) + pixels)

job = f"--dpi {DPI} --lpi {LPI} --wall {WIDTH_MM}x{HEIGHT_MM} --panels {COLUMNS}x1 --out job"
subprocess.run([os.environ["PROGRAM"], "weave", *names, *job.split()], check=True)

pages = [Print(f"job/r1c{column + 1}.tif") for column in range(COLUMNS)]
assert all(page.margins() == (MARGIN,) * 4 for page in pages)

panels = [page.trimmed_rows() for page in pages]
seam = 0
for panel in panels:
    assert len(panel) == HEIGHT
    seam += len(panel[0]) // 3
    assert seam == nearest_dot(round(seam / PITCH) * PITCH), f"the seam at {seam} splits a lens"

for y in range(HEIGHT):
    view_rows = tuple(math.floor((y + HALF) * height / HEIGHT) for _, height, _ in VIEWS)
    assert b"".join(panel[y] for panel in panels) == unsplit_row(view_rows), f"row {y} differs"

# With too few descriptors for a thread for each panel, the job is still done.
subprocess.run(
    [os.environ["PROGRAM"], "weave", *names, *job.split(), "--out", "cramped"],
    preexec_fn=lambda: resource.setrlimit(resource.RLIMIT_NOFILE, (32, 32)),
    check=True,
)
for path in Path("job").iterdir():
    assert Path("cramped", path.name).read_bytes() == path.read_bytes(), f"{path.name} differs"
