#!/usr/bin/env python3
"""Weaves aimed walls with the built program, and checks their cuts, frames and pictures.

What to expect is worked out with Python's fractions, straight from the formulas in NOTES.md.
"""
import math
import os
import random
import re
import shutil
import subprocess
from fractions import Fraction
from pathlib import Path

from prints import Print, nearest_dot

INCH = Fraction("25.4")

rng = random.Random(1)
NAMES = [f"view{index}.ppm" for index in range(12)]
for name in NAMES:
    Path(name).write_bytes(b"P6 5000 2 255\n" + rng.randbytes(30_000))


class Panel:
    """A print whose picture starts `left` dots along the wall."""

    def __init__(self, path, dpi, left):
        page = Print(path)
        cell = math.ceil(dpi / 50)

        # A narrow panel's label widens its right margin.
        left_margin, top_margin, _, bottom_margin = page.margins()
        assert left_margin == top_margin == bottom_margin == 24 * cell

        self.left, self.right = left, left + page.trimmed_size[0]
        self.middle = Fraction(self.left + self.right, 2)
        self.picture = page.trimmed_rows()
        self.frame_start = left - 13 * cell
        self.frame = page.dots(11 * cell, 11 * cell, page.right + 13 * cell)[::3]


def weave(views, dpi, lpi, width, columns, aiming=""):
    job = f"--dpi {dpi} --lpi {lpi} --wall {width}x1 --panels {columns}x1 {aiming} --out job"
    subprocess.run([os.environ["PROGRAM"], "weave", *NAMES[:views], *job.split()], check=True)
    panels = []
    for column in range(columns):
        panels.append(Panel(f"job/r1c{column + 1}.tif", dpi, panels[-1].right if panels else 0))
    shutil.rmtree("job")
    return panels


def rejoined(panels):
    return [b"".join(rows) for rows in zip(*(panel.picture for panel in panels))]


def check(views, dpi, lpi, width, columns, **aim):
    job = (views, dpi, lpi, width, columns)
    panels = weave(*job, " ".join(f"--{option} {value}" for option, value in aim.items()))
    assert rejoined(panels) == rejoined(weave(*job)), "aiming changed the picture"

    spacing = dpi / Fraction(lpi)
    lenses = math.floor(width * dpi / INCH / spacing)
    half_stripe = spacing / views / 2
    distance = aim["distance"]
    depth = Fraction(aim["thickness"]) / Fraction(aim.get("index", "1.56"))
    spot = aim["spot"] * dpi / INCH if "spot" in aim else Fraction(panels[-1].right, 2)

    def boundary(lens):
        return spot + (lens * spacing - spot) * distance / (distance + depth)

    def line(lens, panel):
        center = (boundary(lens) + boundary(lens + 1)) / 2
        at = center + (center - panel.middle) * depth / aim.get("bench", distance)
        return range(nearest_dot(at - half_stripe), nearest_dot(at + half_stripe))

    for column, panel in enumerate(panels):
        first, last = lenses * column // columns, lenses * (column + 1) // columns
        assert column == 0 or panel.left == nearest_dot(boundary(first)), f"cut {column} is wrong"

        while line(first, panel).start > panel.frame_start:
            first -= 1
        while line(last, panel).start < panel.frame_start + len(panel.frame):
            last += 1
        inked = {dot for lens in range(first, last) for dot in line(lens, panel)}
        for dot, color in enumerate(panel.frame, panel.frame_start):
            assert color == (0 if dot in inked else 255), f"frame {column} is wrong at dot {dot}"


def views_seen(panel, views, spacing, spot, distance, depth, bench):
    """Puts a slit between the bench's eye and each printed line, and looks through it from the spot."""
    seen = set()
    for line in re.finditer(b"(?<=\xff)\0+(?=\xff)", panel.frame):
        center = panel.frame_start + (line.start() + line.end()) / 2
        slit = center + (panel.middle - center) * depth / (bench + depth)
        point = slit + (slit - spot) * depth / distance
        seen.add(views - math.floor(point / spacing * views) % views)
    return seen


check(12, 600, "40.12", 6000, 5, distance=3000, thickness="0.8")
check(2, 50, "1.234567", 1_000_000, 7, distance=99991, thickness="19.997", index="1.999", spot=7)
check(3, 254, "25.4", 30, 30, distance=100, thickness="20", index="1", spot=30, bench=100_000)
check(2, 100, "50", 61, 4, distance=100_000, thickness="20", index="1", spot=0, bench=100)

# Of 11 views, the visitor sees the sixth through every lens of every panel. Without aiming, they don't.
wall = (11, 600, "40.12", 6000, 5)
visitor = (11, 600 / 40.12, 2000 * 600 / 25.4, 3000, 0.8 / 1.56, 1500)
aimed = weave(*wall, "--distance 3000 --thickness 0.8 --spot 2000 --bench 1500")
assert [views_seen(panel, *visitor) for panel in aimed] == [{6}] * 5
assert all(views_seen(panel, *visitor) != {6} for panel in weave(*wall))
