#!/usr/bin/env python3
"""Kills the built program in mid-job, disturbs what it left, and runs another job in its place.

The panels go into a folder that src/draft/unfinished_folder.stet finds by itself. If it took a leftover
for that folder, the job would be saved without them. This needs a real disk, since a save tells its own
leftover from a copy by the inode and the mode.
"""
import itertools
import os
import shutil
import subprocess
import time
from pathlib import Path

PROGRAM = os.environ["PROGRAM"]
SMALL = "--dpi 100 --lpi 20 --wall 30x10 --panels 2x2"
SLOW = "--dpi 50 --lpi 20 --wall 1000x1000 --panels 300x300"


def command(job, out):
    return [PROGRAM, "weave", "red.ppm", "blue.ppm", *job.split(), "--out", out]


def files_in(folder):
    return {str(at.relative_to(folder)): at.read_bytes() for at in folder.rglob("*") if at.is_file()}


def kill_a_job(out):
    """Returns the leftover of a job that was killed once it had begun a panel."""
    leftover = out.with_name(f".partial-tree-of-{out.name}")
    earlier = len(list(leftover.rglob("r1c1.tif")))
    with subprocess.Popen(command(SLOW, out)) as run:
        try:
            while len(list(leftover.rglob("r1c1.tif"))) == earlier:
                assert run.poll() is None, "the job ended before it could be killed"
                time.sleep(0.002)
        finally:
            run.kill()
    assert not out.exists()
    return leftover


# Each of these makes a leftover, and says whether the next job has to leave its files alone.
def untouched(out):
    return kill_a_job(out), False


def copied(out):
    leftover = kill_a_job(out)
    original = leftover.rename(out.with_name("original"))
    return shutil.copytree(original, leftover), True


def opened_to_others(out):
    leftover = kill_a_job(out)
    leftover.chmod(0o755)
    return leftover, True


Path("red.ppm").write_bytes(b"P6 1 1 255 \xff\0\0")
Path("blue.ppm").write_bytes(b"P6 1 1 255 \0\0\xff")
subprocess.run(command(SMALL, "expected"), check=True)
expected = files_in(Path("expected"))
assert sorted(expected) == ["mounting.txt", "r1c1.tif", "r1c2.tif", "r2c1.tif", "r2c2.tif"]

# Removing files stands for a kill that came sooner.
REMOVALS = {"panels": [], "only mounting.txt": ["*.tif"], "nothing": ["*.tif", "mounting.txt"]}

for make, holding in itertools.product([untouched, copied, opened_to_others], REMOVALS):
    case = f"{make.__name__}, holding {holding}"
    out = Path(case, "job")
    out.parent.mkdir()
    leftover, is_kept = make(out)
    for pattern in REMOVALS[holding]:
        for path in list(leftover.rglob(pattern)):
            path.unlink()
    [unfinished] = [path for path in leftover.iterdir() if path.is_dir()]
    before = files_in(unfinished)

    subprocess.run(command(SMALL, out), check=True)
    assert files_in(out) == expected, f"{case}: the job isn't complete"
    if is_kept:
        assert files_in(unfinished) == before, f"{case}: the leftover was changed"
    else:
        assert not leftover.exists(), f"{case}: the leftover is still there"
