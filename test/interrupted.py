#!/usr/bin/env python3
"""Disturbs jobs of the built program while they write, and expects nothing to be left."""
import itertools
import os
import signal
import subprocess
import time
from pathlib import Path

WEAVE = "weave red.ppm blue.ppm --dpi 50 --lpi 20 --wall 1000x1000 --panels 300x300"
CALIBRATE = "calibrate --dpi 1440 --lpi 40 --strips 100 --length 1200"

# These can run to their ends, and write about 2 GB each.
SHORT_WEAVE = "weave red.ppm blue.ppm --dpi 600 --lpi 40.12 --wall 1500x600 --panels 20x4"
SHORT_CALIBRATE = "calibrate --dpi 600 --lpi 40.12 --strips 100 --length 1200"

RED = b"P6 1 1 255 \xff\0\0"

# With the long name, the unfinished folder isn't in its usual place.
NAMES = ["job", "x" * 250]

SIGNALS = [signal.SIGINT, signal.SIGTERM, signal.SIGHUP]


# A shell's background job starts with some of them ignored.
def heed_signals():
    for number in SIGNALS:
        signal.signal(number, signal.SIG_DFL)


def interrupt(job, name, first_file, disturb):
    """Calls `disturb` once the job has begun `first_file`. Returns its exit code and its message."""
    Path("red.ppm").write_bytes(RED)
    os.utime("red.ppm", (0, 0))
    command = [os.environ["PROGRAM"], *job.split(), "--out", f"jobs/{name}"]
    with subprocess.Popen(command, stderr=subprocess.PIPE, text=True, preexec_fn=heed_signals) as run:
        try:
            while not any(Path("jobs").rglob(first_file)):
                assert run.poll() is None, "the job ended before it could be disturbed"
                time.sleep(0.002)
            disturb(run)
            _, message = run.communicate(timeout=60)
        finally:
            run.kill()
    assert os.listdir("jobs") == [], f"{job} left {os.listdir('jobs')}"
    return run.returncode, message


def write_view(at, data):
    with open("red.ppm", "r+b") as file:
        file.seek(at)
        file.write(data)


def unfinished(name):
    [path] = Path("jobs").rglob(name)
    return path


def empty(path):
    while path.stat().st_size == 0:
        time.sleep(0.001)
    os.truncate(path, 0)


Path("blue.ppm").write_bytes(b"P6 1 1 255 \0\0\xff")
Path("jobs").mkdir()

for name in NAMES:
    ended = interrupt(WEAVE, name, "r1c20.tif", lambda _: write_view(11, b"\0\xff\0"))
    assert ended == (1, 'interlace: "red.ppm": it has changed since it was read\n'), ended
    ended = interrupt(WEAVE, name, "r1c20.tif", lambda _: os.truncate("red.ppm", 12))
    assert ended == (1, 'interlace: "red.ppm": it\'s cut short\n'), ended

# strips.tif is still being written when it's lost.
for job, begun, victim in [
    (SHORT_WEAVE, "r2c1.tif", "r1c1.tif"),
    (SHORT_CALIBRATE, "strips.tif", "strips.tif"),
]:
    for name in NAMES:
        lost = f"interlace: couldn't create jobs/{name}: \"{victim}\" was"

        # If the file is still open, Stet's runtime adds lines of its own before the program's.
        code, message = interrupt(job, name, begun, lambda _: unfinished(victim).unlink())
        assert code == 1 and message.endswith(f"{lost} removed while the job ran\n"), (code, message)
        ended = interrupt(job, name, begun, lambda _: empty(unfinished(victim)))
        assert ended == (1, f"{lost} changed in size while the job ran\n"), ended

for job, first_file in [(WEAVE, "mounting.txt"), (WEAVE, "r1c20.tif"), (CALIBRATE, "strips.tif")]:
    for name, number in itertools.product(NAMES, SIGNALS):
        code, message = interrupt(job, name, first_file, lambda run: run.send_signal(number))
        assert code == -number and message.endswith(": it was stopped\n"), (code, message)
