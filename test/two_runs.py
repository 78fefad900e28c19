#!/usr/bin/env python3
"""Checks that real runs which overlap leave a TARGET and a cover that belong together."""
import os
import time

from helpers import cells_in, finish, start, write_raster

ONE_CELL = "--size 1x1 --first 2,0 --step 8,4"

# Each source's cells, and the mean and cover that it gives.
SOURCES = {"ones": ((1, 1), (1, 1)), "two": ((2, -999), (2, 0.5)), "three": ((-999, 3), (3, 0.5))}
for name, (cells, _) in SOURCES.items():
    write_raster(name, (2, 1), (0, 0), (4, 4), cells)


def start_mean(source, target="mean", cover="cover", grid=ONE_CELL):
    options = f"--to rotated --pole 180,90 {grid} --method area --min-cover 0"
    return start(f"{source} {target} --cover {cover} {options}")


def written(*paths):
    return tuple(cell for path in paths for cell in cells_in(path))


before = set(os.listdir())
for attempt in range(200):
    runs = {name: start_mean(name) for name in SOURCES}
    codes = {name: finish(run).returncode for name, run in runs.items()}
    assert set(codes.values()) <= {0, 1}, codes
    succeeded = [SOURCES[name][1] for name, code in codes.items() if code == 0]
    assert written("mean", "cover") in succeeded, (written("mean", "cover"), codes)
    assert set(os.listdir()) == before | {"mean", "cover"}

    # So every other attempt begins with no outputs.
    if attempt % 2 == 1:
        os.remove("mean")
        os.remove("cover")

# A long run doesn't hold up one with other outputs, and once it's killed, it holds up nobody.
long_run = start_mean("ones", grid="--size 100000x10000 --first 0,0 --step 0.001,0.001")
try:
    while len(set(os.listdir()) - before) < 2 and long_run.poll() is None:
        time.sleep(0.01)

    assert finish(start_mean("two", "other_mean", "other_cover"), timeout=60).returncode == 0
    assert written("other_mean", "other_cover") == (2, 0.5)
    assert long_run.poll() is None
finally:
    long_run.kill()
    long_run.wait()

assert finish(start_mean("two"), timeout=60).returncode == 0
assert written("mean", "cover") == (2, 0.5)
assert set(os.listdir()) == before | {"mean", "cover", "other_mean", "other_cover"}
