#!/usr/bin/env python3
"""Checks that a run that's told to stop leaves the old outputs, and no unfinished file."""
import os
import pathlib
import resource
import signal
import time

from helpers import finish, start, write_raster


def write_zeros(width, height):
    """Writes a global source."""
    write_raster("in", (width, height), (0, 90 / height - 90), (360 / width, 180 / height))


def check_stops(target_grid, stop, delay=0):
    outputs = [pathlib.Path("out"), pathlib.Path("cover")]
    for output in outputs:
        output.write_text("earlier")
    before = set(os.listdir())

    # A run would inherit a signal that's ignored here, as one is under nohup.
    signal.signal(stop, signal.SIG_DFL)
    run = start(f"in out --to rotated --pole 0,0 {target_grid}")
    while set(os.listdir()) == before and run.poll() is None:
        time.sleep(0.01)

    time.sleep(delay)
    run.send_signal(stop)
    errors = finish(run).stderr
    is_cpu_limit = stop == signal.SIGXCPU
    assert run.returncode == (152 if is_cpu_limit else -stop), (stop, run.returncode, errors)
    assert (b"CPU time limit exceeded" in errors) == is_cpu_limit, (stop, errors)
    assert set(os.listdir()) == before, stop
    assert all(output.read_text() == "earlier" for output in outputs), stop


# A run that didn't catch SIGXCPU would otherwise dump core here.
resource.setrlimit(resource.RLIMIT_CORE, (0, 0))

# This run spends its time on a large target.
write_zeros(1, 1)
for stop in [signal.SIGINT, signal.SIGTERM, signal.SIGHUP, signal.SIGXCPU]:
    check_stops("--size 20000x10000 --first 0,-50 --step 0.01,0.01", stop)

# This one reads two long rows, and then spends minutes on them without reading again.
write_zeros(8_000_000, 2)
means = "--size 72x36 --first 1,-87.5 --step 5,5 --method area"
check_stops(means, signal.SIGINT, delay=0.5)
check_stops(f"{means} --cover cover", signal.SIGINT, delay=0.5)

# Each of these has a single batch, which would read most of 200 GB.
write_zeros(320_000, 160_000)
check_stops("--size 720x360 --first 0.1,-89.7 --step 0.5,0.5", signal.SIGINT, delay=0.5)
check_stops("--size 1x1 --first 0,0 --step 360,180 --method cover", signal.SIGINT, delay=0.5)
os.remove("in")
