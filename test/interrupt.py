#!/usr/bin/env python3
"""Checks that a run that's told to stop leaves the old target, and no unfinished file beside it."""
import os
import pathlib
import signal
import struct
import subprocess
import time

header = struct.pack("<8sIIddddf", b"OBLIQUE1", 1, 1, 0, 0, 360, 180, -999)
pathlib.Path("in").write_bytes(header + struct.pack("<f", 1))
pathlib.Path("out").write_text("earlier")
before = set(os.listdir())

arguments = "in out --to rotated --pole 0,0 --size 20000x10000 --first 0,-50 --step 0.01,0.01"
for stop in [signal.SIGINT, signal.SIGTERM, signal.SIGHUP]:
    # A run would inherit a signal that's ignored here, as one is under nohup.
    signal.signal(stop, signal.SIG_DFL)
    run = subprocess.Popen([os.environ["PROGRAM"], *arguments.split()])
    while set(os.listdir()) == before and run.poll() is None:
        time.sleep(0.01)

    run.send_signal(stop)
    assert run.wait() == -stop, stop
    assert set(os.listdir()) == before, stop
    assert pathlib.Path("out").read_text() == "earlier", stop
