#!/usr/bin/env python3
"""Runs the built program on a global 0.1-degree field, into rotated coordinates and back.

Each cell holds the sine of its geographic latitude, plus a wave in longitude, so the right value
anywhere is known. The files are written and read here from the layout in README.md alone.
"""
import array
import math
import os
import struct
import subprocess

HEADER = struct.Struct("<8sIIddddf")
WIDTH, HEIGHT, WEST, SOUTH, STEP, MARKER = 3600, 1800, -179.95, -89.95, 0.1, -999.0
GRID = f"--size {WIDTH}x{HEIGHT} --first {WEST},{SOUTH} --step {STEP},{STEP}"


def write_field(path):
    waves = [math.cos(math.radians(WEST + column * STEP - 30)) for column in range(WIDTH)]
    with open(path, "wb") as file:
        file.write(HEADER.pack(b"OBLIQUE1", WIDTH, HEIGHT, WEST, SOUTH, STEP, STEP, MARKER))
        for row in range(HEIGHT):
            latitude = math.radians(SOUTH + row * STEP)
            sine, cosine = math.sin(latitude), math.cos(latitude)
            file.write(array.array("f", [sine + cosine * wave for wave in waves]).tobytes())


def contents(path):
    with open(path, "rb") as file:
        return file.read()


def cells(path):
    return array.array("f", contents(path)[HEADER.size:])


def reproject(arguments):
    command = [os.environ["PROGRAM"], *arguments.split(), *GRID.split()]
    return subprocess.run(command, check=True, capture_output=True)


write_field("field")

# With no rotation, every cell comes back bit for bit.
reproject("field same --to geographic --pole 180,90")
assert contents("same") == contents("field")

# The smallest budget, which holds two rows, gives the same file as one that holds the whole source.
reproject("field rotated --to rotated --pole -162,39.25")
piped = reproject(f"field /dev/stdout --to rotated --pole -162,39.25 --cache {8 * WIDTH} --stats")
assert piped.stdout == contents("rotated")

# Even then, each of the seven batches reads a row at most once.
assert int(piped.stderr.split()[-1]) <= 7 * HEIGHT, piped.stderr

# On the way back, only interpolation is lost. That's most in the half cell around a pole, where
# the field changes by up to 0.0013.
reproject("rotated back --to geographic --pole -162,39.25")
assert contents("back")[:HEADER.size] == contents("field")[:HEADER.size]
errors = [abs(back - first) for back, first in zip(cells("back"), cells("field"), strict=True)]
assert max(errors) < 0.0013, max(errors)
assert sum(errors) / len(errors) < 2e-6, sum(errors) / len(errors)
