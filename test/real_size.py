#!/usr/bin/env python3
"""Runs the built program on a global 0.1-degree field, into rotated coordinates and back, and
then averages it down to one degree.

Each cell holds the sine of its geographic latitude, plus a wave in longitude, so the right value
anywhere is known. The files are written and read here from the layout in README.md alone.
"""
import array
import math
import os
import random
import struct
import subprocess

HEADER = struct.Struct("<8sIIddddf")
WIDTH, HEIGHT, WEST, SOUTH, STEP, MARKER = 3600, 1800, -179.95, -89.95, 0.1, -999.0
GRID = f"--size {WIDTH}x{HEIGHT} --first {WEST},{SOUTH} --step {STEP},{STEP}"


def write_field(path):
    waves = [math.cos(math.radians(WEST + column * STEP - 30)) for column in range(WIDTH)]
    with open(path, "wb") as file:
        file.write(HEADER.pack(b"OBLIQUE1", WIDTH, HEIGHT, WEST, SOUTH, STEP, STEP, MARKER))
        for row in range(HEIGHT):
            latitude = math.radians(SOUTH + row * STEP)
            sine, cosine = math.sin(latitude), math.cos(latitude)
            file.write(array.array("f", [sine + cosine * wave for wave in waves]).tobytes())


def contents(path):
    with open(path, "rb") as file:
        return file.read()


def cells(path):
    return array.array("f", contents(path)[HEADER.size:])


def reproject(arguments, grid=GRID):
    command = [os.environ["PROGRAM"], *arguments.split(), *grid.split()]
    return subprocess.run(command, check=True, capture_output=True)


write_field("field")

# With no rotation, every cell comes back bit for bit.
reproject("field same --to geographic --pole 180,90")
assert contents("same") == contents("field")

# The smallest budget, which holds two rows, gives the same file as one that holds the whole source.
reproject("field rotated --to rotated --pole -162,39.25")
piped = reproject(f"field /dev/stdout --to rotated --pole -162,39.25 --cache {8 * WIDTH} --stats")
assert piped.stdout == contents("rotated")

# Even then, each of the seven batches reads a row at most once.
assert int(piped.stderr.split()[-1]) <= 7 * HEIGHT, piped.stderr

# On the way back, only interpolation is lost. That's most in the half cell around a pole, where
# the field changes by up to 0.0013.
reproject("rotated back --to geographic --pole -162,39.25")
assert contents("back")[:HEADER.size] == contents("field")[:HEADER.size]
errors = [abs(back - first) for back, first in zip(cells("back"), cells("field"), strict=True)]
assert max(errors) < 0.0013, max(errors)
assert sum(errors) / len(errors) < 2e-6, sum(errors) / len(errors)

# Averaging down to one degree gives the field at each cell's center, but for its curvature.
COARSE = "--size 360x180 --first -179.5,-89.5 --step 1,1"
AVERAGE = "--to rotated --pole -162,39.25 --method area"
reproject(f"field means {AVERAGE}", COARSE)
reproject("field samples --to rotated --pole -162,39.25", COARSE)
errors = [abs(mean - sample) for mean, sample in zip(cells("means"), cells("samples"), strict=True)]
assert max(errors[360:-360]) < 0.0015, max(errors[360:-360])
assert sum(errors) / len(errors) < 2e-4, sum(errors) / len(errors)

# Two rows of cache give the same file, and each row is read once.
piped = reproject(f"field /dev/stdout {AVERAGE} --cache {8 * WIDTH} --stats", COARSE)
assert piped.stdout == contents("means")
assert piped.stderr == f"cells: 64800, missing: 0, blocks read: {HEIGHT}\n".encode(), piped.stderr

# With --cover, one run gives the files of two, and reads no more.
reproject("field covers_alone --to rotated --pole -162,39.25 --method cover", COARSE)
both = reproject(f"field /dev/stdout {AVERAGE} --cover covers --cache {8 * WIDTH} --stats", COARSE)
assert (both.stdout, both.stderr) == (piped.stdout, piped.stderr)
assert contents("covers") == contents("covers_alone")


def total(path, width, step):
    """The sum of value times area, over a global grid whose first row is the southmost."""
    values = cells(path)
    rows = [math.fsum(values[start:start + width]) for start in range(0, len(values), width)]
    sines = [math.sin(math.radians(row * step - 90)) for row in range(len(rows) + 1)]
    return step * math.fsum(row * (sines[at + 1] - sines[at]) for at, row in enumerate(rows))


# Scattered showers keep their total, and no mean is outside their range.
chance = random.Random(1)
showers = array.array("f", bytes(4 * WIDTH * HEIGHT))
for cell in [0, len(showers) - 1, *chance.sample(range(len(showers)), 2000)]:
    showers[cell] = chance.uniform(0, 60)
with open("showers", "wb") as file:
    file.write(contents("field")[:HEADER.size] + showers.tobytes())

rain = total("showers", WIDTH, STEP)
reproject(f"showers means {AVERAGE}", COARSE)
assert math.isclose(total("means", 360, 1), rain, rel_tol=1e-6)
assert min(cells("means")) == 0 and max(cells("means")) < max(showers)

reproject(f"showers mean {AVERAGE} --cache {8 * WIDTH}", "--size 1x1 --first 0,0 --step 360,180")
assert math.isclose(cells("mean")[0] * 360 * 2, rain, rel_tol=1e-6)
