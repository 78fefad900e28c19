#!/usr/bin/env python3
"""Runs the built program on a global 0.1-degree field, into rotated coordinates and back, and
then averages it down to one degree.

Each cell holds the sine of its geographic latitude, plus a wave in longitude, so the right value
anywhere is known.
"""
import array
import math
import random

from helpers import HEADER, cells_in, contents, run_to_success, write_raster

WIDTH, HEIGHT, WEST, SOUTH, STEP = 3600, 1800, -179.95, -89.95, 0.1
GRID = f"--size {WIDTH}x{HEIGHT} --first {WEST},{SOUTH} --step {STEP},{STEP}"


def write_global(path, cells):
    write_raster(path, (WIDTH, HEIGHT), (WEST, SOUTH), (STEP, STEP), cells)


def field_cells():
    waves = [math.cos(math.radians(WEST + column * STEP - 30)) for column in range(WIDTH)]
    for row in range(HEIGHT):
        latitude = math.radians(SOUTH + row * STEP)
        sine, cosine = math.sin(latitude), math.cos(latitude)
        yield from (sine + cosine * wave for wave in waves)


def reproject(arguments, grid=GRID):
    return run_to_success(f"{arguments} {grid}")


def differences(path, other_path):
    pairs = zip(cells_in(path), cells_in(other_path), strict=True)
    return [abs(cell - other) for cell, other in pairs]


write_global("field", field_cells())

# With no rotation, every cell comes back bit for bit.
reproject("field same --to geographic --pole 180,90")
assert contents("same") == contents("field")

# The smallest budget, which holds two rows, gives the same file as one that holds the whole source.
reproject("field rotated --to rotated --pole -162,39.25")
piped = reproject(f"field /dev/stdout --to rotated --pole -162,39.25 --cache {8 * WIDTH} --stats")
assert piped.stdout == contents("rotated")

# Even then, each of the seven batches reads a row at most once.
assert int(piped.stderr.split()[-1]) <= 7 * HEIGHT, piped.stderr

# On the way back, only interpolation is lost. That's most in the half cell around a pole, where
# the field changes by up to 0.0013.
reproject("rotated back --to geographic --pole -162,39.25")
assert contents("back")[:HEADER.size] == contents("field")[:HEADER.size]
errors = differences("back", "field")
assert max(errors) < 0.0013, max(errors)
assert sum(errors) / len(errors) < 2e-6, sum(errors) / len(errors)

# Averaging down to one degree gives the field at each cell's center, but for its curvature.
COARSE = "--size 360x180 --first -179.5,-89.5 --step 1,1"
AVERAGE = "--to rotated --pole -162,39.25 --method area"
reproject(f"field means {AVERAGE}", COARSE)
reproject("field samples --to rotated --pole -162,39.25", COARSE)
errors = differences("means", "samples")
assert max(errors[360:-360]) < 0.0015, max(errors[360:-360])
assert sum(errors) / len(errors) < 2e-4, sum(errors) / len(errors)

# Two rows of cache give the same file, and each row is read once.
piped = reproject(f"field /dev/stdout {AVERAGE} --cache {8 * WIDTH} --stats", COARSE)
assert piped.stdout == contents("means")
assert piped.stderr == f"cells: 64800, missing: 0, blocks read: {HEIGHT}\n".encode(), piped.stderr

# With --cover, one run gives the files of two, and reads no more.
reproject("field covers_alone --to rotated --pole -162,39.25 --method cover", COARSE)
both = reproject(f"field /dev/stdout {AVERAGE} --cover covers --cache {8 * WIDTH} --stats", COARSE)
assert (both.stdout, both.stderr) == (piped.stdout, piped.stderr)
assert contents("covers") == contents("covers_alone")


def total(path, width, step):
    """The sum of value times area, over a global grid whose first row is the southmost."""
    values = cells_in(path)
    rows = [math.fsum(values[start:start + width]) for start in range(0, len(values), width)]
    sines = [math.sin(math.radians(row * step - 90)) for row in range(len(rows) + 1)]
    return step * math.fsum(row * (sines[at + 1] - sines[at]) for at, row in enumerate(rows))


# Scattered showers keep their total, and no mean is outside their range.
chance = random.Random(1)
showers = array.array("f", bytes(4 * WIDTH * HEIGHT))
for cell in [0, len(showers) - 1, *chance.sample(range(len(showers)), 2000)]:
    showers[cell] = chance.uniform(0, 60)
write_global("showers", showers)

rain = total("showers", WIDTH, STEP)
reproject(f"showers means {AVERAGE}", COARSE)
assert math.isclose(total("means", 360, 1), rain, rel_tol=1e-6)
assert min(cells_in("means")) == 0 and max(cells_in("means")) < max(showers)

reproject(f"showers mean {AVERAGE} --cache {8 * WIDTH}", "--size 1x1 --first 0,0 --step 360,180")
assert math.isclose(cells_in("mean")[0] * 360 * 2, rain, rel_tol=1e-6)
