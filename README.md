# Oblique Grid Reprojector

Regional climate models often use a grid whose north pole has been moved, so that the region lies on
the grid's equator, where the cells are nearly square. That moved pole is called a **rotated pole**.
To compare such a model with other data, you have to convert its fields to ordinary longitude and
latitude, or convert the other data to its grid. The command `oblique` does both.

It reads one **raster**, which is a grid of numbers in [a simple binary file](#the-file-layout), and
writes another on the grid that you choose. These are called the source and the target. Source rows
are read in blocks as they're needed, so neither raster has to fit in memory.

Two more words come up throughout:
- A raster's **marker** is the number, such as -999, that stands in a cell that has no data. A cell
  that holds the marker, a NaN or an infinity is missing, and any other cell is valid.
- A target cell's **cover** is the share of its area that lies on valid source cells, from 0 to 1.
  In a field that only has data on land, a cell that's half sea has a cover of 0.5.

## Converting a field
Build the program with `stet release -o out/oblique`. This example writes a field of three by three
cells on the rotated pole of EURO-CORDEX, converts it to a row of three cells, and prints them.

```sh
python3 -c '
import struct
header = struct.pack("<8sIIddddf", b"OBLIQUE1", 3, 3, -1, -1, 1, 1, -999)
open("rotated.obq", "wb").write(header + struct.pack("<9f", 1, 2, 3, 4, 5, 6, 7, 8, -999))'

out/oblique rotated.obq plain.obq --to geographic --pole -162,39.25 \
  --size 3x1 --first 18,50.75 --step 1.5,1

od -An -j52 -f plain.obq    # 5  6  -999
```

The first value is the source's middle cell. The second lies beside the missing cell, so it's a copy
of the nearest valid one. The third is outside the source, so it's the marker.

**Winds aren't turned.** Every value is treated as a plain number, so the components of a wind or a
current still point along the source's axes. You have to rotate them yourself.

## Choosing a method
| Your job | Method |
|-|-|
| Move a smooth field, such as temperature, to a grid that's about as fine, or finer. | `bilinear`, which is the default |
| Move categories, such as land use, whose values mustn't be blended. | `nearest` |
| Take a fine field to a coarse grid, or keep a total, such as that of rain. | `area` |
| Find out how much of each target cell has data. | `cover` |

The first two **sample** the source at the center of each target cell. The last two **average** over
the cell's whole area.

## Taking a mean, with its covers
By default, `--method area` only gives a mean for a cell that's fully covered. This example uses the
same source, accepts any cover, and saves the covers as a second raster.

```sh
out/oblique rotated.obq means.obq --to geographic --pole -162,39.25 \
  --size 3x1 --first 17,50.75 --step 2,2 --method area --min-cover 0 --cover covers.obq

od -An -j52 -f means.obq     # 4.388213  4.998436  5.0853615
od -An -j52 -f covers.obq    # 1  0.8501823  0.13317789
```

The first cell lies wholly on valid data. The second takes in part of the missing cell, and the
third is mostly outside the source. If the target takes in the whole source, the field's total is
the sum of mean × cover × area over the valid means.

The covers come from the same pass, so they add little time and no reads. Their file is replaced
just before the target's, so only count on the two belonging together if the run exits with 0. If
two such runs have the same target at once, the later one exits with 1 and changes neither file.

**Two output pipes with one reader hang the run.** The means and the covers are written side by
side, so a reader that takes one after the other, as `cat means covers` does, waits forever. Give
each pipe its own reader, or send one of the outputs to a file.

## Options
The command is `oblique SOURCE TARGET`, and the first five options are required.

| Option | Meaning |
|-|-|
| `--to geographic`, `--to rotated` | The target's coordinates. The source is in the other kind. |
| `--pole LON,LAT` | The rotated north pole, as CF's `grid_north_pole_longitude` and `grid_north_pole_latitude`. `180,90` is no rotation. |
| `--size WIDTHxHEIGHT` | The target's columns and rows. |
| `--first LON,LAT` | The center of the target's first cell, in degrees. |
| `--step LON,LAT` | From one center to the next. For rows from north to south, make LAT negative. |
| `--method bilinear` (default), `--method nearest` | Sample the source at each target cell's center, by blending the cells around it or by copying the nearest. |
| `--method area` | The mean of the valid source cells that a target cell overlaps, weighted by each overlap's area on the sphere. |
| `--method cover` | Each target cell's cover. It's never missing. |
| `--min-cover SHARE` | For `area`: the cover that a mean needs, from 0 to 1, and 1 by default. It may be short by 0.001. With less, or with no valid overlap, the result is missing. |
| `--cover FILE` | For `area`: also write to FILE the raster that `--method cover` would give. Like TARGET, it may be a pipe. It can't be SOURCE or TARGET. |
| `--fallback nearest` (default), `--fallback missing` | For `bilinear` and `nearest`: if a needed cell is missing, copy the nearest valid cell that's less than one cell away, or always mark the result missing. |
| `--cache BYTES` | The most bytes of source blocks to keep, 64M by default. It has to hold two rows, and it doesn't change the results. |
| `--stats` | Print the counts of TARGET's cells, its missing cells and block reads on standard error. |

It exits with 1 if a file can't be read or written, and with 2 for a mistake in the command line.

## Where a source ends, or repeats itself
A rounded step, such as 0.3333, leaves a grid a little short. So under every method:
- A source is global if the gap from its last column around to its first is at most **1.25 steps**.
- If its edge is at most **a quarter of a cell** short of a pole, its edge row covers everything up
  to that pole.
- Anywhere else, it ends half a cell past its outer centers, and everything beyond is missing.

Two columns are repeats if their centers are 360 degrees apart, to within **a quarter of a step**. A
missing cell counts as valid if its repeat in that row is, and has that value, or the earlier one's
if two are valid. Valid cells keep their own values, and each place counts once in a mean.

## Time, memory and accuracy
A run uses about 100 MB besides the cache and one row of the source. A global field of 100 million
cells takes about half a minute to sample on four cores. Billions of cells can take hours, since
rows that don't fit in the cache are read many times.

When the rotated pole is away from the true ones, averaging 3600x1800 cells to 360x180 takes about a
second on four cores, and to another 3600x1800 about 20 seconds. When it's on one of them, that's
over ten times quicker. Long, narrow cells take about as long as their pieces, so 3600 strips from
pole to pole take about five seconds.

Overlaps are worked out by exact formulas, under any pole. So the only errors are rounding, and that
an overlap under 2e-12 degrees thick is taken for a touch. **They stay under 0.01% of a target cell
as long as the cells of both grids are at least 1e-6 degrees of arc across,** or about 11 cm. Cells
narrow toward their own grid's pole, so in a row that ends there, that takes steps of about 0.01
degrees. Below the limit, errors grow as cells shrink. A target cell under 1e-9 degrees across is
widened to that, and a source cell under 2e-12 may be left out.

## The file layout
Everything is little-endian. The file doesn't say which coordinates it's in.

| Offset | Type | Field |
|-|-|-|
| 0 | 8 bytes | `OBLIQUE1` |
| 8 | 2 × u32 | width and height, each from 1 to 1,000,000,000 |
| 16 | 2 × f64 | longitude and latitude of the first cell's center |
| 32 | 2 × f64 | longitude step, which is positive, and latitude step |
| 48 | f32 | the marker for a missing value, which may be NaN |
| 52 | f32 each | the cells, row by row |

A result has the source's marker. But if that's from 0 to 1, a raster of covers has the marker 2.

## What you can rely on
It's proved that a missing value never gets into a result, that the size of the cache never changes
one, and that a run checks that it isn't saving over its source. **The values of blends, means and
covers are only tested,** against a slow model that shares no code with the program.

### Proved
These hold for every input, as long as the source doesn't change during the run. The proofs follow
each raster up to where its bytes are passed on to be saved, and say nothing of a run that crashes.

- **Missing data stays out.** If one of the four cells around a point is missing, the sample is an
  exact copy of the nearest valid one of them, or else the marker, as `--fallback` says. A missing
  cell never enters a mean. The marker is written just when a result is missing.
- **Means and covers stay in range.** A mean is within the range of the valid cells that it's found
  to overlap, so a constant field stays constant and rain is never negative. Every cover is from 0
  to 1. Finding the overlaps is only tested.
- **The cache changes nothing, and keeps to its budget.** A run that succeeds gives the header and
  then every cell in order, each as the source file would give it with no cache. The cached blocks
  never add up to more than `--cache`, though a block that's being read is extra.
- **`--cover` changes no bit of the target,** and its raster is the one that `--method cover` gives.
- **Your source is safe.** Only TARGET and the file that `--cover` names are saved, and only after
  the system has said that neither is SOURCE.
- **A sample comes from the right cells.** They're the adjacent cells around the rotated point, to
  within 1e-5 of a cell, and the source ends where this page says, to within 0.001 of a cell. Those
  two figures leave out a source whose step, or gap from last column to first, is under 1e-6
  degrees. A global source that reaches both poles and has no missing cell has a sample at every
  point of the sphere. Rotating the point is only tested.

Some smaller rules are proved too. A run uses the grid, pole, direction, method, fallback and budget
that were read from the command line. Markers and a missing cell's repeats follow the rules above.
Each row is in just the block that the block index names, and a column that wraps around the
dateline stays inside the grid. A rotation matrix and then its inverse return a direction to within
1e-12 along each axis. `stet prove --list-claims` prints every claim in full.

### Checked on every run
The proofs rely on the rotation matrix being orthonormal, and on no mean or cover being a NaN, so a
run checks both. It also checks that the source's size and modification time haven't changed.

### Only tested
- **The rotation.** A cell center that's rotated and rotated back returns to within **1e-9 degrees
  of arc**. The sines and arctangents in that aren't proved.
- **The values.** Cell centers, the bilinear formula, overlaps and their sums are compared with the
  model, in both directions and under many budgets. Cells down to 1e-6 degrees are checked around
  both poles. Other tests check that averaging keeps the total, leaves no holes in a global field,
  and needs the cover that `--min-cover` asks for.
- **Saving.** Each raster goes to the right file or pipe, and two names for one output are refused.
  After a failure, a signal, a kill or a power loss, each output file is the old one or the complete
  new one. Two runs at once leave the two files of one run that succeeded.
- **The rest.** Options are read correctly from their text, a valid run succeeds, and damaged files
  and wrong options are refused. `--stats` counts correctly, `--cover` reads no more blocks, and a
  long cell takes about as much work as its pieces.

[NOTES.md](NOTES.md) has the finer rules. To run the proofs and the tests, use
`stet prove --thorough` and then `stet test --thorough --scripts`.
