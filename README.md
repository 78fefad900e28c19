# Oblique Grid Reprojector

`oblique` converts a raster from rotated-pole coordinates to ordinary longitude and latitude, or
back. It rotates each target cell into the source, and either samples the source at its center or
averages over its area. Source rows are read in blocks on demand, so neither raster has to fit in
memory.

## Running it
Build it with `stet release -o out/oblique`. This example writes a small field on the rotated pole
of EURO-CORDEX, converts it, and prints the result.

```sh
python3 -c '
import struct
header = struct.pack("<8sIIddddf", b"OBLIQUE1", 3, 3, -1, -1, 1, 1, -999)
open("rotated.obq", "wb").write(header + struct.pack("<9f", 1, 2, 3, 4, 5, 6, 7, 8, -999))'

out/oblique rotated.obq plain.obq --to geographic --pole -162,39.25 \
  --size 3x1 --first 18,50.75 --step 1.5,1

od -An -j52 -f plain.obq    # 5  6  -999
```

The first value is the source's middle cell. The second lies beside the missing cell, so it's a copy
of the nearest valid one. The third is outside the source.

| Option | Meaning |
|-|-|
| `--to geographic`, `--to rotated` | The target's coordinates. The source is in the other kind. |
| `--pole LON,LAT` | The rotated north pole, as CF's `grid_north_pole_longitude` and `grid_north_pole_latitude`. `180,90` is no rotation. |
| `--size WIDTHxHEIGHT` | The target's columns and rows. |
| `--first LON,LAT` | The center of the target's first cell, in degrees. |
| `--step LON,LAT` | From one center to the next. For rows from north to south, make LAT negative. |
| `--method bilinear` (default), `--method nearest` | Sample the source at each target cell's center. |
| `--method area` | The mean of the valid source cells that a target cell overlaps, weighted by each overlap's area on the sphere. |
| `--method cover` | The share of a target cell's area that lies on valid source cells, from 0 to 1. It's never missing. |
| `--min-cover SHARE` | For `area`: the cover that a mean needs, from 0 to 1, and 1 by default. It may be short by 0.001. With less, or with no valid overlap, the result is missing. |
| `--cover FILE` | For `area`: also write to FILE the raster that `--method cover` would give. Like TARGET, it may be a pipe. It can't be SOURCE or TARGET. |
| `--fallback nearest` (default), `--fallback missing` | For `bilinear` and `nearest`: if a needed cell is missing, copy the nearest valid cell that's less than one cell away, or always mark the result missing. |
| `--cache BYTES` | The most bytes of source blocks to keep, 64M by default. It has to hold two rows. |
| `--stats` | Print the counts of TARGET's cells, its missing cells and block reads on standard error. |

It exits with 1 if a file can't be read or written, and with 2 for a mistake in the command line.
A run uses about 100 MB besides the cache and one row of the source. A global field of 100 million
cells takes about half a minute to sample on four cores. Billions of cells can take hours, since
rows that don't fit in the cache are read many times.

## Where a source ends, or repeats itself
A rounded step, such as 0.3333, leaves a grid a little short. So under every method:
- A source is global if the gap from its last column around to its first is at most **1.25 steps**.
- If its edge is at most **a quarter of a cell** short of a pole, its edge row covers everything up
  to that pole.
- Otherwise it ends half a cell past its outer centers, and everything beyond is missing.

Two columns are repeats if their centers are 360 degrees apart, to within **a quarter of a step**. A
missing cell counts as valid if its repeat in that row is, and has that value, or the earlier one's
if two are valid. Valid cells keep their own values, and each place counts once in a mean.

## Averaging
Use `--method area` to take a fine field to a coarse grid. For a total along a coast, run it with
`--min-cover 0 --cover FILE`, and add up value × cover × area over the valid results. The covers
come from the same pass, so they add little time and no reads. FILE is replaced just before TARGET,
so only count on the two belonging together if the run exits with 0. If two such runs have the
same TARGET at once, the later one exits with 1 and changes neither file.

Under a tilted pole, taking 3600x1800 cells to 360x180 takes about a second on four cores, and to
another 3600x1800 about 20 seconds. With no tilt, it's over ten times quicker. Long, narrow cells
take about as long as their pieces, so 3600 strips from pole to pole take about five seconds.

Overlaps are worked out by exact formulas, under any pole. So the only errors are rounding, and that
an overlap under 2e-12 degrees thick is taken for a touch. **They stay under 0.01% of a target cell
as long as the cells of both grids are at least 1e-6 degrees of arc across,** or about 11 cm. Cells
narrow toward their own grid's pole, so in a row that ends there, that takes steps of about 0.01
degrees. Below the limit, errors grow as cells shrink. A target cell under 1e-9 degrees across is
widened to that, and a source cell under 2e-12 may be left out.

## The file layout
Everything is little-endian. The file doesn't say which coordinates it's in.

| Offset | Type | Field |
|-|-|-|
| 0 | 8 bytes | `OBLIQUE1` |
| 8 | 2 × u32 | width and height, each from 1 to 1,000,000,000 |
| 16 | 2 × f64 | longitude and latitude of the first cell's center |
| 32 | 2 × f64 | longitude step, which is positive, and latitude step |
| 48 | f32 | the marker for a missing value, which may be NaN |
| 52 | f32 each | the cells, row by row |

A result has the source's marker. But if that's from 0 to 1, a raster of covers has the marker 2.

## What's proved, and what's tested
The proofs suppose that the source doesn't change during a run. They follow each raster up to where
its bytes are passed on to be saved.

Proved, of a whole run:
- It uses the budget, method, fallback, direction, pole and target grid that were read from the
  command line. It gives a second raster just when `--cover` is there.
- If it succeeds, it gives the target's header and then every cell in order. Each cell is what the
  source file would give with no cache, so the budget never changes a bit of the results.
- Asking for the cover changes no bit of the target. The second raster is the one that
  `--method cover` gives, under any budget and any `--min-cover`.
- Only TARGET and the file that `--cover` names are saved, and only after the system has said that
  neither is SOURCE. Nothing is saved if the two are found to be one file.
- A stored cell is missing exactly when it's the marker, a NaN or an infinity. Such a cell is read
  as its earlier valid repeat, or else its later one, and any other as itself.
- Each raster has the source's marker, except that covers have 2 in place of one from 0 to 1.
- The marker is written exactly when a result is missing, and any other result reads back as valid.

Proved, of the cache:
- Each row is in the block that the block index names, and in no other.
- The cached blocks never add up to more than the budget. A block that's being read is extra.

Proved, of sampling:
- A rotation matrix and then its inverse return a direction to within 1e-12 along each axis.
- No target cell is sampled past a pole.
- A wrapped column is from zero to the width minus one, and a whole number of turns from where it
  was.
- The cells that are used for a point are inside the source, and adjacent. The last column is
  blended with the first only if the gap between them is at most 1.25 steps.
- Those are the cells around the point, to within 1e-5 of a cell. At the source's own pole, its
  first column is used. The source ends half a cell past its outer centers, give or take 0.001 of a
  cell, or else at a pole that's within another quarter. This leaves out a source with a step or a
  seam under 1e-6 degrees, and a point with an angle beyond 360 degrees, which a rotation shouldn't
  give.
- A global source that reaches both poles, and has no missing cell, has a value at every point of
  the sphere. That a rotation gives such a point is only tested.
- If one of the four cells around a point is missing, nothing is blended. What's written is an exact
  copy of the nearest valid one of them, or the marker, just as `--fallback` says.

Proved, of averaging. Finding the overlaps and adding them up is only tested, so these rules don't
say that a mean or a cover has the right value:
- A missing cell never enters a mean, and a mean is within the range of the valid cells that it's
  found to overlap. So a constant field stays constant, and rain is never negative.
- Every cover that's written is from 0 to 1, whatever the marker, and none is missing.
- A mean is missing just when it has no valid overlap, or its cover is more than 0.001 short of the
  minimum, give or take 1e-8. That this minimum is the one from `--min-cover` is only tested.

Checked on every run:
- The rotation matrix is orthonormal, which the proof about its inverse relies on.
- No mean or cover is a NaN, which the proofs of their ranges rely on.
- The source's size and modification time are the same at the end as at the start.

Only tested:
- The whole round trip, from degrees to degrees, returns a cell center to within **1e-9 degrees of
  arc**. The sines and arctangents in it aren't proved.
- Working out a target cell's center, rotating it the right way, and the bilinear formula. Whole
  runs are compared with a slow, independent model, in both directions and under many budgets.
- Rotating a cell's outline, which cells it overlaps, by how much, and the sums that give a mean and
  a cover. Those are compared with a model's numerical integration, and cells down to 1e-6 degrees
  are checked around both poles.
- That a long cell takes about as much work as its pieces.
- That averaging keeps the total, that cells which touch don't overlap, and that each place belongs
  to the cell that `--method nearest` needs.
- That averaging a global source that reaches both poles, and has no missing cell, leaves no holes.
- The 1% of a cell by which a row may pass a pole.
- Reading the options from their text, their defaults, and the counts that `--stats` prints.
- That each raster goes to the right file, and finding that TARGET and `--cover` name one file.
- That `--cover` reads no more blocks, and that either output may be a pipe.
- Two runs at once leave the two files of one run that succeeded, and runs with other outputs don't
  hold each other up.
- That a valid run succeeds. The proofs say nothing of what a run that panics would have given.
- A signal stops a run, and its unfinished output is removed. All that's proved is that a run checks
  for one before it reads each block.
- Damaged files and wrong options are refused. After a failure, a signal, a kill or a power loss,
  each output file is the old one or the complete new one. After a disk failure, a new target file
  has the new covers beside it. If one output can't be opened, or is a pipe that fails, the other's
  file is kept.
